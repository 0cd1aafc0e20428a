// Each scene has to do what its invitation says.
import ./grip { Grip }
import ./helpers { run }

fn named(rig: Rig, name: Str) -> part.Part {
  rig.parts.values().first_where(part => part.name() == name) else panic("there's no {name}")
}

fn haul_for(edit rig: Rig, seconds: F64) {
  last = rig.ropes[rig.ropes.size - 1].id
  rig.set_lever(last, :haul)
  run(edit rig, seconds)
  rig.set_lever(last, :hold)
  run(edit rig, 4.0)
}

test "left alone, a scene keeps every rope on its wheels" {
  var rig = each(Scene.all).rig()
  before = rig.ropes.map(rope => rope.stops())
  run(edit rig, 4.0)
  expect rig.ropes.map(rope => rope.stops()) == before
}

test "raising the middle car by a floor lowers the other two by half a floor each" {
  var rig = Scene.three_cars.rig()
  run(edit rig, 20.0, Grip { part: named(rig, "Car 2").id, target: Vector(19.0, 21.6) })
  expect named(rig, "Car 1").height().is_near(9.0, 0.1)
  expect named(rig, "Car 3").height().is_near(18.0, 0.1)
}

test "once it's off the ground, eight yards of line raise the piano nine inches" {
  var rig = Scene.piano.rig()
  haul_for(edit rig, 1.0)
  before = named(rig, "Piano 1").height()
  haul_for(edit rig, 4.0)
  expect ((named(rig, "Piano 1").height() - before) * 12.0).is_near(9.0, 0.05)
}

test "the sandbag throws the car well past floor 2, where it ends up" {
  var rig = Scene.sandbag_drop.rig()
  bag = named(rig, "Sandbag 1")
  run(edit rig, 0.5, Grip { part: bag.id, target: bag.position - Vector(3.0, 0.0) })
  var highest = 0.0
  for _ in 0..200 {
    run(edit rig, 0.1)
    highest = max(highest, named(rig, "Car 1").height())
  }

  expect highest > 22.0
  expect named(rig, "Car 1").height().is_near(18.0, 0.2)
}

test "pulling the heavy car down lifts both of the cars on its wheel" {
  var rig = Scene.wheel_on_a_rope.rig()
  run(edit rig, 3.0, Grip { part: named(rig, "Car 1").id, target: Vector(7.0, 10.6) })

  // The wheel rises from 6 to 10 feet above the two that are 6 feet to either side.
  rise = (10.0).hypot(6.0) - (6.0).hypot(6.0)
  expect named(rig, "Car 2").height().is_near(7.0 + rise, 0.2)
  expect named(rig, "Car 3").height().is_near(8.0 + rise, 0.2)
}

test "the winch only holds what the counterweight doesn't" {
  var rig = Scene.counterweight.rig()
  haul_for(edit rig, 4.5)
  expect named(rig, "Car 1").height().is_near(27.0, 0.1)
  expect rig.load(:rope(2)).is_near(800.0 - 400.0, 1.0)
}
