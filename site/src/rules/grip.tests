import ./helpers { drag_paused, passes, run }
import ./motion
import ./rig { Rig }
import ./route { Route }

// Rope 1 is strung level between rings 1 and 2, below pulley 3.
fn rope_below_wheel(mount: part.Mount) -> Rig {
  var rig = Rig()
  rig.add(:ring, Vector(5.0, 20.0), :pinned)
  rig.add(:ring, Vector(35.0, 20.0), :pinned)
  rig.add(:pulley, Vector(20.0, 30.0), mount)
  rig.add_rope(1, Route(), 2)
  rig
}

test "a pinned part goes where it's taken, and stays there" {
  var rig = rope_below_wheel(:pinned)
  run(edit rig, 2.0, Grip { part: 3, target: Vector(30.0, 40.0) })
  run(edit rig, 1.0)
  expect rig.parts[3].position.distance_to(Vector(30.0, 40.0)) < 0.01
}

test "a hand can't drag a rope longer, apart from its stretch" {
  var rig = rope_below_wheel(:pinned)
  run(edit rig, 2.0, Grip { part: 2, target: Vector(43.0, 20.0) })
  expect rig.parts[2].position.x.is_near(35.0 + 3000.0 / 15_000.0, 0.01)
}

test "a hand can't drag a wheel through a rope" {
  var rig = rope_below_wheel(:pinned)
  run(edit rig, 2.0, Grip { part: 3, target: Vector(20.0, 2.0) })
  expect rig.parts[3].position.y > 16.0
  expect passes(rig.ropes[0].route) == [(3, :counterclockwise)]
}

test "a hanging pulley waits on its nail until a rope can hold it up" {
  var rig = rope_below_wheel(:waiting)
  rig.add_rope(3, Route(), rig.add(:sandbag, Vector(20.0, 0.0), :loose))
  run(edit rig, 1.0)
  expect rig.parts[3].position.y == 30.0

  run(edit rig, 1.0, Grip { part: 3, target: Vector(20.0, 20.0) })
  expect rig.parts[3].mount == :loose
}

test "while time is paused, only the part in the hand moves" {
  var rig = rope_below_wheel(:pinned)
  bag = rig.add(:sandbag, Vector(10.0, 35.0), :loose)
  drag_paused(edit rig, Grip { part: 3, target: Vector(30.0, 40.0) })
  expect rig.parts[3].position.distance_to(Vector(30.0, 40.0)) < 0.01
  expect rig.parts[bag].position == Vector(10.0, 35.0)
}

test "while time is paused, a rope still holds the hand back, and doesn't push it" {
  var rig = rope_below_wheel(:pinned)
  drag_paused(edit rig, Grip { part: 2, target: Vector(43.0, 20.0) })
  expect rig.parts[2].position.x.is_near(35.0 + 3000.0 / 15_000.0, 0.01)

  drag_paused(edit rig, Grip { part: 2, target: Vector(25.0, 20.0) })
  expect rig.parts[2].position.x.is_near(25.0, 0.01) and rig.load(:rope(1)) == 0.0
}

test "while time is paused, a rope catches a wheel that's dragged into it, and lets it go again" {
  var rig = rope_below_wheel(:pinned)
  drag_paused(edit rig, Grip { part: 3, target: Vector(20.0, 2.0) })
  expect rig.parts[3].position.y > 16.0 and passes(rig.ropes[0].route) == [(3, :counterclockwise)]

  drag_paused(edit rig, Grip { part: 3, target: Vector(20.0, 30.0) })
  expect passes(rig.ropes[0].route).is_empty()
}

test "the time to arrive is enough for the lightest part and the heaviest, across the shaft" {
  var rig = Rig()
  rig.add(:piano, Vector(4.0, each(4.0, 22.0, 40.0)), :pinned)
  rig.parts[1].pounds = each(20, 1500)
  held = Grip { part: 1, target: Vector(each(4.0, 22.0, 40.0), each(4.0, 16.0, 28.0, 40.0)) }
  run(edit rig, F64(held.ticks_to_arrive(rig.parts[1])) * tick, held)
  expect rig.parts[1].position.distance_to(held.target) < 0.01
}

test "a pinned part that the hand can lift still gets to where it was dropped, with its load" {
  var rig = Rig()
  rig.add(:ring, Vector(22.0, 30.0), :pinned)
  rig.parts[1].pounds = each(20, 1500)
  rig.add_rope(1, Route(), rig.add(:piano, Vector(22.0, 20.0), :loose))
  run(edit rig, 2.0)
  held = Grip { part: 1, target: Vector(each(12.0, 22.0, 25.0), each(20.0, 30.0, 33.0)) }
  run(edit rig, each(0.0, 0.2), held)
  let_go = held.let_go(rig.parts[1])
  var ticks_left = held.ticks_to_arrive(rig.parts[1])
  while rig.parts[1].position.distance_to(held.target) >= 0.01 {
    expect ticks_left > 0
    motion.step(edit rig, let_go)
    ticks_left -= 1
  }
}
