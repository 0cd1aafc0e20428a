import math { pi }
import ./helpers { hanging_bag, passes, passing, run }
import ./part { Kind, Mount, Part }
import ./rig { Refusal, Rig }
import ./route { Route }
import ./soundness { is_sound }
import ./stock { to_feet }
import ./vector { Vector }
import ./winch { Winch }

expect Kind.sandbag.alternatives() == [:car, :piano, :ring, :winch]
expect Kind.all.map(kind => kind.alternatives().size) == [4, 4, 4, 0, 4, 4, 0]

test "the new part has the old one's eye, speed and pin, and is otherwise as its kind comes" {
  from = each(Kind.car, Kind.sandbag, Kind.piano, Kind.ring, Kind.winch)
  (kind, mount) = (each(from.alternatives()), each(Mount.pinned, Mount.loose))
  var rig = Rig()
  id = rig.add(from, Vector(20.0, 25.0 - from.eye), mount)
  rig.parts[id].pounds = 1500
  rig.parts[id].velocity = Vector(3.0, -4.0)
  rig.send(id, 3)
  rig.change_kind(id, kind)
  usual = Part(id, kind, Vector(20.0, 25.0 - kind.eye), mount)
  expect rig.parts.values() == [Part { ..usual, velocity: Vector(3.0, -4.0) }]
}

test "it takes the first free name of its kind, even in a full shaft" {
  var rig = Rig()
  for x in [5.0, 15.0, 25.0] { rig.add(:sandbag, Vector(x, 10.0), :pinned) }
  for i in 3..40 { rig.add(:ring, Vector(F64(i), 30.0), :pinned) }
  rig.change_kind(2, :ring)
  expect rig.parts[2].name() == "Ring 38"
  rig.change_kind(2, :sandbag)
  expect rig.parts[2].name() == "Sandbag 2" and rig.parts.size == 40
}

test "a hanging car that has a sandbag on its roof can become a piano where it is" {
  var rig = Rig()
  car = rig.add(:car, Vector(20.0, 20.0), :loose)
  rig.add_rope(rig.add(:ring, Vector(20.0, 40.0), :pinned), Route(), car)
  bag = rig.add(:sandbag, Vector(20.0, 25.2), :loose)
  run(edit rig, 2.0)
  expect rig.parts[car].gap_to(rig.parts[bag]).width < -1e-6
  eye = rig.parts[car].eye()
  rig.change_kind(car, :piano)
  expect rig.parts[car].eye().distance_to(eye) < 1e-9
}

test "a new winch ends its rope's list, and starts with an empty drum" {
  var rig = Rig()
  ring = rig.add(:ring, Vector(8.75, 10.0), :pinned)
  wheel = rig.add(:pulley, Vector(10.0, 40.0), :pinned)
  bag = rig.add(:sandbag, Vector(11.25, 18.4), :loose)
  if each(true, false) {
    rig.add_rope(ring, passing([(wheel, :clockwise)]), bag)
  } else {
    rig.add_rope(bag, passing([(wheel, :counterclockwise)]), ring)
  }

  rig.change_kind(ring, :winch)
  rope = copy rig.ropes[0]
  expect rope.stops() == [bag, wheel, ring] and passes(rope) == [(wheel, :counterclockwise)]
  expect to_feet(rope.stock.out).is_near(50.0 + 1.25 * pi, 1e-4) and rope.stock.coiled == 0

  rig.set_lever(1, :haul, winch.ticks_per_yard)
  run(edit rig, 3.0)
  expect rig.parts[bag].position.y.is_near(21.4, 0.03)
  rig.set_lever(1, :pay_out)
  run(edit rig, 3.0)
  expect rig.parts[bag].position.y.is_near(18.4, 0.03) and rig.ropes[0].stock == rope.stock
}

test "a winch that's changed stops, and its drum's rope comes off as slack" {
  var rig = hanging_bag(200)
  length = rig.ropes[0].stock.length
  rig.set_lever(1, each(winch.Lever.all))
  run(edit rig, 0.3)
  rig.change_kind(2, :ring)
  expect rig.ropes[0].stock.out == length and rig.ropes[0].winch == Winch {} and is_sound(rig)
  run(edit rig, 4.0)
  expect rig.parts[1].height().is_near(0.0, 0.01) and rig.ropes[0].stock.out == length
}

test "a part can't become a second winch on a rope, or a winch with two ropes" {
  var rig = hanging_bag(200)
  expect rig.change_kind(1, :winch) fails Refusal.two_winches

  ring = rig.add(:ring, Vector(5.0, 20.0), :pinned)
  rig.add_rope(ring, Route(), 1)
  rig.add_rope(1, Route(), ring)
  expect rig.change_kind(ring, :winch) fails Refusal.many_ropes

  // Springs don't count.
  rig.cut(3)
  rig.add_spring(ring, 2)
  rig.change_kind(ring, :winch)
  expect rig.parts[ring].name() == "Winch 2"
}
