import math { pi }
import ./helpers { passes }
import ./route { Side, Wrap }
import ./stock { to_feet }

fn over(wheel: PartId) -> Route { Route([Wrap { wheel, side: :clockwise, angle: 2.0 }]) }

test "a new part never overlaps another, or the wall" {
  var rig = Rig()
  first = rig.add(:car, Vector(0.0, 0.0), :loose)
  second = rig.add(:car, Vector(2.5, 4.0), :loose)
  expect rig.parts[first].position == Vector(2.5, 3.6)
  expect rig.parts[first].gap_to(rig.parts[second]).width >= 0.0
  expect rig.parts[second].name() == "Car 2"
}

test "a corner fills up, and so does the shaft" {
  var rig = Rig()
  for x in [3.2, 9.6, 16.0] {
    for y in [3.0, 9.0, 15.0] { rig.add(:piano, Vector(x, y), :pinned) }
  }

  expect rig.add(:piano, Vector(3.0, 3.0), :loose) fails Refusal.no_room
  for i in 9..40 { rig.add(:ring, Vector(F64(i), 30.0), :pinned) }
  expect rig.add(:ring, Vector(20.0, 40.0), :pinned) fails Refusal.too_many
}

test "a rope is cut to fit, and one that starts at a winch is turned round" {
  var rig = Rig()
  winch = rig.add(:winch, Vector(8.75, 10.0), :pinned)
  wheel = rig.add(:pulley, Vector(10.0, 30.0), :pinned)
  ring = rig.add(:ring, Vector(11.25, 25.0), :pinned)
  rig.add_rope(winch, over(wheel), ring)
  rope = rig.ropes[0]
  expect rope.stops() == [ring, wheel, winch] and passes(rope) == [(wheel, :counterclockwise)]
  expect to_feet(rope.stock.out).is_near(25.0 + 1.25 * pi, 1e-4)
    and to_feet(rope.stock.coiled) == 60.0
}

test "a winch takes one rope, and a rope takes one winch" {
  var rig = Rig()
  winch = rig.add(:winch, Vector(10.0, 10.0), :pinned)
  other = rig.add(:winch, Vector(20.0, 10.0), :pinned)
  ring = rig.add(:ring, Vector(30.0, 10.0), :pinned)
  expect rig.add_rope(winch, Route(), other) fails Refusal.two_winches
  expect rig.add_rope(ring, Route(), ring) fails Refusal.same_part
  expect rig.add_spring(ring, ring) fails Refusal.same_part
  rig.add_rope(ring, Route(), winch)
  expect rig.add_rope(ring, Route(), winch) fails Refusal.winch_in_use
  expect rig.start_thread(winch) fails Refusal.winch_in_use
  expect rig.ropes.size == 1
}

test "when its wheel is removed, a rope drops onto the one below and keeps its length" {
  var rig = Rig()
  left = rig.add(:ring, Vector(5.0, 5.0), :pinned)
  right = rig.add(:ring, Vector(35.0, 5.0), :pinned)
  top = rig.add(:pulley, Vector(20.0, 35.0), :pinned)
  below = rig.add(:pulley, Vector(20.0, 20.0), :pinned)
  rig.add_rope(left, over(top), right)
  stock = copy rig.ropes[0].stock
  rig.remove(top)
  expect passes(rig.ropes[0]) == [(below, :clockwise)] and rig.ropes[0].stock == stock

  rig.add_spring(left, right)
  rig.remove(right)
  expect rig.ropes.is_empty() and rig.springs.is_empty()
}

test "a pulley that's put down on a rope is on its list at once, and only stretches it" {
  (y, side) = each((19.5, Side.clockwise), (20.5, Side.counterclockwise))
  var rig = Rig()
  left = rig.add(:ring, Vector(5.0, 20.0), :pinned)
  right = rig.add(:ring, Vector(35.0, 20.0), :pinned)
  rig.add_rope(left, Route(), right)
  wheel = rig.add(:pulley, Vector(20.0, y), :pinned)
  expect passes(rig.ropes[0]) == [(wheel, side)] and to_feet(rig.ropes[0].stock.length) == 30.0
}
