import math { pi }
import random
import ./helpers {
  anywhere, anywhere_with_room, expect_exact_lists, passes, passing, run, tangle, way_among,
}
import ./route { Side, Wrap }
import ./scenes { Scene }
import ./stock { to_feet }

test "a new part never overlaps another, or the wall" {
  var rig = Rig()
  first = rig.add(:car, Vector(0.0, 0.0), :loose)
  second = rig.add(:car, Vector(2.5, 4.0), :loose)
  expect rig.parts[first].position == Vector(2.5, 3.6)
  expect rig.parts[first].gap_to(rig.parts[second]).width >= 0.0
  expect rig.parts[second].name() == "Car 2"
}

test "a corner fills up, and so does the shaft" {
  var rig = Rig()
  for x in [3.2, 9.6, 16.0] {
    for y in [3.0, 9.0, 15.0] { rig.add(:piano, Vector(x, y), :pinned) }
  }

  expect rig.add(:piano, Vector(3.0, 3.0), :loose) fails Refusal.no_room
  for i in 9..40 { rig.add(:ring, Vector(F64(i), 30.0), :pinned) }
  expect rig.add(:ring, Vector(20.0, 40.0), :pinned) fails Refusal.too_many
}

test "a rope is cut to fit, and one that starts at a winch is turned round" {
  var rig = Rig()
  winch = rig.add(:winch, Vector(8.75, 10.0), :pinned)
  wheel = rig.add(:pulley, Vector(10.0, 30.0), :pinned)
  ring = rig.add(:ring, Vector(11.25, 25.0), :pinned)
  rig.add_rope(winch, passing([(wheel, :clockwise)]), ring)
  rope = rig.ropes[0]
  expect rope.stops() == [ring, wheel, winch] and passes(rope.route) == [(wheel, :counterclockwise)]
  expect to_feet(rope.stock.out).is_near(25.0 + 1.25 * pi, 1e-4)
    and to_feet(rope.stock.coiled) == 60.0
}

test "a rope that's tied off goes round the wheels between the hand and the knot" {
  var rig = Rig()
  ring = rig.add(:ring, Vector(2.0, 10.0), :pinned)
  wheel = rig.add(:pulley, Vector(25.0, 10.0), :pinned)
  car = rig.add(:car, Vector(30.0, 10.0), :pinned)
  var thread = rig.start_thread(ring)
  thread.lead(Vector(30.0, 7.0), rig.parts)
  rig.tie_off(thread, car)
  expect passes(rig.ropes[0].route) == [(wheel, :counterclockwise)]
}

test "a winch takes one rope, and a rope takes one winch" {
  var rig = Rig()
  winch = rig.add(:winch, Vector(10.0, 10.0), :pinned)
  other = rig.add(:winch, Vector(20.0, 10.0), :pinned)
  ring = rig.add(:ring, Vector(30.0, 10.0), :pinned)
  expect rig.add_rope(winch, Route(), other) fails Refusal.two_winches
  expect rig.add_rope(ring, Route(), ring) fails Refusal.same_part
  expect rig.add_spring(ring, ring) fails Refusal.same_part
  rig.add_rope(ring, Route(), winch)
  expect rig.add_rope(ring, Route(), winch) fails Refusal.winch_in_use
  expect rig.start_thread(winch) fails Refusal.winch_in_use
  expect rig.ropes.size == 1
}

test "when its wheel is removed, a rope drops onto the one below and keeps its length" {
  var rig = Rig()
  left = rig.add(:ring, Vector(5.0, 5.0), :pinned)
  right = rig.add(:ring, Vector(35.0, 5.0), :pinned)
  top = rig.add(:pulley, Vector(20.0, 35.0), :pinned)
  below = rig.add(:pulley, Vector(20.0, 20.0), :pinned)
  rig.add_rope(left, passing([(top, :clockwise)]), right)
  stock = copy rig.ropes[0].stock
  rig.remove(top)
  expect passes(rig.ropes[0].route) == [(below, :clockwise)] and rig.ropes[0].stock == stock

  rig.add_spring(left, right)
  rig.remove(right)
  expect rig.ropes.is_empty() and rig.springs.is_empty()
}

test "removing a wheel from a long route leaves the others in their order and on their sides" {
  // The rope goes once round the outside of a ring of 36 wheels.
  var rig = Rig()
  for i in 0..38 {
    place = Vector(22.0, 22.0) + Vector.at_angle(F64(i) * 0.16) * 19.0
    rig.add(if i == 0 or i == 37 { :ring } else { :pulley }, place, :pinned)
  }

  wheels = List.filled_by(36, i => (i + 2, Side.counterclockwise))
  rig.add_rope(1, passing(wheels), 38)
  removed = each(2, 3, 20, 37)
  rig.remove(removed)
  expect passes(rig.ropes[0].route) == wheels.filter(((wheel, _)) => wheel != removed)
}

test "a rope that's wound round one wheel stays wound when another is removed" {
  var rig = Rig()
  left = rig.add(:ring, Vector(8.75, 5.0), :pinned)
  right = rig.add(:ring, Vector(11.25, 5.0), :pinned)
  wound = rig.add(:pulley, Vector(10.0, 30.0), :pinned)
  other = rig.add(:pulley, Vector(20.0, 30.0), :pinned)
  route = Route([
    Wrap { wheel: wound, side: :clockwise, angle: 4.5 * pi },
    Wrap { wheel: other, side: :clockwise, angle: 2.0 },
  ])
  rig.add_rope(left, route, right)
  rig.remove(other)
  expect passes(rig.ropes[0].route) == [(wound, :clockwise)]
  expect rig.ropes[0].route.wraps[0].angle.is_near(5.0 * pi, 1e-9)
}

// Each rope could have got from where it lay to where it lies without going through a wheel.
fn expect_no_jumps(before: Rig, after: Rig) {
  for now in after.ropes {
    was = before.ropes.first_where(rope => rope.id == now.id) else panic("a rope has appeared")

    // A slack rope catches a new wheel where it was drawn, which landing.tests checks.
    is_snared = was.stretch(was.course(before.parts)) < 0.0
      and now.route.wraps.any(wrap => not before.parts.has(wrap.wheel))
    wheels = if is_snared { before.parts } else { after.parts }
    expect way_among(wheels, now, now.tight_outline(after.parts))
      == way_among(wheels, was, was.tight_outline(before.parts))
  }

  expect_exact_lists(after)
}

fn remove_every_wheel(take rig: Rig, edit dice: random.Rng) {
  var ids = rig.parts.keys().filter(id => rig.parts[id].kind == :pulley)
  dice.shuffle(edit ids)
  for id in ids {
    before = copy rig
    rig.remove(id)
    expect_no_jumps(before, rig)
  }
}

test "as wheels are added to a tangle and taken out, its ropes stay on their sides of the rest" {
  set_time_limit(5m)
  var dice = random.new(each(0..60))
  var rig = tangle(edit dice)
  run(edit rig, each(0.0, 2.0))
  for _ in 0..12 {
    before = copy rig
    rig.add(:pulley, anywhere_with_room(rig, :pulley, edit dice), :pinned)
    expect_no_jumps(before, rig)
  }

  remove_every_wheel(rig, edit dice)
}

// Their spans are exactly upright or level, and many start or end at an axle.
test "so do the ropes of each scene, in whatever order its wheels are taken out" {
  var dice = random.new(each(0..10))
  remove_every_wheel(each(Scene.all).rig(), edit dice)
}

test "so does a rope that wanders from axle to axle through a pack of wheels that touch" {
  var dice = random.new(each(0..40)), rig = Rig()
  for _ in 0..12 { rig.add(:pulley, Vector(22.0, 22.0), :pinned) }
  var thread = rig.start_thread(1 + dice.below(6))
  for _ in 0..12 {
    thread.lead(Vector(15.0, 15.0) + anywhere(edit dice) / 3.0, rig.parts)
  }

  rig.tie_off(thread, 7 + dice.below(6))
  remove_every_wheel(rig, edit dice)
}
