import random
import ./helpers { anywhere, pay_out, run, sharpest_turn, tangle, winding }
import ./hook { Hook }
import ./rig { Rig }
import ./route { Route, Wrap }
import ./stock { to_feet }

test "a span is drawn at its full length, between its ends and above the ground" {
  (from, slack) = (Vector(20.0, each(1.0, 30.0)), each(0.0, 0.1, 5.0, 150.0))
  span = Span {
    from,
    direction: Vector.at_angle(each(0.0, 1.0, pi / 2.0, 2.5)),
    length: each(0.0, 12.0),
  }

  points = hang(span, 0, slack).outline()
  expect length_of(points).is_near(span.length + slack, 0.01)
  expect points.first() == from and points.last() == span.to()
  expect points.all(point => point.y >= 0.0)
}

test "a level span sags in the middle, by the textbook amount for a shallow curve" {
  span = Span { from: Vector(5.0, 30.0), direction: Vector(1.0, 0.0), length: 30.0 }
  points = hang(span, 0, 0.2).outline()
  expect points[pieces / 2].distance_to(Vector(20.0, 30.0 - (3.0 * 30.0 * 0.2 / 8.0).sqrt())) < 0.02
}

// Rope 1 runs from a ring, round a wheel at (22, 25), to a winch.
fn round_a_wheel(from: Vector, side: Side, to: Vector, angle: F64 = pi) -> Rig {
  var rig = Rig()
  wheel = rig.add(:pulley, Vector(22.0, 25.0), :pinned)
  ring = rig.add(:ring, from, :pinned)
  rig.add_rope(ring, Route([Wrap { wheel, side, angle }]), rig.add(:winch, to, :pinned))
  rig
}

// The lowest height at which a line crosses the upright through this x.
fn height_at(line: [Vector], x: F64) -> F64 {
  var lowest = F64.infinity()
  for i in 1..line.size {
    (from, to) = (line[i - 1], line[i])
    if (from.x < x) == (to.x < x) { continue }
    lowest = min(lowest, from.y + (to.y - from.y) * (x - from.x) / (to.x - from.x))
  }

  lowest
}

test "a slack rope hangs in one smooth loop below a wheel that it passes under, and rises to it" {
  (left, right) = each(
    (Vector(10.0, 30.0), Vector(34.0, 30.0)),    // Wide.
    (Vector(20.75, 44.0), Vector(23.25, 38.0)),  // Narrow.
    (Vector(19.0, 44.0), Vector(26.0, 27.0)),    // Lopsided.
    (Vector(10.0, 40.0), Vector(34.0, 20.0)),    // Downhill all the way.
    (Vector(8.0, 42.0), Vector(13.0, 42.0)),     // Off to one side.
    (Vector(27.0, 33.0), Vector(17.0, 33.0)),    // Crossed above the wheel.
  )
  var rig = if each(true, false) {
    round_a_wheel(left, :counterclockwise, right)
  } else {
    round_a_wheel(right, :clockwise, left)
  }

  var last_height = 23.76
  for feet in [0.01, 0.1, 0.4, 0.5, 1.0, 2.0, 6.0, 15.0] {
    pay_out(edit rig, feet)
    points = drape(rig.ropes[0], rig.parts)
    expect length_of(points).is_near(to_feet(rig.ropes[0].stock.out), 0.02)
    expect sharpest_turn(points) < 0.3
    expect points.all(point => point.distance_to(Vector(22.0, 25.0)) > 1.24)

    height = height_at(points, 22.0)
    expect height < last_height and (feet > 0.01 or height > 23.65)
    last_height = height
  }
}

test "a wide loop that's well clear of its wheel is a plain parabola" {
  var rig = round_a_wheel(Vector(4.0, 26.0), :counterclockwise, Vector(40.0, 26.0))
  pay_out(edit rig, 5.0)
  points = drape(rig.ropes[0], rig.parts)
  depth = 26.0 - height_at(points, 22.0)
  expect height_at(points, 13.0).is_near(26.0 - depth * 0.75, 0.01)
}

test "a wheel that a slack rope passes over, or is wound right round, still holds it" {
  (y, side, angle) = each((20.0, Side.clockwise, 1.0), (30.0, Side.counterclockwise, 1.0 + tau))
  var rig = round_a_wheel(Vector(10.0, y), side, Vector(34.0, y), angle: angle)
  pay_out(edit rig, 6.0)
  points = drape(rig.ropes[0], rig.parts)
  on_rim = rig.ropes[0].tight_outline(rig.parts).filter(point => point.x.is_near(22.0, 1.3))
  expect on_rim.size > 4 and on_rim.all(point => points.has(point))
}

test "any slack rope is drawn at its length, above the ground, and below what it passes under" {
  set_time_limit(5m)
  var dice = random.new(each(0..60))
  var rig = tangle(edit dice)
  run(edit rig, each(0.0, 2.0))
  for feet in [0.0, 0.5, 10.0, 45.0] {
    pay_out(edit rig, feet)
    for rope in rig.ropes {
      (points, tight) = (drape(rope, rig.parts), rope.course(rig.parts))
      expect length_of(points).is_near(max(to_feet(rope.stock.out), tight.length), 0.15)
      expect points.all(point => point.y >= 0.0)
      sags = sags_of(rope, rig.parts)
      for place, wrap in rope.route.wraps {
        if not tight.passes_under(place, wrap) { continue }
        center = rig.parts[wrap.wheel].position
        sag = sags.first_where(it => it.span <= place < it.span + it.wheels.size)
          else panic("no loop hangs below a wheel")
        on_rim = center + tight.bearing(place, wrap) * 1.25
        expect height_at(sag.drawn, on_rim.x) < on_rim.y + 0.02
        expect winding(sag.drawn, center).is_near(winding(sag.tight, center), 0.01)
      }
    }
  }
}

// Each rope is drawn at its length, and has no heap that doesn't lie on the ground.
fn expect_no_floating_heap(lie: Lie, parts: Parts) {
  length = math.sum_of(lie.legs, leg => leg.course.length) + max(-lie.stretch, 0.0)
  expect length_of(drape_lie(lie, parts)).is_near(length, 0.15)
  for bight in lie.legs.flat_map(leg => bights(leg, slack_per_share_of(lie), parts)) {
    lowest = bight.outline().map(point => point.y).min() else panic("nothing is drawn")
    if bight.spare > 0.0 { expect lowest < 0.2 }
  }
}

type Feet = Int where 0 <= it <= 44

test "between any two points, a rope hangs as far as it can, and is heaped only on the ground" (
  from: (Feet, Feet),
  to: (Feet, Feet),
  slack: u8,
) {
  (start, finish) = (Vector(F64(from.0), F64(from.1)), Vector(F64(to.0), F64(to.1) + 0.5))
  tight = Course(course.End { point: start }, Route(), course.End { point: finish }, Parts())
  lie = Lie { legs: [Leg { route: Route(), course: tight }], stretch: -F64(slack) }
  expect_no_floating_heap(lie, Parts())
}

test "nor is it heaped in midair among wheels, or when the hand has hooked it" {
  set_time_limit(5m)
  var dice = random.new(each(0..60))
  var rig = tangle(edit dice)
  run(edit rig, each(0.0, 2.0))
  for rope in copy rig.ropes {
    rig.resize(rope.id, [30, 60, 200][dice.below(3)] * stock.mils_per_foot)
    expect_no_floating_heap(rig.rope(rope.id).lie(rig.parts), rig.parts)
    for _ in 0..3 {
      expect_no_floating_heap(Hook(rig, rope.id, anywhere(edit dice)).lie(rig), rig.parts)
    }
  }
}

test "nor when the hand holds it so close to a wheel that its loop misses the wheel's bottom" {
  var rig = round_a_wheel(Vector(19.0, 29.0), :counterclockwise, Vector(25.0, 29.0))
  rig.resize(1, 200 * stock.mils_per_foot)
  var hook = Hook(rig, 1, Vector(19.0, 29.0))
  for step in 0..60 {
    hook.aim(Vector(22.0, 25.0) - Vector.at_angle(F64(step) * pi / 60.0) * 1.35, rig.parts)
    for _ in 0..60 { hook.step_paused(rig) }
    expect_no_floating_heap(hook.lie(rig), rig.parts)
  }
}
