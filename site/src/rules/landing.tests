import random
import ./drape { drape }
import ./helpers {
  anywhere, block_and_tackle, expect_exact_lists, passes, pay_out, run, tangle, washing_line,
  way_among, winding,
}
import ./picking
import ./rig { Refusal, Rig }
import ./route { Side, Wrap }
import ./scenes { Scene }

test "a pulley that's put down on a tight rope lands just clear of it, on the nearer side" {
  (y, landed) = each((30.2, 31.4), (29.6, 28.7))
  var rig = washing_line(0.0)
  wheel = rig.add(:pulley, Vector(22.0, y), each(part.Mount.pinned, part.Mount.waiting))
  expect rig.parts[wheel].position.distance_to(Vector(22.0, landed)) < 1e-9
  expect passes(rig.ropes[0].route).is_empty()
}

test "any other part still goes where it's put, since ropes pass behind it" {
  var rig = washing_line(0.0)
  expect rig.parts[rig.add(:plank, Vector(22.0, 30.0), :pinned)].position == Vector(22.0, 30.0)
}

test "a slack rope takes a pulley where it's put, if it has enough to spare" {
  // Bending round a pulley that's half a foot above it takes 0.047 feet.
  (slack, y) = each((0.05, 30.5), (0.02, 30.8))
  var rig = washing_line(slack)
  wheel = rig.add(:pulley, Vector(22.0, 30.5), :pinned)
  expect rig.parts[wheel].position.distance_to(Vector(22.0, y)) < 1e-9
  expect passes(rig.ropes[0].route) == [(wheel, Side.counterclockwise)]
}

test "a pulley is refused where tight ropes leave it no room" {
  var rig = Rig()
  for i in 0..10 {
    y = 12.0 + F64(i) * 2.0
    left = rig.add(:ring, Vector(5.0, y), :pinned)
    rig.add_rope(left, Route(), rig.add(:ring, Vector(39.0, y), :pinned))
  }

  expect rig.add(:pulley, Vector(22.0, 21.0), :pinned) fails Refusal.no_room
}

fn stretches(rig: Rig) -> List<F64> { rig.ropes.map(rope => rope.stretch(rope.course(rig.parts))) }

test "in a tangle, a pulley goes where its preview is, and is only moved when it has to be" {
  set_time_limit(5m)
  var dice = random.new(each(0..30))
  var rig = tangle(edit dice)
  run(edit rig, each(0.0, 2.0))
  for _ in 0..12 {
    (before, near) = (copy rig, anywhere(edit dice))
    preview = rig.room_for(:pulley, near) else continue
    wheel = rig.add(:pulley, near, :pinned)
    expect rig.parts[wheel].position == preview
    for i, stretch in stretches(rig) { expect stretch <= max(stretches(before)[i], 0.0) }

    // A winch is a little larger than a pulley, and takes no notice of ropes.
    is_clear = before.room_for(:winch, near) == near and before.ropes.all(rope => {
      (drawn, tight) = (as_seen(rope, before.parts), rope.tight_outline(before.parts))
      picking.distance_to_line(tight, near) > 1.26
        and winding(drawn, near).is_near(winding(tight, near), 0.01)
    })

    if is_clear { expect preview == near }
  }
}

// The line that's drawn, leaving out the loops of any heap, each of which ends where it began.
fn as_seen(rope: Rope, parts: Parts) -> List<Vector> {
  var line = List<Vector>()
  for point in drape(rope, parts) {
    if line.size >= 16 and line[line.size - 16].distance_to(point) < 1e-9 {
      line.truncate(line.size - 16)
    }

    line.push(point)
  }

  line
}

// Puts a pulley down if there's room, and returns how many ropes had it in their sags.
fn expect_caught_as_seen(edit rig: Rig, near: Vector) -> Int {
  before = copy rig
  wheel = rig.add(:pulley, near, :pinned) catch _ { return 0 }
  center = rig.parts[wheel].position
  expect_exact_lists(rig)
  var times_in_a_sag = 0
  for i, was in before.ropes {
    now = rig.ropes[i]
    (old_line, new_line) = (was.tight_outline(before.parts), now.tight_outline(rig.parts))
    drawn = as_seen(was, before.parts)
    if picking.distance_to_line(drawn, center) < 1e-9 { continue }  // It was seen on neither side.
    seen = winding(drawn, center)

    // It passes the new wheel where it was seen, and each old one as it did.
    expect winding(new_line, center).is_near(seen, 0.01)
    expect way_among(before.parts, now, new_line) == way_among(before.parts, was, old_line)
    if not seen.is_near(winding(old_line, center), 0.01) {
      expect now.wraps(wheel)
      times_in_a_sag += 1
    }
  }

  times_in_a_sag
}

fn fill_the_sags(take rig: Rig, edit dice: random.Rng) -> Int {
  var times_in_a_sag = 0
  for _ in 0..8 {
    line = as_seen(rig.ropes[dice.below(rig.ropes.size)], rig.parts)
    near = line[dice.below(line.size)] + Vector(dice.float() * 4.0 - 2.0, dice.float() * 6.0 - 1.0)
    times_in_a_sag += expect_caught_as_seen(edit rig, near)
  }

  times_in_a_sag
}

test "every rope of a tangle passes a new pulley on the side where it was drawn" {
  set_time_limit(5m)
  var times_in_a_sag = 0
  for seed in 0..150 {
    var dice = random.new(seed)
    var rig = tangle(edit dice)
    run(edit rig, F64(seed % 3))
    pay_out(edit rig, dice.float() * 60.0)
    times_in_a_sag += fill_the_sags(rig, edit dice)
  }

  expect times_in_a_sag > 200
}

// Their spans are exactly upright or level, and a tackle has many sags in one place.
test "so does every rope of a scene or a tackle that has been paid out" {
  set_time_limit(5m)
  var dice = random.new(each(0..10))
  var rig = each(
    Scene.three_cars.rig(),
    Scene.piano.rig(),
    Scene.counterweight.rig(),
    block_and_tackle(3, 20.0),
  )
  pay_out(edit rig, each(6.0, 55.0))
  _ = fill_the_sags(rig, edit dice)
}

// Rope 1 runs from a ring, round these wheels by these angles, to a winch.
fn strung(from: Vector, wheels: [(Vector, Side, F64)], to: Vector, slack: F64) -> Rig {
  var rig = Rig()
  wraps = wheels.map(((center, side, angle)) => Wrap {
    wheel: rig.add(:pulley, center, :pinned),
    side,
    angle,
  })

  ring = rig.add(:ring, from, :pinned)
  rig.add_rope(ring, Route(wraps), rig.add(:winch, to, :pinned))
  pay_out(edit rig, slack)
  rig
}

// The keyboard puts parts on whole feet, where they line up exactly.
test "so does a rope that's level, upright, steep or doubled back, at every place near it" {
  set_time_limit(5m)
  (from, wheels, to) = each<(Vector, List<(Vector, Side, F64)>, Vector)>(
    (Vector(16.0, 30.0), [], Vector(28.0, 30.0)),
    (Vector(22.0, 40.0), [], Vector(22.0, 25.0)),
    (Vector(16.0, 30.0), [(Vector(22.0, 26.0), Side.counterclockwise, 1.0)], Vector(28.0, 30.0)),
    (Vector(19.0, 40.0), [(Vector(22.0, 32.0), Side.counterclockwise, 0.1)], Vector(25.0, 23.0)),
    (Vector(15.0, 34.0), [(Vector(27.0, 16.0), Side.counterclockwise, 4.0)], Vector(8.0, 20.0)),
    (
      Vector(26.0, 38.0),
      [(Vector(22.5, 26.5), Side.counterclockwise, 0.6), (Vector(21.5, 19.5), Side.clockwise, 5.3)],
      Vector(29.0, 18.0),
    ),
  )
  rig = strung(from, wheels, to, each(12.0, 50.0))
  var times_in_a_sag = 0
  for x in 15..=29 {
    for y in 12..=31 {
      var trial = copy rig
      times_in_a_sag += expect_caught_as_seen(edit trial, Vector(F64(x), F64(y)))
    }
  }

  expect times_in_a_sag > 5
}

test "a pulley in a sag takes its place in the list, for each rope that sags round it" {
  top = (Vector(22.0, 40.0), Side.clockwise, 0.5)
  var rig = strung(Vector(4.0, 38.0), [top], Vector(40.0, 38.0), 20.0)
  rig.add_rope(
    rig.add(:ring, Vector(42.0, 34.0), :pinned),
    Route(),
    rig.add(:winch, Vector(20.0, 34.0), :pinned),
  )
  pay_out(edit rig, 10.0)
  right = rig.add(:pulley, Vector(31.0, 32.0), :waiting)
  left = rig.add(:pulley, Vector(13.0, 36.5), :pinned)
  expect passes(rig.ropes[0].route)
    == [(left, :counterclockwise), (1, :clockwise), (right, :counterclockwise)]
  expect passes(rig.ropes[1].route) == [(right, :clockwise)]
}

test "a pulley that a sag would catch, but hasn't the rope to go round, lands where it has" {
  // The rope sags to 21.9 feet, and can go round a pulley that's at least 22.4 feet up.
  var rig = washing_line(6.0)
  wheel = rig.add(:pulley, Vector(22.0, 22.2), :pinned)
  expect rig.parts[wheel].position.distance_to(Vector(22.0, 22.5)) < 1e-9
  expect passes(rig.ropes[0].route) == [(wheel, :counterclockwise)]
}

test "a wheel that was in the sag already stays on its side of the rope" {
  var rig = washing_line(0.0)
  earlier = rig.add(:pulley, Vector(16.0, 27.0), :pinned)
  pay_out(edit rig, 12.0)
  wheel = rig.add(:pulley, Vector(22.0, 23.0), :pinned)
  expect passes(rig.ropes[0].route) == [(earlier, :clockwise), (wheel, :counterclockwise)]
}
