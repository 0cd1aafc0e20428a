import random
import ./drape { drape }
import ./helpers {
  anywhere, block_and_tackle, expect_exact_lists, passes, pay_out, run, tangle, way_among, winding,
}
import ./picking
import ./rig { Refusal, Rig }
import ./route { Side }
import ./scenes { Scene }

// Rope 1 runs level from ring 1 to winch 2, with this much slack.
fn washing_line(slack: F64) -> Rig {
  var rig = Rig()
  rig.add(:ring, Vector(10.0, 30.0), :pinned)
  rig.add(:winch, Vector(34.0, 30.0), :pinned)
  rig.add_rope(1, Route(), 2)
  pay_out(edit rig, slack)
  rig
}

test "a pulley that's put down on a tight rope lands just clear of it, on the nearer side" {
  (y, landed) = each((30.2, 31.4), (29.6, 28.7))
  var rig = washing_line(0.0)
  wheel = rig.add(:pulley, Vector(22.0, y), each(part.Mount.pinned, part.Mount.waiting))
  expect rig.parts[wheel].position.distance_to(Vector(22.0, landed)) < 1e-9
  expect passes(rig.ropes[0]).is_empty()
}

test "any other part still goes where it's put, since ropes pass behind it" {
  var rig = washing_line(0.0)
  expect rig.parts[rig.add(:plank, Vector(22.0, 30.0), :pinned)].position == Vector(22.0, 30.0)
}

test "a slack rope takes a pulley where it's put, if it has enough to spare" {
  // Bending round a pulley that's half a foot above it takes 0.047 feet.
  (slack, y) = each((0.05, 30.5), (0.02, 30.8))
  var rig = washing_line(slack)
  wheel = rig.add(:pulley, Vector(22.0, 30.5), :pinned)
  expect rig.parts[wheel].position.distance_to(Vector(22.0, y)) < 1e-9
  expect passes(rig.ropes[0]) == [(wheel, Side.counterclockwise)]
}

test "a pulley is refused where tight ropes leave it no room" {
  var rig = Rig()
  for i in 0..10 {
    y = 12.0 + F64(i) * 2.0
    left = rig.add(:ring, Vector(5.0, y), :pinned)
    rig.add_rope(left, Route(), rig.add(:ring, Vector(39.0, y), :pinned))
  }

  expect rig.add(:pulley, Vector(22.0, 21.0), :pinned) fails Refusal.no_room
}

fn stretches(rig: Rig) -> List<F64> { rig.ropes.map(rope => rope.stretch(rope.course(rig.parts))) }

test "in a tangle, a pulley goes where its preview is, and is only moved when it has to be" {
  set_time_limit(5m)
  var dice = random.new(each(0..30))
  var rig = tangle(edit dice)
  run(edit rig, each(0.0, 2.0))
  for _ in 0..12 {
    (before, near) = (copy rig, anywhere(edit dice))
    preview = rig.room_for(:pulley, near) else continue
    wheel = rig.add(:pulley, near, :pinned)
    expect rig.parts[wheel].position == preview
    for i, stretch in stretches(rig) { expect stretch <= max(stretches(before)[i], 0.0) }

    // A winch is a little larger than a pulley, and takes no notice of ropes.
    is_clear = before.room_for(:winch, near) == near
      and before.ropes.all(
        rope => picking.distance_to_line(rope.tight_outline(before.parts), near) > 1.26
      )
    if is_clear { expect preview == near }
  }
}

// The line that's drawn, leaving out the loops of any heap, each of which ends where it began.
fn as_seen(rope: Rope, parts: Parts) -> List<Vector> {
  var line = List<Vector>()
  for point in drape(rope, parts) {
    if line.size >= 16 and line[line.size - 16].distance_to(point) < 1e-9 {
      line.truncate(line.size - 16)
    }

    line.push(point)
  }

  line
}

// Puts pulleys down in and around the ropes' sags, and returns how many times one was in a sag.
fn fill_the_sags(take rig: Rig, edit dice: random.Rng) -> Int {
  var times_in_a_sag = 0
  for _ in 0..8 {
    aimed_at = rig.ropes[dice.below(rig.ropes.size)]
    line = as_seen(aimed_at, rig.parts)
    near = line[dice.below(line.size)] + Vector(dice.float() * 4.0 - 2.0, dice.float() * 6.0 - 1.0)
    before = copy rig
    wheel = rig.add(:pulley, near, :pinned) catch _ { continue }
    center = rig.parts[wheel].position
    expect_exact_lists(rig)
    for i, was in before.ropes {
      now = rig.ropes[i]
      (old_line, new_line) = (was.tight_outline(before.parts), now.tight_outline(rig.parts))
      seen = winding(as_seen(was, before.parts), center)

      // It passes the new wheel where it was seen, and each old one as it did.
      expect winding(new_line, center).is_near(seen, 0.01)
      expect way_among(before.parts, now, new_line) == way_among(before.parts, was, old_line)
      if not seen.is_near(winding(old_line, center), 0.01) {
        expect now.wraps(wheel)
        times_in_a_sag += 1
      }
    }
  }

  times_in_a_sag
}

test "every rope of a tangle passes a new pulley on the side where it was drawn" {
  set_time_limit(5m)
  var times_in_a_sag = 0
  for seed in 0..150 {
    var dice = random.new(seed)
    var rig = tangle(edit dice)
    run(edit rig, F64(seed % 3))
    pay_out(edit rig, dice.float() * 60.0)
    times_in_a_sag += fill_the_sags(rig, edit dice)
  }

  expect times_in_a_sag > 200
}

// Their spans are exactly upright or level, and a tackle has many sags in one place.
test "so does every rope of a scene or a tackle that has been paid out" {
  set_time_limit(5m)
  var dice = random.new(each(0..10))
  var rig = each(
    Scene.three_cars.rig(),
    Scene.piano.rig(),
    Scene.counterweight.rig(),
    block_and_tackle(3, 20.0),
  )
  pay_out(edit rig, each(6.0, 55.0))
  _ = fill_the_sags(rig, edit dice)
}
