import random
import ./helpers { anywhere, passes, pay_out, run, tangle }
import ./picking
import ./rig { Refusal, Rig }
import ./route { Side }

// Rope 1 runs level from ring 1 to winch 2, with this much slack.
fn washing_line(slack: F64) -> Rig {
  var rig = Rig()
  rig.add(:ring, Vector(10.0, 30.0), :pinned)
  rig.add(:winch, Vector(34.0, 30.0), :pinned)
  rig.add_rope(1, Route(), 2)
  pay_out(edit rig, slack)
  rig
}

test "a pulley that's put down on a tight rope lands just clear of it, on the nearer side" {
  (y, landed) = each((30.2, 31.4), (29.6, 28.7))
  var rig = washing_line(0.0)
  wheel = rig.add(:pulley, Vector(22.0, y), each(part.Mount.pinned, part.Mount.waiting))
  expect rig.parts[wheel].position.distance_to(Vector(22.0, landed)) < 1e-9
  expect passes(rig.ropes[0]).is_empty()
}

test "any other part still goes where it's put, since ropes pass behind it" {
  var rig = washing_line(0.0)
  expect rig.parts[rig.add(:plank, Vector(22.0, 30.0), :pinned)].position == Vector(22.0, 30.0)
}

test "a slack rope takes a pulley where it's put, if it has enough to spare" {
  // Bending round a pulley that's half a foot above it takes 0.047 feet.
  (slack, y) = each((0.05, 30.5), (0.02, 30.8))
  var rig = washing_line(slack)
  wheel = rig.add(:pulley, Vector(22.0, 30.5), :pinned)
  expect rig.parts[wheel].position.distance_to(Vector(22.0, y)) < 1e-9
  expect passes(rig.ropes[0]) == [(wheel, Side.counterclockwise)]
}

test "a pulley is refused where tight ropes leave it no room" {
  var rig = Rig()
  for i in 0..10 {
    y = 12.0 + F64(i) * 2.0
    left = rig.add(:ring, Vector(5.0, y), :pinned)
    rig.add_rope(left, Route(), rig.add(:ring, Vector(39.0, y), :pinned))
  }

  expect rig.add(:pulley, Vector(22.0, 21.0), :pinned) fails Refusal.no_room
}

fn stretches(rig: Rig) -> List<F64> { rig.ropes.map(rope => rope.stretch(rope.course(rig.parts))) }

test "in a tangle, a pulley goes where its preview is, and is only moved when it has to be" {
  set_time_limit(5m)
  var dice = random.new(each(0..30))
  var rig = tangle(edit dice)
  run(edit rig, each(0.0, 2.0))
  for _ in 0..12 {
    (before, near) = (copy rig, anywhere(edit dice))
    preview = rig.room_for(:pulley, near) else continue
    wheel = rig.add(:pulley, near, :pinned)
    expect rig.parts[wheel].position == preview
    for i, stretch in stretches(rig) { expect stretch <= max(stretches(before)[i], 0.0) }

    // A winch is a little larger than a pulley, and takes no notice of ropes.
    is_clear = before.room_for(:winch, near) == near
      and before.ropes.all(
        rope => picking.distance_to_line(rope.tight_outline(before.parts), near) > 1.26
      )
    if is_clear { expect preview == near }
  }
}
