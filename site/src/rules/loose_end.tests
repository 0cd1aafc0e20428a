import math
import random
import ./helpers {
  anywhere, expect_exact_lists, passes, pay_out, run, scene_or_tangle, washing_line, way_among,
}
import ./rig { Refusal, Rig, spare_rope }
import ./route { PartId }
import ./soundness { is_sound }
import ./vector { Vector }
import ./stock
import ./winch

fn untied(rig: Rig, id: RopeId, end: RopeEnd, through: [Vector] = []) -> LooseEnd {
  var loose = LooseEnd(rig.rope(id), end, rig.parts)
  for point in through { loose.thread.lead(point, rig.parts) }
  loose
}

// The washing line has 6 feet of slack, and ring 3 and winch 4 are free.
fn line_with_spare_ends() -> Rig {
  var rig = washing_line(6.0)
  rig.add(:ring, Vector(16.0, 30.0), :pinned)
  rig.add(:winch, Vector(22.0, 39.0), :pinned)
  rig
}

test "a drum keeps what it had, a new one has 20 yards, and one that's left loses its rope" {
  var rig = line_with_spare_ends()
  on_drum = rig.ropes[0].stock.coiled
  for (end, part, ends, feet_out, coiled) in [
    (RopeEnd.start, 3, (3, 2), 18.0, on_drum),
    (:finish, 4, (3, 4), 10.817, spare_rope),
    (:finish, 1, (3, 1), 6.0, 0),
    (:start, 2, (1, 2), 24.0, spare_rope),
  ] {
    expect rig.move_end(untied(rig, 1, end), part)
    rope = rig.ropes[0]
    expect (rope.start, rope.finish) == ends and rope.stock.coiled == coiled
    expect stock.to_feet(rope.stock.out).is_near(feet_out, 0.001) and is_sound(rig)
  }
}

test "a rope that leaves a turning winch leaves its lever behind" {
  var rig = line_with_spare_ends()
  rig.set_lever(1, :haul)
  run(edit rig, 0.2)
  rig.move_end(untied(rig, 1, :finish), each(3, 4))
  expect rig.ropes[0].winch == winch.Winch {}
}

test "the usual refusals apply, but an end can be moved when there are 12 ropes" {
  var rig = line_with_spare_ends()
  for _ in 0..11 { rig.add_rope(1, Route(), 3) }
  expect rig.move_end(untied(rig, 1, :start), 4) fails Refusal.two_winches
  expect rig.move_end(untied(rig, 1, :start), 2) fails Refusal.same_part
  expect rig.move_end(untied(rig, 7, :finish), 2) fails Refusal.winch_in_use
  expect rig.move_end(untied(rig, 7, :finish), 4) and rig.rope(7).finish == 4
}

test "one more lap round a wheel is a change, though the wheels are the same" {
  var rig = Rig()
  rig.add(:ring, Vector(10.0, 20.0), :pinned)
  rig.add(:ring, Vector(30.0, 20.0), :pinned)
  wheel = rig.add(:pulley, Vector(20.0, 25.0), :pinned)
  rig.add_rope(1, helpers.passing([(wheel, :clockwise)]), 2)
  before = rig.ropes[0].stock.length
  lap = [Vector(15.0, 20.0), Vector(15.0, 30.0), Vector(30.0, 30.0)]
  expect rig.move_end(untied(rig, 1, :finish, lap), 2)
  expect passes(rig.ropes[0].route) == [(wheel, :clockwise)]
  expect stock.to_feet(rig.ropes[0].stock.length - before).is_near(1.25 * math.tau, 0.001)
}

fn rig_in_motion(seed: Int, edit dice: random.Rng) -> Rig {
  var rig = scene_or_tangle(seed, edit dice)
  pay_out(edit rig, 5.0)
  run(edit rig, 0.3)
  rig
}

test "any end that's led away, led back the same way and tied again changes nothing" {
  seed = each(0..40)
  var dice = random.new(seed)
  var rig = rig_in_motion(seed, edit dice)
  before = copy rig
  for rope in before.ropes {
    for end in RopeEnd.all {
      home = untied(rig, rope.id, end).thread.tip
      (near, far) = (anywhere(edit dice), anywhere(edit dice))
      expect not rig.move_end(untied(rig, rope.id, end), rope.part_at(end))
      expect not rig.move_end(untied(rig, rope.id, end, [near, far, near, home]), rope.part_at(end))
    }
  }

  expect rig == before
}

test "a moved rope passes every wheel as it did, and then as the hand did, and just fits" {
  seed = each(0..40)
  var dice = random.new(seed)
  var rig = rig_in_motion(seed, edit dice)
  for _ in 0..6 {
    was = copy rig.ropes[dice.below(rig.ropes.size)]
    end = RopeEnd.all[dice.below(2)]
    part: PartId = rig.parts.keys()[dice.below(rig.parts.size)]
    trail = List.filled_by(dice.below(4), _ => anywhere(edit dice))
    _ = rig.move_end(untied(rig, was.id, end, trail), part) catch _ { continue }

    now = rig.rope(was.id)
    var led = was.tight_outline(rig.parts)
    if end == :start { led.reverse() }

    // A path through an axle passes that wheel on neither side, so this one turns at the rim.
    if rig.parts[was.part_at(end)].kind == :pulley {
      axle = led.pop() else panic("a rope has two ends")
      led.push(axle + (led[led.size - 1] - axle).direction() * 1.28)
    }

    led.append(trail + [rig.parts[part].eye()])
    if now.start == part { led.reverse() }
    expect way_among(rig.parts, now, now.tight_outline(rig.parts)) == way_among(rig.parts, now, led)
    expect now == was or -0.0001 < now.stretch(now.course(rig.parts)) < 1e-9
    expect is_sound(rig)
    expect_exact_lists(rig)
  }
}
