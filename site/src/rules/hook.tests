import random
import ./helpers {
  anywhere, passes, passing, pay_out, run, scene_or_tangle, washing_line, way_among,
}
import ./solver { ticks_per_second }
import ./stock

fn pull(edit hook: Hook, edit rig: Rig, x: F64, y: F64, seconds: Int = 3) {
  hook.aim(Vector(x, y), rig.parts)
  for _ in 0..seconds * ticks_per_second { hook.step(edit rig) }
}

// Rope 1 runs from a ring over pulley 2, and down to sandbag 3.
fn bag_over_wheel() -> Rig {
  var rig = Rig()
  rig.add(:ring, Vector(10.0, 30.0), :pinned)
  rig.add(:pulley, Vector(30.0, 30.0), :pinned)
  rig.add(:sandbag, Vector(31.25, 10.0), :loose)
  rig.add_rope(1, passing([(2, :clockwise)]), 3)
  run(edit rig, 1.0)
  rig
}

test "a rope slides through the hand, which feels both legs, and turns its wheel" {
  var rig = bag_over_wheel()
  var hook = Hook(rig, 1, Vector(20.0, 30.6))
  hook.aim(Vector(20.0, 22.0), rig.parts)
  for _ in 0..30 { hook.step(edit rig) }
  expect rig.parts[2].spin.per_second.is_near(rig.parts[3].velocity.y / 1.25, 1.0)
  expect rig.parts[3].velocity.y > 5.0

  pull(edit hook, edit rig, 20.0, 22.0, 8)
  expect rig.parts[3].position.y.is_near(16.5, 0.1)
  expect hook.tension.is_near(200.0, 1.0) and hook.pounds_pulled().is_near(265.0, 3.0)
}

test "slack comes first, and then the hand is held back at its strength, running or paused" {
  is_paused = each(true, false)
  var rig = washing_line(6.0)
  var hook = Hook(rig, 1, Vector(22.0, 22.0))
  for (y, reached, pounds_pulled) in [(24.0, 24.0, 0.0), (10.0, 20.86, 3000.0)] {
    hook.aim(Vector(22.0, y), rig.parts)
    for _ in 0..ticks_per_second {
      if is_paused { hook.step_paused(rig) } else { hook.step(edit rig) }
    }

    expect hook.point.distance_to(Vector(22.0, reached)) < 0.02
    expect hook.pounds_pulled().is_near(pounds_pulled, 1.0)
  }
}

test "both legs catch a wheel that the hand goes round, and the rig's own rope doesn't" {
  var rig = washing_line(24.0, pulley: Vector(22.0, 35.0))
  var hook = Hook(rig, 1, Vector(22.0, 10.0))

  // The pointer may be all the way round before the hand has begun to move.
  seconds = each(2, 0)
  for (x, y) in [(18.0, 39.0), (26.0, 39.0)] { pull(edit hook, edit rig, x, y, seconds) }
  pull(edit hook, edit rig, 26.0, 33.0)
  expect hook.point.distance_to(Vector(26.0, 33.0)) < 0.01
  expect passes(hook.before) == [(3, :clockwise)] and passes(hook.after) == [(3, :counterclockwise)]
  expect passes(rig.ropes[0].route).is_empty()
}

test "a hand that's held back doesn't later tour the wheels that the pointer went round" {
  var rig = washing_line(6.0, pulley: Vector(22.0, 10.0))
  var hook = Hook(rig, 1, Vector(22.0, 22.0))
  for (x, y) in [(18.0, 5.0), (26.0, 5.0), (26.0, 15.0), (22.0, 25.0)] {
    pull(edit hook, edit rig, x, y, 1)
  }

  expect hook.point.distance_to(Vector(22.0, 25.0)) < 0.01
}

test "a hand that's aimed into a wheel comes to rest on its rim" {
  var rig = washing_line(24.0, pulley: Vector(22.0, 35.0))
  var hook = Hook(rig, 1, Vector(22.0, 10.0))
  pull(edit hook, edit rig, 22.0 + each(-0.5, 0.0, 0.01), 35.0 + each(-1.0, 0.0, 0.5))
  expect hook.point.distance_to(Vector(22.0, 35.0)).is_near(1.28, 0.01)
  expect hook.velocity.length() < 0.01
}

test "a winch that hauls draws the hand up until it stalls" {
  var rig = washing_line(6.0)
  var hook = Hook(rig, 1, Vector(22.0, 22.0))
  rig.set_lever(1, :haul)
  pull(edit hook, edit rig, 22.0, 27.0)
  expect hook.point.y.is_near(27.0, 0.02) and hook.tension.is_near(2000.0, 100.0)
  expect rig.ropes[0].winch.speed == 0 and rig.ropes[0].stock.coiled > 58 * stock.mils_per_foot
}

test "a sag that's drawn past a wheel is hooked on the rope's own side of it, with no stretch" {
  var rig = washing_line(each(6.0, 24.0), pulley: Vector(22.0, each(28.5, 26.0, 24.0)))
  hook = Hook(rig, 1, Vector(22.0, 0.0))
  expect hook.lie(rig).stretch <= 0.0
  expect_same_way(hook, rig)
}

test "a wheel that falls into a pulled rope is still on it when that's let go" {
  var rig = washing_line(6.0, pulley: Vector(22.0, 35.0))
  var hook = Hook(rig, 1, Vector(22.0, 22.0))
  pull(edit hook, edit rig, 14.0, 25.0, 1)
  rig.parts[3].mount = :loose
  pull(edit hook, edit rig, 14.0, 25.0, 6)
  expect passes(hook.before) + passes(hook.after) != [] and rig.parts[3].position.y > 20.0
  expect passes(rig.ropes[0].route) == [(3, :counterclockwise)]
}

test "a hanging pulley comes off its nail when a pulled rope holds it up" {
  var rig = washing_line(0.0, pulley: Vector(22.0, 31.5))
  rig.parts[3].mount = :waiting
  pay_out(edit rig, 6.0)
  var hook = Hook(rig, 1, Vector(14.0, 25.0))
  pull(edit hook, edit rig, 16.0, 34.0, 1)
  expect rig.parts[3].mount == :loose
}

// The two legs pass every wheel as the rig's own rope does, and the hand is inside none.
fn expect_same_way(hook: Hook, rig: Rig) {
  rope = rig.rope(hook.rope)
  legs = hook.lie(rig).legs.flat_map(leg => leg.course.outline(leg.route, rig.parts))
  expect way_among(rig.parts, rope, legs)
    == way_among(rig.parts, rope, rope.tight_outline(rig.parts))
  expect rig.parts.all(
    (_, part) => part.kind != :pulley or part.position.distance_to(hook.point) > 1.25
  )
}

// Two in three of these have slack ropes.
fn rig_to_pull(seed: Int, edit dice: random.Rng) -> Rig {
  var rig = scene_or_tangle(seed, edit dice)
  if dice.below(3) > 0 {
    pay_out(edit rig, 30.0)
    for rope in copy rig.ropes {
      if not rig.is_winch(rope.finish) { rig.resize(rope.id, dice.below(720_000)) }
    }
  }

  rig
}

test "a rope is hooked where it's drawn, unless a wheel is in the way, and gains no stretch" {
  seed = each(0..40)
  var dice = random.new(seed)
  rig = rig_to_pull(seed, edit dice)
  for rope in rig.ropes {
    line = drape(rope, rig.parts)
    for _ in 0..5 {
      point = nearest_on_line(line, anywhere(edit dice))
      if not picking.thing_at(rig, point) == :rope(rope.id) { continue }
      hook = Hook(rig, rope.id, point)
      stretch = hook.lie(rig).stretch
      expect stretch < 0.001 and (hook.point.distance_to(point) < 0.11 or stretch > -0.4)
      expect_same_way(hook, rig)
    }
  }
}

test "however a rope is pulled, it goes through no wheel, and keeps its list among still ones" {
  set_time_limit(5m)
  (seed, is_still) = (each(0..30), each(true, false))
  var dice = random.new(seed)
  var rig = rig_to_pull(seed, edit dice)
  if is_still {
    for _, edit part in rig.parts { part.mount = :pinned }
  }

  before = copy rig.ropes
  var hook = Hook(rig, rig.ropes[dice.below(rig.ropes.size)].id, anywhere(edit dice))
  for _ in 0..6 {
    // Half of the targets are on a part, so that the hand meets wheels head on.
    parts = rig.parts.values()
    hook.aim(
      if dice.below(2) == 0 { anywhere(edit dice) } else { parts[dice.below(parts.size)].eye() },
      rig.parts,
    )
    is_paused = dice.below(4) == 0
    for _ in 0..dice.below(300) {
      if is_paused { hook.step_paused(rig) } else { hook.step(edit rig) }
      expect_same_way(hook, rig)
      expect hook.effort.is_within(muscle.strength) and hook.tension >= 0.0
    }
  }

  expect rig.ropes.map(rope => rope.stock) == before.map(rope => rope.stock)
  expect not is_still
    or rig.ropes.map(rope => passes(rope.route)) == before.map(rope => passes(rope.route))
}

test "a hand either reaches the pointer, or comes to rest pulling at just its strength" {
  set_time_limit(2m)
  seed = each(0..20)
  var dice = random.new(seed)
  rig = rig_to_pull(seed, edit dice)
  var hook = Hook(rig, rig.ropes[dice.below(rig.ropes.size)].id, anywhere(edit dice))
  for _ in 0..2 { hook.aim(anywhere(edit dice), rig.parts) }
  for _ in 0..6 * ticks_per_second { hook.step_paused(rig) }
  expect hook.velocity.length() < 0.1
  if hook.point.distance_to(hook.leash.tip) < 0.05 { return }

  // A rope that presses the hand onto a rim adds a push toward the axle, which gets it nowhere.
  wheel = rig.parts.values()
    .first_where(part => part.position.distance_to(hook.point).is_near(clearance, 1e-6))
  way = wheel.map(part => (hook.point - part.position).left()) else hook.effort
  expect hook.effort.dot(way.direction()).abs().is_near(3000.0, 10.0)
}
