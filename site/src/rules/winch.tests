// How a winch moves its load. Stalls are in stall.tests.
import ./alteration { Alteration, Alterations }
import ./grip { Grip }
import ./helpers {
  Liftable, Start, block_and_tackle, drag_paused, hanging_bag, pay_out, piano_on_winch, run,
  says_stalled, tackle,
}
import ./holding { Holding }
import ./motion
import ./part { Pounds }
import ./readings
import ./rig { Rig, spare_rope }
import ./route { Route }
import ./scenes { Scene }
import ./solver { ticks_per_second }
import ./stock { mils_per_foot, to_feet }
import ./tick
import ./vector { Vector }

test "a hanging pulley halves both the pull and the lift" {
  var rig = tackle()
  before = rig.parts[1].height()
  rig.set_lever(1, :haul)
  run(edit rig, 3.0)
  rig.set_lever(1, :hold)
  run(edit rig, 2.0)
  expect to_feet(rig.ropes[0].stock.coiled - spare_rope) == 18.0
  expect rig.parts[1].height().is_near(before + 9.0, 0.01)
  expect rig.load(:rope(1)).is_near((960.0 + 20.0) / 2.0, 1.0)
}

test "paying out empties the drum, and the loose rope pushes nothing" {
  var rig = tackle()
  length = rig.ropes[0].stock.length
  rig.set_lever(1, :pay_out)
  run(edit rig, 12.0)
  expect rig.ropes[0].stock.coiled == 0 and rig.ropes[0].stock.out == length
  expect rig.load(:rope(1)) == 0.0 and rig.load(:rope(2)) == 0.0
}

test "a winch that's paused in the middle of a haul adds nothing to its rope's tension" {
  var rig = tackle()
  rig.set_lever(1, each(Lever.haul, Lever.pay_out))
  run(edit rig, 1.5)
  before = copy rig
  ring = rig.add(:ring, Vector(40.0, 30.0), :pinned)
  drag_paused(edit rig, Grip { part: ring, target: Vector(40.0, 20.0) })
  expect rig.load(:rope(1)).is_near((960.0 + 20.0) / 2.0, 25.0)
  expect rig.ropes[0].stock == before.ropes[0].stock and rig.ropes[0].winch == before.ropes[0].winch
}

// --- Whatever it can lift has to rise steadily, however the haul begins ---

fn expect_steady_rise(pounds: Int, start: Start) {
  var rig = piano_on_winch(pounds, start)
  rig.set_lever(1, :haul)
  for elapsed in 0..9 * ticks_per_second / 2 {
    speed_before = rig.parts[1].velocity.y
    motion.step(edit rig)
    expect not says_stalled(rig)
    speed = rig.parts[1].velocity.y
    if elapsed > 3 * ticks_per_second / 2 { expect speed > 0.0 }
    if start != :sinking { expect speed > -0.01 }
    if elapsed < 4 * ticks_per_second { continue }

    // The air takes 0.35 of the load's speed each second.
    pull = F64(pounds) * (1.0 + 0.35 * speed / 32.2)
    expect rig.load(:rope(1)).is_near(pull, pull * 0.03)
    expect speed.is_near(speed_before, 0.005)
    if pounds <= 1500 { expect speed.is_near(6.0, 0.05) }
  }
}

test "any load under 2,000 lb rises steadily, and the winch never says that it's stalled" (
  steps: Liftable,
  start: Start,
) {
  set_time_limit(2m)
  expect_steady_rise(steps * 20, start)
}

test "so do the loads that are nearest to each limit" {
  set_time_limit(2m)
  expect_steady_rise(each(20, 1400, 1420, 1500, 1780, 1880, 1960, 1980), each(Start.all))
}

test "a key hauls any such load one yard" (steps: Liftable, is_hanging: Bool) {
  set_time_limit(2m)
  var rig = piano_on_winch(steps * 20, if is_hanging { :hanging } else { :standing })
  rig.set_lever(1, :haul, Yard {})
  run(edit rig, 10.0)
  expect readings.hauled(rig.ropes[0].stock) == "1.0 yd hauled" and rig.ropes[0].winch.speed == 0
}

test "it's still a yard if the load is snatched up as the winch is slowing down" {
  var rig = piano_on_winch(each(400, 1500, 1920), :standing)
  pay_out(edit rig, each(1.0, 1.5, 2.0, 2.5))
  before = rig.ropes[0].stock.coiled
  rig.set_lever(1, :haul, Yard {})
  run(edit rig, 5.0)
  expect (rig.ropes[0].stock.coiled - before - 36_000).abs() < 500 and rig.ropes[0].winch.speed == 0
}

// --- Whatever lets a load down, and through whatever tackle, it has to go smoothly ---

// Runs for a while, and expects a rope's pull to be in a range after every tick.
fn expect_pull(edit rig: Rig, rope: Int, seconds: F64, least: F64, most: F64) {
  for _ in 0..(seconds * 240.0).to_int_clamped() {
    motion.step(edit rig)
    expect least <= rig.load(:rope(rope)) <= most
  }
}

test "a sandbag that's let down pulls its weight less the air's drag, and goes steadily" {
  (pounds, least, most) = each((200, 184.0, 190.0), (20, 17.5, 19.5))
  var rig = hanging_bag(pounds)
  weight = F64(pounds)
  rig.set_lever(1, :pay_out)
  expect_pull(edit rig, 1, 1.0, weight * 0.5, weight * 1.5)
  for _ in 0..200 {
    expect_pull(edit rig, 1, 0.01, least, most)
    expect rig.parts[1].velocity.y.is_near(-6.0, 0.01)
  }

  rig.set_lever(1, :hold)
  expect_pull(edit rig, 1, 3.0, weight * 0.5, weight * 1.5)
  expect rig.load(:rope(1)).is_near(weight, 0.1)
}

test "a single yard is let down without a jerk" {
  var rig = hanging_bag(200)
  before = rig.parts[1].height()
  rig.set_lever(1, :pay_out, Yard {})
  expect_pull(edit rig, 1, 3.0, 100.0, 300.0)
  expect rig.parts[1].height().is_near(before - 3.0, 0.01)
}

test "the piano comes down on a steady 49 lb" {
  var rig = Scene.piano.rig()
  for lever in [Lever.haul, :hold] {
    rig.set_lever(6, lever)
    run(edit rig, 5.0)
  }

  rig.set_lever(6, :pay_out)
  run(edit rig, 1.0)
  expect_pull(edit rig, 6, 2.0, 47.0, 51.0)
}

test "the three cars come down on a rope that stays tight" {
  var rig = Scene.three_cars.rig()
  run(edit rig, 15.0)
  rig.set_lever(1, :pay_out)
  expect_pull(edit rig, 1, 3.0, 180.0, 230.0)
}

type Laps = Int where 0 <= it <= 40

// A sandbag hangs from a block with this many laps of rope 1, or with none from the rope itself.
data Hoist { laps: Laps, bag: Pounds, block: Pounds }

fn Hoist.lines(self) -> F64 { F64(max(2 * @laps, 1)) }

fn Hoist.pull_at_rest(self) -> F64 {
  F64(@bag + (if @laps > 0 { @block } else { 0 })) / @lines()
}

fn Hoist.rig(self) -> Rig {
  if @laps == 0 { return hanging_bag(@bag) }
  var rig = block_and_tackle(@laps, 10.0)
  bag = rig.add(:sandbag, Vector(20.0, 24.0), :loose)
  rig.parts[bag].pounds = @bag
  rig.parts[2].pounds = @block
  rig.add_rope(2, Route(), bag)
  run(edit rig, 4.0)
  rig
}

type Means = winch | length_buttons

fn expect_steady_descent(hoist: Hoist, means: Means) {
  var rig = hoist.rig(), holding = Holding.nothing, alterations = Alterations()
  match means {
    :winch => rig.set_lever(1, :pay_out)
    :length_buttons => alterations[1] = Alteration { left: 50 * mils_per_foot }
  }

  // Both let out 6 feet a second, and the air takes 0.35 of the load's speed each second.
  speed = 6.0 / hoist.lines()
  pull = hoist.pull_at_rest() * (1.0 - 0.35 * speed / 32.2)
  for elapsed in 0..5 * ticks_per_second {
    _ = tick.run(edit rig, edit holding, edit alterations)
    expect rig.ropes.all(rope => rope.stretch(rope.course(rig.parts)) > 0.0)
    expect rig.load(:rope(1)).is_near(pull, pull * 0.6)
    if elapsed < 4 * ticks_per_second { continue }
    expect rig.load(:rope(1)).is_near(pull, pull * 0.01)
    for _, part in rig.parts {
      if part.mount == :loose { expect part.velocity.y.is_near(-speed, speed * 0.01) }
    }
  }
}

test "any load goes down steadily, on a rope that pulls as hard as it should" (
  hoist: Hoist,
  means: Means,
) {
  set_time_limit(2m)
  expect_steady_descent(hoist, means)
}

test "so do the lightest and the heaviest, on the fewest lines and the most" {
  set_time_limit(2m)
  hoist = Hoist { laps: each(0, 1, 40), bag: each(20, 1500), block: each(20, 1500) }
  expect_steady_descent(hoist, each(Means.all))
}

test "however briefly a winch pays out, its rope stays tight" (hoist: Hoist, ticks: u8) {
  set_time_limit(2m)
  var rig = hoist.rig()
  rig.set_lever(1, :pay_out, Yard { ticks_left: Int(ticks) })
  for _ in 0..3 * ticks_per_second {
    motion.step(edit rig)
    expect rig.load(:rope(1)).is_near(hoist.pull_at_rest(), hoist.pull_at_rest() * 0.8)
  }
}

test "a rope that's being paid out stops pulling as soon as it has slack" (pounds: Pounds) {
  set_time_limit(2m)
  var rig = hanging_bag(pounds)
  rig.set_lever(1, :pay_out)
  for _ in 0..7 * ticks_per_second {
    motion.step(edit rig)
    expect rig.ropes[0].lie(rig.parts).stretch > 0.0 or rig.load(:rope(1)) == 0.0
  }

  expect rig.parts[1].height().is_near(0.0, 0.01) and rig.load(:rope(1)) == 0.0
}
