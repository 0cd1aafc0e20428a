// Whatever a winch can lift has to rise steadily, however the haul begins.
import ./helpers { pay_out, run }
import ./motion
import ./readings
import ./rig { Rig, Stiffness }
import ./route { Route, Side }
import ./solver { ticks_per_second }
import ./vector { Vector }
import ./winch { Yard }

// Weights are set in steps of 20 lb.
type Liftable = Int where 1 <= it <= 99
type TooHeavy = Int where 101 <= it <= 150

// The rope may have slack to snatch up, or the load may be on its way down.
type Start = standing | slack | hanging | sinking

// Piano 1 is tied to a winch by rope 1. What it can't weigh itself is in a plank that's on top.
fn piano_on_winch(pounds: Int, start: Start) -> Rig {
  var rig = Rig()
  height = if start is :hanging | :sinking { 10.0 } else { 3.0 }
  rig.add(:piano, Vector(20.0, height), :loose)
  rig.add_rope(1, Route(), rig.add(:winch, Vector(20.0, 43.0), :pinned))
  weigh(edit rig, pounds)
  if start == :slack { pay_out(edit rig, 3.0) }
  run(edit rig, 3.0)
  if start == :sinking {
    rig.set_lever(1, :pay_out)
    run(edit rig, 1.0)
  }

  rig
}

fn weigh(edit rig: Rig, pounds: Int) {
  rig.parts[1].pounds = min(pounds, 1500)
  if pounds <= 1500 { return }
  upper = rig.add(:plank, rig.parts[1].position + Vector(0.0, 3.35), :loose)
  rig.parts[upper].pounds = pounds - 1500
}

fn says_stalled(rig: Rig) -> Bool { readings.winch_troubles(rig.ropes[0]).has("Stalled") }

fn expect_steady_rise(pounds: Int, start: Start) {
  var rig = piano_on_winch(pounds, start)
  rig.set_lever(1, :haul)
  for elapsed in 0..9 * ticks_per_second / 2 {
    speed_before = rig.parts[1].velocity.y
    motion.step(edit rig)
    expect not says_stalled(rig)
    speed = rig.parts[1].velocity.y
    if elapsed > 3 * ticks_per_second / 2 { expect speed > 0.0 }
    if start != :sinking { expect speed > -0.01 }
    if elapsed < 4 * ticks_per_second { continue }

    // The air takes 0.35 of the load's speed each second.
    pull = F64(pounds) * (1.0 + 0.35 * speed / 32.2)
    expect rig.load(:rope(1)).is_near(pull, pull * 0.03)
    expect speed.is_near(speed_before, 0.005)
    if pounds <= 1500 { expect speed.is_near(6.0, 0.05) }
  }
}

test "any load under 2,000 lb rises steadily, and the winch never says that it's stalled" (
  steps: Liftable,
  start: Start,
) {
  set_time_limit(2m)
  expect_steady_rise(steps * 20, start)
}

test "so do the loads that are nearest to each limit" {
  set_time_limit(2m)
  expect_steady_rise(each(20, 1400, 1420, 1500, 1780, 1880, 1960, 1980), each(Start.all))
}

// Piano 1 stands on the ground, below a spring that rope 1 hauls on.
fn sprung(pounds: Int, stiffness: Stiffness) -> Rig {
  var rig = Rig()
  rig.add(:piano, Vector(20.0, 3.0), :loose)
  weigh(edit rig, max(pounds - 20, 20))
  link = rig.add(:ring, Vector(20.0, 13.0), :loose)
  rig.add_spring(1, link)
  rig.springs[0].stiffness = stiffness
  rig.add_rope(link, Route(), rig.add(:winch, Vector(20.0, 43.0), :pinned))
  rig
}

fn expect_no_stall(edit rig: Rig, seconds: Int) {
  for _ in 0..seconds * ticks_per_second {
    motion.step(edit rig)
    expect not says_stalled(rig)
  }
}

test "nor does it stall when the load is on a spring" (steps: Liftable, stiffness: Stiffness) {
  set_time_limit(2m)
  var rig = sprung(steps * 20, stiffness)
  rig.set_lever(1, :haul)
  expect_no_stall(edit rig, 4)
}

test "nor when a soft spring holds the winch up for a while, before the load rises" {
  set_time_limit(2m)
  var rig = sprung(each(1900, 1940, 1960, 1980), 50 * each(2..=6))
  rig.set_lever(1, :haul)
  expect_no_stall(edit rig, 9)
  expect rig.parts[1].height() > 1.0
}

test "nor when a counterweight makes the load very slow to get going" {
  set_time_limit(2m)
  var rig = piano_on_winch(2980, each(Start.standing, Start.hanging))
  wheels = [21.25, 30.0].map(x => (rig.add(:pulley, Vector(x, 38.0), :pinned), Side.clockwise))
  bag = rig.add(:sandbag, Vector(31.25, 30.0), :loose)
  rig.parts[bag].pounds = 1000
  rig.add_rope(1, helpers.passing(wheels), bag)
  run(edit rig, 5.0)
  before = rig.parts[1].height()
  rig.set_lever(1, :haul)
  expect_no_stall(edit rig, 6)
  expect before + 0.5 < rig.parts[1].height() < before + 2.0
}

test "a key hauls any such load one yard" (steps: Liftable, is_hanging: Bool) {
  set_time_limit(2m)
  var rig = piano_on_winch(steps * 20, if is_hanging { :hanging } else { :standing })
  rig.set_lever(1, :haul, Yard {})
  run(edit rig, 10.0)
  expect readings.hauled(rig.ropes[0].stock) == "1.0 yd hauled" and rig.ropes[0].winch.speed == 0
}

test "it's still a yard if the load is snatched up as the winch is slowing down" {
  var rig = piano_on_winch(each(400, 1500, 1920), :standing)
  pay_out(edit rig, each(1.0, 1.5, 2.0, 2.5))
  before = rig.ropes[0].stock.coiled
  rig.set_lever(1, :haul, Yard {})
  run(edit rig, 5.0)
  expect (rig.ropes[0].stock.coiled - before - 36_000).abs() < 500 and rig.ropes[0].winch.speed == 0
}

test "a heavier load stays down, and once the winch says that it's stalled, it goes on saying so" (
  steps: TooHeavy,
  has_slack: Bool,
) {
  set_time_limit(2m)
  var rig = piano_on_winch(steps * 20, if has_slack { :slack } else { :standing }), has_said = false
  rig.set_lever(1, :haul)
  for _ in 0..4 * ticks_per_second {
    motion.step(edit rig)
    expect says_stalled(rig) or not has_said
    has_said = says_stalled(rig)
    expect rig.parts[1].height() < 0.1
  }

  // Snatching up slack at full speed stretches the rope a little past the winch's limit.
  expect has_said and 1990.0 < rig.load(:rope(1)) < (if has_slack { 2150.0 } else { 2070.0 })
}

test "with no slack to take in, it says so within a second of the order" {
  set_time_limit(2m)
  var rig = piano_on_winch(20 * each(100..=150), each(Start.standing, Start.hanging))
  rig.set_lever(1, :haul)
  run(edit rig, 1.0)
  expect says_stalled(rig)
}

test "a key gives up on a load that's too heavy, after saying so" {
  var rig = piano_on_winch(each(2000, 2160), each(Start.standing, Start.hanging)), ticks_shown = 0
  rig.set_lever(1, :haul, Yard {})
  for _ in 0..5 * ticks_per_second {
    motion.step(edit rig)
    if says_stalled(rig) { ticks_shown += 1 }
  }

  expect rig.ropes[0].winch.lever == :hold and ticks_shown >= ticks_per_second / 4
}

test "a tackle's load rises steadily too, and a stalled winch goes on once it's lightened" {
  var rig = helpers.block_and_tackle(1, 20.0)
  rig.parts[2].pounds = 1500
  for (y, above) in [(14.0, 2), (8.0, 5)] {
    bag = rig.add(:sandbag, Vector(20.0, y), :loose)
    rig.parts[bag].pounds = 1500
    rig.add_rope(above, Route(), bag)
  }

  run(edit rig, 5.0)
  rig.set_lever(1, :haul)
  run(edit rig, 2.0)
  expect says_stalled(rig)

  rig.parts[2].pounds = each(20, 900)
  run(edit rig, 1.0)
  for _ in 0..3 * ticks_per_second {
    motion.step(edit rig)
    expect not says_stalled(rig) and rig.parts[2].velocity.y > 0.0
  }
}
