// When a winch stalls, and when it says so.
import random
import ./helpers {
  Liftable, Start, block_and_tackle, passes, passing, piano_on_winch, run, says_stalled, tackle,
  tangle, weigh,
}
import ./motion
import ./part { Pounds }
import ./rig { Rig, Stiffness, spare_rope }
import ./route { Route, Side }
import ./scenes { Scene }
import ./solver { ticks_per_second }
import ./stock { mils_per_inch }
import ./vector { Vector }
import ./winch { Yard }

const second = ticks_per_second

// --- A winch that's stuck ---

test "a winch stalls when the pulley can go no higher" {
  var rig = tackle()
  rig.set_lever(1, :haul)
  run(edit rig, 14.0)
  expect rig.ropes[0].winch.speed == 0 and rig.load(:rope(1)).is_near(2000.0, 200.0)
  expect rig.ropes[0].route.wraps.size == 2
}

test "a winch stalls when the wheels of a tackle meet, even with sixteen laps" {
  var rig = block_and_tackle(16, 4.0)
  wheels = passes(rig.ropes[0].route)
  rig.set_lever(1, :haul)
  run(edit rig, 30.0)
  expect passes(rig.ropes[0].route) == wheels and wheels.size == 33
  expect rig.parts[1].gap_to(rig.parts[2]).width > -0.2 and rig.ropes[0].winch.speed == 0
}

test "each winch answers to its own lever, and stalls on its own rope" {
  var rig = tackle()
  ring = rig.add(:ring, Vector(40.0, 40.0), :pinned)
  stuck = rig.add_rope(ring, Route(), rig.add(:winch, Vector(40.0, 2.0), :pinned))
  rig.set_lever(stuck, :haul)
  run(edit rig, 2.0)
  expect rig.ropes[2].winch.speed == 0 and rig.load(:rope(stuck)).is_near(2000.0, 200.0)
  expect rig.ropes[0].stock.coiled == spare_rope

  rig.set_lever(1, :haul)
  run(edit rig, 1.0)
  expect rig.ropes.map(rope => rope.winch.speed) == [300, 0, 0]
}

// This is in steps of 20 lb.
type TooHeavy = Int where 101 <= it <= 150

test "too heavy a load stays down, and once the winch says that it's stalled, it goes on saying so" (
  steps: TooHeavy,
  has_slack: Bool,
) {
  set_time_limit(2m)
  var rig = piano_on_winch(steps * 20, if has_slack { :slack } else { :standing }), has_said = false
  rig.set_lever(1, :haul)
  for _ in 0..4 * ticks_per_second {
    motion.step(edit rig)
    expect says_stalled(rig) or not has_said
    has_said = says_stalled(rig)
    expect rig.parts[1].height() < 0.1
  }

  // Snatching up slack at full speed stretches the rope a little past the winch's limit.
  expect has_said and 1990.0 < rig.load(:rope(1)) < (if has_slack { 2150.0 } else { 2070.0 })
}

test "with no slack to take in, it says so within a second of the order" {
  set_time_limit(2m)
  var rig = piano_on_winch(20 * each(100..=150), each(Start.standing, Start.hanging))
  rig.set_lever(1, :haul)
  run(edit rig, 1.0)
  expect says_stalled(rig)
}

test "a key gives up on a load that's too heavy, after saying so" {
  var rig = piano_on_winch(each(2000, 2160), each(Start.standing, Start.hanging)), ticks_shown = 0
  rig.set_lever(1, :haul, Yard {})
  for _ in 0..5 * ticks_per_second {
    motion.step(edit rig)
    if says_stalled(rig) { ticks_shown += 1 }
  }

  expect rig.ropes[0].winch.lever == :hold and ticks_shown >= ticks_per_second / 4
}

test "a tackle's load rises steadily too, and a stalled winch goes on once it's lightened" {
  var rig = block_and_tackle(1, 20.0)
  rig.parts[2].pounds = 1500
  for (y, above) in [(14.0, 2), (8.0, 5)] {
    bag = rig.add(:sandbag, Vector(20.0, y), :loose)
    rig.parts[bag].pounds = 1500
    rig.add_rope(above, Route(), bag)
  }

  run(edit rig, 5.0)
  rig.set_lever(1, :haul)
  run(edit rig, 2.0)
  expect says_stalled(rig)

  rig.parts[2].pounds = each(20, 900)
  run(edit rig, 1.0)
  for _ in 0..3 * ticks_per_second {
    motion.step(edit rig)
    expect not says_stalled(rig) and rig.parts[2].velocity.y > 0.0
  }
}

// --- A winch that's only slow ---

// Piano 1 stands on the ground, below a spring that rope 1 hauls on.
fn sprung(pounds: Int, stiffness: Stiffness) -> Rig {
  var rig = Rig()
  rig.add(:piano, Vector(20.0, 3.0), :loose)
  weigh(edit rig, max(pounds - 20, 20))
  link = rig.add(:ring, Vector(20.0, 13.0), :loose)
  rig.add_spring(1, link)
  rig.springs[0].stiffness = stiffness
  rig.add_rope(link, Route(), rig.add(:winch, Vector(20.0, 43.0), :pinned))
  rig
}

fn expect_no_stall(edit rig: Rig, seconds: Int) {
  for _ in 0..seconds * ticks_per_second {
    motion.step(edit rig)
    expect not says_stalled(rig)
  }
}

test "it doesn't stall when a load that it can lift is on a spring" (
  steps: Liftable,
  stiffness: Stiffness,
) {
  set_time_limit(2m)
  var rig = sprung(steps * 20, stiffness)
  rig.set_lever(1, :haul)
  expect_no_stall(edit rig, 4)
}

test "nor when a soft spring holds the winch up for a while, before the load rises" {
  set_time_limit(2m)
  var rig = sprung(each(1900, 1940, 1960, 1980), 50 * each(2..=6))
  rig.set_lever(1, :haul)
  expect_no_stall(edit rig, 9)
  expect rig.parts[1].height() > 1.0
}

test "nor when a counterweight makes the load very slow to get going" {
  set_time_limit(2m)
  var rig = piano_on_winch(2980, each(Start.standing, Start.hanging))
  wheels = [21.25, 30.0].map(x => (rig.add(:pulley, Vector(x, 38.0), :pinned), Side.clockwise))
  bag = rig.add(:sandbag, Vector(31.25, 30.0), :loose)
  rig.parts[bag].pounds = 1000
  rig.add_rope(1, passing(wheels), bag)
  run(edit rig, 5.0)
  before = rig.parts[1].height()
  rig.set_lever(1, :haul)
  expect_no_stall(edit rig, 6)
  expect before + 0.5 < rig.parts[1].height() < before + 2.0
}

// --- In any rig, the card agrees with the drum ---

// What could be seen of a winch after one tick.
data Sight { coiled: Int, says_stalled: Bool }

// Runs a rig whose rope 1 has a winch. The first sight is from before it starts.
fn watch(edit rig: Rig, seconds: Int) -> List<Sight> {
  List.filled_by(seconds * second + 1, at => {
    if at > 0 { motion.step(edit rig) }
    Sight { coiled: rig.rope(1).stock.coiled, says_stalled: says_stalled(rig) }
  })
}

fn taken_in(sights: [Sight], from: Int, to: Int) -> Int { sights[to].coiled - sights[from].coiled }

// The ticks in which "Stalled" came on or went off.
fn changes(sights: [Sight]) -> List<Int> {
  var found = List<Int>()
  for now in 1..sights.size {
    if sights[now].says_stalled != sights[now - 1].says_stalled { found.push(now) }
  }

  found
}

fn expect_true_card(edit rig: Rig, seconds: Int) {
  rig.set_lever(1, :haul)
  sights = watch(edit rig, seconds)
  for now in second..sights.size {
    if taken_in(sights, now - second, now) < mils_per_inch / 2 { expect sights[now].says_stalled }

    // It has kept up an inch and a quarter a second, for a second.
    var has_kept_going = true
    for from in now - second..now by second / 8 {
      if taken_in(sights, from, from + second / 8) < 156 { has_kept_going = false }
    }

    if has_kept_going { expect not sights[now].says_stalled }
  }
}

// In each of these, rope 1 has a winch.
type Setup = three_cars([Pounds; 3]) | tangle(seed: u16) | bouncing(Pounds, Stiffness)

fn Setup.rig(self) -> Rig {
  match self {
    :three_cars(weights) => three_cars(weights)
    :tangle(seed) => {
      var dice = random.new(seed)
      tangle(edit dice)
    }
    :bouncing(sandbag, stiffness) => bouncing_load(sandbag, stiffness)
  }
}

fn three_cars(weights: [Pounds; 3]) -> Rig {
  var rig = Scene.three_cars.rig()
  for i, car in rig.parts.values().filter(part => part.kind == :car) {
    rig.parts[car.id].pounds = weights[i]
  }

  rig
}

// A piano of 1,500 lb is dropped from a spring, with a sandbag below it.
fn bouncing_load(sandbag: Pounds, stiffness: Stiffness) -> Rig {
  var rig = Rig()
  link = rig.add(:ring, Vector(20.0, 30.0), :loose)
  rig.add_rope(link, Route(), rig.add(:winch, Vector(20.0, 43.0), :pinned))
  piano = rig.add(:piano, Vector(20.0, 23.0), :loose)
  bag = rig.add(:sandbag, Vector(20.0, 17.0), :loose)
  rig.parts[piano].pounds = 1500
  rig.parts[bag].pounds = sandbag
  rig.add_rope(piano, Route(), bag)
  rig.add_spring(link, piano)
  rig.springs[0].stiffness = stiffness
  rig
}

test "a winch says that it's stalled within a second of being stuck, and not while it hauls" (
  setup: Setup,
) {
  set_time_limit(5m)
  var rig = setup.rig()
  expect_true_card(edit rig, 18)
}

test "a key that can't haul its yard says so and gives up, and leaves nothing for later" (
  setup: Setup,
) {
  set_time_limit(5m)
  var rig = setup.rig()
  rig.set_lever(1, :haul)
  run(edit rig, 16.0)
  rig.stop_winches()
  run(edit rig, 1.0)
  rig.set_lever(1, :haul, Yard {})
  sights = watch(edit rig, 3)
  if taken_in(sights, second / 2, 2 * second) >= mils_per_inch / 2 { return }
  expect sights.count(sight => sight.says_stalled) >= second / 4

  // With nothing pinned, there's little to hold the rope back.
  for _, edit part in rig.parts { part.mount = :loose }
  expect watch(edit rig, 2).all(sight => sight == sights[3 * second] and not sight.says_stalled)
}

test "once it shows, it stays until the winch hauls again, and it never flashes" (setup: Setup) {
  set_time_limit(5m)
  var rig = setup.rig()
  rig.set_lever(1, :haul)
  sights = watch(edit rig, 18)
  ticks = changes(sights)
  for i in 1..ticks.size {
    now = ticks[i]
    expect now - ticks[i - 1] >= second / 2
    expect sights[now].says_stalled or taken_in(sights, now - second / 2, now) >= mils_per_inch / 2
  }
}

test "a twitch of the drum doesn't end a stall" {
  var rig = Setup.tangle(each(7, 22, 46)).rig()
  rig.set_lever(1, :haul)
  expect changes(watch(edit rig, 18)).size == 1
}

test "a stall that ends as a load bounces back doesn't flicker" {
  var rig = bouncing_load(540, 700)
  rig.set_lever(1, :haul)
  expect changes(watch(edit rig, 2)).size <= 2
}
