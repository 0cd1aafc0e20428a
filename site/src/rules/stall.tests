// Whether a winch says "Stalled" has to agree with how much rope it's taking in, in any rig.
import random
import ./helpers { run, tangle }
import ./motion
import ./part { Pounds }
import ./readings
import ./rig { Rig, Stiffness }
import ./route { Route }
import ./scenes { Scene }
import ./solver { ticks_per_second }
import ./stock { mils_per_inch }
import ./vector { Vector }
import ./winch { Yard }

const second = ticks_per_second

// What could be seen of a winch after one tick.
data Sight { coiled: Int, says_stalled: Bool }

// Runs a rig whose rope 1 has a winch. The first sight is from before it starts.
fn watch(edit rig: Rig, seconds: Int) -> List<Sight> {
  List.filled_by(seconds * second + 1, at => {
    if at > 0 { motion.step(edit rig) }
    rope = rig.rope(1)
    Sight { coiled: rope.stock.coiled, says_stalled: readings.winch_troubles(rope).has("Stalled") }
  })
}

fn taken_in(sights: [Sight], from: Int, to: Int) -> Int { sights[to].coiled - sights[from].coiled }

// The ticks in which "Stalled" came on or went off.
fn changes(sights: [Sight]) -> List<Int> {
  var found = List<Int>()
  for now in 1..sights.size {
    if sights[now].says_stalled != sights[now - 1].says_stalled { found.push(now) }
  }

  found
}

fn expect_true_card(edit rig: Rig, seconds: Int) {
  rig.set_lever(1, :haul)
  sights = watch(edit rig, seconds)
  for now in second..sights.size {
    if taken_in(sights, now - second, now) < mils_per_inch / 2 { expect sights[now].says_stalled }

    // It has kept up an inch and a quarter a second, for a second.
    var has_kept_going = true
    for from in now - second..now by second / 8 {
      if taken_in(sights, from, from + second / 8) < 156 { has_kept_going = false }
    }

    if has_kept_going { expect not sights[now].says_stalled }
  }
}

// In each of these, rope 1 has a winch.
type Setup = three_cars([Pounds; 3]) | tangle(seed: u16) | bouncing(Pounds, Stiffness)

fn Setup.rig(self) -> Rig {
  match self {
    :three_cars(weights) => three_cars(weights)
    :tangle(seed) => {
      var dice = random.new(seed)
      tangle(edit dice)
    }
    :bouncing(sandbag, stiffness) => bouncing_load(sandbag, stiffness)
  }
}

fn three_cars(weights: [Pounds; 3]) -> Rig {
  var rig = Scene.three_cars.rig()
  for i, car in rig.parts.values().filter(part => part.kind == :car) {
    rig.parts[car.id].pounds = weights[i]
  }

  rig
}

// A piano of 1,500 lb is dropped from a spring, with a sandbag below it.
fn bouncing_load(sandbag: Pounds, stiffness: Stiffness) -> Rig {
  var rig = Rig()
  link = rig.add(:ring, Vector(20.0, 30.0), :loose)
  rig.add_rope(link, Route(), rig.add(:winch, Vector(20.0, 43.0), :pinned))
  piano = rig.add(:piano, Vector(20.0, 23.0), :loose)
  bag = rig.add(:sandbag, Vector(20.0, 17.0), :loose)
  rig.parts[piano].pounds = 1500
  rig.parts[bag].pounds = sandbag
  rig.add_rope(piano, Route(), bag)
  rig.add_spring(link, piano)
  rig.springs[0].stiffness = stiffness
  rig
}

test "a winch says that it's stalled within a second of being stuck, and not while it hauls" (
  setup: Setup,
) {
  set_time_limit(5m)
  var rig = setup.rig()
  expect_true_card(edit rig, 18)
}

test "a key that can't haul its yard says so and gives up, and leaves nothing for later" (
  setup: Setup,
) {
  set_time_limit(5m)
  var rig = setup.rig()
  rig.set_lever(1, :haul)
  run(edit rig, 16.0)
  rig.stop_winches()
  run(edit rig, 1.0)
  rig.set_lever(1, :haul, Yard {})
  sights = watch(edit rig, 3)
  if taken_in(sights, second / 2, 2 * second) >= mils_per_inch / 2 { return }
  expect sights.count(sight => sight.says_stalled) >= second / 4

  // With nothing pinned, there's little to hold the rope back.
  for _, edit part in rig.parts { part.mount = :loose }
  expect watch(edit rig, 2).all(sight => sight == sights[3 * second] and not sight.says_stalled)
}

test "once it shows, it stays until the winch hauls again, and it never flashes" (setup: Setup) {
  set_time_limit(5m)
  var rig = setup.rig()
  rig.set_lever(1, :haul)
  sights = watch(edit rig, 18)
  ticks = changes(sights)
  for i in 1..ticks.size {
    now = ticks[i]
    expect now - ticks[i - 1] >= second / 2
    expect sights[now].says_stalled or taken_in(sights, now - second / 2, now) >= mils_per_inch / 2
  }
}

test "a twitch of the drum doesn't end a stall" {
  var rig = Setup.tangle(each(7, 22, 46)).rig()
  rig.set_lever(1, :haul)
  expect changes(watch(edit rig, 18)).size == 1
}

test "a stall that ends as a load bounces back doesn't flicker" {
  var rig = bouncing_load(540, 700)
  rig.set_lever(1, :haul)
  expect changes(watch(edit rig, 2)).size <= 2
}
