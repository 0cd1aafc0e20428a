// Whatever lets a hanging load down, and through whatever tackle, it has to go smoothly.
import ./alteration { Alteration, Alterations }
import ./helpers { block_and_tackle, hanging_bag, run }
import ./holding { Holding }
import ./motion
import ./part { Pounds }
import ./rig { Rig }
import ./route { Route }
import ./solver { ticks_per_second }
import ./stock { mils_per_foot }
import ./tick
import ./vector { Vector }
import ./winch { Yard }

type Laps = Int where 0 <= it <= 40

// A sandbag hangs from a block with this many laps of rope 1, or with none from the rope itself.
data Hoist { laps: Laps, bag: Pounds, block: Pounds }

fn Hoist.lines(self) -> F64 { F64(max(2 * @laps, 1)) }

fn Hoist.pull_at_rest(self) -> F64 {
  F64(@bag + (if @laps > 0 { @block } else { 0 })) / @lines()
}

fn Hoist.rig(self) -> Rig {
  if @laps == 0 { return hanging_bag(@bag) }
  var rig = block_and_tackle(@laps, 10.0)
  bag = rig.add(:sandbag, Vector(20.0, 24.0), :loose)
  rig.parts[bag].pounds = @bag
  rig.parts[2].pounds = @block
  rig.add_rope(2, Route(), bag)
  run(edit rig, 4.0)
  rig
}

type Means = winch | length_buttons

fn expect_steady_descent(hoist: Hoist, means: Means) {
  var rig = hoist.rig(), holding = Holding.nothing, alterations = Alterations()
  match means {
    :winch => rig.set_lever(1, :pay_out)
    :length_buttons => alterations[1] = Alteration { left: 50 * mils_per_foot }
  }

  // Both let out 6 feet a second, and the air takes 0.35 of the load's speed each second.
  speed = 6.0 / hoist.lines()
  pull = hoist.pull_at_rest() * (1.0 - 0.35 * speed / 32.2)
  for elapsed in 0..5 * ticks_per_second {
    _ = tick.run(edit rig, edit holding, edit alterations)
    expect rig.ropes.all(rope => rope.stretch(rope.course(rig.parts)) > 0.0)
    expect rig.load(:rope(1)).is_near(pull, pull * 0.6)
    if elapsed < 4 * ticks_per_second { continue }
    expect rig.load(:rope(1)).is_near(pull, pull * 0.01)
    for _, part in rig.parts {
      if part.mount == :loose { expect part.velocity.y.is_near(-speed, speed * 0.01) }
    }
  }
}

test "any load goes down steadily, on a rope that pulls as hard as it should" (
  hoist: Hoist,
  means: Means,
) {
  set_time_limit(2m)
  expect_steady_descent(hoist, means)
}

test "so do the lightest and the heaviest, on the fewest lines and the most" {
  set_time_limit(2m)
  hoist = Hoist { laps: each(0, 1, 40), bag: each(20, 1500), block: each(20, 1500) }
  expect_steady_descent(hoist, each(Means.all))
}

test "however briefly a winch pays out, its rope stays tight" (hoist: Hoist, ticks: u8) {
  set_time_limit(2m)
  var rig = hoist.rig()
  rig.set_lever(1, :pay_out, Yard { ticks_left: Int(ticks) })
  for _ in 0..3 * ticks_per_second {
    motion.step(edit rig)
    expect rig.load(:rope(1)).is_near(hoist.pull_at_rest(), hoist.pull_at_rest() * 0.8)
  }
}

test "a rope that's being paid out stops pulling as soon as it has slack" (pounds: Pounds) {
  set_time_limit(2m)
  var rig = hanging_bag(pounds)
  rig.set_lever(1, :pay_out)
  for _ in 0..7 * ticks_per_second {
    motion.step(edit rig)
    expect rig.ropes[0].lie(rig.parts).stretch > 0.0 or rig.load(:rope(1)) == 0.0
  }

  expect rig.parts[1].height().is_near(0.0, 0.01) and rig.load(:rope(1)) == 0.0
}
