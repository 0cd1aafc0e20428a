import ./helpers { run }
import ./holding { Holding }
import ./part { Kind, Pounds }
import ./route { Route }
import ./tick
import ./vector { Vector }

const foot = 12_000

// Rope 1 runs from ring 1 to part 2, which hangs at rest.
fn hanging(kind: Kind, pounds: Pounds) -> Rig {
  var rig = Rig()
  rig.add(:ring, Vector(20.0, 40.0), :pinned)
  rig.add(kind, Vector(20.0, 20.0), :loose)
  rig.parts[2].pounds = pounds
  rig.add_rope(1, Route(), 2)
  run(edit rig, 3.0)
  rig
}

fn between_rings(feet_apart: F64) -> Rig {
  var rig = Rig()
  rig.add(:ring, Vector(15.0, 20.0), :pinned)
  rig.add(:ring, Vector(15.0 + feet_apart, 20.0), :pinned)
  rig.add_rope(1, Route(), 2)
  rig
}

data Outcome { halts: List<Halt> = [], tensions: List<F64> = [] }

// Each press adds so many mils to rope 1, and is followed by so many ticks.
fn press(edit rig: Rig, presses: [(Int, Int)]) -> Outcome {
  var holding = Holding.nothing, alterations = Alterations(), outcome = Outcome {}
  for (mils, ticks) in presses {
    alterations.get_or_insert(1, Alteration {}).left += mils
    for _ in 0..ticks {
      outcome.halts.append(tick.run(edit rig, edit holding, edit alterations).map(entry => entry.1))
      outcome.tensions.push(rig.load(:rope(1)))
    }
  }

  expect alterations.is_empty()
  outcome
}

test "presses add up exactly, and a hanging load's pull never changes by half" (
  presses: List<(u8, u8)>,
) {
  set_time_limit(2m)
  pounds = [20, 400, 1500][presses.size % 3]
  var rig = hanging(:car, pounds)
  before = copy rig
  steps = presses[..min(presses.size, 8)].map(
    ((button, ticks)) => ([-foot, -1000, 1000, foot][button % 4], Int(ticks))
  )
  outcome = press(edit rig, steps + [(0, 1200)])
  total = steps.sum(step => step.0)
  expect rig.ropes[0].stock.length == before.ropes[0].stock.length + total
  expect (before.parts[2].position.y - rig.parts[2].position.y).is_near(stock.to_feet(total), 0.01)
  expect outcome.halts.is_empty()
  expect outcome.tensions.all(tension => tension.is_near(F64(pounds), F64(pounds) / 2.0))
}

test "the lightest load is let down as smoothly as any, even at full speed" {
  var rig = hanging(:sandbag, 20)
  expect press(edit rig, [(15 * foot, 1200)]).tensions.all(tension => tension.is_near(20.0, 10.0))
}

test "presses in time with the heaviest load's bounce don't build it up" {
  var rig = hanging(:car, 1500)
  mils = each(foot, -foot)
  gaps = each([74, 75, 82, 79, 38], [84; 5], [120; 5], [168; 5])
  outcome = press(edit rig, [(-1000, 0)] + gaps.map(ticks => (mils, ticks)) + [(0, 1200)])
  expect outcome.halts.is_empty() and outcome.tensions.all(tension => 1000.0 < tension < 2000.0)
}

test "the heaviest load isn't tossed by a press that comes as it's slowing down" {
  var rig = hanging(:car, 1500)
  outcome = press(edit rig, [(-3 * foot, each(206, 290)), (-foot, 600)])
  expect outcome.halts.is_empty() and outcome.tensions.all(tension => 1000.0 < tension < 2100.0)
}

test "shortening stalls at 2,000 lb, with or without a run at it, and the rest is dropped" {
  var rig = between_rings(10.0)
  slack = each(0, 10 * foot)
  rig.resize(1, slack)
  expect press(edit rig, [(-slack - each(foot, 8 * foot), 1000)]).halts == [:stalled]
  expect rig.load(:rope(1)).is_near(2000.0, 20.0)
  expect (rig.ropes[0].stock.length - (10 * foot - 1600)).abs() < 20
}

test "lengthening stops at 20 yd of slack" {
  var rig = between_rings(10.0)
  expect press(edit rig, [(61 * foot, 3200)]).halts == [:too_slack]
  expect rig.ropes[0].stock.length == 70 * foot
}

test "shortening stops gently at a foot" {
  var rig = hanging(:sandbag, 200)
  outcome = press(edit rig, [(-30 * foot, 1500)])
  expect outcome.halts == [:too_short] and rig.ropes[0].stock.length == foot
  expect outcome.tensions.all(tension => tension.is_near(200.0, 100.0))
}

test "a rope that's already past a limit can come back, but goes no further" {
  short = Gauge { length: 7000, slack: 0, tension: 0.0 }
  expect short.limit(-1000) == (0, :too_short) and short.limit(1000) == (1000, none)
  loose = Gauge { length: 90 * foot, slack: 70 * foot, tension: 0.0 }
  expect loose.limit(1000) == (0, :too_slack) and loose.limit(-1000) == (-1000, none)
}

test "while paused, shortening takes in only slack" {
  (slack, taken) = each((2 * foot, foot), (foot, foot), (500, 500), (-300, 0))
  (amount, halt) = Gauge { length: 10 * foot, slack, tension: 0.0 }.limit_paused(-foot)
  expect amount == -taken and (halt == :no_slack) == (taken < foot)
}
