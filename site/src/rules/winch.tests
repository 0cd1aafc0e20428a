import ./grip { Grip }
import ./helpers { block_and_tackle, drag_paused, hanging_bag, passes, passing, run }
import ./motion
import ./rig { Rig, spare_rope }
import ./route { Route }
import ./scenes { Scene }
import ./stock { to_feet }
import ./vector { Vector }

// Piano 1 hangs from a pulley, which rides in a loop of rope 1.
fn tackle() -> Rig {
  var rig = Rig()
  piano = rig.add(:piano, Vector(10.0, 8.0), :loose)
  ring = rig.add(:ring, Vector(8.75, 44.0), :pinned)
  block = rig.add(:pulley, Vector(10.0, 15.0), :waiting)
  fixed = rig.add(:pulley, Vector(12.5, 43.0), :pinned)
  winch = rig.add(:winch, Vector(30.0, 2.0), :pinned)
  rig.add_rope(ring, passing([(block, :counterclockwise), (fixed, :clockwise)]), winch)
  rig.add_rope(block, Route(), piano)
  run(edit rig, 2.0)
  rig
}

test "a hanging pulley halves both the pull and the lift" {
  var rig = tackle()
  before = rig.parts[1].height()
  rig.set_lever(1, :haul)
  run(edit rig, 3.0)
  rig.set_lever(1, :hold)
  run(edit rig, 2.0)
  expect to_feet(rig.ropes[0].stock.coiled - spare_rope) == 18.0
  expect rig.parts[1].height().is_near(before + 9.0, 0.01)
  expect rig.load(:rope(1)).is_near((960.0 + 20.0) / 2.0, 1.0)
}

test "a winch stalls when the pulley can go no higher" {
  var rig = tackle()
  rig.set_lever(1, :haul)
  run(edit rig, 14.0)
  expect rig.ropes[0].winch.speed == 0 and rig.load(:rope(1)).is_near(2000.0, 200.0)
  expect rig.ropes[0].route.wraps.size == 2
}

test "a winch stalls when the wheels of a tackle meet, even with sixteen laps" {
  var rig = block_and_tackle(16, 4.0)
  wheels = passes(rig.ropes[0].route)
  rig.set_lever(1, :haul)
  run(edit rig, 30.0)
  expect passes(rig.ropes[0].route) == wheels and wheels.size == 33
  expect rig.parts[1].gap_to(rig.parts[2]).width > -0.2 and rig.ropes[0].winch.speed == 0
}

test "each winch answers to its own lever, and stalls on its own rope" {
  var rig = tackle()
  ring = rig.add(:ring, Vector(40.0, 40.0), :pinned)
  stuck = rig.add_rope(ring, Route(), rig.add(:winch, Vector(40.0, 2.0), :pinned))
  rig.set_lever(stuck, :haul)
  run(edit rig, 2.0)
  expect rig.ropes[2].winch.speed == 0 and rig.load(:rope(stuck)).is_near(2000.0, 200.0)
  expect rig.ropes[0].stock.coiled == spare_rope

  rig.set_lever(1, :haul)
  run(edit rig, 1.0)
  expect rig.ropes.map(rope => rope.winch.speed) == [300, 0, 0]
}

test "paying out empties the drum, and the loose rope pushes nothing" {
  var rig = tackle()
  length = rig.ropes[0].stock.length
  rig.set_lever(1, :pay_out)
  run(edit rig, 12.0)
  expect rig.ropes[0].stock.coiled == 0 and rig.ropes[0].stock.out == length
  expect rig.load(:rope(1)) == 0.0 and rig.load(:rope(2)) == 0.0
}

test "a winch that's paused in the middle of a haul adds nothing to its rope's tension" {
  var rig = tackle()
  rig.set_lever(1, each(Lever.haul, Lever.pay_out))
  run(edit rig, 1.5)
  before = copy rig
  ring = rig.add(:ring, Vector(40.0, 30.0), :pinned)
  drag_paused(edit rig, Grip { part: ring, target: Vector(40.0, 20.0) })
  expect rig.load(:rope(1)).is_near((960.0 + 20.0) / 2.0, 25.0)
  expect rig.ropes[0].stock == before.ropes[0].stock and rig.ropes[0].winch == before.ropes[0].winch
}

// Runs for a while, and expects a rope's pull to be in a range after every tick.
fn expect_pull(edit rig: Rig, rope: Int, seconds: F64, least: F64, most: F64) {
  for _ in 0..(seconds * 240.0).to_int_clamped() {
    motion.step(edit rig)
    expect least <= rig.load(:rope(rope)) <= most
  }
}

test "a sandbag that's let down pulls its weight less the air's drag, and goes steadily" {
  (pounds, least, most) = each((200, 184.0, 190.0), (20, 17.5, 19.5))
  var rig = hanging_bag(pounds)
  weight = F64(pounds)
  rig.set_lever(1, :pay_out)
  expect_pull(edit rig, 1, 1.0, weight * 0.5, weight * 1.5)
  for _ in 0..200 {
    expect_pull(edit rig, 1, 0.01, least, most)
    expect rig.parts[1].velocity.y.is_near(-6.0, 0.01)
  }

  rig.set_lever(1, :hold)
  expect_pull(edit rig, 1, 3.0, weight * 0.5, weight * 1.5)
  expect rig.load(:rope(1)).is_near(weight, 0.1)
}

test "a single yard is let down without a jerk" {
  var rig = hanging_bag(200)
  before = rig.parts[1].height()
  rig.set_lever(1, :pay_out, Yard {})
  expect_pull(edit rig, 1, 3.0, 100.0, 300.0)
  expect rig.parts[1].height().is_near(before - 3.0, 0.01)
}

test "the piano comes down on a steady 49 lb" {
  var rig = Scene.piano.rig()
  for lever in [Lever.haul, :hold] {
    rig.set_lever(6, lever)
    run(edit rig, 5.0)
  }

  rig.set_lever(6, :pay_out)
  run(edit rig, 1.0)
  expect_pull(edit rig, 6, 2.0, 47.0, 51.0)
}

test "the three cars come down on a rope that stays tight" {
  var rig = Scene.three_cars.rig()
  run(edit rig, 15.0)
  rig.set_lever(1, :pay_out)
  expect_pull(edit rig, 1, 3.0, 180.0, 230.0)
}
