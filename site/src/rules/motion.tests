// These compare the motion with answers from a mechanics textbook.
import math
import random
import ./helpers { block_and_tackle, expect_exact_lists, passes, passing, run, tangle, winding }
import ./scenes { Scene }
import ./soundness { is_sound }
import ./winch { Lever }

// Sandbags 1 and 2 hang from the ends of rope 1, which runs over two fixed pulleys.
fn atwood(left: part.Pounds, right: part.Pounds) -> Rig {
  var rig = Rig()
  rig.add(:sandbag, Vector(8.75, 20.0), :loose)
  rig.add(:sandbag, Vector(21.25, 20.0), :loose)
  rig.add(:pulley, Vector(10.0, 43.0), :pinned)
  rig.add(:pulley, Vector(20.0, 43.0), :pinned)
  rig.parts[1].pounds = left
  rig.parts[2].pounds = right
  rig.add_rope(1, passing([(3, :clockwise), (4, :clockwise)]), 2)
  rig
}

// How far something goes from rest in one second, for each unit of acceleration, with drag of 0.35.
const one_second = (0.35 - 1.0 + (-0.35).exp()) / (0.35 * 0.35)

test "unequal weights accelerate as in Atwood's machine" {
  var rig = atwood(300, 100)
  run(edit rig, 1.0)
  fall = 32.2 * (300.0 - 100.0) / (300.0 + 100.0) * one_second
  expect rig.parts[1].position.y.is_near(20.0 - fall, 0.05)
  expect rig.parts[2].position.y.is_near(20.0 + fall, 0.05)
  expect rig.load(:rope(1)).is_near(2.0 * 300.0 * 100.0 / 400.0, 0.5)
}

test "equal weights stay where they are" {
  var rig = atwood(400, 400)
  run(edit rig, 5.0)
  expect rig.parts[1].position.y.is_near(20.0, 0.02) and rig.load(:rope(1)).is_near(400.0, 0.1)
}

test "when the heavy weight lands, the light one flies on and the rope goes slack" {
  var rig = atwood(150, 100)
  while rig.parts[1].height() > 0.001 { step(edit rig) }
  run(edit rig, 0.1)
  speed = rig.parts[2].velocity.y
  run(edit rig, 0.1)
  expect rig.load(:rope(1)) == 0.0
  expect rig.parts[2].velocity.y.is_near(speed - (32.2 + 0.35 * speed) * 0.1, 0.1)

  run(edit rig, 8.0)
  expect rig.load(:rope(1)).is_near(100.0, 0.1) and rig.parts[2].position.y.is_near(38.4, 0.02)
}

test "a wheel that hangs from another rope makes a double Atwood's machine" {
  var rig = Rig()
  heavy = rig.add(:sandbag, Vector(8.75, 20.0), :loose)
  wheel = rig.add(:pulley, Vector(21.25, 35.0), :loose)
  light = rig.add(:ring, Vector(20.0, 15.0), :loose)
  middle = rig.add(:ring, Vector(22.5, 15.0), :loose)
  left = rig.add(:pulley, Vector(10.0, 43.0), :pinned)
  right = rig.add(:pulley, Vector(20.0, 43.0), :pinned)
  rig.parts[heavy].pounds = 500
  rig.parts[light].pounds = 100
  rig.parts[middle].pounds = 300
  rig.add_rope(heavy, passing([(left, :clockwise), (right, :clockwise)]), wheel)
  rig.add_rope(light, passing([(wheel, :clockwise)]), middle)
  run(edit rig, 1.0)

  // The lower pair weighs on its wheel as 4 * 100 * 300 / 400 pounds would, and the wheel is 20.
  rise = 32.2 * (500.0 - 320.0) / (500.0 + 320.0)
  spread = (32.2 + rise) / 2.0
  expect rig.parts[heavy].position.y.is_near(20.0 - rise * one_second, 0.1)
  expect rig.parts[light].position.y.is_near(15.0 + (rise + spread) * one_second, 0.1)
  expect rig.parts[middle].position.y.is_near(15.0 + (rise - spread) * one_second, 0.1)
}

test "a weight on a spring bobs at its natural rate, and settles by Hooke's law" {
  var rig = Rig()
  ring = rig.add(:ring, Vector(10.0, 40.0), :pinned)
  car = rig.add(:car, Vector(10.0, 30.0), :loose)
  rig.parts[car].pounds = 600
  rig.add_spring(ring, car)
  var ticks = 0
  while rig.parts[car].velocity.y <= 0.0 {
    step(edit rig)
    ticks += 1
  }

  expect (F64(ticks) / 240.0).is_near(math.pi * (600.0 / 32.2 / 300.0).sqrt(), 0.02)
  run(edit rig, 25.0)
  expect rig.parts[car].position.y.is_near(28.0, 0.01)
}

test "a piano that's dropped on a light sandbag comes to rest on top of it" {
  var rig = Rig()
  bag = rig.add(:sandbag, Vector(10.0, 0.0), :loose)
  piano = rig.add(:piano, Vector(10.0, 40.0), :loose)
  rig.parts[bag].pounds = 20
  run(edit rig, 6.0)
  expect rig.parts[piano].height().is_near(3.2, 0.01)
  expect rig.load(:push(bag, :floor)).is_near(980.0, 1.0)
}

test "however hard a wheel and a rope are flung at each other, it's caught on the near side" {
  var rig = Rig()
  left = rig.add(:ring, Vector(5.0, 20.0), :loose)
  right = rig.add(:ring, Vector(35.0, 20.0), :loose)
  wheel = rig.add(:pulley, Vector(20.0, 25.0 + F64(each(0..10)) * 0.23), :loose)
  rig.add_rope(left, passing([]), right)
  speed = each(60.0, 600.0, 6000.0)
  for id, edit part in rig.parts {
    part.velocity.y = if id == wheel { -speed } else { speed }
  }

  run(edit rig, 0.1)
  expect passes(rig.ropes[0].route) == [(wheel, :counterclockwise)]
}

// If they overlapped, there'd be no room between them for a rope.
test "two wheels that are flung head on stop as they touch" {
  var rig = Rig()
  left = rig.add(:pulley, Vector(15.0, 30.0), :loose)
  right = rig.add(:pulley, Vector(20.0 + F64(each(0..10)) * 0.05, 30.0), :loose)
  rig.parts[left].velocity.x = 6000.0
  rig.parts[right].velocity.x = -6000.0
  for _ in 0..24 {
    step(edit rig)
    expect rig.parts[right].position.x - rig.parts[left].position.x > 2.9 - 0.02
  }
}

// Someone takes a part, and drags it toward a point or throws it there.
data Yank { part: u8, x: u8, y: u8, is_thrown: Bool, lever: Lever }
type Yanks = List<Yank> where it.size <= 5

fn windings(rig: Rig) -> List<F64> {
  var all = List<F64>()
  for rope in rig.ropes {
    outline = rope.tight_outline(rig.parts)
    for id, part in rig.parts {
      if part.kind == :pulley and not rope.is_tied_to(id) {
        all.push(winding(outline, part.position))
      }
    }
  }

  all
}

// `move_on` makes one tick, and is told how many have gone before it.
fn expect_rules_kept(edit rig: Rig, ticks: Int, move_on: fn(edit Rig, Int)) {
  var before = windings(rig)
  for elapsed in 0..ticks {
    slack = rig.ropes.filter(rope => rope.stretch(rope.course(rig.parts)) < -0.03)
    move_on(edit rig, elapsed)
    expect_exact_lists(rig)
    expect slack.all(rope => rig.load(:rope(rope.id)) == 0.0)
    expect rig.ropes.all(rope => rig.load(:rope(rope.id)) >= 0.0)

    now = windings(rig)
    for i, angle in now { expect angle.is_near(before[i], 1.0) }
    before = now
  }

  for contact in forces.contacts(rig.parts) { expect contact.gap.width > -0.2 }
  expect is_sound(rig)
}

fn handle_roughly(take rig: Rig, yanks: [Yank], is_paused: Bool = false) {
  for yank in yanks {
    target = Vector(F64(Int(yank.x) * 17 % 45), F64(Int(yank.y) * 19 % 46))
    held = Grip { part: Int(yank.part) % rig.parts.size + 1, target }
    for rope in copy rig.ropes {
      if rig.parts[rope.finish].kind == :winch { rig.set_lever(rope.id, yank.lever) }
    }

    expect_rules_kept(edit rig, 300, (it, elapsed) => {
      grip: Grip? = if yank.is_thrown and elapsed > 120 { none } else { held }
      if is_paused { step_paused(edit it, held) } else { step(edit it, grip) }
    })
  }
}

test "however a scene is handled, no rope pushes or goes through a wheel" (
  scene: Scene,
  yanks: Yanks,
) {
  set_time_limit(5m)
  if scene != :empty { handle_roughly(scene.rig(), yanks) }
}

test "the same holds while time is paused" (scene: Scene, yanks: Yanks) {
  set_time_limit(5m)
  if scene != :empty { handle_roughly(scene.rig(), yanks, is_paused: true) }
}

fn random_yanks(edit dice: random.Rng) -> List<Yank> {
  List.filled_by(5, _ => Yank {
    part: u8(dice.below(256)),
    x: u8(dice.below(256)),
    y: u8(dice.below(256)),
    is_thrown: dice.below(2) == 0,
    lever: :haul,
  })
}

test "the rules hold in a tangle too" {
  set_time_limit(5m)
  var dice = random.new(each(0..100))
  rig = tangle(edit dice)
  handle_roughly(rig, random_yanks(edit dice))
}

test "the rules hold in a tangle that's rearranged while time is paused" {
  set_time_limit(5m)
  var dice = random.new(each(0..40))
  rig = tangle(edit dice)
  handle_roughly(rig, random_yanks(edit dice), is_paused: true)
}

test "the rules hold however strong a tackle is, and whatever is caught between its wheels" {
  set_time_limit(5m)
  var dice = random.new(each(0..8))
  var rig = block_and_tackle(each(3, 16, 40), 10.0)
  rig.parts[2].pounds = [20, 400, 1500][dice.below(3)]

  // Parts are stacked on the lower wheel, up to the one above.
  var top = 31.45
  for _ in 0..6 {
    kind = [part.Kind.pulley, :plank, :ring, :sandbag][dice.below(4)]
    if top + 2.0 * kind.half_height > 38.55 { continue }
    place = Vector(20.0 + F64(dice.below(2)) * (dice.float() - 0.5), top + kind.half_height)
    rig.add(kind, place, if dice.below(4) == 0 { :pinned } else { :loose })
    top += 2.0 * kind.half_height
  }

  rig.set_lever(1, :haul)
  for _ in 0..20 { expect_rules_kept(edit rig, 120, (it, _) => step(edit it)) }
}

// In foot-pounds, counting height, speed and everything that's stretched or squeezed.
fn energy(rig: Rig) -> F64 {
  var total = 0.0
  for _, part in rig.parts {
    total += F64(part.pounds) * (part.position.y + part.velocity.dot(part.velocity) / 64.4)
  }

  for rope in rig.ropes {
    total += 7500.0 * max(rope.stretch(rope.course(rig.parts)), 0.0).powi(2)
  }

  for spring in rig.springs {
    total += F64(spring.stiffness) * spring.stretch(rig.parts).powi(2) / 2.0
  }

  // A contact gives a little, as a spring of 480,000 pounds a foot would.
  for contact in forces.contacts(rig.parts) {
    total += 240_000.0 * min(contact.gap.width, 0.0).powi(2)
  }

  total
}

test "a tangle that's left alone never gains energy" {
  set_time_limit(5m)
  var dice = random.new(each(0..40))
  var rig = tangle(edit dice)
  for _ in 0..20 {
    before = energy(rig)
    run(edit rig, 0.5)
    expect energy(rig) < before + 1.0
  }
}

test "a rope that starts at its own hanging pulley carries the load on three lines" {
  var rig = Rig()
  block = rig.add(:pulley, Vector(20.0, 5.0), :loose)
  fixed = rig.add(:pulley, Vector(19.0, 43.0), :pinned)
  ring = rig.add(:ring, Vector(22.0, 43.0), :pinned)
  rig.parts[block].pounds = 900
  rig.add_rope(block, passing([(fixed, :counterclockwise), (block, :counterclockwise)]), ring)
  run(edit rig, 5.0)
  expect rig.load(:rope(1)).is_near(300.0, 1.0)
}
