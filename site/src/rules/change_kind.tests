import math { pi }
import random
import ./helpers {
  anywhere, expect_exact_lists, hanging_bag, passes, passing, run, tangle, way_among,
}
import ./part { Kind, Mount, Part }
import ./rig { Refusal, Rig }
import ./rope { Rope }
import ./route { PartId, Route }
import ./scenes { Scene }
import ./soundness { is_sound }
import ./stock { to_feet }
import ./vector { Vector }
import ./winch { Winch, Yard }

expect Kind.sandbag.alternatives() == [:car, :piano, :ring, :winch]
expect Kind.all.map(kind => kind.alternatives().size) == [4, 4, 4, 0, 4, 4, 0]

test "the new part has the old one's eye, speed and pin, and is otherwise as its kind comes" {
  from = each(Kind.car, Kind.sandbag, Kind.piano, Kind.ring, Kind.winch)
  (kind, mount) = (each(from.alternatives()), each(Mount.pinned, Mount.loose))
  var rig = Rig()
  id = rig.add(from, Vector(20.0, 25.0 - from.eye), mount)
  rig.parts[id].pounds = 1500
  rig.parts[id].velocity = Vector(3.0, -4.0)
  rig.send(id, 3)
  rig.change_kind(id, kind)
  usual = Part(id, kind, Vector(20.0, 25.0 - kind.eye), mount)
  expect rig.parts.values() == [Part { ..usual, velocity: Vector(3.0, -4.0) }]
}

test "it takes the first free name of its kind, even in a full shaft" {
  var rig = Rig()
  for x in [5.0, 15.0, 25.0] { rig.add(:sandbag, Vector(x, 10.0), :pinned) }
  for i in 3..40 { rig.add(:ring, Vector(F64(i), 30.0), :pinned) }
  rig.change_kind(2, :ring)
  expect rig.parts[2].name() == "Ring 38"
  rig.change_kind(2, :sandbag)
  expect rig.parts[2].name() == "Sandbag 2" and rig.parts.size == 40
}

test "a hanging car that has a sandbag on its roof can become a piano where it is" {
  var rig = Rig()
  car = rig.add(:car, Vector(20.0, 20.0), :loose)
  rig.add_rope(rig.add(:ring, Vector(20.0, 40.0), :pinned), Route(), car)
  bag = rig.add(:sandbag, Vector(20.0, 25.2), :loose)
  run(edit rig, 2.0)
  expect rig.parts[car].gap_to(rig.parts[bag]).width < -1e-6
  eye = rig.parts[car].eye()
  rig.change_kind(car, :piano)
  expect rig.parts[car].eye().distance_to(eye) < 1e-9
}

test "a new winch ends its rope's list, and starts with an empty drum" {
  var rig = Rig()
  ring = rig.add(:ring, Vector(8.75, 10.0), :pinned)
  wheel = rig.add(:pulley, Vector(10.0, 40.0), :pinned)
  bag = rig.add(:sandbag, Vector(11.25, 18.4), :loose)
  if each(true, false) {
    rig.add_rope(ring, passing([(wheel, :clockwise)]), bag)
  } else {
    rig.add_rope(bag, passing([(wheel, :counterclockwise)]), ring)
  }

  rig.change_kind(ring, :winch)
  rope = copy rig.ropes[0]
  expect rope.stops() == [bag, wheel, ring] and passes(rope.route) == [(wheel, :counterclockwise)]
  expect to_feet(rope.stock.out).is_near(50.0 + 1.25 * pi, 1e-4) and rope.stock.coiled == 0

  rig.set_lever(1, :haul, Yard {})
  run(edit rig, 3.0)
  expect rig.parts[bag].position.y.is_near(21.4, 0.03)
  rig.set_lever(1, :pay_out)
  run(edit rig, 3.0)
  expect rig.parts[bag].position.y.is_near(18.4, 0.03) and rig.ropes[0].stock == rope.stock
}

test "a winch that's changed stops, and its drum's rope comes off as slack" {
  var rig = hanging_bag(200)
  length = rig.ropes[0].stock.length
  rig.set_lever(1, each(winch.Lever.all))
  run(edit rig, 0.3)
  rig.change_kind(2, :ring)
  expect rig.ropes[0].stock.out == length and rig.ropes[0].winch == Winch {} and is_sound(rig)
  run(edit rig, 4.0)
  expect rig.parts[1].height().is_near(0.0, 0.01) and rig.ropes[0].stock.out == length
}

test "a part can't become a second winch on a rope, or a winch with two ropes" {
  var rig = hanging_bag(200)
  expect rig.change_kind(1, :winch) fails Refusal.two_winches

  ring = rig.add(:ring, Vector(5.0, 20.0), :pinned)
  rig.add_rope(ring, Route(), 1)
  rig.add_rope(1, Route(), ring)
  expect rig.change_kind(ring, :winch) fails Refusal.many_ropes

  // Springs don't count.
  rig.cut(3)
  rig.add_spring(ring, 2)
  rig.change_kind(ring, :winch)
  expect rig.parts[ring].name() == "Winch 2"
}

test "a part that would be in the ground or a wall comes straight out of it" {
  (near, landed) = each(
    (Vector(20.0, 0.0), Vector(20.0, 3.6)),
    (Vector(0.0, 23.6), Vector(2.5, 20.0)),
    (Vector(44.0, 0.0), Vector(41.5, 3.6)),
  )
  var rig = Rig()
  rig.change_kind(rig.add(:ring, near, :pinned), :car)
  expect rig.parts[1].position.distance_to(landed) < 1e-9
}

test "if something is in the way there, it goes over or beside that, whichever is nearer" {
  // The car begins 6.65 feet too low, so going 2 feet along adds less than going 1.2 feet up.
  var rig = Rig()
  ring = rig.add(:ring, Vector(20.0, 0.0), :pinned)
  rig.add(:ring, Vector(21.1, 0.0), :pinned)
  rig.change_kind(ring, :car)
  expect rig.parts[ring].position.distance_to(Vector(18.0, 3.6)) < 1e-9
}

test "a hanging part that's moved aside swings up, so as not to stretch its rope" {
  var rig = Rig()
  bag = rig.add(:sandbag, Vector(20.0, 22.0), :loose)
  rig.add(:car, Vector(24.0, 20.0), :pinned)
  rig.add_rope(rig.add(:ring, Vector(20.0, 40.0), :pinned), Route(), bag)
  rig.change_kind(bag, :piano)

  // It has to go 1.7 feet left, where the rope's arc is 0.09 feet higher.
  moved = rig.parts[bag].eye() - Vector(20.0, 23.6)
  expect moved.x <= -1.7 and moved.y >= 0.088 and moved.length() < 2.2
}

test "a rope catches a wheel that it's led past on the way" {
  var rig = Rig()
  ring = rig.add(:ring, Vector(10.0, 0.0), :pinned)
  wheel = rig.add(:pulley, Vector(20.0, 3.0), :pinned)
  rig.add_rope(ring, Route(), rig.add(:ring, Vector(30.0, 0.0), :pinned))
  rig.resize(1, 10 * stock.mils_per_foot)
  rig.change_kind(ring, :car)
  expect rig.parts[ring].position.distance_to(Vector(10.0, 3.6)) < 1e-9
  expect passes(rig.ropes[0].route) == [(wheel, :counterclockwise)]
}

test "a part that tight ropes hold where there's no room is refused" {
  var rig = Rig()
  for x in [10.0, 20.0, 30.0] { rig.add(:ring, Vector(x, 3.0), :pinned) }
  rig.add_rope(2, Route(), 1)
  rig.add_rope(2, Route(), 3)
  before = copy rig
  expect rig.change_kind(2, :car) fails Refusal.no_room
  expect rig == before
}

type Outcome = stayed | moved | refused

fn stretch_of(rope: Rope, rig: Rig) -> F64 { rope.stretch(rope.course(rig.parts)) }

fn expect_fair_change(edit rig: Rig, id: PartId, kind: Kind) -> Outcome {
  before = copy rig
  rig.change_kind(id, kind) catch _ {
    expect rig == before
    return :refused
  }

  (old_part, part) = (before.parts[id], rig.parts[id])
  has_moved = part.eye().distance_to(old_part.eye()) > 1e-9
  expect part.kind == kind and kind.kept_inside(part.position).distance_to(part.position) < 1e-6
  for other_id, other in before.parts {
    if other_id == id { continue }
    least_gap = if has_moved { 0.0 } else { min(other.gap_to(old_part).width, 0.0) }
    expect rig.parts[other_id] == other and other.gap_to(part).width > least_gap - 1e-6
  }

  for i, was in before.ropes {
    now = rig.ropes[i]
    expect now.stops().has(id) == was.stops().has(id) and now.stock.length == was.stock.length
    expect stretch_of(now, rig) <= max(stretch_of(was, before), 0.0) + 1e-9
    expect not rig.is_winch(now.start)
    if not was.is_tied_to(id) {
      expect now == was
      continue
    }

    // It passes each wheel as the old rope would, with a straight piece on to the new eye.
    line = was.tight_outline(before.parts)
    led = if was.start == id { [part.eye()] + line } else { line + [part.eye()] }
    expected = if now.start == was.start { led } else { led.reversed() }
    expect way_among(rig.parts, now, now.tight_outline(rig.parts))
      == way_among(rig.parts, now, expected)
  }

  expect_exact_lists(rig)
  expect rig.springs == before.springs and is_sound(rig)
  if has_moved { :moved } else { :stayed }
}

test "no change in a tangle overlaps a part, stretches a rope or takes it through a wheel" {
  set_time_limit(5m)
  var outcomes = List<Outcome>()
  for seed in 0..100 {
    var dice = random.new(seed)
    var rig = tangle(edit dice)
    for _ in 0..10 {
      run(edit rig, dice.float() * 0.4)
      id = [1, 2, 3, 5, 6][dice.below(5)]
      kind = rig.parts[id].kind.alternatives()[dice.below(4)]
      outcomes.push(expect_fair_change(edit rig, id, kind))
    }
  }

  for outcome in Outcome.all { expect outcomes.count(it => it == outcome) > 50 }
}

test "nor does any change to a scene, which then runs on" {
  set_time_limit(5m)
  var scene = each(Scene.all).rig()
  run(edit scene, each(0.0, 2.0))
  for id, part in scene.parts {
    for kind in part.kind.alternatives() {
      var rig = copy scene
      _ = expect_fair_change(edit rig, id, kind)
      run(edit rig, 0.5)
      expect_exact_lists(rig)
      expect is_sound(rig)
    }
  }
}

// This tries every quarter of a foot, and pulls each rope straight, since there are no wheels.
fn nearest_room(rig: Rig, id: PartId, kind: Kind) -> F64? {
  was = rig.parts[id]
  var distances = List<F64>()
  for across in -28..=28 {
    for up in -28..=28 {
      eye = was.eye() + Vector(F64(across), F64(up)) * 0.25
      trial = Part(id, kind, eye - Vector(0.0, kind.eye), :loose)
      has_room = kind.kept_inside(trial.position) == trial.position
        and rig.parts.all((other_id, other) => other_id == id or other.gap_to(trial).width > 0.3)
        and rig.ropes.all(
          rope => eye.distance_to(rig.parts[rope.finish].eye()) < to_feet(rope.stock.out) - 0.3
        )
      if has_room { distances.push(eye.distance_to(was.eye())) }
    }
  }

  distances.min()
}

test "in a crowd, a part goes about as near as a plain search finds room, and isn't refused then" {
  set_time_limit(5m)
  var times_moved = 0
  for seed in 0..300 {
    var dice = random.new(seed), rig = Rig()
    id = rig.add(:ring, anywhere(edit dice), :pinned)
    for _ in 0..14 {
      _ = rig.add(Kind.all[dice.below(3)], anywhere(edit dice), :pinned) catch _ { 0 }
    }

    for finish in 2..2 + dice.below(3) { rig.add_rope(id, Route(), finish) }
    (kind, eye) = (Kind.all[dice.below(3)], rig.parts[id].eye())
    nearest = nearest_room(rig, id, kind) else continue
    if nearest > 6.0 { continue }
    rig.change_kind(id, kind)
    moved = rig.parts[id].eye().distance_to(eye)
    expect moved <= nearest + 0.3
    if moved > 0.1 { times_moved += 1 }
  }

  expect times_moved > 50
}
