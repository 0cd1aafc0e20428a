import random
import ./grip { Grip }
import ./motion
import ./part { Kind, Parts, Pounds }
import ./readings
import ./rig { Rig }
import ./rope { Rope }
import ./route { PartId, Route, Side, Wrap }
import ./scenes { Scene }
import ./solver { ticks_per_second }
import ./stock { to_mils }
import ./vector { Vector }

pub fn run(edit rig: Rig, seconds: F64, grip: Grip? = none) {
  for _ in 0..(seconds * F64(ticks_per_second)).to_int_clamped() { motion.step(edit rig, grip) }
}

// This takes two seconds, which is enough to cross the shaft.
pub fn drag_paused(edit rig: Rig, grip: Grip) {
  for _ in 0..2 * ticks_per_second { motion.step_paused(edit rig, grip) }
}

// Each winch pays out at least this much, if it has it, while nothing else moves.
pub fn pay_out(edit rig: Rig, feet: F64) {
  for i, rope in copy rig.ropes {
    left = max(rope.stock.coiled - to_mils(feet), 0)

    // It only creeps, so that it hardly overshoots.
    while rig.ropes[i].stock.coiled > left {
      rig.set_lever(rope.id, if rig.ropes[i].winch.speed > -20 { :pay_out } else { :hold })
      rig.turn_winches()
    }

    rig.stop_winches()
    while rig.ropes[i].winch.speed != 0 { rig.turn_winches() }
  }
}

pub fn passing(wheels: [(PartId, Side)]) -> Route {
  Route(wheels.map(((wheel, side)) => Wrap { wheel, side, angle: 2.0 }))
}

pub fn passes(route: Route) -> List<(PartId, Side)> {
  route.wraps.map(wrap => (wrap.wheel, wrap.side))
}

pub fn anywhere(edit dice: random.Rng) -> Vector {
  Vector(dice.float() * 44.0, dice.float() * 45.0)
}

pub fn anywhere_with_room(rig: Rig, kind: Kind, edit dice: random.Rng) -> Vector {
  var place = anywhere(edit dice)
  while rig.room_for(kind, place) is none { place = anywhere(edit dice) }
  place
}

// A rig that nobody planned: parts of any weight, and ropes that wander among them.
pub fn tangle(edit dice: random.Rng) -> Rig {
  var rig = Rig()
  for i in 0..14 {
    kind = Kind.all.get(i) else :pulley
    place = anywhere_with_room(rig, kind, edit dice)
    id = rig.add(kind, place, if dice.below(2) == 0 { :pinned } else { :loose })
    rig.parts[id].pounds = [20, 400, 1500][dice.below(3)]
  }

  for start in 1..=4 {
    var thread = rig.start_thread(start)
    for _ in 0..dice.below(8) { thread.lead(anywhere(edit dice), rig.parts) }
    rig.tie_off(thread, start + 4)
    rig.add_spring(start, 5 + dice.below(10))
  }

  rig
}

// The first five seeds give the scenes that have ropes.
pub fn scene_or_tangle(seed: Int, edit dice: random.Rng) -> Rig {
  Scene.all[..5].get(seed)?.rig() else tangle(edit dice)
}

// Rope 1 hangs from ring 1 at (10, 30) to winch 2 at (34, 30), with this many feet of slack. Any
// pulley 3 was there before the rope, so it isn't caught in the sag.
pub fn washing_line(slack: F64, pulley: Vector? = none) -> Rig {
  var rig = Rig()
  rig.add(:ring, Vector(10.0, 30.0), :pinned)
  rig.add(:winch, Vector(34.0, 30.0), :pinned)
  if pulley is some(center) { rig.add(:pulley, center, :pinned) }
  rig.add_rope(1, Route(), 2)
  pay_out(edit rig, slack)
  rig
}

// Sandbag 1 hangs at rest from a winch, by rope 1.
pub fn hanging_bag(pounds: Pounds) -> Rig {
  var rig = Rig()
  bag = rig.add(:sandbag, Vector(20.0, 34.0), :loose)
  rig.parts[bag].pounds = pounds
  rig.add_rope(bag, Route(), rig.add(:winch, Vector(20.0, 42.0), :pinned))
  run(edit rig, 3.0)
  rig
}

// Rope 1 is led by hand from a ring to a winch, with this many laps round fixed pulley 1 and
// hanging pulley 2. Each lap adds twice the winch's pull to what draws those two together.
pub fn block_and_tackle(laps: Int, feet_apart: F64) -> Rig {
  var rig = Rig()
  rig.add(:pulley, Vector(20.0, 40.0), :pinned)
  rig.add(:pulley, Vector(20.0, 40.0 - feet_apart), :loose)
  ring = rig.add(:ring, Vector(10.0, 40.0), :pinned)
  winch = rig.add(:winch, Vector(35.0, 30.0), :pinned)

  low = 37.0 - feet_apart
  corners = [Vector(17.0, 43.0), Vector(23.0, 43.0), Vector(23.0, low), Vector(17.0, low)]
  var thread = rig.start_thread(ring)
  for i in 0..laps * 4 + 2 { thread.lead(corners[i % 4], rig.parts) }
  rig.tie_off(thread, winch)
  rig
}

// Piano 1 hangs from a pulley, which rides in a loop of rope 1.
pub fn tackle() -> Rig {
  var rig = Rig()
  piano = rig.add(:piano, Vector(10.0, 8.0), :loose)
  ring = rig.add(:ring, Vector(8.75, 44.0), :pinned)
  block = rig.add(:pulley, Vector(10.0, 15.0), :waiting)
  fixed = rig.add(:pulley, Vector(12.5, 43.0), :pinned)
  winch = rig.add(:winch, Vector(30.0, 2.0), :pinned)
  rig.add_rope(ring, passing([(block, :counterclockwise), (fixed, :clockwise)]), winch)
  rig.add_rope(block, Route(), piano)
  run(edit rig, 2.0)
  rig
}

// A load that a winch can lift, in the slider's steps of 20 lb.
pub type Liftable = Int where 1 <= it <= 99

// The rope may have slack to snatch up, or the load may be on its way down.
pub type Start = standing | slack | hanging | sinking

// Piano 1 is tied to a winch by rope 1. What it can't weigh itself is in a plank that's on top.
pub fn piano_on_winch(pounds: Int, start: Start) -> Rig {
  var rig = Rig()
  height = if start is :hanging | :sinking { 10.0 } else { 3.0 }
  rig.add(:piano, Vector(20.0, height), :loose)
  rig.add_rope(1, Route(), rig.add(:winch, Vector(20.0, 43.0), :pinned))
  weigh(edit rig, pounds)
  if start == :slack { pay_out(edit rig, 3.0) }
  run(edit rig, 3.0)
  if start == :sinking {
    rig.set_lever(1, :pay_out)
    run(edit rig, 1.0)
  }

  rig
}

pub fn weigh(edit rig: Rig, pounds: Int) {
  rig.parts[1].pounds = min(pounds, 1500)
  if pounds <= 1500 { return }
  upper = rig.add(:plank, rig.parts[1].position + Vector(0.0, 3.35), :loose)
  rig.parts[upper].pounds = pounds - 1500
}

// The card of rope 1's winch says so.
pub fn says_stalled(rig: Rig) -> Bool { readings.winch_troubles(rig.rope(1)).has("Stalled") }

// Each rope bends round every wheel on its list, and cuts into no wheel that the list leaves out.
pub fn expect_exact_lists(rig: Rig) {
  for rope in rig.ropes {
    expect rope.route.wraps.all(wrap => rig.parts[wrap.wheel].kind == :pulley and wrap.angle >= 0.0)
    stops = rope.stops()
    for i, span in rope.course(rig.parts).spans {
      expect stops[i] != stops[i + 1]
      for id, wheel in rig.parts {
        if wheel.kind != :pulley or id == stops[i] or id == stops[i + 1] { continue }
        along = span.direction.dot(wheel.position - span.from).clamp(0.0, span.length)
        expect wheel.position.distance_to(span.from + span.direction * along) > 1.24
      }
    }
  }
}

// Imagine a plumb line under each wheel. This lists the ones that a path crosses, and which way,
// and cancels a crossing that's taken straight back. Two paths with the same ends give the same
// list just when one can be pulled into the other without passing through a wheel.
pub fn crossings(path: [Vector], parts: Parts) -> List<(PartId, Bool)> {
  // The lines slant a little, or those of two wheels that are one above the other would be the
  // same.
  right = Vector.at_angle(0.0137)
  wheels =
    parts.values().filter(part => part.kind == :pulley).sorted_by(part => right.dot(part.position))
  var word = List<(PartId, Bool)>()
  for i in 1..path.size {
    (from, to) = (path[i - 1], path[i])
    is_rightward = right.dot(to) > right.dot(from)
    for wheel in if is_rightward { wheels } else { wheels.reversed() } {
      (id, center) = (wheel.id, wheel.position)
      if (right.dot(from - center) < 0.0) == (right.dot(to - center) < 0.0) { continue }
      if ((to - from).cross(center - from) > 0.0) != is_rightward { continue }
      if word.last() == (id, not is_rightward) {
        _ = word.pop()
      } else {
        word.push((id, is_rightward))
      }
    }
  }

  word
}

// An end that's tied to an axle swivels, so turns round that wheel don't count there.
pub fn way_among(parts: Parts, rope: Rope, outline: [Vector]) -> List<(PartId, Bool)> {
  var way = crossings(outline, parts)
  while way.first()?.0 == rope.start { _ = way.remove(0) }
  while way.last()?.0 == rope.finish { _ = way.pop() }
  way
}

// How far the rope turns round a wheel's center on its whole way. If the wheel got through the
// rope, this would jump by a full turn.
pub fn winding(outline: [Vector], center: Vector) -> F64 {
  var angle = 0.0
  for i in 1..outline.size {
    angle += (outline[i - 1] - center).angle_to(outline[i] - center)
  }

  angle
}

// The sharpest corner in a line, in radians.
pub fn sharpest_turn(line: [Vector]) -> F64 {
  pieces =
    List.filled_by(line.size - 1, i => line[i + 1] - line[i]).filter(piece => piece.length() > 0.02)
  var sharpest = 0.0
  for i in 1..pieces.size {
    sharpest = max(sharpest, pieces[i - 1].angle_to(pieces[i]).abs())
  }

  sharpest
}
