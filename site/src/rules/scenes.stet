// The rigs that the page comes with.
import math { pi }
import ./part { Kind, Pounds, groove_radius }
import ./rig { Rig, Stiffness }
import ./route { PartId, Route, Wrap }
import ./shaft
import ./vector { Vector }

pub table Scene   | title: Str {
  three_cars      | "Three cars"
  piano           | "The piano"
  sandbag_drop    | "Sandbag drop"
  wheel_on_a_rope | "Wheel on a rope"
  counterweight   | "Counterweight"
  empty           | "Your own"
}

pub table invitation(scene: Scene) -> Str {
  :three_cars      => "One rope holds all three cars. Drag the middle one up to floor 2 and hold it there, and see where the others settle."
  :piano           => "Five hanging pulleys each halve the load. Haul with the winch: a yard of line lifts the piano about an inch."
  :sandbag_drop    => "He only asked for the second floor. Nudge the sandbag off the left end of its plank."
  :wheel_on_a_rope => "Two cars share a wheel, and the third car holds that wheel up. Tug any of them, and let go."
  :counterweight   => "The sandbag carries half of the car, and the winch has the rest. Can you stop level with floor 3?"
  :empty           => "Pause, and add a fixed pulley and two loads. Then take the rope, and lead it from one load over the wheel to the other."
}

pub fn Scene.rig(self) -> Rig {
  var rig = Rig()
  build(self, edit rig) catch refusal { panic("a scene can't be built: {refusal.message}") }
  rig
}

fn build(scene: Scene, edit rig: Rig) {
  match scene {
    :three_cars => three_cars(edit rig)
    :piano => piano(edit rig)
    :sandbag_drop => sandbag_drop(edit rig)
    :wheel_on_a_rope => wheel_on_a_rope(edit rig)
    :counterweight => counterweight(edit rig)
    :empty => {}
  }
}

fn three_cars(edit rig: Rig) {
  var wraps = List<Wrap>()
  for (x, level, floor) in [(7.0, 13.5, 1), (19.0, 9.0, 2), (31.0, 22.5, 2)] {
    // Each car starts a foot too high, so that the page opens with them bobbing.
    car = load(edit rig, :car, x, level + 1.0, 400)
    rig.send(car, floor)
    block = rig.add(:pulley, Vector(x, level + 12.7), :loose)
    spring(edit rig, block, car, 3.5, 200)
    wraps.push(counterclockwise(block))
    wraps.push(clockwise(overhead(edit rig, :pulley, x + 2.5)))
    wraps.push(clockwise(overhead(edit rig, :pulley, min(x + 9.5, 38.5))))
  }

  anchor = overhead(edit rig, :ring, 5.75)
  rig.add_rope(anchor, Route(wraps), winch(edit rig, 39.75))
}

// Riggers call this a burton. Each pulley hangs in a rope that's tied to the axle of the next.
fn piano(edit rig: Rig) {
  instrument = load(edit rig, :piano, 15.0, 0.0, 960)
  var block = rig.add(:pulley, Vector(15.0, 9.0), :loose)
  rig.add_rope(instrument, Route(), block)
  for _ in 0..4 {
    position = copy rig.parts[block].position
    anchor = overhead(edit rig, :ring, position.x - groove_radius)
    next = rig.add(:pulley, position + Vector(groove_radius, 3.3), :loose)
    rig.add_rope(anchor, Route([counterclockwise(block)]), next)
    block = next
  }

  anchor = overhead(edit rig, :ring, 18.75)
  near = overhead(edit rig, :pulley, 22.5)
  far = overhead(edit rig, :pulley, 32.0)
  route = Route([counterclockwise(block), clockwise(near), clockwise(far)])
  rig.add_rope(anchor, route, winch(edit rig, 33.25))
}

fn sandbag_drop(edit rig: Rig) {
  car = load(edit rig, :car, 8.0, 0.0, 300)
  rig.send(car, 2)
  link = rig.add(:ring, Vector(8.0, 10.7), :loose)
  spring(edit rig, link, car, 3.5, 150)
  rig.add(:plank, Vector(34.0, 19.88), :pinned)
  bag = load(edit rig, :sandbag, 32.0, 20.23, 1400)
  left = overhead(edit rig, :pulley, 9.25)
  right = overhead(edit rig, :pulley, 27.75)
  rig.add_rope(link, Route([clockwise(left), clockwise(right)]), bag)
}

fn wheel_on_a_rope(edit rig: Rig) {
  heavy = load(edit rig, :car, 7.0, 11.0, 660)
  first = load(edit rig, :car, 20.75, 7.0, 400)
  second = load(edit rig, :car, 35.25, 8.0, 400)
  rig.send(second, 2)
  block = rig.add(:pulley, Vector(28.0, 35.0), :loose)
  top_left = overhead(edit rig, :pulley, 8.25)
  top_right = overhead(edit rig, :pulley, 26.75)
  left = rig.add(:pulley, Vector(22.0, 29.0), :pinned)
  right = rig.add(:pulley, Vector(34.0, 29.0), :pinned)
  rig.add_rope(heavy, Route([clockwise(top_left), clockwise(top_right)]), block)
  rig.add_rope(first, Route([clockwise(left), clockwise(block), clockwise(right)]), second)
}

fn counterweight(edit rig: Rig) {
  car = load(edit rig, :car, 22.0, 0.0, 800)
  rig.send(car, 3)
  bag = load(edit rig, :sandbag, 9.0, 34.0, 400)
  inner_left = overhead(edit rig, :pulley, 20.5)
  outer_left = overhead(edit rig, :pulley, 10.25)
  inner_right = overhead(edit rig, :pulley, 23.5)
  outer_right = overhead(edit rig, :pulley, 35.0)
  rig.add_rope(car, Route([counterclockwise(inner_left), counterclockwise(outer_left)]), bag)
  rig.add_rope(car, Route([clockwise(inner_right), clockwise(outer_right)]), winch(edit rig, 36.25))
}

fn load(edit rig: Rig, kind: Kind, x: F64, height: F64, pounds: Pounds) -> PartId {
  id = rig.add(kind, Vector(x, height + kind.half_height), :loose)
  rig.parts[id].pounds = pounds
  id
}

fn overhead(edit rig: Rig, kind: Kind, x: F64) -> PartId {
  rig.add(kind, Vector(x, shaft.height), :pinned)
}

fn winch(edit rig: Rig, x: F64) -> PartId { rig.add(:winch, Vector(x, 2.0), :pinned) }

fn spring(edit rig: Rig, start: PartId, finish: PartId, rest_length: F64, stiffness: Stiffness) {
  rig.add_spring(start, finish)
  edit added = rig.springs[rig.springs.size - 1]
  added.rest_length = rest_length
  added.stiffness = stiffness
}

// The angle is a first guess, which is put right when the rope is measured.
fn clockwise(wheel: PartId) -> Wrap { Wrap { wheel, side: :clockwise, angle: pi } }
fn counterclockwise(wheel: PartId) -> Wrap { Wrap { wheel, side: :counterclockwise, angle: pi } }
