// Moves everything in the shaft on by one tick.
import ./forces { Surface }
import ./part { Part }
import ./rig { Rig, SpringId, most_parts }
import ./rope { RopeId }
import ./route { PartId }
import ./solver { Body, Force, tick }
import ./vector { Vector }

pub const gravity = 32.2

// The share of its speed that a part loses each second. It's more sideways, to calm the swinging.
pub const drag = Vector(1.2, 0.35)

// At this speed a part moves a fifth of a wheel's radius in a tick, so no wheel can jump a rope.
const top_speed = 60.0

pub type Source = rope(RopeId) | spring(SpringId) | push(PartId, Surface) | rub(PartId, Surface)

// The forces of one tick, and where each comes from.
type Balance { sources: List<Source> = [], forces: List<Force> = [] }

fn Balance.add(edit self, source: Source, take force: Force) {
  @sources.push(source)
  @forces.push(force)
}

pub fn step(edit rig: Rig) {
  var bodies = List.filled(most_parts + 1, Body {})
  for id, part in rig.parts {
    if part.mount == :loose { bodies[id] = in_free_fall(part) }
  }

  var balance = Balance {}
  for rope in rig.ropes {
    balance.add(:rope(rope.id), forces.of_rope(rope, rope.course(rig.parts), 0.0))
  }

  for spring in rig.springs {
    balance.add(:spring(spring.id), forces.of_spring(spring, rig.parts))
  }

  balance.add_contacts(rig, bodies)
  rig.loads = balance.settle(rig, edit bodies)

  for id, edit part in rig.parts { move(edit part, bodies[id].velocity) }
  for edit rope in rig.ropes { rope.follow(rig.parts) }
}

fn in_free_fall(part: Part) -> Body {
  slowing = Vector(part.velocity.x * drag.x, part.velocity.y * drag.y + gravity)
  Body { velocity: part.velocity - slowing * tick, mobility: gravity / F64(part.pounds) }
}

fn Balance.add_contacts(edit self, rig: Rig, bodies: [Body]) {
  for contact in forces.contacts(rig.parts) {
    can_move = bodies[contact.part].mobility > 0.0
      or (contact.surface is :part(other) and bodies[other].mobility > 0.0)
    if not can_move { continue }
    push = Source.push(contact.part, contact.surface)
    @add(:rub(contact.part, contact.surface), contact.rub(rig.load(push)))
    @add(push, contact.push())
  }
}

// Forces change little from one tick to the next, so each starts from what it last was.
fn Balance.settle(edit self, rig: Rig, edit bodies: [Body]) -> Map<Source, F64> {
  for i, source in @sources { @forces[i].exert(rig.load(source), edit bodies) }
  solver.solve(edit @forces, edit bodies)

  var loads = Map<Source, F64>()
  for i, source in @sources { loads[source] = @forces[i].pounds }
  loads
}

fn move(edit part: Part, velocity: Vector) {
  part.velocity = velocity.limited_to(top_speed)
  part.position += part.velocity * tick
}
