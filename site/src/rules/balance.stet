// Gathers the forces of one tick, and has the solver make them agree.
import ./alteration { Alterations }
import ./forces { Surface }
import ./grip { Grip }
import ./hook { Hook, course_of, stops_of }
import ./muscle { Axis }
import ./part { Parts }
import ./rig { Rig, SpringId }
import ./rope { Rope, RopeId }
import ./route { PartId }
import ./solver { Body, Force, keeps_fixed }
import ./stock

pub type Source =
  | rope(RopeId)
  | spring(SpringId)
  | push(PartId, Surface)
  | rub(PartId, Surface)
  | hand(Axis)

// What a rope's pull depends on in one tick, apart from the rig. The alterations only say how much
// each rope is about to gain.
pub data Conditions { hook: read Hook?, alterations: read Alterations, is_paused: Bool }

fn Conditions.force_of(self, rope: Rope, parts: Parts) -> Force {
  claim @allows(result, rope, parts)

  // A paused winch keeps its speed for later, but takes nothing in.
  hauled = if @is_paused { 0 } else { rope.winch.speed }
  spliced = @alterations.get(rope.id)?.speed else 0
  forces.of_rope(rope, course_of(rope, parts, @hook), stops_of(rope, @hook), hauled, spliced)
}

// This force lets the rope neither push nor pull while slack.
spec fn Conditions.allows(self, force: Force, rope: Rope, parts: Parts) -> Bool {
  force.range is :idle
    or (force.range is :one_way and is_stretched(rope, least_out(rope, @is_paused), parts, @hook))
}

// Returns the pounds that each source exerts, and changes the bodies' velocities to match.
pub fn settle(
  rig: Rig,
  grip: Grip?,
  conditions: Conditions,
  edit bodies: [Body],
) -> Map<Source, F64> {
  claim keeps_fixed(old bodies, bodies)
  claim ropes_only_pull(rig, conditions, result)

  var balance = Balance {}
  for axis in Axis.all {
    invariant balance.lists_ropes(rig, conditions, 0)

    if grip is some(held) {
      balance.add(:hand(axis), held.force(rig.parts[held.part], axis))
    } else if conditions.hook is some(held) {
      balance.add(:hand(axis), held.force(axis, rig.parts))
    }
  }

  for i, rope in rig.ropes {
    invariant balance.lists_ropes(rig, conditions, i)

    balance.add(:rope(rope.id), conditions.force_of(rope, rig.parts))
  }

  for spring in rig.springs {
    invariant balance.lists_ropes(rig, conditions, rig.ropes.size)

    balance.add(:spring(spring.id), forces.of_spring(spring, rig.parts))
  }

  balance.add_contacts(rig, bodies)
  balance.solve(rig, edit bodies)
}

pub spec fn ropes_only_pull(rig: Rig, conditions: Conditions, loads: Map<Source, F64>) -> Bool {
  every rope in rig.ropes {
    only_pulls(rope, least_out(rope, conditions.is_paused), rig.parts, conditions.hook, loads)
  }
}

// The rope has been given a tension, which isn't a push, and is nothing at all if it has slack.
pub spec fn only_pulls(
  rope: Rope,
  out: Int,
  parts: Parts,
  hook: read Hook?,
  loads: Map<Source, F64>,
) -> Bool {
  loads.get(:rope(rope.id)) is some(pounds)
    and pounds >= 0.0
    and (is_stretched(rope, out, parts, hook) or pounds == 0.0)
}

// Its course needs more than `out` mils.
spec fn is_stretched(rope: Rope, out: Int, parts: Parts, hook: read Hook?) -> Bool {
  course_of(rope, parts, hook).length > stock.to_feet(out)
}

// What was out before its winch turned or what's out now, whichever is less.
spec fn least_out(rope: Rope, is_paused: Bool) -> Int {
  if is_paused { rope.stock.out } else { rope.stock.out + min(rope.winch.speed, 0) }
}

// The forces of one tick, and where each comes from.
type Balance { sources: List<Source> = [], forces: List<Force> = [] }
  claim @sources.size == @forces.size

fn Balance.add(edit self, source: Source, take force: Force) {
  @sources.push(source)
  @forces.push(force)
}

// The first `count` ropes each have a force here, and no force lets a rope push or pull while
// slack.
spec fn Balance.lists_ropes(self, rig: Rig, conditions: Conditions, count: Int) -> Bool {
  every i, rope in rig.ropes {
    (i >= count or @sources.has(:rope(rope.id))) and every at, force in @forces {
      if @sources[at] == :rope(rope.id) { conditions.allows(force, rope, rig.parts) }
    }
  }
}

fn Balance.add_contacts(edit self, rig: Rig, bodies: [Body]) {
  claim every conditions: Conditions {
    if (old self).lists_ropes(rig, conditions, rig.ropes.size) {
      @lists_ropes(rig, conditions, rig.ropes.size)
    }
  }

  for contact in forces.contacts(rig.parts) {
    can_move = bodies[contact.part].mobility > 0.0
      or (contact.surface is :part(other) and bodies[other].mobility > 0.0)
    if not can_move { continue }
    push = Source.push(contact.part, contact.surface)
    @add(:rub(contact.part, contact.surface), contact.rub(rig.load(push)))
    @add(push, contact.push())
  }
}

// Forces change little from one tick to the next, so each starts from what it last was.
fn Balance.solve(edit self, rig: Rig, edit bodies: [Body]) -> Map<Source, F64> {
  claim keeps_fixed(old bodies, bodies)
  claim every source in old @sources { result.has(source) }
  claim every source, pounds in result {
    any i, force in old @forces { (old @sources)[i] == source and force.range.allows(pounds) }
  }

  for i, source in @sources { @forces[i].exert(rig.load(source), edit bodies) }
  solver.solve(edit @forces, edit bodies)

  var loads = Map<Source, F64>()
  for i, source in @sources { loads[source] = @forces[i].pounds }
  loads
}
