// Moves everything in the shaft on by one tick.
import ./alteration { Alterations }
import ./forces { Surface }
import ./grip { Grip }
import ./hook { Hook, course_of, hook_id, stops_of }
import ./muscle { Axis }
import ./operator { Ride }
import ./part { Part, Parts, groove_radius, nothing_moves }
import ./rig { Rig, SpringId, keeps_ropes }
import ./rope { Rope, RopeId }
import ./route { PartId }
import ./solver { Body, Force, keeps_fixed, tick }
import ./stock
import ./vector { Vector }

pub const gravity = 32.2

// The share of its speed that a part loses each second. It's more sideways, to calm the swinging.
pub const drag = Vector(1.2, 0.35)

// At this speed a part moves a fifth of a wheel's radius in a tick, so no wheel can jump a rope.
pub const top_speed = 60.0

pub type Source =
  | rope(RopeId)
  | spring(SpringId)
  | push(PartId, Surface)
  | rub(PartId, Surface)
  | hand(Axis)

// The forces of one tick, and where each comes from.
type Balance { sources: List<Source> = [], forces: List<Force> = [] }
  claim @sources.size == @forces.size

fn Balance.add(edit self, source: Source, take force: Force) {
  @sources.push(source)
  @forces.push(force)
}

// The first `count` ropes each have a force here, and no force lets a rope push or pull while
// slack.
spec fn Balance.lists_ropes(self, rig: Rig, hook: Hook?, is_paused: Bool, count: Int) -> Bool {
  every i, rope in rig.ropes {
    (i >= count or @sources.has(:rope(rope.id))) and every at, force in @forces {
      if @sources[at] == :rope(rope.id) {
        force.range is :idle
          or (force.range is :one_way
            and is_stretched(rope, least_out(rope, is_paused), rig.parts, hook))
      }
    }
  }
}

// Its course needs more than `out` mils.
spec fn is_stretched(rope: Rope, out: Int, parts: Parts, hook: Hook?) -> Bool {
  course_of(rope, parts, hook).length > stock.to_feet(out)
}

// What was out before its winch turned or what's out now, whichever is less.
spec fn least_out(rope: Rope, is_paused: Bool) -> Int {
  if is_paused { rope.stock.out } else { rope.stock.out + min(rope.winch.speed, 0) }
}

// The alterations only say how much each rope is about to gain. If there's a hook, this returns
// the velocity that it should move at.
pub fn step(
  edit rig: Rig,
  grip: Grip? = none,
  alterations: Alterations = Alterations(),
  hook: Hook? = none,
) -> ignorable Vector {
  claim keeps_ropes(old rig.ropes, rig.ropes)
  claim nothing_jumps(old rig.parts, rig.parts)
  claim pins_hold(old rig.parts, rig.parts, grip)

  // No rope goes onto a drum or comes off it by itself.
  claim every i, was in old rig.ropes {
    if was.winch.is_at_rest() { rig.ropes[i].stock == was.stock }
  }

  // A rope pulls only if it's stretched as the tick begins, or by what its winch then hauls in.
  claim every i, was in old rig.ropes {
    only_pulls(was, min(was.stock.out, rig.ropes[i].stock.out), old rig.parts, hook, rig.loads)
  }

  rig.turn_winches()
  var bodies = List.filled(hook_id + 1, Body {})
  for id, part in rig.parts {
    invariant bodies.size == hook_id + 1
      and every at, body in bodies { body.is_fixed() or rig.parts.get(at)?.mount == :loose }

    if part.mount == :loose { bodies[id] = in_free_fall(part) }
  }

  if hook is some(held) { bodies[hook_id] = held.body() }
  rig.loads = balance_with_grip(rig, grip, hook, alterations, edit bodies)
  spec unmoved = rig.parts
  for id, edit part in rig.parts {
    invariant every at, was in unmoved {
      rig.parts.get(at) is some(now)
        and if _rest.has(at) { identical(now, was) } else { pin_holds(at, was, now, grip) }
    }

    move(edit part, bodies[id].velocity)
  }

  rig.follow_ropes()
  take_off_nails(edit rig, hook)
  bodies[hook_id].velocity
}

// While time is paused, the part in the hand still moves, as far as the others allow.
pub fn step_paused(edit rig: Rig, grip: Grip) {
  claim keeps_ropes(old rig.ropes, rig.ropes)
  claim nothing_jumps(old rig.parts, rig.parts)
  claim pins_hold(old rig.parts, rig.parts, grip)
  claim every i, was in old rig.ropes { rig.ropes[i].stock == was.stock }
  claim every was in old rig.ropes {
    only_pulls(was, was.stock.out, old rig.parts, none, rig.loads)
  }

  var bodies = List.filled(hook_id + 1, Body {})
  rig.loads = balance_with_grip(rig, grip, none, Alterations(), edit bodies, is_paused: true)
  move(edit rig.parts[grip.part], bodies[grip.part].velocity)
  rig.follow_ropes()
}

// Following a rope relies on this. Two things that move so little, even head on and at a slant,
// close by less than three quarters of a wheel's radius.
spec fn nothing_jumps(before: Parts, after: Parts) -> Bool {
  every id, was in before {
    after.get(id) is some(now) and is_short_move(was.position, now.position)
  }
}

// The shaft is 45 feet high, and rounding would only matter far outside it.
spec fn is_short_move(from: Vector, to: Vector) -> Bool {
  not from.is_within(1e6) or (to - from).is_within(groove_radius / 4.0)
}

// Whatever its load, a part on a pin or a nail stays just where it is unless it has been dragged.
spec fn pins_hold(before: Parts, after: Parts, grip: Grip?) -> Bool {
  every id, was in before { after.get(id) is some(now) and pin_holds(id, was, now, grip) }
}

// No part has the hook's id, or is anywhere near that far out.
spec fn pin_holds(id: PartId, was: Part, now: Part, grip: Grip?) -> Bool {
  was.mount == :loose
    or id == hook_id
    or not was.position.is_within(1e6)
    or now.position == was.position
    or may_take(grip, id, now.position)
}

// Once it's let go, it stays within 3 inches of the box between that place and its target.
spec fn may_take(grip: Grip?, id: PartId, to: Vector) -> Bool {
  grip is some(held) and held.part == id and match held.stage {
    :touched => false
    :dragged => true
    :let_go(at, _) => min(at.x, held.target.x) - 0.25 <= to.x <= max(at.x, held.target.x) + 0.25
      and min(at.y, held.target.y) - 0.25 <= to.y <= max(at.y, held.target.y) + 0.25
  }
}

// The rope has been given a tension, which isn't a push, and is nothing at all if it has slack.
spec fn only_pulls(
  rope: Rope,
  out: Int,
  parts: Parts,
  hook: Hook?,
  loads: Map<Source, F64>,
) -> Bool {
  loads.get(:rope(rope.id)) is some(pounds)
    and pounds >= 0.0
    and (is_stretched(rope, out, parts, hook) or pounds == 0.0)
}

// Sets the part in the hand free to move, unless its pin is to hold it for this tick.
fn balance_with_grip(
  rig: Rig,
  grip: Grip?,
  hook: Hook?,
  alterations: Alterations,
  edit bodies: List<Body>,
  is_paused: Bool = false,
) -> Map<Source, F64> {
  claim every rope in rig.ropes {
    only_pulls(rope, least_out(rope, is_paused), rig.parts, hook, result)
  }

  claim bodies.size == old bodies.size and every id, was in old bodies {
    if was.is_fixed() and rig.parts.get(id) is some(part) and part.mount != :loose {
      bodies[id].is_fixed() or may_take(grip, id, next_position(part, bodies[id].velocity))
    }
  }

  if grip is some(held) and held.carries(rig.parts[held.part]) {
    part = rig.parts[held.part]
    var freed = copy bodies
    freed[held.part] = in_free_fall(part)
    loads = balance_forces(rig, held, hook, alterations, edit freed, is_paused)
    if held.allows(part, next_position(part, freed[held.part].velocity)) {
      bodies = freed
      return loads
    }
  }

  balance_forces(rig, none, hook, alterations, edit bodies, is_paused)
}

fn balance_forces(
  rig: Rig,
  grip: Grip?,
  hook: Hook?,
  alterations: Alterations,
  edit bodies: [Body],
  is_paused: Bool,
) -> Map<Source, F64> {
  claim keeps_fixed(old bodies, bodies)
  claim every rope in rig.ropes {
    only_pulls(rope, least_out(rope, is_paused), rig.parts, hook, result)
  }

  var balance = Balance {}
  if grip is some(held) {
    for axis in Axis.all {
      invariant balance.lists_ropes(rig, hook, is_paused, 0)

      balance.add(:hand(axis), held.force(rig.parts[held.part], axis))
    }
  } else if hook is some(held) {
    for axis in Axis.all {
      invariant balance.lists_ropes(rig, hook, is_paused, 0)

      balance.add(:hand(axis), held.force(axis, rig.parts))
    }
  }

  for i, rope in rig.ropes {
    invariant balance.lists_ropes(rig, hook, is_paused, i)

    // A paused winch keeps its speed for later, but takes nothing in.
    hauled = if is_paused { 0 } else { rope.winch.speed }
    spliced = alterations.get(rope.id)?.speed else 0
    course = course_of(rope, rig.parts, hook)
    balance.add(:rope(rope.id), forces.of_rope(rope, course, stops_of(rope, hook), hauled, spliced))
  }

  for spring in rig.springs {
    invariant balance.lists_ropes(rig, hook, is_paused, rig.ropes.size)

    balance.add(:spring(spring.id), forces.of_spring(spring, rig.parts))
  }

  balance.add_contacts(rig, bodies)
  balance.settle(rig, edit bodies)
}

fn in_free_fall(part: Part) -> Body {
  slowing = Vector(part.velocity.x * drag.x, part.velocity.y * drag.y + gravity)
  Body { velocity: part.velocity - slowing * tick, mobility: gravity / F64(part.pounds) }
}

fn Balance.add_contacts(edit self, rig: Rig, bodies: [Body]) {
  claim every hook: Hook?, is_paused: Bool {
    if (old self).lists_ropes(rig, hook, is_paused, rig.ropes.size) {
      @lists_ropes(rig, hook, is_paused, rig.ropes.size)
    }
  }

  for contact in forces.contacts(rig.parts) {
    can_move = bodies[contact.part].mobility > 0.0
      or (contact.surface is :part(other) and bodies[other].mobility > 0.0)
    if not can_move { continue }
    push = Source.push(contact.part, contact.surface)
    @add(:rub(contact.part, contact.surface), contact.rub(rig.load(push)))
    @add(push, contact.push())
  }
}

// Forces change little from one tick to the next, so each starts from what it last was.
fn Balance.settle(edit self, rig: Rig, edit bodies: [Body]) -> Map<Source, F64> {
  claim keeps_fixed(old bodies, bodies)
  claim every source in old @sources { result.has(source) }
  claim every source, pounds in result {
    any i, force in old @forces { (old @sources)[i] == source and force.range.allows(pounds) }
  }

  for i, source in @sources { @forces[i].exert(rig.load(source), edit bodies) }
  solver.solve(edit @forces, edit bodies)

  var loads = Map<Source, F64>()
  for i, source in @sources { loads[source] = @forces[i].pounds }
  loads
}

fn move(edit part: Part, velocity: Vector) {
  require velocity.is_within(1e15)  // Only a fault in the solver could break this.
  claim is_short_move(old part.position, part.position)
  claim identical(part.position, next_position(old part, velocity)) and part.mount == old part.mount
  claim if Body { velocity }.is_fixed() and (old part.position).is_within(1e6) {
    part.position == old part.position
  }

  acceleration = (velocity.y - part.velocity.y) / tick / gravity
  part.velocity = velocity.limited_to(top_speed)
  part.position = next_position(part, velocity)
  part.spin.coast()
  ride = Ride { height: part.height(), speed: part.velocity.y, acceleration }
  if edit part.operator is some(operator) { operator.feel(ride) }
}

fn next_position(part: Part, velocity: Vector) -> Vector {
  part.position + velocity.limited_to(top_speed) * tick
}

// A new hanging pulley comes off its nail once a rope or a spring is placed to hold it up.
fn take_off_nails(edit rig: Rig, hook: Hook?) {
  claim nothing_moves(old rig.parts, rig.parts)

  if rig.parts.all((_, part) => part.mount != :waiting) { return }
  lifted = rig.ropes.flat_map(
    rope => forces.pulls(stops_of(rope, hook), course_of(rope, rig.parts, hook))
  ) + rig.springs.flat_map(spring => forces.spring_pulls(spring, rig.parts))
  for action in lifted {
    if action.part == hook_id { continue }
    edit part = rig.parts[action.part]
    if part.mount == :waiting and action.direction.y > 0.1 { part.mount = :loose }
  }
}
