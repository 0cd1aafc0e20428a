// Moves everything in the shaft on by one tick.
import ./alteration { Alterations }
import ./balance { Conditions, Source, only_pulls, ropes_only_pull }
import ./forces
import ./grip { Grip }
import ./hook { Hook, course_of, hook_id, stops_of }
import ./operator { Ride }
import ./part { Part, Parts, groove_radius, nothing_moves }
import ./rig { Rig, keeps_ropes }
import ./route { PartId }
import ./solver { Body, tick }
import ./vector { Vector }

pub const gravity = 32.2

// The share of its speed that a part loses each second. It's more sideways, to calm the swinging.
pub const drag = Vector(1.2, 0.35)

// At this speed a part moves a fifth of a wheel's radius in a tick, so no wheel can jump a rope.
pub const top_speed = 60.0

// The motion of one running tick, which `tick.run` calls. The winches turn, the forces give each
// body its velocity, the parts move, and the ropes follow them. If there's a hook, this returns
// the velocity that it should move at.
pub fn step(
  edit rig: Rig,
  grip: Grip? = none,
  alterations: Alterations = Alterations(),
  hook: read Hook? = none,
) -> ignorable Vector {
  claim keeps_ropes(old rig.ropes, rig.ropes)
  claim nothing_jumps(old rig.parts, rig.parts)
  claim pins_hold(old rig.parts, rig.parts, grip)

  // No rope goes onto a drum or comes off it by itself.
  claim every i, was in old rig.ropes {
    if was.winch.is_at_rest() { rig.ropes[i].stock == was.stock }
  }

  // A rope pulls only if it's stretched as the tick begins, or by what its winch then hauls in.
  claim every i, was in old rig.ropes {
    only_pulls(was, min(was.stock.out, rig.ropes[i].stock.out), old rig.parts, hook, rig.loads)
  }

  rig.turn_winches()
  var bodies = List.filled(hook_id + 1, Body {})
  for id, part in rig.parts {
    invariant bodies.size == hook_id + 1
      and every at, body in bodies { body.is_fixed() or rig.parts.get(at)?.mount == :loose }

    if part.mount == :loose { bodies[id] = in_free_fall(part) }
  }

  if hook is some(held) { bodies[hook_id] = held.body() }
  conditions = Conditions { hook, alterations, is_paused: false }
  rig.loads = settle_with_grip(rig, grip, conditions, edit bodies)
  spec unmoved = rig.parts
  for id, edit part in rig.parts {
    invariant every at, was in unmoved {
      rig.parts.get(at) is some(now)
        and if _rest.has(at) { identical(now, was) } else { pin_holds(at, was, now, grip) }
    }

    move(edit part, bodies[id].velocity)
  }

  rig.follow_ropes()
  take_off_nails(edit rig, hook)
  bodies[hook_id].velocity
}

// While time is paused, the part in the hand still moves, as far as the others allow.
pub fn step_paused(edit rig: Rig, grip: Grip) {
  claim keeps_ropes(old rig.ropes, rig.ropes)
  claim nothing_jumps(old rig.parts, rig.parts)
  claim pins_hold(old rig.parts, rig.parts, grip)
  claim every i, was in old rig.ropes { rig.ropes[i].stock == was.stock }
  claim every was in old rig.ropes {
    only_pulls(was, was.stock.out, old rig.parts, none, rig.loads)
  }

  var bodies = List.filled(hook_id + 1, Body {})
  conditions = Conditions { hook: none, alterations: Alterations(), is_paused: true }
  rig.loads = settle_with_grip(rig, grip, conditions, edit bodies)
  move(edit rig.parts[grip.part], bodies[grip.part].velocity)
  rig.follow_ropes()
}

// Following a rope relies on this. Two things that move so little, even head on and at a slant,
// close by less than three quarters of a wheel's radius.
spec fn nothing_jumps(before: Parts, after: Parts) -> Bool {
  every id, was in before {
    after.get(id) is some(now) and is_short_move(was.position, now.position)
  }
}

// The shaft is 45 feet high, and rounding would only matter far outside it.
spec fn is_short_move(from: Vector, to: Vector) -> Bool {
  not from.is_within(1e6) or (to - from).is_within(groove_radius / 4.0)
}

// Whatever its load, a part on a pin or a nail stays just where it is unless it has been dragged.
spec fn pins_hold(before: Parts, after: Parts, grip: Grip?) -> Bool {
  every id, was in before { after.get(id) is some(now) and pin_holds(id, was, now, grip) }
}

// No part has the hook's id, or is anywhere near that far out.
spec fn pin_holds(id: PartId, was: Part, now: Part, grip: Grip?) -> Bool {
  was.mount == :loose
    or id == hook_id
    or not was.position.is_within(1e6)
    or now.position == was.position
    or may_take(grip, id, now.position)
}

// Once it's let go, it stays within 3 inches of the box between that place and its target.
spec fn may_take(grip: Grip?, id: PartId, to: Vector) -> Bool {
  grip is some(held) and held.part == id and match held.stage {
    :touched => false
    :dragged => true
    :let_go(at, _) => min(at.x, held.target.x) - 0.25 <= to.x <= max(at.x, held.target.x) + 0.25
      and min(at.y, held.target.y) - 0.25 <= to.y <= max(at.y, held.target.y) + 0.25
  }
}

// Sets the part in the hand free to move, unless its pin is to hold it for this tick.
fn settle_with_grip(
  rig: Rig,
  grip: Grip?,
  conditions: Conditions,
  edit bodies: List<Body>,
) -> Map<Source, F64> {
  claim ropes_only_pull(rig, conditions, result)
  claim bodies.size == old bodies.size and every id, was in old bodies {
    if was.is_fixed() and rig.parts.get(id) is some(part) and part.mount != :loose {
      bodies[id].is_fixed() or may_take(grip, id, next_position(part, bodies[id].velocity))
    }
  }

  if grip is some(held) and held.carries(rig.parts[held.part]) {
    part = rig.parts[held.part]
    var freed = copy bodies
    freed[held.part] = in_free_fall(part)
    loads = balance.settle(rig, held, conditions, edit freed)
    if held.allows(part, next_position(part, freed[held.part].velocity)) {
      bodies = freed
      return loads
    }
  }

  balance.settle(rig, none, conditions, edit bodies)
}

fn in_free_fall(part: Part) -> Body {
  slowing = Vector(part.velocity.x * drag.x, part.velocity.y * drag.y + gravity)
  Body { velocity: part.velocity - slowing * tick, mobility: gravity / F64(part.pounds) }
}

fn move(edit part: Part, velocity: Vector) {
  require velocity.is_within(1e15)  // Only a fault in the solver could break this.
  claim is_short_move(old part.position, part.position)
  claim identical(part.position, next_position(old part, velocity)) and part.mount == old part.mount
  claim if Body { velocity }.is_fixed() and (old part.position).is_within(1e6) {
    part.position == old part.position
  }

  acceleration = (velocity.y - part.velocity.y) / tick / gravity
  part.velocity = velocity.limited_to(top_speed)
  part.position = next_position(part, velocity)
  part.spin.coast()
  ride = Ride { height: part.height(), speed: part.velocity.y, acceleration }
  if edit part.operator is some(operator) { operator.feel(ride) }
}

fn next_position(part: Part, velocity: Vector) -> Vector {
  part.position + velocity.limited_to(top_speed) * tick
}

// A new hanging pulley comes off its nail once a rope or a spring is placed to hold it up.
fn take_off_nails(edit rig: Rig, hook: read Hook?) {
  claim nothing_moves(old rig.parts, rig.parts)

  if rig.parts.all((_, part) => part.mount != :waiting) { return }
  lifted = rig.ropes.flat_map(
    rope => forces.pulls(stops_of(rope, hook), course_of(rope, rig.parts, hook))
  ) + rig.springs.flat_map(spring => forces.spring_pulls(spring, rig.parts))
  for action in lifted {
    if action.part == hook_id { continue }
    edit part = rig.parts[action.part]
    if part.mount == :waiting and action.direction.y > 0.1 { part.mount = :loose }
  }
}
