// A hand moves a part by force, and only has so much of it. So however the pointer is dragged, it
// can't pull a rope longer or push one part through another.
import ./part { Part }
import ./route { PartId }
import ./solver { Action, Force, tick }
import ./vector { Vector }

pub const strength = 3000.0
const top_speed = 28.0
const least_give = 1e-6

// The heaviest part swings past its target a few times.
const seconds_to_settle = 3.0

// The speed at which it closes on its target, for each foot that's left to go.
const eagerness = 10.0

// A part that has been let go may stray this far off its way, to get round something.
const leeway = 0.25

// A press becomes a drag when the pointer moves. A part that's let go short of its target is taken
// the rest of the way.
pub type Stage = pressed | dragged | let_go(at: Vector)

pub data Hand { part: PartId, target: Vector, stage: Stage = :dragged }

// Until it's dragged, a part on a pin or a nail is held by that, and not by the hand.
pub fn Hand.carries(self, part: Part) -> Bool { part.mount == :loose or @stage != :pressed }

// Once it's let go, a pin catches a part that's too much for the hand. It may only go on between
// that place and its target.
pub fn Hand.allows(self, part: Part, position: Vector) -> Bool {
  :let_go(at) = @stage else return true
  part.mount == :loose
    or (is_between(position.x, at.x, @target.x) and is_between(position.y, at.y, @target.y))
}

fn is_between(value: F64, one: F64, other: F64) -> Bool {
  min(one, other) - leeway <= value <= max(one, other) + leeway
}

pub table Axis | direction: Vector {
  across       | Vector(1.0, 0.0)
  up           | Vector(0.0, 1.0)
}

// After this long, a part that hasn't reached the target is being held back.
pub fn Hand.ticks_to_arrive(self, part: Part) -> Int {
  seconds = part.position.distance_to(@target) / top_speed + seconds_to_settle
  (seconds / tick).ceil().to_int_clamped()
}

pub fn Hand.force(self, part: Part, axis: Axis) -> Force {
  push(@part, velocity_for(part.kind.kept_inside(@target) - part.position), axis, least_give)
}

// Nothing keeps a hand from sliding along a rope, so at full strength on each axis it would swing
// off sideways. This eases off as it gains speed, and when it's stopped pulls straight at its goal.
pub fn force_on_rope(body: PartId, offset: Vector, axis: Axis) -> Force {
  velocity = velocity_for(offset)
  push(body, velocity, axis, max(velocity.length() / strength, least_give))
}

fn velocity_for(offset: Vector) -> Vector { (offset * eagerness).limited_to(top_speed) }

fn push(part: PartId, velocity: Vector, axis: Axis, give: F64) -> Force {
  action = Action { part, direction: axis.direction }
  Force([action], velocity.dot(axis.direction), give, :either_way(strength))
}
