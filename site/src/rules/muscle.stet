// The hand moves things by force, and only has so much of it. So however the pointer is dragged, it
// can't pull a rope longer or push one part through another. It holds a part by a `Grip`, and a
// rope by a `Hook`.
import ./route { PartId }
import ./solver { Action, Force }
import ./vector { Vector }

// It has this many pounds on each axis.
pub const strength = 3000.0
pub const top_speed = 28.0
const least_give = 1e-6

// The speed at which it closes on its target, for each foot that's left to go.
const eagerness = 10.0

pub table Axis | direction: Vector {
  across       | Vector(1.0, 0.0)
  up           | Vector(0.0, 1.0)
}

pub fn force_on_part(part: PartId, offset: Vector, axis: Axis) -> Force {
  push(part, velocity_for(offset), axis, least_give)
}

// Nothing keeps a hand from sliding along a rope, so at full strength on each axis it would swing
// off sideways. This eases off as it gains speed, and when it's stopped pulls straight at its goal.
pub fn force_on_rope(body: PartId, offset: Vector, axis: Axis) -> Force {
  velocity = velocity_for(offset)
  push(body, velocity, axis, max(velocity.length() / strength, least_give))
}

fn velocity_for(offset: Vector) -> Vector { (offset * eagerness).limited_to(top_speed) }

fn push(part: PartId, velocity: Vector, axis: Axis, give: F64) -> Force {
  action = Action { part, direction: axis.direction }
  Force([action], velocity.dot(axis.direction), give, :either_way(strength))
}
