// The drawing has ten units to the foot, and its y axis points down from the top of the shaft.
import ../rules/shaft
import ../rules/vector { Vector }

pub const scale = 10.0

// The frame takes in the landings on each side, the roof and the foundations.
pub const left = -60.0
pub const top = -14.0
pub const width = 560.0
pub const height = 482.0

pub fn drawn(point: Vector) -> Vector { Vector(point.x, shaft.height - point.y) * scale }

pub fn coordinates(point: Vector) -> Text {
  at = drawn(point)
  "{at.x.to_fixed(2)} {at.y.to_fixed(2)}"
}

pub fn moved_to(point: Vector) -> Text { "translate({coordinates(point)})" }
pub fn path(points: [Vector]) -> Text { "M " + points.map(coordinates).join(" L ") }

// The point in the shaft that's under a pixel of the drawing, when that's `shown_width` across.
pub fn point_at(x: F64, y: F64, shown_width: F64) -> Vector {
  at = (Vector(x, y) * (width / shown_width) + Vector(left, top)) / scale
  Vector(at.x, shaft.height - at.y)
}

expect point_at(120.0, 928.0, 1120.0) == Vector(0.0, 0.0)
expect coordinates(Vector(1.0, 44.0)) == "10.00 10.00"
