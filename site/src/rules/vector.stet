import json { Json }

// A position in feet, or a velocity or a direction. The y axis points up.
pub data Vector { x: F64 = 0.0, y: F64 = 0.0 }
pub Vector is Json
pub Vector is vector

pub fn Vector.new(x: F64, y: F64) -> Vector { Vector { x, y } }
pub fn Vector.at_angle(angle: F64) -> Vector { Vector(angle.cos(), angle.sin()) }

pub fn Vector.dot(self, other: Vector) -> F64 { @x * other.x + @y * other.y }
pub fn Vector.length(self) -> F64 { @dot(self).sqrt() }
pub fn Vector.distance_to(self, other: Vector) -> F64 { (other - self).length() }
pub fn Vector.angle(self) -> F64 { @y.atan2(@x) }

// This is positive if `other` points to the left of this one.
pub fn Vector.cross(self, other: Vector) -> F64 { @x * other.y - @y * other.x }

// A quarter turn counterclockwise.
pub fn Vector.left(self) -> Vector { Vector(-@y, @x) }

// The shortest turn from this direction to the other, where counterclockwise is positive.
pub fn Vector.angle_to(self, other: Vector) -> F64 { @cross(other).atan2(@dot(other)) }

// A vector of zero has no direction of its own, and is given "up".
pub fn Vector.direction(self) -> Vector {
  length = @length()
  if length < 1e-9 { Vector(0.0, 1.0) } else { self / length }
}

pub fn Vector.limited_to(self, length: F64) -> Vector {
  if @length() <= length { self } else { @direction() * length }
}
