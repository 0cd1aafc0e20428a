import json { Json }

// A position in feet, or a velocity or a direction. The y axis points up.
pub data Vector { x: F64 = 0.0, y: F64 = 0.0 }
pub Vector is Json
pub Vector is vector

pub fn Vector.new(x: F64, y: F64) -> Vector { Vector { x, y } }
pub fn Vector.at_angle(angle: F64) -> Vector { Vector(angle.cos(), angle.sin()) }

pub fn Vector.dot(self, other: Vector) -> F64 { @x * other.x + @y * other.y }

pub fn Vector.length(self) -> F64 {
  claim if @is_within(1e15) { @is_within(result * 1.001 + 0.001) and 0.0 <= result <= 2e15 }

  @dot(self).sqrt()
}

pub fn Vector.distance_to(self, other: Vector) -> F64 { (other - self).length() }
pub fn Vector.angle(self) -> F64 { @y.atan2(@x) }

// This is positive if `other` points to the left of this one.
pub fn Vector.cross(self, other: Vector) -> F64 { @x * other.y - @y * other.x }

// A quarter turn counterclockwise.
pub fn Vector.left(self) -> Vector { Vector(-@y, @x) }

// The shortest turn from this direction to the other, where counterclockwise is positive.
pub fn Vector.angle_to(self, other: Vector) -> F64 { @cross(other).atan2(@dot(other)) }

// A vector of zero has no direction of its own, and is given "up".
pub fn Vector.direction(self) -> Vector {
  length = @length()
  if length < 1e-9 { Vector(0.0, 1.0) } else { self / length }
}

// Both of its components are numbers, and neither is larger than this.
pub fn Vector.is_within(self, most: F64) -> Bool { @x.abs() <= most and @y.abs() <= most }

pub fn Vector.limited_to(self, length: F64) -> Vector {
  claim if @is_within(1e15) and 0.1 <= length <= 1e4 { result.is_within(length * 1.02) }

  if @length() <= length { self } else { @direction() * length }
}
