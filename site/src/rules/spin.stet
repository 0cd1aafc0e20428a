// Turns the wheels to match the rope that runs over them. It's only for show, since a wheel has no
// inertia of its own.
import json { Json }
import math { tau }
import ./course { Course }
import ./part { Parts, groove_radius }
import ./rope { Rope }
import ./route { Route }
import ./solver { tick }
import ./stock { to_feet }

const drum_radius = 0.85

// These are in radians, counterclockwise.
pub data Spin { angle: F64 = 0.0, per_second: F64 = 0.0 }
pub Spin is Json

// A wheel that no tight rope is driving runs down by itself.
pub fn Spin.coast(edit self) {
  @angle = (@angle + @per_second * tick).floor_mod(tau)
  @per_second *= 1.0 - 2.0 * tick
}

// A tight rope has one speed all along a span, and a rim has that speed relative to its axle.
// This is given the speed along the first span, and returns the speed along the last.
pub fn drive_wheels(route: Route, course: Course, first: F64, edit parts: Parts) -> ignorable F64 {
  var speed = first
  for i, wrap in route.wraps {
    edit wheel = parts[wrap.wheel]
    rim_speed = speed - wheel.velocity.dot(course.spans[i].direction)
    wheel.spin.per_second = wrap.side.sign * rim_speed / groove_radius
    speed = rim_speed + wheel.velocity.dot(course.spans[i + 1].direction)
  }

  speed
}

pub fn drive_drum(rope: Rope, edit parts: Parts) {
  edit end = parts[rope.finish]
  if end.kind == :winch {
    end.spin.per_second = -to_feet(rope.winch.speed) / tick / drum_radius
  }
}
