// The way from a hook to the pointer. The hook is the slower of the two, and
// if it cut corners it would pass a wheel on the other side from the one that it was led round.
import ./course { Course, End, follow }
import ./part { Parts }
import ./route { Route }
import ./thread { stride, stride_toward }
import ./vector { Vector }

// The tip is at the target, unless that's over a wheel.
pub data Leash { route: Route, tip: Vector, target: Vector }

pub fn Leash.new(hook: Vector) -> Leash { Leash { route: Route(), tip: hook, target: hook } }

// Brings the list up to date after the hook, the wheels or the target have moved.
pub fn Leash.follow(edit self, hook: Vector, parts: Parts) {
  for _ in 0..2000 {
    before = @tip
    @tip = stride_toward(before, @target, parts)
    _ = follow(End { point: hook }, edit @route, End { point: @tip }, parts)
    if @tip == @target or @tip.distance_to(before) < 1e-9 { break }
  }
}

// Forgets which way the pointer went, and takes the straightest way to it.
pub fn Leash.straighten(edit self, hook: Vector, parts: Parts) {
  @route = Route()
  @tip = hook
  @follow(hook, parts)
}

pub fn Leash.course(self, hook: Vector, parts: Parts) -> Course {
  Course(End { point: hook }, @route, End { point: @tip }, parts)
}

// This points along the hook's next stride, and is as long as the way that's left.
pub fn Leash.heading(self, hook: Vector, parts: Parts) -> Vector {
  Course { spans, length } = @course(hook, parts)
  ahead = hook + spans[0].direction * min(length, stride)
  (stride_toward(hook, ahead, parts) - hook) * max(length / stride, 1.0)
}
