// The way from a hand that has hooked a rope to the pointer. The hand is the slower of the two, and
// if it cut corners it would pass a wheel on the other side from the one that it was led round.
import ./course { Course, End, follow }
import ./part { Parts }
import ./route { Route }
import ./thread { stride, stride_toward }
import ./vector { Vector }

// The tip is at the target, unless that's over a wheel.
pub data Leash { route: Route, tip: Vector, target: Vector }

pub fn Leash.new(hand: Vector) -> Leash { Leash { route: Route(), tip: hand, target: hand } }

// Brings the list up to date after the hand, the wheels or the target have moved.
pub fn Leash.follow(edit self, hand: Vector, parts: Parts) {
  for _ in 0..2000 {
    before = @tip
    @tip = stride_toward(before, @target, parts)
    _ = follow(End { point: hand }, edit @route, End { point: @tip }, parts)
    if @tip == @target or @tip.distance_to(before) < 1e-9 { break }
  }
}

// Forgets which way the pointer went, and takes the straightest way to it.
pub fn Leash.straighten(edit self, hand: Vector, parts: Parts) {
  @route = Route()
  @tip = hand
  @follow(hand, parts)
}

pub fn Leash.course(self, hand: Vector, parts: Parts) -> Course {
  Course(End { point: hand }, @route, End { point: @tip }, parts)
}

// This points along the hand's next stride, and is as long as the way that's left.
pub fn Leash.heading(self, hand: Vector, parts: Parts) -> Vector {
  Course { spans, length } = @course(hand, parts)
  ahead = hand + spans[0].direction * min(length, stride)
  (stride_toward(hand, ahead, parts) - hand) * max(length / stride, 1.0)
}
