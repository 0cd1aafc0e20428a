// A rope that's being threaded. One end is tied, and the other is led round the wheels by hand.
import ./course { Course, End, follow }
import ./part { Parts, groove_radius }
import ./route { PartId, Route }
import ./vector { Vector }

pub const stride = 0.2

// The tip slides round a wheel at this distance from its center.
pub const clearance = groove_radius + 0.03

// The tip is in the hand, unless the hand is over a wheel.
pub data Thread { start: PartId, route: Route, hand: Vector, tip: Vector }

pub fn Thread.new(start: PartId, parts: Parts) -> Thread {
  Thread { start, route: Route(), hand: parts[start].eye(), tip: parts[start].eye() }
}

pub fn tied_to(id: PartId, parts: Parts) -> End { End { point: parts[id].eye(), part: id } }

pub fn Thread.course(self, parts: Parts) -> Course {
  Course(tied_to(@start, parts), @route, End { point: @tip }, parts)
}

// Moves the hand to a target in short strides, so that the rope meets every wheel on the way,
// however far the pointer has jumped.
pub fn Thread.lead(edit self, target: Vector, parts: Parts) {
  for _ in 0..=(@hand.distance_to(target) / stride).to_int_clamped(0, 2000) {
    @hand += (target - @hand).limited_to(stride)
    @catch_up(parts)
  }
}

// When the hand crosses a wheel's face, the tip has up to half of the rim to go round.
pub fn Thread.catch_up(edit self, parts: Parts) {
  for _ in 0..25 {
    before = @tip
    @tip = stride_toward(before, @hand, parts)
    _ = follow(tied_to(@start, parts), edit @route, End { point: @tip }, parts)
    if @tip == @hand or @tip.distance_to(before) < 1e-9 { break }
  }
}

// Draws whichever of a rope's ends aren't tied to a target, which has to be clear of the wheels.
pub fn gather(
  take start: End,
  edit route: Route,
  take finish: End,
  target: Vector,
  parts: Parts,
) -> Course {
  for _ in 0..2000 {
    if start.part is none { start.point = stride_toward(start.point, target, parts) }
    if finish.part is none { finish.point = stride_toward(finish.point, target, parts) }
    if [start, finish].all(end => end.part is not none or end.point.distance_to(target) < 1e-9) {
      break
    }

    _ = follow(start, edit route, finish, parts)
  }

  follow(start, edit route, finish, parts)
}

pub fn stride_toward(from: Vector, target: Vector, parts: Parts) -> Vector {
  next = from + (target - from).limited_to(stride)
  for _, wheel in parts {
    if wheel.kind != :pulley or wheel.position.distance_to(next) >= clearance { continue }
    spoke = from - wheel.position
    turn = spoke.angle_to(target - wheel.position).clamp(-stride / clearance, stride / clearance)
    return wheel.position + Vector.at_angle(spoke.angle() + turn) * clearance
  }

  next
}
