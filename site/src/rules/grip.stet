// The hand's hold on a part.
import ./muscle { Axis, top_speed }
import ./part { Part }
import ./route { PartId }
import ./solver { Force, tick }
import ./vector { Vector }

// The heaviest part swings past its target a few times.
const seconds_to_settle = 3.0

// A part that has been let go may stray this far off its way, to get round something.
const leeway = 0.25

// A part is `touched` until the pointer moves. One that's let go short of its target is taken the
// rest of the way, unless that takes more than `ticks_left`.
pub type Stage = touched | dragged | let_go(at: Vector, ticks_left: Int)

pub data Grip { part: PartId, target: Vector, stage: Stage = :dragged }

// Until it's dragged, a part on a pin or a nail is held by that, and not by the hand.
pub fn Grip.carries(self, part: Part) -> Bool { part.mount == :loose or @stage != :touched }

// Once it's let go, a pin catches a part that's too much for the hand. It may only go on between
// that place and its target.
pub fn Grip.allows(self, part: Part, position: Vector) -> Bool {
  :let_go(at, _) = @stage else return true
  part.mount == :loose
    or (is_between(position.x, at.x, @target.x) and is_between(position.y, at.y, @target.y))
}

fn is_between(value: F64, one: F64, other: F64) -> Bool {
  min(one, other) - leeway <= value <= max(one, other) + leeway
}

// After this long, a part that hasn't reached the target is being held back.
fn Grip.ticks_to_arrive(self, part: Part) -> Int {
  seconds = part.position.distance_to(@target) / top_speed + seconds_to_settle
  (seconds / tick).ceil().to_int_clamped()
}

pub fn Grip.let_go(self, part: Part) -> Grip {
  Grip { ..self, stage: :let_go(part.position, @ticks_to_arrive(part)) }
}

pub fn Grip.is_let_go(self) -> Bool { @stage is :let_go(..) }
pub fn Grip.has_arrived(self, part: Part) -> Bool { part.position.distance_to(@target) < 0.01 }

// It has been let go, and its part has arrived or is out of time.
pub fn Grip.is_over(self, part: Part) -> Bool {
  @stage is :let_go(_, ticks_left) and (@has_arrived(part) or ticks_left <= 0)
}

pub fn Grip.count_down(edit self, ticks: Int) {
  if edit @stage is :let_go(_, ticks_left) { ticks_left -= ticks }
}

pub fn Grip.force(self, part: Part, axis: Axis) -> Force {
  muscle.force_on_part(@part, part.kind.kept_inside(@target) - part.position, axis)
}
