// Makes a rope longer or shorter. What's still to come is kept outside the rig, so no save and no
// step for Undo can hold it.
import ./hook { Hook, course_of }
import ./rig { Rig }
import ./rope { RopeId }
import ./solver { ticks_per_second }
import ./stock { mils_per_foot }
import ./winch { Lever, stalling_pounds }

const shortest = mils_per_foot
const most_slack = 60 * mils_per_foot

// A pace is in half mils a tick. The fastest is a winch's.
const top_pace = 2 * Lever.haul.speed

// A rope's damping adds about this much to its pull for each unit of pace.
const pounds_per_pace = 2.5

// The rest of a shortening is dropped once the pull has held it still for this long.
const ticks_to_give_up = ticks_per_second / 4

// Why the rest of a change was dropped.
pub table Halt | reason: Str {
  stalled      | "stalled at 2,000 lb"
  too_short    | "can't be shortened below 1 ft"
  too_slack    | "can't be lengthened past 20 yd of slack"
  no_slack     | "only slack can be taken in while paused"
}

// `left` is the mils that are still to be added, and `speed` is those that this tick adds.
// That's its `pace`, rounded to whole mils. All are negative when it's shortening.
pub data Alteration { left: Int = 0, speed: Int = 0, pace: Int = 0, ticks_stalled: Int = 0 }

pub type Alterations = Map<RopeId, Alteration>

// What a change has to go by. Its lengths are in mils.
pub data Gauge { length: Int, slack: Int, tension: F64 }

pub fn Gauge.new(rig: Rig, id: RopeId, hook: read Hook?) -> Gauge {
  rope = rig.rope(id)
  slack = rope.stock.out - stock.to_mils(course_of(rope, rig.parts, hook).length)
  Gauge { length: rope.stock.length, slack, tension: rig.load(:rope(id)) }
}

// A rope that's already past a limit may stay there, but goes no further.
spec fn Gauge.allows(self, amount: Int) -> Bool {
  (amount >= 0 or @length + amount >= 12_000) and (amount <= 0 or @slack + amount <= 720_000)
}

// As much of a change as the limits allow, and the limit that cut it short.
pub fn Gauge.limit(self, wanted: Int) -> (Int, Halt?) {
  (least, most) = (min(shortest - @length, 0), max(most_slack - @slack, 0))
  if wanted < least { return (least, :too_short) }
  if wanted > most { (most, :too_slack) } else { (wanted, none) }
}

// The same, for a change that's made at once while time is paused.
pub fn Gauge.limit_paused(self, wanted: Int) -> (Int, Halt?) {
  claim @allows(result.0) and min(wanted, 0) <= result.0 <= max(wanted, 0)
  claim result.0 >= 0 or @slack + result.0 >= 0
  claim (result.1 is none) == (result.0 == wanted)
  claim if @allows(wanted) and (wanted >= 0 or @slack + wanted >= 0) { result.0 == wanted }

  (amount, halt) = @limit(wanted)
  spare = max(@slack, 0)
  if amount < -spare { (-spare, :no_slack) } else { (amount, halt) }
}

pub fn Alteration.is_done(self) -> Bool { @left == 0 and @speed == 0 }

// Sets `speed` to what this tick should add, and slows down in time to stop at the goal. Its pace
// changes by one a tick, which is a thirteenth of gravity's pull. With twice that, presses in time
// with a heavy load's bounce could build it up into a jerk.
pub fn Alteration.advance(edit self, gauge: Gauge) -> Halt? {
  claim gauge.allows(@speed)
  claim if gauge.tension >= 2000.0 { @speed >= 0 or @pace > old @pace }
  claim if result is none { @speed + @left == old @left } else { @speed == 0 and @left == 0 }

  (reach, limit) = gauge.limit(@left)
  wanted = if reach < 0 { -pace_to_stop_in(-reach) } else { pace_to_stop_in(reach) }
  var next = @pace + (wanted - @pace).clamp(-1, 1)

  // Too hard a pull slows it just enough. Stopping dead would toss a heavy load into the air.
  is_strained = gauge.tension >= stalling_pounds and next < 0
  if is_strained {
    excess = (gauge.tension - stalling_pounds) / pounds_per_pace
    next = min(@pace + 1 + excess.to_int_clamped(0, top_pace), 0)
  }

  (speed, bound) = gauge.limit(next - next / 2)
  @speed = speed
  @pace = if bound is none { next } else { 2 * speed }
  @ticks_stalled = if is_strained and @speed == 0 { @ticks_stalled + 1 } else { 0 }

  halt: Halt? = if @ticks_stalled >= ticks_to_give_up {
    :stalled
  } else if reach == 0 and @speed == 0 {
    limit
  } else {
    none
  }

  @left = if halt is none { @left - @speed } else { 0 }
  halt
}

// Slowing down from a pace of n covers 1 + 1 + 2 + 2 + … mils, which is (n + 1)² / 4.
fn pace_to_stop_in(mils: Int) -> Int {
  ((4.0 * F64(mils) + 1.0).sqrt() - 1.0).floor().to_int_clamped(0, top_pace)
}
