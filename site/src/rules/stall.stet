// Tells when a winch that's told to haul can't. It has no say in how fast the drum turns.
import ./solver { ticks_per_second }
import ./stock { mils_per_inch }

const half_inch = mils_per_inch / 2
const half_second = ticks_per_second / 2

// It's a stall to stop dead for this long. A load that bounces can stop a winch for less.
const ticks_of_dead_stop = ticks_per_second / 4

// It isn't a dead stop while the pull is changing by this many pounds a tick, since the load may
// yet get going.
const unsteady = 0.02

// Whatever the pull, it's a stall to take in less than half an inch in this many ticks. A 1,980 lb
// load on a spring can hold a winch up for three quarters of a second, and then rise.
const ticks_to_creep = ticks_per_second * 9 / 10

// A haul may begin by only stretching the rope, and the answer is still due a second after the
// order.
const ticks_to_creep_at_first = ticks_per_second * 8 / 10

// In mils a tick, this is about an inch a second.
const headway = 4

// A stall has to show for this long before a key gives up on it.
const ticks_to_be_seen = ticks_per_second / 4

// Each answer stands for this long, so that it can't flash.
const ticks_to_stand = half_second

// `recent` has the mils that were taken in on each tick of the last second. `age` is the ticks
// since the answer changed, which are counted only as far as `ticks_to_stand`.
pub type Stall {
  pub readonly is_on: Bool,
  pub readonly recent: List<Int>,
  age: Int,
  ticks_dead: Int,
  tension: F64,
}
  // Whatever its pull, a winch that has taken in under half an inch in a second says so.
  claim if @recent.size == 240 and @recent.sum() < 500 { @is_on }
  claim @recent.size <= 240 and 0 <= @age <= 120 and every mils in @recent { mils >= 0 }

  // While it's held off, the haul that ended the stall is still within the last second.
  claim if not @is_on and @age < 120 { @recent[max(@recent.size - (120 + @age), 0)..].sum() >= 500 }

pub fn Stall.new() -> Stall {
  Stall { is_on: false, recent: [], age: ticks_to_stand, ticks_dead: 0, tension: 0.0 }
}

// It has been on for long enough to be seen, and the winch still isn't hauling.
pub fn Stall.has_lasted(self) -> Bool {
  @is_on and @age >= ticks_to_be_seen and not is_hauling(@recent)
}

// The last second's intake, one tick later.
pub spec fn with_tick(recent: [Int], speed: Int) -> [Int] {
  (if recent.size < 240 { recent } else { recent[1..] }) + [max(speed, 0)]
}

// Takes account of one tick of a haul.
pub fn Stall.note(edit self, speed: Int, tension: F64) {
  claim @recent == with_tick(old @recent, speed)

  // Each answer stands for half a second.
  claim if @is_on == old @is_on {
    @age == min(old @age + 1, 120)
  } else {
    old @age >= 119 and @age == 0
  }

  // It comes on only if the winch is slow, now or over the last second.
  claim if @is_on and not old @is_on { speed < 4 or @recent.sum() < 500 }

  // It goes off just when the winch is hauling an inch a second.
  claim if old @is_on and old @age >= 119 {
    last_half = @recent[max(@recent.size - 120, 0)..]
    @is_on != (speed >= 4 and @recent.sum() >= 1000 and last_half.sum() >= 500)
  }

  @recent.push(max(speed, 0))
  if @recent.size > ticks_per_second { _ = @recent.remove(0) }
  if speed >= headway { @ticks_dead = 0 }
  if speed == 0 and (tension - @tension).abs() < unsteady { @ticks_dead += 1 }
  @tension = tension

  if @age < ticks_to_stand { @age += 1 }
  if @age < ticks_to_stand { return }
  is_stuck = if @is_on {
    not is_hauling(@recent)
  } else {
    @ticks_dead >= ticks_of_dead_stop or is_creeping(@recent)
  }

  if is_stuck != @is_on { @age = 0 }
  @is_on = is_stuck
}

fn is_creeping(recent: [Int]) -> Bool {
  usual = if recent.size < ticks_per_second { ticks_to_creep_at_first } else { ticks_to_creep }

  // A winch that's just picking up is given the whole second.
  ticks = if has_headway(recent) { ticks_per_second } else { usual }
  recent.size >= ticks and mils_in_last(recent, ticks) < half_inch
}

// It's taking in an inch a second, and that's more than a twitch.
fn is_hauling(recent: [Int]) -> Bool {
  has_headway(recent)
    and mils_in_last(recent, half_second) >= half_inch
    and mils_in_last(recent, ticks_per_second) >= mils_per_inch
}

fn has_headway(recent: [Int]) -> Bool { recent.last() is some(speed) and speed >= headway }

fn mils_in_last(recent: [Int], ticks: Int) -> Int { recent[max(recent.size - ticks, 0)..].sum() }
