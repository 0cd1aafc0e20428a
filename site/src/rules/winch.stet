import json { Json }
import ./stall { Stall, with_tick }
import ./stock { Stock }

// A winch slows down as its rope's pull nears this, and can haul no harder.
pub const stalling_pounds = 2000.0

// Speeds are in mils a tick, where 300 is two yards a second.
pub table Lever | speed: Int {
  haul          | 300
  hold          | 0
  pay_out       | -300
}

// A winch that started at full speed would jerk its load into the air.
const pickup = 2

// Each mil a tick that it speeds up adds this much to its rope's pull at once.
const pounds_per_speed = 6.25

// It has this many pounds less to give for each mil a tick that it's going. So it has begun to slow
// down before the pull gets to its limit, and doesn't overshoot.
const fade = 0.3

// Speeding up for this many ticks and slowing down again winds a yard, to a tenth of an inch.
pub const ticks_per_yard = 134
const yard = pickup * ticks_per_yard * ticks_per_yard

// How a haul is going: the mils that it has wound, and whether it has stalled.
pub data Progress { mils: Int = 0, stall: Stall = Stall() }

// The lever springs back after `ticks_left`, if that's given, though a slow haul goes on for its
// yard. A drum `began_empty` if its rope was tied before the part became a winch.
pub data Winch {
  lever: Lever = :hold,
  ticks_left: Int? = none,
  speed: Int = 0,
  began_empty: Bool = false,
  progress: Progress = Progress {},
}

pub Winch is Json { skip progress }

pub spec fn Winch.is_at_rest(self) -> Bool { @lever == :hold and @speed == 0 }

// It's told to haul, and can't.
pub fn Winch.is_stalled(self) -> Bool { @progress.stall.is_on }

// A second order to haul counts its yard afresh, but doesn't end a stall.
pub fn Winch.set_lever(edit self, lever: Lever) {
  claim if lever == :haul {
    identical(@progress.stall, old @progress.stall)
  } else {
    not @is_stalled()
  }

  @lever = lever
  @progress = if lever == :haul { Progress { ..@progress, mils: 0 } } else { Progress {} }
}

// Turns the drum for one tick. `speed` is then the amount that it took in.
pub fn Winch.turn(edit self, edit stock: Stock, tension: F64) {
  claim stock.length == old stock.length
  claim stock.out == old stock.out - @speed
  claim if (old self).is_at_rest() { @is_at_rest() }

  // A pull that's well within its strength never holds it back, and one that's past it always does.
  claim if @lever == :haul
      and @ticks_left is none
      and 0 <= old @speed <= 300
      and 0.0 <= tension <= 1890.0 {
    @speed == min(min(old @speed + 2, 300), old stock.out)
  }

  claim if 0 <= old @speed <= 300 and tension > 2000.0 { @speed <= max(old @speed - 1, 0) }

  // A stall is judged by the rope that really came in, and a key's haul gives up on it.
  claim if @lever == :haul {
    @progress.stall.recent == with_tick(old @progress.stall.recent, old stock.out - stock.out)
  }

  claim if old @ticks_left == 0 and old @speed == 0 and (old @progress.stall).has_lasted() {
    @is_at_rest() and not @is_stalled()
  }

  // A haul's lever stays until the drum has stopped, since a load could yet cut its yard short.
  is_ending = @ticks_left is some(left) and left <= 0 and not @owes_rope()
  if is_ending and (@lever != :haul or @speed == 0) { @set_lever(:hold) }
  if @ticks_left is some(ticks) and ticks > 0 { @ticks_left = ticks - 1 }

  goal = if is_ending { 0 } else { @lever.speed }
  wanted = @speed + (goal - @speed).clamp(-pickup, pickup)
  @speed = stock.haul(min(wanted, @most_speed(tension)))
  if @lever == :haul { @progress.note(@speed, tension) }
}

// Too hard a pull slows it just enough. After a dead stop, the load would bounce and stop it again.
fn Winch.most_speed(self, tension: F64) -> Int {
  claim if 0 <= @speed <= 300 and 0.0 <= tension <= 1890.0 { result >= @speed + 2 }

  to_spare = stalling_pounds - fade * F64(@speed) - tension
  max(@speed + (to_spare / pounds_per_speed).floor().to_int_clamped(-1000, 1000), 0)
}

// If it slowed down now, it would be short of a yard. One that has stalled gives up, once there has
// been time to see that.
fn Winch.owes_rope(self) -> Bool {
  run_on = @speed * (@speed - pickup) / (2 * pickup)
  @lever == :haul and @progress.mils + run_on < yard and not @progress.stall.has_lasted()
}

fn Progress.note(edit self, speed: Int, tension: F64) {
  @mils += max(speed, 0)
  @stall.note(speed, tension)
}
