import json { Json }
import ./stock { Stock }

// A winch stalls if its rope pulls this hard.
pub const stalling_pounds = 2000.0

// Speeds are in mils a tick, where 300 is two yards a second.
pub table Lever | speed: Int {
  haul          | 300
  hold          | 0
  pay_out       | -300
}

// A winch that started at full speed would jerk its load into the air.
const pickup = 2

// Speeding up for this many ticks and slowing down again winds a yard, to a tenth of an inch.
pub const ticks_per_yard = 134

// The lever springs back after `ticks_left`, if that's given. A drum `began_empty` if its rope was
// tied before the part became a winch.
pub data Winch {
  lever: Lever = :hold,
  ticks_left: Int? = none,
  speed: Int = 0,
  began_empty: Bool = false,
}

pub Winch is Json

pub spec fn Winch.is_at_rest(self) -> Bool { @lever == :hold and @speed == 0 }

// It's told to haul, and can't.
pub fn Winch.is_stalled(self, stock: Stock, tension: F64) -> Bool {
  @lever == :haul and (tension >= stalling_pounds or stock.out == 0)
}

// Turns the drum for one tick. `speed` is then the amount that it took in.
pub fn Winch.turn(edit self, edit stock: Stock, tension: F64) {
  claim stock.length == old stock.length
  claim stock.out == old stock.out - @speed
  claim if (old self).is_at_rest() { @is_at_rest() }

  if @ticks_left is some(ticks) {
    if ticks > 0 { @ticks_left = ticks - 1 } else { @lever = :hold }
  }

  wanted = @speed + (@lever.speed - @speed).clamp(-pickup, pickup)
  @speed = stock.haul(if tension >= stalling_pounds { min(wanted, 0) } else { wanted })
}
