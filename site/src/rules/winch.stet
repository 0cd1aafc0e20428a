import ./stock { Stock }

// A winch stalls if its rope pulls this hard.
pub const stalling_pounds = 2000.0

// Speeds are in mils a tick, where 300 is two yards a second.
pub table Lever | speed: Int {
  haul          | 300
  hold          | 0
  pay_out       | -300
}

// A winch that started at full speed would jerk its load into the air.
const pickup = 2

pub data Winch { lever: Lever = :hold, speed: Int = 0 }

// Turns the drum for one tick. `speed` is then the amount that it took in.
pub fn Winch.turn(edit self, edit stock: Stock, tension: F64) {
  claim stock.length == old stock.length
  claim stock.out == old stock.out - @speed

  wanted = @speed + (@lever.speed - @speed).clamp(-pickup, pickup)
  @speed = stock.haul(if tension >= stalling_pounds { min(wanted, 0) } else { wanted })
}
