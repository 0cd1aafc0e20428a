import json { Json }
import ./stall { Stall, with_tick }
import ./stock { Stock }

// A winch slows down as its rope's pull nears this, and can haul no harder.
pub const stalling_pounds = 2000.0

// Speeds are in mils a tick, where 300 is two yards a second.
pub table Lever | speed: Int {
  haul          | 300
  hold          | 0
  pay_out       | -300
}

// A winch that started at full speed would jerk its load into the air.
const pickup = 2

// Each mil a tick that it speeds up adds this much to its rope's pull at once.
const pounds_per_speed = 6.25

// It has this many pounds less to give for each mil a tick that it's going. So it has begun to slow
// down before the pull gets to its limit, and doesn't overshoot.
const fade = 0.3

// Speeding up for this many ticks and slowing down again winds a yard, to a tenth of an inch.
const ticks_per_yard = 134
const mils_per_yard = pickup * ticks_per_yard * ticks_per_yard

// A key can't hold a lever down, so it orders a yard. `Winch.is_yard_done` says when that ends.
pub data Yard { ticks_left: Int = ticks_per_yard, mils_hauled: Int = 0 }

// A save has only its ticks.
pub Yard is StandIn {
  fn stand_in(self) -> Int { @ticks_left }
  fn from_stand_in(take ticks_left: Int) -> Yard? { Yard { ticks_left } }
}

// There's a `yard` if the latest order came from a key. A drum `began_empty` if its rope was tied
// before the part became a winch.
pub data Winch {
  lever: Lever = :hold,
  yard: Yard? = none,
  speed: Int = 0,
  began_empty: Bool = false,
  stall: Stall = Stall(),
}

pub Winch is Json {
  yard as "ticks_left"
  skip stall
}

pub spec fn Winch.is_at_rest(self) -> Bool { @lever == :hold and @speed == 0 }

// It's told to haul, and can't.
pub fn Winch.is_stalled(self) -> Bool { @stall.is_on }

// A second order to haul counts its yard afresh, but doesn't end a stall.
pub fn Winch.set_lever(edit self, lever: Lever, yard: Yard?) {
  claim if lever == :haul { identical(@stall, old @stall) } else { not @is_stalled() }

  @lever = lever
  @yard = yard
  if lever != :haul { @stall = Stall() }
}

// This forgets all that a save leaves out, so a stopped winch reads back just as it was.
pub fn Winch.stop(edit self) {
  @set_lever(:hold, @yard.map(yard => Yard { ticks_left: yard.ticks_left }))
}

// Turns the drum for one tick. `speed` is then the amount that it took in.
pub fn Winch.turn(edit self, edit stock: Stock, tension: F64) {
  claim stock.length == old stock.length
  claim stock.out == old stock.out - @speed
  claim if (old self).is_at_rest() { @is_at_rest() }

  // A pull that's well within its strength never holds it back, and one that's past it always does.
  claim if @lever == :haul
      and @yard is none
      and 0 <= old @speed <= 300
      and 0.0 <= tension <= 1890.0 {
    @speed == min(min(old @speed + 2, 300), old stock.out)
  }

  claim if 0 <= old @speed <= 300 and tension > 2000.0 { @speed <= max(old @speed - 1, 0) }

  // A stall is judged by the rope that really came in, and a key's haul gives up on it.
  claim if @lever == :haul {
    @stall.recent == with_tick(old @stall.recent, old stock.out - stock.out)
  }

  claim if (old @yard)?.ticks_left == 0 and old @speed == 0 and (old @stall).has_lasted() {
    @is_at_rest() and not @is_stalled()
  }

  // A haul's lever stays until the drum has stopped, since a load could yet cut its yard short.
  is_ending = @is_yard_done()
  if is_ending and (@lever != :haul or @speed == 0) { @stop() }
  if edit @yard is some(yard) and yard.ticks_left > 0 { yard.ticks_left -= 1 }

  goal = if is_ending { 0 } else { @lever.speed }
  wanted = @speed + (goal - @speed).clamp(-pickup, pickup)
  @speed = stock.haul(min(wanted, @most_speed(tension)))
  if @lever != :haul { return }
  @stall.note(@speed, tension)
  if edit @yard is some(yard) { yard.mils_hauled += max(@speed, 0) }
}

// A yard always runs out its ticks, and nothing can hold up one that's paid out. A load can slow a
// haul, so that goes on until it's sure of its yard, or gives up once its stall has been seen.
fn Winch.is_yard_done(self) -> Bool {
  yard = @yard else return false
  if yard.ticks_left > 0 { return false }
  if @lever != :haul { return true }
  mils_to_stop = @speed * (@speed - pickup) / (2 * pickup)
  yard.mils_hauled + mils_to_stop >= mils_per_yard or @stall.has_lasted()
}

// Too hard a pull slows it just enough. After a dead stop, the load would bounce and stop it again.
fn Winch.most_speed(self, tension: F64) -> Int {
  claim if 0 <= @speed <= 300 and 0.0 <= tension <= 1890.0 { result >= @speed + 2 }

  to_spare = stalling_pounds - fade * F64(@speed) - tension
  max(@speed + (to_spare / pounds_per_speed).floor().to_int_clamped(-1000, 1000), 0)
}
