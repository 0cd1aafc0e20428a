// How much rope there is, and where it is. Lengths are whole numbers, so no amount of hauling can
// round any rope away.
import json { Json }

// A mil is a thousandth of an inch.
pub const mils_per_inch = 1000
pub const mils_per_foot = 12_000

pub type Mils = Size

// A rope's length changes only when it's spliced. Each bit of it is out in the shaft or coiled on a
// winch.
pub type Stock { pub readonly length: Int, pub readonly out: Int, pub readonly coiled: Int }
  claim @out + @coiled == @length
  claim @out >= 0 and @coiled >= 0

pub Stock is Json

pub fn Stock.new(out: Mils, coiled: Mils) -> Stock {
  claim result.out == out and result.coiled == coiled

  Stock { length: out + coiled, out, coiled }
}

// Winds rope in, or pays it out if the amount is negative. Returns how much moved, which falls
// short only when there's no more to move.
pub fn Stock.haul(edit self, amount: Int) -> Int {
  claim @length == old @length
  claim @out == old @out - result and @coiled == old @coiled + result
  claim min(amount, 0) <= result <= max(amount, 0)
  claim result == amount or (amount > 0 and @out == 0) or (amount < 0 and @coiled == 0)

  moved = amount.clamp(-@coiled, @out)
  @out -= moved
  @coiled += moved
  moved
}

// Adds to the rope that's out, or cuts some off if the amount is negative.
pub fn Stock.splice(edit self, amount: Int) {
  require @out + amount >= 0
  claim @length == old @length + amount and @coiled == old @coiled

  @out += amount
  @length += amount
}

pub fn to_feet(mils: Int) -> F64 { F64(mils) / F64(mils_per_foot) }

// This rounds up, so that a rope that's cut to fit starts out unstretched.
pub fn to_mils(feet: F64) -> Mils {
  (feet * F64(mils_per_foot)).ceil().to_int_clamped(0, 1 << 50)
}
