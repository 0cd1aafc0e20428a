// The figures and the words that describe a rig.
import math { tau }
import ./course { Course }
import ./forces { rope_stiffness }
import ./lie { Leg }
import ./rig { Rig, Spring, spare_rope }
import ./rope { Rope }
import ./route { Side, Wrap }
import ./stock { Stock, mils_per_inch }

const mils_per_tenth_yard = 3600

// A rope's stock, in tenths of a yard.
pub data Ledger { out: Int, coiled: Int, total: Int }

// Rounding each figure by itself would make rope seem to come and go.
pub fn ledger(stock: Stock) -> Ledger {
  claim result.out + result.coiled == result.total and result.out >= 0 and result.coiled >= 0
  claim -1800 < result.total * 3600 - stock.length <= 1800
  claim -1800 < result.coiled * 3600 - stock.coiled <= 1800

  (total, coiled) = (in_tenths(stock.length), in_tenths(stock.coiled))
  Ledger { out: total - coiled, coiled, total }
}

fn in_tenths(mils: Int) -> Int { (mils + mils_per_tenth_yard / 2) / mils_per_tenth_yard }

pub fn yards(tenths: Int) -> Text { "{tenths / 10}.{tenths % 10} yd" }

// What a winch has done since its rope was tied.
pub fn hauled(stock: Stock, began_empty: Bool = false) -> Text {
  tenths = in_tenths(stock.coiled) - in_tenths(if began_empty { 0 } else { spare_rope })
  if tenths < 0 { "{yards(-tenths)} paid out" } else { "{yards(tenths)} hauled" }
}

// What happens to a rope when its winch becomes something else.
pub fn unwound(stock: Stock) -> Text {
  "{yards(in_tenths(stock.coiled))} came off the drum as slack"
}

// A length to the nearest inch.
pub fn length(mils: Int) -> Text { feet_and_inches(in_inches(mils)) }

// How many inches a rope has gained. It's the difference between the lengths as they're shown.
fn inches_gained(before: Stock, after: Stock) -> Int {
  claim -1000 < result * 1000 - (after.length - before.length) < 1000

  in_inches(after.length) - in_inches(before.length)
}

pub fn splice(before: Stock, after: Stock) -> Text {
  inches = inches_gained(before, after)
  if inches == 0 { return "the same length as before" }
  "{feet_and_inches(inches.abs())} {if inches > 0 { "spliced in" } else { "cut off" }}"
}

fn in_inches(mils: Int) -> Int { (mils + mils_per_inch / 2) / mils_per_inch }

fn feet_and_inches(inches: Int) -> Text {
  if inches < 12 { "{inches} in" } else { "{inches / 12} ft {inches % 12} in" }
}

pub fn distance(feet: F64) -> Text {
  tenths = (feet * 120.0).round().to_int_clamped(0, 1 << 40)
  inches = (tenths + 5) / 10
  if inches < 24 { "{tenths / 10}.{tenths % 10} in" } else { feet_and_inches(inches) }
}

pub fn pounds(amount: F64) -> Text { "{amount.abs().round().to_int_clamped().with_commas()} lb" }

pub fn rope_state(rig: Rig, rope: Rope) -> Text {
  stretch = rope.stretch(rope.course(rig.parts))

  // A rig that's opened or changed while time is paused has had no tick since.
  state(stretch, rig.loads.get(:rope(rope.id)) else (stretch * rope_stiffness))
}

pub fn state(stretch: F64, tension: F64) -> Text {
  if stretch > 0.0 { return "Pulling {pounds(tension)}" }
  if distance(-stretch) == distance(0.0) { "Just tight" } else { "Slack by {distance(-stretch)}" }
}

// What keeps a rope's winch from turning, one way or the other.
pub fn winch_troubles(rope: Rope) -> List<Text> {
  var troubles = List<Text>()
  if rope.winch.is_stalled() { troubles.push("Stalled") }
  if rope.stock.coiled == 0 { troubles.push("No more rope") }
  troubles
}

pub fn spring_state(rig: Rig, spring: Spring) -> Text {
  stretch = spring.stretch(rig.parts)
  force = pounds(stretch * F64(spring.stiffness))
  if stretch < 0.0 {
    "Squeezed {distance(-stretch)}, pushing {force}"
  } else {
    "Stretched {distance(stretch)}, pulling {force}"
  }
}

// How a rope passes one wheel, as in "Over Pulley B".
pub data Pass { words: Text, side: Side }

pub fn passes(rig: Rig, leg: Leg) -> List<Pass> {
  List.filled_by(leg.route.wraps.size, place => {
    wrap = leg.route.wraps[place]
    way = way_past(leg.course, place, wrap)
    Pass { words: "{way} {rig.parts[wrap.wheel].name()}", side: wrap.side }
  })
}

// People say that a rope goes over a wheel even when it only turns a corner there.
fn way_past(course: Course, place: Int, wrap: Wrap) -> Str {
  if wrap.angle >= tau { return "Wound round" }
  if course.passes_under(place, wrap) { return "Under" }
  bearing = course.bearing(place, wrap)
  if bearing.y > 0.5 { return "Over" }
  if bearing.x < 0.0 { "Left of" } else { "Right of" }
}
