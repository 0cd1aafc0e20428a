import ./hand { Hand }
import ./motion
import ./rig { Rig }
import ./route { PartId, Route, Side, Wrap }
import ./solver { ticks_per_second }

pub fn run(edit rig: Rig, seconds: F64, hand: Hand? = none) {
  for _ in 0..(seconds * F64(ticks_per_second)).to_int_clamped() { motion.step(edit rig, hand) }
}

pub fn passing(wheels: [(PartId, Side)]) -> Route {
  Route(wheels.map(((wheel, side)) => Wrap { wheel, side, angle: 2.0 }))
}
