// While time is paused, the hand moves a part at a pace of its own. The rig never sees that pace,
// so however the hold ends, the part is left with the speed that it should have on Play.
import ./grip { Grip }
import ./motion
import ./rig { Rig }
import ./vector { Vector }

// A part that's no farther than this from where it was taken keeps its speed.
const nudge = 0.5

// `speed` is what the part had when it was taken, or when time stopped if that was later.
pub data Carry {
  taken_from: Vector = Vector {},
  speed: Vector = Vector {},
  pace: Vector = Vector {},
}

pub fn Carry.step(edit self, edit rig: Rig, grip: Grip) {
  claim identical(self, Carry { ..old self, pace: @pace })

  // Only taking hold of a part changes nothing.
  spec is_still = grip.target == (old rig).parts[grip.part].position
  claim if is_still { identical(rig, old rig) }
  claim if not is_still {
    now = rig.parts[grip.part]
    is_near = now.position.distance_to(@taken_from) <= 0.5
    identical(now.velocity, if is_near { @speed } else { Vector(0.0, 0.0) })
  }

  if is_only_touching(grip, rig) { return }
  rig.parts[grip.part].velocity = @pace
  motion.step_paused(edit rig, grip)
  edit part = rig.parts[grip.part]
  @pace = part.velocity
  part.velocity = if part.position.distance_to(@taken_from) <= nudge { @speed } else { Vector {} }
}

fn is_only_touching(grip: Grip, rig: Rig) -> Bool { grip.target == rig.parts[grip.part].position }

// How many pounds it takes to hold the part. Where no tick has told, one is tried on a copy of the
// rig.
pub fn effort(rig: Rig, grip: Grip, is_paused: Bool) -> F64 {
  is_idle = not grip.carries(rig.parts[grip.part]) or (is_paused and is_only_touching(grip, rig))
  if not is_idle { return latest_effort(rig) }
  var trial = copy rig
  trial.parts[grip.part].velocity = Vector {}
  motion.step_paused(edit trial, Grip { ..grip, stage: :dragged })
  latest_effort(trial)
}

fn latest_effort(rig: Rig) -> F64 { rig.load(:hand(:across)).hypot(rig.load(:hand(:up))) }
