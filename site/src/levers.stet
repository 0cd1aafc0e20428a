// Works the winches' levers.
import ./bench
import ./clock
import ./hand
import ./rules/rope { RopeId }
import ./rules/winch { Lever, Yard }
import ./saving

pub fn set(id: RopeId, lever: Lever, yard: Yard? = none) {
  if lever != :hold {
    if hand.has_loose_end { return }
    if clock.is_paused { clock.toggle_pause() }  // A winch can't turn while time stands still.
    bench.begin_work()
  }

  bench.adjust(rig => rig.set_lever(id, lever, yard))
  saving.save_work()
}

pub fn stop_all() {
  bench.adjust(rig => rig.stop_winches())
  saving.save_work()
}

// When its scene is left, a lever that's held down would never hear that it was let go.
pub fn release_held() {
  for rope in copy bench.rig.ropes {
    if rope.winch.yard is none { bench.adjust(rig => rig.set_lever(rope.id, :hold)) }
  }
}
