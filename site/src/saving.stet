// Decides when the rig on show is saved.
//
// An edit, Undo, Redo, Pause and Play are saved at once. A drag, a pull, a haul or a change of
// length is *work*, which the clock carries out. So that's saved as it begins, and again as it
// ends. A rig that's only moving by itself isn't saved.
import ./bench
import ./clock
import ./hand
import ./shelf
import ./switcher

var has_unsaved_work = false

pub fn save() { shelf.put_up(switcher.scene, bench.rig, clock.is_paused) }

pub fn begin_work() {
  save()
  @has_unsaved_work = true
}

// A scene that was set aside may come back with work still to do.
pub fn resume_work() { @has_unsaved_work = is_being_worked() }

// Saves as much as has been done, when some of the work may have ended.
pub fn save_work() {
  if not @has_unsaved_work { return }
  @has_unsaved_work = is_being_worked()
  save()
}

pub fn save_finished_work() {
  if not is_being_worked() { save_work() }
}

fn is_being_worked() -> Bool {
  hand.holding is :part(_) | :hook(..)
    or not bench.alterations.is_empty()
    or bench.rig.ropes.any(rope => rope.winch.lever != :hold)
}

// A paused rig has to open as it stood, even if a part was still in the hand, and a rope at the
// length that it had come to.
task save_on_leaving {
  loop {
    await Window.wait_for(["pagehide"])
    if clock.is_paused or not bench.alterations.is_empty() { save_work() }
  }
}
