// The steps that Undo and Redo go through, in the scene that's on show.
import extra/undo { History }
import ./bench
import ./levers
import ./rules/rig { Rig, SpringId }
import ./rules/rope { RopeId }
import ./rules/route { PartId }
import ./saving

const most_steps = 100

pub type Steps = History<Rig>

// A drag, a slider or a run of presses makes many small changes, which Undo takes back together.
pub type Run = drag | weight(PartId) | stiffness(SpringId) | length(RopeId)

pub var history = empty_history()

// Another change in this run joins the latest step.
var open_run: Run? = none

pub fn empty_history() -> Steps { History<Rig>.new(most_steps) }

// Puts another history in place of this one, which it returns.
pub fn swap_history(take other: Steps) -> ignorable Steps { replace(edit @history, other) }

// Notes the rig as it was before a change. Undo never sets a winch going again.
pub fn record(take before: Rig, run: Run?) {
  before.stop_winches()
  if run is none or run != @open_run { @history.record(before) }
  @open_run = run
}

pub fn is_in(run: Run) -> Bool { @open_run == run }
pub fn end_run() { @open_run = none }

pub fn go_back() { travel(rig => @history.undo(edit rig)) }
pub fn go_forward() { travel(rig => @history.redo(edit rig)) }

// `move` returns false if there's no step that way.
fn travel(move: fn(edit Rig) -> Bool) {
  levers.stop_all()
  var rig = copy bench.rig
  if not move(edit rig) { return }
  bench.show(rig)
  saving.save()
}
