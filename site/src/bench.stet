// The rig that's on show, with the changes of length that it still has to come and what's selected.
// Everything that changes the rig goes through here.
import ./hand
import ./rules/alteration { Alteration, Alterations, Halt }
import ./rules/holding { Holding }
import ./rules/picking { Thing }
import ./rules/rig { Rig }
import ./rules/rope { RopeId }
import ./rules/tick
import ./saving
import ./shelf
import ./steps { Run }
import ./switcher { first_scene }

pub var rig = shelf.take_down(first_scene)
pub var alterations = Alterations()
pub var selection: Thing? = none

// Makes an edit, which is a step for Undo and is saved.
pub fn commit(take edited: Rig, run: Run? = none) {
  steps.record(replace(edit @rig, edited), run)
  saving.save()
}

// Begins a change that the clock will carry out. Undo comes back to this moment.
pub fn begin_work(run: Run? = none) {
  steps.record(@rig, run)
  saving.begin_work()
}

// The next three change the rig with no step for Undo, and don't save it.
pub fn adjust(make: fn(edit Rig)) { make(edit @rig) }

pub fn run_tick(edit holding: Holding) -> List<(RopeId, Halt)> {
  tick.run(edit @rig, edit holding, edit @alterations)
}

pub fn show(take rig: Rig, take alterations: Alterations = Alterations()) {
  @rig = rig
  @alterations = alterations
  forget_held_and_selected()
}

// The clock is to make a rope this many mils longer, on top of whatever is still to come.
pub fn alter(id: RopeId, mils: Int) { @alterations.get_or_insert(id, Alteration {}).left += mils }

pub fn drop_alteration(id: RopeId) { _ = @alterations.swap_remove(id) }
pub fn drop_all_alterations() { @alterations.clear() }

// A rope may have gone. Or it may have got a winch, and then its card wouldn't show what's to come.
pub fn drop_stale_alterations() {
  @alterations.retain(
    (id, _) => @rig.ropes.any(rope => rope.id == id and not @rig.is_winch(rope.finish))
  )
}

pub fn select(thing: Thing?) {
  @selection = thing
  steps.end_run()
}

// This is for when they may no longer be in the rig.
pub fn forget_held_and_selected() {
  hand.forget_hold()
  select(none)
}
