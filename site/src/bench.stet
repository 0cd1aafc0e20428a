// The rig that's on show, the changes that can be made to it, and the clock that moves it.
import widgets/toasts
import ./hand
import ./lengths
import ./rules/alteration { Alteration, Alterations, Gauge, Halt }
import ./rules/holding { Holding, RopePress }
import ./rules/loose_end { LooseEnd }
import ./rules/part { Kind, Mount, Part, Pounds }
import ./rules/picking { Thing }
import ./rules/readings
import ./rules/rig { Rig, SpringId, Stiffness }
import ./rules/rope { Rope, RopeEnd, RopeId }
import ./rules/route { PartId }
import ./rules/shaft { Floor }
import ./rules/tick
import ./rules/vector { Vector }
import ./saving
import ./shelf
import ./steps { Run, Steps }
import ./switcher { first_scene }

pub var rig = shelf.take_down(first_scene)
pub var alterations = Alterations()
pub var selection: Thing? = none

pub fn reset() {
  change(it => it = switcher.scene.rig())
  @alterations.clear()
  forget_held_and_selected()
}

// Puts another rig in place of this one. That's no step for Undo, and isn't saved.
pub fn show(take rig: Rig, take alterations: Alterations = Alterations()) {
  @rig = rig
  @alterations = alterations
  forget_held_and_selected()
}

// They may no longer be in the rig.
fn forget_held_and_selected() {
  hand.forget_hold()
  select(none)
}

// Makes an edit, which is a step for Undo and is saved. One that's refused leaves no trace.
pub fn change<E>(make: fn(edit Rig) fails E, run: Run? = none) fails E {
  var next = copy @rig
  make(edit next)
  steps.record(replace(edit @rig, next), run)
  saving.save()
}

// The clock is about to change the rig. Undo comes back to this moment.
pub fn begin_work(run: Run? = none) {
  steps.record(@rig, run)
  saving.begin_work()
}

// Changes the rig with no step for Undo, and doesn't save it.
pub fn adjust(make: fn(edit Rig)) { make(edit @rig) }

// The clock is to make a rope this many mils longer, on top of whatever is still to come.
pub fn alter(id: RopeId, mils: Int) { @alterations.get_or_insert(id, Alteration {}).left += mils }
pub fn drop_alteration(id: RopeId) { _ = @alterations.swap_remove(id) }

pub fn run_tick(edit holding: Holding) -> List<(RopeId, Halt)> {
  tick.run(edit @rig, edit holding, edit @alterations)
}

pub fn select(thing: Thing?) {
  @selection = thing
  steps.end_run()
}

pub fn add_part(kind: Kind, near: Vector, mount: Mount) {
  change(it => @selection = :part(it.add(kind, near, mount)))
}

pub fn change_kind(id: PartId, kind: Kind) {
  rope = copy @rig.ropes.first_where(it => it.finish == id)
  change(it => it.change_kind(id, kind))
  if rope is some(was) and was.stock.coiled > 0 {
    toasts.show("{was.name()}: {readings.unwound(was.stock)}")
  }

  // A rope that has a winch has no length buttons, and its card wouldn't show what's to come.
  @alterations.retain((altered, _) => not @rig.is_winch(@rig.rope(altered).finish))

  // The hand is aimed at the old part's middle, and would drag the new one there.
  if hand.holding.as_grip()?.part == id { hand.end_hold() }
}

pub fn tie_off(id: PartId) {
  match copy hand.holding {
    :new_rope(thread) => change(it => @selection = :rope(it.tie_off(thread, id)))
    :new_spring(start) => change(it => @selection = :spring(it.add_spring(start, id)))
    :end(loose) => retie(loose, id)
    else => return
  }

  hand.end_hold()
}

fn retie(loose: LooseEnd, part: PartId) {
  was = copy @rig.rope(loose.rope)
  var next = copy @rig
  if not next.move_end(loose, part) { return }
  change(it => it = copy next)
  drop_alteration(was.id)
  toasts.show("{was.name()}: {readings.splice(was.stock, next.rope(was.id).stock)}")
}

pub fn remove(thing: Thing) {
  change(it => match thing {
    :part(id) => it.remove(id)
    :rope(id) => it.cut(id)
    :spring(id) => it.springs.retain(spring => spring.id != id)
  })

  @alterations.retain((id, _) => @rig.ropes.any(rope => rope.id == id))
  forget_held_and_selected()
}

pub fn remove_selected() {
  if copy @selection is some(thing) { remove(thing) }
}

pub fn toggle_pin() {
  some(:part(id)) = copy @selection else return
  mount: Mount = if @rig.parts[id].mount == :pinned { :loose } else { :pinned }
  change(it => it.parts[id].mount = mount)
}

pub fn set_weight(id: PartId, pounds: Pounds) {
  change(it => it.parts[id].pounds = pounds, run: :weight(id))
}

pub fn set_stiffness(id: SpringId, stiffness: Stiffness) {
  change(run: :stiffness(id), it => {
    for edit spring in it.springs {
      if spring.id == id { spring.stiffness = stiffness }
    }
  })
}

pub fn send(car: PartId, floor: Floor) { change(it => it.send(car, floor)) }
