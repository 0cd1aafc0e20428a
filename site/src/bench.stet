// The rig that's on show, the changes that can be made to it, and the clock that moves it.
import widgets/toasts
import ./lengths
import ./rules/alteration { Alteration, Alterations, Gauge, Halt }
import ./rules/carry { Carry }
import ./rules/grip { Grip }
import ./rules/holding { Holding, RopePress }
import ./rules/hook { Hook }
import ./rules/lie { Lie }
import ./rules/loose_end { LooseEnd }
import ./rules/part { Kind, Mount, Part, Pounds }
import ./rules/picking { Thing }
import ./rules/readings
import ./rules/rig { Rig, SpringId, Stiffness }
import ./rules/rope { Rope, RopeEnd, RopeId }
import ./rules/route { PartId }
import ./rules/shaft { Floor }
import ./rules/solver
import ./rules/tick
import ./rules/vector { Vector }
import ./saving
import ./shelf
import ./steps { Run, Steps }
import ./switcher { first_scene }

pub var rig = shelf.take_down(first_scene)
pub var is_paused = shelf.is_paused(first_scene)
pub var holding = Holding.nothing
pub var alterations = Alterations()
pub var selection: Thing? = none
var carrying = Carry {}

// The pull on the hooked rope already has its step for Undo.
var is_pull_recorded = false

live grip = @holding.as_grip()
live hooked: Hook? = @holding.as_hook()

// The part that the rope or the spring in the hand is tied to.
pub live tied_end: PartId? = match @holding {
  :new_rope(thread) => thread.start
  :new_spring(start) => start
  else => none
}

pub live is_pressing = @holding.is_pressing()

// Time stands still while an end is loose, whatever the scene's own pause.
pub live has_loose_end = @holding is :end(_)

// The rope that doesn't lie as the rig has it. Asking this first saves redrawing all the others
// whenever the hand moves.
live held_rope: RopeId? = match @holding {
  :hook(held) => held.rope
  :end(loose) => loose.rope
  else => none
}

pub fn loose_end_of(id: RopeId) -> RopeEnd? {
  if @held_rope == id and @holding is :end(loose) { loose.end } else { none }
}

pub fn lie_of(rope: Rope) -> Lie {
  if @held_rope != rope.id { return rope.lie(@rig.parts) }
  match @holding {
    :hook(held) => held.lie(@rig)
    :end(loose) => loose.lie(@rig.parts)
    else => rope.lie(@rig.parts)
  }
}

pub fn state_of(rope: Rope) -> Text {
  match @holding {
    :hook(held) if held.rope == rope.id => readings.state(held.lie(@rig).stretch, held.tension)
    :end(loose) if loose.rope == rope.id => "Untied"
    else => readings.rope_state(@rig, rope)
  }
}

pub fn reset() {
  change(it => it = switcher.scene.rig())
  @alterations.clear()
  forget_held_and_selected()
}

// Puts another rig in place of this one. That's no step for Undo, and isn't saved.
pub fn show(take rig: Rig, take alterations: Alterations = Alterations()) {
  @rig = rig
  @alterations = alterations
  forget_held_and_selected()
}

// They may no longer be there. Unlike `empty_hand`, this leaves the rig alone, and saves nothing.
fn forget_held_and_selected() {
  @holding = :nothing
  select(none)
}

// Makes an edit, which is a step for Undo and is saved. One that's refused leaves no trace.
pub fn change<E>(make: fn(edit Rig) fails E, run: Run? = none) fails E {
  var next = copy @rig
  make(edit next)
  steps.record(replace(edit @rig, next), run)
  saving.save()
}

// The clock is about to change the rig. Undo comes back to this moment.
pub fn begin_work(run: Run? = none) {
  steps.record(@rig, run)
  saving.begin_work()
}

// Changes the rig with no step for Undo, and doesn't save it.
pub fn adjust(make: fn(edit Rig)) { make(edit @rig) }

// The clock is to make a rope this many mils longer, on top of whatever is still to come.
pub fn alter(id: RopeId, mils: Int) { @alterations.get_or_insert(id, Alteration {}).left += mils }
pub fn drop_alteration(id: RopeId) { _ = @alterations.swap_remove(id) }

pub fn set_paused(is_paused: Bool) { @is_paused = is_paused }

pub fn toggle_pause() {
  if @is_paused {
    finish_trip()
  } else if @grip is some(held) {
    @carrying = Carry { taken_from: @carrying.taken_from, speed: @rig.parts[held.part].velocity }
  }

  @is_paused = not @is_paused
  record_pull()
  saving.save()
}

// A loose part that's still arriving gets there before time runs, or the hand would slow it down.
fn finish_trip() {
  while @holding is :part(held) and held.is_let_go() and @rig.parts[held.part].mount == :loose {
    advance(1)
  }
}

pub fn select(thing: Thing?) {
  @selection = thing
  steps.end_run()
}

pub fn grab(id: PartId) {
  Part { position, velocity, .. } = @rig.parts[id]
  @holding = :part(Grip { part: id, target: position, stage: :touched })
  @carrying = Carry { taken_from: position, speed: velocity }
}

pub fn pull(id: PartId, target: Vector) {
  if not steps.is_in(:drag) { begin_work(run: :drag) }
  @holding = :part(Grip { part: id, target: @rig.parts[id].kind.kept_inside(target) })
}

pub fn let_go() {
  match copy @holding {
    :part(held) => if not held.is_let_go() { drop(held) }
    :rope_press(press) => {
      if press.click_selects is some(next) { select(next) }
      empty_hand()
    }
    :hook(_) => empty_hand()
    else => {}
  }
}

// A loose part flies on from where it is. Any other would stop short of where it was dropped.
fn drop(held: Grip) {
  part = copy @rig.parts[held.part]
  flies_on = part.mount == :loose and not @is_paused
  if flies_on or not held.carries(part) or held.has_arrived(part) { return empty_hand() }
  @holding = :part(held.let_go(part))
}

pub fn empty_hand() {
  if copy @hooked is some(held) { held.let_go(edit @rig) }
  @holding = :nothing
  steps.end_run()
  saving.save_work()
}

pub fn press_rope(press: RopePress) { @holding = :rope_press(press) }

pub fn hook_rope(id: RopeId, near: Vector) {
  select(:rope(id))
  @holding = :hook(Hook(@rig, id, near))
  @is_pull_recorded = false
  record_pull()
}

// A pull changes nothing until time runs, so that's when it becomes a step for Undo.
fn record_pull() {
  if @is_paused or @hooked is none or @is_pull_recorded { return }
  begin_work()
  @is_pull_recorded = true
}

pub fn add_part(kind: Kind, near: Vector, mount: Mount) {
  change(it => @selection = :part(it.add(kind, near, mount)))
}

pub fn change_kind(id: PartId, kind: Kind) {
  rope = copy @rig.ropes.first_where(it => it.finish == id)
  change(it => it.change_kind(id, kind))
  if rope is some(was) and was.stock.coiled > 0 {
    toasts.show("{was.name()}: {readings.unwound(was.stock)}")
  }

  // A rope that has a winch has no length buttons, and its card wouldn't show what's to come.
  @alterations.retain((altered, _) => not @rig.is_winch(@rig.rope(altered).finish))

  // The hand is aimed at the old part's middle, and would drag the new one there.
  if @grip?.part == id { empty_hand() }
}

pub fn start_rope(id: PartId) { @holding = :new_rope(@rig.start_thread(id)) }
pub fn start_spring(id: PartId) { @holding = :new_spring(id) }

pub fn untie(id: RopeId, end: RopeEnd) {
  select(:rope(id))
  @holding = :end(LooseEnd(@rig.rope(id), end, @rig.parts))
}

pub fn lead_rope(point: Vector) {
  if edit @holding is :hook(held) { held.aim(point, @rig.parts) }
  if edit @holding is :end(loose) { loose.thread.lead(point, @rig.parts) }
  if edit @holding is :new_rope(thread) { thread.lead(point, @rig.parts) }
}

pub fn tie_off(id: PartId) {
  match copy @holding {
    :new_rope(thread) => change(it => @selection = :rope(it.tie_off(thread, id)))
    :new_spring(start) => change(it => @selection = :spring(it.add_spring(start, id)))
    :end(loose) => retie(loose, id)
    else => return
  }

  empty_hand()
}

fn retie(loose: LooseEnd, part: PartId) {
  was = copy @rig.rope(loose.rope)
  var next = copy @rig
  if not next.move_end(loose, part) { return }
  change(it => it = copy next)
  drop_alteration(was.id)
  toasts.show("{was.name()}: {readings.splice(was.stock, next.rope(was.id).stock)}")
}

pub fn remove(thing: Thing) {
  change(it => match thing {
    :part(id) => it.remove(id)
    :rope(id) => it.cut(id)
    :spring(id) => it.springs.retain(spring => spring.id != id)
  })

  @alterations.retain((id, _) => @rig.ropes.any(rope => rope.id == id))
  forget_held_and_selected()
}

pub fn remove_selected() {
  if copy @selection is some(thing) { remove(thing) }
}

pub fn toggle_pin() {
  some(:part(id)) = copy @selection else return
  mount: Mount = if @rig.parts[id].mount == :pinned { :loose } else { :pinned }
  change(it => it.parts[id].mount = mount)
}

pub fn set_weight(id: PartId, pounds: Pounds) {
  change(it => it.parts[id].pounds = pounds, run: :weight(id))
}

pub fn set_stiffness(id: SpringId, stiffness: Stiffness) {
  change(run: :stiffness(id), it => {
    for edit spring in it.springs {
      if spring.id == id { spring.stiffness = stiffness }
    }
  })
}

pub fn send(car: PartId, floor: Floor) { change(it => it.send(car, floor)) }

task keep_time {
  var last_frame = await Window.next_frame(), seconds_owed = 0.0
  loop {
    now = await Window.next_frame()

    // A hidden tab gets no frames, so a long gap counts as a short one.
    seconds_owed += min(now - last_frame, 50.0) / 1000.0
    last_frame = now
    ticks = (seconds_owed / solver.tick).floor().to_int_clamped()
    seconds_owed -= F64(ticks) * solver.tick
    advance(ticks)
  }
}

fn advance(ticks: Int) {
  if @has_loose_end { return }
  if not @is_paused {
    for _ in 0..ticks {
      for (id, halt) in tick.run(edit @rig, edit @holding, edit @alterations) {
        lengths.report(id, halt)
      }
    }
  } else if copy @grip is some(held) {
    for _ in 0..ticks { @carrying.step(edit @rig, held) }
  } else if edit @holding is :hook(held) {
    for _ in 0..ticks { held.step_paused(@rig) }
  }

  if @holding is :part(held) and held.is_over(@rig.parts[held.part]) { empty_hand() }
  if edit @holding is :part(held) { held.count_down(ticks) }
  saving.save_finished_work()
}
