// What the hand is holding, and the ways in which it takes hold and lets go.
import ./bench
import ./clock
import ./rules/carry { Carry }
import ./rules/grip { Grip }
import ./rules/holding { Holding, RopePress }
import ./rules/hook { Hook }
import ./rules/lie { Lie }
import ./rules/loose_end { LooseEnd }
import ./rules/part { Part }
import ./rules/readings
import ./rules/rope { Rope, RopeEnd, RopeId }
import ./rules/route { PartId }
import ./rules/vector { Vector }
import ./saving
import ./steps

pub var holding = Holding.nothing
var carrying = Carry {}

// The part that the rope or the spring in the hand is tied to.
pub live tied_end: PartId? = match @holding {
  :new_rope(thread) => thread.start
  :new_spring(start) => start
  else => none
}

pub live is_pressing = @holding.is_pressing()

// Time stands still while an end is loose, whatever the scene's own pause.
pub live has_loose_end = @holding is :end(_)

// The rope that doesn't lie as the rig has it. Asking this first saves redrawing all the others
// whenever the hand moves.
live held_rope: RopeId? = match @holding {
  :hook(held, _) => held.rope
  :end(loose) => loose.rope
  else => none
}

pub fn loose_end_of(id: RopeId) -> RopeEnd? {
  if @held_rope == id and @holding is :end(loose) { loose.end } else { none }
}

pub fn lie_of(rope: Rope) -> Lie {
  if @held_rope != rope.id { return rope.lie(bench.rig.parts) }
  match @holding {
    :hook(held, _) => held.lie(bench.rig)
    :end(loose) => loose.lie(bench.rig.parts)
    else => rope.lie(bench.rig.parts)
  }
}

pub fn state_of(rope: Rope) -> Text {
  match @holding {
    :hook(held, _) if held.rope == rope.id =>
      readings.state(held.lie(bench.rig).stretch, held.tension)
    :end(loose) if loose.rope == rope.id => "Untied"
    else => readings.rope_state(bench.rig, rope)
  }
}

pub fn grab(id: PartId) {
  Part { position, velocity, .. } = bench.rig.parts[id]
  @holding = :part(Grip { part: id, target: position, stage: :touched })
  @carrying = Carry { taken_from: position, speed: velocity }
}

pub fn drag_to(id: PartId, target: Vector) {
  if not steps.is_in(:drag) { bench.begin_work(run: :drag) }
  @holding = :part(Grip { part: id, target: bench.rig.parts[id].kind.kept_inside(target) })
}

pub fn press_rope(press: RopePress) { @holding = :rope_press(press) }

pub fn hook_rope(id: RopeId, near: Vector) {
  bench.select(:rope(id))
  @holding = :hook(Hook(bench.rig, id, near), has_step: false)
  record_pull()
}

// A pull changes nothing until time runs, so that's when it becomes a step for Undo.
pub fn record_pull() {
  if clock.is_paused { return }
  if edit @holding is :hook(_, has_step) and not has_step {
    has_step = true
    bench.begin_work()
  }
}

pub fn start_rope(id: PartId) { @holding = :new_rope(bench.rig.start_thread(id)) }
pub fn start_spring(id: PartId) { @holding = :new_spring(id) }

pub fn untie(id: RopeId, end: RopeEnd) {
  bench.select(:rope(id))
  @holding = :end(LooseEnd(bench.rig.rope(id), end, bench.rig.parts))
}

pub fn lead_rope(point: Vector) {
  if edit @holding is :hook(held, _) { held.aim(point, bench.rig.parts) }
  if edit @holding is :end(loose) { loose.thread.lead(point, bench.rig.parts) }
  if edit @holding is :new_rope(thread) { thread.lead(point, bench.rig.parts) }
}

pub fn let_go() {
  match copy @holding {
    :part(held) => if not held.is_let_go() { drop(held) }
    :rope_press(press) => {
      if press.click_selects is some(next) { bench.select(next) }
      end_hold()
    }
    :hook(..) => end_hold()
    else => {}
  }
}

// A loose part flies on from where it is. Any other would stop short of where it was dropped.
fn drop(held: Grip) {
  part = copy bench.rig.parts[held.part]
  flies_on = part.mount == :loose and not clock.is_paused
  if flies_on or not held.carries(part) or held.has_arrived(part) { return end_hold() }
  @holding = :part(held.let_go(part))
}

// Ends the hold at once. That ends its step for Undo, and saves what it has done.
pub fn end_hold() {
  if copy @holding is :hook(held, _) { bench.adjust(rig => held.let_go(edit rig)) }
  @holding = :nothing
  steps.end_run()
  saving.save_work()
}

// What it held may no longer be in the rig, so this leaves the rig alone, and saves nothing.
pub fn forget_hold() { @holding = :nothing }

// The rest of this file is for the clock.

// A running tick moves what's held along with the rig.
pub fn lend<T>(run: fn(edit Holding) -> T) -> T { run(edit @holding) }

pub fn move_while_paused(ticks: Int) {
  if @holding.as_grip() is some(held) {
    for _ in 0..ticks { bench.adjust(rig => @carrying.step(edit rig, held)) }
  } else if edit @holding is :hook(held, _) {
    for _ in 0..ticks { held.step_paused(bench.rig) }
  }
}

// As time stops, this notes the speed that a held part is to have on Play.
pub fn note_speed() {
  :part(held) = @holding else return
  @carrying = Carry { taken_from: @carrying.taken_from, speed: bench.rig.parts[held.part].velocity }
}

pub fn is_bringing_loose_part() -> Bool {
  @holding is :part(held) and held.is_let_go() and bench.rig.parts[held.part].mount == :loose
}

// A part that has been let go is held only until it arrives or is out of time.
pub fn count_down(ticks: Int) {
  if @holding is :part(held) and held.is_over(bench.rig.parts[held.part]) { end_hold() }
  if edit @holding is :part(held) { held.count_down(ticks) }
}
