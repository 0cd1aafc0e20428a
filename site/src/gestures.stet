// Turns the pointer's presses and moves into changes to the rig.
import widgets/toasts
import ./bench
import ./edits
import ./hand
import ./levers
import ./rules/grip { Grip }
import ./rules/holding { RopePress }
import ./rules/part { Kind }
import ./rules/picking { Thing }
import ./rules/rig { Refusal }
import ./rules/rope { RopeEnd, RopeId }
import ./rules/route { PartId }
import ./rules/shaft
import ./rules/vector { Vector }
import ./tools { Tool, supply }

pub var tool = Tool.hand

// Only one pointer is followed at a time, so a second finger can't snatch what the first is
// holding.
var pressed_by: Int? = none

// The keyboard has no button to release, so its press also ends if what it holds is taken away.
live followed: Int? = if @pressed_by == keyboard and not hand.is_pressing {
  none
} else {
  @pressed_by
}

// A finger can slip by this many feet, and still mean a click.
const click_slop = 0.5

// This leads from the pointer to the middle of the part that it holds.
var offset = Vector {}

var pointed_at: Vector? = none

// The cursor rides on the part that the focus came to, until it's pointed somewhere else.
var visited: PartId? = none

pub live cursor: Vector? = if @visited is some(id) and bench.rig.parts.get(id) is some(part) {
  part.position
} else {
  @pointed_at
}

fn aim(point: Vector?) {
  @pointed_at = point
  @visited = none
}

// The arrow keys and Enter work a pointer of their own, which has this id.
const keyboard = -2
pub var is_cursor_keyed = false

// After Untie, a mouse has to come over from the card. If the end rushed to meet it at the edge of
// the shaft, it would catch wheels on the way.
type Errand = not_begun | on_the_way | done

var errand = Errand.done
const edge = 2.0
const reach = 2.0

pub live hint: Text = match hand.holding {
  :new_rope(_) => "Lead it round the wheels, and click a part to tie it off. To give up, choose Hand or press Escape."
  :new_spring(_) => "Click another part to hook it on. To give up, choose Hand or press Escape."
  :end(_) if @errand == :on_the_way => "Time stands still. Go to the loose end to pick it up, or click where it should go. To give up, press Escape."
  :end(_) => "Time stands still. Lead the end round the wheels, and click a part to tie it. To give up, choose Hand or press Escape."
  else => @tool.hint
}

pub fn choose(chosen: Tool) {
  cancel()
  @tool = chosen
}

pub fn press(pointer: Int, point: Vector) {
  if @pressed_by == keyboard { cancel() }
  if is_another(pointer) { return }
  @pressed_by = pointer
  @errand = :done
  aim(point)
  match @tool {
    :hand => if hand.has_loose_end { hand.lead_rope(point) } else { grab(pointer, point) }
    :rope | :spring => if hand.tied_end is none { tie_on(point) } else { hand.lead_rope(point) }
    else => {}
  }
}

pub fn move(pointer: Int, point: Vector) {
  if is_another(pointer) { return }
  has_moved = @cursor != point  // A change of pressure is reported as a move too.
  aim(point)
  @is_cursor_keyed = pointer == keyboard
  if has_moved and hand.holding is :part(grip) and is_drag(grip, point + @offset) {
    hand.drag_to(grip.part, point + @offset)
  }

  if copy hand.holding is :rope_press(held) and point.distance_to(held.at) > click_slop {
    match held.knot {
      some(end) => hand.untie(held.rope, end)
      none => hand.hook_rope(held.rope, held.at)
    }

    // With an end loose, the keyboard's next Enter is a click, which may tie it.
    if pointer == keyboard and hand.has_loose_end { @pressed_by = none }
  }

  if pointer == keyboard { @errand = :done } else { fetch_end(point) }
  if @errand == :done { hand.lead_rope(point) }
}

// A loose part follows the least move, but it takes a real drag to shift one that's pinned.
fn is_drag(grip: Grip, target: Vector) -> Bool {
  if grip.is_let_go() { return false }
  grip.carries(bench.rig.parts[grip.part]) or target.distance_to(grip.target) > click_slop
}

fn fetch_end(point: Vector) {
  :end(loose) = hand.holding else return
  is_inside = edge < point.x < shaft.width - edge and edge < point.y < shaft.height - edge
  if @errand == :not_begun {
    @errand = if is_inside { :done } else { :on_the_way }
  }

  if point.distance_to(loose.thread.tip) < reach { @errand = :done }
}

pub fn release(pointer: Int, point: Vector) {
  if @pressed_by != pointer { return }
  @pressed_by = none
  match @tool {
    :hand => if hand.has_loose_end { tie_off(point) } else { hand.let_go() }
    :rope | :spring => tie_off(point)
    else => place(point)
  }
}

pub fn choose_by_key(chosen: Tool) {
  choose(chosen)
  if chosen == :hand { return }
  Window.focus("shaft")
  if @visited is none { steer(Vector {}) }
}

// The focus goes to the shaft for the arrow keys, and that brings it into view on a phone.
pub fn untie(id: RopeId, end: RopeEnd, by_key: Bool) {
  choose(:hand)
  hand.untie(id, end)
  if hand.holding is :end(loose) { aim(loose.thread.tip) }
  @is_cursor_keyed = by_key
  @errand = :not_begun
  Window.focus("shaft")
}

pub fn steer(by: Vector) {
  point = (@cursor else Vector(shaft.width / 2.0, shaft.height / 2.0)) + by
  move(keyboard, Vector(point.x.clamp(0.0, shaft.width), point.y.clamp(0.0, shaft.height)))
}

// With the hand, one press of Enter takes hold and the next lets go. Otherwise it's a click.
pub fn enter() {
  point = copy @cursor else return
  if @followed == keyboard { return release(keyboard, point) }
  press(keyboard, point)
  if not hand.is_pressing { release(keyboard, point) }
}

// The keyboard's pointer is on the spring that's selected.
pub fn is_on_spring() -> Bool {
  (some(:spring(id)), some(point)) = (bench.selection, @cursor) else return false
  @is_cursor_keyed and picking.lines_at(bench.rig, point).has(:spring(id))
}

// The focus has come to a part.
pub fn visit(id: PartId) {
  if @followed is not none { return }
  move(keyboard, copy bench.rig.parts[id].position)
  @visited = id
  if @tool == :hand and not hand.has_loose_end { bench.select(:part(id)) }
}

// A part is on its way from the tray, and is over this point if it has reached the shaft.
pub fn carry(point: Vector?) { aim(point) }

pub fn place(point: Vector) {
  (kind, mount) = supply(@tool) else return
  edits.add_part(kind, point, mount) catch refusal { return explain(refusal) }
  @tool = :hand
}

pub fn change_kind(id: PartId, kind: Kind) {
  edits.change_kind(id, kind) catch refusal { explain(refusal) }
}

fn explain(refusal: Refusal) { toasts.show(refusal.message, kind: :warning) }

pub fn interrupt(pointer: Int) {
  if @pressed_by == pointer { cancel() }
}

pub fn leave() {
  if @followed is none { aim(none) }
}

pub fn cancel() {
  @pressed_by = none
  hand.end_hold()
}

fn is_another(pointer: Int) -> Bool { @followed is some(first) and first != pointer }

fn grab(pointer: Int, point: Vector) {
  lines = picking.lines_at(bench.rig, point)
  next = picking.next_of(lines, bench.selection)
  if press_that_waits(pointer, point, lines, next) is some(held) { return hand.press_rope(held) }

  thing = if next is none { picking.thing_at(bench.rig, point) } else { next }
  bench.select(thing)
  if picking.rope_of(lines, thing) is some(rope) {
    hand.press_rope(RopePress { rope, at: point })
  } else if thing is some(:part(id)) {
    @offset = bench.rig.parts[id].position - point
    hand.grab(id)
  }
}

// A press on what's selected may be the start of a drag, so the `next` line waits for a click.
fn press_that_waits(pointer: Int, at: Vector, lines: [Thing], next: Thing?) -> RopePress? {
  if bench.selection is some(:rope(rope))
      and picking.knot_at(bench.rig, bench.rig.rope(rope), at) is some(knot) {
    return RopePress { rope, at, knot, click_selects: next }
  }

  // Except on a knot, Enter goes on at once, since it isn't let go by itself.
  if next is none or pointer == keyboard { return none }
  RopePress { rope: try picking.rope_of(lines, bench.selection), at, click_selects: next }
}

fn tie_on(point: Vector) {
  id = picking.part_at(bench.rig, point)
    else return toasts.show("Start from a part, such as a car, a sandbag or a ring.")

  bench.select(none)
  if @tool == :spring { return hand.start_spring(id) }
  hand.start_rope(id) catch refusal { explain(refusal) }
}

// Letting go anywhere else leaves the end in the hand, so it can be led by a drag or by clicks.
fn tie_off(point: Vector) {
  id = picking.part_at(bench.rig, point) else return
  if not hand.has_loose_end and (hand.tied_end is none or hand.tied_end == id) { return }
  edits.tie_off(id) catch refusal { return explain(refusal) }
  @tool = :hand
}

// A button that's released in another window is never reported.
task cancel_on_blur {
  loop {
    await Window.wait_for(["blur"])
    if @pressed_by is not none { cancel() }
    levers.stop_all()
  }
}
