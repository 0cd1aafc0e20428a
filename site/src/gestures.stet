// Turns the pointer's presses and moves into changes to the rig.
import ./bench
import ./rules/picking
import ./rules/vector { Vector }

// Only one pointer is followed at a time, so a second finger can't snatch what the first is
// holding.
var pressed_by: Int? = none

// This leads from the pointer to the middle of the part that it holds.
var grip = Vector {}

pub var cursor: Vector? = none

pub fn press(pointer: Int, point: Vector) {
  if is_another(pointer) { return }
  @pressed_by = pointer
  @cursor = point
  grab(point)
}

pub fn move(pointer: Int, point: Vector) {
  if is_another(pointer) { return }
  @cursor = point
  if bench.holding is :part(hand) { bench.pull(hand.part, point + @grip) }
}

pub fn release(pointer: Int) {
  if @pressed_by != pointer { return }
  @pressed_by = none
  bench.let_go()
}

pub fn interrupt(pointer: Int) {
  if @pressed_by == pointer { cancel() }
}

pub fn leave() {
  if @pressed_by is none { @cursor = none }
}

pub fn cancel() {
  @pressed_by = none
  bench.empty_hand()
}

fn is_another(pointer: Int) -> Bool { @pressed_by is some(first) and first != pointer }

fn grab(point: Vector) {
  thing = picking.thing_at(bench.rig, point)
  bench.select(thing)
  some(:part(id)) = thing else return
  @grip = bench.rig.parts[id].position - point
  bench.pull(id, point + @grip)
}

// A button that's released in another window is never reported.
task cancel_on_blur {
  loop {
    await Window.wait_for(["blur"])
    if @pressed_by is not none { cancel() }
  }
}
