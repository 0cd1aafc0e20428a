import test_tabs { BrowserTab, css, wait }
import ./helpers { add, click_at, drag, open_paused, open_scene, part, point_at, position }
import ./rules/vector { Vector }

with test_tabs

test "a whole drag is one step to undo, and so is a slider, but a click is none" {
  tab = open_scene("Counterweight")
  click_at(tab, position(tab, "Sandbag 1"))
  expect tab.is_disabled("Undo")
  tab.type("Weight", "500")
  tab.type("Weight", "600")
  drag(tab, "Winch 1", Vector(36.0, 10.0))
  wait(200ms)
  point_at(tab, Vector(36.0, 20.0))
  tab.pointer_up()
  wait(1s)

  tab.click("Undo")
  expect position(tab, "Winch 1").y.is_near(2.0, 0.01) and tab.is_visible("600")
  tab.click("Undo")
  expect tab.is_visible("400") and tab.is_disabled("Undo")
  tab.click("Redo")
  expect tab.is_visible("600")
}

test "undoing a part drops the rope that was being led from it" {
  tab = open_scene("Your own")
  add(tab, "Ring", 20.0, 20.0)
  add(tab, "Rope", 20.0, 20.0)
  expect tab.count(css("#shaft .rope")) == 1
  tab.click("Undo")
  point_at(tab, Vector(10.0, 10.0))
  wait(200ms)
  expect tab.count(css("#shaft .rope, .part")) == 0
}

test "Reset can be undone, but a step from another scene can't" {
  tab = open_scene("Three cars")
  tab.click("Cut Rope 1")
  tab.click("Reset")
  expect not tab.is_visible("There are no ropes yet.")
  tab.click("Undo")
  expect tab.is_visible("There are no ropes yet.")
  tab.click("The piano")
  expect tab.is_disabled("Undo") and tab.is_disabled("Redo")
}

test "a Reset can be undone and redone after a look at another scene, but not after a reload" {
  tab = open_scene("Your own")
  tab.press_in("Ring", "enter")
  tab.press("enter")
  tab.click("Reset")
  for (button, rings) in [("Undo", 1), ("Redo", 0)] {
    tab.click("The piano")
    expect tab.is_disabled("Undo") and tab.is_disabled("Redo")
    tab.click("Your own")
    tab.click(button)
    expect tab.count(part("Ring 1")) == rings
  }

  tab.reload()
  tab.click("Your own")
  expect tab.is_disabled("Undo")
}

// Presses Undo or Redo until it's disabled, and returns how many times it worked.
fn use_up(tab: BrowserTab, button: Str) -> Int {
  var presses = 0
  while not tab.is_disabled(button) {
    tab.click(button)
    presses += 1
  }

  presses
}

test "Undo keeps the last 100 steps, and Redo brings them all back" {
  set_time_limit(5m)
  tab = open_paused()
  add(tab, "Ring", 20.0, 30.0)
  for _ in 0..100 { tab.click("Pinned to the wall") }
  expect use_up(tab, "Undo") == 100
  tab.focus(part("Ring 1"))
  expect position(tab, "Ring 1") == Vector(20.0, 30.0) and tab.is_checked("Pinned to the wall")
  expect use_up(tab, "Redo") == 100
}

fn click_with_slip(tab: BrowserTab, name: Str) {
  drag(tab, name, position(tab, name) + Vector(0.1, 0.0))
  tab.pointer_up()
  wait(1s)
}

test "a click that slips leaves Redo alone on a pinned part, but is a drag on a loose one" {
  set_time_limit(2m)
  tab = open_paused()
  add(tab, "Sandbag", 10.0, 30.0)
  for x in [20.0, 30.0] { add(tab, "Ring", x, 30.0) }
  tab.click("Undo")
  click_with_slip(tab, "Ring 1")
  expect position(tab, "Ring 1") == Vector(20.0, 30.0) and not tab.is_disabled("Redo")
  click_with_slip(tab, "Sandbag 1")
  expect position(tab, "Sandbag 1").distance_to(Vector(10.1, 30.0)) < 0.02
  expect tab.is_disabled("Redo")
}
