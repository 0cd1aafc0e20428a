import test_tabs { BrowserTab, css, wait }
import ./helpers { add, click_at, drag, open_scene, point_at, position }

with test_tabs

test "a whole drag is one step to undo, and so is a slider, but a click is none" {
  tab = open_scene("Counterweight")
  click_at(tab, position(tab, "Sandbag 1"))
  expect tab.is_disabled("Undo")
  tab.type("Weight", "500")
  tab.type("Weight", "600")
  drag(tab, "Winch 1", Vector(36.0, 10.0))
  wait(200ms)
  point_at(tab, Vector(36.0, 20.0))
  tab.pointer_up()
  wait(1s)

  tab.click("Undo")
  expect position(tab, "Winch 1").y.is_near(2.0, 0.01) and tab.is_visible("600")
  tab.click("Undo")
  expect tab.is_visible("400") and tab.is_disabled("Undo")
  tab.click("Redo")
  expect tab.is_visible("600")
}

test "undoing a part drops the rope that was being led from it" {
  tab = open_scene("Your own")
  add(tab, "Ring", 20.0, 20.0)
  add(tab, "Rope", 20.0, 20.0)
  expect tab.count(css("#shaft .rope")) == 1
  tab.click("Undo")
  point_at(tab, Vector(10.0, 10.0))
  wait(200ms)
  expect tab.count(css("#shaft .rope, .part")) == 0
}

test "Reset can be undone, but a step from another scene can't" {
  tab = open_scene("Three cars")
  tab.click("Cut Rope 1")
  tab.click("Reset")
  expect not tab.is_visible("There are no ropes yet.")
  tab.click("Undo")
  expect tab.is_visible("There are no ropes yet.")
  tab.click("The piano")
  expect tab.is_disabled("Undo") and tab.is_disabled("Redo")
}

fn open_falling_sandbag() -> BrowserTab {
  tab = open_scene("Your own")
  add(tab, "Sandbag", 20.0, 42.0)
  wait(1s)
  tab.click("Pause")
  tab
}

test "a falling sandbag keeps its speed if it's clicked while paused, but not if it's dragged" {
  (sideways, fall) = each((0.0, 16.0), (5.0, 4.0))
  tab = open_falling_sandbag()
  paused_at = position(tab, "Sandbag 1")
  if sideways == 0.0 {
    point_at(tab, paused_at)
    tab.pointer_down()
  } else {
    drag(tab, "Sandbag 1", paused_at + Vector(sideways, 0.0))
  }

  wait(100ms)
  tab.pointer_up()
  wait(1s)
  tab.click("Play")
  wait(500ms)
  expect (paused_at.y - position(tab, "Sandbag 1").y).is_near(fall, 0.3)
}
