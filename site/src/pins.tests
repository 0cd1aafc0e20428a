// A pinned part moves only when it's dragged.
import test_tabs { BrowserTab, css, wait }
import ./helpers { add, drag, open_paused, part, point_at, position, tie }
import ./rules/vector { Vector }

with test_tabs

test "a click on a plank under four pianos opens its card, and changes nothing" {
  set_time_limit(3m)
  tab = open_paused()
  add(tab, "Plank", 22.0, 15.0)
  for y in [18.4, 24.5, 30.6, 36.7] { add(tab, "Piano", 22.0, y) }
  tab.click("Play")
  wait(2s)
  point_at(tab, Vector(22.0, 15.0))
  tab.pointer_down()
  wait(2s)
  point_at(tab, Vector(22.1, 15.0))
  tab.pointer_up()
  expect tab.texts(css(".inspector h2")) == ["Plank 1"]
  wait(10s)
  expect position(tab, "Plank 1") == Vector(22.0, 15.0)
  expect position(tab, "Piano 4").y.is_near(36.35, 0.05)

  tab.click("Undo")
  expect tab.count(part("Piano 4")) == 0
}

test "a loaded pulley stays put while it's held with Enter" {
  set_time_limit(3m)
  tab = open_paused()
  add(tab, "Fixed pulley", 22.0, 40.0)
  for x in [20.0, 24.0] {
    add(tab, "Sandbag", x, 20.0)
    tab.type("Weight", "1500")
  }

  tie(tab, [(20.0, 20.0), (19.0, 43.0), (25.0, 43.0), (24.0, 20.0)])
  tab.click("Play")
  tab.press_in(part("Pulley A"), "enter")
  wait(10s)
  tab.press("escape")
  expect position(tab, "Pulley A") == Vector(22.0, 40.0)
  expect helpers.number_in(tab, css(".state")).is_near(1500.0, 2.0)
}

// Ring 1 is at (22, 42), and holds more than a hand can.
fn open_four_hanging_pianos() -> BrowserTab {
  tab = open_paused()
  add(tab, "Ring", 22.0, 42.0)
  for x in [11.5, 18.5, 25.5, 32.5] {
    add(tab, "Piano", x, 20.0)
    tie(tab, [(22.0, 42.0), (x, 20.0)])
  }

  tab.click("Play")
  wait(3s)
  tab
}

test "a ring that's too heavy to drag stops sinking when it's let go, and Undo puts it back" {
  set_time_limit(3m)
  tab = open_four_hanging_pianos()
  drag(tab, "Ring 1", Vector(25.0, 42.0))
  wait(333ms)
  tab.pointer_up()
  let_go_at = position(tab, "Ring 1")
  expect let_go_at.x > 22.5 and let_go_at.y < 42.0
  wait(10s)
  expect position(tab, "Ring 1").y >= let_go_at.y - 0.5

  tab.click("Undo")
  expect position(tab, "Ring 1") == Vector(22.0, 42.0) and tab.count(css(".state")) == 4
}
