// Choosing among springs and ropes that lie along one another.
import test_tabs { BrowserTab, css, wait }
import ./helpers { add, click_at, open_paused, part, press_all, tie }
import ./rules/vector { Vector }

with test_tabs

// The names on the cards of whatever is selected.
fn selected(tab: BrowserTab) -> Text {
  tab.texts(css(".inspector h2, .chosen strong")).join(" and ")
}

// Two springs and a rope join a ring at (20, 40) to a sandbag at (20, 25).
fn open_bundle() -> BrowserTab {
  tab = open_paused()
  add(tab, "Ring", 20.0, 40.0)
  add(tab, "Sandbag", 20.0, 25.0)
  for _ in 0..2 {
    add(tab, "Spring", 20.0, 40.0)
    click_at(tab, Vector(20.0, 25.0))
  }

  tie(tab, [(20.0, 40.0), (20.0, 25.0)])
  click_at(tab, Vector(5.0, 5.0))
  tab
}

test "clicks on two springs and a rope select each in turn" {
  set_time_limit(2m)
  tab = open_bundle()
  for name in ["Rope 1", "Spring 1", "Spring 2", "Rope 1"] {
    click_at(tab, Vector(20.0, 33.0))
    expect selected(tab) == name
  }
}

test "the keyboard alone sets the second spring's stiffness, and leaves the first's" {
  set_time_limit(2m)
  tab = open_bundle()
  tab.focus(part("Ring 1"))
  press_all(tab, "shift+down shift+down down enter enter enter enter enter")
  expect selected(tab) == "Spring 2"
  tab.press("tab")
  expect tab.is_focused("Stiffness")
  press_all(tab, "right ".repeat(6) + "escape")
  expect selected(tab) == "Spring 2" and tab.texts(css(".amount")) == ["600 lb/ft"]

  tab.focus(part("Ring 1"))
  press_all(tab, "shift+down shift+down down enter enter enter")
  expect selected(tab) == "Spring 1" and tab.texts(css(".amount")) == ["300 lb/ft"]
}
