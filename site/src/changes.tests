import test_tabs { BrowserTab, css, open_blank_tab, role, wait }
import ./helpers { add, click_at, itinerary, open_paused, part, position, press_all, readout, tie }
import ./rules/vector { Vector }

with test_tabs

fn change(tab: BrowserTab, name: Str, kind: Str) {
  tab.focus(part(name))
  tab.click("Change to")
  tab.click(role(:menuitem, kind))
}

fn is_at(tab: BrowserTab, name: Str, x: F64, y: F64) -> Bool {
  position(tab, name).distance_to(Vector(x, y)) < 0.05
}

// The selected part's name and weight.
fn card(tab: BrowserTab) -> List<Text> { tab.texts(css(".inspector h2, .amount")) }

// Sandbag 1 is at (20, 22), on a rope from Ring 1.
fn open_bag_on_ring() -> BrowserTab {
  tab = open_paused()
  add(tab, "Ring", 20.0, 40.0)
  add(tab, "Sandbag", 20.0, 22.0)
  tie(tab, [(20.0, 40.0), (20.0, 22.0)])
  tab
}

test "a hanging sandbag becomes a car on the same rope, as one step for Undo that's saved" {
  tab = open_bag_on_ring()
  change(tab, "Sandbag 1", "Car")
  expect is_at(tab, "Car 1", 20.0, 20.0) and card(tab) == ["Car 1", "400 lb"]
  expect tab.attribute("Floor 1", "aria-pressed") == "true"
  expect itinerary(tab) == ["From Ring 1", "To Car 1"]
  tab.click("Play")
  wait(2s)
  expect tab.texts(css(".state")) == ["Pulling 400 lb"]

  tab.click("Undo")
  tab.focus(part("Sandbag 1"))
  expect card(tab) == ["Sandbag 1", "200 lb"] and itinerary(tab) == ["From Ring 1", "To Sandbag 1"]
  tab.click("Redo")
  tab.reload()
  tab.click("Your own")
  expect itinerary(tab) == ["From Ring 1", "To Car 1"]
}

test "a sandbag that becomes a piano while it runs lifts the one at the rope's other end" {
  set_time_limit(2m)
  tab = open_paused()
  for x in [14.0, 30.0] { add(tab, "Fixed pulley", x, 40.0) }
  add(tab, "Sandbag", 12.75, 12.0)
  add(tab, "Sandbag", 31.25, 18.0)
  tie(tab, [(12.75, 12.0), (11.0, 43.0), (33.0, 43.0), (31.25, 18.0)])
  tab.click("Play")
  wait(1s)
  change(tab, "Sandbag 2", "Piano")
  expect itinerary(tab)
    == ["From Sandbag 1", "Over Pulley A clockwise", "Over Pulley B clockwise", "To Piano 1"]
  wait(8s)
  expect is_at(tab, "Piano 1", 31.25, 3.0) and is_at(tab, "Sandbag 1", 12.75, 25.6)
  expect tab.texts(css(".state")) == ["Pulling 200 lb"]
}

test "a sandbag on the ground becomes a car that stands there, under the next name" {
  tab = open_paused()
  add(tab, "Car", 10.0, 3.6)
  add(tab, "Sandbag", 20.0, 1.6)
  change(tab, "Sandbag 1", "Car")
  expect is_at(tab, "Car 2", 20.0, 3.6) and is_at(tab, "Car 1", 10.0, 3.6)
}

test "a sandbag on a plank becomes a car under it, where the nearest space is" {
  set_time_limit(2m)
  tab = open_paused()
  add(tab, "Plank", 20.0, 25.0)
  add(tab, "Sandbag", 20.0, 27.0)
  tab.click("Play")
  wait(3s)
  tab.click("Pause")
  change(tab, "Sandbag 1", "Car")
  expect is_at(tab, "Car 1", 20.0, 20.95)
}

test "a spring takes the new part's weight" {
  set_time_limit(2m)
  tab = open_paused()
  add(tab, "Ring", 20.0, 40.0)
  add(tab, "Sandbag", 20.0, 30.0)
  tab.click("Spring")
  for y in [40.0, 30.0] { click_at(tab, Vector(20.0, y)) }
  tab.click("Play")
  wait(15s)
  expect tab.texts(css(".inspector p")) == ["Stretched 8.0 in, pulling 200 lb"]
  change(tab, "Sandbag 1", "Car")
  wait(20s)
  click_at(tab, Vector(20.0, 35.0))
  expect tab.texts(css(".inspector h2, .inspector p"))
    == ["Spring 1", "Stretched 16.0 in, pulling 400 lb"]
}

test "a falling sandbag that's paused and changed falls on at its speed" {
  tab = open_paused()
  add(tab, "Sandbag", 20.0, 40.0)
  tab.click("Play")
  wait(500ms)
  tab.click("Pause")
  change(tab, "Sandbag 1", "Piano")
  height = position(tab, "Piano 1").y
  tab.click("Play")
  wait(500ms)

  // The second half second of a fall covers 10.4 feet, and the first 3.8.
  expect (height - position(tab, "Piano 1").y).is_near(10.4, 1.2)
}

test "a ring becomes a pinned winch, which takes a rope and works it" {
  set_time_limit(2m)
  tab = open_paused()
  for x in [10.0, 34.0] { add(tab, "Ring", x, 30.0) }
  change(tab, "Ring 1", "Winch")
  tab.click("Play")
  wait(1s)
  expect is_at(tab, "Winch 1", 10.0, 30.0) and tab.is_checked("Pinned to the wall")
  tie(tab, [(34.0, 30.0), (10.0, 30.0)])
  expect readout(tab) == ["Just tight", "8.0 yd out + 20.0 yd on the drum = 28.0 yd"]
  helpers.pay_out(tab, 2)
  tab.press_in("Haul", "enter")
  wait(1500ms)
  expect readout(tab) == ["Slack by 3 ft 0 in", "9.0 yd out + 19.0 yd on the drum = 28.0 yd"]
}

test "a change that has no room is refused, and is no step for Undo" {
  tab = open_paused()
  for x in [10.0, 20.0, 30.0] { add(tab, "Ring", x, 3.0) }
  for x in [10.0, 30.0] { tie(tab, [(20.0, 3.0), (x, 3.0)]) }
  saved = tab.stored(:local, "rigs")
  change(tab, "Ring 2", "Car")
  expect tab.is_visible("There's no room for that here.") and card(tab) == ["Ring 2", "20 lb"]
  expect tab.texts(css(".state")) == ["Just tight", "Just tight"]
  change(tab, "Ring 2", "Winch")
  expect tab.is_visible("A winch can have only one rope, and this part has more.")
  expect saved is not none and tab.stored(:local, "rigs") == saved
  tab.click("Undo")
  expect tab.texts(css(".summary strong")) == ["Rope 1"]
}

test "a part can be changed in a full shaft, unless it's a pulley or a plank" {
  set_time_limit(2m)
  tab = open_paused()
  add(tab, "Fixed pulley", 10.0, 20.0)
  add(tab, "Plank", 30.0, 20.0)
  add(tab, "Ring", 20.0, 20.0)
  for i in 3..40 { add(tab, "Ring", F64(i), 35.0 + F64(i % 2) * 2.0) }
  expect tab.count(css(".part")) == 40
  change(tab, "Ring 1", "Sandbag")
  expect is_at(tab, "Sandbag 1", 20.0, 18.4) and tab.is_visible("Change to")
  for name in ["Pulley A", "Plank 1"] {
    tab.focus(part(name))
    expect card(tab)[0] == name and not tab.is_visible("Change to")
  }
}

test "a rope keeps its whole length as its ring becomes a winch, hauls, and is a ring again" {
  set_time_limit(2m)
  tab = open_bag_on_ring()
  expect readout(tab) == ["Just tight", "16 ft 5 in long"]
  change(tab, "Ring 1", "Winch")
  expect itinerary(tab) == ["From Sandbag 1", "To Winch 1"]
  expect readout(tab) == ["Just tight", "5.5 yd out + 0.0 yd on the drum = 5.5 yd"]
  expect tab.texts(css(".meter, .trouble")) == ["0.0 yd hauled", "No more rope"]

  tab.press_in("Haul", "enter")
  wait(2s)
  tab.click("Pause")
  tab.reload()
  tab.click("Your own")
  expect is_at(tab, "Sandbag 1", 20.0, 25.0) and tab.texts(css(".meter")) == ["1.0 yd hauled"]

  change(tab, "Winch 1", "Ring")
  expect tab.is_visible("Rope 1: 1.0 yd came off the drum as slack")
  expect readout(tab) == ["Slack by 3 ft 0 in", "16 ft 5 in long"] and not tab.is_visible("Haul")
}

test "a change of length that's under way goes on, unless its rope gets a winch" {
  set_time_limit(2m)
  (kind, ledger) =
    each(("Sandbag", "22 ft 5 in long"), ("Winch", "5.5 yd out + 0.0 yd on the drum = 5.5 yd"))
  tab = open_bag_on_ring()
  tab.click("Play")
  for _ in 0..6 { tab.click("+1 ft") }
  change(tab, "Ring 1", kind)
  wait(4s)
  expect tab.texts(css(".ledger")) == [ledger]
}

test "the keyboard alone can change a part, and its hand doesn't move the new one" {
  tab = open_bag_on_ring()
  tab.press_in(part("Sandbag 1"), "enter")
  for _ in 0..30 {
    if not tab.is_focused("Change to") { tab.press("tab") }
  }

  tab.press("enter")
  expect tab.texts(role(:menuitem)) == ["Car", "Piano", "Ring", "Winch"]

  // P would press Play, if the menu didn't take it.
  press_all(tab, each("down enter", "p enter"))
  wait(1s)
  expect is_at(tab, "Piano 1", 20.0, 20.6) and card(tab) == ["Piano 1", "960 lb"]
  expect tab.is_focused("Change to") and tab.is_visible("Play") and tab.count(css(".effort")) == 0
}

test "a finger can change a part on a phone" {
  tab = open_blank_tab()
  tab.add_touch_screen()
  tab.resize(360, 740)
  tab.visit("/")
  tab.tap("Counterweight")
  tab.finger_down(css("#shaft"), 90.0, 94.0)
  tab.finger_up()
  tab.tap("Change to")
  tab.tap(role(:menuitem, "Piano"))
  expect card(tab) == ["Piano 1", "960 lb"] and not tab.overflows_horizontally(css("html"))
}
