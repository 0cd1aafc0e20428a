import test_tabs { BrowserTab, css, wait }
import ./helpers {
  add, itinerary, number_in, open_paused, open_sagging_rope, open_scene, open_tight_rope, pay_out,
  place_of, point_at, position, press_all, readout, rope_points, tie,
}
import ./rules/vector { Vector }

with test_tabs

// Takes a rope at the first point, leads it through the others, and keeps hold of it.
fn pull(tab: BrowserTab, from: Vector, through: [(F64, F64)]) {
  point_at(tab, from)
  tab.pointer_down()
  for (x, y) in through { point_at(tab, Vector(x, y)) }
}

fn bottom_of_sag(tab: BrowserTab) -> Vector {
  rope_points(tab, 1).min_by(point => point.y) else panic("the rope isn't drawn")
}

fn hand(tab: BrowserTab) -> Vector { place_of(tab, css(".hook")) }

// Rope 1 runs from a ring at (10, 30), over a pulley, to a sandbag that hangs at (31.25, 10).
fn open_bag_over_wheel() -> BrowserTab {
  tab = open_paused()
  add(tab, "Ring", 10.0, 30.0)
  add(tab, "Fixed pulley", 30.0, 30.0)
  add(tab, "Sandbag", 31.25, 10.0)
  tie(tab, [(10.0, 30.0), (34.0, 35.0), (31.25, 10.0)])
  tab.click("Play")
  wait(500ms)
  tab
}

test "pulling a rope aside lifts its load, which settles back when it's let go" {
  set_time_limit(2m)
  tab = open_bag_over_wheel()
  hung_at = position(tab, "Sandbag 1")
  expect readout(tab) == ["Pulling 200 lb", "40 ft 5 in long"]
  pull(tab, Vector(20.0, 30.6), [(20.0, 22.0)])
  wait(6s)
  expect position(tab, "Sandbag 1").y.is_near(16.5, 0.1)
  expect number_in(tab, css(".state")).is_near(200.0, 1.0)
  expect number_in(tab, css(".effort")).is_near(265.0, 3.0)
  expect itinerary(tab)
    == ["From Ring 1", "Through your hand", "Over Pulley A clockwise", "To Sandbag 1"]
  expect rope_points(tab, 1).any(point => point.distance_to(Vector(20.0, 22.0)) < 0.05)

  tab.pointer_up()
  wait(4s)
  expect position(tab, "Sandbag 1").distance_to(hung_at) < 0.05
  expect readout(tab) == ["Pulling 200 lb", "40 ft 5 in long"] and tab.count(css(".effort")) == 0
}

test "slack comes first, and then the hand is held back, running or paused" {
  set_time_limit(3m)
  tab = open_sagging_rope()
  if each(true, false) { tab.click("Pause") }
  always(
    () => tab.texts(css(".ledger")) == ["10.0 yd out + 18.0 yd on the drum = 28.0 yd"],
    () => {
      bottom = bottom_of_sag(tab)
      pull(tab, bottom, [(22.0, 24.0)])
      expect hand(tab).distance_to(bottom) < 0.05
      wait(1s)
      expect tab.texts(css(".state, .effort")) == ["0 lb", "Slack by 3 ft 2 in"]
      expect helpers.drawn_length(tab, 1).is_near(30.0, 0.05)
      point_at(tab, Vector(22.0, 10.0))
      wait(500ms)
      expect 20.5 < hand(tab).y < 21.0 and tab.texts(css(".effort")) == ["3,000 lb"]
      tab.pointer_up()
      expect tab.texts(css(".state")) == ["Slack by 6 ft 0 in"]
    },
  )
}

test "a rope that's pulled round a wheel lists it twice, and draws back off it" {
  set_time_limit(3m)
  tab = open_scene("Your own")
  add(tab, "Ring", 10.0, 30.0)
  add(tab, "Winch", 34.0, 30.0)
  tie(tab, [(10.0, 30.0), (34.0, 30.0)])
  add(tab, "Fixed pulley", 22.0, 35.0)
  pay_out(tab, 8)
  slack = readout(tab)
  pull(tab, bottom_of_sag(tab), [(18.0, 39.0), (26.0, 39.0), (26.0, 33.0)])
  wait(2s)
  expect itinerary(tab) == [
    "From Ring 1",
    "Over Pulley A clockwise",
    "Through your hand",
    "Left of Pulley A counterclockwise",
    "To Winch 1",
  ]
  expect tab.texts(css(".wrap-number")) == ["1", "2"]
  tab.pointer_up()
  expect itinerary(tab) == ["From Ring 1", "To Winch 1"] and readout(tab) == slack
}

test "a click only selects a rope, even if it slips a little, and a whole pull is one step" {
  tab = open_scene("Counterweight")
  pull(tab, Vector(15.0, 44.8), [(15.0, 44.5)])
  wait(200ms)
  expect itinerary(tab)[0] == "From Car 1" and tab.count(css(".end-knot")) == 2
  expect tab.count(css(".hook")) == 0 and tab.is_disabled("Undo")

  for y in [40.0, 38.0] {
    point_at(tab, Vector(15.0, y))
    wait(300ms)
  }

  tab.pointer_up()
  expect position(tab, "Sandbag 1").y > 37.0
  tab.click("Undo")
  expect position(tab, "Sandbag 1").y.is_near(35.6, 0.1) and tab.is_disabled("Undo")
}

test "however a pull ends, no hand is left on the rope" {
  set_time_limit(3m)
  tab = open_scene("Counterweight")
  pull(tab, Vector(15.0, 44.8), [(15.0, 40.0)])
  wait(300ms)
  expect tab.is_visible("Through your hand")
  match each("escape", "ctrl+z ctrl+shift+z", "delete ctrl+z", "p reload", "scene") {
    "p reload" => {
      tab.press("p")
      tab.reload()
    }
    "scene" => tab.press_in("Your own", "enter")
    keys => press_all(tab, keys)
  }

  tab.press_in("Counterweight", "enter")
  point_at(tab, Vector(15.0, 30.0))
  wait(100ms)
  tab.press_in(css(".summary", showing: "Rope 1"), "enter")
  expect itinerary(tab).size == 4 and tab.count(css(".hook")) == 0
}

test "a paused pull moves nothing, and leaves the readings as they were" {
  tab = open_scene("Counterweight")
  wait(200ms)
  tab.click("Pause")
  (states, bag) = (tab.texts(css(".state")), position(tab, "Sandbag 1"))
  pull(tab, Vector(15.0, 44.8), [(15.0, 30.0)])
  wait(500ms)
  expect 42.5 < hand(tab).y < 44.0 and number_in(tab, css(".state")) > 4000.0
  tab.pointer_up()
  expect tab.texts(css(".state")) == states and position(tab, "Sandbag 1") == bag
}

test "a pull that's wholly paused is no step to undo, and leaves Redo alone" {
  set_time_limit(2m)
  tab = open_tight_rope()
  for button in ["Pause", "+1 ft", "Undo"] { tab.click(button) }
  pull(tab, Vector(20.0, 20.0), [(20.0, 15.0)])
  wait(200ms)
  expect tab.is_visible("Through your hand")
  tab.pointer_up()
  if each(false, true) { tab.click("Play") }
  tab.click("Redo")
  expect tab.texts(css(".ledger")) == ["11 ft 0 in long"]
  for _ in 0..2 { tab.click("Undo") }
  expect tab.is_visible("There are no ropes yet.")
}

test "a pull is one step if time runs during any of it, however often it's paused" {
  set_time_limit(3m)
  tab = open_scene("Counterweight")
  (starts_paused, toggles) = each((true, 1), (true, 4), (false, 1), (false, 2))
  for button in ["Cut Rope 2", "Undo"] { tab.click(button) }
  if starts_paused { tab.click("Pause") }

  // The second pull has to be a step of its own.
  for _ in 0..2 {
    pull(tab, Vector(15.0, 44.8), [(15.0, 38.0)])
    expect tab.is_disabled("Redo") == not starts_paused
    for _ in 0..toggles {
      wait(300ms)
      tab.press("p")
    }

    wait(300ms)
    tab.pointer_up()
    expect position(tab, "Sandbag 1").y > 36.0 and tab.is_disabled("Redo")
    if toggles % 2 == 1 { tab.press("p") }
    tab.click("Undo")
    expect position(tab, "Sandbag 1").y.is_near(35.6, 0.1) and tab.is_disabled("Undo")
  }
}

test "a finger pulls a rope while a key works its winch" {
  tab = open_scene("Counterweight")
  tab.finger_down(css("#shaft"), 362.5, 200.0)
  tab.finger_move(css("#shaft"), 340.0, 200.0)
  tab.press_in("Haul", "enter")
  wait(1500ms)
  expect hand(tab).distance_to(Vector(34.0, 25.0)) < 0.1
  expect tab.texts(css(".meter")) == ["1.0 yd hauled"]
  tab.cancel_touch()
  expect tab.count(css(".hook")) == 0
}

test "the keyboard pulls a rope, and paused shortening takes only the slack that the hand leaves" {
  set_time_limit(2m)
  tab = open_scene("Your own")
  for steps in ["", "shift+left shift+left"] {
    tab.press_in("Ring", "enter")
    press_all(tab, "{steps} enter")
  }

  press_all(tab, "r enter shift+right shift+right enter p shift+left enter")
  for _ in 0..5 { tab.press_in("+1 ft", "enter") }
  tab.focus("The shaft")
  press_all(tab, "shift+up up")
  wait(1s)
  expect readout(tab) == ["Slack by 12.0 in", "11 ft 0 in long"]
  for _ in 0..2 { tab.press_in("−1 ft", "enter") }
  expect tab.texts(css(".ledger")) == ["10 ft 0 in long"]
  tab.press_in("The shaft", "enter")
  expect tab.texts(css(".state")) == ["Slack by 4 ft 0 in"]
}
