import test_tabs { BrowserTab, css, open_tab, wait }
import ./helpers {
  add, click_at, hold_down, itinerary, open_scene, open_tight_rope, part, point_at, position,
  press_all, readout, rope_points, tie,
}
import ./rules/vector { Vector }

with test_tabs

test "an end is led on round a wheel, the other is led back off one, and each is a step" {
  set_time_limit(2m)
  tab = open_scene("Your own")
  for (x, y) in [(10.0, 30.0), (30.0, 30.0), (38.0, 30.0), (26.0, 36.0)] { add(tab, "Ring", x, y) }
  for (x, y) in [(20.0, 35.0), (32.0, 20.0)] { add(tab, "Fixed pulley", x, y) }
  tie(tab, [(10.0, 30.0), (20.0, 39.0), (30.0, 30.0)])
  expect readout(tab) == ["Just tight", "23 ft 8 in long"]

  tab.click("Untie from Ring 2")
  point_at(tab, Vector(28.0, 16.0))
  point_at(tab, Vector(36.0, 16.0))
  expect itinerary(tab).last() == "To your hand" and tab.texts(css(".state")) == ["Untied"]
  expect (rope_points(tab, 1).last() else Vector {}).distance_to(Vector(36.0, 16.0)) < 0.1
  click_at(tab, Vector(38.0, 30.0))
  expect itinerary(tab)
    == ["From Ring 1", "Over Pulley A clockwise", "Under Pulley B counterclockwise", "To Ring 3"]
  expect readout(tab) == ["Just tight", "46 ft 6 in long"]
  expect tab.is_visible("Rope 1: 22 ft 10 in spliced in")

  tab.click("Untie from Ring 1")
  expect itinerary(tab)[..2] == ["From your hand", "Over Pulley A clockwise"]
  point_at(tab, Vector(20.0, 39.0))
  click_at(tab, Vector(26.0, 36.0))
  expect itinerary(tab) == ["From Ring 4", "Under Pulley B counterclockwise", "To Ring 3"]
  expect readout(tab) == ["Just tight", "31 ft 8 in long"]
  expect tab.is_visible("Rope 1: 14 ft 10 in cut off")

  press_all(tab, "ctrl+z ctrl+z")
  expect itinerary(tab) == ["From Ring 1", "Over Pulley A clockwise", "To Ring 2"]
  expect readout(tab) == ["Just tight", "23 ft 8 in long"]
}

test "a refusal leaves the end in the hand, and a winch's rope keeps what's on its drum" {
  set_time_limit(3m)
  tab = helpers.open_sagging_rope()
  add(tab, "Ring", 16.0, 30.0)
  add(tab, "Winch", 22.0, 40.0)
  tab.click("Untie from Ring 1")
  click_at(tab, Vector(22.0, 40.0))
  expect tab.is_visible("A rope can have a winch at only one end.")
  expect itinerary(tab) == ["From your hand", "To Winch 1"]
  tab.press("escape")
  expect itinerary(tab) == ["From Ring 1", "To Winch 1"]
  expect tab.texts(css(".state")) == ["Slack by 6 ft 0 in"]
  tab.click("Undo")
  expect tab.count(part("Winch 2")) == 0

  tab.click("Untie from Ring 1")
  click_at(tab, Vector(16.0, 30.0))
  expect tab.texts(css(".ledger")) == ["6.0 yd out + 18.0 yd on the drum = 24.0 yd"]
  expect tab.is_visible("Rope 1: 12 ft 0 in cut off")
  hold_down(tab, "Haul")
  wait(1s)
  expect tab.is_visible("Stalled")
  tab.pointer_up()
  hold_down(tab, "Pay out")
  wait(11s)
  expect tab.is_visible("No more rope")
  expect tab.texts(css(".ledger")) == ["24.0 yd out + 0.0 yd on the drum = 24.0 yd"]
}

test "time stands still while an end is loose, and a reload finds the rope tied and running" {
  set_time_limit(2m)
  tab = open_tight_rope()
  add(tab, "Sandbag", 35.0, 42.0)
  wait(500ms)
  tab.click("Untie from Ring 2")
  stopped_at = position(tab, "Sandbag 1")
  point_at(tab, Vector(30.0, 10.0))
  wait(1s)
  expect position(tab, "Sandbag 1") == stopped_at and tab.is_visible("Pause")

  // From rest it would fall only 4 feet.
  tab.press("escape")
  wait(500ms)
  expect (stopped_at.y - position(tab, "Sandbag 1").y).is_near(10.6, 0.3)

  tab.click("Untie from Ring 2")
  point_at(tab, Vector(30.0, 10.0))
  tab.reload()
  tab.click("Your own")
  expect tab.is_visible("Pause") and itinerary(tab) == ["From Ring 1", "To Ring 2"]
  expect readout(tab) == ["Just tight", "10 ft 0 in long"]
}

fn rope_as_shown(tab: BrowserTab) -> (List<Vector>, List<Text>) {
  (rope_points(tab, 1), tab.texts(css(".state, .ledger, .itinerary li, .meter, .remark")))
}

test "however an end is given up, the rig goes on as it would have" {
  set_time_limit(5m)
  tabs = [open_tab("/", browser: "untied"), open_tab("/", browser: "left alone")]
  for tab in tabs {
    tab.set_frame_rate(20)
    tab.press_in("Pay out", "enter")
  }

  wait(400ms)
  for tab in tabs { tab.click("Pause") }
  tab = tabs[0]
  saved = tab.stored(:local, "rigs")
  tab.press_in("Untie from Ring 1", "enter")
  press_all(tab, "shift+down shift+right shift+right")
  expect itinerary(tab)[0] == "From your hand"
  tab.press_in("Haul", "enter")
  match each("escape", "r", "scene", "back") {
    "scene" => for title in ["The piano", "Three cars"] { tab.click(title) }
    "back" => tab.press_in(part("Ring 1"), "enter")
    key => tab.press(key)
  }

  expect rope_as_shown(tab) == rope_as_shown(tabs[1]) and tab.stored(:local, "rigs") == saved
  for twin in tabs { twin.click("Play") }
  wait(500ms)
  expect rope_as_shown(tab) == rope_as_shown(tabs[1])
  tab.click("Undo")
  expect tab.is_disabled("Undo")
}

test "the keyboard alone moves an end, which is saved, and ends a change of that rope's length" {
  tab = open_scene("Sandbag drop")
  tab.press_in("+1 ft", "enter")
  tab.press_in("Untie from Sandbag 1", "enter")
  expect tab.is_focused("The shaft") and tab.is_disabled("+1 ft")
  tab.press_in(part("Ring 1"), "enter")
  expect tab.is_visible("Tie the other end to a different part.")
  tab.press_in(part("Plank 1"), "enter")
  tied = tab.texts(css(".ledger, .itinerary li"))
  expect tied.last() == "To Plank 1"
  wait(500ms)
  expect tab.texts(css(".ledger, .itinerary li")) == tied
  tab.reload()
  tab.click("Sandbag drop")
  expect tab.texts(css(".ledger, .itinerary li")) == tied
}

test "Undo and Cut take a loose end out of the hand, and time goes on" {
  tab = open_scene("Counterweight")
  tab.click("Reset")
  tab.press_in("Untie from Car 1", "enter")
  tab.click(each("Undo", "Cut Rope 2", "Reset"))
  expect not tab.is_visible("Untied")
  tab.click(css(".summary", showing: "Rope 1"))
  tab.click("Cut Rope 1")
  wait(500ms)
  expect position(tab, "Sandbag 1").y < 33.0
}

fn knot(tab: BrowserTab, end: Str) -> Vector { helpers.place_of(tab, css(".end-knot.{end}")) }

test "a selected rope's knot is dragged to another part, by the mouse or by a finger" {
  tab = open_tight_rope()
  add(tab, "Ring", 15.0, 32.0)
  expect tab.count(css(".end-knot")) == 0
  click_at(tab, Vector(20.0, 20.0))
  from = knot(tab, "finish")
  expect from.distance_to(Vector(24.0, 20.0)) < 0.15
  if each(true, false) {
    point_at(tab, from)
    tab.pointer_down()
    point_at(tab, Vector(15.0, 32.0))
    tab.pointer_up()
  } else {
    tab.finger_down(css("#shaft"), from.x * 10.0, 250.0)
    tab.finger_move(css("#shaft"), 300.0, 100.0)
    tab.finger_up()
    expect itinerary(tab) == ["From Ring 1", "To your hand"]
    tab.finger_down(css("#shaft"), 150.0, 130.0)
    tab.finger_up()
  }

  expect itinerary(tab) == ["From Ring 1", "To Ring 3"]
  expect tab.is_visible("Rope 1: 2 ft 0 in spliced in")
}

test "a click on a knot unties nothing, and the ring beside it can still be dragged" {
  tab = open_tight_rope()
  point_at(tab, knot(tab, "start"))
  tab.pointer_down()
  point_at(tab, knot(tab, "start") + Vector(0.0, 0.3))
  expect itinerary(tab) == ["From Ring 1", "To Ring 2"]
  tab.pointer_up()
  helpers.drag(tab, "Ring 1", Vector(17.0, 20.0))
  wait(1s)
  expect readout(tab) == ["Slack by 2 ft 0 in", "10 ft 0 in long"]
}

test "the keyboard can drag a knot too, and Enter in midair leaves it in the hand" {
  tab = open_scene("Your own")
  for steps in ["", "shift+left", "shift+left"] {
    tab.press_in("Ring", "enter")
    press_all(tab, "{steps} enter")
  }

  press_all(tab, "r enter shift+right enter left enter shift+up enter")
  expect itinerary(tab) == ["From Ring 3", "To your hand"]
  press_all(tab, "shift+down right shift+right enter")
  expect itinerary(tab) == ["From Ring 3", "To Ring 1"]
}

test "an untied end waits for a mouse that comes in from the card, and catches nothing on its way" {
  tab = open_scene("Three cars")
  wheels = tab.texts(css(".pass"))
  tab.click("Untie from Ring 1")
  for x in [49.0, 40.0, 20.0] { point_at(tab, Vector(x, 20.0)) }
  expect tab.texts(css(".pass")) == wheels and tab.has_text(css(".hint"), "Go to the loose end")
  expect rope_points(tab, 1)[0].distance_to(position(tab, "Ring 1")) < 0.01

  if each(true, false) {
    point_at(tab, Vector(5.0, 43.0))
  } else {
    click_at(tab, Vector(3.0, 35.0))
  }

  point_at(tab, Vector(2.0, 38.0))
  expect rope_points(tab, 1)[0].distance_to(Vector(2.0, 38.0)) < 0.1
  expect tab.texts(css(".pass")) == wheels and not tab.has_text(css(".hint"), "Go to the loose end")
}
