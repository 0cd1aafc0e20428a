import test_tabs { css, wait }
import ./helpers {
  add, click_at, itinerary, open_paused, open_scene, point_at, position, readout, rope_points, tie,
}
import ./rules/vector { Vector }

with test_tabs

test "one click adds one part, and a load falls while a pulley doesn't" {
  tab = open_scene("Your own")
  add(tab, "Hanging pulley", 30.0, 30.0)
  add(tab, "Plank", 10.0, 10.0)
  add(tab, "Sandbag", 10.0, 20.0)
  click_at(tab, Vector(20.0, 20.0))
  wait(2s)
  expect tab.count(css(".part")) == 3
  expect position(tab, "Pulley A").distance_to(Vector(30.0, 30.0)) < 0.1
  expect position(tab, "Sandbag 1").distance_to(Vector(10.0, 10.0 + 0.35 + 1.6)) < 0.1
}

test "a part can be dragged in from the tray, and isn't added if it's dropped outside" {
  tab = open_scene("Your own")
  for x in [70.0, 20.0] {
    tab.hover("Fixed pulley")
    tab.pointer_down()
    point_at(tab, Vector(x, 30.0))
    expect tab.count(css(".preview")) == (if x < 44.0 { 1 } else { 0 })
    tab.pointer_up()
  }

  expect tab.count(css(".part")) == 1 and tab.attribute("Hand", "aria-pressed") == "true"
  expect position(tab, "Pulley A").distance_to(Vector(20.0, 30.0)) < 0.1
}

test "a sandbag that's dropped on one car's roof sends the others up" {
  tab = open_scene("Wheel on a rope")
  add(tab, "Sandbag", 7.0, 22.0)
  wait(4s)
  expect position(tab, "Car 1").y < 11.0 and position(tab, "Car 2").y > 13.0
}

test "the invitation to build your own works, by dragging or by clicking" {
  set_time_limit(120s)
  is_dragged = each(true, false)
  tab = open_paused()
  add(tab, "Fixed pulley", 20.0, 40.0)
  add(tab, "Car", 16.0, 14.0)
  add(tab, "Sandbag", 24.0, 20.0)
  tab.click("Rope")
  point_at(tab, Vector(16.0, 14.0))
  tab.pointer_down()
  for point in [Vector(16.0, 43.0), Vector(24.0, 43.0), Vector(24.0, 20.0)] {
    if not is_dragged { tab.pointer_up() }
    point_at(tab, point)
    if not is_dragged { tab.pointer_down() }
  }

  tab.pointer_up()
  expect tab.texts(css(".wrap-number")) == ["1"]
  tab.click("Play")
  wait(6s)
  expect position(tab, "Car 1").y.is_near(3.6, 0.05)
    and position(tab, "Sandbag 1").y.is_near(30.0, 0.3)
}

test "a rope has to start from a part, and Escape drops one that's half threaded" {
  tab = open_scene("Counterweight")
  add(tab, "Rope", 15.0, 20.0)
  expect tab.is_visible("Start from a part, such as a car, a sandbag or a ring.")
  click_at(tab, position(tab, "Car 1"))
  click_at(tab, position(tab, "Car 1"))
  click_at(tab, position(tab, "Winch 1"))
  expect tab.is_visible("That winch already has a rope.") and tab.count(css("#shaft .rope")) == 3
  tab.press("escape")
  expect tab.count(css("#shaft .rope")) == 2 and tab.attribute("Hand", "aria-pressed") == "true"
}

test "a rope that's being threaded stays tied to a load that falls" {
  tab = open_scene("Your own")
  add(tab, "Fixed pulley", 20.0, 25.0)
  add(tab, "Sandbag", 10.0, 35.0)
  add(tab, "Rope", 10.0, 35.0)
  point_at(tab, Vector(30.0, 30.0))
  expect tab.count(css(".wrap-number")) == 0
  wait(3s)
  expect tab.count(css(".wrap-number")) == 1 and rope_points(tab, 1)[0].y.is_near(3.2, 0.05)
}

test "a spring holds a load up by Hooke's law" {
  tab = open_paused()
  add(tab, "Ring", 20.0, 40.0)
  add(tab, "Piano", 20.0, 30.0)
  add(tab, "Spring", 20.0, 40.0)
  click_at(tab, Vector(20.0, 30.0))
  tab.click("Play")
  wait(15s)
  expect position(tab, "Piano 1").y.is_near(30.0 - 960.0 / 300.0, 0.2)
}

test "the first rig in README.md works just as it's shown" {
  set_time_limit(3m)
  tab = open_paused()
  add(tab, "Fixed pulley", 22.0, 40.0)
  add(tab, "Sandbag", 16.0, 1.6)
  add(tab, "Car", 26.0, 25.0)
  tie(tab, [(16.0, 1.6), (18.0, 42.0), (26.0, 42.0), (26.0, 25.0)])
  expect itinerary(tab) == ["From Sandbag 1", "Over Pulley A clockwise", "To Car 1"]
  expect readout(tab) == ["Just tight", "52 ft 9 in long"]

  tab.click("Play")
  wait(20s)
  expect position(tab, "Car 1").y.is_near(3.6, 0.01)
  expect position(tab, "Sandbag 1").distance_to(Vector(20.75, 22.4)) < 0.1
  expect readout(tab) == ["Pulling 200 lb", "52 ft 9 in long"]
}
