import test_tabs { css, wait }
import ./helpers { add, click_at, open_scene, point_at, position }
import ./rules/vector { Vector }

with test_tabs

test "one click adds one part, and a load falls while a pulley doesn't" {
  tab = open_scene("Your own")
  add(tab, "Hanging pulley", 30.0, 30.0)
  add(tab, "Plank", 10.0, 10.0)
  add(tab, "Sandbag", 10.0, 20.0)
  click_at(tab, Vector(20.0, 20.0))
  wait(2s)
  expect tab.count(css(".part")) == 3
  expect position(tab, "Pulley 1").distance_to(Vector(30.0, 30.0)) < 0.1
  expect position(tab, "Sandbag 1").distance_to(Vector(10.0, 10.0 + 0.35 + 1.6)) < 0.1
}

test "a part can be dragged in from the tray, and isn't added if it's dropped outside" {
  tab = open_scene("Your own")
  for x in [70.0, 20.0] {
    tab.hover("Fixed pulley")
    tab.pointer_down()
    point_at(tab, Vector(x, 30.0))
    expect tab.count(css(".preview")) == (if x < 44.0 { 1 } else { 0 })
    tab.pointer_up()
  }

  expect tab.count(css(".part")) == 1 and tab.attribute("Hand", "aria-pressed") == "true"
  expect position(tab, "Pulley 1").distance_to(Vector(20.0, 30.0)) < 0.1
}

test "a sandbag that's dropped on one car's roof sends the others up" {
  tab = open_scene("Wheel on a rope")
  add(tab, "Sandbag", 7.0, 22.0)
  wait(4s)
  expect position(tab, "Car 1").y < 11.0 and position(tab, "Car 2").y > 13.0
}
