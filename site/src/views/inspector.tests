import test_tabs { css, wait }
import ../helpers { click_at, open_scene, position }
import ../rules/vector { Vector }

with test_tabs

test "a pinned sandbag can be made heavier, and lifts the car once it's unpinned" {
  tab = open_scene("Counterweight")
  click_at(tab, position(tab, "Sandbag 1"))
  tab.click("Pinned to the wall")
  tab.type("Weight", "1200")
  wait(1s)
  expect tab.texts(css(".inspector p")) == ["34 ft 0 in off the ground"]
  expect tab.texts(css(".amount")) == ["1,200 lb"]

  // In Atwood's machine, the tension is 2 * 800 * 1200 / 2000.
  tab.click("Pinned to the wall")
  wait(2s)
  expect tab.texts(css(".state"))[0] == "Pulling 960 lb"
}

test "an operator can be sent to another floor" {
  tab = open_scene("Counterweight")
  click_at(tab, position(tab, "Car 1"))
  expect tab.attribute("Floor 3", "aria-pressed") == "true"
  tab.click("Floor G")
  wait(200ms)
  expect tab.texts(css(".remark")) == ["Ding! Ground floor."]
}

test "a spring's pull is its stretch times its stiffness" {
  tab = open_scene("Three cars")
  tab.click("Pause")
  tab.click("Reset")
  click_at(tab, Vector(7.0, 23.2))
  expect tab.texts(css(".inspector p")) == ["Stretched 12.0 in, pulling 200 lb"]
  tab.type("Stiffness", "650")
  expect tab.texts(css(".inspector p")) == ["Stretched 12.0 in, pulling 650 lb"]
}

test "cutting a rope drops its load, and removing a car takes its rope too" {
  tab = open_scene("Counterweight")
  tab.click(css(".summary", showing: "Rope 1"))
  tab.click("Cut Rope 1")
  wait(3s)
  expect position(tab, "Sandbag 1").y.is_near(1.6, 0.01)
  click_at(tab, position(tab, "Car 1"))
  tab.click("Remove Car 1")
  expect tab.is_visible("There are no ropes yet.") and tab.count(css(".inspector, .winch")) == 0
}
