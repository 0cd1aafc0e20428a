import test_tabs { css, wait }
import ./helpers { open_scene, place_of, points_of, position, rope_points }
import ./rules/vector { Vector }

with test_tabs

test "the page opens with three cars bobbing, which Pause stops and Reset puts back" {
  tab = open_scene("Three cars")
  expect tab.count(css(".part")) == 14 and tab.count(css("#shaft .spring")) == 3
  wait(800ms)
  tab.click("Pause")
  low = position(tab, "Car 2")
  expect low.y < 12.0
  wait(500ms)
  expect position(tab, "Car 2") == low
  tab.click("Reset")
  expect position(tab, "Car 2").distance_to(Vector(19.0, 13.6)) < 0.01
}

test "a rope is drawn from its load, over the top of its wheels, to its other load" {
  tab = open_scene("Counterweight")
  wait(1s)
  points = rope_points(tab, 1)
  expect points[0].distance_to(position(tab, "Car 1") + Vector(0.0, 3.6)) < 0.01
  expect points[points.size - 1].distance_to(position(tab, "Sandbag 1") + Vector(0.0, 1.6)) < 0.01
  for name in ["Pulley A", "Pulley B"] {
    top = position(tab, name) + Vector(0.0, 1.25)
    expect points.any(point => point.distance_to(top) < 0.01)
  }
}

test "a spring is drawn between its two parts" {
  tab = open_scene("Sandbag drop")
  points = points_of(tab, css("#shaft .spring"))
  expect points[0].distance_to(position(tab, "Ring 1")) < 0.01
  expect points[points.size - 1].distance_to(Vector(8.0, 7.2)) < 0.01
}

test "a chosen rope numbers its wheels on the sides that it passes, and each wheel has its letter" {
  tab = open_scene("Three cars")
  tab.click(css(".summary"))
  wheel = position(tab, "Pulley D")
  expect place_of(tab, css(".wrap-number", text: "4")).distance_to(wheel - Vector(0.0, 1.9)) < 0.01
  expect place_of(tab, css(".sheave", text: "D")) == wheel

  // Of its 80 yards, 60 are out.
  expect tab.texts(css(".ledger")) == ["60.0 yd out + 20.0 yd on the drum = 80.0 yd"]
  expect (tab.attribute(css(".gauge div"), "style") else "").contains("75%")
}

test "the page fits a phone, and a laptop without scrolling" {
  tab = open_scene("The piano")
  tab.focus(helpers.part("Piano 1"))
  expect tab.bounding_box(css(".app")).height <= 800.0
  tab.resize(360, 740)
  expect not tab.overflows_horizontally(css("html"))
}

test "random use never makes it panic" {
  set_time_limit(3m)
  open_scene("Three cars").run_random_steps(60)
}
