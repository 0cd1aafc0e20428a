import test_tabs { css, wait }
import ./helpers { open_scene, position, rope_points }
import ./rules/vector { Vector }

with test_tabs

test "the page opens with three cars bobbing, which Pause stops and Reset puts back" {
  tab = open_scene("Three cars")
  expect tab.count(css(".part")) == 14 and tab.count(css("#shaft .spring")) == 3
  wait(800ms)
  tab.click("Pause")
  low = position(tab, "Car 2")
  expect low.y < 12.0
  wait(500ms)
  expect position(tab, "Car 2") == low
  tab.click("Reset")
  expect position(tab, "Car 2").distance_to(Vector(19.0, 13.6)) < 0.01
}

test "a rope is drawn from its load, over the top of its wheels, to its other load" {
  tab = open_scene("Counterweight")
  wait(1s)
  points = rope_points(tab, 1)
  expect points[0].distance_to(position(tab, "Car 1") + Vector(0.0, 3.6)) < 0.01
  expect points[points.size - 1].distance_to(position(tab, "Sandbag 1") + Vector(0.0, 1.6)) < 0.01
  for name in ["Pulley A", "Pulley B"] {
    top = position(tab, name) + Vector(0.0, 1.25)
    expect points.any(point => point.distance_to(top) < 0.01)
  }
}

test "the page fits a phone, and a laptop without scrolling" {
  tab = open_scene("The piano")
  tab.focus(helpers.part("Piano 1"))
  expect tab.bounding_box(css(".app")).height <= 800.0
  tab.resize(360, 740)
  expect not tab.overflows_horizontally(css("html"))
}

test "random use never makes it panic" {
  set_time_limit(3m)
  open_scene("Three cars").run_random_steps(60)
}
