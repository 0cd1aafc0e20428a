import random
import test_tabs { css, wait }
import ./helpers { add, click_at, drag, drawn_length, open_paused, open_scene, point_at, position }

with test_tabs

test "lifting one car lowers the others, and the rope stays the same length" {
  tab = open_scene("Three cars")
  length = drawn_length(tab, 1)
  drag(tab, "Car 2", Vector(19.0, 21.6))
  wait(15s)
  expect position(tab, "Car 1").y.is_near(12.6, 0.2) and position(tab, "Car 3").y.is_near(21.6, 0.2)
  expect drawn_length(tab, 1).is_near(length, 0.1)
  expect tab.texts(css(".remark"))
    == ["Ding! First floor.", "Ding! Second floor.", "Ding! Second floor."]
}

test "the hand shows the weight that it carries, and the slack rope keeps its length" {
  tab = open_scene("Counterweight")
  length = drawn_length(tab, 1)
  drag(tab, "Sandbag 1", Vector(9.0, 39.0))
  wait(2s)
  expect tab.texts(css(".effort")) == ["400 lb"]
  expect drawn_length(tab, 1).is_near(length, 0.05)

  tab.pointer_up()
  point_at(tab, Vector(30.0, 20.0))
  wait(4s)
  expect tab.count(css(".effort")) == 0
  expect position(tab, "Sandbag 1").distance_to(Vector(9.0, 35.6)) < 0.1
}

test "the hand has 3,000 lb across and 3,000 up, so it has more on a slant" {
  set_time_limit(2m)
  tab = open_paused()
  for at in [10.0, 20.0] { add(tab, "Ring", at, at) }
  helpers.tie(tab, [(10.0, 10.0), (20.0, 20.0)])
  tab.click("Play")
  drag(tab, "Ring 2", Vector(35.0, 35.0))
  wait(3s)
  expect tab.texts(css(".effort")) == ["4,243 lb"]
  expect tab.texts(css(".ledger")) == ["14 ft 2 in long"]
}

test "a fixed pulley that's dragged quickly still gets to where it was dropped" {
  tab = open_scene("The piano")
  drag(tab, "Pulley G", Vector(30.0, 30.0))
  tab.pointer_up()
  wait(2s)
  expect position(tab, "Pulley G").distance_to(Vector(30.0, 30.0)) < 0.1
}

test "a wheel that's dragged into a rope while paused is caught, and the rope only stretches" {
  tab = open_paused()
  add(tab, "Ring", 5.0, 20.0)
  add(tab, "Ring", 35.0, 20.0)
  add(tab, "Fixed pulley", 20.0, 30.0)
  add(tab, "Rope", 5.0, 20.0)
  click_at(tab, Vector(35.0, 20.0))
  drag(tab, "Pulley A", Vector(20.0, 2.0))
  wait(2s)
  expect tab.texts(css(".pass")) == ["Under Pulley A counterclockwise"]

  // The hand's 3,000 pounds sag it by 3 feet, where it pulls about 7,900.
  expect drawn_length(tab, 1).is_near(30.0 + 7900.0 / 15_000.0, 0.05)
}

test "a second finger is ignored, and an interrupted touch lets go" {
  tab = open_scene("Counterweight")
  tab.finger_down(css("#shaft"), 90.0, 94.0)
  tab.finger_move(css("#shaft"), 90.0, 64.0)
  tab.finger_down(css("#shaft"), 220.0, 410.0, finger: 2)
  tab.finger_move(css("#shaft"), 300.0, 410.0, finger: 2)
  tab.finger_up(finger: 2)
  wait(1s)
  expect position(tab, "Sandbag 1").y.is_near(38.6, 0.2)
    and position(tab, "Car 1").x.is_near(22.0, 0.1)
  expect tab.count(css(".effort")) == 1
  tab.cancel_touch()
  expect tab.count(css(".effort")) == 0
}

test "changing the scene in the middle of a drag drops it" {
  tab = open_scene("Counterweight")
  drag(tab, "Car 1", Vector(22.0, 20.0))
  tab.press_in("Counterweight", "right")
  point_at(tab, Vector(10.0, 10.0))
  wait(200ms)
  tab.pointer_up()
  expect tab.count(css(".part")) == 0 and tab.count(css(".halo")) == 0
}

test "a ring that's flicked from corner to corner gets all the way" {
  tab = open_scene("Your own")
  add(tab, "Ring", 2.0, 2.0)
  drag(tab, "Ring 1", Vector(42.0, 43.0))
  wait(200ms)
  tab.pointer_up()
  wait(4s)
  expect position(tab, "Ring 1").distance_to(Vector(42.0, 43.0)) < 0.1
}

test "a part that nothing holds back ends where it's put down, running or paused" {
  set_time_limit(5m)
  var dice = random.new(each(0..3))
  is_paused = each(true, false)
  tab = open_scene("Your own")
  if is_paused { tab.click("Pause") }
  name = if is_paused { "Piano" } else { "Winch" }
  add(tab, name, 22.0, 22.0)
  tab.type("Weight", ["20", "400", "1500"][dice.below(3)])
  for _ in 0..4 {
    target = Vector([4.0, 22.0, 40.0][dice.below(3)], [4.0, 41.0][dice.below(2)])
    drag(tab, "{name} 1", target)
    tab.pointer_up()
    wait(4s)
    expect position(tab, "{name} 1").distance_to(target) < 0.1
  }
}
