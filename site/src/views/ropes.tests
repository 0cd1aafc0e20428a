import test_tabs { BrowserTab, css, wait }
import ../helpers {
  add, click_at, drag, hold_down, open_paused, open_sagging_rope, open_scene, position,
}
import ../rules/vector { Vector }

with test_tabs

test "a rope lists its wheels in order, with the side of each" {
  tab = open_scene("The piano")
  expect tab.texts(css(".itinerary li")) == [
    "From Ring 5",
    "Under Pulley E counterclockwise",
    "Over Pulley F clockwise",
    "Over Pulley G clockwise",
    "To Winch 1",
  ]
  tab.click(css(".summary", showing: "Rope 1"))
  expect tab.texts(css(".itinerary li")) == ["From Piano 1", "To Pulley A"]
  expect tab.texts(css(".ledger")) == ["3 ft 0 in long"]
  tab.click("Your own")
  expect tab.is_visible("There are no ropes yet.")
}

test "the list follows a wheel that's dragged out of one rope and into another" {
  tab = open_scene("Counterweight")
  drag(tab, "Pulley D", Vector(26.0, 25.0))
  wait(1s)
  expect tab.texts(css(".pass")) == ["Over Pulley C clockwise"]
  helpers.point_at(tab, Vector(22.0, 25.0))
  wait(500ms)
  tab.pointer_up()
  expect tab.texts(css(".pass")) == ["Left of Pulley D clockwise", "Over Pulley C clockwise"]
  click_at(tab, Vector(15.0, 44.8))
  expect tab.texts(css(".pass")) == [
    "Left of Pulley D clockwise",
    "Over Pulley A counterclockwise",
    "Over Pulley B counterclockwise",
  ]
}

test "lifting the car by hand leaves the winch's rope slack by that much" {
  tab = open_scene("Counterweight")
  drag(tab, "Car 1", Vector(22.0, 8.6))
  wait(4s)
  expect tab.texts(css(".state")) == ["Pulling 400 lb", "Slack by 5 ft 0 in"]
}

test "a rope shows the same length after its parts are weighted, pinned, added to and removed" {
  tab = open_scene("Three cars")
  ledger = "60.0 yd out + 20.0 yd on the drum = 80.0 yd"
  always(
    () => tab.texts(css(".ledger")) == [ledger],
    () => {
      click_at(tab, position(tab, "Car 1"))
      tab.type("Weight", "900")
      tab.click("Pinned to the wall")
      add(tab, "Fixed pulley", 37.0, 20.0)
      drag(tab, "Pulley J", Vector(39.5, 20.0))
      tab.pointer_up()
      wait(500ms)
      expect tab.count(css(".pass")) == 10
      click_at(tab, position(tab, "Pulley D"))
      tab.click("Remove Pulley D")
      wait(200ms)
      expect tab.texts(css(".pass")).all(pass => not pass.contains("Pulley D"))
    },
  )
}

test "a pulley that's put down on a tight rope lands beside it, and the rope pulls nothing" {
  tab = open_scene("Your own")
  add(tab, "Ring", 15.0, 20.0)
  add(tab, "Ring", 25.0, 20.0)
  add(tab, "Rope", 15.0, 20.0)
  click_at(tab, Vector(25.0, 20.0))
  wait(200ms)
  if each(true, false) { tab.click("Pause") }
  tab.click("Fixed pulley")
  helpers.point_at(tab, Vector(20.0, 20.2))
  preview = helpers.place_of(tab, css(".preview"))
  click_at(tab, Vector(20.0, 20.2))
  wait(200ms)
  expect position(tab, "Pulley A") == preview and 21.2 < preview.y < 21.6
  expect tab.count(css(".pass")) == 0 and tab.texts(css(".state")) == ["Just tight"]
}

test "a pulley that's put in the sag of a rope is caught, and hauling draws the rope up to it" {
  tab = open_sagging_rope()
  add(tab, "Fixed pulley", 22.0, 26.5)
  listed: List<Text> = ["From Ring 1", "Under Pulley A counterclockwise", "To Winch 1"]
  expect tab.texts(css(".itinerary li")) == listed
  expect tab.texts(css(".ledger")) == ["10.0 yd out + 18.0 yd on the drum = 28.0 yd"]
  expect tab.texts(css(".state")) == ["Slack by 4 ft 2 in"]

  hold_down(tab, "Haul")
  wait(3s)
  expect tab.texts(css(".itinerary li")) == listed
  expect tab.texts(css(".ledger")) == ["8.6 yd out + 19.4 yd on the drum = 28.0 yd"]
}

test "a slack rope passes under a pulley just below its tight line, and misses any outside its sag" {
  set_time_limit(2m)
  y = each(29.5, 17.0, 35.0)
  tab = open_sagging_rope()
  add(tab, "Fixed pulley", 22.0, y)
  if y == 29.5 {
    expect tab.texts(css(".pass")) == ["Under Pulley A counterclockwise"]
    expect tab.texts(css(".state")) == ["Slack by 5 ft 9 in"]
  } else {
    expect tab.count(css(".pass")) == 0 and tab.texts(css(".state")) == ["Slack by 6 ft 0 in"]
  }
}

// Rope 1 runs level from a ring to a winch, which has paid out all of it.
fn open_paid_out(left: F64, right: F64, height: F64) -> BrowserTab {
  tab = open_paused()
  add(tab, "Ring", left, height)
  add(tab, "Winch", right, height)
  helpers.tie(tab, [(left, height), (right, height)])
  hold_down(tab, "Pay out")
  wait(11s)
  tab.pointer_up()
  expect tab.texts(css(".state")) == ["Slack by 60 ft 0 in"]
  expect helpers.drawn_length(tab, 1).is_near(right - left + 60.0, 0.1)
  tab
}

// The heights of the places where a rope that's drawn from left to right doubles back.
fn heaped_at(points: [Vector]) -> List<F64> {
  List
    .filled_by(points.size - 1, i => i)
    .filter(i => points[i + 1].x < points[i].x)
    .map(i => points[i].y)
}

test "a very slack rope hangs in one long loop, where the hand and a new pulley meet it" {
  set_time_limit(3m)
  tab = open_paid_out(15.0, 29.0, 43.0)
  points = helpers.rope_points(tab, 1)
  bottom = points.min_by(point => point.y) else panic("the rope isn't drawn")
  expect heaped_at(points).is_empty() and 6.0 < bottom.y < 9.0

  helpers.press_with(tab, :mouse, bottom)
  helpers.point_at(tab, bottom + Vector(0.6, 0.0))
  expect helpers.place_of(tab, css(".hook")).distance_to(bottom) < 0.1
  tab.pointer_up()

  add(tab, "Fixed pulley", 22.0, 12.0)
  expect helpers.itinerary(tab) == ["From Ring 1", "Under Pulley A counterclockwise", "To Winch 1"]
  expect position(tab, "Pulley A").distance_to(Vector(22.0, 12.0)) < 0.01
}

test "a rope that's long enough to reach the ground has its heap there" {
  set_time_limit(3m)
  heap = heaped_at(helpers.rope_points(open_paid_out(10.0, 34.0, 30.0), 1))
  expect not heap.is_empty() and heap.all(height => height < 2.0)
}
