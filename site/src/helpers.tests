// Ways for a page test to open a rig, work the page and read the drawing. Places are in feet.
import json
import test_tabs { BrowserTab, css, open_blank_tab, open_tab, wait }
import ./rules/rig { Rig }
import ./rules/vector { Vector }

pub fn open_scene(title: Str) -> BrowserTab {
  tab = open_tab("/")
  tab.set_frame_rate(20)
  tab.click(title)
  tab
}

// An empty shaft, with time standing still.
pub fn open_paused() -> BrowserTab {
  tab = open_scene("Your own")
  tab.click("Pause")
  tab
}

// Opens a rig that was built in the model, as if it had been saved.
pub fn open_rig(rig: Rig, is_paused: Bool = false) -> BrowserTab {
  tab = open_blank_tab()
  paused = if is_paused { `["three_cars"]` } else { "[]" }
  tab.store(
    :local,
    "rigs",
    `{"rigs":{"three_cars":` + json.encode(rig) + `},"paused":` + paused + "}",
  )
  tab.visit("/")
  tab.set_frame_rate(20)
  tab
}

pub fn part(name: Str) -> Text { css(".part[aria-label='{name}']") }

pub fn position(tab: BrowserTab, name: Str) -> Vector { place_of(tab, part(name)) }

pub fn place_of(tab: BrowserTab, target: Str) -> Vector {
  transform = tab.attribute(target, "transform") else panic("{target} has no place")
  in_feet(transform.replace("translate(", "").replace(")", ""))
}

pub fn rope_points(tab: BrowserTab, rope: Int) -> List<Vector> {
  points_of(tab, css("[data-rope='{rope}'] .fiber"))
}

pub fn points_of(tab: BrowserTab, target: Str) -> List<Vector> {
  path = tab.attribute(target, "d") else panic("{target} has no path")
  path.replace("M ", "").split_text(" L ").list().map(pair => in_feet(pair))
}

pub fn drawn_length(tab: BrowserTab, rope: Int) -> F64 {
  points = rope_points(tab, rope)
  var length = 0.0
  for i in 1..points.size { length += points[i - 1].distance_to(points[i]) }
  length
}

fn in_feet(pair: Str) -> Vector {
  numbers = pair.split(' ').list().map(word => word.to_float() else panic("{word} isn't a number"))
  Vector(numbers[0] / 10.0, 45.0 - numbers[1] / 10.0)
}

pub fn point_at(tab: BrowserTab, point: Vector) {
  tab.point_at(css("#shaft"), point.x * 10.0, (45.0 - point.y) * 10.0)
}

pub fn click_at(tab: BrowserTab, point: Vector) {
  point_at(tab, point)
  tab.pointer_down()
  tab.pointer_up()
}

pub type Pointer = mouse | finger | keyboard

// The keyboard presses wherever its own pointer is.
pub fn press_with(tab: BrowserTab, pointer: Pointer, point: Vector) {
  match pointer {
    :mouse => {
      point_at(tab, point)
      tab.pointer_down()
    }
    :finger => tab.finger_down(css("#shaft"), point.x * 10.0, (45.0 - point.y) * 10.0)
    :keyboard => tab.press("enter")
  }
}

// The keyboard goes in whole feet, so it doesn't slip.
pub fn move_with(tab: BrowserTab, pointer: Pointer, from: Vector, by: Vector) {
  to = from + by
  match pointer {
    :mouse => point_at(tab, to)
    :finger => tab.finger_move(css("#shaft"), to.x * 10.0, (45.0 - to.y) * 10.0)
    :keyboard => {
      for _ in 0..by.x.abs().floor().to_int_clamped() {
        tab.press(if by.x < 0.0 { "left" } else { "right" })
      }

      for _ in 0..by.y.abs().floor().to_int_clamped() {
        tab.press(if by.y < 0.0 { "down" } else { "up" })
      }
    }
  }
}

pub fn release_with(tab: BrowserTab, pointer: Pointer) {
  match pointer {
    :mouse => tab.pointer_up()
    :finger => tab.finger_up()
    :keyboard => tab.press("enter")
  }
}

// Takes a part by its middle, and keeps hold of it.
pub fn drag(tab: BrowserTab, name: Str, to: Vector) {
  point_at(tab, position(tab, name))
  tab.pointer_down()
  point_at(tab, to)
}

pub fn add(tab: BrowserTab, tool: Str, x: F64, y: F64) {
  tab.click(tool)
  click_at(tab, Vector(x, y))
}

pub fn press_all(tab: BrowserTab, keys: Str) {
  for key in keys.words() { tab.press(key) }
}

// Threads a rope from the part at the first point, through the others, to the part at the last.
pub fn tie(tab: BrowserTab, points: [(F64, F64)]) {
  tab.click("Rope")
  for (x, y) in points { click_at(tab, Vector(x, y)) }
}

// Presses a button with the mouse, and doesn't let go.
pub fn hold_down(tab: BrowserTab, button: Str) {
  tab.hover(button)
  tab.pointer_down()
}

pub fn pay_out(tab: BrowserTab, yards: Int) {
  for _ in 0..yards {
    tab.press_in("Pay out", "enter")
    wait(1500ms)
  }
}

// A rope hangs from a ring at (10, 30) to a winch at (34, 30), and sags to about 22 feet.
pub fn open_sagging_rope() -> BrowserTab {
  tab = open_scene("Your own")
  add(tab, "Ring", 10.0, 30.0)
  add(tab, "Winch", 34.0, 30.0)
  tie(tab, [(10.0, 30.0), (34.0, 30.0)])
  pay_out(tab, 2)
  expect tab.texts(css(".state")) == ["Slack by 6 ft 0 in"]
  tab
}

// Rope 1 is strung between rings at (15, 20) and (25, 20).
pub fn open_tight_rope() -> BrowserTab {
  tab = open_scene("Your own")
  add(tab, "Ring", 15.0, 20.0)
  add(tab, "Ring", 25.0, 20.0)
  tie(tab, [(15.0, 20.0), (25.0, 20.0)])
  tab
}

// The first number in an element, as in "Pulling 1,250 lb".
pub fn number_in(tab: BrowserTab, target: Str) -> F64 {
  text = tab.texts(target)[0].replace(",", "")
  text.words().list().filter_map(word => word.to_float()).first()
    else panic("{target} has no number")
}

// What the cards say that the ropes are doing, and how long the open one is.
pub fn readout(tab: BrowserTab) -> List<Text> { tab.texts(css(".state, .ledger")) }

pub fn itinerary(tab: BrowserTab) -> List<Text> { tab.texts(css(".itinerary li")) }
