import test_tabs { BrowserTab, css, open_tab, wait }
import ./helpers { add, drag, open_scene, part, point_at, position, press_all }

with test_tabs

fn open_falling_sandbag() -> BrowserTab {
  tab = open_scene("Your own")
  add(tab, "Sandbag", 20.0, 42.0)
  wait(1s)
  tab.click("Pause")
  tab
}

test "a falling sandbag keeps its speed if it's clicked while paused, but not if it's dragged" {
  (sideways, fall) = each((0.0, 16.0), (5.0, 4.0))
  tab = open_falling_sandbag()
  paused_at = position(tab, "Sandbag 1")
  if sideways == 0.0 {
    point_at(tab, paused_at)
    tab.pointer_down()
  } else {
    drag(tab, "Sandbag 1", paused_at + Vector(sideways, 0.0))
  }

  wait(100ms)
  tab.pointer_up()
  wait(1s)
  tab.click("Play")
  wait(500ms)
  expect (paused_at.y - position(tab, "Sandbag 1").y).is_near(fall, 0.3)
}

// Where these parts are drawn, and what the ropes' cards and the operators say.
fn parts_as_shown(tab: BrowserTab, names: [Text]) -> (List<Vector>, List<Text>) {
  (names.map(name => position(tab, name)), tab.texts(css(".state, .pass, .remark")))
}

// Each of these takes a part without moving it.
const looks: List<Text> = ["enter enter", "enter wait enter", "enter wait escape", "enter wait"]

fn follow_script(tab: BrowserTab, script: Str) {
  for word in script.words() {
    if word == "wait" { wait(1s) } else { tab.press(word) }
  }
}

test "however a part is looked at while paused, the rig stays, and goes on as it would have" {
  set_time_limit(5m)
  names: List<Text> = ["Car 1", "Car 2", "Car 3", "Pulley A", "Pulley B", "Ring 1"]
  (name, look) = (each("Car 2", "Pulley A", "Pulley B"), each(looks))
  tabs = [open_tab("/", browser: "looked at"), open_tab("/", browser: "left alone")]
  for tab in tabs { tab.set_frame_rate(20) }
  wait(400ms)
  for tab in tabs { tab.click("Pause") }

  tabs[0].focus(part(name))
  follow_script(tabs[0], look)
  expect parts_as_shown(tabs[0], names) == parts_as_shown(tabs[1], names)
  expect tabs[0].is_disabled("Undo")

  tabs[0].press("escape")
  for tab in tabs { tab.click("Play") }
  wait(1s)
  expect parts_as_shown(tabs[0], names) == parts_as_shown(tabs[1], names)
}

test "a part keeps its speed just when it ends near where it was taken, however soon Play comes" {
  set_time_limit(5m)
  (out, back, is_kept) =
    each((0.0, 0.0, true), (0.4, 0.4, true), (0.6, 0.6, false), (5.0, 5.0, false), (5.0, 0.3, true))
  tab = open_falling_sandbag()
  paused_at = position(tab, "Sandbag 1")
  drag(tab, "Sandbag 1", paused_at + Vector(out, 0.0))
  if back != out {
    wait(500ms)
    point_at(tab, paused_at + Vector(back, 0.0))
  }

  tab.pointer_up()
  wait(each(0s, 1s))
  tab.click("Play")
  wait(500ms)
  fallen = position(tab, "Sandbag 1") - paused_at
  expect fallen.distance_to(Vector(back, if is_kept { -16.0 } else { -4.0 })) < 0.3
}

test "the keyboard's drags go by the same rule, however they end" {
  set_time_limit(5m)
  (script, fall) = each(
    ("enter right wait enter", 4.0),
    ("enter right enter", 4.0),
    ("enter right wait left wait enter", 16.0),
    ("enter right wait escape", 4.0),
    ("enter right wait left wait escape", 16.0),
    ("enter right wait enter ctrl+z", 16.0),
  )
  tab = open_scene("Your own")
  tab.press_in("Sandbag", "enter")
  press_all(tab, "shift+up ".repeat(6) + "up enter")
  wait(1s)
  tab.click("Pause")
  paused_at = position(tab, "Sandbag 1")
  tab.focus(part("Sandbag 1"))
  follow_script(tab, script)
  tab.click("Play")
  wait(500ms)
  expect (paused_at.y - position(tab, "Sandbag 1").y).is_near(fall, 0.3)
}

test "a press that goes nowhere while paused shows the part's weight, and is no step to undo" {
  tab = open_falling_sandbag()
  point = position(tab, "Sandbag 1") + Vector(0.3, 0.7)
  point_at(tab, point)
  tab.pointer_down()
  point_at(tab, point)
  wait(100ms)
  expect tab.texts(css(".effort")) == ["200 lb"]
  tab.pointer_up()
  tab.click("Undo")
  expect tab.count(css(".part")) == 0
}

test "a part that's paused in the middle of a drag starts from rest" {
  tab = open_scene("Your own")
  add(tab, "Sandbag", 5.0, 2.0)
  drag(tab, "Sandbag 1", Vector(30.0, 40.0))
  wait(300ms)
  tab.press("p")
  tab.pointer_up()
  tab.press("p")
  wait(500ms)
  expect position(tab, "Sandbag 1").distance_to(Vector(30.0, 36.2)) < 0.1
}
