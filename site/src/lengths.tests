import test_tabs { BrowserTab, css, wait }
import ./helpers {
  add, number_in, open_paused, open_scene, open_tight_rope, position, readout, tie,
}

with test_tabs

fn click_all(tab: BrowserTab, buttons: [Text]) {
  for button in buttons { tab.click(button) }
}

fn length(tab: BrowserTab) -> Text { tab.texts(css(".ledger"))[0] }

test "a hanging car is let down and raised without a jerk, and one Undo takes it all back" {
  set_time_limit(2m)
  tab = open_paused()
  add(tab, "Ring", 20.0, 40.0)
  add(tab, "Car", 20.0, 20.0)
  tie(tab, [(20.0, 40.0), (20.0, 20.0)])
  tab.click("Play")
  wait(1s)
  expect length(tab) == "16 ft 5 in long"
  hung_at = position(tab, "Car 1").y
  always(
    () => 200.0 < number_in(tab, css(".state")) < 600.0,
    () => {
      click_all(tab, ["+1 ft", "+1 ft"])
      expect length(tab) == "16 ft 5 in long, 2 ft 0 in to let out"
      wait(2s)
      expect length(tab) == "18 ft 5 in long"
      expect position(tab, "Car 1").y.is_near(hung_at - 2.0, 0.01)
      tab.click("−1 in")
      wait(1s)
      expect position(tab, "Car 1").y.is_near(hung_at - 2.0 + 1.0 / 12.0, 0.01)
    },
  )
  tab.click("Undo")
  expect length(tab) == "16 ft 5 in long"
}

test "a paused rope changes at once and gives up only slack, and a running one stalls" {
  set_time_limit(2m)
  tab = open_tight_rope()
  click_all(tab, ["Pause", "+1 ft", "+1 ft"])
  expect readout(tab) == ["Slack by 2 ft 0 in", "12 ft 0 in long"]
  click_all(tab, ["−1 ft", "−1 ft", "−1 ft"])
  expect readout(tab) == ["Just tight", "10 ft 0 in long"]
  expect tab.is_visible("Rope 1: only slack can be taken in while paused")

  click_all(tab, ["Play", "−1 ft"])
  wait(1s)
  expect length(tab) == "9 ft 10 in long" and number_in(tab, css(".state")).is_near(2000.0, 20.0)
  expect tab.is_visible("Rope 1: stalled at 2,000 lb")
}

test "a press that can do nothing says why, and is no step to undo" {
  tab = open_scene("Sandbag drop")
  click_all(tab, ["Pause", "−1 in"])
  expect tab.is_disabled("Undo")
  for _ in 0..60 { tab.press_in("+1 ft", "enter") }
  expect tab.texts(css(".state")) == ["Slack by 60 ft 0 in"]

  tab.click(css(".summary"))  // That ends the run of presses.
  click_all(tab, ["Play", "+1 in"])
  expect tab.is_visible("Rope 1: can't be lengthened past 20 yd of slack")
  tab.click("Undo")
  expect tab.is_disabled("Undo")
}

// Rope 1 is 3 feet long, and has just begun to gain another 2.
fn open_changing_rope() -> BrowserTab {
  tab = open_scene("The piano")
  tab.click(css(".summary", showing: "Rope 1"))
  click_all(tab, ["+1 ft", "+1 ft"])
  wait(500ms)
  tab
}

fn length_of_first(tab: BrowserTab) -> Text {
  tab.click(css(".summary", showing: "Rope 1"))
  length(tab)
}

test "Undo, Redo and a reload bring back no length that's still changing" {
  set_time_limit(2m)
  tab = open_changing_rope()
  reached = length(tab).cut(',').0
  expect reached == "3 ft 4 in long"
  match each("undo and redo", "cut and undo", "reload") {
    "undo and redo" => click_all(tab, ["Undo", "Redo"])
    "cut and undo" => click_all(tab, ["Cut Rope 1", "Undo"])
    else => tab.reload()
  }

  tab.click("The piano")
  wait(1s)
  expect length_of_first(tab) == reached
}

test "Undo in the middle of a run of presses takes them all back, and drops the rest" {
  set_time_limit(2m)
  tab = open_tight_rope()
  click_all(tab, ["+1 ft", "+1 ft", "+1 ft"])
  wait(500ms)
  expect length(tab) == "10 ft 4 in long, 2 ft 8 in to let out"
  tab.click("Undo")
  wait(5s)
  expect readout(tab) == ["Just tight", "10 ft 0 in long"]
}

test "a change of length goes on after a pause or a look at another scene, and is saved" {
  set_time_limit(2m)
  tab = open_changing_rope()
  (away, back) = each(("Pause", "Play"), ("Your own", "The piano"))
  held_up = length(tab)
  tab.click(away)
  if each(true, false) { tab.store(:local, "rigs", `{"rigs":{}}`) }
  wait(200ms)
  tab.click(back)
  expect length_of_first(tab) == held_up
  wait(1500ms)
  tab.reload()
  tab.click("The piano")
  expect length_of_first(tab) == "5 ft 0 in long"
}

test "a press while paused also makes what was still to come" {
  tab = open_changing_rope()
  click_all(tab, ["Pause", "+1 in"])
  expect length(tab) == "5 ft 1 in long"
}

test "presses on another rope are another step, and a rope with a winch has no buttons" {
  tab = open_scene("The piano")
  expect tab.count(css(".steps")) == 0
  tab.click("Pause")
  for name in ["Rope 1", "Rope 2"] {
    tab.click(css(".summary", showing: name))
    click_all(tab, ["+1 in", "+1 in"])
  }

  tab.click("Undo")
  expect length_of_first(tab) == "3 ft 2 in long"
  tab.click("Undo")
  expect length_of_first(tab) == "3 ft 0 in long" and tab.is_disabled("Undo")
}
