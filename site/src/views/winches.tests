import test_tabs { BrowserTab, css, wait }
import ../helpers { add, hold_down, number_in, open_paused, open_scene, position, readout, tie }
import ../rules/helpers as lines

with test_tabs

// Holds a button for so long, and lets the rig settle. The pointer slips off before it's released.
fn work_winch(tab: BrowserTab, button: Str, time: Duration) {
  hold_down(tab, button)
  wait(time)
  tab.hover("Reset")
  tab.pointer_up()
  wait(3s)
}

fn status_of(tab: BrowserTab) -> Text { tab.texts(css(".winch small"))[0] }
fn meter_of(tab: BrowserTab) -> Text { tab.texts(css(".meter"))[0] }

// The winch's card says this on every frame.
fn expect_status(tab: BrowserTab, status: Str, time: Duration) {
  always(() => status_of(tab) == status, () => wait(time))
}

test "hauling yards of line raises the piano by inches, and each rope carries half of the last" {
  tab = open_scene("The piano")
  wait(200ms)
  expect tab.texts(css(".ledger")) == ["34.2 yd out + 20.0 yd on the drum = 54.2 yd"]
  work_winch(tab, "Haul", 4s)
  expect tab.texts(css(".ledger")) == ["26.2 yd out + 28.0 yd on the drum = 54.2 yd"]

  // That's 288 inches over 32, less the inch that the ropes stretch.
  expect tab.texts(css(".meter")) == ["8.0 yd hauled", "up 8.0 in"]
  states = tab.texts(css(".state"))
  for i, exact in [960.0, 490.0, 255.0, 137.5, 78.75, 49.375] {
    shown = states[i].words().list()[1].to_float() else panic("{states[i]} has no tension")
    expect shown.is_near(exact, 0.5)
  }
}

test "rope that's paid out lies slack, and all of it is drawn" {
  tab = open_scene("Counterweight")
  wait(200ms)
  before = helpers.drawn_length(tab, 2)
  work_winch(tab, "Pay out", 11s)
  expect tab.texts(css(".meter")) == ["20.0 yd paid out"]
  expect helpers.drawn_length(tab, 2).is_near(before + 60.0, 0.1)
}

test "rope that's paid out hangs in one loop below the pulley that it passes under" {
  tab = open_scene("The piano")
  wait(200ms)
  work_winch(tab, "Pay out", 6s)
  expect tab.texts(css(".pass"))
    == ["Under Pulley E counterclockwise", "Over Pulley F clockwise", "Over Pulley G clockwise"]
  expect tab.texts(css(".ledger")) == ["46.2 yd out + 8.0 yd on the drum = 54.2 yd"]
  expect helpers.drawn_length(tab, 6).is_near(46.2 * 3.0, 0.15)

  points = helpers.rope_points(tab, 6)
  (under, over) = (position(tab, "Pulley E"), position(tab, "Pulley F"))
  reaches_f = points.find_where(point => point.distance_to(over) < 1.26) else panic("F is missed")
  hanging = points[..=reaches_f + 1]
  expect lines.sharpest_turn(hanging) < 0.3 and lines.winding(hanging, under) > 6.0
  expect hanging.any(point => point.y < under.y - 5.0)
}

test "a key hauls one yard" {
  tab = open_scene("Counterweight")
  wait(200ms)
  tab.press_in("Haul", "enter")
  wait(2s)
  expect tab.texts(css(".meter")) == ["1.0 yd hauled"]
    and position(tab, "Car 1").y.is_near(6.6, 0.05)
}

test "Undo in the middle of a key's yard takes back that yard alone, and stops the winch" {
  set_time_limit(2m)
  tab = open_scene("The piano")
  tab.press_in("Haul", "enter")
  wait(3s)
  expect meter_of(tab) == "1.0 yd hauled"
  tab.press_in("Haul", "enter")
  wait(500ms)
  expect meter_of(tab) == "1.4 yd hauled"
  tab.click("Undo")
  wait(3s)
  expect meter_of(tab) == "1.0 yd hauled"
}

test "a key that's held down still hauls just one yard" {
  set_time_limit(2m)
  tab = open_scene("The piano")
  tab.focus("Haul")
  tab.key_down("enter")
  for _ in 0..100 {
    wait(50ms)
    tab.key_repeat("enter")
  }

  tab.key_up("enter")
  wait(2s)
  expect meter_of(tab) == "1.0 yd hauled"
}

test "a winch says when it's stalled, and when its drum is empty" {
  set_time_limit(2m)
  tab = helpers.open_sagging_rope()
  status = css(".winch small")
  hold_down(tab, "Haul")
  wait(500ms)
  expect tab.texts(status) == ["Press and hold"]
  wait(2s)
  always(() => tab.texts(status) == ["Stalled"], () => wait(500ms))
  tab.pointer_up()
  expect tab.texts(status) == ["Press and hold"]

  work_winch(tab, "Pay out", 11s)
  expect tab.texts(status) == ["No more rope"]
  expect tab.texts(css(".ledger")) == ["28.0 yd out + 0.0 yd on the drum = 28.0 yd"]
  tab.press_in("Haul", "enter")
  wait(200ms)
  expect tab.texts(status) == ["Press and hold"]
}

// A sandbag hangs at rest at (20, 34), from a winch at (20, 42).
fn open_bag_on_winch() -> BrowserTab {
  tab = open_paused()
  add(tab, "Sandbag", 20.0, 34.0)
  add(tab, "Winch", 20.0, 42.0)
  tie(tab, [(20.0, 34.0), (20.0, 42.0)])
  tab.click("Play")
  wait(1s)
  tab
}

test "the card gives a steady pull while a sandbag is let down" {
  set_time_limit(2m)
  tab = open_bag_on_winch()
  hold_down(tab, "Pay out")
  wait(1s)
  from = position(tab, "Sandbag 1").y
  always(() => tab.texts(css(".state")) == ["Pulling 187 lb"], () => wait(2s))
  expect position(tab, "Sandbag 1").y.is_near(from - 12.0, 0.05)
  tab.pointer_up()
  wait(2s)
  expect tab.texts(css(".state")) == ["Pulling 200 lb"]
}

test "a key lets a sandbag down one yard, without a jerk" {
  set_time_limit(2m)
  tab = open_bag_on_winch()
  from = position(tab, "Sandbag 1").y
  always(
    () => 100.0 <= number_in(tab, css(".state")) <= 300.0,
    () => {
      tab.press_in("Pay out", "enter")
      wait(2s)
    },
  )
  expect position(tab, "Sandbag 1").y.is_near(from - 3.0, 0.02)
  expect readout(tab) == ["Pulling 200 lb", "3.1 yd out + 19.0 yd on the drum = 22.1 yd"]
}

test "a rope goes slack once its sandbag has landed" {
  set_time_limit(2m)
  tab = open_bag_on_winch()
  work_winch(tab, "Pay out", 11s)
  expect tab.is_visible("No more rope") and position(tab, "Sandbag 1").y.is_near(1.6, 0.01)
  expect readout(tab) == ["Slack by 27 ft 7 in", "22.1 yd out + 0.0 yd on the drum = 22.1 yd"]
}

// A piano stands at (20, 3), tied to a winch at (20, 42). It may have one of 960 lb on top.
fn open_standing_piano(pounds: Str, has_another: Bool = false) -> BrowserTab {
  tab = open_paused()
  add(tab, "Piano", 20.0, 3.0)
  tab.type("Weight", pounds)
  add(tab, "Winch", 20.0, 42.0)
  tie(tab, [(20.0, 3.0), (20.0, 42.0)])
  if has_another { add(tab, "Piano", 20.0, 9.1) }
  tab.click("Play")
  wait(1s)
  tab
}

test "a piano of 1,500 lb rises steadily, with its true pull on the card" {
  set_time_limit(2m)
  tab = open_standing_piano("1500")
  hold_down(tab, "Haul")
  always(() => not tab.is_visible("Stalled"), () => wait(4s))
  always(
    () => not tab.is_visible("Stalled") and number_in(tab, css(".state")).is_near(1598.0, 32.0),
    () => wait(1s),
  )
  expect position(tab, "Piano 1").y >= 23.0
}

test "a key hauls a piano of 1,500 lb one yard" {
  set_time_limit(2m)
  tab = open_standing_piano("1500")
  tab.press_in("Haul", "enter")
  wait(3s)
  expect tab.texts(css(".meter"))[0] == "1.0 yd hauled"
}

test "two pianos of 1,920 lb in all rise without jerks, and the winch never says that it's stalled" {
  set_time_limit(3m)
  tab = open_standing_piano("960", has_another: true)
  hold_down(tab, "Haul")
  always(() => not tab.is_visible("Stalled"), () => wait(1s))
  for _ in 0..18 {
    from = position(tab, "Piano 1").y
    always(
      () => not tab.is_visible("Stalled") and 1920.0 <= number_in(tab, css(".state")) <= 2000.0,
      () => wait(500ms),
    )
    expect position(tab, "Piano 1").y > from + 0.25
  }
}

test "two pianos of 2,160 lb in all stay down, and the winch goes on saying that it's stalled" {
  set_time_limit(2m)
  tab = open_standing_piano("1200", has_another: true)
  hold_down(tab, "Haul")
  wait(1s)
  always(() => tab.is_visible("Stalled") and position(tab, "Piano 1").y < 3.01, () => wait(4s))
}

test "two pianos of 1,980 lb in all are slow to get going, and that isn't a stall" {
  set_time_limit(3m)
  tab = open_standing_piano("1020", has_another: true)
  wait(1s)
  hold_down(tab, "Haul")
  expect_status(tab, "Press and hold", 10s)
  expect position(tab, "Piano 1").y >= 6.0
}

fn remove_by_key(tab: BrowserTab, name: Str) {
  tab.press_in(helpers.part(name), "delete")
  expect tab.count(helpers.part(name)) == 0
}

test "with the three cars at the top, the winch says that it's stalled until it's let go" {
  set_time_limit(10m)
  tab = open_scene("Three cars")
  if each(false, true) {
    for car in 1..=3 {
      tab.focus(helpers.part("Car {car}"))
      tab.type("Weight", "1000")
    }

    wait(5s)
  }

  hold_down(tab, "Haul")
  expect_status(tab, "Press and hold", 14s)
  wait(2500ms)
  expect meter_of(tab) == "29.2 yd hauled"
  expect_status(tab, "Stalled", 43500ms)
  tab.pointer_up()
  expect status_of(tab) == "Press and hold" and meter_of(tab) == "29.2 yd hauled"
}

test "with the three cars at the top, a key gives up after saying so, and hauls nothing later" {
  set_time_limit(5m)
  tab = open_scene("Three cars")
  hold_down(tab, "Haul")
  wait(17s)
  tab.pointer_up()
  wait(2s)
  tab.press_in("Haul", "enter")
  var waited = 0ms
  while status_of(tab) != "Stalled" {
    expect waited < 1500ms
    wait(50ms)
    waited += 50ms
  }

  wait(3s - waited)
  expect_status(tab, "Press and hold", 2s)
  remove_by_key(tab, "Pulley I")
  wait(3s)
  expect meter_of(tab) == "29.2 yd hauled"
}

test "a stalled winch that's still held hauls on when a wheel is removed, and then stalls again" {
  set_time_limit(5m)
  tab = open_scene("Three cars")
  hold_down(tab, "Haul")
  wait(17s)
  expect status_of(tab) == "Stalled"
  remove_by_key(tab, "Pulley I")
  wait(500ms)
  expect status_of(tab) == "Press and hold"
  wait(2500ms)
  expect meter_of(tab) == "30.8 yd hauled"
  expect_status(tab, "Stalled", 10s)
  tab.pointer_up()
  expect status_of(tab) == "Press and hold"
}

test "the other scenes' winches say that they're stalled within a second of stopping" {
  set_time_limit(5m)
  (scene, hauled) = each(("Counterweight", "11.7 yd hauled"), ("The piano", "13.7 yd hauled"))
  tab = open_scene(scene)
  hold_down(tab, "Haul")
  expect test_tabs.becomes_true(9s, () => meter_of(tab) == hauled)
  expect test_tabs.becomes_true(1s, () => status_of(tab) == "Stalled")
  expect_status(tab, "Stalled", 4s)
  expect meter_of(tab) == hauled
}
