import random
import test_tabs { BrowserTab, css, open_tab, wait }
import ./helpers { add, drag, hold_down, open_paused, open_scene, part, position, press_all }
import ./rules/damage { damaged_versions }
import ./rules/vector { Vector }

with test_tabs

test "every scene reads back as it was saved" {
  rig = each(Scene.all).rig()
  expect is_sound(rig) and json.try_decode<Rig>(json.encode(rig)) == rig
}

test "a saved rig can't give two ropes one id" {
  saved = json.encode(Scene.counterweight.rig())
  expect saved.contains(`"id":2,"start"`)
  expect json.try_decode<Rig>(saved.replace(`"id":2,"start"`, `"id":1,"start"`)) is none
}

test "a rig is still there after a look at another scene, and after a reload" {
  tab = open_scene("Your own")
  add(tab, "Ring", 20.0, 20.0)
  drag(tab, "Ring 1", Vector(30.0, 30.0))
  tab.pointer_up()
  wait(2s)
  tab.click("The piano")
  tab.reload()
  tab.click("Your own")
  expect position(tab, "Ring 1").distance_to(Vector(30.0, 30.0)) < 0.1
}

test "a reload keeps what was hauled, and doesn't leave the winch running" {
  is_released = each(true, false)
  tab = open_scene("Three cars")
  wait(200ms)
  hold_down(tab, "Haul")
  wait(1s)
  if is_released { tab.pointer_up() }
  tab.reload()
  wait(1s)
  expect tab.texts(css(".meter")) == [if is_released { "2.0 yd hauled" } else { "0.0 yd hauled" }]
}

test "a damaged save gives the scene as it came" {
  (sound, damaged) =
    each((`"wheel":2,`, `"wheel":39,`), (`"coiled":720000`, `"coiled":5`), (`"id":1,`, `"id":99,`))
  tab = open_tab("/")
  tab.click("Reset")
  saved = tab.stored(:local, "rigs") else panic("nothing was saved")
  expect saved.contains(sound)
  tab.store(:local, "rigs", saved.replace(sound, damaged))
  tab.reload()
  wait(200ms)
  expect tab.count(css(".pass")) == 9 and tab.texts(css(".meter")) == ["0.0 yd hauled"]
}

test "a save that's no longer JSON is dropped with no message, and the next one is kept" {
  tab = open_paused()
  blank = tab.screen()
  add(tab, "Ring", 20.0, 30.0)
  saved = tab.stored(:local, "rigs") else panic("nothing was saved")
  tab.store(:local, "rigs", saved[..saved.size - 5])
  tab.reload()
  for button in ["Your own", "Pause"] { tab.click(button) }
  expect tab.count(css(".part")) == 0 and tab.screen() == blank

  add(tab, "Ring", 10.0, 30.0)
  tab.reload()
  tab.click("Your own")
  expect tab.count(css(".part")) == 1 and position(tab, "Ring 1") == Vector(10.0, 30.0)
}

test "a tab that was left open doesn't erase what has been built in another" {
  left_open = open_scene("Your own")
  tab = open_scene("Your own")
  tab.press_in("Ring", "enter")
  tab.press("enter")
  left_open.press_in("Plank", "enter")
  left_open.press("enter")
  tab.reload()
  tab.click("Your own")
  expect tab.count(part("Ring 1")) == 1 and tab.count(part("Plank 1")) == 1
}

test "another tab's change forgets the steps of that scene alone, though it isn't on show" {
  tab = open_scene("Counterweight")
  tab.click("Cut Rope 2")
  tab.click("Three cars")
  tab.click("Cut Rope 1")
  tab.click("The piano")
  open_scene("Counterweight").click("Cut Rope 1")
  wait(50ms)
  tab.click("Three cars")
  expect not tab.is_disabled("Undo")
  tab.click("Counterweight")
  expect tab.is_disabled("Undo") and tab.is_visible("There are no ropes yet.")
}

type Deed = add_ring | undo | switch_scene | reload | pause_or_play

test "two tabs show the same rigs and pauses, and each can undo only its own latest changes" {
  set_time_limit(5m)
  var dice = random.new(each(0..12))
  titles = ["Your own", "Counterweight"]
  tabs = [open_scene(titles[1]), open_scene(titles[1])]

  // Each tab has so many steps to undo in each scene.
  var parts_in_scene = [0, 7], scene_in_tab = [1, 1], steps = [[0, 0], [0, 0]]
  var is_paused = [false, false]
  for _ in 0..14 {
    actor = dice.below(2)
    (tab, scene) = (tabs[actor], scene_in_tab[actor])
    var added = 0
    match Deed.all.get(dice.below(7)) else :add_ring {
      :add_ring => {
        tab.press_in("Ring", "enter")
        tab.press("enter")
        added = 1
      }
      :undo => {
        tab.press("ctrl+z")
        added = -min(steps[actor][scene], 1)
      }
      :switch_scene => {
        scene_in_tab[actor] = 1 - scene
        tab.click(titles[1 - scene])
      }
      :reload => {
        tab.reload()
        tab.click(titles[scene])
        steps[actor] = [0, 0]
      }
      :pause_or_play => {
        tab.press("p")
        is_paused[scene] = not is_paused[scene]
        steps[1 - actor][scene] = 0
      }
    }

    parts_in_scene[scene] += added
    steps[actor][scene] += added
    if added != 0 { steps[1 - actor][scene] = 0 }
    wait(50ms)
    for i, shown in tabs {
      expect shown.count(css(".part")) == parts_in_scene[scene_in_tab[i]]
      expect shown.is_visible("Play") == is_paused[scene_in_tab[i]]
      expect shown.is_disabled("Undo") == (steps[i][scene_in_tab[i]] == 0)
    }
  }
}

test "a reload keeps the yard that a key hauled" {
  tab = open_scene("Three cars")
  tab.press_in("Haul", "enter")
  wait(2s)
  tab.reload()
  wait(1s)
  expect tab.texts(css(".meter")) == ["1.0 yd hauled"]
}

test "a drag is kept if something else is selected before the part has arrived" {
  tab = open_scene("Three cars")
  tab.focus(part("Winch 1"))
  press_all(tab, "enter shift+up shift+up enter shift+tab")
  wait(2s)
  tab.reload()
  expect position(tab, "Winch 1").y.is_near(8.0, 0.02)
}

fn winch_as_shown(tab: BrowserTab) -> (Vector, List<Text>) {
  (position(tab, "Winch 1"), tab.texts(css(".meter")))
}

test "whatever comes in the middle of a drag or a haul, a reload finds it as it ended" {
  set_time_limit(5m)
  tab = open_scene("Counterweight")
  tab.focus(part("Winch 1"))
  (drags, hauls) = each((true, false), (false, true), (true, true))
  if drags { press_all(tab, "enter shift+up shift+up enter") }
  if hauls { tab.press_in("Haul", "enter") }
  wait(400ms)
  match each("nothing", "select", "escape", "r", "p", "n n") {
    "nothing" => {}
    "select" => tab.focus(part("Car 1"))
    keys => press_all(tab, keys)
  }

  wait(2s)
  ended = winch_as_shown(tab)
  is_paused = tab.is_visible("Play")
  tab.reload()
  tab.click("Counterweight")
  wait(1s)
  expect winch_as_shown(tab) == ended and tab.is_visible("Play") == is_paused
}

test "leaving a scene keeps as much of a drag or a haul as was done" {
  tab = open_scene("Counterweight")
  before = winch_as_shown(tab)
  tab.focus(part("Winch 1"))
  if each(true, false) {
    press_all(tab, "enter shift+up n n")
  } else {
    tab.press_in("Haul", "enter")
  }

  wait(400ms)
  left = winch_as_shown(tab)
  tab.click("Your own")
  tab.click("Counterweight")
  expect winch_as_shown(tab) == left and left != before
}

test "damage to one scene's save leaves the other scenes' rigs" {
  tab = open_scene("Three cars")
  tab.click("Reset")
  tab.click("Your own")
  tab.press_in("Ring", "enter")
  tab.press("enter")
  saved = tab.stored(:local, "rigs") else panic("nothing was saved")
  expect saved.contains(`"coiled":720000`)
  tab.store(:local, "rigs", saved.replace(`"coiled":720000`, `"coiled":5`))
  tab.reload()
  tab.click("Reset")
  tab.click("Your own")
  expect tab.count(part("Ring 1")) == 1
}

test "whichever value is damaged in a saved rig, the rig that's saved beside it comes back" {
  set_time_limit(5m)
  var dice = random.new(each(0..20))
  versions = damaged_versions(json.encode(Scene.counterweight.rig()))
  broken = `"piano":` + versions[dice.below(versions.size)]
  whole = `"three_cars":` + json.encode(Scene.sandbag_drop.rig())
  rigs = if dice.below(2) == 0 { "{broken},{whole}" } else { "{whole},{broken}" }
  tab = open_tab("/")
  tab.store(:local, "rigs", `{"rigs":{` + rigs + `}}`)
  tab.reload()
  expect tab.count(part("Plank 1")) == 1
}

test "the rig on show stays if its save is wiped from outside" {
  tab = open_scene("Your own")
  tab.press_in("Ring", "enter")
  tab.press("enter")
  tab.store(:local, "rigs", each(`{"rigs":{}}`, "nonsense"))
  wait(50ms)
  expect tab.count(part("Ring 1")) == 1 and not tab.is_disabled("Undo")
}

test "a scene that was left paused opens paused, with its loads in midair" {
  tab = open_paused()
  add(tab, "Car", 15.0, 30.0)
  add(tab, "Sandbag", 25.0, 30.0)
  for is_reloaded in [false, true] {
    if is_reloaded { tab.reload() } else { tab.click("Three cars") }
    expect tab.is_visible("Pause")
    wait(200ms)
    tab.click("Your own")
    wait(200ms)
    expect tab.is_visible("Play")
    expect position(tab, "Car 1").distance_to(Vector(15.0, 30.0)) < 0.1
    expect position(tab, "Sandbag 1").distance_to(Vector(25.0, 30.0)) < 0.1
  }

  tab.click("Play")
  tab.reload()
  tab.click("Your own")
  expect tab.is_visible("Pause")
}

fn places(tab: BrowserTab) -> List<Vector> {
  ["Car 1", "Car 2", "Car 3", "Pulley A", "Winch 1"].map(name => position(tab, name))
}

test "a moving rig opens where it was paused, with a part that was being carried" {
  tab = open_scene("Three cars")
  wait(400ms)
  tab.click("Pause")
  if each(true, false) {
    tab.focus(part("Car 1"))
    press_all(tab, "enter up")
    wait(200ms)
  }

  stood = places(tab)
  tab.reload()
  wait(500ms)
  expect tab.is_visible("Play") and places(tab) == stood
}

test "a look at another scene leaves a paused rig's readings, and the rest of its haul" {
  tabs = [open_tab("/", browser: "looked away"), open_tab("/", browser: "stayed")]
  for tab in tabs { tab.press_in("Haul", "enter") }
  wait(300ms)
  for tab in tabs { tab.click("Pause") }
  tabs[0].click("The piano")
  wait(200ms)
  tabs[0].click("Three cars")
  expect tabs[0].screen() == tabs[1].screen() and places(tabs[0]) == places(tabs[1])

  for tab in tabs { tab.click("Play") }
  wait(1s)
  tabs[0].reload()
  wait(1s)
  expect tabs[0].texts(css(".meter")) == ["1.0 yd hauled"]
}

test "a lever that's held down as a paused scene is left has sprung back on its return" {
  tab = open_scene("Counterweight")
  hold_down(tab, "Haul")
  wait(500ms)
  tab.press("p")
  tab.press_in("Counterweight", "right")
  tab.pointer_up()
  tab.click("Counterweight")
  tab.click("Play")
  wait(2s)

  // It sped up for 120 ticks to 240 mils a tick, and slows down for as long.
  expect tab.texts(css(".meter")) == ["0.8 yd hauled"]
}

test "Pause and Play are no steps to undo, and Reset, Undo and Redo leave the pause alone" {
  tab = open_scene("Counterweight")
  press_all(tab, "p p")
  expect tab.is_disabled("Undo")
  for button in ["Reset", "Undo", "Redo"] {
    tab.press("p")
    was_paused = tab.is_visible("Play")
    tab.click(button)
    expect tab.is_visible("Play") == was_paused
    expect open_scene("Counterweight").is_visible("Play") == was_paused
  }
}

test "working a winch ends the pause, after a reload too" {
  tab = open_scene("Three cars")
  tab.click("Pause")
  tab.press_in("Haul", "enter")
  tab.reload()
  expect tab.is_visible("Pause")
}

test "an old save opens running, and a damaged rig or pause doesn't take the other with it" {
  whole = `"three_cars":` + json.encode(Scene.sandbag_drop.rig())
  (saved, button) = each(
    (`{"rigs":{` + whole + `}}`, "Pause"),
    (`{"rigs":{` + whole + `},"paused":7}`, "Pause"),
    (`{"rigs":{"piano":7,` + whole + `}}`, "Pause"),
    (`{"rigs":{"piano":7,` + whole + `},"paused":["three_cars"]}`, "Play"),
  )
  tab = open_tab("/")
  tab.store(:local, "rigs", saved)
  tab.reload()
  expect tab.count(part("Plank 1")) == 1 and tab.is_visible(button)
}
