import random
import test_tabs { BrowserTab, css, open_tab, wait }
import ./helpers { add, drag, open_scene, part, position, press_all }
import ./rules/damage { damaged_versions }
import ./rules/vector { Vector }

with test_tabs

test "every scene reads back as it was saved" {
  rig = each(Scene.all).rig()
  expect is_sound(rig) and json.try_decode<Rig>(json.encode(rig)) == rig
}

test "a saved rig can't give two ropes one id" {
  saved = json.encode(Scene.counterweight.rig())
  expect saved.contains(`"id":2,"start"`)
  expect json.try_decode<Rig>(saved.replace(`"id":2,"start"`, `"id":1,"start"`)) is none
}

test "a rig is still there after a look at another scene, and after a reload" {
  tab = open_scene("Your own")
  add(tab, "Ring", 20.0, 20.0)
  drag(tab, "Ring 1", Vector(30.0, 30.0))
  tab.pointer_up()
  wait(2s)
  tab.click("The piano")
  tab.reload()
  tab.click("Your own")
  expect position(tab, "Ring 1").distance_to(Vector(30.0, 30.0)) < 0.1
}

test "a reload keeps what was hauled, and doesn't leave the winch running" {
  is_released = each(true, false)
  tab = open_scene("Three cars")
  wait(200ms)
  tab.hover("Haul")
  tab.pointer_down()
  wait(1s)
  if is_released { tab.pointer_up() }
  tab.reload()
  wait(1s)
  expect tab.texts(css(".meter")) == [if is_released { "2.0 yd hauled" } else { "0.0 yd hauled" }]
}

test "a damaged save gives the scene as it came" {
  (sound, damaged) =
    each((`"wheel":2,`, `"wheel":39,`), (`"coiled":720000`, `"coiled":5`), (`"id":1,`, `"id":99,`))
  tab = open_tab("/")
  tab.click("Reset")
  saved = tab.stored(:local, "rigs") else panic("nothing was saved")
  expect saved.contains(sound)
  tab.store(:local, "rigs", saved.replace(sound, damaged))
  tab.reload()
  wait(200ms)
  expect tab.count(css(".pass")) == 9 and tab.texts(css(".meter")) == ["0.0 yd hauled"]
}

test "a tab that was left open doesn't erase what has been built in another" {
  left_open = open_scene("Your own")
  tab = open_scene("Your own")
  tab.press_in("Ring", "enter")
  tab.press("enter")
  left_open.press_in("Plank", "enter")
  left_open.press("enter")
  tab.reload()
  tab.click("Your own")
  expect tab.count(part("Ring 1")) == 1 and tab.count(part("Plank 1")) == 1
}

test "another tab's change forgets the steps of that scene alone, though it isn't on show" {
  tab = open_scene("Counterweight")
  tab.click("Cut Rope 2")
  tab.click("Three cars")
  tab.click("Cut Rope 1")
  tab.click("The piano")
  open_scene("Counterweight").click("Cut Rope 1")
  wait(50ms)
  tab.click("Three cars")
  expect not tab.is_disabled("Undo")
  tab.click("Counterweight")
  expect tab.is_disabled("Undo") and tab.is_visible("There are no ropes yet.")
}

type Deed = add_ring | undo | switch_scene | reload

test "two tabs show the same rigs, and each can undo only its own latest changes" {
  set_time_limit(5m)
  var dice = random.new(each(0..12))
  titles = ["Your own", "Counterweight"]
  tabs = [open_scene(titles[1]), open_scene(titles[1])]

  // Each tab has so many steps to undo in each scene.
  var parts_in_scene = [0, 7], scene_in_tab = [1, 1], steps = [[0, 0], [0, 0]]
  for _ in 0..14 {
    actor = dice.below(2)
    (tab, scene) = (tabs[actor], scene_in_tab[actor])
    var added = 0
    match Deed.all.get(dice.below(6)) else :add_ring {
      :add_ring => {
        tab.press_in("Ring", "enter")
        tab.press("enter")
        added = 1
      }
      :undo => {
        tab.press("ctrl+z")
        added = -min(steps[actor][scene], 1)
      }
      :switch_scene => {
        scene_in_tab[actor] = 1 - scene
        tab.click(titles[1 - scene])
      }
      :reload => {
        tab.reload()
        tab.click(titles[scene])
        steps[actor] = [0, 0]
      }
    }

    parts_in_scene[scene] += added
    steps[actor][scene] += added
    if added != 0 { steps[1 - actor][scene] = 0 }
    wait(50ms)
    for i, shown in tabs {
      expect shown.count(css(".part")) == parts_in_scene[scene_in_tab[i]]
      expect shown.is_disabled("Undo") == (steps[i][scene_in_tab[i]] == 0)
    }
  }
}

test "a reload keeps the yard that a key hauled" {
  tab = open_scene("Three cars")
  tab.press_in("Haul", "enter")
  wait(2s)
  tab.reload()
  wait(1s)
  expect tab.texts(css(".meter")) == ["1.0 yd hauled"]
}

test "a drag is kept if something else is selected before the part has arrived" {
  tab = open_scene("Three cars")
  tab.focus(part("Winch 1"))
  press_all(tab, "enter shift+up shift+up enter shift+tab")
  wait(2s)
  tab.reload()
  expect position(tab, "Winch 1").y.is_near(8.0, 0.02)
}

fn winch_as_shown(tab: BrowserTab) -> (Vector, List<Text>) {
  (position(tab, "Winch 1"), tab.texts(css(".meter")))
}

test "whatever comes in the middle of a drag or a haul, a reload finds it as it ended" {
  set_time_limit(5m)
  tab = open_scene("Counterweight")
  tab.focus(part("Winch 1"))
  (drags, hauls) = each((true, false), (false, true), (true, true))
  if drags { press_all(tab, "enter shift+up shift+up enter") }
  if hauls { tab.press_in("Haul", "enter") }
  wait(400ms)
  match each("nothing", "select", "escape", "r", "p", "n n") {
    "nothing" => {}
    "select" => tab.focus(part("Car 1"))
    keys => press_all(tab, keys)
  }

  wait(2s)
  ended = winch_as_shown(tab)
  is_paused = tab.is_visible("Play")
  tab.reload()
  if is_paused { tab.click("Pause") }
  tab.click("Counterweight")
  wait(1s)
  expect winch_as_shown(tab) == ended
}

test "leaving a scene keeps as much of a drag or a haul as was done" {
  tab = open_scene("Counterweight")
  before = winch_as_shown(tab)
  tab.focus(part("Winch 1"))
  if each(true, false) {
    press_all(tab, "enter shift+up n n")
  } else {
    tab.press_in("Haul", "enter")
  }

  wait(400ms)
  left = winch_as_shown(tab)
  tab.click("Your own")
  tab.click("Pause")
  tab.click("Counterweight")
  expect winch_as_shown(tab) == left and left != before
}

test "damage to one scene's save leaves the other scenes' rigs" {
  tab = open_scene("Three cars")
  tab.click("Reset")
  tab.click("Your own")
  tab.press_in("Ring", "enter")
  tab.press("enter")
  saved = tab.stored(:local, "rigs") else panic("nothing was saved")
  expect saved.contains(`"coiled":720000`)
  tab.store(:local, "rigs", saved.replace(`"coiled":720000`, `"coiled":5`))
  tab.reload()
  tab.click("Reset")
  tab.click("Your own")
  expect tab.count(part("Ring 1")) == 1
}

test "whichever value is damaged in a saved rig, the rig that's saved beside it comes back" {
  set_time_limit(5m)
  var dice = random.new(each(0..20))
  versions = damaged_versions(json.encode(Scene.counterweight.rig()))
  broken = `"piano":` + versions[dice.below(versions.size)]
  whole = `"three_cars":` + json.encode(Scene.sandbag_drop.rig())
  rigs = if dice.below(2) == 0 { "{broken},{whole}" } else { "{whole},{broken}" }
  tab = open_tab("/")
  tab.store(:local, "rigs", `{"rigs":{` + rigs + `}}`)
  tab.reload()
  expect tab.count(part("Plank 1")) == 1
}

test "the rig on show stays if its save is wiped from outside" {
  tab = open_scene("Your own")
  tab.press_in("Ring", "enter")
  tab.press("enter")
  tab.store(:local, "rigs", each(`{"rigs":{}}`, "nonsense"))
  wait(50ms)
  expect tab.count(part("Ring 1")) == 1 and not tab.is_disabled("Undo")
}
