import test_tabs { BrowserTab, css, open_tab, role, wait }
import ./helpers { drag, open_scene, part, points_of, position, press_all }
import ./rules/vector { Vector }

with test_tabs

test "a rope can be threaded over a wheel with the keyboard alone" {
  tab = open_scene("Your own")
  tab.press_in("Fixed pulley", "enter")
  press_all(tab, "enter")
  tab.press_in("Ring", "enter")
  press_all(tab, "shift+left shift+down enter")
  tab.press_in("Ring", "enter")
  press_all(tab, "shift+right shift+right enter")
  press_all(tab, "r enter shift+up shift+up shift+left shift+left shift+down shift+down enter")
  expect tab.texts(css(".itinerary li"))
    == ["From Ring 2", "Over Pulley A counterclockwise", "To Ring 1"]
}

test "the keyboard picks a part up and puts it down, removes it and brings it back" {
  tab = open_scene("Counterweight")
  tab.focus(part("Winch 1"))
  press_all(tab, "enter shift+up up enter up")
  wait(2s)
  expect position(tab, "Winch 1").y.is_near(6.0, 0.02)
  tab.press(each("delete", "backspace"))
  expect tab.count(part("Winch 1")) == 0
  tab.press("ctrl+z")
  expect tab.count(part("Winch 1")) == 1
}

test "the mouse takes over from the keyboard, and what it holds can be deleted" {
  tab = open_scene("Counterweight")
  tab.press_in(part("Winch 1"), "enter")
  drag(tab, "Car 1", Vector(22.0, 10.0))
  wait(1s)
  expect position(tab, "Car 1").y.is_near(10.0, 0.1)
  tab.press("delete")
  helpers.point_at(tab, Vector(22.0, 20.0))
  wait(200ms)
  tab.pointer_up()
  expect tab.count(part("Car 1")) == 0
}

test "the help opens and closes" {
  tab = open_scene("Your own")
  tab.press("?")
  expect tab.is_visible(role(:dialog)) and tab.has_text(role(:dialog), "Drag a rope to pull it")
  expect tab.has_text(role(:dialog), "use Change to on its card")
  expect tab.has_text(role(:dialog), "click or tap there again to select the next")
  tab.click("Close")
  expect not tab.is_visible(role(:dialog))
}

test "after deleting the part that the keyboard holds, it can pick up the next" {
  tab = open_scene("Counterweight")
  tab.press_in(part("Winch 1"), "enter")
  tab.press("delete")
  tab.focus(part("Car 1"))
  expect tab.count(css(".halo")) == 1
  tab.press("enter")
  expect tab.count(css(".effort")) == 1
}

test "however the keyboard's hold ends, Tab selects a part and Enter picks it up" {
  tab = open_scene("Counterweight")
  tab.focus(part("Winch 1"))
  press_all(tab, "enter up")
  ending = each("enter", "escape", "delete", "ctrl+z", "Reset", "Cut Rope 2", "Three cars")
  if ending[0] is 'A'..='Z' { tab.click(ending) } else { tab.press(ending) }
  tab.focus(part("Car 1"))
  expect tab.texts(css(".inspector h2")) == ["Car 1"] and tab.count(css(".effort")) == 0
  tab.press("enter")
  expect tab.texts(css(".inspector h2")) == ["Car 1"] and tab.count(css(".effort")) == 1
}

test "Enter picks up the part that has the focus, after it has fallen" {
  tab = open_scene("Counterweight")
  tab.click(css(".summary", showing: "Rope 1"))
  tab.click("Cut Rope 1")
  tab.focus(part("Sandbag 1"))
  wait(1s)
  tab.press("enter")
  expect tab.texts(css(".inspector h2")) == ["Sandbag 1"] and tab.count(css(".effort")) == 1
}

test "with each tool, Enter acts on the part that has the focus, wherever it has got to" {
  set_time_limit(3m)
  name = each("Car 1", "Car 3", "Pulley D", "Ring 1")
  tab = open_scene("Three cars")
  tab.click("Cut Rope 1")
  tool = each("escape", "r", "s")
  tab.press(tool)
  tab.focus(part(name))
  wait(1s)
  press_all(tab, "p enter")
  if tool != "escape" { tab.press_in(part("Winch 1"), "enter") }
  match tool {
    "r" => expect tab.texts(css(".knot")) == ["From {name}", "To Winch 1"]
    "s" => expect points_of(tab, css(".glow"))[0].distance_to(position(tab, name)) < 3.61
    else => expect tab.texts(css(".inspector h2")) == [name] and tab.count(css(".effort")) == 1
  }
}

fn hold_key(tab: BrowserTab, key: Str, repeats: Int) {
  tab.key_down(key)
  for _ in 0..repeats { tab.key_repeat(key) }
  tab.key_up(key)
}

test "holding N doesn't use up the steps that Undo can take back" {
  tab = open_scene("Counterweight")
  tab.click("Cut Rope 2")
  tab.focus(part("Car 1"))
  hold_key(tab, "n", 100)
  press_all(tab, "ctrl+z ctrl+z")
  expect tab.is_visible("Cut Rope 2")
}

test "a shortcut of one key does the same whether it's held or pressed" {
  key = each(all_commands.filter(command => not command.keys.contains("+"))).keys
  var screens = List<Text>()
  for repeats in [0, 3] {
    tab = open_tab("/", browser: "with {repeats} repeats")
    tab.click("Pause")
    tab.focus(part("Car 1"))
    hold_key(tab, key, repeats)
    screens.push(tab.screen())
  }

  expect screens[0] == screens[1]
}

test "the keyboard reaches any part's settings by holding it on the way, as the help says" {
  tab = open_scene("Counterweight")
  tab.press_in(part("Car 1"), "enter")
  for _ in 0..30 {
    if not tab.is_focused("Weight") { tab.press("tab") }
  }

  tab.press("escape")
  expect tab.is_focused("Weight") and tab.texts(css(".inspector h2")) == ["Car 1"]
  expect tab.count(css(".effort")) == 0
}
