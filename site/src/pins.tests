// A pinned part moves only when it's dragged.
import math { tau }
import random
import test_tabs { BrowserTab, css, wait }
import ./helpers {
  Pointer, add, drag, move_with, open_paused, open_rig, part, point_at, position, press_with,
  release_with, tie,
}
import ./rules/helpers as model
import ./rules/part as parts { Kind }
import ./rules/rig { Rig }
import ./rules/route { Route }
import ./rules/vector { Vector }

with test_tabs

test "a click on a plank under four pianos opens its card, and changes nothing" {
  set_time_limit(3m)
  tab = open_paused()
  add(tab, "Plank", 22.0, 15.0)
  put_at = position(tab, "Plank 1")
  for y in [18.4, 24.5, 30.6, 36.7] { add(tab, "Piano", 22.0, y) }
  tab.click("Play")
  wait(2s)
  point_at(tab, Vector(22.0, 15.0))
  tab.pointer_down()
  wait(2s)
  point_at(tab, Vector(22.1, 15.0))
  tab.pointer_up()
  expect tab.texts(css(".inspector h2")) == ["Plank 1"]
  wait(10s)
  expect position(tab, "Plank 1") == put_at
  expect position(tab, "Piano 4").y.is_near(36.35, 0.05)

  tab.click("Undo")
  expect tab.count(part("Piano 4")) == 0
}

test "a loaded pulley stays put while it's held with Enter" {
  set_time_limit(3m)
  tab = open_paused()
  add(tab, "Fixed pulley", 22.0, 40.0)
  for x in [20.0, 24.0] {
    add(tab, "Sandbag", x, 20.0)
    tab.type("Weight", "1500")
  }

  tie(tab, [(20.0, 20.0), (19.0, 43.0), (25.0, 43.0), (24.0, 20.0)])
  tab.click("Play")
  tab.press_in(part("Pulley A"), "enter")
  wait(10s)
  tab.press("escape")
  expect position(tab, "Pulley A") == Vector(22.0, 40.0)
  expect helpers.number_in(tab, css(".state")).is_near(1500.0, 2.0)
}

test "a press on a pinned part shows what it bears, and a drag of over half a foot moves it" {
  tab = open_paused()
  add(tab, "Ring", 22.0, 42.0)
  add(tab, "Piano", 22.0, 20.0)
  tie(tab, [(22.0, 42.0), (22.0, 20.0)])
  tab.click("Play")
  wait(3s)
  drag(tab, "Ring 1", Vector(22.4, 42.0))
  wait(200ms)
  expect tab.texts(css(".effort")) == ["980 lb"] and position(tab, "Ring 1") == Vector(22.0, 42.0)
  for x in [22.6, 22.2] {
    point_at(tab, Vector(x, 42.0))
    wait(1s)
    expect position(tab, "Ring 1").distance_to(Vector(x, 42.0)) < 0.02
  }
}

// Ring 1 is at (22, 42), and holds more than a hand can.
fn open_four_hanging_pianos() -> BrowserTab {
  tab = open_paused()
  add(tab, "Ring", 22.0, 42.0)
  for x in [11.5, 18.5, 25.5, 32.5] {
    add(tab, "Piano", x, 20.0)
    tie(tab, [(22.0, 42.0), (x, 20.0)])
  }

  tab.click("Play")
  wait(3s)
  tab
}

test "a ring that's too heavy to drag stops sinking when it's let go, and Undo puts it back" {
  set_time_limit(3m)
  tab = open_four_hanging_pianos()
  drag(tab, "Ring 1", Vector(25.0, 42.0))
  wait(333ms)
  tab.pointer_up()
  let_go_at = position(tab, "Ring 1")
  expect let_go_at.x > 22.5 and let_go_at.y < 42.0
  wait(10s)
  expect position(tab, "Ring 1").y >= let_go_at.y - 0.5

  tab.click("Undo")
  expect position(tab, "Ring 1") == Vector(22.0, 42.0) and tab.count(css(".state")) == 4
}

// Ways for a part to bear more than a hand can. A hanging pulley bears it `on_a_nail`.
type Burden = stacked | on_ropes | on_springs | pulled_up | on_a_nail

const middle = Vector(22.0, 22.0)

// Part 1 is in the middle of the shaft, and bears three sandbags of 1,500 lb.
fn burdened(burden: Burden, edit dice: random.Rng) -> Rig {
  kinds: List<Kind> = match burden {
    :stacked => [:plank, :piano]
    :on_a_nail => [:pulley]
    else => [:ring, :pulley, :sandbag]
  }

  var rig = Rig()
  rig.add(
    kinds[dice.below(kinds.size)],
    middle,
    if burden == :on_a_nail { :waiting } else { :pinned },
  )
  for i in 0..3 {
    (across, height) = (F64(i - 1) * 3.0, 22.0 + rig.parts[1].kind.half_height + 1.7 + F64(i) * 3.3)
    place = match burden {
      :stacked => Vector(22.0, height)
      :pulled_up => Vector(38.0 + across, 20.0)
      else => Vector(22.0 + across, 14.0)
    }

    bag = rig.add(:sandbag, place, :loose)
    rig.parts[bag].pounds = 1500
    match burden {
      :stacked => {}
      :on_springs => rig.springs[rig.add_spring(1, bag) - 1].stiffness = 1000
      :on_ropes | :on_a_nail => rig.add_rope(1, Route(), bag)
      :pulled_up => {
        wheel = rig.add(:pulley, Vector(place.x - 1.25, 43.0 - F64(2 - i) * 4.0), :pinned)
        rig.add_rope(1, model.passing([(wheel, :clockwise)]), bag)
      }
    }
  }

  model.run(edit rig, 3.0)
  rig
}

test "however a loaded part is held, running or paused, it stays put until it's dragged" {
  set_time_limit(3m)
  (burden, pointer) = (each(Burden.all), each(Pointer.all))
  var dice = random.new(Int(burden) * 3 + Int(pointer))
  rig = burdened(burden, edit dice)
  name = rig.parts[1].name()
  tab = open_rig(rig, is_paused: dice.below(2) == 0)
  if pointer == :keyboard { tab.focus(part(name)) }
  always(
    () => position(tab, name) == middle,
    () => {
      press_with(tab, pointer, middle)
      wait(300ms)
      move_with(tab, pointer, middle, Vector.at_angle(dice.float() * tau) * 0.48)
      wait(300ms)
      tab.press("p")
      wait(300ms)
      release_with(tab, pointer)
      wait(300ms)
    },
  )
  expect tab.texts(css(".inspector h2")) == [name] and tab.is_disabled("Undo")
}

test "a part that's pinned while the hand is on it stays there" {
  var dice = random.new(0)
  rig = burdened(:on_ropes, edit dice)
  name = rig.parts[1].name()
  tab = open_rig(rig)
  tab.press_in(part(name), "enter")
  tab.press("n")
  wait(500ms)
  tab.press("n")
  pinned_at = position(tab, name)
  expect pinned_at.y < 21.5
  wait(500ms)
  tab.press("enter")
  wait(500ms)
  expect position(tab, name) == pinned_at
}

// It may go on to where it was dropped, but no load may take it anywhere else.
fn is_on_the_way(place: Vector, from: Vector, to: Vector) -> Bool {
  min(from.x, to.x) - 0.3 <= place.x <= max(from.x, to.x) + 0.3
    and min(from.y, to.y) - 0.3 <= place.y <= max(from.y, to.y) + 0.3
}

test "wherever a loaded part is dragged, it stops giving way once it's let go" {
  set_time_limit(3m)
  (burden, is_paused) = (each(Burden.all), each(false, true))
  var dice = random.new(Int(burden) * 2 + (if is_paused { 1 } else { 0 }))
  rig = burdened(burden, edit dice)
  (name, pointer) = (rig.parts[1].name(), Pointer.all[dice.below(3)])
  by = Vector([-5.0, 1.0, 5.0][dice.below(3)], [-2.0, 0.0, 2.0][dice.below(3)])
  tab = open_rig(rig, is_paused: is_paused)
  if pointer == :keyboard { tab.focus(part(name)) }
  press_with(tab, pointer, middle)
  move_with(tab, pointer, middle, by)
  wait(50ms * dice.below(6))
  release_with(tab, pointer)
  let_go_at = position(tab, name)
  always(
    () => is_on_the_way(position(tab, name), let_go_at, middle + by),
    () => {
      wait(200ms)
      if is_paused { tab.press("p") }
      wait(1500ms)
    },
  )
}
