// Choosing among springs and ropes that lie along one another.
import math { tau }
import random
import test_tabs { BrowserTab, css, wait }
import ./helpers {
  Pointer, add, click_at, itinerary, move_with, open_paused, open_rig, part, press_all, press_with,
  release_with, tie,
}
import ./rules/rig { Rig }
import ./rules/route { Route }
import ./rules/vector { Vector }

with test_tabs

// The names on the cards of whatever is selected.
fn selected(tab: BrowserTab) -> Text {
  tab.texts(css(".inspector h2, .chosen strong")).join(" and ")
}

// Two springs and a rope join a ring at (20, 40) to a sandbag at (20, 25).
fn open_bundle() -> BrowserTab {
  tab = open_paused()
  add(tab, "Ring", 20.0, 40.0)
  add(tab, "Sandbag", 20.0, 25.0)
  for _ in 0..2 {
    add(tab, "Spring", 20.0, 40.0)
    click_at(tab, Vector(20.0, 25.0))
  }

  tie(tab, [(20.0, 40.0), (20.0, 25.0)])
  click_at(tab, Vector(5.0, 5.0))
  tab
}

test "clicks on two springs and a rope select each in turn" {
  set_time_limit(2m)
  tab = open_bundle()
  for name in ["Rope 1", "Spring 1", "Spring 2", "Rope 1"] {
    click_at(tab, Vector(20.0, 33.0))
    expect selected(tab) == name
  }
}

test "the keyboard alone sets the second spring's stiffness, and leaves the first's" {
  set_time_limit(2m)
  tab = open_bundle()
  tab.focus(part("Ring 1"))
  press_all(tab, "shift+down shift+down down enter enter enter enter enter")
  expect selected(tab) == "Spring 2"
  tab.press("tab")
  expect tab.is_focused("Stiffness")
  press_all(tab, "right ".repeat(6) + "escape")
  expect selected(tab) == "Spring 2" and tab.texts(css(".amount")) == ["600 lb/ft"]

  tab.focus(part("Ring 1"))
  press_all(tab, "shift+down shift+down down enter enter enter")
  expect selected(tab) == "Spring 1" and tab.texts(css(".amount")) == ["300 lb/ft"]
}

// This is where the keyboard's pointer begins.
const middle = Vector(22.0, 22.5)

// So many springs and ropes run through the middle, between the same two rings. If they're short, a
// selected rope's knots are there too.
fn bundle(springs: Int, ropes: Int, edit dice: random.Rng) -> Rig {
  var rig = Rig()
  reach = Vector.at_angle(dice.float() * tau) * [1.8, 12.0][dice.below(2)]
  for end in [middle - reach, middle + reach] { rig.add(:ring, end, :pinned) }
  for _ in 0..springs { rig.add_spring(1, 2) }
  for _ in 0..ropes { rig.add_rope(2, Route(), 1) }
  rig
}

fn open_at_middle(rig: Rig, pointer: Pointer, edit dice: random.Rng) -> BrowserTab {
  tab = open_rig(rig, is_paused: dice.below(2) == 0)
  if pointer == :keyboard {
    tab.focus(css("#shaft"))
    press_all(tab, "up down")
  }

  tab
}

// Where there's no rope to take hold of, one press of Enter is a whole click.
fn click_middle(tab: BrowserTab, pointer: Pointer, rig: Rig) {
  press_with(tab, pointer, middle)
  if pointer != :keyboard or not rig.ropes.is_empty() { release_with(tab, pointer) }
}

test "however many lie together, clicks, taps and Enter go round them all, and change nothing" {
  set_time_limit(3m)
  ((springs, ropes), pointer) = (each((3, 0), (0, 3), (1, 1), (2, 2)), each(Pointer.all))
  var dice = random.new(springs * 3 + Int(pointer))
  rig = bundle(springs, ropes, edit dice)
  tab = open_at_middle(rig, pointer, edit dice)
  var chosen = List<Text>()
  for _ in 0..=springs + ropes {
    click_middle(tab, pointer, rig)
    chosen.push(selected(tab))
  }

  names = rig.springs.map(spring => spring.name()) + rig.ropes.map(rope => rope.name())
  expect chosen[1..].sorted() == names.sorted() and chosen.first() == chosen.last()
  expect tab.is_disabled("Undo")
}

test "whichever is selected, a drag there pulls a rope, and that's the selected one if it can be" {
  set_time_limit(3m)
  (clicks, pointer) = (each(0..5), each(Pointer.mouse, Pointer.keyboard))
  var rig = Rig(), dice = random.new(clicks)
  for y in [10.0, 35.0] { rig.add(:ring, Vector(22.0, y), :pinned) }
  for _ in 0..2 {
    rig.add_spring(1, 2)
    rig.add_rope(1, Route(), 2)
  }

  tab = open_at_middle(rig, pointer, edit dice)
  for _ in 0..clicks { click_middle(tab, pointer, rig) }
  press_with(tab, pointer, middle)
  pressed = selected(tab)
  move_with(tab, pointer, middle, Vector(2.0, 0.0))
  wait(200ms)
  pulled = if pressed.starts_with("Rope") { pressed } else { "Rope 1" }
  expect selected(tab) == pulled and itinerary(tab).has("Through your hand")
  release_with(tab, pointer)
  expect selected(tab) == pulled
}
