import test_tabs { becomes_true, css, wait }
import ../helpers { add, drag, open_paused, open_rig, open_scene, part }
import ../rules/operator { Mood, Operator }
import ../rules/rig { Rig }
import ../rules/vector { Vector }

with test_tabs

test "dropping the sandbag sends the operator bouncing past his floor" {
  tab = open_scene("Sandbag drop")
  expect tab.texts(css(".remark")) == ["Second floor, please."]
  drag(tab, "Sandbag 1", Vector(28.5, 22.0))
  wait(400ms)
  tab.pointer_up()
  for remark in ["Whoa!", "That was my floor!", "Ding! Second floor."] {
    expect becomes_true(15s, () => tab.texts(css(".remark")) == [remark])
  }
}

test "an operator who's sent to another floor while paused asks for it, even after a reload" {
  tab = open_paused()
  add(tab, "Car", 20.0, 3.6)
  tab.click("Floor G")
  tab.click("Play")
  expect becomes_true(2s, () => tab.texts(css(".remark")) == ["Ding! Ground floor."])
  tab.click("Pause")
  tab.click("Floor 3")
  expect tab.texts(css(".remark")) == ["Third floor, please."]
  tab.reload()
  tab.click("Your own")
  expect tab.texts(css(".remark")) == ["Third floor, please."]

  tab.focus(part("Car 1"))
  tab.click("Floor G")
  tab.click("Play")
  wait(200ms)
  expect tab.texts(css(".remark")) == ["Ding! Ground floor."]
}

// An older save may have any mood with any floor.
test "whatever his mood was, he speaks of a floor as reached only if it's the one he got to" {
  (mood, level, saved_floor) = (each(Mood.all), each(0, 2), each(0, 2))
  var rig = Rig()
  rig.add(:car, Vector(20.0, 3.6 + 9.0 * F64(level)), :pinned)
  rig.parts[1].operator = Operator { floor: saved_floor, mood }
  tab = open_rig(rig, is_paused: true)
  tab.focus(part("Car 1"))
  for floor in [saved_floor, 3, 2, 1, 0] {
    tab.click(["Floor G", "Floor 1", "Floor 2", "Floor 3"][floor])
    remark = tab.texts(css(".remark"))[0]
    is_pleased = tab.attribute(css(".remark"), "data-mood") == "arrived"
    expect remark.starts_with("Ding!") == is_pleased
    if floor != level { expect not is_pleased }
    if floor != saved_floor { expect remark != "That was my floor!" }
    if mood == :arrived and floor == level == saved_floor { expect is_pleased }
  }
}
