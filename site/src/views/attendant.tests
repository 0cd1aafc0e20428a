import test_tabs { becomes_true, css, wait }
import ../helpers { add, drag, open_paused, open_scene, part }

with test_tabs

test "dropping the sandbag sends the operator bouncing past his floor" {
  tab = open_scene("Sandbag drop")
  expect tab.texts(css(".remark")) == ["Second floor, please."]
  drag(tab, "Sandbag 1", Vector(28.5, 22.0))
  wait(400ms)
  tab.pointer_up()
  for remark in ["Whoa!", "That was my floor!", "Ding! Second floor."] {
    expect becomes_true(15s, () => tab.texts(css(".remark")) == [remark])
  }
}

test "an operator who's sent to another floor while paused asks for it, even after a reload" {
  tab = open_paused()
  add(tab, "Car", 20.0, 3.6)
  tab.click("Floor G")
  tab.click("Play")
  expect becomes_true(2s, () => tab.texts(css(".remark")) == ["Ding! Ground floor."])
  tab.click("Pause")
  tab.click("Floor 3")
  expect tab.texts(css(".remark")) == ["Third floor, please."]
  tab.reload()
  tab.click("Your own")
  expect tab.texts(css(".remark")) == ["Third floor, please."]

  tab.focus(part("Car 1"))
  tab.click("Floor G")
  tab.click("Play")
  wait(200ms)
  expect tab.texts(css(".remark")) == ["Ding! Ground floor."]
}
