import test_tabs { becomes_true, css, wait }
import ../helpers { drag, open_scene }

with test_tabs

test "dropping the sandbag sends the operator bouncing past his floor" {
  tab = open_scene("Sandbag drop")
  expect tab.texts(css(".remark")) == ["Second floor, please."]
  drag(tab, "Sandbag 1", Vector(28.5, 22.0))
  wait(400ms)
  tab.pointer_up()
  for remark in ["Whoa!", "That was my floor!", "Ding! Second floor."] {
    expect becomes_true(15s, () => tab.texts(css(".remark")) == [remark])
  }
}
