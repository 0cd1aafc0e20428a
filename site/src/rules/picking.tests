import ./scenes { Scene }

test "a point picks the car, spring, wheel or rope that it's on" {
  rig = Scene.three_cars.rig()
  expect thing_at(rig, Vector(7.0, 18.0)) == :part(1)
  expect thing_at(rig, Vector(7.2, 23.2)) == :spring(1)
  expect thing_at(rig, Vector(5.75, 26.2)) == :part(2)
  expect thing_at(rig, Vector(5.5, 35.0)) == :rope(1)
  expect thing_at(rig, Vector(13.0, 35.0)) is none
  expect part_at(rig, Vector(5.5, 35.0)) is none
}

expect thing_at(Rig(), Vector {}) is none and part_at(Rig(), Vector {}) is none

test "each knot can be picked, and so can the part that it's tied to, by its middle" {
  rig = each(Scene.all[..5]).rig()
  for rope in rig.ropes {
    for knot in knots(rig, rope) {
      part = rig.parts[rope.part_at(knot.end)]
      expect knot_at(rig, rope, knot.point) == knot.end and part.distance_to(knot.point) < 0.6
      expect knot_at(rig, rope, part.position) is none
    }
  }
}

test "lines are picked together only where they lie together, and not on a part" {
  var rig = Rig()
  for (x, y) in [(20.0, 40.0), (20.0, 10.0), (26.0, 10.0)] { rig.add(:ring, Vector(x, y), :pinned) }
  rig.add_spring(1, 2)
  rig.add_rope(1, route.Route(), 3)
  expect lines_at(rig, Vector(20.0, 38.0)) == [:rope(1), :spring(1)]
  expect lines_at(rig, Vector(20.0, 36.0)) == [:spring(1)]
  expect lines_at(rig, Vector(20.8, 36.0)) == [:rope(1)]
  expect lines_at(rig, Vector(20.0, 39.8)).is_empty()
}
