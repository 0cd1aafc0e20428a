import ./rig { Rig }

test "two passes with nothing between them make a lap of the wheel, or undo each other" {
  var rig = Rig()
  left = rig.add(:ring, Vector(10.0, 30.0), :pinned)
  rig.add_rope(left, Route(), rig.add(:ring, Vector(30.0, 30.0), :pinned))
  wheel = Part(3, :pulley, Vector(20.0, 20.0), :pinned)
  first = Cut { span: 0, point: Vector(18.0, 30.0), side: :counterclockwise }
  second = Cut { ..first, point: Vector(22.0, 30.0) }

  [lap] = spliced(rig.ropes[0], [first, second], wheel, rig.parts).wraps else panic("no one lap")
  expect lap.side == :counterclockwise and lap.angle.is_near(1.25 * tau, 1e-3)
  undone = spliced(rig.ropes[0], [first, Cut { ..second, side: :clockwise }], wheel, rig.parts)
  expect undone.wraps.is_empty()
}
