fn at(kind: Kind, x: F64, y: F64) -> Part { Part(0, kind, Vector(x, y), :loose) }

test "the gap between two wheels runs from rim to rim" {
  gap = at(:pulley, 10.0, 10.0).gap_to(at(:pulley, 7.0, 14.0))
  expect gap.width.is_near(5.0 - 2.9, 1e-9)
  expect gap.normal.distance_to(Vector(-0.6, 0.8)) < 1e-9
}

test "a sandbag that has sunk into a car's roof is pushed straight up" {
  gap = at(:car, 10.0, 10.0).gap_to(at(:sandbag, 11.0, 15.0))
  expect gap.width.is_near(-0.2, 1e-9) and gap.normal == Vector(0.0, 1.0)
}

expect at(:car, 10.0, 10.0).distance_to(Vector(6.5, 11.0)).is_near(1.0, 1e-9)
expect Kind.car.kept_inside(Vector(-5.0, 99.0)) == Vector(2.5, 41.4)

expect [1, 26, 28].map(number => Part { ..at(:pulley, 0.0, 0.0), number }.mark())
  == ["A", "Z", "AB"]
