import ./helpers { passes }

test "wheels join and leave a route without disturbing the others" {
  var route = Route()
  route.catch_on(0, 7, :clockwise)
  route.catch_on(1, 9, :clockwise)
  route.catch_on(1, 8, :counterclockwise)
  expect passes(route) == [(7, :clockwise), (8, :counterclockwise), (9, :clockwise)]

  route.lift_off(0)
  expect passes(route) == [(8, :counterclockwise), (9, :clockwise)]
  expect passes(route.reversed()) == [(9, :counterclockwise), (8, :clockwise)]
}
