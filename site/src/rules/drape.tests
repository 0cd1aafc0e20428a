test "a span is drawn at its full length, between its ends and above the ground" {
  (from, slack) = (Vector(20.0, each(1.0, 30.0)), each(0.0, 0.1, 5.0, 150.0))
  span = Span {
    from,
    direction: Vector.at_angle(each(0.0, 1.0, pi / 2.0, 2.5)),
    length: each(0.0, 12.0),
  }

  points = hang(span, slack)
  expect length_of(points).is_near(span.length + slack, 0.01)
  expect points.first() == from and points.last() == span.to()
  expect points.all(point => point.y >= 0.0)
}

test "a level span sags in the middle, by the textbook amount for a shallow curve" {
  points = hang(Span { from: Vector(5.0, 30.0), direction: Vector(1.0, 0.0), length: 30.0 }, 0.2)
  expect points[pieces / 2].distance_to(Vector(20.0, 30.0 - (3.0 * 30.0 * 0.2 / 8.0).sqrt())) < 0.02
}
