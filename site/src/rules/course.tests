import ./helpers { passes }
import ./part { Part }

fn wheels_at(centers: [(F64, F64)]) -> Parts {
  var parts = Parts()
  for id, (x, y) in centers { parts[id] = Part(id, :pulley, Vector(x, y), :pinned) }
  parts
}

fn end_at(x: F64, y: F64) -> End { End { point: Vector(x, y) } }

test "a rope over one wheel is two drops and half a circle long" {
  var route = Route([Wrap { wheel: 0, side: :clockwise, angle: 3.0 }])
  course = follow(end_at(8.75, 10.0), edit route, end_at(11.25, 25.0), wheels_at([(10.0, 30.0)]))
  expect course.length.is_near(20.0 + 5.0 + 1.25 * pi, 1e-9)
  expect course.spans[0].to().distance_to(Vector(8.75, 30.0)) < 1e-9
}

test "a rope crosses between two wheels that it passes on opposite sides" {
  var route = Route([
    Wrap { wheel: 0, side: :counterclockwise, angle: 3.0 },
    Wrap { wheel: 1, side: :clockwise, angle: 3.0 },
  ])
  parts = wheels_at([(10.0, 10.0), (12.5, 30.0)])
  course = follow(end_at(8.75, 40.0), edit route, end_at(13.75, 0.0), parts)
  expect course.length.is_near(30.0 + 20.0 + 30.0 + 1.25 * tau, 1e-9)
}

test "a wheel catches a rope on the side that it came from, and lets go on its way back" {
  (rise, side) = each((1.0, Side.clockwise), (-1.0, Side.counterclockwise))
  var route = Route()
  for tick in 0..=120 {
    y = rise * (3.0 - F64((tick - 60).abs()) * 0.1)
    _ = follow(end_at(0.0, 0.0), edit route, end_at(20.0, 0.0), wheels_at([(10.0, y)]))
    expected: List<Side> = if y * rise > -1.25 { [side] } else { [] }
    expect route.wraps.map(wrap => wrap.side) == expected
  }
}

test "a wheel that passes beyond a rope's end doesn't catch it" {
  var route = Route()
  _ = follow(end_at(0.0, 0.0), edit route, end_at(20.0, 0.0), wheels_at([(21.5, 0.5), (-1.5, 0.5)]))
  expect route.wraps.is_empty()
}

test "a rope doesn't wrap the wheel whose axle it leaves" {
  var route = Route()
  start = End { point: Vector(10.0, 10.0), part: 0 }
  course = follow(start, edit route, end_at(13.0, 14.0), wheels_at([(10.0, 10.0)]))
  expect route.wraps.is_empty() and course.length == 5.0
}

test "each lap round a wheel takes one more circumference" {
  var route = Route(), lengths = List<F64>()
  for tick in 0..=300 {
    point = Vector(10.0, 0.0) + Vector.at_angle(pi / 2.0 - F64(tick) * tau / 100.0) * 3.0
    course = follow(end_at(0.0, 0.0), edit route, End { point }, wheels_at([(10.0, 0.0)]))
    lengths.push(course.length)
  }

  expect route.wraps.size == 1 and (lengths[300] - lengths[100]).is_near(2.0 * 1.25 * tau, 1e-9)
}

test "a rope can leave one wheel and catch two others in the same call" {
  var route = Route()
  before = wheels_at([(5.0, 1.4), (15.0, -1.15), (25.0, 1.4)])
  _ = follow(end_at(0.0, 0.0), edit route, end_at(30.0, 0.0), before)
  expect passes(route) == [(1, :clockwise)]

  after = wheels_at([(5.0, 1.2), (15.0, -1.35), (25.0, 1.2)])
  course = follow(end_at(0.0, 0.0), edit route, end_at(30.0, 0.0), after)
  expect passes(route) == [(0, :counterclockwise), (2, :counterclockwise)]
  expect course.spans.size == 3 and course.spans[1].length.is_near(20.0, 1e-9)
}

test "a wheel that runs into many laps of a rope catches them all at once, and leaves them all" {
  laps = each(2, 9, 60)
  var route =
    Route(List.filled_by(laps * 2, i => Wrap { wheel: i % 2, side: :clockwise, angle: pi }))
  for (y, lap) in [(21.4, [0, 1].list()), (21.2, [0, 2, 1].list()), (21.4, [0, 1].list())] {
    parts = wheels_at([(10.0, 18.75), (30.0, 18.75), (20.0, y)])
    _ = follow(end_at(8.75, 0.0), edit route, end_at(31.25, 0.0), parts)
    expect route.wraps.map(wrap => wrap.wheel)
      == List.filled_by(laps * lap.size, i => lap[i % lap.size])
  }
}
