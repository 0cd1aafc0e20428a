import ./helpers { crossings, passes }
import ./part { Part }
import ./route { Side }

const centers = [Vector(10.3, 20.1), Vector(20.3, 10.2), Vector(30.3, 20.3), Vector(23.21, 10.3)]

// The wheels are 0 to 3, and the last touches the second. The rope starts at ring 9.
fn board() -> Parts {
  var parts = Parts()
  for id, center in centers { parts[id] = Part(id, :pulley, center, :pinned) }
  parts[9] = Part(9, :ring, Vector(2.0, 15.0), :pinned)
  parts
}

fn led_through(points: [(F64, F64)]) -> List<(PartId, Side)> {
  parts = board()
  var thread = Thread(9, parts)
  for (x, y) in points { thread.lead(Vector(x, y), parts) }
  passes(thread.route)
}

test "a rope that's led over, under and over lists those wheels in that order" {
  expect led_through([
    (10.0, 25.0), (18.0, 5.0), (26.0, 5.0), (28.0, 25.0), (35.0, 25.0), (35.0, 5.0),
  ]) == [(0, :clockwise), (1, :counterclockwise), (3, :counterclockwise), (2, :clockwise)]
}

test "going back the same way unwinds it" {
  expect led_through([(10.0, 25.0), (18.0, 5.0), (26.0, 5.0), (18.0, 5.0), (10.0, 25.0)]).is_empty()
}

test "the tip gets past a wheel that it meets head on" {
  parts = board()
  var thread = Thread(9, parts)
  thread.lead(Vector(2.0, 20.1), parts)
  thread.lead(Vector(15.0, 20.1), parts)
  expect thread.tip.distance_to(Vector(15.0, 20.1)) < 1e-6
}

test "a long rope that's swept just beyond a wheel catches it on the near side" {
  var parts = Parts()
  parts[1] = Part(1, :ring, Vector(1.0, 20.0), :pinned)
  parts[2] = Part(2, :pulley, Vector(41.0, 20.0), :pinned)
  var thread = Thread(1, parts)
  thread.lead(Vector(42.3, 25.0 + F64(each(0..40)) * 0.037), parts)
  thread.lead(Vector(42.3, 10.0), parts)
  expect passes(thread.route) == [(2, :clockwise)]
}

test "when the hand crosses a wheel's axle, the tip goes right round to the far side" {
  parts = board()
  var thread = Thread(9, parts)
  for x in [2.0, 10.25, 10.35] { thread.lead(Vector(x, 20.1), parts) }
  expect thread.tip.distance_to(Vector(10.3 + 1.28, 20.1)) < 1e-6
}

test "going round one wheel doesn't throw the tip onto the wrong side of the next" {
  expect led_through([(39.467, 29.963), (17.096, 6.537)]) == [(1, :clockwise)]
}

test "however it's led, the tight rope passes every wheel as the hand did" (moves: List<(u8, u8)>) {
  parts = board()
  var thread = Thread(9, parts), trail: List<Vector> = [thread.tip]
  for (x, y) in moves {
    // This scatters small numbers over the board, and off the lines through the wheels' centers.
    target = Vector((F64(x) * 17.137).floor_mod(40.0), (F64(y) * 11.713).floor_mod(30.0))
    thread.lead(target, parts)
    trail.push(target)
  }

  trail.push(thread.tip)
  tight = thread.course(parts).outline(thread.route, parts)
  expect crossings(tight, parts) == crossings(trail, parts)
  expect thread.route.wraps.all(wrap => wrap.angle >= 0.0)
}
