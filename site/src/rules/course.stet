// The line that a rope takes when it's pulled tight: straight spans, with an arc round each wheel.
import math { pi, tau }
import ./part { Parts, groove_radius }
import ./route { PartId, Route, Side, Wrap }
import ./vector { Vector }

// A rope has to press this far into a groove to catch, so one that only grazes a wheel doesn't
// flicker on and off it.
const catching_depth = 0.002

// One end of a rope, and the part that it's tied to, if it has been tied.
pub data End { point: Vector, part: PartId? = none }

pub data Span { from: Vector, direction: Vector, length: F64 }

pub fn Span.to(self) -> Vector { @from + @direction * @length }
pub fn Span.ends(self) -> List<Vector> { [@from, @to()] }
pub fn Span.along(self, point: Vector) -> F64 { @direction.dot(point - @from) }

// The point that's this far along, but off the span's very ends.
pub fn Span.inside(self, along: F64) -> Vector {
  margin = min(0.1, @length / 2.0)
  @from + @direction * along.clamp(margin, @length - margin)
}

// There's a span before each wheel, and one more after the last.
pub data Course { spans: List<Span>, length: F64 }

pub fn Course.new(start: End, route: Route, finish: End, parts: Parts) -> Course {
  var spans = List<Span>(), length = 0.0
  var center = start.point, radius = 0.0
  for wrap in route.wraps {
    next_center = parts[wrap.wheel].position
    next_radius = groove_radius * wrap.side.sign
    spans.push(tangent(center, radius, next_center, next_radius))
    length += groove_radius * wrap.angle
    center = next_center
    radius = next_radius
  }

  spans.push(tangent(center, radius, finish.point, 0.0))
  for span in spans { length += span.length }
  Course { spans, length }
}

// The span from one circle to another. A radius is positive if the circle is on the rope's left.
fn tangent(from: Vector, from_radius: F64, to: Vector, to_radius: F64) -> Span {
  between = to - from
  shift = to_radius - from_radius
  length = max(between.dot(between) - shift * shift, 0.0).sqrt()
  direction = (between * length - between.left() * shift).direction()
  Span { from: from - direction.left() * from_radius, direction, length }
}

// Brings a route up to date after things have moved, and returns its course. The rope lifts off
// each wheel that it no longer bends round, and catches on each one that has run into it.
//
// A wheel and the rope mustn't close by as much as its radius between two calls. A wheel that has
// touched the rope then still has its center on the side that it came from. For a tick, that's the
// claim `nothing_jumps` in motion.stet.
pub fn follow(start: End, edit route: Route, finish: End, parts: Parts) -> Course {
  // It goes on until there's nothing left to change, or it has made enough changes for each span to
  // have caught and left each part. Any more wait for the next call.
  claim is_settled(start, route, finish, result, parts)
    or Route.catch_on.calls.size + Route.lift_off.calls.size
      >= 2 * (old route.wraps.size + 1) * parts.size

  // There's seldom even one change, but a wheel can run into many laps of a rope at once.
  most_changes = 2 * (route.wraps.size + 1) * parts.size
  for changes in 0..most_changes {
    invariant Route.catch_on.calls.size + Route.lift_off.calls.size == changes

    course = measure(start, edit route, finish, parts)
    if first_lifted(start, route, finish) is some(place) {
      route.lift_off(place)
    } else if first_touch(start, route, finish, course, parts) is some((span, wheel, side)) {
      route.catch_on(span, wheel, side)
    } else {
      return course
    }
  }

  measure(start, edit route, finish, parts)
}

spec fn is_settled(start: End, route: Route, finish: End, course: Course, parts: Parts) -> Bool {
  stops = stops_of(start, route, finish)
  has_none_to_leave(route, stops) and has_none_to_catch(course, stops, parts)
}

// The parts that a rope touches, from its start to its finish.
spec fn stops_of(start: End, route: Route, finish: End) -> [PartId?] {
  [start.part] + route.wraps.map(wrap => some(wrap.wheel)) + [finish.part]
}

// The rope bends away from no wheel on its list, and no wheel comes twice running.
spec fn has_none_to_leave(route: Route, stops: [PartId?]) -> Bool {
  stops.size == route.wraps.size + 2 and every i, wrap in route.wraps {
    not (wrap.angle < 0.0) and stops[i] != wrap.wheel and stops[i + 2] != wrap.wheel
  }
}

// No span touches a wheel, other than those at its own ends.
spec fn has_none_to_catch(course: Course, stops: [PartId?], parts: Parts) -> Bool {
  stops.size == course.spans.size + 1 and every id, wheel in parts {
    every i, span in course.spans {
      if wheel.kind == :pulley and span.side_touched(wheel.position) is not none {
        stops[i] == id or stops[i + 1] == id
      }
    }
  }
}

// Directions only give a wrap's angle up to whole turns, so this takes the one that's nearest to
// what it was. That's how a rope that's wound twice round a wheel stays wound twice.
fn measure(start: End, edit route: Route, finish: End, parts: Parts) -> Course {
  claim result.spans.size == route.wraps.size + 1

  var course = Course(start, route, finish, parts)
  for place in 0..route.wraps.size {
    Wrap { side, angle, .. } = route.wraps[place]
    bend = side.sign * course.spans[place].direction.angle_to(course.spans[place + 1].direction)
    change = (bend - angle + pi).floor_mod(tau) - pi
    route.bend(place, angle + change)
    course.length += groove_radius * change
  }

  course
}

// The part at a stop along the rope, where stop 0 is its start and stop 1 is its first wheel.
fn part_at(start: End, route: Route, finish: End, stop: Int) -> PartId? {
  claim if 0 <= stop <= route.wraps.size + 1 { result == stops_of(start, route, finish)[stop] }

  if stop == 0 { return start.part }
  if stop > route.wraps.size { return finish.part }
  route.wraps[stop - 1].wheel
}

fn first_lifted(start: End, route: Route, finish: End) -> Size? {
  claim if result is none { has_none_to_leave(route, stops_of(start, route, finish)) }

  for place, wrap in route.wraps {
    is_repeat = part_at(start, route, finish, place) == wrap.wheel
      or part_at(start, route, finish, place + 2) == wrap.wheel
    if wrap.angle < 0.0 or is_repeat { return place }
  }

  none
}

fn first_touch(
  start: End,
  route: Route,
  finish: End,
  course: Course,
  parts: Parts,
) -> (Size, PartId, Side)? {
  proved require course.spans.size == route.wraps.size + 1
  claim if result is none {
    has_none_to_catch(course, stops_of(start, route, finish), parts)
  }

  for id, wheel in parts {
    if wheel.kind != :pulley { continue }
    for index, span in course.spans {
      side = span.side_touched(wheel.position) else continue
      is_own =
        part_at(start, route, finish, index) == id or part_at(start, route, finish, index + 1) == id
      if not is_own { return (index, id, side) }
    }
  }

  none
}

fn Span.side_touched(self, center: Vector) -> Side? {
  offset = center - @from
  leftward = @direction.cross(offset)
  if leftward.abs() > groove_radius - catching_depth { return none }
  if not 0.0 < @direction.dot(offset) < @length { return none }
  if leftward > 0.0 { :counterclockwise } else { :clockwise }
}

// The direction from a wheel's center to the middle of the rope that lies on it.
pub fn Course.bearing(self, place: Int, wrap: Wrap) -> Vector {
  Vector.at_angle(@spans[place].direction.angle() + wrap.side.sign * (wrap.angle - pi) / 2.0)
}

// A rope passes under a wheel if the middle of its arc is on the bottom third of the rim, unless
// it's wound right round.
pub fn Course.passes_under(self, place: Int, wrap: Wrap) -> Bool {
  wrap.angle < tau and @bearing(place, wrap).y < -0.5
}

// Points along the whole rope.
pub fn Course.outline(self, route: Route, parts: Parts) -> List<Vector> {
  var points = List<Vector>()
  for i, span in @spans {
    points.append(span.ends())
    wrap = route.wraps.get(i) else break
    points.append(arc(wrap, parts[wrap.wheel].position, span.to()))
  }

  points
}

// Points along the rim where the rope wraps a wheel, leaving out the two ends.
pub fn arc(wrap: Wrap, center: Vector, arrival: Vector) -> List<Vector> {
  pieces = (wrap.angle / 0.2).ceil().to_int_clamped(1, 400)
  first = (arrival - center).angle()
  step = wrap.side.sign * wrap.angle / F64(pieces)
  List.filled_by(
    pieces - 1,
    i => center + Vector.at_angle(first + step * F64(i + 1)) * groove_radius,
  )
}
