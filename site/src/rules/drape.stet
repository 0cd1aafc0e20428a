// How a slack rope is drawn. Its spare length hangs in curves, and what reaches the ground lies in
// a heap, so the drawing is as long as the rope. The motion takes no notice of it, but a new
// pulley is caught by the rope as it's drawn.
import math { pi, tau }
import ./course { Course, Span, arc }
import ./lie { Leg, Lie }
import ./part { Parts, groove_radius }
import ./rope { Rope }
import ./route { Route, Side }
import ./shaft
import ./vector { Vector }

const pieces = 28
const ground = 0.15

// A sag that meets the ground spreads out along it up to this depth, before any of it is heaped.
const spreading_depth = 24.0

// A loop's sides sag this many feet for each foot that its bottom drops, so a wide loop soon
// becomes the plain sag that it would be without the wheel.
const sag_per_drop = 3.0

// The rope between two points that are held, as it would be if it were tight and as it's drawn. It
// begins with this span, and dips under these wheels, with one more span after each.
pub data Sag {
  span: Size,
  wheels: List<Vector> = [],
  tight: List<Vector>,
  drawn: List<Vector> = [],
}

// The rope from one wheel that holds it to the next, or to an end. `last` is its last span, and
// `spare` is the length that's left over for a heap.
data Bight { last: Size, sags: List<Sag>, spare: F64 }

pub fn drape(rope: Rope, parts: Parts) -> List<Vector> { drape_lie(rope.lie(parts), parts) }

pub fn drape_lie(lie: Lie, parts: Parts) -> List<Vector> {
  var points = List<Vector>()
  for leg in lie.legs {
    for bight in bights(leg, slack_per_share_of(lie), parts) {
      points.append(bight.outline())
      wrap = leg.route.wraps.get(bight.last) else break
      points.append(arc(wrap, parts[wrap.wheel].position, leg.course.spans[bight.last].to()))
    }
  }

  points
}

pub fn sags_of(rope: Rope, parts: Parts) -> List<Sag> {
  lie = rope.lie(parts)
  bights(lie.legs[0], slack_per_share_of(lie), parts).flat_map(bight => bight.sags)
}

fn slack_per_share_of(lie: Lie) -> F64 {
  shares = math.sum_of(lie.legs, leg => math.sum_of(leg.course.spans, share_of_slack))
  -lie.stretch / max(shares, 1e-9)
}

fn Bight.outline(self) -> List<Vector> {
  with_heap([@sags[0].drawn[0]] + @sags.flat_map(sag => sag.drawn[1..].list()), @spare)
}

fn bights(leg: Leg, slack_per_share: F64, parts: Parts) -> List<Bight> {
  Leg { route, course: tight } = leg
  var found = List<Bight>(), first = 0
  for last, span in tight.spans {
    if route.wraps.get(last) is some(wrap) and tight.passes_under(last, wrap) { continue }
    slack = slack_per_share * math.sum_of(tight.spans[first..=last], share_of_slack)
    if first == last {
      found.push(hang(span, last, slack))
    } else {
      sags = between_holds(route, tight, first, last, parts)
      found.push(fitted(last, sags, slack, shaft.height * sag_per_drop, looping))
    }

    first = last + 1
  }

  found
}

// If a point is between the drawn line and the tight one, this is the side on which it's passed.
pub fn Sag.side_round(self, point: Vector) -> Side? {
  difference = passes_below(@drawn, point) - passes_below(@tight, point)
  if difference == 0 { return none }
  if difference > 0 { :counterclockwise } else { :clockwise }
}

// How many more times a line goes below a point from left to right than from right to left.
fn passes_below(line: [Vector], point: Vector) -> Int {
  var count = 0
  for i in 1..line.size {
    (from, to) = (line[i - 1], line[i])
    if (from.x < point.x) == (to.x < point.x) { continue }
    height = from.y + (to.y - from.y) * (point.x - from.x) / (to.x - from.x)
    if height < point.y {
      count += if from.x < to.x { 1 } else { -1 }
    }
  }

  count
}

// The weight of an upright span draws most of the slack out of a level one.
fn share_of_slack(span: Span) -> F64 { span.length * (0.1 + span.direction.y.abs()) }

fn hang(span: Span, index: Size, slack: F64) -> Bight {
  sag = Sag { span: index, tight: span.ends() }
  deepest = max(depth_to_ground(span), spreading_depth)
  fitted(index, [sag], slack, deepest, (_, depth) => sagging(span, depth))
}

// The depth at which a span's parabola touches the shaft's floor, which is just under `ground`.
fn depth_to_ground(span: Span) -> F64 {
  math.sum_of(span.ends(), end => max(end.y, 0.0).sqrt()).powi(2) / 4.0
}

// Draws these sags at the depth that takes up the slack.
fn fitted(
  last: Size,
  take sags: List<Sag>,
  slack: F64,
  most_depth: F64,
  shape: fn(Sag, F64) -> List<Vector>,
) -> Bight {
  if slack < 0.002 {
    return Bight { last, sags: sags.map(sag => Sag { ..sag, drawn: sag.tight }), spare: 0.0 }
  }

  length = math.sum_of(sags, sag => length_of(sag.tight)) + slack
  spare = max(length - math.sum_of(sags, sag => length_of(shape(sag, most_depth))), 0.0)
  var shallow = if spare > 0.0 { most_depth } else { 0.0 }, deep = most_depth
  while deep - shallow > 0.002 {
    middle = (shallow + deep) / 2.0
    is_short = math.sum_of(sags, sag => length_of(shape(sag, middle))) < length
    if is_short { shallow = middle } else { deep = middle }
  }

  for edit sag in sags { sag.drawn = shape(sag, shallow) }
  Bight { last, sags, spare }
}

fn sagging(span: Span, depth: F64) -> List<Vector> {
  // An upright span bows a little to one side, or its sag would be hidden along its own line.
  droop = Vector(0.22 * span.direction.y * span.direction.y.abs(), -1.0) * depth
  var points: List<Vector> = [span.from]
  for i in 1..pieces {
    share = F64(i) / F64(pieces)
    point =
      span.from + span.direction * (span.length * share) + droop * (4.0 * share * (1.0 - share))
    points.push(Vector(point.x.clamp(0.15, shaft.width - 0.15), max(point.y, ground)))
  }

  points + [span.to()]
}

// A rope that passes under a wheel falls away from its lower half. Wherever it lies on the upper
// half, it's held.
fn between_holds(route: Route, tight: Course, first: Size, last: Size, parts: Parts) -> List<Sag> {
  var sags = List<Sag>(), sag = Sag { span: first, tight: [tight.spans[first].from] }
  for place in first..last {
    wrap = route.wraps[place]
    (center, arrival) = (parts[wrap.wheel].position, tight.spans[place].to())
    var span = place
    for point in [arrival] + arc(wrap, center, arrival) + [tight.spans[place + 1].from] {
      sag.tight.push(point)
      if point.y >= center.y {
        sags.push(replace(edit sag, Sag { span, tight: [point] }))
      } else if span == place {
        sag.wheels.push(center)
        span += 1
      }
    }
  }

  sag.tight.push(tight.spans[last].to())
  sags + [sag]
}

// The rope hangs in parabolas, and is weighed down by a ghost of each wheel that has dropped below
// the real one. That keeps it under the wheel, and gives a narrow loop a round bottom where a
// parabola would come to a point.
fn looping(sag: Sag, depth: F64) -> List<Vector> {
  if sag.wheels.is_empty() { return sag.tight }
  (from, to) = (sag.tight[0], sag.tight[sag.tight.size - 1])
  width = to.x - from.x
  bend = min(4.0 * depth / (width * width), 0.25 / groove_radius)
  (left, right) = (min(from.x, to.x), max(from.x, to.x))
  rims = sag.wheels
    .flat_map(center => lower_rim(center, depth / sag_per_drop, left, right))
    .filter(point => left < point.x < right)
    .sorted_by(point => point.x * width)

  // With bend * x² taken off each height those parabolas are straight, so this is a convex hull.
  var touched = List<Vector>()
  for point in [from] + rims + [to] {
    next = Vector(point.x, point.y - bend * point.x.powi(2))
    while touched is [.., a, b] and (b - a).cross(next - b) * width <= 0.0 { _ = touched.pop() }
    touched.push(next)
  }

  var points = List<Vector>()
  for i in 1..touched.size {
    reach = touched[i] - touched[i - 1]
    steps = (reach.x.abs() * 2.0).ceil().to_int_clamped(1, 200)
    for step in 0..steps {
      point = touched[i - 1] + reach * (F64(step) / F64(steps))
      points.push(Vector(point.x, max(point.y + bend * point.x.powi(2), ground)))
    }
  }

  points + [to]
}

// The lower half of a wheel's groove, once it has dropped this far or reached the ground. A loop
// from `left` to `right` may miss its very bottom, and then it has to go lower to get the loop
// there.
fn lower_rim(center: Vector, drop: F64, left: F64, right: F64) -> List<Vector> {
  missed_by = (center.x - center.x.clamp(left, right)).abs()
  dropped = Vector(center.x, max(center.y - drop, groove_radius + ground - missed_by))
  List.filled_by(
    pieces + 1,
    i => dropped - Vector.at_angle(F64(i) * pi / F64(pieces)) * groove_radius,
  )
}

// Adds flat loops at the lowest point, until they've used up the spare length.
fn with_heap(points: [Vector], spare: F64) -> List<Vector> {
  var lowest = 0
  for i, point in points {
    if point.y < points[lowest].y { lowest = i }
  }

  var heaped = points[..=lowest].list(), remaining = spare, count = 0.0
  while remaining > 0.0 {
    turn = flat_loop(1.3 + 0.4 * (count * 2.4).sin(), min(0.25 + 0.06 * count, 0.8))
    share = min(remaining / length_of(turn), 1.0)
    heaped.append(turn.map(offset => points[lowest] + offset * share))
    remaining -= length_of(turn)
    count += 1.0
  }

  heaped + points[lowest + 1..]
}

// An ellipse that stands on the origin, and starts and ends there.
fn flat_loop(half_width: F64, half_height: F64) -> List<Vector> {
  List.filled_by(17, i => {
    spoke = Vector.at_angle(F64(i) * tau / 16.0 - pi / 2.0)
    Vector(spoke.x * half_width, (spoke.y + 1.0) * half_height)
  })
}

pub fn length_of(points: [Vector]) -> F64 {
  var length = 0.0
  for i in 1..points.size { length += points[i - 1].distance_to(points[i]) }
  length
}
