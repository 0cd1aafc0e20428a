// How a slack rope is drawn. Its spare length hangs in curves, and what reaches the ground lies in
// a heap, so the drawing is as long as the rope. None of this affects the motion.
import math { pi, tau }
import ./course { Course, Span, arc }
import ./part { Parts, groove_radius }
import ./rope { Rope }
import ./shaft
import ./vector { Vector }

const pieces = 28
const deepest_sag = 24.0
const ground = 0.15

// Less slack than this isn't drawn.
const least_slack = 0.002

// A loop's sides sag this many feet for each foot that its bottom drops, so a wide loop soon
// becomes the plain sag that it would be without the wheel.
const sag_per_drop = 3.0

// `spare` is the length that's left over for a heap.
data Curve { points: List<Vector>, spare: F64 = 0.0 }

// The rope from one thing that holds it to the next, which is spans `first` to `last`. It passes
// under the wheels between those.
data Bight { first: Size, last: Size, curve: Curve }

pub fn drape(rope: Rope, parts: Parts) -> List<Vector> {
  tight = rope.course(parts)
  var points = List<Vector>()
  for bight in bights(rope, tight, parts) {
    points.append(with_heap(bight.curve.points, bight.curve.spare))
    wrap = rope.route.wraps.get(bight.last) else break
    points.append(arc(wrap, parts[wrap.wheel].position, tight.spans[bight.last].to()))
  }

  points
}

fn bights(rope: Rope, tight: Course, parts: Parts) -> List<Bight> {
  slack_per_share = -rope.stretch(tight) / max(math.sum_of(tight.spans, share_of_slack), 1e-9)
  var found = List<Bight>(), first = 0
  for last, span in tight.spans {
    if rope.route.wraps.get(last) is some(wrap) and tight.passes_under(last, wrap) { continue }
    slack = slack_per_share * math.sum_of(tight.spans[first..=last], share_of_slack)
    curve = if first == last {
      hang(span, slack)
    } else {
      hang_below(marks_along(rope, tight, first, last, parts), slack)
    }

    found.push(Bight { first, last, curve })
    first = last + 1
  }

  found
}

// The weight of an upright span draws most of the slack out of a level one.
fn share_of_slack(span: Span) -> F64 { span.length * (0.1 + span.direction.y.abs()) }

fn hang(span: Span, slack: F64) -> Curve {
  if slack < least_slack { return Curve { points: span.ends() } }
  fitted(span.length + slack, deepest_sag, depth => sagging(span, depth))
}

fn hang_below(marks: [Mark], slack: F64) -> Curve {
  points = marks.map(mark => mark.point)
  if slack < least_slack { return Curve { points } }
  fitted(length_of(points) + slack, shaft.height * sag_per_drop, depth => looping(marks, depth))
}

// Finds the depth at which a shape has this length.
fn fitted(length: F64, most_depth: F64, shape: fn(F64) -> List<Vector>) -> Curve {
  deepest = shape(most_depth)
  spare = length - length_of(deepest)
  if spare > 0.0 { return Curve { points: deepest, spare } }

  var shallow = 0.0, deep = most_depth
  while deep - shallow > 0.002 {
    middle = (shallow + deep) / 2.0
    if length_of(shape(middle)) < length { shallow = middle } else { deep = middle }
  }

  Curve { points: shape(shallow) }
}

fn sagging(span: Span, depth: F64) -> List<Vector> {
  // An upright span bows a little to one side, or its sag would be hidden along its own line.
  droop = Vector(0.22 * span.direction.y * span.direction.y.abs(), -1.0) * depth
  var points: List<Vector> = [span.from]
  for i in 1..pieces {
    share = F64(i) / F64(pieces)
    point =
      span.from + span.direction * (span.length * share) + droop * (4.0 * share * (1.0 - share))
    points.push(Vector(point.x.clamp(0.15, shaft.width - 0.15), max(point.y, ground)))
  }

  points + [span.to()]
}

// A point on a bight's tight line. One on the lower half of a wheel is free to fall away from it,
// and has that wheel's center. The rest are held.
data Mark { point: Vector, under: Vector? = none }

fn marks_along(rope: Rope, tight: Course, first: Int, last: Int, parts: Parts) -> List<Mark> {
  var marks: List<Mark> = [Mark { point: tight.spans[first].from }]
  for place in first..last {
    wrap = rope.route.wraps[place]
    (center, arrival) = (parts[wrap.wheel].position, tight.spans[place].to())
    for point in [arrival] + arc(wrap, center, arrival) + [tight.spans[place + 1].from] {
      marks.push(Mark { point, under: if point.y < center.y { center } else { none } })
    }
  }

  marks + [Mark { point: tight.spans[last].to() }]
}

fn looping(marks: [Mark], depth: F64) -> List<Vector> {
  var points = List<Vector>(), wheels = List<Vector>()
  for mark in marks {
    if mark.under is some(center) {
      if not wheels.has(center) { wheels.push(center) }
      continue
    }

    if not wheels.is_empty() {
      points.append(one_loop(copy points[points.size - 1], wheels, mark.point, depth))
    }

    points.push(mark.point)
    wheels.clear()
  }

  points
}

// The points between two that are held. The rope hangs in parabolas, and is weighed down by a ghost
// of each wheel that has dropped below the real one. That keeps it under the wheel, and gives a
// narrow loop a round bottom where a parabola would come to a point.
fn one_loop(from: Vector, wheels: [Vector], to: Vector, depth: F64) -> List<Vector> {
  width = to.x - from.x
  bend = min(4.0 * depth / (width * width), 0.25 / groove_radius)
  rims = wheels
    .flat_map(center => lower_rim(center, depth / sag_per_drop))
    .filter(point => min(from.x, to.x) < point.x < max(from.x, to.x))
    .sorted_by(point => point.x * width)

  // With bend * x² taken off each height those parabolas are straight, so this is a convex hull.
  var touched = List<Vector>()
  for point in [from] + rims + [to] {
    next = Vector(point.x, point.y - bend * point.x.powi(2))
    while touched is [.., a, b] and (b - a).cross(next - b) * width <= 0.0 { _ = touched.pop() }
    touched.push(next)
  }

  var points = List<Vector>()
  for i in 1..touched.size {
    reach = touched[i] - touched[i - 1]
    steps = (reach.x.abs() * 2.0).ceil().to_int_clamped(1, 200)
    for step in 0..steps {
      point = touched[i - 1] + reach * (F64(step) / F64(steps))
      points.push(Vector(point.x, max(point.y + bend * point.x.powi(2), ground)))
    }
  }

  points[1..].list()
}

// The lower half of a wheel's groove, once it has dropped this far or reached the ground.
fn lower_rim(center: Vector, drop: F64) -> List<Vector> {
  dropped = Vector(center.x, max(center.y - drop, groove_radius + ground))
  List.filled_by(
    pieces + 1,
    i => dropped - Vector.at_angle(F64(i) * pi / F64(pieces)) * groove_radius,
  )
}

// Adds flat loops at the lowest point, until they've used up the spare length.
fn with_heap(points: [Vector], spare: F64) -> List<Vector> {
  var lowest = 0
  for i, point in points {
    if point.y < points[lowest].y { lowest = i }
  }

  var heaped = points[..=lowest].list(), remaining = spare, count = 0.0
  while remaining > 0.0 {
    turn = flat_loop(1.3 + 0.4 * (count * 2.4).sin(), min(0.25 + 0.06 * count, 0.8))
    share = min(remaining / length_of(turn), 1.0)
    heaped.append(turn.map(offset => points[lowest] + offset * share))
    remaining -= length_of(turn)
    count += 1.0
  }

  heaped + points[lowest + 1..]
}

// An ellipse that stands on the origin, and starts and ends there.
fn flat_loop(half_width: F64, half_height: F64) -> List<Vector> {
  List.filled_by(17, i => {
    spoke = Vector.at_angle(F64(i) * tau / 16.0 - pi / 2.0)
    Vector(spoke.x * half_width, (spoke.y + 1.0) * half_height)
  })
}

fn length_of(points: [Vector]) -> F64 {
  var length = 0.0
  for i in 1..points.size { length += points[i - 1].distance_to(points[i]) }
  length
}
