// How a slack rope is drawn. Its spare length hangs in curves, and what reaches the ground lies in
// a heap, so the drawing is as long as the rope. None of this affects the motion.
import math { pi, tau }
import ./course { Span }
import ./part { Parts }
import ./rope { Rope }
import ./shaft
import ./vector { Vector }

const pieces = 28
const deepest_sag = 24.0

pub fn drape(rope: Rope, parts: Parts) -> List<Vector> {
  tight = rope.course(parts)
  slack = -rope.stretch(tight)
  all_shares = max(math.sum_of(tight.spans, share_of_slack), 1e-9)
  tight.outline(rope.route, parts, span => hang(span, slack * share_of_slack(span) / all_shares))
}

// The weight of an upright span draws most of the slack out of a level one.
fn share_of_slack(span: Span) -> F64 { span.length * (0.1 + span.direction.y.abs()) }

fn hang(span: Span, slack: F64) -> List<Vector> {
  if slack < 0.002 { return [span.from, span.to()] }
  length = span.length + slack
  deepest = sagging(span, deepest_sag)
  if length_of(deepest) < length { return with_heap(deepest, length - length_of(deepest)) }

  var shallow = 0.0, deep = deepest_sag
  for _ in 0..14 {
    middle = (shallow + deep) / 2.0
    if length_of(sagging(span, middle)) < length { shallow = middle } else { deep = middle }
  }

  sagging(span, shallow)
}

fn sagging(span: Span, depth: F64) -> List<Vector> {
  // An upright span bows a little to one side, or its sag would be hidden along its own line.
  droop = Vector(0.22 * span.direction.y * span.direction.y.abs(), -1.0) * depth
  var points: List<Vector> = [span.from]
  for i in 1..pieces {
    share = F64(i) / F64(pieces)
    point =
      span.from + span.direction * (span.length * share) + droop * (4.0 * share * (1.0 - share))
    points.push(Vector(point.x.clamp(0.15, shaft.width - 0.15), max(point.y, 0.15)))
  }

  points + [span.to()]
}

// Adds flat loops at the lowest point, until they've used up the spare length.
fn with_heap(points: [Vector], spare: F64) -> List<Vector> {
  var lowest = 0
  for i, point in points {
    if point.y < points[lowest].y { lowest = i }
  }

  var heaped = points[..=lowest].list(), remaining = spare, count = 0.0
  while remaining > 0.0 {
    turn = flat_loop(1.3 + 0.4 * (count * 2.4).sin(), min(0.25 + 0.06 * count, 0.8))
    share = min(remaining / length_of(turn), 1.0)
    heaped.append(turn.map(offset => points[lowest] + offset * share))
    remaining -= length_of(turn)
    count += 1.0
  }

  heaped + points[lowest + 1..]
}

// An ellipse that stands on the origin, and starts and ends there.
fn flat_loop(half_width: F64, half_height: F64) -> List<Vector> {
  List.filled_by(17, i => {
    spoke = Vector.at_angle(F64(i) * tau / 16.0 - pi / 2.0)
    Vector(spoke.x * half_width, (spoke.y + 1.0) * half_height)
  })
}

fn length_of(points: [Vector]) -> F64 {
  var length = 0.0
  for i in 1..points.size { length += points[i - 1].distance_to(points[i]) }
  length
}
