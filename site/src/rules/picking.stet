// Finds what someone is pointing at.
import ./drape { drape, length_of }
import ./part { Part }
import ./rig { Rig, SpringId }
import ./rope { Rope, RopeEnd, RopeId }
import ./route { PartId }
import ./vector { Vector }

pub type Thing = part(PartId) | rope(RopeId) | spring(SpringId)

// A near miss counts, since a finger is wider than a ring. A line has to be clearly the nearer to
// win over a part, because lines run right up to parts.
pub fn thing_at(rig: Rig, point: Vector) -> Thing? {
  var near = List<(F64, Thing)>()
  for id, part in rig.parts { near.push((part.distance_to(point), :part(id))) }
  for rope in rig.ropes {
    near.push((distance_to_line(drape(rope, rig.parts), point) + 0.5, :rope(rope.id)))
  }

  for spring in rig.springs {
    near.push((distance_to_line(spring.ends(rig.parts), point) + 0.5, :spring(spring.id)))
  }

  (distance, thing) = try near.min_by(entry => entry.0)
  if distance < 1.5 { thing } else { none }
}

pub const knot_radius = 0.45

pub data Knot { key end: RopeEnd, point: Vector }

// Each knot is where the drawn rope comes clear of its part. On the eye itself it would cover a
// ring, which then couldn't be dragged.
pub fn knots(rig: Rig, rope: Rope) -> [Knot; 2] {
  line = drape(rope, rig.parts)
  [
    Knot { end: :start, point: first_clear_of(rig.parts[rope.start], line) },
    Knot { end: :finish, point: first_clear_of(rig.parts[rope.finish], line.reversed()) },
  ]
}

// It goes at most a third of the way, so that a short rope's knots stay apart.
fn first_clear_of(part: Part, line: [Vector]) -> Vector {
  var point = line[0], left = length_of(line) / 3.0
  for next in line {
    while point.distance_to(next) > 1e-9 {
      if left <= 0.0 or part.distance_to(point) >= knot_radius { return point }
      step = (next - point).limited_to(0.1)
      point += step
      left -= step.length()
    }
  }

  point
}

// A near miss counts here too, unless it's nearer to a part.
pub fn knot_at(rig: Rig, rope: Rope, point: Vector) -> RopeEnd? {
  nearest = try knots(rig, rope).min_by(knot => knot.point.distance_to(point))
  miss = nearest.point.distance_to(point) - knot_radius
  is_meant = miss < 1.0 and rig.parts.all((_, part) => miss <= max(part.distance_to(point), 0.0))
  if is_meant { nearest.end } else { none }
}

pub fn part_at(rig: Rig, point: Vector) -> PartId? {
  parts = rig.parts.values()
  nearest = try parts.min_by(part => part.distance_to(point))

  // People lead a rope close by a wheel without meaning to tie it there.
  reach = if nearest.kind == :pulley { 0.1 } else { 1.0 }
  if nearest.distance_to(point) < reach { nearest.id } else { none }
}

pub fn distance_to_line(line: [Vector], point: Vector) -> F64 {
  point.distance_to(nearest_on_line(line, point))
}

pub fn nearest_on_line(line: [Vector], point: Vector) -> Vector {
  var nearest = line[0]
  for i in 1..line.size {
    piece = line[i] - line[i - 1]
    along = piece.direction().dot(point - line[i - 1]).clamp(0.0, piece.length())
    foot = line[i - 1] + piece.direction() * along
    if point.distance_to(foot) < point.distance_to(nearest) { nearest = foot }
  }

  nearest
}
