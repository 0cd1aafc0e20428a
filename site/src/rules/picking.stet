// Finds what someone is pointing at.
import ./drape { drape, length_of }
import ./part { Part }
import ./rig { Rig, SpringId }
import ./rope { Rope, RopeEnd, RopeId }
import ./route { PartId }
import ./vector { Vector }

pub type Thing = part(PartId) | rope(RopeId) | spring(SpringId)

// A line lies along the nearest if it's no more than this much farther off. That's half a step of
// the keyboard's pointer, so no line can hide between two steps.
const alongside = 0.5

pub fn thing_at(rig: Rig, point: Vector) -> Thing? {
  (try things_near(rig, point).min_by(entry => entry.0)).1
}

// The ropes and springs that lie along one another at a point, in an order that doesn't depend on
// just where it is. There are none if it's on a part.
pub fn lines_at(rig: Rig, point: Vector) -> List<Thing> {
  near = things_near(rig, point)
  some((least, :rope(_) | :spring(_))) = near.min_by(entry => entry.0) else return []
  near
    .filter(((distance, thing)) => thing is not :part(_) and distance <= least + alongside)
    .map(entry => entry.1)
}

// The line that another click selects. That's none unless one of them is selected already.
pub fn next_of(lines: [Thing], selected: Thing?) -> Thing? {
  place = try lines.find(try selected)
  lines[(place + 1) % lines.size]
}

// The rope that a drag pulls, even if it's a spring that's selected.
pub fn rope_of(lines: [Thing], selected: Thing?) -> RopeId? {
  if selected is some(:rope(id)) and lines.has(:rope(id)) { return id }
  lines.filter_map(line => if line is :rope(id) { some(id) } else { none }).first()
}

// A near miss counts, since a finger is wider than a ring. A line has to be clearly the nearer to
// win over a part, because lines run right up to parts.
fn things_near(rig: Rig, point: Vector) -> List<(F64, Thing)> {
  var near = List<(F64, Thing)>()
  for id, part in rig.parts { near.push((part.distance_to(point), :part(id))) }
  for rope in rig.ropes {
    near.push((distance_to_line(drape(rope, rig.parts), point) + 0.5, :rope(rope.id)))
  }

  for spring in rig.springs {
    near.push((distance_to_line(spring.ends(rig.parts), point) + 0.5, :spring(spring.id)))
  }

  near.filter(entry => entry.0 < 1.5)
}

pub const knot_radius = 0.45

pub data Knot { key end: RopeEnd, point: Vector }

// Each knot is where the drawn rope comes clear of its part. On the eye itself it would cover a
// ring, which then couldn't be dragged.
pub fn knots(rig: Rig, rope: Rope) -> [Knot; 2] {
  line = drape(rope, rig.parts)
  [
    Knot { end: :start, point: first_clear_of(rig.parts[rope.start], line) },
    Knot { end: :finish, point: first_clear_of(rig.parts[rope.finish], line.reversed()) },
  ]
}

// It goes at most a third of the way, so that a short rope's knots stay apart.
fn first_clear_of(part: Part, line: [Vector]) -> Vector {
  var point = line[0], left = length_of(line) / 3.0
  for next in line {
    while point.distance_to(next) > 1e-9 {
      if left <= 0.0 or part.distance_to(point) >= knot_radius { return point }
      step = (next - point).limited_to(0.1)
      point += step
      left -= step.length()
    }
  }

  point
}

// A near miss counts here too, unless it's nearer to a part.
pub fn knot_at(rig: Rig, rope: Rope, point: Vector) -> RopeEnd? {
  nearest = try knots(rig, rope).min_by(knot => knot.point.distance_to(point))
  miss = nearest.point.distance_to(point) - knot_radius
  is_meant = miss < 1.0 and rig.parts.all((_, part) => miss <= max(part.distance_to(point), 0.0))
  if is_meant { nearest.end } else { none }
}

pub fn part_at(rig: Rig, point: Vector) -> PartId? {
  parts = rig.parts.values()
  nearest = try parts.min_by(part => part.distance_to(point))

  // People lead a rope close by a wheel without meaning to tie it there.
  reach = if nearest.kind == :pulley { 0.1 } else { 1.0 }
  if nearest.distance_to(point) < reach { nearest.id } else { none }
}

pub fn distance_to_line(line: [Vector], point: Vector) -> F64 {
  point.distance_to(nearest_on_line(line, point))
}

pub fn nearest_on_line(line: [Vector], point: Vector) -> Vector {
  var nearest = line[0]
  for i in 1..line.size {
    piece = line[i] - line[i - 1]
    along = piece.direction().dot(point - line[i - 1]).clamp(0.0, piece.length())
    foot = line[i - 1] + piece.direction() * along
    if point.distance_to(foot) < point.distance_to(nearest) { nearest = foot }
  }

  nearest
}
