// Finds what someone is pointing at.
import ./drape { drape }
import ./rig { Rig, SpringId }
import ./rope { RopeId }
import ./route { PartId }
import ./vector { Vector }

pub type Thing = part(PartId) | rope(RopeId) | spring(SpringId)

// A near miss counts, since a finger is wider than a ring. A line has to be clearly the nearer to
// win over a part, because lines run right up to parts.
pub fn thing_at(rig: Rig, point: Vector) -> Thing? {
  var near = List<(F64, Thing)>()
  for id, part in rig.parts { near.push((part.distance_to(point), :part(id))) }
  for rope in rig.ropes {
    near.push((distance_to_line(drape(rope, rig.parts), point) + 0.5, :rope(rope.id)))
  }

  for spring in rig.springs {
    near.push((distance_to_line(spring.ends(rig.parts), point) + 0.5, :spring(spring.id)))
  }

  (distance, thing) = try near.min_by(entry => entry.0)
  if distance < 1.5 { thing } else { none }
}

pub fn part_at(rig: Rig, point: Vector) -> PartId? {
  parts = rig.parts.values()
  nearest = try parts.min_by(part => part.distance_to(point))

  // People lead a rope close by a wheel without meaning to tie it there.
  reach = if nearest.kind == :pulley { 0.1 } else { 1.0 }
  if nearest.distance_to(point) < reach { nearest.id } else { none }
}

pub fn distance_to_line(line: [Vector], point: Vector) -> F64 {
  var least = F64.infinity()
  for i in 1..line.size {
    piece = line[i] - line[i - 1]
    along = piece.direction().dot(point - line[i - 1]).clamp(0.0, piece.length())
    least = min(least, point.distance_to(line[i - 1] + piece.direction() * along))
  }

  least
}
