// What each rope, spring and contact asks of the solver.
import ./course { Course }
import ./part { Gap, Part, Parts }
import ./rig { Spring }
import ./rope { Rope }
import ./route { PartId }
import ./shaft
import ./solver { Action, Elastic, Force, tick }
import ./stock { to_feet }
import ./vector { Vector }

// A rope stretches by an inch under 1,250 pounds.
pub const rope_stiffness = 15_000.0
const rope_damping = 250.0

const spring_damping = 8.0
const friction = 0.5
const contact_give = 1e-4

// Once two things overlap by half of this many feet, they give less and less. By the whole of it
// they hardly give at all, since there's no limit to how far a tackle can multiply a pull.
const hard_overlap = 0.15

// With much more than this, a load that's pulled sideways would creep along the floor.
const friction_give = 1e-7

// No two things can close a wider gap than this in one tick.
const contact_range = 0.5

// `hauled` is how many mils its winch has taken in for this tick, and `spliced` is how many it will
// have gained by the end of it.
pub fn of_rope(rope: Rope, course: Course, stops: [PartId], hauled: Int, spliced: Int) -> Force {
  // It's stretched now, or it was before its winch paid out.
  spec is_stretched =
    rope.stretch(course) > 0.0 or (hauled < 0 and course.length > to_feet(rope.stock.out + hauled))

  // A rope never pushes, and it doesn't pull while it has slack.
  claim every pounds: F64 {
    if result.range.allows(pounds) { pounds >= 0.0 and (is_stretched or pounds == 0.0) }
  }

  // Once it's stretched, it can pull as hard as it has to.
  claim if is_stretched { result.range is :one_way }

  elastic = Elastic {
    stretch: rope.stretch(course) - to_feet(spliced),
    stiffness: rope_stiffness,
    damping: rope_damping,
    shrinking: to_feet(hauled - spliced) / tick,
  }

  // What was paid out for this tick isn't slack, since the load has yet to follow it. It can be far
  // more than a light load stretches the rope.
  is_tight = course.length > to_feet(rope.stock.out + min(hauled, 0))
  elastic.force(pulls(stops, course), if is_tight { :one_way } else { :idle })
}

// Each span draws the parts at its two ends together. Every mechanical advantage comes from this.
pub fn pulls(stops: [PartId], course: Course) -> List<Action> {
  var actions = List<Action>()
  for i, span in course.spans {
    add_pull(edit actions, stops[i], span.direction)
    add_pull(edit actions, stops[i + 1], -span.direction)
  }

  actions
}

fn add_pull(edit actions: List<Action>, part: PartId, direction: Vector) {
  match actions.find_where(action => action.part == part) {
    some(at) => actions[at].direction += direction
    none => actions.push(Action { part, direction })
  }
}

pub fn of_spring(spring: Spring, parts: Parts) -> Force {
  elastic = Elastic {
    stretch: spring.stretch(parts),
    stiffness: F64(spring.stiffness),
    damping: spring_damping,
  }

  elastic.force(spring_pulls(spring, parts), :either_way(F64.infinity()))
}

pub fn spring_pulls(spring: Spring, parts: Parts) -> List<Action> {
  opposed(spring.start, spring.finish, spring.reach(parts).direction())
}

fn opposed(part: PartId, other: PartId, direction: Vector) -> List<Action> {
  [Action { part, direction }, Action { part: other, direction: -direction }]
}

pub type Surface = part(PartId) | floor | ceiling | left_wall | right_wall

// A part that's touching a surface, or is about to.
pub data Contact { part: PartId, surface: Surface, gap: Gap }

pub fn contacts(parts: Parts) -> List<Contact> {
  var found = List<Contact>()
  for id, part in parts {
    for (surface, gap) in gaps_to_shaft(part) {
      if gap.width < contact_range { found.push(Contact { part: id, surface, gap }) }
    }

    for other_id, other in parts {
      if other_id == id { break }
      gap = other.gap_to(part)
      if gap.width < contact_range {
        found.push(Contact { part: id, surface: :part(other_id), gap })
      }
    }
  }

  found
}

fn gaps_to_shaft(part: Part) -> [(Surface, Gap); 4] {
  half = Vector(part.kind.half_width, part.kind.half_height)
  (low, high) = (part.position - half, part.position + half)
  [
    (:floor, Gap { width: low.y, normal: Vector(0.0, 1.0) }),
    (:ceiling, Gap { width: shaft.height - high.y, normal: Vector(0.0, -1.0) }),
    (:left_wall, Gap { width: low.x, normal: Vector(1.0, 0.0) }),
    (:right_wall, Gap { width: shaft.width - high.x, normal: Vector(-1.0, 0.0) }),
  ]
}

// Parts are numbered from 1, which leaves body 0 to stand for the building.
fn Contact.actions(self, direction: Vector) -> List<Action> {
  opposed(@part, if @surface is :part(other) { other } else { 0 }, direction)
}

// This lets a gap close and no more. It eases an overlap apart, so that nothing is flung.
pub fn Contact.push(self) -> Force {
  speed = if @gap.width > 0.0 { -@gap.width / tick } else { min(-@gap.width * 0.2 / tick, 6.0) }
  softness = (2.0 * (hard_overlap + @gap.width) / hard_overlap).clamp(0.001, 1.0)
  Force(@actions(@gap.normal), speed, contact_give * softness, :one_way)
}

pub fn Contact.rub(self, pressure: F64) -> Force {
  Force(@actions(@gap.normal.left()), 0.0, friction_give, :either_way(friction * pressure))
}
