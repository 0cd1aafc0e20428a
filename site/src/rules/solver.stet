// Finds the forces that ropes, springs and contacts exert during one tick. Each force changes what
// the others have to be, so it adjusts them in turn until they agree.
import ./route { PartId }
import ./vector { Vector }

pub const ticks_per_second = 240
pub const tick = 1.0 / F64(ticks_per_second)

const rounds = 16

// `mobility` is one over the mass in slugs, and is zero for something that can't move.
pub data Body { velocity: Vector = Vector {}, mobility: F64 = 0.0 }

// It can't move, and has no speed. An infinite force would leave that speed not a number.
pub spec fn Body.is_fixed(self) -> Bool {
  @mobility == 0.0 and not @velocity.x.abs() > 0.0 and not @velocity.y.abs() > 0.0
}

pub spec fn keeps_fixed(before: [Body], after: [Body]) -> Bool {
  after.size == before.size and every i, was in before { not was.is_fixed() or after[i].is_fixed() }
}

// Each pound of a force acts on this part as `direction`. That isn't always a unit vector: a rope
// that goes halfway round a wheel pulls it twice.
pub data Action { part: PartId, direction: Vector }

pub type Range = idle | one_way | either_way(most: F64)

pub fn Range.allows(self, pounds: F64) -> Bool {
  match self {
    :idle => pounds == 0.0
    :one_way => pounds >= 0.0
    :either_way(_) => true
  }
}

fn Range.nearest(self, pounds: F64) -> F64 {
  claim @allows(result)

  match self {
    :idle => 0.0
    :one_way => if pounds > 0.0 { pounds } else { 0.0 }
    :either_way(most) => max(-most, min(pounds, most))
  }
}

// A force tries to move its parts along their directions at a combined `speed`. It settles for
// `give` less than that for each pound that it has to exert, which is what makes it springy.
pub type Force {
  actions: List<Action>,
  speed: F64,
  give: F64,
  pub readonly range: Range,
  pub readonly pounds: F64,
}
  claim @range.allows(@pounds)

pub fn Force.new(take actions: List<Action>, speed: F64, give: F64, range: Range) -> Force {
  claim identical(result.range, range)

  Force { actions, speed, give, range, pounds: 0.0 }
}

// Hooke's law with damping, taken at the end of the tick so that no stiffness can make it unstable.
// `shrinking` is how fast its unstretched length is being taken in.
pub data Elastic { stretch: F64, stiffness: F64, damping: F64, shrinking: F64 = 0.0 }

pub fn Elastic.force(self, take actions: List<Action>, range: Range) -> Force {
  claim identical(result.range, range)

  give = 1.0 / (@stiffness * tick + @damping)
  Force(actions, (@stiffness * @stretch + @damping * @shrinking) * give, give, range)
}

// Changes the force to as near to `pounds` as its range allows, and the velocities to match.
pub fn Force.exert(edit self, pounds: F64, edit bodies: [Body]) {
  claim identical(@range, old @range) and keeps_fixed(old bodies, bodies)

  allowed = @range.nearest(pounds)
  impulse = (allowed - @pounds) * tick
  @pounds = allowed
  for action in @actions {
    edit body = bodies[action.part]
    body.velocity += action.direction * (impulse * body.mobility)
  }
}

fn Force.adjust(edit self, edit bodies: [Body]) {
  claim identical(@range, old @range) and keeps_fixed(old bodies, bodies)

  var shortfall = @speed - @give * @pounds, response = @give
  for action in @actions {
    body = bodies[action.part]
    shortfall -= action.direction.dot(body.velocity)
    response += action.direction.dot(action.direction) * body.mobility * tick
  }

  @exert(@pounds + shortfall / response, edit bodies)
}

pub fn solve(edit forces: [Force], edit bodies: [Body]) {
  claim every i, force in old forces { force.range.allows(forces[i].pounds) }
  claim keeps_fixed(old bodies, bodies)

  for _ in 0..rounds {
    for edit force in forces { force.adjust(edit bodies) }
  }
}
