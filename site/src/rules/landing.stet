// Where a new part goes, and what that does to the ropes.
import math { tau }
import ./drape { Sag, sags_of }
import ./part { Part, Parts }
import ./rope { Rope }
import ./route { Route }
import ./snare { snare }
import ./vector { Vector }

// The parts, with the new one among them, and the route that each rope then takes.
pub data Landing { parts: Parts, routes: List<Route> }

// Looks for the nearest space that's clear of other parts, and where it adds to no rope's stretch.
pub fn find(part: Part, parts: Parts, ropes: [Rope]) -> Landing? {
  claim if result is some(found) {
    found.routes.size == ropes.size
      and (part.kind != :pulley or stretches_none(ropes, parts, found.routes, found.parts))
  }

  sags = if part.kind == :pulley { ropes.map(rope => sags_of(rope, parts)) } else { [] }
  for distance in 0..=24 {
    for bearing in 0..16 {
      // Straight up is tried first, so that one thing tends to land on top of another.
      offset = Vector.at_angle(F64(bearing + 4) * tau / 16.0) * (F64(distance) * 0.3)
      trial = Part { ..part, position: part.kind.kept_inside(part.position + offset) }
      if not parts.all((_, other) => other.gap_to(trial).width > -1e-9) { continue }

      var after = copy parts
      after[part.id] = trial
      if part.kind != :pulley {
        return Landing { parts: after, routes: ropes.map(rope => rope.route) }
      }

      if routes_past(trial, ropes, sags, parts, after) is some(routes) {
        return Landing { parts: after, routes }
      }
    }
  }

  none
}

// Puts a part in place of the one that has its id, if it fits there.
pub fn find_instead(part: Part, parts: Parts, ropes: [Rope]) -> Landing? {
  if not fits_in_place(part, parts) { return none }
  var after = copy parts
  after[part.id] = part
  Landing { parts: after, routes: ropes.map(rope => rope.route) }
}

// Parts that press on each other overlap a little, and the new one may do so as much as the old.
fn fits_in_place(part: Part, parts: Parts) -> Bool {
  was = parts[part.id]
  part.kind.kept_inside(part.position) == part.position
    and parts.all(
      (id, other) => id == part.id
        or other.gap_to(part).width > min(other.gap_to(was).width, 0.0) - 1e-9
    )
}

spec fn stretches_none(ropes: [Rope], before: Parts, routes: [Route], after: Parts) -> Bool {
  every i, was in ropes {
    now = Rope { ..was, route: routes[i] }
    now.stretch(now.course(after)) <= max(was.stretch(was.course(before)), 0.0)
  }
}

// This is none if the wheel would add to a rope's stretch.
fn routes_past(
  wheel: Part,
  ropes: [Rope],
  sags: [List<Sag>],
  before: Parts,
  after: Parts,
) -> List<Route>? {
  claim if result is some(routes) {
    routes.size == ropes.size and stretches_none(ropes, before, routes, after)
  }

  var routes = List<Route>()
  for i, was in ropes {
    now = Rope { ..was, route: route_past(wheel, was, sags[i], before, after) }
    if not now.stretch(now.course(after)) <= max(was.stretch(was.course(before)), 0.0) {
      return none
    }

    routes.push(now.route)
  }

  routes
}

// Measuring a rope again could round its stretch up, so one that misses the wheel is left alone.
fn route_past(wheel: Part, rope: Rope, sags: [Sag], before: Parts, after: Parts) -> Route {
  var caught = Rope { ..rope, route: snare(rope, sags, wheel, before) }
  caught.follow(after)
  if caught.wraps(wheel.id) { caught.route } else { rope.route }
}
