// Where a new or a changed part goes, and what that does to the ropes.
import math { tau }
import ./course { End }
import ./drape { Sag, sags_of }
import ./part { Part, Parts }
import ./picking { distance_to_line }
import ./rope { Rope }
import ./route { PartId, Route }
import ./snare { snare }
import ./thread { gather, tied_to }
import ./vector { Vector }

// The parts, with the new one among them, and the route that each rope then takes.
pub data Landing { parts: Parts, routes: List<Route> }

// Looks for the nearest space that's clear of other parts, and where it adds to no rope's stretch.
pub fn for_new_part(part: Part, parts: Parts, ropes: [Rope]) -> Landing? {
  claim if result is some(found) {
    found.routes.size == ropes.size
      and (part.kind != :pulley or stretches_none(ropes, parts, found.routes, found.parts))
  }

  sags = if part.kind == :pulley { ropes.map(rope => sags_of(rope, parts)) } else { [] }
  for distance in 0..=24 {
    for bearing in 0..16 {
      // Straight up is tried first, so that one thing tends to land on top of another.
      offset = Vector.at_angle(F64(bearing + 4) * tau / 16.0) * (F64(distance) * 0.3)
      trial = Part { ..part, position: part.kind.kept_inside(part.position + offset) }
      if not is_clear(trial, parts) { continue }

      var after = copy parts
      after[part.id] = trial
      if part.kind != :pulley {
        return Landing { parts: after, routes: ropes.map(rope => rope.route) }
      }

      if routes_past(trial, ropes, sags, parts, after) is some(routes) {
        return Landing { parts: after, routes }
      }
    }
  }

  none
}

// Puts a part in place of the one that has its id. If it doesn't fit there, this looks for the
// nearest clear space where it adds to no rope's stretch.
pub fn for_changed_part(part: Part, parts: Parts, ropes: [Rope]) -> Landing? {
  claim if fits_in_place(part, parts) { result is not none }
  claim if result is some(found) {
    identical(found.parts[part.id], Part { ..part, position: found.parts[part.id].position })
      and every id, other in parts {
        id == part.id or (found.parts.get(id) is some(now) and identical(now, other))
      }
  }

  claim if result is some(found) {
    position = found.parts[part.id].position
    found.routes.size == ropes.size
      and if fits_in_place(part, parts) {
        identical(position, part.position)
      } else {
        stretches_none(ropes, parts, found.routes, found.parts)
      }
  }

  var after = copy parts
  after[part.id] = part
  if fits_in_place(part, parts) {
    return Landing { parts: after, routes: ropes.map(rope => rope.route) }
  }

  // Leading the ropes to every place would take too long, so a miss rules out those around it.
  var misses = List<(Vector, F64)>()
  for position in places_near(part) {
    after[part.id].position = position
    is_ruled_out = misses.any(((miss, radius)) => miss.distance_to(position) < radius)
    if is_ruled_out or not is_clear(after[part.id], parts) { continue }
    routes = ropes.map(rope => route_after_move(part.id, rope, parts, after))
    added = most_stretch_added(ropes, parts, routes, after)
      else return Landing { parts: after, routes }

    // A foot's move saves at most a foot of rope, unless it's led round the other side of a wheel.
    path = [parts[part.id].eye(), after[part.id].eye()]
    misses.push((position, min(added, distance_to_wheels(path, parts))))
  }

  none
}

fn is_clear(part: Part, parts: Parts) -> Bool {
  parts.all((id, other) => id == part.id or other.gap_to(part).width > -1e-9)
}

// Parts that press on each other overlap a little, and the new one may do so as much as the old.
fn fits_in_place(part: Part, parts: Parts) -> Bool {
  was = parts[part.id]
  part.kind.kept_inside(part.position).distance_to(part.position) < 1e-9
    and parts.all(
      (id, other) => id == part.id
        or other.gap_to(part).width > min(other.gap_to(was).width, 0.0) - 1e-9
    )
}

// These reach as far as the search for a new part does, but on a finer grid, since a part's ropes
// can leave it only a narrow space. The nearest comes first, and of two that are as near, the
// higher.
fn places_near(part: Part) -> List<Vector> {
  inside = part.kind.kept_inside(part.position)
  var places = List<Vector>()
  for up in reverse -36..=36 {
    for across in -36..=36 {
      if across * across + up * up > 36 * 36 { continue }
      places.push(part.kind.kept_inside(inside + Vector(F64(across), F64(up)) * 0.2))
    }
  }

  places.sorted_by(place => (place.distance_to(part.position) * 1e6).round())
}

// The feet of stretch that a rope has gained, or none if it hasn't. Using up slack doesn't count.
fn stretch_added(was: Rope, before: Parts, now: Rope, after: Parts) -> F64? {
  (stretch, allowed) = (now.stretch(now.course(after)), max(was.stretch(was.course(before)), 0.0))
  if stretch <= allowed { none } else { stretch - allowed }
}

// This is in feet, and is none if no rope's stretch is added to.
fn most_stretch_added(ropes: [Rope], before: Parts, routes: [Route], after: Parts) -> F64? {
  claim if result is none { stretches_none(ropes, before, routes, after) }

  var most: F64? = none
  for i, was in ropes {
    now = Rope { ..was, route: routes[i] }
    if stretch_added(was, before, now, after) is some(feet) { most = max(most else 0.0, feet) }
  }

  most
}

// How near a line comes to any wheel's center.
fn distance_to_wheels(line: [Vector], parts: Parts) -> F64 {
  wheels = parts.values().filter(part => part.kind == :pulley)
  wheels.map(wheel => distance_to_line(line, wheel.position)).min() else F64.infinity()
}

// An end that jumped with its part could take the rope through a wheel, so it's led there.
fn route_after_move(id: PartId, rope: Rope, before: Parts, after: Parts) -> Route {
  if not rope.is_tied_to(id) { return rope.route }
  loose = End { point: before[id].eye() }
  start = if rope.start == id { loose } else { tied_to(rope.start, after) }
  finish = if rope.finish == id { loose } else { tied_to(rope.finish, after) }
  var route = copy rope.route
  _ = gather(start, edit route, finish, after[id].eye(), after)
  route
}

spec fn stretches_none(ropes: [Rope], before: Parts, routes: [Route], after: Parts) -> Bool {
  every i, was in ropes {
    now = Rope { ..was, route: routes[i] }
    now.stretch(now.course(after)) <= max(was.stretch(was.course(before)), 0.0)
  }
}

// This is none if the wheel would add to a rope's stretch.
fn routes_past(
  wheel: Part,
  ropes: [Rope],
  sags: [List<Sag>],
  before: Parts,
  after: Parts,
) -> List<Route>? {
  claim if result is some(routes) {
    routes.size == ropes.size and stretches_none(ropes, before, routes, after)
  }

  var routes = List<Route>()
  for i, was in ropes {
    invariant routes.size == i and stretches_none(ropes[..i], before, routes, after)

    now = Rope { ..was, route: route_past(wheel, was, sags[i], before, after) }
    if stretch_added(was, before, now, after) is not none { return none }
    routes.push(now.route)
  }

  routes
}

// Measuring a rope again could round its stretch up, so one that misses the wheel is left alone.
fn route_past(wheel: Part, rope: Rope, sags: [Sag], before: Parts, after: Parts) -> Route {
  var caught = Rope { ..rope, route: snare(rope, sags, wheel, before) }
  caught.follow(after)
  if caught.wraps(wheel.id) { caught.route } else { rope.route }
}
