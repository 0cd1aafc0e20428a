// An end that has been untied, and is led like a new thread. The rig knows nothing of it until it's
// tied again, so giving up has nothing to put back.
import ./course { Course, End }
import ./lie { Leg, Lie }
import ./part { Parts }
import ./rope { Rope, RopeEnd, RopeId }
import ./route { Route }
import ./thread { Thread, clearance, tied_to }

// The thread starts from the end that's still tied.
pub data LooseEnd { rope: RopeId, end: RopeEnd, thread: Thread }

pub fn LooseEnd.new(rope: Rope, end: RopeEnd, parts: Parts) -> LooseEnd {
  part = parts[rope.part_at(end)]
  route = facing(end, rope.route)
  var thread = Thread { start: rope.part_at(end.other()), route, hand: part.eye(), tip: part.eye() }

  // A tip can't be inside a wheel, so one that leaves an axle begins where it crossed the rim.
  if part.kind == :pulley {
    thread.tip -= thread.course(parts).spans[route.wraps.size].direction * clearance
    thread.hand = thread.tip
  }

  LooseEnd { rope: rope.id, end, thread }
}

// The list as it stands, in the rope's own order.
pub fn LooseEnd.route(self) -> Route { facing(@end, @thread.route) }

pub fn LooseEnd.lie(self, parts: Parts) -> Lie {
  (kept, tip) = (tied_to(@thread.start, parts), End { point: @thread.tip })
  (start, finish) = if @end == :start { (tip, kept) } else { (kept, tip) }
  route = @route()
  Lie { legs: [Leg { course: Course(start, route, finish, parts), route }], stretch: 0.0 }
}

fn facing(end: RopeEnd, route: Route) -> Route {
  if end == :start { route.reversed() } else { route }
}
