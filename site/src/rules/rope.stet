import json { Json }
import ./course { Course }
import ./lie { Leg, Lie }
import ./part { Parts }
import ./route { PartId, Route }
import ./stock { Stock, to_feet }
import ./thread { tied_to }
import ./vector { Vector }
import ./winch { Winch }

pub type RopeId = Int

// If a rope has a winch, that's always at its finish.
pub data Rope {
  key id: RopeId,
  start: PartId,
  route: Route,
  finish: PartId,
  stock: Stock,
  winch: Winch = Winch {},
}

pub Rope is Json

pub type RopeEnd = start | finish

pub fn RopeEnd.other(self) -> RopeEnd {
  if self == :start { :finish } else { :start }
}

pub fn Rope.name(self) -> Text { "Rope {@id}" }

pub fn Rope.part_at(self, end: RopeEnd) -> PartId {
  if end == :start { @start } else { @finish }
}

pub fn Rope.is_tied_to(self, id: PartId) -> Bool { @start == id or @finish == id }
pub fn Rope.wraps(self, id: PartId) -> Bool { @route.wraps.any(wrap => wrap.wheel == id) }

// The same rope, once the part at one of its ends has become a winch. None of it is on the drum.
pub fn Rope.onto_winch(self, winch: PartId) -> Rope {
  rope = Rope { ..self, winch: Winch { began_empty: true } }
  if @finish == winch { return rope }
  Rope { ..rope, start: @finish, route: @route.reversed(), finish: @start }
}

// The same rope, once its winch has become something else. What was on the drum is slack.
pub fn Rope.off_winch(self) -> Rope {
  Rope { ..self, stock: Stock(@stock.length, 0), winch: Winch {} }
}

pub fn Rope.course(self, parts: Parts) -> Course {
  Course(tied_to(@start, parts), @route, tied_to(@finish, parts), parts)
}

pub fn Rope.follow(edit self, parts: Parts) -> ignorable Course {
  course.follow(tied_to(@start, parts), edit @route, tied_to(@finish, parts), parts)
}

// How many feet longer its course is than the rope that's out. That's negative if it has slack.
pub fn Rope.stretch(self, course: Course) -> F64 { course.length - to_feet(@stock.out) }

pub fn Rope.lie(self, parts: Parts) -> Lie {
  course = @course(parts)
  Lie { stretch: @stretch(course), legs: [Leg { route: @route, course }] }
}

// The parts that it touches, from start to finish. Each span runs from one of these to the next.
pub fn Rope.stops(self) -> List<PartId> { [@start] + @route.wheels() + [@finish] }

pub fn Rope.tight_outline(self, parts: Parts) -> List<Vector> {
  @course(parts).outline(@route, parts)
}
