// How a rope lies, for drawing it and describing it. A rope that's in the hand doesn't lie as the
// rig has it.
import ./course { Course }
import ./route { Route }

pub data Leg { route: Route, course: Course }

// The legs run from the rope's start to its finish, and share its stretch. That's in feet, and is
// negative if it has slack.
pub data Lie { legs: List<Leg>, stretch: F64 }
