// What's in the hand. There's one hand, so it holds one thing at a time.
import ./grip { Grip }
import ./hook { Hook }
import ./loose_end { LooseEnd }
import ./picking { Thing }
import ./rope { RopeEnd, RopeId }
import ./route { PartId }
import ./thread { Thread }
import ./vector { Vector }

// A press on a rope, which has yet to become a click or a drag. A drag unties the `knot`, if the
// press is on one, and otherwise hooks the rope.
pub data RopePress { rope: RopeId, at: Vector, knot: RopeEnd? = none, click_selects: Thing? = none }

// A hook `has_step` once its pull has been made a step for Undo.
pub type Holding =
  | nothing
  | part(Grip)
  | rope_press(RopePress)
  | hook(Hook, has_step: Bool)
  | end(LooseEnd)
  | new_rope(Thread)
  | new_spring(start: PartId)

pub fn Holding.as_grip(self) -> Grip? {
  if self is :part(grip) { grip } else { none }
}

pub fn Holding.as_hook(self) -> read Hook? {
  if self is :hook(hook, _) { hook } else { none }
}

// It's something that the hand drops when the press ends.
pub fn Holding.is_pressing(self) -> Bool {
  match self {
    :part(grip) => not grip.is_let_go()
    :rope_press(_) | :hook(..) => true
    else => false
  }
}
