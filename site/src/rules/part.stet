// The things in the shaft, apart from ropes and springs.
import json { Json }
import ./operator { Operator }
import ./route { PartId }
import ./shaft
import ./spin { Spin }
import ./vector { Vector }

// A rope runs in a groove that's below the rim, so it always fits between two wheels that touch.
pub const groove_radius = 1.25

// Every part is a box with rounded corners that stays upright. Its sizes are measured from its
// middle, in feet. `eye` is how far above the middle a rope is tied.
pub table Kind | title: Str | half_width: F64 | half_height: F64 | corner: F64 | eye: F64
    | pounds: Pounds {
  car     | "Car"     | 2.5  | 3.6  | 0.3  | 3.6 | 400
  sandbag | "Sandbag" | 1.4  | 1.6  | 0.9  | 1.6 | 200
  piano   | "Piano"   | 3.2  | 3.0  | 0.3  | 3.0 | 960
  pulley  | "Pulley"  | 1.45 | 1.45 | 1.45 | 0.0 | 20
  winch   | "Winch"   | 1.6  | 1.6  | 1.6  | 0.0 | 100
  ring    | "Ring"    | 0.55 | 0.55 | 0.55 | 0.0 | 20
  plank   | "Plank"   | 3.0  | 0.35 | 0.2  | 0.0 | 40
}

const interchangeable: List<Kind> = [:car, :sandbag, :piano, :ring, :winch]

// The kinds that a part of this kind can be changed to.
pub fn Kind.alternatives(self) -> List<Kind> {
  if interchangeable.has(self) { interchangeable.filter(kind => kind != self) } else { [] }
}

pub type Pounds = Int where 20 <= it <= 1500

// A hanging pulley is `waiting` on a nail until there's something for it to hang from.
pub type Mount = pinned | waiting | loose

pub data Part {
  key id: PartId,
  kind: Kind,
  number: Int = 1,  // It tells parts of one kind apart, as in "Car 2".
  position: Vector,
  velocity: Vector = Vector {},
  pounds: Pounds,
  mount: Mount,
  spin: Spin = Spin {},
  operator: Operator? = none,
}

pub Part is Json

pub type Parts = Map<PartId, Part>

pub spec fn nothing_moves(before: Parts, after: Parts) -> Bool {
  every id, was in before {
    after.get(id) is some(now) and identical(now.position, was.position)
  }
}

pub fn Part.new(id: PartId, kind: Kind, position: Vector, mount: Mount) -> Part {
  Part {
    id,
    kind,
    position,
    pounds: kind.pounds,
    mount,
    operator: if kind == :car { Operator {} } else { none },
  }
}

pub fn Part.name(self) -> Text { "{@kind.title} {@mark()}" }

// Pulleys have letters, which leaves numbers for their order along a rope. After Z comes AA.
pub fn Part.mark(self) -> Text {
  if @kind != :pulley { return "{@number}" }
  letter = (@number - 1) % 26
  "A".repeat((@number - 1) / 26) + "ABCDEFGHIJKLMNOPQRSTUVWXYZ"[letter..=letter]
}

pub fn Part.eye(self) -> Vector { @position + Vector(0.0, @kind.eye) }

// How far its underside is above the bottom of the shaft.
pub fn Part.height(self) -> F64 { @position.y - @kind.half_height }

// The nearest position at which a part of this kind is wholly in the shaft.
pub fn Kind.kept_inside(self, position: Vector) -> Vector {
  Vector(
    position.x.clamp(@half_width, shaft.width - @half_width),
    position.y.clamp(@half_height, shaft.height - @half_height),
  )
}

// The clear space between two things, which is negative if they overlap. `normal` is the way that
// the second would have to move to widen it.
pub data Gap { width: F64, normal: Vector }

pub fn Part.gap_to(self, other: Part) -> Gap {
  size =
    Vector(@kind.half_width + other.kind.half_width, @kind.half_height + other.kind.half_height)
  gap_from_box(size, @kind.corner + other.kind.corner, other.position - @position)
}

pub fn Part.distance_to(self, point: Vector) -> F64 {
  gap_from_box(Vector(@kind.half_width, @kind.half_height), @kind.corner, point - @position).width
}

fn gap_from_box(half_size: Vector, corner: F64, offset: Vector) -> Gap {
  across = offset.x.abs() - half_size.x + corner
  up = offset.y.abs() - half_size.y + corner
  if across > 0.0 and up > 0.0 {
    outward = Vector(across.copysign(offset.x), up.copysign(offset.y))
    Gap { width: outward.length() - corner, normal: outward.direction() }
  } else if across > up {
    Gap { width: across - corner, normal: Vector((1.0).copysign(offset.x), 0.0) }
  } else {
    Gap { width: up - corner, normal: Vector(0.0, (1.0).copysign(offset.y)) }
  }
}
