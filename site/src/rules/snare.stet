// Catches a new wheel in a rope that sags round it. The rope is cut at each such sag, the cut ends
// are drawn to where the wheel will be, and they're joined again round it. Drawing them there, as a
// hand would, keeps the rope on its own side of every other wheel.
import math { tau }
import ./course { End }
import ./drape { Sag }
import ./part { Part, Parts }
import ./rope { Rope }
import ./route { Route, Side, Wrap }
import ./thread { gather, tied_to }
import ./vector { Vector }

// A point on a span of the tight line, and the side on which the rope is to pass the wheel there.
data Cut { span: Size, point: Vector, side: Side }

// The wheels that a piece of rope wraps, and its directions at its two ends.
data Piece { wraps: List<Wrap>, leaving: Vector, arriving: Vector }

// The wheel isn't yet among the parts. It's taken for a point, so `follow` has to come next.
pub fn snare(rope: Rope, sags: [Sag], wheel: Part, parts: Parts) -> Route {
  cuts = sags.filter_map(sag => cut_for(sag, rope, wheel.position, parts))
  if cuts.is_empty() { rope.route } else { spliced(rope, cuts, wheel, parts) }
}

// The cut is as near to the wheel as it can be, but stays off the very ends of a span.
fn cut_for(sag: Sag, rope: Rope, center: Vector, parts: Parts) -> Cut? {
  side = try sag.side_round(center)
  spans = rope.course(parts).spans
  cuts = List.filled_by(sag.wheels.size + 1, i => {
    span = spans[sag.span + i]

    // Where a sag begins or ends on a rim, the span beyond isn't part of it.
    nearest = if i == 0 and sag.tight.first() != span.from {
      span.length
    } else if i == sag.wheels.size and sag.tight.last() != span.to() {
      0.0
    } else {
      span.along(center)
    }

    Cut { span: sag.span + i, point: span.inside(nearest), side }
  })

  cuts.min_by(cut => cut.point.distance_to(center))
}

fn spliced(rope: Rope, cuts: [Cut], wheel: Part, parts: Parts) -> Route {
  first = piece(rope, none, cuts.first(), wheel.position, parts)
  var wraps = copy first.wraps, arriving = first.arriving, laps = 0.0
  for i, cut in cuts {
    next = piece(rope, cut, cuts.get(i + 1), wheel.position, parts)

    // With nothing between them, two passes of the wheel undo each other or make a lap.
    if next.wraps.is_empty() and cuts.get(i + 1) is some(other) {
      if other.side != cut.side {
        return spliced(rope, cuts[..i] + cuts[i + 2..], wheel, parts)
      }

      laps += 1.0
      continue
    }

    // Rounding mustn't make nearly a whole turn of a rope that runs straight through the center.
    bend = (cut.side.sign * arriving.angle_to(next.leaving) + 1e-6).floor_mod(tau)
    wraps.push(Wrap { wheel: wheel.id, side: cut.side, angle: bend + laps * tau })
    wraps.extend(next.wraps)
    arriving = next.arriving
    laps = 0.0
  }

  Route(wraps)
}

// The rope from one cut to the next, or to an end, once those cuts have been drawn to the center.
fn piece(rope: Rope, from: Cut?, to: Cut?, center: Vector, parts: Parts) -> Piece {
  var route =
    Route(rope.route.wraps[(from?.span else 0)..(to?.span else rope.route.wraps.size)].list())
  start = if from is some(cut) { End { point: cut.point } } else { tied_to(rope.start, parts) }
  finish = if to is some(cut) { End { point: cut.point } } else { tied_to(rope.finish, parts) }
  spans = gather(start, edit route, finish, center, parts).spans
  Piece {
    wraps: route.wraps,
    leaving: spans[0].direction,
    arriving: spans[spans.size - 1].direction,
  }
}
