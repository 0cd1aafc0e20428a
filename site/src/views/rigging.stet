// Drawings of the ropes and the springs.
import ../hand
import ../rules/drape { drape_lie }
import ../rules/part { Parts }
import ../rules/rig { Spring }
import ../rules/rope { Rope }
import ../rules/vector { Vector }
import ./picture

pub view RopeLine(rope: Rope, parts: Parts) {
  <Cord id={rope.id} points={drape_lie(hand.lie_of(rope), parts)}/>
}

// The strands are dashes, measured from the rope's start, so they travel with the rope itself.
pub view Cord(id: Int, points: [Vector]) {
  live path = picture.path(points)

  <g class="rope dye-{id % 6}" data-rope={id}>
    <path class="edge" d={@path}/>
    <path class="fiber" d={@path}/>
    <path class="strands" d={@path}/>
  </g>
}

pub view SpringLine(spring: Spring, parts: Parts) {
  <Coil from={parts[spring.start].eye()} to={parts[spring.finish].eye()}/>
}

pub view Coil(from: Vector, to: Vector) {
  <path class="spring" d={picture.path(zigzag(from, to))}/>
}

fn zigzag(from: Vector, to: Vector) -> List<Vector> {
  bends = 12
  reach = to - from
  sideways = reach.direction().left() * 0.55
  along = List.filled_by(bends + 2, i => from + reach * (0.28 + 0.62 * F64(i) / F64(bends + 1)))
  var points: List<Vector> = [from, along[0]]
  for i in 1..=bends {
    points.push(along[i] + sideways * (if i % 2 == 0 { 1.0 } else { -1.0 }))
  }

  points + [along[bends + 1], to]
}
