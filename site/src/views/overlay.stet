// What's drawn over the rig to show what the pointer is doing.
import ../bench
import ../gestures
import ../rules/hand { Hand }
import ../rules/part { Part }
import ../rules/vector { Vector }
import ../tools { supply }
import ./art { Art }
import ./picture

pub view Overlay() {
  <g class="overlay" aria-hidden="true">
    if bench.selection is some(:part(id)) { <Halo part={bench.rig.parts[id]}/> }
    if bench.holding is :part(hand) { <Effort hand={hand}/> }
    if gestures.cursor is some(point) { <Ghost near={point}/> }
  </g>
}

// This shows where a new part would really go, which is the nearest clear space.
view Ghost(near: Vector) {
  (kind, mount) = supply(gestures.tool) else return
  position = bench.rig.room_for(kind, near) else return

  <g class="preview" transform={picture.moved_to(position)}>
    <Art part={Part(0, kind, position, mount)}/>
  </g>
}

view Halo(part: Part) {
  live half = Vector(part.kind.half_width + 0.35, part.kind.half_height + 0.35) * picture.scale

  <rect
    class="halo"
    transform={picture.moved_to(part.position)}
    x={-@half.x}
    y={-@half.y}
    width={@half.x * 2.0}
    height={@half.y * 2.0}
    rx={(part.kind.corner + 0.35) * picture.scale}
  />
}

// A screen can't push back, so this says how hard the hand is working.
view Effort(hand: Hand) {
  live held = bench.rig.parts[hand.part]
  live pounds = bench.rig.load(:hand(:across)).hypot(bench.rig.load(:hand(:up)))

  <path class="tether" d={picture.path([@held.position, hand.target])}/>
  <g class="effort">
    <Tag
      at={hand.target + Vector(@held.kind.half_width + 3.0, 0.0)}
      text="{@pounds.to_fixed(0)} lb"
    />
  </g>
}

pub view Tag(at: Vector, text: Str) {
  live width = F64(text.char_count()) * 4.8 + 10.0

  <g class="tag" transform={picture.moved_to(at)}>
    <rect x={-@width / 2.0} y="-7.5" width={@width} height="15" rx="4"/>
    <text y="3.2">{text}</text>
  </g>
}
