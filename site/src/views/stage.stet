// The shaft and everything in it.
import ../bench
import ../gestures
import ../hand
import ../rules/part { Part }
import ../rules/picking
import ../rules/vector { Vector }
import ./art { Art, Hubcap }
import ./attendant { Remark }
import ./building { Building }
import ./overlay { Overlay }
import ./picture
import ./rigging { RopeLine, SpringLine }

pub view Stage() {
  live cursor_style: Literal = if hand.is_pressing {
    "grabbing"
  } else if gestures.tool != :hand or hand.has_loose_end {
    "aiming"
  } else if gestures.cursor is some(point) and picking.part_at(bench.rig, point) is not none {
    "over-part"
  } else {
    "idle"
  }

  <svg
    id="shaft"
    viewBox="{picture.left} {picture.top} {picture.width} {picture.height}"
    role="application"
    aria-label="The shaft"
    tabindex="0"
    class={@cursor_style}
    on.keydown={hear(event)}
    on.pointerdown={if event.button == 0 { gestures.press(event.id, point_of(event)) }}
    on.pointermove={gestures.move(event.id, point_of(event))}
    on.pointerup={gestures.release(event.id, point_of(event))}
    on.pointercancel={gestures.interrupt(event.id)}
    on.pointerleave={gestures.leave()}
  >
    <Building/>
    for spring in bench.rig.springs { <SpringLine spring={spring} parts={bench.rig.parts}/> }

    // Ropes lie on top of their wheels, and pass behind everything else.
    for id, part in bench.rig.parts key id {
      if part.kind == :pulley { <Piece part={part}/> }
    }
    for rope in bench.rig.ropes { <RopeLine rope={rope} parts={bench.rig.parts}/> }
    for id, part in bench.rig.parts key id {
      if part.kind == :pulley { <Hubcap part={part}/> } else { <Piece part={part}/> }
    }
    for id, part in bench.rig.parts key id {
      if part.operator is some(operator) { <Remark car={part} operator={operator}/> }
    }
    <Overlay/>
  </svg>
}

fn hear(event: KeyEvent) {
  if event.ctrl or event.alt or event.meta { return }
  feet = if event.shift { 3.0 } else { 1.0 }
  match event.key {
    "ArrowLeft" => gestures.steer(Vector(-feet, 0.0))
    "ArrowRight" => gestures.steer(Vector(feet, 0.0))
    "ArrowUp" => gestures.steer(Vector(0.0, feet))
    "ArrowDown" => gestures.steer(Vector(0.0, -feet))
    "Enter" | " " => if not event.repeat { gestures.enter() }

    // On its way to the spring's card, the focus would come to a part and select that.
    "Tab" if not event.shift and gestures.is_on_spring() => Window.focus("stiffness")
    else => return
  }

  event.prevent_default()
}

fn point_of(event: PointerEvent) -> Vector { picture.point_at(event.x, event.y, event.width) }

view Piece(part: Part) {
  <g
    class="part"
    transform={picture.moved_to(part.position)}
    role="button"
    tabindex="0"
    aria-label={part.name()}
    on.focus={gestures.visit(part.id)}
  >
    <Art part={part}/>
  </g>
}
