// The shaft and everything in it.
import ../bench
import ../rules/part { Part }
import ./art { Art }
import ./building { Building }
import ./picture
import ./rigging { RopeLine, SpringLine }

pub view Stage() {
  <svg
    id="shaft"
    viewBox="{picture.left} {picture.top} {picture.width} {picture.height}"
    role="application"
    aria-label="The shaft"
  >
    <Building/>
    for spring in bench.rig.springs { <SpringLine spring={spring} parts={bench.rig.parts}/> }

    // Ropes lie on top of their wheels, and pass behind everything else.
    for id, part in bench.rig.parts key id {
      if part.kind == :pulley { <Piece part={part}/> }
    }
    for rope in bench.rig.ropes { <RopeLine rope={rope} parts={bench.rig.parts}/> }
    for id, part in bench.rig.parts key id {
      if part.kind != :pulley { <Piece part={part}/> }
    }
  </svg>
}

view Piece(part: Part) {
  <g class="part" transform={picture.moved_to(part.position)} role="img" aria-label={part.name()}>
    <Art part={part}/>
  </g>
}
