// A drawing of each kind of part, with its middle at the origin.
import ../rules/part { Part }
import ./attendant { Attendant }
import ./picture

pub view Art(part: Part) {
  match part.kind {
    :car => <Car part={part}/>
    :sandbag => <Sandbag pounds={part.pounds}/>
    :piano => <Piano pounds={part.pounds}/>
    :pulley => <Pulley part={part}/>
    :winch => <Winch part={part}/>
    :ring => <circle class="ring" r="4.3"/>
    :plank => <Plank/>
  }
  match part.mount {
    :pinned => if part.kind != :pulley { <Bolt y={-part.kind.eye * picture.scale}/> }
    :waiting => <path class="nail" d="M0 0 V-22 m-4 0 h8"/>
    :loose => {}
  }
}

view Bolt(y: F64) {
  <path
    class="bolt"
    transform="translate(0 {y})"
    d="M-3.6 0 l1.8 -3.1 h3.6 l1.8 3.1 l-1.8 3.1 h-3.6 Z M-1.4 1.4 l2.8 -2.8"
  />
}

view Car(part: Part) {
  <g class="livery-{part.number % 3}">
    <rect class="cabin" x="-23" y="-27" width="46" height="56"/>
    <path class="paneling" d="M-15 -26 V28 M15 -26 V28 M-23 8 H23"/>
    <path class="lamp" d="M-4 -26 a4 3 0 0 0 8 0 Z"/>
    if part.operator is some(operator) {
      <g transform="translate(0 27)"><Attendant operator={operator} height={part.height()}/></g>
    }
    <path
      class="coachwork"
      d="M-25 -26 v-4 q0 -4 25 -5 q25 1 25 5 v4 Z M-25 27 h50 v6 q0 3 -3 3 h-44 q-3 0 -3 -3 Z"
    />
    <path class="trim" d="M-23.8 27 V-26 H23.8 V27 Z M-23.8 -17 q2 -8 9 -9 M23.8 -17 q-2 -8 -9 -9"/>
    <circle class="trim" cy="-36" r="2"/>
    <text class="plate" y="-27.8">"Nº {part.number}"</text>
    <text class="plate" y="34.2">"{part.pounds} lb"</text>
  </g>
}

view Sandbag(pounds: Int) {
  <path
    class="burlap"
    d="M-3 -10 l-4 -6 q7 2 14 0 l-4 6 q11 5 11 18 q0 8 -8 8 h-12 q-8 0 -8 -8 q0 -13 11 -18 Z"
  />
  <path class="twine" d="M-4.5 -10 h9 M-3 -8 l-3 4 M3 -8 l3 4"/>
  <text class="stencil" y="6">"{pounds}"</text>
  <text class="stencil unit" y="13">"lb"</text>
}

view Piano(pounds: Int) {
  <path class="sling" d="M-24 -18 L0 -30 L24 -18"/>
  <path
    class="mahogany"
    d="M-30 -16 h60 v43 h-60 Z M-32 -19 h64 v4 h-64 Z M-32 4 h64 v9 h-64 Z M-31 13 h5 v17 h-5 Z M26 13 h5 v17 h-5 Z"
  />
  <path
    class="inlay"
    d="M-26 -11 h14 v11 h-14 Z M12 -11 h14 v11 h-14 Z M-5 26 v3 M0 26 v3 M5 26 v3"
  />
  <path class="ivory" d="M-29 5 h58 v6 h-58 Z M-8 -11 l8 1 l8 -1 v12 l-8 1 l-8 -1 Z"/>
  <path class="staves" d="M-6 -7 h12 M-6 -4.5 h12 M-6 -2 h12 M0 -10 v12"/>
  <path class="ebony" d="M-27 6.8 h55"/>
  <text class="plate" y="22">"{pounds} lb"</text>
}

fn turned(part: Part) -> Text { "rotate({(-part.spin.angle.to_degrees()).to_fixed(1)})" }

view Pulley(part: Part) {
  <g class="sheave" class.hanging={part.mount != :pinned}>
    <circle class="web" r="13"/>
    <g class="spokes" transform={turned(part)}>
      <path d="M-12 0 H12 M-6 -10.4 L6 10.4 M6 -10.4 L-6 10.4"/>
    </g>
    <circle class="hub" r="6.2"/>
  </g>
}

// This is drawn after the ropes, to cover the end of any that's tied to the axle.
pub view Hubcap(part: Part) {
  <g
    class="sheave"
    class.hanging={part.mount != :pinned}
    transform={picture.moved_to(part.position)}
    aria-hidden="true"
  >
    <circle class="hub" r="6.2"/>
    <text class="letter" y="3">{part.mark()}</text>
  </g>
}

view Winch(part: Part) {
  <path class="iron" d="M-16 20 L-8 0 H8 L16 20 Z"/>
  <g transform={turned(part)}>
    <circle class="teeth" r="14.8"/>
    <circle class="gear" r="13.6"/>
    <circle class="coil" r="8.5"/>
    <path class="crank" d="M0 0 L8 -8"/>
    <circle class="knob" cx="8" cy="-8" r="2.6"/>
  </g>
}

view Plank() {
  <rect class="timber" x="-30" y="-3.5" width="60" height="7" rx="2"/>
  <path class="grain" d="M-25 -1 h16 M-19 1.4 h12 M8 -1.2 h12 M12 1.2 h14"/>
}
