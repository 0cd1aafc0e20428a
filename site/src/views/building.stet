// The backdrop: a brick shaft, with a landing on each side at every floor.
import ../rules/shaft
import ../rules/vector { Vector }
import ./picture

pub view Building() {
  <g class="building" aria-hidden="true">
    <defs>
      <pattern id="bricks" width="30" height="20" patternUnits="userSpaceOnUse">
        <path class="mortar" d="M0 .5 H30 M0 10.5 H30 M7 0 V10 M22 10 V20"/>
      </pattern>
      <pattern id="girder" width="20" height="14" patternUnits="userSpaceOnUse">
        <path class="lattice" d="M0 1 H20 M0 13 H20 M0 13 L10 1 L20 13"/>
      </pattern>
      <radialGradient id="gloom" cx="50%" cy="30%" r="80%">
        <stop offset="0" stop-color="#27454f"/>
        <stop offset="1" stop-color="#122129"/>
      </radialGradient>
      <linearGradient id="spill">
        <stop offset="0" stop-color="#ffd98a" stop-opacity="0.13"/>
        <stop offset="1" stop-color="#ffd98a" stop-opacity="0"/>
      </linearGradient>
    </defs>
    <rect class="masonry" x="-60" y="-14" width="560" height="482"/>
    <rect fill="url(#gloom)" width="440" height="450"/>
    <rect fill="url(#bricks)" width="440" height="450"/>
    <rect fill="url(#girder)" x="-60" y="-14" width="560" height="14"/>
    for floor in 0..=shaft.top_floor { <Story floor={floor}/> }
    for x in [-32, 472] { <AtticWindow x={x}/> }
    <path class="slab" d="M-60 450 H500 v4 H-60 Z"/>
  </g>
}

view Story(floor: Int) {
  <g transform={picture.moved_to(Vector(0.0, shaft.level_of(floor)))}>
    <path class="level" d="M0 0 H440"/>
    <Landing floor={floor}/>
    <g transform="translate(440) scale(-1 1)"><Landing floor={floor}/></g>
    for x in [-20, 460] {
      <circle class="floor-sign" cx={x} cy="-62" r="9"/>
      <text class="floor-number" x={x} y="-57.8">{shaft.sign_for(floor)}</text>
    }
  </g>
}

view Landing(floor: Int) {
  <path fill="url(#spill)" d="M0 -72 L90 -50 V22 L0 0 Z"/>
  <rect class="wallpaper-{floor}" x="-60" y="-82" width="57" height="82"/>
  <path class="wainscot" d="M-60 0 v-24 h57 v24 Z m5 -5 v-14 h21 v14 Z m26 0 v-14 h21 v14 Z"/>
  <path
    class="fern"
    d="M-43 -13 q-2 -20 -12 -22 q9 8 12 22 q-5 -22 0 -34 q4 14 0 34 q3 -22 13 -25 q-9 9 -13 25"
  />
  <path class="pot" d="M-50 -14 h14 l-3 14 h-8 Z"/>
  <path class="brass" d="M-3 -72 h3 v72 h-3 Z"/>
  <path class="slab" d="M-60 0 H0 v4 H-60 Z"/>
}

view AtticWindow(x: Int) {
  <g class="attic" transform="translate({x} 48)">
    <circle r="15"/>
    <path d="M-15 0 H15 M0 -15 V15"/>
  </g>
}
