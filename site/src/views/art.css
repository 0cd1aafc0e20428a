text { text-anchor: middle; font-family: var(--font-sans); font-weight: 700 }
.plate { fill: var(--cream); font-size: 6.8px }
.stencil { fill: #3e2a14; font-size: 8.5px }
.unit { font-size: 6px }

.bolt { fill: #e9eef0; stroke: var(--ink); stroke-width: .8 }
.nail { fill: none; stroke: #e9eef0; stroke-width: 1.4; stroke-linecap: round }
.ring { fill: none; stroke: var(--brass); stroke-width: 2.4 }

.livery-0 { color: #3d6fa6 }
.livery-1 { color: #b8433a }
.livery-2 { color: #2f8468 }
.cabin { fill: #fbe6b4 }
.paneling { fill: none; stroke: #e3c382; stroke-width: 1 }
.lamp { fill: #fff }
.coachwork { fill: currentColor }
.trim { fill: none; stroke: var(--brass); stroke-width: 1.8 }

.burlap { fill: #cfae78; stroke: #8a6b3d; stroke-width: 1; stroke-linejoin: round }
.twine { fill: none; stroke: #74552b; stroke-width: 1.3; stroke-linecap: round }

.sling { fill: none; stroke: #cfae78; stroke-width: 2; stroke-linejoin: round }
.mahogany { fill: #7d3a26; stroke: #431c12; stroke-width: 1 }
.inlay { fill: none; stroke: var(--brass); stroke-width: 1 }
.ivory { fill: #fff8e6 }
.staves { stroke: #9a917c; stroke-width: .6 }
.ebony { stroke: var(--ink); stroke-width: 3.6; stroke-dasharray: 1.4 1 1.4 3 1.4 1 1.4 1 1.4 3 }

.sheave { color: #93a7b1 }
.sheave.hanging { color: var(--brass) }
.web { fill: #0005; stroke: currentColor; stroke-width: 3.4 }
.spokes { stroke: currentColor; stroke-width: 1.8 }
.hub { fill: currentColor }
.letter { fill: var(--ink); font-size: 8.5px }

.iron { fill: #55666f }
.teeth { fill: none; stroke: #b8433a; stroke-width: 3; stroke-dasharray: 3.1 2.71 }
.gear { fill: #b8433a }
.coil { fill: #6b4f2a; stroke: #e8c98c; stroke-width: 4 }
.crank { stroke: var(--ink); stroke-width: 2.6; stroke-linecap: round }
.knob { fill: var(--cream); stroke: var(--ink) }

.timber { fill: #b9854e; stroke: #6d4722; stroke-width: 1 }
.grain { stroke: #8b5f31; stroke-width: .7 }
