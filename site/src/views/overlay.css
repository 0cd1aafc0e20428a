.overlay { pointer-events: none }
.halo { fill: none; stroke: #fffd; stroke-width: 1.2; stroke-dasharray: 4 3 }
.hook { fill: none; stroke: var(--cream); stroke-width: 2 }
.tether { fill: none; stroke: #fffa; stroke-width: 1.5; stroke-dasharray: 2 3 }
text { font: 600 9px var(--font-sans); text-anchor: middle }
.tag rect { fill: #0b1419dd; stroke: #fff4; stroke-width: .6 }
.tag text { fill: var(--cream) }
.preview { opacity: .6 }
.glow { fill: none; stroke: #fff3; stroke-width: 9; stroke-linecap: round; stroke-linejoin: round }
.tip, .wrap-number circle { fill: var(--cream); stroke: var(--ink) }
.end-knot circle { fill: var(--dye); stroke: #fff; stroke-width: 1.4 }
.wrap-number text { fill: var(--ink) }

@media (max-width: 32rem) {
  .tag > *, .end-knot > * { scale: 1.4 }
}
