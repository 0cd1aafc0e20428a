path { stroke-linecap: round; stroke-linejoin: round }
.trousers { fill: none; stroke: #2a2f3d; stroke-width: 4.4 }
.jacket { fill: currentColor }
.sleeves { fill: none; stroke: currentColor; stroke-width: 3.2 }
.buttons { stroke: #ffd773; stroke-width: 1.5; stroke-dasharray: 0 4 }
.braid { stroke: #ffd773; stroke-width: 1.2 }
.skin { fill: #dfa074 }
.features { fill: none; stroke: #35200f; stroke-width: 1.1 }
.wide-eye { fill: #000; stroke: #fff; stroke-width: 1.4 }

.remark { fill: #fffaf0; pointer-events: none }
.remark:is([data-mood=startled], [data-mood=overshot]) { fill: #ffc9a8 }
.remark[data-mood=arrived] { fill: #b9f0c4 }
.remark text { fill: var(--ink); font: 600 8.5px var(--font-sans); text-anchor: middle }

@media (max-width: 32rem) {
  .remark > * { scale: 1.25 }
}
