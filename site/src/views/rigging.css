path { fill: none; stroke-linejoin: round }
.edge { stroke: #0b141999; stroke-width: 3.6; stroke-linecap: round }
.fiber { stroke: var(--dye); stroke-width: 2.3; stroke-linecap: round }
.strands { stroke: #0006; stroke-width: 2.3; stroke-dasharray: 1.6 5.4 }
.spring { stroke: #cfdde3; stroke-width: 1.5; stroke-linecap: round }
