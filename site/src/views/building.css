.masonry { fill: #2b2624 }
.mortar { fill: none; stroke: #0003; stroke-width: 1 }
.lattice { fill: none; stroke: #7c4a3a; stroke-width: 2 }
.slab { fill: #75695f }
.level { stroke: #ffe3a840; stroke-width: .8; stroke-dasharray: 3 5 }
.brass { fill: var(--brass) }

.wallpaper-0 { fill: #c9a873 }
.wallpaper-1 { fill: #93a583 }
.wallpaper-2 { fill: #c08f7c }
.wallpaper-3 { fill: #86a2ac }
.wainscot { fill: #5c3d2b; stroke: #452c1f; stroke-width: 1 }
.fern { fill: #39603f; stroke: #39603f; stroke-width: 1.6; stroke-linejoin: round }
.pot { fill: #b5623c }

.floor-sign { fill: var(--ink); stroke: var(--brass); stroke-width: 1.5 }
.floor-number { fill: var(--cream); font: 700 12px var(--font-sans); text-anchor: middle }
.attic { fill: #33506e; stroke: #75695f; stroke-width: 2 }
