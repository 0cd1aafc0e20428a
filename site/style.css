@import "stet/look";

@palette { color: #d9a648; gray: cool }

:root {
  --brass: #d9a648;
  --cream: #fff3d6;
  --ink: #1b1a1c;
  --font-heading: "Iowan Old Style", "Palatino Linotype", Georgia, serif;
}

/* Each rope has one of these colors, in the shaft and in the list of ropes. */
.dye-1 { --dye: #edcf94 }
.dye-2 { --dye: #f58f72 }
.dye-3 { --dye: #86d6bd }
.dye-4 { --dye: #8fbdf7 }
.dye-5 { --dye: #dba6ec }
.dye-0 { --dye: #c9e07a }

.app {
  /* The drawing is as large as the window's height allows. */
  --stage-height: max(30rem, 100dvh - 6.75rem);
  --stage-width: calc(var(--stage-height) * 560 / 482);
  max-width: calc(var(--stage-width) + 30.5rem);
  margin-inline: auto;
  padding: 0 1rem;
}

.masthead { display: flex; flex-wrap: wrap; align-items: center; justify-content: space-between; gap: 0 2rem; padding-block: .6rem }
.masthead h1 { font-size: 1.6rem; font-weight: 600; color: var(--cream) }
.masthead em { color: var(--brass) }
.masthead [role=tablist] { max-width: 100% }

.workshop {
  display: grid;
  grid-template: "tray stage intro" auto "tray stage panel" 1fr / 5.5rem minmax(0, 1fr) 21rem;
  gap: .75rem 1rem;
  margin: 0;
  padding: 0;
}

.stage { grid-area: stage }
#shaft { display: block; width: 100%; border-radius: 10px; user-select: none; touch-action: none }
#shaft .part { pointer-events: none; outline: none } /* The halo shows which has the focus. */
#shaft:focus:not(:focus-visible) { outline: none }
#shaft.over-part { cursor: grab }
#shaft.grabbing { cursor: grabbing }
#shaft.aiming { cursor: crosshair }
.hint { margin: .5rem 0 0; min-height: 2lh; color: var(--muted-foreground); font-size: .875rem; line-height: 1.3; text-align: center }

.intro { grid-area: intro; display: grid; gap: .75rem }
.invitation { margin: 0; font: 1.1rem/1.4 var(--font-heading); color: var(--cream) }
.transport { display: flex; flex-wrap: wrap; gap: .35rem }

/* The panel scrolls by itself, so that a long list doesn't push the shaft off the screen. */
.panel { grid-area: panel; display: grid; align-content: start; gap: .75rem; contain: size; min-height: 16rem; overflow-y: auto; margin-bottom: .75rem; outline: none }
.sheet { display: grid; gap: .5rem; padding: .45rem .75rem; border: 1px solid var(--border); border-radius: 8px; background: var(--card); font-size: .875rem; font-variant-numeric: tabular-nums }
.sheet p { margin: 0 }

@media (max-width: 60rem) {
  .app { max-width: 46rem; padding: 0 .5rem 1rem }
  .masthead h1 { font-size: 1.3rem }
  .workshop { grid-template: "intro" "stage" "tray" "panel" / minmax(0, 1fr) }
  .invitation { font-size: 1rem }
  .masthead [role=tablist] { flex-wrap: wrap; row-gap: 0 }
  .panel { contain: none; min-height: 0 }
}
