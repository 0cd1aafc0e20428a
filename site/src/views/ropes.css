.ropes { display: grid; gap: .3rem }
.chosen { border-color: var(--dye) }

.summary { display: flex; align-items: center; gap: .5rem; width: 100% }
.summary::before { content: ""; width: 1.2rem; height: .35rem; border-radius: 1rem; background: var(--dye) }
.state { margin-left: auto; color: var(--muted-foreground) }

.gauge { height: .4rem; border-radius: 1rem; background: #b8433a; overflow: hidden }
.gauge div { height: 100%; background: var(--dye) }
.ledger { color: var(--muted-foreground) }
.ledger b { color: var(--foreground) }
.steps { display: grid; grid-template-columns: repeat(4, 1fr); gap: .35rem; touch-action: manipulation }

.itinerary { margin: 0; padding: 0; list-style: none; counter-reset: wheel; background: linear-gradient(var(--dye) 0 0) .5rem 50% / 2px calc(100% - 1.4rem) no-repeat }
li { display: flex; align-items: center; gap: .6rem; margin: 0; min-height: 1.4rem }
li small { margin-left: auto; color: var(--muted-foreground) }
li::before { content: ""; width: 1.125rem; height: 1.125rem; border-radius: 50%; background: var(--dye) }
.knot::before { scale: .5 }
.held::before { box-sizing: border-box; border: 3px solid var(--cream); background: var(--card) }
.pass::before { counter-increment: wheel; content: counter(wheel); color: var(--ink); font: 700 .7rem/1.125rem var(--font-sans); text-align: center }

.actions { display: flex; flex-wrap: wrap; gap: .35rem; margin-bottom: .3rem }
