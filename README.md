# Ropes and Elevator Cars

An open elevator shaft to tinker in. Thread ropes through fixed and hanging pulleys, hang cars, sandbags and a piano from them, then tug one and watch the others answer. The page works out the motion from the ropes' lengths and the weights. It's HTML and SVG, written in Stet, whose pages are experimental.

    stet run --watch    # serves the page, and prints its address
    stet prove
    stet test           # the page tests need Chromium

## Using it

- **Pick a rig** along the top. There are five, and an empty shaft.
- **Drag any part,** even while it moves. Click one to change its weight, pin it or remove it.
- **Add a part** by dragging it in from the tray. Pause first to build in midair.
- **Thread a rope:** take Rope, click a part, lead the end round the wheels, and click another part.
- **Hold Haul or Pay out** to work a winch.
- Each operator has a floor that he'd like to reach gently.
- Press `?` for the keys. All of the above can be done without a mouse.

Each rig is kept in the browser as it stood after your latest change. Reset brings back the original, and Undo goes back to the moment before a change. If two tabs change the same rig, the later change is the one that's kept.

## The rules

**Each rope keeps an exact ordered list of the wheels that it wraps, and the side on which it passes each.** It catches on a wheel that runs into it, and leaves one that it no longer bends round.

- *Proved* (`route.stet`): catching adds just that wheel, on that side and at that place. Leaving removes just one. Neither disturbs the others, and nor does bending further round a wheel. Read from the other end, the list is reversed and every side is swapped.
- *Only tested:* the geometry that decides when to catch or leave, and on which side. A threaded rope is compared with the path of the hand that led it. Rigs and random tangles are thrown about, and no wheel may get through a rope in any tick.

**A rope goes slack whenever holding its length would mean pushing.**

- *Proved* (`forces.stet`, `solver.stet`): a rope is never allowed a negative tension, nor any tension while there's more of it out than its course needs. The solver never gives a rope a tension that it isn't allowed.
- *Only tested:* measuring the course, handing each rope to the solver, and turning tensions into motion. Those are compared with textbook answers for Atwood's machines, tackles and springs.

**Stretch aside, hauling never creates or loses rope.** Lengths are whole thousandths of an inch.

- *Proved* (`stock.stet`, `winch.stet`, `motion.stet`, `readings.stet`): what's out and what's on the drum always add up to the rope's length, and neither is negative. No tick changes that length. The three rounded numbers that describe it add up too.
- *Only tested:* that a load moves as far as the hauled rope says, that a rope is drawn at its length, slack or tight, that it keeps its length when a wheel is removed, and that the page prints those numbers.

Everything else is only tested, including gestures, undo and saving.

## What the model leaves out

Ropes weigh nothing, and stretch an inch under 1,250 lb whatever their length. They touch only wheels, and pass behind loads and each other. A slack rope catches and leaves wheels along the line that it would take if it were tight, so its sag is only a drawing. Wheels turn without friction or inertia, loads stay upright, and the air slows everything a little. A winch stalls at 2,000 lb, and your hand can lift 3,000. A shaft holds 40 parts, 12 ropes and 12 springs.

## The code

- `site/src/rules/` has the model, with no vars or views. Begin at `motion.stet`.
- `site/src/bench.stet` holds the rig and its clock, `gestures.stet` and `commands.stet` turn input into changes, and `shelf.stet` saves.
- `site/src/views/` draws.

It uses Stet's look, icons, tabs, dialog, toasts, tooltips, shortcuts and extra/undo. It leaves out extra/data_table, since the ropes are a few cards that open and have nothing to sort or filter. It leaves out extra/sortable, since a rope's order comes from where it lies, and extra/zoomable, since a drag in the shaft has to move a part and not the picture.
