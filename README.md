# Ropes and Elevator Cars

An open elevator shaft to tinker in. Thread ropes through fixed and hanging pulleys, hang cars, sandbags and a piano from them, then tug one and watch the others answer. The page works out the motion from the ropes' lengths and the weights. It's HTML and SVG, written in Stet, whose pages are experimental.

    stet run --watch    # serves the page, and prints its address
    stet prove
    stet test           # the page tests need Chromium

## Questions for the owner

The spec doesn't settle these. Each gives what the page does today, and the alternative.

1. **Should a slack rope catch wheels where it's drawn?** It catches them along the line that it would take if it were tight. So a pulley that's put in the sag of a slack rope isn't caught, and hauling draws the rope up through it. The alternative is to simulate the slack rope itself, which is a new model.
2. **Should a pulley be put down on a tight rope at all?** It stretches the rope at once: in the middle of a 10-foot line, to about 3,300 lb. It could go in the nearest space that's clear of ropes instead.
3. **Should Reset be harder to regret?** It doesn't ask, and a reload or a look at another scene forgets Undo, so the rig is then gone. Reset could ask first, or each scene could keep its own history.
4. **Should a rig that was left paused open paused?** After a reload time runs, so loads that were placed in midair fall, and the next change saves them fallen.
5. **Should clicking a part while paused stop it?** The hand takes it, so a falling sandbag starts again from rest on Play. It could keep its speed unless it's dragged.
6. **Should a part finish its trip once you've moved on?** There's one hand. A pinned part that's still catching up with a quick drag stops short if you take another part or a tool.

## Using it

- **Pick a rig** along the top. There are five, and an empty shaft.
- **Drag any part,** even while it moves. Click one to change its weight, pin it or remove it.
- **Add a part** by dragging it in from the tray. Pause first to build in midair.
- **Thread a rope:** take Rope, click a part, lead the end round the wheels, and click another part.
- **Hold Haul or Pay out** to work a winch.
- Each operator has a floor that he'd like to reach gently.
- Press `?` for the keys. All of the above can be done without a mouse.

Each rig is kept in the browser as it stood after your latest change. Reset brings back the original, and Undo goes back to the moment before a change. If another tab changes the rig that's on show, this one shows the change too, and forgets its own steps to undo.

## The rules

**Each rope keeps an exact ordered list of the wheels that it wraps, and the side on which it passes each.** It catches on a wheel that runs into it, and leaves one that it no longer bends round.

- *Proved* (`route.stet`): catching adds just that wheel, on that side and at that place. Leaving removes just one. Neither disturbs the others, and nor does bending further round a wheel. Read from the other end, the list is reversed, every side is swapped and every turn is kept.
- *Proved* (`course.stet`): bringing a list up to date goes on until no wheel is found to catch or leave. It stops short only after two changes for each pair of a span and a part.
- *Proved* (`motion.stet`): in a tick, paused or not, no part moves by more than a quarter of a wheel's radius across, nor up or down. That the solver's speeds are numbers, and under 10¹⁵, is checked on every move.
- *Only tested:* the geometry that decides when to catch or leave, and on which side, and that such short moves are enough for it. So is that the lists are brought up to date after every tick, and when a wheel is added or removed. A threaded rope is compared with the path of the hand that led it, and one that has lost a wheel with where it lay. Rigs and random tangles are thrown about, running and paused, and after each tick every list has to be exact, with no wheel having got through a rope. That relies on wheels not passing through each other, which is tested with tackles of up to 40 laps.

**A rope goes slack whenever holding its length would mean pushing.**

- *Proved* (`motion.stet`, `forces.stet`, `solver.stet`): every tick, paused or not, gives every rope a tension. That's never negative, and it's zero if there was at least as much rope out as its course needed, once the winches had turned.
- *Only tested:* measuring the course against the rope that's out, that a tight rope pulls as hard as it should, and turning tensions into motion. Those are compared with textbook answers for Atwood's machines, tackles and springs, and with how far a hand can stretch a rope, running and paused.

**Stretch aside, hauling never creates or loses rope.** Lengths are whole thousandths of an inch. A pulley that's put down on a tight rope stretches it, and doesn't lengthen it.

- *Proved* (`stock.stet`, `winch.stet`, `motion.stet`, `readings.stet`): what's out and what's on the drum always add up to the rope's length, and neither is negative. No tick changes that length, and none moves rope onto or off a drum while its winch is at rest or time is paused. The three rounded numbers that describe it add up too.
- *Proved* (`rig.stet`): adding, tying, cutting, pinning, weighing or removing never changes how much of another rope is out or on its drum, or what it's tied to. Only the rig's own methods can change its ropes, and the claims cover them all. Tying adds one rope between the two parts, and is refused just when they're the same part, both are winches, one is a winch in use or there are 12 ropes. Cutting takes just that one, and removing a part takes just the ropes and springs that were tied to it.
- *Only tested:* that a new rope is cut to fit, that a winch obeys its lever and only a rope with a winch is given one, that a load moves as far as the hauled rope says, that a rope is drawn at its length, slack or tight, and that the page prints those numbers. Undo, Reset and a reload swap the whole rig for another, which no claim covers.

A saved rig is checked as it's read, and a damaged one gives way to the original. The other scenes' rigs are kept, as long as the save is still JSON. Everything else is only tested, including gestures, undo and saving.

## What the model leaves out

Ropes weigh nothing, and stretch an inch under 1,250 lb whatever their length. They touch only wheels, and pass behind loads and each other. A slack rope catches and leaves wheels along the line that it would take if it were tight, so its sag is only a drawing. Wheels turn without friction or inertia, loads stay upright, and the air slows everything a little. A winch stalls at 2,000 lb, and your hand can lift 3,000. A shaft holds 40 parts, 12 ropes and 12 springs.

## The code

- `site/src/rules/` has the model, with no vars or views. Begin at `motion.stet`.
- `site/src/bench.stet` holds the rig and its clock, `gestures.stet` and `commands.stet` turn input into changes, and `shelf.stet` saves.
- `site/src/views/` draws.

It uses Stet's look, icons, tabs, dialog, toasts, tooltips, shortcuts and extra/undo. It leaves out extra/data_table, since the ropes are a few cards that open and have nothing to sort or filter. It leaves out extra/sortable, since a rope's order comes from where it lies, and extra/zoomable, since a drag in the shaft has to move a part and not the picture.
