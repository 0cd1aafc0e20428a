# Ropes and Elevator Cars

An open elevator shaft to tinker in. Thread ropes through fixed and hanging pulleys, hang cars, sandbags and a piano from them, then tug one and watch the others answer. The page works out the motion from the ropes' lengths and the weights. It's HTML and SVG, written in Stet, whose pages are experimental.

    stet run --watch    # serves the page, and prints its address
    stet prove
    stet test           # the page tests need Chromium

## Using it

- **Pick a rig** along the top. There are five, and an empty shaft.
- **Drag any part,** even while it moves. Click one to change its weight, pin it, change it to another kind or remove it.
- **Add a part** by dragging it in from the tray. Pause first to build in midair.
- **Thread a rope:** take Rope, click a part, lead the end round the wheels, and click another part.
- **Drag a rope** to pull it by hand. Click one to move an end, or to make it longer or shorter.
- **Hold Haul or Pay out** to work a winch. Its card says "Stalled" while it's told to haul and can't, and "No more rope" while its drum is empty.
- Each operator has a floor that he'd like to reach gently. He announces it only while he's there, even when time is paused.
- Press `?` for the keys. All of the above can be done by touch, or with the keyboard alone.

### Selecting a spring or a rope

- Where several lie within half a foot of one another, a click or a tap selects the nearest. If one of them is selected already, it selects the next, and so on round.
- A drag there pulls the selected rope, or the first rope there if a spring is selected.
- With the keyboard, steer the pointer there, and keep pressing Enter. Where there's a rope, one press selects and takes hold, and the next lets go. While the pointer is on a selected spring, Tab goes straight to its stiffness.

### Holding a pinned part

- A pinned part stays put under any load until it's dragged, however long it's held. A click on it may slip by half a foot, and is no step for Undo. The meter shows what it would take to hold it, up to the hand's strength. All this goes for a hanging pulley on its nail too.
- Once it's dragged, the hand bears its load, and may give way. When it's let go, it goes on toward where it was dropped if it can, but strays no more than 3 in from the box between those two places. So it stops sinking.

### Hauling a heavy load

- A winch eases off as its pull nears 2,000 lb. So a heavy load takes longer to get going, and one of over about 1,780 lb rises more slowly: 1,920 lb at about 2 ft a second, in place of 6. It can't lift 1,994 lb or more.
- "Stalled" comes on within a second when it's told to haul and can't, and taking in less than half an inch a second counts as that. A dead stop on a steady pull shows after a quarter of a second, and anything else takes most of the second. So a load that's slow to get going isn't a stall, unless it's slower than that.
- It stays on until Haul is let go, or the winch is hauling again: an inch in the last second, and half an inch in the last half. While Haul is held, it never changes twice in half a second, so it doesn't flash.
- Enter on Haul winds a yard, however long that takes. If the winch stalls, it says so for a moment and gives up, and doesn't haul the rest later.

### Pulling a rope

- Dragging a rope hooks it where it's drawn, once the pointer has gone half a foot. Anything less is a click, and only selects. With the keyboard, steer the pointer to the rope, press Enter, pull with the arrows, and press Enter to let go.
- The rope slides freely through the hand, so slack comes first, and then the loads answer. The hand has its usual strength, speed and meter, and slows as the load nears its strength. Winches may turn meanwhile. While paused, the rope gives only slack and stretch.
- Both legs catch and leave wheels, and the list shows "Through your hand" in its place. The hand goes round each wheel on the side where the pointer did, even if it has fallen behind, and gives way to one that runs into it. While it's held back, it pulls straight for the pointer. Let go, and the rope at once draws back along the way that it was pulled.
- A rope with no slack and no stretch is "Just tight".

### Moving an end

- Drag one of a selected rope's two knots, or press Untie on its card. Each knot sits just clear of its part, so the part can still be dragged. The rope keeps its list, and the end is led like a new thread, by the pointer, by taps or by the arrows, and tied to a part. The usual refusals leave it in the hand.
- A mouse that comes in from the card leaves the end where it is until it gets within 2 ft of it, or clicks. So the end catches no wheels on the way.
- Time stands still until then, without changing the scene's pause. The winches and the length buttons do nothing meanwhile.
- The rope keeps its name and color. What's out is cut to fit, and the drum keeps what it had. A rope that comes to a new winch has 20 yd on it, and one that leaves a winch loses what was there. A list always ends at the winch, so it may turn round.
- A message gives the change in the whole length. That's the difference between the two lengths, each to the nearest inch.
- Escape, another tool or another scene gives up. That changes nothing, slack included, and nor does tying it back to the same part with the same list. Another lap round a wheel counts as a different list.

### Making a rope longer or shorter

- The card of a rope without a winch gives its length to the inch, with buttons for −1 ft, −1 in, +1 in and +1 ft. Presses add up.
- While running, the length changes smoothly, and the card shows how much is still to come. Shortening slows down to keep the pull to about 2,000 lb, and once it has stood still for a quarter of a second, the rest is dropped. It never goes below 1 ft, and lengthening stops at 20 yd of slack. A message says why it stopped. A press that's refused outright is no step for Undo.
- While paused, a press takes effect at once, along with anything that was still to come, and shortening takes in only slack.
- Pause, a loose end and a look at another scene only hold up a change that's under way. Undo, Redo, Reset, a reload and moving that rope's end drop the rest of it.

### Putting down a pulley

- A new pulley, fixed or hanging, whose center is between a slack rope's drawn line and its tight line joins that rope's list at once. It takes its place in order, and the rope passes it on the side where it was drawn. That goes for every rope that sags round it.
- It goes to the nearest clear space where it adds to no rope's stretch, and is refused if there's none nearby. A slack rope with enough to spare takes it where it's put. A pulley that's dragged into a rope does stretch it.
- A slack rope hangs as far as its length lets it, and lies in a heap only on the ground.
- It hangs in one loop below a wheel that its list says it passes under, and rises to meet it as the slack is taken in. Any other wheel on the list holds it.

### Changing a part into another kind

- The card of a car, a sandbag, a piano, a ring or a winch has "Change to", which offers the other four. It works at once, running or paused, and in a full shaft. The new part is selected, and the hand lets go if it held the old one.
- The point where ropes are tied stays where it was, and every rope and spring stays tied, under the same name. The part keeps its speed, and is pinned if it was. It has its kind's usual weight and first free name, and a new car's operator wants floor 1.
- If it doesn't fit there, it goes to the nearest clear space where it adds to no rope's stretch, and its ropes are led there round any wheels. It's refused if there's none within about 7 ft. It still fits against whatever the old part was touching, if it reaches no further.
- Each rope keeps its whole length. So a new winch that has a rope starts with an empty drum, and has to haul before it can pay out. When a winch becomes something else, what was on its drum comes off as slack, and a message says how much.
- A list always ends at the winch, so it may turn round. A change of length that's under way is dropped if its rope gets a winch.
- A part can't become a winch if it has two or more ropes, or if its rope has a winch at the other end. A message says why.
- A change is one step for Undo, and a refusal is none.

### Pausing, saving and Undo

- While paused, a part that's let go within half a foot of where it was taken keeps the speed that it had. One that's dragged farther starts from rest. That goes for the keyboard too. A loose part that's still catching up when you press Play gets there first. Looking at a part or at another scene never changes a paused rig.
- Each rig is kept in the browser as it stood after your latest change. Pause and Play are kept like any other change, so a scene that was left paused opens paused, with every part where it stood. One that was never paused opens running.
- Reset brings back the original, without asking, and Undo goes back to the moment before a change. Pause and Play aren't steps for Undo, and Reset, Undo and Redo leave the pause alone.
- A pull during which time runs, a moved end, and a run of presses on one rope's length are each one step for Undo. Undo and a reload never bring back a hand on a rope, a loose end or a length that's still changing.
- A pull that's made wholly while paused changes nothing, so it's no step for Undo, and leaves Redo alone. One that's still held when time starts becomes a step then.
- Each scene keeps its own Undo and Redo while the page is open. A reload forgets them all. If another tab changes a scene, even by Pause or Play, this one shows the change too, and forgets that scene's steps, whether it's on show or not.

## The rules

The proofs are about the model, which moves in ticks of a 240th of a second. Three gaps run through them. Each of these is only tested:

- That the page hands the model what you did, and shows what the model answers. Undo, Reset and a reload swap the whole rig for another, which no proof covers.
- Measuring a rope's course, which is the line that it would take if it were tight. "Slack" and "stretched" below go by that measurement.
- That a rope's list always ends at its winch. What's proved about who may use a winch, and about what's on a new drum, takes that for granted.

**Each rope keeps an exact ordered list of the wheels that it wraps, and the side on which it passes each.** It catches on a wheel that runs into it, and leaves one that it no longer bends round.

- *Proved* (`route.stet`): catching adds just that wheel, on that side and at that place. Leaving removes just one. Neither disturbs the others, and nor does bending further round a wheel. Read from the other end, the list is reversed, every side is swapped and every turn is kept.
- *Proved* (`course.stet`): bringing a list up to date goes on until no wheel is found to catch or leave. It stops short only at a limit, which is enough for each straight piece of the rope to catch and leave every part.
- *Proved* (`motion.stet`): in a tick, paused or not, no part moves by more than a quarter of a wheel's radius across, nor up or down. That the solver's speeds are numbers, and under 10¹⁵, is checked on every move.
- *Only tested:* the geometry that decides when to catch or leave, and on which side, and that such short moves are enough for it. So is that the lists are brought up to date after every tick, and when a wheel is added or removed. A threaded rope is compared with the path of the hand that led it, and one that has lost a wheel with where it lay. Rigs and random tangles are thrown about, running and paused, and after each tick every list has to be exact, with no wheel having got through a rope. That relies on wheels not passing through each other, which is tested with tackles of up to 40 laps.

**A rope goes slack whenever holding its length would mean pushing.**

- *Proved* (`motion.stet`, `forces.stet`, `solver.stet`): every tick, paused or not, gives every rope a tension. That's never negative, and it's zero if there was at least as much rope out as its course needed, both before and after its winch turned. A pulled rope's course goes through the hand.
- *Only tested:* the tension in a rope that you pull while paused, that a tight rope pulls as hard as it should, and turning tensions into motion. Those are compared with textbook answers for Atwood's machines, tackles and springs, and with how far a hand can stretch a rope, running and paused.

**While a winch lets a hanging load down at a steady speed, the rope stays tight, and its card gives the true pull.** It still goes slack when the load lands, or can't keep up. The car in Counterweight is slow to start down, so it falls behind the winch at first, and catches up with a bump.

- *Proved* (`forces.stet`): a rope that was stretched just before its winch paid out is still allowed to pull in that tick, however much was paid out.
- *Only tested:* that it does pull, that the load goes steadily, and that the rope stops pulling in the very tick that leaves it slack. Loads of any weight are let down through tackles of up to 40 laps, by a winch and by the length buttons. The rope has to be tight after every tick, and at full speed its pull and the load's speed have to be within 1% of the textbook's.

**A winch that's told to haul and can't says "Stalled" within a second, and it doesn't flash.**

- *Proved* (`stall.stet`, `winch.stet`): whatever the pull, it's stalled after any second of a haul in which its drum took in less than half an inch. Any order but Haul ends a stall. Otherwise, once one has begun or ended, that stands for at least half a second. After that, a stall ends just when the drum is turning at about an inch a second, and has taken in an inch in the last second and half an inch in the last half.
- *Only tested:* that the card shows this, that letting go gives that order, and that a dead stop shows sooner. The three cars at any weights, tangles and loads that bounce on springs are hauled, and the card is compared with the drum after every tick. In the same rigs, a key that can't haul has to say so, give up and haul nothing once the rig is freed.

**A winch that's hauling a load that it can lift keeps it rising, and doesn't say "Stalled".** A load that's sinking or bouncing when you press Haul has to be stopped first, and one that keeps the drum still for most of a second, as it may on a soft spring, does stall it meanwhile. So does one that it can raise only at about half an inch of rope a second.

- *Proved* (`winch.stet`): while its rope pulls 1,890 lb or less, a winch whose Haul is held speeds up at its usual rate to its full speed, and stays there, as long as there's rope out. Above 2,000 lb it slows in every tick until it has stopped.
- *Proved* (`stall.stet`): a stall never begins while the drum is turning at an inch a second, unless it has taken in less than half an inch in the last second.
- *Only tested:* what it does between those pulls, that the load goes steadily, that a slow start or a short stop isn't a stall, and a key's yard. Loads of up to 1,980 lb are hauled from the ground, from midair, through slack and on their way down, and have to settle to a steady speed with a pull within 3% of the textbook's. Loads on springs, on a tackle and against a counterweight are checked for stalls, and heavier ones have to stay down.

**A slack rope is drawn at its length, and never heaped in midair.**

- *Only tested:* ropes are drawn between any two points with any slack, and among wheels, with and without a hand on them. Each has to be its length to within 2 in, and may have a heap only where it touches the ground.

**Stretch aside, hauling never creates or loses rope.** Lengths are whole thousandths of an inch.

- *Proved* (`stock.stet`, `winch.stet`, `motion.stet`, `readings.stet`): what's out and what's on the drum always add up to the rope's length, and neither is negative. No tick of the motion changes that length, and none moves rope onto or off a drum while its winch is at rest or time is paused. The three rounded figures on a winched rope's card add up too.
- *Proved* (`rig.stet`): adding, tying, cutting, pinning, weighing, removing, moving an end or changing a length never changes how much of another rope is out or on its drum, or what it's tied to.
- *Proved* (`rig.stet`): tying adds one rope between the two parts, and is refused just when they're the same part, both are winches, one is a winch in use or there are 12 ropes. Cutting takes just that one, and removing a part takes just the ropes and springs that were tied to it.
- *Only tested:* that a new rope is cut to fit, that a winch obeys its lever and only a rope with a winch is given one, that a load moves as far as the hauled rope says, and that a tight rope is drawn at its length.

**A rope's whole length changes only when you move one of its ends or press one of its length buttons, and by just the amount that the page shows.**

- *Proved* (`rig.stet`, `hook.stet`): a rope's length changes only when it's made longer or shorter, which is by just the amount asked for, or when an end is moved. Neither changes another rope's length, and pulling a rope by hand changes none.
- *Proved* (`alteration.stet`): each tick adds to a rope just what it takes off the amount that's still to come, unless it drops the rest and gives a reason. No tick or paused press shortens a rope to under 1 ft, or lengthens it past 20 yd of slack. At 2,000 lb, shortening slows or stops. A paused press takes in only slack, does all that was asked if the limits allow, and gives a reason just when it doesn't.
- *Proved* (`rig.stet`, `readings.stet`): moving an end is refused just when it's to the other end's part, to a second winch or to another rope's winch. Otherwise the rope keeps its number, and joins the new part to the one that it kept. Its drum keeps what it had, a new one has 20 yd, and any other part has none. The inches in the message are within an inch of the true change.
- *Only tested:* that only those controls ask for a change, that presses add up and the change does finish, that it's smooth and stalls at about 2,000 lb, and that a moved rope is cut to fit and passes the wheels as it was led.

**A pinned part moves only when you drag it, or when it's changed to a kind that needs more room.** A change of kind keeps the point where ropes are tied, so the new part's middle may be higher or lower.

- *Proved* (`motion.stet`): no tick, paused or not, moves a part that's on a pin or a nail, whatever its load, unless it has been dragged. Once it's let go, no tick takes it anywhere more than 3 in from the box between that place and where it was dropped.
- *Only tested:* telling a click from a drag, by mouse, touch and keyboard, that the page notes when and where it's let go, and that a part that the hand can lift still gets to where it was dropped.

**Pulling a rope by hand never takes it through a wheel.** The hand and its two legs are kept outside the rig. The rig's own rope goes on as if there were no hand, and that's the list that it comes back to.

- *Only tested:* ropes in the scenes and in random tangles are hooked and pulled about, running and paused. After each tick the two legs have to pass every wheel as the rig's own rope does, with the hand inside none. Where the parts are pinned, every list has to end as it began. Where a rope is hooked, and the hand's strength, are only tested too.

**Giving up on moving an end leaves the rig exactly as it was.** A loose end is kept outside the rig too, so there's nothing to put back.

- *Proved* (`rig.stet`): a refusal changes nothing, and nor does tying an end where it's found to have been already.
- *Only tested:* finding that it's the same list, and that time stands still. A rig whose end was untied and given up, in each way, is compared with a twin that was left alone.

**Putting down a pulley never stretches a rope, and never changes how much of one is out or on its drum.**

- *Proved* (`rig.stet`, `landing.stet`): once a pulley is added, no rope is stretched further than it was, and none that had slack is stretched at all. That's because each place is checked, on every call, before it's taken. No rope moves onto or off a drum, and a part that's refused changes nothing.
- *Only tested:* that a pulley with room where it's put stays there, and that the preview shows where it goes. That it otherwise goes to the nearest space is tested only in simple cases, and isn't always so: it can miss a narrow space, and go farther or be refused (see REVIEWS.md).

**A rope passes a new pulley on the side where you saw it.**

- *Only tested:* pulleys are put in and around the sags of tangles, scenes and tackles. Each rope then has to pass the new wheel as its drawing did, and every other wheel as its tight line did. A loop below a wheel is checked for its length, for corners, and for having the wheel inside it.

**A changed part is still tied to every rope and spring that it had.**

- *Proved* (`rig.stet`): after a change, every rope keeps its name, its two parts and its whole length. Every spring is tied as it was, though it may be stretched or squeezed if the part has to move. The other parts are untouched. Only the drum of a winch that was changed gives up its rope. The new part has its kind's weight, and the old one's speed and pin. A new winch has at most one rope, which ends at it and had no winch before.
- *Proved* (`landing.stet`): the search for a place doesn't move a part that it finds to fit. Any other place that it offers stretches no rope further, since that's checked on every call.
- *Only tested:* that the part is then put in that place, and that every rope stays on its side of every wheel, whether or not the part moves. So are judging whether it fits, keeping the point where ropes are tied, its name and its operator.
- *Only tested:* that it goes to the nearest space, on a grid of a fifth of a foot, and isn't refused without need. That's compared with a plain search in crowded shafts without wheels.

**A refused change leaves the rig exactly as it was.**

- *Proved* (`rig.stet`): that holds whatever the reason for the refusal.
- *Only tested:* that the message gives the right reason, that nothing is saved, and that it's no step for Undo.

**Looking at a part or at another scene never changes a paused rig.**

- *Proved* (`carry.stet`): while paused, holding a part without moving it changes nothing in the rig. A part that you do move has the speed that the hand remembers for it while it's within half a foot of where it was taken, and has none farther off.
- *Only tested:* that the hand remembers the right place and speed, that a click doesn't count as a move, and all that happens on a change of scene or a reload. A rig that was looked at is compared with a twin that was left alone.

**An operator announces a floor only while he's at it.**

- *Proved* (`operator.stet`): whatever was saved, he shows that he has arrived only while his car is within 1.2 ft of the floor that he's bound for.
- *Only tested:* that his words and his pose go by that, and that he does arrive.

A saved rig is checked as it's read, and a damaged one gives way to the original. The other scenes' rigs are kept, as long as the save is still JSON. Everything else is only tested, including gestures, undo and saving.

## What the model leaves out

Ropes weigh nothing, and stretch an inch under 1,250 lb whatever their length. They touch only wheels, and pass behind loads and each other. The slack isn't simulated: only a new pulley and your hand catch a rope where it's drawn, and a wheel that moves meets and leaves a rope along the line that it would take if it were tight. So a sag may be drawn down past a wheel that was there already, and the rope stays on its old side of that wheel. A hand that hooks such a sag goes round the wheel to get there, and stops short if the slack runs out. Wheels turn without friction or inertia, loads stay upright, and the air slows everything a little. A winch stalls at 2,000 lb and stops dead when its drum is empty, and your hand can lift 3,000. There's one hand, so a part that's still catching up with a drag stops when you take another part, a rope or a tool, or open another scene. A shaft holds 40 parts, 12 ropes and 12 springs.

## The code

- `site/src/rules/` has the model, with no vars or views. Begin at `motion.stet`. `landing.stet` and `snare.stet` put a new or a changed part down, `drape.stet` shapes a slack rope, and `stall.stet` tells when a winch can't haul. `hook.stet`, `loose_end.stet` and `alteration.stet` pull a rope, move its end and change its length.
- `site/src/bench.stet` holds the rig and its clock, `gestures.stet` and `commands.stet` turn input into changes, and `shelf.stet` saves.
- `site/src/views/` draws.

It uses Stet's look, icons, tabs, dialog, menus, toasts, tooltips, shortcuts and extra/undo. It leaves out extra/data_table, since the ropes are a few cards that open and have nothing to sort or filter. It leaves out extra/sortable, since a rope's order comes from where it lies, and extra/zoomable, since a drag in the shaft has to move a part and not the picture.
