# Ropes and Elevator Cars

This page is an open elevator shaft to tinker in. You thread ropes through fixed and hanging pulleys, hang cars, sandbags and a piano from them, then tug one and watch the others answer. The page works out the motion from the ropes' lengths and the weights.

It's HTML and SVG, written in Stet, whose pages are experimental. To start it, run this in the project's folder, and open the address that it prints:

    stet run --watch

It opens on Three cars, which is one of five ready-made rigs. Drag a car to see the others move.

## Your first rig

Here a car comes down and lifts a sandbag. The shaft is 44 ft wide and 45 ft high, and its floors are 9 ft apart. A place such as (22, 40) is in feet, across from the left wall and up from the ground.

1. Choose **Your own** along the top, and press **Pause**, so that you can build in midair.
2. Click **Fixed pulley** in the tray, and then click at (22, 40), in the middle and near the top.
3. Click **Sandbag**, and then click at (16, 1.6), on the ground and left of the pulley.
4. Click **Car**, and then click at (26, 25), just below floor 3 and right of the pulley.
5. Click **Rope**, and then the sandbag. Lead the rope over the pulley by clicking at (18, 42) and (26, 42). Then click the car to tie it off.

   The rope's card lists "From Sandbag 1", "Over Pulley A clockwise" and "To Car 1". It says "Just tight" and "52 ft 9 in long".
6. Press **Play**, and wait 20 seconds.

   The 400 lb car now stands on the ground, and the 200 lb sandbag hangs at about (20.75, 22.4). The card says "Pulling 200 lb", and the rope is still "52 ft 9 in long".

If you click a little way off those places, the length and the sandbag's height will differ a little. From here, you can try these:

- **Drag any part,** even while it moves, or drag a new one in from the tray.
- **Click a part** to change its weight, pin it, change it to another kind or remove it.
- **Drag a rope** to pull it by hand. Click one to move an end, or to make it longer or shorter.
- **Tie a rope to a winch,** and hold Haul or Pay out.
- **Bring a car gently to the floor** that its operator asks for.

All of this can be done by touch, or with the keyboard alone. Press `?` for the keys.

## What's proved, and what's only tested

    stet prove    # proves the claims
    stet test     # runs the tests, some of which need Chromium

The proofs are about the model, which moves in ticks of a 240th of a second. They all rest on three things that are only tested:

- The page hands the model what you did, and shows what the model answers. Undo, Reset and a reload swap the whole rig for another, which no proof covers.
- A rope's *course* is measured correctly. That's the line that it would take if it were tight, through your hand if you're pulling it. "Slack" and "stretched" go by that measurement.
- A rope's list always ends at its winch. What's proved about who may use a winch, and about what's on a new drum, takes that for granted.

Each rule below names the files in `site/src/rules/` whose claims have the finer points.

**Each rope keeps an exact ordered list of the wheels that it wraps, and the side on which it passes each.**

- *Proved* (`route`, `course`, `motion`): Catching, leaving or bending round a wheel disturbs no other on the list, and reversing a list swaps its sides and keeps its turns. Updating it goes on until no wheel is found to catch or leave, up to a limit that lets each straight piece catch and leave every part. No tick moves a part by more than a quarter of a wheel's radius across, nor up or down. That the solver's speeds are numbers under 10¹⁵ is checked on every move.
- *Only tested:* The geometry catches and leaves the right wheels, lists are updated whenever they should be, and no wheel gets through a rope or another wheel. That includes pulling by hand, and adding, changing or removing a part.

**A rope goes slack whenever holding its length would mean pushing.**

- *Proved* (`motion`, `balance`, `forces`, `solver`): Every tick, paused or not, gives every rope a tension that isn't negative. It's zero if there was enough rope out, both before and after its winch turned. A rope that was stretched just before its winch paid out may still pull.
- *Only tested:* A tight rope pulls as hard as it should, even while it's let down or pulled while paused, and loads move as the textbook says.

**Stretch aside, hauling never creates or loses rope.** Lengths are whole thousandths of an inch.

- *Proved* (`stock`, `winch`, `motion`, `readings`, `rig`): What's out and what's on the drum are never negative, and add up to the rope's length, as the card's rounded figures do. No rope moves onto or off a drum while its winch is at rest or time is paused. Tying, cutting and removing add or take just the ropes that they should, and leave the others' lengths, drums and ends alone. Tying is refused just as [Ropes and wheels](#ropes-and-wheels) says.
- *Only tested:* A new rope is cut to fit, only a rope with a winch is given a lever, the winch obeys it, and a load moves as far as the hauled rope says.

**A rope's whole length changes only when you move an end or press a length button, and by just the amount that the page shows.**

- *Proved* (`rig`, `hook`, `readings`): No other edit, no motion and no pull by hand changes it. A moved end is refused just as [Moving an end](#moving-an-end) says. Otherwise its rope joins the new part to the one that it kept, with as much on its drum as is said there. The inches in its message are within one of the true change.
- *Proved* (`alteration`, `tick`): Each tick adds to a rope just what it takes off the amount that's still to come, unless it drops the rest and gives a reason. No press takes a rope under 1 ft or past 20 yd of slack, and at 2,000 lb shortening slows or stops. A paused press takes in only slack, does all that was asked if the limits allow, and otherwise gives a reason.
- *Only tested:* Only those controls ask for a change. Presses add up, and the change is smooth and does end. A moved rope is cut to fit, and passes the wheels as it was led.

**A winch raises a load that it can lift, and says so when it can't.**

- *Proved* (`winch`, `stall`): While Haul is held, there's rope out and it pulls 1,890 lb or less, a winch speeds up at its usual rate to full speed, and stays there. Above 2,000 lb it slows in every tick until it has stopped. The four numbered rules under [Stalls](#stalls) are proved too.
- *Only tested:* Loads of up to 1,980 lb rise steadily, and heavier ones stay down. A key's yard, what the card shows and the rest of Stalls are only tested too.

**A pinned part moves only when you drag it, or change it to a kind that needs more room.**

- *Proved* (`motion`): No tick moves a part on a pin or a nail, whatever its load, unless it has been dragged. Once it's let go, it strays no farther than [Holding a part](#holding-a-part) says.
- *Only tested:* The page tells a click from a drag, and notes when and where a part is let go. A part that the hand can lift gets to where it was dropped.

**Putting down a pulley never stretches a rope, and a changed part is still tied to all that it had.**

- *Proved* (`rig`, `landing`): A new pulley stretches no rope further, and moves none onto or off a drum. The search for a changed part leaves it in place if it's found to fit, and otherwise offers only a place that stretches no rope further. For both, the stretch is checked on every call.
- *Proved* (`rig`): A change of kind keeps every rope's name, parts and whole length, every spring's ties and every other part. The new part has its kind's weight, and the old one's speed and pin. Only a changed winch gives up its drum's rope, and no new winch has two ropes or shares one with another winch.
- *Only tested:* A part is judged to fit correctly, is put where the search or the preview says, and otherwise follows the finer rules. Going to the nearest space is tested only in simple cases for a pulley, and without wheels for a changed part, and it has [known limits](#known-limits).

**Being refused, giving up or only looking leaves the rig exactly as it was.**

- *Proved* (`rig`, `carry`): A refused part, change of kind or moved end changes nothing, and nor does tying an end where it's found to have been. While paused, holding a part still changes nothing, and one that you move gets the speed that the hand remembers for it, or none beyond half a foot.
- *Only tested:* A refusal gives the right reason, and saves nothing. Finding that an end's list is the same, what the hand remembers, and all that happens on giving up, a change of scene or a reload are only tested too.

**An operator announces a floor only while he's at it, even when time is paused.**

- *Proved* (`operator`): Whatever was saved, he shows that he has arrived only while his car is within 1.2 ft of the floor that he's bound for.
- *Only tested:* His words and his pose go by that, and he does arrive.

Everything else is only tested, including gestures, the hand's strength, how ropes are drawn, Undo and saving.

## The finer rules

### Ropes and wheels

- A shaft holds 40 parts, 12 ropes and 12 springs.
- Tying a rope is refused when both ends are on the same part, both are winches, one is a winch that's in use, or there are 12 ropes already.
- A rope catches on a wheel that runs into it, and leaves one that it no longer bends round. Neither your hand nor a change of kind ever takes it through a wheel.
- Removing a part takes the ropes and springs that were tied to it.
- A rope's list always ends at its winch, so it may turn round when the rope gets one.
- A rope with no slack and no stretch is "Just tight".
- A rope is drawn at its length, to within 2 in. A slack one hangs as far as that lets it, and lies in a heap only on the ground.
- It hangs in one loop below a wheel that its list says it passes under, and rises to meet that wheel as the slack is taken in. Any other wheel on the list holds it.

### Selecting a spring or a rope

- Where several lie within half a foot of one another, a click or a tap selects the nearest. If one of them is selected already, it selects the next, and so on round.
- A drag there pulls the selected rope, or the first rope there if a spring is selected.
- With the keyboard, steer the pointer there, and keep pressing Enter. Where there's a rope, one press selects and takes hold, and the next lets go. While the pointer is on a selected spring, Tab goes straight to its stiffness.

### Holding a part

- Your hand can lift 3,000 lb. There's only one, so a part that's still catching up with a drag stops when you take another part, a rope or a tool, or open another scene.
- A pinned part, or a hanging pulley on its nail, stays put under any load until it's dragged, however long it's held. A click on it may slip by half a foot. The meter shows what it would take to hold it, up to the hand's strength.
- Once it's dragged, the hand bears its load, and may give way. When it's let go, it goes on toward where it was dropped if it can, but strays no more than 3 in from the box between those two places. So it stops sinking.
- While paused, a part that's let go within half a foot of where it was taken keeps the speed that it had, and one that's dragged farther starts from rest. That goes for the keyboard too. A loose part that's still catching up when you press Play gets there first.

### Pulling a rope

- Dragging a rope hooks it where it's drawn, once the pointer has gone half a foot. Anything less is a click, and only selects. With the keyboard, steer the pointer to the rope, press Enter, pull with the arrows, and press Enter to let go.
- The rope slides freely through the hand, so slack comes first, and then the loads answer. The hand has its usual strength, speed and meter, and slows as the load nears its strength. Winches may turn meanwhile. While paused, the rope gives only slack and stretch.
- Both legs catch and leave wheels, and the list shows "Through your hand" in its place. The hand goes round each wheel on the side where the pointer did, even if it has fallen behind, and gives way to one that runs into it. While it's held back, it pulls straight for the pointer.
- When you let go, the rope at once draws back along the way that it was pulled, to the list that it would have had with no hand on it.

### Winches

- A winch eases off as its pull nears 2,000 lb. So a heavy load takes longer to get going, and one of over about 1,780 lb rises more slowly: 1,920 lb rises at about 2 ft a second, in place of 6. It can't lift 1,994 lb or more.
- While it lets a hanging load down at a steady speed, the rope stays tight, and its card gives the true pull. The rope still goes slack as soon as the load lands, or can't keep up. The car in Counterweight is slow to start down, so it falls behind at first, and catches up with a bump.
- It stops dead when its drum is empty, and its card says "No more rope" until there's some on it.
- Enter on Haul winds a yard, however long that takes, unless the winch stalls.

### Stalls

A winch's card says "Stalled" within a second when it's told to haul and can't.

1. Whatever the pull, it's stalled after any second of a haul in which the drum took in less than half an inch.
2. Apart from that, a stall never begins while the drum is turning at about an inch a second or more.
3. Any order but Haul ends a stall. Otherwise, once one has begun or ended, that stands for at least half a second, so the card doesn't flash.
4. After that half second, a stall ends just when the winch is hauling again. That means that the drum is turning at about an inch a second, and has taken in an inch in the last second and half an inch in the last half.

Letting go of Haul counts as another order. A dead stop on a steady pull shows after a quarter of a second, and any other stall takes most of the second. If a key's yard stalls, the winch says so for a moment and gives up, and doesn't haul the rest later.

A load that the winch can lift keeps rising, and neither a slow start nor a short stop is a stall. There are two exceptions. A load that's sinking or bouncing has to be stopped first, and on a soft spring it may keep the drum still for most of a second. And a load that rises at only about half an inch of rope a second counts as stalled too.

### Moving an end

- Drag one of a selected rope's two knots, or press Untie on its card. Each knot sits just clear of its part, so the part can still be dragged. The rope keeps its list, and the end is led like a new thread, by the pointer, by taps or by the arrows, and tied to a part. It's refused at the other end's part, a second winch or another rope's winch, and then stays in the hand.
- A mouse that comes in from the card leaves the end where it is until it gets within 2 ft of it, or clicks. So the end catches no wheels on the way.
- Time stands still while the end is loose, without changing the scene's pause. The winches and the length buttons do nothing meanwhile.
- The rope keeps its name and color. What's out is cut to fit, and the drum keeps what it had. A rope that comes to a new winch has 20 yd on it, and one that leaves a winch loses what was there.
- A message gives the change in the whole length. That's the difference between the two lengths, each to the nearest inch.
- Escape, another tool or another scene gives up. That changes nothing, slack included, and nor does tying the end back to the same part with the same list. Another lap round a wheel counts as a different list.

### Making a rope longer or shorter

- The card of a rope without a winch gives its length to the inch, with buttons for −1 ft, −1 in, +1 in and +1 ft. Presses add up.
- While running, the length changes smoothly, and the card shows how much is still to come. Shortening slows down to keep the pull to about 2,000 lb, and once it has stood still for a quarter of a second, the rest is dropped. It never goes below 1 ft, and lengthening stops at 20 yd of slack. A message says why it stopped.
- While paused, a press takes effect at once, along with anything that was still to come, and shortening takes in only slack.
- Pause, a loose end and a look at another scene only hold up a change that's under way. The rest of it is dropped by Undo, Redo, Reset or a reload, or if that rope has an end moved or gets a winch.

### Putting down a pulley

- A new pulley, fixed or hanging, whose center is between a slack rope's drawn line and its tight line joins that rope's list at once. It takes its place in order, and the rope passes it on the side where it was drawn. That goes for every rope that sags round it.
- It goes to the nearest clear space that's found where it adds to no rope's stretch, and is refused if none is found nearby. A slack rope with enough to spare takes it where it's put. A pulley that's dragged into a rope does stretch it.

### Changing a part into another kind

- The card of a car, a sandbag, a piano, a ring or a winch has "Change to", which offers the other four. It works at once, running or paused, and in a full shaft. The new part is selected, and the hand lets go if it held the old one.
- The point where ropes are tied stays where it was, so the part's middle may end up higher or lower. Every rope and spring stays tied, under the same name. The part keeps its speed, and is pinned if it was. It has its kind's usual weight and first free name, and a new car's operator wants floor 1.
- It still fits against whatever the old part was touching, if it reaches no further. If it doesn't fit, it goes to the nearest clear space where it adds to no rope's stretch. Its ropes are led there round any wheels, and its springs may be stretched or squeezed.
- That search uses a grid of a fifth of a foot, and reaches about 7 ft from where the new part would be once it's clear of the ground, the walls and the roof. The change is refused if it finds no space.
- Each rope keeps its whole length. So a new winch that has a rope starts with an empty drum, and has to haul before it can pay out. When a winch becomes something else, what was on its drum comes off as slack, and a message says how much.
- A part can't become a winch if it has two or more ropes, or if its rope has a winch at the other end. A message says why.

### Undo

- Undo goes back to the moment before a step, and Redo comes forward again. Both stop the winches, and the last 100 steps are kept.
- Each edit is one step, and that includes a change of kind, a moved end and Reset, which brings back the original rig without asking. So is a press of Haul or Pay out, a whole drag, a run of changes on one slider, or a run of presses on one rope's length.
- A pull on a rope is one step if time runs during any of it, and becomes one as soon as it does. A pull that's made wholly while paused changes nothing, so it's no step, and leaves Redo alone.
- Pause and Play aren't steps. Nor is a click that doesn't move a part, or an edit or a press that's refused outright.
- Undo and a reload never bring back a hand on a rope, a loose end or a length that's still changing.
- Each scene keeps its own Undo and Redo while the page is open, and a reload forgets them all. If another tab changes a scene, even by Pause or Play, this one shows the change too, and forgets that scene's steps, whether it's on show or not.

### Pausing and saving

- Each rig is kept in the browser as it stood after your latest change.
- Pause and Play are kept like any other change, so a scene that was left paused opens paused, with every part where it stood. One that was never paused opens running. Reset, Undo and Redo leave the pause alone.
- Looking at a part or at another scene never changes a paused rig.
- A saved rig is checked as it's read, and a damaged one gives way to the original. The other scenes' rigs are kept, as long as the save is still JSON.

### What the model leaves out

- Ropes weigh nothing, and stretch an inch under 1,250 lb whatever their length. They touch only wheels, and pass behind loads and each other.
- Slack isn't simulated. Only a new pulley and your hand catch a rope where it's drawn, and a wheel that moves meets and leaves a rope along its course. So a sag may be drawn down past a wheel that was there already, while the rope stays on its old side of that wheel. A hand that hooks such a sag goes round the wheel to get there, and stops short if the slack runs out.
- Wheels turn without friction or inertia, loads stay upright, and the air slows everything a little.

### Known limits

- A new pulley can miss a narrow space, and so go farther or be refused.
- A changed part can land under the plank that it stood on, and the point where its ropes are tied can move 11 ft. A sandbag that's up against its wheel may have no room to become a car.
- The hand has 3,000 lb across and 3,000 up, so it has more on a slant, up to 4,243 lb.
- Holding Enter on Haul winds just one yard.
- A click that slips on a loose part is a drag, and throws away Redo.
- Closing the help while threading by keyboard sends the rope's end back to the part that has the focus.
- A save that's no longer JSON is dropped with no message.

## A guide to the code

All of it is in `site/src/`. The tests of `x.stet` are in `x.tests`, and a feature that spans files has its own, such as `pulls.tests`. Before you write a test helper, look in `helpers.tests` for the page, and in `rules/helpers.tests` for the model.

`rules/` has the model and the claims, with no vars or views. Begin at `tick.stet`, which runs one whole tick.

| Files in `rules/` | What they do |
|-|-|
| `rig`, `part`, `rope`, `stock`, `operator`, `scenes` | They say what's in the shaft, and how it can be edited. |
| `motion`, `balance`, `forces`, `solver` | They find the forces of a tick, and move the parts. |
| `route`, `course`, `thread`, `drape` | They keep a rope's list, measure it, lead it and shape its slack. |
| `holding`, `grip`, `hook`, `loose_end`, `muscle`, `carry` | They model the hand, which holds a part by a `Grip` and a rope by a `Hook`. |
| `winch`, `stall`, `alteration` | They turn a drum, tell when it can't haul, and change a rope's length. |
| `landing`, `snare` | They find a place for a new or a changed part. |
| `picking`, `readings`, `soundness` | They find what's pointed at, word the cards, and check a save. |

The page's state is in the files beside `app.stet`, and `views/` draws it.

| Files | What they do |
|-|-|
| `gestures`, `commands`, `tools` | They turn the pointer and the keys into calls of the files below. |
| `edits`, `hand`, `levers`, `lengths` | They edit the rig, hold things, work the winches and answer the length buttons. |
| `bench` | It holds the rig on show. An edit goes through `commit`, and a change that takes time starts with `begin_work`. |
| `clock` | It runs and pauses time. |
| `steps` | It keeps the steps for Undo and Redo. |
| `saving`, `shelf` | The first decides when a rig is saved, and the second stores it. |
| `switcher` | It opens a scene, and sets the others aside. |

A spec function or a slow model stays apart from the code that it checks, even where it looks like a copy, as `stretches_none`, `may_take` and `with_tick` do. If you change a type that's saved, run `stet accept`, and commit what it writes in `saved/`.

The page uses Stet's look, icons, tabs, dialog, menus, toasts, tooltips, shortcuts and extra/undo. It leaves out extra/data_table, since the ropes are a few cards that open and have nothing to sort or filter. It leaves out extra/sortable, since a rope's order comes from where it lies, and extra/zoomable, since a drag in the shaft has to move a part and not the picture.
