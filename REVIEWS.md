# Reviews

## 2027-01-08, after "Change a part into another kind"

Two small bugs were found, and neither is in "Change to". I saw no panic, and no rope made or lost.

Places are a part's middle, in feet, across from the left and up from the ground. Each case begins in an empty Your own, paused, and was seen in Chromium.

### Bugs, worst first

**1. A new pulley is refused, or put far off, when there's room close by.**

- Input: add a car at (14, 9), and pianos at (4, 16), (12, 17) and (6, 8). Put a fixed pulley down at (7, 12).
- Right answer: it goes to the gap at about (8.6, 12.6), 1.7 ft away, where a click does put it. README.md says that it "goes to the nearest clear space", and is refused only "if there's none nearby".
- What it did: it said "There's no room for that here.", and added nothing.
- Also: stand cars at (5, 3.6) and (13, 3.6), and put a fixed pulley down at (11, 3). It fits between them at (9, 3), 2 ft away, but went to (9.05, 7.71), 5.1 ft away. With pianos at (6, 17) and (4, 9), one put at (3, 14) went 6.3 ft, though it fits at (1.45, 13.6), 1.6 ft away.

**2. A very slack rope lies in a heap in midair.**

- Input: tie a ring at (15, 43) to a winch at (29, 43), play, and pay out 20 yd.
- Right answer: one loop that hangs about 36 ft, to about 7 ft above the ground. The rope is 74 ft long, and there's nothing under it to lie on.
- What it did: the loop stopped 19 ft above the ground, and the rest was drawn as a flat coil that floats there. The card's figures are right. One step shows it too: tie a ring at (10, 30) to a winch at (34, 30), and change the winch to a ring.

### For the owner to decide

Each of these looks deliberate, or follows the rules as they're written.

- **Reset can lose a rig for good.** It doesn't ask, and Undo is the only way back. After a Reset, either a reload or a press of Play in another tab on that scene left the shaft empty and Undo disabled.
- **A save that's cut short is dropped without a word.** With its last five characters gone, Your own opened empty, with no message. A full storage does get a message.
- **A changed part can drop through a plank.** Put a plank at (20, 25) and a sandbag at (20, 27), play until it rests, and change it to a car. The car appears under the plank, at (20, 20.95), since that's a shade nearer than standing on it.
- **Changing a winch to a ring and back empties its drum.** "8.0 yd out + 20.0 yd on the drum" became "28.0 yd out + 0.0 yd on the drum", with 60 ft of slack. This is README.md's open question.
- **That slack is drawn on the wrong side of a wheel.** With a fixed pulley at (22, 24) in bug 2's second case, the rope is drawn far below the pulley, though it still counts as above it. README.md names this gap, and one change now brings it about.
- **A sandbag that has run up against its wheel can't become a car or a piano.** Lead a rope from a sandbag at (18.75, 20) over a fixed pulley at (20, 30) to a piano at (24, 20), and play until it stops. Both changes get "There's no room for that here." That's a likely time to want a heavier load.
- **A changed part can go well past README.md's "about 7 ft".** Put a ring at (20, 0.55) and sandbags at (14, 2.8), (20, 2.8) and (26, 2.8), and change the ring to a car. The point where ropes are tied rises 11.25 ft.

### What else was tried, and held

- **On the page:** the ticket's eight cases, by their tests. Sixteen random sessions of 90 steps mixed changes of kind with drags, pulls, untying, winches, length buttons, Undo, pausing and changes of scene, and after each step every saved rig was sound and its lists exact. I also tried a double click in the menu, a change after the weight slider, threading by touch, a phone's width, Reset and Undo, a second tab, a second winch on a rope, the 20 yd limit on slack and the 2,000 lb stall.
- **In the model:** every change of kind in every scene, each run on for 40 s. In tangles with wheels, 1,200 places for a changed part all matched a search of the whole grid. A hundred changed tangles came to rest with exact lists. A piano on a chain of up to 11 rings gave the textbook pulls, and a 20 lb part bore six 1,500 lb pianos.
- **The largest rig:** with 40 parts, 12 ropes and 11 of them 40 laps each, a refused change took about 3 s in an unoptimized test. I didn't time that one on the page.

## 2027-01-08, a second look

This one looked at heavy loads, springs, operators and the keyboard, and found five more bugs. The first two matter most. I saw no panic, and no rope made or lost. The code is as it was for the review above, so its two bugs are still open.

Each case begins in an empty Your own, paused, and was seen in the built page in Chromium, in real time.

### Bugs, worst first

**1. One click on a pinned part brings it down, if it bears more than 3,000 lb.**

- Input: put a plank at (22, 15), and pianos at (22, 18.4), (22, 24.5), (22, 30.6) and (22, 36.7). Play until they rest. Click the plank for a tenth of a second, without moving the pointer.
- Right answer: its card opens, and nothing moves. It's pinned, and README.md says that a click is how you "change its weight, pin it, change it to another kind or remove it". Only a drag moves a part.
- What it did: the plank went on falling after the click, with the pianos on it, and ended at (22, 1.07). Its card still said "Pinned to the wall". The fall is no step for Undo, so the Undo that put the plank back also took away Piano 4.
- Also: tie a ring at (22, 42) to pianos at (11.5, 20), (18.5, 20), (25.5, 20) and (32.5, 20), play, and click the ring. It fell 16.5 ft, and Undo took away Rope 4.
- By keyboard, two loads are enough. Hang two 1,500 lb sandbags over a fixed pulley at (22, 40), play, and pick the pulley up with Enter, as the help says to do to reach its settings. It sank 4.4 ft in 10 s, and stayed there.

**2. A winch hauls a load of 1,420 to 1,500 lb in jerks, at a seventh of the speed.**

- Input: stand a piano at (20, 3), tie it to a winch at (20, 42), and set its weight to 1,500 lb. Play, and hold Haul for 5 s.
- Right answer: a steady rise, on a pull of about 1,600 lb. README.md has a winch stall at 2,000 lb, and say "Stalled" only while it "can't" haul. At 1,400 lb the piano rose 27 ft 7 in, and the card never said so.
- What it did: the piano rose 3 ft 9 in. The pull kept jumping between about 1,270 and 2,010 lb, and "Stalled" flashed seven times. A press of Enter on Haul wound 0.1 yd, where it's usually a yard.
- Also: in the model, every weight from 1,420 to 1,500 lb stalls about six times a second for as long as it's hauled. Counterweight shows it too, with the sandbag removed and the car at 1,500 lb.

**3. A spring can't be selected if another spring or a tight rope lies along it.**

- Input: join a ring at (20, 40) to a sandbag at (20, 25) by two springs, and click them. Or join them by one spring and one rope.
- Right answer: each can be reached somehow. The hint says "Click a part, a spring or a rope for its details", and a spring's card is the only place to set its stiffness or read its pull.
- What it did: of 65 clicks on and beside the two springs, none selected Spring 2, so it can't be adjusted or removed by itself while Spring 1 is there. With the rope, none of 60 clicks selected the spring, running or paused.

**4. While paused, an operator announces a floor that he isn't at.**

- Input: stand a car at (20, 3.6), make it bound for G, and play until he says "Ding! Ground floor." Pause, and make it bound for 3.
- Right answer: "Third floor, please.", since the car is on the ground.
- What it did: he said "Ding! Third floor.", and still did after a reload.

**5. Opening the help while threading by keyboard throws the rope's end back to where it began.**

- Input: put sandbags at (16, 20) and (24, 20), and a fixed pulley at (20, 30). Press R, Tab to Sandbag 1, and press Enter. With Shift held, press Up five times, Right three times and Down three times. Press `?`, and then Close.
- Right answer: the end is still at (25, 26), since nobody moved it.
- What it did: the end was back on Sandbag 1, at (16, 20), with the rope looped round the pulley.

### For the owner to decide

- **A click that slips by one pixel throws away Redo.** Add two rings, Undo, and click the first with a pixel's slip: Redo is disabled. A click on a rope may slip by half a foot, but on a part any slip is a drag.
- **The hand is stronger on a slant.** Tie a ring at (10, 10) to one at (20, 20), play, and drag the second toward (35, 35). The meter reads 4,243 lb, and README.md gives the hand 3,000.
- **Holding Enter on Haul winds just one yard.** Five seconds of it did no more than a press. README.md says to hold the button, and that the keyboard can do it all.

### What else was tried, and held

- **On the page:** shortcuts behind the help, letters in the Change to menu, Undo from a slider, a held key against Undo's 100 steps, two fingers on the winch and a load, a short window and a phone on its side. The piano's winch was run out to an empty drum and back to a stall, and its rope kept its length and its list.
- **A full shaft:** with 40 parts and 12 ropes of three laps each, it drew 46 to 60 frames a second, even with a pulley's preview showing. With 40 laps on three of the ropes, it drew 12 to 23. Removing a wheel from all twelve took under 0.3 s, and a reload put every part back.
- **In the model:** 150 tangles were yanked about while their winches hauled. Each stayed sound as a save, no two parts overlapped by more than 0.3 ft, and all came to rest with steady pulls.
