# Reviews

## 2027-01-08, after "Change a part into another kind"

Two small bugs were found, and neither is in "Change to". I saw no panic, and no rope made or lost.

Places are a part's middle, in feet, across from the left and up from the ground. Each case begins in an empty Your own, paused, and was seen in Chromium.

### Bugs, worst first

**1. A new pulley is refused, or put far off, when there's room close by.**

- Input: add a car at (14, 9), and pianos at (4, 16), (12, 17) and (6, 8). Put a fixed pulley down at (7, 12).
- Right answer: it goes to the gap at about (8.6, 12.6), 1.7 ft away, where a click does put it. README.md says that it "goes to the nearest clear space", and is refused only "if there's none nearby".
- What it did: it said "There's no room for that here.", and added nothing.
- Also: stand cars at (5, 3.6) and (13, 3.6), and put a fixed pulley down at (11, 3). It fits between them at (9, 3), 2 ft away, but went to (9.05, 7.71), 5.1 ft away. With pianos at (6, 17) and (4, 9), one put at (3, 14) went 6.3 ft, though it fits at (1.45, 13.6), 1.6 ft away.

**2. A very slack rope lies in a heap in midair.**

- Input: tie a ring at (15, 43) to a winch at (29, 43), play, and pay out 20 yd.
- Right answer: one loop that hangs about 36 ft, to about 7 ft above the ground. The rope is 74 ft long, and there's nothing under it to lie on.
- What it did: the loop stopped 19 ft above the ground, and the rest was drawn as a flat coil that floats there. The card's figures are right. One step shows it too: tie a ring at (10, 30) to a winch at (34, 30), and change the winch to a ring.

### For the owner to decide

Each of these looks deliberate, or follows the rules as they're written.

- **Reset can lose a rig for good.** It doesn't ask, and Undo is the only way back. After a Reset, either a reload or a press of Play in another tab on that scene left the shaft empty and Undo disabled.
- **A save that's cut short is dropped without a word.** With its last five characters gone, Your own opened empty, with no message. A full storage does get a message.
- **A changed part can drop through a plank.** Put a plank at (20, 25) and a sandbag at (20, 27), play until it rests, and change it to a car. The car appears under the plank, at (20, 20.95), since that's a shade nearer than standing on it.
- **Changing a winch to a ring and back empties its drum.** "8.0 yd out + 20.0 yd on the drum" became "28.0 yd out + 0.0 yd on the drum", with 60 ft of slack. This is README.md's open question.
- **That slack is drawn on the wrong side of a wheel.** With a fixed pulley at (22, 24) in bug 2's second case, the rope is drawn far below the pulley, though it still counts as above it. README.md names this gap, and one change now brings it about.
- **A sandbag that has run up against its wheel can't become a car or a piano.** Lead a rope from a sandbag at (18.75, 20) over a fixed pulley at (20, 30) to a piano at (24, 20), and play until it stops. Both changes get "There's no room for that here." That's a likely time to want a heavier load.
- **A changed part can go well past README.md's "about 7 ft".** Put a ring at (20, 0.55) and sandbags at (14, 2.8), (20, 2.8) and (26, 2.8), and change the ring to a car. The point where ropes are tied rises 11.25 ft.

### What else was tried, and held

- **On the page:** the ticket's eight cases, by their tests. Sixteen random sessions of 90 steps mixed changes of kind with drags, pulls, untying, winches, length buttons, Undo, pausing and changes of scene, and after each step every saved rig was sound and its lists exact. I also tried a double click in the menu, a change after the weight slider, threading by touch, a phone's width, Reset and Undo, a second tab, a second winch on a rope, the 20 yd limit on slack and the 2,000 lb stall.
- **In the model:** every change of kind in every scene, each run on for 40 s. In tangles with wheels, 1,200 places for a changed part all matched a search of the whole grid. A hundred changed tangles came to rest with exact lists. A piano on a chain of up to 11 rings gave the textbook pulls, and a 20 lb part bore six 1,500 lb pianos.
- **The largest rig:** with 40 parts, 12 ropes and 11 of them 40 laps each, a refused change took about 3 s in an unoptimized test. I didn't time that one on the page.
