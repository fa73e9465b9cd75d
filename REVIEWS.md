# Reviews

## 2027-01-08, at f791be6

Two bugs, both of which lose work when the browser is short of room. With room to save, I found none.

### Bugs

**1. A tab whose last save failed erases another tab's stroke, for good.**

- Input: in tab A, tap a cream dot. Leave about 2 KB of the site's local storage free. (I added a filler key. A plate of about 85 strokes of 30 s fills it too.) Kick and make a 4 s wiggle, which gets "Your changes couldn't be saved on this device." Open tab B and tap a rust dot, which fits and is saved. Go back to A and press Undo.
- Right answer: the rust dot survives. README.md says that "Undo, a firing or a second tab doesn't lose your work", and excepts only saves within a few milliseconds. These were seconds apart.
- What it did: A never showed the rust dot, and its Undo saved a plate with just the cream one. The rust dot vanished from B, which gave no notice and disabled both Undo and Redo. It was still gone after a reload.

**2. Removing a plate that the shelf couldn't save wipes its design off the wheel too.**

- Input: make a border, leave the shelf no room, and press Fire the plate. The notice says that it couldn't be saved, and the design stays on the wheel, as it should. Dismiss the notice, press Remove and then "Remove it". (In a page test, call `set_storage_full(true)` before firing. I also saw it in Chromium with a quota of 1 byte.)
- Right answer: the plate leaves the shelf, and the design stays on the wheel. README.md says that "the design stays if there's no room". The shelf never held it, and Remove otherwise leaves the wheel alone.
- What it did: the wheel became a "Cobalt plate with no decoration", and the shelf had no such plate. After a reload the design was nowhere.

### For the owner to decide

- **A crash loses recent strokes,** as README.md's Limits say. I tapped four dots, 4 s apart, and killed the browser. It reopened with one dot and no notice. The shelf was whole.
- **Wipe can't be undone once another tab has touched the plate.** Wipe in one tab, choose a plate color in another, and the design is gone. Wipe doesn't ask first.
- **Undo goes back only 100 steps,** which neither README.md nor Help says. After 105 dots, Undo stopped with five left.
- **A twitch as you let go can change the count.** It makes the last, unfinished swing count as a whole one. Kick once and circle at x = 0.2 + 0.15 sin p, y = 0.15 cos p, with a beat of 0.4 s, for 4.15 s. That's 10.8 waves a turn, which evens to 11. Slide 0.02 to the right before letting go, and it's 10.2, which evens to 10. It follows README.md's definition of a wave, but not the hand's beat. I saw this by calling the rules.
- **A daisy that's a little off center is called unsteady.** With a perfect beat and a swing of 0.3 each way, 0.03 off center gets an offer and 0.06 doesn't. The advice is then to count a beat, which won't help.
- **A very full plate freezes the page.** With 200 borders of 120 waves, Undo and a reload each took about 30 s, and firing 20 s. With 200 ordinary wiggles, a reload, evening and firing took 2 to 4 s. That was without a GPU.

### What else I tried

- **The built page in Chromium, in real time:** the ticket's case 2, and case 7 with the braid. S in capitals and with Ctrl, shortcuts after the focused button is disabled, and a click or a tap on that button during a stroke. A held Enter on Sponge and Trace, a double tap on Sponge, and double clicks on the shelf and, at four sizes, on Remove and Back to the wheel. A stroke that's let go off the canvas, runs past 30 s, or is cut off by a reload. Two tabs tapping together, ten times, which lost nothing. A shelf that can't be opened, and removing an older plate from a full one. A saved plate that's cut short opens bare with no notice, though its text is kept.
- **The rules:** frames from 4 to 100 ms, and wiggles through the center, past it and beyond the rim. 20,000 random ovals, of which about half got an offer and were evened and given each partner. None panicked, and each count was within 0.6 waves plus 3% of what the beat and the wheel give.
- **What's called proved:** I planted slips in a copy. The claims still held with a daisy's petals mistimed or all given one length, with Undo leaving a stroke running, and with the speed button wired to Undo.
