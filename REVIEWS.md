# Reviews

## 2027-01-08, at 2d894e3

A second look at the same code, where the review below didn't look. Its two bugs are still open. I found four more, all in the built page in Chromium, and none needs full storage. None loses a saved plate.

### Bugs

**1. A click on the disabled Sponge removes a line that wasn't picked.**

- Input: tap a cream dot and a rust dot, choose sage, and pick the cream line. Kick, focus the wheel, and hold Space to trail. While it's held, click Sponge, which is disabled.
- Right answer: no line is removed. README.md says that the six buttons "are disabled during a stroke", and that working on a line "never lands on a line that you didn't see picked".
- What it did: the sage stroke ended and was sponged, though the list showed cream as picked when I pressed. The same happens to Show me's stroke, if you press Sponge during it and let go after it ends. Undo brings the line back.

**2. After the browser resets its graphics, the wheel and the shelf stay blank.**

- Input: tap a dot, take down Lace, and have Chromium restart its GPU process, as it does after a graphics driver fails. (I used DevTools' `Browser.crashGpuProcess`, with canvases accelerated by SwiftShader.) Press Save a picture, go back to the wheel, and choose a plate color.
- Right answer: the wheel, the shelf and the picture show their plates. The browser had given the canvases back, and the page still had every line.
- What it did: the wheel, the shelf's plates and the one that was taken down all vanished, with no notice. Lace.png was saved with every pixel clear. In another try, a kick and a dot left the wheel blank too, though the unseen dot was added to the list. A resize that changes the wheel's size brings back the wheel alone. A reload brings back everything, at the cost of Undo.

**3. With a long shelf, a steady wiggle is told that it has no rhythm.**

- Input: have 100 fired plates of three borders each. (I fired one, and copied its record.) Reload, kick about a second later, and make the ticket's wiggle.
- Right answer: "Even to 11", which it got three times out of three with one plate on the shelf.
- What it did: "That had no steady rhythm", three times out of three, and also at beats of 0.3 and 0.25 s. The page ran at about 6 frames a second, against 28. With 50 plates, three of five wiggles were refused. With 200 that I fired through the page, the slow spell lasted about 12 s, and the wiggle got its offer after that. This was without a GPU.

**4. A double click on "Remove it" puts slip on the unfinished plate.**

- Input: at 1366 by 800, fire a plate. Tap three dots on the next, and press Undo. Take down the fired plate, press Remove, and double-click "Remove it".
- Right answer: the fired plate goes, and the wheel keeps its two dots and its Redo. Nobody pressed on the plate.
- What it did: a stray dot was added and saved, and Redo was disabled, so the dot that I'd undone was gone for good. It's the same at 1920 by 1000, and with a double tap. At 1180 by 820, a double tap kicked the still wheel to 15 rpm instead. At five phone and upright tablet sizes, nothing happened.

### For the owner to decide

- **A flower of five petals is offered ten.** Kick once, and swing x = 0.4 sin p, y = 0, with a beat of 0.88 s, for 4.4 s. Each petal is trailed twice, so the plate shows five, and the offer is "Even to 10". That follows README.md's rule for a daisy, but half of the border's petals lie where no slip was.
- **In a high-contrast theme, you can't see the colors or the pick.** With forced colors emulated, all 20 swatches are the same empty ring, and the picked row has no highlight.
- **Some wiggles from side to side do get a border,** though README.md's Limits say that none does. After two kicks, x = 0.1 + 0.2 sin p, y = 0.5, with a beat of 0.5 s, for 2.2 s, offers "Even to 4", which is the right count. Of 2,000 slanted and shaky ones, just one was far off, at 9 for 4.7. I saw these by calling the rules.

### What else I tried

- **Leaving and coming back:** Back with and without the browser's page cache, and a tab that was cached or frozen while another trailed and fired. Removing a plate that another tab is asking about. A browser that blocks all storage, which gets a notice and keeps the design on the wheel.
- **Input and layout:** a pen, two mouse buttons at once, Undo and Redo with the focus on a swatch or in the list, and Undo and K over a fired plate and its question. A click on Recolor, Trace or a row during a stroke, which only ends the stroke. Resizing while a stroke ends or another window edits. Five sizes from 320 by 568 to 2560 by 1300, none of which scrolls sideways.
- **The rules:** 300 wiggles and 300 daisies from a shaky, bowed hand, in whole pixels, with frames of 4 to 33 ms and with kicks and brakes during the stroke. All but one got an offer, each within 0.6 waves plus 12% of what the beat and the wheel give. None panicked while settling.

## 2027-01-08, at f791be6

Two bugs, both of which lose work when the browser is short of room. With room to save, I found none.

### Bugs

**1. A tab whose last save failed erases another tab's stroke, for good.**

- Input: in tab A, tap a cream dot. Leave about 2 KB of the site's local storage free. (I added a filler key. A plate of about 85 strokes of 30 s fills it too.) Kick and make a 4 s wiggle, which gets "Your changes couldn't be saved on this device." Open tab B and tap a rust dot, which fits and is saved. Go back to A and press Undo.
- Right answer: the rust dot survives. README.md says that "Undo, a firing or a second tab doesn't lose your work", and excepts only saves within a few milliseconds. These were seconds apart.
- What it did: A never showed the rust dot, and its Undo saved a plate with just the cream one. The rust dot vanished from B, which gave no notice and disabled both Undo and Redo. It was still gone after a reload.

**2. Removing a plate that the shelf couldn't save wipes its design off the wheel too.**

- Input: make a border, leave the shelf no room, and press Fire the plate. The notice says that it couldn't be saved, and the design stays on the wheel, as it should. Dismiss the notice, press Remove and then "Remove it". (In a page test, call `set_storage_full(true)` before firing. I also saw it in Chromium with a quota of 1 byte.)
- Right answer: the plate leaves the shelf, and the design stays on the wheel. README.md says that "the design stays if there's no room". The shelf never held it, and Remove otherwise leaves the wheel alone.
- What it did: the wheel became a "Cobalt plate with no decoration", and the shelf had no such plate. After a reload the design was nowhere.

### For the owner to decide

- **A crash loses recent strokes,** as README.md's Limits say. I tapped four dots, 4 s apart, and killed the browser. It reopened with one dot and no notice. The shelf was whole.
- **Wipe can't be undone once another tab has touched the plate.** Wipe in one tab, choose a plate color in another, and the design is gone. Wipe doesn't ask first.
- **Undo goes back only 100 steps,** which neither README.md nor Help says. After 105 dots, Undo stopped with five left.
- **A twitch as you let go can change the count.** It makes the last, unfinished swing count as a whole one. Kick once and circle at x = 0.2 + 0.15 sin p, y = 0.15 cos p, with a beat of 0.4 s, for 4.15 s. That's 10.8 waves a turn, which evens to 11. Slide 0.02 to the right before letting go, and it's 10.2, which evens to 10. It follows README.md's definition of a wave, but not the hand's beat. I saw this by calling the rules.
- **A daisy that's a little off center is called unsteady.** With a perfect beat and a swing of 0.3 each way, 0.03 off center gets an offer and 0.06 doesn't. The advice is then to count a beat, which won't help.
- **A very full plate freezes the page.** With 200 borders of 120 waves, Undo and a reload each took about 30 s, and firing 20 s. With 200 ordinary wiggles, a reload, evening and firing took 2 to 4 s. That was without a GPU.

### What else I tried

- **The built page in Chromium, in real time:** the ticket's case 2, and case 7 with the braid. S in capitals and with Ctrl, shortcuts after the focused button is disabled, and a click or a tap on that button during a stroke. A held Enter on Sponge and Trace, a double tap on Sponge, and double clicks on the shelf and, at four sizes, on Remove and Back to the wheel. A stroke that's let go off the canvas, runs past 30 s, or is cut off by a reload. Two tabs tapping together, ten times, which lost nothing. A shelf that can't be opened, and removing an older plate from a full one. A saved plate that's cut short opens bare with no notice, though its text is kept.
- **The rules:** frames from 4 to 100 ms, and wiggles through the center, past it and beyond the rim. 20,000 random ovals, of which about half got an offer and were evened and given each partner. None panicked, and each count was within 0.6 waves plus 3% of what the beat and the wheel give.
- **What's called proved:** I planted slips in a copy. The claims still held with a daisy's petals mistimed or all given one length, with Undo leaving a stroke running, and with the speed button wired to Undo.
