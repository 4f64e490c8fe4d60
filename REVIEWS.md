# Reviews

## 2027-01-09, of 1bcd1c8

Places are pixels in a window of 1280 by 760. *The crossroads* is 16 tracks: on the Empty field, drag Track from (400, 380) to (900, 380) and from (580, 200) to (580, 540), pitch a tent at (580, 200), and hang a ring at (890, 380). *The fork* is case 1 of TICKET.md.

### Bugs, worst first

All four were seen on the page, in Chromium.

**1. Undo doesn't bring back a last drawing that an Undo made, and can overwrite its only copy.**

- Input: Draw the crossroads and save it as "Loop". Choose Dodgems, drag Erase from (600, 300) to (600, 450), and reload. Choose Loop, drag Erase from (500, 396) to (800, 396), and save over Loop. Regret that, and press Undo: the 16 tracks are back, as "Last drawing". Choose Honeycomb, and press Undo.
- Right answer: the 16 tracks. README.md says that the last drawing is the one last changed "by a finished stroke or by Undo", and that "Undo brings it back once a link or another fairground has replaced it".
- What it did: it opened the old edited Dodgems, kept that as the last drawing, and disabled Undo. Loop has 6 tracks, so the 16 are gone for good, with no warning.
- A shorter way to see it: on a fresh device, open a link, lay a stroke, press Undo and choose Dodgems. Undo is disabled, and the next stroke overwrites the last drawing.

**2. A link that's pasted into an older tab loses the last drawing that another tab made.**

- Input: Open two tabs on a fresh device. Draw the crossroads in the second, and close it. Paste a good link into the first, lay a stroke on it, and press Undo twice.
- Right answer: the crossroads, as when the link is opened in a new tab. README.md says that the last drawing is the one last changed "in any tab", and that Undo brings it back after a link.
- What it did: Undo was disabled as the link opened, and again after one press. The stroke had overwritten the crossroads, with no warning.

**3. Erasing the track that a rider is on can leave it there, pass and all, and lift off the rider behind it.**

- Input: Pause the fork when the riders on the long line are past the middles of their tracks, as they are for half of each beat. In my run, that was 12.1 seconds after it was built. Give the pass to the rider at (806, 386), press Erase at (794, 380), which is the middle of its track, and press Undo.
- Right answer: that rider is lifted off, and "nobody has the pass, then or later". This is case 4 of TICKET.md.
- What it did: the track went, but the holder stayed over the gap in its star, and still had the pass after Undo. The rider at (758, 386) vanished, though the track under it wasn't touched.
- README.md describes this under "The golden pass", but the ticket makes no such exception. README.md also called it proved that nobody is drawn on a missing track, which this review corrects.

**4. A bad link takes a named fairground off the field.**

- Input: Draw the crossroads and save it as "Loop". Choose Dodgems, drag Erase from (600, 300) to (600, 450), and choose Loop. Paste the page's address with `#drawing-abc` into that tab.
- Right answer: the notice, with Loop still on the field. README.md says, "If such a link is pasted over the visitor's own drawing, that stays on the field."
- What it did: it showed the notice and opened the edited Dodgems. Undo didn't bring Loop back. It's still in the menu, so only the running fair is lost.

### For the owner to decide

- **Should the pass beat the crown?** It can cost more than the 124 beats that README.md gives. On Honeycomb at Crowd 10, 245 of 1,138 holders blushed, and the worst did so 159 times and lost 318 beats, which is over two minutes. On Carousels the worst lost 22. The ticket wants the holder "soon out of the whirlpool".
- **Should a pass that's given just before a junction count there?** On the fork, I paused with two riders past the middles of their tracks, and gave the pass to the younger, 0.3 of a track from the junction. It wasn't blushing yet, but was deflected there all the same. Case 1 expects it to go on. README.md gives this limit.
- **Is it all right for a tent to be silent for over five minutes?** On ready-made fairgrounds with some strokes and tents added, at Crowd 9 or 10, four went 800 to 825 beats without sending anyone. None that I tried was silent for longer.
- **Should names that look the same be one name?** "Big loop" with one space or two, and "Café" with its accent typed in two ways, were each saved twice without a question. The menu shows them alike. A zero-width space is accepted as a name.
- **Is the eraser fast enough on the largest drawings?** One quick drag across 19,600 junctions held the page for about 8 seconds, and for nearly 30 when the tracks were 4.7 long. Across 1,936 it took about a second.
- **Should a drawing open centered on itself?** I dragged the view 10,000 pixels sideways and drew a line. It opened again at 6 pixels to a track, though it was drawn at 49.

### Also tried, with no bug found

- 400 runs of 60 random strokes, on every fairground. Each drawing along the way could be kept and opened.
- 300 random visits of 150 steps, with two pointers, every tool, cancelled presses and Undo. Nothing panicked, no beat moved the pass, and as many riders were drawn as were riding.
- Case 1 at over 300 meetings on the fork, paused before the middles of the tracks. The holder always went on.
- 500 drawn fairgrounds for 2,500 beats each, looking for a tent that stops for good.
- 35 hand-made links with good checksums and numbers of 54 to 71 bits. The page refused each.
- Names such as `__proto__`, `last`, `named/x` and `<b>&"x`, and a phone's screen both ways up.
- The proved rules in the browser: after 300 beats of Carousels, its three counts matched the native code's.

## 2027-01-09, a second review, of 96a42a1

The code is the same as in the review above, so its bugs and questions still stand. This one drove the built site in Chromium by mouse, touch and keyboard. Places and *the crossroads* are as above. Touch screens were emulated, and the GPU was in software.

### Bugs, worst first

**5. A click that slips by one pixel can move a ring, and so overwrite the last drawing.**

- Input: On a fresh device, draw the crossroads, and choose Carousels. With Track, press the brass of the middle ring at (661, 380), and lift at (661, 381). Reload.
- Right answer: the ring becomes the craze and stays where it is, and the reload gives the crossroads, as it's still kept after a click there that doesn't slip. README.md says, "Press a ring to make it the craze, or drag it", and nobody would call one pixel a drag.
- What it did: the ring jumped 40 pixels to the right, though the hand went one pixel down. That was kept as the last drawing. The reload gave Carousels with Undo disabled, and the crossroads was gone for good, with no warning. Presses 21 to 24 pixels from the ring's middle did this, and ones at 16 and 19 didn't.
- A tap that slips can lay a track too, though README.md says that "a shaky click lays nothing". In a window of 390 by 780, on Carousels, put a finger down at (144, 299) and lift it at (144, 294). The 600 tracks became 601, and that was kept. Of 450 taps at random that slipped by 1, 3 or 5 pixels, 5 changed the drawing.

**6. On a phone that's on its side, a drawing opens with its foot behind the toolbar.**

- Input: On the Empty field, drag Track from (640, 120) to (640, 640), pitch a tent at (640, 120), and hang a ring at (640, 640). Open its link on a touch screen of 844 by 390, or of 852 by 393.
- Right answer: the tent, the line and the ring. README.md says that a drawing opens "all in view".
- What it did: the only ring was wholly behind the toolbar, where it can't be pressed, so riders seem to run off to nowhere. At 734 by 340, half of it was. Carousels at 844 by 390 has the feet of three wheels there, and most of two tents.

**Bug 2 needs no link.** Draw the crossroads and reload. In a second tab, choose Honeycomb, drag Erase from (600, 300) to (600, 450), and close that tab. In the first, choose Dodgems, make the same drag, and press Undo twice. That gave the crossroads, and disabled Undo. The edited Honeycomb, which was the last drawing when Dodgems was chosen, was gone for good.

### For the owner to decide

- **Should a stroke that ends on a ring's brass join that ring?** I pitched a tent and hung a ring on the grass, and dragged Track from the tent to 22 pixels short of the ring's middle, which is on the hoop. It stopped short in all ten places that I tried, and it joined in all ten when it ended in the middle. A stroke from the ring to the tent lays nothing, since it picks the ring up. Erase misses too, when it's pressed on the hoop 23 pixels from the middle.
- **Should a friend's drawing survive a look at the menu?** Open a link, and choose Dodgems. Undo is disabled, and the link is wiped from the address, so it has to be found again wherever it came from. README.md opens by saying that Undo "brings back a drawing that another fairground replaced", but that's true only of one's own.
- **Should resizing the window throw away the zoom?** I zoomed in on the whirlpool and made the window one pixel shorter. The view jumped out to the whole fairground.
- **Should choosing "Last drawing" be a step of Undo when it's already on the field?** Draw the crossroads, choose it, and press Undo. The fair starts again with the same drawing, and it takes a second press to undo the ring. README.md says that Undo has no empty steps.
- **Should the page open in a browser whose language tag is malformed?** With Chromium started as `--accept-lang=en-US@posix`, it threw "Invalid language tag" and showed no toolbar or counts, with nothing saved. I got such a tag only by asking for it, and not from any of four settings of the system's locale.

### Also tried, with no bug found

- Lifting the mouse over the toolbar or outside the window, two buttons at once, the right button's drag, and opening Save in the middle of a stroke.
- Back and Forward over a link, a link with a query or `index.html` in it, and one that went through the browser's own clipboard.
- Storage that's blocked, a GPU process that crashes, and windows from 1,280 by 1 to 5,120 by 1,440.
- Holding Enter on "Save over", which saved over nothing. Names with a tab, a NUL, half an emoji or a right-to-left override, and 20 long names on a phone.
- The toolbar at 30 sizes, by touch and by mouse, against the commit before the pass. It was never taller.
- Carousels at Crowd 10 for about 47,000 beats in the browser, which is five hours at the opening tempo. Nothing stalled, and the script's memory didn't grow.
- Track, Ring, Swarm, Pass, Undo and Save on grids of 1,936 and 19,600 junctions, also with a tent on nearly every one. The slowest was 7.5 seconds, for a Track across the largest.
- 240,000 straight strokes among loose tents, in native code. Each joined the tracks that it met, none joined one that it stayed a track away from, and every drawing kept the rules.
