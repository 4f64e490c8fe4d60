# Reviews

## 2027-01-09, of 1bcd1c8

Places are pixels in a window of 1280 by 760. *The crossroads* is 16 tracks: on the Empty field, drag Track from (400, 380) to (900, 380) and from (580, 200) to (580, 540), pitch a tent at (580, 200), and hang a ring at (890, 380). *The fork* is case 1 of TICKET.md.

### Bugs, worst first

All four were seen on the page, in Chromium.

**1. Undo doesn't bring back a last drawing that an Undo made, and can overwrite its only copy.**

- Input: Draw the crossroads and save it as "Loop". Choose Dodgems, drag Erase from (600, 300) to (600, 450), and reload. Choose Loop, drag Erase from (500, 396) to (800, 396), and save over Loop. Regret that, and press Undo: the 16 tracks are back, as "Last drawing". Choose Honeycomb, and press Undo.
- Right answer: the 16 tracks. README.md says that the last drawing is the one last changed "by a finished stroke or by Undo", and that "Undo brings it back once a link or another fairground has replaced it".
- What it did: it opened the old edited Dodgems, kept that as the last drawing, and disabled Undo. Loop has 6 tracks, so the 16 are gone for good, with no warning.
- A shorter way to see it: on a fresh device, open a link, lay a stroke, press Undo and choose Dodgems. Undo is disabled, and the next stroke overwrites the last drawing.

**2. A link that's pasted into an older tab loses the last drawing that another tab made.**

- Input: Open two tabs on a fresh device. Draw the crossroads in the second, and close it. Paste a good link into the first, lay a stroke on it, and press Undo twice.
- Right answer: the crossroads, as when the link is opened in a new tab. README.md says that the last drawing is the one last changed "in any tab", and that Undo brings it back after a link.
- What it did: Undo was disabled as the link opened, and again after one press. The stroke had overwritten the crossroads, with no warning.

**3. Erasing the track that a rider is on can leave it there, pass and all, and lift off the rider behind it.**

- Input: Pause the fork when the riders on the long line are past the middles of their tracks, as they are for half of each beat. In my run, that was 12.1 seconds after it was built. Give the pass to the rider at (806, 386), press Erase at (794, 380), which is the middle of its track, and press Undo.
- Right answer: that rider is lifted off, and "nobody has the pass, then or later". This is case 4 of TICKET.md.
- What it did: the track went, but the holder stayed over the gap in its star, and still had the pass after Undo. The rider at (758, 386) vanished, though the track under it wasn't touched.
- README.md describes this under "The golden pass", but the ticket makes no such exception. README.md also called it proved that nobody is drawn on a missing track, which this review corrects.

**4. A bad link takes a named fairground off the field.**

- Input: Draw the crossroads and save it as "Loop". Choose Dodgems, drag Erase from (600, 300) to (600, 450), and choose Loop. Paste the page's address with `#drawing-abc` into that tab.
- Right answer: the notice, with Loop still on the field. README.md says, "If such a link is pasted over the visitor's own drawing, that stays on the field."
- What it did: it showed the notice and opened the edited Dodgems. Undo didn't bring Loop back. It's still in the menu, so only the running fair is lost.

### For the owner to decide

- **Should the pass beat the crown?** It can cost more than the 124 beats that README.md gives. On Honeycomb at Crowd 10, 245 of 1,138 holders blushed, and the worst did so 159 times and lost 318 beats, which is over two minutes. On Carousels the worst lost 22. The ticket wants the holder "soon out of the whirlpool".
- **Should a pass that's given just before a junction count there?** On the fork, I paused with two riders past the middles of their tracks, and gave the pass to the younger, 0.3 of a track from the junction. It wasn't blushing yet, but was deflected there all the same. Case 1 expects it to go on. README.md gives this limit.
- **Is it all right for a tent to be silent for over five minutes?** On ready-made fairgrounds with some strokes and tents added, at Crowd 9 or 10, four went 800 to 825 beats without sending anyone. None that I tried was silent for longer.
- **Should names that look the same be one name?** "Big loop" with one space or two, and "Café" with its accent typed in two ways, were each saved twice without a question. The menu shows them alike. A zero-width space is accepted as a name.
- **Is the eraser fast enough on the largest drawings?** One quick drag across 19,600 junctions held the page for about 8 seconds, and for nearly 30 when the tracks were 4.7 long. Across 1,936 it took about a second.
- **Should a drawing open centered on itself?** I dragged the view 10,000 pixels sideways and drew a line. It opened again at 6 pixels to a track, though it was drawn at 49.

### Also tried, with no bug found

- 400 runs of 60 random strokes, on every fairground. Each drawing along the way could be kept and opened.
- 300 random visits of 150 steps, with two pointers, every tool, cancelled presses and Undo. Nothing panicked, no beat moved the pass, and as many riders were drawn as were riding.
- Case 1 at over 300 meetings on the fork, paused before the middles of the tracks. The holder always went on.
- 500 drawn fairgrounds for 2,500 beats each, looking for a tent that stops for good.
- 35 hand-made links with good checksums and numbers of 54 to 71 bits. The page refused each.
- Names such as `__proto__`, `last`, `named/x` and `<b>&"x`, and a phone's screen both ways up.
- The proved rules in the browser: after 300 beats of Carousels, its three counts matched the native code's.
