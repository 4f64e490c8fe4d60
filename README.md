# Nobody Gets to Stop

A fairground at night, drawn in the browser by WebGPU. Riders race along two-way tracks to brass rings, and no junction has room to wait. The oldest rider chooses first, and whoever loses an exit blushes and is flung down another. A ring takes one rider on each beat, so a popular one grows a whirlpool of near misses.

Drag to lay tracks, hang rings, pitch tents for riders to come out of, pour in a swarm, erase, or give one rider a golden pass. Press a ring to make it the craze, or drag it and watch its crowd give chase. The oldest rider wears a crown, and those who are cut off from their rings turn gray. Scroll or pinch to zoom in on their faces, and drag with the right button or two fingers to look around. With any tool and at any zoom, a press that stays within 8 pixels of where it began does just what a still one does, and one that goes farther is a drag from where it began. A press that's cancelled, or that turns out to begin a pinch, leaves no trace: the fair goes on as it would have without it. There are four ready-made fairgrounds, and an empty field. Undo goes back up to 50 steps, and brings back a drawing that another fairground replaced. The page opens on your last drawing. Save keeps a drawing under a name, and Copy link sends it to a friend.

    stet run     # serves it, for a browser that has WebGPU
    stet prove   # proves the rules
    stet test    # runs the tests

## Limits

- A keyboard works the toolbar, but using a tool, moving a ring, zooming and looking around all need a pointer.
- There's no Redo.
- There's room for 20 named fairgrounds. A name has 1 to 40 characters, where an emoji or an accented letter is one, and names that only look alike, such as "Loop" and "loop", are two names. Two tabs that save in the same instant may get a 21st in.
- A link holds up to 2,000 junctions. A ready-made fairground with 20 long strokes takes under 8,000 characters.
- The device keeps a drawing of up to 20,000 junctions, all within 65,536 tracks of the middle of the field. Past that, the page says that it couldn't, and holds on to what it had. Without these limits, something on the device could freeze the page.
- Drawings are kept in the browser's local storage, so clearing the site's data loses them, and a browser that's killed may lose its last minute of saves.
- A second finger, or a palm, takes back the whole stroke that's under way. Riders may then jump to where they'd have been without it.
- A tent may be silent for minutes. On the ready-made fairgrounds, one has been for nearly two at the opening Crowd, and three at the largest. On an edited one it can be silent for over five.
- The eraser takes seconds on the largest drawings.
- Resizing the window resets the zoom, and the opening view always takes in the middle of the field.

## The golden pass

- A press with Pass gives the pass to the rider who's drawn nearest, within half a track, whether the fair is playing or paused. Pressing the holder takes it away. If nobody is that close, nothing happens. This tool picks up no ring.
- At most one rider has the pass, and it never passes to another by itself. In a fair where it has never been given, it changes nobody's ride.
- From its next beat, the holder chooses before older riders, at junctions and at its ring. A beat runs from the middle of one track to the middle of the next, so a rider who's past the middle has already chosen at the junction ahead, and is lifted off only if the track that it chose is erased.
- The pass doesn't beat the crown. If the holder and the crown's wearer each have just one exit that leads closer, and it's the same one, the wearer takes it and the holder blushes. If either of them has another, both get closer. This mostly costs a holder a few beats, but in a full whirlpool it can cost minutes.
- The holder keeps its age, its color and its ring, and turns gray and gives up as anyone does. While it's gray no exit is any use to it, so it goes ahead of other gray riders only.
- It keeps the pass until it wins, is lifted off, or another fairground opens. One who's on the way into its ring can still be given the pass, or lose it.
- The holder rides inside a golden star, which is never less than 44 pixels across. Its win gets a burst of gold.
- Giving the pass isn't a change to the drawing or a step of Undo, and it's never kept or sent.

## Keeping and sending a drawing

A drawing is its tracks, its tents, and its rings with their colors. It comes back with every junction within a hundredth of a track's length of its place, however often it's passed on. It opens in full swing, and the way up that it was drawn.

In any window of at least 320 pixels each way, every track, tent and ring opens inside the window and above the toolbar. It clears the toolbar's line of hints too, except in a window of 1280 by 760 or more, where that may lie over the foot of a tall drawing. In a low window it may reach under the heading.

- **The last drawing** is the one that was last changed, in any tab, by a finished stroke or by Undo. The page opens on it. Once a link or another fairground has opened, one Undo brings it back, unless it's the very drawing that opened. That holds even if another tab changes it in the meantime, and further Undos go on through this tab's own earlier work. Undo doesn't bring back a link or a fairground that was only looked at. Choosing "Last drawing" just after editing it costs one empty Undo. Two tabs that edit in turn overwrite each other's last drawing.
- **Save** keeps a copy under a name, which is trimmed of spaces. Its dialog also lists those copies, to delete them. One changes only if it's saved over or deleted, and both ask first.
- **Copy link** copies an address that holds the whole drawing. Once that drawing is edited, a reload gives the edited one.
- A link that's cut short, garbled or too large is refused whole, and so is one that breaks a rule of drawings. The page says so, and opens as it would without it. Pasted over an edited drawing or the last drawing, it leaves that on the field. Pasted over any other fairground, even a saved one, it opens the last drawing, or Carousels if there's none.
- The rules of drawings are those that the tools keep. No tracks cross, and none is over 8 ordinary lengths long. A junction is at least 0.6 of a track from any other, and 0.28 from a track that doesn't end there. It has one ring or one tent at most.
- The Fairground menu goes on naming a ready-made fairground that's been edited. Any other edited drawing shows as "Last drawing", so its name can be chosen again. One that isn't kept, such as a link's, shows as "This drawing".
- A drawing may be so large that a track is less than a pixel long. A tool then zooms in that far as it's pressed.
- If the device won't keep something, the page says so, and what it kept before is safe. Undo still brings back the newer drawing first. One unreadable fairground doesn't affect the others.
- Saving, deleting and copying disturb no rider, and aren't steps of Undo.

## Where tracks meet

- A stroke of Track joins every track that it begins on, crosses or ends on, its own included, however fast the hand moves. No two tracks cross without a junction, and junctions never overlap.
- It joins a track by bending to that track's nearer end, and goes round by other junctions if something is in the way. Tracks that are already there are never split or moved, so laying one removes no rider.
- A stroke that ends anywhere on a ring, brass included, or on a tent joins its junction as it's lifted. Where two of them overlap, it joins both. One that begins on a ring picks that up.
- A stroke that stays a whole track's length from all other tracks joins none. A click lays nothing, and Undo takes back a whole stroke in one step.

## When a ring is cut off

- A tent sends riders only to rings that it can reach. If there's none, it sends nobody.
- A swarm wants the craze where that can be reached, and otherwise a ring that can. Where none can, nobody joins.
- People who are still waiting to join when their ring is cut off go home. So do those whose tent or tracks are taken away.
- Those who are already riding turn gray. Each keeps riding, keeps its age, and heads for its ring if there's a way again before it gives up. No rider goes home.
- After 150 gray beats in a row, which is a minute at the opening tempo, a rider gives up its ring. From its next beat it rides for the nearest that it can reach, counted in tracks from the junction that it's entering. A tie goes to the first of lagoon, lemon, mint, violet and cobalt, which is the order that rings are hung in.
- It takes that ring's color, counts toward its crowd, and may take the crown. It doesn't go back to its old ring.
- If it can reach no ring, it roams on, and gives up on the first beat after one comes within reach.
- A beat that's ridden with a way to its ring starts the count afresh. No edit does.
- Riders whose ring is erased pick another at once. If they can reach none they turn gray too, and head for the first that comes within reach, or for their own if it's put back.
- Gray riders don't count toward the crowd that the Crowd slider asks for.
- Gray riders roam all the tracks that they can reach, and while one is near, no newcomer sets off the wrong way and turns it back. They do choose last, so they may bunch behind a queue of other riders.
- If gray riders fill every lane of an island, nobody can join there until they give up.

## How the tents share

Every tent that can reach a ring goes on sending riders, unless Crowd is 0. Gray riders who fill its island hold it up until they give up.

- Riders come in parties. No new party gathers for a ring while its crowd, with those who are waiting to join, is as large as the slider asks. The craze's share is much the largest, so the whole crowd swells for a while when the craze moves on.
- Empty tents get parties by lot, but one that has stood empty for 75 beats is next on its island.
- If a tent's party is shut out for twice as many beats as its island has junctions, the other tents there wait until it has sent someone. A swarm out on the tracks doesn't wait.
- Where several tents have waited that long, the one that has waited longest goes first.

## What's proved

These hold for any tracks, rings and riders. A lane is one direction of a track. An exit is a lane out of a junction, or a rider's own ring if it hangs there. The eldest is the oldest rider who can reach its ring.

**At a junction**

- Every rider that enters a junction leaves it on that beat, one to an exit. An exit is always left for the last to choose.
- On every beat, the eldest takes its ring or gets one track closer, whoever has the pass. Distance is counted in tracks, by the shortest way, and a ring can be reached just when tracks lead there.
- A rider who can reach its ring is deflected only if older riders or the holder of the pass took every exit that leads closer.
- Riders choose by age, with the gray ones last. The pass changes nobody's place in that order but the holder's, and never puts a gray rider ahead of one who can reach its ring.

**The pass**

- At most one rider has the pass. A new fair has no holder, no newcomer has it, and no beat or edit moves it.
- A holder who can reach its ring is deflected only if it has just one exit that leads closer, and the eldest, who had no other either, took that.
- Giving the pass changes nothing else about any rider, and nothing in the drawing.

**Joining and leaving**

- Newcomers join only after the riders have chosen, by exits that none of them took. Each is younger than everyone who's riding.
- Nobody joins for a ring that they can't reach at that moment. Otherwise, a newcomer who tries a spare lane is let onto it.
- When a waiting party is given its turn, it sends someone if a lane toward its ring is spare.
- Everyone who has joined is still riding, has won a ring, or was lifted off by an edit. Only taking a ring counts as winning.

**Gray riders**

- While the tracks and rings stay as they are, no rider turns gray, and none stops being gray except by giving up.
- No rider is gray for more than 150 beats in a row while it can reach some ring. None gives up before its time, though it's only tested that this is the full 150.
- Nobody gives up a ring that they can reach. One who gives up keeps its age, and rides for a ring that's as near as any.
- A beat with a way to its ring starts a rider's count of gray beats afresh, and no edit changes that count.

**Edits**

- Riders always go by the drawing's current tracks and rings.
- No tool but the eraser removes a track.
- An edit lifts off a rider just when it removes the last track that the rider chose, and that rider leaves the picture at once. A rider chooses half a track before each junction, so this isn't always the track that it's drawn on. It can be left over a gap, or vanish from a track that's still there.
- An edit changes a rider's ring only if that's erased. It then picks another as soon as there's one that it can reach, and never one that it can't.
- An edit leaves nobody waiting in a tent that's gone, or at a junction that has no track.
- If no two tracks cross, none do after any stroke. That's because every new track is checked against all the others before it's laid. The arithmetic that spots a crossing is only tested.

**What's drawn**

- On each beat, the picture is told which junctions each rider really passed, and whether it was deflected, is gray or won. The crown is given to the eldest.

**Keeping and sending**

- The page writes to the device only to keep the last drawing, to save or to delete, and each of those writes its own entry and no other.
- It deletes a named fairground only after a yes. It saves over a name that it finds on the device only after a yes, and under a new name only if it finds fewer than 20. Finding the names, and the wording of the questions, are only tested.
- A name passes its check just when it's neither empty nor too long, and either it's saved already or there's room for another.
- A link or a kept drawing opens only if its tracks, rings and tents are all at junctions that it has, and no two rings or tents share one. Nor does it open if it has too many junctions, though it's only tested that the limits are 2,000 and 20,000. That a good one opens, and the rules about distances and crossings, are only tested too.

**Where the proofs stop.** These are only tested:

- Turning a beat into curves, colors and pixels. After an edit, riders keep their colors until the next beat, and old curls and sparks fade as usual.
- That any party gathers, stays or is given its turn, and all else that the tents and swarms decide.
- Undo, a cancelled press, and which drawing is opened, saved or kept as the last. So nothing proves that a drawing can be got back once another has replaced it.
- That no beat or edit panics, apart from there always being an exit. The proofs cover those that finish.

The proofs about riders are in site/src/rules, and fair/fair.stet carries them over to a whole beat of the fair.

## What's only tested

- **Where tracks meet,** on drawn lines, zigzags and loops, measured by geometry that the tools don't share: that a stroke joins what it meets and nothing that it stays clear of, that it joins the rings and tents that it ends on, that nothing overlaps, and that a shaky click lays nothing. Nothing overlaps on the ready-made fairgrounds either, as they open or after 20 long strokes, which Undo takes back one by one.
- **A press that slips,** with every tool, by mouse and by finger, from 12 to 240 pixels to a track: that it does what a still one does, and that a longer drag of Track, Ring or Erase follows all of its path.
- **The tents,** on drawn fairgrounds of 12 junctions with up to four tents and no swarm. The tests hold them to the rules for sharing on every beat, though to the size of the crowd only where there's one ring. With no gray riders, each tent sends a winner within 200 beats, which is 80 seconds at the opening tempo, and none is shut out for more than 60. Where gray riders fill every lane, the 200 beats count from when they give up. The ready-made fairgrounds get 300 beats, at a Crowd of 1 and of 4.
- **Who rides where:** which rings the tents and swarms pick, that gray riders roam and aren't counted, how a tie between rings is broken, that whirlpools turn one way, the crazes and the layouts. A rider who's still gray after 5,000 beats has to have ridden every track.
- **The pass:** which rider a press picks, that a pinch or a cancelled press leaves it where it was, that it's in no link or step of Undo, that a gray holder goes ahead of other gray riders, and that its star and its burst of gold are drawn, on a phone's screen. Without it, the first 300 beats of each ready-made fairground, with some tracks cut partway, match a checksum that was taken before there was a pass. Nothing proves that a holder wins soon.
- **Whole visits,** made up at random: that Undo gets back every drawing, that one Undo gets back the last drawing whatever opens and whatever another tab has kept, that a stroke which changes nothing is no step, that only the pointer which began a stroke affects it, and that those who are drawn riding are just those who are. Zooming is tested in windows from 200 to 4,000 pixels on a side.
- **Keeping and sending:** that drawn fairgrounds come back the same, near the middle of the field and at its edge, and that a code is refused if it's cut anywhere or has any one character changed. The check for crossings and overlaps is compared with a plain one that measures every pair. It's also run before each drawing is kept or sent, so nothing is written that wouldn't open. That reading never panics is tested on made-up and tampered codes, and that it doesn't freeze on the heaviest drawings that we could think of. The page's tests cover reloads, two tabs, a full device, damaged entries, the keyboard and a phone's toolbar.
- **The opening view:** that drawings of any shape open above the toolbar, in windows from 320 to 4,000 pixels on a side. About 60 of those are tried in Chromium against the real toolbar, by mouse and by emulated touch.
- **The page,** in Chromium with a GPU that's drawn in software: the tools, Undo, Pause, the wheel, pinching, a cancelled press, and that the tracks, rings, tents, riders, blushes, tails, curls, sparks and crown are drawn where they should be.

Dragging with the right button is tested, but not in a browser. The frame rate hasn't been measured on a real GPU.

## The code

In site/src, rules/ has the proved rules, in whole numbers. fair/ gives the junctions places, lays the tracks, decides who wants to ride and turns each beat into passages, scene/ draws it, keeping/ writes a drawing as text for the device or a link, and the files beside them are the page.

The page uses Stet's look, icons, extra/gestures and extra/undo, and the widgets for dialogs and toasts. It leaves extra/zoomable, which is for a picture that has edges, and the widgets for menus and tooltips, since a plain select and a few titles do those jobs.
