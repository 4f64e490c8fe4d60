# Nobody Gets to Stop

This is a fairground to play with in the browser. It shows what happens in a network that has nowhere to queue. You draw two-way tracks and hang brass rings, and riders race to the rings, one track on each beat. No junction has room to wait, so whoever loses an exit blushes and is flung down another. A popular ring grows a whirlpool of these near misses.

## Running it

You need Stet, and a browser that has WebGPU. Run these from the top of the project.

    stet run     # Serves the page, and prints its address.
    stet prove   # Proves the rules that must always hold.
    stet test    # Runs the tests, which need Chromium and take several minutes.

## A first ride

The numbers are pixels in a window of 1280 by 760, but you don't have to be exact.

1. Choose **Empty field** from the menu in the toolbar.
2. With **Track**, drag a line across the middle, from (380, 380) to (800, 380).
3. With **Tent**, press the line's left end. With **Ring**, press the line at (640, 380). Riders come out of the tent, and "Rings won" starts to climb within five seconds. Nobody is deflected yet.
4. With **Track**, draw a grid around the ring, with its lines 50 pixels apart. Drag four lines from x = 520 to 780, at y = 280, 330, 430 and 480. Then drag five from y = 260 to 510, at x = 540, 590, 640, 690 and 740.
5. With **Swarm**, hold the pointer down beside the ring, at (720, 330), for ten seconds. More riders arrive than the ring can take, so "Deflected" rises, and pink trails curl around the ring. That's the whirlpool.

The menu also has four ready-made fairgrounds, with far larger crowds.

## What's proved, and what's only tested

The rules that must always hold are proved for any tracks, rings and riders, except where a line says otherwise. The proofs cover the beats and edits that finish. That none of them panics is only tested, though it's proved that every rider is left an exit.

All the other rules are only tested, on examples and on generated fairgrounds, strokes and visits. So nothing proves that a tent sends anyone, that the picture's pixels are right, or that Undo gets a drawing back. The page is tested in Chromium, with emulated touch and a GPU in software. Dragging with the right button is tested without a browser, and the frame rate hasn't been measured on a real GPU.

## Rules that must always hold

A *lane* is one direction of a track. An *exit* is a lane out of a junction, or a rider's own ring if it hangs there. A rider is *gray* while no tracks lead to its ring. The *eldest* is the oldest rider who isn't gray. The *holder* is the rider who has the golden pass.

### At a junction

- Every rider that enters a junction leaves it on that beat, one to an exit.
- On every beat, the eldest takes its ring or gets one track closer by the shortest way.
- Riders choose by age, with the gray ones last. One who isn't gray is deflected only if older riders or the holder took every exit that leads closer.
- The picture is told which junctions each rider really passed, and whether it was deflected, is gray or won. The crown goes to the eldest.

### The pass

- At most one rider has the pass. No new fair or newcomer has it, and no beat or edit moves it. Giving it changes nothing else about any rider, and nothing in the drawing.
- It changes nobody's place in the order but the holder's, and never puts a gray rider ahead of one who isn't.
- The pass doesn't beat the crown. A holder who isn't gray is deflected only if it has just one exit that leads closer, and the eldest, who had no other either, took that.

### Joining and giving up

- Newcomers join after the riders have chosen, by exits that are spare, and are younger than everyone who's riding. Nobody joins for a ring that they can't reach. Otherwise, a waiting party that's given its turn sends someone if a lane toward its ring is spare.
- Everyone who has joined is still riding, has won by taking its ring, or was lifted off by an edit.
- Only an edit turns a rider gray. It stays gray until an edit gives it a way or a ring, or it gives up.
- After 150 gray beats in a row, a rider gives up its ring as soon as it can reach another. It keeps its age, and rides for the nearest, counted in tracks. It's only tested that it waits the full 150, which is a minute at the opening tempo.
- Nobody gives up a ring that they can reach. A beat with a way to the ring starts the count afresh, and no edit changes the count.

### Edits

- Riders always go by the drawing's current tracks and rings.
- No tool but the eraser removes a track. No stroke makes two tracks cross, because each new track is checked against the others. The arithmetic that spots a crossing is only tested.
- An edit lifts a rider off, and out of the picture, just when it removes the last track that the rider chose. A rider chooses half a track before each junction, so this isn't always the track that it's drawn on.
- An edit changes a rider's ring only if that's erased. The rider then picks another as soon as it can reach one.
- An edit leaves nobody waiting in a tent that's gone, or at a junction that has no track.

### The device

- The page writes to the device only to keep the last drawing, to save or to delete, and each of those writes its own entry alone.
- It deletes a named fairground, or saves over one, only after a yes. It saves under a new name only if it finds fewer than 20. Finding the names and wording the questions are only tested. Two tabs that save at once may get a 21st in.
- A name passes its check just when it has 1 to 40 characters and at most 4,000 bytes, and either it's saved already or there's room. An emoji or an accented letter is one character.
- A link or a kept drawing opens only if its tracks, rings and tents are at junctions that it has, no two rings or tents share one, and it hasn't too many junctions. The limits below, and that a good drawing opens, are only tested.

## The other rules

### Using the tools

- A keyboard works the toolbar, but the field needs a pointer. Scroll or pinch to zoom, and drag with the right button or two fingers to look around.
- Pressing a ring makes it the *craze*, which draws the largest crowd, and dragging it moves it. Erase and Pass pick up no ring.
- A press that stays within 8 pixels does what a still one does. One that goes farther is a drag from where it began.
- A press that's cancelled, or that a second finger or a palm turns into a pinch, leaves no trace. Riders may jump to where they'd have been without it.
- A stroke of Track joins every track that it begins on, crosses or ends on, its own included, however fast the hand moves. It bends to that track's nearer end, and goes round anything in the way, so no track is split or moved.
- It also joins every ring and tent that it ends on, brass included. It joins no track that it stays a track's length from, and a click lays nothing.
- No track is over 8 ordinary lengths long. A junction is at least 0.6 of a length from any other, and 0.28 from a track that doesn't end there.
- Ring on a tent, and Tent on a ring, build nothing.
- The eraser takes seconds on the largest drawings.

### Tents and swarms

- Riders come in parties. A tent's party wants a ring that it can reach, and a swarm wants the craze if it can reach that. Those who are still waiting when their ring is cut off go home.
- No party gathers in a tent for a ring while its crowd, with those who are waiting, is as large as the Crowd slider asks. At 0 the tents are shut. The whole crowd swells for a while when the craze moves on.
- Empty tents get parties by lot, but one that has stood empty for 75 beats is next on its island.
- If a tent's party is shut out for twice as many beats as its island has junctions, the other tents there wait until it has sent someone. The one that has waited longest goes first, and a swarm doesn't wait.
- So every tent that can reach a ring goes on sending riders, though it may be silent for three minutes on a ready-made fairground, and for over five on an edited one.

### Gray riders

- They roam all the tracks that they can reach, and don't count toward the crowd. While one is near, no newcomer sets off the wrong way. If they fill every lane of an island, nobody joins there until they give up.
- One who gives up takes its new ring's color, counts toward its crowd and doesn't go back. A tie goes to the first of lagoon, lemon, mint, violet and cobalt, which is the order that rings are hung in.
- One whose ring was erased, and who can reach no other, heads for its own again if that's put back.
- After an edit, riders keep their colors until the next beat.

### Giving the pass

- A press with Pass gives it to the nearest rider within half a track, even while paused or on the way into its ring. Pressing the holder takes it away.
- It counts from the holder's next choice, and lasts until the holder wins or is lifted off, or another fairground opens. In a full whirlpool, giving way to the crown can cost the holder minutes.
- The holder turns gray and gives up as anyone does, and then goes ahead of other gray riders.
- The holder rides in a golden star that's at least 44 pixels across, and its win gets a burst of gold. The pass is never kept or sent.

### Undo and the last drawing

- Undo takes back a whole stroke at a time, for up to 50 steps. There's no Redo. A stroke that changes nothing is no step, and nor is giving the pass, saving, deleting or copying.
- The *last drawing* is the one that a finished stroke or an Undo last changed, in any tab, and the page opens on it. Two tabs that edit in turn overwrite each other's last drawing.
- Once a link or another fairground has opened in its place, one Undo brings it back, even if another tab has changed it since, unless it's the very drawing that opened. Further Undos go on through this tab's own work.
- Undo doesn't bring back a link or a fairground that was only looked at. Choosing "Last drawing" just after editing it costs one empty Undo.
- The menu goes on naming a ready-made fairground that's been edited. Any other edited drawing shows as "Last drawing", and one that isn't kept shows as "This drawing".

### Saving and sending

- A drawing is its tracks, its tents, and its rings with their colors. However often it's passed on, every junction stays within a hundredth of a track of its place. It opens in full swing, and the way up that it was drawn.
- Save keeps a copy under a name, and lists the copies to delete them. A name is trimmed of spaces, but names that only look alike are two names.
- Copy link copies an address that holds the whole drawing. Once that drawing is edited, a reload gives the edited one. Saving, deleting and copying disturb no rider.
- A link holds up to 2,000 junctions, and a ready-made fairground with 20 long strokes takes under 8,000 characters. The device keeps up to 20,000 junctions, within 65,536 tracks of the middle of the field.
- A link that's cut short, garbled or too large, or breaks the rules on crossings and distances, is refused whole, and the page says so. Pasted over the visitor's own work, it leaves that on the field. Pasted over an unedited fairground, even a saved one, it opens the last drawing, or Carousels if there's none.
- If the device won't keep something, the page says so, and what it kept before is safe. Undo still brings back the newer drawing first. One unreadable fairground doesn't affect the others.
- Drawings are in the browser's local storage. Clearing the site's data loses them, and a browser that's killed may lose its last minute of saves.

### The view

- The opening view takes in the whole drawing, and always the middle of the field. In any window of at least 320 pixels each way, the drawing is above the toolbar.
- In a window of 1280 by 760 or more, the line of hints may lie over the foot of a tall drawing. In a low window, a drawing may reach under the heading.
- Resizing the window resets the zoom.
- If a track is less than a pixel long, a tool zooms in that far as it's pressed.

## The code

Everything is in site/src.

| Where | What's there |
|-|-|
| rules/ | The riders' rules and their proofs, in whole numbers |
| fair/ | Places, tools and tents, and a whole beat of the fair |
| scene/ | The picture |
| keeping/ | A drawing as text, for the device or a link |
| session.stet, undo.stet, viewport.stet | One visit, its Undo and its view |
| app.stet, controls.stet | The page and its toolbar |
| helpers/ | Steps that the tests share |

A module's tests are beside it. Rules that span modules have a file for each subject: joining.tests, pressing.tests, pass.tests, last_drawing.tests, links.tests and saving.tests. Spec functions, the tests' own geometry and searches, and inspection.stet's arithmetic share nothing with the code that they check, and have to stay that way.

The page uses Stet's look, icons, extra/gestures, and the widgets for dialogs and toasts. It leaves extra/undo, which can't show its next step without taking it, and extra/zoomable, which is for a picture that has edges. A plain select and a few titles do the jobs of the widgets for menus and tooltips.
