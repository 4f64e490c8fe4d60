# Nobody Gets to Stop

A fairground at night, drawn in the browser by WebGPU. Riders race along two-way tracks to brass rings, and no junction has room to wait. The oldest rider chooses first, and whoever loses an exit blushes and is flung down another. A ring takes one rider on each beat, so a popular one grows a whirlpool of near misses.

Drag to lay tracks, hang rings, pitch tents for riders to come out of, pour in a swarm, or erase. Press a ring to make it the craze, or drag it and watch its crowd give chase. The oldest rider wears a crown, and those who are cut off from their rings turn gray. Scroll or pinch to zoom in on their faces, and drag with the right button or two fingers to look around. A press that's cancelled, or that turns out to begin a pinch, leaves no trace: the fair goes on as it would have without it. There are four ready-made fairgrounds, and an empty field. Undo goes back up to 50 steps, and brings back a drawing that another fairground replaced. Nothing is saved.

    stet run     # serves it, for a browser that has WebGPU
    stet prove   # proves the rules
    stet test    # runs the tests

## Questions for the owner

The spec doesn't settle these, so each stays as it was built.

- **Should a keyboard be able to play?** It works the toolbar, but using a tool, moving a ring, zooming and looking around all need a pointer. The arrow keys could move a cursor over the field.
- **Should a drawing be harder to lose?** A reload loses it, Undo has no Redo, and a second finger or a palm takes back the whole stroke that's under way, however long it is.
- **Should tracks always join where they meet?** They join only near a junction. About one stroke in 20 crosses a line without joining it, and one in 8 that ends on a line stops short. Every crossing could get a junction.
- **Should gray riders ever go home?** They ride until there's a way to their ring, so they can choke an island for good, even one that's given a new ring. With one lane spare, a tent may be silent for many minutes. Only erasing their tracks removes them.
- **May gray riders choose last?** The spec has the oldest at each junction choose first. An old gray rider doesn't, so that the oldest who can reach its ring always gets closer. Behind a busy lane, it may wait for over half an hour.
- **May a tent be silent for minutes?** On the ready-made fairgrounds, one has been for nearly two minutes at the opening Crowd, and three at the largest. Less patience would share the lanes more evenly, and interrupt the other tents more.

## When a ring is cut off

- A tent sends riders only to rings that it can reach. If there's none, it sends nobody.
- A swarm wants the craze where that can be reached, and otherwise a ring that can. Where none can, nobody joins.
- People who are still waiting to join when their ring is cut off go home. So do those whose tent or tracks are taken away.
- Those who are already riding turn gray. Each keeps riding, keeps its age and its ring, and heads for that ring once there's a way again.
- Riders whose ring is erased turn gray too, if they can reach no other. They head for the first that comes within reach, or for their own if it's put back.
- Gray riders don't count toward the crowd that the Crowd slider asks for.
- Gray riders roam all the tracks that they can reach, and while one is near, no newcomer sets off the wrong way and turns it back. They do choose last, so they can't get past a queue of other riders until it has a gap.
- If gray riders fill every lane of an island, nobody can join there.

## How the tents share

Every tent that can reach a ring goes on sending riders, unless Crowd is 0 or gray riders fill its island.

- Riders come in parties. No new party gathers for a ring while its crowd, with those who are waiting to join, is as large as the slider asks. The craze's share is much the largest, so the whole crowd swells for a while when the craze moves on.
- Empty tents get parties by lot, but one that has stood empty for 75 beats is next on its island.
- If a tent's party is shut out for twice as many beats as its island has junctions, the other tents there wait until it has sent someone. A swarm out on the tracks doesn't wait.
- Where several tents have waited that long, the one that has waited longest goes first.

## What's proved

These hold for any tracks, rings and riders. They're proved in site/src/rules, and fair/fair.stet carries them over to a whole beat of the fair, newcomers and all.

- Every rider that enters a junction leaves it on that beat, one to an exit. An exit is always left for the last to choose. A ring counts as one more exit of its junction, for its own riders.
- A rider who can reach its ring is deflected only if older riders took every exit that leads closer.
- On every beat, the oldest rider who can reach its ring takes it or gets one track closer. Distance is counted in tracks, by the shortest way, and a ring can be reached just when tracks lead there. Riders who can't reach their rings choose last, whatever their age, or they could spoil this.
- Newcomers join only after the riders have chosen, by exits that none of them took. Each is younger than everyone who's riding.
- Nobody joins for a ring that they can't reach at that moment. A newcomer who tries a lane is let onto it exactly when it's spare and their ring can be reached. A party that's given its turn sends someone if a lane toward its ring is spare.
- While the tracks and rings stay as they are, no rider turns gray, or stops being gray.
- A rider keeps its ring unless that's erased. It then picks another as soon as there's one that it can reach, and never one that it can't.
- Everyone who has joined is still riding, has won a ring, or was lifted off a track that was taken away. Only joining counts as joining, and only taking a ring counts as winning.
- An edit leaves nobody waiting in a tent that's gone, or at a junction that has no track.
- The tracks and rings that the riders go by are those of the plan that's drawn, however that's been rebuilt.
- On each beat, the picture is handed one leg for each rider and each newcomer, through the junctions that it really passed. The leg is marked as deflected, gray or winning just when the rider is. The leg that's picked for the crown is that of the oldest rider who can reach its ring.
- No leg is on a track that isn't there, even just after an edit.

The proofs stop in three places.

- They end at the plan and the legs. Turning those into curves, colors and pixels is only tested. After an edit, those who are still riding keep their colors until the next beat, and old curls and sparks fade as usual.
- They don't say that any party gathers, stays, or is given its turn. That, and all else that the tents and swarms decide, is only tested.
- They cover a beat or an edit that finishes. That none panics is only tested, apart from there always being an exit.

No rule is left to a check at run time.

## What's only tested

- **The tents,** on drawn fairgrounds of 12 junctions with up to four tents and no swarm. The tests hold them to the rules for sharing on every beat, though to the size of the crowd only where there's one ring. With no gray riders, each tent sends a winner within 200 beats, which is 80 seconds at the opening tempo, and none is shut out for more than 60. Gray riders slow them: the limit is 255 beats where they leave 20 lanes spare, and 2,250 where they leave one. The ready-made fairgrounds get 300 beats, at a Crowd of 1 and of 4.
- **Who rides where:** which rings the tents and swarms pick, that gray riders roam and aren't counted, that whirlpools turn one way, the crazes and the layouts. Roaming is tested up to the Crowd that the page opens with, since above that a queue may never end. A gray rider gets 5,000 beats to ride every track, or 50,000 behind a lane that's nearly always full.
- **Whole visits,** made up at random: that Undo gets back every drawing and has no empty steps, that only the pointer which began a stroke affects it, and that those who are drawn riding are just those who are. Zooming is tested in windows from 200 to 4,000 pixels on a side.
- **The page,** in Chromium with a GPU that's drawn in software: the tools, Undo, Pause, the wheel, pinching, a cancelled press, and that the tracks, rings, tents, riders, blushes, tails, curls, sparks and crown are drawn where they should be.

Dragging with the right button is tested, but not in a browser. The frame rate hasn't been measured on a real GPU.

## The code

In site/src, rules/ has the proved rules, in whole numbers. fair/ gives the junctions places, decides who wants to ride and turns each beat into passages, scene/ draws it, and the files beside them are the page.

The page uses Stet's look, icons, extra/gestures and extra/undo. It leaves extra/zoomable, which is for a picture that has edges, and the widgets for menus and tooltips, since a plain select and two titles do those jobs.
