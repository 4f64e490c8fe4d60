# Nobody Gets to Stop

A fairground at night, drawn in the browser by WebGPU. Riders race along two-way tracks to brass rings, and no junction has room to wait. The oldest rider chooses first, and whoever loses an exit blushes and is flung down another. A ring takes one rider on each beat, so a popular one grows a whirlpool of near misses.

Drag to lay tracks, hang rings, pitch tents for riders to come out of, pour in a swarm, or erase. Press a ring to make it the craze, or drag it and watch its crowd give chase. The oldest rider wears a crown, and those who are cut off from their rings turn gray. Scroll or pinch to zoom in on their faces, and drag with the right button or two fingers to look around. There are four ready-made fairgrounds, and an empty field. Nothing is saved.

    stet run     # serves it, for a browser that has WebGPU
    stet prove   # proves the rules
    stet test    # runs the tests

## When a ring is cut off

- A tent sends riders only to rings that it can reach. If there's none, it sends nobody.
- A swarm wants the craze where that can be reached, and otherwise a ring that can. Where none can, nobody joins.
- People who are still waiting to join when their ring is cut off go home.
- Those who are already riding turn gray. Each keeps riding, keeps its age and its ring, and heads for that ring once there's a way again.
- Gray riders don't count toward the crowd that the Crowd slider asks for.
- Gray riders roam all the tracks that they can reach, and while one is near, no newcomer sets off the wrong way and turns it back. They do choose last, so they can't get past a queue of other riders until it has a gap.
- If gray riders fill every lane of an island, nobody can join there.

Every tent that can reach a ring goes on sending riders, unless Crowd is 0 or gray riders fill its island. It pauses while the crowd is as large as the slider asks. If a tent is shut out for twice as many beats as its island has junctions, the other tents there wait until it has sent someone.

## The rules

These are proved for any tracks, rings and riders, in site/src/rules.

- Every rider that enters a junction leaves it on that beat, one to an exit. An exit is always left for the last to choose. A ring counts as one more exit of its junction, for its own riders.
- A rider who can reach its ring is deflected only if older riders took every exit that leads closer.
- On every beat, the oldest rider who can reach its ring takes it or gets closer. Distance is counted in tracks, by the shortest way. Riders who can't reach their rings choose last, whatever their age, or they could spoil this.
- Nobody joins for a ring that they can't reach at that moment. A newcomer is let onto a lane exactly when that lane is spare and its ring can be reached, and is younger than everyone who's riding.
- While the tracks and rings stay as they are, no rider turns gray, or stops being gray.
- A rider keeps its ring unless that's erased. It then picks another, which is one that it can reach if there's any.
- Everyone who has joined is still riding, has won a ring, or was lifted off a track that was taken away.

The rest is only tested: that newcomers are offered lanes after the riders have chosen, which rings the tents and swarms pick, that every tent goes on sending, that gray riders roam and aren't counted, that riders pick again as soon as a ring is erased, that whirlpools turn one way, the crazes, the layouts, the tools, and that the picture shows what the rules decided. Roaming is tested up to the Crowd that the page opens with, since above that a queue may never end. Pinching and the short tails have no tests, and the frame rate hasn't been measured on a real GPU.

## The code

In site/src, rules/ has the proved rules, in whole numbers. fair/ gives the junctions places and decides who wants to ride, scene/ draws it, and the files beside them are the page.

The page uses Stet's look, icons, extra/gestures and extra/undo. It leaves extra/zoomable, which is for a picture that has edges, and the widgets for menus and tooltips, since a plain select and two titles do those jobs.
