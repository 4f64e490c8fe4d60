import random { Rng }
import shading { vec2 }
import ../rules/rider { Ring }
import ./layouts { Layout }
import ./plan { Plan }
import ./survey { anywhere, doodle, gap, overlaps }

// Places are in notches.
fn by_hand(places: [(Int, Int)], tracks: [(Int, Int)]) -> Drawing {
  Drawing {
    points: places.map(((x, y)) => Point { x, y }),
    tracks: tracks.map(((from, to)) => Lane { from, to }),
  }
}

fn square(tracks: [(Int, Int)]) -> Drawing {
  by_hand([(0, 0), (256, 0), (0, 256), (256, 256)], tracks)
}

test "the ready-made fairgrounds keep the rules, in a wide window or a tall one" {
  var ground = Layout.all[each(0..Layout.all.size)].plan()
  if each(false, true) { ground.turn() }
  expect keeps_the_rules(Drawing.of(ground))
}

test "so does whatever the tools draw, anywhere on the field" (seed: u32) {
  var ground = Plan(), rng = random.new(seed)
  doodle(edit ground, edit rng, anywhere(edit rng, vec2(1, 1) * each(5, 65_000)))
  expect keeps_the_rules(Drawing.of(ground))
}

test "tracks may not cross, be there twice, or lack two junctions" {
  expect keeps_the_rules(square([(0, 3), (0, 1), (1, 3)]))
  expect not keeps_the_rules(square([
    (0, 3),
    each((1, 2), (0, 3), (3, 0), (1, 1), (1, 4), (-1, 1)),
  ]))
}

test "junctions keep their distance from each other and from tracks, and a track has its limit" {
  expect keeps_the_rules(by_hand([(0, 0), (77, 0)], []))
  expect not keeps_the_rules(by_hand([(0, 0), (each(0, 76), 0)], []))
  expect keeps_the_rules(by_hand([(0, 0), (1024, 0), (500, 36)], [(0, 1)]))
  expect not keeps_the_rules(by_hand([(0, 0), (1024, 0), (500, each(0, 35, -35))], [(0, 1)]))
  expect not keeps_the_rules(by_hand([(0, 0), (1025, 0)], [(0, 1)]))
}

test "a junction has room for one ring or one tent" {
  lagoon_at_0 = Drawing { ..square([]), rings: Map.of([Ring.lagoon], ring => (ring, 0)) }
  expect keeps_the_rules(Drawing { ..lagoon_at_0, tents: [1, 3] })
  expect not keeps_the_rules(Drawing { ..lagoon_at_0, tents: [1, each(0, 1, 4, -1)] })
  junction = each(2, 4)
  expect not keeps_the_rules(Drawing {
    ..square([]),
    rings: Map.of(Ring.all, it => (it, junction)),
  })
}

test "the field has an edge" {
  edge = 65_536 * 128
  expect keeps_the_rules(by_hand([(-edge, -edge), (edge, edge)], []))
  across = [(-edge, -edge), (-edge, 1024 - edge), (edge - 1024, edge), (edge, edge)]
  expect keeps_the_rules(by_hand(across, [(0, 1), (2, 3)]))
  expect not keeps_the_rules(by_hand(across, [(0, 3)]))
  far = each(edge + 1, -edge - 1, Int.max_value(), Int.min_value())
  expect not keeps_the_rules(by_hand([(0, 0), each((far, 0), (0, far))], [(0, 1)]))
}

// A few junctions and tracks that are thrown down at random, with a tent on every junction.
fn jumble(edit rng: Rng) -> Drawing {
  (count, room) = (rng.between(2, 7), rng.between(100, 450))
  places = List.filled_by(count, _ => (rng.between(-room, room), rng.between(-room, room)))
  var tracks = List<(Int, Int)>()
  for to in 0..count {
    for from in 0..to {
      if rng.chance(0.25) { tracks.push((from, to)) }
    }
  }

  Drawing { ..by_hand(places, tracks), tents: List.filled_by(count, it => Int(it)) }
}

// This measures every pair, with the survey's geometry.
fn is_roomy(ground: Plan, slack: F32) -> Bool {
  (spots, tracks) = (ground.spots, ground.tracks())
  overlaps(ground) == []
    and tracks.all(track => (spots[track.to] - spots[track.from]).length() <= 8 + slack)
    and ground.junctions().all(a => {
      ground.junctions().all(b => a == b or (spots[a] - spots[b]).length() >= 0.6016 - slack)
        and tracks.all(
          it => it.has_end(a) or gap(spots[a], spots[it.from], spots[it.to]) >= 0.2812 - slack
        )
    })
}

test "a drawing that's made by hand passes just when the survey finds it roomy" (seed: u32) {
  var rng = random.new(seed)
  for _ in 0..20 {
    drawn = jumble(edit rng)
    if keeps_the_rules(drawn) {
      expect is_roomy(drawn.plan(), 0.001)
    } else {
      expect not is_roomy(drawn.plan(), -0.001)
    }
  }
}

test "the tools keep the rules on a drawing that was made by hand" (seed: u32) {
  var rng = random.new(seed)
  drawn =
    List.filled_by(20, _ => jumble(edit rng)).filter(keeps_the_rules).max_by(it => it.tracks.size)
  var ground = (drawn else return).plan()
  doodle(edit ground, edit rng, vec2(0, 0))
  expect keeps_the_rules(Drawing.of(ground))
}
