// Drawings to keep and send.
import shading { vec2 }
import ../fair/drawing { Drawing, Point }
import ../fair/plan { Plan }
import ../fair/survey { draw }
import ../rules/mesh { Lane }
import ../rules/rider { Ring }

// The ticket's crossroads. A track is 49.33 pixels long in its window.
pub fn crossroads() -> Plan {
  var ground = Plan()
  draw(edit ground, :track, [vec2(-240, 0) / 49.33, vec2(260, 0) / 49.33])
  draw(edit ground, :track, [vec2(-60, -180) / 49.33, vec2(-60, 160) / 49.33])
  draw(edit ground, :tent, [vec2(-60, -180) / 49.33])
  draw(edit ground, :ring, [vec2(250, 0) / 49.33])
  ground
}

// Rows of 50 junctions, each joined to its neighbors, with a tent at the first and a ring beside
// it.
pub fn grid(junctions: Int) -> Drawing {
  var drawn = Drawing { rings: Map.of([Ring.lagoon], ring => (ring, 3)), tents: [0] }
  for from in 0..junctions {
    drawn.points.push(Point { x: from % 50 * 128, y: from / 50 * 128 })
    if from % 50 < 49 and from + 1 < junctions { drawn.tracks.push(Lane { from, to: from + 1 }) }
    if from + 50 < junctions { drawn.tracks.push(Lane { from, to: from + 50 }) }
  }

  drawn
}

pub fn crossed_tracks() -> Drawing {
  Drawing {
    points: [(0, 0), (256, 0), (0, 256), (256, 256)].map(((x, y)) => Point { x, y }),
    tracks: [Lane { from: 0, to: 3 }, Lane { from: 1, to: 2 }],
  }
}
