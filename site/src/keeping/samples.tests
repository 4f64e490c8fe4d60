// Drawings to keep and send.
import math { tau }
import shading { direction, vec2 }
import ../fair/drawing { Drawing, Point }
import ../fair/plan { Plan }
import ../fair/survey { draw }
import ../rules/mesh { Lane }
import ../rules/rider { Ring }
import ./code

pub fn code_of(ground: Plan) -> Text { code.write(Drawing.of(ground)) }

pub fn plan_of(text: Str?) -> Plan { code.read(text else "", 20_000).plan() }

// Two lines that cross, in 16 tracks, with a tent at the top and a ring at the right. The numbers
// are pixels from the middle of a window of 1280 by 760, where a track is 49.33 long.
pub fn crossroads() -> Plan {
  var ground = Plan()
  draw(edit ground, :track, [vec2(-240, 0) / 49.33, vec2(260, 0) / 49.33])
  draw(edit ground, :track, [vec2(-60, -180) / 49.33, vec2(-60, 160) / 49.33])
  draw(edit ground, :tent, [vec2(-60, -180) / 49.33])
  draw(edit ground, :ring, [vec2(250, 0) / 49.33])
  ground
}

// Rows of 50 junctions, each joined to its neighbors, with a tent at the first and a ring beside
// it.
pub fn grid(junctions: Int) -> Drawing {
  var drawn = Drawing { rings: Map.of([Ring.lagoon], ring => (ring, 3)), tents: [0] }
  for from in 0..junctions {
    drawn.points.push(Point { x: from % 50 * 128, y: from / 50 * 128 })
    if from % 50 < 49 and from + 1 < junctions { drawn.tracks.push(Lane { from, to: from + 1 }) }
    if from + 50 < junctions { drawn.tracks.push(Lane { from, to: from + 50 }) }
  }

  drawn
}

pub fn crossed_tracks() -> Drawing {
  Drawing {
    points: [(0, 0), (256, 0), (0, 256), (256, 256)].map(((x, y)) => Point { x, y }),
    tracks: [Lane { from: 0, to: 3 }, Lane { from: 1, to: 2 }],
  }
}

// All five rings, and a tent on every other junction.
pub fn built_up(take drawn: Drawing) -> Drawing {
  drawn.rings = Map.of(Ring.all, ring => (ring, Int(ring)))
  drawn.tents = List.filled_by(drawn.points.size - 5, k => k + 5)
  drawn
}

// Hubs in a row, each with 70 spokes that are nearly as long as a track may be. The hubs come
// first.
pub fn starbursts(count: Int) -> Drawing {
  var drawn = Drawing { points: List.filled_by(count, hub => Point { x: hub * 17 * 128, y: 0 }) }
  for hub in 0..count {
    first = drawn.points.size
    if hub > 0 { drawn.tracks.push(Lane { from: first - 70, to: first + 35 }) }
    for spoke in 0..70 {
      end = direction(F32(spoke) / 70 * tau) * 1020
      (x, y) = (drawn.points[hub].x + end.x.to_int_clamped(), end.y.to_int_clamped())
      drawn.points.push(Point { x, y })
      drawn.tracks.push(Lane { from: hub, to: first + spoke })
    }
  }

  drawn
}
