// What's kept or sent of a plan: its tracks, rings and tents, in whole numbers.
import shading { Vec2, vec2 }
import ../rules/mesh { Junction, Lane, Mesh }
import ../rules/rider { Ring }
import ./plan { Plan }

// Rounding to a notch moves a junction by at most 0.0056 of a track. An F32 holds the result
// exactly, so rounding again moves it no further.
pub const notches_in_a_track = 128

// A place on the field, in notches.
pub data Point { x: Int, y: Int }

fn Point.of(spot: Vec2) -> Point {
  scaled = spot * notches_in_a_track
  Point { x: scaled.x.round().to_int_clamped(), y: scaled.y.round().to_int_clamped() }
}

fn Point.spot(self) -> Vec2 { vec2(F32(@x), F32(@y)) / notches_in_a_track }

// A junction is an index into `points`. One that comes from outside may break any rule.
pub data Drawing {
  points: List<Point> = [],
  tracks: List<Lane> = [],
  rings: Map<Ring, Junction> = Map(),
  tents: List<Junction> = [],
}

// Junctions are numbered from the top down. So plans that look alike give the same drawing, and a
// track's ends have numbers that are close, which keeps a link short.
pub fn Drawing.of(ground: Plan) -> Drawing {
  points = ground.spots.map(Point.of)
  order = ground.junctions().sorted_by(junction => (points[junction].y, points[junction].x))
  var numbers = Map<Junction, Junction>()
  for number, junction in order { numbers[junction] = number }
  tracks = ground.tracks().map(track => {
    (a, b) = (numbers[track.from], numbers[track.to])
    Lane { from: min(a, b), to: max(a, b) }
  })

  Drawing {
    points: order.map(junction => points[junction]),
    tracks: tracks.sorted_by(track => (track.from, track.to)),
    rings: Map.of(ground.rings.keys(), ring => (ring, numbers[ground.rings[ring]])),
    tents: ground.tents.map(tent => numbers[tent]).sorted(),
  }
}

pub fn Drawing.plan(self) -> Plan {
  var mesh = Mesh()
  for track in @tracks { mesh.lay(track) }
  Plan.of(@points.map(point => point.spot()), mesh, @rings, @tents)
}
