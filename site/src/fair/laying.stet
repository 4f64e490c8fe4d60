// Lays tracks that keep clear of what's there already. No track is ever split or moved to make
// room, so its riders aren't disturbed. The new one bends instead. Lengths are in tracks, and are a
// little stricter than those in inspection.stet, so that a drawing still passes once it's rounded.
import shading { Vec2 }
import ../rules/mesh { Junction, Lane }
import ./plan { Plan }

// A junction and a track that doesn't end there are kept this far apart, so that they don't touch.
const clearance_to_lay: F32 = 0.35

// No stroke has been seen to need a third of this. A drawing with a track of over 8 can't be kept.
pub const longest_to_lay: F32 = 7.9

// A detour is usually sought this much farther out than the junction that it's bound for.
const detour_room: F32 = 2.5

// Every track runs between two places on the field, and no two cross.
pub spec fn is_untangled(ground: Plan) -> Bool {
  (every lane: Lane {
    if ground.mesh.has(lane) { 0 <= lane.from < ground.spots.size }
  })
    and every a: Lane {
      every b: Lane {
        if ground.mesh.has(a) and ground.mesh.has(b) and a.from < a.to and b.from < b.to {
          not are_crossed(ground.spots, a, b)
        }
      }
    }
}

// Every track is still there, so nobody is lifted off, and no new one makes a crossing.
pub spec fn builds_on(later: Plan, earlier: Plan) -> Bool {
  (every lane: Lane {
    if earlier.mesh.has(lane) { later.mesh.has(lane) }
  }) and if is_untangled(earlier) { is_untangled(later) }
}

// The junction within reach of a place, or else a new one there. If that would be on a track, it's
// that track's nearer end.
pub fn junction_for(edit ground: Plan, at: Vec2, reach: F32) -> Junction {
  claim builds_on(ground, old ground)

  if ground.nearest(ground.junctions(), at, reach) is some(junction) { return junction }
  ground.end_of_track_near(at, clearance_to_lay) else ground.junction_at(at)
}

// Joins two junctions: by one track if nothing is in the way, and otherwise by way of others.
// Returns the junction that it got to.
pub fn lay_between(
  edit ground: Plan,
  from: Junction,
  to: Junction,
  room: F32 = detour_room,
) -> Junction {
  claim builds_on(ground, old ground)

  if from == to or lay_if_clear(edit ground, Lane { from, to }) { return to }
  for lane in detour(ground, from, to, room) {
    if not lay_if_clear(edit ground, lane) { return lane.from }
    if lane.to == to { return to }
  }

  from
}

// Returns whether the track is now there.
fn lay_if_clear(edit ground: Plan, lane: Lane) -> Bool {
  require 0 <= lane.from < ground.spots.size and 0 <= lane.to < ground.spots.size
  claim builds_on(ground, old ground)

  track = if lane.from < lane.to { lane } else { lane.reversed() }
  if not is_clear(ground, track, ground.junctions(), ground.tracks()) { return false }
  ground.join(track.from, track.to)
  true
}

// The track is there already, or else isn't too long, and would neither brush these junctions nor
// cross these tracks.
fn is_clear(ground: Plan, track: Lane, junctions: [Junction], tracks: [Lane]) -> Bool {
  if ground.mesh.has(track) { return true }
  if (ground.spots[track.to] - ground.spots[track.from]).length() > longest_to_lay { return false }
  others = junctions.filter(junction => not track.has_end(junction))
  others.all(junction => ground.distance_to(track, ground.spots[junction]) >= clearance_to_lay)
    and tracks.all(other => not are_crossed(ground.spots, track, other))
}

fn are_crossed(spots: [Vec2], a: Lane, b: Lane) -> Bool {
  not a.has_end(b.from)
    and not a.has_end(b.to)
    and straddles(spots, a, b)
    and straddles(spots, b, a)
}

// Whether a track has an end on each side of another's line, and reaches alongside that one.
// Without the second test, rounding would have two tracks of one straight line cross.
fn straddles(spots: [Vec2], track: Lane, other: Lane) -> Bool {
  (start, span) = (spots[other.from], spots[other.to] - spots[other.from])
  (a, b) = (spots[track.from] - start, spots[track.to] - start)
  span.cross(a) * span.cross(b) < 0
    and max(span.dot(a), span.dot(b)) >= 0
    and min(span.dot(a), span.dot(b)) <= span.length_squared()
}

// `estimate` is its length, and the straight line from its end to the goal.
data Way { lanes: List<Lane>, end: Junction, length: F32, estimate: F32 }

fn is_shorter(a: Way, b: Way) -> Bool { a.estimate < b.estimate }

// The shortest way between two junctions, by tracks that are there or could be. It's empty if
// there's none close by.
fn detour(ground: Plan, from: Junction, to: Junction, room: F32) -> List<Lane> {
  (spots, center) = (ground.spots, ground.spots[from])
  reach = (spots[to] - center).length() + room
  stops = (ground.junctions() + [from, to]).filter(it => (spots[it] - center).length() < reach)
  tracks = ground.tracks().filter(track => ground.distance_to(track, center) < reach)

  var ways = Heap.of([Way { lanes: [], end: from, length: 0, estimate: 0 }], is_shorter)
  var reached = Set<Junction>()
  while ways.pop(is_shorter) is some(way) {
    if reached.has(way.end) { continue }
    if way.lanes.last() is some(lane) and not is_clear(ground, lane, stops, tracks) { continue }
    if way.end == to { return way.lanes }
    reached.add(way.end)
    for end in stops {
      length = way.length + (spots[end] - spots[way.end]).length()
      estimate = length + (spots[to] - spots[end]).length()
      lanes = way.lanes + [Lane { from: way.end, to: end }]
      ways.push(Way { lanes, end, length, estimate }, is_shorter)
    }
  }

  []
}
