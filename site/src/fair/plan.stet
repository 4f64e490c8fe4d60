// The fairground as it's been drawn: where its junctions, tracks, rings and tents are. Places are
// measured in lengths of an ordinary track, from the middle of the field, with y running down.
import shading { Vec2, saturate, vec2 }
import ../rules/course { Course }
import ../rules/mesh { Junction, Lane, Mesh }
import ../rules/rider { Ring }

// A junction is an index into `spots`. It stays there when its last track goes, so that no other
// junction's number changes under a rider.
pub type Plan {
  pub readonly spots: List<Vec2> = [],
  pub readonly mesh: Mesh = Mesh(),
  pub readonly rings: Map<Ring, Junction> = Map(),
  pub readonly tents: List<Junction> = [],
}

pub fn Plan.new() -> Plan { Plan {} }

pub fn Plan.of(
  spots: List<Vec2>,
  mesh: Mesh,
  rings: Map<Ring, Junction>,
  tents: List<Junction>,
) -> Plan {
  Plan { spots, mesh, rings, tents }
}

// ## Looking things up

pub fn Plan.course(self) -> Course { Course(@mesh, @rings) }

// One lane of each track.
pub fn Plan.tracks(self) -> List<Lane> {
  claim every lane: Lane {
    if @mesh.has(lane) and 0 <= lane.from < min(lane.to, @spots.size) { result.has(lane) }
  }

  @junctions().flat_map(junction => @mesh.exits(junction)).filter(lane => lane.from < lane.to)
}

// The junctions that have a track, a ring or a tent.
pub fn Plan.junctions(self) -> List<Junction> {
  claim every lane: Lane {
    if @mesh.has(lane) and 0 <= lane.from < @spots.size { result.has(lane.from) }
  }

  // A link may have a tent on every junction, so this doesn't search them for each.
  built = Set.of(@tents + @rings.values())
  List.filled_by(@spots.size, junction => Int(junction)).filter(junction => {
    (@mesh.neighbors.get(junction) is some(ends) and not ends.is_empty()) or built.has(junction)
  })
}

pub fn Plan.is_built_on(self, junction: Junction) -> Bool {
  @tents.has(junction) or @rings.any((_, home) => home == junction)
}

// Whether a later version of this plan differs only by spots that have nothing on them.
pub fn Plan.looks_like(self, later: Plan) -> Bool {
  @mesh == later.mesh and @rings == later.rings and @tents == later.tents
}

pub fn Plan.ring_spot(self, ring: Ring) -> Vec2? { @spots[try @rings.get(ring)] }

pub fn Plan.ring_near(self, at: Vec2, reach: F32) -> Ring? {
  junction = try @nearest(@rings.values(), at, reach)
  Ring.all.first_where(ring => @rings.get(ring) == junction)
}

// The junctions within reach of a place that have a ring or a tent.
pub fn Plan.buildings_near(self, at: Vec2, reach: F32) -> List<Junction> {
  (@rings.values() + @tents).filter(junction => (@spots[junction] - at).length() < reach)
}

pub fn Plan.heading(self, lane: Lane) -> Vec2 {
  (@spots[lane.to] - @spots[lane.from]).normalize_or_zero()
}

// The closest of some junctions to a place, unless they're all out of reach.
pub fn Plan.nearest(self, among: [Junction], at: Vec2, reach: F32) -> Junction? {
  var found: Junction? = none, least = reach
  for junction in among {
    distance = (@spots[junction] - at).length()
    if distance < least { (found, least) = (junction, distance) }
  }

  found
}

// The nearer end of the track that's closest to a place, unless they're all out of reach.
pub fn Plan.end_of_track_near(self, at: Vec2, reach: F32) -> Junction? {
  var found: Lane? = none, least = reach
  for from, ends in @mesh.neighbors {
    for to in ends {
      if to < from { continue }
      distance = @distance_to(Lane { from, to }, at)
      if distance < least { (found, least) = (Lane { from, to }, distance) }
    }
  }

  track = try found
  @nearest([track.from, track.to], at, F32.infinity())
}

// The top left and bottom right corners of all that's been drawn, and of the middle of the field.
pub fn Plan.bounds(self) -> (Vec2, Vec2) {
  var low = vec2(0, 0), high = vec2(0, 0)
  for junction in @junctions() {
    (low, high) = (low.min(@spots[junction]), high.max(@spots[junction]))
  }

  (low, high)
}

// ## Building

// The junction within reach of a place, or else a new one there.
pub fn Plan.junction_at(edit self, at: Vec2, reach: F32 = 0.3) -> Junction {
  if @nearest(@junctions(), at, reach) is some(junction) { return junction }
  @spots.push(at)
  @spots.size - 1
}

pub fn Plan.join(edit self, from: Junction, to: Junction) { @mesh.lay(Lane { from, to }) }

// Puts up a ring, or moves it. A junction has room for one ring or one tent.
pub fn Plan.place_ring(edit self, ring: Ring, junction: Junction) {
  if not @is_built_on(junction) { @rings[ring] = junction }
}

pub fn Plan.pitch_tent(edit self, junction: Junction) {
  if not @is_built_on(junction) { @tents.push(junction) }
}

// Takes away every track, ring and tent that a circle touches.
pub fn Plan.erase(edit self, at: Vec2, radius: F32) {
  touched = @tracks().filter(track => @distance_to(track, at) < radius)
  for track in touched { @mesh.cut(track) }
  @rings.retain((_, junction) => (@spots[junction] - at).length() >= radius)
  @tents.retain(junction => (@spots[junction] - at).length() >= radius)
}

pub fn Plan.distance_to(self, track: Lane, at: Vec2) -> F32 {
  (span, offset) = (@spots[track.to] - @spots[track.from], at - @spots[track.from])
  (offset - span * (offset.dot(span) / span.length_squared()).clamp(0, 1)).length()
}

// Gives the plan a quarter turn, which makes a wide one suit a tall window.
pub fn Plan.turn(edit self) {
  for edit spot in @spots { spot = spot.perpendicular() }
}
