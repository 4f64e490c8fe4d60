// The tracks and the rings, with a route to each ring that's always up to date.
import ./mesh { Junction, Lane, Mesh }
import ./rider { Arrival, Exit, Rider, Ring, most_gray_beats }
import ./route { Route, no_walk_is_shorter }

pub type Course { pub readonly mesh: Mesh, pub readonly routes: Map<Ring, Route> }
  claim every _, way in @routes { way.fits(@mesh) }

pub fn Course.new(take tracks: Mesh, rings: Map<Ring, Junction>) -> Course {
  claim identical(result.mesh, old tracks)
  claim every ring: Ring { result.routes.get(ring)?.goal == rings.get(ring) }

  var routes = Map<Ring, Route>()
  for ring, junction in rings { routes[ring] = Route(tracks, junction) }
  Course { mesh: tracks, routes }
}

// How many tracks there are to the ring, or none if it's out of reach or hasn't been placed.
pub fn Course.distance(self, ring: Ring, from: Junction) -> Int? {
  (try @routes.get(ring)).distances.get(from)
}

pub fn Course.can_reach(self, ring: Ring, from: Junction) -> Bool {
  @distance(ring, from) is not none
}

pub spec fn Course.can_reach_a_ring(self, from: Junction) -> Bool {
  any ring: Ring { @can_reach(ring, from) }
}

pub fn Course.rings_in_reach(self, from: Junction) -> List<Ring> {
  claim every ring: Ring { result.has(ring) == @can_reach(ring, from) }

  @routes.keys().filter(ring => @can_reach(ring, from))
}

// Of rings that are equally near, this is the one that `Ring` names first.
pub fn Course.nearest_ring(self, from: Junction) -> Ring? {
  claim (result is not none) == @can_reach_a_ring(from)
  claim if result is some(ring) { @is_nearest(ring, from) }

  Ring.all.filter(ring => @can_reach(ring, from)).min_by(ring => @routes[ring].distances[from])
}

pub spec fn Course.is_nearest(self, ring: Ring, from: Junction) -> Bool {
  @distance(ring, from) is some(least) and every other: Ring {
    if @distance(other, from) is some(far) { least <= far }
  }
}

// A rider who's cut off from its ring is called gray, since that's how it's drawn.
pub fn Course.is_gray(self, arrival: Arrival) -> Bool {
  not @can_reach(arrival.rider.ring, arrival.lane.to)
}

// The rider on a lane, as it enters the junction ahead on the next beat. It only gives up then, so
// that a way which has opened since its last beat still counts.
pub fn Course.arrival(self, lane: Lane, rider: Rider) -> Arrival {
  claim result.lane == lane and result.rider.ticket == rider.ticket
  claim result.rider.gray_beats == if @is_gray(result) { rider.gray_beats + 1 } else { 0 }
  claim if @is_due_to_give_up(rider, lane.to) {
    @is_nearest(result.rider.ring, lane.to)
  } else {
    result.rider.ring == rider.ring
  }

  var ring = rider.ring
  if rider.gray_beats >= most_gray_beats and not @can_reach(ring, lane.to) {
    ring = @nearest_ring(lane.to) else ring
  }

  gray_beats = if @can_reach(ring, lane.to) { 0 } else { rider.gray_beats + 1 }
  Arrival { rider: Rider { ..rider, ring, gray_beats }, lane }
}

pub spec fn Course.is_due_to_give_up(self, rider: Rider, at: Junction) -> Bool {
  rider.gray_beats >= most_gray_beats and not @can_reach(rider.ring, at) and @can_reach_a_ring(at)
}

// A rider may leave by any track of its junction, or by its own ring if that stands there.
pub spec fn Course.allows(self, arrival: Arrival, exit: Exit) -> Bool {
  match exit {
    :track(lane) => lane.from == arrival.lane.to and @mesh.has(lane)
    :ring(ring) => ring == arrival.rider.ring and @routes.get(ring)?.goal == arrival.lane.to
  }
}

// The rider is at its ring and takes it, or else will have exactly one track less to go.
pub spec fn Course.gets_closer(self, arrival: Arrival, exit: Exit) -> Bool {
  @distance(arrival.rider.ring, arrival.lane.to) is some(far) and match exit {
    :track(lane) => @distance(arrival.rider.ring, lane.to) == far - 1
    :ring(_) => far == 0
  }
}

// Whether an exit is the rider's ring, or a step toward it.
pub fn Course.is_progress(self, arrival: Arrival, exit: Exit) -> Bool {
  claim if @allows(arrival, exit) { result == @gets_closer(arrival, exit) }

  match exit {
    :track(lane) => @routes.get(arrival.rider.ring) is some(way) and way.is_closer(lane)
    :ring(ring) => ring == arrival.rider.ring
  }
}

pub fn Course.exits(self, arrival: Arrival) -> List<Exit> {
  claim every exit: Exit { result.has(exit) == @allows(arrival, exit) }
  claim @is_gray(arrival) or any exit in result { @is_progress(arrival, exit) }

  (ring, junction) = (arrival.rider.ring, arrival.lane.to)
  var exits = @mesh.exits(junction).map(lane => Exit.track(lane))
  if @routes.get(ring)?.goal == junction { exits.push(:ring(ring)) }
  exits
}

// Whether more than one exit leads closer.
pub fn Course.has_choice(self, arrival: Arrival) -> Bool {
  claim result == any one: Exit {
    any other: Exit {
      one != other
        and @allows(arrival, one)
        and @gets_closer(arrival, one)
        and @allows(arrival, other)
        and @gets_closer(arrival, other)
    }
  }

  closer = @exits(arrival).filter(exit => @is_progress(arrival, exit))
  closer.any(exit => exit != closer[0])
}

// ## What a distance means

// The rules are stated by `distance`, `can_reach` and `is_gray`, which these lemmas tie to the
// tracks. A rider who has any way to its ring isn't gray, and its distance is at most that long.
pub proof fn no_way_is_shorter(course: Course, arrival: Arrival, way: [Junction]) {
  spec (ring, start) = (arrival.rider.ring, arrival.lane.to)

  require way.first() == start and way.last() == course.routes.get(ring)?.goal
  require every k in 1..way.size { course.mesh.has(Lane { from: way[k - 1], to: way[k] }) }

  claim course.can_reach(ring, start) and not course.is_gray(arrival)
  claim course.distance(ring, start) is some(far) and far <= way.size - 1

  if course.routes.get(ring) is some(found) { no_walk_is_shorter(course.mesh, found, way) }
}

// And any other rider is gray: one who isn't is at its ring, or has a track that's a step nearer.
pub proof fn a_way_leads_on(course: Course, arrival: Arrival) {
  spec (ring, start) = (arrival.rider.ring, arrival.lane.to)

  require course.can_reach(ring, start) or not course.is_gray(arrival)

  claim course.distance(ring, start) is some(far)
    and if course.routes.get(ring)?.goal == start {
      far == 0
    } else {
      far > 0 and any lane: Lane {
        lane.from == start and course.mesh.has(lane) and course.distance(ring, lane.to) == far - 1
      }
    }
}

// Tracks run both ways, so whatever can be reached from one end can be from the other.
pub proof fn exit_keeps_reach(course: Course, arrival: Arrival, exit: Exit) {
  require course.allows(arrival, exit)
  claim if exit is :track(lane) {
    course.is_gray(Arrival { ..arrival, lane }) == course.is_gray(arrival)
  }
}
