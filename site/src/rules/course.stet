// The tracks and the rings, with a route to each ring that's always up to date.
import ./mesh { Junction, Lane, Mesh }
import ./rider { Arrival, Exit, Ring }
import ./route { Route }

pub type Course { pub readonly mesh: Mesh, pub readonly routes: Map<Ring, Route> }
  claim every _, way in @routes { way.fits(@mesh) }

pub fn Course.new(take tracks: Mesh, rings: Map<Ring, Junction>) -> Course {
  claim identical(result.mesh, old tracks)
  claim every ring: Ring { result.routes.get(ring)?.goal == rings.get(ring) }

  var routes = Map<Ring, Route>()
  for ring, junction in rings { routes[ring] = Route(tracks, junction) }
  Course { mesh: tracks, routes }
}

// How many tracks there are to the ring, or none if it's out of reach or hasn't been placed.
pub fn Course.distance(self, ring: Ring, from: Junction) -> Int? {
  (try @routes.get(ring)).distances.get(from)
}

pub fn Course.can_reach(self, ring: Ring, from: Junction) -> Bool {
  @distance(ring, from) is not none
}

pub fn Course.rings_in_reach(self, from: Junction) -> List<Ring> {
  @routes.keys().filter(ring => @can_reach(ring, from))
}

pub fn Course.is_lost(self, arrival: Arrival) -> Bool {
  not @can_reach(arrival.rider.ring, arrival.lane.to)
}

// A rider may leave by any track of its junction, or by its own ring if that stands there.
pub spec fn Course.allows(self, arrival: Arrival, exit: Exit) -> Bool {
  match exit {
    :track(lane) => lane.from == arrival.lane.to and @mesh.has(lane)
    :ring(ring) => ring == arrival.rider.ring and @routes.get(ring)?.goal == arrival.lane.to
  }
}

// Whether an exit is the rider's ring, or a step toward it.
pub fn Course.is_progress(self, arrival: Arrival, exit: Exit) -> Bool {
  match exit {
    :track(lane) => @routes.get(arrival.rider.ring) is some(way) and way.is_closer(lane)
    :ring(ring) => ring == arrival.rider.ring
  }
}

pub fn Course.exits(self, arrival: Arrival) -> List<Exit> {
  claim every exit: Exit { result.has(exit) == @allows(arrival, exit) }
  claim @is_lost(arrival) or any exit in result { @is_progress(arrival, exit) }

  (ring, junction) = (arrival.rider.ring, arrival.lane.to)
  var exits = @mesh.exits(junction).map(lane => Exit.track(lane))
  if @routes.get(ring)?.goal == junction { exits.push(:ring(ring)) }
  exits
}
