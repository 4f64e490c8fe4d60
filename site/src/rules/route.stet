// How many tracks lie between each junction and a goal.
import ./mesh { Junction, Lane, Mesh }

// A junction from which the goal can't be reached has no distance.
pub data Route { goal: Junction, distances: Map<Junction, Int> }

// Whether the lane ends nearer to the goal than it starts.
pub fn Route.is_closer(self, lane: Lane) -> Bool {
  @distances.get(lane.from) is some(here)
    and @distances.get(lane.to) is some(there)
    and there < here
}

// The distances are right for this mesh. `no_walk_is_shorter` shows that this is enough to say.
pub spec fn Route.fits(self, mesh: Mesh) -> Bool {
  @distances.get(@goal) == 0 and @always_leads_on(mesh) and @has_no_shortcut(mesh)
}

// Any other junction that has a distance has a lane that leads closer.
pub spec fn Route.always_leads_on(self, mesh: Mesh) -> Bool {
  every junction, distance in @distances {
    junction == @goal
      or (distance > 0 and any lane: Lane {
        lane.from == junction and mesh.has(lane) and @is_closer(lane)
      })
  }
}

// No lane saves more than one track, or leads in from a junction that has no distance.
pub spec fn Route.has_no_shortcut(self, mesh: Mesh) -> Bool {
  every lane: Lane {
    if mesh.has(lane) and @distances.get(lane.to) is some(there) {
      @distances.get(lane.from) is some(here) and here <= there + 1
    }
  }
}

// Searches outward from the goal, one track at a time.
pub fn Route.new(mesh: Mesh, goal: Junction) -> Route {
  claim result.goal == goal and result.fits(mesh)

  var route = Route { goal, distances: Map() }
  route.distances[goal] = 0
  var frontier: List<Junction> = [goal], distance = 0
  while not frontier.is_empty() {
    // Every junction up to this far has its distance,
    invariant route.goal == goal and route.is_searched_to(mesh, distance)

    // and the frontier is those that are exactly this far.
    invariant route.is_frontier(frontier, distance)

    frontier = route.spread(mesh, frontier, distance)
    distance += 1
  }

  route
}

// Gives a distance to each new neighbor of the frontier, and returns those.
fn Route.spread(edit self, mesh: Mesh, frontier: [Junction], distance: Int) -> List<Junction> {
  proved require @is_searched_to(mesh, distance) and @is_frontier(frontier, distance)
  claim @goal == old @goal
  claim @is_searched_to(mesh, distance + 1) and @is_frontier(result, distance + 1)

  lanes = frontier.flat_map(junction => mesh.exits(junction))
  var found = List<Junction>()
  for at, lane in lanes {
    invariant @goal == old @goal and @always_leads_on(mesh) and @is_frontier(found, distance + 1)
    invariant every junction, known in old @distances { @distances.get(junction) == known }
    invariant every junction, known in @distances {
      known == distance + 1 or (old @distances).get(junction) == known
    }

    invariant every done in lanes[..at] { @distances.has(done.to) }

    if @distances.has(lane.to) { continue }
    @distances[lane.to] = distance + 1
    found.push(lane.to)
    prove mesh.has(lane.reversed()) and @is_closer(lane.reversed())
  }

  found
}

spec fn Route.is_frontier(self, frontier: [Junction], distance: Int) -> Bool {
  every junction: Junction {
    frontier.has(junction) == (@distances.get(junction) == distance)
  }
}

spec fn Route.is_searched_to(self, mesh: Mesh, limit: Int) -> Bool {
  @distances.get(@goal) == 0
    and @always_leads_on(mesh)
    and (every _, distance in @distances { distance <= limit })
    and every lane: Lane {
      if mesh.has(lane) and @distances.get(lane.from) is some(here) and here < limit {
        @distances.get(lane.to) is some(there) and there <= here + 1
      }
    }
}

// If tracks lead from a junction to the goal, it has a distance, and they are at least that many.
pub proof fn no_walk_is_shorter(mesh: Mesh, route: Route, walk: [Junction]) {
  require route.fits(mesh) and walk.last() == route.goal
  require every k in 1..walk.size { mesh.has(Lane { from: walk[k - 1], to: walk[k] }) }
  claim route.distances.get(walk[0]) is some(distance) and distance <= walk.size - 1

  if walk.size > 1 { no_walk_is_shorter(mesh, route, walk[1..]) }
}
