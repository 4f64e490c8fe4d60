// Small fairgrounds for tests to generate.
import shading { vec2 }
import ../rules/mesh { Junction }
import ../rules/rider { Ring }
import ./plan { Plan }

const spot_count = 12

pub type Spot = Int where 0 <= it < spot_count
type Few<T> = List<T> where it.size <= 4

// A chain of junctions, which gaps break into islands, and shortcuts give loops and forks.
pub data Sketch {
  gaps: Few<Spot>,
  shortcuts: Few<(Spot, Spot)>,
  rings: Few<Spot>,
  tents: Few<Spot>,
}

// The junctions stand far enough apart that a swarm gathers at just one.
pub fn Sketch.plan(self) -> Plan {
  var ground = Plan()
  for spot in 0..spot_count {
    _ = ground.junction_at(vec2(F32(spot), F32(spot * spot % 5)) * 2)
    if spot > 0 and not @gaps.any(gap => gap == spot) { ground.join(spot - 1, spot) }
  }

  for (from, to) in @shortcuts { ground.join(from, to) }
  for k, spot in @rings { ground.place_ring(Ring.all[k], spot) }
  for spot in @tents { ground.pitch_tent(spot) }
  ground
}

// The junctions that tracks lead to from one. This shares nothing with route.stet.
pub fn island_of(ground: Plan, start: Junction) -> List<Junction> {
  var found: List<Junction> = [start], done = 0
  while done < found.size {
    for lane in ground.mesh.exits(found[done]) {
      if not found.has(lane.to) { found.push(lane.to) }
    }

    done += 1
  }

  found
}
