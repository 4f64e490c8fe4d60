// Ready-made fairgrounds.
import math { tau }
import shading { Vec2, direction, vec2 }
import ../rules/mesh { Junction }
import ../rules/rider { Ring }
import ./plan { Plan }

pub table Layout | title: Str {
  carousels      | "Carousels"
  dodgems        | "Dodgems"
  honeycomb      | "Honeycomb"
  bridges        | "Three bridges"
  empty          | "Empty field"
}

pub fn Layout.plan(self) -> Plan {
  var ground = Plan()
  match self {
    :carousels => lay_carousels(edit ground)
    :dodgems => lay_dodgems(edit ground)
    :honeycomb => lay_honeycomb(edit ground)
    :bridges => lay_bridges(edit ground)
    :empty => {}
  }

  ground
}

// Five wheels that mesh like gears.
fn lay_carousels(edit ground: Plan) {
  hubs = [vec2(0, 0), vec2(-10.8, 2.2), vec2(10.8, -2.2), vec2(-7.9, -4.2), vec2(7.9, 4.2)]
  var rims = List<Junction>()
  for k, circles in [6, 4, 4, 2, 2] {
    rim = lay_wheel(edit ground, hubs[k], circles)
    for junction in rim {
      if ground.nearest(rims, ground.spots[junction], 1.6) is some(other) {
        ground.join(junction, other)
      }
    }

    rims.extend(rim)
  }

  place_rings(edit ground, hubs)
  for at in [vec2(-4.9, -5.7), vec2(-6.1, 5.0), vec2(-11.4, -3.2)] {
    pitch_tent_beside(edit ground, at)
    pitch_tent_beside(edit ground, -at)
  }
}

// An oval floor of diamonds.
fn lay_dodgems(edit ground: Plan) {
  for row in -4..=4 {
    for column in -8..=8 {
      center = vec2(F32(column), F32(row)) * 1.5
      if (center / vec2(13.4, 6.9)).length() < 1 { _ = lay_loop(edit ground, center, 0.75, 4) }
    }
  }

  place_rings(edit ground, [vec2(-5.25, 0), vec2(6.75, 1.5), vec2(1.5, -3.75)])
  for at in [vec2(-13.9, 0), vec2(-9.2, -6.2), vec2(-9.2, 6.2)] {
    pitch_tent_beside(edit ground, at)
    pitch_tent_beside(edit ground, -at)
  }
}

// A junction here has only three exits, so a crowd spreads far.
fn lay_honeycomb(edit ground: Plan) {
  for row in -4..=4 {
    for column in -8..=8 {
      center = vec2(F32(column) * 1.5, (F32(row) + F32(column.floor_mod(2)) / 2) * 1.732)
      if (center / vec2(13, 6.5)).length() < 1 { _ = lay_loop(edit ground, center, 1, 6) }
    }
  }

  place_rings(edit ground, [vec2(4, 0), vec2(-7, 0), vec2(-2, -3.5), vec2(-2, 3.5)])
  for at in [vec2(-14, 0), vec2(-10.2, -6.2), vec2(-10.2, 6.2)] {
    pitch_tent_beside(edit ground, at)
    pitch_tent_beside(edit ground, -at)
  }
}

// Two islands, whose riders are stranded if the bridges are erased.
fn lay_bridges(edit ground: Plan) {
  hubs = [vec2(-8.5, 0), vec2(8.5, 0)]
  for hub in hubs { _ = lay_wheel(edit ground, hub, 5) }
  for side in -1..=1 {
    pier = hubs[0] + direction(F32(side) * tau / 6) * 5
    lay_bridge(edit ground, pier, pier * vec2(-1, 1), F32(side) * -1.6)
  }

  place_rings(edit ground, hubs)
  for at in [vec2(-12.9, -4.6), vec2(-12.9, 4.6)] {
    pitch_tent_beside(edit ground, at)
    pitch_tent_beside(edit ground, -at)
  }
}

// Lays circles around a hub, with a spoke inward from each junction, and returns the outermost.
fn lay_wheel(edit ground: Plan, hub: Vec2, circles: Int) -> List<Junction> {
  var inner: List<Junction> = [ground.junction_at(hub)]
  for radius in 1..=circles {
    outer = lay_loop(edit ground, hub, F32(radius), 6 * radius)
    for k, junction in outer {
      closest = (k * inner.size + outer.size / 2) / outer.size
      ground.join(junction, inner[closest % inner.size])
    }

    inner = outer
  }

  inner
}

fn lay_loop(edit ground: Plan, center: Vec2, radius: F32, sides: Int) -> List<Junction> {
  var corners = List<Junction>()
  for k in 0..sides {
    corners.push(ground.junction_at(center + direction(F32(k) / F32(sides) * tau) * radius))
  }

  for k, corner in corners { ground.join(corner, corners[(k + 1) % sides]) }
  corners
}

fn lay_bridge(edit ground: Plan, from: Vec2, to: Vec2, sag: F32) {
  spans = (to - from).length().round().to_int_clamped()
  var last = ground.junction_at(from)
  for k in 1..=spans {
    along = F32(k) / F32(spans)
    next = ground.junction_at(from.mix(to, along) + vec2(0, 4 * sag * along * (1 - along)))
    ground.join(last, next)
    last = next
  }
}

fn place_rings(edit ground: Plan, places: [Vec2]) {
  for k, at in places { ground.place_ring(Ring.all[k], ground.junction_at(at)) }
}

// Pitches a tent outside the mesh, with a track to each of the three closest junctions.
fn pitch_tent_beside(edit ground: Plan, at: Vec2) {
  var others = ground.junctions()
  tent = ground.junction_at(at)
  ground.pitch_tent(tent)
  for _ in 0..3 {
    closest = ground.nearest(others, at, 2.2) else return
    ground.join(tent, closest)
    others.retain(junction => junction != closest)
  }
}
