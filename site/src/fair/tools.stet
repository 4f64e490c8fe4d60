// What a press and a drag do to the plan.
import shading { Vec2 }
import ../rules/mesh { Junction }
import ../rules/rider { Ring }
import ./plan { Plan }

pub type Tool = track | ring | tent | swarm | erase

// A press this close to a junction is meant for it.
pub const snap: F32 = 0.62
pub const eraser_radius: F32 = 0.45

// A press that hasn't ended yet.
pub type Stroke = laying(Junction) | carrying(Ring) | erasing | idle

// Any tool but the eraser picks up a ring that's pressed.
pub fn Stroke.begin(tool: Tool, at: Vec2, edit plan: Plan) -> Stroke {
  if tool != :erase and plan.ring_near(at, snap) is some(ring) { return :carrying(ring) }
  match tool {
    :track => :laying(plan.junction_at(at, reach: snap))
    :ring => {
      // Once all the rings are up, the closest one comes over.
      unused = Ring.all.first_where(ring => not plan.rings.has(ring))
      ring = unused else plan.ring_near(at, F32.infinity()) else return :idle
      junction = plan.junction_at(at, reach: 1)
      plan.place_ring(ring, junction)
      if plan.rings.has(ring) { :carrying(ring) } else { :idle }
    }
    :tent => {
      junction = plan.junction_at(at, reach: 1)
      plan.pitch_tent(junction)
      :idle
    }
    :swarm => :idle
    :erase => {
      plan.erase(at, eraser_radius)
      :erasing
    }
  }
}

// A quick hand skips far between events, so this follows it in small steps.
pub fn Stroke.drag(edit self, from: Vec2, to: Vec2, edit plan: Plan) {
  steps = ((to - from).length() / 0.15).ceil().to_int_clamped(1, 2000)
  for step in 1..=steps { @visit(from.mix(to, F32(step) / F32(steps)), edit plan) }
}

fn Stroke.visit(edit self, at: Vec2, edit plan: Plan) {
  match self {
    :laying(last) => self = :laying(lay_toward(at, last, edit plan))
    :carrying(ring) => {
      if plan.nearest(plan.junctions(), at, 1) is some(junction) { plan.place_ring(ring, junction) }
    }
    :erasing => plan.erase(at, eraser_radius)
    :idle => {}
  }
}

// The track goes on to a junction that the pointer comes close to, or else to a new one once it's
// long enough. Returns the junction where it now ends.
fn lay_toward(at: Vec2, last: Junction, edit plan: Plan) -> Junction {
  gone = (at - plan.spots[last]).length()
  is_near_another = plan.nearest(plan.junctions(), at, min(gone, 0.4)) is not none
  if gone < 1 and not is_near_another { return last }
  next = plan.junction_at(at, reach: snap)
  plan.join(last, next)
  next
}
