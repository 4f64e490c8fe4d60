// What a press and a drag do to the plan.
import shading { Vec2 }
import ../rules/mesh { Junction }
import ../rules/rider { Ring }
import ./laying { builds_on, is_untangled, junction_for, lay_between, longest_to_lay }
import ./plan { Plan }

pub type Tool = track | ring | tent | swarm | erase | pass

// No ring or tent is drawn any wider, so a hand that's this close to one is on it.
const building_radius: F32 = 0.62
const eraser_radius: F32 = 0.45

// A ring or a tent goes to a junction that's this close to the hand.
const reach_of_building: F32 = 1

// A track begins or ends at a junction that's this close to the hand, in place of a new one.
const reach_of_track: F32 = 0.62

// The next track is laid once the hand is an ordinary length from the end of the last, or sooner if
// it comes within the pull of another junction.
const ordinary_length: F32 = 1
const pull_of_junction: F32 = 0.4

// A hand this close to a track is on it. It's followed in shorter steps, so it can't skip one.
const touch: F32 = 0.25
const longest_step: F32 = 0.15

// A press that hasn't ended yet. One with the Track tool is only poised, and so lays nothing, until
// the hand has gone a step.
pub type Stroke = poised(Vec2) | laying(Junction) | carrying(Ring) | erasing | idle

// Any tool but the eraser and the pass picks up a ring that's pressed.
pub fn Stroke.begin(tool: Tool, at: Vec2, edit plan: Plan) -> Stroke {
  claim if is_untangled(old plan) { is_untangled(plan) }
  claim if tool != :erase { result != :erasing and builds_on(plan, old plan) }
  claim if tool == :pass { result == :idle and identical(plan, old plan) }

  if tool is not :erase | :pass and plan.ring_near(at, building_radius) is some(ring) {
    return :carrying(ring)
  }

  match tool {
    :track => :poised(at)
    :ring => {
      // Once all the rings are up, the closest one comes over.
      unused = Ring.all.first_where(ring => not plan.rings.has(ring))
      ring = unused else plan.ring_near(at, F32.infinity()) else return :idle
      junction = junction_for(edit plan, at, reach: reach_of_building)
      plan.place_ring(ring, junction)
      if plan.rings.has(ring) { :carrying(ring) } else { :idle }
    }
    :tent => {
      junction = junction_for(edit plan, at, reach: reach_of_building)
      plan.pitch_tent(junction)
      :idle
    }
    :swarm | :pass => :idle
    :erase => {
      plan.erase(at, eraser_radius)
      :erasing
    }
  }
}

// A quick hand skips far between events, so this follows it in small steps.
pub fn Stroke.drag(edit self, from: Vec2, to: Vec2, edit plan: Plan) {
  claim if is_untangled(old plan) { is_untangled(plan) }
  claim if old self != :erasing { self != :erasing and builds_on(plan, old plan) }

  steps = ((to - from).length() / longest_step).ceil().to_int_clamped(1, Int.max_value())
  for step in 1..=steps { @visit(from.mix(to, F32(step) / F32(steps)), edit plan) }
}

// Ends a drag. A track goes on to any ring or tent that it ends on, and to both if they overlap.
pub fn Stroke.finish(self, at: Vec2, edit plan: Plan) {
  claim builds_on(plan, old plan)

  for building in plan.buildings_near(at, building_radius) {
    last = match self {
      :poised(start) => first_junction(start, edit plan)
      :laying(end) => end
      else => return
    }

    // There's no later step to make up for a miss, so this looks round even the longest track.
    _ = lay_between(edit plan, last, building, room: longest_to_lay)
  }
}

fn Stroke.visit(edit self, at: Vec2, edit plan: Plan) {
  claim if is_untangled(old plan) { is_untangled(plan) }
  claim if old self != :erasing { self != :erasing and builds_on(plan, old plan) }

  match self {
    :poised(start) => {
      if (at - start).length() < longest_step { return }
      first = first_junction(start, edit plan)
      self = :laying(lay_toward(at, first, edit plan))
    }
    :laying(last) => self = :laying(lay_toward(at, last, edit plan))
    :carrying(ring) => {
      if plan.nearest(plan.junctions(), at, reach_of_building) is some(junction) {
        plan.place_ring(ring, junction)
      }
    }
    :erasing => plan.erase(at, eraser_radius)
    :idle => {}
  }
}

fn first_junction(start: Vec2, edit plan: Plan) -> Junction {
  plan.end_of_track_near(start, touch) else junction_for(edit plan, start, reach: reach_of_track)
}

// The track goes on to the nearer end of a track that the pointer touches, or to a junction that it
// comes close to, or else to a new one once it's long enough. Returns the junction where it now
// ends.
fn lay_toward(at: Vec2, last: Junction, edit plan: Plan) -> Junction {
  if plan.end_of_track_near(at, touch) is some(end) { return lay_between(edit plan, last, end) }
  gone = (at - plan.spots[last]).length()
  is_near_another = plan.nearest(plan.junctions(), at, min(gone, pull_of_junction)) is not none
  if gone < ordinary_length and not is_near_another { return last }
  next = junction_for(edit plan, at, reach: reach_of_track)
  lay_between(edit plan, last, next)
}
