// Steps and questions for the tests that drive a session with no page. session.tests makes one.
import shading { Vec2, vec2 }
import ../fair/tools { Tool }
import ../rules/rider { Ring }
import ../session { Session, empty_field }
import ../undo { Origin }
import ../viewport { ToolbarHeight }

// One row of controls under a line of hints. It fits in the bottom margin of any window.
pub const low_toolbar = ToolbarHeight { with_hint: 84, without_hint: 59 }

// These sessions have no device, and so no last drawing to hear of.
pub const nothing_kept: Text? = none

pub fn mouse(x: F64, y: F64) -> PointerEvent { PointerEvent { x, y, id: 1 } }

pub fn pointer_at(visit: Session, place: Vec2) -> PointerEvent {
  camera = visit.outlook.camera()
  at = (place - camera.top_left) * (visit.outlook.size.x / camera.size.x)
  mouse(F64(at.x), F64(at.y))
}

pub fn sweep(edit visit: Session, tool: Tool, from: PointerEvent, to: PointerEvent) {
  visit.press(from, tool)
  visit.move(to)
  visit.lift(to, nothing_kept)
}

pub fn tap(edit visit: Session, tool: Tool, place: Vec2) {
  at = pointer_at(visit, place)
  sweep(edit visit, tool, at, at)
}

pub fn reopen(edit visit: Session, origin: Origin, drawing: Str) {
  visit.open_code(origin, drawing, 2000)
}

// A line across the empty field, with a ring at its right end. A track is 49 pixels long here.
pub fn line_with_ring() -> Session {
  var visit = empty_field(vec2(1280, 760))
  sweep(edit visit, :track, mouse(400, 380), mouse(900, 380))
  sweep(edit visit, :ring, mouse(890, 380), mouse(890, 380))
  visit
}

// What a visitor can see of the plan.
pub data Picture { tracks: List<(Vec2, Vec2)>, rings: Map<Ring, Vec2>, tents: List<Vec2> }

pub fn picture(visit: Session) -> Picture {
  ground = visit.playing.fair.plan
  Picture {
    tracks: ground.tracks().map(lane => (ground.spots[lane.from], ground.spots[lane.to])),
    rings: Map.of(ground.rings.keys(), ring => (ring, ground.spots[ground.rings[ring]])),
    tents: ground.tents.map(tent => ground.spots[tent]),
  }
}
