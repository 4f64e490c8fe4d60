// ## Helpers

// A track is 36 pixels long on this field, and its middle is at (474, 300).
fn empty_field() -> Session {
  var visit = Session { layout: :empty }
  visit.fit_to(vec2(948, 600))
  visit
}

fn mouse(x: F64, y: F64) -> PointerEvent { PointerEvent { x, y, id: 1 } }

fn sweep(edit visit: Session, tool: Tool, from: PointerEvent, to: PointerEvent) {
  visit.press(from, tool)
  visit.move(to)
  visit.lift(to)
}

// ## The view

test "a drag with the right button moves the view, and builds nothing" {
  var visit = empty_field()
  (from, to) = (PointerEvent { ..mouse(474, 300), button: 2 }, mouse(600, 200))
  sweep(edit visit, Tool.all[each(0..Tool.all.size)], from, to)
  expect visit.outlook.place_under(600, 200).length() < 0.001
  expect visit.playing.fair.plan == Plan() and not visit.history.can_undo()
}
