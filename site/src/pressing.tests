// A press that slips, is cancelled or begins a pinch, and other pointers during a stroke.
import random
import shading { vec2 }
import test_tabs { css, wait }
import ./fair/box_office { usual_bustle }
import ./fair/survey { anywhere, drag_along }
import ./fair/tools { Tool }
import ./helpers/colors { is_dark, is_lagoon }
import ./helpers/deeds { Deeds, GridLine, GridPoint, perform }
import ./helpers/sessions { low_toolbar, mouse, nothing_kept, picture, pointer_at, reopen }
import ./helpers/tabs {
  carousels_counts, copy_code, count_tracks, counts, drag, draw_crossroads, open_field,
  play_and_draw, reload, small_window,
}
import ./keeping/samples { code_of, crossroads }
import ./scene/show { head_start }
import ./session { Session, empty_field, zoom_by }

// ## A hand that slips

type Pixels = Int where -8 <= it <= 8
type Slips = List<(Pixels, Pixels)> where it.size <= 4

// From the least that the view allows, which is 12 pixels to a track, to the most, which is 240.
type Zoom = Int where -2 <= it <= 2

// The crossroads in full swing, and a press at a whole pixel within a track of one of its
// junctions.
fn press_on_crossroads(seed: u16, zoom: Zoom, is_finger: Bool) -> (Session, PointerEvent) {
  var visit = empty_field(), rng = random.new(seed)
  reopen(edit visit, :link, code_of(crossroads()))
  zoom_by(edit visit, 2.7.powi(zoom))
  ground = visit.playing.fair.plan
  junction =
    rng.choice(ground.junctions() + ground.rings.values() + ground.tents) else panic("it has some")
  at = pointer_at(visit, ground.spots[junction] + anywhere(edit rng, vec2(1, 1)))
  (visit, PointerEvent { x: at.x.round(), y: at.y.round(), id: 1, touch: is_finger })
}

fn moved_by(press: PointerEvent, dx: Int, dy: Int) -> PointerEvent {
  PointerEvent { ..press, x: press.x + F64(dx), y: press.y + F64(dy) }
}

test "with any tool and at any zoom, a press that slips by up to 8 pixels does as a still one" (
  seed: u16,
  zoom: Zoom,
  is_finger: Bool,
  slips: Slips,
) {
  set_time_limit(4m)
  (opened, press) = press_on_crossroads(seed, zoom, is_finger)
  tool = Tool.all[each(0..Tool.all.size)]
  var still = copy opened, shaky = copy opened, hand = press
  still.press(press, tool)
  shaky.press(press, tool)
  for (dx, dy) in slips + [(0, -8), (8, 0)] {
    if dx * dx + dy * dy > 64 { continue }
    hand = moved_by(press, dx, dy)
    shaky.move(hand)
    still.advance(1, usual_bustle)
    shaky.advance(1, usual_bustle)
  }

  still.lift(press, nothing_kept)
  shaky.lift(hand, nothing_kept)
  expect picture(shaky) == picture(still)
  expect shaky.history == still.history and shaky.outlook == still.outlook
  (fair, twin) = (shaky.playing.fair, still.playing.fair)
  expect fair.traffic == twin.traffic and fair.office.parties == twin.office.parties
  expect fair.office.craze == twin.office.craze
}

test "one that goes any farther is a drag along all of its path, even if it comes back" (
  seed: u16,
  zoom: Zoom,
  is_finger: Bool,
  before: Slips,
  after: Slips,
) {
  set_time_limit(4m)
  (opened, press) = press_on_crossroads(seed, zoom, is_finger)
  tool = each(Tool.track, :ring, :erase)
  path = (before + [(8, 1)] + after).map(((dx, dy)) => moved_by(press, dx, dy))
  var visit = copy opened, ground = copy opened.playing.fair.plan
  visit.press(press, tool)
  for hand in path { visit.move(hand) }
  _ = drag_along(
    edit ground,
    tool,
    ([press] + path).map(it => opened.outlook.place_under(it.x, it.y)),
  )
  expect visit.playing.fair.plan == ground
}

test "a click that slips on a ring's brass leaves the ring and the last drawing alone"
    with test_tabs {
  set_time_limit(4m)
  tab = open_field()
  draw_crossroads(tab)
  tab.type("Fairground", "Carousels")
  carousels = copy_code(tab)
  drag(tab, "Track", (661, 380), (661, 381))
  expect copy_code(tab) == carousels
  reload(tab)
  expect copy_code(tab) == code_of(crossroads())

  tab.type("Fairground", "Carousels")
  drag(tab, "Track", (640, 380), (760, 380))
  expect copy_code(tab) != carousels and count_tracks(tab) == 600
}

test "on a phone, a tap that slips lays no track" with test_tabs {
  set_time_limit(4m)
  tab = open_field()
  tab.resize(390, 780)
  reload(tab)
  tab.finger_down(css("canvas"), 144, 299)
  tab.finger_move(css("canvas"), 144, 294)
  tab.finger_up()
  expect count_tracks(tab) == 600 and tab.is_disabled("Undo")
  expect not tab.texts(css("option")).has("Last drawing")
}

// ## A press that's taken back

test "one finger uses the tool, and what it built is taken away if the press is cancelled"
    with test_tabs {
  set_time_limit(2m)
  (tab, canvas) = (open_field(device: small_window), css("canvas"))
  tab.type("Fairground", "Empty field")
  tab.click("Ring")
  tab.finger_down(canvas, 300, 300)
  tab.finger_up()
  tab.finger_down(canvas, 600, 300)
  play_and_draw(tab)
  expect not is_dark(tab.color_at(canvas, 600, 300))

  // The finger is forgotten too, or the next press would be the second of a pinch.
  tab.cancel_touch()
  play_and_draw(tab)
  expect is_lagoon(tab.color_at(canvas, 300, 300)) and is_dark(tab.color_at(canvas, 600, 300))
  tab.click("Undo")
  expect tab.is_disabled("Undo")
  drag(tab, "Track", (300, 300), (420, 300))
  expect not tab.is_disabled("Undo")
}

test "whatever the tool, a press that's cancelled or begins a pinch leaves the riders untouched"
    with test_tabs {
  set_time_limit(4m)
  (tab, canvas, is_pinch) = (open_field(device: small_window), css("canvas"), each(true, false))

  // Each press lasts for one beat, and begins on the lemon ring or on the rim of its wheel.
  for tool in ["Track", "Ring", "Tent", "Swarm", "Erase", "Pass"] {
    tab.click(tool)
    for (x, y) in [(150.0, 366.0), (30.0, 366.0)] {
      tab.finger_down(canvas, x, y)
      tab.finger_move(canvas, x + 60, y)
      wait(400ms)
      if is_pinch {
        tab.finger_down(canvas, 600, 300, finger: 2)
        for finger in [1, 2] { tab.finger_up(finger: finger) }
      } else {
        tab.cancel_touch()
      }
    }
  }

  wait(4s)
  expect counts(tab) == carousels_counts(head_start + 22)
  expect tab.is_disabled("Undo")
}

// ## Other pointers, and the window

test "a mouse that moves while a finger holds the eraser on the grass erases nothing"
    with test_tabs {
  set_time_limit(2m)
  (tab, canvas) = (open_field(device: small_window), css("canvas"))
  tab.click("Erase")
  tab.finger_down(canvas, 20, 200)
  tab.point_at(canvas, 900, 300)
  tab.finger_up()
  expect tab.is_disabled("Undo")
}

test "a window that's resized during a stroke doesn't drag the tool across the field" {
  var visit = empty_field()
  visit.zoom(PointerEvent { ..mouse(474, 300), dy: -500 })
  visit.press(mouse(900, 300), :track)
  visit.fit_to(vec2(948, 601), low_toolbar)
  visit.move(mouse(910, 300))
  expect visit.playing.fair.plan.tracks() == []
}

// What may happen during a finger's stroke, without beginning a pinch.
type Distraction =
  | hover(GridPoint)
  | release(GridPoint)
  | lose(GridPoint)
  | resize(GridLine, GridLine)

fn distract(edit visit: Session, distraction: Distraction) {
  match distraction {
    :hover(at) => visit.move(at.mouse())
    :release(at) => visit.lift(at.mouse(), nothing_kept)
    :lose(at) => visit.cancel(at.mouse())
    :resize(wider, taller) =>
      visit.fit_to(vec2(F32(700 + wider * 40), F32(500 + taller * 40)), low_toolbar)
  }
}

test "in any visit, a stroke does the same whatever other pointers and the window do" (
  deeds: Deeds,
  tool: Tool,
  start: GridPoint,
  path: List<(Distraction, GridPoint)>,
) {
  set_time_limit(4m)
  var calm = empty_field()
  for deed in deeds { perform(edit calm, deed) }
  calm.press(start.finger(), tool)
  var busy = copy calm
  for (distraction, at) in path {
    distract(edit busy, distraction)
    calm.advance(1, usual_bustle)
    busy.advance(1, usual_bustle)
    calm.move(at.finger())
    busy.move(at.finger())
  }

  expect picture(busy) == picture(calm)
  expect busy.playing.fair.traffic.riders == calm.playing.fair.traffic.riders
}
