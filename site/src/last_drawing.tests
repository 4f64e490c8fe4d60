// The last drawing: what becomes it, and how the page opens on it.
import shading { vec2 }
import test_tabs { css, open_blank_tab }
import ./fair/drawing { Drawing, Point }
import ./fair/survey { is_same_drawing }
import ./helpers/colors { is_lagoon }
import ./helpers/deeds { Deeds, perform }
import ./helpers/sessions { line_with_ring, low_toolbar, mouse, picture, reopen }
import ./helpers/tabs {
  count_tracks, counts, cut, drag, draw_crossroads, last_drawing, open_field, opening_counts,
  play_and_draw, press, reload, return_to_crossroads,
}
import ./keeping/code
import ./keeping/samples { built_up, code_of, crossed_tracks, crossroads, grid, plan_of }
import ./session { Session, empty_field }

const couldnt_keep = "This device couldn't keep your last drawing."

// ## In a session

test "a drawing that's opened before the first frame is in full swing, and isn't turned" {
  var visit = Session()
  reopen(edit visit, :last, code_of(crossroads()))
  visit.begin(vec2(390, 780), low_toolbar)
  expect is_same_drawing(visit.playing.fair.plan, crossroads())
  expect visit.playing.fair.traffic.won > 20
  expect visit.history.last_change is none and not visit.history.can_undo()
}

test "a stroke is no part of the drawing until it's finished, and never if it's taken back" {
  var visit = line_with_ring()
  before = (copy visit.history.drawing, copy visit.history.last_change)
  visit.press(mouse(600, 380), :erase)
  expect visit.playing.fair.plan.tracks().size < 9
    and (visit.history.drawing, visit.history.last_change) == before
  visit.cancel(mouse(600, 380))
  expect (visit.history.drawing, visit.history.last_change) == before
}

test "in any visit, the last drawing is what the latest real stroke or Undo left" (deeds: Deeds) {
  set_time_limit(4m)
  var visit = empty_field()
  for deed in deeds {
    (before, earlier, can_undo) =
      (picture(visit), copy visit.history.last_change, visit.history.can_undo())
    perform(edit visit, deed)
    is_change = match deed {
      :click(_, _) | :drag(_, _, _) => picture(visit) != before
      :undo => can_undo
      else => false
    }

    expect (visit.history.last_change != earlier) == is_change
    if is_change {
      expect visit.history.last_change?.drawing == visit.history.drawing
    }

    kept = code.read(visit.history.drawing else "", 2000)
    expect is_same_drawing(kept.plan(), visit.playing.fair.plan)
  }
}

// ## On the page

test "the page opens on the last drawing, even if another fairground was chosen since"
    with test_tabs {
  set_time_limit(4m)
  tab = open_field()
  expect tab.value("Fairground") == "carousels" and tab.count(css("option[value=last]")) == 0
  draw_crossroads(tab)
  expect is_same_drawing(plan_of(last_drawing(tab)), crossroads())
  for _ in 0..2 {
    reload(tab)
    expect tab.value("Fairground") == "last" and tab.is_disabled("Undo")
    expect counts(tab)[0] != "0" and counts(tab)[2] != "0"
    tab.type("Fairground", "Dodgems")
  }

  // The view is centered on the drawing, which moves the ring from (863, 380) to (879, 396).
  tab.click("Pause")
  tab.click("Undo")
  play_and_draw(tab, 200ms)
  expect counts(tab) == opening_counts(crossroads())
  expect is_lagoon(tab.color_at(css("canvas"), 879, 396))
}

test "a stroke that's under way, taken back or undone isn't kept" with test_tabs {
  set_time_limit(4m)
  (tab, canvas) = (open_field(), css("canvas"))
  draw_crossroads(tab)
  tab.click("Erase")
  tab.point_at(canvas, 720, 380)
  tab.pointer_down()
  reload(tab)
  tab.pointer_up()
  expect plan_of(last_drawing(tab)).tracks().size == 16

  tab.click("Erase")
  tab.finger_down(canvas, 720, 396)
  tab.finger_down(canvas, 300, 300, finger: 2)
  for finger in [1, 2] { tab.finger_up(finger: finger) }
  reload(tab)
  expect plan_of(last_drawing(tab)).tracks().size == 16

  press(tab, "Erase", 720, 396)
  expect plan_of(last_drawing(tab)).tracks().size < 16
  tab.click("Undo")
  reload(tab)
  expect plan_of(last_drawing(tab)).tracks().size == 16
}

test "another tab's change leaves this field alone, and the menu opens whichever came last"
    with test_tabs {
  tab = return_to_crossroads()
  tab.store(:local, "fairground/last", code.write(grid(120)))
  expect counts(tab) == opening_counts(crossroads()) and tab.value("Fairground") == ""
  tab.type("Fairground", "Last drawing")
  expect counts(tab) == opening_counts(grid(120).plan()) and tab.value("Fairground") == "last"
  tab.click("Undo")
  expect last_drawing(tab) == code_of(crossroads())
}

test "two tabs that edit in turn overwrite each other's last drawing" with test_tabs {
  set_time_limit(4m)
  first = open_field()
  draw_crossroads(first)
  second = open_field()
  second.type("Fairground", "Honeycomb")
  cut(second)

  drag(first, "Erase", (500, 396), (800, 396))
  expect count_tracks(first) == 6
  first.click("Undo")
  expect count_tracks(first) == 16 and last_drawing(first) == code_of(crossroads())
  expect count_tracks(second) == 349
  reload(second)
  expect count_tracks(second) == 16
}

test "a last drawing that's damaged, breaks a rule or is huge is passed over, and left as it is"
    with test_tabs {
  set_time_limit(2m)
  tab = open_blank_tab()
  text = each("", "\{\"tracks\": 3}", code.write(crossed_tracks()), code.write(grid(20_001)))
  tab.store(:local, "fairground/last", text)
  tab.visit("/")
  expect tab.is_visible("Your last drawing can't be opened.")
  expect tab.value("Fairground") == "carousels" and last_drawing(tab) == text
}

// This would take minutes if each junction were looked for among all the tents.
test "the largest drawing that the device keeps opens, even with a tent on every junction"
    with test_tabs {
  set_time_limit(1m)
  tab = open_blank_tab()
  tab.store(:local, "fairground/last", code.write(built_up(grid(20_000))))
  tab.visit("/")
  expect tab.value("Fairground") == "last" and counts(tab)[0] != "0"
}

test "a tent beyond the edge of the field isn't kept in place of a drawing that opens"
    with test_tabs {
  set_time_limit(2m)
  (tab, edge) = (open_field(), 65_536 * 128)
  text = code.write(Drawing { points: [Point { x: 0, y: edge }], tents: [0] })
  tab.store(:local, "fairground/last", text)
  tab.type("Fairground", "Last drawing")

  // The edge is 676 pixels down the window.
  press(tab, "Tent", 100, 700)
  expect tab.is_visible(couldnt_keep) and last_drawing(tab) == text
}

test "a full device is reported once for many strokes, and keeps what it had" with test_tabs {
  set_time_limit(4m)
  tab = open_field()
  draw_crossroads(tab)
  before = last_drawing(tab)
  expect not tab.is_visible(couldnt_keep)
  tab.set_storage_full(true)
  for y in [250.0, 310.0] { drag(tab, "Track", (700, y), (900, y)) }
  expect tab.count(css(".toast"), showing: couldnt_keep) == 1 and last_drawing(tab) == before
  tab.set_storage_full(false)
  tab.click("Undo")
  expect plan_of(last_drawing(tab)).tracks().size == 16 + 4
}
