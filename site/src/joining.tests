// A stroke of Track that ends on a ring or a tent. A track is 49.33 pixels long on the empty field.
import test_tabs { BrowserTab, wait }
import ./helpers/tabs { copy_code, count_tracks, counts, drag, open_field, press }

with test_tabs

fn field_with(tent: F64, ring: F64) -> BrowserTab {
  tab = open_field()
  tab.type("Fairground", "Empty field")
  press(tab, "Tent", tent, 380)
  press(tab, "Ring", ring, 380)
  tab
}

test "a track that ends on a ring's brass joins it, and one Undo takes back the whole stroke" {
  set_time_limit(4m)
  tab = field_with(400, 800)
  before = copy_code(tab)
  drag(tab, "Track", (400, 380), each((778.0, 380.0), (800.0, 403.0)))
  wait(10s)
  expect counts(tab)[2] != "0"
  tab.click("Undo")
  expect copy_code(tab) == before
}

test "a track that ends on the edge of a tent joins it" {
  set_time_limit(4m)
  tab = field_with(800, 400)
  for x in [400.0, 778.0] { drag(tab, "Track", (600, 380), (x, 380)) }
  wait(10s)
  expect counts(tab)[2] != "0"
}

test "a track that ends short of a ring doesn't join it, and the eraser doesn't reach its brass" {
  set_time_limit(4m)
  tab = field_with(400, 800)
  drag(tab, "Track", (400, 380), (740, 380))
  wait(10s)
  expect count_tracks(tab) > 0 and counts(tab) == ["0", "0", "0"]
  before = copy_code(tab)
  press(tab, "Erase", 823, 380)
  expect copy_code(tab) == before
}
