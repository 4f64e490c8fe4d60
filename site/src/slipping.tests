// A press that slips a little is still a press.
import test_tabs { css }
import ./keeping/samples { code_of, crossroads }
import ./helpers/tabs { copy_code, count_tracks, drag, draw_crossroads, open_field, reload }

with test_tabs

test "a click that slips on a ring's brass leaves the ring and the last drawing alone" {
  set_time_limit(4m)
  tab = open_field()
  draw_crossroads(tab)
  tab.type("Fairground", "Carousels")
  carousels = copy_code(tab)
  drag(tab, "Track", (661, 380), (661, 381))
  expect copy_code(tab) == carousels
  reload(tab)
  expect copy_code(tab) == code_of(crossroads())

  tab.type("Fairground", "Carousels")
  drag(tab, "Track", (640, 380), (760, 380))
  expect copy_code(tab) != carousels and count_tracks(tab) == 600
}

test "on a phone, a tap that slips lays no track" {
  set_time_limit(4m)
  tab = open_field()
  tab.resize(390, 780)
  reload(tab)
  tab.finger_down(css("canvas"), 144, 299)
  tab.finger_move(css("canvas"), 144, 294)
  tab.finger_up()
  expect count_tracks(tab) == 600 and tab.is_disabled("Undo")
  expect not tab.texts(css("option")).has("Last drawing")
}
