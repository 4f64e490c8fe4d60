// The golden pass, as the page shows it.
import math { tau }
import shading { Vec2, direction, vec2 }
import test_tabs { BrowserTab, css, open_blank_tab, wait }
import ./fair/box_office { usual_bustle }
import ./helpers/tabs { Device, last_drawing, open_field, play_and_draw }
import ./session { Session }

with test_tabs

const phone = Device { width: 390, height: 780, is_touched: true, frames_a_second: 20 }
const phone_size = vec2(F32(phone.width), F32(phone.height))

// The page's fair is paused this far through its first beat.
const paused_at: F32 = 0.25

fn pause_with_pass(tab: BrowserTab) -> BrowserTab {
  tab.click("Pause")
  tab.click("Pass")
  tab
}

// The page's fair always begins the same way, so another can say where its riders are.
fn twin(tab: BrowserTab) -> Session {
  var visit = Session()
  visit.fit_to(phone_size, toolbar_height: phone_size.y - F32(tab.bounding_box(css(".toolbar")).y))
  visit.advance(paused_at, usual_bustle)
  visit
}

fn on_screen(visit: Session, place: Vec2) -> Vec2 {
  camera = visit.outlook.camera()
  (place - camera.top_left) * (phone_size.x / camera.size.x)
}

// The leftmost and the rightmost of those who are being flung round the whirlpool.
fn two_in_the_whirlpool(visit: Session) -> (Vec2, Vec2) {
  flung = visit.playing.legs.filter(leg => leg.outcome == :deflected and leg.at.length() < 2.5)
  places =
    flung.map(leg => on_screen(visit, leg.place(paused_at))).sorted_by(at => at.x.to_int_clamped())
  (places[0], places[places.size - 1])
}

fn tap(tab: BrowserTab, at: Vec2) {
  tab.finger_down(css("canvas"), F64(at.x), F64(at.y))
  tab.finger_up()
}

fn is_gold(tab: BrowserTab, at: Vec2) -> Bool {
  color = tab.color_at(css("canvas"), F64(at.x), F64(at.y))
  color.r > 225 and color.g > 170 and color.b < 130
}

// Whether there's gold at five tips, each 20 pixels from a point of the window.
fn has_star(tab: BrowserTab, at: Vec2) -> Bool {
  List
    .filled_by(5, tip => direction((F32(tip) / 5 - 0.25) * tau))
    .all(way => is_gold(tab, at + way * 20))
}

test "on a phone, the holder is in a large star at once, and nobody else is" {
  set_time_limit(4m)
  tab = pause_with_pass(open_field(device: phone))
  visit = twin(tab)
  (first, second) = two_in_the_whirlpool(visit)
  crowned = on_screen(visit, (visit.playing.eldest() else panic("nobody rides")).place(paused_at))
  grass = vec2(30, 400)
  presses: List<(Vec2, Vec2?)> = [(first, first), (second, second), (grass, second), (second, none)]
  for (pressed, marked) in presses {
    tap(tab, pressed)
    play_and_draw(tab)
    for at in [first, second, crowned] { expect has_star(tab, at) == (marked == at) }
  }
}

test "the star stays on its rider when a pinch begins on another" {
  set_time_limit(4m)
  tab = pause_with_pass(open_field(device: phone))
  (first, second) = two_in_the_whirlpool(twin(tab))
  tap(tab, first)
  tab.finger_down(css("canvas"), F64(second.x), F64(second.y))
  tab.finger_down(css("canvas"), 30, 400, finger: 2)
  for finger in [1, 2] { tab.finger_up(finger: finger) }
  play_and_draw(tab)
  expect has_star(tab, first) and not has_star(tab, second)
}

test "the pass is in no link, no step of Undo and nothing that's kept" {
  set_time_limit(4m)
  tab = pause_with_pass(open_field(device: phone))
  (rider, _) = two_in_the_whirlpool(twin(tab))
  tab.click("Copy link")
  link = tab.copied() else panic("nothing was copied")
  tap(tab, rider)
  tab.click("Copy link")
  play_and_draw(tab)
  expect has_star(tab, rider) and tab.copied() == link and tab.is_disabled("Undo")
  expect not tab.texts(css("option")).has("Last drawing") and last_drawing(tab) is none

  tab.visit("/")
  wait(100ms)
  _ = pause_with_pass(tab)
  play_and_draw(tab)
  expect not has_star(tab, rider)
}

test "gold bursts out of the whirlpool when the holder wins, and not when others do" {
  set_time_limit(4m)
  (tab, is_given) = (pause_with_pass(open_field(device: phone)), each(true, false))
  var visit = twin(tab)
  (rider, _) = two_in_the_whirlpool(visit)
  if is_given { tap(tab, rider) }
  visit.press(PointerEvent { x: F64(rider.x), y: F64(rider.y), id: 1 }, :pass)

  // That rider won three quarters of a beat before the picture, so a spark has flown 69% of its
  // way.
  tab.click("Pause")
  play_and_draw(tab, 1800ms)
  visit.advance(4.5, usual_bustle)
  in_the_open = visit.playing.sparks
    .filter(spark => spark.flight.length() > 4.5)
    .map(spark => spark.from + spark.flight * 0.69)
    .filter(place => visit.playing.legs.all(leg => (leg.place(0.75) - place).length() > 0.5))
  expect in_the_open.size >= 5
  for place in in_the_open { expect is_gold(tab, on_screen(visit, place)) == is_given }
}
