// What the page draws, and building a ride on it.
import shading { Vec2 }
import test_tabs { BrowserTab, TestColor, css, open_tab, wait }
import ./fair/box_office { usual_bustle }
import ./fair/fair { Fair }
import ./fair/layouts { Layout }
import ./fair/passage { Outcome }
import ./helpers/colors { brightness, is_brass, is_dark, is_lagoon, is_mint, is_red, is_rosy }
import ./helpers/tabs { counts, drag, open_field, play_and_draw, press, small_window }
import ./rules/rider { Ring }
import ./scene/paint { livery }
import ./scene/show { Show, head_start }

with test_tabs

// ## Helpers

// With their margins the carousels are 31.6 tracks wide, so a track is 30 pixels long.
fn on_screen(place: Vec2) -> (F64, F64) { (474 + F64(place.x) * 30, 300 + F64(place.y) * 30) }

fn color_at(tab: BrowserTab, place: Vec2) -> TestColor {
  (x, y) = on_screen(place)
  tab.color_at(css("canvas"), x, y)
}

// ## The fairground

test "a browser with no GPU is told what it needs" {
  tab = open_tab("/")
  wait(100ms)
  expect tab.is_visible("This page needs a browser that has WebGPU.")
}

test "the tracks, junctions, rings and tents are drawn where the plan has them" {
  set_time_limit(2m)
  tab = open_field(device: small_window, is_drawn: true)
  expect is_dark(color_at(tab, vec2(13, 5)))

  // These are a junction on the rim of the left wheel, a track beside it, and the lawn outside.
  lawn = brightness(color_at(tab, vec2(-15.2, 2.7)))
  expect brightness(color_at(tab, vec2(-14.8, 2.2))) > lawn + 150
  expect brightness(color_at(tab, vec2(-14.83, 2.73))) > lawn + 50

  expect is_brass(color_at(tab, vec2(0, -0.48))) and is_lagoon(color_at(tab, vec2(0, 0)))
  expect is_brass(color_at(tab, vec2(10.8, -2.68))) and is_mint(color_at(tab, vec2(10.8, -2.2)))
  expect is_red(color_at(tab, vec2(-4.9, -5.7) + vec2(0.22, 0.22)))
}

// ## The riders

// The page's fair always begins the same way, so another can say where its riders should be. These
// are the places, as beat number `beats` ends, of the riders who had this outcome on it.
fn places_after(beats: Int, ring: Ring, outcome: Outcome) -> List<Vec2> {
  var twin = Fair(Layout.carousels.plan())
  for _ in 1..beats { _ = twin.beat(usual_bustle) }
  passages = twin.beat(usual_bustle).filter(p => p.rider.ring == ring and p.outcome == outcome)
  in_the_open =
    passages.filter(p => not twin.plan.is_built_on(p.at) and not twin.plan.is_built_on(p.to))
  in_the_open.map(p => {
    (from, to) = (twin.plan.spots[p.at], twin.plan.spots[p.to])
    (from + to) / 2 + (to - from).normalize_or_zero().perpendicular() * 0.13
  })
}

// One pixel of a face may fall on an eye, so this takes the more vivid of two.
fn skin_at(tab: BrowserTab, place: Vec2) -> TestColor {
  (upper, lower) = (color_at(tab, place + vec2(0.03, -0.08)), color_at(tab, place))
  if vividness(upper) > vividness(lower) { upper } else { lower }
}

fn vividness(c: TestColor) -> Int { max(c.r, max(c.g, c.b)) - min(c.r, min(c.g, c.b)) }

test "riders are drawn on their lanes, in their ring's color or blushing" {
  set_time_limit(2m)
  tab = open_field(device: small_window)
  play_and_draw(tab, 300ms)
  (flung, homing) =
    (places_after(head_start, :lagoon, :deflected), places_after(head_start, :lagoon, :closer))
  expect flung.size > 30 and homing.size > 30
  for place in flung[..15] { expect is_red(skin_at(tab, place)) }
  for place in homing[..15] { expect is_lagoon(skin_at(tab, place)) }
  expect is_mint(skin_at(tab, places_after(head_start, :mint, :closer)[0]))
}

test "a short tail is drawn behind each rider, in its color" {
  set_time_limit(2m)
  (tab, twin) = (open_field(device: small_window, is_drawn: true), Show(Layout.carousels.plan()))

  // These are on the last legs of mint riders, and clear of anyone's face. A bare track is purple.
  behind = twin.tails
    .filter(
      tail => tail.age == 1 and tail.leg.livery == livery(:mint) and tail.leg.outcome == :closer
    )
    .map(tail => tail.leg.place(0.9))
    .filter(place => twin.legs.all(leg => (leg.place(0.25) - place).length() > 0.3))
  expect behind.size >= 10
  for place in behind {
    color = color_at(tab, place)
    expect color.g > max(120, max(color.r, color.b))
  }
}

test "curls fill the gaps between the riders around a crowded ring, and not a quiet one" {
  set_time_limit(2m)
  tab = open_field(device: small_window, is_drawn: true)
  circle = List.filled_by(12, k => shading.direction(F32(k) * 0.5236 + 0.26) * 1.45)
  expect circle.count(offset => is_rosy(color_at(tab, offset))) >= 8
  expect circle.count(offset => is_rosy(color_at(tab, vec2(-10.8, 2.2) + offset))) <= 1
}

test "the oldest rider wears a crown, and a winner's sparks fly" {
  set_time_limit(2m)
  (tab, twin) = (open_field(device: small_window, is_drawn: true), Show(Layout.carousels.plan()))
  eldest = twin.eldest() else panic("nobody rides")
  expect is_brass(color_at(tab, eldest.place(0.25) - vec2(0, 0.22)))

  // A quarter of the way through its second beat, a spark has flown 56% of its way.
  sparks = twin.sparks.filter(spark => spark.age == 1 and spark.from.length() > 1)
  for spark in sparks[..6] {
    expect brightness(color_at(tab, spark.from + spark.flight * 0.56)) > 480
  }
}

// ## Building a ride

test "the first ride in README.md gives winners, and then a whirlpool" {
  set_time_limit(4m)
  (tab, canvas) = (open_field(), css("canvas"))
  circle = List.filled_by(24, k => vec2(638, 380) + shading.direction(F32(k) * 0.2618) * 62)
  tab.type("Fairground", "Empty field")
  drag(tab, "Track", (380, 380), (800, 380))
  press(tab, "Tent", 380, 380)
  press(tab, "Ring", 640, 380)
  play_and_draw(tab, 5s)
  expect counts(tab)[1] == "0" and counts(tab)[2] != "0"
  expect circle.count(at => is_rosy(tab.color_at(canvas, F64(at.x), F64(at.y)))) <= 2

  for y in [280.0, 330.0, 430.0, 480.0] { drag(tab, "Track", (520, y), (780, y)) }
  for x in [540.0, 590.0, 640.0, 690.0, 740.0] { drag(tab, "Track", (x, 260), (x, 510)) }
  tab.click("Swarm")
  tab.point_at(canvas, 720, 330)
  tab.pointer_down()
  play_and_draw(tab, 10s)
  tab.pointer_up()
  expect counts(tab)[1].to_int() is some(deflected) and deflected >= 15
  expect circle.count(at => is_rosy(tab.color_at(canvas, F64(at.x), F64(at.y)))) >= 6
}

test "a visitor builds a ride on the empty field, erases its ring and takes that back" {
  set_time_limit(8m)
  tab = open_field(device: small_window)
  tab.type("Fairground", "Empty field")
  tab.type("Tempo", "360")
  drag(tab, "Track", (400, 300), (560, 300))
  press(tab, "Ring", 400, 300)
  press(tab, "Swarm", 555, 300)
  expect tab.is_visible("Hold over the tracks to pour in riders, wherever an exit is spare.")
  play_and_draw(tab, 8s)
  expect counts(tab) == ["0", "0", "16"]
  expect is_lagoon(tab.color_at(css("canvas"), 400, 300))

  press(tab, "Erase", 400, 300)
  play_and_draw(tab)
  expect is_dark(tab.color_at(css("canvas"), 400, 300))
  tab.click("Undo")
  play_and_draw(tab)
  expect is_lagoon(tab.color_at(css("canvas"), 400, 300))
}

test "a tent sends nobody until a track leads to a ring, as its hint says" {
  set_time_limit(2m)
  tab = open_field(device: small_window)
  tab.type("Fairground", "Empty field")
  drag(tab, "Track", (300, 300), (420, 300))
  press(tab, "Ring", 520, 300)
  press(tab, "Tent", 300, 300)
  expect tab.is_visible(
    "Press a junction to pitch a tent. If it can't reach a ring, it sends nobody."
  )
  wait(2s)
  expect counts(tab) == ["0", "0", "0"]

  drag(tab, "Track", (410, 300), (520, 300))
  wait(4s)
  expect counts(tab)[2] != "0"
}
