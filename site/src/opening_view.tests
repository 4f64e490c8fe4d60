// Where a drawing is in the window as it opens.
import random
import shading { Vec2, vec2 }
import test_tabs { BrowserTab, css, open_blank_tab, wait }
import ./fair/layouts { Layout }
import ./fair/plan { Plan }
import ./fair/survey { draw }
import ./keeping/samples { code_of, plan_of }
import ./helpers/tabs {
  Device, count_tracks, drag, last_drawing, link_to, open_field, press, set_up_tab,
}

with test_tabs

// A tent is drawn this far out from its junction, which is farther than a ring or a track is.
const radius: F32 = 0.62

// The place that's under a point of the window as a link opens, which is where a new tent stands.
fn place_under(tab: BrowserTab, ground: Plan, x: F64, y: F64) -> Vec2 {
  tab.visit(link_to(code_of(ground)))
  wait(200ms)
  press(tab, "Tent", x, y)
  tab.click("Track")
  pitched = plan_of(last_drawing(tab))
  added = pitched.tents
    .map(tent => pitched.spots[tent])
    .filter(at => { ground.nearest(ground.tents, at, 0.1) is none })

  added.first() else panic("there's something in the way")
}

// The junctions that aren't wholly inside the window and above the toolbar, with its hint.
fn out_of_view(tab: BrowserTab, ground: Plan) -> List<Vec2> {
  corner = place_under(tab, ground, 0, 0)
  (window, toolbar) = (tab.bounding_box(css("canvas")), tab.bounding_box(css(".toolbar")))

  // The window's very edge can't be pressed, so that's worked out from the pixel before it.
  across = place_under(tab, ground, window.width - 1, toolbar.y.floor()) - corner
  pixel = across.x / F32(window.width - 1)
  (low, high) = (corner + radius, corner + vec2(F32(window.width), F32(toolbar.y)) * pixel - radius)
  ground.junctions().map(it => ground.spots[it]).filter(at => at.max(low).min(high) != at)
}

// A line down the middle of the empty field at 1280 by 760, from a tent to a ring.
fn upright_line() -> Plan {
  var ground = Plan()
  (top, foot) = (vec2(0, -260) / 49.33, vec2(0, 260) / 49.33)
  draw(edit ground, :track, [top, foot])
  draw(edit ground, :tent, [top])
  draw(edit ground, :ring, [foot])
  ground
}

test "on a phone, either way up, a drawing opens above the toolbar" {
  set_time_limit(4m)
  (width, height) = each((844, 390), (852, 393), (734, 340), (390, 780))
  tab = set_up_tab(Device { width, height, is_touched: true })
  var carousels = Layout.carousels.plan()
  if height > width { carousels.turn() }
  for ground in [upright_line(), carousels] { expect out_of_view(tab, ground) == [] }
}

fn diamond(across: Int, down: Int) -> Plan {
  var ground = Plan()
  for at in [vec2(F32(across), 0), vec2(0, F32(down))] {
    for side in [at, -at] { ground.pitch_tent(ground.junction_at(side)) }
  }

  ground
}

// A tab takes seconds to open, so one is resized many times. viewport.tests tries far more sizes.
test "in any window, by mouse or by finger, a drawing of any shape opens above the toolbar" {
  set_time_limit(8m)
  tab = set_up_tab(Device { width: 320, height: 320, is_touched: each(false, true) })
  for ground in [diamond(2, 2), diamond(76, 19)] { expect out_of_view(tab, ground) == [] }
  var rng = random.new(1)
  for _ in 0..25 {
    tab.resize(rng.between(320, 1279), rng.between(320, if rng.chance(0.5) { 450 } else { 1000 }))
    reach = if rng.chance(0.5) { 20 } else { 2000 }
    expect out_of_view(tab, diamond(rng.between(2, reach), rng.between(2, reach))) == []
  }
}

// The usual view runs from 84 pixels down to 676, which is 1,002 tracks here.
test "at 1280 by 760, even a very tall drawing has the usual view, and is above the controls" {
  set_time_limit(4m)
  var ground = Plan()
  for y in [F32(-500), 500] { ground.pitch_tent(ground.junction_at(vec2(0, y))) }
  tab = set_up_tab(Device { is_touched: each(false, true) })
  expect place_under(tab, ground, 100, 84).y.is_near(-501, 0.02)
  expect place_under(tab, ground, 100, 676).y.is_near(501, 0.02)
  expect tab.bounding_box(css(".panel")).y > 676
}

test "resizing the window resets the zoom" {
  set_time_limit(4m)
  tab = open_field()
  tab.type("Fairground", "Empty field")
  for _ in 0..8 { tab.scroll_by(css("canvas"), 0, -500) }
  drag(tab, "Track", (400, 380), (900, 380))
  expect count_tracks(tab) == 2
  tab.click("Undo")
  tab.resize(1281, 760)
  wait(200ms)
  drag(tab, "Track", (400, 380), (900, 380))
  expect count_tracks(tab) == 9
}
