// The view: where a drawing is in the window as it opens, and zooming and looking around.
import random
import test_tabs { BrowserTab, css, wait }
import ./fair/layouts { Layout }
import ./fair/survey { draw }
import ./fair/tools { Tool }
import ./helpers/colors { is_brass, is_lagoon, is_mint }
import ./helpers/sessions { low_toolbar, mouse, nothing_kept, reopen, sweep }
import ./helpers/tabs {
  Device, count_tracks, drag, last_drawing, link_to, open_field, play_and_draw, press, set_up_tab,
  small_window,
}
import ./keeping/samples { code_of, plan_of }
import ./session { Session, empty_field }

// ## The opening view

// A toolbar that a drawing has to clear all of, in any window.
fn all_controls(height: F32) -> ToolbarHeight {
  ToolbarHeight { with_hint: height, without_hint: height }
}

test "on a phone, the whole fairground is clear of the heading and the toolbar" {
  var plan = Layout.dodgems.plan()
  plan.turn()
  (phone, (low, high)) = (Viewport(vec2(390, 800), low_toolbar, plan), plan.bounds())
  expect phone.place_under(0, 90).y < low.y and high.y < phone.place_under(0, 645).y
}

test "a drawing is all in view on a phone, however far it reaches" {
  var plan = Plan()
  far = each(vec2(2100, 0), vec2(0, 700), vec2(65_536, 65_536))
  for at in [far, -far] { plan.pitch_tent(plan.junction_at(at)) }
  phone = Viewport(vec2(390, 780), low_toolbar, plan)
  (low, high) = (phone.place_under(-0.1, 83.9), phone.place_under(390.1, 630.1))
  expect low.x < -far.x and low.y < -far.y and far.x < high.x and far.y < high.y
}

type Roomy = Int where 320 <= it <= 4000
type Toolbar = Int where 0 <= it <= 240
type Far = Int where -65_536 <= it <= 65_536

test "whatever the window, the toolbar and the drawing, it all opens in the one, above the other" (
  width: Roomy,
  height: Roomy,
  toolbar: Toolbar,
  places: List<(Far, Far)>,
) {
  var plan = Plan()
  spread: F32 = each(0.0002, 0.01, 1)
  for (x, y) in places {
    plan.pitch_tent(plan.junction_at(vec2(F32(x), F32(y)) * spread))
  }

  outlook = Viewport(vec2(F32(width), F32(height)), all_controls(F32(toolbar)), plan)
  low = outlook.place_under(0, 0) + 0.62
  high = outlook.place_under(F64(width), F64(height - toolbar)) - 0.62
  expect plan.spots.filter(at => at.max(low).min(high) != at) == []
}

test "the whole field opens above the toolbar in the smallest window" {
  var plan = Plan()
  for y in [F32(-65_536), 65_536] { plan.pitch_tent(plan.junction_at(vec2(0, y))) }
  outlook = Viewport(vec2(320, 320), all_controls(190), plan)
  expect outlook.place_under(0, 0).y < -65_536.62 and 65_536.62 < outlook.place_under(0, 130).y
}

test "a toolbar that fits in the margin makes no difference to the view" {
  (size, plan) = (vec2(1280, 760), Layout.all[each(0..Layout.all.size)].plan())
  expect Viewport(size, all_controls(84), plan) == Viewport(size, all_controls(0), plan)
}

test "a tall drawing clears the hint too, unless the window is at least 1280 by 760" {
  (plan, toolbar) = (diamond(2, 500), ToolbarHeight { with_hint: 100, without_hint: 59 })
  (size, cleared) = each((vec2(1279, 760), 100), (vec2(1280, 759), 100), (vec2(1280, 760), 59))
  expect Viewport(size, toolbar, plan) == Viewport(size, all_controls(F32(cleared)), plan)
  expect Viewport(size, all_controls(100), plan) != Viewport(size, all_controls(59), plan)
}

test "a hint that makes the toolbar taller leaves the view alone, until something else opens" {
  var visit = empty_field()
  visit.open(:honeycomb)
  before = copy visit.outlook
  visit.fit_to(vec2(948, 600), all_controls(200))
  expect visit.outlook == before
  visit.open(:honeycomb)
  expect visit.playing.fair.plan.bounds().1.y < visit.outlook.place_under(0, 400).y
}

// ## The opening view, above the real toolbar

// A tent is drawn this far out from its junction, which is farther than a ring or a track is.
const radius: F32 = 0.62

// The place that's under a point of the window as a link opens, which is where a new tent stands.
fn place_under(tab: BrowserTab, ground: Plan, x: F64, y: F64) -> Vec2 {
  tab.visit(link_to(code_of(ground)))
  wait(200ms)
  press(tab, "Tent", x, y)
  tab.click("Track")
  pitched = plan_of(last_drawing(tab))
  added = pitched.tents
    .map(tent => pitched.spots[tent])
    .filter(at => { ground.nearest(ground.tents, at, 0.1) is none })

  added.first() else panic("there's something in the way")
}

// The junctions that aren't wholly inside the window and above the toolbar, with its hint.
fn out_of_view(tab: BrowserTab, ground: Plan) -> List<Vec2> {
  corner = place_under(tab, ground, 0, 0)
  (window, toolbar) = (tab.bounding_box(css("canvas")), tab.bounding_box(css(".toolbar")))

  // The window's very edge can't be pressed, so that's worked out from the pixel before it.
  across = place_under(tab, ground, window.width - 1, toolbar.y.floor()) - corner
  pixel = across.x / F32(window.width - 1)
  (low, high) = (corner + radius, corner + vec2(F32(window.width), F32(toolbar.y)) * pixel - radius)
  ground.junctions().map(it => ground.spots[it]).filter(at => at.max(low).min(high) != at)
}

// A line down the middle of the empty field at 1280 by 760, from a tent to a ring.
fn upright_line() -> Plan {
  var ground = Plan()
  (top, foot) = (vec2(0, -260) / 49.33, vec2(0, 260) / 49.33)
  draw(edit ground, :track, [top, foot])
  draw(edit ground, :tent, [top])
  draw(edit ground, :ring, [foot])
  ground
}

test "on a phone, either way up, a drawing opens above the toolbar" with test_tabs {
  set_time_limit(4m)
  (width, height) = each((844, 390), (852, 393), (734, 340), (390, 780))
  tab = set_up_tab(Device { width, height, is_touched: true })
  var carousels = Layout.carousels.plan()
  if height > width { carousels.turn() }
  for ground in [upright_line(), carousels] { expect out_of_view(tab, ground) == [] }
}

fn diamond(across: Int, down: Int) -> Plan {
  var ground = Plan()
  for at in [vec2(F32(across), 0), vec2(0, F32(down))] {
    for side in [at, -at] { ground.pitch_tent(ground.junction_at(side)) }
  }

  ground
}

// A tab takes seconds to open, so one is resized many times. A test above tries far more sizes.
test "in any window, by mouse or by finger, a drawing of any shape opens above the toolbar"
    with test_tabs {
  set_time_limit(8m)
  tab = set_up_tab(Device { width: 320, height: 320, is_touched: each(false, true) })
  for ground in [diamond(2, 2), diamond(76, 19)] { expect out_of_view(tab, ground) == [] }
  var rng = random.new(1)
  for _ in 0..25 {
    tab.resize(rng.between(320, 1279), rng.between(320, if rng.chance(0.5) { 450 } else { 1000 }))
    reach = if rng.chance(0.5) { 20 } else { 2000 }
    expect out_of_view(tab, diamond(rng.between(2, reach), rng.between(2, reach))) == []
  }
}

// The margins leave from 84 pixels down to 676, which is 1,002 tracks here.
test "at 1280 by 760, even a very tall drawing opens within the margins, and is above the controls"
    with test_tabs {
  set_time_limit(4m)
  var ground = Plan()
  for y in [F32(-500), 500] { ground.pitch_tent(ground.junction_at(vec2(0, y))) }
  tab = set_up_tab(Device { is_touched: each(false, true) })
  expect place_under(tab, ground, 100, 84).y.is_near(-501, 0.02)
  expect place_under(tab, ground, 100, 676).y.is_near(501, 0.02)
  expect tab.bounding_box(css(".panel")).y > 676
}

// ## Zooming and looking around

test "zooming keeps the place under the pointer where it is" {
  var outlook = Viewport(vec2(948, 600), low_toolbar, Layout.carousels.plan())
  before = outlook.place_under(200, 100)
  outlook.follow(Motion { x: 200, y: 100, scale: 2 })
  expect (outlook.place_under(200, 100) - before).length() < 0.001
  expect outlook.camera().size.x.is_near(15.8, 0.01)
}

test "on a small phone, zooming out doesn't zoom in" {
  var plan = Layout.carousels.plan()
  plan.turn()
  var phone = Viewport(vec2(375, 553), low_toolbar, plan)
  before = phone.camera().size.y
  phone.follow(Motion { x: 180, y: 240, scale: 0.8 })
  expect phone.camera().size.y >= before
}

type Side = Int where 200 <= it <= 4000

test "in any window, a drag keeps the view's size, and zooming out gets back the opening view's" (
  width: Side,
  height: Side,
  layout: Layout,
) {
  var outlook = Viewport(vec2(F32(width), F32(height)), low_toolbar, layout.plan())
  opening = outlook.camera().size
  outlook.follow(Motion { x: 100, y: 100, dx: 10, dy: 10 })
  expect outlook.camera().size == opening
  outlook.follow(Motion { x: 100, y: 100, scale: 100 })
  expect outlook.camera().size.x <= opening.x
  outlook.follow(Motion { x: 100, y: 100, scale: 0.001 })
  expect outlook.camera().size.x >= opening.x
}

test "in a huge window, zooming in doesn't zoom out" {
  var outlook = Viewport(vec2(3840, 3840), low_toolbar, Plan())
  before = outlook.camera().size.x
  outlook.follow(Motion { x: 100, y: 100, scale: 1.2 })
  expect outlook.camera().size.x <= before
}

test "a drag with the right button moves the view, and builds nothing" {
  var visit = empty_field()
  (from, to) = (PointerEvent { ..mouse(474, 300), button: 2 }, mouse(600, 200))
  sweep(edit visit, Tool.all[each(0..Tool.all.size)], from, to)
  expect visit.outlook.place_under(600, 200).length() < 0.001
  expect visit.playing.fair.plan == Plan() and not visit.history.can_undo()
}

test "the wheel zooms about the pointer, and the right button builds nothing" with test_tabs {
  set_time_limit(2m)
  (tab, canvas) = (open_field(device: small_window), css("canvas"))
  tab.type("Fairground", "Empty field")
  tab.click("Ring")
  tab.right_click(canvas)
  expect tab.is_disabled("Undo")

  // The wheel is turned over the middle of the window, until a track is 240 pixels long.
  press(tab, "Ring", 474, 300)
  for _ in 0..8 { tab.scroll_by(canvas, 0, -500) }
  play_and_draw(tab)
  expect is_lagoon(tab.color_at(canvas, 474, 300)) and is_brass(tab.color_at(canvas, 474, 185))
}

test "two fingers zoom and move the view, and so does the one that's left, and they build nothing"
    with test_tabs {
  set_time_limit(2m)
  (tab, canvas) = (open_field(device: small_window), css("canvas"))

  // Later in the beat, riders would cover the rings.
  tab.click("Pause")
  tab.finger_down(canvas, 424, 300)
  tab.finger_down(canvas, 524, 300, finger: 2)
  tab.finger_move(canvas, 14, 350)
  tab.finger_move(canvas, 214, 350, finger: 2)
  tab.finger_up()
  tab.finger_move(canvas, 214, 400, finger: 2)
  tab.finger_up(finger: 2)
  play_and_draw(tab)

  // The middle of the field is now at (114, 400), and a track is 60 pixels long.
  expect is_lagoon(tab.color_at(canvas, 114, 400)) and is_brass(tab.color_at(canvas, 114, 371))
  expect is_mint(tab.color_at(canvas, 762, 268)) and is_brass(tab.color_at(canvas, 762, 239))
  expect tab.is_disabled("Undo")
}

test "resizing the window resets the zoom" with test_tabs {
  set_time_limit(4m)
  tab = open_field()
  tab.type("Fairground", "Empty field")
  for _ in 0..8 { tab.scroll_by(css("canvas"), 0, -500) }
  drag(tab, "Track", (400, 380), (900, 380))
  expect count_tracks(tab) == 2
  tab.click("Undo")
  tab.resize(1281, 760)
  wait(200ms)
  drag(tab, "Track", (400, 380), (900, 380))
  expect count_tracks(tab) == 9
}

// Two tents that are 100,000 tracks apart.
fn vast_field() -> Session {
  var visit = empty_field(), plan = Plan()
  for x in [F32(-50_000), 50_000] { plan.pitch_tent(plan.junction_at(vec2(x, 0))) }
  reopen(edit visit, :link, code_of(plan))
  visit
}

test "on a vast drawing, a tool zooms in to a pixel for each track, and stays that close" {
  var visit = vast_field()
  visit.press(mouse(474, 300), :track)
  if each(false, true) { visit.zoom(PointerEvent { ..mouse(474, 300), dy: 500 }) }
  visit.lift(mouse(574, 300), nothing_kept)
  expect 90 <= visit.playing.fair.plan.tracks().size <= 100
}

test "if that press is cancelled, the view is as it was" {
  var visit = vast_field()
  visit.press(mouse(474, 300), :track)
  visit.cancel(mouse(474, 300))
  expect visit.outlook == vast_field().outlook
}
