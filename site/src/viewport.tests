import ./fair/layouts { Layout }

test "on a phone, the whole fairground is clear of the heading and the toolbar" {
  var plan = Layout.dodgems.plan()
  plan.turn()
  (phone, (low, high)) = (Viewport(vec2(390, 800), plan), plan.bounds())
  expect phone.place_under(0, 90).y < low.y and high.y < phone.place_under(0, 645).y
}

test "a drawing is all in view on a phone, however far it reaches" {
  var plan = Plan()
  far = each(vec2(2100, 0), vec2(0, 700), vec2(65_536, 65_536))
  for at in [far, -far] { plan.pitch_tent(plan.junction_at(at)) }
  phone = Viewport(vec2(390, 780), plan)
  (low, high) = (phone.place_under(-0.1, 83.9), phone.place_under(390.1, 630.1))
  expect low.x < -far.x and low.y < -far.y and far.x < high.x and far.y < high.y
}

test "zooming keeps the place under the pointer where it is" {
  var outlook = Viewport(vec2(948, 600), Layout.carousels.plan())
  before = outlook.place_under(200, 100)
  outlook.follow(Motion { x: 200, y: 100, scale: 2 })
  expect (outlook.place_under(200, 100) - before).length() < 0.001
  expect outlook.camera().size.x.is_near(15.8, 0.01)
}

test "on a small phone, zooming out doesn't zoom in" {
  var plan = Layout.carousels.plan()
  plan.turn()
  var phone = Viewport(vec2(375, 553), plan)
  before = phone.camera().size.y
  phone.follow(Motion { x: 180, y: 240, scale: 0.8 })
  expect phone.camera().size.y >= before
}

type Side = Int where 200 <= it <= 4000

test "in any window, a drag keeps the view's size, and zooming out gets back the opening view's" (
  width: Side,
  height: Side,
  layout: Layout,
) {
  var outlook = Viewport(vec2(F32(width), F32(height)), layout.plan())
  opening = outlook.camera().size
  outlook.follow(Motion { x: 100, y: 100, dx: 10, dy: 10 })
  expect outlook.camera().size == opening
  outlook.follow(Motion { x: 100, y: 100, scale: 100 })
  expect outlook.camera().size.x <= opening.x
  outlook.follow(Motion { x: 100, y: 100, scale: 0.001 })
  expect outlook.camera().size.x >= opening.x
}

test "in a huge window, zooming in doesn't zoom out" {
  var outlook = Viewport(vec2(3840, 3840), Plan())
  before = outlook.camera().size.x
  outlook.follow(Motion { x: 100, y: 100, scale: 1.2 })
  expect outlook.camera().size.x <= before
}

type Roomy = Int where 320 <= it <= 4000
type Toolbar = Int where 0 <= it <= 240
type Far = Int where -65_536 <= it <= 65_536

test "whatever the window, the toolbar and the drawing, it all opens in the one, above the other" (
  width: Roomy,
  height: Roomy,
  toolbar: Toolbar,
  places: List<(Far, Far)>,
) {
  var plan = Plan()
  spread: F32 = each(0.0002, 0.01, 1)
  for (x, y) in places {
    plan.pitch_tent(plan.junction_at(vec2(F32(x), F32(y)) * spread))
  }

  outlook = Viewport(vec2(F32(width), F32(height)), plan, toolbar_height: F32(toolbar))
  low = outlook.place_under(0, 0) + 0.62
  high = outlook.place_under(F64(width), F64(height - toolbar)) - 0.62
  expect plan.spots.filter(at => at.max(low).min(high) != at) == []
}

test "the whole field opens above the toolbar in the smallest window" {
  var plan = Plan()
  for y in [F32(-65_536), 65_536] { plan.pitch_tent(plan.junction_at(vec2(0, y))) }
  outlook = Viewport(vec2(320, 320), plan, toolbar_height: 190)
  expect outlook.place_under(0, 0).y < -65_536.62 and 65_536.62 < outlook.place_under(0, 130).y
}

test "a toolbar that fits in the room that's left for it leaves the usual view" {
  (size, plan) = (vec2(1280, 760), Layout.all[each(0..Layout.all.size)].plan())
  expect Viewport(size, plan, toolbar_height: 84) == Viewport(size, plan)
}
