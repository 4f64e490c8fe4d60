// Where tracks meet: what a stroke of Track joins, and that nothing overlaps.
import random
import shading { Vec2, direction, vec2 }
import test_tabs { BrowserTab, css, wait }
import ./fair/box_office { usual_bustle }
import ./fair/layouts { Layout }
import ./fair/plan { Plan }
import ./fair/samples { minute, straight_line }
import ./fair/sketches { island_of }
import ./fair/survey {
  anywhere, doodle, draw, gap, is_same_drawing, overlaps, scribble, tracks_under,
}
import ./fair/tools { Stroke, Tool }
import ./helpers/colors { brightness }
import ./helpers/sessions {
  Picture, line_with_ring, mouse, nothing_kept, picture, pointer_at, sweep,
}
import ./helpers/tabs {
  copy_code, count_tracks, counts, drag, draw_crossroads, open_field, play_and_draw, press,
}
import ./keeping/code
import ./keeping/samples as drawings { code_of }
import ./rules/mesh { Junction, Lane }
import ./rules/traffic { Traffic }
import ./session { Session, empty_field, put_on_field, zoom_by }

// ## Tracks that a stroke meets

test "a drag lays a line of tracks, and one that crosses it joins it" {
  var plan = straight_line()
  expect plan.tracks().size == 5
  draw(edit plan, :track, [vec2(2.5, -3), vec2(2.5, 3)])
  draw(edit plan, :ring, [vec2(0, 0)])
  expect plan.junctions().all(junction => plan.course().distance(:lagoon, junction) is not none)
}

// Zoomed right out on a huge drawing, a track is one pixel long.
test "a hand that leaps 1,400 tracks in one move joins the line that it crosses" {
  var plan = straight_line()
  draw(edit plan, :track, [vec2(2.625, -3.15), vec2(2.625, 1396.85)])
  expect island_of(plan, 0).size == plan.junctions().size
}

fn minute_with_tent(take visit: Session, at: PointerEvent) -> Traffic {
  sweep(edit visit, :tent, at, at)
  visit.advance(F32(minute), usual_bustle)
  visit.playing.fair.traffic
}

test "a stroke that crosses a line between two of its junctions joins it" {
  var visit = line_with_ring()
  sweep(edit visit, :track, mouse(580, 200), mouse(580, 540))
  expect minute_with_tent(visit, mouse(580, 200)).won > 50
}

test "a stroke that ends on a line joins it, and so does one that begins there" {
  var visit = line_with_ring()
  (from, to) = each((mouse(685, 240), mouse(685, 380)), (mouse(685, 380), mouse(685, 240)))
  sweep(edit visit, :track, from, to)
  expect minute_with_tent(visit, mouse(685, 240)).won > 50
}

test "a stroke that ends well short of a line doesn't join it" {
  var visit = line_with_ring()
  sweep(edit visit, :track, mouse(685, 240), mouse(685, 310))
  expect minute_with_tent(visit, mouse(685, 240)).joined == 0
}

test "a flick joins the line that it's lifted on, though its last move fell short" {
  var visit = line_with_ring()
  visit.press(mouse(685, 240), :track)
  visit.move(mouse(685, 310))
  visit.lift(mouse(685, 380), nothing_kept)
  expect minute_with_tent(visit, mouse(685, 240)).won > 50
}

test "a stroke across a line is drawn bending to a junction, and riders turn there and win"
    with test_tabs {
  set_time_limit(4m)
  (tab, canvas) = (open_field(), css("canvas"))
  draw_crossroads(tab)

  // Just below the line, the track is to the left of where the hand went.
  play_and_draw(tab)
  expect brightness(tab.color_at(canvas, 563, 398))
    > brightness(tab.color_at(canvas, 580, 398)) + 20
  play_and_draw(tab, 6s)
  expect counts(tab)[2] != "0"
}

// ## Any strokes

// Lays a stroke, and checks each move of the hand. Tracks near that move have to join every track
// that it passed over, the stroke's own included, to where the stroke was and to where it now is.
fn expect_stroke_to_join(edit plan: Plan, path: [Vec2]) {
  var stroke = Stroke.begin(:track, path[0], edit plan)
  for k in 1..path.size {
    (from, to) = (path[k - 1], path[k])
    var met = tracks_under(plan, from, to).map(track => track.from)
    if stroke is :laying(end) { met.push(end) }
    stroke.drag(from, to, edit plan)
    :laying(end) = stroke else continue
    near = plan.junctions().filter(junction => gap(plan.spots[junction], from, to) < 3)
    joined = joined_by_way_of(plan, near, end)
    expect met.filter(junction => not joined.has(junction)) == []
  }

  stroke.finish(path[path.size - 1], edit plan)
}

fn joined_by_way_of(plan: Plan, allowed: [Junction], start: Junction) -> List<Junction> {
  var found: List<Junction> = [start], done = 0
  while done < found.size {
    for lane in plan.mesh.exits(found[done]) {
      if allowed.has(lane.to) and not found.has(lane.to) { found.push(lane.to) }
    }

    done += 1
  }

  found
}

// The other tools leave loose ends, and junctions that have only a ring or a tent.
fn meddle(edit plan: Plan, edit rng: random.Rng, room: Vec2) {
  tool = rng.choice([Tool.ring, :tent, :erase]) else panic("there are three")
  draw(edit plan, tool, [anywhere(edit rng, room), anywhere(edit rng, room)])
}

test "whatever is drawn, a stroke joins the tracks that it meets, and nothing overlaps" (
  seed: u32,
) {
  var plan = Plan(), rng = random.new(seed)
  room = vec2(F32(rng.between(2, 6)), 3)
  for _ in 0..12 {
    if rng.chance(0.3) { meddle(edit plan, edit rng, room) }
    expect_stroke_to_join(edit plan, scribble(edit rng, room))
    expect overlaps(plan) == []
  }
}

// Points of a grid line up exactly, as random ones never do.
type Notch = Int where 0 <= it <= 12
type Few<T> = List<T> where 1 <= it.size <= 6

test "so do strokes that run exactly along each other, or through each other's junctions" (
  strokes: Few<Few<(Notch, Notch)>>,
) {
  var plan = Plan()
  for stroke in strokes {
    expect_stroke_to_join(edit plan, stroke.map(((x, y)) => vec2(F32(x), F32(y)) * 0.525))
    expect overlaps(plan) == []
  }
}

test "a stroke that ends on itself closes a loop, of any size and at any angle" (seed: u32) {
  var plan = Plan(), rng = random.new(seed)
  (angle, side, tail) = (F32(rng.float() * 7), F32(2 + rng.float() * 2), F32(rng.float() * 3))
  corners = [vec2(-tail, 0), vec2(side, 0), vec2(side, side), vec2(0, side), vec2(0, 0)]
  draw(edit plan, :track, corners.map(corner => corner.rotate(direction(angle))))
  expect plan.tracks().size >= plan.junctions().size >= 5
}

// Scribbles between two lines, and comes no closer to them than a track's length.
fn expect_fences_to_stay_apart(seed: u32) {
  var plan = Plan(), rng = random.new(seed)
  for side in [-1, 1] {
    y = F32(side) * 2.5
    draw(edit plan, :track, [vec2(F32(rng.float()) - 6, y), vec2(6, y)])
  }

  fence = plan.junctions()
  exits = fence.map(junction => plan.mesh.exits(junction))
  for _ in 0..6 { draw(edit plan, :track, scribble(edit rng, vec2(4, 1.5))) }
  expect fence.map(junction => plan.mesh.exits(junction)) == exits
}

test "no scribble joins a track that it stays a track's length away from" (seed: u32) {
  expect_fences_to_stay_apart(seed)
}

test "rounding doesn't make a straight stroke seem to cross itself, and swerve to another track" {
  expect_fences_to_stay_apart(1186207098)
}

test "a straight stroke on the grass lays one unbroken line, at any angle" (seed: u32) {
  var plan = Plan(), rng = random.new(seed)
  (from, to) = (anywhere(edit rng, vec2(30, 30)), anywhere(edit rng, vec2(30, 30)))
  draw(edit plan, :track, [from, to])
  expect plan.tracks()
    == List.filled_by(max(plan.spots.size - 1, 0), k => Lane { from: k, to: k + 1 })
  expect F32(plan.tracks().size + 1) * 1.15 > (to - from).length()
}

test "a click lays nothing wherever it is, even if the hand shakes" (seed: u32) {
  var plan = Plan(), rng = random.new(seed)
  room = vec2(3, 3)
  for _ in 0..6 {
    draw(edit plan, :track, scribble(edit rng, room))
    draw(edit plan, :erase, [anywhere(edit rng, room)])
  }

  drawn = copy plan
  for _ in 0..50 {
    at = anywhere(edit rng, room)
    draw(edit plan, :track, [at, at + anywhere(edit rng, vec2(0.05, 0.05)), at])
    expect drawn.looks_like(plan)
  }
}

test "on each fairground, 20 long strokes overlap nothing, lift nobody off and can be undone" (
  seed: u16,
) {
  set_time_limit(4m)
  var visit = empty_field(vec2(1280, 760)), rng = random.new(seed)
  visit.open(Layout.all[each(0..Layout.all.size)])
  riders = copy visit.playing.fair.traffic.riders
  var earlier = List<Picture>()
  for _ in 0..20 {
    before = picture(visit)
    path = scribble(edit rng, vec2(600, 300) / 40).map(at => at * 40 + vec2(640, 380))
    events = path.map(at => mouse(F64(at.x), F64(at.y)))
    visit.press(events[0], :track)
    for event in events { visit.move(event) }
    visit.lift(events[events.size - 1], nothing_kept)
    if picture(visit) != before { earlier.push(before) }
  }

  expect overlaps(visit.playing.fair.plan) == []
  expect visit.playing.fair.traffic.riders == riders
  for before in reverse earlier {
    visit.take_back(nothing_kept)
    expect picture(visit) == before
  }

  expect visit.playing.fair.traffic.riders == riders and not visit.history.can_undo()
}

// ## Rings and tents that a stroke ends on

// A track is 49.33 pixels long on this field.
fn field_with(tent: F64, ring: F64) -> BrowserTab {
  tab = open_field()
  tab.type("Fairground", "Empty field")
  press(tab, "Tent", tent, 380)
  press(tab, "Ring", ring, 380)
  tab
}

test "a track that ends on a ring's brass joins it, and one Undo takes back the whole stroke"
    with test_tabs {
  set_time_limit(4m)
  tab = field_with(400, 800)
  before = copy_code(tab)
  drag(tab, "Track", (400, 380), each((778.0, 380.0), (800.0, 403.0)))
  wait(10s)
  expect counts(tab)[2] != "0"
  tab.click("Undo")
  expect copy_code(tab) == before
}

test "a track that ends on the edge of a tent joins it" with test_tabs {
  set_time_limit(4m)
  tab = field_with(800, 400)
  for x in [400.0, 778.0] { drag(tab, "Track", (600, 380), (x, 380)) }
  wait(10s)
  expect counts(tab)[2] != "0"
}

test "a track that ends short of a ring doesn't join it, and the eraser doesn't reach its brass"
    with test_tabs {
  set_time_limit(4m)
  tab = field_with(400, 800)
  drag(tab, "Track", (400, 380), (740, 380))
  wait(10s)
  expect count_tracks(tab) > 0 and counts(tab) == ["0", "0", "0"]
  before = copy_code(tab)
  press(tab, "Erase", 823, 380)
  expect copy_code(tab) == before
}

test "close up, a short drag onto a ring's brass joins it, and a slip onto it doesn't" {
  var visit = empty_field()
  sweep(edit visit, :ring, mouse(474, 300), mouse(474, 300))
  zoom_by(edit visit, 100)

  // A track is 240 pixels long, so the brass ends at 608, and a press past 623 picks up nothing.
  sweep(edit visit, :track, mouse(625, 300), mouse(617, 300))
  expect visit.playing.fair.plan.tracks() == []
  sweep(edit visit, :track, mouse(625, 300), mouse(605, 300))
  expect visit.playing.fair.plan.tracks() == [Lane { from: 0, to: 1 }]
}

test "a track that only passes over a ring's brass doesn't join it" {
  var visit = empty_field()
  sweep(edit visit, :ring, mouse(474, 300), mouse(474, 300))
  sweep(edit visit, :track, mouse(418, 320), mouse(600, 320))
  expect visit.playing.fair.plan.mesh.exits(0) == []
}

test "a track goes round a link's long track to a ring whose brass hangs over that" {
  var visit = empty_field(), ground = Plan()
  ground.join(ground.junction_at(vec2(-3.9, 0)), ground.junction_at(vec2(3.9, 0)))
  (ring, tent) = (ground.junction_at(vec2(0, 0.29)), ground.junction_at(vec2(0, -1.3)))
  ground.place_ring(:lagoon, ring)
  ground.pitch_tent(tent)
  put_on_field(edit visit, ground)
  sweep(edit visit, :track, pointer_at(visit, vec2(0, -1.3)), pointer_at(visit, vec2(0, -0.26)))
  expect island_of(visit.playing.fair.plan, tent).has(ring)
  expect overlaps(visit.playing.fair.plan) == []
}

// The sizes that scene/ draws, from the middle to the outside of the brass and of the scallops.
const ring_radius: F32 = 0.56
const tent_radius: F32 = 0.619

// The junctions of the rings and tents that are drawn over a place.
fn buildings_under(ground: Plan, place: Vec2) -> List<Junction> {
  ground.rings.values().filter(it => (ground.spots[it] - place).length() <= ring_radius)
    + ground.tents.filter(it => (ground.spots[it] - place).length() <= tent_radius)
}

// Tracks of any length that a link may have, which is far more than the tools lay.
fn scatter_tracks(edit ground: Plan, edit rng: random.Rng) {
  for _ in 0..rng.between(2, 30) {
    var next = copy ground
    from = next.junction_at(anywhere(edit rng, vec2(6, 5)), reach: 1)
    next.join(from, next.junction_at(anywhere(edit rng, vec2(6, 5)), reach: 1))
    linked = code.read(code_of(next), 2000) catch _ { continue }
    ground = linked.plan()
  }
}

// A field with some rings and tents, which may be loose, on tracks, or crowded by them.
fn doodled_field(edit rng: random.Rng, is_linked: Bool) -> Session {
  var visit = empty_field(), ground = Plan()
  if is_linked {
    scatter_tracks(edit ground, edit rng)
  } else {
    doodle(edit ground, edit rng, vec2(0, 0))
  }

  for _ in 0..6 {
    tool = if rng.chance(0.5) { Tool.ring } else { :tent }
    draw(edit ground, tool, [anywhere(edit rng, vec2(4, 3))])
    if rng.chance(0.3) {
      draw(edit ground, :erase, scribble(edit rng, vec2(4, 3))[..2])
    }
  }

  put_on_field(edit visit, ground)
  visit
}

test "whatever is drawn, a track joins every ring and tent that it ends on, and nothing overlaps" (
  seed: u32,
) {
  set_time_limit(4m)
  var rng = random.new(seed)
  field = doodled_field(edit rng, is_linked: each(false, true))
  before = field.playing.fair.plan
  starts = before.junctions().filter(it => before.ring_near(before.spots[it], 0.63) is none)
  for goal in before.rings.values() + before.tents {
    var visit = copy field
    start = rng.choice(starts) else return
    end = before.spots[goal] + direction(F32(rng.float() * 7)) * F32(rng.float().sqrt() * 0.62)
    if (end - before.spots[start]).length() < 0.25 { continue }
    visit.press(pointer_at(visit, before.spots[start]), :track)
    if rng.chance(0.3) {
      for at in scribble(edit rng, vec2(4, 3)) { visit.move(pointer_at(visit, at)) }
    }

    visit.lift(pointer_at(visit, end), nothing_kept)
    ground = visit.playing.fair.plan
    joined = island_of(ground, start)
    expect buildings_under(before, end).filter(junction => not joined.has(junction)) == []
    expect overlaps(ground) == [] and ground.rings == before.rings
    expect is_same_drawing(code.read(code_of(ground), 2000).plan(), ground)
  }
}
