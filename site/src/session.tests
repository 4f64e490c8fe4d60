import random
import shading { direction }
import ./fair/box_office { usual_bustle }
import ./fair/passage { Outcome }
import ./fair/samples { minute }
import ./fair/sketches { island_of }
import ./fair/survey { anywhere, doodle, draw, is_same_drawing, overlaps, scribble }
import ./helpers/deeds { Deeds, perform }
import ./helpers/sessions { Picture, line_with_ring, mouse, picture, pointer_at, sweep, tap }
import ./keeping/samples as drawings { code_of }
import ./rules/mesh { Junction, Lane }
import ./rules/traffic { Traffic }
import ./scene/leg { Leg }

// ## For tests in other files, which can't reach inside a session

// In this window a track is 36 pixels long, and the middle of the field is at (474, 300). In one of
// 1280 by 760 it's 49.33 long.
pub fn empty_field(size: Vec2 = vec2(948, 600)) -> Session {
  var visit = Session { origin: :ready_made(:empty) }
  visit.fit_to(size)
  visit
}

// Unlike a link, this rounds no place and leaves the view alone.
pub fn put_on_field(edit visit: Session, ground: Plan) { visit.build(ground) }

// Zooms about the middle of the window.
pub fn zoom_by(edit visit: Session, scale: F64) {
  middle = visit.outlook.size / 2
  visit.outlook.follow(gestures.Motion { x: F64(middle.x), y: F64(middle.y), scale })
}

// ## Tracks that meet

fn minute_with_tent(take visit: Session, at: PointerEvent) -> Traffic {
  sweep(edit visit, :tent, at, at)
  visit.advance(F32(minute), usual_bustle)
  visit.playing.fair.traffic
}

test "a stroke that crosses a line between two of its junctions joins it" {
  var visit = line_with_ring()
  sweep(edit visit, :track, mouse(580, 200), mouse(580, 540))
  expect minute_with_tent(visit, mouse(580, 200)).won > 50
}

test "a stroke that ends on a line joins it, and so does one that begins there" {
  var visit = line_with_ring()
  (from, to) = each((mouse(685, 240), mouse(685, 380)), (mouse(685, 380), mouse(685, 240)))
  sweep(edit visit, :track, from, to)
  expect minute_with_tent(visit, mouse(685, 240)).won > 50
}

test "a stroke that ends well short of a line doesn't join it" {
  var visit = line_with_ring()
  sweep(edit visit, :track, mouse(685, 240), mouse(685, 310))
  expect minute_with_tent(visit, mouse(685, 240)).joined == 0
}

test "a flick joins the line that it's lifted on, though its last move fell short" {
  var visit = line_with_ring()
  visit.press(mouse(685, 240), :track)
  visit.move(mouse(685, 310))
  visit.lift(mouse(685, 380))
  expect minute_with_tent(visit, mouse(685, 240)).won > 50
}

test "close up, a short drag onto a ring's brass joins it, and a slip onto it doesn't" {
  var visit = empty_field()
  sweep(edit visit, :ring, mouse(474, 300), mouse(474, 300))
  zoom_by(edit visit, 100)

  // A track is 240 pixels long, so the brass ends at 608, and a press past 623 picks up nothing.
  sweep(edit visit, :track, mouse(625, 300), mouse(617, 300))
  expect visit.playing.fair.plan.tracks() == []
  sweep(edit visit, :track, mouse(625, 300), mouse(605, 300))
  expect visit.playing.fair.plan.tracks() == [Lane { from: 0, to: 1 }]
}

test "a track that only passes over a ring's brass doesn't join it" {
  var visit = empty_field()
  sweep(edit visit, :ring, mouse(474, 300), mouse(474, 300))
  sweep(edit visit, :track, mouse(418, 320), mouse(600, 320))
  expect visit.playing.fair.plan.mesh.exits(0) == []
}

test "a track goes round a link's long track to a ring whose brass hangs over that" {
  var visit = empty_field(), ground = Plan()
  ground.join(ground.junction_at(vec2(-3.9, 0)), ground.junction_at(vec2(3.9, 0)))
  (ring, tent) = (ground.junction_at(vec2(0, 0.29)), ground.junction_at(vec2(0, -1.3)))
  ground.place_ring(:lagoon, ring)
  ground.pitch_tent(tent)
  put_on_field(edit visit, ground)
  sweep(edit visit, :track, pointer_at(visit, vec2(0, -1.3)), pointer_at(visit, vec2(0, -0.26)))
  expect island_of(visit.playing.fair.plan, tent).has(ring)
  expect overlaps(visit.playing.fair.plan) == []
}

// The sizes that scene/ draws, from the middle to the outside of the brass and of the scallops.
const ring_radius: F32 = 0.56
const tent_radius: F32 = 0.619

// The junctions of the rings and tents that are drawn over a place.
fn buildings_under(ground: Plan, place: Vec2) -> List<Junction> {
  ground.rings.values().filter(it => (ground.spots[it] - place).length() <= ring_radius)
    + ground.tents.filter(it => (ground.spots[it] - place).length() <= tent_radius)
}

// Tracks of any length that a link may have, which is far more than the tools lay.
fn scatter_tracks(edit ground: Plan, edit rng: random.Rng) {
  for _ in 0..rng.between(2, 30) {
    var next = copy ground
    from = next.junction_at(anywhere(edit rng, vec2(6, 5)), reach: 1)
    next.join(from, next.junction_at(anywhere(edit rng, vec2(6, 5)), reach: 1))
    linked = code.read(code_of(next), 2000) catch _ { continue }
    ground = linked.plan()
  }
}

// A field with some rings and tents, which may be loose, on tracks, or crowded by them.
fn doodled_field(edit rng: random.Rng, is_linked: Bool) -> Session {
  var visit = empty_field(), ground = Plan()
  if is_linked {
    scatter_tracks(edit ground, edit rng)
  } else {
    doodle(edit ground, edit rng, vec2(0, 0))
  }

  for _ in 0..6 {
    tool = if rng.chance(0.5) { Tool.ring } else { :tent }
    draw(edit ground, tool, [anywhere(edit rng, vec2(4, 3))])
    if rng.chance(0.3) {
      draw(edit ground, :erase, scribble(edit rng, vec2(4, 3))[..2])
    }
  }

  put_on_field(edit visit, ground)
  visit
}

test "whatever is drawn, a track joins every ring and tent that it ends on, and nothing overlaps" (
  seed: u32,
) {
  set_time_limit(4m)
  var rng = random.new(seed)
  field = doodled_field(edit rng, is_linked: each(false, true))
  before = field.playing.fair.plan
  starts = before.junctions().filter(it => before.ring_near(before.spots[it], 0.63) is none)
  for goal in before.rings.values() + before.tents {
    var visit = copy field
    start = rng.choice(starts) else return
    end = before.spots[goal] + direction(F32(rng.float() * 7)) * F32(rng.float().sqrt() * 0.62)
    if (end - before.spots[start]).length() < 0.25 { continue }
    visit.press(pointer_at(visit, before.spots[start]), :track)
    if rng.chance(0.3) {
      for at in scribble(edit rng, vec2(4, 3)) { visit.move(pointer_at(visit, at)) }
    }

    visit.lift(pointer_at(visit, end))
    ground = visit.playing.fair.plan
    joined = island_of(ground, start)
    expect buildings_under(before, end).filter(junction => not joined.has(junction)) == []
    expect overlaps(ground) == [] and ground.rings == before.rings
    expect is_same_drawing(code.read(code_of(ground), 2000).plan(), ground)
  }
}

test "on each fairground, 20 long strokes overlap nothing, lift nobody off and can be undone" (
  seed: u16,
) {
  set_time_limit(4m)
  var visit = empty_field(vec2(1280, 760)), rng = random.new(seed)
  visit.open(Layout.all[each(0..Layout.all.size)])
  riders = copy visit.playing.fair.traffic.riders
  var earlier = List<Picture>()
  for _ in 0..20 {
    before = picture(visit)
    path = scribble(edit rng, vec2(600, 300) / 40).map(at => at * 40 + vec2(640, 380))
    events = path.map(at => mouse(F64(at.x), F64(at.y)))
    visit.press(events[0], :track)
    for event in events { visit.move(event) }
    visit.lift(events[events.size - 1])
    if picture(visit) != before { earlier.push(before) }
  }

  expect overlaps(visit.playing.fair.plan) == []
  expect visit.playing.fair.traffic.riders == riders
  for before in reverse earlier {
    visit.take_back()
    expect picture(visit) == before
  }

  expect visit.playing.fair.traffic.riders == riders and not visit.can_take_back()
}

// ## While paused

test "erasing every track leaves no rider in the picture, even before the next beat" {
  var visit = empty_field()
  visit.open(:carousels)
  for y in 100..500 by 20 {
    sweep(edit visit, :erase, mouse(0, F64(y)), mouse(948, F64(y)))
  }

  expect visit.playing.fair.traffic.riders.is_empty()
  expect visit.playing.legs.size == 0 and visit.playing.tails.size == 0
  expect visit.playing.eldest() is none
}

// ## The pass

// A track is 49.33 pixels long here too. It's paused this far through a beat.
const paused_at: F32 = 0.75

fn the_fork() -> Session {
  var visit = empty_field(vec2(1280, 760))
  sweep(edit visit, :track, mouse(200, 380), mouse(1100, 380))
  sweep(edit visit, :track, mouse(355, 225), mouse(355, 380))
  for at in [mouse(200, 380), mouse(355, 225)] { sweep(edit visit, :tent, at, at) }
  sweep(edit visit, :ring, mouse(1080, 380), mouse(1080, 380))
  visit.advance(30 + paused_at, 10)
  visit
}

fn holder(visit: Session) -> Int? { visit.playing.holder()?.ticket }

// The rider who's leaving the junction that's this many tracks from the ring.
fn on_the_long_line(visit: Session, tracks: Int) -> Leg {
  course = visit.playing.fair.traffic.course
  visit.playing.legs.first_where(leg => course.distance(:lagoon, leg.lane.from) == tracks)
    else panic("the line is full")
}

fn give_pass(edit visit: Session, tracks: Int) -> Int {
  leg = on_the_long_line(visit, tracks)
  tap(edit visit, :pass, leg.place(paused_at))
  leg.ticket
}

fn outcome_of(visit: Session, ticket: Int) -> Outcome? {
  visit.playing.legs.first_where(leg => leg.ticket == ticket)?.outcome
}

test "at the fork, the younger of two goes on if it has the pass, and rides 14 tracks to win" {
  var visit = the_fork(), meetings = 0
  course = copy visit.playing.fair.traffic.course
  expect visit.playing.fair.plan.tracks().size == 20 and visit.playing.fair.traffic.won > 0
  for _ in 0..40 {
    visit.advance(1, 10)
    [older, younger] = visit.playing.legs
        .filter(leg => course.distance(:lagoon, leg.lane.to) == 14)
        .sorted_by(leg => leg.ticket)
      else continue
    meetings += 1
    var alone = copy visit, helped = copy visit
    alone.advance(1, 10)
    expect outcome_of(alone, older.ticket) == :closer
    expect outcome_of(alone, younger.ticket) == :deflected

    tap(edit helped, :pass, younger.place(paused_at))
    for tracks in 0..14 {
      helped.advance(1, 10)
      expect holder(helped) == younger.ticket and outcome_of(helped, younger.ticket) == :closer
      expect helped.playing.holder()?.livery == younger.livery
      if tracks == 0 { expect outcome_of(helped, older.ticket) == :deflected }
    }

    helped.advance(1, 10)
    expect helped.playing.holder()?.outcome == :won
    helped.advance(1, 10)
    expect holder(helped) is none
  }

  expect meetings > 20
}

test "while paused, the pass is given, moves, outlasts a press on the grass and is taken away" {
  var visit = the_fork()
  first = give_pass(edit visit, 5)
  expect holder(visit) == first
  second = give_pass(edit visit, 6)
  expect holder(visit) == second and second != first
  sweep(edit visit, :pass, mouse(700, 600), mouse(700, 600))
  expect holder(visit) == second
  _ = give_pass(edit visit, 6)
  expect holder(visit) is none
}

test "a press reaches half a track from where a rider is drawn, and picks the nearer of two" {
  var visit = the_fork()
  ahead = on_the_long_line(visit, 5)
  tap(edit visit, :pass, ahead.place(paused_at) + vec2(0, 0.51))
  expect holder(visit) is none
  tap(edit visit, :pass, ahead.place(paused_at) + vec2(0, 0.49))
  expect holder(visit) == ahead.ticket

  visit.open(:carousels)
  visit.advance(paused_at, usual_bustle)
  for leg in copy visit.playing.legs {
    tap(edit visit, :pass, leg.place(paused_at))
    expect holder(visit) == leg.ticket
  }
}

test "a drag with the pass moves no ring, and hands the pass to nobody else" {
  var visit = the_fork()
  before = copy visit.playing.fair.plan
  visit.press(mouse(1080, 380), :pass)
  pressed = holder(visit)
  visit.move(mouse(800, 380))
  visit.lift(mouse(800, 380))
  expect visit.playing.fair.plan == before
  expect holder(visit) == pressed
}

test "the pass goes with a holder who's lifted off or a fair that's replaced, and no other edit" {
  var visit = the_fork()
  _ = give_pass(edit visit, 5)
  leg = on_the_long_line(visit, 5)
  tap(edit visit, :erase, leg.at.mix(leg.to, 0.5))
  visit.take_back()
  for _ in 0..60 {
    expect holder(visit) is none
    visit.advance(1, 10)
  }

  another = give_pass(edit visit, 5)
  sweep(edit visit, :erase, mouse(200, 380), mouse(200, 380))
  expect visit.playing.fair.plan.tents.size == 1 and holder(visit) == another
  visit.open(:dodgems)
  expect visit.playing.fair.traffic.pass is none
}

test "a press that's cancelled or begins a pinch leaves the pass where it was" {
  var visit = the_fork()
  first = give_pass(edit visit, 5)
  pressed = on_the_long_line(visit, each(5, 8))
  finger = PointerEvent { ..pointer_at(visit, pressed.place(paused_at)), id: 2, touch: true }
  visit.press(finger, :pass)
  expect holder(visit) != first
  if each(false, true) { visit.advance(2, 10) }
  if each(false, true) {
    visit.cancel(finger)
  } else {
    second_finger = PointerEvent { ..finger, x: finger.x + 50, id: 3 }
    visit.press(second_finger, :pass)
    for lifted in [finger, second_finger] { visit.lift(lifted) }
  }

  expect holder(visit) == first
}

// ## Any visit

test "in any visit, those who are drawn riding are just those who are riding" (deeds: Deeds) {
  set_time_limit(4m)
  var visit = empty_field()
  visit.open(:bridges)
  for deed in deeds {
    perform(edit visit, deed)
    (spots, riders) = (visit.playing.fair.plan.spots, visit.playing.fair.traffic.riders)
    drawn = visit.playing.legs.filter(leg => leg.outcome != :won).map(leg => (leg.at, leg.to))
    expect drawn.size == riders.size
    for lane, _ in riders { expect drawn.has((spots[lane.from], spots[lane.to])) }
  }
}

test "in any visit, only a press with the pass gives it to anyone" (pick: u8, deeds: Deeds) {
  set_time_limit(4m)
  var visit = empty_field()
  visit.open(:bridges)
  visit.advance(paused_at, usual_bustle)
  tap(edit visit, :pass, visit.playing.legs[Int(pick) % visit.playing.legs.size].place(paused_at))
  expect holder(visit) is not none
  for deed in deeds {
    before = holder(visit)
    perform(edit visit, deed)
    if deed is :click(:pass, _) | :drag(:pass, _, _) { continue }
    expect holder(visit) is none or holder(visit) == before
    if deed is :choose(_) | :open_last | :follow_link { expect holder(visit) is none }
  }
}
