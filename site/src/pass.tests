// The golden pass. rules/traffic.tests tries its contests at one junction, beside their proofs.
import math { tau }
import shading { Vec2, direction, vec2 }
import test_tabs { BrowserTab, css, wait }
import ./fair/box_office { usual_bustle }
import ./fair/fair { Fair }
import ./fair/layouts { Layout }
import ./fair/passage { Outcome, Passage }
import ./fair/samples { run, use_tool }
import ./fair/sketches { Sketch }
import ./helpers/deeds { Deeds, perform }
import ./helpers/sessions { mouse, nothing_kept, pointer_at, sweep, tap }
import ./helpers/tabs { Device, last_drawing, open_field, play_and_draw }
import ./rules/rider { Rider }
import ./scene/leg { Leg }
import ./scene/marks { Spark }
import ./scene/paint { gold }
import ./scene/show { Show }
import ./session { Session, empty_field }
import ./viewport { ToolbarHeight }

// ## Riding with the pass

fn checksum(passages: [Passage]) -> Int {
  var sum = 0
  for p in passages {
    for part in [p.rider.ticket, Int(p.rider.ring), p.from, p.at, p.to, Int(p.outcome)] {
      sum = (sum * 31 + part) % 1_000_000_007
    }
  }

  sum
}

// The sums pin down every ride of a fair where riders choose by age alone. The cut turns riders
// gray until they give up.
test "where the pass has never been given, each ready-made fairground's rides match a checksum" {
  var sums = List<Int>()
  for layout in [Layout.carousels, :dodgems, :honeycomb, :bridges] {
    var running = Fair(layout.plan())
    before_the_cut = run(edit running, 100)
    use_tool(edit running, :erase, [vec2(2.5, -12), vec2(2.5, 12)])
    after_the_cut = run(edit running, 200)
    expect after_the_cut.any(p => p.outcome == :gray)
    sums.push(checksum(before_the_cut + after_the_cut))
  }

  expect sums == [573763339, 659852968, 506414235, 329547385]
}

// How many beats the rider takes to win.
fn beats_to_win(take running: Fair, rider: Rider) -> Int {
  var beats = 1
  while not running.beat(usual_bustle).any(p => p.rider == rider and p.outcome == :won) {
    beats += 1
  }

  beats
}

// The farthest of these is nine tracks from its ring.
test "with the pass, a young rider is soon out of the whirlpool, with its age and its ring" {
  var running = Fair(Layout.carousels.plan())
  _ = run(edit running, 70)
  flung = run(edit running, 1).filter(p => p.outcome == :deflected and p.rider.ring == :lagoon)
  for miss in flung[flung.size - 10..] {
    var helped = copy running
    helped.toggle_pass(miss.rider.ticket)
    expect beats_to_win(helped, miss.rider) <= 12 and beats_to_win(running, miss.rider) > 120
  }
}

// The junctions that a rider could have gone on to and got closer. It's none at its ring.
fn ways_closer(running: Fair, ride: Passage) -> List<Int> {
  far = running.traffic.course.distance(ride.rider.ring, ride.at) else panic("it isn't gray")
  ends = running.plan.mesh.exits(ride.at).map(lane => lane.to)
  ends.filter(end => running.traffic.course.distance(ride.rider.ring, end) == far - 1)
}

test "on any fairground, the eldest gets closer, and the holder does unless both need one exit" (
  sketch: Sketch,
  picks: List<u8>,
) {
  var running = Fair(sketch.plan())
  for spot in sketch.plan().spots { running.call_swarm(spot) }
  _ = run(edit running, 2)
  for pick in picks {
    riders = running.traffic.riders.values()
    if riders.is_empty() { return }
    running.toggle_pass(riders[Int(pick) % riders.size].ticket)
    rides = run(edit running, 1).filter(p => p.outcome != :joined)
    eldest = rides.min_by(p => p.rider.ticket) else panic("someone rides")
    expect eldest.outcome is :closer | :won
    holder = rides.first_where(p => running.traffic.pass == p.rider.ticket) else continue
    if holder.outcome == :deflected {
      expect holder.at == eldest.at and ways_closer(running, holder).size <= 1
      expect ways_closer(running, holder) == ways_closer(running, eldest)
    }
  }
}

// ## Giving the pass

// The fork is paused this far through a beat.
const paused_at: F32 = 0.75

// A long line from a tent to a ring, which a short line from another tent joins.
fn the_fork() -> Session {
  var visit = empty_field(vec2(1280, 760))
  sweep(edit visit, :track, mouse(200, 380), mouse(1100, 380))
  sweep(edit visit, :track, mouse(355, 225), mouse(355, 380))
  for at in [mouse(200, 380), mouse(355, 225)] { sweep(edit visit, :tent, at, at) }
  sweep(edit visit, :ring, mouse(1080, 380), mouse(1080, 380))
  visit.advance(30 + paused_at, 10)
  visit
}

fn holder(visit: Session) -> Int? { visit.playing.holder()?.ticket }

// The rider who's leaving the junction that's this many tracks from the ring.
fn on_the_long_line(visit: Session, tracks: Int) -> Leg {
  course = visit.playing.fair.traffic.course
  visit.playing.legs.first_where(leg => course.distance(:lagoon, leg.lane.from) == tracks)
    else panic("the line is full")
}

fn give_pass(edit visit: Session, tracks: Int) -> Int {
  leg = on_the_long_line(visit, tracks)
  tap(edit visit, :pass, leg.place(paused_at))
  leg.ticket
}

fn outcome_of(visit: Session, ticket: Int) -> Outcome? {
  visit.playing.legs.first_where(leg => leg.ticket == ticket)?.outcome
}

test "at the fork, the younger of two goes on if it has the pass, and rides 14 tracks to win" {
  var visit = the_fork(), meetings = 0
  course = copy visit.playing.fair.traffic.course
  expect visit.playing.fair.plan.tracks().size == 20 and visit.playing.fair.traffic.won > 0
  for _ in 0..40 {
    visit.advance(1, 10)
    [older, younger] = visit.playing.legs
        .filter(leg => course.distance(:lagoon, leg.lane.to) == 14)
        .sorted_by(leg => leg.ticket)
      else continue
    meetings += 1
    var alone = copy visit, helped = copy visit
    alone.advance(1, 10)
    expect outcome_of(alone, older.ticket) == :closer
    expect outcome_of(alone, younger.ticket) == :deflected

    tap(edit helped, :pass, younger.place(paused_at))
    for tracks in 0..14 {
      helped.advance(1, 10)
      expect holder(helped) == younger.ticket and outcome_of(helped, younger.ticket) == :closer
      expect helped.playing.holder()?.livery == younger.livery
      if tracks == 0 { expect outcome_of(helped, older.ticket) == :deflected }
    }

    helped.advance(1, 10)
    expect helped.playing.holder()?.outcome == :won
    helped.advance(1, 10)
    expect holder(helped) is none
  }

  expect meetings > 20
}

test "while paused, the pass is given, moves, outlasts a press on the grass and is taken away" {
  var visit = the_fork()
  first = give_pass(edit visit, 5)
  expect holder(visit) == first
  second = give_pass(edit visit, 6)
  expect holder(visit) == second and second != first
  sweep(edit visit, :pass, mouse(700, 600), mouse(700, 600))
  expect holder(visit) == second
  _ = give_pass(edit visit, 6)
  expect holder(visit) is none
}

test "a press reaches half a track from where a rider is drawn, and picks the nearer of two" {
  var visit = the_fork()
  ahead = on_the_long_line(visit, 5)
  tap(edit visit, :pass, ahead.place(paused_at) + vec2(0, 0.51))
  expect holder(visit) is none
  tap(edit visit, :pass, ahead.place(paused_at) + vec2(0, 0.49))
  expect holder(visit) == ahead.ticket

  visit.open(:carousels)
  visit.advance(paused_at, usual_bustle)
  for leg in copy visit.playing.legs {
    tap(edit visit, :pass, leg.place(paused_at))
    expect holder(visit) == leg.ticket
  }
}

test "a drag with the pass moves no ring, and hands the pass to nobody else" {
  var visit = the_fork()
  before = copy visit.playing.fair.plan
  visit.press(mouse(1080, 380), :pass)
  pressed = holder(visit)
  visit.move(mouse(800, 380))
  visit.lift(mouse(800, 380), nothing_kept)
  expect visit.playing.fair.plan == before
  expect holder(visit) == pressed
}

test "the pass goes with a holder who's lifted off or a fair that's replaced, and no other edit" {
  var visit = the_fork()
  _ = give_pass(edit visit, 5)
  leg = on_the_long_line(visit, 5)
  tap(edit visit, :erase, leg.at.mix(leg.to, 0.5))
  visit.take_back(nothing_kept)
  for _ in 0..60 {
    expect holder(visit) is none
    visit.advance(1, 10)
  }

  another = give_pass(edit visit, 5)
  sweep(edit visit, :erase, mouse(200, 380), mouse(200, 380))
  expect visit.playing.fair.plan.tents.size == 1 and holder(visit) == another
  visit.open(:dodgems)
  expect visit.playing.fair.traffic.pass is none
}

test "a press that's cancelled or begins a pinch leaves the pass where it was" {
  var visit = the_fork()
  first = give_pass(edit visit, 5)
  pressed = on_the_long_line(visit, each(5, 8))
  finger = PointerEvent { ..pointer_at(visit, pressed.place(paused_at)), id: 2, touch: true }
  visit.press(finger, :pass)
  expect holder(visit) != first
  if each(false, true) { visit.advance(2, 10) }
  if each(false, true) {
    visit.cancel(finger)
  } else {
    second_finger = PointerEvent { ..finger, x: finger.x + 50, id: 3 }
    visit.press(second_finger, :pass)
    for lifted in [finger, second_finger] { visit.lift(lifted, nothing_kept) }
  }

  expect holder(visit) == first
}

test "in any visit, only a press with the pass gives it to anyone" (pick: u8, deeds: Deeds) {
  set_time_limit(4m)
  var visit = empty_field()
  visit.open(:bridges)
  visit.advance(paused_at, usual_bustle)
  tap(edit visit, :pass, visit.playing.legs[Int(pick) % visit.playing.legs.size].place(paused_at))
  expect holder(visit) is not none
  for deed in deeds {
    before = holder(visit)
    perform(edit visit, deed)
    if deed is :click(:pass, _) | :drag(:pass, _, _) { continue }
    expect holder(visit) is none or holder(visit) == before
    if deed is :choose(_) | :open_last | :follow_link { expect holder(visit) is none }
  }
}

// ## The burst of gold

fn gold_sparks(show: Show) -> List<Spark> { show.sparks.filter(spark => spark.color == gold) }

test "a holder's win gets one burst of gold, and nobody else's does" {
  var show = Show(Layout.bridges.plan())
  rider = show.legs.first_where(leg => leg.outcome == :deflected) else panic("nobody blushes")
  show.toggle_pass_near(rider.place(0))
  var last = rider
  while show.holder() is some(leg) {
    expect gold_sparks(show) == []
    last = leg
    show.advance(1, usual_bustle)
  }

  expect last.ticket == rider.ticket and last.outcome == :won
  expect gold_sparks(show).map(spark => spark.from) == List.filled(60, last.at)
  show.advance(3, usual_bustle)
  expect gold_sparks(show) == []
}

test "one who's on the way into its ring gets the gold just if it has the pass as it vanishes" {
  var show = Show(Layout.bridges.plan())
  winner = show.legs.first_where(leg => leg.outcome == :won) else panic("nobody wins")
  presses = each(1, 2)
  for _ in 0..presses { show.toggle_pass_near(winner.place(0)) }
  show.advance(1, usual_bustle)
  expect show.holder() is none and gold_sparks(show).is_empty() == (presses == 2)
}

// ## On the page

const phone = Device { width: 390, height: 780, is_touched: true, frames_a_second: 20 }
const phone_size = vec2(F32(phone.width), F32(phone.height))

// The page's fair is paused this far through its first beat.
const first_pause: F32 = 0.25

fn pause_with_pass(tab: BrowserTab) -> BrowserTab {
  tab.click("Pause")
  tab.click("Pass")
  tab
}

// The page's fair always begins the same way, so another can say where its riders are.
fn twin(tab: BrowserTab) -> Session {
  var visit = Session()
  heights = [".toolbar", ".panel"].map(it => phone_size.y - F32(tab.bounding_box(css(it)).y))
  visit.begin(phone_size, ToolbarHeight { with_hint: heights[0], without_hint: heights[1] })
  visit.advance(first_pause, usual_bustle)
  visit
}

fn in_window(visit: Session, place: Vec2) -> Vec2 {
  camera = visit.outlook.camera()
  (place - camera.top_left) * (phone_size.x / camera.size.x)
}

// The leftmost and the rightmost of those who are being flung round the whirlpool.
fn two_in_the_whirlpool(visit: Session) -> (Vec2, Vec2) {
  flung = visit.playing.legs.filter(leg => leg.outcome == :deflected and leg.at.length() < 2.5)
  places = flung
    .map(leg => in_window(visit, leg.place(first_pause)))
    .sorted_by(at => at.x.to_int_clamped())
  (places[0], places[places.size - 1])
}

fn touch(tab: BrowserTab, at: Vec2) {
  tab.finger_down(css("canvas"), F64(at.x), F64(at.y))
  tab.finger_up()
}

fn is_gold(tab: BrowserTab, at: Vec2) -> Bool {
  color = tab.color_at(css("canvas"), F64(at.x), F64(at.y))
  color.r > 225 and color.g > 170 and color.b < 130
}

// Whether there's gold at five tips, each 20 pixels from a point of the window.
fn has_star(tab: BrowserTab, at: Vec2) -> Bool {
  List
    .filled_by(5, tip => direction((F32(tip) / 5 - 0.25) * tau))
    .all(way => is_gold(tab, at + way * 20))
}

test "on a phone, the holder is in a large star at once, and nobody else is" with test_tabs {
  set_time_limit(4m)
  tab = pause_with_pass(open_field(device: phone))
  visit = twin(tab)
  (first, second) = two_in_the_whirlpool(visit)
  crowned = in_window(visit, (visit.playing.eldest() else panic("nobody rides")).place(first_pause))
  grass = vec2(30, 400)
  presses: List<(Vec2, Vec2?)> = [(first, first), (second, second), (grass, second), (second, none)]
  for (pressed, marked) in presses {
    touch(tab, pressed)
    play_and_draw(tab)
    for at in [first, second, crowned] { expect has_star(tab, at) == (marked == at) }
  }
}

test "the star stays on its rider when a pinch begins on another" with test_tabs {
  set_time_limit(4m)
  tab = pause_with_pass(open_field(device: phone))
  (first, second) = two_in_the_whirlpool(twin(tab))
  touch(tab, first)
  tab.finger_down(css("canvas"), F64(second.x), F64(second.y))
  tab.finger_down(css("canvas"), 30, 400, finger: 2)
  for finger in [1, 2] { tab.finger_up(finger: finger) }
  play_and_draw(tab)
  expect has_star(tab, first) and not has_star(tab, second)
}

test "the pass is in no link, no step of Undo and nothing that's kept" with test_tabs {
  set_time_limit(4m)
  tab = pause_with_pass(open_field(device: phone))
  (rider, _) = two_in_the_whirlpool(twin(tab))
  tab.click("Copy link")
  link = tab.copied() else panic("nothing was copied")
  touch(tab, rider)
  tab.click("Copy link")
  play_and_draw(tab)
  expect has_star(tab, rider) and tab.copied() == link and tab.is_disabled("Undo")
  expect not tab.texts(css("option")).has("Last drawing") and last_drawing(tab) is none

  tab.visit("/")
  wait(100ms)
  _ = pause_with_pass(tab)
  play_and_draw(tab)
  expect not has_star(tab, rider)
}

test "gold bursts out of the whirlpool when the holder wins, and not when others do"
    with test_tabs {
  set_time_limit(4m)
  (tab, is_given) = (pause_with_pass(open_field(device: phone)), each(true, false))
  var visit = twin(tab)
  (rider, _) = two_in_the_whirlpool(visit)
  if is_given { touch(tab, rider) }
  visit.press(PointerEvent { x: F64(rider.x), y: F64(rider.y), id: 1 }, :pass)

  // That rider won three quarters of a beat before the picture, so a spark has flown 69% of its
  // way.
  tab.click("Pause")
  play_and_draw(tab, 1800ms)
  visit.advance(4.5, usual_bustle)
  in_the_open = visit.playing.sparks
    .filter(spark => spark.flight.length() > 4.5)
    .map(spark => spark.from + spark.flight * 0.69)
    .filter(place => visit.playing.legs.all(leg => (leg.place(0.75) - place).length() > 0.5))
  expect in_the_open.size >= 5
  for place in in_the_open { expect is_gold(tab, in_window(visit, place)) == is_given }
}
