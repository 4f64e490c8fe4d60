// Undo: what makes a step, and what a step brings back.
import shading { vec2 }
import test_tabs { BrowserTab, css, open_blank_tab }
import ./fair/box_office { usual_bustle }
import ./helpers/colors { is_lagoon }
import ./helpers/deeds { Deed, Deeds, perform }
import ./helpers/sessions { Picture, low_toolbar, mouse, nothing_kept, picture, reopen, sweep }
import ./helpers/tabs {
  copy_code, count_tracks, counts, cut, drag, draw_crossroads, last_drawing, link_to, open_field,
  play_and_draw, press, reload, return_to_crossroads, save_as, small_window,
}
import ./keeping/samples { built_up, code_of, crossroads, grid, plan_of }
import ./session { Session, empty_field }

fn tracks_after_undo(tab: BrowserTab) -> Int {
  tab.click("Undo")
  count_tracks(tab)
}

// ## What's a step

test "choosing the last drawing just after editing it costs one empty Undo" with test_tabs {
  set_time_limit(4m)
  tab = open_field()
  draw_crossroads(tab)
  tab.type("Fairground", "Last drawing")
  tab.click("Undo")
  expect copy_code(tab) == code_of(crossroads()) and tab.value("Fairground") == "empty"
  expect tracks_after_undo(tab) == 16 and plan_of(copy_code(tab)).rings.is_empty()
}

test "Undo goes back 50 steps, and no more" with test_tabs {
  set_time_limit(4m)
  tab = open_field()
  tab.type("Fairground", "Empty field")
  for k in 0..52 {
    press(tab, "Tent", F64(100 + k % 13 * 60), F64(300 + k / 13 * 60))
  }

  expect plan_of(copy_code(tab)).tents.size == 52
  for _ in 0..50 {
    expect not tab.is_disabled("Undo")
    tab.click("Undo")
  }

  expect tab.is_disabled("Undo") and plan_of(copy_code(tab)).tents.size == 2
}

test "Ring on a tent and Tent on a ring change nothing, and are no steps" with test_tabs {
  set_time_limit(4m)
  tab = open_field()
  draw_crossroads(tab)
  before = copy_code(tab)
  press(tab, "Ring", 580, 200)
  expect copy_code(tab) == before
  press(tab, "Tent", 863, 380)
  expect copy_code(tab) == before
  expect tracks_after_undo(tab) == 16 and plan_of(copy_code(tab)).rings.is_empty()
}

test "a press before the first frame leaves nothing to undo" {
  var visit = Session()
  sweep(edit visit, :track, mouse(300, 300), mouse(310, 300))
  visit.begin(vec2(948, 600), low_toolbar)
  expect not visit.history.can_undo()
}

test "clicks that lay no track don't push a real stroke out of Undo" {
  var visit = empty_field()
  sweep(edit visit, :track, mouse(300, 300), mouse(600, 300))
  for _ in 0..50 { sweep(edit visit, :track, mouse(300, 150), mouse(300, 150)) }
  visit.take_back(nothing_kept)
  expect visit.playing.fair.plan.tracks().size == 0 and not visit.history.can_undo()
}

test "a stroke that's under way when another fairground is chosen is kept too" {
  var visit = empty_field()
  visit.press(mouse(300, 300), :ring)
  visit.open(:bridges)
  visit.lift(mouse(300, 300), nothing_kept)
  visit.take_back(nothing_kept)
  expect visit.history.origin == :ready_made(:empty) and visit.playing.fair.plan.rings.size == 1
}

test "passing over the last drawing in the menu again and again makes one step of Undo" {
  var visit = empty_field()
  for _ in 0..3 {
    reopen(edit visit, :last, code_of(crossroads()))
    visit.open(:empty)
  }

  visit.take_back(nothing_kept)
  expect visit.history.drawing == code_of(crossroads()) and not visit.history.can_undo()
}

test "a drawing that Undo left is one step when it's replaced, and none if it only opens again" {
  var visit = empty_field()
  reopen(edit visit, :link, code_of(crossroads()))
  sweep(edit visit, :tent, mouse(100, 100), mouse(100, 100))
  visit.take_back(nothing_kept)
  reopen(edit visit, each(Origin.last, :link), code_of(crossroads()))
  expect not visit.history.can_undo()
  visit.open(:empty)
  visit.take_back(nothing_kept)
  expect visit.history.drawing == code_of(crossroads()) and not visit.history.can_undo()
}

test "a link's drawing that was never edited is no step of Undo" {
  var visit = empty_field()
  for _ in 0..2 { reopen(edit visit, :link, code_of(crossroads())) }
  visit.open(:empty)
  expect not visit.history.can_undo()
}

test "in any visit, a stroke becomes a step of Undo just when it changes the drawing" (
  deeds: Deeds,
) {
  set_time_limit(4m)
  var visit = empty_field()
  for deed in deeds {
    (before, steps) = (picture(visit), copy visit.history.steps)
    perform(edit visit, deed)
    if deed is :click(_, _) | :drag(_, _, _) {
      expect (visit.history.steps == steps) == (picture(visit) == before)
    }
  }
}

// ## What comes back

test "Undo of an edit keeps the riders, and Undo of a choice brings none along" {
  var visit = empty_field()
  sweep(edit visit, :track, mouse(300, 300), mouse(600, 300))
  visit.open(:bridges)
  riding = visit.playing.fair.traffic.riders.size
  visit.advance(10, usual_bustle)
  later = copy visit.playing.fair.traffic.riders
  sweep(edit visit, :track, mouse(400, 100), mouse(500, 100))
  visit.take_back(nothing_kept)
  expect visit.playing.fair.traffic.riders == later and later.size != riding
  visit.take_back(nothing_kept)
  expect visit.history.origin == :ready_made(:empty)
    and visit.playing.fair.traffic.riders.is_empty()
  expect visit.playing.fair.plan.tracks().size == 8
}

test "nobody comes out of a tent that Undo has taken away" {
  var visit = empty_field()
  sweep(edit visit, :track, mouse(300, 300), mouse(600, 300))
  sweep(edit visit, :ring, mouse(600, 300), mouse(600, 300))
  sweep(edit visit, :tent, mouse(300, 300), mouse(300, 300))
  visit.advance(1, usual_bustle)
  visit.take_back(nothing_kept)
  visit.advance(20, usual_bustle)
  expect visit.playing.fair.traffic.joined == 1
}

test "a swarm whose tracks were undone while paused doesn't turn up on the next ones" {
  var visit = empty_field()
  sweep(edit visit, :ring, mouse(600, 300), mouse(600, 300))
  sweep(edit visit, :track, mouse(300, 300), mouse(600, 300))
  sweep(edit visit, :swarm, mouse(300, 300), mouse(300, 300))
  visit.take_back(nothing_kept)
  sweep(edit visit, :track, mouse(900, 300), mouse(600, 300))
  visit.advance(20, usual_bustle)
  expect visit.playing.fair.traffic.joined == 0
}

fn edited_honeycomb() -> Text {
  var visit = empty_field()
  visit.open(:honeycomb)
  sweep(edit visit, :track, mouse(100, 100), mouse(800, 500))
  visit.history.drawing else panic("a fairground is open")
}

test "two Undos get back from a stroke on a link to the last drawing, with riders of its own" {
  var visit = Session()
  reopen(edit visit, :last, code_of(crossroads()))
  opening = copy visit.playing.fair.traffic
  reopen(edit visit, :link, edited_honeycomb())
  visit.begin(vec2(948, 600), low_toolbar)
  sweep(edit visit, :track, mouse(100, 500), mouse(800, 100))
  visit.take_back(nothing_kept)
  expect visit.history.last_change?.drawing == edited_honeycomb()
  visit.take_back(nothing_kept)
  expect visit.history.last_change?.drawing == code_of(crossroads())
    and visit.playing.fair.traffic == opening
  expect not visit.history.can_undo()
}

test "in any visit, Undo gets back to each drawing that was made, and its fairground" (
  deeds: Deeds,
) {
  set_time_limit(4m)
  var visit = empty_field(), made = List<(Origin, Picture)>()
  for deed in deeds {
    before = (visit.history.origin, picture(visit))
    perform(edit visit, deed)
    after = (visit.history.origin, picture(visit))
    if after == before or deed is :choose(_) | :open_last | :follow_link { continue }
    if deed != :undo { made.push(after) } else if made.last() == before { _ = made.pop() }
  }

  for wanted in reverse made {
    while (visit.history.origin, picture(visit)) != wanted {
      expect visit.history.can_undo()
      visit.take_back(nothing_kept)
    }
  }
}

test "in any visit, one Undo brings back the last drawing, whatever opens in its place" (
  deeds: Deeds,
) {
  set_time_limit(4m)
  var visit = empty_field()
  for deed in deeds {
    perform(edit visit, deed)
    last = visit.history.last_change?.drawing else continue
    for opening in [Deed.choose(:empty), :follow_link] {
      var later = copy visit
      perform(edit later, opening)
      if later.history.drawing == last { continue }
      later.take_back(nothing_kept)
      expect later.history.drawing == last
    }
  }
}

test "Undo brings back a drawing that another fairground replaced" with test_tabs {
  set_time_limit(2m)
  tab = open_field(device: small_window)
  tab.type("Fairground", "Empty field")
  press(tab, "Ring", 400, 300)

  // Each press of an arrow key opens another.
  for _ in 0..2 { tab.press_in("Fairground", "up") }
  expect tab.value("Fairground") == "honeycomb" and not tab.is_disabled("Undo")
  tab.click("Undo")
  play_and_draw(tab)
  expect tab.value("Fairground") == "empty" and counts(tab) == ["0", "0", "0"]

  // The view is now centered between the ring and the middle of the field.
  expect is_lagoon(tab.color_at(css("canvas"), 437, 300))
}

// ## A last drawing that an Undo made

test "Undo brings back a saved fairground that was edited, saved over and put right by Undo"
    with test_tabs {
  set_time_limit(4m)
  tab = open_field()
  draw_crossroads(tab)
  save_as(tab, "Loop")
  tab.type("Fairground", "Dodgems")
  cut(tab)
  reload(tab)
  tab.type("Fairground", "Loop")
  drag(tab, "Erase", (500, 396), (800, 396))
  expect count_tracks(tab) == 6
  save_as(tab, "Loop")
  tab.click("Save over")
  expect tracks_after_undo(tab) == 16

  tab.type("Fairground", "Honeycomb")
  expect tracks_after_undo(tab) == 16 and last_drawing(tab) == code_of(crossroads())
  expect tracks_after_undo(tab) == 521
}

test "Undo brings back a link's drawing that was edited and put right by Undo" with test_tabs {
  set_time_limit(4m)
  tab = open_field(link_to(code_of(Layout.honeycomb.plan())))
  cut(tab)
  tab.click("Undo")
  tab.type("Fairground", "Dodgems")
  expect not tab.is_disabled("Undo")
  expect tracks_after_undo(tab) == 358 and tab.is_disabled("Undo")
}

// ## A last drawing that another tab made

test "Undo brings back what another tab edited, and then this tab's own drawing" with test_tabs {
  set_time_limit(4m)
  first = open_field()
  draw_crossroads(first)
  reload(first)
  second = open_field()
  second.type("Fairground", "Honeycomb")
  cut(second)
  second.close()

  first.type("Fairground", "Dodgems")
  expect tracks_after_undo(first) == 349
  expect tracks_after_undo(first) == 16 and last_drawing(first) == code_of(crossroads())
}

test "Undo goes back from an edit of a link that's pasted into an older tab, to another's drawing"
    with test_tabs {
  set_time_limit(4m)
  (first, second) = (open_field(), open_field())
  draw_crossroads(second)
  second.close()

  first.visit(link_to(code_of(Layout.honeycomb.plan())))
  cut(first)
  expect tracks_after_undo(first) == 358 and not first.is_disabled("Undo")
  expect tracks_after_undo(first) == 16 and last_drawing(first) == code_of(crossroads())
}

fn change_elsewhere(tab: BrowserTab, drawing: Str, is_heard: Bool = true) {
  tab.store(:local, "fairground/last", drawing, is_heard: is_heard)
}

test "changes that another tab makes after a fairground has opened are one step, even unheard"
    with test_tabs {
  set_time_limit(4m)
  return_to_crossroads().close()
  (tab, is_heard, is_cut) = (open_field(), each(true, false), each(true, false))
  tab.type("Fairground", "Honeycomb")
  for number in 0..3 { change_elsewhere(tab, sample(number), is_heard: is_heard) }
  if is_cut {
    cut(tab)
    expect tracks_after_undo(tab) == 358
  }

  tab.click("Undo")
  expect copy_code(tab) == sample(2)
  expect tracks_after_undo(tab) == 16 and tab.is_disabled("Undo")
}

test "another tab's drawing is no step of Undo until something opens here, nor if it's damaged"
    with test_tabs {
  set_time_limit(4m)
  tab = open_field()
  change_elsewhere(tab, sample(0), is_heard: each(true, false))
  expect tab.is_disabled("Undo")
  tab.type("Fairground", "Empty field")
  expect not tab.is_disabled("Undo")
  change_elsewhere(tab, "\{ junk")
  expect tab.is_disabled("Undo")
}

test "a tab that missed another's drawing learns of it from a click, a link or a choice"
    with test_tabs {
  set_time_limit(4m)
  tab = open_field()
  tab.store(:local, "fairground/named/Damaged", "\{ junk")
  tab.type("Fairground", "Empty field")
  change_elsewhere(tab, sample(0), is_heard: false)
  expect tab.is_disabled("Undo")
  match each(0..3) {
    0 => press(tab, "Track", 300, 300)
    1 => tab.visit(link_to(sample(1)))
    else => tab.type("Fairground", "Damaged")
  }

  expect not tab.is_disabled("Undo")
}

test "a drawing that a full device wouldn't keep is still the one that Undo brings back"
    with test_tabs {
  set_time_limit(4m)
  return_to_crossroads().close()
  tab = open_field()
  tab.set_storage_full(true)
  drag(tab, "Track", (700, 250), (900, 250))
  unkept = copy_code(tab)
  tab.type("Fairground", "Empty field")
  tab.click("Undo")
  expect copy_code(tab) == unkept and unkept != last_drawing(tab)
  expect tracks_after_undo(tab) == 16 and tab.is_disabled("Undo")
}

test "Undo brings back the largest drawing that another tab can keep" with test_tabs {
  set_time_limit(2m)
  (tab, largest) = (return_to_crossroads(), code.write(built_up(grid(20_000))))
  tab.type("Fairground", "Empty field")
  change_elsewhere(tab, largest)
  tab.click("Undo")
  expect tab.value("Fairground") == "last" and last_drawing(tab) == largest
}

// ## Any visit, beside another tab

// There are few, so that a link is often to a drawing that's been the last.
type Sample = Int where 0 <= it < 3

fn sample(number: Int) -> Text { code.write(grid(4 + number)) }

// A tab that's frozen doesn't hear of another's changes.
type Step =
  | choose_empty
  | choose_saved
  | choose_last
  | paste(Sample)
  | change_elsewhere(Sample, is_heard: Bool)
  | undo

type Steps = List<Step> where it.size <= 12

fn take_step(tab: BrowserTab, step: Step) {
  match step {
    :choose_empty => tab.type("Fairground", "Empty field")
    :choose_saved => tab.type("Fairground", "Saved")
    :choose_last => tab.type("Fairground", "Last drawing")
    :paste(number) => tab.visit(link_to(sample(number)))
    :change_elsewhere(number, is_heard) => change_elsewhere(tab, sample(number), is_heard: is_heard)
    :undo => if not tab.is_disabled("Undo") { tab.click("Undo") }
  }
}

test "whatever another tab does, Undo brings back the last drawing, and only ones that have been" (
  earlier: Steps,
  opening: Sample?,
  change_since: Sample?,
) with test_tabs {
  set_time_limit(4m)
  tab = open_blank_tab()
  tab.store(:local, "fairground/last", sample(3))
  tab.store(:local, "fairground/named/Saved", sample(0))
  tab.visit("/")
  var own: List<Text> = [sample(3)]
  for step in earlier {
    take_step(tab, step)
    if step is :change_elsewhere(number, _) { own.push(sample(number)) }
    expect last_drawing(tab) is some(kept) and own.has(kept)
  }

  // A menu tells the page nothing if what it shows is chosen again.
  if opening is none and tab.value("Fairground") == "empty" { take_step(tab, :choose_saved) }
  take_step(tab, if opening is some(number) { :paste(number) } else { :choose_empty })
  if change_since is some(number) { take_step(tab, :change_elsewhere(number, is_heard: true)) }
  last = last_drawing(tab)
  if copy_code(tab) == last { return }
  take_step(tab, :undo)
  expect copy_code(tab) == last and last_drawing(tab) == last
}
