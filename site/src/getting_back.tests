// Undo, once a link or another fairground has opened in place of the last drawing.
import test_tabs { BrowserTab, open_blank_tab }
import ./fair/layouts { Layout }
import ./keeping/code
import ./keeping/samples { built_up, code_of, crossroads, grid, plan_of }
import ./helpers/tabs {
  copy_code, count_tracks, cut, drag, draw_crossroads, last_drawing, link_to, open_field, press,
  reload, return_to_crossroads, save_as,
}

with test_tabs

fn tracks_after_undo(tab: BrowserTab) -> Int {
  tab.click("Undo")
  count_tracks(tab)
}

// ## What's a step

test "choosing the last drawing just after editing it costs one empty Undo" {
  set_time_limit(4m)
  tab = open_field()
  draw_crossroads(tab)
  tab.type("Fairground", "Last drawing")
  tab.click("Undo")
  expect copy_code(tab) == code_of(crossroads()) and tab.value("Fairground") == "empty"
  expect tracks_after_undo(tab) == 16 and plan_of(copy_code(tab)).rings.is_empty()
}

test "Undo goes back 50 steps, and no more" {
  set_time_limit(4m)
  tab = open_field()
  tab.type("Fairground", "Empty field")
  for k in 0..52 {
    press(tab, "Tent", F64(100 + k % 13 * 60), F64(300 + k / 13 * 60))
  }

  expect plan_of(copy_code(tab)).tents.size == 52
  for _ in 0..50 {
    expect not tab.is_disabled("Undo")
    tab.click("Undo")
  }

  expect tab.is_disabled("Undo") and plan_of(copy_code(tab)).tents.size == 2
}

test "Ring on a tent and Tent on a ring change nothing, and are no steps" {
  set_time_limit(4m)
  tab = open_field()
  draw_crossroads(tab)
  before = copy_code(tab)
  press(tab, "Ring", 580, 200)
  expect copy_code(tab) == before
  press(tab, "Tent", 863, 380)
  expect copy_code(tab) == before
  expect tracks_after_undo(tab) == 16 and plan_of(copy_code(tab)).rings.is_empty()
}

// ## A last drawing that an Undo made

test "Undo brings back a saved fairground that was edited, saved over and put right by Undo" {
  set_time_limit(4m)
  tab = open_field()
  draw_crossroads(tab)
  save_as(tab, "Loop")
  tab.type("Fairground", "Dodgems")
  cut(tab)
  reload(tab)
  tab.type("Fairground", "Loop")
  drag(tab, "Erase", (500, 396), (800, 396))
  expect count_tracks(tab) == 6
  save_as(tab, "Loop")
  tab.click("Save over")
  expect tracks_after_undo(tab) == 16

  tab.type("Fairground", "Honeycomb")
  expect tracks_after_undo(tab) == 16 and last_drawing(tab) == code_of(crossroads())
  expect tracks_after_undo(tab) == 521
}

test "Undo brings back a link's drawing that was edited and put right by Undo" {
  set_time_limit(4m)
  tab = open_field(link_to(code_of(Layout.honeycomb.plan())))
  cut(tab)
  tab.click("Undo")
  tab.type("Fairground", "Dodgems")
  expect not tab.is_disabled("Undo")
  expect tracks_after_undo(tab) == 358 and tab.is_disabled("Undo")
}

// ## A last drawing that another tab made

test "Undo brings back what another tab edited, and then this tab's own drawing" {
  set_time_limit(4m)
  first = open_field()
  draw_crossroads(first)
  reload(first)
  second = open_field()
  second.type("Fairground", "Honeycomb")
  cut(second)
  second.close()

  first.type("Fairground", "Dodgems")
  expect tracks_after_undo(first) == 349
  expect tracks_after_undo(first) == 16 and last_drawing(first) == code_of(crossroads())
}

test "Undo goes back from an edit of a link that's pasted into an older tab, to another's drawing" {
  set_time_limit(4m)
  (first, second) = (open_field(), open_field())
  draw_crossroads(second)
  second.close()

  first.visit(link_to(code_of(Layout.honeycomb.plan())))
  cut(first)
  expect tracks_after_undo(first) == 358 and not first.is_disabled("Undo")
  expect tracks_after_undo(first) == 16 and last_drawing(first) == code_of(crossroads())
}

fn change_elsewhere(tab: BrowserTab, drawing: Str, is_heard: Bool = true) {
  tab.store(:local, "fairground/last", drawing, is_heard: is_heard)
}

test "changes that another tab makes after a fairground has opened are one step, even unheard" {
  set_time_limit(4m)
  return_to_crossroads().close()
  (tab, is_heard, is_cut) = (open_field(), each(true, false), each(true, false))
  tab.type("Fairground", "Honeycomb")
  for number in 0..3 { change_elsewhere(tab, sample(number), is_heard: is_heard) }
  if is_cut {
    cut(tab)
    expect tracks_after_undo(tab) == 358
  }

  tab.click("Undo")
  expect copy_code(tab) == sample(2)
  expect tracks_after_undo(tab) == 16 and tab.is_disabled("Undo")
}

test "another tab's drawing is no step of Undo until something opens here, nor if it's damaged" {
  set_time_limit(4m)
  tab = open_field()
  change_elsewhere(tab, sample(0), is_heard: each(true, false))
  expect tab.is_disabled("Undo")
  tab.type("Fairground", "Empty field")
  expect not tab.is_disabled("Undo")
  change_elsewhere(tab, "\{ junk")
  expect tab.is_disabled("Undo")
}

test "a drawing that a full device wouldn't keep is still the one that Undo brings back" {
  set_time_limit(4m)
  return_to_crossroads().close()
  tab = open_field()
  tab.set_storage_full(true)
  drag(tab, "Track", (700, 250), (900, 250))
  unkept = copy_code(tab)
  tab.type("Fairground", "Empty field")
  tab.click("Undo")
  expect copy_code(tab) == unkept and unkept != last_drawing(tab)
  expect tracks_after_undo(tab) == 16 and tab.is_disabled("Undo")
}

test "Undo brings back the largest drawing that another tab can keep" {
  set_time_limit(2m)
  (tab, largest) = (return_to_crossroads(), code.write(built_up(grid(20_000))))
  tab.type("Fairground", "Empty field")
  change_elsewhere(tab, largest)
  tab.click("Undo")
  expect tab.value("Fairground") == "last" and last_drawing(tab) == largest
}

// ## Any visit, beside another tab

// There are few, so that a link is often to a drawing that's been the last.
type Sample = Int where 0 <= it < 3

fn sample(number: Int) -> Text { code.write(grid(4 + number)) }

// A tab that's frozen doesn't hear of another's changes.
type Step =
  | choose_empty
  | choose_saved
  | choose_last
  | paste(Sample)
  | change_elsewhere(Sample, is_heard: Bool)
  | undo

type Steps = List<Step> where it.size <= 12

fn take_step(tab: BrowserTab, step: Step) {
  match step {
    :choose_empty => tab.type("Fairground", "Empty field")
    :choose_saved => tab.type("Fairground", "Saved")
    :choose_last => tab.type("Fairground", "Last drawing")
    :paste(number) => tab.visit(link_to(sample(number)))
    :change_elsewhere(number, is_heard) => change_elsewhere(tab, sample(number), is_heard: is_heard)
    :undo => if not tab.is_disabled("Undo") { tab.click("Undo") }
  }
}

test "whatever another tab does, Undo brings back the last drawing, and only ones that have been" (
  earlier: Steps,
  opening: Sample?,
  change_since: Sample?,
) {
  set_time_limit(4m)
  tab = open_blank_tab()
  tab.store(:local, "fairground/last", sample(3))
  tab.store(:local, "fairground/named/Saved", sample(0))
  tab.visit("/")
  var own: List<Text> = [sample(3)]
  for step in earlier {
    take_step(tab, step)
    if step is :change_elsewhere(number, _) { own.push(sample(number)) }
    expect last_drawing(tab) is some(kept) and own.has(kept)
  }

  // A menu tells the page nothing if what it shows is chosen again.
  if opening is none and tab.value("Fairground") == "empty" { take_step(tab, :choose_saved) }
  take_step(tab, if opening is some(number) { :paste(number) } else { :choose_empty })
  if change_since is some(number) { take_step(tab, :change_elsewhere(number, is_heard: true)) }
  last = last_drawing(tab)
  if copy_code(tab) == last { return }
  take_step(tab, :undo)
  expect copy_code(tab) == last and last_drawing(tab) == last
}
