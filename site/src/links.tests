// Links: copying one, opening one, and refusing a bad one.
import random
import shading { vec2 }
import test_tabs { css, open_tab, role, wait }
import ./fair/drawing { Drawing }
import ./fair/layouts { Layout }
import ./fair/plan { Plan }
import ./fair/survey { draw, is_same_drawing }
import ./helpers/colors { is_red }
import ./helpers/sessions { mouse, sweep }
import ./helpers/tabs {
  Device, copy_code, count_tracks, counts, cut, drag, last_drawing, link_to, open_field,
  opening_counts, play_and_draw, press, reload, return_to_crossroads, save_as,
}
import ./keeping/code
import ./keeping/samples {
  built_up, code_of, crossed_tracks, crossroads, grid, plan_of, starbursts,
}
import ./keeping/sending { Copier }
import ./session { empty_field }

const refused = "That link can't be opened."

fn edited_honeycomb() -> Plan {
  var ground = Layout.honeycomb.plan()
  draw(edit ground, :track, [vec2(-12, -7), vec2(9, 6)])
  ground
}

test "a link carries a lemon ring and a tent on the grass to another device" with test_tabs {
  set_time_limit(4m)
  tab = open_field()
  tab.type("Fairground", "Empty field")
  for x in [400.0, 800.0] { press(tab, "Ring", x, 200) }
  press(tab, "Erase", 400, 200)
  press(tab, "Tent", 600, 500)
  friend = open_field(link_to(copy_code(tab)), device: Device { name: "friend" })
  expect tab.is_visible("Link copied.") and tab.address() == "/"
  ground = plan_of(copy_code(friend))
  expect ground.rings.keys() == [:lemon] and ground.tents.size == 1 and ground.tracks() == []
  expect counts(friend)[0] == "0" and last_drawing(friend) is none

  // The view is centered on the two, which moves them 60 pixels left and 30 down.
  play_and_draw(friend, 200ms)
  (ring, tent) =
    (friend.color_at(css("canvas"), 740, 230), friend.color_at(css("canvas"), 551, 541))
  expect min(ring.r, ring.g) > max(170, ring.b + 30) and is_red(tent)
}

test "a link opens in place of the last drawing, which Undo brings back, and a reload keeps an edit"
    with test_tabs {
  set_time_limit(4m)
  return_to_crossroads().close()
  honeycomb = code_of(edited_honeycomb())
  tab = open_field(link_to(honeycomb))
  reload(tab)
  expect copy_code(tab) == honeycomb and last_drawing(tab) == code_of(crossroads())
  drag(tab, "Track", (200, 600), (900, 150))
  for _ in 0..2 { tab.click("Undo") }
  expect copy_code(tab) == code_of(crossroads()) and tab.is_disabled("Undo")

  tab.visit(link_to(honeycomb))
  wait(200ms)
  drag(tab, "Track", (200, 600), (900, 150))
  edited = copy_code(tab)
  reload(tab)
  expect copy_code(tab) == edited and edited != honeycomb and tab.address() == "/"
}

test "a reload after choosing another fairground doesn't go back to the link" with test_tabs {
  tab = return_to_crossroads(link_to(code.write(grid(120))))
  expect counts(tab) == opening_counts(grid(120).plan()) and not tab.is_visible(refused)
  tab.type("Fairground", "Dodgems")
  tab.reload()
  expect counts(tab) == opening_counts(crossroads())
}

fn bad_links() -> List<Text> {
  good = code.write(grid(120))
  codes: List<Text> = [
    "",
    good[..good.size - 1],
    "{good[..40]}%{good[41..]}",
    code.write(crossed_tracks()),
    code.write(Drawing { ..grid(120), tents: [3] }),
    code.write(grid(2001)),
  ]
  codes.map(text => link_to(text))
}

test "a bad link is refused, and the page opens on the last drawing" with test_tabs {
  tab = return_to_crossroads(bad_links()[each(0..6)])
  expect tab.is_visible(refused) and counts(tab) == opening_counts(crossroads())
  expect tab.address() == "/" and tab.is_disabled("Undo")
}

test "links that are pasted into an open tab open, or are refused, in the same way" with test_tabs {
  tab = return_to_crossroads()
  tab.visit(link_to(code.write(grid(120))))
  expect counts(tab) == opening_counts(grid(120).plan())
  tab.visit(bad_links()[1])
  expect tab.is_visible(refused) and counts(tab) == opening_counts(crossroads())

  // The page wasn't loaded again, or it would have nothing to undo.
  expect not tab.is_disabled("Undo")
}

test "a bad link leaves an edited fairground alone, and takes an unedited one off the field"
    with test_tabs {
  set_time_limit(4m)
  tab = open_field()
  tab.type("Fairground", "Dodgems")
  tab.visit(link_to("abc"))
  expect tab.is_visible(refused) and tab.is_disabled("Undo")
  expect tab.value("Fairground") == "carousels" and count_tracks(tab) == 600

  tab.type("Fairground", "Dodgems")
  cut(tab)
  tab.visit(link_to("abc"))
  expect tab.value("Fairground") == "dodgems" and count_tracks(tab) == 521

  tab.type("Fairground", "Honeycomb")
  tab.visit(link_to("abc"))
  expect tab.value("Fairground") == "last" and count_tracks(tab) == 521
}

test "a bad link takes even a saved fairground off the field, if that's unedited" with test_tabs {
  tab = return_to_crossroads()
  tab.store(:local, "fairground/named/Grid", code.write(grid(120)))
  tab.type("Fairground", "Grid")
  tab.visit(link_to("abc"))
  expect tab.value("Fairground") == "last" and copy_code(tab) == code_of(crossroads())
}

test "each fairground with 20 long strokes has a short code, and is the same after ten passes" (
  seed: u16,
) {
  set_time_limit(4m)
  var visit = empty_field(vec2(1280, 760)), rng = random.new(seed)
  visit.open(Layout.all[each(0..Layout.all.size)])
  for _ in 0..20 {
    (from, to) = (mouse(20, 90 + rng.float() * 590), mouse(1260, 90 + rng.float() * 590))
    sweep(edit visit, :track, from, to)
  }

  var ground = copy visit.playing.fair.plan
  for _ in 0..10 {
    text = code_of(ground)
    expect text == visit.history.drawing and text.size < 7000
    ground = code.read(text, 2000).plan()
  }

  expect is_same_drawing(ground, visit.playing.fair.plan)
}

test "2,000 junctions go in a link, and 2,001 are too large for one but not for the device"
    with test_tabs {
  set_time_limit(2m)
  (largest, larger) = (code.write(grid(2000)), code.write(grid(2001)))
  tab = open_tab(link_to(largest))
  expect copy_code(tab) == largest

  tab.store(:local, "fairground/last", larger)
  tab.type("Fairground", "Last drawing")
  tab.set_clipboard("untouched")
  tab.click("Copy link")
  expect tab.is_visible("This drawing is too large for a link, which holds up to 2,000 junctions.")
  expect tab.copied() == "untouched"
  save_as(tab, "Big")
  expect tab.stored(:local, "fairground/named/Big") == larger
}

test "the heaviest links open, and take a stroke from one side of the window to the other"
    with test_tabs {
  set_time_limit(2m)
  bare = each(grid(2000), Drawing { ..grid(2000), tracks: [] }, starbursts(28))
  tab = open_field(link_to(code.write(built_up(bare))))
  expect not tab.is_visible(refused)
  drag(tab, "Track", (200, 340), (1100, 420))
  expect plan_of(last_drawing(tab)).tracks().size > bare.tracks.size
}

test "in a tall window, a link opens the way up that it was drawn, and strokes join it"
    with test_tabs {
  set_time_limit(4m)
  tab = open_field()
  tab.resize(390, 780)
  tab.visit(link_to(code_of(crossroads())))
  reload(tab)
  expect is_same_drawing(plan_of(copy_code(tab)), crossroads())

  // A track is 32.5 pixels long, and the long line is 368 pixels down.
  drag(tab, "Track", (270, 270), (270, 470))
  ground = plan_of(last_drawing(tab))
  expect ground.junctions().size > 20
  expect ground.junctions().all(junction => ground.course().can_reach(:lagoon, junction))
}

data StubbornCopier {}

StubbornCopier is Copier {
  fn copy_text(self, _text: Text) -> Copier.copy_text { :refused }
}

test "a link that the browser won't copy is shown, to be copied by hand"
    with test_tabs, Copier = StubbornCopier {} {
  tab = return_to_crossroads()
  tab.press_in("Copy link", "enter")
  expect tab.value("Link").ends_with(link_to(code_of(crossroads()))) and tab.is_focused("Link")
  tab.press("escape")
  expect tab.count(role(:dialog)) == 0 and tab.is_focused("Copy link")
}
