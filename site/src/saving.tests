// Named fairgrounds: saving, listing and deleting them.
import test_tabs { BrowserTab, css, open_tab, role, wait }
import ./fair/box_office { usual_bustle }
import ./fair/drawing { Drawing }
import ./keeping/code
import ./keeping/samples { code_of, crossroads, grid, plan_of }
import ./helpers/tabs {
  counts, drag, draw_crossroads, last_drawing, open_field, opening_counts, press, reload,
  return_to_crossroads, save_as,
}
import ./scene/show { Show }

with test_tabs

fn saved(tab: BrowserTab, name: Str) -> Text? { tab.stored(:local, "fairground/named/{name}") }

fn listed(tab: BrowserTab) -> List<Text> { tab.texts(css("optgroup[label=Yours] option")) }

test "a saved fairground is a copy, which the menu opens after any edit and Undo takes away" {
  set_time_limit(4m)
  tab = open_field()
  draw_crossroads(tab)
  tab.click("Pause")
  save_as(tab, "  Loop ")
  expect listed(tab) == ["Loop"] and tab.is_visible("Saved “Loop”.")

  // The view is centered on the drawing when it opens, which moves the tent.
  for (x, y) in [(580.0, 200.0), (596.0, 216.0)] {
    press(tab, "Erase", x, y)
    expect plan_of(last_drawing(tab)).tents == [] and tab.value("Fairground") != "named/Loop"
    tab.type("Fairground", "Loop")
    expect counts(tab) == opening_counts(crossroads()) and tab.value("Fairground") == "named/Loop"
  }

  tab.click("Undo")
  expect counts(tab) == ["0", "0", "0"]
  save_as(tab, "Loop")
  tab.click("Cancel")
  reload(tab)
  expect plan_of(saved(tab, "Loop")).tents.size == 1
}

test "a keyboard saves and deletes, and neither that nor a link disturbs a rider or Undo" {
  set_time_limit(4m)
  return_to_crossroads().close()
  (tab, untouched) = (open_field(), Show(Drawing.of(crossroads()).plan()))
  tab.press_in("Fairground", "tab")
  for key in ["enter", "a"] { tab.press(key) }
  wait(4s)
  for key in ["enter", "tab", "enter"] { tab.press(key) }
  expect listed(tab) == ["a"] and tab.copied() is not none

  // From the name, Tab goes by Close and Save to the first Delete, whose question opens on Cancel.
  for key in ["shift+tab", "enter", "tab", "tab", "tab", "enter", "tab", "enter", "escape"] {
    tab.press(key)
  }

  expect listed(tab) == [] and tab.is_focused("Save") and tab.is_disabled("Undo")
  var twin = copy untouched.fair
  for _ in 0..10 { _ = twin.beat(usual_bustle) }
  expect counts(tab)[0] == "{twin.traffic.riders.size}" and counts(tab)[2] == "{twin.traffic.won}"
  expect twin.traffic.won > untouched.fair.traffic.won
}

test "a name is refused with the reason if it's blank or too long, or there's no room" {
  tab = return_to_crossroads()
  save_as(tab, "   ")
  expect tab.texts(role(:alert)) == ["A fairground needs a name."]
  save_as(tab, "x".repeat(41))
  expect tab.texts(role(:alert)) == ["A name can have at most 40 characters."] and listed(tab) == []
  save_as(tab, " {"x".repeat(40)} ")
  for k in 0..18 { save_as(tab, "{k}") }
  save_as(tab, "Loop")
  expect listed(tab).size == 20

  tab.type("Fairground", "Empty field")
  save_as(tab, "One more")
  expect tab.texts(role(:alert))
    == ["There's room for 20 fairgrounds. Delete one, or save over one."]
  save_as(tab, "Loop")
  tab.click("Save over")
  expect listed(tab).size == 20 and plan_of(saved(tab, "Loop")).junctions() == []
}

test "names are listed alphabetically, and none takes the place of the menu's own entries" {
  tab = return_to_crossroads()
  for name in ["last", "Zoo", "Éclair", "apple", "a/b", "Dodgems"] { save_as(tab, name) }
  expect listed(tab) == ["a/b", "apple", "Dodgems", "Éclair", "last", "Zoo"]
  tab.type("Fairground", "dodgems")
  expect tab.value("Fairground") == "dodgems" and counts(tab) != opening_counts(crossroads())
  tab.type("Fairground", "named/Dodgems")
  expect counts(tab) == opening_counts(crossroads())
}

test "names that only look alike are two names" {
  tab = open_field()
  for name in ["Big loop", "Big  loop"] {
    save_as(tab, name)
    expect tab.count(role(:dialog)) == 0 and saved(tab, name) is not none
  }

  expect listed(tab).size == 2
}

test "deleting asks first, and leaves the field and the other fairgrounds as they are" {
  tab = return_to_crossroads()
  for name in ["A", "B"] { save_as(tab, name) }
  tab.type("Fairground", "A")
  tab.click("Save")
  tab.click("Delete A")
  tab.press("escape")
  expect listed(tab) == ["A", "B"]
  tab.click("Delete A")
  tab.click("Delete")
  expect listed(tab) == ["B"] and saved(tab, "A") is none and tab.is_focused("Name")
  expect counts(tab) == opening_counts(crossroads())
}

test "two tabs keep each other's fairgrounds and their own fields" {
  (first, second) = (return_to_crossroads(), open_tab("/"))
  second.type("Fairground", "Honeycomb")
  fields = (counts(first), counts(second))
  for tab in [first, second] { tab.click("Save") }
  save_as(first, "A")
  save_as(second, "B")
  expect (counts(first), counts(second)) == fields
  for tab in [first, second] {
    expect listed(tab) == ["A", "B"]
    tab.reload()
    expect listed(tab) == ["A", "B"]
  }

  expect saved(first, "A") == code_of(crossroads()) and saved(first, "B") != saved(first, "A")
}

test "a tab that missed another's saves still asks before saving over one, and counts them" {
  tab = return_to_crossroads()
  tab.click("Save")
  for k in 0..20 {
    tab.store(:local, "fairground/named/{k}", code.write(grid(9)), is_heard: false)
  }

  save_as(tab, "7")
  expect tab.is_visible("Save over “7”?")

  // While it asks, that one is deleted and its room is taken.
  tab.store(:local, "fairground/named/7", none, is_heard: false)
  tab.store(:local, "fairground/named/20", code.write(grid(9)), is_heard: false)
  tab.click("Save over")
  expect tab.has_text(role(:alert), "There's room for 20") and saved(tab, "7") is none
}

test "on a full device, a save says that it failed, the riders ride on, and nothing is lost" {
  set_time_limit(4m)
  return_to_crossroads().close()
  tab = open_field()
  for name in ["A", "B"] { save_as(tab, name) }
  tab.set_storage_full(true)
  drag(tab, "Track", (700, 250), (900, 250))
  save_as(tab, "A")
  tab.click("Save over")
  expect tab.is_visible("This device couldn't save “A”.")
  won = counts(tab)[2]
  wait(4s)
  expect counts(tab)[2] != won
  reload(tab)
  expect listed(tab) == ["A", "B"]
  for name in ["A", "B"] { expect saved(tab, name) == code_of(crossroads()) }
}

test "an unreadable fairground leaves the field alone, can be deleted, and costs no other" {
  tab = return_to_crossroads()
  tab.store(:local, "fairground/named/A", "\{ junk")
  tab.store(:local, "fairground/named/B", code.write(grid(120)))
  tab.store(:local, "fairground/named/{"x".repeat(41)}", code.write(grid(120)))
  tab.type("Fairground", "Empty field")
  tab.press_in("Fairground", "down")
  expect tab.is_visible("“A” can't be opened.") and tab.value("Fairground") == "empty"
  tab.press_in("Fairground", "down")
  expect counts(tab) == opening_counts(grid(120).plan())
  tab.click("Save")
  tab.click("Delete A")
  tab.click("Delete")
  expect listed(tab) == ["B"]
}
