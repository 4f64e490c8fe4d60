// The toolbar: its sliders and Pause, and how it fits a phone.
import test_tabs { css, open_blank_tab, wait }
import ./helpers/tabs {
  carousels_counts, counts, draw_crossroads, open_field, play_and_draw, small_window,
}
import ./scene/show { head_start }

with test_tabs

test "the heading counts the riders, and Pause holds them still" {
  set_time_limit(2m)
  tab = open_field(device: small_window)
  tab.click("Pause")
  play_and_draw(tab, 1s)
  expect counts(tab) == carousels_counts(head_start)
}

test "at a Crowd of 0 the tents are shut, and they open when it's raised" {
  set_time_limit(4m)
  tab = open_field()
  tab.type("Crowd", "0")
  draw_crossroads(tab)
  wait(10s)
  expect counts(tab) == ["0", "0", "0"]
  tab.type("Crowd", "4")
  wait(10s)
  expect counts(tab)[2] != "0"
}

// Each has a window's width, and the most of its height that the controls may take, in pixels.
const with_a_mouse = [
  (320, 111), (360, 111), (390, 119), (430, 119), (480, 83), (667, 83), (844, 47),
]

const with_a_finger = [
  (320, 135), (360, 135), (390, 155), (430, 155), (540, 107), (844, 107), (932, 59),
]

test "on a phone the controls keep to their height, they all fit, and Undo is beside Pause" {
  (tab, is_touched) = (open_blank_tab(), each(false, true))
  if is_touched { tab.add_touch_screen() }
  tab.store(:local, "fairground/named/{"W".repeat(40)}", "")
  tab.visit("/")
  for (width, height) in if is_touched { with_a_finger } else { with_a_mouse } {
    tab.resize(width, 780)
    expect tab.bounding_box(css(".panel")).height <= F64(height)
    for box in tab.bounding_boxes(css(".panel :is(button, input, select)")) {
      expect 0 <= box.x and box.x + box.width <= F64(width)
    }

    (pause, undo) = (tab.bounding_box("Pause"), tab.bounding_box("Undo"))
    expect undo.y == pause.y and undo.x.is_near(pause.x + pause.width, 1)
  }
}

test "on a phone all six tools are in view, and the hint for Pass takes no more room than others" {
  tab = open_blank_tab()
  if each(false, true) { tab.add_touch_screen() }
  tab.visit("/")
  expect tab.texts(css(".segmented button")) == ["Track", "Ring", "Tent", "Swarm", "Erase", "Pass"]
  for width in [320, 360, 390, 430] {
    tab.resize(width, 780)
    tab.click("Erase")
    height = tab.bounding_box(css(".toolbar")).height
    tab.click("Pass")
    expect tab.is_visible("Press a rider to let it jump the queue with a golden pass.")
    expect tab.bounding_box(css(".toolbar")).height == height
    expect not tab.overflows_horizontally(css(".segmented"))
  }
}
