import shading { Vec2 }
import test_tabs { BrowserTab, TestColor, css, open_blank_tab, open_tab, wait }

with test_tabs

// ## Helpers

fn open_fair() -> BrowserTab {
  tab = open_blank_tab()
  tab.add_gpu()
  tab.resize(948, 600)
  tab.set_frame_rate(20)
  tab.visit("/")
  wait(100ms)
  tab
}

// With their margins the carousels are 31.6 tracks wide, so a track is 30 pixels long.
fn on_screen(place: Vec2) -> (F64, F64) { (474 + F64(place.x) * 30, 300 + F64(place.y) * 30) }

fn color_at(tab: BrowserTab, place: Vec2) -> TestColor {
  (x, y) = on_screen(place)
  tab.color_at(css("canvas"), x, y)
}

fn brightness(color: TestColor) -> Int { color.r + color.g + color.b }
fn is_dark(color: TestColor) -> Bool { brightness(color) < 130 }
fn is_brass(color: TestColor) -> Bool { color.r > 200 and color.r > color.g > color.b + 20 }
fn is_lagoon(color: TestColor) -> Bool { min(color.g, color.b) > max(170, color.r + 30) }
fn is_mint(color: TestColor) -> Bool { color.g > max(170, max(color.r, color.b) + 40) }
fn is_red(color: TestColor) -> Bool { color.r > max(color.g, color.b) + 50 }

// ## The fairground

test "a browser with no GPU is told what it needs" {
  tab = open_tab("/")
  wait(100ms)
  expect tab.is_visible("This page needs a browser that has WebGPU.")
}

test "the tracks, junctions, rings and tents are drawn where the plan has them" {
  set_time_limit(2m)
  tab = open_fair()
  expect is_dark(color_at(tab, vec2(13, 5)))

  // These are a junction on the rim of the left wheel, a track beside it, and the lawn outside.
  lawn = brightness(color_at(tab, vec2(-15.2, 2.7)))
  expect brightness(color_at(tab, vec2(-14.8, 2.2))) > lawn + 150
  expect brightness(color_at(tab, vec2(-14.83, 2.73))) > lawn + 50

  expect is_brass(color_at(tab, vec2(0, -0.48))) and is_lagoon(color_at(tab, vec2(0, 0)))
  expect is_brass(color_at(tab, vec2(10.8, -2.68))) and is_mint(color_at(tab, vec2(10.8, -2.2)))
  expect is_red(color_at(tab, vec2(-4.9, -5.7) + vec2(0.22, 0.22)))
}
