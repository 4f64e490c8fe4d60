// Steps and questions for the tests that open the page in a tab. Places are pixels of the window.
import test_tabs { BrowserTab, css, open_blank_tab, role, wait }
import ../fair/box_office { usual_bustle }
import ../fair/drawing { Drawing }
import ../fair/fair { Fair }
import ../fair/layouts { Layout }
import ../fair/plan { Plan }
import ../keeping/samples { code_of, crossroads, plan_of }
import ../scene/show { Show }

// ## Opening a tab

// Tabs whose devices have the same `name` share what's kept.
pub data Device {
  name: Text = "tab",
  width: Int = 1280,
  height: Int = 760,
  is_touched: Bool = false,
  frames_a_second: Int = 10,
}

pub const small_window = Device { width: 948, height: 600, frames_a_second: 20 }

// A tab that's at no page yet. It has a GPU, which the tools need. Drawing is slow, so that's off.
pub fn set_up_tab(device: Device) -> BrowserTab {
  tab = open_blank_tab(device.name)
  tab.add_gpu()
  if device.is_touched { tab.add_touch_screen() }
  tab.set_gpu_drawing(false)
  tab.resize(device.width, device.height)
  tab.set_frame_rate(device.frames_a_second)
  tab
}

// The page, two frames after it has loaded.
pub fn open_field(
  address: Str = "/",
  device: Device = Device {},
  is_drawn: Bool = false,
) -> BrowserTab {
  tab = set_up_tab(device)
  tab.set_gpu_drawing(is_drawn)
  tab.visit(address)
  wait(2s / device.frames_a_second)
  tab
}

// A tab with no GPU, on a device whose last drawing is the crossroads.
pub fn return_to_crossroads(address: Str = "/") -> BrowserTab {
  tab = open_blank_tab()
  tab.store(:local, "fairground/last", code_of(crossroads()))
  tab.visit(address)
  tab
}

pub fn link_to(text: Str) -> Text { "/#drawing-{text}" }

// ## Steps

pub fn reload(tab: BrowserTab) {
  tab.reload()
  wait(200ms)
}

pub fn drag(tab: BrowserTab, tool: Str, from: (F64, F64), to: (F64, F64)) {
  tab.click(tool)
  tab.point_at(css("canvas"), from.0, from.1)
  tab.pointer_down()
  tab.point_at(css("canvas"), to.0, to.1)
  tab.pointer_up()
}

pub fn press(tab: BrowserTab, tool: Str, x: F64, y: F64) { drag(tab, tool, (x, y), (x, y)) }

pub fn draw_crossroads(tab: BrowserTab) {
  tab.type("Fairground", "Empty field")
  drag(tab, "Track", (400, 380), (900, 380))
  drag(tab, "Track", (580, 200), (580, 540))
  press(tab, "Tent", 580, 200)
  press(tab, "Ring", 890, 380)
}

// This leaves 521 of Dodgems' 534 tracks, and 349 of Honeycomb's 358.
pub fn cut(tab: BrowserTab) { drag(tab, "Erase", (600, 300), (600, 450)) }

pub fn save_as(tab: BrowserTab, name: Str) {
  if tab.count(role(:dialog)) == 0 { tab.click("Save") }
  tab.type("Name", name)
  tab.press_in("Name", "enter")
}

// Lets the fair play, and draws only the last tenth of a second.
pub fn play_and_draw(tab: BrowserTab, time: Duration = 100ms) {
  wait(time - 100ms)
  tab.set_gpu_drawing(true)
  wait(100ms)
  tab.set_gpu_drawing(false)
}

// ## Questions

// The code in the link that the page copies, which is that of what's on its field.
pub fn copy_code(tab: BrowserTab) -> Text {
  tab.click("Copy link")
  (page, some(text)) = (tab.copied() else "").cut_text("/#drawing-") else panic("it's no link")
  expect page.starts_with("http")
  text
}

pub fn count_tracks(tab: BrowserTab) -> Int { plan_of(copy_code(tab)).tracks().size }

pub fn last_drawing(tab: BrowserTab) -> Text? { tab.stored(:local, "fairground/last") }

// Riding, Deflected and Rings won.
pub fn counts(tab: BrowserTab) -> List<Text> { tab.texts(css("dd")) }

// The counts as the page opens with a drawing, which tell one drawing from another.
pub fn opening_counts(ground: Plan) -> List<Text> {
  show = Show(Drawing.of(ground).plan())
  deflected = show.legs.count(leg => leg.outcome == :deflected)
  ["{show.fair.traffic.riders.size}", "{deflected}", "{show.fair.traffic.won}"]
}

// The counts on the page's first fair, if nobody has touched that.
pub fn carousels_counts(beats: Int) -> List<Text> {
  var twin = Fair(Layout.carousels.plan())
  for _ in 1..beats { _ = twin.beat(usual_bustle) }
  deflected = twin.beat(usual_bustle).count(passage => passage.outcome == :deflected)
  ["{twin.traffic.riders.size}", "{deflected}", "{twin.traffic.won}"]
}
