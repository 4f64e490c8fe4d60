// Steps and questions for the tests of the page's keeping and sending.
import test_tabs { BrowserTab, css, open_blank_tab, role, wait }
import ../fair/drawing { Drawing }
import ../fair/plan { Plan }
import ../scene/show { Show }
import ./code
import ./samples { crossroads }

// A tab with a GPU, which the tools need. It draws nothing, since that's slow.
pub fn open_field(address: Str = "/", browser: Str = "tab") -> BrowserTab {
  tab = open_blank_tab(browser)
  tab.add_gpu()
  tab.set_gpu_drawing(false)
  tab.resize(1280, 760)
  tab.set_frame_rate(10)
  tab.visit(address)
  wait(200ms)
  tab
}

pub fn reload(tab: BrowserTab) {
  tab.reload()
  wait(200ms)
}

pub fn drag(tab: BrowserTab, tool: Str, from: (F64, F64), to: (F64, F64)) {
  tab.click(tool)
  tab.point_at(css("canvas"), from.0, from.1)
  tab.pointer_down()
  tab.point_at(css("canvas"), to.0, to.1)
  tab.pointer_up()
}

pub fn press(tab: BrowserTab, tool: Str, x: F64, y: F64) { drag(tab, tool, (x, y), (x, y)) }

pub fn draw_crossroads(tab: BrowserTab) {
  tab.type("Fairground", "Empty field")
  drag(tab, "Track", (400, 380), (900, 380))
  drag(tab, "Track", (580, 200), (580, 540))
  press(tab, "Tent", 580, 200)
  press(tab, "Ring", 890, 380)
}

pub fn save_as(tab: BrowserTab, name: Str) {
  if tab.count(role(:dialog)) == 0 { tab.click("Save") }
  tab.type("Name", name)
  tab.press_in("Name", "enter")
}

pub fn link_to(text: Str) -> Text { "/#drawing-{text}" }

// The code in the link that the page copies, which is that of what's on its field.
pub fn copy_code(tab: BrowserTab) -> Text {
  tab.click("Copy link")
  (page, some(text)) = (tab.copied() else "").cut_text("/#drawing-") else panic("it's no link")
  expect page.starts_with("http")
  text
}

pub fn count_tracks(tab: BrowserTab) -> Int { plan_of(copy_code(tab)).tracks().size }

pub fn code_of(ground: Plan) -> Text { code.write(Drawing.of(ground)) }

pub fn plan_of(text: Str?) -> Plan { code.read(text else "", 20_000).plan() }

pub fn last_drawing(tab: BrowserTab) -> Text? { tab.stored(:local, "fairground/last") }

// A tab with no GPU, on a device whose last drawing is the crossroads.
pub fn return_to_crossroads(address: Str = "/") -> BrowserTab {
  tab = open_blank_tab()
  tab.store(:local, "fairground/last", code_of(crossroads()))
  tab.visit(address)
  tab
}

// Riding, Deflected and Rings won.
pub fn counts(tab: BrowserTab) -> List<Text> { tab.texts(css("dd")) }

// The counts as the page opens with a drawing, which tell one drawing from another.
pub fn opening_counts(ground: Plan) -> List<Text> {
  show = Show(Drawing.of(ground).plan())
  deflected = show.legs.count(leg => leg.outcome == :deflected)
  ["{show.fair.traffic.riders.size}", "{deflected}", "{show.fair.traffic.won}"]
}
