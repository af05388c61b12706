// How the page's tests open it, read it and work its controls.
import json
import shading { Vec2, vec2 }
import test_tabs { BrowserTab, TestColor, css, open_blank_tab, wait }
import ../keepsake { Collection, Keepsake }
import ./old_saves { shelf_before_lumps_and_gourds }

// ## Opening the page

// The usual window shows the studio at five pixels to the centimeter. The gaffer has the pipe.
pub fn open_page(
  window: (Int, Int) = (512, 320),
  is_touch_screen: Bool = false,
  browser: Str = "tab",
) -> BrowserTab {
  tab = open_blank_tab(browser: browser)
  tab.add_gpu()
  if is_touch_screen { tab.add_touch_screen() }
  tab.resize(window.0, window.1)
  tab.set_gpu_drawing(false)
  tab.visit("/")
  tab.set_frame_rate(10)
  tab
}

// The visitor has the pipe, with the page's first gather on it.
pub fn open_studio() -> BrowserTab {
  tab = open_page()
  tab.click("Torch")
  tab
}

// The visitor has just pressed Try it yourself, in a laptop's window.
pub fn open_on_laptop() -> BrowserTab {
  tab = open_page(window: (1280, 720))
  tab.click("Try it yourself")
  tab
}

// ## Looking at the scene

// Drawing is slow without a real GPU, so it's only turned on when there's something to look at.
pub fn look(tab: BrowserTab) {
  tab.set_gpu_drawing(true)
  wait(200ms)
}

pub fn let_pass(tab: BrowserTab, time: Duration) {
  tab.set_gpu_drawing(false)
  wait(time)
}

pub fn in_window(at: Vec2) -> (F64, F64) { (256.0 + F64(at.x) * 5.0, 160.0 + F64(at.y) * 5.0) }

pub fn color_at(tab: BrowserTab, at: Vec2) -> TestColor {
  (x, y) = in_window(at)
  tab.color_at(css("canvas"), x, y)
}

pub fn is_molten(color: TestColor) -> Bool { color.r > 220 and color.b < 130 }

pub fn is_dark(color: TestColor) -> Bool { color.r < 130 and color.g < 90 and color.b < 90 }

// ## Reading the page

// The figures beside the piece, as they're printed.
pub data ShownFigures {
  hottest: Text,
  thinnest: Text,
  hollow: Text,
  gathered: Text,
  piece: Text,
  offcuts: Text,
}

pub fn figures(tab: BrowserTab) -> ShownFigures {
  [
    "Hottest", hottest, "Thinnest", thinnest, "Hollow", hollow,
    "Gathered", gathered, "Piece", piece, "Offcuts", offcuts,
  ] = tab.texts(css("dt, dd")) else panic("not the six figures")
  ShownFigures { hottest, thinnest, hollow, gathered, piece, offcuts }
}

pub fn weights(shown: ShownFigures) -> List<Text> { [shown.gathered, shown.piece, shown.offcuts] }

pub fn grams(figure: Str) -> Int {
  figure.replace(",", "").replace(" g", "").to_int() else panic("not a weight")
}

pub fn hottest_degrees(tab: BrowserTab) -> Int {
  figures(tab).hottest.cut(' ').0.replace(",", "").to_int() else panic("not a temperature")
}

pub fn is_open(tab: BrowserTab) -> Bool { figures(tab).hollow == "open" }

// Whatever its shape, the piece is sealed and has all of a gather of this weight.
pub fn is_intact(tab: BrowserTab, weight: Str) -> Bool {
  shown = figures(tab)
  shown.hollow == "sealed"
    and shown.gathered == weight
    and shown.piece == weight
    and shown.offcuts == "0 g"
}

pub fn caption(tab: BrowserTab) -> Text { tab.texts(css(".caption span"))[0] }

pub fn is_blowing(tab: BrowserTab) -> Bool { tab.count(css(".working", text: "Blow")) == 1 }

pub fn is_reheating(tab: BrowserTab) -> Bool { tab.count(css(".working", text: "Reheat")) == 1 }

pub fn is_paused(tab: BrowserTab) -> Bool {
  reads_paused = caption(tab) == "Paused. Press P or Resume to go on."
  expect tab.is_visible("Resume") == reads_paused and tab.is_visible("Pause") != reads_paused
  reads_paused
}

pub fn is_asking(tab: BrowserTab) -> Bool { tab.is_visible("Replace the oldest visitor's piece?") }

// He has the pipe, and isn't just waiting for a piece to cool.
pub fn is_gaffer_at_work(tab: BrowserTab) -> Bool {
  tab.is_visible("Try it yourself") and not caption(tab).ends_with("goes on the shelf.")
}

// All that a press could change, which the passing of a moment doesn't.
pub fn settings(tab: BrowserTab) -> List<Text> {
  shown = figures(tab)
  weights(shown)
    + [shown.hollow]
    + tab.texts(css(".caption button, [aria-pressed=true], .working, [aria-label=Time], dialog"))
    + [tab.value("Spin"), tab.value("Tilt"), "{saved_pieces(tab).size}"]
}

// ## Using the controls

pub fn point_at(tab: BrowserTab, at: Vec2) {
  (x, y) = in_window(at)
  tab.point_at(css("canvas"), x, y)
}

pub fn use_tool(tab: BrowserTab, tool: Str, at: Vec2, time: Duration) {
  tab.click(tool)
  point_at(tab, at)
  tab.pointer_down()
  let_pass(tab, time)
  tab.pointer_up()
}

pub fn press_key(tab: BrowserTab, key: Str, times: Int) {
  for _ in 0..times { tab.press(key) }
}

pub fn hold_key(tab: BrowserTab, key: Str, time: Duration) {
  tab.key_down(key)
  wait(time)
  tab.key_up(key)
}

pub type Way = mouse | finger | key

pub fn hold_blow(tab: BrowserTab, way: Way) {
  match way {
    :mouse => {
      tab.hover("Blow")
      tab.pointer_down()
    }
    :finger => tab.finger_down("Blow", 10.0, 10.0)
    :key => tab.key_down("b")
  }
}

pub fn let_go_of_blow(tab: BrowserTab, way: Way) {
  match way {
    :mouse => tab.pointer_up()
    :finger => tab.finger_up()
    :key => tab.key_up("b")
  }
}

pub fn blow_for(tab: BrowserTab, time: Duration) {
  hold_blow(tab, :mouse)
  let_pass(tab, time)
  let_go_of_blow(tab, :mouse)
}

// Clicks or taps whatever is at this point of the window.
pub fn poke(tab: BrowserTab, at: (F64, F64), way: Way) {
  if way == :finger {
    tab.finger_down(css("html"), at.0, at.1)
    tab.finger_up()
  } else {
    tab.point_at(css("html"), at.0, at.1)
    tab.pointer_down()
    tab.pointer_up()
  }
}

// This is 2 cm from the pipe's end.
pub const neck = vec2(-11, 2)

pub fn with_footed_bubble() -> BrowserTab {
  tab = open_studio()
  blow_for(tab, 2s)
  use_tool(tab, "Flatten", vec2(-1, 2), 3s)
  wait(200ms)
  tab
}

// ## The shelf

pub fn saved_pieces(tab: BrowserTab) -> List<Keepsake> {
  json.decode<Collection>(tab.stored(:local, "shelf") else return []).pieces
}

pub fn shelve_gathers(tab: BrowserTab, count: Int) {
  for _ in 0..count {
    tab.click("Shelve")
    let_pass(tab, 4500ms)
  }
}

// The page hears this as another tab's shelving of seven gathers.
pub fn fill_shelf(tab: BrowserTab) {
  gather = json.decode<Collection>(shelf_before_lumps_and_gourds).pieces[0]
  full = Collection { pieces: List.filled(7, gather) }
  tab.store(:local, "shelf", json.encode(full))
}
