import json
import shading { Vec2, vec2 }
import test_tabs { BrowserTab, TestColor, becomes_true, css, open_blank_tab, open_tab, wait }
import ./colors { Color }
import ./glass/wall
import ./outline { Pose, outline }
import ./shelf { Keepsake, first_shelf, second_shelf }
import ./stage
import ./tools { end_of, sharpest_corner, spike_length }

with test_tabs

// This window shows the studio at five pixels to the centimeter.
fn open_to_watch() -> BrowserTab {
  tab = open_blank_tab()
  tab.add_gpu()
  tab.resize(512, 320)
  tab.visit("/")
  tab.set_frame_rate(10)
  tab.set_gpu_drawing(false)
  tab
}

fn open_studio() -> BrowserTab {
  tab = open_to_watch()
  tab.click("Torch")
  tab
}

// Drawing is slow without a real GPU, so it's only turned on when there's something to look at.
fn look(tab: BrowserTab) {
  tab.set_gpu_drawing(true)
  wait(200ms)
}

fn let_pass(tab: BrowserTab, time: Duration) {
  tab.set_gpu_drawing(false)
  wait(time)
}

fn blow_for(tab: BrowserTab, time: Duration) {
  hold_blow(tab, :mouse)
  let_pass(tab, time)
  let_go_of_blow(tab, :mouse)
}

fn in_window(at: Vec2) -> (F64, F64) { (256.0 + F64(at.x) * 5.0, 160.0 + F64(at.y) * 5.0) }

fn color_at(tab: BrowserTab, at: Vec2) -> TestColor {
  (x, y) = in_window(at)
  tab.color_at(css("canvas"), x, y)
}

fn point_at(tab: BrowserTab, at: Vec2) {
  (x, y) = in_window(at)
  tab.point_at(css("canvas"), x, y)
}

fn use_tool(tab: BrowserTab, tool: Str, at: Vec2, time: Duration) {
  tab.click(tool)
  point_at(tab, at)
  tab.pointer_down()
  let_pass(tab, time)
  tab.pointer_up()
}

fn grams(figure: Str) -> Int {
  figure.replace(",", "").replace(" g", "").to_int() else panic("not a weight")
}

fn is_molten(color: TestColor) -> Bool { color.r > 220 and color.b < 130 }

fn is_dark(color: TestColor) -> Bool { color.r < 130 and color.g < 90 and color.b < 90 }

test "a molten gather is on the end of the pipe, beside the furnace" {
  set_time_limit(480s)
  tab = open_studio()
  look(tab)
  expect is_molten(color_at(tab, vec2(-6.5, -2))) and is_molten(color_at(tab, vec2(-6.5, 6)))
  expect is_dark(color_at(tab, vec2(8, 2)))

  grip = color_at(tab, vec2(-42, 0.9))
  expect grip.r > color_at(tab, vec2(-42, 6)).r + 30
  expect color_at(tab, stage.furnace_at + vec2(7, 0)).r > 180
}

test "blowing turns the gather into a bubble, and keeps all of its glass" {
  set_time_limit(480s)
  tab = open_studio()
  expect tab.texts(css("dd"))
    == ["1,130 °C, soft", "15.3 mm", "sealed", "2,189 g", "2,189 g", "0 g"]

  hold_blow(tab, :mouse)
  let_pass(tab, 4s)
  look(tab)
  expect is_molten(color_at(tab, vec2(-1.4, -8.5))) and is_molten(color_at(tab, vec2(-1.4, 12.5)))
  expect not is_molten(color_at(tab, vec2(-6.5, -2)))
  expect tab.texts(css("dd"))[2..] == ["sealed", "2,189 g", "2,189 g", "0 g"]
}

test "tilting hangs the gather below the pipe, and reheating carries it to the furnace and back" {
  set_time_limit(480s)
  tab = open_studio()
  tab.type("Tilt", "100")
  let_pass(tab, 2s)
  look(tab)
  expect is_molten(color_at(tab, vec2(0, -7))) and is_dark(color_at(tab, vec2(-6.5, 6)))
  expect color_at(tab, stage.furnace_at + vec2(1.8, 5)).g < 170

  tab.click("Reheat")
  let_pass(tab, 2s)
  look(tab)
  expect is_dark(color_at(tab, vec2(0, -7)))
  expect color_at(tab, stage.furnace_at + vec2(1.8, 5)).g > 170

  let_pass(tab, 2s)
  look(tab)
  expect is_molten(color_at(tab, vec2(0.5, -2)))
}

test "each tool is drawn where it meets the glass" {
  set_time_limit(1920s)
  tab = open_studio()
  point_at(tab, vec2(0, 1.5))
  tab.pointer_down()
  let_pass(tab, 500ms)
  look(tab)
  expect color_at(tab, vec2(6, 1.5)).b > 230
  tab.pointer_up()

  for (tool, at) in [
    ("Pinch", vec2(-7, -11)), ("Flatten", vec2(3, -3)), ("Cut", vec2(-5.6, -9.5)),
  ] {
    expect color_at(tab, at).g < 75
    tab.click(tool)
    point_at(tab, vec2(-6.5, -3))
    look(tab)
    expect color_at(tab, at).g > 75
  }

  tab.click("Emerald")
  point_at(tab, vec2(-6.5, -3))
  look(tab)
  bar = color_at(tab, vec2(-4.4, -10.5))
  expect bar.g > bar.r + 40
}

test "a band of color goes all the way round the bubble" {
  set_time_limit(480s)
  tab = open_studio()
  blow_for(tab, 2s)
  use_tool(tab, "Cobalt", vec2(-4, -6), 1s)
  let_pass(tab, 8s)
  look(tab)
  (band, beside) = (color_at(tab, vec2(-4, 5)), color_at(tab, vec2(0, 3)))
  expect band.b > band.r + 20 and beside.r > beside.b + 20
}

test "a cut opens the hollow and drops an offcut, and the weights still add up" {
  set_time_limit(480s)
  tab = open_studio()
  use_tool(tab, "Cut", vec2(-5, 2), 0s)
  let_pass(tab, 2s)
  look(tab)
  expect is_dark(color_at(tab, vec2(-1, 2))) and is_molten(color_at(tab, vec2(11, 19.5)))

  [_, _, hollow, gathered, in_piece, in_offcuts] = tab.texts(css("dd")) else panic("six figures")
  expect hollow == "open" and 700 < grams(in_offcuts) < 1000
  expect grams(in_piece) + grams(in_offcuts) == grams(gathered)
}

test "the weights on the page add up after each of several cuts of a bubble" {
  set_time_limit(480s)
  tab = open_studio()
  blow_for(tab, 3s)
  var fallen = 0
  for at in [vec2(3, 2), vec2(-2, 2), vec2(-7, 2)] {
    use_tool(tab, "Cut", at, 0s)
    let_pass(tab, 500ms)
    [gathered, in_piece, in_offcuts] =
      tab.texts(css(".weight")).map(text => grams(text)) else panic("three weights")
    expect gathered == 2189 and in_piece + in_offcuts == 2189 and in_offcuts > fallen
    fallen = in_offcuts
  }
}

test "a shelved piece stands in the window in its own color, and a fresh gather follows it" {
  set_time_limit(480s)
  tab = open_studio()
  use_tool(tab, "Emerald", vec2(-6, -3), 1s)
  blow_for(tab, 3s)
  tab.click("Shelve")
  let_pass(tab, 3s)
  look(tab)
  expect color_at(tab, vec2(15, 2)).r > 150

  let_pass(tab, 4s)
  look(tab)
  (band, sky) = (color_at(tab, vec2(40, -23.5)), color_at(tab, vec2(32, -23.5)))
  expect band.g > band.r + 80 and sky.r > 170 and sky.b > 170
  beam = color_at(tab, vec2(40.5, -14))
  expect beam.g > color_at(tab, vec2(48.5, -14)).g + 20
  expect is_molten(color_at(tab, vec2(-6.5, -2)))
}

test "a gather reads as set three seconds after it's shelved, and weighs the same" {
  set_time_limit(480s)
  tab = open_studio()
  tab.click("Shelve")
  wait(3s)
  expect hottest(tab) < 700 and tab.texts(css("dd"))[0].ends_with("°C, set")
  expect tab.texts(css(".weight")) == ["2,189 g", "2,189 g", "0 g"]
}

test "a shelved piece is still there after a reload" {
  set_time_limit(480s)
  tab = open_studio()
  use_tool(tab, "Emerald", vec2(-6, -3), 1s)
  blow_for(tab, 3s)
  tab.click("Shelve")
  tab.reload()
  look(tab)
  band = color_at(tab, vec2(40, -23.5))
  expect band.g > band.r + 80
}

fn has_band(tab: BrowserTab, slot: Int, is_its_color: fn(TestColor) -> Bool) -> Bool {
  foot = stage.slot(slot, stage.slot_count, stage.camera(1.6)).foot
  List.filled_by(10, k => foot - vec2(0, F32(k + 2))).any(at => is_its_color(color_at(tab, at)))
}

test "the next visit has every piece, however it was shelved and in whichever tab" {
  set_time_limit(960s)
  (one, other) = (open_studio(), open_studio())
  use_tool(one, "Ruby", vec2(-6, -3), 1s)
  use_tool(other, "Emerald", vec2(-6, -3), 1s)
  one.click("Shelve")
  other.click("Watch the gaffer")
  other.close()
  let_pass(one, 5s)
  use_tool(one, "Cobalt", vec2(-6, -3), 1s)
  let_pass(one, 92s)
  one.close()

  next = open_to_watch()
  look(next)
  expect has_band(next, 5, color => color.r > color.g + 60)
  expect has_band(next, 6, color => color.g > color.b + 60 and color.g > color.r + 60)
  expect has_band(next, 7, color => color.b > color.g + 60)
}

test "the studio still opens if what was saved is damaged, and leaves that alone" {
  set_time_limit(480s)
  damaged = `{"pieces":[{"form":"bowl","cells":[],"turn":0}]}`
  tab = open_to_watch()
  tab.store(:local, "shelf", damaged)
  tab.reload()
  let_pass(tab, 7s)
  expect tab.is_visible("A plate begins as a bubble.") and tab.stored(:local, "shelf") == damaged
}

test "a shelf that an earlier version saved is kept as it was, and can be added to" {
  set_time_limit(480s)
  old_shelf = each(first_shelf, second_shelf)
  tab = open_to_watch()
  tab.store(:local, "shelf", old_shelf)
  tab.reload()
  shelve_gathers(tab, 1)
  pieces = saved_pieces(tab)
  expect pieces.size == 4 and pieces[..3] == json.decode<Collection>(old_shelf).pieces
}

fn shelve_gathers(tab: BrowserTab, count: Int) {
  for _ in 0..count {
    tab.click("Shelve")
    let_pass(tab, 4500ms)
  }
}

test "a tab that slept through another's shelving doesn't write over it" {
  set_time_limit(480s)
  tab = open_studio()
  shelve_gathers(tab, 1)
  one_piece = tab.stored(:local, "shelf")
  tab.store(:local, "shelf", none)
  tab.hide()
  tab.store(:local, "shelf", one_piece, is_heard: false)
  tab.show()
  shelve_gathers(tab, 1)
  expect json.decode<Collection>(tab.stored(:local, "shelf") else "").pieces.size == 2
}

test "a visitor with seven pieces is asked before an eighth is shelved, and the glass waits" {
  set_time_limit(480s)
  tab = open_studio()
  shelve_gathers(tab, 7)
  for button in ["Shelve", "Watch the gaffer"] {
    blow_for(tab, 1s)
    tab.click(button)
    figures = tab.texts(css("dd"))
    wait(2s)
    expect tab.is_visible("Replace the oldest visitor's piece?")
    tab.click("Not now")
    expect figures.size == 6 and tab.texts(css("dd")) == figures
    expect not tab.is_visible("The flask cools, and goes on the shelf.")

    tab.click(button)
    tab.click("Replace it")
    expect tab.is_visible("The flask cools, and goes on the shelf.")
    wait(5s)
  }
}

// The light that a pixel's channel stands for, before the film and the screen squeezed it.
fn light_of(level: Int) -> F64 { -(1.0 - (F64(level) / 255.0).pow(2.2)).ln() }

fn green_over_red(color: TestColor) -> F64 { light_of(color.g) / light_of(color.r) }

// Clear glass takes out more red than green, and has no dye whose mottling could pass for a tint.
test "on the shelf, a thick lump has a deeper tint than a thin bubble of the same glass" {
  set_time_limit(480s)
  tab = open_studio()
  tab.click("Shelve")
  let_pass(tab, 5s)
  blow_for(tab, 6s)
  tab.click("Shelve")
  let_pass(tab, 7s)
  look(tab)

  sky = green_over_red(color_at(tab, vec2(34.5, -21)))
  lump = green_over_red(color_at(tab, vec2(28.7, -21))) / sky
  bubble = green_over_red(color_at(tab, vec2(43, -21))) / sky
  expect bubble > 1.1
  expect lump > 1.4 * bubble
}

test "the gaffer is at work when the page opens, and hands over the pipe" {
  set_time_limit(480s)
  tab = open_to_watch()
  let_pass(tab, 7s)
  expect tab.is_visible("A plate begins as a bubble.")

  tab.click("Try it yourself")
  let_pass(tab, 1s)
  expect tab.is_visible("Hold the torch to the glass, then blow. The hottest wall swells first.")
  tab.click("Watch the gaffer")
  expect tab.is_visible("A first puff opens up the hollow.")
}

test "the keys take over the pipe, and can spin an opened bubble into a plate" {
  set_time_limit(480s)
  tab = open_to_watch()
  for _ in 0..6 {
    tab.press("b")
    wait(500ms)
  }

  tab.press("4")
  point_at(tab, vec2(3, 2))
  tab.pointer_down()
  tab.pointer_up()
  tab.press("r")
  wait(3s)
  for _ in 0..9 { tab.press("d") }
  wait(7s)
  expect tab.value("Spin") == "100"

  tab.click("Shelve")
  wait(200ms)
  expect tab.is_visible("The plate cools, and goes on the shelf.") and tab.value("Spin") == "20"
}

test "breath goes straight through an opened piece" {
  set_time_limit(480s)
  tab = open_studio()
  use_tool(tab, "Cut", vec2(-5, 2), 1s)
  hold_blow(tab, :mouse)
  let_pass(tab, 3s)
  look(tab)
  expect color_at(tab, vec2(0, 2)).b > color_at(tab, vec2(0, 10)).b + 40
  expect is_molten(color_at(tab, vec2(-6.5, -2))) and is_dark(color_at(tab, vec2(-6.5, -8)))
  expect tab.is_visible("It's open, so your breath goes straight through. Spin it instead.")
}

test "a cut throws sparks" {
  set_time_limit(480s)
  tab = open_studio()
  use_tool(tab, "Cut", vec2(-5, 2), 100ms)
  look(tab)

  // A spark is only a pixel wide, so this looks along a row that's clear of the shears.
  row = List.filled_by(20, k => vec2(-2.1 + F32(k) / 5, -9.3))
  expect row.any(at => color_at(tab, at).r > 160)
}

test "the piece is still there after the GPU has been lost and found" {
  set_time_limit(480s)
  tab = open_studio()
  blow_for(tab, 4s)
  wait(1s)
  tab.lose_gpu(missing_for: 1s)
  wait(3s)
  look(tab)
  expect color_at(tab, vec2(-1.4, 11)).r > color_at(tab, vec2(-1.4, 16)).r + 30
}

test "the controls fit a phone" {
  set_time_limit(480s)
  tab = open_studio()
  tab.resize(390, 800)
  labels = tab.texts(css(".dock button:not(.swatch)")) + ["Ruby", "Lace", "Spin", "Tilt"]
  expect ["Torch", "Punty", "Open", "Blow", "Gather", "Watch the gaffer"].all(it => labels.has(it))
  placard = tab.bounding_box(css(".placard"))
  for label in labels {
    box = tab.bounding_box(label)
    expect box.x >= 0 and box.x + box.width <= 390 and box.y > 600
    expect box.y >= placard.y + placard.height and box.y + box.height <= 800
  }
}

test "a browser without WebGPU is told what it needs" {
  tab = open_tab("/")
  wait(100ms)
  expect tab.is_visible("This page needs WebGPU.")
}

// ## Pressing and holding

fn is_blowing(tab: BrowserTab) -> Bool { tab.count(css(".working", text: "Blow")) == 1 }

test "letting go of Blow stops the breath" {
  set_time_limit(480s)
  tab = open_studio()
  blow_for(tab, 2s)
  wait(200ms)
  expect not is_blowing(tab)
}

type Way = mouse | finger | key

fn hold_blow(tab: BrowserTab, way: Way) {
  match way {
    :mouse => {
      tab.hover("Blow")
      tab.pointer_down()
    }
    :finger => tab.finger_down("Blow", 10.0, 10.0)
    :key => tab.key_down("b")
  }
}

fn let_go_of_blow(tab: BrowserTab, way: Way) {
  match way {
    :mouse => tab.pointer_up()
    :finger => tab.finger_up()
    :key => tab.key_up("b")
  }
}

test "breath is held for as long as its button or key, and for a puff at least" {
  set_time_limit(480s)
  way = each(Way.all)
  tab = open_studio()
  for tenths_held in [0, 3, 15] {
    hold_blow(tab, way)
    tab.press("1")
    for tenth in 0..20 {
      if tenth == tenths_held { let_go_of_blow(tab, way) }
      wait(100ms)

      // A puff ends partway through the sixth tenth of a second.
      if tenth != 5 { expect is_blowing(tab) == (tenth < max(tenths_held, 5)) }
    }
  }
}

test "Enter on Blow gives a puff, and a key that's let go in another window doesn't stick" {
  set_time_limit(480s)
  tab = open_studio()
  tab.press_in("Blow", "enter")
  wait(300ms)
  expect is_blowing(tab)

  tab.key_down("b")
  wait(1s)
  tab.hide()
  tab.show()
  wait(200ms)
  expect not is_blowing(tab)
}

fn hottest(tab: BrowserTab) -> Int {
  tab.texts(css("dd"))[0].cut(' ').0.replace(",", "").to_int() else panic("not a temperature")
}

test "the torch is held for as long as its own finger, whatever another does" {
  set_time_limit(480s)
  tab = open_studio()
  (x, y) = in_window(vec2(-3, 2))
  tab.finger_down(css("canvas"), x, y)
  tab.finger_down(css("canvas"), 480.0, 40.0, finger: 2)
  tab.finger_up(finger: 2)
  wait(3s)
  heated = hottest(tab)
  expect heated > 1150

  tab.finger_up()
  wait(1s)
  expect hottest(tab) < heated
}

test "a right click doesn't cut the glass" {
  set_time_limit(480s)
  tab = open_studio()
  tab.click("Cut")
  point_at(tab, vec2(-5, 2))
  tab.right_click(css("canvas"))
  wait(200ms)
  expect tab.texts(css("dd"))[2] == "sealed"
}

// Two tabs that are opened together stay alike, so any difference is the click's doing.
test "a right click on any button, or on the glass with any tool, changes nothing" {
  set_time_limit(480s)
  (tab, untouched) = (open_studio(), open_studio())
  for label in tab.texts(css(".controls button:not(.swatch)")) {
    if label is "Torch" | "Pinch" | "Flatten" | "Cut" | "Punty" | "Open" {
      tab.click(label)
      untouched.click(label)
    }

    tab.right_click(label)
    point_at(tab, vec2(-3, 2))
    tab.right_click(css("canvas"))
    wait(600ms)
    expect tab.texts(css("dd")) == untouched.texts(css("dd"))
  }
}

// ## What the controls show

test "the Spin slider stays where it's put while a piece is being shelved" {
  set_time_limit(480s)
  tab = open_studio()
  tab.click("Shelve")
  tab.type("Spin", "100")
  wait(500ms)
  expect tab.value("Spin") == "100"
}

test "whenever a visitor sets the controls, they show it at once and go on showing it" {
  set_time_limit(480s)
  tab = open_studio()
  for before in ["Gather", "Shelve", "Watch the gaffer"] {
    tab.click(before)
    wait(200ms)
    tab.click("Pinch")
    tab.type("Tilt", "40")
    for _ in 0..3 { tab.press_in("Spin", "right") }
    for _ in 0..6 {
      expect tab.texts(css("[aria-pressed=true]")) == ["Pinch"]
      expect tab.value("Tilt") == "40" and tab.value("Spin") == "35"
      wait(1s)
    }
  }
}

test "whenever a visitor takes the pipe, it isn't with a tool that the gaffer's was hiding" {
  set_time_limit(480s)
  tab = open_studio()
  for tool in ["Cut", "Pinch", "Flatten", "Punty", "Open", "Ruby"] {
    tab.click("Gather")
    tab.click(tool)
    tab.click("Watch the gaffer")

    // He picks up a color after his first puff, which can be over in 780 ms.
    wait(600ms)
    expect tab.texts(css("[aria-pressed=true]")) == ["Torch"]
    point_at(tab, vec2(-5, 2))
    tab.pointer_down()
    tab.pointer_up()
    wait(300ms)
    expect tab.texts(css("dd"))[2] == "sealed"
      and tab.texts(css("[aria-pressed=true]")) == ["Torch"]
  }
}

// ## With only a keyboard

test "the keyboard alone can cut a bubble open" {
  set_time_limit(480s)
  tab = open_to_watch()
  for key in ["b", "4", "f"] {
    tab.press(key)
    wait(600ms)
  }

  expect tab.texts(css("dd"))[2] == "open"
}

// Moves the tool by these keys, and then holds it to the glass for two seconds.
fn use_by_keys(tab: BrowserTab, tool: Str, key: Str, presses: Int) {
  tab.press_in(tool, "enter")
  for _ in 0..presses { tab.press(key) }
  tab.key_down("f")
  let_pass(tab, 2s)
  tab.key_up("f")
  wait(100ms)
}

test "the keyboard alone can use every tool on the page" {
  set_time_limit(480s)
  (tab, untouched) = (open_to_watch(), open_to_watch())
  tools = tab.texts(css("[aria-label=Tools] button"))
  expect tools.size >= 6
  for tool in tools {
    tab.press_in("Gather", "enter")
    untouched.press_in("Gather", "enter")
    wait(1s)

    // Open has nothing to do until there's a mouth that's narrower than the piece.
    if tool == "Open" {
      for key in List.filled(16, "e") + List.filled(6, "b") + ["4", "f"] {
        for either in [tab, untouched] { either.press(key) }
        if key != "e" { wait(500ms) }
      }
    }

    expect tab.texts(css("dd")) == untouched.texts(css("dd"))

    // A change of shape only shows in the figures once the glass is blown.
    use_by_keys(tab, tool, "q", 2)
    for _ in 0..2 { untouched.press("q") }
    for either in [tab, untouched] { either.key_down("b") }
    wait(3s)
    for either in [tab, untouched] { either.key_up("b") }
    expect tab.texts(css("dd")) != untouched.texts(css("dd"))
  }
}

test "the keyboard alone can aim anywhere from the tip to the pipe" {
  set_time_limit(480s)
  tab = open_to_watch()
  use_by_keys(tab, "Cut", "e", 15)
  expect 0 < grams(tab.texts(css(".weight"))[2]) < 20
  use_by_keys(tab, "Cut", "q", 25)
  expect 950 < grams(tab.texts(css(".weight"))[1]) < 1250
  use_by_keys(tab, "Cut", "q", 30)
  expect grams(tab.texts(css(".weight"))[1]) < 200
}

test "the keyboard alone can add a band of color" {
  set_time_limit(480s)
  tab = open_to_watch()
  use_by_keys(tab, "Cobalt", "q", 15)
  tab.press_in("Shelve", "enter")
  cells = json.decode<Collection>(tab.stored(:local, "shelf") else "").pieces[0].cells
  expect 1 <= cells.count(cell => cell.stain.dye.r > 4) <= 4
}

test "the keyboard alone can make a stem and a smooth, flat foot" {
  set_time_limit(480s)
  tab = open_to_watch()
  tab.click("Try it yourself")
  tab.key_down("b")
  wait(2s)
  tab.key_up("b")
  for _ in 0..2 { tab.press("e") }
  hold_by_keys(tab, "1", 5s)
  hold_by_keys(tab, "2", 5s)
  hold_by_keys(tab, "3", 10s)
  expect figures(tab)[2..] == ["sealed", "2,402 g", "2,402 g", "0 g"]

  tab.press_in("Shelve", "enter")
  edges = outline(saved_pieces(tab)[0].cells, Pose { at: Vec2.zero() }, wall.collar_radius)
  expect edges.all(edge => edge.thickness < 8)
  expect sharpest_corner(edges) < 45 and spike_length(edges) < 0.1
  expect end_of(edges).flat_radius > 1.5
}

// ## Walking away

fn saved_pieces(tab: BrowserTab) -> List<Keepsake> {
  json.decode<Collection>(tab.stored(:local, "shelf") else return []).pieces
}

fn caption(tab: BrowserTab) -> Text { tab.texts(css(".caption span"))[0] }

// He has the pipe, and isn't just waiting for a piece to cool.
fn is_gaffer_at_work(tab: BrowserTab) -> Bool {
  tab.is_visible("Try it yourself") and not caption(tab).ends_with("goes on the shelf.")
}

test "the gaffer discards a bubble that's left when the shelf is full, and the seven stay" {
  set_time_limit(960s)
  tab = open_studio()
  shelve_gathers(tab, 7)
  seven = saved_pieces(tab)
  blow_for(tab, 2s)
  wait(85s)
  expect caption(tab) == "Below 700 °C nothing flows. Reheat it, or shelve your flask."
  wait(15s)
  expect is_gaffer_at_work(tab)

  expect becomes_true(60s, () => caption(tab).ends_with("goes on the shelf."))
  expect seven.size == 7 and saved_pieces(tab) == seven
  tab.reload()
  let_pass(tab, 1s)
  expect saved_pieces(tab) == seven
}

// Leaves a bubble on the pipe and the question up, and returns the seven pieces on the shelf.
fn bring_up_question(tab: BrowserTab) -> List<Keepsake> {
  shelve_gathers(tab, 7)
  blow_for(tab, 2s)
  tab.click("Shelve")
  saved_pieces(tab)
}

fn is_asking(tab: BrowserTab) -> Bool { tab.is_visible("Replace the oldest visitor's piece?") }

test "a question that's left unanswered closes as a no, and the gaffer takes the pipe" {
  set_time_limit(960s)
  tab = open_studio()
  seven = bring_up_question(tab)
  wait(85s)
  expect is_asking(tab)
  wait(15s)
  expect not is_asking(tab) and is_gaffer_at_work(tab)
  expect seven.size == 7 and saved_pieces(tab) == seven
}

test "a visitor who answers no keeps the pipe, with a fresh 90 seconds" {
  set_time_limit(960s)
  tab = open_studio()
  seven = bring_up_question(tab)
  wait(85s)
  tab.click("Not now")
  wait(85s)
  expect caption(tab) == "Below 700 °C nothing flows. Reheat it, or shelve your flask."
  wait(6s)
  expect is_gaffer_at_work(tab) and saved_pieces(tab) == seven
}

// The page hears this as another tab's shelving of seven gathers.
fn fill_shelf(tab: BrowserTab) {
  full = Collection { pieces: List.filled(7, json.decode<Collection>(first_shelf).pieces[0]) }
  tab.store(:local, "shelf", json.encode(full))
}

test "however a visitor leaves, and however slow the screen, the gaffer is at work in 100 seconds" {
  set_time_limit(960s)
  tab = open_studio()
  if each(false, true) { fill_shelf(tab) }
  tab.set_frame_rate(1)
  for last_press in ["Blow", "Reheat", "Shelve", "Gather", "Watch the gaffer"] {
    before = saved_pieces(tab)
    tab.click("Gather")
    tab.type("Spin", "60")
    wait(2s)
    tab.click(last_press)
    expect becomes_true(100s, () => is_gaffer_at_work(tab))
    expect not is_asking(tab) and saved_pieces(tab)[..before.size] == before
  }
}

test "a control that's let go behind the question doesn't keep the gaffer away" {
  set_time_limit(960s)
  tab = open_studio()
  fill_shelf(tab)
  tab.set_frame_rate(1)
  for way in Way.all {
    hold_blow(tab, way)
    wait(2s)
    tab.press_in("Shelve", "enter")
    expect is_asking(tab)
    let_go_of_blow(tab, way)
    tab.press("escape")
    expect becomes_true(100s, () => is_gaffer_at_work(tab))
  }
}

test "a question stays up for 90 seconds, however late it's asked and whatever keys are pressed" {
  set_time_limit(480s)
  tab = open_studio()
  fill_shelf(tab)
  blow_for(tab, 2s)
  tab.set_frame_rate(1)
  wait(80s)
  tab.click("Watch the gaffer")
  wait(87s)
  tab.press("b")
  expect is_asking(tab)
  wait(4s)
  expect not is_asking(tab) and is_gaffer_at_work(tab)
}

test "time in a hidden tab doesn't cost a visitor the pipe" {
  set_time_limit(480s)
  tab = open_studio()
  blow_for(tab, 2s)
  tab.hide()
  wait(10m)
  tab.show()
  tab.set_frame_rate(1)
  wait(85s)
  expect tab.is_visible("Watch the gaffer")
  expect becomes_true(15s, () => is_gaffer_at_work(tab))
}

test "one yes replaces just the oldest piece, even if two tabs are asking at once" {
  set_time_limit(960s)
  one = open_studio()
  seven = bring_up_question(one)
  other = open_studio()
  blow_for(other, 1s)
  other.click("Watch the gaffer")
  expect is_asking(one) and is_asking(other)

  one.click("Replace it")
  wait(1s)
  after_one = saved_pieces(one)
  expect after_one.size == 7 and after_one[..6] == seven[1..] and not seven.has(after_one[6])

  other.click("Replace it")
  wait(1s)
  after_both = saved_pieces(one)
  expect after_both.size == 7 and after_both[..6] == after_one[1..]
}

// ## Just after an answer

fn open_in_window(
  width: Int,
  height: Int,
  is_touch_screen: Bool = false,
  browser: Str = "tab",
) -> BrowserTab {
  tab = open_blank_tab(browser: browser)
  tab.add_gpu()
  if is_touch_screen { tab.add_touch_screen() }
  tab.resize(width, height)
  tab.visit("/")
  tab.set_frame_rate(10)
  tab.set_gpu_drawing(false)
  tab
}

fn middle_of(tab: BrowserTab, target: Str) -> (F64, F64) {
  box = tab.bounding_box(target)
  (box.x + box.width / 2.0, box.y + box.height / 2.0)
}

// Clicks or taps whatever is at this point of the window.
fn poke(tab: BrowserTab, at: (F64, F64), way: Way) {
  if way == :finger {
    tab.finger_down(css("html"), at.0, at.1)
    tab.finger_up()
  } else {
    tab.point_at(css("html"), at.0, at.1)
    tab.pointer_down()
    tab.pointer_up()
  }
}

fn hold_key(tab: BrowserTab, key: Str, time: Duration) {
  tab.key_down(key)
  wait(time)
  tab.key_up(key)
}

test "a double click or tap on Not now keeps the piece whole, and a later one works it" {
  set_time_limit(480s)
  (width, height, way) = each((1280, 720, Way.mouse), (390, 800, Way.finger))
  tab = open_in_window(width, height, is_touch_screen: way == :finger)
  fill_shelf(tab)
  seven = saved_pieces(tab)
  for tool in ["Cut", "Punty"] {
    tab.click("Gather")
    hold_key(tab, "b", 3s)
    tab.click(tool)
    tab.click("Shelve")
    not_now = middle_of(tab, "Not now")
    if way == :finger { tab.tap("Not now") } else { tab.click("Not now") }
    wait(150ms)
    poke(tab, not_now, way)
    wait(1s)
    expect not is_asking(tab) and not is_open(tab) and figures(tab)[5] == "0 g"
    expect saved_pieces(tab) == seven

    poke(tab, not_now, way)
    wait(200ms)
    expect is_open(tab)
  }
}

// All that a press could change, which the passing of a moment doesn't.
fn settings(tab: BrowserTab) -> List<Text> {
  figures(tab)[2..]
    + tab.texts(css(".caption button, [aria-pressed=true], .working, [aria-label=Time], dialog"))
    + [tab.value("Spin"), tab.value("Tilt"), "{saved_pieces(tab).size}"]
}

// In the smaller window, the question lies over the controls too.
test "for half a second after any answer, no press does anything where the question was" {
  set_time_limit(960s)
  (width, height, way) = each((512, 320, Way.mouse), (320, 240, Way.mouse), (320, 240, Way.finger))
  tab = open_in_window(width, height)
  fill_shelf(tab)
  for asker in ["Shelve", "Watch the gaffer"] {
    for answer in ["Not now", "escape", "Replace it"] {
      tab.press_in("Gather", "enter")
      tab.press("4")
      hold_key(tab, "b", 1s)
      tab.press_in(asker, "enter")
      box = tab.bounding_box(css("dialog"))
      tab.set_frame_rate(30)
      if answer == "escape" { tab.press(answer) } else { tab.click(answer) }
      wait(160ms)
      before = settings(tab)
      for across in [0.2, 0.5, 0.8] {
        for down in [0.5, 0.8, 0.95] {
          poke(tab, (box.x + across * box.width, box.y + down * box.height), way)
          wait(40ms)
          expect settings(tab) == before
        }
      }

      tab.set_frame_rate(10)
      if answer == "Replace it" { wait(4s) }
    }
  }
}

// ## What counts as work

test "a tap on the bare room saves nothing, but a band of color does" {
  set_time_limit(960s)
  tab = open_to_watch()
  for (tool, at, count) in [("Torch", vec2(30, 2), 0), ("Cobalt", vec2(-6, -3), 1)] {
    tab.set_frame_rate(10)
    tab.click("Try it yourself")
    wait(1s)
    use_tool(tab, tool, at, 300ms)
    tab.set_frame_rate(1)
    wait(100s)
    expect is_gaffer_at_work(tab) and saved_pieces(tab).size == count
  }
}

test "a tap on the bare room takes the pipe from the gaffer, but doesn't save his half-made plate" {
  set_time_limit(480s)
  tab = open_to_watch()
  wait(7s)
  expect caption(tab) == "A plate begins as a bubble."
  point_at(tab, vec2(32, 2))
  tab.pointer_down()
  tab.pointer_up()
  wait(1s)
  expect not is_gaffer_at_work(tab)

  tab.set_frame_rate(1)
  wait(99s)
  expect is_gaffer_at_work(tab) and saved_pieces(tab).is_empty()
}

// ## Mishaps

fn is_open(tab: BrowserTab) -> Bool { tab.texts(css("dd"))[2] == "open" }

fn with_reheated_bubble(breath: Duration) -> BrowserTab {
  tab = open_to_watch()
  tab.click("Try it yourself")
  blow_for(tab, breath)
  tab.click("Reheat")
  wait(3s)
  tab
}

test "a burst is announced for four seconds, and then the set stub gets advice, with Blow held" {
  set_time_limit(480s)
  tab = with_reheated_bubble(4s)
  hold_blow(tab, :mouse)
  expect becomes_true(20s, () => is_open(tab))
  for _ in 0..38 {
    expect caption(tab) == "The bubble burst."
    wait(100ms)
  }

  wait(300ms)
  expect is_blowing(tab) and caption(tab).starts_with("Below 700 °C nothing flows.")
}

fn hang_until_it_drops(tab: BrowserTab) {
  tab.type("Tilt", "100")
  expect becomes_true(20s, () => is_open(tab))
  expect caption(tab) == "The glass tore away."
}

test "a hanging bubble that drops is said to tear away, until Gather is pressed" {
  set_time_limit(480s)
  tab = with_reheated_bubble(2s)
  hang_until_it_drops(tab)
  tab.click("Gather")
  expect caption(tab).starts_with("Hold the torch")
}

test "Shelve ends the words about a mishap, even if there's no room for the piece" {
  set_time_limit(480s)
  tab = with_reheated_bubble(2s)
  fill_shelf(tab)
  hang_until_it_drops(tab)
  tab.click("Shelve")
  tab.click("Not now")
  expect is_open(tab) and caption(tab) != "The glass tore away."
}

// ## The punty

fn with_footed_bubble() -> BrowserTab {
  tab = open_studio()
  blow_for(tab, 2s)
  use_tool(tab, "Flatten", vec2(-1, 2), 3s)
  wait(200ms)
  tab
}

// This is 2 cm from the pipe's end.
const neck = vec2(-11, 2)

test "the punty shows its line, and then holds a flask by its base on a solid rod" {
  set_time_limit(960s)
  tab = with_footed_bubble()
  tab.click("Punty")
  point_at(tab, neck)
  look(tab)

  // The line joins the outer ends of the break, which slants back from the middle of the wall.
  across = List.filled_by(10, k => vec2(-11.7, 1.1 + F32(k) / 5))
  expect across.any(at => color_at(tab, at).b > 130) and color_at(tab, vec2(-16, 2)).r < 70

  // The rod comes from the far side at first.
  tab.pointer_down()
  look(tab)
  expect color_at(tab, vec2(4, 2)).r > 200 and color_at(tab, vec2(20, 1.4)).r > 130

  let_pass(tab, 2600ms)
  look(tab)
  tab.pointer_up()
  expect [-16, -15, -14, -13].all(x => color_at(tab, vec2(F32(x), 2)).r > 110)
  expect is_molten(color_at(tab, vec2(-13, -2))) and is_molten(color_at(tab, vec2(-13, 6)))
  [_, _, hollow, gathered, in_piece, in_offcuts] = tab.texts(css("dd")) else panic("six figures")
  expect hollow == "open" and 50 <= grams(in_offcuts) <= 200
  expect grams(in_piece) + grams(in_offcuts) == grams(gathered)

  tab.click("Shelve")
  expect caption(tab) == "The flask cools, and goes on the shelf."
}

test "a piece that's left in the middle of a transfer is saved, and comes back as it was" {
  set_time_limit(480s)
  tab = with_footed_bubble()
  use_tool(tab, "Punty", neck, 0s)
  wait(200ms)
  tab.set_frame_rate(1)
  wait(100s)
  pieces = saved_pieces(tab)
  expect is_gaffer_at_work(tab) and not is_open(tab)
  expect pieces.map(piece => (piece.form.name, piece.holder.name)) == [("flask", "punty")]

  // Shelving another saves what the page has read back.
  tab.reload()
  shelve_gathers(tab, 1)
  expect saved_pieces(tab).size == 2 and saved_pieces(tab)[..1] == pieces
}

test "Gather in the middle of a transfer gives a sealed gather, even if F is still held" {
  set_time_limit(480s)
  tab = with_footed_bubble()
  tab.press("5")
  tab.press("q")
  tab.key_down("f")
  wait(800ms)
  expect is_open(tab)
  tab.press_in("Gather", "enter")
  wait(3s)
  expect tab.texts(css("dd"))[2..] == ["sealed", "2,402 g", "2,402 g", "0 g"]
}

test "the keyboard alone can make a cup" {
  set_time_limit(480s)
  tab = open_to_watch()
  tab.key_down("b")
  wait(2s)
  tab.key_up("b")
  hold_by_keys(tab, "3", 3s)
  for _ in 0..38 { tab.press("q") }
  hold_by_keys(tab, "5", 2s)
  offcuts = grams(tab.texts(css(".weight"))[2])

  tab.press("r")
  wait(4s)
  for _ in 0..35 { tab.press("e") }
  hold_by_keys(tab, "6", 6s)
  expect 50 <= offcuts <= 200 and grams(tab.texts(css(".weight"))[2]) == offcuts
  tab.press_in("Shelve", "enter")
  expect caption(tab) == "The cup cools, and goes on the shelf."
}

fn hold_by_keys(tab: BrowserTab, tool_key: Str, time: Duration) {
  tab.press(tool_key)
  tab.key_down("f")
  wait(time)
  tab.key_up("f")
  wait(200ms)
}

test "a finger alone can make a cup on a phone" {
  set_time_limit(480s)
  tab = open_blank_tab()
  tab.add_gpu()
  tab.add_touch_screen()
  tab.resize(390, 800)
  tab.visit("/")
  tab.set_frame_rate(10)
  tab.set_gpu_drawing(false)
  hold_blow(tab, :finger)
  wait(2s)
  let_go_of_blow(tab, :finger)
  for (button, x, time) in [
    ("Flatten", -1.0, 3s),
    ("Punty", -11.0, 0s),
    ("Reheat", 20.0, 2s),
    ("Open", -4.0, 6s),
  ] {
    tab.tap(button)

    // This window shows 54 cm of the studio across its width.
    tab.finger_down(css("canvas"), 195.0 + x * 390.0 / 54.0, 414.0)
    wait(time)
    tab.finger_up()
    wait(2s)
  }

  tab.tap("Shelve")
  expect caption(tab) == "The cup cools, and goes on the shelf."
}

test "the page says why breath and a second press do nothing on the punty" {
  set_time_limit(480s)
  tab = with_footed_bubble()
  use_tool(tab, "Punty", neck, 2s)
  hold_blow(tab, :key)
  wait(2s)
  expect caption(tab) == "A punty is solid, so you can't blow through it."
  let_go_of_blow(tab, :key)

  weights = tab.texts(css(".weight"))
  use_tool(tab, "Punty", vec2(-6, 2), 0s)
  wait(2s)
  expect caption(tab) == "It's already on the punty." and tab.texts(css(".weight")) == weights
}

test "a press of the punty counts even in the frame that another ends, but picking it up doesn't" {
  set_time_limit(480s)
  tab = open_studio()
  point_at(tab, neck)
  tab.pointer_down()
  wait(500ms)
  tab.press("5")
  wait(500ms)
  expect not is_open(tab)

  tab.pointer_up()
  tab.pointer_down()
  wait(200ms)
  expect is_open(tab)
}

// ## Pausing

fn figures(tab: BrowserTab) -> List<Text> { tab.texts(css("dd")) }

fn is_paused(tab: BrowserTab) -> Bool {
  reads_paused = caption(tab) == "Paused. Press P or Resume to go on."
  expect tab.is_visible("Resume") == reads_paused and tab.is_visible("Pause") != reads_paused
  reads_paused
}

// Pauses for this long, in which no figure may change, and then resumes.
fn pause_for(tab: BrowserTab, time: Duration) {
  before = figures(tab)
  tab.click("Pause")
  wait(time)
  expect is_paused(tab) and figures(tab) == before
  tab.click("Resume")
  expect not is_paused(tab)
}

test "a bubble that's paused for 40 seconds is as hot afterward as one that wasn't" {
  set_time_limit(480s)
  (tab, unpaused) = (open_studio(), open_studio())
  blow_for(unpaused, 4s)
  wait(5s)
  usual = hottest(unpaused)
  unpaused.close()

  tab.reload()
  tab.click("Torch")
  blow_for(tab, 4s)
  pause_for(tab, 40s)
  wait(5s)
  expect figures(tab)[0].ends_with("soft") and (hottest(tab) - usual).abs() <= 20
}

// These run through the pipe, and down across the gather and the air below it.
fn colors_of_bench(tab: BrowserTab) -> List<TestColor> {
  look(tab)
  [vec2(-30, 2), vec2(-6, -2), vec2(-5, 6), vec2(-5, 8), vec2(-5, 9), vec2(-5, 11)].map(
    at => color_at(tab, at)
  )
}

test "a paused gather stops sagging, and Spin and Tilt move nothing until Resume" {
  set_time_limit(960s)
  tab = open_studio()
  tab.type("Spin", "0")
  wait(1s)
  tab.click("Pause")
  before = colors_of_bench(tab)
  let_pass(tab, 10s)
  tab.type("Spin", "100")
  tab.type("Tilt", "100")
  wait(10s)
  expect is_paused(tab) and tab.value("Spin") == "100" and tab.value("Tilt") == "100"
  expect colors_of_bench(tab) == before and is_molten(before[2])

  tab.click("Resume")
  let_pass(tab, 2s)
  expect is_dark(colors_of_bench(tab)[2])
}

test "a transfer that's paused takes the rest of its time afterward, and leaves one offcut" {
  set_time_limit(480s)
  tab = open_studio()
  blow_for(tab, 2s)
  use_tool(tab, "Punty", neck, 0s)
  wait(500ms)
  weights = tab.texts(css(".weight"))
  pause_for(tab, 10s)

  // The shears do nothing until it's over.
  use_tool(tab, "Cut", vec2(-6, 2), 0s)
  wait(1500ms)
  expect grams(weights[2]) > 0 and tab.texts(css(".weight")) == weights
  use_tool(tab, "Cut", vec2(-6, 2), 0s)
  wait(300ms)
  expect grams(tab.texts(css(".weight"))[2]) > grams(weights[2])
}

test "the gaffer keeps the pipe through a pause, and a pause isn't a visitor's work" {
  set_time_limit(480s)
  tab = open_to_watch()
  wait(7s)
  pause_for(tab, 30s)
  tab.press("p")
  expect is_paused(tab) and tab.is_visible("Try it yourself")
  tab.press("p")
  expect caption(tab) == "A plate begins as a bubble."
  expect becomes_true(30s, () => caption(tab).ends_with("goes on the shelf."))
  expect caption(tab).starts_with("The plate") and tab.is_visible("Try it yourself")

  wait(5s)
  tab.click("Try it yourself")
  pause_for(tab, 1s)
  wait(1s)
  tab.click("Watch the gaffer")
  wait(1s)
  expect is_gaffer_at_work(tab) and saved_pieces(tab).is_empty()
}

test "a piece on show waits out a pause, and a reload ends the pause and keeps the piece" {
  set_time_limit(480s)
  tab = open_studio()
  tab.click("Shelve")
  wait(1s)
  pause_for(tab, 10s)
  wait(2800ms)
  expect caption(tab) == "The lump cools, and goes on the shelf."
  wait(400ms)
  expect hottest(tab) > 1100

  tab.click("Shelve")
  wait(1s)
  tab.click("Pause")
  wait(5s)
  tab.reload()
  wait(200ms)
  expect not is_paused(tab) and saved_pieces(tab).size == 2
}

test "holding P, or Enter on the button, counts as one press" {
  set_time_limit(480s)
  tab = open_studio()
  for key in ["p", "enter"] {
    for is_pausing in [true, false] {
      tab.focus(if is_pausing { "Pause" } else { "Resume" })
      tab.key_down(key)
      for _ in 0..20 {
        wait(100ms)
        tab.key_repeat(key)
        expect is_paused(tab) == is_pausing
      }

      tab.key_up(key)
    }
  }
}

test "every control fits a narrow window, and none moves when Pause becomes Resume" {
  set_time_limit(480s)
  tab = open_studio()
  for width in [390, 320, 1121] {
    tab.resize(width, 800)
    boxes = tab.bounding_boxes(css(".dock button, .dock input"))
    expect boxes.all(box => box.x >= 0 and box.x + box.width <= F64(width))
    expect tab.bounding_box("Pause").y == tab.bounding_box("Blow").y
    tab.click("Pause")
    expect tab.bounding_boxes(css(".dock button, .dock input")) == boxes
    expect not tab.overflows_horizontally("Resume")
    tab.click("Resume")
  }
}

test "whoever is paused, and however slow the screen, the gaffer is at work in 100 seconds" {
  set_time_limit(960s)
  tab = open_to_watch()
  tab.set_frame_rate(1)
  for last_press in ["Watch the gaffer", "Blow", "Reheat", "Shelve"] {
    tab.click("Gather")
    wait(2s)
    tab.click(last_press)
    wait(100ms)
    tab.click("Pause")
    wait(88s)
    expect is_paused(tab)
    expect becomes_true(12s, () => not is_paused(tab) and is_gaffer_at_work(tab))
  }
}

test "the shears can be aimed in a pause, and one press ends it and makes one offcut" {
  set_time_limit(960s)
  tab = open_studio()
  blow_for(tab, 2s)
  tab.click("Pause")
  look(tab)
  above = List.filled_by(8, k => vec2(-4 + F32(k) / 2, -9))
  expect above.all(at => color_at(tab, at).b < 75)
  tab.click("Cut")
  point_at(tab, vec2(-3, 2))
  look(tab)
  expect above.any(at => color_at(tab, at).b > 75)
  let_pass(tab, 10s)
  expect is_paused(tab) and not is_open(tab)

  tab.pointer_down()
  expect not is_paused(tab)
  wait(200ms)
  weights = tab.texts(css(".weight"))
  wait(1s)
  expect is_open(tab) and grams(weights[2]) > 0 and tab.texts(css(".weight")) == weights
}

test "a new press of whatever works the glass ends a pause, and then does what it always does" {
  set_time_limit(480s)
  tab = open_studio()
  for (control, sign) in [
    ("b", css(".working", text: "Blow")),
    ("r", css(".working", text: "Reheat")),
    ("Gather", "2,402 g"),
    ("Blow", css(".working", text: "Blow")),
    ("Reheat", css(".working", text: "Reheat")),
    ("Shelve", "The lump cools, and goes on the shelf."),
    ("Watch the gaffer", "Try it yourself"),
    ("Try it yourself", "Watch the gaffer"),
    ("f", "open"),
  ] {
    wait(4s)

    // A key brings up the tooltip of a button that has the focus, which could cover the link.
    tab.focus("Torch")
    tab.press("p")
    if control == "f" { tab.press("4") }
    wait(300ms)
    expect is_paused(tab) and not tab.is_visible(sign)
    if control.size == 1 { tab.press(control) } else { tab.click(control) }
    wait(300ms)
    expect not is_paused(tab) and tab.is_visible(sign)
  }
}

test "choosing, aiming, Spin and Tilt take the pipe from a paused gaffer, and leave it paused" {
  set_time_limit(480s)
  tab = open_to_watch()
  for control in ["2", "q", "e", "a", "d", "w", "s", "Punty", "Ruby", "Spin"] {
    tab.click("Pause")
    point_at(tab, vec2(-5, 2))
    tab.right_click(css("canvas"))
    expect tab.is_visible("Try it yourself")
    if control.size == 1 { tab.press(control) } else { tab.click(control) }
    wait(200ms)
    expect is_paused(tab)
    tab.click("Watch the gaffer")
    wait(200ms)
  }

  expect saved_pieces(tab).is_empty()
}

test "a key that was already held doesn't end a pause, however it repeats" {
  set_time_limit(480s)
  tab = open_studio()
  for key in ["b", "r", "f", "enter"] {
    tab.focus("Blow")
    tab.key_down(key)
    wait(200ms)
    tab.press("p")
    before = figures(tab)
    for _ in 0..10 {
      tab.key_repeat(key)
      wait(100ms)
    }

    tab.key_up(key)
    wait(200ms)
    expect is_paused(tab) and figures(tab) == before
    tab.press("p")
  }
}

test "letting go of Blow doesn't end a pause" {
  set_time_limit(480s)
  tab = open_studio()
  for way in Way.all {
    hold_blow(tab, way)
    wait(200ms)
    tab.press("p")
    before = figures(tab)
    wait(1s)
    let_go_of_blow(tab, way)
    wait(200ms)
    expect is_paused(tab) and figures(tab) == before
    tab.press("p")
  }
}

fn is_reheating(tab: BrowserTab) -> Bool { tab.count(css(".working", text: "Reheat")) == 1 }

test "a reheat takes the rest of its time after a pause, and ends as hot as one without" {
  set_time_limit(480s)
  tab = open_studio()
  tab.click("Reheat")
  wait(3s)
  usual = hottest(tab)

  tab.reload()
  tab.click("Reheat")
  wait(1s)
  pause_for(tab, 20s)
  wait(1s)

  // No time counts in this one either, though the page gets no frames.
  tab.click("Pause")
  tab.hide()
  wait(10m)
  tab.show()
  tab.click("Resume")
  wait(900ms)
  expect is_reheating(tab)
  wait(200ms)
  expect not is_reheating(tab) and (hottest(tab) - usual).abs() <= 20
}

test "a tap of Blow gives a whole puff, whether it ends a pause or a pause interrupts it" {
  set_time_limit(480s)
  tab = open_studio()
  for (is_after_pause, is_interrupted) in [(false, false), (true, false), (false, true)] {
    tab.reload()
    tab.click("Torch")
    wait(1s)
    if is_after_pause {
      tab.click("Pause")
      wait(2s)
    }

    tab.click("Blow")
    wait(200ms)
    if is_interrupted { pause_for(tab, 2s) }
    wait(1s)
    tab.click("Shelve")
  }

  hollows = saved_pieces(tab).map(piece => {
    rings = wall.measure(piece.cells, wall.collar_radius)
    wall.hollow(rings) / rings.sum(ring => ring.volume)
  })

  // A gather's hollow is 0.38 of its glass.
  expect hollows.size == 3 and hollows[0] > 0.5
  expect hollows.all(hollow => hollow.is_near(hollows[0], 0.01))
}

test "another tab's shelving doesn't move a piece that's paused on show, and isn't lost" {
  set_time_limit(480s)
  (one, other) = (open_studio(), open_studio())
  one.click("Shelve")
  wait(1s)
  one.click("Pause")
  before = figures(one)
  shelve_gathers(other, 1)
  expect is_paused(one) and figures(one) == before

  // The first of these ends the pause, and the second shelves the next gather.
  one.click("Shelve")
  wait(2800ms)
  expect caption(one) == "The lump cools, and goes on the shelf."
  wait(400ms)
  two = saved_pieces(one)
  one.click("Shelve")
  expect two.size == 2 and saved_pieces(one).size == 3 and saved_pieces(one)[..2] == two
}

test "a piece that's shelved when its pause runs out doesn't write over another tab's" {
  set_time_limit(480s)
  (one, other) = (open_studio(), open_studio())
  blow_for(one, 2s)
  one.click("Pause")
  shelve_gathers(other, 1)
  other.close()
  one.set_frame_rate(1)
  wait(90s)
  expect saved_pieces(one).map(piece => piece.form.name) == ["lump", "flask"]
}

test "a phone on its side shows Pause without scrolling, and a tap leaves the gaffer the pipe" {
  set_time_limit(480s)
  tab = open_to_watch()
  tab.resize(667, 375)
  box = tab.bounding_box("Pause")
  expect box.x + box.width <= 667 and box.y + box.height <= 375
  tab.tap("Pause")
  expect is_paused(tab) and tab.is_visible("Try it yourself")
}

// ## Which piece a press is for

fn is_whole_gather(tab: BrowserTab) -> Bool {
  figures(tab)[2..] == ["sealed", "2,402 g", "2,402 g", "0 g"]
}

test "Cut or Punty that's held through Gather or Shelve spares the next gather, until a new press" {
  set_time_limit(480s)
  tab = open_studio()
  for (tool, button, before, after) in [("Cut", "Gather", 500ms, 2s), ("Punty", "Shelve", 2s, 6s)] {
    tab.click("Gather")
    hold_key(tab, "b", 2s)
    tab.click(tool)
    tab.key_down("f")
    wait(before)
    expect is_open(tab)
    tab.click(button)
    wait(after)
    expect is_whole_gather(tab)

    tab.key_up("f")
    tab.press("f")
    wait(200ms)
    expect is_open(tab)
  }
}

// Something that a visitor starts on one piece, which could outlast it.
type Leftover = held_cut | held_punty | cut_held_through_a_click | tap_of_cut | tap_of_torch | puff

fn begin(tab: BrowserTab, leftover: Leftover) {
  tab.press(match leftover {
    :held_punty => "5"
    :tap_of_torch => "1"
    else => "4"
  })

  match leftover {
    :held_cut | :held_punty | :cut_held_through_a_click => tab.key_down("f")
    :tap_of_cut | :tap_of_torch => tab.press("f")
    :puff => tab.press("b")
  }
}

type Ending = gather | gather_in_pause | end_of_show | gaffer

// No frame comes between the press and the button, so the old piece may never have felt it.
test "whatever was begun on one piece, and however that piece goes, the next is left unworked" {
  set_time_limit(960s)
  (tab, ending) = (open_studio(), each(Ending.all))
  for leftover in Leftover.all {
    tab.store(:local, "shelf", none)
    if ending == :end_of_show {
      tab.click("Shelve")
      wait(3900ms)
    }

    begin(tab, leftover)
    if ending == :gather_in_pause { tab.press("p") }
    if ending is :gather | :gather_in_pause { tab.click("Gather") }
    if ending == :gaffer {
      tab.click("Watch the gaffer")
      tab.press("4")
    }

    wait(1s)
    if leftover == :cut_held_through_a_click {
      point_at(tab, vec2(40, 2))
      tab.pointer_down()
      tab.pointer_up()
      wait(200ms)
      tab.key_repeat("f")
      wait(200ms)
    }

    expect not is_open(tab) and not caption(tab).ends_with("goes on the shelf.")

    // The gaffer would shelve anything that had been worked.
    before = saved_pieces(tab)
    tab.click("Watch the gaffer")
    expect saved_pieces(tab) == before
    if leftover is :held_cut | :held_punty | :cut_held_through_a_click { tab.key_up("f") }
    tab.click("Try it yourself")
  }
}

test "Blow and the torch go on working the next gather for as long as they're held" {
  set_time_limit(480s)
  tab = open_studio()
  tab.key_down("b")
  wait(200ms)
  tab.click("Gather")
  wait(2s)
  expect is_blowing(tab)
  tab.key_up("b")
  tab.click("Shelve")
  expect caption(tab) == "The flask cools, and goes on the shelf."

  tab.key_down("f")
  wait(7s)
  expect is_whole_gather(tab) and hottest(tab) > 1150
}

test "a press of Cut counts even in the frame that another ends, but picking it up doesn't" {
  set_time_limit(480s)
  tab = open_studio()
  hold_key(tab, "b", 2s)
  tab.key_down("f")
  wait(500ms)
  tab.press("4")
  wait(500ms)
  expect not is_open(tab)

  tab.key_up("f")
  tab.key_down("f")
  wait(100ms)
  weights = tab.texts(css(".weight"))
  wait(1s)
  expect is_open(tab) and tab.texts(css(".weight")) == weights
}

test "a puff isn't blown into the next gather, paused or not, so nothing is saved" {
  set_time_limit(480s)
  tab = open_studio()
  tab.click("Blow")
  wait(200ms)
  if each(true, false) {
    tab.press("p")
    wait(20s)
  }

  tab.click("Gather")
  for _ in 0..6 {
    expect not is_blowing(tab)
    wait(100ms)
  }

  tab.set_frame_rate(1)
  wait(100s)
  expect is_gaffer_at_work(tab) and saved_pieces(tab).is_empty()
}

// ## A second finger

fn touch(tab: BrowserTab, target: Str, finger: Int) {
  box = tab.bounding_box(target)
  tab.finger_down(target, box.width / 2.0, box.height / 2.0, finger: finger)
}

fn tap_with(tab: BrowserTab, target: Str, finger: Int) {
  touch(tab, target, finger)
  tab.finger_up(finger: finger)
}

test "one finger can pause and resume while another holds Blow" {
  set_time_limit(480s)
  tab = open_in_window(1024, 768, is_touch_screen: true)
  touch(tab, "Blow", 1)
  wait(1s)
  tap_with(tab, "Pause", 2)
  before = figures(tab)
  wait(2s)
  expect is_paused(tab) and figures(tab) == before and is_blowing(tab)

  tap_with(tab, "Resume", 2)
  wait(1s)
  expect not is_paused(tab) and figures(tab)[1] != before[1]

  // The finger on Blow had its press as it went down, so lifting it isn't another.
  tap_with(tab, "Pause", 2)
  tab.finger_up()
  expect is_paused(tab)
  tab.tap("Resume")
  expect not is_paused(tab)
  tab.tap("Pause")
  wait(1s)
  expect is_paused(tab)
}

test "one finger can shelve the piece that another is torching" {
  set_time_limit(480s)
  tab = open_in_window(390, 800, is_touch_screen: true)
  tab.finger_down(css("canvas"), 160.0, 414.0)
  wait(1s)
  tap_with(tab, "Shelve", 2)
  wait(6s)
  tab.finger_up()
  expect saved_pieces(tab).size == 1
}

// Two tabs that are opened together stay alike, so any difference is the finger's doing.
test "every button takes a tap beside another finger just as it takes a click" {
  set_time_limit(960s)
  is_tap_first = each(false, true)
  (tapped, clicked) = (open_in_window(390, 800), open_in_window(390, 800, browser: "other"))
  for either in [tapped, clicked] { either.click("Try it yourself") }
  labels = tapped.texts(css(".controls button:not(.swatch)")) + Color.all.map(color => color.label)
  asked: List<Text> = ["Shelve", "Not now", "Watch the gaffer", "Replace it", "Try it yourself"]
  for k, label in labels + ["Resume", "Blow"] + asked {
    if k == labels.size + 1 {
      wait(4s)
      for either in [tapped, clicked] { fill_shelf(either) }
    }

    // The other finger rests on the question, if it's up, and otherwise just beside Pause.
    rest = css(if is_asking(tapped) { "dialog" } else { "[aria-label=Time]" })
    if is_tap_first { touch(tapped, label, 2) }
    tapped.finger_down(rest, 20.0, 1.5)
    if not is_tap_first { touch(tapped, label, 2) }
    tapped.finger_up(finger: 2)
    tapped.finger_up()
    clicked.click(label)
    wait(200ms)
    expect settings(tapped) == settings(clicked) and caption(tapped) == caption(clicked)
  }
}

test "a finger that slides along the controls presses no button, with or without another" {
  set_time_limit(480s)
  tab = open_in_window(480, 320, is_touch_screen: true)
  tab.tap("Torch")
  before = settings(tab)
  for is_alone in [false, true] {
    if not is_alone { tab.finger_down(css("canvas"), 470.0, 100.0, finger: 2) }
    for (label, to) in [("Cut", 5.0), ("Pause", 5.0), ("Ruby", -40.0), ("Open", -80.0)] {
      tab.finger_down(label, 22.0, 20.0)
      tab.finger_move(label, to, 20.0)
      tab.finger_up()
      wait(200ms)
      expect settings(tab) == before
    }

    if not is_alone { tab.finger_up(finger: 2) }
  }

  expect tab.bounding_box("Torch").x < 0
}

test "a finger that was resting on a button doesn't press it from behind the question" {
  set_time_limit(480s)
  tab = open_in_window(390, 800, is_touch_screen: true)
  fill_shelf(tab)
  tab.tap("Torch")
  touch(tab, "Gather", 1)
  tap_with(tab, "Shelve", 2)
  tab.finger_up()
  expect is_asking(tab) and figures(tab)[3] == "2,189 g"
}

// ## The controls' scrollbar

// A test's tab draws no scrollbar. A press on one goes to the box that scrolls, and so does a press
// in the gap between two groups of controls, which stands in for it here.
fn drag_on_scroller(tab: BrowserTab) {
  (tools, scroller) = (tab.bounding_box(css("[aria-label=Tools]")), css(".hand-controls"))
  (x, y) = (tools.x + tools.width + 1.5, tools.y + tools.height - 2.0)
  expect tab.overflows_horizontally(scroller)
  tab.point_at(css("html"), x, y)
  tab.pointer_down()
  tab.point_at(css("html"), x + 80.0, y)
  wait(200ms)
  tab.point_at(css("html"), x, y)
  tab.pointer_up()
}

test "a drag on the box that scrolls the controls leaves a bubble paused and sealed" {
  set_time_limit(480s)
  tab = open_in_window(683, 330)
  tab.click("Try it yourself")
  hold_key(tab, "b", 3s)
  tab.click("Cut")
  tab.click("Pause")
  drag_on_scroller(tab)
  tab.scroll_by("Cut", 300.0, 0.0)
  wait(200ms)
  gather = tab.bounding_box("Gather")
  expect gather.x + gather.width <= tab.bounding_box("Resume").x
  expect is_paused(tab) and is_whole_gather(tab)
}

test "no press along the foot of the controls that scroll reaches the glass" {
  set_time_limit(480s)
  tab = open_studio()
  tab.click("Cut")
  tab.click("Pause")
  before = settings(tab)
  for (width, height) in [(683, 330), (320, 480)] {
    tab.resize(width, height)
    box = tab.bounding_box(css(".hand-controls"))
    for x in 1..box.width.to_int_clamped() by 12 {
      poke(tab, (box.x + F64(x), box.y + box.height - 1.0), :mouse)
      expect is_paused(tab)
    }
  }

  expect settings(tab) == before
}

test "a press on the box that scrolls the controls leaves the gaffer the pipe" {
  set_time_limit(480s)
  tab = open_in_window(683, 330)
  drag_on_scroller(tab)
  expect is_gaffer_at_work(tab)
}
