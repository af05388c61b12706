// What the controls show, and how they fit the window.
import shading { vec2 }
import test_tabs { BrowserTab, css, wait }
import ../test_helpers/tabs {
  caption, figures, hold_key, is_gaffer_at_work, is_intact, is_paused, is_reheating, open_on_laptop,
  open_page, open_studio, point_at, poke, saved_pieces, settings,
}

with test_tabs

test "the Spin slider stays where it's put while a piece is being shelved" {
  set_time_limit(480s)
  tab = open_studio()
  tab.click("Shelve")
  tab.type("Spin", "100")
  wait(500ms)
  expect tab.value("Spin") == "100"
}

test "whenever a visitor sets the controls, they show it at once and go on showing it" {
  set_time_limit(480s)
  tab = open_studio()
  for before in ["Gather", "Shelve", "Watch the gaffer"] {
    tab.click(before)
    wait(200ms)
    tab.click("Pinch")
    tab.type("Tilt", "40")
    for _ in 0..3 { tab.press_in("Spin", "right") }
    for _ in 0..6 {
      expect tab.texts(css("[aria-pressed=true]")) == ["Pinch"]
      expect tab.value("Tilt") == "40" and tab.value("Spin") == "35"
      wait(1s)
    }
  }
}

test "whenever a visitor takes the pipe, it isn't with a tool that the gaffer's was hiding" {
  set_time_limit(480s)
  tab = open_studio()
  for tool in ["Cut", "Pinch", "Flatten", "Punty", "Open", "Ruby"] {
    tab.click("Gather")
    tab.click(tool)
    tab.click("Watch the gaffer")

    // He picks up a color after his first puff, which can be over in 780 ms.
    wait(600ms)
    expect tab.texts(css("[aria-pressed=true]")) == ["Torch"]
    point_at(tab, vec2(-5, 2))
    tab.pointer_down()
    tab.pointer_up()
    wait(300ms)
    expect figures(tab).hollow == "sealed" and tab.texts(css("[aria-pressed=true]")) == ["Torch"]
  }
}

test "Gather and Shelve end a reheat, and neither disturbs a piece that's on show" {
  set_time_limit(480s)
  tab = open_on_laptop()
  for button in ["Gather", "Shelve"] {
    tab.click("Reheat")
    wait(1s)
    expect is_reheating(tab)
    tab.click(button)
    wait(200ms)
    expect not is_reheating(tab)
  }

  wait(800ms)
  tab.click("Gather")
  tab.click("Shelve")
  wait(2800ms)
  expect caption(tab) == "The lump cools, and goes on the shelf."
  wait(400ms)
  expect caption(tab).starts_with("Hold the torch") and saved_pieces(tab).size == 1
}

// ## Small windows

test "the controls fit a phone" {
  set_time_limit(480s)
  tab = open_studio()
  tab.resize(390, 800)
  labels = tab.texts(css(".dock button:not(.swatch)")) + ["Ruby", "Lace", "Spin", "Tilt"]
  expect ["Torch", "Punty", "Open", "Blow", "Gather", "Watch the gaffer"].all(it => labels.has(it))
  placard = tab.bounding_box(css(".placard"))
  for label in labels {
    box = tab.bounding_box(label)
    expect box.x >= 0 and box.x + box.width <= 390 and box.y > 600
    expect box.y >= placard.y + placard.height and box.y + box.height <= 800
  }
}

test "every control fits a narrow window, and none moves when Pause becomes Resume" {
  set_time_limit(480s)
  tab = open_studio()
  for width in [390, 320, 1121] {
    tab.resize(width, 800)
    boxes = tab.bounding_boxes(css(".dock button, .dock input"))
    expect boxes.all(box => box.x >= 0 and box.x + box.width <= F64(width))
    expect tab.bounding_box("Pause").y == tab.bounding_box("Blow").y
    tab.click("Pause")
    expect tab.bounding_boxes(css(".dock button, .dock input")) == boxes
    expect not tab.overflows_horizontally("Resume")
    tab.click("Resume")
  }
}

test "a phone on its side shows Pause without scrolling, and a tap leaves the gaffer the pipe" {
  set_time_limit(480s)
  tab = open_page()
  tab.resize(667, 375)
  box = tab.bounding_box("Pause")
  expect box.x + box.width <= 667 and box.y + box.height <= 375
  tab.tap("Pause")
  expect is_paused(tab) and tab.is_visible("Try it yourself")
}

// ## The scrollbar

// A test's tab draws no scrollbar. A press on one goes to the box that scrolls, and so does a press
// in the gap between two groups of controls, which stands in for it here.
fn drag_on_scroller(tab: BrowserTab) {
  (tools, scroller) = (tab.bounding_box(css("[aria-label=Tools]")), css(".hand-controls"))
  (x, y) = (tools.x + tools.width + 1.5, tools.y + tools.height - 2.0)
  expect tab.overflows_horizontally(scroller)
  tab.point_at(css("html"), x, y)
  tab.pointer_down()
  tab.point_at(css("html"), x + 80.0, y)
  wait(200ms)
  tab.point_at(css("html"), x, y)
  tab.pointer_up()
}

test "a drag on the box that scrolls the controls leaves a bubble paused and sealed" {
  set_time_limit(480s)
  tab = open_page(window: (683, 330))
  tab.click("Try it yourself")
  hold_key(tab, "b", 3s)
  tab.click("Cut")
  tab.click("Pause")
  drag_on_scroller(tab)
  tab.scroll_by("Cut", 300.0, 0.0)
  wait(200ms)
  gather = tab.bounding_box("Gather")
  expect gather.x + gather.width <= tab.bounding_box("Resume").x
  expect is_paused(tab) and is_intact(tab, "2,402 g")
}

test "no press along the foot of the controls that scroll reaches the glass" {
  set_time_limit(480s)
  tab = open_studio()
  tab.click("Cut")
  tab.click("Pause")
  before = settings(tab)
  for (width, height) in [(683, 330), (320, 480)] {
    tab.resize(width, height)
    box = tab.bounding_box(css(".hand-controls"))
    for x in 1..box.width.to_int_clamped() by 12 {
      poke(tab, (box.x + F64(x), box.y + box.height - 1.0), :mouse)
      expect is_paused(tab)
    }
  }

  expect settings(tab) == before
}

test "a press on the box that scrolls the controls leaves the gaffer the pipe" {
  set_time_limit(480s)
  tab = open_page(window: (683, 330))
  drag_on_scroller(tab)
  expect is_gaffer_at_work(tab)
}
