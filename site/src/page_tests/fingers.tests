// Taps on a touch screen, beside another finger.
import test_tabs { BrowserTab, css, wait }
import ../colors { Color }
import ../test_helpers/tabs {
  caption, figures, fill_shelf, is_asking, is_blowing, is_paused, open_page, saved_pieces, settings,
}

with test_tabs

fn touch(tab: BrowserTab, target: Str, finger: Int) {
  box = tab.bounding_box(target)
  tab.finger_down(target, box.width / 2.0, box.height / 2.0, finger: finger)
}

fn tap_with(tab: BrowserTab, target: Str, finger: Int) {
  touch(tab, target, finger)
  tab.finger_up(finger: finger)
}

test "one finger can pause and resume while another holds Blow" {
  set_time_limit(480s)
  tab = open_page(window: (1024, 768), is_touch_screen: true)
  touch(tab, "Blow", 1)
  wait(1s)
  tap_with(tab, "Pause", 2)
  before = figures(tab)
  wait(2s)
  expect is_paused(tab) and figures(tab) == before and is_blowing(tab)

  tap_with(tab, "Resume", 2)
  wait(1s)
  expect not is_paused(tab) and figures(tab).thinnest != before.thinnest

  // The finger on Blow had its press as it went down, so lifting it isn't another.
  tap_with(tab, "Pause", 2)
  tab.finger_up()
  expect is_paused(tab)
  tab.tap("Resume")
  expect not is_paused(tab)
  tab.tap("Pause")
  wait(1s)
  expect is_paused(tab)
}

test "one finger can shelve the piece that another is torching" {
  set_time_limit(480s)
  tab = open_page(window: (390, 800), is_touch_screen: true)
  tab.finger_down(css("canvas"), 160.0, 414.0)
  wait(1s)
  tap_with(tab, "Shelve", 2)
  wait(6s)
  tab.finger_up()
  expect saved_pieces(tab).size == 1
}

// Two tabs that are opened together stay alike, so any difference is the finger's doing.
test "every button takes a tap beside another finger just as it takes a click" {
  set_time_limit(960s)
  is_tap_first = each(false, true)
  (tapped, clicked) =
    (open_page(window: (390, 800)), open_page(window: (390, 800), browser: "other"))
  for either in [tapped, clicked] { either.click("Try it yourself") }
  labels = tapped.texts(css(".controls button:not(.swatch)")) + Color.all.map(color => color.label)
  asked: List<Text> = ["Shelve", "Not now", "Watch the gaffer", "Replace it", "Try it yourself"]
  for k, label in labels + ["Resume", "Blow"] + asked {
    if k == labels.size + 1 {
      wait(4s)
      for either in [tapped, clicked] { fill_shelf(either) }
    }

    // The other finger rests on the question, if it's up, and otherwise just beside Pause.
    rest = css(if is_asking(tapped) { "dialog" } else { "[aria-label=Time]" })
    if is_tap_first { touch(tapped, label, 2) }
    tapped.finger_down(rest, 20.0, 1.5)
    if not is_tap_first { touch(tapped, label, 2) }
    tapped.finger_up(finger: 2)
    tapped.finger_up()
    clicked.click(label)
    wait(200ms)
    expect settings(tapped) == settings(clicked) and caption(tapped) == caption(clicked)
  }
}

test "a finger that slides along the controls presses no button, with or without another" {
  set_time_limit(480s)
  tab = open_page(window: (480, 320), is_touch_screen: true)
  tab.tap("Torch")
  before = settings(tab)
  for is_alone in [false, true] {
    if not is_alone { tab.finger_down(css("canvas"), 470.0, 100.0, finger: 2) }
    for (label, to) in [("Cut", 5.0), ("Pause", 5.0), ("Ruby", -40.0), ("Open", -80.0)] {
      tab.finger_down(label, 22.0, 20.0)
      tab.finger_move(label, to, 20.0)
      tab.finger_up()
      wait(200ms)
      expect settings(tab) == before
    }

    if not is_alone { tab.finger_up(finger: 2) }
  }

  expect tab.bounding_box("Torch").x < 0
}

test "a finger that was resting on a button doesn't press it from behind the question" {
  set_time_limit(480s)
  tab = open_page(window: (390, 800), is_touch_screen: true)
  fill_shelf(tab)
  tab.tap("Torch")
  touch(tab, "Gather", 1)
  tap_with(tab, "Shelve", 2)
  tab.finger_up()
  expect is_asking(tab) and figures(tab).gathered == "2,189 g"
}
