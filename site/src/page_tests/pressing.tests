// What counts as a press, how long it lasts, and which piece it's for.
import shading { vec2 }
import test_tabs { BrowserTab, css, wait }
import ../test_helpers/tabs {
  Way, blow_for, caption, figures, hold_blow, hold_key, hottest_degrees, in_window, is_blowing,
  is_gaffer_at_work, is_intact, is_open, let_go_of_blow, neck, open_on_laptop, open_studio,
  point_at, saved_pieces, weights, with_footed_bubble,
}

with test_tabs

// ## Holding and letting go

test "letting go of Blow stops the breath" {
  set_time_limit(480s)
  tab = open_studio()
  blow_for(tab, 2s)
  wait(200ms)
  expect not is_blowing(tab)
}

test "breath is held for as long as its button or key, and for a puff at least" {
  set_time_limit(480s)
  way = each(Way.all)
  tab = open_studio()
  for tenths_held in [0, 3, 15] {
    hold_blow(tab, way)
    tab.press("1")
    for tenth in 0..20 {
      if tenth == tenths_held { let_go_of_blow(tab, way) }
      wait(100ms)

      // A puff ends partway through the sixth tenth of a second.
      if tenth != 5 { expect is_blowing(tab) == (tenth < max(tenths_held, 5)) }
    }
  }
}

test "Enter on Blow gives a puff, and a key that's let go in another window doesn't stick" {
  set_time_limit(480s)
  tab = open_studio()
  tab.press_in("Blow", "enter")
  wait(300ms)
  expect is_blowing(tab)

  tab.key_down("b")
  wait(1s)
  tab.hide()
  tab.show()
  wait(200ms)
  expect not is_blowing(tab)
}

test "a drag from Blow onto the glass stops the breath, and doesn't light the torch" {
  set_time_limit(480s)
  tab = open_on_laptop()
  hold_blow(tab, :mouse)
  wait(1s)
  expect is_blowing(tab)

  tab.point_at(css("canvas"), 600.0, 380.0)
  before = hottest_degrees(tab)
  wait(300ms)
  expect not is_blowing(tab)
  wait(1700ms)
  expect hottest_degrees(tab) < before
}

test "the torch is held for as long as its own finger, whatever another does" {
  set_time_limit(480s)
  tab = open_studio()
  (x, y) = in_window(vec2(-3, 2))
  tab.finger_down(css("canvas"), x, y)
  tab.finger_down(css("canvas"), 480.0, 40.0, finger: 2)
  tab.finger_up(finger: 2)
  wait(3s)
  heated = hottest_degrees(tab)
  expect heated > 1150

  tab.finger_up()
  wait(1s)
  expect hottest_degrees(tab) < heated
}

// ## What counts as a new press

test "a right click doesn't cut the glass" {
  set_time_limit(480s)
  tab = open_studio()
  tab.click("Cut")
  point_at(tab, vec2(-5, 2))
  tab.right_click(css("canvas"))
  wait(200ms)
  expect figures(tab).hollow == "sealed"
}

// Two tabs that are opened together stay alike, so any difference is the click's doing.
test "a right click on any button, or on the glass with any tool, changes nothing" {
  set_time_limit(480s)
  (tab, untouched) = (open_studio(), open_studio())
  for label in tab.texts(css(".controls button:not(.swatch)")) {
    if label is "Torch" | "Pinch" | "Flatten" | "Cut" | "Punty" | "Open" {
      tab.click(label)
      untouched.click(label)
    }

    tab.right_click(label)
    point_at(tab, vec2(-3, 2))
    tab.right_click(css("canvas"))
    wait(600ms)
    expect figures(tab) == figures(untouched)
  }
}

test "a press of Cut counts even in the frame that another ends, but picking it up doesn't" {
  set_time_limit(480s)
  tab = open_studio()
  hold_key(tab, "b", 2s)
  tab.key_down("f")
  wait(500ms)
  tab.press("4")
  wait(500ms)
  expect not is_open(tab)

  tab.key_up("f")
  tab.key_down("f")
  wait(100ms)
  before = figures(tab)
  wait(1s)
  expect is_open(tab) and weights(figures(tab)) == weights(before)
}

test "a press of the punty counts even in the frame that another ends, but picking it up doesn't" {
  set_time_limit(480s)
  tab = open_studio()
  point_at(tab, neck)
  tab.pointer_down()
  wait(500ms)
  tab.press("5")
  wait(500ms)
  expect not is_open(tab)

  tab.pointer_up()
  tab.pointer_down()
  wait(200ms)
  expect is_open(tab)
}

// ## Which piece a press is for

test "Cut or Punty that's held through Gather or Shelve spares the next gather, until a new press" {
  set_time_limit(480s)
  tab = open_studio()
  for (tool, button, before, after) in [("Cut", "Gather", 500ms, 2s), ("Punty", "Shelve", 2s, 6s)] {
    tab.click("Gather")
    hold_key(tab, "b", 2s)
    tab.click(tool)
    tab.key_down("f")
    wait(before)
    expect is_open(tab)
    tab.click(button)
    wait(after)
    expect is_intact(tab, "2,402 g")

    tab.key_up("f")
    tab.press("f")
    wait(200ms)
    expect is_open(tab)
  }
}

test "Gather in the middle of a transfer gives a sealed gather, even if F is still held" {
  set_time_limit(480s)
  tab = with_footed_bubble()
  tab.press("5")
  tab.press("q")
  tab.key_down("f")
  wait(800ms)
  expect is_open(tab)
  tab.press_in("Gather", "enter")
  wait(3s)
  expect is_intact(tab, "2,402 g")
}

// Something that a visitor starts on one piece, which could outlast it.
type Leftover = held_cut | held_punty | cut_held_through_a_click | tap_of_cut | tap_of_torch | puff

fn begin(tab: BrowserTab, leftover: Leftover) {
  tab.press(match leftover {
    :held_punty => "5"
    :tap_of_torch => "1"
    else => "4"
  })

  match leftover {
    :held_cut | :held_punty | :cut_held_through_a_click => tab.key_down("f")
    :tap_of_cut | :tap_of_torch => tab.press("f")
    :puff => tab.press("b")
  }
}

type Ending = gather | gather_in_pause | end_of_show | gaffer

// No frame comes between the press and the button, so the old piece may never have felt it.
test "whatever was begun on one piece, and however that piece goes, the next is left unworked" {
  set_time_limit(960s)
  (tab, ending) = (open_studio(), each(Ending.all))
  for leftover in Leftover.all {
    tab.store(:local, "shelf", none)
    if ending == :end_of_show {
      tab.click("Shelve")
      wait(3900ms)
    }

    begin(tab, leftover)
    if ending == :gather_in_pause { tab.press("p") }
    if ending is :gather | :gather_in_pause { tab.click("Gather") }
    if ending == :gaffer {
      tab.click("Watch the gaffer")
      tab.press("4")
    }

    wait(1s)
    if leftover == :cut_held_through_a_click {
      point_at(tab, vec2(40, 2))
      tab.pointer_down()
      tab.pointer_up()
      wait(200ms)
      tab.key_repeat("f")
      wait(200ms)
    }

    expect not is_open(tab) and not caption(tab).ends_with("goes on the shelf.")

    // The gaffer would shelve anything that had been worked.
    before = saved_pieces(tab)
    tab.click("Watch the gaffer")
    expect saved_pieces(tab) == before
    if leftover is :held_cut | :held_punty | :cut_held_through_a_click { tab.key_up("f") }
    tab.click("Try it yourself")
  }
}

test "Blow and the torch go on working the next gather for as long as they're held" {
  set_time_limit(480s)
  tab = open_studio()
  tab.key_down("b")
  wait(200ms)
  tab.click("Gather")
  wait(2s)
  expect is_blowing(tab)
  tab.key_up("b")
  tab.click("Shelve")
  expect caption(tab) == "The flask cools, and goes on the shelf."

  tab.key_down("f")
  wait(7s)
  expect is_intact(tab, "2,402 g") and hottest_degrees(tab) > 1150
}

test "a puff isn't blown into the next gather, paused or not, so nothing is saved" {
  set_time_limit(480s)
  tab = open_studio()
  tab.click("Blow")
  wait(200ms)
  if each(true, false) {
    tab.press("p")
    wait(20s)
  }

  tab.click("Gather")
  for _ in 0..6 {
    expect not is_blowing(tab)
    wait(100ms)
  }

  tab.set_frame_rate(1)
  wait(100s)
  expect is_gaffer_at_work(tab) and saved_pieces(tab).is_empty()
}
