// Pause and Resume.
import shading { vec2 }
import test_tabs { BrowserTab, TestColor, becomes_true, css, wait }
import ../glass/wall
import ../test_helpers/tabs {
  Way, blow_for, caption, color_at, figures, grams, hold_blow, hottest_degrees, is_dark,
  is_gaffer_at_work, is_molten, is_open, is_paused, is_reheating, let_go_of_blow, let_pass, look,
  neck, open_page, open_studio, point_at, saved_pieces, shelve_gathers, use_tool, weights,
}

with test_tabs

// Pauses for this long, in which no figure may change, and then resumes.
fn pause_for(tab: BrowserTab, time: Duration) {
  before = figures(tab)
  tab.click("Pause")
  wait(time)
  expect is_paused(tab) and figures(tab) == before
  tab.click("Resume")
  expect not is_paused(tab)
}

// ## What waits

test "a bubble that's paused for 40 seconds is as hot afterward as one that wasn't" {
  set_time_limit(480s)
  (tab, unpaused) = (open_studio(), open_studio())
  blow_for(unpaused, 4s)
  wait(5s)
  usual = hottest_degrees(unpaused)
  unpaused.close()

  tab.reload()
  tab.click("Torch")
  blow_for(tab, 4s)
  pause_for(tab, 40s)
  wait(5s)
  expect figures(tab).hottest.ends_with("soft") and (hottest_degrees(tab) - usual).abs() <= 20
}

// These run through the pipe, and down across the gather and the air below it.
fn colors_of_bench(tab: BrowserTab) -> List<TestColor> {
  look(tab)
  [vec2(-30, 2), vec2(-6, -2), vec2(-5, 6), vec2(-5, 8), vec2(-5, 9), vec2(-5, 11)].map(
    at => color_at(tab, at)
  )
}

test "a paused gather stops sagging, and Spin and Tilt move nothing until Resume" {
  set_time_limit(960s)
  tab = open_studio()
  tab.type("Spin", "0")
  wait(1s)
  tab.click("Pause")
  before = colors_of_bench(tab)
  let_pass(tab, 10s)
  tab.type("Spin", "100")
  tab.type("Tilt", "100")
  wait(10s)
  expect is_paused(tab) and tab.value("Spin") == "100" and tab.value("Tilt") == "100"
  expect colors_of_bench(tab) == before and is_molten(before[2])

  tab.click("Resume")
  let_pass(tab, 2s)
  expect is_dark(colors_of_bench(tab)[2])
}

test "a transfer that's paused takes the rest of its time afterward, and leaves one offcut" {
  set_time_limit(480s)
  tab = open_studio()
  blow_for(tab, 2s)
  use_tool(tab, "Punty", neck, 0s)
  wait(500ms)
  before = figures(tab)
  pause_for(tab, 10s)

  // The shears do nothing until it's over.
  use_tool(tab, "Cut", vec2(-6, 2), 0s)
  wait(1500ms)
  expect grams(before.offcuts) > 0 and weights(figures(tab)) == weights(before)
  use_tool(tab, "Cut", vec2(-6, 2), 0s)
  wait(300ms)
  expect grams(figures(tab).offcuts) > grams(before.offcuts)
}

test "the gaffer keeps the pipe through a pause, and a pause isn't a visitor's work" {
  set_time_limit(480s)
  tab = open_page()
  wait(7s)
  pause_for(tab, 30s)
  tab.press("p")
  expect is_paused(tab) and tab.is_visible("Try it yourself")
  tab.press("p")
  expect caption(tab) == "A plate begins as a bubble."
  expect becomes_true(30s, () => caption(tab).ends_with("goes on the shelf."))
  expect caption(tab).starts_with("The plate") and tab.is_visible("Try it yourself")

  wait(5s)
  tab.click("Try it yourself")
  pause_for(tab, 1s)
  wait(1s)
  tab.click("Watch the gaffer")
  wait(1s)
  expect is_gaffer_at_work(tab) and saved_pieces(tab).is_empty()
}

test "a piece on show waits out a pause, and a reload ends the pause and keeps the piece" {
  set_time_limit(480s)
  tab = open_studio()
  tab.click("Shelve")
  wait(1s)
  pause_for(tab, 10s)
  wait(2800ms)
  expect caption(tab) == "The lump cools, and goes on the shelf."
  wait(400ms)
  expect hottest_degrees(tab) > 1100

  tab.click("Shelve")
  wait(1s)
  tab.click("Pause")
  wait(5s)
  tab.reload()
  wait(200ms)
  expect not is_paused(tab) and saved_pieces(tab).size == 2
}

test "a reheat takes the rest of its time after a pause, and ends as hot as one without" {
  set_time_limit(480s)
  tab = open_studio()
  tab.click("Reheat")
  wait(3s)
  usual = hottest_degrees(tab)

  tab.reload()
  tab.click("Reheat")
  wait(1s)
  pause_for(tab, 20s)
  wait(1s)

  // No time counts in this one either, though the page gets no frames.
  tab.click("Pause")
  tab.hide()
  wait(10m)
  tab.show()
  tab.click("Resume")
  wait(900ms)
  expect is_reheating(tab)
  wait(200ms)
  expect not is_reheating(tab) and (hottest_degrees(tab) - usual).abs() <= 20
}

test "a tap of Blow gives a whole puff, whether it ends a pause or a pause interrupts it" {
  set_time_limit(480s)
  tab = open_studio()
  for (is_after_pause, is_interrupted) in [(false, false), (true, false), (false, true)] {
    tab.reload()
    tab.click("Torch")
    wait(1s)
    if is_after_pause {
      tab.click("Pause")
      wait(2s)
    }

    tab.click("Blow")
    wait(200ms)
    if is_interrupted { pause_for(tab, 2s) }
    wait(1s)
    tab.click("Shelve")
  }

  hollows = saved_pieces(tab).map(piece => {
    rings = wall.measure(piece.cells, wall.collar_radius)
    wall.hollow(rings) / rings.sum(ring => ring.volume)
  })

  // A gather's hollow is 0.38 of its glass.
  expect hollows.size == 3 and hollows[0] > 0.5
  expect hollows.all(hollow => hollow.is_near(hollows[0], 0.01))
}

// ## What ends a pause

test "holding P, or Enter on the button, counts as one press" {
  set_time_limit(480s)
  tab = open_studio()
  for key in ["p", "enter"] {
    for is_pausing in [true, false] {
      tab.focus(if is_pausing { "Pause" } else { "Resume" })
      tab.key_down(key)
      for _ in 0..20 {
        wait(100ms)
        tab.key_repeat(key)
        expect is_paused(tab) == is_pausing
      }

      tab.key_up(key)
    }
  }
}

test "the shears can be aimed in a pause, and one press ends it and makes one offcut" {
  set_time_limit(960s)
  tab = open_studio()
  blow_for(tab, 2s)
  tab.click("Pause")
  look(tab)
  above = List.filled_by(8, k => vec2(-4 + F32(k) / 2, -9))
  expect above.all(at => color_at(tab, at).b < 75)
  tab.click("Cut")
  point_at(tab, vec2(-3, 2))
  look(tab)
  expect above.any(at => color_at(tab, at).b > 75)
  let_pass(tab, 10s)
  expect is_paused(tab) and not is_open(tab)

  tab.pointer_down()
  expect not is_paused(tab)
  wait(200ms)
  before = figures(tab)
  wait(1s)
  expect is_open(tab) and grams(before.offcuts) > 0 and weights(figures(tab)) == weights(before)
}

test "a new press of whatever works the glass ends a pause, and then does what it always does" {
  set_time_limit(480s)
  tab = open_studio()
  for (control, sign) in [
    ("b", css(".working", text: "Blow")),
    ("r", css(".working", text: "Reheat")),
    ("Gather", "2,402 g"),
    ("Blow", css(".working", text: "Blow")),
    ("Reheat", css(".working", text: "Reheat")),
    ("Shelve", "The lump cools, and goes on the shelf."),
    ("Watch the gaffer", "Try it yourself"),
    ("Try it yourself", "Watch the gaffer"),
    ("f", "open"),
  ] {
    wait(4s)

    // A key brings up the tooltip of a button that has the focus, which could cover the link.
    tab.focus("Torch")
    tab.press("p")
    if control == "f" { tab.press("4") }
    wait(300ms)
    expect is_paused(tab) and not tab.is_visible(sign)
    if control.size == 1 { tab.press(control) } else { tab.click(control) }
    wait(300ms)
    expect not is_paused(tab) and tab.is_visible(sign)
  }
}

test "choosing, aiming, Spin and Tilt take the pipe from a paused gaffer, and leave it paused" {
  set_time_limit(480s)
  tab = open_page()
  for control in ["2", "q", "e", "a", "d", "w", "s", "Punty", "Ruby", "Spin"] {
    tab.click("Pause")
    point_at(tab, vec2(-5, 2))
    tab.right_click(css("canvas"))
    expect tab.is_visible("Try it yourself")
    if control.size == 1 { tab.press(control) } else { tab.click(control) }
    wait(200ms)
    expect is_paused(tab)
    tab.click("Watch the gaffer")
    wait(200ms)
  }

  expect saved_pieces(tab).is_empty()
}

test "a key that was already held doesn't end a pause, however it repeats" {
  set_time_limit(480s)
  tab = open_studio()
  for key in ["b", "r", "f", "enter"] {
    tab.focus("Blow")
    tab.key_down(key)
    wait(200ms)
    tab.press("p")
    before = figures(tab)
    for _ in 0..10 {
      tab.key_repeat(key)
      wait(100ms)
    }

    tab.key_up(key)
    wait(200ms)
    expect is_paused(tab) and figures(tab) == before
    tab.press("p")
  }
}

test "letting go of Blow doesn't end a pause" {
  set_time_limit(480s)
  tab = open_studio()
  for way in Way.all {
    hold_blow(tab, way)
    wait(200ms)
    tab.press("p")
    before = figures(tab)
    wait(1s)
    let_go_of_blow(tab, way)
    wait(200ms)
    expect is_paused(tab) and figures(tab) == before
    tab.press("p")
  }
}

// ## Other tabs

test "another tab's shelving doesn't move a piece that's paused on show, and isn't lost" {
  set_time_limit(480s)
  (one, other) = (open_studio(), open_studio())
  one.click("Shelve")
  wait(1s)
  one.click("Pause")
  before = figures(one)
  shelve_gathers(other, 1)
  expect is_paused(one) and figures(one) == before

  // The first of these ends the pause, and the second shelves the next gather.
  one.click("Shelve")
  wait(2800ms)
  expect caption(one) == "The lump cools, and goes on the shelf."
  wait(400ms)
  two = saved_pieces(one)
  one.click("Shelve")
  expect two.size == 2 and saved_pieces(one).size == 3 and saved_pieces(one)[..2] == two
}

test "a piece that's shelved when its pause runs out doesn't write over another tab's" {
  set_time_limit(480s)
  (one, other) = (open_studio(), open_studio())
  blow_for(one, 2s)
  one.click("Pause")
  shelve_gathers(other, 1)
  other.close()
  one.set_frame_rate(1)
  wait(90s)
  expect saved_pieces(one).map(piece => piece.form.name) == ["lump", "flask"]
}
