// Working with only a keyboard.
import shading { Vec2 }
import test_tabs { css, wait }
import ../glass/wall
import ../outline { Pose, outline }
import ../test_helpers/shapes { end_of, sharpest_corner, spike_length }
import ../test_helpers/tabs {
  ShownFigures, figures, grams, hold_key, is_intact, is_open, open_on_laptop, open_page, press_key,
  saved_pieces,
}

with test_tabs

test "A, D, W and S step Spin and Tilt as far as their ends, and Gather steadies the pipe" {
  set_time_limit(480s)
  tab = open_on_laptop()
  for (key, times, slider, percent) in [
    ("d", 3, "Spin", "50"),
    ("a", 7, "Spin", "0"),
    ("s", 2, "Tilt", "40"),
    ("s", 4, "Tilt", "100"),
    ("w", 1, "Tilt", "80"),
  ] {
    press_key(tab, key, times)
    expect tab.value(slider) == percent
  }

  tab.click("Gather")
  expect tab.value("Spin") == "20" and tab.value("Tilt") == "0"
}

test "F cuts at the pointer if that's in reach, and otherwise where the keys aim" {
  set_time_limit(480s)
  tab = open_on_laptop()
  for (x, y, least, most) in [(540.0, 380.0, 1900, 2050), (1200.0, 300.0, 450, 550)] {
    hold_key(tab, "b", 2s)
    tab.press("4")
    tab.point_at(css("canvas"), x, y)
    tab.press("f")
    wait(200ms)
    expect least <= grams(figures(tab).offcuts) <= most
    tab.click("Gather")
  }
}

test "the keyboard alone can cut a bubble open" {
  set_time_limit(480s)
  tab = open_page()
  for key in ["b", "4", "f"] {
    tab.press(key)
    wait(600ms)
  }

  expect is_open(tab)
}

test "the keyboard alone can use every tool on the page" {
  set_time_limit(480s)
  (tab, untouched) = (open_page(), open_page())
  tools = tab.texts(css("[aria-label=Tools] button"))
  expect tools.size >= 6
  for tool in tools {
    tab.press_in("Gather", "enter")
    untouched.press_in("Gather", "enter")
    wait(1s)

    // Open has nothing to do until there's a mouth that's narrower than the piece.
    if tool == "Open" {
      for key in List.filled(16, "e") + List.filled(6, "b") + ["4", "f"] {
        for either in [tab, untouched] { either.press(key) }
        if key != "e" { wait(500ms) }
      }
    }

    expect figures(tab) == figures(untouched)

    // A change of shape only shows in the figures once the glass is blown.
    tab.press_in(tool, "enter")
    press_key(tab, "q", 2)
    hold_key(tab, "f", 2s)
    wait(100ms)
    press_key(untouched, "q", 2)
    for either in [tab, untouched] { either.key_down("b") }
    wait(3s)
    for either in [tab, untouched] { either.key_up("b") }
    expect figures(tab) != figures(untouched)
  }
}

test "the keyboard alone can aim anywhere from the tip to the pipe" {
  set_time_limit(480s)
  tab = open_page()
  var cuts = List<ShownFigures>()
  for (key, times) in [("e", 15), ("q", 25), ("q", 30)] {
    tab.press_in("Cut", "enter")
    press_key(tab, key, times)
    hold_key(tab, "f", 2s)
    wait(100ms)
    cuts.push(figures(tab))
  }

  [at_tip, halfway, at_pipe] = cuts else panic("three cuts")
  expect 0 < grams(at_tip.offcuts) < 20
  expect 950 < grams(halfway.piece) < 1250
  expect grams(at_pipe.piece) < 200
}

test "the keyboard alone can add a band of color" {
  set_time_limit(480s)
  tab = open_page()
  tab.press_in("Cobalt", "enter")
  press_key(tab, "q", 15)
  hold_key(tab, "f", 2s)
  wait(100ms)
  tab.press_in("Shelve", "enter")
  cells = saved_pieces(tab)[0].cells
  expect 1 <= cells.count(cell => cell.stain.dye.r > 4) <= 4
}

test "the keyboard alone can make a stem and a smooth, flat foot" {
  set_time_limit(480s)
  tab = open_page()
  tab.click("Try it yourself")
  hold_key(tab, "b", 2s)
  press_key(tab, "e", 2)
  for (tool_key, time) in [("1", 5s), ("2", 5s), ("3", 10s)] {
    tab.press(tool_key)
    hold_key(tab, "f", time)
    wait(200ms)
  }

  expect is_intact(tab, "2,402 g")

  tab.press_in("Shelve", "enter")
  edges = outline(saved_pieces(tab)[0].cells, Pose { at: Vec2.zero() }, wall.collar_radius)
  expect edges.all(edge => edge.thickness < 8)
  expect sharpest_corner(edges) < 45 and spike_length(edges) < 0.1
  expect end_of(edges).flat_radius > 1.5
}
