// The figures beside the piece.
import shading { vec2 }
import test_tabs { wait }
import ../test_helpers/tabs {
  ShownFigures, blow_for, color_at, figures, grams, hottest_degrees, is_dark, is_intact, is_molten,
  let_pass, look, open_studio, use_tool,
}

with test_tabs

test "a cut opens the hollow and drops an offcut, and the weights still add up" {
  set_time_limit(480s)
  tab = open_studio()
  use_tool(tab, "Cut", vec2(-5, 2), 0s)
  let_pass(tab, 2s)
  look(tab)
  expect is_dark(color_at(tab, vec2(-1, 2))) and is_molten(color_at(tab, vec2(11, 19.5)))

  ShownFigures { hollow, gathered, piece, offcuts, .. } = figures(tab)
  expect hollow == "open" and 700 < grams(offcuts) < 1000
  expect grams(piece) + grams(offcuts) == grams(gathered)
}

test "the weights on the page add up after each of several cuts of a bubble" {
  set_time_limit(480s)
  tab = open_studio()
  blow_for(tab, 3s)
  var fallen = 0
  for at in [vec2(3, 2), vec2(-2, 2), vec2(-7, 2)] {
    use_tool(tab, "Cut", at, 0s)
    let_pass(tab, 500ms)
    ShownFigures { gathered, piece, offcuts, .. } = figures(tab)
    expect grams(gathered) == 2189 and grams(piece) + grams(offcuts) == 2189
    expect grams(offcuts) > fallen
    fallen = grams(offcuts)
  }
}

test "a gather reads as set three seconds after it's shelved, and weighs the same" {
  set_time_limit(480s)
  tab = open_studio()
  tab.click("Shelve")
  wait(3s)
  expect hottest_degrees(tab) < 700 and figures(tab).hottest.ends_with("°C, set")
  expect is_intact(tab, "2,189 g")
}
