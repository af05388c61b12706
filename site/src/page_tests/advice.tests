// The line of advice.
import shading { vec2 }
import test_tabs { BrowserTab, becomes_true, wait }
import ../test_helpers/tabs {
  blow_for, caption, figures, fill_shelf, hold_blow, hold_key, is_blowing, is_open, let_go_of_blow,
  neck, open_on_laptop, open_page, use_tool, weights, with_footed_bubble,
}

with test_tabs

test "each tool has its own advice before it's used" {
  set_time_limit(480s)
  tab = open_on_laptop()
  for (tool, words) in [
    ("Pinch", "Press and hold on the glass to pinch a waist."),
    ("Flatten", "Press and hold on the glass to flatten its end."),
    ("Cut", "Press on the glass to cut it there."),
    ("Punty", "Press on the neck to break it there, and turn the piece onto the punty."),
    ("Open", "It's sealed, so cut it or use the punty first."),
    ("Ruby", "Touch or drag along the hot glass to add a band."),
  ] {
    tab.click(tool)
    wait(200ms)
    expect caption(tab) == words
  }

  tab.click("Cut")
  tab.press("f")
  wait(200ms)
  for (tool, words) in [
    ("Torch", "Heat it, and turn up the spin to flare it into a bowl or a plate."),
    ("Punty", "The punty needs a closed end to hold."),
  ] {
    tab.click(tool)
    wait(200ms)
    expect is_open(tab) and caption(tab) == words
  }
}

test "the advice follows a gather that's left alone as it stiffens and sets" {
  set_time_limit(480s)
  tab = open_on_laptop()
  wait(15s)
  expect caption(tab) == "Hold the torch to the glass, then blow. The hottest wall swells first."
  wait(13s)
  expect caption(tab)
    == "It's getting stiff. Reheat it all, or torch just the part that you want to move."
  wait(12s)
  expect caption(tab) == "Below 700 °C nothing flows. Reheat it, or shelve your lump."
}

test "the page says why breath and a second press do nothing on the punty" {
  set_time_limit(480s)
  tab = with_footed_bubble()
  use_tool(tab, "Punty", neck, 2s)
  hold_blow(tab, :key)
  wait(2s)
  expect caption(tab) == "A punty is solid, so you can't blow through it."
  let_go_of_blow(tab, :key)

  before = figures(tab)
  use_tool(tab, "Punty", vec2(-6, 2), 0s)
  wait(2s)
  expect caption(tab) == "It's already on the punty." and weights(figures(tab)) == weights(before)
}

// ## Mishaps

fn with_reheated_bubble(breath: Duration) -> BrowserTab {
  tab = open_page()
  tab.click("Try it yourself")
  blow_for(tab, breath)
  tab.click("Reheat")
  wait(3s)
  tab
}

test "the advice warns of a burst before it comes" {
  set_time_limit(480s)
  tab = open_on_laptop()
  hold_key(tab, "b", 4s)
  tab.press("r")
  wait(3s)
  hold_blow(tab, :key)
  wait(10s)
  expect not is_open(tab) and caption(tab) == "Careful! Much more breath and it will burst."
  wait(5s)
  expect caption(tab) == "The bubble burst."
}

test "a burst is announced for four seconds, and then the set stub gets advice, with Blow held" {
  set_time_limit(480s)
  tab = with_reheated_bubble(4s)
  hold_blow(tab, :mouse)
  expect becomes_true(20s, () => is_open(tab))
  for _ in 0..38 {
    expect caption(tab) == "The bubble burst."
    wait(100ms)
  }

  wait(300ms)
  expect is_blowing(tab) and caption(tab).starts_with("Below 700 °C nothing flows.")
}

fn hang_until_it_drops(tab: BrowserTab) {
  tab.type("Tilt", "100")
  expect becomes_true(20s, () => is_open(tab))
  expect caption(tab) == "The glass tore away."
}

test "a hanging bubble that drops is said to tear away, until Gather is pressed" {
  set_time_limit(480s)
  tab = with_reheated_bubble(2s)
  hang_until_it_drops(tab)
  tab.click("Gather")
  expect caption(tab).starts_with("Hold the torch")
}

test "Shelve ends the words about a mishap, even if there's no room for the piece" {
  set_time_limit(480s)
  tab = with_reheated_bubble(2s)
  fill_shelf(tab)
  hang_until_it_drops(tab)
  tab.click("Shelve")
  tab.click("Not now")
  expect is_open(tab) and caption(tab) != "The glass tore away."
}
