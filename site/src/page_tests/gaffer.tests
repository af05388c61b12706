// When the gaffer has the pipe, and what he does with a visitor's piece.
import shading { vec2 }
import test_tabs { becomes_true, wait }
import ../test_helpers/tabs {
  blow_for, caption, fill_shelf, is_asking, is_gaffer_at_work, is_paused, let_pass, open_page,
  open_studio, point_at, saved_pieces, shelve_gathers, use_tool,
}

with test_tabs

test "the gaffer is at work when the page opens, and hands over the pipe" {
  set_time_limit(480s)
  tab = open_page()
  let_pass(tab, 7s)
  expect tab.is_visible("A plate begins as a bubble.")

  tab.click("Try it yourself")
  let_pass(tab, 1s)
  expect tab.is_visible("Hold the torch to the glass, then blow. The hottest wall swells first.")
  tab.click("Watch the gaffer")
  expect tab.is_visible("A first puff opens up the hollow.")
}

// ## Walking away

test "the gaffer discards a bubble that's left when the shelf is full, and the seven stay" {
  set_time_limit(960s)
  tab = open_studio()
  shelve_gathers(tab, 7)
  seven = saved_pieces(tab)
  blow_for(tab, 2s)
  wait(85s)
  expect caption(tab) == "Below 700 °C nothing flows. Reheat it, or shelve your flask."
  wait(15s)
  expect is_gaffer_at_work(tab)

  expect becomes_true(60s, () => caption(tab).ends_with("goes on the shelf."))
  expect seven.size == 7 and saved_pieces(tab) == seven
  tab.reload()
  let_pass(tab, 1s)
  expect saved_pieces(tab) == seven
}

test "however a visitor leaves, and however slow the screen, the gaffer is at work in 100 seconds" {
  set_time_limit(960s)
  tab = open_studio()
  if each(false, true) { fill_shelf(tab) }
  tab.set_frame_rate(1)
  for last_press in ["Blow", "Reheat", "Shelve", "Gather", "Watch the gaffer"] {
    before = saved_pieces(tab)
    tab.click("Gather")
    tab.type("Spin", "60")
    wait(2s)
    tab.click(last_press)
    expect becomes_true(100s, () => is_gaffer_at_work(tab))
    expect not is_asking(tab) and saved_pieces(tab)[..before.size] == before
  }
}

test "time in a hidden tab doesn't cost a visitor the pipe" {
  set_time_limit(480s)
  tab = open_studio()
  blow_for(tab, 2s)
  tab.hide()
  wait(10m)
  tab.show()
  tab.set_frame_rate(1)
  wait(85s)
  expect tab.is_visible("Watch the gaffer")
  expect becomes_true(15s, () => is_gaffer_at_work(tab))
}

test "whoever is paused, and however slow the screen, the gaffer is at work in 100 seconds" {
  set_time_limit(960s)
  tab = open_page()
  tab.set_frame_rate(1)
  for last_press in ["Watch the gaffer", "Blow", "Reheat", "Shelve"] {
    tab.click("Gather")
    wait(2s)
    tab.click(last_press)
    wait(100ms)
    tab.click("Pause")
    wait(88s)
    expect is_paused(tab)
    expect becomes_true(12s, () => not is_paused(tab) and is_gaffer_at_work(tab))
  }
}

// ## What counts as work

test "a tap on the bare room saves nothing, but a band of color does" {
  set_time_limit(960s)
  tab = open_page()
  for (tool, at, count) in [("Torch", vec2(30, 2), 0), ("Cobalt", vec2(-6, -3), 1)] {
    tab.set_frame_rate(10)
    tab.click("Try it yourself")
    wait(1s)
    use_tool(tab, tool, at, 300ms)
    tab.set_frame_rate(1)
    wait(100s)
    expect is_gaffer_at_work(tab) and saved_pieces(tab).size == count
  }
}

test "a tap on the bare room takes the pipe from the gaffer, but doesn't save his half-made plate" {
  set_time_limit(480s)
  tab = open_page()
  wait(7s)
  expect caption(tab) == "A plate begins as a bubble."
  point_at(tab, vec2(32, 2))
  tab.pointer_down()
  tab.pointer_up()
  wait(1s)
  expect not is_gaffer_at_work(tab)

  tab.set_frame_rate(1)
  wait(99s)
  expect is_gaffer_at_work(tab) and saved_pieces(tab).is_empty()
}
