// The question that a full shelf brings up.
import test_tabs { BrowserTab, becomes_true, css, wait }
import ../keepsake { Keepsake }
import ../test_helpers/tabs {
  Way, blow_for, caption, figures, fill_shelf, hold_blow, hold_key, is_asking, is_gaffer_at_work,
  is_open, is_paused, let_go_of_blow, open_on_laptop, open_page, open_studio, poke, saved_pieces,
  settings, shelve_gathers,
}

with test_tabs

test "a visitor with seven pieces is asked before an eighth is shelved, and the glass waits" {
  set_time_limit(480s)
  tab = open_studio()
  shelve_gathers(tab, 7)
  for button in ["Shelve", "Watch the gaffer"] {
    blow_for(tab, 1s)
    tab.click(button)
    before = figures(tab)
    wait(2s)
    expect is_asking(tab)
    tab.click("Not now")
    expect figures(tab) == before
    expect not tab.is_visible("The flask cools, and goes on the shelf.")

    tab.click(button)
    tab.click("Replace it")
    expect tab.is_visible("The flask cools, and goes on the shelf.")
    wait(5s)
  }
}

test "an untouched gather brings no question, and one that's asked ends a pause" {
  set_time_limit(480s)
  tab = open_on_laptop()
  shelve_gathers(tab, 7)
  seven = saved_pieces(tab)
  tab.click("Watch the gaffer")
  expect not is_asking(tab) and is_gaffer_at_work(tab)

  tab.click("Try it yourself")
  hold_key(tab, "b", 2s)
  tab.press("p")
  expect is_paused(tab)
  tab.click("Shelve")
  tab.click("Not now")

  // In a window this tall, the controls work at once after an answer.
  tab.click("Pinch")
  expect not is_paused(tab) and tab.texts(css("[aria-pressed=true]")) == ["Pinch"]
  expect seven.size == 7 and saved_pieces(tab) == seven
}

// Leaves a bubble on the pipe and the question up, and returns the seven pieces on the shelf.
fn bring_up_question(tab: BrowserTab) -> List<Keepsake> {
  shelve_gathers(tab, 7)
  blow_for(tab, 2s)
  tab.click("Shelve")
  saved_pieces(tab)
}

test "one yes replaces just the oldest piece, even if two tabs are asking at once" {
  set_time_limit(960s)
  one = open_studio()
  seven = bring_up_question(one)
  other = open_studio()
  blow_for(other, 1s)
  other.click("Watch the gaffer")
  expect is_asking(one) and is_asking(other)

  one.click("Replace it")
  wait(1s)
  after_one = saved_pieces(one)
  expect after_one.size == 7 and after_one[..6] == seven[1..] and not seven.has(after_one[6])

  other.click("Replace it")
  wait(1s)
  after_both = saved_pieces(one)
  expect after_both.size == 7 and after_both[..6] == after_one[1..]
}

// ## Leaving it open

test "a question that's left unanswered closes as a no, and the gaffer takes the pipe" {
  set_time_limit(960s)
  tab = open_studio()
  seven = bring_up_question(tab)
  wait(85s)
  expect is_asking(tab)
  wait(15s)
  expect not is_asking(tab) and is_gaffer_at_work(tab)
  expect seven.size == 7 and saved_pieces(tab) == seven
}

test "a visitor who answers no keeps the pipe, with a fresh 90 seconds" {
  set_time_limit(960s)
  tab = open_studio()
  seven = bring_up_question(tab)
  wait(85s)
  tab.click("Not now")
  wait(85s)
  expect caption(tab) == "Below 700 °C nothing flows. Reheat it, or shelve your flask."
  wait(6s)
  expect is_gaffer_at_work(tab) and saved_pieces(tab) == seven
}

test "a control that's let go behind the question doesn't keep the gaffer away" {
  set_time_limit(960s)
  tab = open_studio()
  fill_shelf(tab)
  tab.set_frame_rate(1)
  for way in Way.all {
    hold_blow(tab, way)
    wait(2s)
    tab.press_in("Shelve", "enter")
    expect is_asking(tab)
    let_go_of_blow(tab, way)
    tab.press("escape")
    expect becomes_true(100s, () => is_gaffer_at_work(tab))
  }
}

test "a question stays up for 90 seconds, however late it's asked and whatever keys are pressed" {
  set_time_limit(480s)
  tab = open_studio()
  fill_shelf(tab)
  blow_for(tab, 2s)
  tab.set_frame_rate(1)
  wait(80s)
  tab.click("Watch the gaffer")
  wait(87s)
  tab.press("b")
  expect is_asking(tab)
  wait(4s)
  expect not is_asking(tab) and is_gaffer_at_work(tab)
}

// ## Just after an answer

fn middle_of(tab: BrowserTab, target: Str) -> (F64, F64) {
  box = tab.bounding_box(target)
  (box.x + box.width / 2.0, box.y + box.height / 2.0)
}

test "a double click or tap on Not now keeps the piece whole, and a later one works it" {
  set_time_limit(480s)
  (window, way) = each(((1280, 720), Way.mouse), ((390, 800), Way.finger))
  tab = open_page(window: window, is_touch_screen: way == :finger)
  fill_shelf(tab)
  seven = saved_pieces(tab)
  for tool in ["Cut", "Punty"] {
    tab.click("Gather")
    hold_key(tab, "b", 3s)
    tab.click(tool)
    tab.click("Shelve")
    not_now = middle_of(tab, "Not now")
    if way == :finger { tab.tap("Not now") } else { tab.click("Not now") }
    wait(150ms)
    poke(tab, not_now, way)
    wait(1s)
    expect not is_asking(tab) and not is_open(tab) and figures(tab).offcuts == "0 g"
    expect saved_pieces(tab) == seven

    poke(tab, not_now, way)
    wait(200ms)
    expect is_open(tab)
  }
}

// In the smaller window, the question lies over the controls too.
test "for half a second after any answer, no press does anything where the question was" {
  set_time_limit(960s)
  (window, way) = each(((512, 320), Way.mouse), ((320, 240), Way.mouse), ((320, 240), Way.finger))
  tab = open_page(window: window)
  fill_shelf(tab)
  for asker in ["Shelve", "Watch the gaffer"] {
    for answer in ["Not now", "escape", "Replace it"] {
      tab.press_in("Gather", "enter")
      tab.press("4")
      hold_key(tab, "b", 1s)
      tab.press_in(asker, "enter")
      box = tab.bounding_box(css("dialog"))
      tab.set_frame_rate(30)
      if answer == "escape" { tab.press(answer) } else { tab.click(answer) }
      wait(160ms)
      before = settings(tab)
      for across in [0.2, 0.5, 0.8] {
        for down in [0.5, 0.8, 0.95] {
          poke(tab, (box.x + across * box.width, box.y + down * box.height), way)
          wait(40ms)
          expect settings(tab) == before
        }
      }

      tab.set_frame_rate(10)
      if answer == "Replace it" { wait(4s) }
    }
  }
}
