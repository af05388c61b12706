// Whole pieces, from the gather to the shelf.
import shading { Vec2, vec2 }
import test_tabs { css, wait }
import ../glass/wall
import ../outline { Pose, outline }
import ../test_helpers/shapes { end_of }
import ../test_helpers/tabs {
  ShownFigures, caption, color_at, figures, grams, hold_blow, hold_key, is_intact, is_molten,
  let_go_of_blow, let_pass, look, neck, open_on_laptop, open_page, point_at, press_key,
  saved_pieces, with_footed_bubble,
}

with test_tabs

test "README.md's first piece comes out as it says, at once or with three seconds between steps" {
  set_time_limit(480s)
  (tab, hesitation) = (open_on_laptop(), each(0s, 3s))
  wait(hesitation)
  hold_key(tab, "b", 2s)
  wait(hesitation)
  tab.press("3")
  hold_key(tab, "f", 3s)
  wait(hesitation)
  tab.click("Shelve")
  expect caption(tab) == "The flask cools, and goes on the shelf."
  wait(4200ms)
  expect caption(tab).starts_with("Press and hold") and is_intact(tab, "2,402 g")

  tab.reload()
  [flask] = saved_pieces(tab) else panic("not one piece")
  edges = outline(flask.cells, Pose { at: Vec2.zero() }, wall.collar_radius)
  expect end_of(edges).flat_radius > 2.5
}

test "the keys take over the pipe, and can spin an opened bubble into a plate" {
  set_time_limit(480s)
  tab = open_page()
  for _ in 0..6 {
    tab.press("b")
    wait(500ms)
  }

  tab.press("4")
  point_at(tab, vec2(3, 2))
  tab.pointer_down()
  tab.pointer_up()
  tab.press("r")
  wait(3s)
  press_key(tab, "d", 9)
  wait(7s)
  expect tab.value("Spin") == "100"

  tab.click("Shelve")
  wait(200ms)
  expect tab.is_visible("The plate cools, and goes on the shelf.") and tab.value("Spin") == "20"
}

test "the punty shows its line, and then holds a flask by its base on a solid rod" {
  set_time_limit(960s)
  tab = with_footed_bubble()
  tab.click("Punty")
  point_at(tab, neck)
  look(tab)

  // The line joins the outer ends of the break, which slants back from the middle of the wall.
  across = List.filled_by(10, k => vec2(-11.7, 1.1 + F32(k) / 5))
  expect across.any(at => color_at(tab, at).b > 130) and color_at(tab, vec2(-16, 2)).r < 70

  // The rod comes from the far side at first.
  tab.pointer_down()
  look(tab)
  expect color_at(tab, vec2(4, 2)).r > 200 and color_at(tab, vec2(20, 1.4)).r > 130

  let_pass(tab, 2600ms)
  look(tab)
  tab.pointer_up()
  expect [-16, -15, -14, -13].all(x => color_at(tab, vec2(F32(x), 2)).r > 110)
  expect is_molten(color_at(tab, vec2(-13, -2))) and is_molten(color_at(tab, vec2(-13, 6)))
  ShownFigures { hollow, gathered, piece, offcuts, .. } = figures(tab)
  expect hollow == "open" and 50 <= grams(offcuts) <= 200
  expect grams(piece) + grams(offcuts) == grams(gathered)

  tab.click("Shelve")
  expect caption(tab) == "The flask cools, and goes on the shelf."
}

test "the keyboard alone can make a cup" {
  set_time_limit(480s)
  tab = open_page()
  hold_key(tab, "b", 2s)
  tab.press("3")
  hold_key(tab, "f", 3s)
  wait(200ms)
  press_key(tab, "q", 38)
  tab.press("5")
  hold_key(tab, "f", 2s)
  wait(200ms)
  offcuts = grams(figures(tab).offcuts)

  tab.press("r")
  wait(4s)
  press_key(tab, "e", 35)
  tab.press("6")
  hold_key(tab, "f", 6s)
  wait(200ms)
  expect 50 <= offcuts <= 200 and grams(figures(tab).offcuts) == offcuts
  tab.press_in("Shelve", "enter")
  expect caption(tab) == "The cup cools, and goes on the shelf."
}

test "a finger alone can make a cup on a phone" {
  set_time_limit(480s)
  tab = open_page(window: (390, 800), is_touch_screen: true)
  hold_blow(tab, :finger)
  wait(2s)
  let_go_of_blow(tab, :finger)
  for (button, x, time) in [
    ("Flatten", -1.0, 3s),
    ("Punty", -11.0, 0s),
    ("Reheat", 20.0, 2s),
    ("Open", -4.0, 6s),
  ] {
    tab.tap(button)

    // This window shows 54 cm of the studio across its width.
    tab.finger_down(css("canvas"), 195.0 + x * 390.0 / 54.0, 414.0)
    wait(time)
    tab.finger_up()
    wait(2s)
  }

  tab.tap("Shelve")
  expect caption(tab) == "The cup cools, and goes on the shelf."
}
