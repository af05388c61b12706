// What the studio looks like, with and without a GPU.
import shading { vec2 }
import test_tabs { TestColor, open_tab, wait }
import ../stage
import ../test_helpers/tabs {
  blow_for, color_at, figures, hold_blow, is_dark, is_intact, is_molten, let_pass, look,
  open_studio, point_at, use_tool,
}

with test_tabs

test "a molten gather is on the end of the pipe, beside the furnace" {
  set_time_limit(480s)
  tab = open_studio()
  look(tab)
  expect is_molten(color_at(tab, vec2(-6.5, -2))) and is_molten(color_at(tab, vec2(-6.5, 6)))
  expect is_dark(color_at(tab, vec2(8, 2)))

  grip = color_at(tab, vec2(-42, 0.9))
  expect grip.r > color_at(tab, vec2(-42, 6)).r + 30
  expect color_at(tab, stage.furnace_at + vec2(7, 0)).r > 180
}

test "blowing turns the gather into a bubble, and keeps all of its glass" {
  set_time_limit(480s)
  tab = open_studio()
  expect figures(tab).hottest == "1,130 °C, soft" and figures(tab).thinnest == "15.3 mm"
  expect is_intact(tab, "2,189 g")

  hold_blow(tab, :mouse)
  let_pass(tab, 4s)
  look(tab)
  expect is_molten(color_at(tab, vec2(-1.4, -8.5))) and is_molten(color_at(tab, vec2(-1.4, 12.5)))
  expect not is_molten(color_at(tab, vec2(-6.5, -2)))
  expect is_intact(tab, "2,189 g")
}

test "tilting hangs the gather below the pipe, and reheating carries it to the furnace and back" {
  set_time_limit(480s)
  tab = open_studio()
  tab.type("Tilt", "100")
  let_pass(tab, 2s)
  look(tab)
  expect is_molten(color_at(tab, vec2(0, -7))) and is_dark(color_at(tab, vec2(-6.5, 6)))
  expect color_at(tab, stage.furnace_at + vec2(1.8, 5)).g < 170

  tab.click("Reheat")
  let_pass(tab, 2s)
  look(tab)
  expect is_dark(color_at(tab, vec2(0, -7)))
  expect color_at(tab, stage.furnace_at + vec2(1.8, 5)).g > 170

  let_pass(tab, 2s)
  look(tab)
  expect is_molten(color_at(tab, vec2(0.5, -2)))
}

test "each tool is drawn where it meets the glass" {
  set_time_limit(1920s)
  tab = open_studio()
  point_at(tab, vec2(0, 1.5))
  tab.pointer_down()
  let_pass(tab, 500ms)
  look(tab)
  expect color_at(tab, vec2(6, 1.5)).b > 230
  tab.pointer_up()

  for (tool, at) in [
    ("Pinch", vec2(-7, -11)), ("Flatten", vec2(3, -3)), ("Cut", vec2(-5.6, -9.5)),
  ] {
    expect color_at(tab, at).g < 75
    tab.click(tool)
    point_at(tab, vec2(-6.5, -3))
    look(tab)
    expect color_at(tab, at).g > 75
  }

  tab.click("Emerald")
  point_at(tab, vec2(-6.5, -3))
  look(tab)
  bar = color_at(tab, vec2(-4.4, -10.5))
  expect bar.g > bar.r + 40
}

test "a band of color goes all the way round the bubble" {
  set_time_limit(480s)
  tab = open_studio()
  blow_for(tab, 2s)
  use_tool(tab, "Cobalt", vec2(-4, -6), 1s)
  let_pass(tab, 8s)
  look(tab)
  (band, beside) = (color_at(tab, vec2(-4, 5)), color_at(tab, vec2(0, 3)))
  expect band.b > band.r + 20 and beside.r > beside.b + 20
}

test "breath goes straight through an opened piece" {
  set_time_limit(480s)
  tab = open_studio()
  use_tool(tab, "Cut", vec2(-5, 2), 1s)
  hold_blow(tab, :mouse)
  let_pass(tab, 3s)
  look(tab)
  expect color_at(tab, vec2(0, 2)).b > color_at(tab, vec2(0, 10)).b + 40
  expect is_molten(color_at(tab, vec2(-6.5, -2))) and is_dark(color_at(tab, vec2(-6.5, -8)))
  expect tab.is_visible("It's open, so your breath goes straight through. Spin it instead.")
}

test "a cut throws sparks" {
  set_time_limit(480s)
  tab = open_studio()
  use_tool(tab, "Cut", vec2(-5, 2), 100ms)
  look(tab)

  // A spark is only a pixel wide, so this looks along a row that's clear of the shears.
  row = List.filled_by(20, k => vec2(-2.1 + F32(k) / 5, -9.3))
  expect row.any(at => color_at(tab, at).r > 160)
}

// ## The shelf

test "a shelved piece stands in the window in its own color, and a fresh gather follows it" {
  set_time_limit(480s)
  tab = open_studio()
  use_tool(tab, "Emerald", vec2(-6, -3), 1s)
  blow_for(tab, 3s)
  tab.click("Shelve")
  let_pass(tab, 3s)
  look(tab)
  expect color_at(tab, vec2(15, 2)).r > 150

  let_pass(tab, 4s)
  look(tab)
  (band, sky) = (color_at(tab, vec2(40, -23.5)), color_at(tab, vec2(32, -23.5)))
  expect band.g > band.r + 80 and sky.r > 170 and sky.b > 170
  beam = color_at(tab, vec2(40.5, -14))
  expect beam.g > color_at(tab, vec2(48.5, -14)).g + 20
  expect is_molten(color_at(tab, vec2(-6.5, -2)))
}

// The light that a pixel's channel stands for, before the film and the screen squeezed it.
fn light_of(level: Int) -> F64 { -(1.0 - (F64(level) / 255.0).pow(2.2)).ln() }

fn green_over_red(color: TestColor) -> F64 { light_of(color.g) / light_of(color.r) }

// Clear glass takes out more red than green, and has no dye whose mottling could pass for a tint.
test "on the shelf, a thick lump has a deeper tint than a thin bubble of the same glass" {
  set_time_limit(480s)
  tab = open_studio()
  tab.click("Shelve")
  let_pass(tab, 5s)
  blow_for(tab, 6s)
  tab.click("Shelve")
  let_pass(tab, 7s)
  look(tab)

  sky = green_over_red(color_at(tab, vec2(34.5, -21)))
  lump = green_over_red(color_at(tab, vec2(28.7, -21))) / sky
  bubble = green_over_red(color_at(tab, vec2(43, -21))) / sky
  expect bubble > 1.1
  expect lump > 1.4 * bubble
}

// ## The GPU

test "the piece is still there after the GPU has been lost and found" {
  set_time_limit(480s)
  tab = open_studio()
  blow_for(tab, 4s)
  wait(1s)
  tab.lose_gpu(missing_for: 1s)
  wait(3s)
  look(tab)
  expect color_at(tab, vec2(-1.4, 11)).r > color_at(tab, vec2(-1.4, 16)).r + 30
}

test "a browser without WebGPU is told what it needs" {
  tab = open_tab("/")
  wait(100ms)
  expect tab.is_visible("This page needs WebGPU.")
}
