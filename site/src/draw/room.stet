// The studio behind the glass: a brick wall, a stone floor, and the furnace's round mouth.
import math { tau }
import shading { Rgb, Vec2, abs, direction, floor, fract, mix, noise, rgb, smoothstep, vec2 }
import ../stage { floor_y, furnace_at, furnace_radius, shelf_y }
import ./light { Lighting, glow }
import ./window

// The wall meets the floor a little behind where things land on it.
const skirting_y: F32 = floor_y - 3

pub fn color_at(at: Vec2, lighting: Lighting) -> Rgb {
  if at.y > skirting_y { return stone(at, lighting) }
  if at.y < shelf_y + window.board_thickness { return window.color_at(at, lighting) }

  from_mouth = (at - furnace_at).length() - furnace_radius
  shade = smoothstep(2, 6.5, from_mouth) * mix(0.45, 1, smoothstep(0, 4, skirting_y - at.y))
  var color = bricks(at) * lighting.on(at) * shade
  if from_mouth < 4 {
    color = color.mix(arch(at, lighting), lighting.cover(from_mouth - 3.6))
    color = color.mix(fire(at, lighting), lighting.cover(from_mouth))
  }

  color
}

fn grit(at: Vec2) -> F32 {
  0.55 + 0.5 * noise(at * 0.9) + 0.4 * noise(at.rotate(vec2(3.1, 2.3)))
}

fn bricks(at: Vec2) -> Rgb {
  row = floor(at.y / 2.8)
  along = at.x / 7.5 + row * 0.5
  to_joint = min((0.5 - abs(fract(along) - 0.5)) * 7.5, (0.5 - abs(fract(at.y / 2.8) - 0.5)) * 2.8)
  firing = noise(vec2(floor(along), row) * 7)
  clay = rgb(0.045, 0.042, 0.046).mix(rgb(0.09, 0.062, 0.055), firing)
  clay * (grit(at) * mix(0.45, 1, smoothstep(0.03, 0.3, to_joint + noise(at * 2) * 0.1 - 0.05)))
}

// The floor is worn smooth enough to catch a streak of each fire.
fn stone(at: Vec2, lighting: Lighting) -> Rgb {
  depth = at.y - skirting_y
  wear = grit(vec2(at.x * 0.3, at.y * 1.6))
  streaks = glow(1050) * smoothstep(13, 0, abs(at.x - furnace_at.x))
    + lighting.glass * (0.5 * smoothstep(16, 0, abs(at.x - lighting.glass_at.x)))
  (lighting.on(at) * 0.1 + streaks * (0.05 * smoothstep(14, 1, depth)))
    * (mix(1, wear, 0.6) * mix(0.5, 1, smoothstep(0, 1.5, depth)))
}

// The ring of firebricks around the mouth, which are red hot on the inside.
fn arch(at: Vec2, lighting: Lighting) -> Rgb {
  offset = at - furnace_at
  across = offset.length() - furnace_radius
  around = offset.y.atan2(offset.x) / tau * 20
  joint = smoothstep(0.5, 0.46, abs(fract(around) - 0.5))
  if across > 3 {
    return lighting.on(at) * (0.07 * smoothstep(0.35, 0, abs(across - 3.3)))
  }

  clay = rgb(0.13, 0.12, 0.1)
    * (grit(at) * mix(0.25, 0.7 + 0.5 * noise(vec2(floor(around) * 5, 0)), joint))
  clay * lighting.on(at)
    + glow(770 + 90 * lighting.blaze - across * mix(110, 200, joint)) * grit(at)
}

// Flames chase each other round the lining, and leave the middle dim enough to see glass against.
fn fire(at: Vec2, lighting: Lighting) -> Rgb {
  offset = (at - furnace_at) / furnace_radius
  (radius, time) = (offset.length(), lighting.time)
  swirled = offset.rotate(direction(radius * 3.5 - time * 0.9))
  tongues = noise(swirled * 2.6 + vec2(time * 0.6, 0))
  wisps = noise(swirled * 7 + tongues * 2 - vec2(0, time * 1.3))
  flames = (tongues * 0.7 + wisps * 0.45) * smoothstep(0.1, 0.9, radius)
  glow(690 + flames * (440 + 140 * lighting.blaze))
}
