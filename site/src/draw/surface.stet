// How light meets one face of the glass.
import math { pi, tau }
import shading {
  Rgb, Vec3, abs, exp, mix, modulo, noise, rgb, sign, sin, smoothstep, sqrt, vec2, white,
}
import ../glass/cell { Stain }
import ./light { glow }

// Even clear glass has a little iron in it, which makes its thick parts sea green.
const iron = rgb(0.3, 0.07, 0.11)

// `normal` has its z toward the viewer. `around` and `grain` name a place in the glass itself, so
// patterns turn and stretch along with it.
pub data Surface {
  normal: Vec3,
  around: F32,
  grain: F32,
  thickness: F32,
  degrees: F32,
  stain: Stain,
}

// The share of each color of light that gets through. More glass in the way gives a deeper tint.
pub fn Surface.tint(self) -> Rgb {
  rim = mix(0.4, 0.99, smoothstep(-0.1, 0.7, @facing()))
  passed(@mottled_dye() + iron, @depth() * 0.42) * (rim * (1 - 0.42 * @threads()))
}

// The light that the glass gives off, scatters and reflects.
pub fn Surface.shine(self, backlight: F32) -> Rgb {
  (hue, heat) = (passed(@mottled_dye(), 0.85), glow(@degrees - 30 + 150 * @cords()))
  pure_hue = hue - min(hue.r, min(hue.g, hue.b))
  density = 1 - exp(-@depth().powi(2) * 0.4)

  // The glow drowns out the color toward the rim, where there's most glass to look through.
  drowned = smoothstep(0.95, 0.25, @facing()) * smoothstep(600, 900, @degrees)
  fire = heat * hue.mix(white, 0.06 + 0.94 * drowned) * (density * 0.34)
  scattered = pure_hue * (density * (1 - drowned) * mix(0.42, 0.08, backlight))
  lace = (white.mix(hue, 0.3) * mix(0.09, 0.24, backlight) + heat * 0.2) * @threads()
  fire + scattered + lace + @reflection()
}

fn Surface.facing(self) -> F32 { abs(@normal.normalize_or_zero().z) }

// How much glass a ray goes through. The square root lets a lump and a thin bubble both show color.
fn Surface.depth(self) -> F32 { sqrt(max(@thickness, 0) / (0.15 + 0.85 * @facing())) }

fn passed(dye: Rgb, depth: F32) -> Rgb { dye.map(amount => exp(-max(amount, 0) * depth)) }

fn Surface.mottled_dye(self) -> Rgb {
  @stain.dye * (0.6 + 0.8 * noise(vec2(@grain * 0.045, @seamless() * 8 + @grain * 0.02)))
}

// This goes up and back down once around the piece, so noise that's drawn by it has no seam.
fn Surface.seamless(self) -> F32 { abs(modulo(@around + @grain * 0.002, tau) - pi) }

// Faint streaks of uneven glass, by which a hot piece can be seen to turn.
fn Surface.cords(self) -> F32 { noise(vec2(@grain * 0.003, @seamless() * 4)) - 0.5 }

fn Surface.threads(self) -> F32 {
  smoothstep(0.4, 0.9, sin(@around * 18 + @grain * 0.045)) * smoothstep(0.1, 0.7, @stain.lace)
}

// The window shows as a cool patch at the upper left, and the furnace as a warm one at the right.
fn Surface.reflection(self) -> Rgb {
  slope = @normal.normalize_or_zero().xy() * sign(@normal.z)
  pane = (slope - vec2(-0.45, -0.45)).rotate(vec2(0.707, 0.707))
  window = smoothstep(0.24, 0.15, abs(pane.x)) * smoothstep(0.07, 0.035, abs(slope.length() - 0.66))
  furnace = smoothstep(0.12, 0.02, ((slope - vec2(0.8, 0.2)) * vec2(2.5, 0.7)).length())
  rgb(0.5, 0.6, 0.7) * (
    window * smoothstep(0.5, 0.3, pane.y) * 0.45 + (1 - @facing()).powi(4) * 0.12
  ) + rgb(0.2, 0.07, 0.01) * furnace
}

test "thicker glass has a deeper tint, of the same color" {
  stain = Stain { dye: rgb(4, 2, 0) }
  thin = Surface {
    normal: shading.vec3(0, 0, 1),
    around: 0,
    grain: 0,
    thickness: 0.1,
    degrees: 25,
    stain,
  }

  (pale, deep) = (thin.tint(), Surface { ..thin, thickness: 1 }.tint())
  expect deep.r < pale.r * 0.6 and deep.r < deep.g < deep.b
}
