// The window above the bench, its shelves, and the colored light that falls through what's on them.
import gpu
import graphics as g
import shading {
  Quad, Rgb, Rgba, Vec2, abs, exp, fract, mix, modulo, noise, rgb, sin, smoothstep, vec2,
}
import ../outline { bounds }
import ../stage { shelf_spacing, shelf_y, show_at }
import ../vessel { Vessel }
import ./light { Lighting }
import ./rods { Rod }

pub const board_thickness: F32 = 1.3

pub fn color_at(at: Vec2, lighting: Lighting) -> Rgb {
  below_top = modulo(at.y - shelf_y + 1, shelf_spacing) - 1
  grain = 0.6 + 0.8 * noise(vec2(at.x * 0.12, at.y * 5))
  board =
    rgb(0.13, 0.06, 0.025) * grain * (lighting.on(at) + 0.15 + smoothstep(0.35, 0.1, below_top) * 3)
  if at.y > shelf_y + board_thickness / 2 { return board }
  frosted_glass(at, lighting)
    .mix(board, lighting.cover(max(-below_top, below_top - board_thickness)))
}

// A tree sways outside, blurred by the frosting.
fn frosted_glass(at: Vec2, lighting: Lighting) -> Rgb {
  sky = rgb(2.1, 1.5, 0.85).mix(rgb(0.7, 1.1, 1.8), smoothstep(0, 20, shelf_y - at.y + at.x * 0.08))
  sway = vec2(sin(lighting.time * 0.6 + at.y * 0.1) * 0.12, 0)
  leaves = noise(at * 0.07 + 3) + 0.5 * noise(at * 0.3 + sway) + 0.2 * noise(at * 0.8 - sway * 3)
  bar = lighting.cover(abs(fract(at.x / 25) - 0.5) * 25 - 0.12)
  sky.mix(rgb(0.5, 0.68, 0.5), smoothstep(0.9, 1.4, leaves) * 0.6) * mix(1, 0.55, bar)
}

data Beam { from: Vec2, width: F32, color: Rgb }

// Gives each piece a wooden stand, and a beam of its own color down the wall.
pub fn draw_settings(edit pass: g.RenderPass, vessels: [Vessel], lighting: Lighting) {
  var beams = List<Beam>(), stands = List<Rod>()
  for vessel in vessels {
    box = bounds(vessel.edges, vessel.placement)
    width = box.bottom_right.x - box.top_left.x
    foot = box.bottom_right - vec2(width / 2, 0)
    settled = smoothstep(0.9, 1, vessel.placement.backlight)
    if settled == 0 { continue }
    beams.push(Beam {
      from: foot + vec2(0, board_thickness + 0.4),
      width,
      color: hue_of(vessel) * settled,
    })

    stands.push(
      Rod(foot + vec2(-2 * settled, 0), foot + vec2(2 * settled + 0.01, 0), 0.45, rods.wood * 0.5)
    )
  }

  pass.draw_quads(
    gpu.Buffer.of(beams),
    :add,
    beam => beam.quad(),
    (pixel, beam) => beam.color_at(pixel.uv, lighting.time),
  )
  rods.draw(edit pass, stands, lighting)
}

fn hue_of(vessel: Vessel) -> Rgb {
  var sum = rgb(0, 0, 0)
  for edge in vessel.edges { sum += edge.stain.dye.map(amount => exp(-amount)) }
  (sum / max(sum.r, max(sum.g, sum.b))).map(share => share.powi(3))
}

fn Beam.quad(self) -> Quad {
  down = vec2(2.5, 7)
  Quad { center: @from + down, across: vec2(@width * 0.6, 0), down }
}

fn Beam.color_at(self, uv: Vec2, time: F32) -> Rgba {
  across = (uv.x * 2 - 1) / (0.6 + 0.4 * uv.y)
  rays = 0.5 + noise(vec2(across * 4 + @from.x, time * 0.25))
  @color.with_alpha(0.1 * rays * smoothstep(1, 0, abs(across)) * (1 - uv.y).powi(2))
}

// A pool of lamplight on the wall, which shines through a finished piece while it's held up.
pub fn draw_spotlight(edit pass: g.RenderPass, vessels: [Vessel]) {
  pass.draw_quads(
    gpu.Buffer.of(vessels.map(vessel => vessel.limelight()).filter(level => level > 0)),
    :add,
    _ => Quad.square(show_at, 30),
    (pixel, level) => {
      pool = smoothstep(30, 5, (pixel.position_2d() - show_at).length())
      rgb(2.4, 1.2, 0.45).mix(rgb(2.6, 2.3, 1.9), pool.powi(2)).with_alpha(level * pool.powi(3))
    },
  )
}
