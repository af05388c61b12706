// The light of hot things. The glass and the furnace light the whole studio by the same rule.
import shading { Rgb, Vec2, noise, rgb, saturate, vec2 }
import ../outline { Edge }
import ../stage

// The light that something gives off at this temperature: none, then red, orange and yellow.
pub fn glow(degrees: F32) -> Rgb {
  heat = max(degrees - 480, 0) / 620
  rgb(2.6 * heat.powi(2), 0.44 * heat.powi(4), 0.025 * heat.powi(8))
}

// `pixel` is the size of one pixel in the room, over which edges are smoothed.
pub data Lighting { time: F32, pixel: F32, glass_at: Vec2, glass: Rgb, blaze: F32 }

pub fn Lighting.new(edges: [Edge], time: F32, pixel: F32, blaze: F32) -> Lighting {
  var glass_at = Vec2.zero(), glass = rgb(0, 0, 0)
  for edge in edges {
    glass_at += edge.center / F32(edges.size)
    glass += glow(edge.degrees) / F32(edges.size)
  }

  Lighting { time, pixel, glass_at, glass, blaze }
}

// All the light that falls on a place.
pub fn Lighting.on(self, at: Vec2) -> Rgb {
  flicker = 0.85 + 0.3 * noise(vec2(@time * 3, 0))
  fire = glow(1090) * (flicker * (0.8 + @blaze) * falloff(at - stage.furnace_at, 17))
  rgb(0.13, 0.17, 0.26) + fire + @glass * (0.5 * falloff(at - @glass_at, 24))
}

fn falloff(offset: Vec2, reach: F32) -> F32 {
  1 / (1 + offset.length_squared() / (reach * reach)).powi(2)
}

// How much of a pixel a shape covers, if the pixel is this far outside it.
pub fn Lighting.cover(self, outside: F32) -> F32 { saturate(0.5 - outside / @pixel) }
