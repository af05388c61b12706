// Tools and stands are put together from tapered rods.
import gpu
import graphics as g
import shading { Quad, Rgb, Rgba, Vec2, mix, rgb, saturate, vec2 }
import ./light { Lighting }

pub const steel = rgb(0.6, 0.66, 0.72)
pub const brass = rgb(1, 0.6, 0.16)
pub const wood = rgb(0.6, 0.36, 0.15)

pub data Rod { from: Vec2, to: Vec2, radius: F32, end_radius: F32, color: Rgb }

pub fn Rod.new(from: Vec2, to: Vec2, radius: F32, color: Rgb, taper: F32 = 1) -> Rod {
  Rod { from, to, radius, end_radius: radius * taper, color }
}

pub fn draw(edit pass: g.RenderPass, rods: [Rod], lighting: Lighting) {
  pass.draw_quads(
    gpu.Buffer.of(rods),
    :alpha,
    rod => Quad.stroke(rod.from, rod.to, max(rod.radius, rod.end_radius) + lighting.pixel),
    (pixel, rod) => rod.color_at(pixel.position_2d(), lighting),
  )
}

fn Rod.color_at(self, at: Vec2, lighting: Lighting) -> Rgba {
  span = @to - @from
  along = saturate((at - @from).dot(span) / span.length_squared())
  (offset, radius) = (at - @from.mix(@to, along), mix(@radius, @end_radius, along))
  shine = 0.35 + 1.5 * saturate(0.5 + offset.dot(vec2(-0.4, -0.45)) / radius).powi(3)
  (@color * (lighting.on(at) * 0.5 + 0.25) * shine).with_alpha(
    lighting.cover(offset.length() - radius)
  )
}
