// Turns the scene's light into a picture: bright things bloom, and then fade gently toward white.
import graphics as g
import shading { Rgb, Vec2, black, exp, fract, smoothstep, transparent, vec2 }

const bloom_height = 120

pub fn develop(take frame: g.Frame, scene: g.Texture) {
  width = (bloom_height * frame.width / frame.height).clamp(1, 1024)
  texel = vec2(1 / F32(width), 1 / F32(bloom_height))
  bright = frame.render_to_texture(width, bloom_height, transparent, (edit pass) => {
    pass.fill(pixel => highlights(scene, pixel.uv, texel))
  })

  smeared = frame.render_to_texture(width, bloom_height, transparent, (edit pass) => {
    pass.fill(pixel => blur(bright, pixel.uv, vec2(texel.x, 0)))
  })

  bloom = frame.render_to_texture(width, bloom_height, transparent, (edit pass) => {
    pass.fill(pixel => blur(smeared, pixel.uv, vec2(0, texel.y)))
  })

  frame.render_to_screen(black, (edit pass) => pass.fill(pixel => {
    light = scene.sample(pixel.uv).rgb() + bloom.sample(pixel.uv).rgb() * 0.22
    vignette = 1.25 - (pixel.uv - 0.5).length_squared() * 0.9

    // A trace of grain keeps the dark gradients from showing bands.
    grain = 0.98 + 0.04 * fract(52.98 * fract(pixel.x * 0.0671 + pixel.y * 0.00584))
    light.map(amount => 1 - exp(-amount * vignette * grain))
  }))
}

// The mean of the fiery light in one of the bloom's large pixels. White daylight hardly counts.
fn highlights(scene: g.Texture, uv: Vec2, texel: Vec2) -> Rgb {
  var sum = black
  for k in 0..16 {
    color = scene.sample(uv + (vec2(F32(k % 4), F32(k / 4)) - 1.5) / 4 * texel).rgb()
    sum += color * smoothstep(0.5, 2.2, (color.r - color.b).abs())
  }

  sum / 16
}

fn blur(picture: g.Texture, uv: Vec2, stride: Vec2) -> Rgb {
  var sum = black, total: F32 = 0
  for k in -10..=10 {
    weight = exp(-F32(k).abs() * 0.3) - 0.04
    sum += picture.sample(uv + stride * F32(k)).rgb() * weight
    total += weight
  }

  sum / total
}
