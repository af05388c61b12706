// The blowpipe, cut open like the glass so that breath can be seen going down it. The punty
// is like it, but solid.
import shading { Quad, Rgba, Vec2, abs, direction, fract, mix, noise, rgb, sin, smoothstep, vec2 }
import ../bench { Bench }
import ../outline { Edge, Pose }
import ./light { Lighting, glow }

const length: F32 = 160
const bore: F32 = 0.55
pub const punty_radius: F32 = 1

// `degrees` is the temperature of the glass on its end.
pub data Pipe { pose: Pose, is_solid: Bool, breath: F32, degrees: F32 }

// What the piece is on, and during a transfer the pipe that it has left.
pub fn pipes_of(bench: Bench, edges: [Edge]) -> List<Pipe> {
  is_solid = bench.piece.holder == :punty
  holder = Pipe { pose: bench.pose(), is_solid, breath: bench.breath, degrees: edges[0].degrees }
  transfer = bench.transfer else return [holder]
  degrees = edges[edges.size - 1].degrees
  [Pipe { pose: transfer.pipe_pose(), is_solid: false, breath: 0, degrees }, holder]
}

pub fn Pipe.quad(self) -> Quad {
  Quad.stroke(@pose.at - direction(@pose.angle) * length, @pose.at, 2.5)
}

pub fn Pipe.color_at(self, at: Vec2, lighting: Lighting) -> Rgba {
  axis = direction(@pose.angle)
  (back, across) = ((@pose.at - at).dot(axis), axis.cross(at - @pose.at))
  is_grip = 22 < back < 36
  shaft = if @is_solid { punty_radius } else { mix(2.05, 1.2, smoothstep(1, 9, back)) }
  radius = if is_grip { 1.6 } else { shaft }

  // The brass grip is cut with a spiral, which shows how fast the pipe is turning.
  spiral = smoothstep(-0.6, 0.6, sin(back * 2.2 + across * 1.6 - @pose.turn * 2))
  brushing = 0.8 + 0.4 * noise(vec2(back * 0.25, across * 7 + sin(@pose.turn) * 2))
  metal = if is_grip {
    rgb(1.5, 0.7, 0.16) * (0.35 + 0.65 * spiral)
  } else {
    rgb(0.5, 0.5, 0.5) * brushing
  }

  shine = 0.35
    + 1.5 * smoothstep(0.4, 0, abs(across / radius + 0.7))
    + 0.4 * smoothstep(0.3, 0, abs(across / radius - 0.65))
  steel = metal * lighting.on(at) * shine + glow(@degrees + 60 - back * 35)

  puffs = smoothstep(0.5, 0, abs(fract(back / 7 + lighting.time * 4) - 0.5))
  air = rgb(0.004, 0.004, 0.006) + rgb(0.25, 0.6, 1) * (@breath * (0.25 + puffs))
  steel.mix(air, if @is_solid { 0 } else { lighting.cover(abs(across) - bore) })
    .with_alpha(lighting.cover(max(abs(across) - radius, -back)))
}

// The breath that comes out of the pipe. It stops short in a sealed hollow, and goes right through
// an open one.
pub data Breath { from: Vec2, to: Vec2, half_width: F32, strength: F32 }

pub fn Breath.of(bench: Bench, edges: [Edge]) -> Breath {
  (from, tip) = (edges[0].center, edges[edges.size - 1])
  if bench.piece.is_sealed() {
    middle = edges[edges.size / 2]
    Breath { from, to: tip.center, half_width: middle.radius * 0.8, strength: bench.breath * 0.6 }
  } else {
    Breath { from, to: tip.center + tip.axis * 22, half_width: 6, strength: bench.breath }
  }
}

pub fn Breath.quad(self) -> Quad {
  across = (@to - @from) / 2
  Quad {
    center: @from + across,
    across,
    down: across.normalize_or_zero().perpendicular() * @half_width,
  }
}

pub fn Breath.color_at(self, uv: Vec2, time: F32) -> Rgba {
  across = (uv.y * 2 - 1) / (0.1 + 0.9 * uv.x)
  wisps = 0.25 + noise(vec2(uv.x * 6 - time * 9, across * 4)).powi(2)
  rgb(0.25, 0.6, 1)
    .with_alpha(@strength * wisps * smoothstep(1, 0.2, abs(across)) * (1 - uv.x).powi(2))
}
