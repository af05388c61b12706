// The tool that's being held to the glass.
import gpu
import graphics as g
import shading { Quad, Rgba, Vec2, abs, exp, mix, noise, rgb, smoothstep, vec2 }
import ../bench { Bench }
import ../colors { Color }
import ../outline { Edge }
import ../tools
import ./light { Lighting }
import ./pipe
import ./rods { Rod, brass, steel, wood }

const sides: [F32; 2] = [1, -1]

pub fn draw(edit pass: g.RenderPass, bench: Bench, edges: [Edge], lighting: Lighting) {
  if bench.transfer is not none { return }
  aim = bench.hands.aim else return
  grip = tools.grip(edges, aim) else return
  away = (aim - lighting.glass_at + vec2(2, 0.5)).normalize_or_zero()
  parts = match bench.hands.tool {
    :torch => torch(aim + away * 8, away)
    :jacks => jacks(edges[grip], bench.effort)
    :paddle => paddle(edges, bench.effort)
    :shears => shears(edges[tools.cutting_line(bench.piece, grip) else return], bench.effort)
    :punty => punty(edges, tools.breaking_line(bench.piece, grip))
    :opener => opener(edges[grip..], bench.piece.is_sealed(), bench.effort)
    :color(color) => color_bar(edges[grip], aim, color, bench.effort)
  }

  rods.draw(edit pass, parts, lighting)
  if bench.hands.tool == :torch {
    pass.draw_quads(
      gpu.Buffer.of([Flame { from: aim + away * 7.6, toward: -away, gas: bench.effort }]),
      :add,
      flame => flame.quad(),
      (pixel, flame) => flame.color_at(pixel.uv, lighting.time),
    )
  }
}

fn torch(nozzle: Vec2, away: Vec2) -> List<Rod> {
  elbow = nozzle + away * 4
  handle = away.rotate(shading.direction(-0.9 * away.y))
  [
    Rod(nozzle, elbow, 0.3, steel),
    Rod(elbow, elbow + handle * 4, 0.3, steel),
    Rod(nozzle, nozzle + away * 1.8, 0.5, brass, taper: 1.4),
    Rod(elbow + handle * 4, elbow + handle * 11, 0.75, rgb(0.5, 0.05, 0.04), taper: 1.2),
  ]
}

// The two blades close on the wall from above and below.
fn jacks(edge: Edge, effort: F32) -> List<Rod> {
  sides.flat_map(side => {
    out = edge.axis.perpendicular() * side
    point = edge.place(side, 1) + out * mix(2, 0.2, effort)
    heel = point + out * 7 - edge.axis * 0.8
    [
      Rod(heel, point, 0.6, steel, taper: 0.3),
      Rod(heel, heel + out * 3.5 - edge.axis * 2, 0.7, wood),
    ]
  })
}

// The blades reach in through the mouth, as far as the first of these edges, and spread until they
// meet the wall. A sealed piece keeps them out.
fn opener(edges: [Edge], is_sealed: Bool, effort: F32) -> List<Rod> {
  lip = edges[edges.size - 1]
  bore = edges.map(edge => edge.radius - edge.thickness / 2).min() else 0
  inside = if is_sealed { lip.center + lip.axis * (lip.thickness / 2 + 1) } else { edges[0].center }
  outside = (if is_sealed { inside } else { lip.center }) + lip.axis * 3
  hinge = outside + lip.axis * 7
  blades = sides.flat_map(side => {
    spread = lip.axis.perpendicular() * (side * mix(0.4, max(bore - 0.3, 0.4), effort))
    [
      Rod(outside + spread, inside + spread, 0.4, steel, taper: 0.4),
      Rod(hinge, outside + spread, 0.5, steel, taper: 0.8),
    ]
  })

  blades + [Rod(hinge, hinge + lip.axis * 4, 0.7, wood)]
}

fn paddle(edges: [Edge], effort: F32) -> List<Rod> {
  tip = edges[edges.size - 1]
  overhang = edges.map(edge => (edge.place(1, 1) - tip.center).dot(tip.axis)).max() else 0
  face = tip.center + tip.axis * (overhang + mix(3.5, 0.9, effort))
  down = tip.axis.perpendicular()
  [Rod(face, face + down * 16, 0.5, wood * 0.7), Rod(face - down * 8, face + down * 8, 0.9, wood)]
}

// This shows where the glass will part.
fn dashed_line(edge: Edge) -> List<Rod> {
  (top, bottom) = (edge.place(-1, 1), edge.place(1, 1))
  List.filled_by(9, k => {
    Rod(top.mix(bottom, F32(k) / 8.5), top.mix(bottom, (F32(k) + 0.5) / 8.5), 0.07, steel * 6)
  })
}

// The rod waits just off the tip, if it can take the piece, and otherwise farther away.
fn punty(edges: [Edge], line: Size?) -> List<Rod> {
  tip = edges[edges.size - 1]
  end = tip.center + tip.axis * (tip.thickness / 2 + (if line is none { 6 } else { 2 }))
  rod = Rod(end, end + tip.axis * 14, pipe.punty_radius, steel)
  if line is some(stub) { dashed_line(edges[stub]) + [rod] } else { [rod] }
}

fn shears(edge: Edge, effort: F32) -> List<Rod> {
  var parts = dashed_line(edge)
  for side in sides {
    out = edge.axis.perpendicular() * side
    point = edge.place(side, 1) + out * mix(0.8, -2, effort)
    heel = point + out * 6 + edge.axis * 1.5
    parts.push(Rod(heel, point, 1, steel * 1.4, taper: 0.06))
    parts.push(Rod(heel, heel + out * 3 + edge.axis * 3, 0.95, rgb(0.5, 0.05, 0.04), taper: 0.6))
  }

  parts
}

fn color_bar(edge: Edge, aim: Vec2, color: Color, effort: F32) -> List<Rod> {
  side: F32 = if edge.axis.cross(aim - edge.center) < 0 { -1 } else { 1 }
  out = (edge.place(side, 1) - edge.place(side)).normalize_or_zero()
  point = edge.place(side, 1) + out * mix(2, 0.2, effort)
  slant = (out + edge.axis * 0.5).normalize_or_zero()
  [
    Rod(point + slant * 6, point + slant * 13, 0.25, steel),
    Rod(point + slant * 6, point, 0.8, color.dye.map(amount => 2 * exp(-amount)), taper: 0.55),
  ]
}

// `gas` is 0 for the pilot light, and 1 for a full flame.
data Flame { from: Vec2, toward: Vec2, gas: F32 }

fn Flame.quad(self) -> Quad {
  half = @toward * mix(2, 6.5, @gas)
  Quad { center: @from + half, across: half, down: half.perpendicular() * 0.6 }
}

fn Flame.color_at(self, uv: Vec2, time: F32) -> Rgba {
  along = uv.x
  flutter = noise(vec2(along * 6 - time * 26, uv.y * 7))
  across = abs(uv.y * 2 - 1 + (flutter - 0.5) * along * 0.45)
  cone = smoothstep(0.03, -0.05, across - 0.12 + along * 0.36)
  plume = smoothstep(0.16 + along * 0.65, 0, across) * smoothstep(1, 0.35, along + flutter * 0.15)
  (
    rgb(0.1, 0.4, 2.6).mix(rgb(2.2, 0.8, 0.5), smoothstep(0.35, 0.8, along)) * plume
      + rgb(2, 4, 6) * cone
  ).opaque()
}
