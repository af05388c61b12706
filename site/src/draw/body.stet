// The rounded body of a piece. Each cell is drawn as a flat ribbon, which follows its ring round
// the axis. Glass only tints what's behind it and adds light of its own, so no depths are needed.
import gpu
import graphics as g
import math { pi }
import shading { Rgb, Vec2, Vec3, cos, direction, sin, vec2 }
import ../outline { Edge, Placement }
import ./surface { Surface }

const ribbon_steps = 40

data Ribbon { near: Edge, far: Edge, depth: F32 }

// `turn` is how far the piece has turned about its axis.
pub fn draw(edit pass: g.RenderPass, edges: [Edge], turn: F32, placement: Placement) {
  var list = List<Ribbon>()
  for k in 1..edges.size {
    list.push(Ribbon { near: edges[k - 1], far: edges[k], depth: 1 })
    list.push(Ribbon { near: edges[k - 1], far: edges[k], depth: -1 })
  }

  ribbons = gpu.Buffer.of(list)
  backlight = placement.backlight
  draw_ribbons(edit pass, ribbons, turn, placement, :multiply, surface => surface.tint())
  draw_ribbons(edit pass, ribbons, turn, placement, :add, surface => surface.shine(backlight))
}

const strip: List<u32> = List.filled_by(ribbon_steps * 6, k => u32(k / 3 + k % 3))

fn draw_ribbons(
  edit pass: g.RenderPass,
  ribbons: gpu.Buffer<Ribbon>,
  turn: F32,
  placement: Placement,
  blend: g.Blend,
  shade: pure fn(Surface) -> Rgb,
) {
  camera = pass.camera
  pass.draw_indexed(
    gpu.Buffer.of(strip),
    ribbons.size,
    g.PipelineOptions { blend, depth: :ignore, cull: :neither },
    (corner, k) => {
      ribbon = ribbons.items()[k]
      edge = if corner % 2 == 0 { ribbon.near } else { ribbon.far }
      around = F32(corner / 2) / F32(ribbon_steps) * pi * (1 + placement.wholeness)
      Edge { thickness, degrees, stain, grain, .. } = edge
      normal = normal_at(edge, around, placement) * ribbon.depth
      at = placement.place_around(edge, around, ribbon.depth)
      (
        camera.project(at),
        Surface { normal, around: around + turn, grain, thickness, degrees, stain },
      )
    },
    (_, surface, _) => g.Output { color: shade(surface).opaque() },
  )
}

fn normal_at(edge: Edge, around: F32, placement: Placement) -> Vec3 {
  flat = edge.axis * edge.outward.x + edge.axis.perpendicular() * (edge.outward.y * cos(around))
  leaned = vec2(flat.x, edge.outward.y * sin(around)).rotate(direction(-placement.lean))
  Vec3.of(vec2(leaned.x, flat.y).rotate(direction(placement.angle)), -leaned.y)
}
