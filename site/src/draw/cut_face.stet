// The face that the cross-section cuts through the wall, on both sides of the axis.
import gpu
import graphics as g
import shading { Rgb, abs, exp, mix, rgb, saturate, smoothstep, white }
import ../glass/cell { Stain }
import ../outline { Edge, Placement }
import ./light { glow }

data Patch { near: Edge, far: Edge, side: F32 }

// `depth` runs from -1 to 1 through the wall, and `along` from -1 to 1 along the cell.
data Spot { depth: F32, along: F32, thickness: F32, degrees: F32, stain: Stain }

pub fn draw(edit pass: g.RenderPass, edges: [Edge], placement: Placement) {
  var list = List<Patch>()
  for k in 1..edges.size {
    list.push(Patch { near: edges[k - 1], far: edges[k], side: 1 })
    list.push(Patch { near: edges[k - 1], far: edges[k], side: -1 })
  }

  (patches, camera) = (gpu.Buffer.of(list), pass.camera)
  pass.draw_indexed(
    gpu.Buffer.of([0, 1, 2, 2, 1, 3]),
    patches.size,
    g.PipelineOptions { blend: :alpha, depth: :ignore, cull: :neither },
    (corner, k) => {
      patch = patches.items()[k]
      along: F32 = if corner < 2 { -1 } else { 1 }
      depth: F32 = if corner % 2 == 0 { -1 } else { 1 }
      Edge { thickness, degrees, stain, .. } = if corner < 2 { patch.near } else { patch.far }

      // A wall that's about to burst would be thinner than a pixel, so it's drawn a little wider.
      at = (if corner < 2 { patch.near } else { patch.far }).place(
        patch.side,
        depth * max(1, 0.16 / thickness),
      )
      (camera.project(placement.place(at)), Spot { depth, along, thickness, degrees, stain })
    },
    (_, spot, _) => g.Output { color: spot.color().with_alpha(1 - placement.wholeness) },
  )
}

fn Spot.color(self) -> Rgb {
  from_face = (1 - abs(@depth)) * @thickness / 2
  skin = smoothstep(0.2, 0.04, from_face)

  // A thick wall is brightest in its middle, and a faint line shows where its cells meet.
  seam = mix(1, 0.88, smoothstep(0.7, 1, abs(@along)))
  fire = glow(@degrees - 30 + 170 * (1 - exp(-from_face * 0.6)) + 80 * skin)
  daylight = mix(0.25, 0.9, skin)
  clear =
    fire + rgb(0.3, 0.7, 0.65).mix(white, @stain.lace) * (daylight * smoothstep(760, 480, @degrees))

  // Color is a casing on the outside, and the glow of soft glass hides all but the edge of it.
  casing = mix(1.2, min(0.35 * @thickness, 0.9), smoothstep(550, 750, @degrees))
  dye = @stain.dye * smoothstep(casing * 1.3, casing * 0.6, (1 - @depth) * @thickness / 2)
  colored = dye.map(amount => exp(-amount)) * (daylight + fire.r * 0.4) + fire * 0.06
  clear.mix(colored, saturate((dye.r + dye.g + dye.b) / 4)) * seam
}
