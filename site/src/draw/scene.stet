// Draws the world, from the back wall forward.
import browser
import gpu
import graphics as g
import shading { Quad, smoothstep, transparent }
import ../outline { Edge, Placement }
import ../sparks { Spark }
import ../world { World }
import ./body
import ./cut_face
import ./film
import ./hand_tools
import ./light { Lighting, glow }
import ./pipe { Breath, pipes_of }
import ./room
import ./window { draw_settings, draw_spotlight }

pub fn draw(world: World, canvas: HTMLCanvasElement) {
  var frame = g.Frame.new(canvas)
  camera = world.camera()
  pixel = camera.size.y / F32(frame.height)
  lighting = Lighting(
    world.shelf.on_show()?.edges else world.bench.edges(),
    world.clock(),
    pixel,
    world.bench.reheating(),
  )
  scene = frame.render_to_texture(frame.width, frame.height, transparent, (edit pass) => {
    pass.camera = camera
    pass.fill(spot => room.color_at(spot.position_2d(), lighting))
    draw_spotlight(edit pass, world.shelf.vessels)
    for vessel in world.shelf.vessels {
      draw_glass(edit pass, vessel.edges, vessel.turn, vessel.placement)
    }

    draw_settings(edit pass, world.shelf.vessels, lighting)
    for scrap in world.scraps { draw_glass(edit pass, scrap.edges, 0, scrap.placement) }
    draw_bench(edit pass, world, lighting)
    draw_sparks(edit pass, world.sparks.alight)
  })

  film.develop(frame, scene)
}

fn draw_bench(edit pass: g.RenderPass, world: World, lighting: Lighting) {
  (bench, edges) = (world.bench, world.bench.edges())
  pass.draw_quads(
    gpu.Buffer.of(pipes_of(bench, edges)),
    :alpha,
    pipe => pipe.quad(),
    (pixel, pipe) => pipe.color_at(pixel.position_2d(), lighting),
  )
  if world.is_between_pieces { return }

  body.draw(edit pass, edges, bench.pose().turn, Placement {})
  if bench.piece.holder == :pipe {
    pass.draw_quads(
      gpu.Buffer.of([Breath.of(bench, edges)]),
      :add,
      breath => breath.quad(),
      (pixel, breath) => breath.color_at(pixel.uv, lighting.time),
    )
  }

  cut_face.draw(edit pass, edges, Placement {})
  hand_tools.draw(edit pass, bench, edges, lighting)
}

fn draw_glass(edit pass: g.RenderPass, edges: [Edge], turn: F32, placement: Placement) {
  body.draw(edit pass, edges, turn, placement)
  if placement.wholeness < 1 { cut_face.draw(edit pass, edges, placement) }
}

fn draw_sparks(edit pass: g.RenderPass, sparks: [Spark]) {
  pass.draw_quads(
    gpu.Buffer.of(sparks),
    :add,
    spark => Quad.stroke(spark.at - spark.velocity * 0.04, spark.at, 0.13),
    (pixel, spark) => glow(700 + 750 * spark.life)
      .with_alpha(smoothstep(0.5, 0.1, (pixel.uv - 0.5).length())),
  )
}
