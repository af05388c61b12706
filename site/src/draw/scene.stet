// Draws the world, from the back wall forward.
import browser
import gpu
import graphics as g
import shading { transparent }
import ../world { World }
import ./body
import ./cut_face
import ./film
import ./hand_tools
import ./light { Lighting }
import ./pipe { Pipe }
import ./room

pub fn draw(world: World, canvas: HTMLCanvasElement) {
  var frame = g.Frame.new(canvas)
  camera = world.camera()
  pixel = camera.size.y / F32(frame.height)
  lighting = Lighting(world.bench.edges(), world.clock(), pixel, world.bench.reheating())
  scene = frame.render_to_texture(frame.width, frame.height, transparent, (edit pass) => {
    pass.camera = camera
    pass.fill(spot => room.color_at(spot.position_2d(), lighting))
    draw_bench(edit pass, world, lighting)
  })

  film.develop(frame, scene)
}

fn draw_bench(edit pass: g.RenderPass, world: World, lighting: Lighting) {
  (bench, edges) = (world.bench, world.bench.edges())
  pass.draw_quads(
    gpu.Buffer.of([Pipe { pose: bench.pose(), breath: bench.breath, degrees: edges[0].degrees }]),
    :alpha,
    pipe => pipe.quad(),
    (pixel, pipe) => pipe.color_at(pixel.position_2d(), lighting),
  )
  body.draw(edit pass, edges, bench.pose().turn)
  cut_face.draw(edit pass, edges)
  hand_tools.draw(edit pass, bench, edges, lighting)
}
