// The frame loop, which steps the world 60 times a second and draws it on each frame.
import browser
import gpu
import graphics
import ./draw/scene
import ./studio

const step_seconds = 1.0 / 60.0
const most_steps_a_frame = 6.0

// Most screens have a frame for each step, but its time wobbles a little. With nothing in hand, an
// early frame would get no step and the next would get two, which looks jerky. So the loop begins
// with this much of a step in hand, and keeps as much whenever it has to skip some.
const steps_in_hand = 0.25

// This is none while the page is still looking for one.
pub var has_gpu: Bool? = none
var screen: HTMLCanvasElement? = none
var is_on_screen = Window.is_visible()

pub fn draw_on(canvas: HTMLCanvasElement) { @screen = canvas }

// A browser may take its GPU away, as after a long sleep, and then have none for a while.
task find_gpu {
  loop {
    @has_gpu = await gpu.start()
    if @has_gpu == true {
      await gpu.lost()
      @has_gpu = none
    }

    await sleep(2s)
  }
}

task follow_visibility {
  loop {
    await Window.wait_for(["visibilitychange"])
    @is_on_screen = Window.is_visible()
  }
}

// No time passes in a hidden tab.
task play {
  run while @has_gpu == true and @is_on_screen and @screen is some(canvas)

  var last_frame = await Window.next_frame(), unspent = steps_in_hand * step_seconds
  loop {
    now = await Window.next_frame()
    due = unspent + (now - last_frame) / 1000.0
    last_frame = now

    // Steps are all the same length. The glass only gets so many in a frame, and none while the
    // visitor is asked a question, but the rest of the time still passes.
    most_steps = if studio.is_asking() { 0.0 } else { most_steps_a_frame }
    unspent = min(due, (most_steps + steps_in_hand) * step_seconds)
    if due > unspent { studio.wait(F32(due - unspent)) }
    graphics.resize_to_display(canvas, most_pixels: 2_500_000)
    studio.resize(F32(max(canvas.width, 1)) / F32(max(canvas.height, 1)))
    while unspent >= step_seconds {
      studio.step(F32(step_seconds))
      unspent -= step_seconds
    }

    studio.make_way_for_gaffer()
    scene.draw(studio.world, canvas)
  }
}
