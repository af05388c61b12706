// The page. frames.stet keeps it going, and routing.stet and studio.stet answer its events.
import browser
import widgets/dialog
import widgets/tooltips { Tooltips }
import ./controls { Controls }
import ./fingers
import ./frames
import ./question
import ./readout { Readout }
import ./routing
import ./shelf { Shelf }
import ./studio
import ./visitor
import ./world { World }

// A visitor's piece only leaves the shelf if someone has agreed to it, and only to make room.
claim before Shelf.give_up_your_oldest(_) { dialog.confirm returned true }
claim never uses Shelf.give_up_your_oldest except [World.make_room]

view Page() {
  <main
    class="dark"
    on.mount={fingers.listen()}
    on.keydown={routing.press_key(event)}
    on.keyup={visitor.lift(:key(event.code))}
    on.pointerup={visitor.lift(:pointer(event.id))}
    on.pointercancel={visitor.lift(:pointer(event.id))}
  >
    <canvas
      role="img"
      aria-label="Molten glass on a blowpipe, in cross-section, beside a furnace."
      on.mount={frames.draw_on(element)}
      on.pointerdown={routing.press_scene(event)}
      on.pointermove={visitor.point(event)}
      on.pointerleave={visitor.leave(event)}
    ></canvas>
    if frames.has_gpu == false {
      <p class="no-gpu">"This page needs WebGPU."</p>
    } else {
      <div class="placard">
        <h1>"Blowing a Glass Bubble"</h1>
        <Readout figures={studio.world.figures()}/>
        <p class="key-hint">"Q and E move a tool, and F uses it."</p>
      </div>
      <div class="dock" class.just-answered={question.is_just_answered}>
        <p class="caption">
          <span role="status">{studio.world.caption()}</span>
          if studio.world.gaffer is none {
            <button class="link" on.click={studio.watch_gaffer()}>"Watch the gaffer"</button>
          } else {
            <button class="link" on.click={studio.gather()}>"Try it yourself"</button>
          }
        </p>
        <Controls
          hands={
            if studio.world.gaffer is none { visitor.hands() } else { studio.world.bench.hands }
          }
        />
      </div>
    }
    <Tooltips/>
    <dialog.ConfirmDialog/>
  </main>
}
