// The page: it steps the world 60 times a second, and draws it on each frame.
import browser
import gpu
import graphics
import storage
import widgets/dialog
import widgets/shortcuts
import widgets/tooltips { Tooltips }
import ./controls { Controls, HandControls }
import ./draw/scene
import ./fingers
import ./input { Input }
import ./keys { Order }
import ./readout { Readout }
import ./shelf { Collection, Shelf }
import ./visitor
import ./world { World }

// A visitor's piece only leaves the shelf if someone has agreed to it, and only to make room.
claim before Shelf.give_up_your_oldest(_) { dialog.confirm returned true }
claim never uses Shelf.give_up_your_oldest except [World.make_room]

const step_seconds = 1.0 / 60.0

live saved = storage.slot("shelf", Collection {}, on.outside_change: follow_other_tab())

var screen: HTMLCanvasElement? = none
var has_gpu: Bool? = none
var is_on_screen = Window.is_visible()
var studio = World(collection: @saved.value)
var keyboard = shortcuts.Listener()

// This would cut short a piece that's paused on show. Nothing can be shelved here until that's
// over, so it's safe to wait.
action follow_other_tab() {
  restart if running

  if @studio.is_paused and @studio.is_between_pieces { await until not @studio.is_between_pieces }
  @studio.restore(@saved.value)
}

// A tab that was asleep may have missed another's save, and mustn't write over it.
task catch_up {
  loop {
    await Window.wait_for(["visibilitychange"])
    @is_on_screen = Window.is_visible()
    @saved.read_again()
  }
}

// This watches the shelf itself, since the gaffer can put a visitor's piece there too.
task save_shelf {
  restart on @studio.shelf.collection()

  collection = @studio.shelf.collection()
  if collection != @saved.value { @saved.set(collection) }
}

// This watches the studio itself, since a pause can also run out.
task pause_hands {
  restart on @studio.is_paused

  visitor.set_paused(@studio.is_paused)
}

// A browser may take its GPU away, as after a long sleep, and then have none for a while.
task find_gpu {
  loop {
    @has_gpu = await gpu.start()
    if @has_gpu == true {
      await gpu.lost()
      @has_gpu = none
    }

    await sleep(2s)
  }
}

// No time passes in a hidden tab.
task play {
  run while @has_gpu == true and @is_on_screen and @screen is some(canvas)

  var last_frame = await Window.next_frame(), unspent = step_seconds / 4.0
  loop {
    now = await Window.next_frame()
    due = unspent + (now - last_frame) / 1000.0
    last_frame = now

    // Steps are all the same length. The glass gets six at most in a frame, and none while the
    // visitor is asked a question, but the rest of the time still passes.
    most_steps = if shelve.running or watch_gaffer.running { 0.25 } else { 6.25 }
    unspent = min(due, most_steps * step_seconds)
    if due > unspent { @studio.wait(F32(due - unspent)) }
    graphics.resize_to_display(canvas, most_pixels: 2_500_000)
    @studio.resize(F32(max(canvas.width, 1)) / F32(max(canvas.height, 1)))
    while unspent >= step_seconds {
      @studio.step(visitor.hands(@studio), F32(step_seconds))
      unspent -= step_seconds
    }

    if @studio.gaffer is not none {
      drop_question()
      visitor.stand_back()
    }

    scene.draw(@studio, canvas)
  }
}

// Returns whether the visitor has made room on the shelf.
fn ask_for_room() -> Bool {
  has_agreed = await dialog.confirm(
    "Replace the oldest visitor's piece?",
    detail: "The shelf holds seven visitors' pieces, and the oldest may be someone else's.",
    accept: "Replace it",
    decline: "Not now",
    is_destructive: true,
  )

  ignore_second_click()
  @studio.heed(:answer)
  if has_agreed { @studio.make_room() }
  has_agreed
}

// The rest of a double click would land on whatever the question had covered.
action ignore_second_click() {
  restart if running

  await sleep(500ms)
}

// A question closes when the action that's waiting for its answer is stopped.
fn drop_question() {
  shelve.stop()
  watch_gaffer.stop()
}

action shelve() {
  skip if running

  @studio.heed(:shelve)
  @studio.forget_news()
  if @studio.needs_room() and not await ask_for_room() { return }
  @studio.shelve()
  visitor.steady_pipe()
}

action watch_gaffer() {
  skip if running

  @studio.heed(:watch_gaffer)
  if @studio.gaffer_needs_room() and not await ask_for_room() { return }
  @studio.hand_to_gaffer()
}

fn gather() {
  @studio.heed(:gather)
  @studio.gather()
  visitor.steady_pipe()
}

fn pause_or_resume() {
  @studio.heed(if @studio.is_paused { :resume } else { :pause })
}

// A press on the box that holds the controls is on its scrollbar, or between them.
fn press_controls(event: PointerEvent) {
  if not event.target_is_self { @studio.heed(:setting) }
}

fn hear_key(event: KeyEvent) {
  // Enter clicks a button again for as long as it's held, which would pass for a new press.
  if @studio.is_paused and event.repeat and event.key == "Enter" { event.prevent_default() }
  order = @keyboard.press(event, keys.commands) else return
  if input_for(order, event.repeat) is some(input) { @studio.heed(input) }
  match order {
    :pick_up(tool) => visitor.pick_up(tool)
    :move_tool(change) => visitor.move_tool(change)
    :use_tool => visitor.use_tool(event, @studio)
    :blow => visitor.blow(:key(event.code), @studio.bench.piece_number)
    :reheat => visitor.reheat()
    :spin(change) => visitor.change_spin(change)
    :tilt(change) => visitor.change_tilt(change)
    :pause => if not event.repeat { pause_or_resume() }
  }
}

// P is Pause or Resume by turns, so `pause_or_resume` says which.
table input_for(order: Order, is_repeat: Bool) -> Input? {
  :pause                        | _     => none
  :use_tool or :blow or :reheat | false => :new_press
  :use_tool or :blow or :reheat | true  => :held_key
  _                             | _     => :setting
}

view Page() {
  <main
    class="dark"
    on.mount={fingers.listen()}
    on.keydown={hear_key(event)}
    on.keyup={visitor.lift(:key(event.code))}
    on.pointerup={visitor.lift(:pointer(event.id))}
    on.pointercancel={visitor.lift(:pointer(event.id))}
  >
    <canvas
      role="img"
      aria-label="Molten glass on a blowpipe, in cross-section, beside a furnace."
      on.mount={@screen = element}
      on.pointerdown={
        if not visitor.is_main_button(event) or ignore_second_click.running { return }
        @studio.heed(:new_press)
        visitor.press(event, @studio.bench.piece_number)
      }
      on.pointermove={visitor.point(event)}
      on.pointerleave={visitor.leave(event)}
    ></canvas>
    if @has_gpu == false {
      <p class="no-gpu">"This page needs WebGPU."</p>
    } else {
      <div class="placard">
        <h1>"Blowing a Glass Bubble"</h1>
        <Readout figures={@studio.figures()}/>
        <p class="key-hint">"Q and E move a tool, and F uses it."</p>
      </div>
      <div class="dock" class.just-answered={ignore_second_click.running}>
        <p class="caption">
          <span role="status">{@studio.caption()}</span>
          if @studio.gaffer is none {
            <button class="link" on.click={watch_gaffer()}>"Watch the gaffer"</button>
          } else {
            <button class="link" on.click={gather()}>"Try it yourself"</button>
          }
        </p>
        <Controls is_paused={@studio.is_paused} on.pause_or_resume={pause_or_resume()}>
          <HandControls
            on.pointerdown={press_controls(event)}
            on.click={press_controls(event)}
            on.input={@studio.heed(:setting)}
            hands={
              if @studio.gaffer is none { visitor.hands(@studio) } else { @studio.bench.hands }
            }
            piece_number={@studio.bench.piece_number}
            on.work={@studio.heed(:new_press)}
            on.shelve={shelve()}
            on.gather={gather()}
          />
        </Controls>
      </div>
    }
    <Tooltips/>
    <dialog.ConfirmDialog/>
  </main>
}
