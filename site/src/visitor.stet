// What the visitor is doing with the controls.
import shading { Vec2, vec2 }
import ./hands { Hands, Press }
import ./outline { place_on }
import ./studio
import ./tools { Tool }

// What holds a control down: a pointer, by its id, or a key, by its place on the keyboard. Only
// that one can let it go.
pub type Presser = pointer(Int) | key(Text)

var tool = Tool.torch

// This runs from (0, 0) to (1, 1) across the window.
var pointer: Vec2? = none
var on_tool: Presser? = none
var has_left = false
var latest_press: Press? = none

// The number of the piece that was there when the latest puff began.
var puffed_piece = 0

// The keys hold the tool where this percentage of the glass is between it and the holder.
var along = 80
var is_aiming_by_keys = false

// The spin and the tilt are percentages.
var spin = 20
var tilt = 0
var on_blow = Set<Presser>()

// Sleeps for this long, not counting the time in any pause.
fn sleep_unpaused(time: Duration) {
  var left = time
  while left > 0s {
    await until not studio.is_paused
    began = Clock.monotonic()
    await race(() => await sleep(left), () => { await until studio.is_paused })
    if not studio.is_paused { return }
    left -= Clock.monotonic() - began
  }
}

pub fn pick_up(chosen: Tool) { @tool = chosen }

fn is_second_pointer(event: PointerEvent) -> Bool {
  @on_tool is some(:pointer(id)) and id != event.id
}

pub fn point(event: PointerEvent) {
  if is_second_pointer(event) { return }
  (@has_left, @is_aiming_by_keys) = (false, false)
  @pointer = vec2(F32(event.x / max(event.width, 1.0)), F32(event.y / max(event.height, 1.0)))
}

pub fn press(event: PointerEvent) {
  if is_second_pointer(event) { return }
  point(event)
  @on_tool = :pointer(event.id)
  tap(studio.piece_number)
}

pub fn leave(event: PointerEvent) {
  if not is_second_pointer(event) { @has_left = true }
}

pub fn lift(presser: Presser) {
  if @on_tool == presser { @on_tool = none }
  _ = @on_blow.swap_remove(presser)
}

// What's let go in another window is never reported.
task lift_on_blur {
  loop {
    await Window.wait_for(["blur"])
    @on_tool = none
    @on_blow.clear()
  }
}

// A tap can begin and end between two frames, so each press counts for a little while.
action tap(piece_number: Int?) {
  restart if running

  @latest_press = Press { number: (@latest_press?.number else 0) + 1, piece_number }
  await sleep(150ms)
}

pub fn set_spin(percent: Int) { @spin = percent.clamp(0, 100) }

pub fn set_tilt(percent: Int) { @tilt = percent.clamp(0, 100) }

pub fn change_spin(change: Int) { set_spin(@spin + change) }

pub fn change_tilt(change: Int) { set_tilt(@tilt + change) }

// A fresh gather would be flung off a pipe that was still spinning out a plate.
pub fn steady_pipe() {
  (@spin, @tilt) = (20, 0)
  reheat.stop()
}

// The controls show the gaffer's hands meanwhile, so the visitor's mustn't hide a pair of shears.
pub fn stand_back() {
  steady_pipe()
  pick_up(:torch)
}

// Blowing lasts as long as its button is held, and even the quickest press gives a whole puff.
pub fn blow(presser: Presser) {
  if @on_blow.has(presser) { return }
  @on_blow.add(presser)
  puff()
}

pub action puff() {
  restart if running

  @puffed_piece = studio.piece_number
  await sleep_unpaused(550ms)
}

// The piece comes back out by itself, since it would drip off the pipe if it were forgotten.
pub action reheat() {
  restart if running

  await sleep_unpaused(3s)
}

pub fn move_tool(change: Int) {
  @along = (@along + change).clamp(0, 100)
  @is_aiming_by_keys = true
}

// A tool that's already at the glass is used where it's seen, even if the pointer put it there.
pub fn use_tool(key: KeyEvent) {
  if @on_tool is not none { return }
  is_at_glass = aim() is some(at) and tools.grip(studio.world.bench.edges(), at) is not none
  if not is_at_glass { @is_aiming_by_keys = true }
  @on_tool = :key(key.code)

  // A key that's repeating went down earlier, perhaps on another piece.
  tap(if key.repeat { none } else { studio.piece_number })
}

fn aim() -> Vec2? {
  if @is_aiming_by_keys {
    return place_on(studio.world.bench.edges(), F32(@along) / 100)
  }

  // A finger leaves as soon as it's lifted, but its tap still needs somewhere to land.
  seen = if @has_left and not tap.running { none } else { @pointer }
  camera = studio.world.camera()
  seen.map(uv => camera.top_left + uv * camera.size)
}

pub fn hands() -> Hands {
  // What's really held goes on to the next piece, but what's left of a tap or a puff doesn't.
  is_tapping = tap.running and @latest_press?.piece_number == studio.piece_number
  is_puffing = puff.running and @puffed_piece == studio.piece_number
  Hands {
    tool: @tool,
    aim: aim(),
    press: if @on_tool is not none or is_tapping { @latest_press } else { none },
    spin: F32(@spin) / 100,
    tilt: F32(@tilt) / 100,

    // A puff that's waiting out a pause mustn't pass for a held Blow, which keeps the gaffer away.
    is_blowing: not @on_blow.is_empty() or (is_puffing and not studio.is_paused),
    is_reheating: reheat.running,
  }
}
