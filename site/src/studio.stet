// The page's one World, and all the ways in which the page changes it.
import ./input { Input }
import ./keepsake { Collection }
import ./question
import ./saving
import ./visitor
import ./world { World }

pub var world = World(collection: saving.saved_pieces())
pub live is_paused = @world.is_paused
pub live piece_number = @world.bench.piece_number

pub fn restore(collection: Collection) { @world.restore(collection) }

// ## Time

pub fn resize(aspect: F32) { @world.resize(aspect) }

pub fn step(seconds: F32) { @world.step(visitor.hands(), seconds) }

pub fn wait(seconds: F32) { @world.wait(seconds) }

// While the gaffer has the pipe, no question stays up and the visitor's controls are put away.
pub fn make_way_for_gaffer() {
  if @world.gaffer is none { return }

  // A question closes when the action that's waiting for its answer is stopped.
  shelve.stop()
  watch_gaffer.stop()
  visitor.stand_back()
}

// ## What a visitor asks for

pub fn heed(input: Input) { @world.heed(input) }

pub fn pause_or_resume() {
  heed(if @world.is_paused { :resume } else { :pause })
}

pub fn gather() {
  heed(:gather)
  @world.gather()
  visitor.steady_pipe()
}

pub action shelve() {
  skip if running

  heed(:shelve)
  @world.forget_news()
  if @world.needs_room() and not await ask_for_room() { return }
  @world.shelve()
  visitor.steady_pipe()
}

pub action watch_gaffer() {
  skip if running

  heed(:watch_gaffer)
  if @world.gaffer_needs_room() and not await ask_for_room() { return }
  @world.hand_to_gaffer()
}

// Those two actions wait for nothing but the answer.
pub fn is_asking() -> Bool { shelve.running or watch_gaffer.running }

// Returns whether the visitor has made room on the shelf.
fn ask_for_room() -> Bool {
  has_agreed = await question.ask()
  heed(:answer)
  if has_agreed { @world.make_room() }
  has_agreed
}
