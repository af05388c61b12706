// Everything in the studio. It's all kept on the CPU, so it outlasts a lost GPU.
import shading { Camera2d }
import ./bench { Bench, Hands }
import ./glass/gather { gather }
import ./scraps { Scrap }
import ./shelf { Shelf, Vessel }
import ./sparks { Sparks }
import ./stage

// `aspect` is the window's width over its height.
pub type World {
  pub readonly bench: Bench,
  pub readonly scraps: List<Scrap> = [],
  pub readonly sparks: Sparks = Sparks(),
  pub readonly shelf: Shelf = Shelf(),
  pub readonly is_between_pieces: Bool = false,
  aspect: F32 = 1.6,
  time: F64 = 0.0,
}

pub fn World.new() -> World { World { bench: Bench(gather()) } }

pub fn World.resize(edit self, aspect: F32) { @aspect = aspect }

pub fn World.camera(self) -> Camera2d { stage.camera(@aspect, @bench.reheating()) }

// The time for flickers and ripples. It starts over each hour, before an F32 would get too coarse.
pub fn World.clock(self) -> F32 { F32(@time.floor_mod(3600.0)) }

pub fn World.step(edit self, hands: Hands, seconds: F32) {
  @time += seconds
  if @is_between_pieces { @change_over(seconds) } else { @bench.step(hands, seconds) }
  @shelf.step(@camera(), seconds)
  @drop_new_offcuts()
  for edit scrap in @scraps { scrap.step(seconds) }
  @kindle_sparks(seconds)
  @sparks.step(seconds)
}

// Takes the piece off the pipe, for the shelf.
pub fn World.finish(edit self) {
  if @is_between_pieces { return }
  @shelf.add(Vessel(@bench.piece, @bench.pose(), :visitor))
  @is_between_pieces = true
}

pub fn World.gather_afresh(edit self) {
  @bench = Bench(gather(), withdrawn: 1)
  @scraps.clear()
  @is_between_pieces = false
}

// While a finished piece is on show, the floor is swept and the pipe goes for more glass.
fn World.change_over(edit self, seconds: F32) {
  @bench.withdraw(seconds)
  for edit scrap in @scraps { scrap.sweep_away(seconds) }
  if @shelf.on_show() is none { @gather_afresh() }
}

fn World.drop_new_offcuts(edit self) {
  for k in @scraps.size..@bench.piece.offcuts.size {
    lip = @bench.edges()[@bench.piece.cells.size]
    @scraps.push(Scrap(@bench.piece.offcuts[k], lip, @bench.pose().turn))
    @sparks.throw(25, lip.place(1), 35)
    @sparks.throw(25, lip.place(-1), 35)
  }
}

fn World.kindle_sparks(edit self, seconds: F32) {
  embers = (5 + 40 * @bench.reheating()) * seconds
  @sparks.throw(embers, stage.furnace_at, 8, spread: stage.furnace_radius - 1)

  hands = @bench.hands
  if hands.tool != :torch or not hands.is_pressing { return }
  aim = hands.aim else return
  if @bench.edges().any(edge => edge.gap_to(aim) < 3) { @sparks.throw(40 * seconds, aim, 28) }
}
