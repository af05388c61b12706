// Everything in the studio. It's all kept on the CPU, so it outlasts a lost GPU.
import shading { Camera2d }
import ./advice { advice }
import ./bench { Bench }
import ./figures { Figures }
import ./gaffer { Gaffer, gather_for, make }
import ./glass/gather { gather }
import ./hands { Hands }
import ./input { Input }
import ./keepsake { Collection }
import ./news { News }
import ./outline { Pose }
import ./scraps { Scrap }
import ./shelf { Shelf, yours_in }
import ./sparks { Sparks }
import ./stage
import ./vessel { Maker, Vessel }

// The shelf begins with this many of the gaffer's pieces.
const first_pieces = 5

// The gaffer's wait: he takes the pipe back, and ends any pause, once `idle_seconds` passes this.
// All time counts toward it, in `count_time`. Just two things start it afresh: any Input, in
// `heed`, and a step in which the hands keep him away.
const patience_seconds: F32 = 90

// `gaffer` is none while the visitor has the pipe, and `is_worked` says whether this piece is their
// work. `aspect` is the window's width over its height.
pub type World {
  pub readonly bench: Bench,
  pub readonly scraps: List<Scrap> = [],
  pub readonly sparks: Sparks = Sparks(),
  pub readonly shelf: Shelf = Shelf(),
  pub readonly is_between_pieces: Bool = false,
  pub readonly is_paused: Bool = false,
  pub readonly gaffer: Gaffer? = Gaffer(first_pieces),
  recipe_number: Size = first_pieces,
  is_worked: Bool = false,
  idle_seconds: F32 = 0.0,
  news: News = News(),
  aspect: F32 = 1.6,
  time: F64 = 0.0,
}
  // Every gather is whole grams, or the weights on the page wouldn't add up.
  claim @bench.piece.gathered % 1_000_000 == 0
  claim @scraps.size <= @bench.piece.offcuts.size

pub fn World.new(collection: Collection = Collection {}) -> World {
  var world = World { bench: Bench(gather()) }
  for number in 0..first_pieces {
    // Long steps are a little rougher, but they let the page open sooner.
    world.shelf.add(Vessel.from_bench(make(number, 1.0 / 15.0), world.bench.pose(), :gaffer))
  }

  world.restore(collection)
  world
}

// Takes in the pieces of an earlier visit, or of another tab.
pub fn World.restore(edit self, collection: Collection) {
  claim identical(yours_in(@shelf.vessels), collection.pieces[..])

  @shelf.restore(collection)

  // One long step lets every piece cool and take its place.
  @shelf.step(@camera(), 60)
}

pub fn World.resize(edit self, aspect: F32) {
  claim identical(yours_in(@shelf.vessels), yours_in(old @shelf.vessels))

  if aspect == @aspect { return }
  @aspect = aspect

  // In a pause, the shelved pieces get no time to move to their new places.
  if @is_paused { @shelf.rearrange(@camera()) }
}

pub fn World.camera(self) -> Camera2d { stage.camera(@aspect, @bench.reheating()) }

// The time for flickers and ripples. It starts over each hour, before an F32 would get too coarse.
pub fn World.clock(self) -> F32 { F32(@time.floor_mod(3600.0)) }

pub fn World.figures(self) -> Figures {
  claim result.grams_in_piece + result.grams_in_offcuts == result.grams_gathered
  claim result.grams_gathered * 1_000_000 == @bench.piece.gathered

  figures = Figures.of(@bench.piece)

  // A finished piece does its cooling off the bench, as the newest on the shelf.
  if @is_between_pieces and @shelf.vessels.last() is some(vessel) {
    return figures.cooled_to(vessel.hottest())
  }

  figures
}

pub fn World.caption(self) -> Text {
  if @is_paused { return "Paused. Press P or Resume to go on." }
  if @shelf.on_show() is some(vessel) {
    return "The {vessel.keepsake.form.name} cools, and goes on the shelf."
  }

  if @gaffer is some(gaffer) { return gaffer.words() }
  @news.mishap_words() else advice(@bench.piece, @bench.hands, refused: @news.refusal)
}

pub fn World.forget_news(edit self) { @news = News() }

// Does what any input of this kind does, before its own job. A visitor who takes the pipe carries
// on with whatever is on it.
pub fn World.heed(edit self, input: Input) {
  claim @is_still_as(World { ..old self, gaffer: @gaffer })
  claim if input == :pause { @is_paused and @is_still_as(old self) }
  claim if input == :resume { not @is_paused and @is_still_as(old self) }

  if input.takes_pipe { @gaffer = none }
  if input.ends_pause { @is_paused = false }
  if input == :pause { @is_paused = true }
  @idle_seconds = 0
}

// `hands` are the visitor's, and count for nothing while the gaffer has the pipe.
pub fn World.step(edit self, hands: Hands, seconds: F32) {
  claim @scraps.size == @bench.piece.offcuts.size
  claim @shelf.keeps_yours(old @shelf)
  claim if hands.press is none and not hands.is_blowing { @has_waited(old self, seconds) }
  claim if old @is_paused {
    @has_kept_pause(old self, seconds, hands.press is not none or hands.is_blowing)
  }

  if @keeps_gaffer_away(hands) { @idle_seconds = 0 }
  if @is_paused {
    if @gaffer is none { @bench.hold_still(hands, seconds) }
  } else if @is_between_pieces {
    @change_over(seconds)
  } else {
    @step_bench(hands, seconds)
  }

  @count_time(seconds)
  @drop_new_offcuts()
  if @is_paused { return }
  @time += seconds
  for edit scrap in @scraps { scrap.step(seconds) }
  @kindle_sparks(seconds)
  @sparks.step(seconds)
}

// Lets time pass without moving the glass on the pipe.
pub fn World.wait(edit self, seconds: F32) {
  claim @shelf.keeps_yours(old @shelf)
  claim @has_waited(old self, seconds)
  claim if old @is_paused { @has_kept_pause(old self, seconds, false) }

  if not @is_paused { @bench.wait(seconds) }
  @count_time(seconds)
}

// A tool or Blow that's held down keeps him away, except while a finished piece cools on show.
fn World.keeps_gaffer_away(self, hands: Hands) -> Bool {
  (hands.is_pressing() or hands.is_blowing) and (@is_paused or not @is_between_pieces)
}

// Time passes for the gaffer, the news and the shelf. A pause doesn't stop the gaffer's wait, or
// one that was left would keep him away for good.
fn World.count_time(edit self, seconds: F32) {
  claim @shelf.keeps_yours(old @shelf)
  claim @has_waited(old self, seconds)

  was_paused = @is_paused
  @idle_seconds += seconds
  if @idle_seconds > patience_seconds { @hand_to_gaffer() }
  if was_paused { return }
  @news.age(seconds)
  @shelf.step(@camera(), seconds)
}

// Either the gaffer has the pipe and isn't paused, or these seconds have counted toward the 90 that
// he waits.
spec fn World.has_waited(self, earlier: World, seconds: F32) -> Bool {
  (@gaffer is not none and not @is_paused)
    or (identical(@idle_seconds, earlier.idle_seconds + seconds) and not (@idle_seconds > 90))
}

// The piece, its pipe, the gaffer and the shelf are as they were, and no work has been done.
spec fn World.is_still_as(self, earlier: World) -> Bool {
  @bench.is_still_as(earlier.bench)
    and identical(@gaffer, earlier.gaffer)
    and identical(@shelf, earlier.shelf)
    and identical(@news, earlier.news)
    and @is_worked == earlier.is_worked
    and @is_between_pieces == earlier.is_between_pieces
}

// Time only ends a pause once the 90 seconds are up. The gaffer then finds his own piece as he left
// it, or shelves the visitor's work as it was, if there's room. `is_held` is of a tool or Blow.
spec fn World.has_kept_pause(self, earlier: World, seconds: F32, is_held: Bool) -> Bool {
  is_work_to_keep =
    earlier.is_worked and not earlier.is_between_pieces and yours_in(earlier.shelf.vessels).size < 7
  waited = if is_held { 0 } else { earlier.idle_seconds }
  (@is_paused or waited + seconds > 90)
    and (if @is_paused or earlier.gaffer is not none {
      @is_still_as(earlier)
    } else {
      not is_work_to_keep or @has_shelved(earlier)
    })
}

fn World.step_bench(edit self, hands: Hands, seconds: F32) {
  if edit @gaffer is some(gaffer) {
    @bench.step(gaffer.work(@bench, seconds), seconds)
    if gaffer.is_done() { @shelve() }
    return
  }

  @is_worked = @is_worked or @bench.is_worked_by(hands)
  if hands.tool.refusal(@bench.piece) is some(refusal) and @bench.is_reached_by(hands) {
    @news.add_refusal(refusal, not hands.continues_press_of(@bench.hands))
  }

  @bench.step(hands, seconds)
  if @bench.mishap is some(mishap) { @news.add_mishap(mishap) }
}

fn World.maker(self) -> Maker {
  if @gaffer is none { :visitor } else { :gaffer }
}

// There's a piece on the pipe, and it can't be shelved unless the visitor gives up one of theirs.
pub fn World.needs_room(self) -> Bool {
  not @is_between_pieces and not @shelf.has_room_for(@maker())
}

pub fn World.gaffer_needs_room(self) -> Bool { @is_worked and @needs_room() }

pub fn World.make_room(edit self) {
  spec yours = yours_in(old @shelf.vessels)
  claim identical(yours_in(@shelf.vessels), if old @needs_room() { yours[1..] } else { yours })

  if @needs_room() { @shelf.give_up_your_oldest() }
}

// The gaffer shelves the visitor's work, if they've done any, and starts on a new piece. If there's
// no room for it, it's discarded.
pub fn World.hand_to_gaffer(edit self) {
  claim @gaffer is not none and not @is_paused
  claim @shelf.keeps_yours(old @shelf)
  claim if old (@gaffer is none and @is_worked and not @is_between_pieces) {
    if yours_in(old @shelf.vessels).size < 7 {
      @has_shelved(old self)
    } else {
      identical(@shelf, old @shelf)
    }
  }

  @is_paused = false
  if @gaffer is not none { return }
  if @is_worked { @shelve() }
  @gaffer = Gaffer(@recipe_number)
  @gather()
}

// The visitor has one more piece than `earlier`, which is the one that was on the pipe then.
spec fn World.has_shelved(self, earlier: World) -> Bool {
  yours = yours_in(@shelf.vessels)
  yours.size == yours_in(earlier.shelf.vessels).size + 1
    and identical(yours[yours.size - 1].cells, earlier.bench.piece.cells)
    and yours[yours.size - 1].holder == earlier.bench.piece.holder
}

// Takes the piece off the pipe for the shelf, if there's room for it.
pub fn World.shelve(edit self) {
  claim @shelf.keeps_yours(old @shelf)
  claim if old (@gaffer is none and not @is_between_pieces) {
    if yours_in(old @shelf.vessels).size < 7 {
      @has_shelved(old self)
    } else {
      identical(self, old self)
    }
  }

  if @is_between_pieces or @needs_room() { return }
  @shelf.add(Vessel.from_bench(@bench.piece, @bench.pose(), @maker()))
  @is_between_pieces = true
}

// Discards the piece for a fresh gather. Between pieces, one is already on its way.
pub fn World.gather(edit self) {
  if not @is_between_pieces { @begin_next_piece() }
}

fn World.begin_next_piece(edit self) {
  claim @bench.piece_number > old @bench.piece_number

  if @gaffer is not none {
    @recipe_number += 1
    @gaffer = Gaffer(@recipe_number)
  }

  @bench = @bench.next(gather_for(@recipe_number))
  @is_worked = false
  @scraps.clear()
  @forget_news()
  @is_between_pieces = false
}

// While a finished piece is on show, the floor is swept and the pipe goes for more glass.
fn World.change_over(edit self, seconds: F32) {
  @bench.withdraw(seconds)
  for edit scrap in @scraps { scrap.sweep_away(seconds) }
  if @shelf.on_show() is none { @begin_next_piece() }
}

fn World.drop_new_offcuts(edit self) {
  for k in @scraps.size..@bench.piece.offcuts.size {
    lip = @bench.edges()[@bench.piece.cells.size]
    offcut = @bench.piece.offcuts[k]
    if @bench.transfer is some(transfer) {
      // What was left on the pipe drops off it as it's drawn back.
      @scraps.push(Scrap(offcut, transfer.pipe, -10))
    } else {
      @scraps.push(Scrap(offcut, Pose { ..@bench.pose(), at: lip.center, angle: lip.angle() }, 20))
    }

    @sparks.throw(25, lip.place(1), 35)
    @sparks.throw(25, lip.place(-1), 35)
  }
}

fn World.kindle_sparks(edit self, seconds: F32) {
  embers = (5 + 40 * @bench.reheating()) * seconds
  @sparks.throw(embers, stage.furnace_at, 8, spread: stage.furnace_radius - 1)

  hands = @bench.hands
  if hands.tool != :torch or not hands.is_pressing() { return }
  aim = hands.aim else return
  if @bench.edges().any(edge => edge.gap_to(aim) < 3) { @sparks.throw(40 * seconds, aim, 28) }
}
