// The gaffer is the studio's own glassblower, who works through a recipe with the same hands and
// the same tools that a visitor has.
import shading { mix, random, saturate }
import ./bench { Bench }
import ./glass/gather { gather }
import ./glass/piece { Piece }
import ./glass/wall
import ./hands { Hands, Press }
import ./outline { place_on }
import ./recipes { Goal, Move, recipe }

// A tool is held over the glass for this long before it's used, so that the eye can find it.
const poising_seconds: F32 = 0.4

// `moves` are those that are left, and `elapsed` is the time that's been spent on the first.
pub type Gaffer { moves: List<Move>, elapsed: F32 = 0.0 }

pub fn Gaffer.new(number: Size) -> Gaffer { Gaffer { moves: recipe(number) } }

// No two gathers are quite the same size, so no two pieces come out alike.
pub fn gather_for(number: Size) -> Piece { gather(mix(0.95, 1.05, random(number))) }

pub fn Gaffer.is_done(self) -> Bool { @moves.is_empty() }

pub fn Gaffer.words(self) -> Str { @moves.first()?.words else "" }

// What the gaffer's hands do for the next moment.
pub fn Gaffer.work(edit self, bench: Bench, seconds: F32) -> Hands {
  move = copy @moves.first() else return Hands {}
  hands = hands_for(move, @elapsed, bench)
  @elapsed += seconds
  if @elapsed >= move.seconds or (move.goal is some(goal) and is_met(goal, bench.piece)) {
    _ = @moves.remove(0)
    @elapsed = 0
  }

  hands
}

fn hands_for(move: Move, elapsed: F32, bench: Bench) -> Hands {
  hands = Hands { spin: move.spin, tilt: move.tilt }
  match move.act {
    :turn => hands
    :blow => Hands { ..hands, is_blowing: true }
    :reheat => Hands { ..hands, is_reheating: true }
    :use(tool, from, to) => {
      progress = saturate((elapsed - poising_seconds) / (move.seconds - poising_seconds))

      // A tool that has had its one press is put down.
      if tool.acts_once() and elapsed > poising_seconds + 0.1 { return Hands { ..hands, tool } }

      aim = place_on(bench.edges(), mix(from, to, progress * (2 - progress)))
      if elapsed <= poising_seconds { return Hands { ..hands, tool, aim } }

      // He always lets go between two presses, so one number does for them all.
      Hands { ..hands, tool, aim, press: Press { number: 0, piece_number: bench.piece_number } }
    }
  }
}

fn is_met(goal: Goal, piece: Piece) -> Bool {
  rings = piece.rings()
  match goal {
    :width(radius) => wall.widest(rings) >= radius
    :reach(length) => wall.reach(rings) >= length
    :lip(radius) => rings[rings.size - 1].far.y >= radius
  }
}

// Makes a whole piece at once, out of sight.
pub fn make(number: Size, step_seconds: F32) -> Piece {
  var gaffer = Gaffer(number), bench = Bench(gather_for(number))
  while not gaffer.is_done() { bench.step(gaffer.work(bench, step_seconds), step_seconds) }
  bench.piece
}
