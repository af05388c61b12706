// How the tests work a piece at the bench.
import random
import shading { Vec2, vec2 }
import ../bench { Bench }
import ../glass/gather { gather }
import ../glass/piece { Piece }
import ../hands { Hands, Press }
import ../outline { place_on }
import ../tools { Tool }

// A press on a bench's first piece. It counts as a new one after any step in which it's let go.
pub const first_press = Press { number: 0, piece_number: 0 }

pub fn pressing(tool: Tool, aim: Vec2? = none) -> Hands { Hands { tool, aim, press: first_press } }

// The place that's this many centimeters beyond the end of a level pipe.
pub fn along_pipe(length: F32) -> Vec2 { vec2(length - 13, 2) }

// Keeps the hands as they are for this long. Given a `share`, the tool moves with the glass as it
// does for the keys, and stays where that share of the glass is between it and the pipe.
pub fn hold(
  edit bench: Bench,
  hands: Hands,
  seconds: F32,
  share: F32? = none,
  step: F32 = 1.0 / 60.0,
) {
  for _ in 0..(seconds / step).round().to_int_clamped() {
    aim = share.map(it => place_on(bench.edges(), it))
    bench.step(if aim is none { hands } else { Hands { ..hands, aim } }, step)
  }
}

// The page's steps are half this long.
pub const long_step: F32 = 1.0 / 30.0

// What a piece becomes on a bench of its own.
pub fn piece_after(take piece: Piece, hands: Hands, seconds: F32) -> Piece {
  var bench = Bench(piece)
  hold(edit bench, hands, seconds, step: long_step)
  bench.piece
}

// ## Pieces that many tests begin with

pub fn footed_bubble(size: F32 = 1) -> Bench {
  var bench = Bench(gather(size))
  hold(edit bench, Hands { is_blowing: true }, 2)
  hold(edit bench, pressing(:paddle, aim: along_pipe(12)), 3)
  hold(edit bench, Hands {}, 0.1)
  bench
}

// Gives the punty a tap, and waits for the piece to be turned.
pub fn on_punty(take bench: Bench, along: F32) -> Bench {
  hold(edit bench, pressing(:punty, aim: along_pipe(along)), 0.15)
  hold(edit bench, Hands {}, 1.85)
  bench
}

// ## Careless visitors

pub const kit: List<Tool> = [
  :torch, :torch, :torch, :jacks, :jacks, :paddle, :paddle, :color(:ruby), :shears,
]

pub const whole_kit: List<Tool> = kit + [:punty, :opener, :opener, :opener]

pub fn random_hands(edit rng: random.Rng, from: [Tool] = kit) -> Hands {
  Hands {
    tool: from[rng.below(from.size)],
    aim: vec2(F32(rng.below(24) - 13), F32(rng.below(20) - 8)),
    spin: F32(rng.below(6)) / 5,
    tilt: F32(rng.below(3)) / 2,
    press: if rng.below(4) > 0 { first_press } else { none },
    is_blowing: rng.below(2) == 0,
    is_reheating: rng.below(3) == 0,
  }
}
