// How the gaffer makes each kind of piece, move by move.
import ./colors { Color }
import ./tools { Tool }

// A tool is drawn from one place to another, each given as a share of the glass from pipe to tip.
pub type Act = turn | blow | reheat | use(tool: Tool, from: F32, to: F32)

// What a move is meant to achieve: a radius, a length, or a lip that has flared to some radius.
pub type Goal = width(F32) | reach(F32) | lip(F32)

// A move lasts for `seconds`, or until it meets its goal. The gaffer says `words` meanwhile.
pub data Move { words: Text, act: Act, seconds: F32, goal: Goal? = none, spin: F32, tilt: F32 }

fn move(
  words: Str,
  act: Act,
  seconds: F32,
  goal: Goal? = none,
  spin: F32 = 0.2,
  tilt: F32 = 0,
) -> Move {
  Move { words, act, seconds, goal, spin, tilt }
}

data Scheme { ground: Color, accent: Color, has_lace: Bool = false }

const schemes: List<Scheme> = [
  Scheme { ground: :cobalt, accent: :turquoise, has_lace: true },
  Scheme { ground: :emerald, accent: :amber },
  Scheme { ground: :ruby, accent: :amber, has_lace: true },
  Scheme { ground: :turquoise, accent: :violet },
  Scheme { ground: :amber, accent: :ruby },
  Scheme { ground: :violet, accent: :ruby, has_lace: true },
  Scheme { ground: :turquoise, accent: :emerald, has_lace: true },
]

// There are five shapes and seven schemes, so it's 35 pieces before a pairing comes round again.
pub fn recipe(number: Size) -> List<Move> {
  shaping = match number % 5 {
    0 => plate()
    1 => bottle()
    2 => bowl()
    3 => gourd()
    else => vase()
  }

  [move("A first puff opens up the hollow.", :blow, 2, goal: :width(5.3))]
    + coloring(schemes[number % schemes.size])
    + shaping
    + [move("Below 700 °C the glass sets, and keeps its shape.", :turn, 2)]
}

fn coloring(scheme: Scheme) -> List<Move> {
  words = "Color goes on in bands, and will pale as the wall thins."
  var moves: List<Move> = [
    move(words, :use(:color(scheme.ground), 0.08, 0.5), 1.6),
    move(words, :use(:color(scheme.accent), 0.66, 1), 1.5),
  ]
  if scheme.has_lace { moves.push(move(words, :use(:color(:lace), 0.6, 0.15), 1.3)) }
  moves
}

fn plate() -> List<Move> {
  [
    move("A plate begins as a bubble.", :blow, 5, goal: :width(8.5)),
    move("Cut open, it can't be blown any more.", :use(:shears, 0.88, 0.88), 1.6),
    move("It needs to be very hot.", :reheat, 3),
    move("Now spin, and the lip flies outward.", :turn, 9, goal: :lip(16), spin: 1),
  ]
}

fn bowl() -> List<Move> {
  [
    move("A bowl begins as a bubble.", :blow, 6, goal: :width(9.5)),
    move("The base comes first, so flatten a foot.", :use(:paddle, 1, 1), 2.2),
    move("The punty takes the foot, and it breaks from the pipe.", :use(:punty, 0.35, 0.35), 2.4),
    move("The torch softens just the lip.", :use(:torch, 0.7, 1), 2.5),
    move("The jacks open it out from inside.", :use(:opener, 0.6, 0.6), 2),
    move("A gentle spin flares it.", :turn, 6, goal: :lip(12.3), spin: 0.6),
  ]
}

fn bottle() -> List<Move> {
  [
    move("A bottle needs a small bubble and a long neck.", :blow, 4, goal: :width(7.5)),
    move("The hottest glass gives way first, so heat the neck.", :use(:torch, 0.06, 0.1), 2.6),
    move("Hang it, and its own weight draws it out.", :turn, 9, goal: :reach(25), tilt: 1),
    move("Keep it turning, or the soft neck will sag.", :turn, 6, spin: 0.3),
    move("Warm the body, now that the neck is stiff.", :use(:torch, 0.95, 0.8), 1.6),
    move("Now a breath goes only to the body.", :blow, 3, goal: :width(8)),
    move("It needs a flat foot to stand on.", :use(:paddle, 1, 1), 2.8),
  ]
}

fn gourd() -> List<Move> {
  [
    move("This one will be a gourd.", :blow, 4, goal: :width(7.5)),
    move("Back to the fire, before it stiffens.", :reheat, 3.5),
    move("Hanging makes it longer.", :turn, 8, goal: :reach(27), tilt: 1),
    move("Another breath fills it out.", :blow, 4, goal: :width(8)),
    move("The jacks pinch a waist into it.", :use(:jacks, 0.48, 0.48), 3.4),
    move("It needs a flat foot to stand on.", :use(:paddle, 1, 1), 2.8),
  ]
}

fn vase() -> List<Move> {
  [
    move("A vase begins as a long bubble.", :blow, 4, goal: :width(7.5)),
    move("Back to the fire, before it stiffens.", :reheat, 3.5),
    move("Hanging makes it longer.", :turn, 8, goal: :reach(27), tilt: 1),
    move("Another breath fills it out.", :blow, 4, goal: :width(8.3)),
    move("The base comes first, so flatten a foot.", :use(:paddle, 1, 1), 2.4),
    move("The punty takes the foot, and it breaks from the pipe.", :use(:punty, 0.06, 0.06), 2.4),
    move("The torch softens just the lip.", :use(:torch, 1, 1), 2.4),
    move("The jacks open its mouth from inside.", :use(:opener, 1, 1), 5, goal: :lip(6.2)),
  ]
}
