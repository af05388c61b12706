import random
import shading { vec2 }
import ./bench { Bench }
import ./form { Form }
import ./gaffer { make }
import ./glass/gather { gather }
import ./glass/samples { even_globe, globe, reach_of, width_of }
import ./hands { Hands }
import ./outline { place_on }
import ./test_helpers/benchwork {
  along_pipe, first_press, footed_bubble, hold, on_punty, piece_after, pressing,
}
import ./test_helpers/shapes { end_of, sharpest_corner, spike_length }

// An even globe on the bench has its middle at about (-5, 2), and its tip at (3, 2).

// ## Torch and colors

test "the torch softens a band where it's aimed, and only that band swells" {
  cold = even_globe(500)
  heated = piece_after(cold, pressing(:torch, aim: vec2(-5, 10)), 3)
  expect heated.cells[14].is_soft()
    and not heated.cells[2].is_soft()
    and not heated.cells[27].is_soft()

  blown = piece_after(heated, Hands { is_blowing: true }, 2)
  expect width_of(blown) > 9
  expect blown.cells[2].shape == cold.cells[2].shape
    and blown.cells.last()?.shape == cold.cells[29].shape
}

test "color goes on in a band, and only takes on soft glass" {
  hands = pressing(:color(:cobalt), aim: vec2(-5, 10))
  banded = piece_after(even_globe(850), hands, 1)
  expect banded.cells[14].stain.dye.r > 4
  expect banded.cells.count(cell => cell.stain.dye.r > 0.1) <= 4
  expect piece_after(even_globe(600), hands, 1).cells.all(cell => cell.stain.dye.r == 0)
}

test "lace lies over a color, whichever goes on first" {
  (first, second) = each((Color.ruby, Color.lace), (Color.lace, Color.ruby))
  banded = piece_after(even_globe(850), pressing(:color(first), aim: vec2(-5, 10)), 1)
  stain = piece_after(banded, pressing(:color(second), aim: vec2(-5, 10)), 1).cells[14].stain
  expect stain.dye.g > 4 and stain.lace > 0.95
}

// ## Pinch and Cut

test "the jacks make a waist, but never close it" {
  pinched = piece_after(even_globe(1100), pressing(:jacks, aim: vec2(-7, 2)), 10)
  waist = pinched.rings().filter(ring => 5 < ring.far.x < 7)
  bore = waist.map(ring => ring.far.y - ring.thickness / 2).min() else 0
  expect 0.5 < bore < 3 and width_of(pinched) > 5
}

test "the shears cut once for each press, and not when they're out of reach" {
  cut = piece_after(even_globe(900), pressing(:shears, aim: vec2(-1, 2)), 1)
  expect cut.offcuts.size == 1 and reach_of(cut).is_near(12, 0.5)
  expect piece_after(even_globe(900), pressing(:shears, aim: vec2(20, 2)), 1).is_sealed()
}

test "a cut leaves a real opening, and a stub on the pipe, even in set glass" {
  (x, kept) = each((F32(-14), 4), (F32(4), 29))
  cut = piece_after(even_globe(each(500, 1100)), pressing(:shears, aim: vec2(x, 2)), 1)
  expect cut.offcuts[0].cells.size == 30 - kept and cut.cells[cut.cells.size - 1].shape.radius > 0.5
}

// ## Open

fn lip_of(bench: Bench) -> F32 { bench.edges()[bench.piece.cells.size].radius }

fn reheated_on_punty(size: F32 = 1) -> Bench {
  var bench = on_punty(footed_bubble(size: size), 2)
  hold(edit bench, Hands { is_reheating: true }, 3)
  hold(edit bench, Hands {}, 1)
  bench
}

test "wherever Open is aimed, it makes a cup of a reheated flask, and no wider" {
  var bench = reheated_on_punty(size: each(0.95, 1.05))
  (width, hands) =
    (width_of(bench.piece), pressing(:opener, aim: along_pipe(each(0.0, 4.0, 8.0, 10.0, 13.0))))
  for seconds in [8, 14] {
    hold(edit bench, hands, F32(seconds))
    expect lip_of(bench) >= 0.9 * width_of(bench.piece) and width_of(bench.piece) < width + 0.05
    expect Form.of(bench.piece) == :cup and bench.piece.offcuts.size == 1
  }
}

test "whatever the piece and the aim, Open doesn't tear it or take it past its greatest width" {
  set_time_limit(120s)
  var rng = random.new(each(0..20)), bench = Bench(gather())
  hold(edit bench, Hands { is_blowing: true }, F32(rng.below(6)))
  hold(
    edit bench,
    pressing(each(Tool.punty, Tool.shears)),
    1.0 / 60.0,
    share: F32(rng.below(11)) / 10,
  )
  hold(edit bench, Hands {}, 2)
  hold(edit bench, Hands { is_reheating: true }, F32(rng.below(5)))

  (width, share) = (width_of(bench.piece), F32(rng.below(5)) / 4)
  hold(edit bench, pressing(:opener), 10, share: share)
  expect width_of(bench.piece) < width + 0.15 and bench.piece.offcuts.size == 1
}

test "a bottle whose lip is flared by Open is still a bottle" {
  var piece = make(1, 1.0 / 15.0)
  piece.transfer(4)
  var bench = Bench(piece)
  hold(edit bench, pressing(:torch, aim: place_on(bench.edges(), 1)), 3)
  hold(edit bench, pressing(:opener, aim: place_on(bench.edges(), 1)), 1.2)
  expect wall.waist_depth(bench.piece.rings()) > 1 and Form.of(bench.piece) == :bottle
}

test "Open leaves the wall behind it alone" {
  var bench = reheated_on_punty()
  before = bench.piece.rings()
  hold(edit bench, pressing(:opener, aim: along_pipe(9)), 6)
  for k, ring in before {
    if ring.far.x < 6 { expect bench.piece.rings()[k].far.y.is_near(ring.far.y, 0.2) }
  }
}

test "spin flares a piece past its greatest width, even while Open is held" {
  var bench = reheated_on_punty()
  width = width_of(bench.piece)
  hold(edit bench, Hands { ..pressing(:opener, aim: along_pipe(8)), spin: 1 }, 6)
  expect width_of(bench.piece) > width + 2
}

test "Open widens the lip of a cut bubble on the pipe, but does nothing to a sealed one" {
  var bench = Bench(even_globe(1000))
  is_cut = each(false, true)
  if is_cut {
    hold(edit bench, pressing(:shears, aim: along_pipe(15)), 0.1)
  }

  var left_alone = copy bench
  hold(edit bench, pressing(:opener, aim: along_pipe(13)), 3)
  hold(edit left_alone, Hands {}, 3)
  if is_cut {
    expect lip_of(bench) > lip_of(left_alone) + 2
  } else {
    expect bench.piece == left_alone.piece
  }
}

test "Open moves just the soft part of a wall" {
  var piece = globe(k => if 18 <= k < 23 { 25 } else { 1100 }, _ => 1)
  piece.cut(28)
  var bench = Bench(piece)
  hold(edit bench, pressing(:opener, aim: place_on(bench.edges(), 0.5)), 0.5)
  cold = bench.piece.cells.filter(cell => cell.heat < 400_000).map(cell => (cell.glass, cell.shape))
  expect cold.size >= 3 and cold.all(it => piece.cells.any(cell => (cell.glass, cell.shape) == it))
  expect lip_of(bench) > piece.cells[27].shape.radius + 0.3
}

// ## Flatten

test "the paddle flattens the tip" {
  rings = piece_after(even_globe(1000), pressing(:paddle, aim: vec2(2, 2)), 2).rings()
  flat = rings.filter(ring => ring.near.x > wall.reach(rings) - 0.2)
  expect flat[0].near.y > 3
}

test "leaning on the paddle doesn't crush a gather" {
  pressed = piece_after(gather(), pressing(:paddle, aim: vec2(-5, 2)), 10)
  expect pressed.rings().all(ring => ring.thickness < 6)
}

fn thickest(bench: Bench) -> F32 { bench.piece.rings().map(ring => ring.thickness).max() else 0 }

// Presses a tool where the keys would aim it, and then lets go for a step, so the next press is
// new.
fn press_and_let_go(
  edit bench: Bench,
  tool: Tool,
  share: F32,
  seconds: Int,
  hands: Hands = Hands {},
) {
  hold(edit bench, Hands { ..hands, tool, press: first_press }, F32(seconds), share: share)
  bench.step(hands, 1.0 / 60.0)
}

test "a pinched knob is flattened into a smooth foot, however long the paddle is held" {
  set_time_limit(120s)
  share = each(F32(0.8), F32(0.84), F32(0.88))
  var bench = Bench(gather(each(0.95, 1.05)))
  hold(edit bench, Hands { is_blowing: true }, 2)
  press_and_let_go(edit bench, :torch, share, 5)
  press_and_let_go(edit bench, :jacks, share, 5)
  knob = end_of(bench.edges())
  for seconds in [10, 20] {
    press_and_let_go(edit bench, :paddle, share, seconds)
    expect bench.piece.is_sealed() and thickest(bench) < 8
    expect sharpest_corner(bench.edges()) < 45 and spike_length(bench.edges()) < 0.1
    foot = end_of(bench.edges())
    expect foot.x < knob.x - 1 and foot.flat_radius > 2 * knob.flat_radius
  }
}

// A bubble that may be pinched, hung, cut or spun out, on the pipe or the punty.
fn any_piece(edit rng: random.Rng) -> Bench {
  var bench = Bench(gather(0.95 + F32(rng.below(11)) / 100))
  hold(edit bench, Hands { is_blowing: true }, F32(rng.below(5)))
  if rng.below(3) == 0 { bench = on_punty(bench, F32(rng.below(6))) }
  for _ in 0..rng.below(4) {
    share = 0.6 + F32(rng.below(21)) / 50
    press_and_let_go(edit bench, :torch, share, rng.below(6))
    match rng.below(6) {
      0 => hold(edit bench, Hands { tilt: 1 }, 4)
      1 => press_and_let_go(edit bench, :shears, share, 1)
      2 => hold(edit bench, Hands { spin: 1, is_reheating: true }, 6)
      else => press_and_let_go(edit bench, :jacks, share, 1 + rng.below(6))
    }
  }

  bench
}

// The other tools and the fire can leave a rough wall too, so the paddle only answers for what's
// worse than the piece was at first, and than it would have been if left alone.
test "whatever the piece, and however long it's held, Flatten doesn't crumple the wall" {
  set_time_limit(240s)
  var rng = random.new(each(0..100)), pressed = any_piece(edit rng)
  var left_alone = copy pressed
  var corner = max(sharpest_corner(pressed.edges()), 45), spike = spike_length(pressed.edges())
  hands = Hands { is_reheating: rng.below(2) == 0 }
  for seconds in [2, 3, 5, 20] {
    press_and_let_go(edit pressed, :paddle, 0.9, seconds, hands: hands)
    hold(edit left_alone, hands, F32(seconds))
    corner = max(corner, sharpest_corner(left_alone.edges()))
    spike = max(spike, spike_length(left_alone.edges()))
    expect thickest(pressed) <= max(thickest(left_alone), 8)
    expect sharpest_corner(pressed.edges()) < corner + 15
    expect spike_length(pressed.edges()) < spike + 0.3
  }
}

test "a plate that's flattened on the punty through 75 seconds of reheats grows no block" {
  set_time_limit(120s)
  var bench = Bench(gather())
  hold(edit bench, Hands { is_blowing: true }, each(0.5, 2.0))
  bench = on_punty(bench, 2)
  hold(edit bench, Hands { is_reheating: true }, 3)
  hold(edit bench, Hands { spin: 1 }, 5)
  var left_alone = copy bench
  hands = Hands { is_reheating: true, spin: each(0.2, 0.6, 1.0) }
  for _ in 0..15 {
    press_and_let_go(edit bench, :paddle, 0.9, 5, hands: hands)
    hold(edit left_alone, hands, 5)
    expect thickest(bench) < thickest(left_alone) + 1
  }
}

test "Flatten doesn't stop short of a round end, whatever its size" {
  var bench = Bench(gather(each(0.95, 1.05)))
  hold(edit bench, Hands { is_blowing: true }, F32(each(0..6)))
  round = end_of(bench.edges())
  press_and_let_go(edit bench, :paddle, 1, 4)
  foot = end_of(bench.edges())
  expect foot.x < round.x - 0.4 and foot.flat_radius > 1.5 * round.flat_radius
}
