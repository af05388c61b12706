import random
import ./bench { Bench, Hands }
import ./gaffer { make }
import ./glass/gather { gather }
import ./glass/samples { even_globe, globe, width_of }
import ./outline { place_on }
import ./shelf { Form }
import ./transfer { footed_bubble, hold, on_punty, pressing }

fn lip_of(bench: Bench) -> F32 { bench.edges()[bench.piece.cells.size].radius }

fn reheated_on_punty(size: F32 = 1) -> Bench {
  var bench = on_punty(footed_bubble(size: size), 2)
  hold(edit bench, Hands { is_reheating: true }, 3)
  hold(edit bench, Hands {}, 1)
  bench
}

test "wherever Open is aimed, it makes a cup of a reheated flask, and no wider" {
  var bench = reheated_on_punty(size: each(0.95, 1.05))
  (width, hands) = (width_of(bench.piece), pressing(:opener, each(0.0, 4.0, 8.0, 10.0, 13.0)))
  for seconds in [8, 14] {
    hold(edit bench, hands, F32(seconds))
    expect lip_of(bench) >= 0.9 * width_of(bench.piece) and width_of(bench.piece) < width + 0.05
    expect Form.of(bench.piece) == :cup and bench.piece.offcuts.size == 1
  }
}

fn pressing_on(bench: Bench, tool: Tool, share: F32) -> Hands {
  Hands { tool, aim: place_on(bench.edges(), share), is_pressing: true }
}

test "whatever the piece and the aim, Open doesn't tear it or take it past its greatest width" {
  set_time_limit(120s)
  var rng = random.new(each(0..20)), bench = Bench(gather())
  hold(edit bench, Hands { is_blowing: true }, F32(rng.below(6)))
  bench.step(pressing_on(bench, each(Tool.punty, Tool.shears), F32(rng.below(11)) / 10), 1.0 / 60.0)
  hold(edit bench, Hands {}, 2)
  hold(edit bench, Hands { is_reheating: true }, F32(rng.below(5)))

  (width, share) = (width_of(bench.piece), F32(rng.below(5)) / 4)
  for _ in 0..600 { bench.step(pressing_on(bench, :opener, share), 1.0 / 60.0) }
  expect width_of(bench.piece) < width + 0.15 and bench.piece.offcuts.size == 1
}

test "a bottle whose lip is flared by Open is still a bottle" {
  var piece = make(1, 1.0 / 15.0)
  piece.transfer(4)
  var bench = Bench(piece)
  hold(edit bench, pressing_on(bench, :torch, 1), 3)
  hold(edit bench, pressing_on(bench, :opener, 1), 1.2)
  expect wall.waist_depth(bench.piece.rings()) > 1 and Form.of(bench.piece) == :bottle
}

test "Open leaves the wall behind it alone" {
  var bench = reheated_on_punty()
  before = bench.piece.rings()
  hold(edit bench, pressing(:opener, 9), 6)
  for k, ring in before {
    if ring.far.x < 6 { expect bench.piece.rings()[k].far.y.is_near(ring.far.y, 0.2) }
  }
}

test "spin flares a piece past its greatest width, even while Open is held" {
  var bench = reheated_on_punty()
  width = width_of(bench.piece)
  hold(edit bench, Hands { ..pressing(:opener, 8), spin: 1 }, 6)
  expect width_of(bench.piece) > width + 2
}

test "Open widens the lip of a cut bubble on the pipe, but does nothing to a sealed one" {
  var bench = Bench(even_globe(1000))
  is_cut = each(false, true)
  if is_cut { hold(edit bench, pressing(:shears, 15), 0.1) }
  var left_alone = copy bench
  hold(edit bench, pressing(:opener, 13), 3)
  hold(edit left_alone, Hands {}, 3)
  if is_cut {
    expect lip_of(bench) > lip_of(left_alone) + 2
  } else {
    expect bench.piece == left_alone.piece
  }
}

test "Open moves just the soft part of a wall" {
  var piece = globe(k => if 18 <= k < 23 { 25 } else { 1100 }, _ => 1)
  piece.cut(28)
  var bench = Bench(piece)
  hold(edit bench, pressing_on(bench, :opener, 0.5), 0.5)
  cold = bench.piece.cells.filter(cell => cell.heat < 400_000).map(cell => (cell.glass, cell.shape))
  expect cold.size >= 3 and cold.all(it => piece.cells.any(cell => (cell.glass, cell.shape) == it))
  expect lip_of(bench) > piece.cells[27].shape.radius + 0.3
}
