import math { pi }
import random
import ./bench { Bench, Hands }
import ./gaffer { make }
import ./glass/gather { gather }
import ./glass/samples { even_globe, globe, width_of }
import ./outline { Edge, place_on }
import ./shelf { Form }
import ./transfer { footed_bubble, hold, on_punty, pressing }

fn lip_of(bench: Bench) -> F32 { bench.edges()[bench.piece.cells.size].radius }

fn reheated_on_punty(size: F32 = 1) -> Bench {
  var bench = on_punty(footed_bubble(size: size), 2)
  hold(edit bench, Hands { is_reheating: true }, 3)
  hold(edit bench, Hands {}, 1)
  bench
}

test "wherever Open is aimed, it makes a cup of a reheated flask, and no wider" {
  var bench = reheated_on_punty(size: each(0.95, 1.05))
  (width, hands) = (width_of(bench.piece), pressing(:opener, each(0.0, 4.0, 8.0, 10.0, 13.0)))
  for seconds in [8, 14] {
    hold(edit bench, hands, F32(seconds))
    expect lip_of(bench) >= 0.9 * width_of(bench.piece) and width_of(bench.piece) < width + 0.05
    expect Form.of(bench.piece) == :cup and bench.piece.offcuts.size == 1
  }
}

fn pressing_on(bench: Bench, tool: Tool, share: F32) -> Hands {
  Hands { tool, aim: place_on(bench.edges(), share), is_pressing: true }
}

test "whatever the piece and the aim, Open doesn't tear it or take it past its greatest width" {
  set_time_limit(120s)
  var rng = random.new(each(0..20)), bench = Bench(gather())
  hold(edit bench, Hands { is_blowing: true }, F32(rng.below(6)))
  bench.step(pressing_on(bench, each(Tool.punty, Tool.shears), F32(rng.below(11)) / 10), 1.0 / 60.0)
  hold(edit bench, Hands {}, 2)
  hold(edit bench, Hands { is_reheating: true }, F32(rng.below(5)))

  (width, share) = (width_of(bench.piece), F32(rng.below(5)) / 4)
  for _ in 0..600 { bench.step(pressing_on(bench, :opener, share), 1.0 / 60.0) }
  expect width_of(bench.piece) < width + 0.15 and bench.piece.offcuts.size == 1
}

test "a bottle whose lip is flared by Open is still a bottle" {
  var piece = make(1, 1.0 / 15.0)
  piece.transfer(4)
  var bench = Bench(piece)
  hold(edit bench, pressing_on(bench, :torch, 1), 3)
  hold(edit bench, pressing_on(bench, :opener, 1), 1.2)
  expect wall.waist_depth(bench.piece.rings()) > 1 and Form.of(bench.piece) == :bottle
}

test "Open leaves the wall behind it alone" {
  var bench = reheated_on_punty()
  before = bench.piece.rings()
  hold(edit bench, pressing(:opener, 9), 6)
  for k, ring in before {
    if ring.far.x < 6 { expect bench.piece.rings()[k].far.y.is_near(ring.far.y, 0.2) }
  }
}

test "spin flares a piece past its greatest width, even while Open is held" {
  var bench = reheated_on_punty()
  width = width_of(bench.piece)
  hold(edit bench, Hands { ..pressing(:opener, 8), spin: 1 }, 6)
  expect width_of(bench.piece) > width + 2
}

test "Open widens the lip of a cut bubble on the pipe, but does nothing to a sealed one" {
  var bench = Bench(even_globe(1000))
  is_cut = each(false, true)
  if is_cut { hold(edit bench, pressing(:shears, 15), 0.1) }
  var left_alone = copy bench
  hold(edit bench, pressing(:opener, 13), 3)
  hold(edit left_alone, Hands {}, 3)
  if is_cut {
    expect lip_of(bench) > lip_of(left_alone) + 2
  } else {
    expect bench.piece == left_alone.piece
  }
}

test "Open moves just the soft part of a wall" {
  var piece = globe(k => if 18 <= k < 23 { 25 } else { 1100 }, _ => 1)
  piece.cut(28)
  var bench = Bench(piece)
  hold(edit bench, pressing_on(bench, :opener, 0.5), 0.5)
  cold = bench.piece.cells.filter(cell => cell.heat < 400_000).map(cell => (cell.glass, cell.shape))
  expect cold.size >= 3 and cold.all(it => piece.cells.any(cell => (cell.glass, cell.shape) == it))
  expect lip_of(bench) > piece.cells[27].shape.radius + 0.3
}

// ## Flatten

// The sharpest corner that sticks out of the wall's outer face, in degrees.
pub fn sharpest_corner(edges: [Edge]) -> F32 {
  face = edges.map(edge => edge.place(1, 1))
  var sharpest: F32 = 0
  for k in 2..face.size {
    (before, after) = (face[k - 1] - face[k - 2], face[k] - face[k - 1])
    sharpest = max(sharpest, after.cross(before).atan2(after.dot(before)) * 180 / pi)
  }

  sharpest
}

// How far the two faces of the wall double back on themselves, which is drawn as a spike.
pub fn spike_length(edges: [Edge]) -> F32 {
  var length: F32 = 0
  for k in 1..edges.size {
    along = (edges[k].place(1) - edges[k - 1].place(1)).normalize_or_zero()
    for depth in [F32(-1), F32(1)] {
      length += max((edges[k - 1].place(1, depth) - edges[k].place(1, depth)).dot(along), 0)
    }
  }

  length
}

// How far the glass sticks out along a level pipe, and the radius that's within 2 mm of that.
pub data End { x: F32, flat_radius: F32 }

pub fn end_of(edges: [Edge]) -> End {
  outer_x = edges.map(edge => (edge.place(1, 1).x + edge.place(-1, 1).x) / 2)
  x = outer_x.max() else panic("no edges")
  rim = edges[outer_x.find_where(other => other > x - 0.2) else panic("no end")]
  End { x, flat_radius: (rim.place(1, 1) - rim.place(-1, 1)).length() / 2 }
}

fn thickest(bench: Bench) -> F32 { bench.piece.rings().map(ring => ring.thickness).max() else 0 }

// Holds a tool as the keys do, so that it moves with the glass.
fn work(edit bench: Bench, tool: Tool, share: F32, seconds: Int, hands: Hands = Hands {}) {
  for _ in 0..seconds * 60 {
    aim = place_on(bench.edges(), share)
    bench.step(Hands { ..hands, tool, aim, is_pressing: true }, 1.0 / 60.0)
  }

  bench.step(hands, 1.0 / 60.0)
}

test "a pinched knob is flattened into a smooth foot, however long the paddle is held" {
  set_time_limit(120s)
  share = each(F32(0.8), F32(0.84), F32(0.88))
  var bench = Bench(gather(each(0.95, 1.05)))
  hold(edit bench, Hands { is_blowing: true }, 2)
  work(edit bench, :torch, share, 5)
  work(edit bench, :jacks, share, 5)
  knob = end_of(bench.edges())
  for seconds in [10, 20] {
    work(edit bench, :paddle, share, seconds)
    expect bench.piece.is_sealed() and thickest(bench) < 8
    expect sharpest_corner(bench.edges()) < 45 and spike_length(bench.edges()) < 0.1
    foot = end_of(bench.edges())
    expect foot.x < knob.x - 1 and foot.flat_radius > 2 * knob.flat_radius
  }
}

// A bubble that may be pinched, hung, cut or spun out, on the pipe or the punty.
fn any_piece(edit rng: random.Rng) -> Bench {
  var bench = Bench(gather(0.95 + F32(rng.below(11)) / 100))
  hold(edit bench, Hands { is_blowing: true }, F32(rng.below(5)))
  if rng.below(3) == 0 { bench = on_punty(bench, F32(rng.below(6))) }
  for _ in 0..rng.below(4) {
    share = 0.6 + F32(rng.below(21)) / 50
    work(edit bench, :torch, share, rng.below(6))
    match rng.below(6) {
      0 => hold(edit bench, Hands { tilt: 1 }, 4)
      1 => work(edit bench, :shears, share, 1)
      2 => hold(edit bench, Hands { spin: 1, is_reheating: true }, 6)
      else => work(edit bench, :jacks, share, 1 + rng.below(6))
    }
  }

  bench
}

// The other tools and the fire can leave a rough wall too, so the paddle only answers for what's
// worse than the piece was at first, and than it would have been if left alone.
test "whatever the piece, and however long it's held, Flatten doesn't crumple the wall" {
  set_time_limit(240s)
  var rng = random.new(each(0..100)), pressed = any_piece(edit rng)
  var left_alone = copy pressed
  var corner = max(sharpest_corner(pressed.edges()), 45), spike = spike_length(pressed.edges())
  hands = Hands { is_reheating: rng.below(2) == 0 }
  for seconds in [2, 3, 5, 20] {
    work(edit pressed, :paddle, 0.9, seconds, hands: hands)
    hold(edit left_alone, hands, F32(seconds))
    corner = max(corner, sharpest_corner(left_alone.edges()))
    spike = max(spike, spike_length(left_alone.edges()))
    expect thickest(pressed) <= max(thickest(left_alone), 8)
    expect sharpest_corner(pressed.edges()) < corner + 15
    expect spike_length(pressed.edges()) < spike + 0.3
  }
}

test "a plate that's flattened on the punty through 75 seconds of reheats grows no block" {
  set_time_limit(120s)
  var bench = Bench(gather())
  hold(edit bench, Hands { is_blowing: true }, each(0.5, 2.0))
  bench = on_punty(bench, 2)
  hold(edit bench, Hands { is_reheating: true }, 3)
  hold(edit bench, Hands { spin: 1 }, 5)
  var left_alone = copy bench
  hands = Hands { is_reheating: true, spin: each(0.2, 0.6, 1.0) }
  for _ in 0..15 {
    work(edit bench, :paddle, 0.9, 5, hands: hands)
    hold(edit left_alone, hands, 5)
    expect thickest(bench) < thickest(left_alone) + 1
  }
}

test "Flatten doesn't stop short of a round end, whatever its size" {
  var bench = Bench(gather(each(0.95, 1.05)))
  hold(edit bench, Hands { is_blowing: true }, F32(each(0..6)))
  round = end_of(bench.edges())
  work(edit bench, :paddle, 1, 4)
  foot = end_of(bench.edges())
  expect foot.x < round.x - 0.4 and foot.flat_radius > 1.5 * round.flat_radius
}
