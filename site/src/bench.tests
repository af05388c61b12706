import random
import ./glass/cell { Cell, Shape }
import ./glass/gather { gather }
import ./glass/piece { Offcut }
import ./glass/samples { even_globe, globe, reach_of, width_of }
import ./test_helpers/benchwork { kit, piece_after, pressing, random_hands, whole_kit }
import ./test_helpers/shapes { expect_all_there_and_sensible, is_above_floor }
import ./tools { Tool }

test "a gather that's only rolled keeps its shape" {
  rolled = piece_after(gather(), Hands {}, 20)
  expect width_of(rolled).is_near(width_of(gather()), 0.4)
  expect reach_of(rolled).is_near(reach_of(gather()), 1)
}

test "five seconds of breath make a bubble twice the width of the gather" {
  blown = piece_after(gather(), Hands { is_blowing: true }, 5)
  expect blown.is_sealed() and width_of(blown) > 2 * width_of(gather())
  expect blown.rings().all(ring => ring.length < 1)
}

test "a cold bubble holds the lungs' pressure until they stop, and doesn't grow" {
  held = piece_after(even_globe(500), Hands { is_blowing: true }, 3)
  expect 2900 < held.air <= 3000 and width_of(held) == width_of(even_globe(500))
  expect piece_after(held, Hands {}, 2).air == 0
}

test "the furnace softens a cold piece" {
  expect piece_after(even_globe(300), Hands { is_reheating: true }, 6).cells[10..]
    .all(cell => cell.is_soft())
}

test "tilting the pipe draws the glass out" {
  expect reach_of(piece_after(gather(), Hands { tilt: 1 }, 5)) > reach_of(gather()) + 0.8
}

// The pipe is at a height of 2, and y runs down.
test "a gather droops toward the floor, wherever in its turn the pipe stops" {
  var bench = Bench { piece: gather(), spin: 0, turn: F32(each(0..6)), withdrawn: 0 }
  for _ in 0..90 { bench.step(Hands { spin: 0 }, 1.0 / 30.0) }
  expect bench.edges()[bench.piece.cells.size].center.y > 3
}

fn tip_of(bench: Bench) -> Vec2 { bench.edges()[bench.piece.cells.size].center }

test "a fresh gather on a still pipe drops its tip by 3 cm in ten seconds, even if it's stopped late" {
  var bench = Bench(gather(each(0.95, 1.0, 1.05)))
  for _ in 0..each(0, 60, 120) { bench.step(Hands {}, 1.0 / 60.0) }
  for _ in 0..600 { bench.step(Hands { spin: 0 }, 1.0 / 60.0) }
  expect tip_of(bench).y - 2 >= 3
}

test "at the usual spin, a gather's tip never strays 5 mm from the axis" {
  var bench = Bench(gather(each(0.95, 1.0, 1.05)))
  for _ in 0..1200 {
    bench.step(Hands {}, 1.0 / 60.0)
    expect tip_of(bench).y.is_near(2, 0.5)
  }
}

test "a plate that's spun in the furnace stays clear of the floor" {
  var piece = even_globe(1100)
  piece.cut(28)
  expect 15 < width_of(piece_after(piece, Hands { spin: 1, is_reheating: true }, 20)) < 19
}

test "a bubble that's hung until it drips doesn't sink through the floor" {
  var bench = Bench(piece_after(gather(), Hands { is_blowing: true }, 3))
  for _ in 0..1200 {
    bench.step(Hands { ..pressing(:torch, aim: bench.edges()[8].place(1)), tilt: 1 }, 1.0 / 60.0)
    expect is_above_floor(bench)
  }

  expect not bench.piece.is_sealed()

  // With the drip gone, the pipe comes back down to its usual height.
  for _ in 0..600 { bench.step(Hands {}, 1.0 / 60.0) }
  expect bench.pose().at.y.is_near(2, 0.01)
}

// ## Careless visitors

test "whatever a visitor does, the glass is all there and has a sensible shape" {
  set_time_limit(240s)
  in_reach = each(kit, whole_kit)
  var rng = random.new(each(0..40)), bench = Bench(gather())
  for _ in 0..10 {
    hands = random_hands(edit rng, from: in_reach)
    for _ in 0..rng.below(500) { bench.step(hands, 1.0 / 60.0) }
    expect_all_there_and_sensible(bench.piece)
  }
}

test "whatever a visitor does, the glass stays above the floor and the pipe stays in view" {
  set_time_limit(120s)
  var rng = random.new(each(0..30)), bench = Bench(gather())
  for _ in 0..6 {
    hands = random_hands(edit rng)
    for _ in 0..rng.below(600) {
      bench.step(hands, 1.0 / 60.0)
      expect is_above_floor(bench) and bench.pose().at.y > stage.camera(1.6).top_left.y
    }
  }
}

// In this session, an opened gather is hung and torched for so long that its lip grew to 12 cm.
test "glass doesn't pile up without limit at a hanging lip" {
  var rng = random.new(285), bench = Bench(gather(0.95 + F32(rng.below(11)) / 100))
  for _ in 0..3 {
    hands = random_hands(edit rng)
    for _ in 0..rng.below(2000) { bench.step(hands, 1.0 / 60.0) }
    expect bench.piece.rings().all(ring => ring.thickness < 8)
  }
}

test "whatever else a visitor does, breath makes no difference to an opened piece" {
  var rng = random.new(each(0..10)), piece = even_globe(1000)
  piece.cut(29)
  var blown = Bench(piece), unblown = Bench(piece)
  for _ in 0..6 {
    hands = random_hands(edit rng)
    for _ in 0..100 {
      blown.step(Hands { ..hands, is_blowing: true }, 1.0 / 60.0)
      unblown.step(Hands { ..hands, is_blowing: false }, 1.0 / 60.0)
    }
  }

  expect blown.piece == unblown.piece
}

test "without fire or shears, nothing changes a cold piece" {
  var rng = random.new(1), bench = Bench(even_globe(699))
  for _ in 0..60 {
    hands = Hands { ..random_hands(edit rng), is_reheating: false }
    if hands.tool is :torch | :shears { continue }
    for _ in 0..30 { bench.step(hands, 1.0 / 60.0) }
  }

  expect bench.piece.cells.map(cell => Cell { ..cell, heat: 699_000 }) == even_globe(699).cells
}

// ## Partly set pieces

// All that says where a cell's glass is.
data Footprint { glass: Int, near_radius: F32, shape: Shape }

fn footprints_below(degrees: Int, piece: Piece) -> List<Footprint> {
  on_pipe = Offcut { near_radius: piece.holder.base_radius, cells: piece.cells }
  var footprints = List<Footprint>()
  for section in (piece.offcuts + [on_pipe]).reversed() {
    var near_radius = section.near_radius
    for cell in section.cells {
      if cell.heat < degrees * 1000 {
        footprints.push(Footprint { glass: cell.glass, near_radius, shape: cell.shape })
      }

      near_radius = cell.shape.radius
    }
  }

  footprints
}

// Whether these all come among the others, in the same order.
fn are_among(footprints: [Footprint], others: [Footprint]) -> Bool {
  var found = 0
  for other in others {
    if found < footprints.size and footprints[found] == other { found += 1 }
  }

  found == footprints.size
}

test "the jacks and the paddle move the soft part of a piece, and leave the set part" {
  // Each tool is held where the two parts meet, so that it bears on both.
  (tool, border) = each((Tool.jacks, 14), (Tool.paddle, 27))
  is_tip_set = each(false, true)
  piece = globe(k => if (k >= border) == is_tip_set { 25 } else { 1100 }, _ => 1)
  var worked = Bench(piece), left_alone = Bench(piece)
  hands = pressing(tool, aim: worked.edges()[border].place(1))
  for _ in 0..30 {
    worked.step(hands, 1.0 / 60.0)
    left_alone.step(Hands {}, 1.0 / 60.0)
  }

  expect are_among(footprints_below(700, piece), footprints_below(700, worked.piece))
  expect worked.piece.cells.map(cell => cell.shape)
    != left_alone.piece.cells.map(cell => cell.shape)
}

test "whatever a visitor does to a partly set piece, no step moves its set glass" {
  is_on_punty = each(false, true)
  var rng = random.new(each(0..20))
  bands =
    List.filled_by(8, k => if k % 2 == 0 { 699 - rng.below(400) } else { 700 + rng.below(500) })
  shift = rng.below(10)
  var piece = globe(k => bands[(k + shift) / 5], _ => 0.7)
  if is_on_punty { piece.transfer(4) }
  var bench = Bench(piece)
  for _ in 0..8 {
    hands = random_hands(edit rng, from: if is_on_punty { whole_kit } else { kit })
    for _ in 0..rng.below(120) {
      before = copy bench.piece
      bench.step(hands, 1.0 / 60.0)
      expect are_among(footprints_below(700, bench.piece), footprints_below(2000, before))

      // No fire warms a cell by 60 degrees in a step, so these can't have softened.
      expect are_among(footprints_below(640, before), footprints_below(700, bench.piece))
    }
  }
}
