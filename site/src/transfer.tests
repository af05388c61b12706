import random
import shading { vec2 }
import ./bench { Bench }
import ./glass/cell { Cell, glass_in }
import ./glass/gather { gather }
import ./glass/piece { Piece }
import ./glass/samples { even_globe, reach_of, width_of }
import ./hands { Hands }
import ./outline { place_on }
import ./test_helpers/benchwork {
  along_pipe, first_press, footed_bubble, hold, on_punty, pressing, random_hands, whole_kit,
}
import ./test_helpers/shapes { expect_all_there_and_sensible, is_above_floor }
import ./tools { Tool }

fn without_heat(piece: Piece) -> List<Cell> { piece.cells.map(cell => Cell { ..cell, heat: 0 }) }

test "a held punty takes a footed bubble once, and leaves a little glass on the pipe" {
  var bench = footed_bubble(size: each(0.95, 1.0, 1.05))
  hands = Hands { ..pressing(:punty, aim: along_pipe(2)), is_blowing: each(false, true) }
  for _ in 0..180 {
    bench.step(hands, 1.0 / 60.0)
    expect bench.piece.holder == :punty and bench.piece.offcuts.size == 1 and bench.mishap is none
  }

  offcut = glass_in(bench.piece.offcuts[0].cells)
  expect 50 <= offcut / 1_000_000 <= 200
  expect glass_in(bench.piece.cells) + offcut == bench.piece.gathered
  expect bench.edges()[0].radius == 0 and bench.pose().at == vec2(-13, 2)
  expect bench.piece.rings().all(ring => ring.far.y > 4 or ring.far.x < 0.2 or ring.far.x > 10)
}

fn set_bubble_with_band() -> Bench {
  var bench = Bench(gather())
  hold(edit bench, Hands { is_blowing: true }, 2)
  hold(edit bench, pressing(:color(:cobalt), aim: along_pipe(13)), 1)
  hold(edit bench, Hands {}, 40)
  bench
}

test "set glass is turned end for end with each part as it was, so a band ends up by the rod" {
  before = set_bubble_with_band()
  var bench = on_punty(before, 2)
  (rings, old_rings) = (bench.piece.rings(), before.piece.rings().reversed())
  old_cells = before.piece.cells.reversed()
  expect before.piece.cells.all(cell => not cell.is_soft()) and rings.size == old_rings.size - 4
  for k, ring in rings {
    was = old_rings[k]
    expect (ring.near.y, ring.far.y, ring.volume) == (was.far.y, was.near.y, was.volume)
    expect ring.length.is_near(was.length, 0.0001) and ring.thickness.is_near(was.thickness, 0.0001)
    expect bench.piece.cells[k].stain == old_cells[k].stain
  }

  band = bench.piece.cells.find_where(cell => cell.stain.dye.r > 4) else panic("no band")
  expect rings[band].far.x < 4

  turned = without_heat(bench.piece)
  for hands in [
    pressing(:opener, aim: along_pipe(6)),
    pressing(:jacks, aim: along_pipe(6)),
    Hands { spin: 1 },
  ] {
    hold(edit bench, hands, 5)
  }

  expect without_heat(bench.piece) == turned
}

test "wherever the punty is aimed, it leaves glass on both sides, and out of reach it does nothing" {
  (along, kept) = each((F32(-3), 26), (F32(18), 1))
  bench = Bench(even_globe(each(25, 1100)))
  expect on_punty(bench, along).piece.offcuts[0].cells.size == 30 - kept
  expect on_punty(bench, 30).piece.is_sealed()
}

test "the punty does nothing to a piece that's been cut, or that it already has" {
  var bench = footed_bubble()
  hold(edit bench, pressing(each(Tool.shears, Tool.punty), aim: along_pipe(7)), 2)
  hold(edit bench, Hands {}, 0.1)
  var left_alone = copy bench
  hold(edit left_alone, Hands {}, 2)
  expect on_punty(bench, 3).piece == left_alone.piece
}

test "a transfer is over in two seconds, and no tool, breath or spin moves the glass meanwhile" {
  var rng = random.new(each(0..10)), bench = footed_bubble(), steps = 0
  bench.step(pressing(:punty, aim: along_pipe(2)), 1.0 / 60.0)
  var left_alone = copy bench
  turned = without_heat(bench.piece)
  while bench.transfer is not none {
    hands = Hands { ..random_hands(edit rng, from: whole_kit), is_reheating: false }
    bench.step(Hands { ..hands, aim: place_on(bench.edges(), 0.7) }, 1.0 / 60.0)
    left_alone.step(Hands {}, 1.0 / 60.0)
    expect bench.piece == left_alone.piece and without_heat(bench.piece) == turned
    steps += 1
  }

  expect 60 < steps <= 120
}

test "the glass is seen to stay put as it breaks, and then to move smoothly, clear of the floor" {
  var bench = Bench(gather())
  hands = Hands { spin: each(0.0, 0.2), tilt: each(0.0, 0.5, 1.0) }
  hold(edit bench, Hands { ..hands, is_blowing: true }, each(0.0, 3.0))

  // Any longer, and a hanging bubble would drip off before the punty came.
  hold(edit bench, hands, if hands.tilt == 1 { 2 } else { 6 })
  var edges = bench.edges().reversed()
  aim = place_on(bench.edges(), 0)
  for step in 0..120 {
    bench.step(Hands { ..hands, tool: :punty, aim, press: first_press }, 1.0 / 60.0)
    expect bench.piece.holder == :punty and is_above_floor(bench)
    if bench.transfer is none { break }
    for k, edge in bench.edges() {
      expect (edge.center - edges[k].center).length() < (if step == 0 { 0.1 } else { 2.5 })
    }

    edges = bench.edges()
  }
}

test "a bubble that's broken at 4 cm spins out into a wide plate, with no hole" {
  var bench = on_punty(footed_bubble(size: each(0.95, 1.0, 1.05)), 4)
  hold(edit bench, Hands { is_reheating: true }, 3)
  hold(edit bench, Hands { spin: 1 }, 8)
  expect 2 * width_of(bench.piece) > 24 and reach_of(bench.piece) < 4
  expect bench.edges()[0].radius == 0 and bench.piece.offcuts.size == 1
}

test "on the punty, soft glass still sags, and can be hung until it tears" {
  var bench = on_punty(footed_bubble(), 2)
  hold(edit bench, Hands { is_reheating: true }, 3)
  var still = copy bench
  hold(edit still, Hands { spin: 0 }, 8)
  expect still.edges()[still.piece.cells.size].center.y > 4

  hold(edit bench, Hands { is_reheating: true, tilt: 1 }, 15)
  expect bench.piece.offcuts.size > 1 and bench.edges()[0].radius == 0
}

test "whatever a visitor does on the punty, the base stays closed and breath makes no difference" {
  set_time_limit(240s)
  var rng = random.new(each(0..30))
  var blown = footed_bubble()
  blown.step(pressing(:punty, aim: along_pipe(F32(rng.below(15)))), 1.0 / 60.0)
  var unblown = copy blown
  for _ in 0..8 {
    hands = random_hands(edit rng, from: whole_kit)
    for _ in 0..rng.below(400) {
      blown.step(Hands { ..hands, is_blowing: true }, 1.0 / 60.0)
      unblown.step(Hands { ..hands, is_blowing: false }, 1.0 / 60.0)
    }

    expect blown.piece == unblown.piece and blown.edges()[0].radius == 0 and is_above_floor(blown)
    expect_all_there_and_sensible(blown.piece)
  }
}
