import shading { direction, vec2 }
import ./cell { glass_in }
import ./gather { gather }
import ./samples { even_globe, globe, reach_of, width_of }

const moment: F32 = 1.0 / 30.0

fn run(edit piece: Piece, load: Load, seconds: Int, breath: Size = 0) {
  for _ in 0..seconds * 30 {
    piece.blow(breath)
    flow(edit piece, load, moment)
    redivide(edit piece)
    tear(edit piece)
  }
}

// How much glass creeps from the thick half of a globe into its thin half in a moment.
fn crept_at(degrees: Int) -> Int {
  var piece = globe(_ => degrees, k => if k < 15 { 0.8 } else { 0.4 })
  before = glass_in(piece.cells[15..])
  creep(edit piece, Load {}, moment)
  glass_in(piece.cells[15..]) - before
}

fn droop_of(piece: Piece) -> F32 { piece.cells.sum(cell => cell.shape.bend.length()) }

test "glass passes between cells more readily when hot, and not at all when cold" {
  expect crept_at(1100) > 10 * crept_at(800) and crept_at(800) > crept_at(700) > 0
  expect crept_at(699) == 0
}

test "a still pipe lets the glass sag, and turning it brings the glass back" {
  var piece = gather()
  run(edit piece, Load { down: vec2(1, 0) }, 3)
  expect piece.cells.sum(cell => cell.shape.bend.x) > 0.15

  for k in 0..150 {
    sag(edit piece, Load { spin: 0.4, down: direction(F32(k) * 0.2) }, moment)
  }

  expect droop_of(piece) < 0.05
}

test "a bubble gains cells as it grows, and bursts if it's blown too far" {
  var piece = even_globe(1100)
  run(edit piece, Load {}, 3, breath: 600)
  expect piece.is_sealed() and piece.cells.size > 40
  expect wall.measure(piece.cells).all(ring => ring.length <= longest_cell)

  run(edit piece, Load {}, 20, breath: 600)
  expect not piece.is_sealed() and piece.air == 0 and width_of(piece) < widest_bubble + 0.5
}

test "a gather that's left hanging drips off the pipe" {
  var piece = gather()
  run(edit piece, Load { hang: 1 }, 20)
  expect reach_of(piece) <= longest_piece and glass_in(piece.cells) < piece.gathered / 2
}
