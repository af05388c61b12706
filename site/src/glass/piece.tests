import shading { gray }

// A sealed piece with 100 micrograms in each cell, at these temperatures.
fn piece_at(heats: [Millidegrees]) -> Piece {
  var cells = heats.map(heat => Cell { glass: 100, heat, shape: Shape { radius: 2.0, run: 1.0 } })
  cells[heats.size - 1].shape.radius = 0
  Piece(cells)
}

fn amounts(piece: Piece) -> List<Int> { piece.cells.map(cell => Int(cell.glass)) }

test "glass passes at the softening point, and not a thousandth of a degree below it" {
  var piece = piece_at([700_000, 700_000, 699_999])
  piece.pass(0, 1, 30)
  piece.pass(1, 2, 5)
  piece.pass(2, 1, 7)
  expect amounts(piece) == [70, 130, 100]
}

test "glass takes its color with it" {
  var piece = piece_at([900_000, 900_000])
  piece.set_stain(0, Stain { dye: gray(5.0) })
  piece.pass(0, 1, 25)
  expect piece.cells[1].stain.dye.r.is_near(1.0, 0.001)
}

test "a cold neighbor and a sealed tip each hold an edge still" {
  var piece = piece_at([900_000, 900_000, 20_000, 900_000])
  for k in 0..4 { piece.reshape(k, Shape { radius: 5.0, run: 3.0 }) }
  expect piece.cells.map(cell => cell.shape.radius) == [5.0, 2.0, 2.0, 0.0]
  expect piece.cells.map(cell => cell.shape.run) == [3.0, 3.0, 1.0, 3.0]
}

test "merging undoes a split" {
  var piece = piece_at([900_000])
  piece.split(0, Shape { radius: 1.5, run: 0.25 }, 40)
  expect amounts(piece) == [40, 60]
  piece.merge(0)
  expect piece == piece_at([900_000])
}

test "a cut lets the air out, and no more can be blown in" {
  var piece = piece_at([900_000, 900_000, 900_000])
  piece.blow(500)
  expect piece.air == 500
  piece.cut(1)
  piece.blow(500)
  expect piece.air == 0 and amounts(piece) == [100] and glass_in(piece.offcuts[0].cells) == 200
}

test "the punty takes a piece by its tip, and what's left on the pipe is one offcut" {
  var piece = Piece([(10, 2), (20, 3), (30, 5), (40, 0)].map(((glass, radius)) => {
    Cell { glass, heat: glass, shape: Shape { radius: F32(radius), run: F32(glass) } }
  }))

  piece.blow(500)
  piece.transfer(1)
  expect piece.holder == :punty and not piece.is_sealed() and piece.air == 0
  expect amounts(piece) == [40, 30, 20] and piece.cells.map(cell => cell.heat) == [40, 30, 20]
  expect piece.rings().map(ring => (ring.near.y, ring.far.y, ring.far.x))
    == [(0, 5, 40), (5, 3, 70), (3, 2, 90)]
  expect piece.offcuts.size == 1 and glass_in(piece.offcuts[0].cells) == 10
}
