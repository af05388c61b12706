import ./cell { Shape }
import ./gather { gather }
import ./samples { globe }

fn cone(grams: Int) -> Piece {
  shape = Shape { radius: 0.0, run: 10.0 }
  Piece([Cell { glass: grams * 1_000_000, heat: 1_000_000, shape }])
}

test "a gather stays workable for twenty seconds, and has set within two minutes" {
  var piece = gather()
  for _ in 0..200 { cool(edit piece, 0.1) }
  expect piece.cells[12..].all(cell => cell.is_soft())
  for _ in 0..1000 { cool(edit piece, 0.1) }
  expect piece.cells.all(cell => not cell.is_soft() and degrees(cell) >= room_degrees)
}

test "a thin wall cools and warms sooner than a thick one" {
  var thin = cone(20), thick = cone(200)
  cool(edit thin, 0.1)
  cool(edit thick, 0.1)
  expect thin.cells[0].heat < thick.cells[0].heat < 1_000_000

  warm(edit thin, 1, _ => 1)
  warm(edit thick, 1, _ => 1)
  expect thin.cells[0].heat > thick.cells[0].heat > 1_000_000
}

test "a hot band warms the cells on both sides of it" {
  var piece = globe(k => if k == 15 { 1200 } else { 600 }, _ => 1)
  cool(edit piece, 0.1)
  expect piece.cells[13..18].map(cell => cell.heat > 600_000) == [false, true, true, true, false]
}

test "a fire warms only the cells that it reaches, and never past its own heat" {
  var piece = gather()
  warm(edit piece, 1000, k => if k == 20 { 1 } else { 0 })
  expect degrees(piece.cells[20]) == flame_degrees
  expect piece.cells[19].heat == gather().cells[19].heat
}
