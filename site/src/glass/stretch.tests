import ./samples { even_globe, globe, reach_of, width_of }

fn worked(take piece: Piece, load: Load = Load {}, breath: Size = 0, steps: Int = 60) -> Piece {
  for _ in 0..steps {
    piece.blow(breath)
    stretch(edit piece, load, 1.0 / 60.0)
  }

  piece
}

// The share of its thickness that a cell has left after a second of blowing.
fn left_after_blowing(piece: Piece, at: Size) -> F32 {
  worked(piece, breath: 200).rings()[at].thickness / piece.rings()[at].thickness
}

test "an even globe stays round as it's blown" {
  blown = worked(even_globe(1100), breath: 200)
  expect width_of(blown) > 8.5
  expect (reach_of(blown) / width_of(blown)).is_near(2, 0.05)
}

test "the hotter half gives way first" {
  piece = globe(k => if k < 15 { 900 } else { 1100 }, _ => 1)
  expect left_after_blowing(piece, 22) < left_after_blowing(piece, 7) - 0.1
}

test "the thinner half gives way first" {
  piece = globe(_ => 1000, k => if k < 15 { 0.4 } else { 1 })
  expect left_after_blowing(piece, 7) < left_after_blowing(piece, 22) - 0.1
}

test "hanging makes a globe longer, and spinning makes it wider and shorter" {
  piece = even_globe(1100)
  expect reach_of(worked(piece, load: Load { hang: 1 })) > reach_of(piece) + 1
  spun = worked(piece, load: Load { spin: 1 })
  expect width_of(spun) > 9 and reach_of(spun) < reach_of(piece) - 1
}

test "nothing moves a globe that's one degree too cold" {
  piece = even_globe(699)
  expect worked(piece, load: Load { hang: 1, spin: 1 }, breath: 5000).cells == piece.cells
}

test "blowing makes no difference to an opened globe" {
  var piece = even_globe(1100)
  piece.cut(28)
  expect worked(piece, breath: 200) == worked(piece)
}
