import ./glass/cell { Cell, Shape }
import ./glass/samples { even_globe, globe }

fn weights(piece: Piece) -> (Int, Int, Int) {
  shown = Figures.of(piece)
  (shown.grams_gathered, shown.grams_in_piece, shown.grams_in_offcuts)
}

test "the weights add up after each of several cuts, though none takes whole grams" {
  shape = Shape { radius: 0.0, run: 1.0 }
  var piece =
    Piece([3_999_999, 2_500_001, 3_499_999, 1].map(glass => Cell { glass, heat: 0, shape }))
  expect weights(piece) == (10, 10, 0)
  piece.cut(3)
  expect weights(piece) == (10, 9, 1)
  piece.cut(2)
  expect weights(piece) == (10, 6, 4)
  piece.cut(1)
  expect weights(piece) == (10, 3, 7)
}

test "the figures give the hottest cell and the thinnest one" {
  shown =
    Figures.of(globe(k => if k == 9 { 700 } else { 500 }, k => if k == 20 { 0.25 } else { 1 }))
  expect shown.hottest_degrees == 700 and shown.is_soft and shown.thinnest_millimeters == 2.5
}

test "set glass is never shown at the softening point" {
  shown = Figures.of(even_globe(699))
  expect shown.hottest_degrees == 690 and not shown.is_soft
}
