import ./glass/samples { even_globe }

test "the advice says why blowing does nothing" {
  blowing = Hands { is_blowing: true }
  expect advice(even_globe(600), blowing)
    == "Below 700 °C nothing flows. Reheat it, or shelve your flask."

  var piece = even_globe(1000)
  expect advice(piece, blowing).starts_with("Hold the torch")
  piece.cut(25)
  expect advice(piece, blowing).starts_with("It's open")

  piece = even_globe(600)
  piece.cut(15)
  expect advice(piece, blowing) == "Below 700 °C nothing flows. Reheat it, or shelve your bowl."
}
