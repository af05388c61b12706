import ./cell { glass_in }
import ./samples { even_globe, globe }

// How much glass crosses an edge toward the tip in a moment.
fn crossing(piece: Piece, edge: Size, load: Load = Load {}) -> Int {
  var crept = copy piece
  creep(edit crept, load, 1.0 / 60.0)
  glass_in(crept.cells[edge..]) - glass_in(piece.cells[edge..])
}

test "glass creeps down a hanging piece, and stays put in an even one that's level" {
  for edge in 1..30 {
    expect crossing(even_globe(1100), edge).abs() <= 5
    expect crossing(even_globe(1100), edge, load: Load { hang: 1 }) > 500
  }
}

// A globe is widest between edges 14 and 15.
test "glass creeps toward a spinning rim from both sides" {
  for edge in 1..=13 {
    expect crossing(even_globe(1100), edge, load: Load { spin: 1 }) > 500
  }

  for edge in 15..30 {
    expect crossing(even_globe(1100), edge, load: Load { spin: 1 }) < -500
  }
}

test "glass creeps out of a thick band both ways" {
  piece = globe(_ => 1000, k => if k == 15 { 0.8 } else { 0.4 })
  expect crossing(piece, 15) < -500 and crossing(piece, 16) > 500
}

test "the hotter the cooler of two neighbors is, the more passes between them" {
  hot_cell = each(14, 15)
  var last = 0
  for degrees in 700..=1300 by 50 {
    piece =
      globe(k => if k == hot_cell { 1300 } else { degrees }, k => if k < 15 { 1.1 } else { 1 })
    expect crossing(piece, 15) > last
    last = crossing(piece, 15)
  }
}
