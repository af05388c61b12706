import ./glass/gather { gather }
import ./glass/samples { even_globe, reach_of, width_of }

fn after(take piece: Piece, hands: Hands, seconds: Int) -> Piece {
  var bench = Bench(piece)
  for _ in 0..seconds * 30 { bench.step(hands, 1.0 / 30.0) }
  bench.piece
}

test "a gather that's only rolled keeps its shape" {
  rolled = after(gather(), Hands {}, 20)
  expect width_of(rolled).is_near(width_of(gather()), 0.4)
  expect reach_of(rolled).is_near(reach_of(gather()), 1)
}

test "five seconds of breath make a bubble twice the width of the gather" {
  blown = after(gather(), Hands { is_blowing: true }, 5)
  expect blown.is_sealed() and width_of(blown) > 2 * width_of(gather())
}

test "a cold bubble holds the lungs' pressure until they stop, and doesn't grow" {
  held = after(even_globe(500), Hands { is_blowing: true }, 3)
  expect 2900 < held.air <= 3000 and width_of(held) == width_of(even_globe(500))
  expect after(held, Hands {}, 2).air == 0
}

test "the furnace softens a cold piece" {
  expect after(even_globe(300), Hands { is_reheating: true }, 6).cells[10..]
    .all(cell => cell.is_soft())
}

test "tilting the pipe draws the glass out" {
  expect reach_of(after(gather(), Hands { tilt: 1 }, 5)) > reach_of(gather()) + 0.8
}
