import shading { direction, vec2 }
import ./cell { glass_in }
import ./gather { gather }
import ./samples { even_globe, globe, reach_of, width_of }

const moment: F32 = 1.0 / 30.0

fn run(edit piece: Piece, load: Load, seconds: Int, breath: Size = 0) {
  for _ in 0..seconds * 30 {
    piece.blow(breath)
    step(edit piece, load, moment)
  }
}

// How much glass creeps from the thick half of a globe into its thin half in a moment.
fn crept_at(degrees: Int) -> Int {
  var piece = globe(_ => degrees, k => if k < 15 { 0.8 } else { 0.4 })
  before = glass_in(piece.cells[15..])
  creep(edit piece, Load {}, moment)
  glass_in(piece.cells[15..]) - before
}

fn droop_of(piece: Piece) -> F32 { piece.cells.sum(cell => cell.shape.bend.length()) }

test "glass passes between cells more readily when hot, and not at all when cold" {
  expect crept_at(1100) > 10 * crept_at(800) and crept_at(800) > crept_at(700) > 0
  expect crept_at(699) == 0
}

test "a moment of flow carries glass down a hanging piece" {
  var piece = even_globe(1100)
  flow(edit piece, Load { hang: 1 }, moment)
  expect glass_in(piece.cells[15..]) > glass_in(even_globe(1100).cells[15..]) + 100_000
}

fn sagged(take piece: Piece) -> F32 {
  flow(edit piece, Load { down: vec2(1, 0) }, moment)
  piece.cells[3].shape.bend.x
}

test "a neck sags sooner if it's hotter or thinner" {
  plain = sagged(even_globe(900))
  expect plain > 0
  expect sagged(globe(k => if k == 3 { 1000 } else { 900 }, _ => 1)) > 2 * plain
  expect sagged(globe(_ => 900, k => if k == 3 { 0.4 } else { 1 })) > 2 * plain
}

test "a still pipe lets the glass sag, and turning it brings the glass back" {
  var piece = gather()
  run(edit piece, Load { down: vec2(1, 0) }, 3)
  expect piece.cells.sum(cell => cell.shape.bend.x) > 0.15

  for k in 0..150 {
    sag(edit piece, Load { spin: 0.4, down: direction(F32(k) * 0.2) }, moment)
  }

  expect droop_of(piece) < 0.05
}

test "a bubble gains cells as it grows, and bursts if it's blown too far" {
  var piece = even_globe(1100)
  run(edit piece, Load {}, 3, breath: 600)
  expect piece.is_sealed() and piece.cells.size > 40
  expect piece.rings().all(ring => ring.length <= longest_cell)

  run(edit piece, Load {}, 20, breath: 600)
  expect not piece.is_sealed() and piece.air == 0 and width_of(piece) < widest_bubble + 0.5
}

test "a gather that's left hanging drips off the pipe" {
  var piece = gather()
  run(edit piece, Load { hang: 1 }, 20)
  expect reach_of(piece) <= longest_piece and glass_in(piece.cells) < piece.gathered / 2
}

// ## Tearing

// The number of cells that stay on the pipe. A whole globe has 30.
fn left_by_tear(take piece: Piece) -> Int {
  tear(edit piece)
  piece.cells.size
}

// Each of the `spots` is a cell and its thickness. The rest of the wall is 5 mm thick.
fn thickness_at(k: Int, spots: [(Int, F32)]) -> F32 {
  spots.first_where(spot => spot.0 == k).map(spot => spot.1) else 0.5
}

test "a soft wall tears where it's under 0.6 mm, and not before" {
  at = each(1, 12, 29)
  expect left_by_tear(globe(_ => 700, k => thickness_at(k, [(at, 0.059)]))) == at
  expect left_by_tear(globe(_ => 1300, k => thickness_at(k, [(at, 0.061)]))) == 30
}

test "the thinnest of several thin places tears, whether the piece is sealed or open" {
  var piece = globe(_ => 1000, k => thickness_at(k, [(5, 0.05), (12, 0.03), (20, 0.04)]))
  if each(false, true) { piece.cut(28) }
  expect left_by_tear(piece) == 12
}

test "set glass doesn't tear, however thin it is" {
  expect left_by_tear(globe(_ => 699, _ => 0.01)) == 30
  spots: List<(Int, F32)> = [(12, 0.01), (20, 0.05)]
  expect left_by_tear(globe(k => if k == 12 { 699 } else { 1000 }, k => thickness_at(k, spots)))
    == 20
}

test "a tear at the pipe leaves one cell on it" {
  var piece = globe(_ => 1000, k => thickness_at(k, [(0, 0.03)]))
  tear(edit piece)
  expect piece.cells.size == 1 and left_by_tear(piece) == 1
}

test "an overblown bubble bursts at its thinnest soft cell, but a bowl of that width holds" {
  spots: List<(Int, F32)> = [(4, 0.1), (9, 0.9), (17, 0.3), (23, 0.4)]
  var piece = globe(k => if k < 6 { 699 } else { 1000 }, k => thickness_at(k, spots), radius: 17.7)
  expect left_by_tear(piece) == 17
  expect left_by_tear(globe(_ => 1000, k => thickness_at(k, spots), radius: 17.4)) == 30

  piece.cut(28)
  expect left_by_tear(piece) == 28
}

test "a piece that's too long breaks at the soft cell that bears the most for its size" {
  // Cell 25 is the thinnest, but very little hangs from it.
  spots: List<(Int, F32)> = [(10, 0.2), (25, 0.15)]
  piece = globe(k => if k < 8 { 699 } else { 1000 }, k => thickness_at(k, spots), radius: 18.2)
  expect reach_of(piece) > 36 and left_by_tear(piece) == 10
}

test "a bubble that's blown until it bursts gives way in its thinner half, or its hotter one" {
  is_tip_weaker = each(false, true)
  var piece = each(
    globe(_ => 1100, k => if (k >= 15) == is_tip_weaker { 0.12 } else { 0.4 }),
    globe(k => if (k >= 15) == is_tip_weaker { 1100 } else { 800 }, _ => 0.15),
  )
  near_half = glass_in(piece.cells[..15])
  run(edit piece, Load {}, 10, breath: 600)
  burst = piece.offcuts.first() else panic("it never burst")
  expect (piece.gathered - glass_in(burst.cells) > near_half) == is_tip_weaker
}

// ## Redividing

test "splitting and joining cells keeps a wall's size, thickness and droop" {
  (radius, count) = each((F32(12), 60), (F32(2.5), 16))
  var piece = globe(_ => 1000, _ => 0.5, radius: radius)
  for k in 0..30 {
    piece.reshape(k, Shape { ..piece.cells[k].shape, bend: vec2(0.01, 0) })
  }

  reach = reach_of(piece)
  redivide(edit piece)

  expect piece.cells.size == count
  expect reach_of(piece).is_near(reach, 0.001) and width_of(piece).is_near(radius, 0.02)
  expect droop_of(piece).is_near(0.3, 0.0001)
  expect piece.rings().all(ring => ring.thickness.is_near(0.5, 0.005))
}
