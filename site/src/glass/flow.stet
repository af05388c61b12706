// One moment of everything that soft glass does.
import ./cell { Shape }
import ./cold { cold_cells, cold_glass_stayed }
import ./creep { creep }
import ./piece { Piece }
import ./sag { sag }
import ./stretch { Load, stretch }
import ./wall { Ring }

const longest_cell: F32 = 0.95
const shortest_pair: F32 = 0.6

// A soft wall tears if it gets thinner than this, or grows too large to bear.
pub const tearing_thickness: F32 = 0.06
pub const longest_piece: F32 = 36
pub const widest_bubble: F32 = 17.5

pub fn step(edit piece: Piece, load: Load, seconds: F32) {
  claim piece.comes_from(old piece)
  claim identical(
    cold_cells(piece.mended(old piece), piece.holder),
    cold_cells(old piece.cells, old piece.holder),
  )

  flow(edit piece, load, seconds)
  proof cold.staying_keeps_cold_cells(old piece.cells, piece.cells, piece.holder)
  redivide(edit piece)
  tear(edit piece)
}

// Moves the glass. Every force on the wall, and all glass that passes, comes through here.
fn flow(edit piece: Piece, load: Load, seconds: F32) {
  claim cold_glass_stayed(old piece.cells, piece.cells)

  stretch(edit piece, load, seconds)
  creep(edit piece, load, seconds)
  sag(edit piece, load, seconds)
}

// Splits the cells that have stretched and joins those that have shrunk, so curves stay smooth.
fn redivide(edit piece: Piece) {
  claim identical(
    cold_cells(piece.cells, piece.holder),
    cold_cells(old piece.cells, old piece.holder),
  )

  rings = piece.rings()

  // Working back from the tip leaves the numbers of the cells still to come as they were.
  var k = rings.size - 1
  while k >= 0 {
    if rings[k].length > longest_cell {
      halve(edit piece, k, rings)
    } else if k > 0 and rings[k - 1].length + rings[k].length < shortest_pair {
      piece.merge(k - 1)
      k -= 1
    }

    k -= 1
  }
}

fn halve(edit piece: Piece, k: Size, rings: [Ring]) {
  claim identical(
    cold_cells(piece.cells, piece.holder),
    cold_cells(old piece.cells, old piece.holder),
  )

  (ring, cell) = (rings[k], piece.cells[k])

  // The new edge lies on the curve that the neighbors suggest, so that it leaves no flat spot.
  curve = rings[min(k + 1, rings.size - 1)].slope.cross(rings[max(k - 1, 0)].slope)
  middle = ring.middle() + ring.outward() * (curve * ring.length / 16)
  near_area = wall.area_between(ring.near, middle)
  share = near_area / (near_area + wall.area_between(middle, ring.far))
  shape = Shape { radius: middle.y, run: middle.x - ring.near.x, bend: cell.shape.bend / 2 }
  piece.split(k, shape, (F32(cell.glass) * share).to_int_clamped(1, cell.glass))
}

// Lets the piece break where it can't hold, and whatever is beyond that falls as an offcut.
fn tear(edit piece: Piece) {
  at = breaking_point(piece.rings(), piece.is_sealed()) else return
  if piece.cells.size > 1 { piece.cut(max(at, 1)) }
}

fn breaking_point(rings: [Ring], is_sealed: Bool) -> Int? {
  soft = List.filled_by(rings.size, k => k).filter(k => rings[k].fluidity > 0)
  if wall.reach(rings) > longest_piece { return soft.max_by(k => pull_on(rings[k..])) }

  thinnest = try soft.min_by(k => rings[k].thickness)
  is_overblown = is_sealed and wall.widest(rings) > widest_bubble
  if is_overblown or rings[thinnest].thickness < tearing_thickness { thinnest } else { none }
}

// How hard the first of these rings is pulled by the weight of them all.
fn pull_on(rings: [Ring]) -> F32 {
  rings.sum(ring => ring.volume) / (rings[0].middle().y * rings[0].thickness)
}
