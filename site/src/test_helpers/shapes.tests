// How the tests make and judge the shape of a piece.
import math { pi }
import shading { vec2 }
import ../bench { Bench }
import ../glass/cell { Cell, Shape, glass_in }
import ../glass/gather { gather }
import ../glass/piece { Piece }
import ../glass/wall
import ../outline { Edge }
import ../stage

// A piece on the punty, whose edges are at these lengths and radii from its base.
pub fn turned(edges: [(F32, F32)], thickness: F32 = 0.3) -> Piece {
  var cells = List<Cell>(), near = vec2(0, 0)
  for (x, y) in edges + [(F32(40), wall.collar_radius), (F32(41), wall.collar_radius)] {
    volume = wall.area_between(near, vec2(x, y)) * thickness
    glass = (volume * wall.micrograms_per_cc).to_int_clamped()
    cells.insert(0, Cell { glass, heat: 0, shape: Shape { radius: near.y, run: x - near.x } })
    near = vec2(x, y)
  }

  var piece = Piece(cells)
  piece.transfer(2)
  piece
}

// The piece must have begun as a gather of the usual size.
pub fn expect_all_there_and_sensible(piece: Piece) {
  rings = piece.rings()
  expect glass_in(piece.cells + piece.offcuts.flat_map(offcut => offcut.cells)) == gather().gathered
  expect rings.size < 150
  expect rings.all(ring => ring.thickness < 8 and -1 < ring.far.x < 37 and 0 <= ring.far.y < 20)
}

// A millimeter is left for rounding.
pub fn is_above_floor(bench: Bench) -> Bool {
  bench.edges().all(edge => max(edge.place(1, 1).y, edge.place(-1, 1).y) < stage.floor_y + 0.1)
}

// The sharpest corner that sticks out of the wall's outer face, in degrees.
pub fn sharpest_corner(edges: [Edge]) -> F32 {
  face = edges.map(edge => edge.place(1, 1))
  var sharpest: F32 = 0
  for k in 2..face.size {
    (before, after) = (face[k - 1] - face[k - 2], face[k] - face[k - 1])
    sharpest = max(sharpest, after.cross(before).atan2(after.dot(before)) * 180 / pi)
  }

  sharpest
}

// How far the two faces of the wall double back on themselves, which is drawn as a spike.
pub fn spike_length(edges: [Edge]) -> F32 {
  var length: F32 = 0
  for k in 1..edges.size {
    along = (edges[k].place(1) - edges[k - 1].place(1)).normalize_or_zero()
    for depth in [F32(-1), F32(1)] {
      length += max((edges[k - 1].place(1, depth) - edges[k].place(1, depth)).dot(along), 0)
    }
  }

  length
}

// How far the glass sticks out along a level pipe, and the radius that's within 2 mm of that.
pub data End { x: F32, flat_radius: F32 }

pub fn end_of(edges: [Edge]) -> End {
  outer_x = edges.map(edge => (edge.place(1, 1).x + edge.place(-1, 1).x) / 2)
  x = outer_x.max() else panic("no edges")
  rim = edges[outer_x.find_where(other => other > x - 0.2) else panic("no end")]
  End { x, flat_radius: (rim.place(1, 1) - rim.place(-1, 1)).length() / 2 }
}
