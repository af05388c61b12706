// A gather is the lump that comes out of the furnace on the pipe, with a small hollow inside it.
import math { pi }
import shading { Vec2, cos, mix, sin, smoothstep, vec2 }
import ./cell { Cell, Shape, weight }
import ./piece { Piece }
import ./wall { collar_radius }

const neck_cells = 12
const dome_cells = 12

// A `size` of 1 gives a little over two kilograms.
pub fn gather(size: F32 = 1) -> Piece {
  claim result.gathered % 1_000_000 == 0 and result.is_sealed()

  var cells = List<Cell>(), near = vec2(0, collar_radius)
  for edge in 1..=neck_cells + dome_cells {
    invariant weight(cells) % 1_000_000 == 0

    far = teardrop(edge, size)

    // The steel chills the glass nearest to it, which is also the thinnest.
    body = smoothstep(0, F32(neck_cells), F32(edge))
    volume = wall.area_between(near, far) * mix(1.5, 4.2 * size, body)
    cells.push(Cell {
      glass: whole_grams(volume),
      heat: mix(660_000, 1_130_000, body.sqrt()).to_int_clamped(),
      shape: Shape { radius: far.y, run: far.x - near.x },
    })

    near = far
  }

  Piece(cells)
}

// The middle of the wall widens through a neck, and then closes in a dome.
fn teardrop(edge: Int, size: F32) -> Vec2 {
  (neck_length, radius) = (6.5 * size, 4.2 * size)
  if edge <= neck_cells {
    along = F32(edge) / F32(neck_cells)
    return vec2(along * neck_length, mix(collar_radius, radius, smoothstep(0, 1, along)))
  }

  to_tip = F32(neck_cells + dome_cells - edge) / F32(dome_cells) * pi / 2
  vec2(neck_length + cos(to_tip) * radius, sin(to_tip) * radius)
}

// Rounding each cell gives the gather a weight that the page can show exactly.
fn whole_grams(volume: F32) -> Int {
  (volume * wall.micrograms_per_cc / 1e6).round().to_int_clamped(1, 10_000) * 1_000_000
}

test "a gather is a sealed lump of a few kilograms, which is soft away from the pipe" {
  piece = gather()
  expect 2000 < piece.gathered / 1_000_000 < 3000
  expect piece.is_sealed() and piece.cells.last()?.shape.radius == 0
  expect piece.cells[2..].all(cell => cell.is_soft())
}
