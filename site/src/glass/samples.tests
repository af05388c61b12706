// Pieces for tests to work on.
import math { pi }
import shading { cos, sin, vec2 }
import ./cell { Cell, Shape }
import ./piece { Piece }
import ./wall

// A sealed sphere of 30 cells. Each cell has the temperature and the thickness that it's given.
pub fn globe(degrees: fn(Int) -> Int, thickness: fn(Int) -> F32, radius: F32 = 8) -> Piece {
  var cells = List<Cell>(), near = vec2(0, wall.collar_radius)
  for k in 0..30 {
    to_tip = F32(29 - k) / 30 * (pi - 0.17)
    far = vec2(7.885 + 8 * cos(to_tip), 8 * sin(to_tip)) * (radius / 8)
    glass = (wall.area_between(near, far) * thickness(k) * wall.micrograms_per_cc).to_int_clamped()
    shape = Shape { radius: far.y, run: far.x - near.x }
    cells.push(Cell { glass, heat: degrees(k) * 1000, shape })
    near = far
  }

  Piece(cells)
}

pub fn even_globe(degrees: Int) -> Piece { globe(_ => degrees, _ => 1) }

pub fn width_of(piece: Piece) -> F32 { wall.widest(piece.rings()) }

pub fn reach_of(piece: Piece) -> F32 { wall.reach(piece.rings()) }
