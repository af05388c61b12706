// Heating and cooling. A thin wall does both sooner than a thick one.
import shading { exp, smoothstep }
import ./cell { Cell }
import ./piece { Piece }
import ./wall { Ring }

pub const room_degrees: F32 = 25
const flame_degrees: F32 = 1380
const pipe_degrees: F32 = 450

pub fn degrees(cell: Cell) -> F32 { F32(cell.heat) / 1000 }

// Nothing has changed but the heat of the cells.
pub spec fn only_heated(before: Piece, after: Piece) -> Bool {
  after.gathered == before.gathered
    and after.air == before.air
    and after.holder == before.holder
    and identical(after.offcuts, before.offcuts)
    and after.cells.size == before.cells.size
    and every k, cell in before.cells {
      identical(after.cells[k], Cell { ..cell, heat: after.cells[k].heat })
    }
}

// Loses heat to the room and the pipe, and shares it between neighbors.
pub fn cool(edit piece: Piece, seconds: F32) {
  claim only_heated(old piece, piece)

  before = piece.cells.map(degrees)
  for k, ring in piece.rings() {
    here = before[k]
    around = (before[max(k - 1, 0)] + before[min(k + 1, before.size - 1)]) / 2
    to_room = (here - room_degrees) * (0.012 + here * 0.000022) * exposure(ring)
    to_pipe = max(here - pipe_degrees, 0) * 0.3 * smoothstep(2, 0, ring.middle().length() - 1.3)
    set_degrees(edit piece, k, here + ((around - here) * 2.5 - to_room - to_pipe) * seconds)
  }
}

// Plays a fire on the piece. `strength` says how fiercely it reaches each cell, and a torch is 1.
pub fn warm(edit piece: Piece, seconds: F32, strength: fn(Int) -> F32) {
  claim only_heated(old piece, piece)

  for k, ring in piece.rings() {
    shortfall = flame_degrees - degrees(piece.cells[k])
    set_degrees(
      edit piece,
      k,
      flame_degrees - shortfall * exp(-strength(k) * exposure(ring) * seconds),
    )
  }
}

fn exposure(ring: Ring) -> F32 { 1 / (ring.thickness.sqrt() + 0.25) }

fn set_degrees(edit piece: Piece, at: Size, value: F32) {
  piece.set_heat(at, (value * 1000).round().to_int_clamped())
}
