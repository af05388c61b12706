// Glass creeps from cell to cell: out of thick places into thin ones, down a hanging piece, and
// toward the rim of a spinning one. The hotter two neighbors are, the more passes between them.
import shading { clamp, smoothstep }
import ./cold { cold_glass_stayed }
import ./piece { Piece }
import ./stretch { Load }
import ./wall { Ring }

pub fn creep(edit piece: Piece, load: Load, seconds: F32) {
  claim cold_glass_stayed(old piece.cells, piece.cells)

  rings = piece.rings()
  for k in 1..piece.cells.size {
    volume = current(rings[k - 1], rings[k], load) * seconds
    glass = (volume * wall.micrograms_per_cc).to_int() else panic("the current isn't a number")
    if glass > 0 { piece.pass(k - 1, k, glass) }
    if glass < 0 { piece.pass(k, k - 1, -glass) }
  }
}

// Cubic centimeters a second, from a ring to the next one.
fn current(ring: Ring, next: Ring, load: Load) -> F32 {
  step = next.middle() - ring.middle()
  thickness = (ring.thickness + next.thickness) / 2

  // Surface tension does the leveling, so it hardly moves a thick wall.
  leveling = 8 * (ring.thickness - next.thickness) / thickness / (1 + 6 * thickness.powi(2))
  falling = 0.1 * load.hang * step.x + 0.02 * load.spin.powi(2) * ring.far.y * step.y

  // Nothing creeps on from a lip, so glass would pile up there if a thick cell kept taking more.
  room = smoothstep(6.5, 5, if falling > 0 { next.thickness } else { ring.thickness })
  share = (leveling + falling * room) * min(ring.fluidity, next.fluidity)
  clamp(share, -2, 2) * min(ring.volume, next.volume)
}
