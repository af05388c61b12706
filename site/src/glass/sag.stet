// A soft piece droops from a level pipe. Turning the pipe carries the droop round to the top, where
// it falls back toward the axis, which is why a glassblower never stops turning.
import math { pi }
import shading { Vec2, mix, smoothstep }
import ./cell { Shape }
import ./cold { cold_glass_stayed }
import ./piece { Piece }
import ./stretch { Load }
import ./wall { Ring }

// The droop is overdone as the pipe comes to rest, so that it's plain to see. If it were that
// strong at the usual spin, a gather would flop about.
const turning_sag: F32 = 0.002
const still_sag: F32 = 0.014
const truing: F32 = 9

pub fn sag(edit piece: Piece, load: Load, seconds: F32) {
  claim cold_glass_stayed(old piece.cells, piece.cells)

  rings = piece.rings()
  sagging = mix(still_sag, turning_sag, smoothstep(0, 0.2, load.spin))
  var weight_beyond: F32 = 0, leverage: F32 = 0
  for k in reverse 0..piece.cells.size {
    (ring, shape) = (rings[k], piece.cells[k].shape)
    leverage += weight_beyond * shape.run
    weight_beyond += ring.volume

    droop = load.down * (sagging * leverage * shape.run * ring.fluidity / girth(ring))
    trued = shape.bend / (1 + truing * load.spin * ring.fluidity.sqrt() * seconds)
    piece.reshape(k, Shape { ..shape, bend: without_folding(trued + droop * seconds, ring) })
  }
}

// How well a tube of this size resists bending.
fn girth(ring: Ring) -> F32 {
  radius = ring.middle().y
  pi * radius * ring.thickness * (radius.powi(2) + ring.thickness.powi(2) / 4)
}

// A sharper bend than this would fold the wall on the inside of the curve.
fn without_folding(bend: Vec2, ring: Ring) -> Vec2 {
  sharpest = 0.8 * max(ring.far.x - ring.near.x, 0) / (ring.middle().y + ring.thickness / 2 + 2)
  bend.normalize_or_zero() * min(bend.length(), sharpest)
}
