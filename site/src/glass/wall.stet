// Measurements of the wall, which follow from its cells. A place in the wall is a Vec2 whose x is
// the distance along the axis from the end of the pipe or the punty, and whose y is the radius.
import math { pi, tau }
import shading { Vec2, vec2 }
import ./cell { Cell, softening_point }

// The middle of the wall begins at this radius, where it grips the pipe.
pub const collar_radius: F32 = 1.35
pub const micrograms_per_cc: F32 = 2_500_000

// What a piece is on, and the radius at which its wall begins there. The pipe has an open neck, but
// the punty holds a base that's closed.
pub table Holder | base_radius: F32 {
  pipe           | collar_radius
  punty          | 0
}

// A cell, measured. It runs from `near` to `far` in the direction `slope`.
pub data Ring {
  near: Vec2,
  far: Vec2,
  slope: Vec2,
  length: F32,
  volume: F32,
  thickness: F32,
  fluidity: F32,
}

pub fn measure(cells: [Cell], near_radius: F32) -> List<Ring> {
  var rings = List<Ring>(), near = vec2(0, near_radius)
  for cell in cells {
    far = vec2(near.x + cell.shape.run, cell.shape.radius)
    length = max((far - near).length(), 0.001)
    volume = F32(cell.glass) / micrograms_per_cc
    thickness = volume / max(area_between(near, far), 0.001)
    slope = (far - near) / length
    rings.push(Ring { near, far, slope, length, volume, thickness, fluidity: fluidity(cell) })
    near = far
  }

  rings
}

// The area that a line sweeps out as it turns around the axis.
pub fn area_between(near: Vec2, far: Vec2) -> F32 {
  tau * (near.y + far.y) / 2 * (far - near).length()
}

// How readily a cell flows. It's 0 below the softening point, and 1 at 1,100 °C.
pub fn fluidity(cell: Cell) -> F32 {
  if not cell.is_soft() { return 0 }
  0.005 + (F32(cell.heat - softening_point) / 400_000).powi(2)
}

pub fn Ring.middle(self) -> Vec2 { (@near + @far) / 2 }

// The direction that leads straight out through the wall.
pub fn Ring.outward(self) -> Vec2 { vec2(-@slope.y, @slope.x) }

pub fn widest(rings: [Ring]) -> F32 { rings.map(ring => ring.far.y).max() else 0 }

pub fn reach(rings: [Ring]) -> F32 { rings.map(ring => ring.far.x).max() else 0 }

pub fn thinnest(rings: [Ring]) -> F32 { rings.map(ring => ring.thickness).min() else 0 }

// The volume that the middle of the wall encloses.
pub fn hollow(rings: [Ring]) -> F32 {
  rings.sum(ring => pi * ring.middle().y.powi(2) * (ring.far.x - ring.near.x))
}

// The most that the radius dips between two bulges, measured from the smaller of them.
pub fn waist_depth(rings: [Ring]) -> F32 {
  var depth: F32 = 0
  for k, ring in rings {
    depth = max(depth, min(widest(rings[..=k]), widest(rings[k..])) - ring.far.y)
  }

  depth
}

// A lip can curl in by a little, without being a bulge.
const deepest_curl: F32 = 0.5

// The wall as far as its last bulge, which is the last place that it narrows from.
pub fn without_lip(rings: [Ring]) -> [Ring] {
  var narrowest = rings[rings.size - 1].far.y
  for k, ring in reverse rings {
    if ring.far.y - narrowest > deepest_curl { return rings[..=k] }
    narrowest = min(narrowest, ring.far.y)
  }

  rings[..0]
}
