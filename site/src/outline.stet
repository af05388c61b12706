// Where a piece's wall is in the room, once it has drooped. The tools and the pictures both go by
// this, so what's seen is what's touched.
import math { pi }
import shading { Vec2, direction, saturate }
import ./glass/cell { Cell, Stain }
import ./glass/heat
import ./glass/wall

// Where a piece begins, the angle at which it points, and how far it has turned about its own axis.
pub data Pose { at: Vec2, angle: F32 = 0.0, turn: F32 = 0.0 }

// The circle at which two cells meet. `outward` leads out through the wall, with its x along the
// axis and its y away from it. `grain` counts the glass before it, so it moves with the glass.
pub data Edge {
  center: Vec2,
  axis: Vec2,
  radius: F32,
  outward: Vec2,
  thickness: F32,
  degrees: F32,
  stain: Stain,
  grain: F32,
}

// There's one more edge than there are cells.
pub fn outline(cells: [Cell], pose: Pose, near_radius: F32) -> List<Edge> {
  rings = wall.measure(cells, near_radius)
  var edges = List<Edge>(), center = pose.at, angle = pose.angle, grain: F32 = 0
  for k in 0..=cells.size {
    (before, after) = (max(k - 1, 0), min(k, cells.size - 1))
    if k > 0 {
      angle += cells[before].shape.bend.dot(direction(pose.turn))
      center += direction(angle) * cells[before].shape.run
      grain += rings[before].volume
    }

    edges.push(Edge {
      center,
      axis: direction(angle),
      radius: if k == 0 { near_radius } else { cells[before].shape.radius },
      outward: outward_at(rings, k),
      thickness: (rings[before].thickness + rings[after].thickness) / 2,
      degrees: (heat.degrees(cells[before]) + heat.degrees(cells[after])) / 2,
      stain: cells[before].stain.mix(cells[after].stain, 0.5),
      grain,
    })
  }

  edges
}

fn outward_at(rings: [wall.Ring], edge: Int) -> Vec2 {
  (before, after) = (rings[max(edge - 1, 0)], rings[min(edge, rings.size - 1)])
  is_closed_tip = edge == rings.size and before.far.y == 0
  if is_closed_tip { return Vec2 { x: 1, y: 0 } }
  is_closed_base = edge == 0 and after.near.y == 0
  if is_closed_base { return Vec2 { x: -1, y: 0 } }
  (before.outward() + after.outward()).normalize_or_zero()
}

// Where the cross-section meets this edge. `side` is 1 or -1, and `depth` runs from -1 at the inner
// face to 1 at the outer one.
pub fn Edge.place(self, side: F32, depth: F32 = 0) -> Vec2 {
  offset = @outward * (depth * @thickness / 2)

  // However fine a neck is drawn, it keeps a thread of air down its middle.
  @center + @axis * offset.x + @axis.perpendicular() * (side * max(@radius + offset.y, @radius / 5))
}

// The angle at which the axis points here.
pub fn Edge.angle(self) -> F32 { @axis.y.atan2(@axis.x) }

// The way from the nearer side of this edge to a point, with x along the axis and y away from it.
pub fn Edge.way_to(self, point: Vec2) -> Vec2 {
  offset = point - @center
  Vec2 { x: offset.dot(@axis), y: offset.cross(@axis).abs() - @radius }
}

// How far a point is from the glass here, which is 0 inside the wall.
pub fn Edge.gap_to(self, point: Vec2) -> F32 { max(@way_to(point).length() - @thickness / 2, 0) }

// The place on the upper wall that has this share of the glass between it and its holder.
pub fn place_on(edges: [Edge], share: F32) -> Vec2 {
  grain = share * edges[edges.size - 1].grain
  after = edges.partition_point(edge => edge.grain < grain).clamp(1, edges.size - 1)
  (near, far) = (edges[after - 1], edges[after])
  near.place(-1).mix(far.place(-1), saturate((grain - near.grain) / (far.grain - near.grain)))
}

// How an outline is set into the picture. `lean` tips its far end toward the viewer. `wholeness` is
// 0 for a cross-section and 1 for the whole piece, and `backlight` is 1 in front of the window.
pub data Placement {
  at: Vec2 = Vec2.zero(),
  angle: F32 = 0.0,
  scale: F32 = 1.0,
  lean: F32 = 0.0,
  wholeness: F32 = 0.0,
  backlight: F32 = 0.0,
}

pub Placement is vector

pub fn Placement.mix(self, other: Placement, share: F32) -> Placement {
  self + (other - self) * share
}

// Where a point of the outline appears, if it lies this far behind the cross-section.
pub fn Placement.place(self, point: Vec2, behind: F32 = 0) -> Vec2 {
  leaned = Vec2 { x: point.x * @lean.cos() + behind * @lean.sin(), y: point.y }
  @at + leaned.rotate(direction(@angle)) * @scale
}

// `around` goes from 0 to pi behind the cross-section, and on to tau in front of it.
pub fn Placement.place_around(self, edge: Edge, around: F32, depth: F32) -> Vec2 {
  (one_side, other_side) = (edge.place(1, depth), edge.place(-1, depth))
  behind = (one_side - other_side).length() / 2 * around.sin()
  @place(other_side.mix(one_side, (1 + around.cos()) / 2), behind)
}

pub data Bounds { top_left: Vec2, bottom_right: Vec2 }

// The box around an outline, once it's been placed.
pub fn bounds(edges: [Edge], placement: Placement) -> Bounds {
  var top_left = placement.place(edges[0].center), bottom_right = top_left
  for edge in edges {
    for quarter in 0..4 {
      at = placement.place_around(edge, F32(quarter) * pi / 2, 1)
      (top_left, bottom_right) = (top_left.min(at), bottom_right.max(at))
    }
  }

  Bounds { top_left, bottom_right }
}
