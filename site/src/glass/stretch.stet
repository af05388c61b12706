// The wall stretches as a shell of thick syrup does, at the speed where its own drag balances the
// forces on it. Hot glass has less drag, and so has a thin wall, so those give way first.
//
// The parts that can move are numbered along the wall. Cell k has its near radius at 2k, its run at
// 2k + 1, and its far radius at 2k + 2.
import math { pi }
import shading { Vec2, clamp, smoothstep }
import ./cell { Shape }
import ./cold { cold_glass_stayed }
import ./drag { Drag }
import ./piece { Piece }
import ./wall { Ring }

// These were chosen to feel right, in units where the viscosity is 1 at 1,100 °C.
const force_per_pascal: F32 = 0.0011
const gravity: F32 = 0.04
const full_spin: F32 = 0.014
const surface_tension: F32 = 0.012

// The pressure falls by this much for each cubic centimeter that the hollow grows.
const pascals_per_cc: F32 = 13

// No cell changes by more than this share of its size in a second, which keeps each step small.
const fastest_strain: F32 = 0.8

// `hang` is the share of gravity that pulls along the pipe. `down` is the share that pulls across
// it, as seen from the turning pipe. `spin` is 1 at full speed.
pub data Load {
  hang: F32 = 0.0,
  down: Vec2 = Vec2.zero(),
  spin: F32 = 0.0,
  tool_forces: List<ToolForce> = [],
}

// A tool tries to move one part at a steady speed. The stiffer the glass, the more it falls short.
pub type ToolForce { part: Size, speed: F32, firmness: F32 }

pub fn ToolForce.on_run(cell: Size, speed: F32, firmness: F32) -> ToolForce {
  ToolForce { part: 2 * cell + 1, speed, firmness }
}

pub fn ToolForce.on_radius(cell: Size, speed: F32, firmness: F32) -> ToolForce {
  ToolForce { part: 2 * cell + 2, speed, firmness }
}

pub fn stretch(edit piece: Piece, load: Load, seconds: F32) {
  claim cold_glass_stayed(old piece.cells, piece.cells)

  rings = piece.rings()
  solver = drag_of(piece, rings, load).solver()
  var speeds = solver.speeds(forces_on(rings, load))
  swelling = swelling_of(rings)
  per_pascal = solver.speeds(swelling.map(area => area * force_per_pascal))

  // The hollow's growth uses up some of the pressure, and only what's left pushes on the wall.
  air = F32(piece.air)
  spare = air - dot(swelling, speeds) * seconds * pascals_per_cc
  pressure = clamp(spare / (1 + dot(swelling, per_pascal) * seconds * pascals_per_cc), 0, air)
  piece.vent(piece.air - pressure.to_int_clamped(0, piece.air))

  for part, speed in per_pascal { speeds[part] += speed * pressure }
  advance(edit piece, speeds, seconds / max(strain_of(rings, speeds) / fastest_strain, 1))
}

fn advance(edit piece: Piece, speeds: [F32], seconds: F32) {
  claim cold_glass_stayed(old piece.cells, piece.cells)

  for k in 0..piece.cells.size {
    shape = piece.cells[k].shape
    run = shape.run + speeds[2 * k + 1] * seconds
    radius = max(shape.radius + speeds[2 * k + 2] * seconds, 0.05)
    piece.reshape(k, Shape { ..shape, run, radius })
  }
}

// ## Drag

// How fast a ring lengthens, widens and tips over, for each of its three parts' speeds.
fn lengthening(ring: Ring) -> [F32; 3] {
  slope = ring.slope / ring.length
  [-slope.y, slope.x, slope.y]
}

fn widening(ring: Ring) -> [F32; 3] {
  share = 1 / (ring.near.y + ring.far.y)
  [share, 0, share]
}

fn tipping(ring: Ring) -> [F32; 3] {
  slope = ring.slope / ring.length
  [-slope.x, -slope.y, slope.x]
}

// Cold glass is held still, so its viscosity only matters to the soft cell that's joined to it.
fn stiffness(ring: Ring) -> F32 { ring.volume / max(ring.fluidity, 0.005) }

fn bending_stiffness(ring: Ring) -> F32 { stiffness(ring) * (ring.thickness.powi(2) / 3 + 0.05) }

fn drag_of(piece: Piece, rings: [Ring], load: Load) -> Drag {
  var drag = Drag(2 * rings.size + 1)
  drag.hold_still(0)
  drag.resist(0, tipping(rings[0]), bending_stiffness(rings[0]) / rings[0].length.powi(2))
  for k, ring in rings {
    resist_stretching(edit drag, k, ring)
    if k > 0 { resist_creasing(edit drag, k - 1, rings[k - 1], ring) }
    if not piece.cells[k].is_soft() { drag.hold_still(2 * k + 1) }
    if not piece.is_edge_free(k) { drag.hold_still(2 * k + 2) }
  }

  for force in load.tool_forces { drag.resist(force.part, [1], force.firmness) }
  drag
}

fn resist_stretching(edit drag: Drag, k: Size, ring: Ring) {
  (along, around) = (lengthening(ring), widening(ring))
  thinning = [along[0] + around[0], along[1], along[2] + around[2]]
  drag.resist(2 * k, along, 2 * stiffness(ring))
  drag.resist(2 * k, around, 2 * stiffness(ring))
  drag.resist(2 * k, thinning, 2 * stiffness(ring))

  // Tipping a flat ring curls it into a cone. A little more drag than that keeps wrinkles away.
  curling = bending_stiffness(ring) * (ring.slope.y / ring.middle().y).powi(2)
  drag.resist(2 * k, tipping(ring), curling + 0.06 * stiffness(ring))
}

fn resist_creasing(edit drag: Drag, k: Size, ring: Ring, next: Ring) {
  (a, b) = (tipping(ring), tipping(next))
  joint = 2 / (1 / bending_stiffness(ring) + 1 / bending_stiffness(next))
  spacing = (ring.length + next.length) / 2
  drag.resist(2 * k, [a[0], a[1], a[2] - b[0], -b[1], -b[2]], joint / spacing.powi(2))
}

// ## Forces

// How much the hollow grows as each part moves, which is also the area that the air pushes on.
fn swelling_of(rings: [Ring]) -> List<F32> {
  var areas = List.filled(2 * rings.size + 1, F32(0))
  for k, ring in rings {
    (near, far, run) = (ring.near.y, ring.far.y, ring.far.x - ring.near.x)
    areas[2 * k] += pi / 3 * run * (2 * near + far)
    areas[2 * k + 1] += pi / 3 * (near * near + near * far + far * far)
    areas[2 * k + 2] += pi / 3 * run * (near + 2 * far)
  }

  areas
}

fn forces_on(rings: [Ring], load: Load) -> List<F32> {
  var forces = List.filled(2 * rings.size + 1, F32(0))
  var hanging: F32 = 0

  // Nobody can turn a wide plate as fast as a small bubble, which keeps it clear of the floor.
  whirl = full_spin * load.spin.powi(2) * smoothstep(18.5, 11, wall.widest(rings))
  for k, ring in reverse rings {
    radius = ring.middle().y
    fling = whirl * ring.volume * radius
    weight = gravity * load.hang * (hanging + ring.volume / 2)
    hanging += ring.volume

    // Surface tension pulls on both faces of the wall, along it and around it.
    along = ring.slope * (surface_tension * 4 * pi * radius)
    around = surface_tension * 4 * pi * ring.length
    forces[2 * k] += (fling - around) / 2 + along.y
    forces[2 * k + 1] += weight - along.x
    forces[2 * k + 2] += (fling - around) / 2 - along.y
  }

  for force in load.tool_forces { forces[force.part] += force.speed * force.firmness }
  forces
}

// The fastest that any cell would change at these speeds.
fn strain_of(rings: [Ring], speeds: [F32]) -> F32 {
  var fastest: F32 = 0
  for k, ring in rings {
    own = speeds[2 * k..2 * k + 3]
    stretching = max(dot(lengthening(ring), own).abs(), dot(widening(ring), own).abs())
    fastest = max(fastest, max(stretching, dot(tipping(ring), own).abs() / 2))
  }

  fastest
}

fn dot(a: [F32], b: [F32]) -> F32 {
  var sum: F32 = 0
  for i, value in a { sum += value * b[i] }
  sum
}
