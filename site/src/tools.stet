// The hand tools, and what each does to the glass that it's aimed at.
import shading { Vec2, clamp, exp, saturate, smoothstep }
import ./colors { Color }
import ./glass/heat
import ./glass/piece { Piece }
import ./glass/stretch { ToolForce }
import ./glass/wall { Ring }
import ./outline { Edge }

pub type Tool = torch | jacks | paddle | shears | punty | opener | color(Color)

// These act once for each press. The others go on working for as long as they're held.
pub fn Tool.acts_once(self) -> Bool { self is :shears | :punty }

// Why a tool can't be used on a piece, and what the visitor is told. A refusal that follows the
// tool's own success takes a new press to bring it up, since the one that worked may still be held.
pub table Refusal | follows_success: Bool | words: Str {
  no_closed_end   | false                 | "The punty needs a closed end to hold."
  already_turned  | true                  | "It's already on the punty."
  no_mouth        | false                 | "It's sealed, so cut it or use the punty first."
}

pub fn Tool.refusal(self, piece: Piece) -> Refusal? {
  match self {
    :punty if piece.holder == :punty => :already_turned
    :punty if not piece.is_sealed() => :no_closed_end
    :opener if piece.is_sealed() => :no_mouth
    else => none
  }
}

// The shears can't get closer to the pipe or the punty than this many cells.
const shortest_stub = 4

// At this distance, the torch has a ten-thousandth of its strength left.
const flame_reach: F32 = 12

// The edge that a tool takes hold of, if there's one in reach. A tool reaches across the piece much
// more readily than along it.
pub fn grip(edges: [Edge], aim: Vec2) -> Size? {
  efforts = edges.map(edge => edge.way_to(aim).x.abs() + 0.2 * edge.way_to(aim).y.abs())
  least = try efforts.min()
  if least < 6 { efforts.find(least) } else { none }
}

// The torch can be held as far off as any tool, but its heat doesn't carry that far.
pub fn Tool.reaches(self, edges: [Edge], aim: Vec2) -> Bool {
  if grip(edges, aim) is none { return false }
  self != :torch or edges.any(edge => edge.gap_to(aim) < flame_reach)
}

pub fn torch(edit piece: Piece, edges: [Edge], aim: Vec2, seconds: F32) {
  heat.warm(edit piece, seconds, k => 0.8 * bell(edges[k + 1].gap_to(aim) / 4))
}

pub fn add_color(edit piece: Piece, color: Color, edge: Size, seconds: F32) {
  for k, distance in distances_from(piece.rings(), edge) {
    stain = piece.cells[k].stain
    share = saturate(smoothstep(0.8, 0.5, distance) * 9 * seconds)
    piece.set_stain(k, stain.mix(color.over(stain), share))
  }
}

// The jacks squeeze a waist into the wall, and stop short of closing it. They also draw the glass
// out a little on both sides, which makes a curve in place of a crease.
pub fn jacks(rings: [Ring], edge: Size) -> List<ToolForce> {
  waist = rings[min(edge, rings.size - 1)]
  eagerness = smoothstep(0.8, 3, waist.near.y - waist.thickness / 2)
  var forces = List<ToolForce>()
  for k, distance in distances_from(rings, edge) {
    length = rings[k].length
    forces.push(ToolForce.on_radius(k, -2 * eagerness, 150 * length * bell(distance / 0.9)))
    forces.push(ToolForce.on_run(k, 0.25 * length * eagerness, 900 / length * bell(distance / 2)))
  }

  forces
}

// Spread inside a piece, the jacks push the wall outward from this edge to the lip, and slow to a
// stop just short of its greatest width. They slide over a flat base, which would only be torn.
pub fn opener(rings: [Ring], edge: Size, spin: F32) -> List<ToolForce> {
  widest = wall.widest(rings)

  // Even at the very lip, they need a cell of the wall to bear on.
  first_edge = min(edge, rings.size - 1)
  var forces = List<ToolForce>()
  for k, ring in rings {
    gap = widest - ring.far.y
    push = if k + 1 >= first_edge { smoothstep(-0.95, -0.7, ring.outward().x) } else { 0 }

    // The widest part would be dragged out along with the rest, so it's steadied, unless it's spun.
    steadying = smoothstep(0.6, 0.2, gap) * smoothstep(0.4, 0.2, spin)
    firmness = 150 * push * smoothstep(0.1, 0.6, gap) + 3000 * steadying
    forces.push(
      ToolForce.on_radius(k, push * clamp(0.7 * (gap - 0.2), 0, 1.5), firmness * ring.length)
    )
  }

  forces
}

// The paddle flattens whatever sticks out farthest. It eases off before the flat reaches the side
// of the piece, and spares a wall that meets it edge on, since those would only be crushed.
pub fn paddle(rings: [Ring]) -> List<ToolForce> {
  (reach, widest) = (wall.reach(rings), wall.widest(rings))

  // It's one stiff board, so all of it stops short if any of the wall near it would crumple.
  var give: F32 = 1
  for k in 1..rings.size {
    if reach - rings[k].near.x < 1.5 { give = min(give, give_between(rings[k - 1], rings[k])) }
  }

  spread = (1 - give) * knob_crowding(rings)
  var forces = List<ToolForce>()
  for k, ring in rings {
    contact =
      smoothstep(0.9, 0.2, reach - ring.middle().x) * smoothstep(0.3, 0.7, ring.outward().x.abs())
    effort = give * smoothstep(0.9, 0.7, (ring.near.y + ring.thickness / 4) / widest)
    speed = (ring.near.x - ring.far.x) * 1.1 * effort
    forces.push(ToolForce.on_run(k, speed, 150 * ring.volume * contact * effort))

    in_knob = smoothstep(3, 0.5, reach - ring.far.x)
    forces.push(
      ToolForce.on_radius(k, 0.3 * ring.far.y * spread, 20 * ring.volume * spread * in_knob)
    )
  }

  forces
}

// How hard the wall can be pressed where two rings meet. It falls from 1 to 0 as the wall comes
// close to folding, to a sharp corner, to rising in a ridge, or to being too thick.
fn give_between(ring: Ring, next: Ring) -> F32 {
  (span, thickness) = ((ring.length + next.length) / 2, (ring.thickness + next.thickness) / 2)

  // This is in radians, or nearly. The inner face folds once it's tighter than half the thickness.
  bend = (next.slope - ring.slope).length()
  smoothstep(1, 0.75, bend / span * thickness / 2) * smoothstep(0.6, 0.45, bend)
    * smoothstep(1.5, 1, (next.thickness - ring.thickness).abs() / span)
    * smoothstep(7, 6, thickness)
}

// This is 1 if the piece ends in a knob on a stem, whose wall is too thick for its width to lie
// flat until it has been spread. It falls to 0 as that wall thins, long before it could tear.
fn knob_crowding(rings: [Ring]) -> F32 {
  reach = wall.reach(rings)
  knob = rings.filter(ring => reach - ring.far.x < 3.5)
  face = knob.filter(ring => reach - ring.far.x < 1.5)
  radius = wall.widest(face)

  // A stem's wall runs along the axis, where a mere point's would all slope inward.
  stem = smoothstep(-0.35, -0.1, knob.map(ring => ring.slope.y).max() else -1)
  narrowness = smoothstep(0.5, 0.35, radius / wall.widest(rings))
  stem * narrowness * smoothstep(0.5, 0.9, wall.thinnest(face) / radius)
}

// Where the shears would cut if they were closed on this edge.
pub fn cutting_line(piece: Piece, edge: Size) -> Size? {
  if piece.cells.size <= shortest_stub { return none }
  edge.clamp(shortest_stub, piece.cells.size - 1)
}

// Where the punty would break the piece from the pipe. It needs a closed end to hold.
pub fn breaking_line(piece: Piece, edge: Size) -> Size? {
  claim if result is some(stub) { piece.is_sealed() and 1 <= stub < piece.cells.size }

  if piece.is_sealed() { cutting_line(piece, edge) } else { none }
}

// How far the middle of each cell is from an edge, along the wall.
fn distances_from(rings: [Ring], edge: Size) -> List<F32> {
  var distances = List<F32>(), along = -rings[..edge].sum(ring => ring.length)
  for ring in rings {
    distances.push((along + ring.length / 2).abs())
    along += ring.length
  }

  distances
}

fn bell(x: F32) -> F32 { exp(-x * x) }
