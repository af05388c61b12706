// The piece on the pipe or the punty, and the rules that it keeps. Other modules can only change a
// Piece through these methods, so the rules hold whatever the physics or the tools ask for.
import shading { Vec2 }
import ./cell { Cell, Micrograms, Millidegrees, Shape, Stain, glass_in, weight }
import ./cold { cold_cells, cold_glass_stayed }
import ./wall { Holder, Ring }

// `near_radius` is the radius at which the first of its cells begins.
pub data Offcut { near_radius: F32, cells: List<Cell> }

// `air` is the pressure in the hollow, in pascals above the room's.
pub type Piece {
  pub readonly gathered: Int,
  pub readonly cells: List<Cell>,
  pub readonly offcuts: List<Offcut> = [],
  pub readonly air: Size = 0,
  pub readonly holder: Holder = :pipe,
}
  // The piece and its offcuts hold exactly the glass that was gathered.
  claim weight(@cells) + @offcuts.sum(offcut => weight(offcut.cells)) == @gathered
  // A hollow that has been opened holds no pressure.
  claim @offcuts.is_empty() or @air == 0
  claim @cells.size >= 1
  // A sealed hollow really is shut: its wall ends on the axis.
  claim if @offcuts.is_empty() { @cells[@cells.size - 1].shape.radius == 0 }
  // A piece on the punty has a closed base and an open mouth, so breath can't fill it.
  claim if @holder == :punty { @holder.base_radius == 0 and not @offcuts.is_empty() }

pub fn Piece.new(take cells: List<Cell>) -> Piece {
  require cells.size >= 1 and cells[cells.size - 1].shape.radius == 0
  claim identical(result.cells, cells) and result.is_sealed() and result.air == 0
  claim result.holder == :pipe

  Piece { gathered: glass_in(cells), cells }
}

// A gather is closed at its tip, and only losing some of its wall can open it.
pub fn Piece.is_sealed(self) -> Bool { @offcuts.is_empty() }

pub fn Piece.rings(self) -> List<Ring> { wall.measure(@cells, @holder.base_radius) }

// ## Air

pub fn Piece.blow(edit self, pascals: Size) {
  claim if old @is_sealed() { @air == old @air + pascals } else { identical(self, old self) }
  claim identical(self, Piece { ..old self, air: @air })

  if @is_sealed() { @air += pascals }
}

pub fn Piece.vent(edit self, pascals: Size) {
  claim @air == max(old @air - pascals, 0)
  claim identical(self, Piece { ..old self, air: @air })

  @air = max(@air - pascals, 0)
}

// ## Heat and color, which move no glass

pub fn Piece.set_heat(edit self, at: Size, heat: Millidegrees) {
  require at < @cells.size
  claim @cells.size == old @cells.size
  claim every k, cell in old @cells {
    identical(@cells[k], if k == at { Cell { ..cell, heat } } else { cell })
  }

  @cells[at].heat = heat
}

pub fn Piece.set_stain(edit self, at: Size, stain: Stain) {
  require at < @cells.size
  claim @cells.size == old @cells.size
  claim every k, cell in old @cells {
    identical(@cells[k], if k == at and cell.is_soft() { Cell { ..cell, stain } } else { cell })
  }

  if @cells[at].is_soft() { @cells[at].stain = stain }
}

// ## Flow

// Passes glass to a neighbor, if both cells are soft and the giver would have some left.
pub fn Piece.pass(edit self, from: Size, to: Size, glass: Micrograms) {
  require from < @cells.size and to < @cells.size and (to == from + 1 or from == to + 1)
  spec giver = old @cells[from]
  spec taker = old @cells[to]
  spec moved = if giver.is_soft() and taker.is_soft() and glass < giver.glass { glass } else { 0 }
  claim @cells[from].glass == giver.glass - moved and @cells[to].glass == taker.glass + moved
  claim cold_glass_stayed(old @cells, @cells)

  if not @cells[from].is_soft() or not @cells[to].is_soft() { return }
  if glass >= @cells[from].glass { return }
  stain = @cells[from].stain
  @cells[from].glass -= glass
  @cells[to].receive(glass, stain)
}

// An edge is shared by two cells, so it can only move if both are soft. A sealed tip stays shut.
pub fn Piece.is_edge_free(self, at: Size) -> Bool {
  require at < @cells.size

  is_tip = at == @cells.size - 1
  @cells[at].is_soft() and (if is_tip { not @is_sealed() } else { @cells[at + 1].is_soft() })
}

// Gives a cell as much of a new shape as it's free to take.
pub fn Piece.reshape(edit self, at: Size, shape: Shape) {
  require at < @cells.size
  claim cold_glass_stayed(old @cells, @cells)
  claim if old @is_edge_free(at) { identical(@cells[at].shape, shape) }

  if not @cells[at].is_soft() { return }
  radius = if @is_edge_free(at) { shape.radius } else { @cells[at].shape.radius }
  @cells[at].shape = Shape { ..shape, radius }
}

// Divides a soft cell in two. The part that comes first gets this shape and this much of the glass.
pub fn Piece.split(edit self, at: Size, shape: Shape, glass: Micrograms) {
  require at < @cells.size
  claim identical(cold_cells(@cells, @holder), cold_cells(old @cells, old @holder))

  // The edge at which the next cell begins stays where it is, since that cell may be cold.
  claim identical(
    @cells[at + @cells.size - old @cells.size].shape.radius,
    old @cells[at].shape.radius,
  )

  whole = @cells[at]
  if not whole.is_soft() or glass >= whole.glass { return }
  Shape { radius, run, bend } = whole.shape
  rest = Shape { radius, run: run - shape.run, bend: bend - shape.bend }
  @cells[at] = Cell { ..whole, glass: whole.glass - glass, shape: rest }
  @cells.insert(at, Cell { ..whole, glass, shape })
  proof cold.soft_cells_swap(@cells[..at], [whole], @cells[at..at + 2], @cells[at + 2..], @holder)
}

// Joins a cell and the next one, if both are soft.
pub fn Piece.merge(edit self, at: Size) {
  require at + 1 < @cells.size
  claim identical(cold_cells(@cells, @holder), cold_cells(old @cells, old @holder))
  claim identical(
    @cells[at + 1 + @cells.size - old @cells.size].shape.radius,
    old @cells[at + 1].shape.radius,
  )

  (near, far) = (@cells[at], @cells[at + 1])
  if not near.is_soft() or not far.is_soft() { return }
  Shape { radius, run, bend } = far.shape
  shape = Shape { radius, run: near.shape.run + run, bend: near.shape.bend + bend }
  var joined = Cell { ..near, shape }
  joined.receive(far.glass, far.stain)
  @cells[at] = joined
  _ = @cells.remove(at + 1)
  proof cold.soft_cells_swap(@cells[..at], [near, far], [joined], @cells[at + 1..], @holder)
}

// ## Cutting

// The wall as it would be if all that it has lost since it was `earlier` were put back.
pub spec fn Piece.mended(self, earlier: Piece) -> [Cell] {
  @cells[..] + fallen(@offcuts, earlier.offcuts.size)
}

// The latest offcut was the nearest to the pipe or the punty.
spec fn fallen(offcuts: [Offcut], from: Size) -> [Cell] {
  if offcuts.size <= from { return [] }
  offcuts[offcuts.size - 1].cells[..] + fallen(offcuts[..offcuts.size - 1], from)
}

// This is the same gather as `earlier`, and the offcuts that it had then haven't changed.
pub spec fn Piece.comes_from(self, earlier: Piece) -> Bool {
  @gathered == earlier.gathered
    and @offcuts.size >= earlier.offcuts.size
    and every k, offcut in earlier.offcuts { identical(@offcuts[k], offcut) }
}

// Keeps this many cells, from the base. The rest become an offcut, which opens the hollow.
pub fn Piece.cut(edit self, keep: Size) {
  require 1 <= keep < @cells.size
  claim identical(@cells[..], (old @cells)[..keep]) and not @is_sealed()
  claim @offcuts.size == old @offcuts.size + 1
  claim identical(@offcuts[@offcuts.size - 1].cells[..], (old @cells)[keep..])
  claim identical(@offcuts[@offcuts.size - 1].near_radius, @cells[keep - 1].shape.radius)

  @offcuts.push(Offcut { near_radius: @cells[keep - 1].shape.radius, cells: @cells[keep..] })
  @cells.truncate(keep)
  @air = 0
}

// ## The punty

// This is `earlier`, which was sealed, broken from the pipe and turned end for end. What stayed on
// the pipe is its one offcut. Every other cell is as it was, and so is each edge's radius and bend.
pub spec fn Piece.is_turned_from(self, earlier: Piece) -> Bool {
  stub = earlier.cells.size - @cells.size
  earlier.is_sealed()
    and @holder == :punty
    and stub >= 1
    and @offcuts.size == 1
    and identical(@offcuts[0].cells[..], earlier.cells[..stub])
    and @offcuts[0].near_radius == earlier.holder.base_radius
    and @holder.base_radius == earlier.cells[earlier.cells.size - 1].shape.radius
    and every k, cell in @cells {
      at = earlier.cells.size - 1 - k
      identical(cell, Cell { ..earlier.cells[at], shape: cell.shape })
        and identical(cell.shape.run, earlier.cells[at].shape.run)
        and identical(cell.shape.radius, earlier.cells[at - 1].shape.radius)
        and identical(
          cell.shape.bend,
          if k == 0 { Vec2.zero() } else { earlier.cells[at + 1].shape.bend },
        )
    }
}

// Leaves this many cells on the pipe, as an offcut. The punty takes the rest by the tip.
pub fn Piece.transfer(edit self, stub: Size) {
  require @is_sealed() and 1 <= stub < @cells.size
  claim @is_turned_from(old self) and @offcuts[0].cells.size == stub

  var turned = List<Cell>()
  for k in reverse stub..@cells.size {
    // A cell has the radius of its far edge and the bend at its near one, and those change places.
    bend = if k + 1 < @cells.size { @cells[k + 1].shape.bend } else { Vec2.zero() }
    shape = Shape { radius: @cells[k - 1].shape.radius, run: @cells[k].shape.run, bend }
    turned.push(Cell { ..@cells[k], shape })
  }

  @offcuts.push(Offcut { near_radius: @holder.base_radius, cells: @cells[..stub] })
  (@cells, @air, @holder) = (turned, 0, :punty)
}
