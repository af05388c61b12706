// The wall of a piece is a row of cells, from the end that's held to the free one. On the pipe
// that's from the neck to the tip, and on the punty from the base to the lip. Each cell is a ring
// of glass around the axis, so a cross-section shows it twice. Lengths are in centimeters.
import json { Json }
import shading { Rgb, Vec2, black }

// Glass and heat are whole numbers, so that rounding can't bend the rules about them.
pub type Micrograms = Int where it >= 1
pub type Millidegrees = Int

pub const softening_point: Millidegrees = 700_000

// `radius` is that of the cell's far edge, where the next cell begins. `run` is how far the cell
// reaches along the axis. `bend` is the angle by which the axis droops here, in a direction that
// turns with the pipe or the punty.
pub data Shape { radius: F32, run: F32, bend: Vec2 = Vec2.zero() }

// `dye` is how strongly the glass absorbs each color of light, and `lace` is how much white thread
// runs through it. Neither weighs anything.
pub data Stain { dye: Rgb = black, lace: F32 = 0.0 }

pub fn Stain.mix(self, other: Stain, share: F32) -> Stain {
  Stain { dye: @dye.mix(other.dye, share), lace: @lace + (other.lace - @lace) * share }
}

pub data Cell { glass: Micrograms, heat: Millidegrees, shape: Shape, stain: Stain = Stain {} }

// The cells of a shelved piece are saved in the browser.
pub Cell is Json

pub fn Cell.is_soft(self) -> Bool {
  claim result == (@heat >= 700_000)

  @heat >= softening_point
}

// Stirs in some glass from another cell, along with its color.
pub fn Cell.receive(edit self, glass: Micrograms, stain: Stain) {
  @glass += glass
  @stain = @stain.mix(stain, F32(glass) / F32(@glass))
}

// Claims add up glass with this, since a spec's sums can't overflow.
pub spec fn weight(cells: [Cell]) -> Int { cells.sum(cell => cell.glass) }

pub fn glass_in(cells: [Cell]) -> Int {
  claim result == weight(cells)

  cells.sum(cell => cell.glass)
}
