// The words in which claims say that cold glass doesn't flow. Nothing here runs.
import ./cell { Cell }
import ./wall { Holder }

part proofs/cold

// Every cell that was too cold to flow is as it was, and so is the edge that it begins at. No cell
// has been heated or cooled meanwhile.
pub spec fn cold_glass_stayed(before: [Cell], after: [Cell]) -> Bool {
  before.size == after.size and every k in 0..before.size {
    after[k].heat == before[k].heat
      and if not before[k].is_soft() {
        identical(after[k], before[k])
          and (k == 0 or identical(after[k - 1].shape.radius, before[k - 1].shape.radius))
      }
  }
}

// The cold cells in order, each with the radius that it begins at. This compares two walls whose
// soft cells have been split or joined, so that their numbers no longer match.
pub spec fn cold_cells(cells: [Cell], holder: Holder) -> [(F32, Cell)] {
  cold_cells_from(cells, holder.base_radius)
}

spec fn cold_cells_from(cells: [Cell], near_radius: F32) -> [(F32, Cell)] {
  first = cells.first() else return []
  rest = cold_cells_from(cells[1..], first.shape.radius)
  if first.is_soft() { rest } else { [(near_radius, first)] + rest }
}

// No glass has moved, and only soft glass has taken color.
pub spec fn only_heated_or_colored(before: [Cell], after: [Cell]) -> Bool {
  before.size == after.size and every k, cell in before {
    after[k].glass == cell.glass
      and identical(after[k].shape, cell.shape)
      and (cell.is_soft() or identical(after[k].stain, cell.stain))
  }
}
