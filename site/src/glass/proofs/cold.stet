part of cold

// The radius at which a row of cells ends.
spec fn lip_of(cells: [Cell], near_radius: F32) -> F32 {
  if cells.is_empty() { near_radius } else { cells[cells.size - 1].shape.radius }
}

proof fn cold_cells_join(near: [Cell], far: [Cell], radius: F32) {
  claim identical(
    cold_cells_from(near + far, radius),
    cold_cells_from(near, radius) + cold_cells_from(far, lip_of(near, radius)),
  )

  if near.size > 0 { cold_cells_join(near[1..], far, near[0].shape.radius) }
}

// A soft stretch of the wall can be swapped for another that ends at the same radius.
pub proof fn soft_cells_swap(
  near: [Cell],
  soft: [Cell],
  other: [Cell],
  far: [Cell],
  holder: Holder,
) {
  require soft.size > 0 and other.size > 0
  require identical(soft[soft.size - 1].shape.radius, other[other.size - 1].shape.radius)
  require every cell in soft { cell.is_soft() }
  require every cell in other { cell.is_soft() }
  claim identical(cold_cells(near + (soft + far), holder), cold_cells(near + (other + far), holder))

  cold_cells_join(near, soft + far, holder.base_radius)
  cold_cells_join(near, other + far, holder.base_radius)

  // Neither stretch adds a cold cell.
  soft_cells_skip(soft, far, lip_of(near, holder.base_radius))

  // Both leave the far cells beginning at the same radius.
  soft_cells_skip(other, far, lip_of(near, holder.base_radius))
}

proof fn soft_cells_skip(soft: [Cell], far: [Cell], radius: F32) {
  require every cell in soft { cell.is_soft() }
  claim identical(cold_cells_from(soft + far, radius), cold_cells_from(far, lip_of(soft, radius)))

  if soft.size > 0 { soft_cells_skip(soft[1..], far, soft[0].shape.radius) }
}

pub proof fn staying_keeps_cold_cells(before: [Cell], after: [Cell], holder: Holder) {
  require cold_glass_stayed(before, after)
  claim identical(cold_cells(before, holder), cold_cells(after, holder))
}
