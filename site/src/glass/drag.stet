// Finds how fast a chain of linked parts moves when forces push it against drag. Each part is only
// linked to its next few neighbors, so the equations form a narrow band and are quick to solve.

const band = 5

// `links[i * band + d]` is the drag between parts i and i + d.
pub type Drag { size: Size, links: List<F64> }

pub fn Drag.new(size: Size) -> Drag { Drag { size, links: List.filled(size * band, 0.0) } }

// Resists one kind of motion: the sum of the speeds from `first` on, each scaled by its share.
pub fn Drag.resist(edit self, first: Size, shares: [F32], strength: F32) {
  require shares.size <= band and first + shares.size <= @size

  for i, share in shares {
    for j in i..shares.size {
      @links[(first + i) * band + j - i] += F64(strength) * F64(share) * F64(shares[j])
    }
  }
}

pub fn Drag.hold_still(edit self, part: Size) { @links[part * band] += 1e20 }

// The equations after Gaussian elimination, ready for any set of forces.
pub type Solver { size: Size, links: List<F64> }

pub fn Drag.solver(take self) -> Solver {
  for i in 0..@size {
    width = min(band, @size - i)
    for d in 1..width {
      ratio = @links[i * band + d] / @links[i * band]
      for e in d..width {
        @links[(i + d) * band + e - d] -= ratio * @links[i * band + e]
      }
    }
  }

  Solver { size: @size, links: take @links }
}

pub fn Solver.speeds(self, forces: [F32]) -> List<F32> {
  var values = forces.map(force => F64(force))
  for i in 0..@size {
    for d in 1..min(band, @size - i) {
      values[i + d] -= values[i] * @links[i * band + d] / @links[i * band]
    }
  }

  for i in reverse 0..@size {
    for d in 1..min(band, @size - i) { values[i] -= values[i + d] * @links[i * band + d] }
    values[i] /= @links[i * band]
  }

  values.map(value => F32(value))
}

test "the speeds are those at which drag balances the forces" {
  var drag = Drag(6)
  for part in 0..6 { drag.resist(part, [1], 1) }
  drag.resist(0, [1, 0, 0, 0, -1], 2)
  drag.resist(4, [1, 1], 1)
  drag.hold_still(5)

  // Part 0 needs 3 + 2 * (3 - 1), and part 4 needs 1 - 2 * (3 - 1) + 1.
  speeds = drag.solver().speeds([7, 2, 0, 0, -2, 50])
  expected: List<F32> = [3, 2, 0, 0, 1, 0]
  for part, speed in speeds { expect speed.is_near(expected[part], 0.0001) }
}
