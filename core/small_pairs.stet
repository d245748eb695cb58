// Solves H⊗I + I⊗K or H⊗K + I in floats, where H and K have one or two rows, by its full inverse.

import ../scalar { Field, Scalar }
import ./budget { Budget }
import ./companions { Coupling }
import ./grid { Grid }
import ./lu { Lu }
import ./problems { Singular, TooLarge }

// These are for each unknown, in the dearest pair: the numbers in the inverse, the operations that
// find it, and those that solve the pair and carry the answer on to the next.
pub const room_each = 4
pub const inverting_each = 45
pub const solving_each = 15

// Returns the inverse row by row, and the pivots, the first of which has the sign of the swaps.
pub fn inverted<T: Field>(
  h: [List<T>],
  k: [List<T>],
  coupling: Coupling,
  budget: Budget,
) -> (List<T>, List<T>) fails Singular | TooLarge {
  size = h.size * k.size
  unit = List.filled_by(size * size, at => T.from_int(Int(at / size == at % size)))
  entries = List.filled_by(size * size, at => {
    (i, j) = (at / size / k.size, at % size / k.size)
    (r, c) = (at / size % k.size, at % size % k.size)
    match (coupling, i == j, r == c) {
      (:product, _, _) => h[i][j].mul(k[r][c]).add(unit[at])
      (:sum, true, true) => h[i][j].add(k[r][c])
      (:sum, false, true) => h[i][j]
      (:sum, true, false) => k[r][c]
      (:sum, false, false) => T.from_int(0)
    }
  })

  var own = budget.within(size * size)
  lu = Lu.of(Grid.of(size, size, entries), edit own)
  inverse = lu.solve(Grid.of(size, size, unit), edit own)
  var pivots = lu.pivots().into_list()
  if lu.swaps % 2 == 1 { pivots[0] = T.from_int(0).sub(pivots[0]) }
  (List.filled_by(size * size, at => inverse.at(at / size, at % size)), pivots)
}

// The mirror image of a pair is its transpose read backward, and so is that of its inverse.
pub fn solve<T: Scalar>(inverse: [T], is_mirrored: Bool, sides: [List<T>]) -> List<List<T>> {
  width = sides[0].size
  size = sides.size * width
  List.filled_by(sides.size, i => List.filled_by(width, j => {
    row = i * width + j
    var total = T.from_int(0)
    for column in 0..size {
      at = if is_mirrored { size * size - 1 - (column * size + row) } else { row * size + column }
      term = inverse[at].mul(sides[column / width][column % width])
      total = if column == 0 { term } else { total.add(term) }
    }

    total
  }))
}
