// Gaussian elimination with row pivoting, for whatever has no structure left.

import ../scalar { Field }
import ./budget { Budget }
import ./grid { Grid }
import ./problems { Singular, TooLarge }

// U is on and above the diagonal of `factors`, and L is below it, without its diagonal of ones. Row
// i of LU is row order[i] of the matrix.
pub type Lu<T: Field> { factors: Grid<T>, order: List<Size>, pub readonly swaps: Size }

pub fn Lu.of(grid: Grid<T>, edit budget: Budget) -> Lu<T> fails Singular | TooLarge {
  require grid.rows == grid.columns

  n = grid.rows
  budget.reserve(grid.size(), () => "eliminating in a {n}x{n} array")
  operations = i128(n * (n - 1)) * (4 * n + 1) / 6
  var order = List<Size>(), swaps = 0
  factors = Grid.build(n, n, "eliminating in", operations, edit budget, () => {
    var entries = List.filled_by(n * n, at => copy grid.at(at / n, at % n))
    order = List.filled_by(n, row => row)
    for k in 0..n {
      row = pivot_row(entries, n, k) else fail Singular {}
      if row != k {
        for j in 0..n { entries.swap(k * n + j, row * n + j) }
        order.swap(k, row)
        swaps += 1
      }

      for i in k + 1..n {
        multiplier = entries[i * n + k].div(entries[k * n + k])
        subtract_rows(edit entries, n, i, k, k + 1, multiplier)
        entries[i * n + k] = multiplier
      }
    }

    entries
  })

  Lu { factors, order, swaps }
}

// The row from k on whose entry in column k is largest, or none if they're all zero.
fn pivot_row<T: Field>(entries: [T], n: Size, k: Size) -> Size? {
  var best: Size? = none
  for i in k..n {
    entry = entries[i * n + k]
    if entry.is_zero() { continue }
    if best is some(row) and entries[row * n + k].magnitude() >= entry.magnitude() { continue }
    best = i
  }

  best
}

// Takes a multiple of the source row from the target row, from column `first` on.
fn subtract_rows<T: Field>(
  edit entries: [T],
  width: Size,
  target: Size,
  source: Size,
  first: Size,
  multiplier: T,
) {
  for j in first..width {
    entries[target * width + j] =
      entries[target * width + j].sub(multiplier.mul(entries[source * width + j]))
  }
}

pub fn Lu.pivots(self) -> Grid<T> { @factors.diagonal() }

pub fn Lu.solve(self, b: Grid<T>, edit budget: Budget) -> Grid<T> fails TooLarge {
  require b.rows == @factors.rows

  (n, width) = (b.rows, b.columns)
  Grid.build(n, width, "solving for", b.size() * (2 * n - 1), edit budget, () => {
    var x = List.filled_by(n * width, at => copy b.at(@order[at / width], at % width))
    for i in 0..n {
      for k in 0..i { subtract_rows(edit x, width, i, k, 0, @factors.at(i, k)) }
    }

    for i in reverse 0..n {
      for k in i + 1..n { subtract_rows(edit x, width, i, k, 0, @factors.at(i, k)) }
      for j in 0..width { x[i * width + j] = x[i * width + j].div(@factors.at(i, i)) }
    }

    x
  })
}
