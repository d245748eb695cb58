// Gaussian elimination with row pivoting, for whatever has no structure left.
//
// Exchanging rows alone can let a column double at every step, even in a well-conditioned matrix,
// until a float has no digit left. So a column that has grown is brought forward and eliminated.
// That takes only comparisons, and the arithmetic costs the same.

import ../scalar { Field }
import ./budget { Budget, area }
import ./fast/eliminating { Triangles, put_back, safe_steps }
import ./fast/machine { lanes }
import ./fast/measuring { larger }
import ./grid { Grid, is_fast }
import ./precision { is_exact, notable_loss }
import ./problems { Singular, TooLarge }
import ./vectors { subtract_multiple }

// U is on and above the diagonal of `factors`, and L is below it, without its diagonal of ones. Row
// i of LU is row order[i] of the matrix, once each pair of columns in `exchanges` has been swapped.
// `swaps` counts those of rows and of columns.
pub type Lu<T: Field> {
  factors: Grid<T>,
  order: List<Size>,
  exchanges: List<(Size, Size)>,
  pub readonly swaps: Size,
}

pub fn elimination_cost(n: Size) -> i128 { i128(n * (n - 1)) * (4 * n + 1) / 6 }
pub fn substitution_cost(n: Size, columns: Size) -> i128 { area(n, columns) * (2 * n - 1) }

pub fn Lu.of(grid: Grid<T>, edit budget: Budget) -> Lu<T> fails Singular | TooLarge {
  Lu.weighted(grid, [], edit budget)
}

// Chooses pivots as if each row had been multiplied by its weight, if there are any.
pub fn Lu.weighted(grid: Grid<T>, given: [F64], edit budget: Budget) -> Lu<T>
    fails Singular | TooLarge {
  require grid.rows == grid.columns

  n = grid.rows
  budget.reserve(grid.size(), () => "eliminating in a {n}x{n} array")
  var order = List<Size>(), exchanges = List<(Size, Size)>(), swaps = 0
  factors = Grid.build(n, n, "eliminating in", elimination_cost(n), edit budget, () => {
    var entries = List.filled_by(n * n, at => copy grid.at(at / n, at % n))
    order = List.filled_by(n, row => row)
    var weights = copy given, bounds = column_bounds(entries, n, given)
    for k in 0..n {
      var row = pivot_row(entries, n, k, weights) else fail Singular {}
      var excess = 1.0
      while grown_column(entries.chunk(row, n), weight_of(weights, row), k, bounds, edit excess)
          is some(column) {
        for i in 0..n { entries.swap(i * n + k, i * n + column) }
        bounds.swap(k, column)
        exchanges.push((k, column))
        row = pivot_row(entries, n, k, weights) else panic("a column that has grown isn't zero")
      }

      if row != k {
        for j in 0..n { entries.swap(k * n + j, row * n + j) }
        if not weights.is_empty() { weights.swap(k, row) }
        order.swap(k, row)
        swaps += 1
      }

      if k + 1 < n { eliminate_below(edit entries, n, k) }
    }

    entries
  })

  Lu { factors, order, swaps: swaps + exchanges.size, exchanges }
}

fn weight_of(weights: [F64], row: Size) -> F64 {
  if weights.is_empty() { 1.0 } else { weights[row] }
}

// How large each column's entries may get. There are no bounds if none could be passed.
fn column_bounds<T: Field>(entries: [T], n: Size, weights: [F64]) -> List<F64> {
  if is_exact<T>() or n <= safe_steps(notable_loss<T>()) + 1 { return [] }

  var largest = List.filled(n, 0.0)
  for i in 0..n {
    weight = weight_of(weights, i)
    for j, entry in entries.chunk(i, n) {
      largest[j] = larger(largest[j], entry.magnitude() * weight)
    }
  }

  largest.map(magnitude => magnitude * notable_loss<T>())
}

// The column after k that's furthest past its bound in the pivot's row, if that's further than the
// pivot's own column and than `excess`. It raises `excess`, so a search by it comes to an end.
fn grown_column<T: Field>(
  row: [T],
  weight: F64,
  k: Size,
  bounds: [F64],
  edit excess: F64,
) -> Size? {
  var found: Size? = none
  for j in k..bounds.size {
    ratio = row[j].magnitude() * weight / bounds[j]
    if ratio > excess { (found, excess) = (some(j), ratio) }
  }

  if found == some(k) { none } else { found }
}

// The row from k on whose entry in column k is largest, or none if they're all zero.
fn pivot_row<T: Field>(entries: [T], n: Size, k: Size, weights: [F64]) -> Size? {
  var best: Size? = none, largest = 0.0
  for i in k..n {
    entry = entries[i * n + k]
    if entry.is_zero() { continue }

    magnitude = entry.magnitude() * weight_of(weights, i)
    if best is not none and largest >= magnitude { continue }
    (best, largest) = (some(i), magnitude)
  }

  best
}

fn eliminate_below<T: Field>(edit entries: List<T>, n: Size, k: Size) {
  if T.has_machine_twin and n - k > 2 {
    var twins = T.into_machine_twins(entries.take())
    eliminating.eliminate_below(edit twins, n, k)
    entries = T.from_machine_twins(twins)
    return
  }

  for i in k + 1..n {
    multiplier = entries[i * n + k].div(entries[k * n + k])
    row_start = i * n
    subtract_multiple(
      edit entries[row_start..][k + 1..n],
      multiplier,
      entries[..row_start][k * n..][k + 1..n],
    )
    entries[i * n + k] = multiplier
  }
}

pub fn Lu.pivots(self) -> Grid<T> { @factors.diagonal() }

pub fn Lu.triangles(self) -> Triangles<T.MachineTwin> {
  Triangles.of(T.as_machine_twins(@factors.packed()), @order, @exchanges)
}

pub fn Lu.solve(self, b: Grid<T>, edit budget: Budget) -> Grid<T> fails TooLarge {
  require b.rows == @factors.rows

  (n, width) = (b.rows, b.columns)
  (operations, limit) = (substitution_cost(n, width), budget.limit)
  if width >= lanes / 4 and is_fast<T>(operations / 4, budget) and n * lanes <= limit {
    return Grid
      .build(n, width, "solving for", operations, edit budget, () => {
        T.from_machine_twins(@triangles().solve(b.view(), limit))
      })
      .read_by_columns()
  }

  Grid.build(n, width, "solving for", operations, edit budget, () => {
    var x = List.filled_by(n * width, at => copy b.at(@order[at / width], at % width))
    for i in 0..n {
      start = i * width
      for k in 0..i {
        subtract_multiple(
          edit x[start..][..width],
          @factors.at(i, k),
          x[..start][k * width..][..width],
        )
      }
    }

    for i in reverse 0..n {
      (start, end) = (i * width, (i + 1) * width)
      for k in i + 1..n {
        subtract_multiple(
          edit x[..end][start..],
          @factors.at(i, k),
          x[end..][k * width - end..][..width],
        )
      }

      for edit entry in x[start..end] { entry = entry.div(@factors.at(i, i)) }
    }

    put_back(edit x, width, @exchanges)
    x
  })
}
