// Whether a float's changed entry has kept its value. In a sum it's held as a difference, which
// loses digits if the other terms are far larger there. Exact types skip all of this.

import ../scalar { Scalar }
import ./apply { apply }
import ./budget { Budget }
import ./form { Form }
import ./grid { Grid }
import ./precision { change_tolerance }
import ./problems { TooLarge }
import ./reading { read_entry }

// Whether the entry has about half of the digits of the largest in its row, both when it's read and
// when the form is applied.
pub fn has_value<T: Scalar>(
  form: Form<T>,
  row: Size,
  column: Size,
  value: Grid<T>,
  edit budget: Budget,
) -> Bool fails TooLarge {
  found = read_entry(form, row, column, edit budget)
  difference = found.minus(value, edit budget)
  if budget.is_dry_run { return true }

  (size, error) = (value.largest(), difference.largest())
  if size.is_nan() { return found.largest().is_nan() }
  if not size.is_finite() { return found.is_same(value) }
  if not error.is_finite() or drowns_row(form, row, column, size) { return false }

  tolerance = change_tolerance<T>()
  error <= tolerance * size or error <= tolerance * largest_beside(form, row, column, edit budget)
}

// The largest of a row's other finite entries.
fn largest_beside<T: Scalar>(form: Form<T>, row: Size, column: Size, edit budget: Budget) -> F64
    fails TooLarge {
  unit = Grid.column([T.from_int(1)]).among_zeros(form.rows, row, edit budget)
  entries = apply(form.transposed(), unit, edit budget)
  var largest = 0.0
  for j in 0..form.columns {
    magnitude = entries.at(j, 0).magnitude()
    if j != column and magnitude.is_finite() { largest = max(largest, magnitude) }
  }

  largest
}

// Huge terms may cancel exactly when they're read, but their products with a vector don't. That's
// the worst case, so it may pass half of the digits a little. A row of zeros has none to lose.
fn drowns_row<T: Scalar>(form: Form<T>, row: Size, column: Size, value: F64) -> Bool {
  least = largest_term_in(form, row, column, :there) * change_tolerance<T>() / 16.0
  if least <= value { return false }

  size = max(value, largest_term_in(form, row, column, :beside))
  0.0 < size < least
}

type Side = there | beside

// The largest term of a row's entry in that column, or of its others. A part that the column
// doesn't pass through is given none, and all of its entries are then beside it. This does no
// arithmetic on scalars, so a form that has to be applied gets the benefit of the doubt.
fn largest_term_in<T: Scalar>(form: Form<T>, row: Size, column: Size?, side: Side) -> F64 {
  if side is :there and column is none { return 0.0 }

  match form.kind() {
    :zero => 0.0
    :identity(_) | :diagonal(_) if (column == some(row)) != (side is :there) => 0.0
    :identity(scale) => scale.largest()
    :diagonal(entries) => entries.at(row, 0).magnitude()
    :dense(grid) => largest_in_row(grid, row, column, side)
    :low_rank(tall, wide) => {
      var largest = 0.0
      for k in 0..tall.columns {
        weight = tall.at(row, k).magnitude()
        if weight > 0.0 {
          largest = max(largest, weight * largest_in_row(wide, k, column, side))
        }
      }

      largest
    }
    :blocks(m) => {
      (left, right, i) = if row < m.a.rows { (m.a, m.b, row) } else { (m.c, m.d, row - m.a.rows) }
      (in_left, in_right) = column_in_blocks(column, left.columns)
      max(largest_term_in(left, i, in_left, side), largest_term_in(right, i, in_right, side))
    }
    :kronecker(pattern, tile) => {
      (outer, inner) = (column.map(j => j / tile.columns), column.map(j => j % tile.columns))
      (i, r) = (row / tile.rows, row % tile.rows)
      if side is :there or column is none {
        return largest_term_in(pattern, i, outer, side) * largest_term_in(tile, r, inner, side)
      }

      max(
        largest_term_in(pattern, i, outer, :there) * largest_term_in(tile, r, inner, :beside),
        largest_term_in(pattern, i, outer, :beside) * largest_term_in(tile, r, none, :beside),
      )
    }
    :sum => form.terms().map(term => largest_term_in(term, row, column, side)).max() else 0.0
    :inverse(_) | :product => if side is :there { 0.0 } else { F64.infinity() }
  }
}

// A column's place in the left and in the right of two blocks, only one of which can have it.
fn column_in_blocks(column: Size?, left_columns: Size) -> (Size?, Size?) {
  j = column else return (none, none)
  if j < left_columns { (some(j), none) } else { (none, some(j - left_columns)) }
}

fn largest_in_row<T: Scalar>(grid: Grid<T>, row: Size, column: Size?, side: Side) -> F64 {
  own = grid.row_range(row, 1)
  match (column, side) {
    (none, :there) => 0.0
    (none, :beside) => own.largest()
    (some(j), :there) => grid.at(row, j).magnitude()
    (some(j), :beside) =>
      max(own.column_range(0, j).largest(), own.column_range(j + 1, grid.columns - j - 1).largest())
  }
}
