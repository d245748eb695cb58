// A diagonal plus a correction of rank k can be invertible with up to k zeros on that diagonal, but
// Woodbury's identity divides by it. So something is added at each zero, and the correction gains a
// rank that takes it away again.

import ../scalar { Field }
import ./budget { Budget }
import ./form { Form, Update }
import ./grid { Grid }
import ./problems { Singular, TooLarge }

// Returns the same sum with no zeros on its diagonal base. Any other base is left alone.
pub fn patch_diagonal<T: Field>(update: Update<T>, edit budget: Budget) -> Update<T>
    fails Singular | TooLarge {
  size = update.base.rows
  entries = match update.base.kind() {
    :identity(scale) => scale.repeated(size)
    :diagonal(column) => column
    else => return update
  }

  if budget.is_dry_run { return update }
  rows = rows_where(size, update.tall.columns, row => entries.at(row, 0).is_zero())
    else fail Singular {}
  if rows.is_empty() { return update }

  zero = T.from_int(0)
  patches = rows.map(row => patch_for(update, row))
  added = Grid.tabulate(size, 1, "patching", 0, edit budget, (i, _) => {
    if rows.find(i) is some(k) { patches[k] } else { zero }
  })

  tall = Grid.tabulate(size, rows.size, "patching", 0, edit budget, (i, k) => {
    if i == rows[k] { patches[k] } else { zero }
  })

  wide = Grid.tabulate(rows.size, size, "patching", 0, edit budget, (k, j) => {
    if j == rows[k] { T.from_int(-1) } else { zero }
  })

  Update {
    base: Form.diagonal(entries.plus(added, edit budget)),
    tall: update.tall.beside(tall, edit budget),
    wide: update.wide.above(wide, edit budget),
  }
}

// Returns none if more than `most` rows match.
fn rows_where(size: Size, most: Size, matches: fn(Size) -> Bool) -> List<Size>? {
  var rows = List<Size>()
  for row in 0..size {
    if not matches(row) { continue }
    if rows.size == most { return none }
    rows.push(row)
  }

  rows
}

// Any nonzero number would do for an exact type. One about as large as the correction is at that
// place keeps a float from losing digits when it's taken away.
fn patch_for<T: Field>(update: Update<T>, row: Size) -> T {
  patch = largest_in_row(update.tall, row).mul(largest_in_row(update.wide.transposed(), row))
  if patch.is_zero() { T.from_int(1) } else { patch }
}

fn largest_in_row<T: Field>(grid: Grid<T>, row: Size) -> T {
  var at = 0
  for column in 1..grid.columns {
    if grid.at(row, column).magnitude() > grid.at(row, at).magnitude() { at = column }
  }

  grid.at(row, at)
}
