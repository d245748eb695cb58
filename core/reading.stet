// Reading one entry of a form. The entry is a grid of one number, so a dry run can leave it blank.

import ../scalar { Scalar }
import ./apply { apply }
import ./budget { Budget }
import ./form { Form }
import ./grid { Grid, is_worked }
import ./problems { TooLarge }
import ./proofs/algebra { one_term }

pub spec fn is_single<T: Scalar>(grid: Grid<T>) -> Bool { grid.rows == 1 and grid.columns == 1 }

pub fn read_entry<T: Scalar>(form: Form<T>, row: Size, column: Size, edit budget: Budget) -> Grid<T>
    fails TooLarge {
  require row < form.rows, column < form.columns
  claim if succeeds { is_single(result) }
  claim if succeeds and is_worked<T>(old budget) { result.entry(0, 0) == form.entry(row, column) }

  match form.kind() {
    :identity(scale) if row == column => scale
    :diagonal(entries) if row == column => entries.row_range(row, 1)
    :zero | :identity(_) | :diagonal(_) => Grid.column([T.from_int(0)])
    :dense(grid) => grid.row_range(row, 1).column_range(column, 1)
    :low_rank(tall, wide) => tall.row_range(row, 1).times(wide.column_range(column, 1), edit budget)
    :blocks(m) => {
      (block, i, j) = m.locate(row, column)
      read_entry(block, i, j, edit budget)
    }
    :kronecker(pattern, tile) => {
      weight = read_entry(pattern, row / tile.rows, column / tile.columns, edit budget)
      read_entry(tile, row % tile.rows, column % tile.columns, edit budget)
        .scaled(weight, edit budget)
    }
    :sum => read_terms(form.terms(), row, column, edit budget)
    :inverse(_) | :product => {
      unit = Grid.column([T.from_int(1)]).among_zeros(form.columns, column, edit budget)
      proof if is_worked<T>(budget) {
        one_term(form.columns, column, k => form.entry(row, k) * unit.entry(k, 0))
      }

      apply(form, unit, edit budget).row_range(row, 1)
    }
  }
}

// Adds up that entry of each term.
pub fn read_terms<T: Scalar>(
  terms: [Form<T>],
  row: Size,
  column: Size,
  edit budget: Budget,
) -> Grid<T> fails TooLarge {
  claim if succeeds { is_single(result) }
  claim if succeeds and is_worked<T>(old budget) {
    result.entry(0, 0) == terms.sum(term => term.entry(row, column))
  }

  var total = read_entry(terms[0], row, column, edit budget)
  for at in 1..terms.size {
    total = total.plus(read_entry(terms[at], row, column, edit budget), edit budget)
  }

  total
}
