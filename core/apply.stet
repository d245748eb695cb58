// Multiplying a form by columns of numbers, and writing one out in full.

import ../scalar { Scalar }
import ./budget { Budget, area }
import ./form { Form }
import ./grid { Grid }
import ./problems { TooLarge }

// Returns the form times x.
pub fn apply<T: Scalar>(form: Form<T>, x: Grid<T>, edit budget: Budget) -> Grid<T> fails TooLarge {
  require form.columns == x.rows

  match form.kind() {
    :zero => Grid<T>.zeros(form.rows, x.columns, edit budget)
    :identity(scale) => x.rows_scaled(scale.repeated(x.rows), edit budget)
    :diagonal(entries) => x.rows_scaled(entries, edit budget)
    :dense(grid) => grid.times(x, edit budget)
    :low_rank(tall, wide) => tall.times(wide.times(x, edit budget), edit budget)
  }
}

pub fn expand<T: Scalar>(form: Form<T>, edit budget: Budget) -> Grid<T> fails TooLarge {
  budget.reserve(area(form.rows, form.columns), () => "expanding {form.outline()}")
  match form.kind() {
    :zero => Grid<T>.zeros(form.rows, form.columns, edit budget)
    :identity(scale) => expand_diagonal(scale.repeated(form.rows), edit budget)
    :diagonal(entries) => expand_diagonal(entries, edit budget)
    :dense(grid) => grid
    :low_rank(tall, wide) => tall.times(wide, edit budget)
  }
}

fn expand_diagonal<T: Scalar>(entries: Grid<T>, edit budget: Budget) -> Grid<T> {
  Grid.tabulate(entries.rows, entries.rows, "filling", 0, edit budget, (i, j) => {
    if i == j { entries.at(i, 0) } else { T.from_int(0) }
  })
}
