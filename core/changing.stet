// Changing one entry of a form. The new value is a grid of one number, which a dry run leaves
// blank.

import ../scalar { Scalar }
import ./budget { Budget }
import ./form { Form }
import ./grid { Grid }
import ./problems { TooLarge }
import ./reading { read_entry }
import ./sums { add }

pub fn change<T: Scalar>(
  form: Form<T>,
  row: Size,
  column: Size,
  value: Grid<T>,
  edit budget: Budget,
) -> Form<T> fails TooLarge {
  require row < form.rows, column < form.columns, value.rows == 1, value.columns == 1

  // The correction goes around the whole form. Inside a block, it could spoil a pivot.
  difference = value.minus(read_entry(form, row, column, edit budget), edit budget)
  add(form, correction(form, row, column, difference, edit budget), edit budget)
}

// The rank-1 matrix of the form's shape that has only this one number.
fn correction<T: Scalar>(
  form: Form<T>,
  row: Size,
  column: Size,
  number: Grid<T>,
  edit budget: Budget,
) -> Form<T> fails TooLarge {
  tall = number.among_zeros(form.rows, row, edit budget)
  unit = Grid.column([T.from_int(1)]).among_zeros(form.columns, column, edit budget)
  Form.low_rank(tall, unit.turned())
}
