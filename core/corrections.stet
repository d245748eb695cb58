// The terms that change a single entry of a form.
//
// They're known by their numbers, so they're found again after any number of other changes, and
// whoever made them. An estimate finds them too, since it only looks at the caller's own forms.

import ../scalar { Scalar }
import ./budget { Budget }
import ./form { Form, all_have_shape }
import ./grid { Grid, dot, is_whole, is_worked }
import ./problems { TooLarge }

// Whether they have one shape, and only differ at that entry, if at all.
pub spec fn agree_elsewhere<T: Scalar>(a: Form<T>, b: Form<T>, row: Int, column: Int) -> Bool {
  a.rows == b.rows and a.columns == b.columns and every i in 0..b.rows {
    every j in 0..b.columns { (i == row and j == column) or a.entry(i, j) == b.entry(i, j) }
  }
}

// A column and a row whose product has the form's shape, and only this one number.
pub fn correction<T: Scalar>(
  form: Form<T>,
  row: Size,
  column: Size,
  number: Grid<T>,
  edit budget: Budget,
) -> (Grid<T>, Grid<T>) fails TooLarge {
  claim if succeeds {
    result.0.rows == form.rows
      and result.0.columns == 1
      and result.1.rows == 1
      and result.1.columns == form.columns
  }

  claim if succeeds and is_worked<T>(old budget) {
    every i in 0..form.rows {
      every j in 0..form.columns {
        dot(result.0, result.1, i, j, 1)
          == if i == row and j == column { number.entry(0, 0) } else { 0 }
      }
    }
  }

  tall = number.among_zeros(form.rows, row, edit budget)
  unit = Grid.column([T.from_int(1)]).among_zeros(form.columns, column, edit budget)
  (tall, unit.turned())
}

pub fn has_correction<T: Scalar>(form: Form<T>, row: Size, column: Size) -> Bool {
  form.terms().any(term => holds_correction(term, row, column))
}

fn holds_correction<T: Scalar>(term: Form<T>, row: Size, column: Size) -> Bool {
  :low_rank(tall, wide) = term.kind() else return false
  for k in 0..tall.columns {
    if corrects_only(tall, wide, k, row, column) { return true }
  }

  false
}

// Whether term k of tall times wide goes into that entry alone. A change to the value that was
// already there leaves one side all zeros.
fn corrects_only<T: Scalar>(
  tall: Grid<T>,
  wide: Grid<T>,
  k: Size,
  row: Size,
  column: Size,
) -> Bool {
  claim if result and is_whole<T>() {
    (every i in 0..tall.rows { i == row or tall.entry(i, k) == 0 })
      and (every j in 0..wide.columns { j == column or wide.entry(k, j) == 0 })
  }

  if tall.at(row, k).is_zero() and wide.at(k, column).is_zero() { return false }

  zero = T.from_int(0)
  for i in 0..tall.rows {
    if i != row and tall.at(i, k) != zero { return false }
  }

  for j in 0..wide.columns {
    if j != column and wide.at(k, j) != zero { return false }
  }

  true
}

// Takes away the form's own corrections of that entry, so that nothing is left to cancel.
pub fn without_correction<T: Scalar>(
  form: Form<T>,
  row: Size,
  column: Size,
  edit budget: Budget,
) -> Form<T> fails TooLarge {
  require row < form.rows, column < form.columns
  claim if succeeds { result.rows == form.rows and result.columns == form.columns }
  claim if succeeds and is_worked<T>(old budget) { agree_elsewhere(result, form, row, column) }

  if not has_correction(form, row, column) { return form }

  terms = form.terms()
  var kept = List<Form<T>>()
  for at, term in terms {
    invariant all_have_shape(kept, form.rows, form.columns)
    invariant if is_worked<T>(old budget) {
      every i in 0..form.rows {
        every j in 0..form.columns {
          (i == row and j == column)
            or kept.sum(each => each.entry(i, j)) == terms[..at].sum(each => each.entry(i, j))
        }
      }
    }

    kept.push(rest_of_term(term, row, column, edit budget))
  }

  Form.sum(form.rows, form.columns, kept).with_history(form.history())
}

fn rest_of_term<T: Scalar>(term: Form<T>, row: Size, column: Size, edit budget: Budget) -> Form<T>
    fails TooLarge {
  claim if succeeds { result.rows == term.rows and result.columns == term.columns }
  claim if succeeds and is_worked<T>(old budget) { agree_elsewhere(result, term, row, column) }

  :low_rank(tall, wide) = term.kind() else return term
  var left = tall, right = wide
  for k in reverse 0..tall.columns {
    if not corrects_only(tall, wide, k, row, column) { continue }

    after = left.columns - k - 1
    left = left.column_range(0, k).beside(left.column_range(k + 1, after), edit budget)
    right = right.row_range(0, k).above(right.row_range(k + 1, after), edit budget)
  }

  if left.columns == 0 { Form.zero(term.rows, term.columns) } else { Form.low_rank(left, right) }
}
