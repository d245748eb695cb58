// An entry term is a term of a sum that goes into a single entry.
//
// It's usually a column times a row, and so one rank of the sum's low-rank correction. But an
// infinity or a NaN there would be multiplied by its zeros, and spoil other entries. So the entry
// term for such a value is a stray: that one number, among zero blocks.
//
// Both kinds are known by their numbers, so they're found again after any number of other changes,
// and whoever made them. An estimate finds them too, since it only looks at the caller's own forms.

part proofs/entry_terms

import ../scalar { Scalar }
import ./budget { Budget }
import ./form { Form, all_have_shape }
import ./grid { Grid, dot, is_whole, is_worked }
import ./places { Place }
import ./precision { is_exact }
import ./problems { TooLarge }
import ./proofs/algebra { all_but_one }
import ./sums { add }

// Whether they have one shape, and only differ at that entry, if at all.
pub spec fn agree_elsewhere<T: Scalar>(a: Form<T>, b: Form<T>, row: Int, column: Int) -> Bool {
  a.rows == b.rows and a.columns == b.columns and every i in 0..b.rows {
    every j in 0..b.columns { (i == row and j == column) or a.entry(i, j) == b.entry(i, j) }
  }
}

// A column and a row whose product has the form's shape, and only this one number.
pub fn entry_term<T: Scalar>(
  form: Form<T>,
  row: Size,
  column: Size,
  number: Grid<T>,
  edit budget: Budget,
) -> (Grid<T>, Grid<T>) fails TooLarge {
  claim if succeeds {
    result.0.rows == form.rows
      and result.0.columns == 1
      and result.1.rows == 1
      and result.1.columns == form.columns
  }

  claim if succeeds and is_worked<T>(old budget) {
    every i in 0..form.rows {
      every j in 0..form.columns {
        dot(result.0, result.1, i, j, 1)
          == if i == row and j == column { number.entry(0, 0) } else { 0 }
      }
    }
  }

  tall = number.among_zeros(form.rows, row, edit budget)
  unit = Grid.column([T.from_int(1)]).among_zeros(form.columns, column, edit budget)
  (tall, unit.turned())
}

pub fn is_stray<T: Scalar>(number: Grid<T>) -> Bool {
  not is_exact<T>() and not number.is_blank() and not number.at(0, 0).magnitude().is_finite()
}

pub fn with_stray<T: Scalar>(form: Form<T>, row: Size, column: Size, number: Grid<T>) -> Form<T> {
  after = Form<T>.zero(form.rows - row - 1, form.columns - column - 1)
  stray =
    Form.block_diagonal(Form<T>.zero(row, column), Form.block_diagonal(Form.dense(number), after))
  Form.sum(form.rows, form.columns, [form, stray])
}

data Stray<T: Scalar> { row: Size, column: Size, number: Grid<T> }

fn as_stray<T: Scalar>(term: Form<T>) -> Stray<T>? {
  if is_exact<T>() or term.stored != 1 { return none }

  var place = Place { block: term }
  while place.parts().pop() is some(part) { place = part }
  :dense(number) = place.block.kind() else return none
  if is_stray(number) { Stray { row: place.row, column: place.column, number } } else { none }
}

pub fn has_strays<T: Scalar>(form: Form<T>) -> Bool {
  form.terms().any(term => as_stray(term) is not none)
}

// No identity solves a sum with strays, but one with a low-rank term passes their NaNs on.
pub fn strays_as_low_rank<T: Scalar>(form: Form<T>, edit budget: Budget) -> Form<T> fails TooLarge {
  var sum = Form.sum(form.rows, form.columns, form.terms().filter(term => as_stray(term) is none))
  for stray in form.terms().filter_map(term => as_stray(term)) {
    (tall, wide) = entry_term(form, stray.row, stray.column, stray.number, edit budget)
    sum = add(sum, Form.low_rank(tall, wide), edit budget)
  }

  sum
}

fn is_stray_at<T: Scalar>(term: Form<T>, row: Size, column: Size) -> Bool {
  as_stray(term) is some(stray) and stray.row == row and stray.column == column
}

pub fn has_entry_term<T: Scalar>(form: Form<T>, row: Size, column: Size) -> Bool {
  terms = form.terms()
  terms.any(term => holds_entry_term(term, row, column))
    or (terms.size > 1 and terms.any(term => is_stray_at(term, row, column)))
}

fn holds_entry_term<T: Scalar>(term: Form<T>, row: Size, column: Size) -> Bool {
  :low_rank(tall, wide) = term.kind() else return false
  for k in 0..tall.columns {
    if is_entry_term(tall, wide, k, row, column) { return true }
  }

  false
}

// Whether term k of tall times wide goes into that entry alone. A change to the value that was
// already there leaves one side all zeros.
fn is_entry_term<T: Scalar>(
  tall: Grid<T>,
  wide: Grid<T>,
  k: Size,
  row: Size,
  column: Size,
) -> Bool {
  claim if result and is_whole<T>() {
    (every i in 0..tall.rows { i == row or tall.entry(i, k) == 0 })
      and (every j in 0..wide.columns { j == column or wide.entry(k, j) == 0 })
  }

  if tall.at(row, k).is_zero() and wide.at(k, column).is_zero() { return false }

  zero = T.from_int(0)
  for i in 0..tall.rows {
    if i != row and tall.at(i, k) != zero { return false }
  }

  for j in 0..wide.columns {
    if j != column and wide.at(k, j) != zero { return false }
  }

  true
}

// Takes away the form's own terms for that entry, of both kinds, so that nothing is left to cancel.
pub fn without_entry_terms<T: Scalar>(
  form: Form<T>,
  row: Size,
  column: Size,
  edit budget: Budget,
) -> Form<T> fails TooLarge {
  require row < form.rows, column < form.columns
  claim if succeeds { result.rows == form.rows and result.columns == form.columns }
  claim if succeeds and is_worked<T>(old budget) { agree_elsewhere(result, form, row, column) }

  if not has_entry_term(form, row, column) { return form }

  terms = form.terms()
  var kept = List<Form<T>>()
  for at, term in terms {
    invariant if is_worked<T>(old budget) {
      every i in 0..form.rows {
        every j in 0..form.columns {
          (i == row and j == column)
            or kept.sum(each => each.entry(i, j)) == terms[..at].sum(each => each.entry(i, j))
        }
      }
    }

    kept.push(rest_of_term(term, row, column, edit budget))
  }

  Form.sum(form.rows, form.columns, kept).with_history(form.history())
}

fn rest_of_term<T: Scalar>(term: Form<T>, row: Size, column: Size, edit budget: Budget) -> Form<T>
    fails TooLarge {
  claim if succeeds { result.rows == term.rows and result.columns == term.columns }
  claim if succeeds and is_worked<T>(old budget) { agree_elsewhere(result, term, row, column) }

  if is_stray_at(term, row, column) { return Form.zero(term.rows, term.columns) }

  :low_rank(tall, wide) = term.kind() else return term
  var left = tall, right = wide
  for k in reverse 0..tall.columns {
    invariant left.rows == term.rows and right.columns == term.columns

    // The terms that are still to be looked at are in their places, and only that entry has
    // changed.
    invariant if is_worked<T>(old budget) { start_alike(left, right, tall, wide, k) }
    invariant if is_worked<T>(old budget) {
      every i in 0..term.rows {
        every j in 0..term.columns {
          (i == row and j == column) or dot(left, right, i, j, left.columns) == term.entry(i, j)
        }
      }
    }

    if is_entry_term(tall, wide, k, row, column) {
      (left, right) = without_term(left, right, k, edit budget)
    }
  }

  if left.columns == 0 { Form.zero(term.rows, term.columns) } else { Form.low_rank(left, right) }
}

fn without_term<T: Scalar>(
  tall: Grid<T>,
  wide: Grid<T>,
  at: Size,
  edit budget: Budget,
) -> (Grid<T>, Grid<T>) fails TooLarge {
  require at < tall.columns, tall.columns == wide.rows
  claim if succeeds {
    result.0.rows == tall.rows
      and result.0.columns == result.1.rows == tall.columns - 1
      and result.1.columns == wide.columns
  }

  claim if succeeds and is_worked<T>(old budget) {
    start_alike(result.0, result.1, tall, wide, at) and every i in 0..tall.rows {
      every j in 0..wide.columns {
        dot(result.0, result.1, i, j, tall.columns - 1)
          == dot(tall, wide, i, j, tall.columns) - tall.entry(i, at) * wide.entry(at, j)
      }
    }
  }

  after = tall.columns - at - 1
  left = tall.column_range(0, at).beside(tall.column_range(at + 1, after), edit budget)
  right = wide.row_range(0, at).above(wide.row_range(at + 1, after), edit budget)
  proof if is_worked<T>(budget) { loses_a_term(tall, wide, left, right, at) }
  (left, right)
}
