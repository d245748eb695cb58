// Changing one entry of a form. The value is a grid of one number, so a dry run can leave it blank.

import ../scalar { Scalar }
import ./apply { expand, settle }
import ./budget { Budget, area }
import ./change_checks { has_value }
import ./entry_terms { entry_term, has_entry_term, is_stray, with_stray, without_entry_terms }
import ./form { Form }
import ./grid { Grid, is_worked }
import ./history { history_after }
import ./precision { is_exact }
import ./problems { TooLarge, growth_step }
import ./reading { read_entry, read_terms }
import ./sums { add }
import ./tiling { diagonal_of, is_plainly_diagonal }

// Whether it has the value at that entry, and the form's entries everywhere else.
spec fn is_changed<T: Scalar>(
  changed: Form<T>,
  form: Form<T>,
  row: Int,
  column: Int,
  value: Grid<T>,
) -> Bool {
  changed.is_full(form.rows, form.columns, (i, j) => if i == row and j == column {
    value.entry(0, 0)
  } else {
    form.entry(i, j)
  })
}

pub fn change<T: Scalar>(
  form: Form<T>,
  row: Size,
  column: Size,
  value: Grid<T>,
  edit budget: Budget,
) -> Form<T> fails TooLarge {
  require row < form.rows, column < form.columns, value.rows == 1, value.columns == 1
  claim if succeeds { result.fits(old budget.limit) }
  claim if succeeds and is_worked<T>(old budget) { is_changed(result, form, row, column, value) }

  plain = without_entry_terms(form, row, column, edit budget)
  if try_change(plain, row, column, value, edit budget) is some(changed) { return changed }

  if not has_own_number(plain, row, column)
      and with_plain_diagonal(plain, row, column, edit budget) is some(same)
      and try_change(same.with_history(plain.history()), row, column, value, edit budget)
        is some(changed) {
    return changed
  }

  change_in_full(form, row, column, value, edit budget)
}

// Returns none if a float would lose its value.
fn try_change<T: Scalar>(
  form: Form<T>,
  row: Size,
  column: Size,
  value: Grid<T>,
  edit budget: Budget,
) -> Form<T>? fails TooLarge {
  require row < form.rows, column < form.columns, value.rows == 1, value.columns == 1
  claim if succeeds and result is some(changed) { changed.fits(old budget.limit) }
  claim if succeeds and is_worked<T>(old budget) {
    result is some(changed) and is_changed(changed, form, row, column, value)
  }

  Put { changed, is_in_place } = put(form, row, column, value, edit budget)
  is_sure = is_exact<T>() or (is_in_place and not form.has_terms)
  if not is_sure and not has_value(changed, row, column, value, edit budget) { return none }

  if not is_in_place { return changed.with_history(form.history()) }
  changed.with_history(history_after(form, row, column, edit budget))
}

// Gives the entry its own number, if it's on the diagonal of a part such as an identity.
fn with_plain_diagonal<T: Scalar>(
  form: Form<T>,
  row: Size,
  column: Size,
  edit budget: Budget,
) -> Form<T>? fails TooLarge {
  match form.kind() {
    :blocks(m) => {
      (block, i, j) = m.locate(row, column)
      n = m.with_block(row, column, try with_plain_diagonal(block, i, j, edit budget))
      Form.blocks(n.a, n.b, n.c, n.d)
    }
    :sum => {
      var terms = form.terms()
      for at in 0..terms.size {
        terms[at] = with_plain_diagonal(terms[at], row, column, edit budget) else continue
        return Form.sum(form.rows, form.columns, terms)
      }

      none
    }
    _ if row == column and not form.is_zero() and is_plainly_diagonal(form) =>
      Form.diagonal(diagonal_of(form, edit budget))
    else => none
  }
}

// Only a form that's nearly full can be written out within the bound on growth.
fn change_in_full<T: Scalar>(
  form: Form<T>,
  row: Size,
  column: Size,
  value: Grid<T>,
  edit budget: Budget,
) -> Form<T> fails TooLarge {
  claim if succeeds { result.fits(old budget.limit) }

  (needed, most) = (area(form.rows, form.columns), form.stored + form.rows + form.columns)
  if needed > most {
    fail TooLarge {
      operation: :change,
      step: growth_step,
      needed,
      limit: Size(min(most, budget.limit)),
    }
  }

  settle(
    Form.dense(expand(form, edit budget).with_entry(row, column, value, edit budget)),
    edit budget,
  )
}

// A change is in place if it went into the entry's own number, and didn't add an entry term.
data Put<T: Scalar> { changed: Form<T>, is_in_place: Bool }

// Changes an entry that the form has no entry term for, in place if it can.
fn put<T: Scalar>(
  form: Form<T>,
  row: Size,
  column: Size,
  value: Grid<T>,
  edit budget: Budget,
) -> Put<T> fails TooLarge {
  require row < form.rows, column < form.columns, value.rows == 1, value.columns == 1
  claim if succeeds { result.changed.fits(old budget.limit) }
  claim if succeeds and is_worked<T>(old budget) {
    is_changed(result.changed, form, row, column, value)
  }

  if form.kind() is :identity(scale) and row == column {
    return put(Form.diagonal(scale.repeated(form.rows)), row, column, value, edit budget)
  }

  if has_own_number(form, row, column) {
    changed = settle(overwrite(form, row, column, value, edit budget), edit budget)
    return Put { changed, is_in_place: true }
  }

  if is_stray(value) {
    changed = settle(with_stray(form, row, column, value), edit budget)
    return Put { changed, is_in_place: false }
  }

  // The entry term goes around the whole form. Inside a block, it could spoil a pivot.
  difference = value.minus(read_entry(form, row, column, edit budget), edit budget)
  (tall, wide) = entry_term(form, row, column, difference, edit budget)
  Put { changed: add(form, Form.low_rank(tall, wide), edit budget), is_in_place: false }
}

// Whether the form holds a number that goes into that entry as it is, and into no other. A block's
// entry term counts as one.
pub fn has_own_number<T: Scalar>(form: Form<T>, row: Size, column: Size) -> Bool {
  match form.kind() {
    :dense(_) => true
    :diagonal(_) => row == column
    :blocks(m) => {
      (block, i, j) = m.locate(row, column)
      has_entry_term(block, i, j) or has_own_number(block, i, j)
    }
    :sum => form.terms().any(term => has_own_number(term, row, column))
    :zero | :identity(_) | :low_rank(_, _) | :kronecker(_, _) | :inverse(_) | :product => false
  }
}

// Changes the entry's own number in a copy of the part that holds it, and shares the other parts.
pub fn overwrite<T: Scalar>(
  form: Form<T>,
  row: Size,
  column: Size,
  value: Grid<T>,
  edit budget: Budget,
) -> Form<T> fails TooLarge {
  require row < form.rows, column < form.columns, value.rows == 1, value.columns == 1
  claim if succeeds and is_worked<T>(old budget) { is_changed(result, form, row, column, value) }

  // Copying the whole batch keeps it packed, and so keeps later calls on it fast.
  if form.as_batch() is some(batch)
      and batch.with_entry(row, column, value, edit budget) is some(changed) {
    return Form.batch(changed)
  }

  match form.kind() {
    :dense(grid) => Form.dense(grid.with_entry(row, column, value, edit budget))
    :diagonal(entries) if row == column =>
      Form.diagonal(entries.with_entry(row, 0, value, edit budget))
    :blocks(m) => {
      (block, i, j) = m.locate(row, column)
      changed = if has_entry_term(block, i, j) {
        put(without_entry_terms(block, i, j, edit budget), i, j, value, edit budget).changed
      } else {
        overwrite(block, i, j, value, edit budget)
      }

      n = m.with_block(row, column, changed)
      Form.blocks(n.a, n.b, n.c, n.d)
    }
    :sum => overwrite_a_term(form, row, column, value, edit budget)
    else => panic("the entry has its own number")
  }
}

fn overwrite_a_term<T: Scalar>(
  form: Form<T>,
  row: Size,
  column: Size,
  value: Grid<T>,
  edit budget: Budget,
) -> Form<T> fails TooLarge {
  require row < form.rows, column < form.columns, value.rows == 1, value.columns == 1
  claim if succeeds and is_worked<T>(old budget) { is_changed(result, form, row, column, value) }

  var terms = form.terms()
  at = terms.find_where(term => has_own_number(term, row, column))
    else panic("the entry has its own number")
  term = terms.remove(at)
  share = value.minus(read_terms(terms, row, column, edit budget), edit budget)
  terms.insert(at, overwrite(term, row, column, share, edit budget))
  Form.sum(form.rows, form.columns, terms)
}
