// Rewrites a form that was changed in place as an earlier one plus a correction, for factoring.stet
// to try if a change has spoiled a pivot.

import ../scalar { Scalar }
import ./budget { Budget }
import ./changing { has_own_number, overwrite }
import ./entry_terms { entry_term }
import ./form { Form, Replaced, Update }
import ./grid { Grid }
import ./history { base_and_correction, first_changes }
import ./problems { TooLarge }
import ./reading { read_entry }

// The form as it was before that many of its last changes, plus a correction. Each entry goes
// straight back, since the values that it had in between could be huge, and cancel.
pub fn before_last<T: Scalar>(form: Form<T>, count: Size, edit budget: Budget) -> Update<T>
    fails TooLarge {
  history = form.history()
  changes = history.last_items(count)
  var update = base_and_correction(form)
  for at in reverse first_changes(changes) { undo(edit update, changes[at], edit budget) }
  update
}

// Puts that entry back in the base, and moves the change into the correction.
fn undo<T: Scalar>(edit update: Update<T>, replaced: Replaced<T>, edit budget: Budget)
    fails TooLarge {
  (row, column, before) = (replaced.row, replaced.column, Grid.column([replaced.value]))

  // A block's entry term is gone if it was all zeros, and a change beside it took it away.
  if not has_own_number(update.base, row, column) { return }

  difference = read_entry(update.base, row, column, edit budget).minus(before, edit budget)
  (tall, wide) = entry_term(update.base, row, column, difference, edit budget)
  earlier = overwrite(update.base, row, column, before, edit budget)
  update = Update {
    base: earlier,
    tall: update.tall.beside(tall, edit budget),
    wide: update.wide.above(wide, edit budget),
  }
}
