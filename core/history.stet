// What a form remembers of its changes in place, so that undoing.stet can take them back.

import ../scalar { Scalar }
import ./budget { Budget }
import ./form { Form, Replaced, Update }
import ./grid { Grid }
import ./problems { TooLarge }
import ./reading { read_entry }

// A form only remembers this many changes, and what this many entries were at first, so that
// changing it again and again takes no more room.
const remembered_changes = 16

// The form's history, once that entry has been changed in place.
pub fn history_after<T: Scalar>(
  form: Form<T>,
  row: Size,
  column: Size,
  edit budget: Budget,
) -> List<Replaced<T>> fails TooLarge {
  before = read_entry(base_and_correction(form).base, row, column, edit budget)
  if budget.is_dry_run { return [] }

  history = form.history() + [Replaced { row, column, value: before.at(0, 0) }]
  older = max(history.size - remembered_changes, 0)
  firsts = first_changes(history).last_items(remembered_changes).filter(at => at < older)
  firsts.map(at => history[at]) + history[older..]
}

// Where each entry first comes in a history.
pub fn first_changes<T: Scalar>(history: [Replaced<T>]) -> List<Size> {
  var seen = Set<(Size, Size)>(), firsts = List<Size>()
  for at, replaced in history {
    if seen.add((replaced.row, replaced.column)) { firsts.push(at) }
  }

  firsts
}

// Any form as a base plus a correction, whose rank may be 0.
pub fn base_and_correction<T: Scalar>(form: Form<T>) -> Update<T> {
  form.as_update() else Update {
    base: form,
    tall: Grid<T>.blank(form.rows, 0),
    wide: Grid<T>.blank(0, form.columns),
  }
}
