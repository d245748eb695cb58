// A diagonal plus a correction of rank k can be invertible with up to k zeros on that diagonal, but
// Woodbury's identity divides by it. So something is added at each zero, and the correction gains a
// rank that takes it away again. A float that's nearly zero is treated in the same way.

import ../scalar { Field }
import ./balancing { balances_of, correction_size }
import ./budget { Budget }
import ./fast/machine { lanes }
import ./fast/measuring { least_ratios }
import ./fast/updates { pass_room }
import ./form { Form, Update }
import ./grid { Grid, is_fast }
import ./precision { is_exact, weak_ratio }
import ./problems { Singular, TooLarge }

// Returns the same sum with no zeros on its diagonal base. Any other base is left alone.
pub fn patch_diagonal<T: Field>(update: Update<T>, edit budget: Budget) -> Update<T>
    fails Singular | TooLarge {
  size = update.base.rows
  entries = match update.base.kind() {
    :identity(scale) => scale.repeated(size)
    :diagonal(column) => column
    else => return update
  }

  if budget.is_dry_run or (is_exact<T>() and not entries.has_zero()) { return update }

  balances = balances_of(update, budget)
  bounds = if is_fast<T>(size, budget)
      and max(size, pass_room(update.tall.columns)) <= budget.limit {
    (us, vs) = (update.tall.transposed().view(), update.wide.view())
    least_ratios(entries.transposed().view(), us, vs, balances, budget.limit)
  } else {
    List<F64>()
  }

  rows = weak_rows(entries, update, balances, bounds)
  if rows.is_empty() { return update }

  zero = T.from_int(0)
  patches = rows.map(row => patch_for(entries, correction_size(update, balances, row)))
  added = Grid.tabulate(size, 1, "patching", 0, edit budget, (i, _) => {
    if rows.find(i) is some(k) { patches[k] } else { zero }
  })

  tall = Grid.tabulate(size, rows.size, "patching", 0, edit budget, (i, k) => {
    if i == rows[k] { patches[k] } else { zero }
  })

  wide = Grid.tabulate(rows.size, size, "patching", 0, edit budget, (k, j) => {
    if j == rows[k] { T.from_int(-1) } else { zero }
  })

  Update {
    base: Form.diagonal(entries.plus(added, edit budget)),
    tall: update.tall.beside(tall, edit budget),
    wide: update.wide.above(wide, edit budget),
  }
}

// How large a diagonal entry is beside the correction at that place.
type Strength { row: Size, is_zero: Bool, ratio: F64 }

fn Strength.is_below(self, other: Strength) -> Bool {
  if @is_zero != other.is_zero { @is_zero } else { @ratio < other.ratio }
}

// Returns the rows whose entries are zero, or for a float, nearly so. The correction can make up
// for no more entries than its rank, so an entry only counts if it's far below the next weakest.
//
// `bounds` may have the least ratio in each group of rows, so that few groups have to be looked at.
pub fn weak_rows<T: Field>(
  entries: Grid<T>,
  update: Update<T>,
  balances: [F64],
  bounds: [F64],
) -> List<Size> fails Singular {
  rank = update.tall.columns
  var threshold = weak_ratio<T>(), weakest = List<Strength>()
  if not bounds.is_empty() and bounds.all(least => least >= threshold) { return [] }

  for first in 0..entries.rows by lanes {
    if bounds.get(first / lanes) is some(least) and weakest.get(rank) is some(last) {
      if not Strength { row: first, is_zero: least < 0.0, ratio: least }.is_below(last) { continue }
    }

    for row in first..min(first + lanes, entries.rows) {
      entry = entries.at(row, 0)
      correction = correction_size(update, balances, row)
      next = Strength { row, is_zero: entry.is_zero(), ratio: entry.magnitude() / correction }
      if weakest.size > rank and not next.is_below(weakest[rank]) { continue }
      weakest.insert(weakest.partition_point(each => not next.is_below(each)), next)
      weakest.truncate(rank + 1)
    }
  }

  if weakest.get(rank) is some(first_too_many) {
    if first_too_many.is_zero { fail Singular {} }
    threshold *= min(first_too_many.ratio, 1.0)
  }

  weakest.filter(each => each.is_zero or each.ratio < threshold).map(each => each.row)
}

// Any nonzero number would do for an exact type. One about as large as the correction is at that
// place keeps a float from losing digits when it's taken away.
fn patch_for<T: Field>(entries: Grid<T>, correction: F64) -> T {
  var patch = T.from_int(1)
  if is_exact<T>() { return patch }

  size = if correction > 0.0 { correction } else { entries.largest() }
  if not (size > 0.0 and size.is_finite()) { return patch }

  two = T.from_int(2)
  doublings = size.log2().to_int() else panic("it's finite")
  for _ in 0..doublings { patch = patch.mul(two) }
  for _ in doublings..0 { patch = patch.div(two) }
  patch
}
