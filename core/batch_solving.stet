// Solves a whole batch without making a Solver for each block.
//
// Like batch.stet's, each call charges what the tree of blocks would, or else returns none and
// leaves the work to the tree's code.

import ../scalar { Field }
import ./batch { Batch }
import ./budget { Budget, area }
import ./fast/group_solving { BadPivot }
import ./fast/groups { group_room }
import ./fast/panels { View }
import ./grid { Grid }
import ./lu { elimination_cost, substitution_cost }
import ./precision { notable_loss }
import ./problems { Singular }

pub fn solve<T: Field>(batch: Batch<T>, b: [T], edit budget: Budget) -> Grid<T>? fails Singular {
  if not has_room(batch, budget) { return none }

  x = if budget.is_dry_run {
    Grid<T>.blank(batch.rows(), 1)
  } else {
    sides = View.of(1, b.size, T.as_machine_twins(b), b.size, 1)
    found = try if_usable(
      () => group_solving.solve(batch.groups(), sides, notable_loss<T>(), budget.limit)
    )
    Grid.column(T.from_machine_twins(found))
  }

  each = elimination_cost(batch.size) + substitution_cost(batch.size, 1)
  budget.spend(each * batch.count, max(complement_size(batch), batch.rows()))
  x
}

pub fn inverse<T: Field>(batch: Batch<T>, edit budget: Budget) -> Batch<T>? fails Singular {
  if not has_room(batch, budget) { return none }

  each = elimination_cost(batch.size) + substitution_cost(batch.size, batch.size)
  try if_usable(
    () => batch.build_like(
      each,
      edit budget,
      limit => group_solving.inverse(batch.groups(), notable_loss<T>(), limit),
    )
  )
}

// Returns a row for each block, with its pivots and then the sign that its swaps give.
pub fn pivots<T: Field>(batch: Batch<T>, edit budget: Budget) -> Grid<T>? fails Singular {
  if not has_room(batch, budget) { return none }

  found = if budget.is_dry_run {
    Grid<T>.blank(batch.count, batch.size + 1)
  } else {
    entries =
      try if_usable(() => group_solving.pivots(batch.groups(), notable_loss<T>(), budget.limit))
    Grid.of(batch.count, batch.size + 1, T.from_machine_twins(entries))
  }

  budget.spend(elimination_cost(batch.size) * batch.count, complement_size(batch))
  found
}

// The largest matrix that factoring the tree keeps is its smaller half.
fn complement_size<T: Field>(batch: Batch<T>) -> i128 {
  area(batch.size, batch.size) * (batch.count / 2)
}

fn has_room<T: Field>(batch: Batch<T>, budget: Budget) -> Bool {
  working = max(2 * group_room(batch.size), batch.rows() + batch.count)
  max(complement_size(batch), working) <= budget.limit
}

fn if_usable<R>(work: fn() -> R fails BadPivot) -> R? fails Singular {
  some(work()) catch problem {
    match problem {
      :zero => fail Singular {}
      :no_reciprocal | :grown => none
    }
  }
}
