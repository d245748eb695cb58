// A term of a correction is the same if its column is multiplied by any number and its row divided
// by it. So numbers from different terms are only compared as they would be if each term's column
// and row were equally large. That takes only magnitudes, and no number of the matrix is changed.

import ../scalar { Scalar }
import ./budget { Budget }
import ./fast/measuring { largest_in_rows }
import ./fast/updates { pass_room }
import ./form { Update }
import ./grid { Grid, is_fast }
import ./precision { is_exact }

// For each term, what its column would be divided by and its row multiplied by. A term that's zero
// or isn't finite comes out as 0 or NaN after that, and so is never the largest.
pub fn balances_of<T: Scalar>(update: Update<T>, budget: Budget) -> List<F64> {
  rank = update.tall.columns
  if is_exact<T>() or budget.is_dry_run or rank == 1 { return List.filled(rank, 1.0) }

  (us, vs) = (row_sizes(update.tall.transposed(), budget), row_sizes(update.wide, budget))
  List.filled_by(rank, k => us[k].sqrt() / vs[k].sqrt())
}

fn row_sizes<T: Scalar>(grid: Grid<T>, budget: Budget) -> List<F64> {
  if is_fast<T>(grid.columns, budget) and pass_room(grid.rows) <= budget.limit {
    return largest_in_rows(grid.view(), budget.limit)
  }

  List.filled_by(grid.rows, k => grid.row_range(k, 1).largest())
}

// How large the correction could be where that row meets that column.
pub fn correction_size<T: Scalar>(update: Update<T>, balances: [F64], at: Size) -> F64 {
  var u = 0.0, v = 0.0
  for k, balance in balances {
    own_u = update.tall.at(at, k).magnitude() * (1.0 / balance)
    own_v = update.wide.at(k, at).magnitude() * balance
    if own_u > u { u = own_u }
    if own_v > v { v = own_v }
  }

  u * v
}
