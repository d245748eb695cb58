// Holds one call to its size limit, and counts its work.
//
// An estimate is a dry run of the real code: it takes the same steps and charges the same budget,
// but makes blank grids and does no arithmetic. So there's no second cost model to keep in step.

import ./problems { Operation, TooLarge }

pub type Budget {
  operation: Operation,
  pub readonly limit: Size,
  pub readonly is_dry_run: Bool,
  pub readonly operations: i128 = 0,
  pub readonly largest: Size = 0,
}
  claim @largest <= @limit
  claim every method {
    @limit == old @limit and @operation == old @operation and @is_dry_run == old @is_dry_run
  }

pub fn Budget.new(operation: Operation, limit: Size) -> Budget {
  Budget { operation, limit, is_dry_run: false }
}

// Returns an unspent budget with the same limit, for finding what something would cost.
pub fn Budget.dry_run(self) -> Budget {
  Budget { operation: @operation, limit: @limit, is_dry_run: true }
}

// Asks for room for one matrix or array. The step is only described if it's refused.
pub fn Budget.reserve(edit self, needed: i128, step: fn() -> Text) fails TooLarge {
  claim fails == (needed > old @limit)
  claim if fails TooLarge(blocked) {
    blocked.operation == @operation and blocked.needed == needed and blocked.limit == @limit
  }

  claim if succeeds { @largest == max(old @largest, needed) }

  if needed > @limit {
    fail TooLarge { operation: @operation, step: step(), needed, limit: @limit }
  }

  if needed > @largest { @largest = Int(needed) }
}

pub fn Budget.charge(edit self, operations: i128) { @operations += operations }

// Counts a step whose largest array is already known to fit.
pub fn Budget.spend(edit self, operations: i128, needed: i128) {
  require needed <= @limit
  claim @largest == max(old @largest, needed)

  if needed > @largest { @largest = Int(needed) }
  @charge(operations)
}

// The number of entries in a full matrix, which may not fit an Int.
pub fn area(rows: Size, columns: Size) -> i128 { i128(rows) * i128(columns) }
