// Holds one call to its size limit, and counts its work.
//
// An estimate is a dry run of the real code: it takes the same steps and charges the same budget,
// but makes blank grids and does no arithmetic. So there's no second cost model to keep in step.

import ./effort { Effort }
import ./problems { Operation, TooLarge, nesting_step }

// No level of a recursion takes more than about 5 KB of stack, and a program has 64 MiB.
pub const deepest_nesting = 11_000

// Lining one matrix up with another copies some of its levels, at about 350 bytes each. Every level
// of a recursion keeps its copies, so they could grow with the square of the depth.
const max_copied_levels = 1_000_000

// How far a recursion has gone down, and what it has on the way.
pub type Descent {
  levels: Size = 0,
  copied: Int = 0,    // The levels that it copied to line forms up.
  finished: Int = 0,  // The parts of the products that wait to be put together.
}

pub type Budget {
  pub readonly operation: Operation,
  pub readonly limit: Size,
  pub readonly is_dry_run: Bool,
  pub readonly operations: i128 = 0,
  pub readonly largest: Size = 0,
  pub readonly descent: Descent = Descent {},

  // How many arrays and forms the call has made. If it's a trial in the search for an order,
  // `search` is that search's effort before it began.
  pub readonly made: Int = 0,
  search: Effort? = none,
}
  claim @largest <= @limit
  claim every method {
    @limit == old @limit and @operation == old @operation and @is_dry_run == old @is_dry_run
  }

pub fn Budget.new(operation: Operation, limit: Size) -> Budget {
  Budget { operation, limit, is_dry_run: false }
}

// Returns an unspent budget with the same limit, for finding what something would cost.
pub fn Budget.dry_run(self) -> Budget {
  Budget { operation: @operation, limit: @limit, is_dry_run: true }
}

// Returns the budget for a dry run that's part of a search.
pub fn Budget.trial(self, search: Effort) -> Budget { Budget { ..@dry_run(), search } }

// Returns an unspent budget for a step that's held to a lower limit.
pub fn Budget.within(self, limit: Size) -> Budget {
  Budget { operation: @operation, limit: min(limit, @limit), is_dry_run: @is_dry_run }
}

// Asks for room for one matrix or array. The step is only described if it's refused.
pub fn Budget.reserve(edit self, needed: i128, step: fn() -> Text) fails TooLarge {
  claim fails == (needed > old @limit)
  claim if fails TooLarge(blocked) {
    blocked.operation == @operation and blocked.needed == needed and blocked.limit == @limit
  }

  claim if succeeds { @largest == max(old @largest, needed) }

  if needed > @limit {
    fail TooLarge { operation: @operation, step: step(), needed, limit: @limit }
  }

  if needed > @largest { @largest = Int(needed) }
  @made += 1
}

pub fn Budget.charge(edit self, operations: i128) { @operations += operations }

// Counts a step whose largest array is already known to fit.
pub fn Budget.spend(edit self, operations: i128, needed: i128) {
  require needed <= @limit
  claim @largest == max(old @largest, needed)

  if needed > @largest { @largest = Int(needed) }
  @charge(operations)
}

// Counts a probe that had a budget of its own. It only makes arrays, which are quicker than forms.
pub fn Budget.absorb(edit self, step: Budget) {
  @spend(step.operations, step.largest)
  @made += step.made / 3
}

// Notes a product that's held until the next `ascend`.
pub fn Budget.keep_parts(edit self, parts: Int) { @descent.finished += parts }

// Stops a trial that's more than its search can afford, now that it has a form with that many
// parts.
pub fn Budget.check_effort(self, parts: Int) fails TooLarge {
  before = @search else return
  held = max(parts, @descent.finished) + @descent.copied
  if before.plus(Effort.of_trial(@made, held)).excess() is some(refusal) { fail refusal }
}

// Fails if a form of this depth, below the levels that the call has gone down, is too deep.
pub fn Budget.check_depth(self, depth: Int) fails TooLarge {
  claim if succeeds { depth <= deepest_nesting }

  needed = @descent.levels + depth
  if needed > deepest_nesting {
    fail TooLarge { operation: @operation, step: nesting_step, needed, limit: deepest_nesting }
  }
}

// Goes a level down into forms of this depth, and returns what to give `ascend`. A recursion that
// only follows the parts of one form needn't do this, since it ends within that form's depth.
pub fn Budget.descend(edit self, depth: Int) -> Descent fails TooLarge {
  @check_depth(depth)
  @made += 1
  above = @descent
  @descent.levels += 1
  above
}

pub fn Budget.ascend(edit self, to: Descent) { @descent = to }

// Goes back to the top, after a failure that left it further down.
pub fn Budget.restart(edit self) { @descent = Descent {} }

// Whether there's room to keep this many more copied levels, until the next `ascend`.
pub fn Budget.keep_copies(edit self, levels: Int) -> Bool {
  @made += levels
  if levels > max_copied_levels - @descent.copied { return false }
  @descent.copied += levels
  true
}

// The number of entries in a full matrix, which may not fit an Int.
pub fn area(rows: Size, columns: Size) -> i128 { i128(rows) * i128(columns) }
