// The choices that steer how a form is factored, and what's found in doing so. The choices are
// passed down by value, so what one level chooses for those below it never has to be undone.

import ./budget { Budget }

// How to solve a sum of two Kronecker products, where more than one way fits the limit.
pub type Way = in_full | by_blocks | by_triangles

pub data Approach {
  way: Way = :in_full,
  is_lenient: Bool = false,   // Whether to take a shortcut that only just fails its probe.
  is_retried: Bool = false,   // Whether a level above will try again if this one is blocked.
  is_inverted: Bool = false,  // Whether a level above needs the inverse of this one's form.
}

// Whether this level may try again if it's blocked. If every level did, each could double the work.
// A dry run takes every pivot to be usable, so it has nothing to gain.
pub fn Approach.may_retry(self, budget: Budget) -> Bool {
  not budget.is_dry_run and not @is_retried
}

// Whether the form that's being factored will be inverted, and not just solved.
pub fn Approach.will_invert(self, budget: Budget) -> Bool {
  budget.operation is :inverse or @is_inverted
}

// What factoring met on the way. It goes back up to the caller even if the call is then blocked.
pub data Findings {
  has_near_miss: Bool = false,  // Whether a shortcut was dropped that only just failed its probe.
}
