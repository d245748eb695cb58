// A scalar that tallies its own arithmetic, to measure the work that a call really does.

import ../scalar { Field, Scalar }
import ./samples { Wide }

pub port Tally {
  count()
  total() -> Int
}

pub shared type Counter { operations: Int = 0 }

pub fn Counter.new() -> Counter { Counter {} }

pub Counter is Tally {
  fn count(edit self) { @operations += 1 }
  fn total(self) -> Int { @operations }
}

pub data Counted { number: Wide }

fn counted(number: Wide) -> Counted {
  Tally.count()
  Counted { number }
}

pub Counted is Scalar, Field {
  fn from_int(n: Int) -> Counted { Counted { number: Wide.new(n) } }
  fn add(self, other: Counted) -> Counted { counted(@number.add(other.number)) }
  fn sub(self, other: Counted) -> Counted { counted(@number.sub(other.number)) }
  fn mul(self, other: Counted) -> Counted { counted(@number.mul(other.number)) }
  fn div(self, divisor: Counted) -> Counted { counted(@number.div(divisor.number)) }
  fn is_zero(self) -> Bool { @number.is_zero() }
}
