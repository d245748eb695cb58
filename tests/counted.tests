// Scalars that tally their own arithmetic, to measure the work that a call really does.

import ../scalar { Field, Scalar }
import ./samples { Wide }

pub port Tally {
  count()
  total() -> Int
}

pub shared type Counter { operations: Int = 0 }

pub fn Counter.new() -> Counter { Counter {} }

pub Counter is Tally {
  fn count(edit self) { @operations += 1 }
  fn total(self) -> Int { @operations }
}

pub fn work_of<R, E>(call: fn() -> R fails E) -> i128 fails E {
  before = Tally.total()
  _ = call()
  Tally.total() - before
}

pub data Counted { number: Wide }

fn counted(number: Wide) -> Counted {
  Tally.count()
  Counted { number }
}

pub Counted is Scalar, Field {
  fn from_int(n: Int) -> Counted { Counted { number: Wide.new(n) } }
  fn add(self, other: Counted) -> Counted { counted(@number.add(other.number)) }
  fn sub(self, other: Counted) -> Counted { counted(@number.sub(other.number)) }
  fn mul(self, other: Counted) -> Counted { counted(@number.mul(other.number)) }
  fn div(self, divisor: Counted) -> Counted { counted(@number.div(divisor.number)) }
  fn is_zero(self) -> Bool { @number.is_zero() }
}

// One that rounds, so that the package probes its shortcuts and refines its solutions.
pub data CountedFloat { number: F64 }

fn counted_float(number: F64) -> CountedFloat {
  Tally.count()
  CountedFloat { number }
}

// A determinant is kept in range by this factor, which an estimate doesn't count.
fn rescaled_or_counted(number: F64, by: CountedFloat) -> CountedFloat {
  if by.number == 65_536.0 { CountedFloat { number } } else { counted_float(number) }
}

pub CountedFloat is Scalar, Field {
  epsilon = F64.epsilon()

  fn from_int(n: Int) -> CountedFloat { CountedFloat { number: F64(n) } }
  fn add(self, other: CountedFloat) -> CountedFloat { counted_float(@number + other.number) }
  fn sub(self, other: CountedFloat) -> CountedFloat { counted_float(@number - other.number) }

  fn mul(self, other: CountedFloat) -> CountedFloat {
    rescaled_or_counted(@number * other.number, other)
  }

  fn div(self, divisor: CountedFloat) -> CountedFloat {
    rescaled_or_counted(@number / divisor.number, divisor)
  }

  fn is_zero(self) -> Bool { @number == 0.0 }
  fn magnitude(self) -> F64 { @number.abs() }
}
