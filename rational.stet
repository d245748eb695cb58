// Exact fractions of any size.

pub module

import big { Integer }
import ./scalar { Field, Scalar }

// A fraction in lowest terms with a positive denominator, so that equal values have equal fields.
pub type Rational { pub readonly numerator: Integer, pub readonly denominator: Integer }

pub Rational is Equal

pub Rational is Shown {
  fn text(self) -> Text {
    if is_one(@denominator) { "{@numerator}" } else { "{@numerator}/{@denominator}" }
  }
}

pub fn Rational.new(numerator: Int, denominator: Int = 1) -> Rational {
  require denominator != 0

  reduced(Integer.from_int(numerator), Integer.from_int(denominator))
}

// Returns none if the denominator is zero.
pub fn Rational.of(numerator: Integer, denominator: Integer) -> Rational? {
  if denominator.is_zero() { none } else { reduced(numerator, denominator) }
}

// Returns the nearest float, or none if the fraction is too large for one.
pub fn Rational.to_float(self) -> F64? { @numerator.divide_to_float(@denominator) }

pub Rational is Scalar, Field {
  fn from_int(n: Int) -> Rational { Rational(n) }

  fn add(self, other: Rational) -> Rational {
    reduced(
      @numerator.mul(other.denominator).add(other.numerator.mul(@denominator)),
      @denominator.mul(other.denominator),
    )
  }

  fn sub(self, other: Rational) -> Rational {
    @add(Rational { numerator: other.numerator.neg(), denominator: other.denominator })
  }

  fn mul(self, other: Rational) -> Rational {
    reduced(@numerator.mul(other.numerator), @denominator.mul(other.denominator))
  }

  fn div(self, divisor: Rational) -> Rational {
    if divisor.is_zero() { panic("a fraction was divided by zero") }
    reduced(@numerator.mul(divisor.denominator), @denominator.mul(divisor.numerator))
  }

  fn is_zero(self) -> Bool { @numerator.is_zero() }
}

fn is_one(n: Integer) -> Bool { n.to_int() == 1 }

fn reduced(take numerator: Integer, take denominator: Integer) -> Rational {
  if is_one(denominator) { return Rational { numerator, denominator } }

  // The common factor has the denominator's sign, so dividing by it leaves that positive.
  gcd = numerator.magnitude.gcd(denominator.magnitude)
  common = Integer.from_sign_and_magnitude(denominator.negative, gcd)
  Rational { numerator: quotient(numerator, common), denominator: quotient(denominator, common) }
}

fn quotient(n: Integer, divisor: Integer) -> Integer {
  division = n.div_rem_truncated(divisor) else panic("a denominator is never zero")
  division.quotient
}
