// Whole numbers modulo a prime. They're exact, and unlike fractions they never grow.

pub module

import ./scalar { Field, Scalar }

// A number modulo p, as in Modular<1_000_000_007>. Division panics if p isn't prime and the divisor
// shares a factor with it.
pub type Modular<p> { pub readonly value: Int } where 0 <= value < p

Modular is Equal

pub Modular<p> is Shown {
  fn text(self) -> Text { "{@value}" }
}

pub fn Modular.new(n: Int) -> Modular<p> {
  require p >= 2

  Modular { value: n.floor_mod(p) }
}

pub Modular<p> is Scalar, Field {
  fn from_int(n: Int) -> Modular<p> { Modular<p>.new(n) }

  fn add(self, other: Modular<p>) -> Modular<p> {
    claim result.value == (@value + other.value) % p

    room = p - other.value
    Modular { value: if @value >= room { @value - room } else { @value + other.value } }
  }

  fn sub(self, other: Modular<p>) -> Modular<p> {
    claim (result.value + other.value) % p == @value

    difference = @value - other.value
    Modular { value: if difference < 0 { difference + p } else { difference } }
  }

  fn mul(self, other: Modular<p>) -> Modular<p> {
    claim result.value == @value * other.value % p

    // The narrow product is several times as fast.
    if p <= 1 << 31 { return Modular { value: @value * other.value % p } }
    Modular { value: Int(i128(@value) * i128(other.value) % i128(p)) }
  }

  fn div(self, divisor: Modular<p>) -> Modular<p> { @mul(divisor.reciprocal()) }
  fn is_zero(self) -> Bool { @value == 0 }
}

// This is Euclid's extended algorithm. Each remainder is its multiplier times self, modulo p.
fn Modular.reciprocal(self) -> Modular<p> {
  var remainder = p, next_remainder = @value, multiplier = 0, next_multiplier = 1
  while next_remainder > 0 {
    decreases next_remainder

    quotient = remainder / next_remainder
    (remainder, next_remainder) = (next_remainder, remainder % next_remainder)
    (multiplier, next_multiplier) = (next_multiplier, multiplier - quotient * next_multiplier)
  }

  if remainder != 1 { panic("the divisor is zero, or the modulus isn't prime") }
  Modular<p>.new(multiplier)
}
