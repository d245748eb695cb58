// What the package needs from the numbers in a matrix. To use a type of your own, give it a line
// for Scalar, and one for Field if it can divide.

pub module

import big

// A number that can be added and multiplied. Multiplication has to be commutative, since the
// identities for Kronecker products and determinants depend on that.
pub trait Scalar: Copy + Owned + Equal {
  from_int(n: Int) -> Self
  add(self, other: Self) -> Self
  sub(self, other: Self) -> Self
  mul(self, other: Self) -> Self
  is_zero(self) -> Bool
}

// A Scalar that can also be divided, as inverses, solutions and determinants need. An exact type
// only gives `div`. One that rounds has to give `epsilon` and `magnitude` too.
pub trait Field: Scalar {
  // The gap between 1 and the next number, or 0 if the type is exact.
  const epsilon: F64 = 0.0

  // The package never passes a divisor of zero.
  div(self, divisor: Self) -> Self

  // The absolute value, which is used to choose pivots. Any nonzero pivot suits an exact type.
  magnitude(self) -> F64 {
    if @is_zero() { 0.0 } else { 1.0 }
  }
}

pub F64 is Scalar, Field {
  epsilon = F64.epsilon()

  fn from_int(n: Int) -> F64 { F64(n) }
  fn add(self, other: F64) -> F64 { self + other }
  fn sub(self, other: F64) -> F64 { self - other }
  fn mul(self, other: F64) -> F64 { self * other }
  fn div(self, divisor: F64) -> F64 { self / divisor }
  fn is_zero(self) -> Bool { self == 0.0 }
  fn magnitude(self) -> F64 { @abs() }
}

pub F32 is Scalar, Field {
  epsilon = F64(F32.epsilon())

  fn from_int(n: Int) -> F32 { F32(n) }
  fn add(self, other: F32) -> F32 { self + other }
  fn sub(self, other: F32) -> F32 { self - other }
  fn mul(self, other: F32) -> F32 { self * other }
  fn div(self, divisor: F32) -> F32 { self / divisor }
  fn is_zero(self) -> Bool { self == 0.0 }
  fn magnitude(self) -> F64 { F64(@abs()) }
}

pub big.Integer is Scalar {
  fn from_int(n: Int) -> big.Integer { big.Integer.from_int(n) }
  fn add(self, other: big.Integer) -> big.Integer { @add(other) }
  fn sub(self, other: big.Integer) -> big.Integer { @sub(other) }
  fn mul(self, other: big.Integer) -> big.Integer { @mul(other) }
  fn is_zero(self) -> Bool { @is_zero() }
}
