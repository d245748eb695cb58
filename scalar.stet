// What the package needs from the numbers in a matrix. To use a type of your own, give it a line
// for Scalar, and one for Field if it can divide.

pub module

import big
import ./core/fast/machine { Machine }

// A number that can be added and multiplied. Multiplication has to be commutative, since the
// identities for Kronecker products and determinants depend on that.
pub trait Scalar: Copy + Owned + Equal {
  from_int(n: Int) -> Self
    claim if Self.is_integer { result.as_integer() == n }

  add(self, other: Self) -> Self
    claim if Self.is_integer { result.as_integer() == @as_integer() + other.as_integer() }

  sub(self, other: Self) -> Self
    claim if Self.is_integer { result.as_integer() == @as_integer() - other.as_integer() }

  mul(self, other: Self) -> Self
    claim if Self.is_integer { result.as_integer() == @as_integer() * other.as_integer() }

  is_zero(self) -> Bool

  // A type that rounds has to give these two, and an exact one leaves them out. The first is the
  // gap between 1 and the next number.
  const epsilon: F64 = 0.0

  // The absolute value, which is used to choose pivots and to notice lost digits.
  magnitude(self) -> F64 {
    if @is_zero() { 0.0 } else { 1.0 }
  }

  // Leave the rest out. The identities are proved for integers, and this is how proofs read one.
  const is_integer: Bool = false
  spec as_integer(self) -> Int { 0 }

  // This is how the package's floats and modular numbers reach its vector code:
  // each is its own twin, so nothing is converted.
  const has_machine_twin: Bool = false
  type MachineTwin: Machine = F64

  as_machine_twins(_numbers: [Self]) -> [Self.MachineTwin] { panic("it has no twin") }

  into_machine_twins(take _numbers: List<Self>) -> List<Self.MachineTwin> {
    panic("it has no twin")
  }

  from_machine_twins(take _numbers: List<Self.MachineTwin>) -> List<Self> {
    panic("it has no twin")
  }
}

// A Scalar that can also be divided, as inverses, solutions and determinants need.
pub trait Field: Scalar {
  // The package never passes a divisor of zero.
  div(self, divisor: Self) -> Self
}

pub F64 is Scalar, Field {
  epsilon = F64.epsilon()
  has_machine_twin = true
  MachineTwin = F64

  fn as_machine_twins(numbers: [F64]) -> [F64] { numbers }
  fn into_machine_twins(take numbers: List<F64>) -> List<F64> { numbers }
  fn from_machine_twins(take numbers: List<F64>) -> List<F64> { numbers }
  fn from_int(n: Int) -> F64 { F64(n) }
  fn add(self, other: F64) -> F64 { self + other }
  fn sub(self, other: F64) -> F64 { self - other }
  fn mul(self, other: F64) -> F64 { self * other }
  fn div(self, divisor: F64) -> F64 { self / divisor }
  fn is_zero(self) -> Bool { self == 0.0 }
  fn magnitude(self) -> F64 { @abs() }
}

pub F32 is Scalar, Field {
  epsilon = F64(F32.epsilon())
  has_machine_twin = true
  MachineTwin = F32

  fn as_machine_twins(numbers: [F32]) -> [F32] { numbers }
  fn into_machine_twins(take numbers: List<F32>) -> List<F32> { numbers }
  fn from_machine_twins(take numbers: List<F32>) -> List<F32> { numbers }
  fn from_int(n: Int) -> F32 { F32(n) }
  fn add(self, other: F32) -> F32 { self + other }
  fn sub(self, other: F32) -> F32 { self - other }
  fn mul(self, other: F32) -> F32 { self * other }
  fn div(self, divisor: F32) -> F32 { self / divisor }
  fn is_zero(self) -> Bool { self == 0.0 }
  fn magnitude(self) -> F64 { F64(@abs()) }
}

pub big.Integer is Scalar {
  is_integer = true

  spec fn as_integer(self) -> Int { @value() }
  fn from_int(n: Int) -> big.Integer { big.Integer.from_int(n) }
  fn add(self, other: big.Integer) -> big.Integer { @add(other) }
  fn sub(self, other: big.Integer) -> big.Integer { @sub(other) }
  fn mul(self, other: big.Integer) -> big.Integer { @mul(other) }
  fn is_zero(self) -> Bool { @is_zero() }
}
