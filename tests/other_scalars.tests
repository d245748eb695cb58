// The package with scalars other than those that the main tests use.

import big { Integer }
import random
import ../scalar { Field, Scalar }
import ../structured { Matrix }
import ./samples { no_limit, sample }

test "integers can do all that needs no division" (seed: u64) {
  var rng = random.new(seed)
  expect sample<Integer>(6, 8, 3, edit rng).agrees()
}

test "single-precision floats solve a large sum" {
  u = List.filled_by(10_000, i => F32(i % 3) / 100.0)
  a = Matrix<F32>.identity(10_000).plus(Matrix.low_rank([u], [u]), no_limit)
  x = List.filled(10_000, F32(1))
  expect a.solve(a.apply(x, no_limit), no_limit).all(found => (found - 1.0).abs() < 1e-5)
}

// A user's own scalar.
data Complex { re: F64, im: F64 }
Complex is vector (re as real)

fn Complex.times(self, other: Complex) -> Complex {
  Complex { re: @re * other.re - @im * other.im, im: @re * other.im + @im * other.re }
}

fn Complex.over(self, other: Complex) -> Complex { self * other.conj() / other.squared_size() }
fn Complex.conj(self) -> Complex { Complex { re: @re, im: -@im } }
fn Complex.squared_size(self) -> F64 { @re * @re + @im * @im }
fn Complex.sqrt(self) -> Complex { panic("the package takes no square roots") }

Complex is Scalar, Field {
  epsilon = F64.epsilon()

  fn from_int(n: Int) -> Complex { Complex { re: F64(n), im: 0.0 } }
  fn add(self, other: Complex) -> Complex { self + other }
  fn sub(self, other: Complex) -> Complex { self - other }
  fn mul(self, other: Complex) -> Complex { self * other }
  fn div(self, divisor: Complex) -> Complex { self / divisor }
  fn is_zero(self) -> Bool { @re == 0.0 and @im == 0.0 }
  fn magnitude(self) -> F64 { @squared_size().sqrt() }
}

test "a user's complex numbers work as the built-in floats do" {
  (one, i) = (Complex.from_int(1), Complex { re: 0.0, im: 1.0 })
  ones = List.filled(4, one)
  a = Matrix.diagonal(List.filled(4, i * 4.0)).plus(Matrix.low_rank([ones], [ones]), no_limit)

  // This limit is too small for the full matrix, so these go by Woodbury's identity.
  expect a.determinant(15) == Complex { re: 256.0, im: -256.0 }
  expect a.solve(ones, 15) == List.filled(4, Complex { re: 0.125, im: -0.125 })

  log = Matrix.diagonal([i * 2.0].list()).log_determinant(no_limit)
  expect log.sign == i and log.log_magnitude == 2.0.ln()
}
