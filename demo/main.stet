// A program that uses the package: two systems of a million equations, and one with exact
// fractions.

import ../rational { Rational }
import ../structured { Matrix, TooLarge }

// No matrix or array may hold more than five million numbers.
const limit = 5_000_000

// A million sensors each have their own noise, and all share one drift.
fn sensors() {
  noise = Matrix.diagonal(List.filled_by(1_000_000, i => 1.0 + F64(i % 10)))
  drift = List.filled(1_000_000, 0.01)
  covariance = noise.plus(Matrix.low_rank([drift], [drift]), limit)
  Console.print("covariance: {covariance}")
  Console.print("solving will take {covariance.estimate_solve(limit).operations} operations")

  weights = covariance.solve(List.filled(1_000_000, 1.0), limit)
  Console.print("first weight: {weights[0].to_fixed(6)}")
  Console.print("log determinant: {covariance.log_determinant(limit).log_magnitude.to_fixed(2)}")
  Console.print("inverse: {covariance.inverse(limit)}")
}

// A blur of a 100x100x100 volume is the same small blur along each axis.
fn blur() {
  axis = Matrix.dense(List.filled_by(100, i => List.filled_by(100, j => 0.5.powi((i - j).abs()))))
  volume = Matrix.kronecker(axis, Matrix.kronecker(axis, axis))
  Console.print("unblur: {volume.inverse(limit)}")

  // No identity inverts this sum, so it would have to be written out.
  damping = Matrix.diagonal(List.filled_by(1_000_000, i => 1.0 + F64(i % 10)))
  damped = volume.plus(damping, limit)
  _ = damped.inverse(limit) catch TooLarge(blocked) {
    Console.print("{blocked}")
    return
  }
}

fn fractions() {
  hilbert = Matrix.dense(List.filled_by(3, i => List.filled_by(3, j => Rational(1, i + j + 1))))
  weights = Matrix.diagonal([Rational(1, 2), Rational(3), Rational(5)].list())
  chain = [hilbert, weights, weights]
  Console.print("order: {Matrix.grouping(chain, limit)}")
  Console.print("determinant: {Matrix.product(chain, limit).determinant(limit)}")
}

fn main() {
  sensors()
  blur()
  fractions()
}
