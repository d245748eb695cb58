// A changed entry has the caller's value, whatever was there before.

import ../structured { Matrix, TooLarge }
import ./digits { has_digits }
import ./grids { second_difference }

const nan = 0.0 / 0.0

fn grid(side: Size) -> Matrix<F64> {
  Matrix.kronecker_sum(second_difference<F64>(side), second_difference<F64>(side))
}

test "a penalty is taken off a grid's cell" {
  (limit, ones) = (6000, List.filled(144, 1.0))
  penalty = each(1e8, 1e18, F64.infinity(), nan)
  a = grid(12).with_entry(78, 78, penalty, limit).with_entry(78, 78, 4.1, limit)
  expect has_digits(a.at(78, 78, limit), 4.1)
  expect a.solve(ones, limit) == grid(12).with_entry(78, 78, 4.1, limit).solve(ones, limit)
}

test "a huge entry that was built in is changed rightly, or the change is refused" {
  huge = 2.0.powi(31)
  e = List.filled_by(12, i => if i == 0 { huge } else { 0.0 })
  a = Matrix.diagonal(List.filled(12, 2.0))
    .plus(Matrix.low_rank([e], [e]), 1000)
    .with_entry(0, 0, 3.0, 1000)
  expect a.at(0, 0, 1000) == 3.0 and a.determinant(1000) == 6144.0

  k = Matrix.kronecker(
    Matrix<F64>.diagonal([huge, 2.0, 2.0]),
    Matrix<F64>.diagonal([huge, 2.0, 2.0, 2.0]),
  )
  changed = k.with_entry(0, 0, 3.0, 1000) catch TooLarge { operation: :change, .. } { return }
  expect changed.at(0, 0, 1000) == 3.0
}
