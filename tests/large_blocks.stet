// Solves and inverts block matrices that have up to a million rows.

import ../scalar { Field }
import ../structured { Matrix }
import ./checks { Exact, check, check_digits, timed }
import ./grids { by_entries }

fn constant(size: Size, entry: F64) -> Matrix<F64> { Matrix.diagonal(List.filled(size, entry)) }

fn tiny_entry() {
  (n, limit) = (500_000, 20_000_000)
  d = Matrix.diagonal(List.filled_by(n, i => if i == 0 { 1e-10 } else { 2.0 }))
  v = Matrix.blocks([[d, constant(n, 0.7)], [constant(n, -0.9), constant(n, 0.6)]]).inverse(limit)
  check(v.stored() == 4 * n, "the inverse is four diagonals")
  check_digits(v.at(0, 0, limit), 0.9523809523)
}

fn tridiagonal<T: Field>(count: Size, on: Matrix<T>, beside: Matrix<T>) -> Matrix<T> {
  zero = Matrix<T>.zero(on.rows(), on.rows())
  Matrix.blocks(List.filled_by(count, i => List.filled_by(count, j => {
    if i == j { on } else if (i - j).abs() == 1 { beside } else { zero }
  })))
}

fn check_log_determinant(a: Matrix<F64>, expected: F64, limit: Size) {
  found = a.log_determinant(limit)
  check(found.sign == 1.0 and (found.log_magnitude - expected).abs() <= 0.001, "log determinant")
}

fn diagonal_blocks() {
  (a, limit) = (tridiagonal(1000, constant(1000, 4.0), constant(1000, -1.0)), 60_000_000)
  x = a.solve(List.filled(a.rows(), 1.0), limit)
  check_digits(x[0], 0.3660254038)
  check_digits(x[500_000], 0.5)
  check_log_determinant(a, 1_317_032.401, limit)
  check(a.estimate_solve(limit).largest <= a.stored(), "the solution's estimate")
  check(a.estimate_determinant(limit).largest <= a.stored(), "the determinant's estimate")
}

fn poisson<T: Field>() -> Matrix<T> {
  on = by_entries(10, (i, j) => T.from_int(if i == j { 4 } else { -Int((i - j).abs() == 1) }))
  tridiagonal(500, on, by_entries(10, (i, j) => T.from_int(-Int(i == j))))
}

fn dense_blocks() {
  (float, exact, limit) = (poisson<F64>(), poisson<Exact>(), 3_000_000)
  check_digits(float.solve(List.filled(5000, 1.0), limit)[0], 1.449420506)
  check_log_determinant(float, 5963.641, limit)
  check(exact.solve(List.filled(5000, Exact.new(1)), limit)[0].value == 844_002_955, "solution")
  check(exact.determinant(limit).value == 287_209_394, "determinant")
}

fn main() {
  timed("four diagonals with a tiny entry", tiny_entry)
  timed("a tridiagonal of diagonal blocks", diagonal_blocks)
  timed("a tridiagonal of dense blocks", dense_blocks)
}
