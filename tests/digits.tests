// Compares float answers with the right ones.

import ../scalar { Field }
import ../structured { Matrix }
import ./samples { no_limit }

// How many digits any answer has to keep: seven with 64 bits, and three with 32.
pub fn allowed_error<T: Field>() -> F64 {
  if T.epsilon < 1e-10 { 5e-8 } else { 5e-4 }
}

pub fn has_digits<T: Field + Float + Ordered>(found: T, expected: F64) -> Bool {
  (F64(found) - expected).abs() <= allowed_error<T>() * expected.abs()
}

pub fn is_close(x: F64, expected: F64) -> Bool { (x - expected).abs() <= 1e-12 * expected.abs() }

pub fn is_within(found: [F64], expected: [F64], error: F64) -> Bool {
  List.filled_by(found.size, i => found[i] - expected[i]).all(gap => gap.abs() <= error)
}

pub fn largest(xs: [F64]) -> F64 { xs.map(x => x.abs()).max() else 0.0 }

pub fn known_answer<T: Field>(size: Size) -> List<T> {
  List.filled_by(size, i => T.from_int(1 + i % 7))
}

// The error is measured against the known answer's largest entry.
fn check_is_known<T: Field + Float + Ordered>(found: [T]) {
  for i, entry in found {
    expect (F64(entry) - F64(1 + i % 7)).abs() <= 7.0 * allowed_error<T>()
  }
}

pub fn check_solution<T: Field + Float + Ordered>(a: Matrix<T>, limit: Size) {
  check_is_known(a.solve(a.apply(known_answer<T>(a.rows()), no_limit), limit))
}

pub fn check_inverse<T: Field + Float + Ordered>(a: Matrix<T>, limit: Size) {
  check_is_known(a.inverse(limit).apply(a.apply(known_answer<T>(a.rows()), no_limit), no_limit))
}

// The determinant has to be positive, and have this logarithm.
pub fn check_determinant<T: Field + Float + Ordered>(a: Matrix<T>, log: F64, limit: Size) {
  found = a.log_determinant(limit)
  expect F64(found.sign) == 1.0
  expect (found.log_magnitude - log).abs() <= if T.epsilon < 1e-10 { 0.001 } else { 0.01 }
}

// Refining should leave a solution in 64 bits far more than seven digits.
pub fn check_solves_closely(a: Matrix<F64>, limit: Size) {
  x = known_answer<F64>(a.rows())
  for i, found in a.solve(a.apply(x, limit), limit) { expect (found - x[i]).abs() <= 1e-10 }
}

// Solves for a known answer by `solve` and by `inverse`, neither of which may exceed the limit.
pub fn check_recovers(a: Matrix<F64>, limit: Size) {
  check_solves_closely(a, limit)
  x = known_answer<F64>(a.rows())
  b = a.apply(x, limit)
  for i, found in a.inverse(limit).apply(b, limit) { expect (found - x[i]).abs() <= 1e-6 }
}
