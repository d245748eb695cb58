// A correction's units, and how its size is shared between its column and its row, mustn't matter.

import ../scalar { Field }
import ../structured { Matrix }
import ./digits { check_determinant, has_digits }

const size = 1000
const limit = 20 * size

fn spike<T: Field + Float + Ordered>(length: Size, at: Int, entry: F64) -> List<T> {
  List.filled_by(length, i => T(if i == at { entry } else { 0.0 }))
}

type Making = changed | in_the_column | in_the_row

// Its condition number is under 4, and `d` only sets its units.
fn corrected<T: Field + Float + Ordered>(d: F64, making: Making) -> Matrix<T> {
  (each_entry, difference) = (d / F64(size), d / 2.0 - d / F64(size))
  a = Matrix.diagonal(List.filled(size, T(d)))
    .plus(Matrix.low_rank([List.filled(size, T(1.0))], [List.filled(size, T(each_entry))]), limit)
  (u, v) = match making {
    :changed => return a.with_entry(58, 59, T(d / 2.0), limit)
    :in_the_column => (difference, 1.0)
    :in_the_row => (1.0, difference)
  }

  a.plus(Matrix.low_rank([spike<T>(size, 58, u)], [spike<T>(size, 59, v)]), limit)
}

fn check_in_units<T: Field + Float + Ordered>(d: F64, making: Making) {
  c = corrected<T>(d, making)
  expect has_digits(c.inverse(limit).at(58, 58, limit), 0.9997494375 / d)
  expect has_digits(c.solve(spike<T>(size, 58, 1.0), limit)[58], 0.9997494375 / d)
  check_determinant(c, 0.6929 + F64(size) * d.ln(), limit)
}

test "a changed matrix is solved in any units" {
  set_time_limit(120s)
  (power, making) = (each(-15..=15), each(Making.all))
  check_in_units<F64>(10.0.powi(power), making)
  if power.abs() <= 10 { check_in_units<F32>(10.0.powi(power), making) }
}
