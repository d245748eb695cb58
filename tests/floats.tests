import ../structured { Matrix, OutOfRange }
import ./samples { no_limit }

fn is_close(x: F64, expected: F64) -> Bool { (x - expected).abs() <= 1e-12 * expected.abs() }

test "a determinant doesn't overflow on the way to an ordinary answer" {
  a = Matrix<F64>.diagonal([1e300, 1e300, -3.0, 1e-300, 1e-300])
  expect is_close(a.determinant(no_limit), -3.0)

  large = Matrix<F32>.identity(1000).scaled(4.0, 1)
  expect Matrix.kronecker(large, Matrix<F32>.diagonal([0.125, 0.5])).determinant(no_limit) == 1.0
}

test "a determinant that doesn't fit is given by its logarithm" {
  scale = each(1e200, 1e-200)
  a = Matrix<F64>.identity((1 << 40) + 1).scaled(-scale, 1)
  expect a.determinant(no_limit) fails OutOfRange {}

  log = a.log_determinant(no_limit)
  expect log.sign == -1.0 and is_close(log.log_magnitude, F64(a.rows()) * scale.ln())
}

test "a singular matrix's determinant is zero" {
  a = Matrix<F64>.diagonal([1.0, 0.0])
  expect a.determinant(no_limit) == 0.0
  expect a.log_determinant(no_limit).sign == 0.0
  expect a.log_determinant(no_limit).log_magnitude == -F64.infinity()
}
