// Well-conditioned matrices in which a single entry of a pivot is tiny.

import ../scalar { Field }
import ../structured { Matrix }
import ./digits { has_digits }

const ordinary = [2.0, 0.7, -0.9, 0.6]

// Four diagonal blocks, of which one has `tiny` in that row.
fn four_diagonals<T: Field + Float + Ordered>(
  size: Size,
  block: Int,
  row: Int,
  tiny: F64,
) -> Matrix<T> {
  parts = List.filled_by(4, k => Matrix.diagonal(List.filled_by(size, i => {
    T(if k == block and i == row { tiny } else { ordinary[k] })
  })))

  Matrix.blocks([parts[..2].list(), parts[2..].list()])
}

test "the inverse of four diagonal blocks is right, though the first has a tiny entry" {
  single = four_diagonals<F32>(1000, 0, 30, 1e-6).inverse(40_000)
  expect has_digits(single.at(30, 30, 1), 0.9524)

  double = four_diagonals<F64>(1000, 0, 415, 1e-11).inverse(40_000)
  expect has_digits(double.at(415, 415, 1), 0.9523809524)
}
