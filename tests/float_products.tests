// A product of floats has to keep about half of the digits that applying its factors in turn does.

import ../structured { Matrix }

const limit = 100_000

// The inverse of a matrix that's nearly the identity. Its two terms are about 1/t, and cancel.
fn weak_inverse(size: Size, t: F64) -> Matrix<F64> {
  first = List.filled_by(size, i => if i == 0 { 1.0 } else { 0.0 })
  base = Matrix.block_diagonal([Matrix<F64>.diagonal([t]), Matrix<F64>.identity(size - 1)])
  base.plus(Matrix.low_rank([first], [first]), limit).inverse(limit)
}

test "powers of an inverse whose terms cancel are right" {
  (t, squared, cubed) =
    each((0.000001, 0.2999994000, 0.2999991000), (2.0.powi(-22), 0.2999998569, 0.2999997854))
  v = weak_inverse(1000, t)
  for (power, first) in [(v.times(v, limit), squared), (Matrix.product([v, v, v], limit), cubed)] {
    image = power.apply(List.filled(1000, 0.3), limit)
    expect (image[0] - first).abs() <= 2e-8
    expect image[1..].all(entry => entry == 0.3)
  }
}

test "a Kronecker product that's too large for any vector is still squared factor by factor" {
  block = Matrix<F64>.dense([[2.0, 1.0], [1.0, 1.0]])
  var k = block
  for _ in 1..40 { k = Matrix.kronecker(block, k) }
  square = k.times(k, 1000)
  expect square.stored() == 160 and "{square}" == "{k}"
}
