import random
import ../structured { BadShape, Matrix, TooLarge }
import ./samples { Wide, any_size, blocks, dense, diagonal, kronecker, no_limit, repeatedly }

test "products of block and Kronecker matrices equal the full ones" (seed: u64) {
  repeatedly(seed, (edit rng) => {
    (m, k, n) = (1 + any_size(edit rng), 12, 1 + any_size(edit rng))
    expect blocks<Wide>(m, k, 1, edit rng).times(blocks<Wide>(k, n, 1, edit rng)).agrees()

    a = kronecker<Wide>(m, k, 1, edit rng).times(diagonal<Wide>(k, edit rng))
    expect a.times(kronecker<Wide>(k, k, 1, edit rng).times(kronecker<Wide>(k, n, 1, edit rng)))
      .agrees()
  })
}

test "products keep their structure" {
  ones = List.filled(100, 1.0)
  d = Matrix.diagonal(ones)
  updated = d.plus(Matrix.low_rank([ones], [ones]), 300)
  expect "{updated.times(updated, 500)}" == "sum(diagonal 100, rank-2 100x100)"

  small = Matrix.dense(List.filled(10, ones[..10].list()))
  tiled = Matrix.kronecker(small, small)
  expect "{tiled.times(tiled, 200)}" == "kronecker(dense 10x10, dense 10x10)"
  expect "{d.times(tiled, 300).times(d, 400).times(d, 400)}"
    == "product(diagonal 100, {tiled}, diagonal 100)"

  row = Matrix.dense([ones])
  expect "{row.transposed().times(row, 200)}" == "rank-1 100x100"
  expect row.times(row.transposed(), 1).to_rows(1) == [[100.0]]
}

test "a block diagonal stays one" {
  var rng = random.new(1)
  block = dense<Wide>(3, 3, edit rng).matrix
  a = Matrix.block_diagonal([block, block])
  expect "{diagonal<Wide>(6, edit rng).matrix.times(a, 18).times(a, 18)}" == "{a}"
  expect a.times(a, 17) fails TooLarge { operation: :product, needed: 18, .. }
}

test "repeated squaring never takes more room than the full matrix" {
  var rng = random.new(1)
  var a = dense<Wide>(3, 3, edit rng).kronecker(dense<Wide>(4, 4, edit rng))
  a = a.plus(diagonal<Wide>(12, edit rng))
  for _ in 0..20 { a = a.times(a) }
  expect a.agrees() and a.matrix.stored() == 144
}

test "matrices that don't meet aren't multiplied" {
  expect Matrix<F64>.zero(2, 3).times(Matrix<F64>.zero(2, 3), no_limit) fails BadShape { .. }
}
