import ../structured { BadShape, Matrix, TooLarge }
import ./samples { Sample, Wide, any_size, identity, no_limit, numbers, repeatedly, sample }

test "any matrix expands and applies as the full one does" (seed: u64) {
  repeatedly(seed, (edit rng) => {
    a = sample<Wide>(any_size(edit rng), any_size(edit rng), 3, edit rng)
    x = numbers<Wide>(a.full.columns, edit rng)
    expect a.agrees()
    expect a.matrix.apply(x, no_limit) == a.full.apply(x)
  })
}

test "a low-rank matrix is a sum of outer products" {
  a = Matrix<F64>.low_rank([[1.0, 2.0]], [[3.0, 4.0, 5.0]])
  expect "{a}" == "rank-1 2x3" and a.stored() == 5
  expect a.to_rows(6) == [[3.0, 4.0, 5.0], [6.0, 8.0, 10.0]]
}

test "lists that don't fit together are refused" {
  expect Matrix<F64>.dense([[1.0], [1.0, 2.0]]) fails BadShape { .. }
  expect Matrix<F64>.low_rank([[1.0], [2.0]], [[1.0]]) fails BadShape { .. }
  expect Matrix<F64>.identity(2).apply([1.0], no_limit) fails BadShape { .. }
}

test "a matrix isn't written out beyond the limit" {
  expect Matrix<F64>.identity(3).to_rows(9).size == 3
  expect Matrix<F64>.identity(3).to_rows(8) fails TooLarge {
    operation: :expansion,
    step: "expanding identity 3",
    needed: 9,
    limit: 8,
  }

  expect Matrix<F64>.zero(1 << 56, 1 << 56).to_rows(no_limit) fails TooLarge { .. }
  expect Matrix<F64>.zero(1 << 56, 0).to_rows(1000) fails TooLarge { .. }
}

test "a Kronecker product repeats the tile in the pattern" {
  a = Matrix.kronecker(Matrix<F64>.dense([[1.0, 10.0]]), Matrix<F64>.diagonal([2.0, 3.0]))
  expect "{a}" == "kronecker(dense 1x2, diagonal 2)"
  expect a.to_rows(8) == [[2.0, 0.0, 20.0, 0.0], [0.0, 3.0, 0.0, 30.0]]
}

test "a Kronecker product is applied in the order that fits the limit" {
  ones = Matrix<F64>.dense([List.filled(100, 1.0)])
  x = List.filled(100, 1.0)
  expect Matrix.kronecker(ones, ones.transposed()).apply(x, 100) == List.filled(100, 100.0)
  expect Matrix.kronecker(ones.transposed(), ones).apply(x, 100) == List.filled(100, 100.0)
}

test "a Kronecker sum is each matrix times the other's identity" (seed: u64) {
  repeatedly(seed, (edit rng) => {
    (m, n) = (1 + rng.below(4), 1 + rng.below(4))
    (a, b) = (sample<Wide>(m, m, 2, edit rng), sample<Wide>(n, n, 2, edit rng))
    full = a.kronecker(identity<Wide>(n)).full.plus(identity<Wide>(m).kronecker(b).full)
    expect Sample { matrix: Matrix.kronecker_sum(a.matrix, b.matrix), full }.agrees()
  })
}

test "a Kronecker sum only holds its two matrices, which have to be square" {
  square = Matrix<F64>.dense([[2.0, -1.0], [-1.0, 2.0]])
  expect Matrix.kronecker_sum(square, Matrix<F64>.identity(1 << 50)).stored() == 7
  expect "{Matrix.kronecker_sum(square, Matrix<F64>.dense([]))}" == "zero 0x0"

  oblong = Matrix<F64>.dense([[1.0, 2.0, 3.0], [4.0, 5.0, 6.0]])
  expect Matrix.kronecker_sum(oblong, square) fails BadShape { reason: "a 2x3 matrix isn't square" }
  expect Matrix.kronecker_sum(square, oblong) fails BadShape { .. }
  expect Matrix.kronecker_sum(square, Matrix<F64>.identity(1 << 56)) fails BadShape { .. }
}

test "blocks that don't line up are refused" {
  two = Matrix<F64>.identity(2)
  expect Matrix.blocks([[two, two], [two]]) fails BadShape { .. }
  expect Matrix.blocks([[two, two], [two, Matrix<F64>.zero(2, 3)]]) fails BadShape {
    reason: "block 1 of row 1 is 2x3, and has to be 2x2",
  }
}

test "a matrix whose rows can't be counted is refused" {
  huge = Matrix<F64>.identity(1 << 56)
  expect Matrix.kronecker(huge, huge) fails BadShape { .. }
  expect Matrix.block_diagonal([huge, huge]) fails BadShape { .. }
  expect Matrix.blocks([[huge, huge]]) fails BadShape { .. }
}

test "no rows, vectors or blocks make an empty matrix" {
  empty = each(
    Matrix<F64>.dense([]),
    Matrix<F64>.low_rank([], []),
    Matrix<F64>.blocks([]),
    Matrix<F64>.blocks([[]]),
    Matrix<F64>.block_diagonal([]),
  )

  expect "{empty}" == "zero 0x0" and empty.determinant(0) == 1.0
}
