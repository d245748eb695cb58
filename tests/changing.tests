// Changing one entry.

import big { Integer }
import random { Rng }
import ../rational { Rational }
import ../scalar { Scalar }
import ../structured { BadShape, Matrix }
import ./full { Full }
import ./samples {
  Sample, Tiny, Wide, any_place, any_with_entries, dense, diagonal, no_limit, numbers, repeatedly,
  sample, two_products,
}

fn dense_of<T: Scalar>(rows: [List<Int>]) -> Matrix<T> {
  Matrix.dense(rows.map(row => row.map(n => T.from_int(n))))
}

fn changed_somewhere<T: Scalar>(a: Sample<T>, edit rng: Rng) -> Sample<T> {
  (row, column) = any_place(a.matrix, edit rng)
  a.with_entry(row, column, numbers<T>(1, edit rng)[0])
}

fn check_changes<T: Scalar>(edit rng: Rng) {
  var a = any_with_entries<T>(edit rng)
  for _ in 0..4 {
    changed = changed_somewhere(a, edit rng)
    expect changed.agrees() and a.agrees()
    expect changed.matrix.stored() <= a.matrix.stored() + a.full.rows + a.full.columns
    a = if rng.below(3) == 0 { changed.transposed() } else { changed }
  }
}

test "a change makes that one difference, and adds no more than rows plus columns" (seed: u64) {
  var rng = random.new(seed)
  check_changes<Tiny>(edit rng)
  check_changes<Wide>(edit rng)
  check_changes<Integer>(edit rng)
}

// Blocks of blocks, in which every part is dense.
fn plain_blocks(rows: Size, columns: Size, depth: Int, edit rng: Rng) -> Sample<Wide> {
  if depth == 0 or min(rows, columns) < 2 { return dense<Wide>(rows, columns, edit rng) }

  (top, left) = (1 + rng.below(rows - 1), 1 + rng.below(columns - 1))
  parts = [top, rows - top].map(height => [left, columns - left].map(width => {
    plain_blocks(height, width, depth - 1, edit rng)
  }))

  whole = Sample {
    matrix: Matrix.blocks(parts.map(row => row.map(part => part.matrix))),
    full: Full.blocks(parts.map(row => row.map(part => part.full))),
  }

  if rows == columns and rng.below(2) == 0 { whole.transposed() } else { whole }
}

test "a dense matrix keeps its structure and its size, even as a block" (seed: u64) {
  var rng = random.new(seed)
  var a = plain_blocks(8, 7 + rng.below(3), rng.below(4), edit rng)
  given = a.matrix
  for _ in 0..5 { a = changed_somewhere(a, edit rng) }
  expect a.agrees() and a.matrix.stored() == given.stored() and "{a.matrix}" == "{given}"
}

test "so does a diagonal that's changed on its own diagonal, wherever that is" {
  var rng = random.new(1)
  d = diagonal<Wide>(20, edit rng).matrix
  tiled = Matrix.kronecker(dense<Wide>(4, 2, edit rng).matrix, dense<Wide>(5, 5, edit rng).matrix)
  for (a, row, column) in [(d, 7, 7), (Matrix.blocks([[tiled, d]]), 7, 17)] {
    changed = a.with_entry(row, column, Wide.new(1000), no_limit)
    expect changed.stored() == a.stored() and "{changed}" == "{a}"
    expect changed.at(row, column, 1) == Wide.new(1000)
  }
}

test "a block still doesn't grow once a change elsewhere has added a correction" {
  pair = dense_of<Rational>([[2, 1], [1, 1]])
  a = Matrix.block_diagonal(List.filled(10, pair)).with_entry(0, 19, Rational(3), 100)
  expect a.stored() == 40 + 20 + 20

  changed = a.with_entry(2, 3, Rational(1, 2), 100)
  expect changed.stored() == a.stored() and changed.at(2, 3, 1) == Rational(1, 2)
}

test "every entry of packed blocks is changed, whichever way round they are" {
  var rng = random.new(1)
  parts = List.filled_by(35, _ => dense<Wide>(3, 3, edit rng))
  given = Matrix.block_diagonal(parts.map(part => part.matrix))
  a = each(given, given.transposed())
  (block, i, j) = (each(0, 31, 34), each(0..3), each(0..3))
  changed = a.with_entry(3 * block + i, 3 * block + j, Wide.new(1000), no_limit)

  var expected = a.to_rows(no_limit)
  expected[3 * block + i][3 * block + j] = Wide.new(1000)
  expect changed.to_rows(no_limit) == expected and changed.stored() == a.stored()
}

test "an identity that's changed on its diagonal becomes a diagonal" {
  a = Matrix<F64>.identity(100).scaled(3.0, 1).with_entry(7, 7, 1e-30, 100)
  expect "{a}" == "diagonal 100" and a.at(7, 7, 1) == 1e-30 and a.at(8, 8, 1) == 3.0
}

test "a float that's changed in place is exact, whatever was there" {
  wrong = each(1e300, F64.infinity(), 0.0 / 0.0)
  block = Matrix<F64>.dense([[wrong, 1.0], [2.0, 3.0]])
  a = Matrix.block_diagonal([block, Matrix.diagonal([wrong].list())])
  expect a.with_entry(0, 0, 0.1, 9).with_entry(2, 2, 0.3, 9).to_rows(9)
    == [[0.1, 1.0, 0.0], [2.0, 3.0, 0.0], [0.0, 0.0, 0.3]]
}

test "a changed matrix serves in every other call" (seed: u64) {
  repeatedly(seed, (edit rng) => {
    var a = sample<Tiny>(12, 12, 2, edit rng)
    for _ in 0..1 + rng.below(3) { a = changed_somewhere(a, edit rng) }
    b = sample<Tiny>(12, 12, 1, edit rng)
    expect a.minus(b).agrees() and b.times(a).agrees()

    (determinant, inverse) = a.full.eliminated()
    expect a.matrix.determinant(no_limit) == determinant
    if inverse is some(full) { expect a.matrix.inverse(no_limit).to_rows(144) == full.cells }
  })
}

test "the compact inverse of a sum is changed too" (seed: u64) {
  var rng = random.new(seed)
  v = two_products<Wide>(edit rng).inverse(no_limit)
  (row, column) = any_place(v, edit rng)
  var expected = v.to_rows(no_limit)
  expected[row][column] = Wide.new(5)
  expect v.with_entry(row, column, Wide.new(5), no_limit).to_rows(no_limit) == expected
}

test "a Kronecker product of fractions is changed, and the original stays as it was" {
  k = Matrix.kronecker(dense_of<Rational>([[1, 2], [3, 4]]), dense_of<Rational>([[0, 5], [6, 7]]))
  changed = k.with_entry(2, 3, Rational(1, 2), 100)
  expect changed.to_rows(100)[2] == [Rational(0), Rational(15), Rational(0), Rational(1, 2)]
  expect changed.determinant(100) == Rational(10_620)
  expect k.at(2, 3, 100) == Rational(20) and k.determinant(100) == Rational(3600)
}

fn rank_one() -> Matrix<Integer> {
  Matrix.low_rank([[1, 2, 3].map(Integer.from_int)], [[4, 5].map(Integer.from_int)])
}

test "an entry is changed twice" {
  var r = rank_one()
  for (row, column, value) in [(2, 1, 9), (0, 0, -1), (2, 1, 0)] {
    r = r.with_entry(row, column, Integer.from_int(value), 100)
  }

  expect r.to_rows(100) == dense_of<Integer>([[-1, 5], [8, 10], [12, 0]]).to_rows(100)
}

test "a row or a column outside the matrix is a bad shape, whatever the limit" {
  (row, column) = each((3, 0), (0, 2), (-1, 0), (0, -1))
  limit = each(0, 100)
  expect rank_one().with_entry(row, column, Integer.from_int(1), limit) fails BadShape { .. }
  expect rank_one().estimate_with_entry(row, column, limit) fails BadShape { .. }
}
