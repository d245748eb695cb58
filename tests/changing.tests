// Changing one entry.

import big { Integer }
import random { Rng }
import ../rational { Rational }
import ../scalar { Scalar }
import ../structured { BadShape, Matrix }
import ./samples {
  Sample, Tiny, Wide, any_place, any_with_entries, no_limit, numbers, repeatedly, sample,
  two_products,
}

fn dense_of<T: Scalar>(rows: [List<Int>]) -> Matrix<T> {
  Matrix.dense(rows.map(row => row.map(n => T.from_int(n))))
}

fn changed_somewhere<T: Scalar>(a: Sample<T>, edit rng: Rng) -> Sample<T> {
  (row, column) = any_place(a.matrix, edit rng)
  a.with_entry(row, column, numbers<T>(1, edit rng)[0])
}

fn check_changes<T: Scalar>(edit rng: Rng) {
  var a = any_with_entries<T>(edit rng)
  for _ in 0..4 {
    changed = changed_somewhere(a, edit rng)
    expect changed.agrees() and a.agrees()
    expect changed.matrix.stored() <= a.matrix.stored() + a.full.rows + a.full.columns
    a = if rng.below(3) == 0 { changed.transposed() } else { changed }
  }
}

test "a change makes that one difference, and adds no more than rows plus columns" (seed: u64) {
  var rng = random.new(seed)
  check_changes<Tiny>(edit rng)
  check_changes<Wide>(edit rng)
  check_changes<Integer>(edit rng)
}

test "a changed matrix serves in every other call" (seed: u64) {
  repeatedly(seed, (edit rng) => {
    var a = sample<Tiny>(12, 12, 2, edit rng)
    for _ in 0..1 + rng.below(3) { a = changed_somewhere(a, edit rng) }
    b = sample<Tiny>(12, 12, 1, edit rng)
    expect a.minus(b).agrees() and b.times(a).agrees()

    (determinant, inverse) = a.full.eliminated()
    expect a.matrix.determinant(no_limit) == determinant
    if inverse is some(full) { expect a.matrix.inverse(no_limit).to_rows(144) == full.cells }
  })
}

test "the compact inverse of a sum is changed too" (seed: u64) {
  var rng = random.new(seed)
  v = two_products<Wide>(edit rng).inverse(no_limit)
  (row, column) = any_place(v, edit rng)
  var expected = v.to_rows(no_limit)
  expected[row][column] = Wide.new(5)
  expect v.with_entry(row, column, Wide.new(5), no_limit).to_rows(no_limit) == expected
}

test "a Kronecker product of fractions is changed, and the original stays as it was" {
  k = Matrix.kronecker(dense_of<Rational>([[1, 2], [3, 4]]), dense_of<Rational>([[0, 5], [6, 7]]))
  changed = k.with_entry(2, 3, Rational(1, 2), 100)
  expect changed.to_rows(100)[2] == [Rational(0), Rational(15), Rational(0), Rational(1, 2)]
  expect changed.determinant(100) == Rational(10_620)
  expect k.at(2, 3, 100) == Rational(20) and k.determinant(100) == Rational(3600)
}

fn rank_one() -> Matrix<Integer> {
  Matrix.low_rank([[1, 2, 3].map(Integer.from_int)], [[4, 5].map(Integer.from_int)])
}

test "an entry is changed twice" {
  var r = rank_one()
  for (row, column, value) in [(2, 1, 9), (0, 0, -1), (2, 1, 0)] {
    r = r.with_entry(row, column, Integer.from_int(value), 100)
  }

  expect r.to_rows(100) == dense_of<Integer>([[-1, 5], [8, 10], [12, 0]]).to_rows(100)
}

test "a row or a column outside the matrix is a bad shape, whatever the limit" {
  (row, column) = each((3, 0), (0, 2), (-1, 0), (0, -1))
  limit = each(0, 100)
  expect rank_one().with_entry(row, column, Integer.from_int(1), limit) fails BadShape { .. }
  expect rank_one().estimate_with_entry(row, column, limit) fails BadShape { .. }
}
