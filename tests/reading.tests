// Reading one entry.

import big { Integer }
import random { Rng }
import ../rational { Rational }
import ../scalar { Scalar }
import ../structured { BadShape, Matrix, TooLarge }
import ./samples { Tiny, Wide, any_with_entries, no_limit, two_products }

// The least limit that lets the matrix be applied.
fn tightest<T: Scalar>(a: Matrix<T>) -> Size {
  var limit: Size = 0
  loop {
    _ = a.estimate_apply(limit) catch TooLarge(blocked) {
      limit = Size(blocked.needed)
      continue
    }

    return limit
  }
}

fn entries<T: Scalar>(a: Matrix<T>, limit: Size) -> List<List<T>> {
  List.filled_by(a.rows(), i => List.filled_by(a.columns(), j => a.at(i, j, limit)))
}

fn check_drawn<T: Scalar>(edit rng: Rng) {
  a = any_with_entries<T>(edit rng)
  expect entries(a.matrix, tightest(a.matrix)) == a.full.cells
}

test "each entry is the full matrix's, under any limit that lets it be applied" (seed: u64) {
  var rng = random.new(seed)
  check_drawn<Tiny>(edit rng)
  check_drawn<Wide>(edit rng)
  check_drawn<Integer>(edit rng)
}

test "that holds for the compact inverse of a sum, by itself and as a part" (seed: u64) {
  var rng = random.new(seed)
  v = two_products<Wide>(edit rng).inverse(no_limit)
  row = Matrix.dense([[Wide.new(2), Wide.new(3)]])
  for a in [v, v.transposed(), Matrix.kronecker(row, v), Matrix.block_diagonal([row, v])] {
    (i, j) = (rng.below(a.rows()), rng.below(a.columns()))
    unit = List.filled_by(a.columns(), k => Wide.new(Int(k == j)))
    expect a.at(i, j, tightest(a)) == a.apply(unit, no_limit)[i]
  }
}

test "a Kronecker product of fractions is read" {
  [p, t] = [[[1, 2], [3, 4]], [[0, 5], [6, 7]]].map(
    rows => Matrix.dense(rows.map(row => row.map(n => Rational(n))))
  ) else panic("two")
  k = Matrix.kronecker(p, t)
  expect k.at(2, 3, 100) == Rational(20) and k.at(3, 0, 100) == Rational(18)
}

fn forty_copies() -> Matrix<F64> {
  pair = Matrix<F64>.dense([[2.0, 1.0], [1.0, 1.0]])
  var a = pair
  for _ in 1..40 { a = Matrix.kronecker(pair, a) }
  a
}

test "a matrix with 2^40 rows is read" {
  a = forty_copies()
  expect a.at(0, 0, 1000) == 2.0.powi(40)
  expect a.at(1, 1, 1000) == 2.0.powi(39)
  expect a.at(0, (1 << 40) - 1, 1000) == 1.0
}

test "no vector is made for any nesting of the built forms and their sums" {
  (n, ones) = (1 << 40, List.filled(5000, 1.0))
  updated = Matrix.diagonal(ones).plus(Matrix.low_rank([ones, ones], [ones, ones]), no_limit)
  shifted = forty_copies().plus(Matrix<F64>.identity(n), no_limit)
  a = Matrix.kronecker(Matrix.block_diagonal([shifted, updated]), updated).transposed()
  expect a.at(0, 1, 1) == (2.0.powi(40) + 1.0) * 2.0
  expect a.at(n * 5000, n * 5000, 1) == 9.0
  expect a.at(0, n * 5000, 1) == 0.0
}

test "a product that's kept as a list needs a vector, but only one of its own size" {
  pair = Matrix<F64>.dense([[2.0, 1.0], [1.0, 1.0]])
  a = Matrix.kronecker(pair, Matrix<F64>.identity(50))
    .times(Matrix.diagonal(List.filled(100, 3.0)), 1000)
  expect Matrix.kronecker(a, forty_copies()).at(0, 0, 100) == 6.0 * 2.0.powi(40)

  refusal = "{a.at(0, 0, 99)}" catch problem { "{problem}" }
  expect refusal
    == "the reading is blocked: filling a 100x1 array needs 100 numbers, and the limit is 99"
}

test "a row or a column outside the matrix is a bad shape, whatever the limit" {
  [u, v] = [[1, 2, 3].list(), [4, 5].list()].map(line => line.map(n => Integer.from_int(n)))
    else panic("two")
  r = Matrix.low_rank([u], [v])
  (i, j) = each((3, 0), (0, 2), (-1, 0), (0, -1), (Int.max_value(), Int.min_value()))
  limit = each(0, 100)
  expect r.at(i, j, limit) fails BadShape { .. }
  expect r.estimate_at(i, j, limit) fails BadShape { .. }
}

expect Matrix<F64>.zero(0, 3).at(0, 0, 100) fails BadShape {
  reason: "a 0x3 matrix has no entry (0, 0)",
}
