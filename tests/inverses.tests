import random { Rng }
import ../rational { Rational }
import ../scalar { Field }
import ../structured { BadShape, Matrix, Singular, TooLarge }
import ./samples {
  Sample, Tiny, Wide, any_size, blocks, dense, diagonal, low_rank, no_limit, numbers, repeatedly,
  sample,
}

pub fn check_against_full<T: Field>(a: Sample<T>, edit rng: Rng, limit: Size = no_limit) {
  b = numbers<T>(a.full.rows, edit rng)
  (determinant, inverse) = a.full.eliminated()
  expect a.matrix.determinant(limit) == determinant

  full = inverse else {
    expect a.matrix.inverse(limit) fails Singular {}
    expect a.matrix.solve(b, limit) fails Singular {}
    return
  }

  expect Sample { matrix: a.matrix.inverse(limit), full }.agrees()
  expect a.matrix.solve(b, limit) == full.apply(b)
}

test "any square matrix is solved as the full one is" (seed: u64) {
  repeatedly(seed, (edit rng) => {
    size = any_size(edit rng)
    check_against_full(sample<Wide>(size, size, 3, edit rng), edit rng)
    check_against_full(sample<Tiny>(size, size, 2, edit rng), edit rng)
  })
}

test "that holds for fractions too" (seed: u64) {
  var rng = random.new(seed)
  check_against_full(sample<Rational>(6, 6, 2, edit rng), edit rng)
}

test "inverses keep their structure" {
  var rng = random.new(1)
  tiled = dense<Wide>(4, 4, edit rng).kronecker(dense<Wide>(5, 5, edit rng))
  expect "{tiled.matrix.inverse(41)}" == "{tiled.matrix}"

  weighted = diagonal<Wide>(20, edit rng).times(tiled)
  expect "{weighted.matrix.inverse(61)}" == "product({tiled.matrix}, diagonal 20)"
}

test "an inverse that no identity gives is blocked by name" {
  var rng = random.new(1)
  tiled = dense<Wide>(4, 4, edit rng).kronecker(dense<Wide>(5, 5, edit rng))
  a = tiled.plus(diagonal<Wide>(20, edit rng)).matrix
  expect a.inverse(400).stored() == 400

  message = "{a.inverse(399)}" catch problem { "{problem}" }
  expect message
    == "the inverse is blocked: expanding sum(kronecker(dense 4x4, dense 5x5), "
      + "diagonal 20), since no identity inverts it, needs 400 numbers, and the limit is 399"
  expect a.estimate_solve(399) fails TooLarge { operation: :solution, needed: 400, .. }
}

test "only a square matrix is solved, and only for a vector of its size" {
  expect Matrix<F64>.zero(2, 3).inverse(no_limit) fails BadShape { .. }
  expect Matrix<F64>.zero(2, 3).determinant(no_limit) fails BadShape { .. }
  expect Matrix<F64>.zero(2, 3).solve([1.0, 1.0], no_limit) fails BadShape { .. }
  expect Matrix<F64>.identity(2).solve([1.0], no_limit) fails BadShape { .. }
}

test "anything plus a low-rank correction is solved as the full matrix is" (seed: u64) {
  repeatedly(seed, (edit rng) => {
    check_against_full(diagonal<Tiny>(8, edit rng).plus(low_rank<Tiny>(8, 8, edit rng)), edit rng)
    check_against_full(
      sample<Tiny>(12, 12, 1, edit rng).plus(low_rank<Tiny>(12, 12, edit rng)),
      edit rng,
    )
  })
}

test "the inverse of a diagonal plus a correction is another, even with a zero on the diagonal" {
  ones = List.filled(1000, Wide.new(1))
  correction = Matrix.low_rank([ones], [ones])
  a = Matrix.diagonal(ones).plus(correction, 3000)
  expect "{a.inverse(3000)}" == "sum(diagonal 1000, rank-1 1000x1000)"

  one_zero = Matrix.diagonal(List.filled_by(1000, i => Wide.new(i))).plus(correction, 3000)
  expect "{one_zero.inverse(5000)}" == "sum(diagonal 1000, rank-2 1000x1000)"
  expect one_zero.apply(one_zero.solve(ones, 2000), 1000) == ones

  two_zeros = Matrix.diagonal(List.filled_by(1000, i => Wide.new(i / 2))).plus(correction, 3000)
  expect two_zeros.solve(ones, 1000) fails Singular {}
}

test "block matrices are solved as full ones are, whichever blocks are singular" (seed: u64) {
  repeatedly(seed, (edit rng) => {
    size = 1 + any_size(edit rng)
    check_against_full(blocks<Tiny>(size, size, 1, edit rng), edit rng)
    check_against_full(blocks<Wide>(size, size, 1, edit rng), edit rng)
  })
}

test "a pivot is found in any corner" {
  var rng = random.new(1)
  d = diagonal<Wide>(4, edit rng).matrix
  o = Matrix<Wide>.zero(4, 4)
  expect "{Matrix.blocks([[o, d], [d, o]]).inverse(8)}" == "blocks({o}, {d}, {d}, {o})"
  expect "{Matrix.blocks([[o, d], [d, d]]).inverse(12)}" == "blocks({d}, {d}, {d}, {o})"
  expect "{Matrix.blocks([[d, d], [o, d]]).inverse(12)}" == "blocks({d}, {d}, {o}, {d})"
  expect Matrix.blocks([[d, d], [o, o]]).inverse(12) fails Singular {}
}

test "a diagonal with a border is inverted through a small complement" {
  ones = List.filled(1000, Wide.new(1))
  border = Matrix.dense([ones])
  a = Matrix.blocks([
    [Matrix<Wide>.zero(1, 1), border],
    [border.transposed(), Matrix.diagonal(ones)],
  ])
  expect "{a.inverse(5001)}"
    == "blocks(dense 1x1, dense 1x1000, dense 1000x1, sum(diagonal 1000, rank-1 1000x1000))"
}

test "a matrix whose blocks are all singular can still be invertible" {
  first = Matrix.diagonal([Rational(1), Rational(0)].list())
  second = Matrix.diagonal([Rational(0), Rational(1)].list())
  a = Matrix.blocks([[first, second], [second, first]])
  expect a.inverse(16).to_rows(16) == a.to_rows(16)
  expect a.inverse(15) fails TooLarge { operation: :inverse, needed: 16, .. }
}

test "a limit can block a call, but never changes its answer" (seed: u64) {
  repeatedly(seed, (edit rng) => {
    size = any_size(edit rng)
    a = sample<Tiny>(size, size, 2, edit rng)
    limit = rng.below(size * size + 2)
    (determinant, full) = a.full.eliminated()
    {
      found = a.matrix.determinant(limit)
      expect found == determinant
      inverse = a.matrix.inverse(limit)
      expect inverse.stored() <= min(limit, size * size)
      expect full?.cells == inverse.to_rows(no_limit)
    } catch problem {
      match problem {
        TooLarge(blocked) => expect blocked.needed > limit
        Singular(_) => expect full is none
        else => fail problem
      }
    }
  })
}
