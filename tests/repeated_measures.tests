// Sums of Kronecker products whose patterns are diagonal, which are block diagonals.

import random { Rng }
import ../rational { Rational }
import ../scalar { Field }
import ../structured { Matrix, TooLarge }
import ./inverses { check_against_full }
import ./samples {
  Sample, Tiny, Wide, dense, diagonal, identity, large_dense, large_diagonal, no_limit, repeatedly,
  sample,
}
import ./transcripts { Recorded, Source, Wrapped, solving }

fn any_diagonal<T: Field>(size: Size, edit rng: Rng) -> Sample<T> {
  match rng.below(4) {
    0 => identity<T>(size)
    1 if size % 2 == 0 => diagonal<T>(size / 2, edit rng).kronecker(diagonal<T>(2, edit rng))
    else => diagonal<T>(size, edit rng)
  }
}

fn check_repeated<T: Field>(edit rng: Rng) {
  (m, n) = (2 + rng.below(7), 1 + rng.below(4))
  tiled = any_diagonal<T>(m, edit rng).kronecker(sample<T>(n, n, 1, edit rng))
  other = if rng.below(2) == 0 {
    any_diagonal<T>(m * n, edit rng)
  } else {
    any_diagonal<T>(m, edit rng).kronecker(sample<T>(n, n, 1, edit rng))
  }

  sum = if rng.below(2) == 0 { tiled.plus(other) } else { other.minus(tiled) }

  // Adding writes a sum out if its parts hold more numbers than that would, and it's then just
  // dense.
  check_against_full(sum, edit rng, if sum.is_dense() { m * n * m * n } else { 2 * m * n * n })
}

test "repeated measures are solved as full matrices are, in twice their blocks' room" (seed: u64) {
  repeatedly(seed, (edit rng) => {
    check_repeated<Wide>(edit rng)
    check_repeated<Tiny>(edit rng)
  })
}

test "that holds for fractions too" (seed: u64) {
  var rng = random.new(seed)
  check_repeated<Rational>(edit rng)
}

test "the inverse is a block diagonal, and a refusal asks for no more than its room" {
  var rng = random.new(1)
  a = identity<Wide>(2).kronecker(dense<Wide>(3, 3, edit rng)).plus(diagonal<Wide>(6, edit rng))
  expect "{a.matrix.inverse(no_limit)}" == "blocks(dense 3x3, zero 3x3, zero 3x3, dense 3x3)"
  expect a.matrix.inverse(17) fails TooLarge {
    operation: :inverse,
    step: "writing out the blocks of sum(kronecker(identity 2, dense 3x3), diagonal 6)",
    needed: 18,
    limit: 17,
  }
}

test "the cost of a trillion blocks is known at once" {
  var rng = random.new(1)
  weights = large_diagonal<Wide>(1000, edit rng)
  var a = large_dense<Wide>(3, edit rng)
  for _ in 0..4 { a = Matrix.kronecker(weights, a) }
  sum = a.plus(Matrix<Wide>.identity(a.rows()), no_limit)
  expect sum.estimate_inverse(no_limit).largest == 9_000_000_000_000
}

fn transcript<T: Recorded>(seed: u64, limit: Size) -> List<Text> {
  var source = Source { rng: random.new(seed), rarity: 400 }
  tiled = Matrix.kronecker(source.diagonal<T>(33), source.dense<T>(3, 3))
  solving(tiled.plus(source.diagonal<T>(99), no_limit), source.numbers<T>(99), limit)
}

test "packing the inverse's blocks changes no answer, with or without room for it" (seed: u64) {
  limit = each(33 * 9, 64 * 9 - 1, 64 * 9, no_limit)
  expect transcript<F64>(seed, limit) == transcript<Wrapped<F64>>(seed, limit)
}
