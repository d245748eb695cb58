// Sums of two Kronecker products, with exact scalars.

import random { Rng }
import ../modular { Modular }
import ../rational { Rational }
import ../scalar { Field }
import ../structured { Matrix, Singular, TooLarge }
import ./grids { cycle, jordan_block, second_difference }
import ./inverses { check_against_full }
import ./samples { Sample, Tiny, Wide, dense, identity, low_rank, no_limit, numbers, sample }
import ./transcripts { Recorded, Source, Wrapped, solving }

// Two factors of any form, in either order, of which one is invertible.
fn any_side<T: Field>(size: Size, edit rng: Rng) -> List<Sample<T>> {
  var sides = [sample<T>(size, size, 1, edit rng)].list()
  while sides.size < 2 {
    drawn = sample<T>(size, size, 1, edit rng)
    if drawn.full.eliminated().1 is not none { sides.insert(rng.below(2), drawn) }
  }

  sides
}

// None of these has room to be written out.
fn check_any<T: Field>(edit rng: Rng) {
  (m, n) = [(6, 7), (8, 6), (5, 11)][rng.below(3)]
  (patterns, tiles) = (any_side<T>(m, edit rng), any_side<T>(n, edit rng))
  (first, second) = (patterns[0].kronecker(tiles[0]), patterns[1].kronecker(tiles[1]))
  sum = match rng.below(5) {
    0 => first.minus(second)
    1 => first.plus(second).transposed()
    2 => identity<T>(m * n).scaled(numbers<T>(1, edit rng)[0]).minus(first)
    3 => first.plus(second).scaled(numbers<T>(1, edit rng)[0])
    else => first.plus(second)
  }

  check_against_full(sum, edit rng, 20 * (m * m + n * n))
}

test "a sum of two Kronecker products of any forms is solved as the full matrix is" (seed: u64) {
  var rng = random.new(seed)
  check_any<Wide>(edit rng)
}

test "that holds modulo small primes, where pivots are often zero" (seed: u64) {
  var rng = random.new(seed)
  check_any<Modular<2>>(edit rng)
  check_any<Tiny>(edit rng)
}

test "the invertible factors are found even if others would be smaller" {
  var rng = random.new(1)
  (weak, strong) = (low_rank<Wide>(3, 3, edit rng), dense<Wide>(3, 3, edit rng))
  first = dense<Wide>(5, 5, edit rng).kronecker(strong).kronecker(low_rank<Wide>(3, 3, edit rng))
  second = dense<Wide>(5, 5, edit rng).kronecker(weak).kronecker(dense<Wide>(3, 3, edit rng))
  check_against_full(first.plus(second), edit rng, 45 * 45 - 1)
}

test "a term that's been multiplied by zero leaves a singular sum singular" {
  (weak, zero) = (cycle<Wide>(6, -1), Wide.new(0))
  no_noise = Matrix<Wide>.identity(36).scaled(zero, no_limit)
  expect Matrix.kronecker(weak, weak).plus(no_noise, no_limit).inverse(1000) fails Singular {}
  expect Matrix.kronecker_sum(weak, weak).scaled(zero, no_limit).determinant(1000) == zero
}

test "a sum whose patterns are both singular is written out, or else blocked by name" {
  var rng = random.new(1)
  [first, second] = List.filled_by(2, at => {
    Matrix.kronecker(cycle<Wide>(6, 2 * at - 1), dense<Wide>(7, 7, edit rng).matrix)
  }) else panic("there are two")

  (sum, b) = (first.plus(second, no_limit), numbers<Wide>(42, edit rng))
  expect sum.apply(sum.solve(b, 42 * 42), no_limit) == b
  expect sum.solve(b, 1700) fails TooLarge { operation: :solution, needed: 1764, .. }
}

// Its factors are long enough for the vector code, and have a mix of large and small blocks.
fn transcript<T: Recorded>(seed: u64) -> List<Text> {
  var source = Source { rng: random.new(seed), rarity: 50 }
  first = Matrix.kronecker(source.low_rank<T>(36, 3), source.low_rank<T>(34, 1))
  second = Matrix.kronecker(source.dense<T>(36, 36), source.dense<T>(34, 34))
  solving(first.plus(second.transposed(), no_limit), source.numbers<T>(36 * 34), 49_040)
}

test "the vector code changes no answer" {
  set_time_limit(120s)
  expect transcript<Wide>(1) == transcript<Wrapped<Wide>>(1)
  expect not transcript<Wide>(1).any(line => line.contains("blocked") or line.contains("singular"))
}

fn lopsided<T: Field>() -> Matrix<T> {
  first = Matrix.kronecker(cycle<T>(8, -1), second_difference<T>(9))
  first.plus(Matrix.kronecker(second_difference<T>(8), jordan_block<T>(9, 1)), 2900)
}

test "singular and unsymmetric factors give known determinants and solutions" {
  a = lopsided<Rational>()
  expect "{a.determinant(2900)}" == "-150287080537140956629"
  expect "{a.solve(List.filled(72, Rational(1)), 2900)[0]}"
    == "272803523247709558456/13662461867012814239"

  x = lopsided<Tiny>().solve(List.filled(72, Tiny.new(1)), 2900)
  expect lopsided<Tiny>().determinant(2900).value == 4
  expect (x[0].value, x[1].value, x[71].value) == (5, 5, 3)
}

fn poisson<T: Field>(m: Size, n: Size) -> Matrix<T> {
  Matrix.kronecker_sum(second_difference<T>(m), second_difference<T>(n))
}

test "a Kronecker sum that's invertible in fractions is singular modulo 7" {
  expect "{poisson<Rational>(7, 9).determinant(2600)}" == "2580716459066338161324165906475056"

  a = poisson<Tiny>(7, 9)
  expect a.determinant(2600).is_zero()
  expect a.solve(List.filled(63, Tiny.new(1)), 2600) fails Singular {}
  expect a.inverse(2600) fails Singular {}
}

test "if writing out fits too, the lower estimate wins" {
  expect poisson<Modular<2_147_483_647>>(40, 40).estimate_solve(10_000_000).operations < 100_000_000

  (m, n) = (each(2..7), each(2..7))
  a = poisson<Wide>(m, n)
  written = a.estimate_to_rows(no_limit).operations
    + Matrix.dense(a.to_rows(no_limit)).estimate_solve(no_limit).operations
  compact = a.estimate_solve(m * n * m * n - 1).operations
  expect a.estimate_solve(no_limit).operations == min(written, compact)
}

fn check_room<T: Field>(m: Size, n: Size) {
  first = Matrix.kronecker(cycle<T>(m, 3), second_difference<T>(n))
  a = first.plus(Matrix.kronecker(second_difference<T>(m), cycle<T>(n, 3)), no_limit)
  limit = 20 * (m * m + n * n)
  expect a.estimate_solve(limit) succeeds and a.estimate_determinant(limit) succeeds
  expect a.estimate_inverse(limit).largest <= 8 * (m * m + n * n) or (m * n).pow(2) <= limit
}

test "the limit is enough however lopsided the grid is" {
  (m, n) = (each(1, 2, 3, 4, 5, 7, 30, 200), each(1, 2, 3, 4, 5, 7, 30, 200))
  check_room<Wide>(m, n)
  check_room<F64>(m, n)
}
