// Sums of two Kronecker products, with floats.

import random { Rng }
import ../structured { Matrix, Singular, TooLarge }
import ./digits { is_within }
import ./grids { by_entries, cycle, jordan_block, second_difference }
import ./samples { no_limit }
import ./transcripts { Wrapped }

const m = 7
const n = 8
const size = m * n

// It's too small to write a sum out in.
const limit = 20 * (m * m + n * n)

// Compares each call with the full matrix's, by an error that's in proportion to its condition.
fn check(a: Matrix<F64>, room: Size, slack: F64, edit rng: Rng) {
  full = Matrix.dense(a.to_rows(no_limit))
  x = List.filled_by(a.rows(), _ => rng.float())
  b = full.apply(x, no_limit)
  solution = a.solve(b, room)
  expect is_within(solution, x, 1e-13 * slack)

  (found, expected) = (a.log_determinant(room), full.log_determinant(no_limit))
  expect found.sign == expected.sign
  expect (found.log_magnitude - expected.log_magnitude).abs() <= 1e-10 * slack

  v = a.inverse(room)
  expect is_within(v.apply(b, room), x, 1e-11 * slack)
  expect is_within(
    v.transposed().apply(full.transposed().apply(x, no_limit), room),
    x,
    1e-11 * slack,
  )
  expect (v.log_determinant(room).log_magnitude + expected.log_magnitude).abs() <= 1e-10 * slack
}

fn drawn(rows: Size, edit rng: Rng) -> Matrix<F64> { by_entries(rows, (_, _) => rng.normal()) }

// Its norm is about 1 at most. It may be singular or nearly so, or have no real eigenvalue.
fn any_factor(rows: Size, edit rng: Rng) -> Matrix<F64> {
  vector = List.filled_by(rows, _ => rng.float() / F64(rows).sqrt())
  match rng.below(7) {
    0 => cycle<F64>(rows, 0)
    1 => jordan_block<F64>(rows, 0).transposed()
    2 => Matrix.low_rank([vector], [vector.reversed()])
    3 => Matrix.diagonal(vector.map(x => x.powi(12)))
    4 => by_entries(rows, (i, j) => vector[i] * vector[j] + 1e-14 * rng.normal())
    else => drawn(rows, edit rng).scaled(0.3 / F64(rows).sqrt(), no_limit)
  }
}

// Its singular values are between about 2 and 4.
fn strong_factor(rows: Size, edit rng: Rng) -> Matrix<F64> {
  turn = if rng.below(2) == 0 { Matrix<F64>.identity(rows) } else { cycle<F64>(rows, 0) }
  turn.scaled(if rng.below(2) == 0 { 3.0 } else { -3.0 }, no_limit)
    .plus(any_factor(rows, edit rng), no_limit)
}

fn any_sum(edit rng: Rng) -> Matrix<F64> {
  (p, q) = (strong_factor(m, edit rng), strong_factor(n, edit rng))
  (f, g) = (any_factor(m, edit rng), any_factor(n, edit rng))
  match rng.below(4) {
    0 => Matrix.kronecker(f, g).minus(Matrix.kronecker(p, q), no_limit)
    1 => Matrix.kronecker(f, g).plus(Matrix<F64>.identity(size).scaled(2.0, no_limit), no_limit)
    2 => Matrix.kronecker_sum(f, q).transposed()
    else => Matrix.kronecker(p, q).plus(Matrix.kronecker(f, strong_factor(n, edit rng)), no_limit)
  }
}

test "a well-conditioned sum is solved as the full matrix is, whatever its weak factors" (
  seed: u64,
) {
  var rng = random.new(seed)
  check(any_sum(edit rng), limit, 1.0, edit rng)
}

test "the well-conditioned factors may be in different terms, and of any scale" {
  var rng = random.new(1)
  (tiny, scale) = (each(0.0, 1e-16, 1e-12, 1e-6), each(1.0, 1e-100, 1e100))
  weak = by_entries(m, (i, j) => 1.0 + tiny * rng.normal() * F64(i * j))
  first = Matrix.kronecker(
    weak.scaled(0.02 * scale, no_limit),
    cycle<F64>(n, 3).scaled(1.0 / scale, no_limit),
  )
  check(
    first.plus(Matrix.kronecker(cycle<F64>(m, 3), jordan_block<F64>(n, 2)), no_limit),
    limit,
    1.0,
    edit rng,
  )
}

test "terms that cancel spoil no answer" {
  var rng = random.new(1)
  for bits in 0..64 by 3 {
    [up, down] = [(m, 1.0), (n, -1.0)].map(((rows, sign)) => {
      by_entries(rows, (i, j) => if i == j { sign * 2.0.powi(bits) } else { 0.0 })
    }) else panic("there are two")

    a = Matrix.kronecker_sum(
      up.plus(cycle<F64>(m, 0), no_limit),
      down.plus(cycle<F64>(n, 0).scaled(0.3, no_limit), no_limit),
    )
    check(a, no_limit, 100.0, edit rng)
    check(a, limit, 1e6, edit rng) catch TooLarge(blocked) {
      expect bits > 20 and blocked.step.contains("loses too many digits")
    }
  }
}

// One pattern is weak where the other is strong, so the sum is well-conditioned though neither is.
test "a sum with no well-conditioned pattern is answered rightly, or else blocked" {
  var rng = random.new(1)
  turn = each(Matrix<F64>.identity(m), strong_factor(m, edit rng))
  for bits in 0..64 by 3 {
    [first, second] = [0, 1].map(weak => {
      weights =
        Matrix.diagonal(List.filled_by(m, i => if i == weak { 2.0.powi(-bits) } else { 1.0 }))
      Matrix.kronecker(turn.times(weights.times(turn, no_limit), no_limit), cycle<F64>(n, 3 + weak))
    }) else panic("there are two")

    check(first.plus(second, no_limit), limit, 1e4, edit rng) catch TooLarge(blocked) {
      expect bits > 20 and blocked.step.contains("loses too many digits")
    }
  }
}

test "a zero pivot is only called singular once the sum has been written out" {
  a = Matrix.kronecker_sum(jordan_block<F64>(20, 1), jordan_block<F64>(20, -1))
  expect a.inverse(400 * 400) fails Singular {}
  expect a.inverse(16_000) fails TooLarge { operation: :inverse, needed: 160_000, .. }
}

test "a NaN is passed on" {
  a = Matrix.kronecker_sum(cycle<F64>(m, 3), by_entries(n, (i, j) => F64(i) / F64(j + i)))
  expect a.solve(List.filled(size, 1.0), limit).all(x => x.is_nan())
}

test "single-precision floats are solved too" {
  a = Matrix.kronecker_sum(second_difference<F32>(12), cycle<F32>(11, 2))
  x = List.filled_by(132, i => F32(1 + i % 7))
  found = a.solve(a.apply(x, 5300), 5300)
  expect is_within(found.map(y => F64(y)), x.map(y => F64(y)), 1e-5)
}

test "a user's own rounding scalar is written out or blocked" {
  a = Matrix.kronecker_sum(cycle<Wrapped<F64>>(m, 3), cycle<Wrapped<F64>>(n, 3))
  expect a.estimate_solve(size * size) succeeds
  expect a.estimate_solve(limit) fails TooLarge { needed: 3136, .. }
}

test "a float sum serves under a correction, in a block and as a factor" (seed: u64) {
  var rng = random.new(seed)
  (a, spike) = (any_sum(edit rng), List.filled_by(size, _ => rng.float() / 20.0))
  border = Matrix.dense([spike])
  whole = match rng.below(4) {
    0 => a.plus(Matrix.low_rank([spike], [spike]), no_limit)
    1 => Matrix.blocks([[a, border.transposed()], [border, Matrix<F64>.identity(1)]])
    2 => Matrix.kronecker(strong_factor(2, edit rng), a)
    else => a.times(any_sum(edit rng).inverse(limit), no_limit)
  }

  check(whole, limit, 10.0, edit rng)
}

test "the identity goes into a Kronecker sum in whichever order the three are added" {
  (t, unit) = (second_difference<F64>(1000), Matrix<F64>.identity(1000))
  terms = [Matrix.kronecker(t, unit), Matrix.kronecker(unit, t), Matrix<F64>.identity(1_000_000)]
  (first, step) = (each(0..3), each(1, 2))
  sum = terms[first]
    .plus(terms[(first + step) % 3], 40_000_000)
    .plus(terms[(first + 2 * step) % 3], 40_000_000)
  expect sum.estimate_solve(40_000_000).operations
    == Matrix.kronecker_sum(t, t).estimate_solve(40_000_000).operations
}

test "a limit that's too low for the factors blocks the call and its estimate by name" {
  a = Matrix.kronecker_sum(second_difference<F64>(1000), second_difference<F64>(1000))
  message = "{a.estimate_solve(500_000)}" catch problem { "{problem}" }
  expect message
    == "the solution is blocked: reducing the factors of sum(kronecker(dense 1000x1000, identity 1000), "
      + "kronecker(identity 1000, dense 1000x1000)) needs 4000000 numbers, and the limit is 500000"
  expect ("{a.solve(List.filled(1_000_000, 1.0), 500_000).size}" catch problem { "{problem}" })
    == message
}
