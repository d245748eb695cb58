// Well-conditioned matrices in which a shortcut would divide by something tiny. However tiny that
// is, each answer has to be the right one, or else the call has to be blocked for want of room.

import random { Rng }
import ../scalar { Field }
import ../structured { Matrix, TooLarge }
import ./digits { allowed_error, check_recovers, check_solution, has_digits, is_close, is_within }
import ./samples { no_limit }

test "a tiny entry on the diagonal doesn't spoil a well-conditioned sum" {
  tiny = 10.0.powi(-each(0..40))
  d = Matrix.diagonal(List.filled_by(50, i => if i == 3 { tiny } else { 1.0 }))
  u = List.filled_by(50, i => 1.0 / F64(i + 1))
  a = d.plus(Matrix.low_rank([u], [u]), 150)
  check_recovers(a, 250)

  // That's the matrix determinant lemma, multiplied through by the tiny entry.
  expected = tiny * (1.0 + u.sum(x => x * x) - u[3] * u[3]) + u[3] * u[3]
  expect is_close(a.determinant(250), expected)
}

test "a tiny block isn't used as a pivot" {
  one = Matrix<F64>.identity(20)
  tiny = one.scaled(10.0.powi(-each(1..40)), 1)
  d = Matrix.diagonal(List.filled_by(20, i => 1.0 + F64(i) / 7.0))
  check_recovers(Matrix.blocks([[tiny, d], [d, d]]), 80)
}

test "a base that rounding would spoil is written out, or else blocks the call" {
  base = Matrix.kronecker(Matrix<F64>.diagonal([1.0, 1e-30]), Matrix<F64>.diagonal([1.0, 2.0, 3.0]))
  padded = Matrix.block_diagonal([base, Matrix<F64>.identity(30)])
  vectors = List.filled_by(3, k => List.filled_by(36, i => if i == k + 3 {
    1.0
  } else if i < 6 {
    1.0 / F64(i + k + 2)
  } else {
    0.0
  }))

  a = padded.plus(Matrix.low_rank(vectors, vectors), no_limit)
  check_recovers(a, 36 * 36)
  expect a.inverse(36 * 36 - 1) fails TooLarge { needed: 1296, .. }
}

test "a matrix isn't called singular because a tiny pivot swamped its complement" {
  weak = Matrix.block_diagonal([Matrix<F64>.diagonal([1e-30]), Matrix<F64>.identity(19)])
  vectors =
    List.filled_by(2, k => List.filled_by(20, i => if i == 0 or i == k + 1 { 1.0 } else { 0.0 }))
  check_recovers(weak.plus(Matrix.low_rank(vectors, vectors), no_limit), no_limit)

  border = Matrix.dense(vectors)
  corner = Matrix<F64>.identity(2).scaled(3.0, 1)
  check_recovers(Matrix.blocks([[weak, border.transposed()], [border, corner]]), no_limit)
}

test "a tiny pivot is noticed even if it's a power of two among whole numbers" {
  weak = Matrix.block_diagonal([Matrix<F64>.diagonal([2.0.powi(-42)]), Matrix<F64>.identity(19)])
  first = List.filled_by(20, i => if i == 0 { 1.0 } else { 0.0 })
  nearly_identity = weak.plus(Matrix.low_rank([first], [first]), no_limit)
  image = nearly_identity.inverse(no_limit).apply(List.filled(20, 0.1), no_limit)
  expect is_close(image[0], 0.1)
}

test "a shortcut isn't trusted just because the probe's image overflows" {
  weak = Matrix.block_diagonal([Matrix<F32>.diagonal([1e-6]), Matrix<F32>.identity(99)])
  first = List.filled_by(100, i => F32(if i == 0 { 1.0 } else { 0.0 }))
  top_row = Matrix.low_rank([first], [List.filled(100, F32(1.0))])
  a = weak.plus(top_row, no_limit).scaled(1e37, no_limit)
  b = a.apply(first.map(x => x * 0.3), no_limit)
  expect (a.inverse(no_limit).apply(b, no_limit)[0] - 0.3).abs() <= 1e-5
}

test "an inverse isn't trusted just because solving by the same shortcuts is accurate" {
  weak = Matrix.block_diagonal([Matrix<F64>.diagonal([1e-7]), Matrix<F64>.identity(49)])
  first = List.filled_by(50, i => if i == 0 { 1.0 } else { 0.0 })
  block = weak.plus(Matrix.low_rank([first], [first]), no_limit)
  a = Matrix.blocks([[block, Matrix<F64>.zero(50, 50)], [Matrix<F64>.identity(50), block]])
  b = a.apply(List.filled(100, 0.3), 1000)
  expect is_close(a.solve(b, 1000)[50], 0.3)

  found = "{a.inverse(1000).apply(b, 1000)[50]}" catch problem { "{problem}" }
  expect found.contains("since its compact inverse loses too many digits")
}

const ordinary = [2.0, 0.7, -0.9, 0.6]

// Four diagonal blocks, of which one has `tiny` in that row.
fn four_diagonals<T: Field + Float + Ordered>(
  size: Size,
  block: Int,
  row: Int,
  tiny: F64,
) -> Matrix<T> {
  parts = List.filled_by(4, k => Matrix.diagonal(List.filled_by(size, i => {
    T(if k == block and i == row { tiny } else { ordinary[k] })
  })))

  Matrix.blocks([parts[..2].list(), parts[2..].list()])
}

test "the inverse of four diagonal blocks is right, though the first has a tiny entry" {
  single = four_diagonals<F32>(1000, 0, 30, 1e-6).inverse(40_000)
  expect has_digits(single.at(30, 30, 1), 0.9524)

  double = four_diagonals<F64>(1000, 0, 415, 1e-11).inverse(40_000)
  expect has_digits(double.at(415, 415, 1), 0.9523809524)
}

fn any_tiny(edit rng: Rng) -> F64 { 10.0.pow(-1.0 - 14.0 * rng.float()) }

fn check_four_diagonals<T: Field + Float + Ordered>(edit rng: Rng) {
  (size, block, tiny) = (100, rng.below(4), any_tiny(edit rng))
  (row, unit) = (rng.below(size), 10.0.powi(rng.below(21) - 10))
  w = four_diagonals<T>(size, block, row, tiny).scaled(T(unit), no_limit)
  whole = match rng.below(3) {
    0 => w
    1 => Matrix.kronecker(Matrix<T>.identity(3), w)
    else => Matrix.block_diagonal([w, Matrix<T>.identity(3)])
  }

  v = whole.inverse(if rng.below(2) == 0 { 40 * size } else { no_limit })
  expect v.stored() == whole.stored()

  var m = ordinary
  m[block] = tiny
  for k, cofactor in [m[3], -m[1], -m[2], m[0]] {
    expected = cofactor / (m[0] * m[3] - m[1] * m[2]) / unit
    expect has_digits(v.at(k / 2 * size + row, k % 2 * size + row, 1), expected)
  }
}

test "it's right and compact wherever that entry is, and however small" (seed: u64) {
  var rng = random.new(seed)
  check_four_diagonals<F64>(edit rng)
  check_four_diagonals<F32>(edit rng)
}

// A correction makes up for the tiny entry, so the matrix is about the identity. Its main part is
// in blocks, and so isn't patched.
fn check_each_row<T: Field + Float + Ordered>(size: Size, tiny: F64) {
  for row in 0..size {
    weak = Matrix.diagonal(List.filled_by(size, i => T(if i == row { tiny } else { 1.0 })))
    spike = List.filled_by(size + 1, i => T(if i == row { 0.9 } else { 0.0 }))
    a = Matrix.block_diagonal([weak, Matrix<T>.identity(1)])
      .plus(Matrix.low_rank([spike], [spike]), no_limit)
    for is_solved in [false, true] {
      found = (if is_solved {
        a.solve(List.filled(size + 1, T(1.0)), 20 * size)[row]
      } else {
        a.inverse(20 * size).at(row, row, 1)
      }) catch TooLarge(_) {
        continue
      }

      expect (F64(found) * (0.81 + tiny) - 1.0).abs() <= 2.0 * allowed_error<T>()
    }
  }
}

test "an answer that's wrong in a single row is noticed, whichever row that is" {
  set_time_limit(120s)
  tiny = each(1.3, 3.0, 7.0) * 10.0.powi(-each(4..7))
  check_each_row<F32>(64, tiny)
  check_each_row<F64>(64, tiny / 1e4)
}

test "among three rows of diagonal blocks, the inverse finds a better pivot" {
  (row, tiny) = (each(0, 30, 58), 10.0.powi(-each(6..14)))
  weak = Matrix.diagonal(List.filled_by(60, i => if i == row { tiny } else { 2.0 }))
  (d, o) = (Matrix.diagonal(List.filled(60, 0.7)), Matrix<F64>.zero(60, 60))
  v = Matrix.blocks([[weak, o, d], [o, d, o], [d, o, d]]).inverse(20 * 60)
  expect has_digits(v.at(row, row, 1), 1.0 / (tiny - 0.7))
}

test "a solution isn't blocked by a pivot that refining makes up for" {
  (row, tiny) = (each(0, 7, 58), 10.0.powi(-each(6..=11)))
  d = Matrix.diagonal(List.filled_by(199, i => if i == row { tiny } else { F64(1 + i % 3) }))
  border = Matrix.dense([List.filled(199, 1.0)])
  check_solution(Matrix.blocks([[d, border.transposed()], [border, Matrix<F64>.zero(1, 1)]]), 6000)
}

const rows = 24

type Layout = updated_blocks | updated_kronecker | heavy_row | two_by_two | bordered | triangular

// Sums and products of whole numbers and powers of two are often exact, and hide a loss of digits.
type Entries = whole | drawn

// A diagonal of ones, apart from its first entry.
fn weak_diagonal(count: Size, tiny: F64) -> Matrix<F64> {
  Matrix.diagonal(List.filled_by(count, i => if i == 0 { tiny } else { 1.0 }))
}

// Vector k has a 1 at k, and if its entries are drawn, faint noise.
fn spikes(count: Size, length: Size, entries: Entries, edit rng: Rng) -> List<List<F64>> {
  noise = if entries is :whole { 0.0 } else { 0.05 }
  List.filled_by(count, k => {
    List.filled_by(length, i => noise * rng.normal() + if i == k { 1.0 } else { 0.0 })
  })
}

fn updated(base: Matrix<F64>, entries: Entries, edit rng: Rng) -> Matrix<F64> {
  us = spikes(2, base.rows(), entries, edit rng)
  base.plus(Matrix.low_rank(us, spikes(2, base.rows(), entries, edit rng)), no_limit)
}

fn with_weak_pivot(layout: Layout, tiny: F64, entries: Entries, edit rng: Rng) -> Matrix<F64> {
  half = rows / 2
  one = Matrix<F64>.identity(half)
  match layout {
    :updated_blocks =>
      updated(Matrix.block_diagonal([weak_diagonal(half, tiny), one]), entries, edit rng)
    :updated_kronecker => {
      updated(Matrix.kronecker(weak_diagonal(half, tiny), weak_diagonal(2, 1.0)), entries, edit rng)
    }
    :heavy_row => {
      top = Matrix.low_rank(spikes(1, rows, :whole, edit rng), [List.filled(rows, 1.0)])
      Matrix.block_diagonal([weak_diagonal(half, tiny), one]).plus(top, no_limit)
    }
    :two_by_two => {
      Matrix.blocks([
        [weak_diagonal(half, tiny), one],
        [one, Matrix.diagonal(List.filled(half, -1.0))],
      ])
    }
    :bordered => {
      column = Matrix.dense(spikes(2, rows - 2, entries, edit rng)).transposed()
      row = Matrix.dense(spikes(2, rows - 2, entries, edit rng))
      Matrix.blocks([[weak_diagonal(rows - 2, tiny), column], [row, Matrix<F64>.zero(2, 2)]])
    }
    :triangular => {
      base = Matrix.block_diagonal([weak_diagonal(1, tiny), Matrix<F64>.identity(half - 1)])
      block = updated(base, entries, edit rng)
      Matrix.blocks([[block, Matrix<F64>.zero(half, half)], [one, block]])
    }
  }
}

// The matrix is multiplied by `root` twice, and the right-hand side once.
fn check_at_scale(plain: Matrix<F64>, root: F64, slack: F64, limit: Size, edit rng: Rng) {
  a = plain.scaled(root * root, no_limit)
  full = Matrix.dense(plain.to_rows(no_limit))
  x = List.filled_by(rows, _ => rng.float())
  b = full.apply(x, no_limit).map(y => y * root)
  solution = a.solve(b, limit)
  expect is_within(solution.map(y => y * root), x, 1e-11 * slack)

  (found, expected) = (a.log_determinant(limit), full.log_determinant(no_limit))
  expect found.sign == expected.sign
  expect (found.log_magnitude - F64(2 * rows) * root.ln() - expected.log_magnitude).abs() <= 1e-6

  // An inverse isn't refined, so it may lose half of the digits, and a few for the condition.
  inverse = a.inverse(limit)
  expect is_within(inverse.apply(b, no_limit).map(y => y * root), x, 1e-6 * slack)
}

test "a weak pivot of any size spoils no answer, at any scale" {
  (layout, entries, root) = (each(Layout.all), each(Entries.all), each(1.0, 1e-140, 5e153))
  var rng = random.new(1)

  // A heavy row makes the norms that the probe goes by over 100 times as large.
  slack = if layout is :heavy_row { 100.0 } else { 1.0 }
  for bits in 0..64 {
    a = with_weak_pivot(layout, 2.0.powi(-bits), entries, edit rng)
    check_at_scale(a, root, slack, no_limit, edit rng)
    check_at_scale(a, root, slack, rows * rows - 1, edit rng) catch TooLarge(_) {}
  }
}
