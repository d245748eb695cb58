// Well-conditioned matrices in which a shortcut would divide by something tiny. However tiny that
// is, each answer has to be the right one, or else the call has to be blocked for want of room.

import random { Rng }
import ../structured { Matrix, TooLarge }
import ./digits { is_within }
import ./samples { no_limit }

const size = 24

type Layout = updated_blocks | updated_kronecker | heavy_row | two_by_two | bordered | triangular

// Sums and products of whole numbers and powers of two are often exact, and hide a loss of digits.
type Entries = whole | drawn

// A diagonal of ones, apart from its first entry.
fn weak(count: Size, tiny: F64) -> Matrix<F64> {
  Matrix.diagonal(List.filled_by(count, i => if i == 0 { tiny } else { 1.0 }))
}

// Vector k has a 1 at k, and if its entries are drawn, faint noise.
fn spikes(count: Size, length: Size, entries: Entries, edit rng: Rng) -> List<List<F64>> {
  noise = if entries is :whole { 0.0 } else { 0.05 }
  List.filled_by(count, k => {
    List.filled_by(length, i => noise * rng.normal() + if i == k { 1.0 } else { 0.0 })
  })
}

fn updated(base: Matrix<F64>, entries: Entries, edit rng: Rng) -> Matrix<F64> {
  us = spikes(2, base.rows(), entries, edit rng)
  base.plus(Matrix.low_rank(us, spikes(2, base.rows(), entries, edit rng)), no_limit)
}

fn with_weak_pivot(layout: Layout, tiny: F64, entries: Entries, edit rng: Rng) -> Matrix<F64> {
  half = size / 2
  one = Matrix<F64>.identity(half)
  match layout {
    :updated_blocks => updated(Matrix.block_diagonal([weak(half, tiny), one]), entries, edit rng)
    :updated_kronecker => {
      updated(Matrix.kronecker(weak(half, tiny), weak(2, 1.0)), entries, edit rng)
    }
    :heavy_row => {
      top = Matrix.low_rank(spikes(1, size, :whole, edit rng), [List.filled(size, 1.0)])
      Matrix.block_diagonal([weak(half, tiny), one]).plus(top, no_limit)
    }
    :two_by_two => {
      Matrix.blocks([[weak(half, tiny), one], [one, Matrix.diagonal(List.filled(half, -1.0))]])
    }
    :bordered => {
      column = Matrix.dense(spikes(2, size - 2, entries, edit rng)).transposed()
      row = Matrix.dense(spikes(2, size - 2, entries, edit rng))
      Matrix.blocks([[weak(size - 2, tiny), column], [row, Matrix<F64>.zero(2, 2)]])
    }
    :triangular => {
      base = Matrix.block_diagonal([weak(1, tiny), Matrix<F64>.identity(half - 1)])
      block = updated(base, entries, edit rng)
      Matrix.blocks([[block, Matrix<F64>.zero(half, half)], [one, block]])
    }
  }
}

// The matrix is multiplied by `root` twice, and the right-hand side once.
fn check(plain: Matrix<F64>, root: F64, slack: F64, limit: Size, edit rng: Rng) {
  a = plain.scaled(root * root, no_limit)
  full = Matrix.dense(plain.to_rows(no_limit))
  x = List.filled_by(size, _ => rng.float())
  b = full.apply(x, no_limit).map(y => y * root)
  solution = a.solve(b, limit)
  expect is_within(solution.map(y => y * root), x, 1e-11 * slack)

  (found, expected) = (a.log_determinant(limit), full.log_determinant(no_limit))
  expect found.sign == expected.sign
  expect (found.log_magnitude - F64(2 * size) * root.ln() - expected.log_magnitude).abs() <= 1e-6

  // An inverse isn't refined, so it may lose half of the digits, and a few for the condition.
  inverse = a.inverse(limit)
  expect is_within(inverse.apply(b, no_limit).map(y => y * root), x, 1e-6 * slack)
}

test "a weak pivot of any size spoils no answer, at any scale" {
  (layout, entries, root) = (each(Layout.all), each(Entries.all), each(1.0, 1e-140, 5e153))
  var rng = random.new(1)

  // A heavy row makes the norms that the probe goes by over 100 times as large.
  slack = if layout is :heavy_row { 100.0 } else { 1.0 }
  for bits in 0..64 {
    a = with_weak_pivot(layout, 2.0.powi(-bits), entries, edit rng)
    check(a, root, slack, no_limit, edit rng)
    check(a, root, slack, size * size - 1, edit rng) catch TooLarge(_) {}
  }
}
