// Well-conditioned matrices in which a single entry of a pivot is tiny.

import random { Rng }
import ../scalar { Field }
import ../structured { Matrix, TooLarge }
import ./digits { allowed_error, check_solution, has_digits }
import ./samples { no_limit }

const ordinary = [2.0, 0.7, -0.9, 0.6]

// Four diagonal blocks, of which one has `tiny` in that row.
fn four_diagonals<T: Field + Float + Ordered>(
  size: Size,
  block: Int,
  row: Int,
  tiny: F64,
) -> Matrix<T> {
  parts = List.filled_by(4, k => Matrix.diagonal(List.filled_by(size, i => {
    T(if k == block and i == row { tiny } else { ordinary[k] })
  })))

  Matrix.blocks([parts[..2].list(), parts[2..].list()])
}

test "the inverse of four diagonal blocks is right, though the first has a tiny entry" {
  single = four_diagonals<F32>(1000, 0, 30, 1e-6).inverse(40_000)
  expect has_digits(single.at(30, 30, 1), 0.9524)

  double = four_diagonals<F64>(1000, 0, 415, 1e-11).inverse(40_000)
  expect has_digits(double.at(415, 415, 1), 0.9523809524)
}

fn any_tiny(edit rng: Rng) -> F64 { 10.0.pow(-1.0 - 14.0 * rng.float()) }

fn check_four_diagonals<T: Field + Float + Ordered>(edit rng: Rng) {
  (size, block, tiny) = (100, rng.below(4), any_tiny(edit rng))
  (row, unit) = (rng.below(size), 10.0.powi(rng.below(21) - 10))
  w = four_diagonals<T>(size, block, row, tiny).scaled(T(unit), no_limit)
  whole = match rng.below(3) {
    0 => w
    1 => Matrix.kronecker(Matrix<T>.identity(3), w)
    else => Matrix.block_diagonal([w, Matrix<T>.identity(3)])
  }

  v = whole.inverse(if rng.below(2) == 0 { 40 * size } else { no_limit })
  expect v.stored() == whole.stored()

  var m = ordinary
  m[block] = tiny
  for k, cofactor in [m[3], -m[1], -m[2], m[0]] {
    expected = cofactor / (m[0] * m[3] - m[1] * m[2]) / unit
    expect has_digits(v.at(k / 2 * size + row, k % 2 * size + row, 1), expected)
  }
}

test "it's right and compact wherever that entry is, and however small" (seed: u64) {
  var rng = random.new(seed)
  check_four_diagonals<F64>(edit rng)
  check_four_diagonals<F32>(edit rng)
}

// A correction makes up for the tiny entry, so the matrix is about the identity. Its main part is
// in blocks, and so isn't patched.
fn check_each_row<T: Field + Float + Ordered>(size: Size, tiny: F64) {
  for row in 0..size {
    weak = Matrix.diagonal(List.filled_by(size, i => T(if i == row { tiny } else { 1.0 })))
    spike = List.filled_by(size + 1, i => T(if i == row { 0.9 } else { 0.0 }))
    a = Matrix.block_diagonal([weak, Matrix<T>.identity(1)])
      .plus(Matrix.low_rank([spike], [spike]), no_limit)
    for is_solved in [false, true] {
      found = (if is_solved {
        a.solve(List.filled(size + 1, T(1.0)), 20 * size)[row]
      } else {
        a.inverse(20 * size).at(row, row, 1)
      }) catch TooLarge(_) {
        continue
      }

      expect (F64(found) * (0.81 + tiny) - 1.0).abs() <= 2.0 * allowed_error<T>()
    }
  }
}

test "an answer that's wrong in a single row is noticed, whichever row that is" {
  set_time_limit(120s)
  tiny = each(1.3, 3.0, 7.0) * 10.0.powi(-each(4..7))
  check_each_row<F32>(64, tiny)
  check_each_row<F64>(64, tiny / 1e4)
}

test "among three rows of diagonal blocks, the inverse finds a better pivot" {
  (row, tiny) = (each(0, 30, 58), 10.0.powi(-each(6..14)))
  weak = Matrix.diagonal(List.filled_by(60, i => if i == row { tiny } else { 2.0 }))
  (d, o) = (Matrix.diagonal(List.filled(60, 0.7)), Matrix<F64>.zero(60, 60))
  v = Matrix.blocks([[weak, o, d], [o, d, o], [d, o, d]]).inverse(20 * 60)
  expect has_digits(v.at(row, row, 1), 1.0 / (tiny - 0.7))
}

test "a solution isn't blocked by a pivot that refining makes up for" {
  (row, tiny) = (each(0, 7, 58), 10.0.powi(-each(6..=11)))
  d = Matrix.diagonal(List.filled_by(199, i => if i == row { tiny } else { F64(1 + i % 3) }))
  border = Matrix.dense([List.filled(199, 1.0)])
  check_solution(Matrix.blocks([[d, border.transposed()], [border, Matrix<F64>.zero(1, 1)]]), 6000)
}
