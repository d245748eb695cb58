// Well-conditioned matrices whose entries grow at every step of an elimination that only exchanges
// rows.

import random { Rng }
import ../scalar { Field }
import ../structured { Matrix, TooLarge }
import ./digits { check_determinant, check_inverse, check_solution, has_digits }
import ./grids { by_entries }
import ./samples { no_limit }

// A boundary-value problem in that many steps, whose two unknowns are coupled by `h`.
fn shooting<T: Field + Float + Ordered>(steps: Size, h: F64) -> Matrix<T> {
  step = Matrix.dense([[-1.0, -h], [-h, -1.0]].map(row => row.map(x => T(x))))
  (one, zero) = (Matrix<T>.identity(2), Matrix<T>.zero(2, 2))
  Matrix.blocks(List.filled_by(steps, i => List.filled_by(steps, j => {
    if i == j or (i == 0 and j == steps - 1) { one } else if i == j + 1 { step } else { zero }
  })))
}

fn written_out<T: Field>(a: Matrix<T>) -> Matrix<T> { Matrix.dense(a.to_rows(no_limit)) }

fn check_boundary_problem<T: Field + Float + Ordered>(steps: Size, determinant: F64) {
  blocks = shooting<T>(steps, 0.25)
  for a in [blocks, written_out(blocks)] {
    check_solution(a, 1_000_000)
    check_inverse(a, 1_000_000)
    expect has_digits(a.determinant(1_000_000), determinant)
  }
}

test "a boundary-value problem is solved, in blocks or written out" {
  set_time_limit(120s)
  match each(0..3) {
    0 => check_boundary_problem<F64>(170, 2.386669034e16)
    1 => check_boundary_problem<F64>(200, 1.927935892e19)
    else => check_boundary_problem<F32>(80, 4.528e7)
  }
}

test "with no room to write it out, it's answered rightly or blocked" {
  set_time_limit(120s)
  check_solution(shooting<F64>(170, 0.25), 100_000)
  check_determinant(shooting<F64>(170, 0.25), 2.386669034e16.ln(), 100_000)

  a = shooting<F64>(200, 0.25)
  check_solution(a, 100_000) catch TooLarge(_) {}
  check_inverse(a, 100_000) catch TooLarge(_) {}
  check_determinant(a, 1.927935892e19.ln(), 100_000) catch TooLarge(_) {}
}

// A matrix, and the logarithm of its determinant.
data Known<T: Field> { matrix: Matrix<T>, log: F64 }

// Its last column is multiplied by 1 + `pull` at each step. With a `pull` of 1 it's Wilkinson's.
fn doubling<T: Field + Float + Ordered>(size: Size, pull: F64) -> Known<T> {
  matrix = by_entries(size, (i, j) => {
    T(if i == j or j == size - 1 { 1.0 } else if j < i { -pull } else { 0.0 })
  })

  Known { matrix, log: F64(size - 1) * (1.0 + pull).ln() }
}

fn any_growing<T: Field + Float + Ordered>(most: Size, edit rng: Rng) -> Known<T> {
  (size, pull) = (most - rng.below(most / 2), 0.3 + 0.7 * rng.float())
  if rng.below(2) == 0 { return doubling<T>(size, pull) }

  steps = size / 2
  log = [1.0 + pull, 1.0 - pull].sum(rate => (1.0 + rate.powi(steps - 1)).ln())
  Known { matrix: shooting<T>(steps, pull), log }
}

// Each of these leads to elimination in another way.
type Setting = alone | dense | factor | packed | repeated

fn any_in<T: Field + Float + Ordered>(setting: Setting, edit rng: Rng) -> Known<T> {
  match setting {
    :alone => any_growing<T>(120, edit rng)
    :dense => {
      own = any_growing<T>(120, edit rng)
      Known { ..own, matrix: written_out(own.matrix) }
    }
    :factor => {
      own = any_growing<T>(90, edit rng)
      Known { matrix: Matrix.kronecker(Matrix<T>.identity(9), own.matrix), log: 9.0 * own.log }
    }
    :packed => {
      blocks = List.filled_by(33, _ => doubling<T>(16, 1.0 - 0.1 * rng.float()))
      matrix = Matrix.block_diagonal(blocks.map(block => block.matrix))
      Known { matrix, log: blocks.sum(block => block.log) }
    }
    :repeated => {
      own = any_growing<T>(60, edit rng)
      tile = written_out(own.matrix).minus(Matrix<T>.identity(own.matrix.rows()), no_limit)
      ones = Matrix.diagonal(List.filled(3 * tile.rows(), T(1.0)))
      matrix = Matrix.kronecker(Matrix<T>.identity(3), tile).plus(ones, no_limit)
      Known { matrix, log: 3.0 * own.log }
    }
  }
}

fn check_growing<T: Field + Float + Ordered>(setting: Setting, edit rng: Rng) {
  own = any_in<T>(setting, edit rng)
  unit = 10.0.powi(rng.below(21) - 10)
  a = own.matrix.scaled(T(unit), no_limit)
  log = own.log + F64(a.rows()) * unit.ln()
  check_solution(a, no_limit)
  check_inverse(a, no_limit)
  check_determinant(a, log, no_limit)

  tight = a.rows() * a.rows() - 1
  check_solution(a, tight) catch TooLarge(_) {}
  check_inverse(a, tight) catch TooLarge(_) {}
  check_determinant(a, log, tight) catch TooLarge(_) {}
}

test "growth spoils no answer, in any form or units" (setting: Setting, seed: u64) {
  set_time_limit(120s)
  var rng = random.new(seed)
  check_growing<F64>(setting, edit rng)
  check_growing<F32>(setting, edit rng)
}
