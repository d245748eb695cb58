// A block tridiagonal is solved in room that only grows with the numbers that it holds.

import random { Rng }
import ../rational { Rational }
import ../scalar { Field }
import ../structured { Matrix, Singular, TooLarge }
import ./counted { Counted, CountedFloat, Counter, Tally, work_of }
import ./digits { check_determinant, check_solution, known_answer }
import ./full { Full }
import ./grids { by_entries }
import ./samples { Tiny, Wide, no_limit }

with Tally = Counter.new()

// Mixed blocks are dense, diagonal, identities or zeros.
type Filling = diagonal | dense | mixed

// Entries are from -2 to 2, with `boost` added down the diagonal.
fn any_block<T: Field>(filling: Filling, size: Size, boost: Int, edit rng: Rng) -> Matrix<T> {
  match if filling is :mixed { rng.below(6) } else { Int(filling) } {
    0 | 2 => Matrix.diagonal(List.filled_by(size, _ => T.from_int(rng.below(5) - 2 + boost)))
    1 | 3 => by_entries(size, (i, j) => T.from_int(rng.below(5) - 2 + boost * Int(i == j)))
    4 if boost == 0 => Matrix<T>.zero(size, size)
    else => Matrix<T>.identity(size).scaled(T.from_int(1 + boost), 1)
  }
}

fn tridiagonal<T: Field>(
  count: Size,
  size: Size,
  filling: Filling,
  boost: Int,
  edit rng: Rng,
) -> Matrix<T> {
  a = Matrix.blocks(List.filled_by(count, i => List.filled_by(count, j => {
    if (i - j).abs() > 1 {
      Matrix<T>.zero(size, size)
    } else {
      any_block<T>(filling, size, boost * Int(i == j), edit rng)
    }
  })))

  if rng.below(2) == 0 { a } else { a.transposed() }
}

// Its diagonal outweighs the rest of each row, so every pivot is usable.
fn dominant<T: Field>(filling: Filling, seed: u64) -> Matrix<T> {
  var rng = random.new(seed)
  (count, size) = (1 + rng.below(if rng.below(2) == 0 { 8 } else { 70 }), 1 + rng.below(4))
  tridiagonal<T>(count, size, filling, 7 * size + 2, edit rng)
}

fn check_exactly<T: Field>(a: Matrix<T>) {
  (x, limit) = (known_answer<T>(a.rows()), Size(a.stored()) + a.rows())
  expect a.solve(a.apply(x, no_limit), 4 * limit) == x
  expect a.determinant(4 * limit) == a.transposed().determinant(4 * limit)
}

test "a few times its own numbers are enough to solve it" (filling: Filling, seed: u64) {
  set_time_limit(120s)
  check_exactly(dominant<Wide>(filling, seed))

  (double, single) = (dominant<F64>(filling, seed), dominant<F32>(filling, seed))
  limit = 4 * (Size(double.stored()) + double.rows())
  check_solution(double, limit)
  check_solution(single, limit)
  check_determinant(single, double.log_determinant(limit).log_magnitude, limit)
}

test "that holds for fractions" { check_exactly(dominant<Rational>(each(Filling.all), 1)) }

fn check_estimates<T: Field>(a: Matrix<T>) {
  (b, limit) = (known_answer<T>(a.rows()), 4 * (Size(a.stored()) + a.rows()))
  expected = a.estimate_solve(limit)
  expect work_of(() => a.solve(b, limit)) == expected.operations
  expect a.solve(b, expected.largest) succeeds
  expect work_of(() => a.determinant(limit) catch _ { b[0] })
    == a.estimate_determinant(limit).operations
}

test "its estimates are the work that's then done" (filling: Filling, seed: u64) {
  set_time_limit(120s)
  check_estimates(dominant<Counted>(filling, seed))
  check_estimates(dominant<CountedFloat>(filling, seed))
}

test "whatever its pivots are, it gives what the full matrix does" (filling: Filling, seed: u64) {
  var rng = random.new(seed)
  a = tridiagonal<Tiny>(3 + rng.below(6), 1 + rng.below(2), filling, rng.below(4), edit rng)
  (determinant, inverse) =
    Full { rows: a.rows(), columns: a.rows(), cells: a.to_rows(no_limit) }.eliminated()
  expect a.determinant(no_limit) == determinant

  b = known_answer<Tiny>(a.rows())
  if inverse is some(full) {
    expect a.solve(b, no_limit) == full.apply(b) and a.inverse(no_limit).to_rows(256) == full.cells
  } else {
    expect a.solve(b, no_limit) fails Singular {}
  }
}

test "a weak float pivot spoils no answer" {
  (tiny, at) = (10.0.powi(-each(0..20)), each(0, 2))
  d = Matrix.diagonal([0.9, 1.1].list())
  a = Matrix.blocks(List.filled_by(12, i => List.filled_by(12, j => {
    if (i - j).abs() == 1 {
      d
    } else if i == j {
      d.scaled(if i <= at { tiny } else { 0.3 }, 2)
    } else {
      Matrix<F64>.zero(2, 2)
    }
  })))

  check_solution(a, no_limit)
  check_solution(a, 24 * 24 - 1) catch TooLarge(_) {}
  log = Matrix.dense(a.to_rows(no_limit)).log_determinant(no_limit).log_magnitude
  check_determinant(a, log, 24 * 24 - 1) catch TooLarge(_) {}
}

test "it's solved as a factor, as a block and under a correction" {
  var rng = random.new(1)
  a = tridiagonal<Wide>(60, 2, :dense, 16, edit rng)
  (pair, border) = (Matrix<Wide>.identity(2), Matrix.dense([known_answer<Wide>(120)]))
  check_exactly(
    each(
      Matrix.kronecker(pair, a),
      Matrix.block_diagonal([a, pair]),
      Matrix.blocks([[a, border.transposed()], [border, Matrix<Wide>.zero(1, 1)]]),
      a.with_entry(0, 119, Wide.new(3), no_limit),
      a.plus(Matrix<Wide>.identity(120), no_limit),
    )
  )
}
