import random { Rng }
import ../scalar { Scalar }
import ../structured { BadShape, Estimate, Matrix, OutOfRange, Singular, TooLarge }
import ./counted { Counted, Counter, Tally }
import ./samples {
  any_place, any_size, large_dense, large_diagonal, no_limit, numbers, repeatedly, sample,
  two_products, with_good_pivots,
}

with Tally = Counter.new()

// An estimate does no arithmetic. The call then does just what it said, and fits in the room that
// it said.
fn check(
  estimate: fn(Size) -> Estimate fails BadShape | Singular | TooLarge,
  call: fn(Size) -> Text fails BadShape | OutOfRange | Singular | TooLarge,
) {
  before = Tally.total()
  expected = estimate(no_limit)
  expect Tally.total() == before

  outline = call(no_limit)
  expect i128(Tally.total() - before) == expected.operations
  expect outline == expected.outline
  expect call(expected.largest) == outline
}

fn shape(rows: Size, columns: Size) -> Text {
  "{if rows == 0 or columns == 0 { "zero" } else { "dense" }} {rows}x{columns}"
}

test "estimates are the work that's then done" (seed: u64) {
  repeatedly(seed, (edit rng) => {
    (m, n) = (any_size(edit rng), any_size(edit rng))
    k = if rng.below(2) == 0 { m } else { any_size(edit rng) }
    a = sample<Counted>(m, k, 2, edit rng).matrix
    b = sample<Counted>(m, k, 2, edit rng).matrix
    c = sample<Counted>(k, n, 2, edit rng).matrix
    x = numbers<Counted>(k, edit rng)
    check(limit => a.estimate_plus(b, limit), limit => "{a.plus(b, limit)}")
    check(limit => a.estimate_minus(b, limit), limit => "{a.minus(b, limit)}")
    check(limit => a.estimate_scaled(limit), limit => "{a.scaled(Counted.from_int(3), limit)}")
    check(limit => a.estimate_times(c, limit), limit => "{a.times(c, limit)}")
    check(limit => a.estimate_apply(limit), limit => shape(a.apply(x, limit).size, 1))
    check(limit => a.estimate_to_rows(limit), limit => shape(a.to_rows(limit).size, k))
    if m == 0 or k == 0 { return }

    (i, j) = any_place(a, edit rng)
    check(limit => a.estimate_at(i, j, limit), limit => shape([a.at(i, j, limit)].size, 1))
    check(limit => a.estimate_with_entry(i, j, limit), limit => "{a.with_entry(i, j, x[0], limit)}")
  })
}

fn check_solving(a: Matrix<Counted>, edit rng: Rng) {
  b = numbers<Counted>(a.rows(), edit rng)
  check(limit => a.estimate_inverse(limit), limit => "{a.inverse(limit)}")
  check(limit => a.estimate_solve(limit), limit => shape(a.solve(b, limit).size, 1))
  check(limit => a.estimate_determinant(limit), limit => shape([a.determinant(limit)].size, 1))
}

test "estimates of solving are the work that's then done, if no pivot is zero" (seed: u64) {
  var rng = random.new(seed)
  check_solving(with_good_pivots<Counted>(24, 2, edit rng), edit rng)
}

test "that holds for repeated measures" (seed: u64) {
  var rng = random.new(seed)
  (m, n) = (2 + rng.below(40), 1 + rng.below(4))
  tiled = Matrix.kronecker(large_diagonal<Counted>(m, edit rng), large_dense<Counted>(n, edit rng))
  other = if rng.below(2) == 0 {
    large_diagonal<Counted>(m * n, edit rng)
  } else {
    Matrix.kronecker(Matrix<Counted>.identity(m), large_dense<Counted>(n, edit rng))
  }

  check_solving(tiled.plus(other, no_limit), edit rng)
}

test "it holds for any other sum of two Kronecker products" (seed: u64) {
  var rng = random.new(seed)
  check_solving(two_products<Counted>(edit rng), edit rng)
}

test "a call is refused exactly when its estimate is, and for the same reason" (seed: u64) {
  repeatedly(seed, (edit rng) => {
    size = any_size(edit rng)
    a = sample<Counted>(size, size, 2, edit rng).matrix
    b = sample<Counted>(size, size, 2, edit rng).matrix
    limit = rng.below(size * size + 2)
    expected = a.estimate_times(b, limit) catch TooLarge(blocked) {
      expect blocked.needed > limit
      _ = a.times(b, limit) catch TooLarge(actual) {
        expect actual == blocked
        return
      }

      panic("the call wasn't refused")
    }

    expect a.times(b, limit).stored() <= expected.largest <= limit
  })
}

test "the cost of a matrix that could never be written out is known at once" {
  var a = Matrix<F64>.dense([[1.0, 1.0], [1.0, -1.0]])
  h = a
  for _ in 1..40 { a = Matrix.kronecker(h, a) }
  expect a.estimate_apply(no_limit).operations == 3 * 40 * (1 << 40)
  expect a.estimate_apply(1 << 30) fails TooLarge { operation: :application, .. }
}
