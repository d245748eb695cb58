// Takes each call through every limit at which something blocks it.

import random { Rng }
import ../rational { Rational }
import ../structured { BadShape, Estimate, Matrix, Operation, OutOfRange, Singular, TooLarge }
import ./samples {
  Tiny, Wide, any_place, any_size, any_with_entries, dense, diagonal, no_limit, numbers, repeatedly,
  sample, two_products, with_good_pivots,
}

fn refusal<R>(call: fn() -> R fails BadShape | OutOfRange | Singular | TooLarge) -> TooLarge? {
  _ = call() catch TooLarge(blocked) { return blocked }
  none
}

// Raises the limit to what each refusal asks for, until the call gets through. `call` returns how
// many numbers its result holds.
fn climb(
  operation: Operation,
  estimate: fn(Size) -> Estimate fails BadShape | Singular | TooLarge,
  call: fn(Size) -> i128 fails BadShape | OutOfRange | Singular | TooLarge,
) {
  var limit: Size = 0
  while refusal(() => call(limit)) is some(blocked) {
    expect refusal(() => estimate(limit)) == blocked
    expect blocked.operation == operation and blocked.limit == limit and blocked.needed > limit

    limit = Size(blocked.needed)
    expect refusal(() => call(limit - 1)) == refusal(() => estimate(limit - 1))
  }

  expect call(limit) <= estimate(limit).largest <= limit
}

test "a call that doesn't divide is refused exactly when and as its estimate is" (seed: u64) {
  var rng = random.new(seed)
  (m, n) = (any_size(edit rng), any_size(edit rng))
  k = if rng.below(2) == 0 { m } else { any_size(edit rng) }
  a = sample<Wide>(m, k, 2, edit rng).matrix
  b = sample<Wide>(m, k, 2, edit rng).matrix
  c = sample<Wide>(k, n, 2, edit rng).matrix
  x = numbers<Wide>(k, edit rng)
  climb(:sum, limit => a.estimate_plus(b, limit), limit => a.plus(b, limit).stored())
  climb(:difference, limit => a.estimate_minus(b, limit), limit => a.minus(b, limit).stored())
  climb(:scaling, limit => a.estimate_scaled(limit), limit => a.scaled(Wide.new(3), limit).stored())
  climb(:product, limit => a.estimate_times(c, limit), limit => a.times(c, limit).stored())
  climb(:application, limit => a.estimate_apply(limit), limit => a.apply(x, limit).size)
  climb(:expansion, limit => a.estimate_to_rows(limit), limit => a.to_rows(limit).flatten().size)

  chain = [b.transposed(), a, c]
  climb(
    :product,
    limit => Matrix.estimate_product(chain, limit),
    limit => Matrix.product(chain, limit).stored(),
  )
}

fn climb_at_an_entry(a: Matrix<Wide>, edit rng: Rng) {
  (i, j) = any_place(a, edit rng)
  climb(:reading, limit => a.estimate_at(i, j, limit), limit => [a.at(i, j, limit)].size)
  climb(
    :change,
    limit => a.estimate_with_entry(i, j, limit),
    limit => a.with_entry(i, j, Wide.new(3), limit).stored(),
  )
}

test "so is a call on one entry" (seed: u64) {
  var rng = random.new(seed)
  climb_at_an_entry(any_with_entries<Wide>(edit rng).matrix, edit rng)
  climb_at_an_entry(two_products<Wide>(edit rng).inverse(no_limit), edit rng)
}

fn climb_dividing(a: Matrix<Wide>, edit rng: Rng) {
  b = numbers<Wide>(a.rows(), edit rng)
  climb(:inverse, limit => a.estimate_inverse(limit), limit => a.inverse(limit).stored())
  climb(:solution, limit => a.estimate_solve(limit), limit => a.solve(b, limit).size)
  climb(
    :determinant,
    limit => a.estimate_determinant(limit),
    limit => {
      _ = a.determinant(limit)
      0
    },
  )
}

test "so is a call that divides, if no pivot is zero" (seed: u64) {
  var rng = random.new(seed)
  climb_dividing(with_good_pivots<Wide>(16, 2, edit rng), edit rng)
}

test "so is one on a sum of two Kronecker products" (seed: u64) {
  var rng = random.new(seed)
  climb_dividing(two_products<Wide>(edit rng), edit rng)
}

// Returns the answer at the first limit that gives one, or none if the matrix is called singular.
fn first_answer<R>(
  operation: Operation,
  call: fn(Size) -> R fails BadShape | OutOfRange | Singular | TooLarge,
) -> R? {
  var limit: Size = 0
  loop {
    return call(limit) catch problem {
      match problem {
        TooLarge(blocked) => {
          expect blocked.operation == operation and blocked.needed > limit
          limit = Size(blocked.needed)
          continue
        }
        Singular(_) => return none
        else => fail problem
      }
    }
  }
}

test "whatever the pivots are, the tightest limit gives the full matrix's answer" (seed: u64) {
  repeatedly(seed, (edit rng) => {
    size = any_size(edit rng)
    a = sample<Tiny>(size, size, 2, edit rng)
    b = numbers<Tiny>(size, edit rng)
    (determinant, inverse) = a.full.eliminated()
    expect first_answer(:determinant, limit => a.matrix.determinant(limit)) == determinant
    expect first_answer(:solution, limit => a.matrix.solve(b, limit)) == inverse?.apply(b)
    expect first_answer(:inverse, limit => a.matrix.inverse(limit))?.to_rows(size * size)
      == inverse?.cells
  })
}

test "a singular factor settles a call whose estimate is blocked" {
  var rng = random.new(1)
  tiled = dense<Rational>(4, 4, edit rng).kronecker(dense<Rational>(5, 5, edit rng))
  ones = Matrix.dense(List.filled(2, List.filled(2, Rational(1))))
  a = Matrix.kronecker(ones, tiled.plus(diagonal<Rational>(20, edit rng)).matrix)
  expect a.estimate_determinant(399) fails TooLarge { operation: :determinant, needed: 400, .. }
  expect a.determinant(399) == Rational(0)
  expect a.estimate_inverse(399) fails TooLarge { operation: :inverse, needed: 400, .. }
  expect a.inverse(399) fails Singular {}
}

test "a zero pivot can block a call whose estimate fits" {
  ones = List.filled(100, Rational(1))
  d = Matrix.diagonal(List.filled_by(100, i => Rational(i)))
  a = d.plus(Matrix.low_rank([ones], [ones]), 300)
  expect a.estimate_solve(100).largest == 100
  expect a.solve(ones, 100) fails TooLarge { operation: :solution, needed: 200, .. }
}
