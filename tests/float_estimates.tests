// With floats, a shortcut is tried on a probe and a solution is refined. Estimates count both.

import random { Rng }
import ../scalar { Field }
import ../structured { Matrix }
import ./counted { CountedFloat, Counter, Tally, work_of }
import ./samples { Wide, any_place, no_limit }

with Tally = Counter.new()

// Numbers between -1 and 1, divided by `over`.
fn small<T: Field>(count: Size, over: Int, edit rng: Rng) -> List<T> {
  List.filled_by(count, _ => T.from_int(rng.below(1999) - 999).div(T.from_int(1000 * over)))
}

fn faint<T: Field>(size: Size, edit rng: Rng) -> Matrix<T> {
  rank = 1 + rng.below(2)
  us = List.filled_by(rank, _ => small<T>(size, 8 * size, edit rng))
  Matrix.low_rank(us, List.filled_by(rank, _ => small<T>(size, 1, edit rng)))
}

// Every part is near the identity, so that each shortcut passes its probe.
fn near_identity<T: Field>(size: Size, depth: Int, edit rng: Rng) -> Matrix<T> {
  if depth == 0 {
    noise = if rng.below(3) == 0 {
      Matrix.dense(List.filled_by(size, _ => small<T>(size, 8 * size, edit rng)))
    } else {
      Matrix.diagonal(small<T>(size, 8, edit rng))
    }

    return noise.plus(Matrix<T>.identity(size), no_limit)
  }

  half = size / 2
  whole = near_identity<T>(size, depth - 1, edit rng)
  a = near_identity<T>(half, depth - 1, edit rng)
  d = near_identity<T>(half, depth - 1, edit rng)
  match rng.below(6) {
    0 | 1 => whole.plus(faint<T>(size, edit rng), no_limit)
    2 => Matrix.kronecker(near_identity<T>(2, 0, edit rng), a).times(whole, no_limit)
    3 => Matrix.block_diagonal([a, d])
    4 => Matrix.blocks([[a, Matrix<T>.zero(half, half)], [faint<T>(half, edit rng), d]])
    else => Matrix.blocks([[a, faint<T>(half, edit rng)], [faint<T>(half, edit rng), d]])
  }
}

test "a float's estimates are the work that's then done" (seed: u64) {
  var rng = random.new(seed)
  a = near_identity<CountedFloat>(24, 2, edit rng)
  b = small<CountedFloat>(24, 1, edit rng)
  expect work_of(() => a.estimate_solve(no_limit)) == 0

  // A matrix that's mostly full is only written out if the limit allows that.
  for limit in [no_limit, 24 * 24 - 1] {
    if a.estimate_solve(limit) returns expected {
      expect work_of(() => a.solve(b, limit)) == expected.operations
    }

    if a.estimate_determinant(limit) returns expected {
      expect work_of(() => a.determinant(limit)) == expected.operations
    }

    if a.estimate_inverse(limit) returns expected {
      expect work_of(() => a.inverse(limit)) == expected.operations
    }
  }
}

test "so are those of a float's products" (seed: u64) {
  var rng = random.new(seed)
  chain = List.filled_by(3 + rng.below(2), _ => near_identity<CountedFloat>(24, 2, edit rng))
  expect work_of(() => chain[0].times(chain[1], no_limit))
    == chain[0].estimate_times(chain[1], no_limit).operations
  expect work_of(() => Matrix.product(chain, no_limit))
    == Matrix.estimate_product(chain, no_limit).operations
}

test "so are those of a change, and of changing that entry again" (seed: u64) {
  var rng = random.new(seed)
  var a = near_identity<CountedFloat>(24, 2, edit rng)
  (i, j) = any_place(a, edit rng)
  for value in [5, 7].map(CountedFloat.from_int) {
    expect work_of(() => a.with_entry(i, j, value, no_limit))
      == a.estimate_with_entry(i, j, no_limit).operations
    a = a.with_entry(i, j, value, no_limit)
  }
}

test "a float chain's order is the cheapest with its probes counted" (seed: u64) {
  var rng = random.new(seed)
  [a, b, c] =
    List.filled_by(3, _ => near_identity<F64>(24, 2, edit rng)) else panic("there are three")
  left = a.estimate_times(b, no_limit).operations
    + a.times(b, no_limit).estimate_times(c, no_limit).operations
  right = b.estimate_times(c, no_limit).operations
    + a.estimate_times(b.times(c, no_limit), no_limit).operations
  expect Matrix.estimate_product([a, b, c], no_limit).operations == min(left, right)
}

fn updated<T: Field>(size: Size) -> Matrix<T> {
  ones = List.filled(size, T.from_int(1))
  d = Matrix.diagonal(List.filled_by(size, i => T.from_int(size + i)))
  d.plus(Matrix.low_rank([ones], [ones]), no_limit)
}

test "the probe and the refinement cost what they do on paper" {
  n = each(50, 2000)

  // For D + uv, an image takes Dx, v times x, u times that and a sum. A solution takes a quotient
  // by D, v times that, a quotient by the core, z times that and a difference. Each entry
  // of the probe is a quotient.
  image = n + (2 * n - 1) + n + n
  solution = n + (2 * n - 1) + 1 + n + n
  residual = image + n
  probe = n + image + solution + residual
  refinement = residual + solution + n

  // The inverse is another diagonal plus rank 1, and has a probe of its own.
  inverse_probe = n + image + image + residual

  (float, exact) = (updated<F64>(n), updated<Wide>(n))
  expect float.estimate_determinant(no_limit).operations
    == exact.estimate_determinant(no_limit).operations + probe
  expect float.estimate_inverse(no_limit).operations
    == exact.estimate_inverse(no_limit).operations + probe + inverse_probe
  expect float.estimate_solve(no_limit).operations
    == exact.estimate_solve(no_limit).operations + probe + refinement

  counted = updated<CountedFloat>(n)
  b = List.filled(n, CountedFloat.from_int(1))
  expect work_of(() => counted.solve(b, no_limit)) == float.estimate_solve(no_limit).operations
}
