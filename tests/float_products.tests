// A product of floats has to keep about half of the digits that applying its factors in turn does.

import random { Rng }
import ../structured { Matrix }
import ./samples { no_limit }

const limit = 100_000

// The inverse of a matrix that's nearly the identity. Its two terms are about 1/t, and cancel.
fn weak_inverse(rows: Size, t: F64) -> Matrix<F64> {
  first = List.filled_by(rows, i => if i == 0 { 1.0 } else { 0.0 })
  base = Matrix.block_diagonal([Matrix<F64>.diagonal([t]), Matrix<F64>.identity(rows - 1)])
  base.plus(Matrix.low_rank([first], [first]), limit).inverse(min(limit, rows * rows - 1))
}

test "powers of an inverse whose terms cancel are right" {
  (t, squared, cubed) =
    each((0.000001, 0.2999994000, 0.2999991000), (2.0.powi(-22), 0.2999998569, 0.2999997854))
  v = weak_inverse(1000, t)
  for (power, first) in [(v.times(v, limit), squared), (Matrix.product([v, v, v], limit), cubed)] {
    image = power.apply(List.filled(1000, 0.3), limit)
    expect (image[0] - first).abs() <= 2e-8
    expect image[1..].all(entry => entry == 0.3)
  }
}

test "a Kronecker product that's too large for any vector is still squared factor by factor" {
  block = Matrix<F64>.dense([[2.0, 1.0], [1.0, 1.0]])
  var k = block
  for _ in 1..40 { k = Matrix.kronecker(block, k) }
  square = k.times(k, 1000)
  expect square.stored() == 160 and "{square}" == "{k}"
}

const size = 64

fn spike(length: Size, noise: F64, edit rng: Rng) -> List<F64> {
  List.filled_by(length, i => noise * rng.normal() + if i == 0 { 1.0 } else { 0.0 })
}

// Nearly the identity, as the difference of two parts that are up to ten million times as large.
fn canceling(length: Size, edit rng: Rng) -> Matrix<F64> {
  t = if rng.below(2) == 0 { 2.0.powi(-rng.below(24)) } else { 10.0.pow(-7.0 * rng.float()) }
  if rng.below(2) == 0 { return weak_inverse(length, t) }

  (u, v) = (spike(length, 0.05, edit rng), spike(length, 0.05, edit rng))
  large = Matrix.low_rank([u.map(x => x / t), u.map(x => x * (0.1 - 1.0 / t))], [v, v])
  large.plus(Matrix<F64>.identity(length), no_limit)
}

type Layout = alone | transposed | tiled | on_the_diagonal | triangular | corrected

fn laid_out(layout: Layout, edit rng: Rng) -> Matrix<F64> {
  (whole, half) = (canceling(size, edit rng), canceling(size / 2, edit rng))
  (one, zero) = (Matrix<F64>.identity(size / 2), Matrix<F64>.zero(size / 2, size / 2))
  match layout {
    :alone => whole
    :transposed => whole.transposed()
    :tiled => Matrix.kronecker(Matrix<F64>.dense([[0.6, 0.8], [-0.8, 0.6]]), half)
    :on_the_diagonal => Matrix.block_diagonal([one, half])
    :triangular => Matrix.blocks([[half, zero], [canceling(size / 2, edit rng), one]])
    :corrected => {
      u = spike(size, 0.05, edit rng)
      Matrix.block_diagonal([half, one]).plus(Matrix.low_rank([u], [u]), no_limit)
    }
  }
}

fn largest(xs: [F64]) -> F64 { xs.map(x => x.abs()).max() else 0.0 }

fn check_against_in_turn(product: Matrix<F64>, chain: [Matrix<F64>], edit rng: Rng) {
  x = List.filled_by(product.columns(), _ => rng.float())
  var expected = x
  for factor in chain.reversed() { expected = factor.apply(expected, no_limit) }

  found = product.apply(x, no_limit)
  gaps = List.filled_by(found.size, i => found[i] - expected[i])
  expect gaps.all(gap => gap.abs() <= 3e-7 * largest(expected))
}

test "any product of such matrices is as right as its factors are in turn" (seed: u64) {
  var rng = random.new(seed)
  (usual, is_mixed) = (Layout.all[rng.below(Layout.all.size)], rng.below(3) == 0)
  chain = List.filled_by(2 + rng.below(4), _ => {
    laid_out(if is_mixed { Layout.all[rng.below(Layout.all.size)] } else { usual }, edit rng)
  })

  check_against_in_turn(Matrix.product(chain, limit), chain, edit rng)

  var so_far = chain[0]
  for factor in chain[1..] { so_far = so_far.times(factor, limit) }
  check_against_in_turn(so_far, chain, edit rng)
}

test "so is one that's too large for any vector" {
  (v, huge) = (weak_inverse(size, 0.000001), Matrix<F64>.identity(1 << 40))
  (tall, wide) = (Matrix<F64>.zero(1 << 40, size), Matrix<F64>.zero(size, 1 << 40))
  a = Matrix.blocks([[v, wide], [tall, huge]])
  corner = Matrix.blocks([[Matrix<F64>.identity(size), wide]])
  square = a.times(a, each(1000, no_limit))

  var rng = random.new(1)
  check_against_in_turn(
    corner.times(square, limit).times(corner.transposed(), limit),
    [v, v],
    edit rng,
  )
}

// In these chains each product of two is accurate beside its own largest entries, but a later
// factor magnifies the rest.
test "a chain is right even if one product's rounding is magnified by the next" {
  var rng = random.new(1)
  scale = each(1e3, 1e6, 1e12)
  [up, down] = [scale, 1.0 / scale].map(first => {
    Matrix.diagonal(List.filled_by(size, i => if i == 0 { first } else { 1.0 }))
  }) else panic("there are two")

  v = weak_inverse(size, 0.000001)
  heavy = Matrix.kronecker(Matrix<F64>.identity(1), up)
  chain = [heavy, down.times(v, limit), v]
  check_against_in_turn(Matrix.product(chain, limit), chain, edit rng)
  check_against_in_turn(heavy.times(chain[1], limit).times(v, limit), chain, edit rng)
}

// The cheapest order multiplies the small matrices in the middle first, and the outer ones then
// magnify what that lost.
test "so is a chain of dense matrices that undo each other" {
  var rng = random.new(1)
  gap = 10.0.powi(-each(1..8))
  s = Matrix<F64>.dense([[0.7, 0.3], [0.7, 0.3 + gap]])
  undone = s.inverse(limit)
  pad = Matrix<F64>.dense([[1.0, 0.0], [0.0, 1.0], [0.5, 0.5]])
  chain = [pad.times(s, limit), undone, s, undone.times(pad.transposed(), limit)]
  check_against_in_turn(Matrix.product(chain, limit), chain, edit rng)
}
