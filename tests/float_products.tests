// A product of floats has to keep about half of the digits that applying its factors in turn does.

import random { Rng }
import ../scalar { Field }
import ../structured { Matrix, TooLarge }
import ./digits { largest }
import ./samples { Wide, no_limit, sample }
import ./transcripts { Wrapped }

const limit = 100_000

// The inverse of a matrix that's nearly the identity. Its two terms are about 1/t, and cancel.
fn weak_inverse(rows: Size, t: F64) -> Matrix<F64> {
  first = List.filled_by(rows, i => if i == 0 { 1.0 } else { 0.0 })
  base = Matrix.block_diagonal([Matrix<F64>.diagonal([t]), Matrix<F64>.identity(rows - 1)])
  base.plus(Matrix.low_rank([first], [first]), limit).inverse(min(limit, rows * rows - 1))
}

test "powers of an inverse whose terms cancel are right" {
  (t, squared, cubed) =
    each((0.000001, 0.2999994000, 0.2999991000), (2.0.powi(-22), 0.2999998569, 0.2999997854))
  v = weak_inverse(1000, t)
  for (power, first) in [(v.times(v, limit), squared), (Matrix.product([v, v, v], limit), cubed)] {
    image = power.apply(List.filled(1000, 0.3), limit)
    expect (image[0] - first).abs() <= 2e-8
    expect image[1..].all(entry => entry == 0.3)
  }
}

test "a Kronecker product that's too large for any vector is still squared factor by factor" {
  block = Matrix<F64>.dense([[2.0, 1.0], [1.0, 1.0]])
  var k = block
  for _ in 1..40 { k = Matrix.kronecker(block, k) }
  square = k.times(k, 1000)
  expect square.stored() == 160 and "{square}" == "{k}"
}

const size = 64

fn spike(length: Size, noise: F64, edit rng: Rng) -> List<F64> {
  List.filled_by(length, i => noise * rng.normal() + if i == 0 { 1.0 } else { 0.0 })
}

// Nearly the identity, as the difference of two parts that are up to ten million times as large.
fn canceling(length: Size, edit rng: Rng) -> Matrix<F64> {
  t = if rng.below(2) == 0 { 2.0.powi(-rng.below(24)) } else { 10.0.pow(-7.0 * rng.float()) }
  if rng.below(2) == 0 { return weak_inverse(length, t) }

  (u, v) = (spike(length, 0.05, edit rng), spike(length, 0.05, edit rng))
  large = Matrix.low_rank([u.map(x => x / t), u.map(x => x * (0.1 - 1.0 / t))], [v, v])
  large.plus(Matrix<F64>.identity(length), no_limit)
}

type Layout = alone | transposed | tiled | on_the_diagonal | triangular | corrected

fn laid_out(layout: Layout, edit rng: Rng) -> Matrix<F64> {
  (whole, half) = (canceling(size, edit rng), canceling(size / 2, edit rng))
  (one, zero) = (Matrix<F64>.identity(size / 2), Matrix<F64>.zero(size / 2, size / 2))
  match layout {
    :alone => whole
    :transposed => whole.transposed()
    :tiled => Matrix.kronecker(Matrix<F64>.dense([[0.6, 0.8], [-0.8, 0.6]]), half)
    :on_the_diagonal => Matrix.block_diagonal([one, half])
    :triangular => Matrix.blocks([[half, zero], [canceling(size / 2, edit rng), one]])
    :corrected => {
      u = spike(size, 0.05, edit rng)
      Matrix.block_diagonal([half, one]).plus(Matrix.low_rank([u], [u]), no_limit)
    }
  }
}

fn check_against_in_turn(product: Matrix<F64>, chain: [Matrix<F64>], edit rng: Rng) {
  x = List.filled_by(product.columns(), _ => rng.float())
  var expected = x
  for factor in chain.reversed() { expected = factor.apply(expected, no_limit) }

  found = product.apply(x, no_limit)
  gaps = List.filled_by(found.size, i => found[i] - expected[i])
  expect gaps.all(gap => gap.abs() <= 3e-7 * largest(expected))
}

fn check_drawn_chain(seed: u64) {
  var rng = random.new(seed)
  (usual, is_mixed) = (Layout.all[rng.below(Layout.all.size)], rng.below(3) == 0)
  chain = List.filled_by(2 + rng.below(4), _ => {
    laid_out(if is_mixed { Layout.all[rng.below(Layout.all.size)] } else { usual }, edit rng)
  })

  check_against_in_turn(Matrix.product(chain, limit), chain, edit rng)

  var so_far = chain[0]
  for factor in chain[1..] { so_far = so_far.times(factor, limit) }
  check_against_in_turn(so_far, chain, edit rng)
}

test "any product of such matrices is as right as its factors are in turn" (seed: u64) {
  check_drawn_chain(seed)
}

// A long search found this one.
test "small losses don't build up over a row of products" { check_drawn_chain(564_296) }

test "a product is right even if it's too large for any vector" {
  (v, huge) = (weak_inverse(size, 0.000001), Matrix<F64>.identity(1 << 40))
  (tall, wide) = (Matrix<F64>.zero(1 << 40, size), Matrix<F64>.zero(size, 1 << 40))
  a = Matrix.blocks([[v, wide], [tall, huge]])
  corner = Matrix.blocks([[Matrix<F64>.identity(size), wide]])
  square = a.times(a, each(1000, no_limit))

  var rng = random.new(1)
  check_against_in_turn(
    corner.times(square, limit).times(corner.transposed(), limit),
    [v, v],
    edit rng,
  )
}

// In these chains each product of two is accurate beside its own largest entries, but a later
// factor magnifies the rest.
test "a chain is right even if one product's rounding is magnified by the next" {
  var rng = random.new(1)
  scale = each(1e3, 1e6, 1e12)
  [up, down] = [scale, 1.0 / scale].map(first => {
    Matrix.diagonal(List.filled_by(size, i => if i == 0 { first } else { 1.0 }))
  }) else panic("there are two")

  v = weak_inverse(size, 0.000001)
  heavy = Matrix.kronecker(Matrix<F64>.identity(1), up)
  chain = [heavy, down.times(v, limit), v]
  check_against_in_turn(Matrix.product(chain, limit), chain, edit rng)
  check_against_in_turn(heavy.times(chain[1], limit).times(v, limit), chain, edit rng)
}

// The cheapest order multiplies the small matrices in the middle first, and the outer ones then
// magnify what that lost.
test "so is a chain of dense matrices that undo each other" {
  var rng = random.new(1)
  gap = 10.0.powi(-each(1..8))
  s = Matrix<F64>.dense([[0.7, 0.3], [0.7, 0.3 + gap]])
  undone = s.inverse(limit)
  pad = Matrix<F64>.dense([[1.0, 0.0], [0.0, 1.0], [0.5, 0.5]])
  chain = [pad.times(s, limit), undone, s, undone.times(pad.transposed(), limit)]
  check_against_in_turn(Matrix.product(chain, limit), chain, edit rng)
}

fn square_of_canceling<T: Field>(large: Int, scale: T) -> T {
  first = List.filled_by(size, i => T.from_int(Int(i == 0)))
  base = Matrix.diagonal(first.map(x => x.mul(T.from_int(large)).add(T.from_int(1))))
  term = Matrix.low_rank([first], [first]).scaled(T.from_int(large), limit)
  a = base.minus(term, limit).scaled(scale, limit)
  x = List.filled(size, T.from_int(3).div(T.from_int(10)))
  a.times(a, limit).apply(x, limit)[0].div(scale).div(scale)
}

test "that holds for each kind of float, and at any scale" {
  expect (square_of_canceling<F32>(1000, each(1.0, 1e-15, 1e15)) - 0.3).abs() <= 1e-4
  expect (square_of_canceling<F64>(1_000_000, each(1e-145, 1e147)) - 0.3).abs() <= 1e-9
  expect (square_of_canceling(1_000_000, Wrapped { number: 1.0 }).number - 0.3).abs() <= 1e-9
}

test "a product is only refused if its accurate form doesn't fit" {
  v = weak_inverse(1000, 0.000001)
  expect v.estimate_times(v, 4003) succeeds
  expect v.times(v, 4003) fails TooLarge { operation: :product, needed: 4004, .. }
  expect "{v.times(v, 4004)}".starts_with("product(sum(")
}

test "only the parts that need it are kept apart" {
  (v, d) = (weak_inverse(size, 0.000001), Matrix.diagonal(List.filled(1000, 0.7)))
  corner = Matrix.low_rank([List.filled(1000, 0.001)], [List.filled(size, 0.1)])
  a = Matrix.blocks([
    [v, Matrix<F64>.zero(size, 1000)],
    [each(corner, Matrix<F64>.zero(1000, size)), d],
  ])
  expect "{a.times(a, limit)}".ends_with("diagonal 1000)")
}

// Sevenths make the floats round.
fn drawn_product<T: Field>(seed: u64) -> (Text, i128) {
  var rng = random.new(seed)
  chain = List.filled_by(2, _ => {
    sample<T>(18, 18, 2, edit rng).matrix.scaled(T.from_int(1).div(T.from_int(7)), no_limit)
  })

  product = chain[0].times(chain[1], no_limit)
  ("{product}", product.stored())
}

test "an ordinary product is as compact as an exact one" (seed: u64) {
  expect drawn_product<F64>(seed) == drawn_product<Wide>(seed)
}

test "so is one that's zero but for rounding, or has a NaN" {
  var rng = random.new(1)
  u = spike(size, 0.3, edit rng)
  along = Matrix.low_rank([u], [u.map(x => x / u.sum(y => y * y))])
  across = Matrix<F64>.identity(size).minus(along, limit)
  other = along.plus(along, limit).scaled(each(1.0, 0.0 / 0.0), limit)
  expect "{across.times(other, limit)}" == "rank-2 64x64"
}

// The cheapest order squares the inverse first, and there's no room to keep its factors apart.
test "a chain isn't refused if only a product along the way doesn't fit" {
  var rng = random.new(1)
  first = spike(321, 0.0, edit rng)
  blocks = List.filled_by(20, _ => Matrix.dense(List.filled_by(16, i => {
    List.filled_by(16, j => 0.05 * rng.normal() + if i == j { 1.0 } else { 0.0 })
  })))

  base = Matrix.block_diagonal([Matrix<F64>.diagonal([0.000001])].list() + blocks)
  v = base.plus(Matrix.low_rank([first], [first]), limit).inverse(limit)
  thin = Matrix.dense(List.filled_by(321, _ => spike(35, 1.0, edit rng)))
  (chain, order) = each(([v, v, thin], "((0 1) 2)"), ([thin.transposed(), v, v], "(0 (1 2))"))
  room = Size(2 * v.stored() - 1)
  expect Matrix.grouping(chain, room) == order
  check_against_in_turn(Matrix.product(chain, room), chain, edit rng)
}
