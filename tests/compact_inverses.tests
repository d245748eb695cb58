// The inverse of a sum of two Kronecker products, and both of those inside other matrices.

import random { Rng }
import ../structured { Matrix, Singular }
import ./counted { Counted, Counter, Tally, work_of }
import ./full { Full }
import ./inverses { check_against_full }
import ./samples {
  Sample, Wide, dense, diagonal, identity, large_dense, low_rank, no_limit, numbers, zero,
}

with Tally = Counter.new()

const size = 42

// Neither a sum nor anything that holds one has room to be written out.
const limit = size * size - 1

// Sometimes a factor's eigenvalues repeat, so that its triangle has many blocks.
fn any_sum(edit rng: Rng) -> Sample<Wide> {
  [a, b] = [6, 7].map(n => {
    if rng.below(3) == 0 { low_rank<Wide>(n, n, edit rng) } else { dense<Wide>(n, n, edit rng) }
  }) else panic("there are two")

  if rng.below(2) == 0 { return a.kronecker(b).plus(identity<Wide>(size)) }
  a.kronecker(dense<Wide>(7, 7, edit rng))
    .plus(identity<Wide>(6).kronecker(dense<Wide>(7, 7, edit rng)))
}

fn inverse_of(sum: Sample<Wide>) -> Sample<Wide> {
  full = sum.full.eliminated().1 else panic("its numbers are random")
  Sample { matrix: sum.matrix.inverse(limit), full }
}

type Use = transposed | scaled | added | multiplied | tiled | in_blocks | inverted

fn check_use(use: Use, edit rng: Rng) {
  sum = any_sum(edit rng)
  v = inverse_of(sum)
  expect "{v.matrix}".starts_with("inverse(sum(kronecker(")
  match use {
    :transposed => check_against_full(v.transposed(), edit rng, limit)
    :scaled => check_against_full(v.scaled(Wide.new(3)).scaled(Wide.new(5)), edit rng, limit)
    :added => expect v.minus(v.transposed()).plus(diagonal<Wide>(size, edit rng)).agrees()
    :multiplied => {
      check_against_full(v.times(v.transposed()), edit rng, limit)
      chain = [low_rank<Wide>(3, size, edit rng), v, identity<Wide>(size), sum, v.transposed()]
      full = chain[0].full.times(v.full.transposed())
      expect Sample { matrix: Matrix.product(chain.map(each => each.matrix), limit), full }.agrees()
    }
    :tiled => {
      (a, b) = (dense<Wide>(2, 1, edit rng), dense<Wide>(2, 1, edit rng))
      expect v.kronecker(a).plus(v.kronecker(b)).plus(v.transposed().kronecker(b)).agrees()
    }
    :in_blocks => expect bordered(v, edit rng).plus(identity<Wide>(size + 2)).agrees()
    :inverted => expect "{v.matrix.inverse(limit)}" == "{sum.matrix}"
  }
}

fn bordered(a: Sample<Wide>, edit rng: Rng) -> Sample<Wide> {
  in_blocks([
    [dense<Wide>(2, 2, edit rng), dense<Wide>(2, size, edit rng)],
    [dense<Wide>(size, 2, edit rng), a],
  ])
}

fn in_blocks(parts: [List<Sample<Wide>>]) -> Sample<Wide> {
  Sample {
    matrix: Matrix.blocks(parts.map(row => row.map(part => part.matrix))),
    full: Full.blocks(parts.map(row => row.map(part => part.full))),
  }
}

test "the inverse is a compact matrix like any other" {
  var rng = random.new(each(1, 2, 3, 4))
  check_use(each(Use.all), edit rng)
}

type Host = corrected | bordered | triangular | product | pattern | tile

test "a sum or its inverse serves wherever an invertible part does" {
  var rng = random.new(each(1, 2))
  sum = any_sum(edit rng)
  part = if each(false, true) { inverse_of(sum) } else { sum }
  whole = match each(Host.all) {
    :corrected => part.plus(low_rank<Wide>(size, size, edit rng))
    :bordered => bordered(part, edit rng)
    :triangular => in_blocks([
      [part, low_rank<Wide>(size, size, edit rng)],
      [zero<Wide>(size, size), any_sum(edit rng)],
    ])
    :product => any_sum(edit rng).times(part)
    :pattern => part.kronecker(dense<Wide>(2, 2, edit rng))
    :tile => dense<Wide>(2, 2, edit rng).kronecker(part)
  }

  check_against_full(whole, edit rng, limit)
}

test "an inverse that's multiplied by zero is singular" {
  var rng = random.new(1)
  expect inverse_of(any_sum(edit rng)).matrix
    .scaled(Wide.new(0), limit)
    .inverse(limit) fails Singular {}
}

fn work_of_applying(a: Matrix<Counted>, x: [Counted]) -> i128 { work_of(() => a.apply(x, limit)) }

test "estimates allow for the blocks that an inverse turned out to have" {
  var rng = random.new(1)
  (tile, x) = (large_dense<Counted>(7, edit rng), numbers<Counted>(size, edit rng))
  [whole, broken] = [
    large_dense<Counted>(6, edit rng),
    Matrix.dense(List.filled(6, x[..6].list())),
  ].map(pattern => Matrix.kronecker_sum(pattern, tile).inverse(limit)) else panic("there are two")
  for v in [whole, broken, broken.transposed()] {
    expect v.estimate_apply(limit).operations == work_of_applying(v, x)
  }

  expect "{whole}" == "{broken}" and work_of_applying(whole, x) != work_of_applying(broken, x)
  (row, column) = (Matrix.dense([x]), Matrix.dense([x]).transposed())
  chain = [row, whole, broken, column]
  expect Matrix.estimate_product(chain, limit).operations
    == work_of_applying(whole, x) + work_of_applying(broken, x) + 2 * size - 1
}
