import random { Rng }
import ../structured { BadShape, Matrix, TooLarge }
import ./full { Full }
import ./samples { Sample, Wide, any_size, blocks, dense, diagonal, no_limit, repeatedly, sample }

test "block matrices are added wherever they're cut" (seed: u64) {
  repeatedly(seed, (edit rng) => {
    size = 1 + any_size(edit rng)
    a = blocks<Wide>(size, size, 1, edit rng)
    expect a.plus(blocks<Wide>(size, size, 1, edit rng)).agrees()
    expect diagonal<Wide>(size, edit rng).minus(a).agrees()
  })
}

test "diagonals merge, and so do low-rank terms" {
  ones = List.filled(100, 1.0)
  a = Matrix.diagonal(ones).plus(Matrix.low_rank([ones], [ones]), 300)
  b = a.plus(a, 500).minus(Matrix<F64>.identity(100), 500)
  expect "{b}" == "sum(rank-2 100x100, diagonal 100)"
  expect a.plus(a, 499) fails TooLarge { operation: :sum, needed: 500, .. }
}

test "a diagonal goes into the blocks of a block diagonal" {
  var rng = random.new(1)
  block = dense<Wide>(3, 3, edit rng).matrix
  a = Matrix.block_diagonal([block, block]).plus(diagonal<Wide>(6, edit rng).matrix, 18)
  expect "{a}" == "blocks(dense 3x3, zero 3x3, zero 3x3, dense 3x3)"
}

test "a sum is written out once that takes less room" {
  one = Matrix<F64>.low_rank([[1.0, 2.0, 3.0]], [[1.0, 0.0, 1.0]])
  expect "{one.plus(one, 9)}" == "dense 3x3"
}

test "matrices of different shapes aren't added" {
  expect Matrix<F64>.zero(2, 3).plus(Matrix<F64>.zero(3, 2), no_limit) fails BadShape { .. }
  expect Matrix<F64>.zero(2, 3).minus(Matrix<F64>.zero(2, 2), no_limit) fails BadShape { .. }
}

test "Kronecker products are added whichever factors they share" (seed: u64) {
  repeatedly(seed, (edit rng) => {
    patterns = List.filled_by(2, _ => sample<Wide>(3, 3, 1, edit rng))
    tiles = List.filled_by(2, _ => sample<Wide>(4, 4, 1, edit rng))
    var total = sample<Wide>(12, 12, 0, edit rng)
    for _ in 0..3 {
      term = patterns[rng.below(2)].kronecker(tiles[rng.below(2)])
      total = if rng.below(2) == 0 { total.plus(term) } else { term.minus(total) }
      expect total.agrees()
    }
  })
}

test "factors that are nearly alike aren't taken for a shared one" {
  var rng = random.new(1)
  tiled = dense<Wide>(3, 3, edit rng).kronecker(dense<Wide>(4, 4, edit rng))
  (d, e) = (diagonal<Wide>(12, edit rng), diagonal<Wide>(12, edit rng))
  alike = [
    d.times(tiled),
    e.times(tiled),
    tiled.times(d),
    d.times(tiled).times(e),
    d.plus(tiled),
    e.plus(tiled),
    d.times(tiled).plus(e),
  ]

  (i, j) = (each(0..7), each(0..7))
  left = dense<Wide>(2, 2, edit rng).kronecker(alike[i])
  total = left.plus(dense<Wide>(2, 2, edit rng).kronecker(alike[j]))
  expect total.agrees()
  expect "{total.matrix}".starts_with("kronecker") == (i == j)
}

test "Kronecker products that share a factor stay one product" {
  var rng = random.new(1)
  a = dense<Wide>(3, 3, edit rng)
  b = dense<Wide>(3, 3, edit rng)
  one = "kronecker(dense 3x3, dense 3x3)"
  expect "{a.kronecker(b).plus(b.kronecker(b)).matrix}" == one
  expect "{a.kronecker(b).minus(a.kronecker(a)).matrix}" == one
  expect "{a.kronecker(b).plus(b.kronecker(a)).matrix}" == "sum({one}, {one})"

  repeated = Matrix.kronecker(Matrix<Wide>.identity(1000), a.matrix)
  shifted = repeated.plus(Matrix<Wide>.identity(3000), 10)
  expect "{shifted}" == "kronecker(identity 1000, dense 3x3)"

  d = diagonal<Wide>(3, edit rng)
  expect "{d.kronecker(d).plus(diagonal<Wide>(9, edit rng)).matrix}" == "diagonal 9"
}

test "a shared tile is found even if the patterns are Kronecker products" {
  var rng = random.new(1)
  tile = Matrix.diagonal(List.filled_by(1000, i => Wide.new(i + 1)))
  [a, b] = List.filled_by(2, _ => {
    Matrix.kronecker(
      dense<Wide>(3, 3, edit rng).kronecker(dense<Wide>(3, 3, edit rng)).matrix,
      tile,
    )
  }) else panic("there are two")

  expect "{a.plus(b, 3000).inverse(3000)}" == "kronecker(dense 9x9, diagonal 1000)"
}

fn any_factors(count: Size, edit rng: Rng) -> Sample<Wide> {
  if count == 1 { return dense<Wide>(2, 2, edit rng) }

  split = 1 + rng.below(count - 1)
  pattern = any_factors(count - split, edit rng)
  pattern.kronecker(any_factors(split, edit rng))
}

// Either one factor of that size, or several that are grouped in any way.
fn any_side(count: Size, edit rng: Rng) -> Sample<Wide> {
  if rng.below(3) > 0 { return any_factors(count, edit rng) }
  dense<Wide>(1 << count, 1 << count, edit rng)
}

test "a sum is one product if either end is shared, however the rest is made up" (seed: u64) {
  var rng = random.new(seed)
  count = 1 + rng.below(3)
  one = Sample { matrix: Matrix<Wide>.identity(4), full: Full<Wide>.identity(4) }
  is_identity = rng.below(2) == 0
  common = if is_identity { one } else { any_side(2, edit rng) }
  is_last = rng.below(2) == 0
  terms = List.filled_by(2, _ => {
    own = any_side(count, edit rng)
    if is_last { own.kronecker(common) } else { common.kronecker(own) }
  })

  var total = if rng.below(2) == 0 { terms[0].plus(terms[1]) } else { terms[0].minus(terms[1]) }
  expect total.agrees() and "{total.matrix}".starts_with("kronecker")

  if is_identity {
    size = total.full.rows
    shift = Sample { matrix: Matrix<Wide>.identity(size), full: Full<Wide>.identity(size) }
    total = if rng.below(2) == 0 { terms[0].minus(shift) } else { shift.plus(terms[0]) }
    expect total.agrees() and "{total.matrix}".starts_with("kronecker")
  }
}
