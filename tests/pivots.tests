// The search for a block to divide by.

import random { Rng }
import ../scalar { Field, Scalar }
import ../structured { Matrix, Singular }
import ./counted { Counted, Counter, Tally }
import ./full { Full }
import ./samples { Wide, no_limit, numbers, sample }

with Tally = Counter.new()

// About what it takes to eliminate in a full matrix.
fn elimination(size: Size) -> Int { 2 * size * size * size / 3 }

fn determinant_work(a: Matrix<Counted>) -> Int {
  before = Tally.total()
  _ = a.determinant(no_limit)
  Tally.total() - before
}

test "a singular matrix's work doesn't double with each border that it's given" {
  var a = Matrix.diagonal(List.filled_by(20, i => Counted.from_int(i - 19)))
  for _ in 0..8 {
    border = Matrix.dense([List.filled_by(a.rows(), i => Counted.from_int((i - 19) * a.rows()))])
    a = Matrix.blocks([[a, border.transposed()], [border, Matrix<Counted>.identity(1)]])
  }

  expect a.determinant(no_limit).is_zero()
  expect determinant_work(a) <= 10 * elimination(a.rows())
}

// Gives a matrix one or two more rows and columns, on any sides. Their entries are often zero.
fn bordered(a: Matrix<Counted>, edit rng: Rng) -> Matrix<Counted> {
  (size, width) = (a.rows(), 1 + rng.below(2))
  b = sample<Counted>(size, width, 0, edit rng).matrix
  c = sample<Counted>(width, size, 0, edit rng).matrix
  var rows = [[a, b].list(), [c, sample<Counted>(width, width, 0, edit rng).matrix].list()].list()
  if rng.below(2) == 0 { rows.reverse() }
  if rng.below(2) == 0 { rows = rows.map(row => row.reversed()) }
  Matrix.blocks(rows)
}

test "whatever its pivots are, each level of nesting costs at most a few eliminations" {
  set_time_limit(120s)
  var rng = random.new(u64(each(0..20)))
  zeros = rng.below(30)
  var a = Matrix.diagonal(List.filled_by(30, i => Counted.from_int(max(i - zeros, 0))))
  for depth in 1..=14 {
    a = bordered(a, edit rng)
    expect determinant_work(a) <= 3 * depth * elimination(a.rows())
  }
}

test "a pivot is found among three rows of blocks" {
  d = Matrix.diagonal(List.filled_by(1000, i => Wide.new(i + 1)))
  o = Matrix<Wide>.zero(1000, 1000)
  a = Matrix.blocks([[o, o, d], [o, d, o], [d, o, o]])
  expect a.inverse(3000).stored() == 3000
}

// Most entries are zero, and the rest are so alike that many square parts are singular.
fn any_pattern<T: Field>(size: Size, edit rng: Rng) -> Full<T> {
  var order = List.filled_by(size, i => i)
  rng.shuffle(edit order)
  sparseness = 1 + rng.below(2 * size)
  cells = List.filled_by(size, i => List.filled_by(size, j => {
    T.from_int(if order[i] == j or rng.below(sparseness) == 0 { 1 + rng.below(2) } else { 0 })
  }))

  Full { rows: size, columns: size, cells }
}

// Lays out multiples of the tile as blocks, which gives the same matrix as a Kronecker product.
fn laid_out<T: Field>(pattern: Full<T>, tile: Matrix<T>) -> Matrix<T> {
  o = Matrix<T>.zero(tile.rows(), tile.rows())
  Matrix.blocks(pattern.cells.map(row => {
    row.map(factor => if factor.is_zero() { o } else { tile.scaled(factor, no_limit) })
  }))
}

// The limit has no room for even one block in full.
test "any layout of invertible blocks and zeros is solved without being written out" (seed: u64) {
  var rng = random.new(seed)
  (height, limit) = (51, 51 * 51 - 1)
  pattern = any_pattern<Wide>(1 + rng.below(7), edit rng)
  tile = Matrix.diagonal(List.filled_by(height, i => Wide.new(i + 1)))
  a = laid_out(pattern, tile)
  same = Matrix.kronecker(Matrix.dense(pattern.cells), tile)
  expect a.determinant(limit) == same.determinant(limit)

  b = numbers<Wide>(a.rows(), edit rng)
  if pattern.eliminated().1 is none {
    expect a.solve(b, limit) fails Singular {}
  } else {
    expect a.solve(b, limit) == same.solve(b, limit)
    expect a.inverse(limit).apply(b, limit) == same.solve(b, limit)
  }
}
