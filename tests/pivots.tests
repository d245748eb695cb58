// The search for a block to divide by.

import random { Rng }
import ../scalar { Scalar }
import ../structured { Matrix }
import ./counted { Counted, Counter, Tally }
import ./samples { Wide, no_limit, sample }

with Tally = Counter.new()

// About what it takes to eliminate in a full matrix.
fn elimination(size: Size) -> Int { 2 * size * size * size / 3 }

fn determinant_work(a: Matrix<Counted>) -> Int {
  before = Tally.total()
  _ = a.determinant(no_limit)
  Tally.total() - before
}

test "a singular matrix's work doesn't double with each border that it's given" {
  var a = Matrix.diagonal(List.filled_by(20, i => Counted.from_int(i - 19)))
  for _ in 0..8 {
    border = Matrix.dense([List.filled_by(a.rows(), i => Counted.from_int((i - 19) * a.rows()))])
    a = Matrix.blocks([[a, border.transposed()], [border, Matrix<Counted>.identity(1)]])
  }

  expect a.determinant(no_limit).is_zero()
  expect determinant_work(a) <= 10 * elimination(a.rows())
}

// Gives a matrix one or two more rows and columns, on any sides. Their entries are often zero.
fn bordered(a: Matrix<Counted>, edit rng: Rng) -> Matrix<Counted> {
  (size, width) = (a.rows(), 1 + rng.below(2))
  b = sample<Counted>(size, width, 0, edit rng).matrix
  c = sample<Counted>(width, size, 0, edit rng).matrix
  var rows = [[a, b].list(), [c, sample<Counted>(width, width, 0, edit rng).matrix].list()].list()
  if rng.below(2) == 0 { rows.reverse() }
  if rng.below(2) == 0 { rows = rows.map(row => row.reversed()) }
  Matrix.blocks(rows)
}

test "whatever its pivots are, each level of nesting costs at most a few eliminations" {
  set_time_limit(120s)
  var rng = random.new(u64(each(0..20)))
  zeros = rng.below(30)
  var a = Matrix.diagonal(List.filled_by(30, i => Counted.from_int(max(i - zeros, 0))))
  for depth in 1..=14 {
    a = bordered(a, edit rng)
    expect determinant_work(a) <= 3 * depth * elimination(a.rows())
  }
}

test "a pivot is found among three rows of blocks" {
  d = Matrix.diagonal(List.filled_by(1000, i => Wide.new(i + 1)))
  o = Matrix<Wide>.zero(1000, 1000)
  a = Matrix.blocks([[o, o, d], [o, d, o], [d, o, o]])
  expect a.inverse(3000).stored() == 3000
}
