// The search for a block to divide by.

import ../scalar { Scalar }
import ../structured { Matrix }
import ./counted { Counted, Counter, Tally }
import ./samples { no_limit }

with Tally = Counter.new()

// About what it takes to eliminate in a full matrix.
fn elimination(size: Size) -> Int { 2 * size * size * size / 3 }

fn determinant_work(a: Matrix<Counted>) -> Int {
  before = Tally.total()
  _ = a.determinant(no_limit)
  Tally.total() - before
}

test "a singular matrix's work doesn't double with each border that it's given" {
  var a = Matrix.diagonal(List.filled_by(20, i => Counted.from_int(i - 19)))
  for _ in 0..8 {
    border = Matrix.dense([List.filled_by(a.rows(), i => Counted.from_int((i - 19) * a.rows()))])
    a = Matrix.blocks([[a, border.transposed()], [border, Matrix<Counted>.identity(1)]])
  }

  expect a.determinant(no_limit).is_zero()
  expect determinant_work(a) <= 10 * elimination(a.rows())
}
