// The claims about entries are proved for any scalar that says it's an integer. These calls have
// them proved for big.Integer itself, whose arithmetic has to bear that out.

import big { Integer }
import ./structured { BadShape, Matrix, TooLarge }

pub fn written_out(a: Matrix<Integer>, limit: Size) -> List<List<Integer>> fails TooLarge {
  claim if succeeds {
    every i in 0..a.rows() {
      every j in 0..a.columns() { result[i][j].value() == a.entry(i, j) }
    }
  }

  a.to_rows(limit)
}

pub fn read_at(a: Matrix<Integer>, row: Int, column: Int, limit: Size) -> Integer
    fails BadShape | TooLarge {
  claim if succeeds { result.value() == a.entry(row, column) }

  a.at(row, column, limit)
}

// A change disturbs no other entry, as a caller would find by reading them.
pub fn before_and_after(
  a: Matrix<Integer>,
  place: (Int, Int),
  value: Integer,
  other: (Int, Int),
  limit: Size,
) -> (Integer, Integer) fails BadShape | TooLarge {
  claim if succeeds {
    result.1.value() == if other == place { value.value() } else { result.0.value() }
  }

  changed = a.with_entry(place.0, place.1, value, limit)
  (a.at(other.0, other.1, limit), changed.at(other.0, other.1, limit))
}

pub fn applied(a: Matrix<Integer>, x: [Integer], limit: Size) -> List<Integer>
    fails BadShape | TooLarge {
  claim if succeeds {
    x.size == a.columns() and every i in 0..a.rows() {
      result[i].value() == range_list(0, x.size).sum(k => a.entry(i, k) * x[k].value())
    }
  }

  a.apply(x, limit)
}

pub fn combined(
  a: Matrix<Integer>,
  by: Integer,
  b: Matrix<Integer>,
  c: Matrix<Integer>,
  limit: Size,
) -> Matrix<Integer> fails BadShape | TooLarge {
  claim if succeeds {
    every i in 0..a.rows() {
      every j in 0..a.columns() {
        result.entry(i, j) == a.entry(i, j) + by.value() * b.entry(i, j) - c.entry(j, i)
      }
    }
  }

  a.plus(b.scaled(by, limit), limit).minus(c.transposed(), limit)
}

pub fn multiplied(a: Matrix<Integer>, b: Matrix<Integer>, limit: Size) -> Matrix<Integer>
    fails BadShape | TooLarge {
  claim if succeeds {
    every i in 0..a.rows() {
      every j in 0..b.columns() {
        result.entry(i, j) == range_list(0, a.columns()).sum(k => a.entry(i, k) * b.entry(k, j))
      }
    }
  }

  a.times(b, limit)
}

pub fn chained(chain: [Matrix<Integer>], limit: Size) -> Matrix<Integer> fails BadShape | TooLarge {
  claim if succeeds {
    result.rows() == chain[0].rows() and result.columns() == chain[chain.size - 1].columns()
  }

  Matrix.product(chain, limit)
}

pub fn side_by_side(a: Matrix<Integer>, b: Matrix<Integer>) -> Matrix<Integer> fails BadShape {
  claim if succeeds {
    result.is_full(a.rows(), a.columns() + b.columns(), (i, j) => if j < a.columns() {
      a.entry(i, j)
    } else {
      b.entry(i, j - a.columns())
    })
  }

  Matrix.blocks([[a, b]])
}

pub fn corner_to_corner(a: Matrix<Integer>, d: Matrix<Integer>) -> Matrix<Integer> fails BadShape {
  claim if succeeds {
    result.is_full(
      a.rows() + d.rows(),
      a.columns() + d.columns(),
      (i, j) => match (i < a.rows(), j < a.columns()) {
        (true, true) => a.entry(i, j)
        (false, false) => d.entry(i - a.rows(), j - a.columns())
        else => 0
      },
    )
  }

  Matrix.block_diagonal([a, d])
}
