// The claims about entries are proved for any scalar that says it's an integer. These calls have
// them proved for big.Integer itself, whose arithmetic has to bear that out.

import big { Integer }
import ./structured { BadShape, Matrix, TooLarge }

pub fn written_out(a: Matrix<Integer>, limit: Size) -> List<List<Integer>> fails TooLarge {
  claim if succeeds {
    every i in 0..a.rows() {
      every j in 0..a.columns() { result[i][j].value() == a.entry(i, j) }
    }
  }

  a.to_rows(limit)
}

pub fn applied(a: Matrix<Integer>, x: [Integer], limit: Size) -> List<Integer>
    fails BadShape | TooLarge {
  claim if succeeds {
    x.size == a.columns() and every i in 0..a.rows() {
      result[i].value() == range_list(0, x.size).sum(k => a.entry(i, k) * x[k].value())
    }
  }

  a.apply(x, limit)
}

pub fn combined(
  a: Matrix<Integer>,
  by: Integer,
  b: Matrix<Integer>,
  c: Matrix<Integer>,
  limit: Size,
) -> Matrix<Integer> fails BadShape | TooLarge {
  claim if succeeds {
    every i in 0..a.rows() {
      every j in 0..a.columns() {
        result.entry(i, j) == a.entry(i, j) + by.value() * b.entry(i, j) - c.entry(j, i)
      }
    }
  }

  a.plus(b.scaled(by, limit), limit).minus(c.transposed(), limit)
}

pub fn multiplied(a: Matrix<Integer>, b: Matrix<Integer>, limit: Size) -> Matrix<Integer>
    fails BadShape | TooLarge {
  claim if succeeds {
    every i in 0..a.rows() {
      every j in 0..b.columns() {
        result.entry(i, j) == range_list(0, a.columns()).sum(k => a.entry(i, k) * b.entry(k, j))
      }
    }
  }

  a.times(b, limit)
}
