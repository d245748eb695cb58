// Small problems whose sizes, refusals and answers are all known.

import ../rational { Rational }
import ../scalar { Field }
import ../structured { Matrix, TooLarge }
import ./digits { has_digits }
import ./grids { second_difference }

// One order first needs 42 numbers, and the other 72.
fn chain_of_ones() -> List<Matrix<Rational>> {
  [(6, 8), (8, 7), (7, 9)].map(((rows, columns)) => {
    Matrix.dense(List.filled(rows, List.filled(columns, Rational(1))))
  })
}

test "a blocked chain names the step that came closest, whichever end that's at" {
  chain = chain_of_ones()
  expect Matrix.product(chain, 40) fails TooLarge {
    step: "multiplying into a 6x7 array for factor 0 times factor 1",
    needed: 42,
    ..,
  }

  expect Matrix.product(chain.reversed().map(each => each.transposed()), 40) fails TooLarge {
    step: "multiplying into a 7x6 array for factor 1 times factor 2",
    needed: 42,
    ..,
  }
}

test "a chain is grouped in the only order that fits" {
  expect Matrix.grouping(chain_of_ones(), 54) == "((0 1) 2)"
  expect Matrix.product(chain_of_ones(), 54).at(0, 0, 54) == Rational(56)
}

test "inverting the inverse of a Kronecker sum costs nothing, and gives the sum" {
  (t, limit) = (second_difference<Rational>(12), 5760)
  sum = Matrix.kronecker_sum(t, t)
  inverse = sum.inverse(limit)
  expect inverse.estimate_inverse(limit).operations == 0

  again = inverse.inverse(limit)
  expect again.stored() == 290 and sum.stored() == 290
  expect again.at(0, 0, limit) == Rational(4) and again.at(0, 1, limit) == Rational(-1)
}

fn tiled<T: Field>() -> Matrix<T> {
  Matrix.kronecker(second_difference<T>(3), second_difference<T>(3))
}

test "a change to the value that was there takes room, which the next change reuses" {
  k = tiled<Rational>()
  expect k.stored() == 18 and k.at(0, 0, 1000) == Rational(4)

  same = k.with_entry(0, 0, Rational(4), 1000)
  expect same.stored() == 36 and same.determinant(1000) == Rational(4096)

  again = same.with_entry(0, 0, Rational(5), 1000)
  expect again.stored() == 36 and again.determinant(1000) == Rational(6400)
}

test "an infinity takes one number, and is still replaced after a transpose" {
  flipped = tiled<F64>().with_entry(0, 1, F64.infinity(), 1000).transposed()
  expect flipped.stored() == 19
  expect flipped.at(1, 0, 1000) == F64.infinity() and flipped.at(0, 1, 1000) == -2.0

  mended = flipped.with_entry(1, 0, 3.0, 1000)
  expect mended.stored() == 36 and mended.at(1, 0, 1000) == 3.0
  expect has_digits(mended.determinant(1000), 11_776.0)
}
