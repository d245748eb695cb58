// Solves H⊗I + I⊗K or H⊗K + I exactly, where H and K are companion matrices.
//
// The unknowns form a row for each of H's. Given one row t, a sweep finds the others and leaves one
// equation over. Its gap is linear in t, with a slope that's a polynomial in K. So t comes from
// that polynomial's reciprocal modulo K's own, which takes no more room than a row.

import ../scalar { Field, Scalar }
import ./vectors {
  add_multiple, difference, dot_product, multiple, subtract_multiple, unit_vector, zeros,
}

// Whether two matrices are put together as H⊗I + I⊗K, or as H⊗K + I.
pub type Coupling = sum | product

// Ones just below the diagonal, plus u times the transpose of v. That outer product only fills the
// last column, or else the first row.
pub type Companion<T: Scalar> { u: List<T>, v: List<T> }

pub fn Companion.with_last_column(take column: List<T>) -> Companion<T> {
  Companion { v: unit_vector<T>(column.size, column.size - 1), u: column }
}

pub fn Companion.with_first_row(take row: List<T>) -> Companion<T> {
  Companion { u: unit_vector<T>(row.size, 0), v: row }
}

pub fn Companion.size(self) -> Size { @u.size }

pub fn times_cost(size: Size) -> i128 { 4 * size - 2 }

pub fn Companion.times(self, x: [T]) -> List<T> {
  var image = multiple(dot_product(@v, x), @u)
  for i in 1..image.size { image[i] = image[i].add(x[i - 1]) }
  image
}

// The work is least if the outer one is the larger.
pub data Pair<T: Scalar> { outer: read Companion<T>, inner: read Companion<T>, coupling: Coupling }

data Swept<T: Scalar> { rows: List<List<T>>, gap: List<T> }

fn sweep_cost(outer: Size, inner: Size) -> i128 { outer * (times_cost(inner) + 5 * inner) }

// With a sum, t stands for the last row. With a product, it stands for v times the rows.
fn Pair.sweep(self, sides: [List<T>], t: [T]) -> Swept<T> {
  var rows = List<List<T>>()
  match @coupling {
    :sum => {
      rows.push(copy t)
      for i in reverse 1..sides.size {
        var row = difference(sides[i], @inner.times(rows[rows.size - 1]))
        subtract_multiple(edit row, @outer.u[i], t)
        rows.push(row)
      }

      rows.reverse()
      var gap = difference(sides[0], @inner.times(rows[0]))
      add_multiple(edit gap, @outer.u[0], @less_weighted(zeros<T>(t.size), rows))
      Swept { rows, gap }
    }
    :product => {
      for i, side in sides {
        var image = if i == 0 { zeros<T>(t.size) } else { copy rows[i - 1] }
        add_multiple(edit image, @outer.u[i], t)
        rows.push(difference(side, @inner.times(image)))
      }

      Swept { gap: @less_weighted(copy t, rows), rows }
    }
  }
}

// Subtracts v times the rows.
fn Pair.less_weighted(self, take start: List<T>, rows: [List<T>]) -> List<T> {
  var rest = start
  for i, row in rows { subtract_multiple(edit rest, @outer.v[i], row) }
  rest
}

pub fn solve_cost(outer: Size, inner: Size) -> i128 {
  2 * sweep_cost(outer, inner) + inner + (inner - 1) * (times_cost(inner) + 2 * inner)
}

// `reciprocal` is the one that `inverted` gave, for this pair or for its transpose.
pub fn Pair.solve(self, reciprocal: [T], sides: [List<T>]) -> List<List<T>> {
  size = @inner.size()
  gap = @sweep(sides, zeros<T>(size)).gap
  var t = multiple(reciprocal[size - 1], gap)
  for power in reverse 0..size - 1 {
    t = @inner.times(t)
    add_multiple(edit t, reciprocal[power], gap)
  }

  @sweep(sides, t).rows
}

// A polynomial's coefficients start with the constant one.
pub data Inverted<T: Field> { reciprocal: List<T>, determinant: T }

// This is the cost if no remainder loses more than one degree.
pub fn inverting_cost(outer: Size, inner: Size) -> i128 {
  n = i128(inner)
  scalings = n + n * (n + 1) + n * n
  divisions = (n - 1) * (6 * n + 2)
  sweep_cost(outer, inner) + n + scalings + divisions + 2
}

// Returns none if the pair is singular. Both companions have to have their last columns filled.
pub fn Pair.inverted<T: Field>(self) -> Inverted<T>? {
  (outer, inner) = (@outer.size(), @inner.size())
  var minus_one = zeros<T>(inner)
  minus_one[0] = T.from_int(-1)
  slope = @sweep(List.filled(outer, zeros<T>(inner)), minus_one).gap
  found = try reciprocal_modulo(slope, multiple(T.from_int(-1), @inner.u) + [T.from_int(1)])

  // The slope is the determinant of H + y or of I + yH, but for its sign.
  flips = if @coupling is :sum { inner * (outer - 1) } else { inner }
  Inverted { ..found, determinant: signed(found.determinant, flips) }
}

fn signed<T: Scalar>(number: T, flips: Int) -> T { number.mul(T.from_int(1 - 2 * (flips % 2))) }

// Euclid's algorithm, for a modulus whose last coefficient is 1. Each remainder is its multiplier
// times the polynomial. The determinant, which is that of multiplying by it, is their resultant.
fn reciprocal_modulo<T: Field>(polynomial: [T], modulus: [T]) -> Inverted<T>? {
  size = polynomial.size
  var remainder = copy modulus, multiplier = zeros<T>(size)
  var next = copy polynomial, next_multiplier = unit_vector<T>(size, 0)
  var resultant = T.from_int(1), flips = 0
  loop {
    degree = try next.find_last_where(coefficient => not coefficient.is_zero())
    for _ in 1..remainder.size { resultant = resultant.mul(next[degree]) }
    flips += degree * (remainder.size - 1)

    scale = T.from_int(1).div(next[degree])
    (next, next_multiplier) = (multiple(scale, next[..=degree]), multiple(scale, next_multiplier))
    if degree == 0 {
      return Inverted { reciprocal: next_multiplier, determinant: signed(resultant, flips) }
    }

    for shift in reverse 0..remainder.size - degree {
      quotient = copy remainder[shift + degree]
      subtract_multiple(edit remainder[shift..=shift + degree], quotient, next)
      subtract_multiple(edit multiplier[shift..], quotient, next_multiplier[..size - shift])
    }

    swap(edit remainder, edit next)
    swap(edit multiplier, edit next_multiplier)
  }
}
