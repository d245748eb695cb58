// Reads the terms of a sum as patterns and tiles that line up.
//
// A Kronecker product doesn't remember how its factors were grouped, so the caller's A and B have
// to be found again among the places where its list of factors can be parted.

import ../scalar { Scalar }
import ./apply { apply }
import ./budget { Budget }
import ./form { Form }
import ./grid { Grid }
import ./problems { TooLarge }

// A Kronecker product whose pattern and tile are square.
pub data Tiled<T: Scalar> { pattern: Form<T>, tile: Form<T> }

// Returns the terms of a sum of two, if either is a Kronecker product.
pub fn tiled_terms<T: Scalar>(form: Form<T>) -> (Form<T>, Form<T>)? {
  [first, second] = form.terms() else return none
  if first.is_kronecker_product() or second.is_kronecker_product() { (first, second) } else { none }
}

// Whether solving the form would come to such a sum.
pub fn has_tiled_sum<T: Scalar>(form: Form<T>) -> Bool {
  if not form.has_terms { return false }

  match form.kind() {
    :zero | :identity(_) | :diagonal(_) | :dense(_) | :low_rank(_, _) | :inverse(_) => false
    :blocks(m) => [m.a, m.b, m.c, m.d].any(block => has_tiled_sum(block))
    :kronecker(pattern, tile) => has_tiled_sum(pattern) or has_tiled_sum(tile)
    :sum if form.as_update() is some(update) => has_tiled_sum(update.base)
    :sum => tiled_terms(form) is not none
    :product => form.factors().any(factor => has_tiled_sum(factor))
  }
}

// The rows that a pattern could have if it ended between two factors of either term, least first.
pub fn pattern_sizes<T: Scalar>(first: Form<T>, second: Form<T>) -> List<Size> {
  var sizes = List<Size>()
  for term in [first, second] {
    var rows: Size = 1
    for factor in kronecker_factors(term) {
      rows *= factor.rows
      if 1 < rows < term.rows { sizes.push_unique(rows) }
    }
  }

  sizes.sorted()
}

// Parts a square term between two factors, or inside an identity, so that the pattern has that
// size.
pub fn tiled_at<T: Scalar>(term: Form<T>, size: Size) -> Tiled<T>? {
  require 1 < size < term.rows

  factors = kronecker_factors(term)
  var rows: Size = 1, columns: Size = 1
  for at, factor in factors {
    if rows == size and columns == size {
      return Tiled { pattern: joined(factors[..at]), tile: joined(factors[at..]) }
    }

    end = rows * factor.rows
    is_inside = rows == columns and size < end and size % rows == 0 and end % size == 0
    if is_inside and factor.kind() is :identity(scale) {
      return Tiled {
        pattern: joined(factors[..at] + [Form<T>.unit(size / rows)]),
        tile: joined([Form.identity(end / size, scale)] + factors[at + 1..]),
      }
    }

    (rows, columns) = (end, columns * factor.columns)
  }

  none
}

fn kronecker_factors<T: Scalar>(form: Form<T>) -> List<Form<T>> {
  var factors = List<Form<T>>(), rest = form
  while rest.kind() is :kronecker(pattern, tile) {
    factors.push(pattern)
    rest = tile
  }

  factors.push(rest)
  factors
}

fn joined<T: Scalar>(factors: [Form<T>]) -> Form<T> {
  var product = factors[factors.size - 1]
  for at in reverse 0..factors.size - 1 { product = Form.kronecker(factors[at], product) }
  product
}

// Whether its structure alone makes it a diagonal matrix, however it's stored.
pub fn is_plainly_diagonal<T: Scalar>(form: Form<T>) -> Bool {
  if not form.is_square() { return false }

  match form.kind() {
    :zero | :identity(_) | :diagonal(_) => true
    :dense(_) | :low_rank(_, _) | :inverse(_) => form.rows == 1
    :blocks(m) => m.b.is_zero() and m.c.is_zero() and are_plainly_diagonal([m.a, m.d])
    :kronecker(pattern, tile) => are_plainly_diagonal([pattern, tile])
    :sum => are_plainly_diagonal(form.terms())
    :product => are_plainly_diagonal(form.factors())
  }
}

fn are_plainly_diagonal<T: Scalar>(forms: [Form<T>]) -> Bool {
  forms.all(form => is_plainly_diagonal(form))
}

// Returns the entries of a diagonal matrix as a column.
pub fn diagonal_of<T: Scalar>(form: Form<T>, edit budget: Budget) -> Grid<T> fails TooLarge {
  match form.kind() {
    :identity(scale) => scale.repeated(form.rows)
    :diagonal(entries) => entries
    else => apply(form, Grid.column([T.from_int(1)]).repeated(form.rows), edit budget)
  }
}
