// The identities for sums and multiples.

import ../scalar { Scalar }
import ./apply { apply, expand, settle }
import ./budget { Budget, area }
import ./cutting { cut }
import ./fast/machine { Sign }
import ./form { Blocks, Form }
import ./grid { Grid }
import ./problems { TooLarge }

// Adds or subtracts the caller's own matrices. Kronecker products that share a factor are merged
// first, and only here, since a dry run couldn't compare numbers that it hasn't worked out.
pub fn combine<T: Scalar>(a: Form<T>, sign: Sign, b: Form<T>, edit budget: Budget) -> Form<T>
    fails TooLarge {
  claim if succeeds { result.stored <= old budget.limit }

  var unmatched = a.terms(), rest = List<Form<T>>()
  for term in b.terms() {
    at = unmatched.find_where(other => shares_a_factor(other, term))
    rest.push(match at {
      some(i) => combine_unshared(unmatched.remove(i), sign, term, edit budget)
      none => if sign is :minus { negate(term, edit budget) } else { term }
    })
  }

  add(Form.sum(a.rows, a.columns, unmatched), Form.sum(a.rows, a.columns, rest), edit budget)
}

fn shares_a_factor<T: Scalar>(a: Form<T>, b: Form<T>) -> Bool {
  (:kronecker(p, t), :kronecker(q, u)) = (a.kind(), b.kind()) else return false
  p.is_same(q) or t.is_same(u)
}

// P⊗T + P⊗U = P⊗(T + U), and P⊗T + Q⊗T = (P + Q)⊗T.
fn combine_unshared<T: Scalar>(a: Form<T>, sign: Sign, b: Form<T>, edit budget: Budget) -> Form<T>
    fails TooLarge {
  (:kronecker(p, t), :kronecker(q, u)) = (a.kind(), b.kind()) else panic("they share a factor")
  if p.is_same(q) { return Form.kronecker(p, combine(t, sign, u, edit budget)) }
  Form.kronecker(combine(p, sign, q, edit budget), t)
}

// Merges the terms that an identity can, and keeps the rest as a list.
pub fn add<T: Scalar>(a: Form<T>, b: Form<T>, edit budget: Budget) -> Form<T> fails TooLarge {
  require a.rows == b.rows, a.columns == b.columns
  claim if succeeds { result.stored <= old budget.limit }

  if b.is_zero() { return settle(a, edit budget) }

  var terms = a.terms()
  for term in b.terms() {
    var next = term, at = 0
    while at < terms.size {
      if merge(terms[at], next, edit budget) is some(merged) {
        // What comes out may be of another kind, which merges with a term that was passed over.
        _ = terms.remove(at)
        next = merged
        at = 0
      } else {
        at += 1
      }
    }

    terms.push(next)
  }

  settle(Form.sum(a.rows, a.columns, terms), edit budget)
}

// Returns the sum as one term, or none if no identity gives that.
fn merge<T: Scalar>(a: Form<T>, b: Form<T>, edit budget: Budget) -> Form<T>? fails TooLarge {
  if a.as_batch() is some(x) and b.as_batch() is some(y) and x.plus(y, edit budget) is some(sum) {
    return Form.batch(sum)
  }

  match (a.kind(), b.kind()) {
    (:dense(_), _) | (_, :dense(_)) => add_in_full(a, b, edit budget)
    (:identity(x), :identity(y)) => Form.identity(a.rows, x.plus(y, edit budget))
    (:diagonal(x), :diagonal(y)) => Form.diagonal(x.plus(y, edit budget))
    (:diagonal(entries), :identity(scale)) | (:identity(scale), :diagonal(entries)) => {
      Form.diagonal(entries.plus(scale.repeated(a.rows), edit budget))
    }
    (:low_rank(tall, wide), :low_rank(other_tall, other_wide)) => {
      if a.stored + b.stored > area(a.rows, a.columns) { return add_in_full(a, b, edit budget) }
      Form.low_rank(tall.beside(other_tall, edit budget), wide.above(other_wide, edit budget))
    }
    // A low-rank term stays outside the blocks, where it costs less to keep and to invert.
    (:blocks(m), :blocks(_) | :identity(_) | :diagonal(_)) => add_blocks(m, b, edit budget)
    (:identity(_) | :diagonal(_), :blocks(m)) => add_blocks(m, a, edit budget)
    (:kronecker(pattern, tile), _) => add_kronecker(pattern, tile, b, edit budget)
    (_, :kronecker(pattern, tile)) => add_kronecker(pattern, tile, a, edit budget)
    else => none
  }
}

fn add_in_full<T: Scalar>(a: Form<T>, b: Form<T>, edit budget: Budget) -> Form<T> {
  Form.dense(expand(a, edit budget).plus(expand(b, edit budget), edit budget))
}

fn add_blocks<T: Scalar>(m: Blocks<T>, other: Form<T>, edit budget: Budget) -> Form<T>? {
  n = try cut(other, m.a.rows, m.a.columns)
  Form.blocks(
    add(m.a, n.a, edit budget),
    add(m.b, n.b, edit budget),
    add(m.c, n.c, edit budget),
    add(m.d, n.d, edit budget),
  )
}

fn add_kronecker<T: Scalar>(
  pattern: Form<T>,
  tile: Form<T>,
  other: Form<T>,
  edit budget: Budget,
) -> Form<T>? fails TooLarge {
  if other.kind() is :diagonal(entries) {
    if not is_diagonal(pattern) or not is_diagonal(tile) { return none }
    ones = Grid.column([T.from_int(1)]).repeated(other.rows)
    own = apply(Form.kronecker(pattern, tile), ones, edit budget)
    return Form.diagonal(own.plus(entries, edit budget))
  }

  (other_pattern, other_tile) = try as_kronecker(other, pattern.rows, pattern.columns)

  // Multiples of the identity are a shared factor too: xI⊗T + yI⊗U = I⊗(xT + yU).
  if (pattern.kind(), other_pattern.kind()) is (:identity(x), :identity(y)) {
    inner = add(scale(tile, x, edit budget), scale(other_tile, y, edit budget), edit budget)
    return Form.kronecker(Form<T>.unit(pattern.rows), inner)
  }

  (:identity(x), :identity(y)) = (tile.kind(), other_tile.kind()) else return none
  outer = add(scale(pattern, x, edit budget), scale(other_pattern, y, edit budget), edit budget)
  Form.kronecker(outer, Form<T>.unit(tile.rows))
}

// Returns a pattern of the given size and a tile, if the form is known to be their product.
fn as_kronecker<T: Scalar>(form: Form<T>, rows: Size, columns: Size) -> (Form<T>, Form<T>)? {
  match form.kind() {
    :kronecker(pattern, tile) if pattern.rows == rows and pattern.columns == columns =>
      (pattern, tile)
    :identity(factor) if rows == columns => {
      (Form<T>.unit(rows), Form.identity(form.rows / rows, factor))
    }
    else => none
  }
}

fn is_diagonal<T: Scalar>(form: Form<T>) -> Bool {
  match form.kind() {
    :identity(_) | :diagonal(_) => true
    :kronecker(pattern, tile) => is_diagonal(pattern) and is_diagonal(tile)
    else => false
  }
}

// Multiplies a form by the one number in `factor`.
pub fn scale<T: Scalar>(form: Form<T>, factor: Grid<T>, edit budget: Budget) -> Form<T>
    fails TooLarge {
  claim if succeeds { result.stored <= old budget.limit }

  if form.as_batch() is some(batch)
      and batch.columns_scaled(factor.repeated(form.rows), edit budget) is some(multiple) {
    return settle(Form.batch(multiple), edit budget)
  }

  scaled = match form.kind() {
    :zero => form
    :identity(grid) => Form.identity(form.rows, grid.scaled(factor, edit budget))
    :diagonal(grid) => Form.diagonal(grid.scaled(factor, edit budget))
    :dense(grid) => Form.dense(grid.scaled(factor, edit budget))
    :low_rank(tall, wide) if form.rows <= form.columns => {
      Form.low_rank(tall.scaled(factor, edit budget), wide)
    }
    :low_rank(tall, wide) => Form.low_rank(tall, wide.scaled(factor, edit budget))
    :blocks(m) => Form.blocks(
      scale(m.a, factor, edit budget),
      scale(m.b, factor, edit budget),
      scale(m.c, factor, edit budget),
      scale(m.d, factor, edit budget),
    )
    :kronecker(pattern, tile) if pattern.stored <= tile.stored => {
      Form.kronecker(scale(pattern, factor, edit budget), tile)
    }
    :kronecker(pattern, tile) => Form.kronecker(pattern, scale(tile, factor, edit budget))
    :sum => {
      Form.sum(form.rows, form.columns, form.terms().map(term => scale(term, factor, edit budget)))
    }
    :product => {
      factors = form.factors()
      at = factors.find_min_by(each => each.stored) else panic("a product has factors")
      Form.product(factors[..at] + [scale(factors[at], factor, edit budget)] + factors[at + 1..])
    }
  }

  settle(scaled, edit budget)
}

pub fn negate<T: Scalar>(form: Form<T>, edit budget: Budget) -> Form<T> fails TooLarge {
  scale(form, Grid.column([T.from_int(-1)]), edit budget)
}
