// The identities for sums and multiples.

part proofs/sums

import ../scalar { Scalar }
import ./apply { apply, expand, is_times, settle }
import ./budget { Budget, area }
import ./cutting { cut_to_keep }
import ./fast/machine { Sign }
import ./form {
  Blocks, End, Form, Kind, all_have_shape, by_first_factor, chain_entry, entry_is_inside,
  kronecker_entry,
}
import ./grid { Grid, dot, is_whole, is_worked }
import ./problems { TooLarge }
import ./proofs/algebra { in_two_parts, one_term, place_in_run, run_of }

// Adds or subtracts the caller's own matrices. Kronecker products that share a factor are merged
// first, and only here, since a dry run couldn't compare numbers that it hasn't worked out.
pub fn combine<T: Scalar>(a: Form<T>, sign: Sign, b: Form<T>, edit budget: Budget) -> Form<T>
    fails TooLarge {
  require a.rows == b.rows, a.columns == b.columns
  claim if succeeds { result.fits(old budget.limit) }
  claim if succeeds and is_worked<T>(old budget) { is_combined(result, a, sign, b) }

  above = budget.descend(max(a.depth, b.depth))
  var unmatched = a.terms(), rest = List<Form<T>>()
  terms = b.terms()
  for done, term in terms {
    invariant if is_worked<T>(old budget) {
      all_have_shape(unmatched, a.rows, a.columns) and add_up_to(rest, a, (i, j) => {
        a.entry(i, j)
          - unmatched.sum(each => each.entry(i, j))
          + signum(sign) * terms.first_items(done).sum(each => each.entry(i, j))
      })
    }

    at = unmatched.find_where(other => shares_a_factor(other, term))
    rest.push(match at {
      some(i) if budget.keep_copies(2 * term.depth) =>
        combine_unshared(unmatched.remove(i), sign, term, edit budget)
      else => if sign is :minus { negate(term, edit budget) } else { term }
    })
  }

  budget.ascend(above)
  add(Form.sum(a.rows, a.columns, unmatched), Form.sum(a.rows, a.columns, rest), edit budget)
}

fn shares_a_factor<T: Scalar>(a: Form<T>, b: Form<T>) -> Bool {
  (:kronecker(p, _), :kronecker(q, _)) = (a.kind(), b.kind()) else return false
  p.is_same(q) or a.split(:last).1.is_same(b.split(:last).1)
}

// P⊗T + P⊗U = P⊗(T + U), and P⊗T + Q⊗T = (P + Q)⊗T.
fn combine_unshared<T: Scalar>(a: Form<T>, sign: Sign, b: Form<T>, edit budget: Budget) -> Form<T>
    fails TooLarge {
  require a.rows == b.rows, a.columns == b.columns
  claim if succeeds and is_worked<T>(old budget) { is_combined(result, a, sign, b) }

  is_pattern_shared = a.split(:first).0.is_same(b.split(:first).0)
  end = if is_pattern_shared { End.first } else { End.last }
  (p, t) = a.split(end)
  (q, u) = b.split(end)
  if not is_pattern_shared and not t.is_same(u) { panic("they share a factor") }

  spec given = (p, t)
  (pattern, tile) = if is_pattern_shared {
    (p, combine(t, sign, u, edit budget))
  } else {
    (combine(p, sign, q, edit budget), t)
  }

  proof if is_worked<T>(budget) {
    share_a_factor(given.0, given.1, q, u, pattern, tile, 1, 1, signum(sign), is_pattern_shared)
  }

  Form.kronecker(pattern, tile)
}

// Merges the terms that an identity can, and keeps the rest as a list.
pub fn add<T: Scalar>(a: Form<T>, b: Form<T>, edit budget: Budget) -> Form<T> fails TooLarge {
  require a.rows == b.rows, a.columns == b.columns
  claim if succeeds { result.fits(old budget.limit) }
  claim if succeeds and is_worked<T>(old budget) { is_sum(result, a, b) }

  if b.is_zero() { return settle(a, edit budget) }

  var terms = a.terms()
  others = b.terms()
  for at, term in others {
    invariant if is_worked<T>(old budget) {
      add_up_to(
        terms,
        a,
        (i, j) => a.entry(i, j) + others.first_items(at).sum(each => each.entry(i, j)),
      )
    }

    add_term(edit terms, term, edit budget)
  }

  settle(Form.sum(a.rows, a.columns, terms), edit budget)
}

// Whether the terms have this form's shape, and that sum.
spec fn add_up_to<T: Scalar>(terms: [Form<T>], form: Form<T>, entry: fn(Int, Int) -> Int) -> Bool {
  all_have_shape(terms, form.rows, form.columns) and every i in 0..form.rows {
    every j in 0..form.columns { terms.sum(term => term.entry(i, j)) == entry(i, j) }
  }
}

fn add_term<T: Scalar>(edit terms: List<Form<T>>, term: Form<T>, edit budget: Budget)
    fails TooLarge {
  spec given = old terms
  spec applies = is_worked<T>(old budget) and all_have_shape(given, term.rows, term.columns)

  claim if succeeds and applies {
    add_up_to(terms, term, (i, j) => given.sum(each => each.entry(i, j)) + term.entry(i, j))
  }

  var next = term, at = 0
  while at < terms.size {
    // The terms and `next` always come to the same total.
    invariant if applies {
      next.rows == term.rows and next.columns == term.columns and add_up_to(terms, term, (i, j) => {
        given.sum(each => each.entry(i, j)) + term.entry(i, j) - next.entry(i, j)
      })
    }

    above = budget.descend(max(terms[at].depth, next.depth))
    sum = merge(terms[at], next, edit budget)
    budget.ascend(above)
    if sum is some(merged) {
      // What comes out may be of another kind, which merges with a term that was passed over.
      _ = terms.remove(at)
      next = merged
      at = 0
    } else {
      at += 1
    }
  }

  terms.push(next)
}

// Returns the sum as one term, or none if no identity gives that.
fn merge<T: Scalar>(a: Form<T>, b: Form<T>, edit budget: Budget) -> Form<T>? fails TooLarge {
  require a.rows == b.rows, a.columns == b.columns
  claim if succeeds and is_worked<T>(old budget) and result is some(sum) { is_sum(sum, a, b) }

  if is_tiled_beside(a, b) { return add_at_either_end(a, b, edit budget) }
  if is_tiled_beside(b, a) { return add_at_either_end(b, a, edit budget) }
  merge_untiled(a, b, edit budget)
}

// Whether it's a Kronecker product, and the other isn't already written out.
fn is_tiled_beside<T: Scalar>(form: Form<T>, other: Form<T>) -> Bool {
  form.is_kronecker_product() and other.kind() is not :dense(_)
}

// These rules are kept apart from that for Kronecker products so that each level of those takes
// less stack.
fn merge_untiled<T: Scalar>(a: Form<T>, b: Form<T>, edit budget: Budget) -> Form<T>?
    fails TooLarge {
  require a.rows == b.rows, a.columns == b.columns
  claim if succeeds and is_worked<T>(old budget) and result is some(sum) { is_sum(sum, a, b) }

  if a.as_batch() is some(x) and b.as_batch() is some(y) and x.plus(y, edit budget) is some(sum) {
    return Form.batch(sum)
  }

  match (a.kind(), b.kind()) {
    (:dense(_), _) | (_, :dense(_)) => add_in_full(a, b, edit budget)
    (:identity(x), :identity(y)) => Form.identity(a.rows, x.plus(y, edit budget))
    (:diagonal(x), :diagonal(y)) => Form.diagonal(x.plus(y, edit budget))
    (:diagonal(entries), :identity(scale)) | (:identity(scale), :diagonal(entries)) => {
      Form.diagonal(entries.plus(scale.repeated(a.rows), edit budget))
    }
    (:low_rank(tall, wide), :low_rank(other_tall, other_wide)) => {
      if a.stored + b.stored > area(a.rows, a.columns) { return add_in_full(a, b, edit budget) }
      (left, right) = (tall.beside(other_tall, edit budget), wide.above(other_wide, edit budget))
      proof if is_worked<T>(budget) { ranks_add(tall, wide, other_tall, other_wide, left, right) }
      Form.low_rank(left, right)
    }
    // A low-rank term stays outside the blocks, where it costs less to keep and to invert.
    (:blocks(m), :blocks(_) | :identity(_) | :diagonal(_)) => add_blocks(m, b, edit budget)
    (:identity(_) | :diagonal(_), :blocks(m)) => add_blocks(m, a, edit budget)
    else => none
  }
}

fn add_in_full<T: Scalar>(a: Form<T>, b: Form<T>, edit budget: Budget) -> Form<T> fails TooLarge {
  claim if succeeds and is_worked<T>(old budget) { is_sum(result, a, b) }

  Form.dense(expand(a, edit budget).plus(expand(b, edit budget), edit budget))
}

fn add_blocks<T: Scalar>(m: Blocks<T>, other: Form<T>, edit budget: Budget) -> Form<T>?
    fails TooLarge {
  claim if succeeds and is_worked<T>(old budget) and result is some(sum) {
    sum.is_full(
      other.rows,
      other.columns,
      (i, j) => Kind<T>.blocks(m).entry(i, j) + other.entry(i, j),
    )
  }

  n = try cut_to_keep(other, m.a.rows, m.a.columns, edit budget)
  Form.blocks(
    add(m.a, n.a, edit budget),
    add(m.b, n.b, edit budget),
    add(m.c, n.c, edit budget),
    add(m.d, n.d, edit budget),
  )
}

fn add_at_either_end<T: Scalar>(tiled: Form<T>, other: Form<T>, edit budget: Budget) -> Form<T>?
    fails TooLarge {
  require tiled.rows == other.rows, tiled.columns == other.columns
  claim if succeeds and is_worked<T>(old budget) and result is some(sum) {
    is_sum(sum, tiled, other)
  }

  (first, rest) = tiled.split(:first)
  if add_kronecker(first, rest, other, edit budget) is some(sum) { return sum }

  if not budget.keep_copies(2 * tiled.depth) { return none }
  (front, last) = tiled.split(:last)
  add_kronecker(front, last, other, edit budget)
}

fn add_kronecker<T: Scalar>(
  pattern: Form<T>,
  tile: Form<T>,
  other: Form<T>,
  edit budget: Budget,
) -> Form<T>? fails TooLarge {
  require other.rows == pattern.rows * tile.rows > 0,
    other.columns == pattern.columns * tile.columns > 0
  claim if succeeds and is_worked<T>(old budget) and result is some(sum) {
    sum.is_full(
      other.rows,
      other.columns,
      (i, j) => kronecker_entry(pattern, tile, i, j) + other.entry(i, j),
    )
  }

  if other.kind() is :diagonal(entries) {
    if not is_kronecker_of_diagonals(pattern) or not is_kronecker_of_diagonals(tile) { return none }
    ones = Grid.column([T.from_int(1)]).repeated(other.rows)
    whole = Form.kronecker(pattern, tile)
    own = apply(whole, ones, edit budget)
    proof if is_worked<T>(budget) {
      stays_diagonal(whole, pattern, tile)
      diagonal_is_read(whole, ones, own)
    }

    return Form.diagonal(own.plus(entries, edit budget))
  }

  (other_pattern, other_tile) = try as_kronecker(other, pattern, tile)

  // Multiples of the identity are a shared factor too: xI⊗T + yI⊗U = I⊗(xT + yU).
  if (pattern.kind(), other_pattern.kind()) is (:identity(x), :identity(y)) {
    inner = add(scale(tile, x, edit budget), scale(other_tile, y, edit budget), edit budget)
    unit = Form<T>.unit(pattern.rows)
    proof if is_worked<T>(budget) {
      share_a_factor(
        pattern,
        tile,
        other_pattern,
        other_tile,
        unit,
        inner,
        x.entry(0, 0),
        y.entry(0, 0),
        1,
        true,
      )
    }

    return Form.kronecker(unit, inner)
  }

  (:identity(x), :identity(y)) = (tile.kind(), other_tile.kind()) else return none
  outer = add(scale(pattern, x, edit budget), scale(other_pattern, y, edit budget), edit budget)
  unit = Form<T>.unit(tile.rows)
  proof if is_worked<T>(budget) {
    share_a_factor(
      pattern,
      tile,
      other_pattern,
      other_tile,
      outer,
      unit,
      x.entry(0, 0),
      y.entry(0, 0),
      1,
      false,
    )
  }

  Form.kronecker(outer, unit)
}

// Returns a pattern and a tile of the same shapes as these, if the form is known to be their
// product.
fn as_kronecker<T: Scalar>(form: Form<T>, p: Form<T>, t: Form<T>) -> (Form<T>, Form<T>)? {
  require form.rows == p.rows * t.rows > 0, form.columns == p.columns * t.columns > 0
  claim if result is some((pattern, tile)) and is_whole<T>() {
    form.is_kronecker(pattern, tile)
      and pattern.rows == p.rows
      and pattern.columns == p.columns
      and tile.rows == t.rows
      and tile.columns == t.columns
  }

  match form.kind() {
    :kronecker(pattern, tile) if pattern.rows == p.rows and pattern.columns == p.columns =>
      (pattern, tile)
    :kronecker(_, _) => {
      (front, last) = form.split(:last)
      if front.rows == p.rows and front.columns == p.columns { (front, last) } else { none }
    }
    :identity(factor) if p.is_square() => {
      (pattern, tile) = (Form<T>.unit(p.rows), Form.identity(t.rows, factor))

      // An identity is the Kronecker product of two smaller ones.
      proof if is_whole<T>() { identity_splits(form, pattern, tile, factor.entry(0, 0)) }
      (pattern, tile)
    }
    else => none
  }
}

// Whether each of its Kronecker factors, of which there may be just one, is stored as a diagonal.
fn is_kronecker_of_diagonals<T: Scalar>(form: Form<T>) -> Bool {
  claim if result and is_whole<T>() { is_only_diagonal(form) }

  match form.kind() {
    :identity(_) | :diagonal(_) => true
    :kronecker(pattern, tile) =>
      is_kronecker_of_diagonals(pattern) and is_kronecker_of_diagonals(tile)
    else => false
  }
}

// Multiplies a form by the one number in `factor`.
pub fn scale<T: Scalar>(form: Form<T>, factor: Grid<T>, edit budget: Budget) -> Form<T>
    fails TooLarge {
  require factor.rows == 1, factor.columns == 1
  claim if succeeds { result.fits(old budget.limit) }
  claim if succeeds and is_worked<T>(old budget) { is_multiple(result, factor.entry(0, 0), form) }

  if form.as_batch() is some(batch)
      and batch.columns_scaled(factor.repeated(form.rows), edit budget) is some(multiple) {
    return settle(Form.batch(multiple), edit budget)
  }

  scaled = match form.kind() {
    :zero => form
    :identity(grid) => Form.identity(form.rows, grid.scaled(factor, edit budget))
    :diagonal(grid) => Form.diagonal(grid.scaled(factor, edit budget))
    :dense(grid) => Form.dense(grid.scaled(factor, edit budget))
    :low_rank(tall, wide) => scale_low_rank(tall, wide, factor, edit budget)
    :blocks(m) => Form.blocks(
      scale(m.a, factor, edit budget),
      scale(m.b, factor, edit budget),
      scale(m.c, factor, edit budget),
      scale(m.d, factor, edit budget),
    )
    :kronecker(pattern, tile) => scale_kronecker(pattern, tile, factor, edit budget)
    :inverse(_) => Form.product([Form.identity(form.rows, factor), form])
    :sum => scale_terms(form, factor, edit budget)
    :product => scale_a_factor(form, factor, edit budget)
  }

  settle(scaled, edit budget)
}

// These scale the smallest part that will do.
fn scale_low_rank<T: Scalar>(
  u: Grid<T>,
  v: Grid<T>,
  factor: Grid<T>,
  edit budget: Budget,
) -> Form<T> fails TooLarge {
  claim if succeeds and is_worked<T>(old budget) {
    result.is_full(u.rows, v.columns, (i, j) => factor.entry(0, 0) * dot(u, v, i, j, u.columns))
  }

  is_tall = u.rows <= v.columns
  tall = if is_tall { u.scaled(factor, edit budget) } else { u }
  wide = if is_tall { v } else { v.scaled(factor, edit budget) }
  form = Form.low_rank(tall, wide)
  proof if is_worked<T>(budget) {
    rank_is_scaled(factor.entry(0, 0), u, v, tall, wide, is_tall)
  }

  form
}

fn scale_kronecker<T: Scalar>(
  p: Form<T>,
  t: Form<T>,
  factor: Grid<T>,
  edit budget: Budget,
) -> Form<T> fails TooLarge {
  claim if succeeds and is_worked<T>(old budget) {
    result.is_full(
      p.rows * t.rows,
      p.columns * t.columns,
      (i, j) => factor.entry(0, 0) * kronecker_entry(p, t, i, j),
    )
  }

  (pattern, tile) = if p.stored <= t.stored {
    (scale(p, factor, edit budget), t)
  } else {
    (p, scale(t, factor, edit budget))
  }

  proof if is_worked<T>(budget) { kronecker_is_scaled(factor.entry(0, 0), p, t, pattern, tile) }
  Form.kronecker(pattern, tile)
}

fn scale_a_factor<T: Scalar>(form: Form<T>, factor: Grid<T>, edit budget: Budget) -> Form<T>
    fails TooLarge {
  claim if succeeds and is_worked<T>(old budget) { is_multiple(result, factor.entry(0, 0), form) }

  var factors = form.factors()
  spec given = factors
  at = factors.find_min_by(each => each.stored) else panic("a product has factors")
  factors[at] = scale(factors[at], factor, edit budget)
  proof if is_worked<T>(budget) {
    prove every i in 0..form.rows {
      every j in 0..form.columns {
        chain_entry(factors, 0, factors.size, i, j) == factor.entry(0, 0) * form.entry(i, j)
      }
    } by {
      chain_is_scaled(factor.entry(0, 0), given, factors, at, 0, i, j)
    }
  }

  Form.product(factors)
}

fn scale_terms<T: Scalar>(form: Form<T>, factor: Grid<T>, edit budget: Budget) -> Form<T>
    fails TooLarge {
  claim if succeeds and is_worked<T>(old budget) { is_multiple(result, factor.entry(0, 0), form) }

  terms = form.terms()
  var scaled = List<Form<T>>()
  for at, term in terms {
    invariant if is_worked<T>(old budget) {
      add_up_to(
        scaled,
        form,
        (i, j) => factor.entry(0, 0) * terms.first_items(at).sum(each => each.entry(i, j)),
      )
    }

    scaled.push(scale(term, factor, edit budget))
  }

  Form.sum(form.rows, form.columns, scaled)
}

pub fn negate<T: Scalar>(form: Form<T>, edit budget: Budget) -> Form<T> fails TooLarge {
  claim if succeeds and is_worked<T>(old budget) { is_multiple(result, -1, form) }

  scale(form, Grid.column([T.from_int(-1)]), edit budget)
}
