// The identities for the product of two forms.

part proofs/products

import ../scalar { Scalar }
import ./apply { apply, expand, is_times, settle }
import ./batch { Batch }
import ./budget { Budget, area }
import ./cutting { cut_to_keep, is_cut }
import ./form {
  Blocks, Form, Kind, by_first_factor, chain_entry, chains_join, entry_is_inside, is_chain,
  kronecker_entry, products_join, same_product, splits_at,
}
import ./grid { Grid, dot, is_whole, is_worked }
import ./precision { is_exact }
import ./problems { TooLarge }
import ./product_probes { Watch, can_probe }
import ./proofs/algebra {
  distributes, in_two_parts, mixed_product, one_term, place_in_run, run_of, same_factors,
  through_a_product,
}
import ./sums { add, scale }

// Merges the factors that an identity can, and keeps the rest as a list.
pub fn multiply<T: Scalar>(
  a: Form<T>,
  b: Form<T>,
  edit watch: Watch,
  edit budget: Budget,
) -> Form<T> fails TooLarge {
  require a.columns == b.rows
  claim if succeeds { result.fits(old budget.limit) }
  claim if succeeds and is_worked<T>(old budget) { is_product_of(result, a, b) }

  if a.is_zero() or b.is_zero() { return Form.zero(a.rows, b.columns) }

  if not a.is_product() and not b.is_product() {
    proof by_pair(a, b)
    return settle(merge(a, b, edit watch, edit budget) else Form.product([a, b]), edit budget)
  }

  var factors = a.factors()
  spec given = factors
  others = b.factors()
  for at, factor in others {
    invariant if is_worked<T>(old budget) { same_product(factors, given + others[..at]) }

    proof if is_worked<T>(budget) {
      one_more(factors, given + others[..at], factor)
      prove identical(given + others[..at] + [factor], given + others[..at + 1])
    }

    add_factor(edit factors, factor, edit watch, edit budget)
  }

  proof if is_worked<T>(budget) { by_chains(a, b, given, others, factors) }

  settle(Form.product(factors), edit budget)
}

// For the steps of a solution or an inverse, which is probed whole.
pub fn multiply_unprobed<T: Scalar>(a: Form<T>, b: Form<T>, edit budget: Budget) -> Form<T>
    fails TooLarge {
  var unwatched = Watch.off()
  multiply(a, b, edit unwatched, edit budget)
}

// Each merge is accurate beside its own entries, but if digits canceled in one, another may have
// magnified what was lost. So the whole product is then probed.
pub fn kept_accurate<T: Scalar>(
  product: Form<T>,
  chain: [Form<T>],
  edit watch: Watch,
  edit budget: Budget,
) -> Form<T> fails TooLarge {
  claim if succeeds and is_whole<T>() { identical(result, product) }
  claim if succeeds and product.fits(old budget.limit) { result.fits(old budget.limit) }

  if is_exact<T>() or not watch.has_canceled { return product }

  given = chain.flat_map(each => each.factors())
  if given.size <= 2 or watch.probe(product, given, edit budget) is not :spoiled { return product }

  multiply_carefully(given, edit budget)
}

// Merges neighbors from the right, but only where that fits the limit and the whole stays accurate.
pub fn multiply_carefully<T: Scalar>(given: [Form<T>], edit budget: Budget) -> Form<T>
    fails TooLarge {
  claim if succeeds { result.fits(old budget.limit) }

  var factors = copy given, at = given.size - 1, watch = Watch.on()
  while at > 0 {
    budget.restart()
    attempt = if at < factors.size {
      some(multiply(factors[at - 1], factors[at], edit watch, edit budget)) catch TooLarge(_) {
        none
      }
    } else {
      none
    }

    if attempt is some(merged) {
      trial = factors[..at - 1] + [merged] + factors[at + 1..]
      if watch.probe(Form.product(trial), given, edit budget) is not :spoiled {
        // What comes out may merge with a factor that was passed over.
        factors = trial
        continue
      }
    }

    at -= 1
  }

  budget.restart()
  settle(Form.product(factors), edit budget)
}

fn add_factor<T: Scalar>(
  edit factors: List<Form<T>>,
  factor: Form<T>,
  edit watch: Watch,
  edit budget: Budget,
) fails TooLarge {
  spec whole = old factors + [factor]
  spec applies = is_worked<T>(old budget) and same_product(whole, whole)

  claim if succeeds and applies { same_product(factors, whole) }

  var next = factor
  while factors.last() is some(last)
      and merge(last, next, edit watch, edit budget) is some(merged) {
    // Merging never changes the product of the whole list.
    invariant if applies { same_product(factors + [next], whole) }

    spec (left, right) = (last, next)
    next = settle(merged, edit budget)
    _ = factors.pop()
    proof if applies { merging_keeps(factors, left, right, next, whole) }
  }

  factors.push(next)
}

// Returns the product as one factor, or none if no identity gives that accurately.
fn merge<T: Scalar>(a: Form<T>, b: Form<T>, edit watch: Watch, edit budget: Budget) -> Form<T>?
    fails TooLarge {
  require a.columns == b.rows
  claim if succeeds and is_worked<T>(old budget) and result is some(product) {
    is_product_of(product, a, b)
  }

  above = budget.descend(max(a.depth, b.depth))
  merged = if watch.is_on and should_probe(a, b, budget) {
    merge_and_probe(a, b, edit watch, edit budget)
  } else {
    by_an_identity(a, b, edit watch, edit budget)
  }

  budget.ascend(above)
  if merged is some(product) { budget.keep_parts(product.parts) }
  merged
}

// If both sides have terms that cancel, merging them multiplies what each loses, where applying
// them in turn only adds that up. Parts whose products are only put side by side are probed apart,
// and so are those of a form that's too large for a vector.
fn should_probe<T: Scalar>(a: Form<T>, b: Form<T>, budget: Budget) -> Bool {
  claim if is_whole<T>() { not result }

  if is_exact<T>() or not a.has_terms or not b.has_terms { return false }

  is_side_by_side = match (a.kind(), b.kind()) {
    (:kronecker(_, _), :kronecker(_, _)) => true
    (:blocks(m), :blocks(_)) => m.b.is_zero() and m.c.is_zero()
    else => false
  }

  not is_side_by_side and can_probe([a, b], budget)
}

fn merge_and_probe<T: Scalar>(
  a: Form<T>,
  b: Form<T>,
  edit watch: Watch,
  edit budget: Budget,
) -> Form<T>? fails TooLarge {
  // One probe of the whole spares the parts theirs.
  var unwatched = Watch.off()
  start = budget.descent
  merged = try by_an_identity(a, b, edit unwatched, edit budget)
  if watch.probe(merged, [a, b], edit budget) is not :spoiled { return merged }

  // It may be enough to keep some of their parts apart, which those parts' own probes will do.
  budget.ascend(start)
  in_part = try (by_an_identity(a, b, edit watch, edit budget) catch TooLarge(_) { none })
  is_better = in_part.stored < a.stored + b.stored
    and watch.probe(in_part, [a, b], edit budget) is not :spoiled
  if is_better { in_part } else { none }
}

fn by_an_identity<T: Scalar>(
  a: Form<T>,
  b: Form<T>,
  edit watch: Watch,
  edit budget: Budget,
) -> Form<T>? fails TooLarge {
  require a.columns == b.rows
  claim if succeeds and is_worked<T>(old budget) and result is some(product) {
    is_product_of(product, a, b)
  }

  if times_batch(a, b, edit budget) is some(product) { return Form.batch(product) }
  if where_to_cut(a, b) is some(columns) {
    return times_blocks(a, b, columns, edit watch, edit budget)
  }

  merge_whole(a, b, edit watch, edit budget)
}

// How many of b's columns go on its left, if the product is worked block by block.
fn where_to_cut<T: Scalar>(a: Form<T>, b: Form<T>) -> Size? {
  if a.depth == 0 { return none }

  match (a.kind(), b.kind()) {
    (:blocks(_), :blocks(n)) => n.a.columns
    (:blocks(m), :diagonal(_)) => m.a.columns
    else => none
  }
}

// Each rule is written for one side, and serves the other by way of transposes. They're kept apart
// from the rule for blocks so that each level of those takes less stack.
fn merge_whole<T: Scalar>(
  a: Form<T>,
  b: Form<T>,
  edit watch: Watch,
  edit budget: Budget,
) -> Form<T>? fails TooLarge {
  require a.columns == b.rows
  claim if succeeds and is_worked<T>(old budget) and result is some(product) {
    is_product_of(product, a, b)
  }

  match (a.kind(), b.kind()) {
    (:zero, _) | (_, :zero) => {
      proof if is_worked<T>(budget) { by_zero(a, b) }
      Form<T>.zero(a.rows, b.columns)
    }
    (:identity(factor), _) => {
      proof if is_worked<T>(budget) { by_diagonal(a, b, _ => factor.entry(0, 0)) }
      scale(b, factor, edit budget)
    }
    (:low_rank(left, _), :low_rank(right, _)) if left.columns < right.columns => {
      merge_mirrored(a, b, edit watch, edit budget)
    }
    (_, :identity(_)) => merge_mirrored(a, b, edit watch, edit budget)
    (_, :low_rank(tall, wide)) => {
      image = apply(a, tall, edit budget)
      proof if is_worked<T>(budget) { by_low_rank(a, b, tall, wide, image) }
      Form.low_rank(image, wide)
    }
    (:low_rank(_, _), _) => merge_mirrored(a, b, edit watch, edit budget)
    (_, :dense(grid)) => {
      proof if is_worked<T>(budget) { by_dense(a, b, grid) }
      times_dense(a, grid, edit budget)
    }
    (:dense(_), _) => merge_mirrored(a, b, edit watch, edit budget)
    (:diagonal(x), :diagonal(y)) => {
      proof if is_worked<T>(budget) { by_diagonal(a, b, i => x.entry(i, 0)) }
      Form.diagonal(x.rows_scaled(y, edit budget))
    }
    (:kronecker(p, t), :kronecker(q, u)) if p.columns == q.rows => {
      (pattern, tile) =
        (multiply(p, q, edit watch, edit budget), multiply(t, u, edit watch, edit budget))
      proof if is_worked<T>(budget) { by_kroneckers(a, b, p, t, q, u, pattern, tile) }
      Form.kronecker(pattern, tile)
    }
    (:diagonal(_), :blocks(_)) => merge_mirrored(a, b, edit watch, edit budget)
    else => {
      update = a.as_update() else {
        return if b.as_update() is none {
          none
        } else {
          merge_mirrored(a, b, edit watch, edit budget)
        }
      }

      term = Form.low_rank(update.tall, update.wide)
      proof if is_worked<T>(budget) { by_terms(a, update.base, term, b) }
      correction = multiply(term, b, edit watch, edit budget)
      add(multiply(update.base, b, edit watch, edit budget), correction, edit budget)
    }
  }
}

fn merge_mirrored<T: Scalar>(
  a: Form<T>,
  b: Form<T>,
  edit watch: Watch,
  edit budget: Budget,
) -> Form<T>? fails TooLarge {
  require a.columns == b.rows
  claim if succeeds and is_worked<T>(old budget) and result is some(product) {
    is_product_of(product, a, b)
  }

  proof by_mirror(a, b)
  merge(b.transposed(), a.transposed(), edit watch, edit budget)?.transposed()
}

// The product is only worked out if it's no larger than its factors. A tall matrix times a wide one
// is kept as a low-rank matrix instead.
fn times_dense<T: Scalar>(a: Form<T>, grid: Grid<T>, edit budget: Budget) -> Form<T>?
    fails TooLarge {
  claim if succeeds and is_worked<T>(old budget) and result is some(product) {
    product.is_full(a.rows, grid.columns, (i, j) => a.image(grid, i, j))
  }

  stored = a.stored + grid.size()
  if area(a.rows, grid.columns) <= stored { return Form.dense(apply(a, grid, edit budget)) }
  if area(a.rows, a.columns) > stored { return none }

  tall = expand(a, edit budget)
  Form.low_rank(tall, grid)
}

fn times_batch<T: Scalar>(a: Form<T>, b: Form<T>, edit budget: Budget) -> Batch<T>? fails TooLarge {
  claim if succeeds and is_whole<T>() { result is none }

  batch = try a.as_batch()
  if b.kind() is :diagonal(entries) { return batch.columns_scaled(entries, edit budget) }
  batch.times(try b.as_batch(), edit budget)
}

// Cuts b to meet a's blocks, with that many columns on its left.
fn times_blocks<T: Scalar>(
  a: Form<T>,
  b: Form<T>,
  columns: Size,
  edit watch: Watch,
  edit budget: Budget,
) -> Form<T>? fails TooLarge {
  require a.columns == b.rows
  claim if succeeds and is_worked<T>(old budget) and result is some(product) {
    is_product_of(product, a, b)
  }

  :blocks(m) = a.kind() else panic("it has blocks")
  n = try cut_to_keep(b, m.a.columns, columns, edit budget)
  proof if is_worked<T>(budget) { by_blocks(a, b, m, n) }
  Form.blocks(
    add_products(m.a, n.a, m.b, n.c, edit watch, edit budget),
    add_products(m.a, n.b, m.b, n.d, edit watch, edit budget),
    add_products(m.c, n.a, m.d, n.c, edit watch, edit budget),
    add_products(m.c, n.b, m.d, n.d, edit watch, edit budget),
  )
}

// Returns AX + BY.
inline fn add_products<T: Scalar>(
  a: Form<T>,
  x: Form<T>,
  b: Form<T>,
  y: Form<T>,
  edit watch: Watch,
  edit budget: Budget,
) -> Form<T> fails TooLarge {
  add(multiply(a, x, edit watch, edit budget), multiply(b, y, edit watch, edit budget), edit budget)
}
