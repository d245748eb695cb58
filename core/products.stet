// The identities for the product of two forms.

import ../scalar { Scalar }
import ./apply { apply, expand, settle }
import ./batch { Batch }
import ./budget { Budget, area }
import ./cutting { cut }
import ./form { Blocks, Form }
import ./grid { Grid }
import ./problems { TooLarge }
import ./sums { add, scale }

// Merges the factors that an identity can, and keeps the rest as a list.
pub fn multiply<T: Scalar>(a: Form<T>, b: Form<T>, edit budget: Budget) -> Form<T> fails TooLarge {
  require a.columns == b.rows
  claim if succeeds { result.stored <= old budget.limit }

  if a.is_zero() or b.is_zero() { return Form.zero(a.rows, b.columns) }

  if not a.is_product() and not b.is_product() {
    return settle(merge(a, b, edit budget) else Form.product([a, b]), edit budget)
  }

  var factors = a.factors()
  for factor in b.factors() {
    var next = factor
    while factors.last() is some(last) and merge(last, next, edit budget) is some(merged) {
      next = settle(merged, edit budget)
      _ = factors.pop()
    }

    factors.push(next)
  }

  settle(Form.product(factors), edit budget)
}

// Returns the product as one factor, or none if no identity gives that. Each rule is written for
// one side, and serves the other by way of transposes.
fn merge<T: Scalar>(a: Form<T>, b: Form<T>, edit budget: Budget) -> Form<T>? fails TooLarge {
  if times_batch(a, b, edit budget) is some(product) { return Form.batch(product) }

  match (a.kind(), b.kind()) {
    (:zero, _) | (_, :zero) => Form<T>.zero(a.rows, b.columns)
    (:identity(factor), _) => scale(b, factor, edit budget)
    (:low_rank(left, _), :low_rank(right, _)) if left.columns < right.columns => {
      merge_mirrored(a, b, edit budget)
    }
    (_, :identity(_)) => merge_mirrored(a, b, edit budget)
    (_, :low_rank(tall, wide)) => Form.low_rank(apply(a, tall, edit budget), wide)
    (:low_rank(_, _), _) => merge_mirrored(a, b, edit budget)
    (_, :dense(grid)) => times_dense(a, grid, edit budget)
    (:dense(_), _) => merge_mirrored(a, b, edit budget)
    (:diagonal(x), :diagonal(y)) => Form.diagonal(x.rows_scaled(y, edit budget))
    (:kronecker(p, t), :kronecker(q, u)) if p.columns == q.rows => {
      Form.kronecker(multiply(p, q, edit budget), multiply(t, u, edit budget))
    }
    (:blocks(m), :blocks(n)) => {
      times_blocks(m, try cut(b, m.a.columns, n.a.columns), edit budget)
    }
    (:blocks(m), :diagonal(_)) => times_blocks(m, try cut(b, m.a.columns, m.a.columns), edit budget)
    (:diagonal(_), :blocks(_)) => merge_mirrored(a, b, edit budget)
    else => {
      update = a.as_update() else {
        return if b.as_update() is none { none } else { merge_mirrored(a, b, edit budget) }
      }

      correction = multiply(Form.low_rank(update.tall, update.wide), b, edit budget)
      add(multiply(update.base, b, edit budget), correction, edit budget)
    }
  }
}

fn merge_mirrored<T: Scalar>(a: Form<T>, b: Form<T>, edit budget: Budget) -> Form<T>? {
  merge(b.transposed(), a.transposed(), edit budget)?.transposed()
}

// The product is only worked out if it's no larger than its factors. A tall matrix times a wide one
// is kept as a low-rank matrix instead.
fn times_dense<T: Scalar>(a: Form<T>, grid: Grid<T>, edit budget: Budget) -> Form<T>? {
  stored = a.stored + grid.size()
  if area(a.rows, grid.columns) <= stored { return Form.dense(apply(a, grid, edit budget)) }
  if area(a.rows, a.columns) <= stored { Form.low_rank(expand(a, edit budget), grid) } else { none }
}

fn times_batch<T: Scalar>(a: Form<T>, b: Form<T>, edit budget: Budget) -> Batch<T>? {
  batch = try a.as_batch()
  if b.kind() is :diagonal(entries) { return batch.columns_scaled(entries, edit budget) }
  batch.times(try b.as_batch(), edit budget)
}

fn times_blocks<T: Scalar>(m: Blocks<T>, n: Blocks<T>, edit budget: Budget) -> Form<T> {
  Form.blocks(
    add(multiply(m.a, n.a, edit budget), multiply(m.b, n.c, edit budget), edit budget),
    add(multiply(m.a, n.b, edit budget), multiply(m.b, n.d, edit budget), edit budget),
    add(multiply(m.c, n.a, edit budget), multiply(m.d, n.c, edit budget), edit budget),
    add(multiply(m.c, n.b, edit budget), multiply(m.d, n.d, edit budget), edit budget),
  )
}
