// The ways in to solving and inverting: by a shortcut if the form has one, or else by its factors.

import ../scalar { Field }
import ./apply { settle }
import ./approach { Approach, Findings }
import ./batch_solving
import ./budget { Budget }
import ./factoring { factor, factor_by_default, factor_in_full, with_factors }
import ./form { Form }
import ./grid { Grid }
import ./problems { Singular, TooLarge }
import ./refining { may_lose_digits, solve_persistently, solve_refined }
import ./shortcut_probes { is_accurate_inverse }
import ./solver { Solver }
import ./update_solving { LongUpdate }
import ./ways { by_cheapest_way }

// Returns the x for which the form times x is b. A dry run doesn't read b.
pub fn solve<T: Field>(form: Form<T>, b: [T], edit budget: Budget) -> Grid<T>
    fails Singular | TooLarge {
  claim if form.rows > old budget.limit { fails }

  if form.as_batch() is some(batch) and batch_solving.solve(batch, b, edit budget) is some(x) {
    return x
  }

  var findings = Findings {}
  long = LongUpdate.of(form, budget, (edit dry_run) => {
    _ = solve_by_factors(form, b, Approach {}, edit findings, edit dry_run)
  })

  if long?.solve(b, edit budget) is some(solved) { return Grid.column(take solved.x) }

  by_cheapest_way(
    form,
    edit budget,
    (approach, edit same) => solve_by_factors(form, b, approach, edit findings, edit same),
  ) catch TooLarge(blocked) {
    if not findings.has_near_miss { fail blocked }
    (solve_leniently(form, b, edit budget) catch _ { none }) else fail blocked
  }
}

// A shortcut that only just failed its probe may still reach a solution, which can be checked.
fn solve_leniently<T: Field>(form: Form<T>, b: [T], edit budget: Budget) -> Grid<T>?
    fails Singular | TooLarge {
  claim if form.rows > old budget.limit { fails }

  budget.restart()
  var findings = Findings {}
  solver = factor(form, Approach { is_lenient: true }, edit findings, edit budget)
  solve_persistently(solver, form, Grid.copied(b, form.rows, edit budget), edit budget)
}

fn solve_by_factors<T: Field>(
  form: Form<T>,
  b: [T],
  approach: Approach,
  edit findings: Findings,
  edit budget: Budget,
) -> Grid<T> fails Singular | TooLarge {
  claim if form.rows > old budget.limit { fails }

  solver = factor(form, approach, edit findings, edit budget)
  solve_refined(solver, form, Grid.copied(b, form.rows, edit budget), edit budget)
}

pub fn invert<T: Field>(form: Form<T>, edit budget: Budget) -> Form<T> fails Singular | TooLarge {
  claim if succeeds { result.fits(old budget.limit) }

  if form.as_batch() is some(batch) and batch_solving.inverse(batch, edit budget) is some(inverse) {
    return settle(Form.batch(inverse), edit budget)
  }

  long = LongUpdate.of(form, budget, (edit dry_run) => {
    _ = probed_inverse(factor_by_default(form, edit dry_run), edit dry_run)
  })

  if long?.inverse(edit budget) is some(inverse)
      and is_accurate_inverse(inverse, form, edit budget) {
    return settle(inverse, edit budget)
  }

  by_cheapest_way(form, edit budget, (approach, edit same) => {
    var findings = Findings {}
    with_factors(form, approach, edit findings, edit same, probed_inverse)
  })
}

// Parts whose inverses are only put side by side are probed apart, since the whole may have too
// many rows for a vector.
fn probed_inverse<T: Field>(solver: Solver<T>, edit budget: Budget) -> Form<T>
    fails Singular | TooLarge {
  claim if succeeds { result.fits(old budget.limit) }

  if not may_lose_digits(solver) { return solver.inverse(edit budget) }

  above = budget.descend(0)
  inverse = match solver.method.value {
    :kronecker(pattern, tile) =>
      Form.kronecker(probed_inverse(pattern, edit budget), probed_inverse(tile, edit budget))
    :product(factors) =>
      Form.product(factors.reversed().map(each => probed_inverse(each, edit budget)))
    :schur(s) if s.x.is_zero() and s.c.is_zero() => {
      p = probed_inverse(s.pivot, edit budget)
      s.inverse_from(p, probed_inverse(s.complement, edit budget), edit budget)
    }
    :rotated(rotation, inner) => rotation.undone_in(probed_inverse(inner, edit budget))
    :schur(s) => probed_as_one(solver, s.whole, edit budget)
    :band(band) => probed_as_one(solver, band.whole, edit budget)
    :woodbury(w) => probed_as_one(solver, w.whole, edit budget)
    // This inverse takes the very steps that the solver was probed with.
    :reduced(own) => Form.inverse(own)
    :identity(_) | :diagonal(_) | :dense(_) | :repeats(_) | :inverted(_) =>
      panic("only a shortcut may lose digits")
  }

  budget.ascend(above)
  settle(inverse, edit budget)
}

fn probed_as_one<T: Field>(solver: Solver<T>, whole: Form<T>, edit budget: Budget) -> Form<T>
    fails Singular | TooLarge {
  inverse = solver.inverse(edit budget)
  if is_accurate_inverse(inverse, whole, edit budget) { return inverse }
  factor_in_full(whole, "its compact inverse loses too many digits", edit budget)
    .inverse(edit budget)
}
