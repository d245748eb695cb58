// The ways in to solving and inverting: by a shortcut if the form has one, or else by its factors.

import ../scalar { Field }
import ./apply { settle }
import ./batch_solving
import ./budget { Budget }
import ./factoring { factor }
import ./form { Form }
import ./grid { Grid }
import ./problems { Singular, TooLarge }
import ./rounding { solve_refined }
import ./update_solving { LongUpdate }

// Returns the x for which the form times x is b. A dry run doesn't read b.
pub fn solve<T: Field>(form: Form<T>, b: [T], edit budget: Budget) -> Grid<T>
    fails Singular | TooLarge {
  claim if form.rows > old budget.limit { fails }

  if form.as_batch() is some(batch) and batch_solving.solve(batch, b, edit budget) is some(x) {
    return x
  }

  long =
    LongUpdate.of(form, budget, (edit dry_run) => { _ = solve_by_factors(form, b, edit dry_run) })
  if long?.solve(b, edit budget) is some(solved) { return Grid.column(take solved.x) }

  solve_by_factors(form, b, edit budget)
}

fn solve_by_factors<T: Field>(form: Form<T>, b: [T], edit budget: Budget) -> Grid<T>
    fails Singular | TooLarge {
  claim if form.rows > old budget.limit { fails }

  solver = factor(form, edit budget)
  solve_refined(solver, form, Grid.copied(b, form.rows, edit budget), edit budget)
}

pub fn invert<T: Field>(form: Form<T>, edit budget: Budget) -> Form<T> fails Singular | TooLarge {
  claim if succeeds { result.stored <= old budget.limit }

  if form.as_batch() is some(batch) and batch_solving.inverse(batch, edit budget) is some(inverse) {
    return settle(Form.batch(inverse), edit budget)
  }

  long = LongUpdate.of(form, budget, (edit dry_run) => {
    _ = factor(form, edit dry_run).inverse(edit dry_run)
  })

  if long?.inverse(edit budget) is some(inverse) { return settle(inverse, edit budget) }

  factor(form, edit budget).inverse(edit budget)
}
