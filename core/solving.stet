// The ways in to solving and inverting: by a shortcut if the form has one, or else by its factors.

import ../scalar { Field }
import ./apply { settle }
import ./batch_solving
import ./budget { Budget }
import ./factoring { factor }
import ./form { Form }
import ./grid { Grid }
import ./problems { Singular, TooLarge }
import ./rounding { solve_refined }

// Returns the x for which the form times x is b. A dry run doesn't read b.
pub fn solve<T: Field>(form: Form<T>, b: [T], edit budget: Budget) -> Grid<T>
    fails Singular | TooLarge {
  if form.as_batch() is some(batch) and batch_solving.solve(batch, b, edit budget) is some(x) {
    return x
  }

  solver = factor(form, edit budget)
  solve_refined(solver, form, Grid.copied(b, form.rows, edit budget), edit budget)
}

pub fn invert<T: Field>(form: Form<T>, edit budget: Budget) -> Form<T> fails Singular | TooLarge {
  claim if succeeds { result.stored <= old budget.limit }

  if form.as_batch() is some(batch) and batch_solving.inverse(batch, edit budget) is some(inverse) {
    return settle(Form.batch(inverse), edit budget)
  }

  factor(form, edit budget).inverse(edit budget)
}
