// Wins back the digits that a shortcut lost, by solving again for what its solution left over.

import ../scalar { Field }
import ./apply { apply }
import ./budget { Budget }
import ./form { Form }
import ./grid { Grid }
import ./precision { is_exact, shortcut_tolerance }
import ./problems { TooLarge }
import ./solver { Solver }

const most_refinements = 4

// Solves for b, and then for what that left over if a shortcut may have lost digits.
pub fn solve_refined<T: Field>(
  solver: Solver<T>,
  form: Form<T>,
  b: Grid<T>,
  edit budget: Budget,
) -> Grid<T> fails TooLarge {
  x = solver.solve(b, edit budget)
  if not may_lose_digits(solver) { return x }
  x.plus(solver.solve(residual(form, x, b, edit budget), edit budget), edit budget)
}

// Refines until little is left over, and once more. Returns none if it doesn't get there.
pub fn solve_persistently<T: Field>(
  solver: Solver<T>,
  form: Form<T>,
  b: Grid<T>,
  edit budget: Budget,
) -> Grid<T>? fails TooLarge {
  var x = solver.solve(b, edit budget)
  for _ in 0..most_refinements {
    left = residual(form, x, b, edit budget)
    x = x.plus(solver.solve(left, edit budget), edit budget)
    if left.largest() <= shortcut_tolerance<T>() * b.largest() { return x }
  }

  none
}

pub fn may_lose_digits<T: Field>(solver: Solver<T>) -> Bool {
  if is_exact<T>() { return false }

  match solver.method.value {
    :identity(_) | :diagonal(_) | :dense(_) | :repeats(_) | :inverted(_) => false
    :kronecker(pattern, tile) => may_lose_digits(pattern) or may_lose_digits(tile)
    :product(factors) => factors.any(factor => may_lose_digits(factor))
    :woodbury(_) | :band(_) | :reduced(_) => true
    :schur(s) => not s.x.is_zero() or may_lose_digits(s.pivot) or may_lose_digits(s.complement)
    :rotated(_, inner) => may_lose_digits(inner)
  }
}

pub fn residual<T: Field>(form: Form<T>, x: Grid<T>, b: Grid<T>, edit budget: Budget) -> Grid<T> {
  b.minus(apply(form, x, edit budget), edit budget)
}
