// Keeps a shortcut from spoiling a floating-point answer.
//
// Woodbury's identity and a Schur complement divide by one part of a matrix. If that part is nearly
// singular, they can lose every digit of a well-conditioned problem. So each is tried on a probe
// vector before it's trusted. Exact types skip all of this.

import random
import ../scalar { Field }
import ./apply { apply }
import ./approach { Approach, Findings }
import ./budget { Budget, area }
import ./fast/updates { Norms }
import ./form { Form, Update }
import ./grid { Grid }
import ./precision { is_exact, lenient_tolerance, shortcut_tolerance, weak_ratio }
import ./problems { TooLarge }
import ./refining { residual }
import ./solver { Solution, Solver }

// A shortcut is held nearer to plain elimination's error if that's allowed instead. The slack grows
// with the size, as the cost of elimination does.
fn tolerance_for<T: Field>(size: Size, budget: Budget) -> F64 {
  if area(size, size) > budget.limit { return shortcut_tolerance<T>() }
  min(64.0 * F64(size) * T.epsilon, shortcut_tolerance<T>())
}

// A draft that's far larger than the solution cancels, and if it does so in only one row, rounding
// may be kind to the probe by chance. So what it could lose is bounded too. That's the worst case,
// so it may pass the tolerance a little. A determinant doesn't take that last step.
fn most_canceling<T: Field>(budget: Budget) -> F64 {
  if budget.operation is :determinant { F64.infinity() } else { 4.0 * shortcut_tolerance<T>() }
}

// Returns the solver if its probe allows it, and notes one that's dropped for a near miss.
pub fn admit<T: Field>(
  take solver: Solver<T>,
  form: Form<T>,
  approach: Approach,
  edit findings: Findings,
  edit budget: Budget,
) -> Solver<T>? fails TooLarge {
  match judge(form, edit budget, (b, edit same) => solver.solve_with_draft(b, edit same)) {
    :passed => solver
    :near_miss if approach.is_lenient => solver
    :near_miss => {
      findings.has_near_miss = true
      none
    }
    :failed => none
  }
}

// An inverse needs a probe of its own. Its parts are multiplied together, and so are their errors.
pub fn is_accurate_inverse<T: Field>(inverse: Form<T>, form: Form<T>, edit budget: Budget) -> Bool
    fails TooLarge {
  verdict =
    judge(form, edit budget, (b, edit same) => Solution.direct(apply(inverse, b, edit same)))
  verdict is :passed
}

// A near miss has lost no more than several rounds of refinement could win back.
type Verdict = passed | near_miss | failed

// Goes by the backward error of the solution for the probe.
fn judge<T: Field>(
  form: Form<T>,
  edit budget: Budget,
  solve: fn(Grid<T>, edit Budget) -> Solution<T> fails TooLarge,
) -> Verdict fails TooLarge {
  if is_exact<T>() { return :passed }

  b = probe<T>(form.rows, edit budget)
  image = apply(form, b, edit budget)
  Solution { x, draft } = solve(b, edit budget)
  error = residual(form, x, b, edit budget)
  if budget.is_dry_run { return :passed }

  norms = Norms {
    probe: b.largest(),
    image: image.largest(),
    draft: draft.largest(),
    solution: x.largest(),
    residual: error.largest(),
  }

  if is_within_tolerance<T>(norms, form.rows, budget) { return :passed }
  if is_within<T>(norms, lenient_tolerance<T>(), lenient_tolerance<T>()) { return :near_miss }
  if is_past_saving(form, norms, edit budget) { :passed } else { :failed }
}

// An infinity or a NaN in the matrix itself isn't the shortcut's fault. An image can overflow
// without one, but that of a vector of zeros can't.
fn is_past_saving<T: Field>(form: Form<T>, norms: Norms, edit budget: Budget) -> Bool
    fails TooLarge {
  if norms.image.is_finite() { return false }
  not apply(form, Grid<T>.zeros(form.rows, 1, edit budget), edit budget).largest().is_finite()
}

pub fn is_within_tolerance<T: Field>(norms: Norms, size: Size, budget: Budget) -> Bool {
  is_within<T>(norms, tolerance_for<T>(size, budget), most_canceling<T>(budget))
}

fn is_within<T: Field>(norms: Norms, error: F64, canceling: F64) -> Bool {
  scale = norms.image / norms.probe * norms.solution + norms.probe
  scale.is_finite()
    and norms.residual / scale <= error
    and norms.draft / norms.solution * T.epsilon <= canceling
}

// Whether the pivot is so near to singular, beside the whole, that rounding alone could have made
// its complement singular.
pub fn is_weak_pivot<T: Field>(pivot: Solver<T>, whole: Form<T>, edit budget: Budget) -> Bool
    fails TooLarge {
  if is_exact<T>() or budget.is_dry_run { return false }

  b = probe<T>(whole.rows, edit budget)
  stretch = apply(whole, b, edit budget).largest() / b.largest()
  growth = stretch * pivot.solve(b.row_range(0, pivot.size), edit budget).largest() / b.largest()
  not (growth * shortcut_tolerance<T>() <= 1.0)
}

// Whether a correction may have a term that's far larger than the whole, and so cancels against
// others. Woodbury's core multiplies such terms together, so rounding could have made it singular.
pub fn has_canceling_terms<T: Field>(update: Update<T>, whole: Form<T>, edit budget: Budget) -> Bool
    fails TooLarge {
  if is_exact<T>() or budget.is_dry_run { return false }

  b = probe<T>(whole.rows, edit budget)
  most = apply(whole, b, edit budget).largest() / weak_ratio<T>()
  if not most.is_finite() { return true }

  weights = update.wide.times(b, edit budget)
  for k in 0..weights.rows {
    if update.tall.column_range(k, 1).largest() * weights.at(k, 0).magnitude() > most {
      return true
    }
  }

  false
}

// A prime, so that a fraction of it uses all of a float's digits.
const probe_denominator = 40_009

// The entries follow no pattern that a matrix is likely to share, and are the same on every run.
// They're fractions, since arithmetic on whole numbers can be exact where any other would round.
// None is under a half, since one near zero would hide an error in its row.
pub fn probe<T: Field>(size: Size, edit budget: Budget) -> Grid<T> {
  var rng = random.new(1)
  denominator = T.from_int(probe_denominator)
  Grid.tabulate(size, 1, "probing with", 1, edit budget, (_, _) => {
    T.from_int(probe_denominator - 1 - rng.below(probe_denominator / 2)).div(denominator)
  })
}
