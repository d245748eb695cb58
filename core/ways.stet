// Chooses among the ways to solve a sum of two Kronecker products.
//
// Which is cheapest depends on the call, and on what the sum is a part of. So the whole call is
// estimated with each way preferred in turn, and the best one is then passed down.

import ../scalar { Field }
import ./approach { Approach, Findings, Way }
import ./budget { Budget, area }
import ./factoring { factor, factor_in_full }
import ./form { Form }
import ./precision { is_exact }
import ./problems { Singular, TooLarge }
import ./reducing { Aligned }
import ./repeats { Repeats }
import ./shortcut_probes { admit }
import ./solver { Solver }
import ./tiling { diagonal_of, has_tiled_sum, is_plainly_diagonal, tiled_terms }

// Makes a call on the form, preferring the way that gives it the lowest estimate.
pub inline fn by_cheapest_way<T: Field, R>(
  form: Form<T>,
  edit budget: Budget,
  call: fn(Approach, edit Budget) -> R fails Singular | TooLarge,
) -> R fails Singular | TooLarge {
  way = cheapest_way(form, budget, (approach, edit dry_run) => { _ = call(approach, edit dry_run) })
  if way is not :in_full {
    return call(Approach { way }, edit budget) catch TooLarge(_) {
      // An unusable pivot took it off the estimate's path, where a full matrix may yet serve.
      budget.restart()
      call(Approach { way: :in_full }, edit budget)
    }
  }

  call(Approach { way }, edit budget)
}

fn cheapest_way<T: Field>(
  form: Form<T>,
  budget: Budget,
  call: fn(Approach, edit Budget) fails Singular | TooLarge,
) -> Way {
  var cheapest = Way.in_full, least: i128? = none
  if not has_tiled_sum(form) { return cheapest }

  for way in Way.all {
    var dry_run = budget.dry_run()
    call(Approach { way }, edit dry_run) catch _ { continue }
    if least is some(operations) and operations <= dry_run.operations { continue }
    (cheapest, least) = (way, dry_run.operations)
  }

  cheapest
}

type Plan<T: Field> = in_full | diagonal | repeats(Repeats<T>) | aligned(Aligned<T>)

fn Plan.way(self) -> Way {
  match self {
    :in_full => :in_full
    :diagonal | :repeats(_) => :by_blocks
    :aligned(_) => :by_triangles
  }
}

fn Plan.room(self, size: Size) -> i128 {
  match self {
    :in_full => area(size, size)
    :diagonal => size
    :repeats(repeats) => repeats.room()
    :aligned(aligned) => aligned.room()
  }
}

fn plans_for<T: Field>(form: Form<T>) -> List<Plan<T>> {
  var plans = List<Plan<T>>()
  if tiled_terms(form) is some((first, second)) {
    for aligned in Aligned.all(first, second) { plans.push(:aligned(aligned)) }
    if is_plainly_diagonal(form) {
      plans.push(:diagonal)
    } else if Repeats.of(first, second) is some(repeats) {
      plans.push(:repeats(repeats))
    }
  }

  plans.push(:in_full)
  plans
}

// Factors a sum that has no low-rank term. The plans that don't fit come last, and the one that
// comes closest is then refused.
pub fn factor_sum<T: Field>(
  form: Form<T>,
  approach: Approach,
  edit findings: Findings,
  edit budget: Budget,
) -> Solver<T> fails Singular | TooLarge {
  size = form.rows
  plans = plans_for(form).sorted_by(plan => {
    (max(plan.room(size), budget.limit), plan.way() != approach.way)
  })

  var reason = "no identity inverts it"
  for plan in plans {
    match plan {
      :in_full => break
      :diagonal => return factor(
        Form.diagonal(diagonal_of(form, edit budget)),
        approach,
        edit findings,
        edit budget,
      )
      :repeats(repeats) => {
        budget.reserve(repeats.room(), () => "writing out the blocks of {form.outline()}")
        return Solver<T>.new(size, :repeats(repeats.factored(edit budget)))
      }
      :aligned(aligned) => {
        budget.reserve(aligned.room(), () => "reducing the factors of {form.outline()}")
        if aligned.inverse(form, edit budget) is some(inverse) {
          solver = Solver<T>.new(size, :reduced(inverse))
          if admit(solver, form, approach, edit findings, edit budget) is some(admitted) {
            return admitted
          }
        }

        reason = if is_exact<T>() {
          "its factors can't be pivots"
        } else {
          "reducing it loses too many digits"
        }
      }
    }
  }

  factor_in_full(form, reason, edit budget)
}
