// Solves a long diagonal plus a low-rank correction in a few passes over its numbers.
//
// The steps and the answers are those of factoring.stet's `by_woodbury` and of its Solver. Each
// call returns none if it meets anything unusual, such as a weak entry or a failed probe, and that
// code then takes over.

import ../scalar { Field }
import ./balancing { balances_of }
import ./budget { Budget }
import ./factoring { is_safer_in_full, woodbury_core }
import ./fast/dots { run_length, stretch_length }
import ./fast/updates { Updated, survey_room }
import ./form { Form, Update }
import ./grid { Grid }
import ./lu { Lu }
import ./patching { weak_rows }
import ./precision { is_exact }
import ./problems { Singular, TooLarge }
import ./shortcut_probes { is_within_tolerance, probe }

pub data LongUpdate<T: Field> { diagonal: Grid<T>, update: Update<T>, limit: Size }

// `plan` is the general code for the call. A dry run of it shows whether the limit allows the call.
pub fn LongUpdate.of(
  form: Form<T>,
  budget: Budget,
  plan: fn(edit Budget) fails Singular | TooLarge,
) -> LongUpdate<T>? {
  if not T.has_machine_twin or budget.is_dry_run or form.rows < stretch_length { return none }

  update = try form.as_update()
  :diagonal(diagonal) = update.base.kind() else return none
  rank = update.tall.columns
  if rank > run_length or diagonal.as_slice() is none { return none }
  if is_safer_in_full(form, budget) or survey_room(rank, form.rows) > budget.limit { return none }

  var dry_run = budget.dry_run()
  plan(edit dry_run) catch _ { return none }
  LongUpdate { diagonal, update, limit: budget.limit }
}

// Woodbury's core, and the solution for b if there was one.
pub data Solved<T: Field> { core: Lu<T>, x: List<T> }

pub fn LongUpdate.solve(self, b: [T]?, edit budget: Budget) -> Solved<T>? fails TooLarge {
  (if is_exact<T>() {
    @solve_exactly(b, edit budget)
  } else {
    @solve_and_refine(b, edit budget)
  }) catch Singular(_) {
    none
  }
}

fn LongUpdate.solve_exactly(self, b: [T]?, edit budget: Budget) -> Solved<T>? {
  if @diagonal.has_zero() { return none }

  (matrix, rank) = (@twin(), @update.tall.columns)
  var sides = List<[T.MachineTwin]>()
  if b is some(vector) { sides.push(T.as_machine_twins(vector)) }

  balances = balances_of(@update, budget)
  products = matrix.survey(sides, none, balances).products
  core = core_of<T>(products, balances, edit budget)
  side = sides.first() else return Solved { core, x: [] }
  x = matrix.solution(side, weights_for(core, products[rank * rank..], rank, edit budget))
  Solved { core, x: T.from_machine_twins(x) }
}

fn LongUpdate.solve_and_refine(self, b: [T]?, edit budget: Budget) -> Solved<T>? {
  (matrix, rank, size) = (@twin(), @update.tall.columns, @diagonal.rows)
  trial = probe<T>(size, edit budget)
  var sides = [T.as_machine_twins(trial.packed())].list()
  if b is some(vector) { sides.push(T.as_machine_twins(vector)) }

  balances = balances_of(@update, budget)
  survey = matrix.survey(sides, sides[0], balances)
  if not weak_rows(@diagonal, @update, balances, survey.ratios).is_empty() { return none }

  core = core_of<T>(survey.products, balances, edit budget)
  of_sides = survey.products[rank * rank..][..sides.size * rank]
  solutions = matrix.solutions(sides, weights_for(core, of_sides, rank, edit budget))
  residuals = matrix.residuals(sides, solutions, survey.products.last_items(rank))
  if not is_within_tolerance<T>(residuals.norms(), size, budget) { return none }
  if b is none { return Solved { core, x: [] } }

  x = matrix.refined(solutions, residuals, weights_for(core, residuals.products, rank, edit budget))
  Solved { core, x: T.from_machine_twins(x) }
}

pub fn LongUpdate.inverse(self, edit budget: Budget) -> Form<T>? fails TooLarge {
  solved = try @solve(none, edit budget)
  (size, rank) = (@diagonal.rows, @update.tall.columns)
  reciprocals = @diagonal.reciprocals(edit budget)
  (us, vs) =
    @twin().inverse_vectors(T.as_machine_twins(reciprocals.packed()), solved.core.triangles())
  tall = Grid.of(size, rank, T.from_machine_twins(us))
  wide = Grid.of(size, rank, T.from_machine_twins(vs)).turned()
  Form.sum(size, size, [Form.diagonal(reciprocals), Form.low_rank(tall, wide)])
}

fn LongUpdate.twin(self) -> Updated<T.MachineTwin> {
  Updated {
    diagonal: T.as_machine_twins(@diagonal.packed()[..@diagonal.rows]),
    us: @update.tall.view().transposed(),
    vs: @update.wide.view(),
    limit: @limit,
  }
}

fn core_of<T: Field>(products: [T.MachineTwin], balances: [F64], edit budget: Budget) -> Lu<T> {
  rank = balances.size
  woodbury_core(columns_of<T>(products[..rank * rank], rank), balances, edit budget)
}

// Solves the core for each `rank` numbers in turn.
fn weights_for<T: Field>(
  core: Lu<T>,
  products: [T.MachineTwin],
  rank: Size,
  edit budget: Budget,
) -> List<T.MachineTwin> {
  weights = core.solve(columns_of<T>(products, rank), edit budget).transposed()
  T.into_machine_twins(List.filled_by(weights.rows, row => weights.row(row)).flatten())
}

fn columns_of<T: Field>(numbers: [T.MachineTwin], rows: Size) -> Grid<T> {
  Grid.of(numbers.size / rows, rows, T.from_machine_twins(copy numbers)).transposed()
}
