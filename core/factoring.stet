// Chooses the identity by which a square form is solved.
//
// Singular has to mean that the whole form is singular. So where an identity only fails because a
// part is, the form is written out instead, if the limit allows that.

import ../scalar { Field }
import ./apply { expand }
import ./approach { Approach, Findings }
import ./balancing { balances_of }
import ./band { Band }
import ./budget { Budget, Descent, area }
import ./cutting { cut }
import ./entry_terms { has_strays, strays_as_low_rank }
import ./form { Blocks, Form, Update }
import ./grid { Grid }
import ./lu { Lu, elimination_cost }
import ./patching { patch_diagonal }
import ./places { Place, has_empty_row }
import ./precision { is_exact }
import ./problems { Singular, TooLarge }
import ./products { multiply_unprobed }
import ./rotating { Rotation }
import ./shortcut_probes { admit, has_canceling_terms, is_weak_pivot }
import ./solver { Schur, Solver, Swaps, Woodbury, needs_inverse }
import ./sums { add, negate }
import ./undoing { before_last }
import ./ways { factor_sum }

pub fn factor<T: Field>(
  form: Form<T>,
  approach: Approach,
  edit findings: Findings,
  edit budget: Budget,
) -> Solver<T> fails Singular | TooLarge {
  require form.rows == form.columns

  if should_retry(form, approach, budget) {
    return with_factors(form, approach, edit findings, edit budget, (solver, edit _same) => solver)
  }

  factor_as_it_is(form, approach, edit findings, edit budget)
}

fn should_retry<T: Field>(form: Form<T>, approach: Approach, budget: Budget) -> Bool {
  form.has_history() and approach.may_retry(budget)
}

// For a caller that has no choices to pass down, and no use for the findings.
pub fn factor_by_default<T: Field>(form: Form<T>, edit budget: Budget) -> Solver<T>
    fails Singular | TooLarge {
  var findings = Findings {}
  factor(form, Approach {}, edit findings, edit budget)
}

// Factors the form and finishes a call with that. A change in place may have spoiled a pivot, so if
// either step is blocked, it's tried another way.
pub fn with_factors<T: Field, R: Owned>(
  form: Form<T>,
  approach: Approach,
  edit findings: Findings,
  edit budget: Budget,
  finish: fn(Solver<T>, edit Budget) -> R fails Singular | TooLarge,
) -> R fails Singular | TooLarge {
  if not should_retry(form, approach, budget) {
    return finish(factor_as_it_is(form, approach, edit findings, edit budget), edit budget)
  }

  (start, below) = (budget.descent, Approach { ..approach, is_retried: true })
  finish(
    factor_as_it_is(form, below, edit findings, edit budget),
    edit budget,
  ) catch TooLarge(blocked) {
    by_undoing(form, start, below, edit findings, edit budget, finish) else fail blocked
  }
}

// A caller may carry on after a singular part, so that failure comes back up to the caller's level.
inline fn factor_as_it_is<T: Field>(
  form: Form<T>,
  approach: Approach,
  edit findings: Findings,
  edit budget: Budget,
) -> Solver<T> fails Singular | TooLarge {
  above = budget.descend(form.depth)
  solver = choose_method(form, approach, edit findings, edit budget) catch Singular(singular) {
    budget.ascend(above)
    fail singular
  }

  budget.ascend(above)
  solver
}

// Tries the form as what it was before its last change plus a correction, and so on back. A try
// that's blocked leaves the budget further down than `start`.
fn by_undoing<T: Field, R: Owned>(
  form: Form<T>,
  start: Descent,
  approach: Approach,
  edit findings: Findings,
  edit budget: Budget,
  finish: fn(Solver<T>, edit Budget) -> R fails Singular | TooLarge,
) -> R? fails Singular {
  for count in 1..=form.history().size {
    budget.ascend(start)
    update = before_last(form, count, edit budget) catch TooLarge(_) { break }
    if update.tall.columns == 0 { continue }

    patched = patch_diagonal(update, edit budget) catch TooLarge(_) { continue }
    solver = by_woodbury(form, patched, approach, edit findings, edit budget) catch TooLarge(_) {
      continue
    }

    return finish(solver else continue, edit budget) catch TooLarge(_) { continue }
  }

  none
}

fn choose_method<T: Field>(
  form: Form<T>,
  approach: Approach,
  edit findings: Findings,
  edit budget: Budget,
) -> Solver<T> fails Singular | TooLarge {
  size = form.rows
  match form.kind() {
    :zero if size == 0 => Solver<T>.new(0, :diagonal(Grid<T>.blank(0, 1)))
    :zero => fail Singular {}
    :identity(scale) => {
      check_no_zeros(scale, budget)
      Solver<T>.new(size, :identity(scale))
    }
    :diagonal(entries) => {
      check_no_zeros(entries, budget)
      Solver<T>.new(size, :diagonal(entries))
    }
    :dense(grid) => Solver<T>.new(size, :dense(Lu.of(grid, edit budget)))
    :low_rank(tall, _) if tall.columns < size => fail Singular {}
    // Ranks multiply, so factors that aren't square can't make up for each other.
    :kronecker(pattern, _) if pattern.rows != pattern.columns => fail Singular {}
    :kronecker(pattern, tile) => {
      outer = factor(pattern, approach, edit findings, edit budget)
      Solver<T>.new(size, :kronecker(outer, factor(tile, approach, edit findings, edit budget)))
    }
    :product if form.factors().any(each => each.columns < size) => fail Singular {}
    :product if form.factors().all(each => each.columns == size) => {
      solvers = form.factors().map(each => factor(each, approach, edit findings, edit budget))
      Solver<T>.new(size, :product(solvers))
    }
    :sum if has_strays(form) =>
      factor(strays_as_low_rank(form, edit budget), approach, edit findings, edit budget)
    :sum if form.as_update() is some(update) => {
      by_woodbury(form, patch_diagonal(update, edit budget), approach, edit findings, edit budget)
        else factor_in_full(form, "its main part can't be a pivot", edit budget)
    }
    :blocks(m) => by_band(form, approach, edit findings, edit budget)
      else by_blocks(form, m, approach, edit findings, edit budget)
      else factor_in_full(form, "none of its blocks can be a pivot", edit budget)
    :inverse(inverse) => Solver<T>.new(size, :inverted(inverse))
    :sum => factor_sum(form, approach, edit findings, edit budget)
    :low_rank(_, _) | :product => factor_in_full(form, "no identity inverts it", edit budget)
  }
}

// Returns none if the base is singular or too nearly so, which the sum needn't be.
fn by_woodbury<T: Field>(
  form: Form<T>,
  update: Update<T>,
  approach: Approach,
  edit findings: Findings,
  edit budget: Budget,
) -> Solver<T>? {
  if is_safer_in_full(form, budget) { return none }

  base = factor(update.base, approach, edit findings, edit budget) catch Singular(_) { return none }
  z = base.solve(update.tall, edit budget)
  (product, balances) = (update.wide.times(z, edit budget), balances_of(update, budget))
  core = woodbury_core(product, balances, edit budget) catch Singular(singular) {
    if is_weak_pivot(base, form, edit budget) { return none }
    if has_canceling_terms(update, form, edit budget) { return none }
    fail singular
  }

  solver =
    Solver<T>.new(form.rows, :woodbury(Woodbury { whole: form, base, z, wide: update.wide, core }))
  admit(solver, form, approach, edit findings, edit budget)
}

// Factors I + WZ, given WZ. Each of its rows is in the units of that row of W.
pub fn woodbury_core<T: Field>(product: Grid<T>, balances: [F64], edit budget: Budget) -> Lu<T>
    fails Singular | TooLarge {
  core = expand(Form<T>.unit(product.rows), edit budget).plus(product, edit budget)
  Lu.weighted(core, balances, edit budget)
}

// A band's inverse is full, and is left to `by_blocks`, which keeps diagonal blocks diagonal.
fn by_band<T: Field>(
  form: Form<T>,
  approach: Approach,
  edit findings: Findings,
  edit budget: Budget,
) -> Solver<T>? {
  if approach.will_invert(budget) or is_safer_in_full(form, budget) { return none }

  band = try Band.of(form)
  solver = Solver<T>.new(form.rows, :band(try band.swept(approach, edit findings, edit budget)))
  admit(solver, form, approach, edit findings, edit budget)
}

// Tries each square block as the pivot, and then those inside them. Returns none if none will do.
fn by_blocks<T: Field>(
  form: Form<T>,
  given: Blocks<T>,
  approach: Approach,
  edit findings: Findings,
  edit budget: Budget,
) -> Solver<T>? {
  // Rows with this many zeros in common can't be independent.
  size = form.rows
  if [given.a, given.b, given.c, given.d].any(
    block => block.is_zero() and block.rows + block.columns > size
  ) {
    fail Singular {}
  }

  var blocks = given, choices = pivot_choices(given)
  if choices.is_empty() {
    at = if 0 < given.a.rows < size { given.a.rows } else { given.a.columns }
    blocks = cut(form, at, at) else given
    choices = pivot_choices(blocks)
  }

  start = budget.operations
  for swaps in choices {
    if is_quicker_in_full(form, budget.operations - start, budget) { return none }

    m = blocks.swapped(swaps.rows, swaps.columns)
    if not m.b.is_zero() and is_safer_in_full(form, budget) { return none }

    pivot = factor_pivot(m, approach, edit findings, edit budget) catch Singular(singular) {
      // A triangular matrix is singular if a block on its diagonal is.
      if m.b.is_zero() { fail singular }
      continue
    }

    if by_schur(form, m, swaps, pivot, approach, edit findings, edit budget) is some(solver) {
      return solver
    }
  }

  if has_empty_row(form, budget) or has_empty_row(form.transposed(), budget) { fail Singular {} }
  if is_safer_in_full(form, budget) { return none }
  by_inner_block(form, start, approach, edit findings, edit budget)
}

// Brings the largest invertible block from deeper in the tree to the top left. If floats then fail
// their probe, no other is tried, since each would mean another search of the complement.
fn by_inner_block<T: Field>(
  form: Form<T>,
  start: i128,
  approach: Approach,
  edit findings: Findings,
  edit budget: Budget,
) -> Solver<T>? {
  var places = Heap<Place<T>>()
  for quarter in Place { block: form }.parts() {
    for part in quarter.parts() { places.push(part, is_larger) }
  }

  while places.pop(is_larger) is some(place) {
    if is_quicker_in_full(form, budget.operations - start, budget) { return none }

    for part in place.parts() { places.push(part, is_larger) }
    if not place.block.is_square() { continue }

    rotation = Rotation { row: place.row, column: place.column }
    rotated = rotation.of(form) else continue
    m = cut(rotated, place.block.rows, place.block.rows) else continue
    pivot = factor_pivot(m, approach, edit findings, edit budget) catch Singular(_) { continue }

    // The rotation is a level of its own, which `factor_as_it_is` leaves along with the form's.
    _ = budget.descend(rotated.depth)
    swaps = Swaps { rows: false, columns: false }
    inner = try by_schur(rotated, m, swaps, pivot, approach, edit findings, edit budget)
    return Solver<T>.new(form.rows, :rotated(rotation, inner))
  }

  none
}

inline fn factor_pivot<T: Field>(
  m: Blocks<T>,
  approach: Approach,
  edit findings: Findings,
  edit budget: Budget,
) -> Solver<T> {
  is_inverted = approach.is_inverted or needs_inverse(m.b)
  factor(m.a, Approach { ..approach, is_inverted }, edit findings, edit budget)
}

fn is_larger<T: Field>(a: Place<T>, b: Place<T>) -> Bool { a.block.rows > b.block.rows }

// `m` has the form's blocks after the swaps. Returns none if the pivot is too weak for floats.
fn by_schur<T: Field>(
  form: Form<T>,
  m: Blocks<T>,
  swaps: Swaps,
  pivot: Solver<T>,
  approach: Approach,
  edit findings: Findings,
  edit budget: Budget,
) -> Solver<T>? {
  x = pivot.solve_form(m.b, edit budget)
  rest = add(m.d, negate(multiply_unprobed(m.c, x, edit budget), edit budget), edit budget)
  complement = factor(rest, approach, edit findings, edit budget) catch Singular(singular) {
    if not m.b.is_zero() and is_weak_pivot(pivot, form, edit budget) { return none }
    fail singular
  }

  schur = Schur { whole: form, swaps, pivot, x, c: m.c, d: m.d, complement }
  solver = Solver<T>.new(form.rows, :schur(schur))
  if m.b.is_zero() { solver } else { admit(solver, form, approach, edit findings, edit budget) }
}

// The next pivot's complement holds the block that just failed, and factors it again. So the search
// ends once it has cost as much as elimination, or else each level of nesting could double the
// work.
fn is_quicker_in_full<T: Field>(form: Form<T>, spent: i128, budget: Budget) -> Bool {
  area(form.rows, form.columns) <= budget.limit and spent >= elimination_cost(form.rows)
}

// A form that's mostly full saves little work, and floats round less if any row can be the pivot.
pub fn is_safer_in_full<T: Field>(form: Form<T>, budget: Budget) -> Bool {
  full = area(form.rows, form.columns)
  not is_exact<T>() and 2 * form.stored > full and full <= budget.limit
}

// A triangular layout comes first, since its complement is free. Then come the largest pivots,
// which leave the smallest complements, and of those the ones that hold the fewest numbers.
fn pivot_choices<T: Field>(blocks: Blocks<T>) -> List<Swaps> {
  var choices = List<Swaps>()
  for rows in [false, true] {
    for columns in [false, true] {
      m = blocks.swapped(rows, columns)
      if m.a.rows == m.a.columns and m.a.rows > 0 { choices.push(Swaps { rows, columns }) }
    }
  }

  choices.sorted_by(swaps => {
    m = blocks.swapped(swaps.rows, swaps.columns)
    (not m.b.is_zero(), -m.a.rows, m.a.stored)
  })
}

// A dry run supposes that every pivot can be used.
fn check_no_zeros<T: Field>(column: Grid<T>, budget: Budget) fails Singular {
  if not budget.is_dry_run and column.has_zero() { fail Singular {} }
}

pub fn factor_in_full<T: Field>(form: Form<T>, reason: Str, edit budget: Budget) -> Solver<T> {
  budget.reserve(area(form.rows, form.columns), () => "expanding {form.outline()}, since {reason},")
  Solver<T>.new(form.rows, :dense(Lu.of(expand(form, edit budget), edit budget)))
}
