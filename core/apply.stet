// Multiplying a form by columns of numbers, and writing one out in full.

import ../scalar { Scalar }
import ./budget { Budget, area }
import ./fast/dots { run_length }
import ./fast/updates { Updated, pass_room }
import ./form { Form }
import ./grid { Grid, is_fast }
import ./problems { TooLarge }

// An image has the right shape, and fits the limit.
spec fn is_image<T: Scalar>(image: Grid<T>, rows: Int, x: Grid<T>, limit: Int) -> Bool {
  image.rows == rows and image.columns == x.columns and rows * x.columns <= limit
}

// Returns the form times x.
pub fn apply<T: Scalar>(form: Form<T>, x: Grid<T>, edit budget: Budget) -> Grid<T> fails TooLarge {
  require form.columns == x.rows
  claim if succeeds { is_image(result, form.rows, x, old budget.limit) }

  if form.as_batch() is some(batch) and batch.apply(x, edit budget) is some(image) { return image }

  match form.kind() {
    :zero => Grid<T>.zeros(form.rows, x.columns, edit budget)
    :identity(scale) => x.scaled(scale, edit budget)
    :diagonal(entries) => x.rows_scaled(entries, edit budget)
    :dense(grid) => grid.times(x, edit budget)
    :low_rank(tall, wide) => tall.times(wide.times(x, edit budget), edit budget)
    :blocks(m) => {
      top = apply_side_by_side(m.a, m.b, x, edit budget)
      top.above(apply_side_by_side(m.c, m.d, x, edit budget), edit budget)
    }
    :kronecker(pattern, tile) if pattern.is_square() and tile.is_square() => {
      apply_to_axes(form, x, edit budget).reshaped(x.columns, form.rows, edit budget).turned()
    }
    :kronecker(pattern, tile) => apply_kronecker(pattern, tile, x, edit budget)
    :sum => {
      if apply_update(form, x, edit budget) is some(image) { return image }

      terms = form.terms()
      var total = apply(terms[0], x, edit budget)
      for term in terms[1..] { total = total.plus(apply(term, x, edit budget), edit budget) }
      total
    }
    :product => apply_in_turn(form.factors(), x, edit budget)
  }
}

// The vector code applies a diagonal plus a correction without storing the image of each.
fn apply_update<T: Scalar>(form: Form<T>, x: Grid<T>, edit budget: Budget) -> Grid<T>? {
  claim if succeeds and result is some(image) { is_image(image, x.rows, x, old budget.limit) }
  claim if succeeds and result is not none { form.rows == form.columns }

  if budget.is_dry_run
      or not is_fast<T>(x.rows, budget)
      or x.size() > budget.limit
      or x.columns > x.rows {
    return none
  }

  update = try form.as_update()
  :diagonal(diagonal) = update.base.kind() else return none
  rank = update.tall.columns
  if rank > run_length or pass_room(rank) > budget.limit { return none }

  entries = try diagonal.as_slice()
  (limit, weights) = (budget.limit, update.wide.times(x, edit budget))
  Grid.build(x.rows, x.columns, "adding into", x.size() * (2 * rank + 1), edit budget, () => {
    matrix = Updated {
      diagonal: T.as_machine_twins(entries),
      us: update.tall.view().transposed(),
      vs: update.wide.view(),
      limit,
    }

    T.from_machine_twins(matrix.images(x.view().transposed(), weights.view().transposed()))
  })
}

fn apply_in_turn<T: Scalar>(factors: [Form<T>], x: Grid<T>, edit budget: Budget) -> Grid<T>
    fails TooLarge {
  claim if succeeds and factors.size > 0 { is_image(result, factors[0].rows, x, old budget.limit) }

  var y = x
  for at, factor in reverse factors {
    invariant y.columns == x.columns
    invariant at == factors.size or is_image(y, factors[at].rows, x, old budget.limit)

    y = apply(factor, y, edit budget)
  }

  y
}

fn apply_side_by_side<T: Scalar>(
  left: Form<T>,
  right: Form<T>,
  x: Grid<T>,
  edit budget: Budget,
) -> Grid<T> fails TooLarge {
  require left.rows == right.rows
  claim if succeeds { is_image(result, left.rows, x, old budget.limit) }

  upper = x.row_range(0, left.columns)
  lower = x.row_range(left.columns, right.columns)
  if right.is_zero() { return apply(left, upper, edit budget) }
  if left.is_zero() { return apply(right, lower, edit budget) }
  apply(left, upper, edit budget).plus(apply(right, lower, edit budget), edit budget)
}

// Reads x as an array with an axis for each square factor of a Kronecker product, and then one for
// its columns. Each factor acts on the first axis, which a transpose then moves to the end, so the
// columns' axis ends up first. The vector code writes its products transposed, so that's free.
fn apply_to_axes<T: Scalar>(form: Form<T>, take x: Grid<T>, edit budget: Budget) -> Grid<T>
    fails TooLarge {
  if form.kind() is :kronecker(pattern, tile) and pattern.is_square() {
    return apply_to_axes(tile, apply_to_axes(pattern, x, edit budget), edit budget)
  }

  apply(form, x.with_rows(form.rows, edit budget), edit budget).transposed()
}

// Each column of x is read as a matrix with a row for each of the pattern's columns. The pattern
// acts down that matrix and the tile acts across it, and either can go first.
fn apply_kronecker<T: Scalar>(
  pattern: Form<T>,
  tile: Form<T>,
  x: Grid<T>,
  edit budget: Budget,
) -> Grid<T> fails TooLarge {
  claim if succeeds {
    is_image(result, pattern.rows * tile.rows, x, old budget.limit)
  }

  width = x.columns
  var y = x.reshaped(pattern.columns, tile.columns * width, edit budget)
  is_pattern_first = should_pattern_go_first(pattern, tile, budget.limit / width)
  if is_pattern_first { y = apply(pattern, y, edit budget) }
  y = apply(tile, y.cells_transposed(width, edit budget), edit budget)
  y = y.cells_transposed(width, edit budget)
  if not is_pattern_first { y = apply(pattern, y, edit budget) }
  y.reshaped(pattern.rows * tile.rows, width, edit budget)
}

// Chooses the cheaper order, unless only the other one's halfway result fits in `room` numbers.
fn should_pattern_go_first<T: Scalar>(pattern: Form<T>, tile: Form<T>, room: Size) -> Bool {
  pattern_first_fits = area(pattern.rows, tile.columns) <= room
  tile_first_fits = area(pattern.columns, tile.rows) <= room
  if pattern_first_fits != tile_first_fits { return pattern_first_fits }

  (pattern_first, tile_first) = kronecker_costs(pattern, tile)
  pattern_first <= tile_first
}

// The costs for one vector if the pattern goes first, and if the tile does.
fn kronecker_costs<T: Scalar>(pattern: Form<T>, tile: Form<T>) -> (F64, F64) {
  of_pattern = rough_cost(pattern)
  of_tile = rough_cost(tile)
  (
    of_pattern * F64(tile.columns) + of_tile * F64(pattern.rows),
    of_tile * F64(pattern.columns) + of_pattern * F64(tile.rows),
  )
}

// About how many operations it takes to apply a form to one vector. A dry run would be exact, but
// one at each level of a nested product would take exponential time.
fn rough_cost<T: Scalar>(form: Form<T>) -> F64 {
  match form.kind() {
    :zero => 0.0
    :identity(_) | :diagonal(_) => F64(form.rows)
    :dense(_) | :low_rank(_, _) => 2.0 * F64(form.stored) - F64(form.rows)
    :blocks(m) => [m.a, m.b, m.c, m.d].sum(block => rough_cost(block))
    :kronecker(pattern, tile) => {
      (pattern_first, tile_first) = kronecker_costs(pattern, tile)
      min(pattern_first, tile_first)
    }
    :sum => form.terms().sum(term => rough_cost(term))
    :product => form.factors().sum(factor => rough_cost(factor))
  }
}

pub fn expand<T: Scalar>(form: Form<T>, edit budget: Budget) -> Grid<T> fails TooLarge {
  claim if form.rows * form.columns > old budget.limit { fails }

  budget.reserve(area(form.rows, form.columns), () => "expanding {form.outline()}")
  match form.kind() {
    :zero => Grid<T>.zeros(form.rows, form.columns, edit budget)
    :identity(scale) => expand_diagonal(scale.repeated(form.rows), edit budget)
    :diagonal(entries) => expand_diagonal(entries, edit budget)
    :dense(grid) => grid
    :low_rank(tall, wide) => tall.times(wide, edit budget)
    :blocks(m) => {
      top = expand(m.a, edit budget).beside(expand(m.b, edit budget), edit budget)
      bottom = expand(m.c, edit budget).beside(expand(m.d, edit budget), edit budget)
      top.above(bottom, edit budget)
    }
    :kronecker(pattern, tile) => {
      outer = expand(pattern, edit budget)
      inner = expand(tile, edit budget)
      Grid.tabulate(form.rows, form.columns, "filling", 1, edit budget, (i, j) => {
        outer.at(i / inner.rows, j / inner.columns).mul(inner.at(i % inner.rows, j % inner.columns))
      })
    }
    :sum => {
      terms = form.terms()
      var total = expand(terms[0], edit budget)
      for term in terms[1..] { total = total.plus(expand(term, edit budget), edit budget) }
      total
    }
    // Starting from the narrower end keeps the arrays along the way small.
    :product if form.rows < form.columns => expand(form.transposed(), edit budget).transposed()
    :product => {
      factors = form.factors()
      last = factors.size - 1
      apply_in_turn(factors[..last], expand(factors[last], edit budget), edit budget)
    }
  }
}

// Every computed form ends here. It's written out if that takes less room, and held to the limit.
pub fn settle<T: Scalar>(form: Form<T>, edit budget: Budget) -> Form<T> fails TooLarge {
  claim if succeeds { result.stored <= old budget.limit }

  is_wasteful = form.stored > area(form.rows, form.columns)
  settled = if is_wasteful { Form.dense(expand(form, edit budget)) } else { form }
  budget.reserve(settled.stored, () => "keeping {settled.outline()}")
  settled
}

fn expand_diagonal<T: Scalar>(entries: Grid<T>, edit budget: Budget) -> Grid<T> {
  Grid.tabulate(entries.rows, entries.rows, "filling", 0, edit budget, (i, j) => {
    if i == j { entries.at(i, 0) } else { T.from_int(0) }
  })
}
