// Multiplying a form by columns of numbers, and writing one out in full.

part proofs/apply, proofs/kronecker

import ../scalar { Scalar }
import ./budget { Budget, area }
import ./fast/dots { run_length }
import ./fast/updates { Updated, pass_room }
import ./form {
  Blocks, Form, Kind, all_have_shape, by_first_factor, by_last_factor, chain_entry, is_chain,
  kronecker_entry,
}
import ./grid { Grid, dot, is_fast, is_worked }
import ./problems { TooLarge }
import ./proofs/algebra {
  associates, by_one_factor_first, in_two_parts, one_term, place_in_run, run_of, same_factors,
  through_a_product,
}

// An image has the right shape, and fits the limit.
spec fn is_image<T: Scalar>(image: Grid<T>, rows: Int, x: Grid<T>, limit: Int) -> Bool {
  image.rows == rows and image.columns == x.columns and rows * x.columns <= limit
}

// Whether y is the full matrix times x.
pub spec fn is_times<T: Scalar>(y: Grid<T>, form: Form<T>, x: Grid<T>) -> Bool {
  y.has_entries((i, j) => form.image(x, i, j))
}

// Returns the form times x.
pub fn apply<T: Scalar>(form: Form<T>, x: Grid<T>, edit budget: Budget) -> Grid<T> fails TooLarge {
  require form.columns == x.rows
  claim if succeeds { is_image(result, form.rows, x, old budget.limit) }
  claim if succeeds and is_worked<T>(old budget) { is_times(result, form, x) }

  if form.as_batch() is some(batch) and batch.apply(x, edit budget) is some(image) { return image }

  kind = form.kind()
  proof if is_worked<T>(budget) and kind is not :sum | :product { plain_image(form, kind, x) }
  match kind {
    :zero => Grid<T>.zeros(form.rows, x.columns, edit budget)
    :identity(scale) => x.scaled(scale, edit budget)
    :diagonal(entries) => x.rows_scaled(entries, edit budget)
    :dense(grid) => grid.times(x, edit budget)
    :low_rank(tall, wide) => {
      weights = wide.times(x, edit budget)
      proof if is_worked<T>(budget) { low_rank_image(form, tall, wide, x, weights) }
      tall.times(weights, edit budget)
    }
    :blocks(m) => {
      proof if is_worked<T>(budget) { blocks_image(form, m, x) }
      top = apply_side_by_side(m.a, m.b, x, edit budget)
      top.above(apply_side_by_side(m.c, m.d, x, edit budget), edit budget)
    }
    :kronecker(pattern, tile) if pattern.is_square() and tile.is_square() => {
      moved = apply_to_axes(form, x, edit budget)
      wide = moved.reshaped(x.columns, form.rows, edit budget)
      proof if is_worked<T>(budget) {
        index_splits(x.columns, 0, form.rows)
        axes_are_restored(form, x, moved, wide)
      }

      wide.turned()
    }
    :kronecker(pattern, tile) => {
      prove if is_worked<T>(budget) {
        every i in 0..form.rows {
          every j in 0..x.columns {
            form.image(x, i, j) == kronecker_image(pattern, tile, i, k => x.entry(k, j))
          }
        }
      } by {
        prove every i in 0..form.rows {
          every j in 0..x.columns {
            form.image(x, i, j) == kronecker_image(pattern, tile, i, k => x.entry(k, j))
          }
        } by {
          is_kronecker_image(form, pattern, tile, i, k => x.entry(k, j))
        }
      }

      apply_kronecker(pattern, tile, x, edit budget)
    }
    :inverse(inverse) => inverse.apply(x, edit budget)
    :sum => apply_update(form, x, edit budget) else apply_terms(form, x, edit budget)
    :product => {
      factors = form.factors()
      apply_in_turn(factors, factors.size, x, edit budget)
    }
  }
}

fn apply_terms<T: Scalar>(form: Form<T>, x: Grid<T>, edit budget: Budget) -> Grid<T>
    fails TooLarge {
  claim if succeeds { is_image(result, form.rows, x, old budget.limit) }
  claim if succeeds and is_worked<T>(old budget) { is_times(result, form, x) }

  terms = form.terms()
  var total = apply(terms[0], x, edit budget)
  for at in 1..terms.size {
    invariant is_image(total, form.rows, x, old budget.limit)
    invariant if is_worked<T>(old budget) {
      total.has_entries((i, j) => terms.first_items(at).sum(term => term.image(x, i, j)))
    }

    total = total.plus(apply(terms[at], x, edit budget), edit budget)
  }

  proof sum_image(form, terms, x)
  total
}

// The vector code applies a diagonal plus a correction without storing the image of each.
fn apply_update<T: Scalar>(form: Form<T>, x: Grid<T>, edit budget: Budget) -> Grid<T>? {
  claim if succeeds and result is some(image) { is_image(image, x.rows, x, old budget.limit) }
  claim if succeeds and result is not none { form.rows == form.columns and T.has_machine_twin }

  if budget.is_dry_run
      or not is_fast<T>(x.rows, budget)
      or x.size() > budget.limit
      or x.columns > x.rows {
    return none
  }

  update = try form.as_update()
  :diagonal(diagonal) = update.base.kind() else return none
  rank = update.tall.columns
  if rank > run_length or pass_room(rank) > budget.limit { return none }

  entries = try diagonal.as_slice()
  (limit, weights) = (budget.limit, update.wide.times(x, edit budget))
  Grid.build(x.rows, x.columns, "adding into", x.size() * (2 * rank + 1), edit budget, () => {
    matrix = Updated {
      diagonal: T.as_machine_twins(entries),
      us: update.tall.view().transposed(),
      vs: update.wide.view(),
      limit,
    }

    T.from_machine_twins(matrix.images(x.view().transposed(), weights.view().transposed()))
  })
}

// Applies the first `count` factors, from the last of them back.
fn apply_in_turn<T: Scalar>(
  factors: [Form<T>],
  count: Size,
  x: Grid<T>,
  edit budget: Budget,
) -> Grid<T> fails TooLarge {
  require count <= factors.size
  claim if succeeds {
    if count == 0 {
      identical(result, x)
    } else {
      is_image(result, factors[0].rows, x, old budget.limit)
    }
  }

  claim if succeeds and is_worked<T>(old budget) { is_chain_image(result, factors, 0, count, x) }

  var y = x
  for at in reverse 0..count {
    invariant if at == count {
      identical(y, x)
    } else {
      is_image(y, factors[at].rows, x, old budget.limit)
    }

    // y is x times the factors that have been applied.
    invariant if is_worked<T>(old budget) { is_chain_image(y, factors, at, count, x) }

    next = apply(factors[at], y, edit budget)
    proof if is_worked<T>(budget) { one_more_factor(factors, at, count, x, y, next) }
    y = next
  }

  y
}

fn apply_side_by_side<T: Scalar>(
  left: Form<T>,
  right: Form<T>,
  x: Grid<T>,
  edit budget: Budget,
) -> Grid<T> fails TooLarge {
  require left.rows == right.rows
  claim if succeeds { is_image(result, left.rows, x, old budget.limit) }
  claim if succeeds and is_worked<T>(old budget) {
    result.has_entries((i, j) => pair_image(left, right, x, i, j))
  }

  upper = x.row_range(0, left.columns)
  lower = x.row_range(left.columns, right.columns)
  proof by_halves(left, right, x, upper, lower)
  if right.is_zero() { return apply(left, upper, edit budget) }
  if left.is_zero() { return apply(right, lower, edit budget) }
  apply(left, upper, edit budget).plus(apply(right, lower, edit budget), edit budget)
}

// Reads x as an array with an axis for each square factor of a Kronecker product, and then one for
// its columns. Each factor acts on the first axis, which a transpose then moves to the end, so the
// columns' axis ends up first. The vector code writes its products transposed, so that's free.
fn apply_to_axes<T: Scalar>(form: Form<T>, take x: Grid<T>, edit budget: Budget) -> Grid<T>
    fails TooLarge {
  spec size = (old x).rows * (old x).columns

  require form.rows == form.columns > 0, x.size() % form.rows == 0
  claim if succeeds { result.rows * result.columns == size }
  claim if succeeds and is_worked<T>(old budget) { is_on_axis(result, form, x, size / form.rows) }

  if form.kind() is :kronecker(pattern, tile) and pattern.is_square() {
    halfway = apply_to_axes(pattern, x, edit budget)
    spec before = halfway
    moved = apply_to_axes(tile, halfway, edit budget)
    proof if is_worked<T>(budget) {
      rest = size / form.rows
      division_is_unique(size, pattern.rows, tile.rows * rest, 0)
      on_two_axes(form, pattern, tile, old x, before, moved, rest)
    }

    return moved
  }

  rows = x.with_rows(form.rows, edit budget)
  image = apply(form, rows, edit budget)
  moved = image.transposed()
  proof if is_worked<T>(budget) { on_one_axis(form, x, rows, image, moved) }
  moved
}

// Each column of x is read as a matrix with a row for each of the pattern's columns. The pattern
// acts down that matrix and the tile acts across it, and either can go first.
fn apply_kronecker<T: Scalar>(
  pattern: Form<T>,
  tile: Form<T>,
  x: Grid<T>,
  edit budget: Budget,
) -> Grid<T> fails TooLarge {
  require tile.rows > 0, tile.columns > 0, x.rows == pattern.columns * tile.columns
  claim if succeeds {
    is_image(result, pattern.rows * tile.rows, x, old budget.limit)
  }

  claim if succeeds and is_worked<T>(old budget) {
    result.has_entries((i, j) => kronecker_image(pattern, tile, i, k => x.entry(k, j)))
  }

  width = x.columns
  y = x.reshaped(pattern.columns, tile.columns * width, edit budget)
  is_pattern_first = should_pattern_go_first(pattern, tile, budget.limit / width)
  halfway = if is_pattern_first {
    apply(pattern, y, edit budget)
  } else {
    apply_across(tile, y, width, edit budget)
  }

  z = if is_pattern_first {
    apply_across(tile, halfway, width, edit budget)
  } else {
    apply(pattern, halfway, edit budget)
  }

  image = z.reshaped(pattern.rows * tile.rows, width, edit budget)
  proof if is_worked<T>(budget) {
    folds_into_cells(x, y, tile.columns)
    in_either_order(pattern, tile, x, y, halfway, z, image, is_pattern_first)
  }

  image
}

// Applies the tile along each row, whose cells are `width` wide.
fn apply_across<T: Scalar>(tile: Form<T>, y: Grid<T>, width: Size, edit budget: Budget) -> Grid<T>
    fails TooLarge {
  claim if succeeds {
    result.rows == y.rows and result.columns == tile.rows * width
  }

  claim if succeeds and is_worked<T>(old budget) { is_across(result, tile, y, width) }

  turned = y.cells_transposed(width, edit budget)
  image = apply(tile, turned, edit budget)
  z = image.cells_transposed(width, edit budget)
  proof if is_worked<T>(budget) { goes_across(tile, y, turned, image, z, width) }
  z
}

// Chooses the cheaper order, unless only the other one's halfway result fits in `room` numbers.
fn should_pattern_go_first<T: Scalar>(pattern: Form<T>, tile: Form<T>, room: Size) -> Bool {
  pattern_first_fits = area(pattern.rows, tile.columns) <= room
  tile_first_fits = area(pattern.columns, tile.rows) <= room
  if pattern_first_fits != tile_first_fits { return pattern_first_fits }

  (pattern_first, tile_first) = kronecker_costs(pattern, tile)
  pattern_first <= tile_first
}

// The costs for one vector if the pattern goes first, and if the tile does.
fn kronecker_costs<T: Scalar>(pattern: Form<T>, tile: Form<T>) -> (F64, F64) {
  of_pattern = rough_cost(pattern)
  of_tile = rough_cost(tile)
  (
    of_pattern * F64(tile.columns) + of_tile * F64(pattern.rows),
    of_tile * F64(pattern.columns) + of_pattern * F64(tile.rows),
  )
}

// About how many operations it takes to apply a form to one vector. A dry run would be exact, but
// one at each level of a nested product would take exponential time.
fn rough_cost<T: Scalar>(form: Form<T>) -> F64 {
  match form.kind() {
    :zero => 0.0
    :identity(_) | :diagonal(_) => F64(form.rows)
    :dense(_) | :low_rank(_, _) => 2.0 * F64(form.stored) - F64(form.rows)
    :blocks(m) => [m.a, m.b, m.c, m.d].sum(block => rough_cost(block))
    :kronecker(pattern, tile) => {
      (pattern_first, tile_first) = kronecker_costs(pattern, tile)
      min(pattern_first, tile_first)
    }
    :inverse(inverse) => 2.0 * rough_cost(inverse.steps.after) + F64(inverse.steps.core.cost)
    :sum => form.terms().sum(term => rough_cost(term))
    :product => form.factors().sum(factor => rough_cost(factor))
  }
}

pub fn expand<T: Scalar>(form: Form<T>, edit budget: Budget) -> Grid<T> fails TooLarge {
  claim if form.rows * form.columns > old budget.limit { fails }
  claim if succeeds { result.rows == form.rows and result.columns == form.columns }
  claim if succeeds and is_worked<T>(old budget) { result.has_entries((i, j) => form.entry(i, j)) }

  budget.reserve(area(form.rows, form.columns), () => "expanding {form.outline()}")
  match form.kind() {
    :zero => Grid<T>.zeros(form.rows, form.columns, edit budget)
    :identity(scale) => expand_diagonal(scale.repeated(form.rows), edit budget)
    :diagonal(entries) => expand_diagonal(entries, edit budget)
    :dense(grid) => grid
    :low_rank(tall, wide) => tall.times(wide, edit budget)
    :blocks(m) => {
      top = expand(m.a, edit budget).beside(expand(m.b, edit budget), edit budget)
      bottom = expand(m.c, edit budget).beside(expand(m.d, edit budget), edit budget)
      top.above(bottom, edit budget)
    }
    :kronecker(pattern, tile) => {
      outer = expand(pattern, edit budget)
      inner = expand(tile, edit budget)
      proof places_fit(pattern.rows, tile.rows)
      proof places_fit(pattern.columns, tile.columns)
      expand_kronecker(outer, inner, edit budget)
    }
    :inverse(inverse) => inverse.apply(expand(Form<T>.unit(form.rows), edit budget), edit budget)
    :sum => {
      terms = form.terms()
      var total = expand(terms[0], edit budget)
      for at in 1..terms.size {
        invariant total.rows == form.rows and total.columns == form.columns
        invariant if is_worked<T>(old budget) {
          total.has_entries((i, j) => terms.first_items(at).sum(term => term.entry(i, j)))
        }

        total = total.plus(expand(terms[at], edit budget), edit budget)
      }

      total
    }
    // Starting from the narrower end keeps the arrays along the way small.
    :product if form.rows < form.columns => expand(form.transposed(), edit budget).transposed()
    :product => {
      factors = form.factors()
      last = factors.size - 1
      start = expand(factors[last], edit budget)
      whole = apply_in_turn(factors, last, start, edit budget)
      proof if is_worked<T>(budget) { from_last_factor(factors, start, whole) }
      whole
    }
  }
}

// Every computed form ends here. It's written out if that takes less room, and held to the limit
// and to the fixed bounds.
pub fn settle<T: Scalar>(form: Form<T>, edit budget: Budget) -> Form<T> fails TooLarge {
  claim if succeeds { result.fits(old budget.limit) }
  claim if succeeds { result.rows == form.rows and result.columns == form.columns }
  claim if succeeds and is_worked<T>(old budget) { result.has_entries((i, j) => form.entry(i, j)) }

  is_wasteful = form.stored > area(form.rows, form.columns)
  settled = if is_wasteful { Form.dense(expand(form, edit budget)) } else { form }
  budget.reserve(settled.stored, () => "keeping {settled.outline()}")
  budget.check_depth(settled.depth)
  budget.check_effort(settled.parts)
  settled
}

fn expand_kronecker<T: Scalar>(outer: Grid<T>, inner: Grid<T>, edit budget: Budget) -> Grid<T>
    fails TooLarge {
  spec down = inner.rows
  spec across = inner.columns

  claim if succeeds {
    result.rows == outer.rows * down and result.columns == outer.columns * across
  }

  claim if succeeds and is_worked<T>(old budget) {
    result.has_entries((i, j) => {
      outer.entry(run_of(i, down), run_of(j, across))
        * inner.entry(place_in_run(i, down), place_in_run(j, across))
    })
  }

  (rows, columns) = (outer.rows * inner.rows, outer.columns * inner.columns)
  Grid.tabulate(rows, columns, "filling", 1, edit budget, (i, j) => {
    outer.at(i / inner.rows, j / inner.columns).mul(inner.at(i % inner.rows, j % inner.columns))
  })
}

fn expand_diagonal<T: Scalar>(entries: Grid<T>, edit budget: Budget) -> Grid<T> fails TooLarge {
  claim if succeeds {
    result.rows == entries.rows and result.columns == entries.rows
  }

  claim if succeeds and is_worked<T>(old budget) {
    result.has_entries((i, j) => if i == j { entries.entry(i, 0) } else { 0 })
  }

  Grid.tabulate(entries.rows, entries.rows, "filling", 0, edit budget, (i, j) => {
    if i == j { entries.at(i, 0) } else { T.from_int(0) }
  })
}
