// A sum of two Kronecker products whose patterns are diagonal is a block diagonal, and so is one of
// them plus a diagonal. Its blocks are written out, and solved one at a time.

import ../scalar { Field }
import ./apply { expand }
import ./budget { Budget, area }
import ./form { Form }
import ./grid { Grid }
import ./layout
import ./lu { Lu }
import ./problems { Singular, TooLarge }
import ./tiling { Tiled, diagonal_of, is_plainly_diagonal, pattern_sizes, tiled_at }

type Term<T: Field> = diagonal(Form<T>) | tiled(Tiled<T>)

// A sum that has `count` blocks of one size.
pub type Repeats<T: Field> { count: Size, size: Size, first: Term<T>, second: Term<T> }

// Finds the smallest blocks that the terms have in common.
pub fn Repeats.of(first: Form<T>, second: Form<T>) -> Repeats<T>? {
  for count in pattern_sizes(first, second).reversed() {
    if as_term(first, count) is some(one) and as_term(second, count) is some(other) {
      return Repeats { count, size: first.rows / count, first: one, second: other }
    }
  }

  none
}

fn as_term<T: Field>(form: Form<T>, count: Size) -> Term<T>? {
  if is_plainly_diagonal(form) { return :diagonal(form) }

  tiled = try tiled_at(form, count)
  if is_plainly_diagonal(tiled.pattern) { :tiled(tiled) } else { none }
}

pub fn Repeats.room(self) -> i128 { area(@count * @size, @size) }

pub fn Repeats.factored(self, edit budget: Budget) -> Eliminated<T> fails Singular | TooLarge {
  stack = @stacked(@first, edit budget).plus(@stacked(@second, edit budget), edit budget)
  blocks = for_each_block(@count, edit budget, (at, edit same) => {
    Lu.of(stack.row_range(at * @size, @size), edit same)
  })

  Eliminated { count: @count, size: @size, blocks }
}

// Writes out a term's blocks, one above another.
fn Repeats.stacked(self, term: Term<T>, edit budget: Budget) -> Grid<T> fails TooLarge {
  match term {
    :diagonal(form) => {
      entries = diagonal_of(form, edit budget)
      Grid.tabulate(form.rows, @size, "filling", 0, edit budget, (i, j) => {
        if i % @size == j { entries.at(i, 0) } else { T.from_int(0) }
      })
    }
    :tiled(tiled) => {
      weights = Form.dense(diagonal_of(tiled.pattern, edit budget))
      expand(Form.kronecker(weights, tiled.tile), edit budget)
    }
  }
}

// Every block costs the same, so a dry run only goes through the first, however many there are.
fn for_each_block<R, E>(
  count: Size,
  edit budget: Budget,
  work: fn(Size, edit Budget) -> R fails E,
) -> List<R> fails E {
  if not budget.is_dry_run { return List.filled_by(count, at => work(at, edit budget)) }

  before = budget.operations
  first = work(0, edit budget)
  budget.charge((budget.operations - before) * (count - 1))
  [first]
}

// The blocks after elimination. A dry run only has the first.
pub type Eliminated<T: Field> { count: Size, size: Size, blocks: List<Lu<T>> }

pub fn Eliminated.solve(self, b: Grid<T>, edit budget: Budget) -> Grid<T> fails TooLarge {
  parts = for_each_block(@count, edit budget, (at, edit same) => {
    @blocks[at].solve(b.row_range(at * @size, @size), edit same)
  })

  Grid.stacked(parts, @count, edit budget)
}

pub fn Eliminated.inverse(self, edit budget: Budget) -> Form<T> fails TooLarge {
  unit = expand(Form<T>.unit(@size), edit budget)
  blocks = for_each_block(@count, edit budget, (at, edit same) => {
    Form.dense(@blocks[at].solve(unit, edit same))
  })

  if budget.is_dry_run { return layout.copies(blocks[0], @count) }
  layout.computed_diagonal(blocks, budget.limit)
}

pub fn Eliminated.pivots(self, edit budget: Budget) -> Grid<T> fails TooLarge {
  Grid.tabulate(@count * @size, 1, "listing the pivots in", 0, edit budget, (i, _) => {
    @blocks[i / @size].pivots().at(i % @size, 0)
  })
}

pub fn Eliminated.swaps(self) -> Int { @blocks.sum(block => block.swaps) }
