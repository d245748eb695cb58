// However deeply a matrix is nested, a call answers or is refused. None runs out of stack.

import tasks
import ../structured { BadShape, Matrix, OutOfRange, Singular, TooLarge }
import ./samples { Wide, no_limit }

const limit = 10_000_000
const room = tasks.Limits { memory: 1 << 30 }

fn numbers(values: [Int]) -> List<Wide> { values.map(value => Wide.new(value)) }
fn block() -> Matrix<Wide> { Matrix.dense([numbers([2, 1]), numbers([1, 1])]) }

fn check_grown(count: Size) {
  var a = block()
  for _ in 1..count { a = Matrix.block_diagonal([a, block()]) }
  expect a.determinant(limit) == Wide.new(1)
  expect a.solve(List.filled(2 * count, Wide.new(1)), limit)
    == List.filled_by(2 * count, at => Wide.new(at % 2))
}

test "a block diagonal that's grown a block at a time is solved, or else refused" {
  set_time_limit(120s)
  count = each(10_000, 30_000, 100_000)
  check_grown(count) catch BadShape(_) { expect count > 10_000 }
}

type Nesting = left | right | flipped | crosswise | row | tiled | multiples | wrapped | computed

// Returns the matrix one level deeper, at the given step.
fn nested(a: Matrix<Wide>, nesting: Nesting, step: Int) -> Matrix<Wide> fails BadShape | TooLarge {
  (one, n) = (Matrix.dense([numbers([1])]), a.rows())
  (column, row) = (Matrix<Wide>.zero(n, 1), Matrix<Wide>.zero(1, n))
  match nesting {
    :left => Matrix.block_diagonal([a, one])
    :right => Matrix.block_diagonal([one, a])
    :flipped => Matrix.blocks([[a, column], [row, one]]).transposed()
    :crosswise => Matrix.blocks([[column, a], [one, row]])
    :row => Matrix.blocks([[a, column]])
    :tiled => Matrix.kronecker(one, a)
    :multiples => Matrix.kronecker(Matrix<Wide>.identity(1), a)
    :wrapped => nested(a, if step % 2 == 0 { :tiled } else { :left }, step)
    :computed => {
      // No identity merges this with a sum, or with a product that ends in it.
      other = Matrix.kronecker(block(), Matrix<Wide>.identity(n / 2))
      if step % 2 == 0 {
        a.plus(other.scaled(Wide.new(2), limit), limit)
      } else {
        a.times(other, limit)
      }
    }
  }
}

// Nests a matrix that many times, or until it's refused.
fn deepest(nesting: Nesting, most: Size, start: Matrix<Wide>) -> Matrix<Wide> {
  var a = start
  for step in 0..most {
    a = nested(a, nesting, step) catch _ {
      expect step >= 10_000
      break
    }
  }

  a
}

// It has enough rows that no nesting of it is written out.
fn seed() -> Matrix<Wide> {
  Matrix.block_diagonal([Matrix<Wide>.identity(1 << 20), Matrix<Wide>.identity(1 << 10)])
}

fn is_too_deep<R>(call: fn() -> R fails BadShape | OutOfRange | Singular | TooLarge) -> Bool {
  _ = call() catch TooLarge(blocked) { return blocked.step.contains("nesting") }
  false
}

// A dry run goes as deep as the call does, and is far quicker with this many rows.
fn refusals(a: Matrix<Wide>, b: Matrix<Wide>) -> List<Bool> {
  unit = Matrix<Wide>.identity(a.columns())
  all = [
    is_too_deep(() => a.plus(b, no_limit)),
    is_too_deep(() => a.minus(b, no_limit)),
    is_too_deep(() => a.scaled(Wide.new(3), no_limit)),
    is_too_deep(() => a.times(b.transposed(), no_limit)),
    is_too_deep(() => Matrix.product([a, unit, b.transposed()], no_limit)),
    is_too_deep(() => a.estimate_apply(no_limit)),
    is_too_deep(() => a.estimate_to_rows(no_limit)),
    is_too_deep(() => a.estimate_at(a.rows() / 2, a.columns() / 2, no_limit)),
    is_too_deep(() => a.estimate_with_entry(a.rows() / 2, a.columns() / 2, no_limit)),
  ].list()

  if a.rows() != a.columns() { return all }
  all
    + [
      is_too_deep(() => a.plus(unit, no_limit)),
      is_too_deep(() => a.estimate_solve(no_limit)),
      is_too_deep(() => a.estimate_inverse(no_limit)),
      is_too_deep(() => a.estimate_determinant(no_limit)),
    ].list()
}

test "every call is answered at 10,000 levels of any nesting, and survives any more" {
  set_time_limit(120s)
  (nesting, levels) = (each(Nesting.all), each(10_000, 40_000))
  a = deepest(nesting, levels, seed())
  expect not refusals(a, a).has(true) or levels > 10_000
}

test "an entry at the bottom of the deepest blocks is changed in place" {
  set_time_limit(120s)
  (nesting, rows) = (each(Nesting.left, :right, :flipped, :crosswise, :row), 30_000)
  a = deepest(nesting, 11_000, Matrix.diagonal(List.filled(rows, Wide.new(2))))
  row = if nesting is :right { a.rows() - 1 } else { rows - 1 }
  column = if nesting is :right | :crosswise { a.columns() - 1 } else { rows - 1 }
  changed = a.with_entry(row, column, Wide.new(5), limit)
  expect changed.stored() == a.stored() and changed.at(row, column, 1) == Wide.new(5)
}

// If each level tried again when it was blocked, the work would double with each.
test "a matrix that was changed at every level is still refused" {
  set_time_limit(120s)
  tiled = Matrix.kronecker(block(), Matrix<Wide>.identity(100))
  var a = tiled.plus(Matrix.diagonal(List.filled(200, Wide.new(1))), limit)
  for _ in 0..10_000 {
    a = Matrix.block_diagonal([a, block()]).with_entry(a.rows(), a.rows(), Wide.new(3), limit)
  }

  expect a.determinant(39_999) fails TooLarge { needed: 40_000, .. }
}

test "blocks and sums that are nested in turn are read and changed to the bound" {
  set_time_limit(120s)
  rows = 30_000
  var a = Matrix.diagonal(List.filled(rows, Wide.new(2)))
  for added in 1..5500 {
    // No identity merges a Kronecker product with blocks.
    other = Matrix.blocks([[Matrix<Wide>.identity(rows), Matrix<Wide>.zero(rows, added)]])
    a = nested(a, :row, added).plus(nested(other, :multiples, added), limit)
  }

  changed = a.with_entry(7, 7, Wide.new(5), limit)
  expect changed.stored() == a.stored() and changed.at(7, 7, 1) == Wide.new(5)
}

test "a sum of two Kronecker products survives a deep factor, and being deep itself" {
  set_time_limit(120s)
  (nesting, levels) = (each(Nesting.left, :flipped, :tiled, :wrapped), each(10_000, 40_000))
  factor = deepest(nesting, min(levels, 10_998), Matrix<Wide>.identity(1 << 20))
  sum = Matrix.kronecker_sum(block(), Matrix.diagonal(numbers([1, 2, 3, 4, 5, 6, 7, 8, 9])))
  for a in [Matrix.kronecker_sum(factor, block()), deepest(nesting, levels, sum)] {
    is_refused = is_too_deep(() => a.estimate_inverse(no_limit))
    expect not is_refused or levels > 10_000
  }
}

// The first is a plain block where the second is deep, so their depths add up.
test "a call survives two matrices that are deep in different places" {
  set_time_limit(120s)
  levels = each(5000, 10_000)
  a = deepest(:right, levels, Matrix.diagonal(List.filled(levels + 1, Wide.new(2))))
  deep = deepest(:right, levels, Matrix<Wide>.identity(1))
  b = Matrix.block_diagonal([Matrix<Wide>.identity(levels), deep])
  expect not tasks.isolated(limits: room, () => refusals(a, b)).has(true) or levels > 5000
}

// To line these up, each level of one takes a new copy of all the other's levels, which is 15 GB.
test "matrices that are nested from opposite ends are combined in bounded room" {
  set_time_limit(120s)
  ones = List.filled(10_002, Wide.new(1))
  (left, right) = (deepest(:left, 10_000, block()), deepest(:right, 10_000, block()))
  tower = deepest(each(:tiled, :multiples), 10_000, Matrix<Wide>.identity(1 << 20))
  tasks.isolated(limits: room, () => {
    sum = left.plus(right, limit).apply(ones, limit)
    expect sum == numbers([4, 3].list() + List.filled(9998, 2) + [4, 3].list())
    product = left.times(right, limit).apply(ones, limit)
    expect product == numbers([3, 2].list() + List.filled(9998, 1) + [3, 2].list())

    tripled = tower.plus(tower.scaled(Wide.new(2), limit), limit)
    expect tripled.estimate_apply(no_limit).outline == "dense 1048576x1"
  })
}

test "past 11,000 levels, building and computing are refused by name" {
  set_time_limit(120s)
  a = deepest(:left, 11_000, block())
  expect Matrix.block_diagonal([a, block()]) fails BadShape {
    reason: "a matrix can't be nested more than 11000 levels deep",
  }

  expect a.estimate_solve(limit) succeeds
  tiled = Matrix.kronecker(block(), Matrix<Wide>.identity(a.rows() / 2))
  refusal = "{a.plus(tiled, limit)}" catch problem { "{problem}" }
  expect refusal
    == "the sum is blocked: nesting its parts needs 11001 levels, and the fixed bound is 11000"
}
