// Solves H⊗I + I⊗K or H⊗K + I, where H and K are block triangular, a pair of blocks at a time.
//
// The unknowns are read as a matrix Z with a row for each of H's, so the equations are HZ + ZKᵀ = B
// or HZKᵀ + Z = B. Each pair's reciprocal is found beforehand, and solving then divides nothing.

import ../scalar { Field, Scalar }
import ./budget { Budget, area }
import ./companions { Companion, Coupling, Pair, inverting_cost, solve_cost, times_cost }
import ./fast/panels { Span }
import ./grid { Grid }
import ./krylov { Triangle }
import ./precision { is_exact }
import ./problems { Singular, TooLarge }
import ./small_pairs
import ./vectors { difference, dot_product, transposed, update_start, zeros }

// `reciprocals` has a stretch for each pair of blocks, and `cost` is that of one solution.
pub type Coupled<T: Scalar> {
  outer: Triangle<T>,
  inner: Triangle<T>,
  coupling: Coupling,
  reciprocals: Grid<T>,
  pub readonly cost: i128,
}

// Also returns a column of numbers whose product is the determinant.
pub fn Coupled.of<T: Field>(
  take outer: Triangle<T>,
  take inner: Triangle<T>,
  coupling: Coupling,
  edit budget: Budget,
) -> (Coupled<T>, Grid<T>) fails Singular | TooLarge {
  (m, n) = (outer.grid.rows, inner.grid.rows)
  (operations, cost) = costs_of(outer, inner, coupling)
  (width, allowed) = (room_each<T>(), budget.within(budget.limit))
  var found = List<T>()
  reciprocals = Grid.build(m, n * width, "inverting blocks into", operations, edit budget, () => {
    var entries = List<T>()
    inner_blocks = Side.of(inner, false).blocks
    for a in Side.of(outer, false).blocks {
      for b in inner_blocks {
        (reciprocal, pivots) = inverted(a.entries, b.entries, coupling, allowed)
        entries.extend(reciprocal)
        entries.grow_by(a.span.count * b.span.count * width - reciprocal.size, T.from_int(0))
        found.append(pivots)
      }
    }

    entries
  })

  count = if is_exact<T>() { outer.blocks.size * inner.blocks.size } else { m * n }
  pivots = Grid.build(count, 1, "listing the pivots in", 0, edit budget, () => found.take())
  (Coupled { outer, inner, coupling, reciprocals, cost }, pivots)
}

// How many numbers are kept of the reciprocals, for each unknown.
pub fn room_each<T: Scalar>() -> Size {
  if is_exact<T>() { 1 } else { small_pairs.room_each }
}

fn inverted<T: Field>(
  a: Entries<T>,
  b: Entries<T>,
  coupling: Coupling,
  budget: Budget,
) -> (List<T>, List<T>) fails Singular | TooLarge {
  match (a, b) {
    (:small(h), :small(k)) => small_pairs.inverted(h, k, coupling, budget)
    (:companion(h), :companion(k)) => {
      found = pair_of(h, k, coupling).inverted() else fail Singular {}
      (found.reciprocal, [found.determinant].list())
    }
    else => panic("a scalar has one kind of block")
  }
}

// The costs of finding the reciprocals, and of one solution. For floats they're ceilings.
fn costs_of<T: Scalar>(outer: Triangle<T>, inner: Triangle<T>, coupling: Coupling) -> (i128, i128) {
  (m, n) = (outer.grid.rows, inner.grid.rows)
  if not is_exact<T>() {
    return (
      area(m, n) * small_pairs.inverting_each,
      area(m, n) * (m + n + small_pairs.solving_each),
    )
  }

  between = n * outside_blocks(outer) + m * outside_blocks(inner)
  (
    over_pairs(outer, inner, (a, b) => inverting_cost(max(a, b), min(a, b))),
    over_pairs(outer, inner, (a, b) => pair_cost(a, b, coupling)) + between,
  )
}

fn over_pairs<T: Scalar>(
  outer: Triangle<T>,
  inner: Triangle<T>,
  cost: fn(Size, Size) -> i128,
) -> i128 {
  outer.blocks.sum(a => inner.blocks.sum(b => cost(a.count, b.count)))
}

// Half of these entries are above the blocks, and each of those takes two operations.
fn outside_blocks<T: Scalar>(triangle: Triangle<T>) -> i128 {
  triangle.grid.size() - triangle.blocks.sum(block => area(block.count, block.count))
}

fn pair_cost(a: Size, b: Size, coupling: Coupling) -> i128 {
  images = if coupling is :sum { 0 } else { b * times_cost(a) + a * times_cost(b) + area(a, b) }
  solve_cost(max(a, b), min(a, b)) + area(a, b) + images
}

// Both couplings treat their two sides alike, so the larger block can be the outer one.
fn pair_of<T: Scalar>(a: Companion<T>, b: Companion<T>, coupling: Coupling) -> Pair<T> {
  if a.size() >= b.size() {
    Pair { outer: a, inner: b, coupling }
  } else {
    Pair { outer: b, inner: a, coupling }
  }
}

pub fn Coupled.stored(self) -> i128 {
  @outer.grid.size() + @inner.grid.size() + @reciprocals.size()
}

pub fn Coupled.largest_reciprocal(self) -> F64 { @reciprocals.largest() }

// A triangle's transpose is another if it's read backward, and so then are the vectors.
pub fn Coupled.solve(self, b: Grid<T>, is_transposed: Bool, edit budget: Budget) -> Grid<T>
    fails TooLarge {
  solutions = Grid.build(b.columns, b.rows, "solving for", @cost * b.columns, edit budget, () => {
    (outer, inner) = (Side.of(@outer, is_transposed), Side.of(@inner, is_transposed))
    var entries = List<T>()
    for column in 0..b.columns {
      var x = b.transposed().row(column)
      if is_transposed { x.reverse() }
      x = @substituted(outer, inner, x)
      if is_transposed { x.reverse() }
      entries.append(x)
    }

    entries
  })

  solutions.turned()
}

// A triangle as the substitution reads it.
type Side<T: Scalar> { columns: List<List<T>>, blocks: List<Block<T>> }

// `place` is where the block starts in the triangle that's stored.
type Block<T: Scalar> { span: Span, place: Size, is_mirrored: Bool, entries: Entries<T> }

// A float's blocks are small, and an exact scalar's are companions.
type Entries<T: Scalar> = small(List<List<T>>) | companion(Companion<T>)

fn Entries.times(self, x: [T]) -> List<T> {
  match self {
    :small(rows) => rows.map(row => dot_product(row, x))
    :companion(companion) => companion.times(x)
  }
}

fn Side.of(triangle: Triangle<T>, is_mirrored: Bool) -> Side<T> {
  (grid, size) = (triangle.grid, triangle.grid.rows)
  columns = List.filled_by(size, j => {
    if is_mirrored { grid.row(size - 1 - j).reversed() } else { grid.transposed().row(j) }
  })

  blocks = triangle.blocks.map(stored => {
    span = if is_mirrored { Span { ..stored, first: size - stored.end() } } else { stored }
    entries: Entries<T> = if not is_exact<T>() {
      :small(transposed(span.of(columns).map(column => copy span.of(column))))
    } else if is_mirrored {
      :companion(Companion.with_first_row(span.of(columns).map(column => column[span.first])))
    } else {
      :companion(Companion.with_last_column(copy span.of(columns[span.end() - 1])))
    }

    Block { span, place: stored.first, is_mirrored, entries }
  })

  Side { columns, blocks: if is_mirrored { blocks.reversed() } else { blocks } }
}

// Works from the last pair of blocks back to the first. `images` gathers the rows of ZKᵀ.
fn Coupled.substituted(self, outer: Side<T>, inner: Side<T>, b: [T]) -> List<T> {
  (m, n) = (outer.columns.size, inner.columns.size)
  var z = List.filled_by(m, i => copy b.chunk(i, n)), images = List.filled(m, zeros<T>(n))
  for _, block in reverse outer.blocks {
    (first, end) = (block.span.first, block.span.end())
    for i in first..end {
      var row = z[i].take()
      for k in end..m {
        done = if @coupling is :sum { z[k][..] } else { images[k][..] }
        update_start(edit row, :minus, outer.columns[k][i], done)
      }

      z[i] = row
    }

    for _, across in reverse inner.blocks {
      @solve_pair(block, across, edit z[first..end], edit images[first..end])
      start = across.span.first
      for i in first..end {
        for j in start..across.span.end() {
          update_start(edit images[i], :plus, z[i][j], inner.columns[j][..start])
        }
      }
    }
  }

  z.flatten()
}

// `z` and `images` have the outer block's rows, in which the columns after the inner one are done.
fn Coupled.solve_pair(
  self,
  outer: Block<T>,
  inner: Block<T>,
  edit z: [List<T>],
  edit images: [List<T>],
) {
  (first, end) = (inner.span.first, inner.span.end())
  var known = images.map(row => copy row[first..end])
  if @coupling is :product {
    known = transposed(transposed(known).map(column => outer.entries.times(column)))
  }

  sides = List.filled_by(z.size, i => difference(z[i][first..end], known[i]))
  for i, row in @divided(outer, inner, sides) {
    for j, x in row { z[i][first + j] = x }
    if @coupling is :sum { continue }
    for j, y in inner.entries.times(row) { images[i][first + j] = images[i][first + j].add(y) }
  }
}

fn Coupled.divided(self, outer: Block<T>, inner: Block<T>, sides: [List<T>]) -> List<List<T>> {
  (a, b) = (outer.span.count, inner.span.count)
  start = (outer.place * @inner.grid.rows + a * inner.place) * room_each<T>()
  reciprocal = @reciprocals.packed()[start..]
  (:companion(h), :companion(k)) = (outer.entries, inner.entries)
    else return small_pairs.solve(reciprocal, outer.is_mirrored, sides)

  pair = pair_of(h, k, @coupling)
  if a >= b {
    pair.solve(reciprocal, sides)
  } else {
    transposed(pair.solve(reciprocal, transposed(sides)))
  }
}
