// A square matrix that's been taken apart for solving. factoring.stet chooses how.

import ../scalar { Field }
import ./apply { apply, expand, settle }
import ./band { Swept }
import ./budget { Budget }
import ./form { Blocks, Form }
import ./grid { Grid }
import ./inverse { Inverse }
import ./lu { Lu }
import ./precision { is_exact }
import ./problems { TooLarge }
import ./products { multiply_unprobed }
import ./repeats { Eliminated }
import ./rotating { Rotation, rows_from }
import ./sums { add, negate }

pub data Solver<T: Field> { size: Size, method: Frozen<Method<T>> }

pub type Method<T: Field> =
  | identity(Grid<T>)
  | diagonal(Grid<T>)
  | dense(Lu<T>)
  | kronecker(Solver<T>, Solver<T>)
  | product(List<Solver<T>>)
  | woodbury(Woodbury<T>)
  | schur(Schur<T>)
  | band(Swept<T>)
  | rotated(Rotation, Solver<T>)  // The solver is for the matrix after the rotation.
  | repeats(Eliminated<T>)
  | reduced(Inverse<T>)   // The solver is for the sum that this is the inverse of.
  | inverted(Inverse<T>)  // The solver is for the inverse itself.

// For B + UW, where U is tall and W is wide. With Z = B⁻¹U and the small core I + WZ, the inverse
// is B⁻¹ - Z core⁻¹ W B⁻¹.
pub data Woodbury<T: Field> {
  whole: Form<T>,
  base: Solver<T>,
  z: Grid<T>,
  wide: Grid<T>,
  core: Lu<T>,
}

// The exchanges of blocks that bring the pivot to the top left.
pub data Swaps { rows: Bool, columns: Bool }

// For blocks that are [[A, B], [C, D]] after the swaps. A is the pivot, X is A⁻¹B, and the
// complement is D - CX.
pub data Schur<T: Field> {
  whole: Form<T>,
  swaps: Swaps,
  pivot: Solver<T>,
  x: Form<T>,
  c: Form<T>,
  d: Form<T>,
  complement: Solver<T>,
}

pub fn Solver.new(size: Size, take method: Method<T>) -> Solver<T> {
  Solver { size, method: Frozen.of(method) }
}

// Returns the x for which the matrix times x is b.
pub fn Solver.solve(self, b: Grid<T>, edit budget: Budget) -> Grid<T> fails TooLarge {
  require b.rows == @size

  match @method.value {
    :identity(scale) => b.rows_divided(scale.repeated(@size), edit budget)
    :diagonal(entries) => b.rows_divided(entries, edit budget)
    :dense(lu) => lu.solve(b, edit budget)
    :kronecker(_, _) => @solve_axes(b, edit budget).reshaped(b.columns, @size, edit budget).turned()
    :product(factors) => {
      var x = b
      for factor in factors { x = factor.solve(x, edit budget) }
      x
    }
    :woodbury(w) => w.solve(b, edit budget).x
    :schur(s) => s.solve(b, edit budget).x
    :band(band) => band.solve(b, edit budget).x
    :repeats(blocks) => blocks.solve(b, edit budget)
    :reduced(inverse) => inverse.apply(b, edit budget)
    :inverted(inverse) => apply(inverse.original(), b, edit budget)
    :rotated(rotation, inner) => {
      x = inner.solve(rows_from(b, rotation.row, edit budget), edit budget)
      rows_from(x, @size - rotation.column, edit budget)
    }
  }
}

// A solution, and the main part's or the pivot's, from which a shortcut found it.
pub data Solution<T: Field> { x: Grid<T>, draft: Grid<T> }

// One that took no shortcut is its own draft.
pub fn Solution.direct(x: Grid<T>) -> Solution<T> { Solution { x, draft: x } }

pub fn Solver.solve_with_draft(self, b: Grid<T>, edit budget: Budget) -> Solution<T>
    fails TooLarge {
  match @method.value {
    :woodbury(w) => w.solve(b, edit budget)
    :schur(s) => s.solve(b, edit budget)
    :band(band) => band.solve(b, edit budget)
    else => Solution.direct(@solve(b, edit budget))
  }
}

// Takes a Kronecker product's factors in turn, as apply.stet's `apply_to_axes` does.
fn Solver.solve_axes(self, take b: Grid<T>, edit budget: Budget) -> Grid<T> fails TooLarge {
  if @method.value is :kronecker(pattern, tile) {
    return tile.solve_axes(pattern.solve_axes(b, edit budget), edit budget)
  }

  @solve(b.with_rows(@size, edit budget), edit budget).transposed()
}

pub fn Solver.inverse(self, edit budget: Budget) -> Form<T> fails TooLarge {
  claim if succeeds { result.fits(old budget.limit) }

  above = budget.descend(0)
  inverse = match @method.value {
    :identity(scale) => Form.identity(@size, scale.reciprocals(edit budget))
    :diagonal(entries) => Form.diagonal(entries.reciprocals(edit budget))
    :dense(_) | :band(_) =>
      Form.dense(@solve(expand(Form<T>.unit(@size), edit budget), edit budget))
    :kronecker(pattern, tile) =>
      Form.kronecker(pattern.inverse(edit budget), tile.inverse(edit budget))
    :product(factors) => Form.product(factors.reversed().map(factor => factor.inverse(edit budget)))
    :woodbury(w) => {
      base = w.base.inverse(edit budget)
      wide = apply(base.transposed(), w.wide.transposed(), edit budget).transposed()
      correction = Form.low_rank(w.z, w.core.solve(wide, edit budget))
      add(base, negate(correction, edit budget), edit budget)
    }
    :schur(s) => {
      s.inverse_from(s.pivot.inverse(edit budget), s.complement.inverse(edit budget), edit budget)
    }
    :rotated(rotation, inner) => rotation.undone_in(inner.inverse(edit budget))
    :repeats(blocks) => blocks.inverse(edit budget)
    :reduced(inverse) => Form.inverse(inverse)
    :inverted(inverse) => inverse.original()
  }

  budget.ascend(above)
  settle(inverse, edit budget)
}

pub fn needs_inverse<T: Field>(b: Form<T>) -> Bool {
  b.kind() is not :zero | :dense(_) | :low_rank(_, _)
}

// Returns the inverse times a form. It only works out the inverse if the form has no columns of
// numbers to solve for.
pub fn Solver.solve_form(self, b: Form<T>, edit budget: Budget) -> Form<T> fails TooLarge {
  match b.kind() {
    :zero => b
    :dense(grid) => Form.dense(@solve(grid, edit budget))
    :low_rank(tall, wide) => Form.low_rank(@solve(tall, edit budget), wide)
    else => multiply_unprobed(@inverse(edit budget), b, edit budget)
  }
}

fn Woodbury.solve(self, b: Grid<T>, edit budget: Budget) -> Solution<T> {
  y = @base.solve(b, edit budget)
  weights = @core.solve(@wide.times(y, edit budget), edit budget)
  Solution { x: y.minus(@z.times(weights, edit budget), edit budget), draft: y }
}

fn Schur.solve(self, b: Grid<T>, edit budget: Budget) -> Solution<T> {
  (p, q) = (@pivot.size, @complement.size)
  upper = b.row_range(if @swaps.rows { q } else { 0 }, p)
  lower = b.row_range(if @swaps.rows { 0 } else { p }, q)
  y = @pivot.solve(upper, edit budget)
  second = @complement.solve(minus_product(lower, @c, y, edit budget), edit budget)
  first = minus_product(y, @x, second, edit budget)
  (top, bottom) = if @swaps.columns { (second, first) } else { (first, second) }
  Solution { x: top.above(bottom, edit budget), draft: y }
}

pub fn minus_product<T: Field>(
  y: Grid<T>,
  form: Form<T>,
  x: Grid<T>,
  edit budget: Budget,
) -> Grid<T> {
  if form.is_zero() { y } else { y.minus(apply(form, x, edit budget), edit budget) }
}

// With P and Q the inverses of the pivot and the complement, it's [[P + XQCP, -XQ], [-QCP, Q]].
pub fn Schur.inverse_from(self, p: Form<T>, q: Form<T>, edit budget: Budget) -> Form<T> {
  minus_x = negate(@x, edit budget)
  c = multiply_unprobed(q, multiply_unprobed(negate(@c, edit budget), p, edit budget), edit budget)

  // P + XQCP cancels where the pivot has a tiny entry. Diagonals commute, and then it's PDQ.
  a = if not is_exact<T>() and [p, @x, @c, @d].all(is_stored_as_diagonal) {
    multiply_unprobed(p, multiply_unprobed(@d, q, edit budget), edit budget)
  } else {
    add(p, multiply_unprobed(minus_x, c, edit budget), edit budget)
  }

  swapped = Blocks { a, b: multiply_unprobed(minus_x, q, edit budget), c, d: q }

  // A matrix's rows are its inverse's columns.
  m = swapped.swapped(rows: @swaps.columns, columns: @swaps.rows)
  Form.blocks(m.a, m.b, m.c, m.d)
}

fn is_stored_as_diagonal<T: Field>(form: Form<T>) -> Bool {
  form.kind() is :identity(_) | :diagonal(_)
}
