// Reduces A⊗B + C⊗D to two triangles, in room that only grows with its factors.
//
// Let P be the invertible one of A and C, and F the other divided by it. Let Q and G be the same
// for B and D. The sum is then P⊗Q times F⊗G + I if P and Q came from one term, and otherwise P⊗Q
// times F⊗I + I⊗G. A change of basis on each side makes F and G triangular.

import ../scalar { Field }
import ./apply { apply, expand }
import ./budget { Budget, area }
import ./companions { Coupling }
import ./determinant { Scaled, of_solver, product_of }
import ./factoring { factor }
import ./form { Form }
import ./grid { Grid }
import ./inverse { Inverse, Steps }
import ./krylov { companion_form }
import ./problems { Singular, TooLarge }
import ./substitution { Coupled }
import ./tiling { Tiled, diagonal_of, is_plainly_diagonal, pattern_sizes, tiled_at }

// Two terms whose patterns have one size.
pub type Aligned<T: Field> { first: Tiled<T>, second: Tiled<T> }

// Returns each way to line the terms up, with the smallest factors first. Any of them may be the
// only one that has an invertible factor on each side.
pub fn Aligned.all(first: Form<T>, second: Form<T>) -> List<Aligned<T>> {
  if T.epsilon > 0.0 { return [] }

  pattern_sizes(first, second)
    .sorted_by(size => max(size, first.rows / size))
    .filter_map(size => some(Aligned {
      first: try tiled_at(first, size),
      second: try tiled_at(second, size),
    }))
}

pub fn Aligned.room(self) -> i128 {
  side = max(@first.pattern.rows, @first.tile.rows)
  area(side, side)
}

// Returns the inverse of the terms' sum, or none if both patterns are singular, or both tiles.
pub fn Aligned.inverse(self, sum: Form<T>, edit budget: Budget) -> Inverse<T>?
    fails Singular | TooLarge {
  p = try Divisor.among(@first.pattern, @second.pattern, edit budget)
  q = try Divisor.among(@first.tile, @second.tile, edit budget)
  outer = companion_form(p.quotient(edit budget), edit budget)
  inner = companion_form(q.quotient(edit budget), edit budget)
  coupling = if p.is_first == q.is_first { Coupling.product } else { Coupling.sum }
  (core, pivots) = Coupled.of(outer.triangle, inner.triangle, coupling, edit budget)

  of_p = p.determinant.power(q.inverse.rows, edit budget)
  of_q = q.determinant.power(p.inverse.rows, edit budget)
  whole = of_p.times(of_q, edit budget).times(product_of(pivots, edit budget), edit budget)
  Inverse.of(Steps {
    sum,
    before: Form.kronecker(
      p.divides(outer.basis_inverse, edit budget),
      q.divides(inner.basis_inverse, edit budget),
    ),
    core,
    after: Form.kronecker(Form.dense(outer.basis), Form.dense(inner.basis)),
    mantissa: whole.mantissa,
    exponent: whole.exponent,
  })
}

// The invertible one of two factors.
type Divisor<T: Field> { is_first: Bool, inverse: Form<T>, determinant: Scaled<T>, other: Form<T> }

// The one that holds fewer numbers is tried first.
fn Divisor.among(first: Form<T>, second: Form<T>, edit budget: Budget) -> Divisor<T>?
    fails Singular | TooLarge {
  for is_first in if first.stored <= second.stored { [true, false] } else { [false, true] } {
    (own, other) = if is_first { (first, second) } else { (second, first) }
    if is_plainly_singular(own, budget) { continue }

    solver = factor(flattened(own, edit budget), edit budget) catch Singular(_) { continue }
    inverse = solver.inverse(edit budget)
    return Divisor { is_first, inverse, determinant: of_solver(solver, edit budget), other }
  }

  // If one term has been multiplied by zero, the other is the whole sum, and has a singular factor.
  if not budget.is_dry_run
      and [first, second].any(each => is_all_zeros(expand(each, edit budget))) {
    fail Singular {}
  }

  none
}

fn is_all_zeros<T: Field>(grid: Grid<T>) -> Bool {
  List.filled_by(grid.rows, i => grid.row(i).all(entry => entry.is_zero())).all(is_zero => is_zero)
}

// Whether its structure shows that, as a low rank does, so that an estimate can pass over it too.
fn is_plainly_singular<T: Field>(form: Form<T>, budget: Budget) -> Bool {
  var dry_run = budget.dry_run()
  _ = factor(form, edit dry_run) catch problem { return problem is Singular(_) }
  false
}

// The rest of the work is on full factors anyway, and these two forms always have room.
fn flattened<T: Field>(form: Form<T>, edit budget: Budget) -> Form<T> fails TooLarge {
  if is_plainly_diagonal(form) { return Form.diagonal(diagonal_of(form, edit budget)) }
  Form.dense(expand(form, edit budget))
}

fn Divisor.quotient(self, edit budget: Budget) -> Grid<T> fails TooLarge {
  apply(@inverse, expand(@other, edit budget), edit budget)
}

// Returns the grid times the inverse.
fn Divisor.divides(self, grid: Grid<T>, edit budget: Budget) -> Form<T> fails TooLarge {
  Form.dense(apply(@inverse.transposed(), grid.transposed(), edit budget).transposed())
}
