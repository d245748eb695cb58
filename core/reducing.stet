// Reduces A⊗B + C⊗D to two triangles, in room that only grows with its factors.
//
// Let P be the invertible one of A and C, and F the other divided by it. Let Q and G be the same
// for B and D. The sum is then P⊗Q times F⊗G + I if P and Q came from one term, and otherwise P⊗Q
// times F⊗I + I⊗G. A change of basis on each side makes F and G triangular.

import ../scalar { Field }
import ./apply { apply, expand }
import ./budget { Budget, area }
import ./companions { Coupling }
import ./determinant { Scaled, of_solver, product_of }
import ./factoring { factor_by_default }
import ./fast/measuring { largest }
import ./form { Form }
import ./grid { Grid }
import ./inverse { Inverse, Steps }
import ./krylov { Similar, companion_form }
import ./precision { is_exact }
import ./problems { Singular, TooLarge }
import ./real_schur { schur_form }
import ./substitution { Coupled, room_each }
import ./tiling { Tiled, diagonal_of, is_plainly_diagonal, pattern_sizes, tiled_at }

// Two terms whose patterns have one size.
pub type Aligned<T: Field> { first: Tiled<T>, second: Tiled<T> }

// Returns each way to line the terms up, with the smallest factors first. Any of them may be the
// only one that has an invertible factor on each side.
pub fn Aligned.all(first: Form<T>, second: Form<T>) -> List<Aligned<T>> {
  // A Schur form needs square roots and signs, which a user's own rounding scalar doesn't give.
  if not is_exact<T>() and not T.has_machine_twin { return [] }

  pattern_sizes(first, second)
    .sorted_by(size => max(size, first.rows / size))
    .filter_map(size => some(Aligned {
      first: try tiled_at(first, size),
      second: try tiled_at(second, size),
    }))
}

pub fn Aligned.room(self) -> i128 {
  (m, n) = (@first.pattern.rows, @first.tile.rows)
  max(area(max(m, n), max(m, n)), area(m, n) * room_each<T>())
}

// Returns the inverse of the terms' sum, or none if both patterns are singular, or both tiles. With
// floats it also does if the iteration gives up, or at a zero pivot, which rounding may have made.
pub fn Aligned.inverse(self, sum: Form<T>, edit budget: Budget) -> Inverse<T>?
    fails Singular | TooLarge {
  p = try Divisor.among(@first.pattern, @second.pattern, edit budget)
  q = try Divisor.among(@first.tile, @second.tile, edit budget)
  outer = try triangular(p.quotient(edit budget), edit budget)
  inner = try triangular(q.quotient(edit budget), edit budget)
  coupling = if p.is_first == q.is_first { Coupling.product } else { Coupling.sum }
  (core, pivots) = Coupled.of(
    outer.triangle,
    inner.triangle,
    coupling,
    edit budget,
  ) catch Singular(singular) {
    if not is_exact<T>() { return none }
    fail singular
  }

  of_p = p.determinant.power(q.inverse.rows, edit budget)
  of_q = q.determinant.power(p.inverse.rows, edit budget)
  whole = of_p.times(of_q, edit budget).times(product_of(pivots, edit budget), edit budget)
  Inverse.of(Steps {
    sum,
    before: Form.kronecker(
      p.divides(outer.basis_inverse, edit budget),
      q.divides(inner.basis_inverse, edit budget),
    ),
    core,
    after: Form.kronecker(Form.dense(outer.basis), Form.dense(inner.basis)),
    mantissa: whole.mantissa,
    exponent: whole.exponent,
  })
}

fn triangular<T: Field>(f: Grid<T>, edit budget: Budget) -> Similar<T>? fails TooLarge {
  if is_exact<T>() { companion_form(f, edit budget) } else { schur_form(f, edit budget) }
}

// The invertible one of two factors.
type Divisor<T: Field> { is_first: Bool, inverse: Form<T>, determinant: Scaled<T>, other: Form<T> }

// The one that holds fewer numbers is tried first. With floats the better conditioned is taken, and
// nothing is better than an identity.
fn Divisor.among(first: Form<T>, second: Form<T>, edit budget: Budget) -> Divisor<T>?
    fails Singular | TooLarge {
  (one, two) = (flattened(first, edit budget), flattened(second, edit budget))
  var best: Divisor<T>? = none, least = F64.infinity()
  for is_first in if one.stored <= two.stored { [true, false] } else { [false, true] } {
    (given, own, other) = if is_first { (first, one, two) } else { (second, two, one) }
    if is_plainly_singular(given, budget) { continue }

    solver = factor_by_default(own, edit budget) catch Singular(_) { continue }
    inverse = solver.inverse(edit budget)
    divisor = Divisor { is_first, inverse, determinant: of_solver(solver, edit budget), other }
    if is_exact<T>() or own.kind() is :identity(_) { return divisor }

    // A dry run ends with the one that holds more numbers, whose steps cost at least as much.
    condition = if budget.is_dry_run { 0.0 } else { norm(own) * norm(inverse) }
    if best is none or condition <= least { best = divisor }
    if condition <= least { least = condition }
  }

  // If one term has been multiplied by zero, the other is the whole sum, and has a singular factor.
  if best is none and not budget.is_dry_run and (is_all_zeros(one) or is_all_zeros(two)) {
    fail Singular {}
  }

  best
}

// Whether its structure shows that, as a low rank does, so that an estimate can pass over it too.
fn is_plainly_singular<T: Field>(form: Form<T>, budget: Budget) -> Bool {
  var dry_run = budget.dry_run()
  _ = factor_by_default(form, edit dry_run) catch problem { return problem is Singular(_) }
  false
}

// The rest of the work is on full factors anyway, and these three forms always have room.
fn flattened<T: Field>(form: Form<T>, edit budget: Budget) -> Form<T> fails TooLarge {
  if form.kind() is :identity(_) { return form }
  if is_plainly_diagonal(form) { return Form.diagonal(diagonal_of(form, edit budget)) }
  Form.dense(expand(form, edit budget))
}

fn entries_of<T: Field>(flat: Form<T>) -> List<T> {
  (:identity(grid) | :diagonal(grid) | :dense(grid)) = flat.kind() else panic("it's flat")
  List.filled_by(grid.rows, i => grid.row(i)).flatten()
}

fn is_all_zeros<T: Field>(flat: Form<T>) -> Bool { entries_of(flat).all(entry => entry.is_zero()) }

// The root of the sum of the squares, which no orthogonal change of basis alters.
fn norm<T: Field>(flat: Form<T>) -> F64 {
  magnitudes = entries_of(flat).map(entry => entry.magnitude())
  scale = largest(magnitudes)
  scale * magnitudes.sum(magnitude => (magnitude / scale).powi(2)).sqrt()
}

fn Divisor.quotient(self, edit budget: Budget) -> Grid<T> fails TooLarge {
  apply(@inverse, expand(@other, edit budget), edit budget)
}

// Returns the grid times the inverse.
fn Divisor.divides(self, grid: Grid<T>, edit budget: Budget) -> Form<T> fails TooLarge {
  Form.dense(apply(@inverse.transposed(), grid.transposed(), edit budget).transposed())
}
