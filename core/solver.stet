// A square matrix that's been taken apart for solving. factoring.stet chooses how.

import ../scalar { Field }
import ./apply { apply, expand, settle }
import ./budget { Budget }
import ./form { Form }
import ./grid { Grid }
import ./lu { Lu }
import ./problems { TooLarge }
import ./sums { add, negate }

pub data Solver<T: Field> { size: Size, method: Frozen<Method<T>> }

pub type Method<T: Field> =
  | identity(Grid<T>)
  | diagonal(Grid<T>)
  | dense(Lu<T>)
  | kronecker(Solver<T>, Solver<T>)
  | product(List<Solver<T>>)
  | woodbury(Woodbury<T>)

// For B + UW, where U is tall and W is wide. With Z = B⁻¹U and the small core I + WZ, the inverse
// is B⁻¹ - Z core⁻¹ W B⁻¹.
pub data Woodbury<T: Field> { base: Solver<T>, z: Grid<T>, wide: Grid<T>, core: Lu<T> }

pub fn Solver.new(size: Size, take method: Method<T>) -> Solver<T> {
  Solver { size, method: Frozen.of(method) }
}

// Returns the x for which the matrix times x is b.
pub fn Solver.solve(self, b: Grid<T>, edit budget: Budget) -> Grid<T> fails TooLarge {
  require b.rows == @size

  match @method.value {
    :identity(scale) => rows_divided(b, scale.repeated(@size), edit budget)
    :diagonal(entries) => rows_divided(b, entries, edit budget)
    :dense(lu) => lu.solve(b, edit budget)
    :kronecker(pattern, tile) => {
      width = b.columns
      var x = pattern.solve(b.reshaped(pattern.size, tile.size * width, edit budget), edit budget)
      x = tile.solve(x.cells_transposed(width, edit budget), edit budget)
      x.cells_transposed(width, edit budget).reshaped(@size, width, edit budget)
    }
    :product(factors) => {
      var x = b
      for factor in factors { x = factor.solve(x, edit budget) }
      x
    }
    :woodbury(w) => {
      y = w.base.solve(b, edit budget)
      weights = w.core.solve(w.wide.times(y, edit budget), edit budget)
      y.minus(w.z.times(weights, edit budget), edit budget)
    }
  }
}

pub fn Solver.inverse(self, edit budget: Budget) -> Form<T> fails TooLarge {
  one = Grid.column([T.from_int(1)])
  inverse = match @method.value {
    :identity(scale) => Form.identity(@size, rows_divided(one, scale, edit budget))
    :diagonal(entries) => Form.diagonal(rows_divided(one.repeated(@size), entries, edit budget))
    :dense(lu) => Form.dense(lu.solve(expand(Form<T>.unit(@size), edit budget), edit budget))
    :kronecker(pattern, tile) =>
      Form.kronecker(pattern.inverse(edit budget), tile.inverse(edit budget))
    :product(factors) => Form.product(factors.reversed().map(factor => factor.inverse(edit budget)))
    :woodbury(w) => {
      base = w.base.inverse(edit budget)
      wide = apply(base.transposed(), w.wide.transposed(), edit budget).transposed()
      correction = Form.low_rank(w.z, w.core.solve(wide, edit budget))
      add(base, negate(correction, edit budget), edit budget)
    }
  }

  settle(inverse, edit budget)
}

fn rows_divided<T: Field>(grid: Grid<T>, divisors: Grid<T>, edit budget: Budget) -> Grid<T> {
  Grid.tabulate(grid.rows, grid.columns, "dividing", 1, edit budget, (i, j) => {
    grid.at(i, j).div(divisors.at(i, 0))
  })
}
