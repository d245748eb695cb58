// The inverse of a sum of two Kronecker products, which is kept as the steps that solve that sum.
// reducing.stet works them out.

import ../scalar { Scalar }
import ./apply { apply }
import ./budget { Budget }
import ./form { Form }
import ./grid { Grid }
import ./problems { TooLarge }
import ./substitution { Coupled }

// The sum's inverse is `after`, times the core's inverse, times `before`. Its determinant is kept
// too, in the two parts of determinant.stet's Scaled.
pub data Steps<T: Scalar> {
  sum: Form<T>,
  before: Form<T>,
  core: Coupled<T>,
  after: Form<T>,
  mantissa: T,
  exponent: i128,
}

pub type Inverse<T: Scalar> { pub readonly steps: Frozen<Steps<T>>, is_transposed: Bool = false }
  claim not T.is_integer and @steps.are_square()

spec fn Steps.are_square(self) -> Bool { @before.columns == @sum.rows and @after.rows == @sum.rows }

pub fn Inverse.of(take steps: Steps<T>) -> Inverse<T> {
  require not T.is_integer,
    steps.before.columns == steps.sum.rows,
    steps.after.rows == steps.sum.rows

  Inverse { steps: Frozen.of(steps) }
}

pub fn Inverse.size(self) -> Size { @steps.sum.rows }

pub fn Inverse.stored(self) -> i128 {
  @steps.sum.stored + @steps.before.stored + @steps.core.stored() + @steps.after.stored + 1
}

pub fn Inverse.transposed(self) -> Inverse<T> {
  Inverse { ..self, is_transposed: not @is_transposed }
}

// The matrix that it's the inverse of.
pub fn Inverse.original(self) -> Form<T> {
  if @is_transposed { @steps.sum.transposed() } else { @steps.sum }
}

pub fn Inverse.apply(self, x: Grid<T>, edit budget: Budget) -> Grid<T> fails TooLarge {
  claim if succeeds { result.is_within(@size(), x.columns, old budget.limit) }

  (first, last) = if @is_transposed {
    (@steps.after.transposed(), @steps.before.transposed())
  } else {
    (@steps.before, @steps.after)
  }

  apply(
    last,
    @steps.core.solve(apply(first, x, edit budget), @is_transposed, edit budget),
    edit budget,
  )
}
