// Determinants, which are read from the parts that solve a matrix.

import ../scalar { Field }
import ./approach { Findings }
import ./batch_solving
import ./budget { Budget, area }
import ./factoring { factor, factor_by_default }
import ./form { Form }
import ./grid { Grid }
import ./inverse { Inverse }
import ./lu { Lu }
import ./precision { is_exact }
import ./problems { OutOfRange, Singular, TooLarge }
import ./solver { Solver }
import ./update_solving { LongUpdate }
import ./ways { by_cheapest_way }

// A power of two, so scaling by it is exact. Its square fits easily in an F32.
const radix = 65_536

// The mantissa times the radix to the exponent. A product of a million floats would otherwise
// overflow on the way to an ordinary answer. An exact type's exponent is always 0.
pub type Scaled<T: Field> { pub readonly mantissa: T, pub readonly exponent: i128 = 0 }

inline fn Scaled.new(take number: T, exponent: i128 = 0) -> Scaled<T> {
  is_in_range = is_exact<T>() or 1.0 / F64(radix) <= number.magnitude() <= F64(radix)
  scaled = Scaled { mantissa: number, exponent }
  if is_in_range { scaled } else { scaled.brought_in_range() }
}

fn Scaled.brought_in_range(take self) -> Scaled<T> {
  var scaled = self
  if not is_ordinary(scaled.mantissa) { return scaled }

  while scaled.mantissa.magnitude() > F64(radix) { scaled.raise_exponent() }
  while scaled.mantissa.magnitude() < 1.0 / F64(radix) { scaled.lower_exponent() }
  scaled
}

fn Scaled.raise_exponent(edit self) {
  @mantissa = @mantissa.div(T.from_int(radix))
  @exponent += 1
}

fn Scaled.lower_exponent(edit self) {
  @mantissa = @mantissa.mul(T.from_int(radix))
  @exponent -= 1
}

fn is_ordinary<T: Field>(number: T) -> Bool {
  not number.is_zero() and number.magnitude().is_finite()
}

pub fn Scaled.number(self) -> T fails OutOfRange {
  if not is_ordinary(@mantissa) { return @mantissa }

  var scaled = self
  while scaled.exponent != 0 {
    if scaled.exponent > 0 { scaled.lower_exponent() } else { scaled.raise_exponent() }
    if not is_ordinary(scaled.mantissa) { fail OutOfRange {} }
  }

  scaled.mantissa
}

// A determinant is `sign` times e to the `log_magnitude`. If it's zero, they're 0 and -infinity.
pub data LogDeterminant<T: Field> { sign: T, log_magnitude: F64 }

pub fn Scaled.logarithm<T: Field + Float>(self) -> LogDeterminant<T> {
  magnitude = @mantissa.magnitude()
  LogDeterminant {
    sign: if @mantissa.is_zero() { @mantissa } else { @mantissa / T(magnitude) },
    log_magnitude: magnitude.ln() + F64(@exponent) * F64(radix).ln(),
  }
}

pub fn Scaled.times(self, other: Scaled<T>, edit budget: Budget) -> Scaled<T> {
  budget.charge(1)
  if budget.is_dry_run { return self }
  @multiplied(other)
}

inline fn Scaled.multiplied(self, other: Scaled<T>) -> Scaled<T> {
  Scaled.new(@mantissa.mul(other.mantissa), @exponent + other.exponent)
}

pub fn Scaled.power(self, n: Size, edit budget: Budget) -> Scaled<T> {
  require n >= 1

  if n == 1 { return self }
  root = @power(n / 2, edit budget)
  square = root.times(root, edit budget)
  if n % 2 == 0 { square } else { square.times(self, edit budget) }
}

fn Scaled.reciprocal(self, edit budget: Budget) -> Scaled<T> {
  budget.charge(1)
  if budget.is_dry_run { return self }
  Scaled.new(T.from_int(1).div(@mantissa), -@exponent)
}

// Multiplies by -1 to the power `swaps`. That's done even if it's 1, so that a dry run, which
// swaps nothing, is charged the same.
fn Scaled.signed(self, swaps: Int, edit budget: Budget) -> Scaled<T> {
  @times(Scaled { mantissa: T.from_int(if swaps % 2 == 0 { 1 } else { -1 }) }, edit budget)
}

pub fn determinant<T: Field>(form: Form<T>, edit budget: Budget) -> Scaled<T> fails TooLarge {
  if form.as_batch() is some(batch) {
    pivots = batch_solving.pivots(batch, edit budget) catch Singular(_) {
      return Scaled { mantissa: T.from_int(0) }
    }

    if pivots is some(grid) { return of_blocks(grid, edit budget) }
  }

  if LongUpdate.of(form, budget, (edit dry_run) => { _ = factor_by_default(form, edit dry_run) })
        is some(long)
      and long.solve(none, edit budget) is some(solved) {
    return product_of(long.diagonal, edit budget)
      .times(of_lu(solved.core, edit budget), edit budget)
  }

  by_cheapest_way(form, edit budget, (approach, edit same) => {
    var findings = Findings {}
    of_solver(factor(form, approach, edit findings, edit same), edit same)
  }) catch Singular(_) {
    Scaled { mantissa: T.from_int(0) }
  }
}

pub fn of_solver<T: Field>(solver: Solver<T>, edit budget: Budget) -> Scaled<T> {
  match solver.method.value {
    :identity(scale) => product_of(scale, edit budget).power(solver.size, edit budget)
    :diagonal(entries) => product_of(entries, edit budget)
    :dense(lu) => of_lu(lu, edit budget)
    :kronecker(pattern, tile) => {
      of_pattern = of_solver(pattern, edit budget).power(tile.size, edit budget)
      of_pattern.times(of_solver(tile, edit budget).power(pattern.size, edit budget), edit budget)
    }
    :product(factors) => of_each(factors, edit budget)
    :band(band) => of_each(band.pivots(), edit budget)
    :woodbury(w) => of_solver(w.base, edit budget).times(of_lu(w.core, edit budget), edit budget)
    :schur(s) => {
      // Exchanging two blocks moves each row or column of one past each of the other.
      is_odd =
        s.swaps.rows != s.swaps.columns and s.pivot.size % 2 == 1 and s.complement.size % 2 == 1
      total =
        of_solver(s.pivot, edit budget).times(of_solver(s.complement, edit budget), edit budget)
      total.signed(Int(is_odd), edit budget)
    }
    :rotated(rotation, inner) =>
      of_solver(inner, edit budget).signed(Int(rotation.is_odd(solver.size)), edit budget)
    :repeats(blocks) =>
      product_of(blocks.pivots(edit budget), edit budget).signed(blocks.swaps(), edit budget)
    :reduced(inverse) => of_sum(inverse)
    :inverted(inverse) => of_sum(inverse).reciprocal(edit budget)
  }
}

fn of_each<T: Field>(solvers: [Solver<T>], edit budget: Budget) -> Scaled<T> {
  var total = of_solver(solvers[0], edit budget)
  for each in solvers[1..] {
    total = total.times(of_solver(each, edit budget), edit budget)
  }

  total
}

fn of_sum<T: Field>(inverse: Inverse<T>) -> Scaled<T> {
  Scaled { mantissa: inverse.steps.mantissa, exponent: inverse.steps.exponent }
}

fn of_lu<T: Field>(lu: Lu<T>, edit budget: Budget) -> Scaled<T> {
  product_of(lu.pivots(), edit budget).signed(lu.swaps, edit budget)
}

// Each row has a block's pivots and its sign. Joining two halves costs a product and a sign, as it
// does in a tree of blocks.
fn of_blocks<T: Field>(pivots: Grid<T>, edit budget: Budget) -> Scaled<T> {
  size = pivots.columns - 1
  budget.charge(area(pivots.rows, size) + 2 * (pivots.rows - 1))
  if budget.is_dry_run { return Scaled { mantissa: T.from_int(1) } }
  of_packed_blocks(pivots.packed(), size, pivots.rows)
}

fn of_packed_blocks<T: Field>(numbers: [T], size: Size, count: Size) -> Scaled<T> {
  decreases count

  if count <= 1 {
    return of_numbers(numbers[..size]).multiplied(Scaled { mantissa: numbers[size] })
  }

  half = count / 2
  upper = of_packed_blocks(numbers, size, half)
  upper.multiplied(of_packed_blocks(numbers[half * (size + 1)..], size, count - half))
}

pub fn product_of<T: Field>(column: Grid<T>, edit budget: Budget) -> Scaled<T> {
  budget.charge(max(column.rows - 1, 0))
  if budget.is_dry_run or column.rows == 0 { return Scaled { mantissa: T.from_int(1) } }
  of_column(column)
}

fn of_column<T: Field>(column: Grid<T>) -> Scaled<T> {
  if column.as_slice() is some(numbers) { return of_numbers(numbers) }
  if column.rows == 1 { return Scaled<T>.new(column.at(0, 0)) }

  half = column.rows / 2
  of_column(column.row_range(0, half))
    .multiplied(of_column(column.row_range(half, column.rows - half)))
}

// Halves are multiplied together, which keeps exact numbers short for as long as possible.
fn of_numbers<T: Field>(numbers: [T]) -> Scaled<T> {
  require not numbers.is_empty()
  decreases numbers.size

  match numbers {
    [x] => Scaled<T>.new(x)
    [x, y] => Scaled<T>.new(x).multiplied(Scaled<T>.new(y))
    else =>
      of_numbers(numbers[..numbers.size / 2]).multiplied(of_numbers(numbers[numbers.size / 2..]))
  }
}
