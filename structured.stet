// Diagonal, low-rank, block and Kronecker matrices that stay compact through sums, products and
// inverses.
//
// Each call that computes takes a `limit`, which is the most numbers that any matrix or array it
// makes may hold. A call that would need more fails with TooLarge, which names the blocking step.

pub module

import ./core/apply { apply, expand }
import ./core/budget { Budget, area, deepest_nesting }
import ./core/chain { cheapest_grouping, multiply_grouped }
import ./core/changing { change }
import ./core/determinant as determinants
import ./core/form { Form, kronecker_entry, kronecker_sum_entry }
import ./core/grid { Grid, dot, integer_at, is_whole, is_worked }
import ./core/layout
import ./core/precision { is_exact }
import ./core/problems
import ./core/product_probes { Watch }
import ./core/products { is_run, kept_accurate, multiply, multiply_carefully }
import ./core/reading { read_entry }
import ./core/solving
import ./core/sums
import ./scalar { Field, Scalar }

pub type Operation = problems.Operation
pub type TooLarge = problems.TooLarge
pub type BadShape = problems.BadShape
pub type Singular = problems.Singular
pub type OutOfRange = problems.OutOfRange
pub type LogDeterminant<T: Field> = determinants.LogDeterminant<T>

// What a call will cost: how many scalars it adds, subtracts, multiplies or divides, a limit that
// it fits in, and the structure of its result.
pub data Estimate { operations: i128, largest: Size, outline: Text }

// A matrix never changes, and copies of it share their numbers.
pub type Matrix<T: Scalar> { form: Form<T> }
  claim @form.depth <= deepest_nesting

// A matrix prints as its structure, such as "rank-2 1000x1000".
pub Matrix<T> is Shown {
  fn text(self) -> Text { @form.outline() }
}

pub fn Matrix.zero(rows: Size, columns: Size) -> Matrix<T> {
  claim result.is_full(rows, columns, (_, _) => 0)

  Matrix { form: Form<T>.zero(rows, columns) }
}

pub fn Matrix.identity(size: Size) -> Matrix<T> {
  claim result.is_full(size, size, (i, j) => if i == j { 1 } else { 0 })

  Matrix { form: Form<T>.unit(size) }
}

pub fn Matrix.diagonal(take entries: List<T>) -> Matrix<T> {
  claim result.is_full(entries.size, entries.size, (i, j) => if i == j {
    integer_at(entries, i)
  } else {
    0
  })

  Matrix { form: Form.diagonal(Grid.column(entries)) }
}

// A matrix with no structure, from its rows.
pub fn Matrix.dense(rows: [List<T>]) -> Matrix<T> fails BadShape {
  claim if succeeds {
    result.is_full(rows.size, rows.first()?.size else 0, (i, j) => cell(rows, i, j))
  }

  Matrix { form: Form.dense(Grid.of_copied_rows(rows, common_size(rows))) }
}

// The sum of the outer products of us[k] and vs[k]. That's U times the transpose of V, where the
// vectors are the columns of U and V.
pub fn Matrix.low_rank(take us: List<List<T>>, take vs: List<List<T>>) -> Matrix<T> fails BadShape {
  claim if succeeds and is_whole<T>() {
    result.is_full(us.first()?.size else 0, vs.first()?.size else 0, (i, j) => {
      range_list(0, us.size).sum(k => cell(us, k, i) * cell(vs, k, j))
    })
  }

  if us.size != vs.size {
    fail BadShape { reason: "can't pair {us.size} left vectors with {vs.size} right ones" }
  }

  (rows, columns) = (common_size(us), common_size(vs))
  (tall, wide) = (Grid.of_rows(us, rows).transposed(), Grid.of_rows(vs, columns))
  proof if is_whole<T>() { is_outer_sum(tall, wide, old us, old vs) }
  Matrix { form: Form.low_rank(tall, wide) }
}

// A matrix of matrices, from its rows of blocks.
pub fn Matrix.blocks(rows: [List<Matrix<T>>]) -> Matrix<T> fails BadShape {
  claim if succeeds and rows.size > 0 and rows[0].size > 0 {
    layout.is_table(result.form, rows.map(row => forms_of(row)), 0, rows[0].size)
  }

  Matrix.nested(layout.block_rows(rows.map(row => forms_of(row))))
}

// The blocks down the diagonal, with zeros elsewhere. They needn't be square.
pub fn Matrix.block_diagonal(blocks: [Matrix<T>]) -> Matrix<T> fails BadShape {
  claim if succeeds and is_whole<T>() { layout.is_block_diagonal(result.form, forms_of(blocks)) }

  Matrix.nested(layout.block_diagonal(forms_of(blocks)))
}

// The Kronecker product, in which each entry of the pattern is replaced by that times the tile.
pub fn Matrix.kronecker(pattern: Matrix<T>, tile: Matrix<T>) -> Matrix<T> fails BadShape {
  claim if succeeds {
    result.is_full(
      pattern.rows() * tile.rows(),
      pattern.columns() * tile.columns(),
      (i, j) => kronecker_entry(pattern.form, tile.form, i, j),
    )
  }

  layout.check_size(area(pattern.rows(), tile.rows()), area(pattern.columns(), tile.columns()))
  Matrix.nested(Form.kronecker(pattern.form, tile.form))
}

// The Kronecker sum A⊗I + I⊗B of two square matrices.
pub fn Matrix.kronecker_sum(a: Matrix<T>, b: Matrix<T>) -> Matrix<T> fails BadShape {
  claim if succeeds {
    result.is_full(
      a.rows() * b.rows(),
      a.rows() * b.rows(),
      (i, j) => kronecker_sum_entry(a.form, b.form, i, j),
    )
  }

  (pattern, tile) = (a.square(), b.square())
  size = area(pattern.rows, tile.rows)
  layout.check_size(size, size)
  Matrix.nested(Form.kronecker_sum(pattern, tile))
}

fn Matrix.nested(take form: Form<T>) -> Matrix<T> fails BadShape {
  if form.depth > deepest_nesting {
    fail BadShape { reason: "a matrix can't be nested more than {deepest_nesting} levels deep" }
  }

  Matrix { form }
}

spec fn cell<T: Scalar>(lists: [List<T>], i: Int, j: Int) -> Int {
  if 0 <= i < lists.size { integer_at(lists[i], j) } else { 0 }
}

proof fn is_outer_sum<T: Scalar>(tall: Grid<T>, wide: Grid<T>, us: [List<T>], vs: [List<T>]) {
  require tall.columns == us.size, tall.has_entries((i, k) => cell(us, k, i))
  require wide.rows == us.size, wide.has_entries((k, j) => cell(vs, k, j))
  claim every i in 0..tall.rows {
    every j in 0..wide.columns {
      dot(tall, wide, i, j, tall.columns)
        == range_list(0, us.size).sum(k => cell(us, k, i) * cell(vs, k, j))
    }
  }
}

fn forms_of<T: Scalar>(matrices: [Matrix<T>]) -> List<Form<T>> { matrices.map(each => each.form) }

fn common_size<T: Scalar>(lists: [List<T>]) -> Size fails BadShape {
  size = lists.first()?.size else 0
  if lists.first_where(list => list.size != size) is some(other) {
    fail BadShape { reason: "one list has {size} entries, and another has {other.size}" }
  }

  size
}

pub fn Matrix.rows(self) -> Size { @form.rows }
pub fn Matrix.columns(self) -> Size { @form.columns }

// How many numbers it holds. A part that appears twice is counted twice.
pub fn Matrix.stored(self) -> i128 { @form.stored }

// An entry of the full matrix, if its scalars are integers. core/form_entries.stet defines it.
pub spec fn Matrix.entry(self, i: Int, j: Int) -> Int { @form.entry(i, j) }

pub spec fn Matrix.is_full(self, rows: Int, columns: Int, entry: fn(Int, Int) -> Int) -> Bool {
  @rows() == rows and @columns() == columns and (not is_whole<T>() or @form.has_entries(entry))
}

spec fn Matrix.has_place(self, row: Int, column: Int) -> Bool {
  0 <= row < @rows() and 0 <= column < @columns()
}

pub fn Matrix.transposed(self) -> Matrix<T> {
  claim result.is_full(@columns(), @rows(), (i, j) => @entry(j, i))

  Matrix { form: @form.transposed() }
}

pub fn Matrix.plus(self, other: Matrix<T>, limit: Size) -> Matrix<T> fails BadShape | TooLarge {
  claim if succeeds { result.stored() <= limit }
  claim if succeeds and is_whole<T>() {
    result.is_full(@rows(), @columns(), (i, j) => @entry(i, j) + other.entry(i, j))
  }

  @check_same_shape(other)
  var budget = Budget.new(:sum, limit)
  Matrix { form: sums.combine(@form, :plus, other.form, edit budget) }
}

pub fn Matrix.minus(self, other: Matrix<T>, limit: Size) -> Matrix<T> fails BadShape | TooLarge {
  claim if succeeds { result.stored() <= limit }
  claim if succeeds and is_whole<T>() {
    result.is_full(@rows(), @columns(), (i, j) => @entry(i, j) - other.entry(i, j))
  }

  @check_same_shape(other)
  var budget = Budget.new(:difference, limit)
  Matrix { form: sums.combine(@form, :minus, other.form, edit budget) }
}

pub fn Matrix.scaled(self, by: T, limit: Size) -> Matrix<T> fails TooLarge {
  claim if succeeds { result.stored() <= limit }
  claim if succeeds and is_whole<T>() {
    result.is_full(@rows(), @columns(), (i, j) => by.as_integer() * @entry(i, j))
  }

  var budget = Budget.new(:scaling, limit)
  Matrix { form: sums.scale(@form, Grid.column([by]), edit budget) }
}

pub fn Matrix.times(self, other: Matrix<T>, limit: Size) -> Matrix<T> fails BadShape | TooLarge {
  claim if succeeds { result.stored() <= limit }
  claim if succeeds and is_whole<T>() {
    result.is_full(
      @rows(),
      other.columns(),
      (i, j) => range_list(0, @columns()).sum(k => @entry(i, k) * other.entry(k, j)),
    )
  }

  @check_meets(other)
  var budget = Budget.new(:product, limit), watch = Watch.on()
  product = multiply(@form, other.form, edit watch, edit budget)
  Matrix { form: kept_accurate(product, [@form, other.form], edit watch, edit budget) }
}

// Multiplies a chain of matrices, grouped in the order that takes the fewest operations.
pub fn Matrix.product(chain: [Matrix<T>], limit: Size) -> Matrix<T> fails BadShape | TooLarge {
  claim if succeeds { result.stored() <= limit }
  claim if succeeds and is_whole<T>() { is_run(result.form, forms_of(chain), 0, chain.size) }

  var budget = Budget.new(:product, limit)
  Matrix { form: multiply_chain(chain, edit budget) }
}

// The order that `product` would choose, as in "(0 (1 2))".
pub fn Matrix.grouping(chain: [Matrix<T>], limit: Size) -> Text fails BadShape | TooLarge {
  "{cheapest_grouping(factors_of(chain), Budget.new(:product, limit))}"
}

// Returns the product with a vector.
pub fn Matrix.apply(self, vector: [T], limit: Size) -> List<T> fails BadShape | TooLarge {
  claim if succeeds {
    result.size == @rows() and max(result.size, vector.size) <= limit
  }

  claim if succeeds and is_whole<T>() {
    every i in 0..@rows() {
      integer_at(result, i)
        == range_list(0, @columns()).sum(k => @entry(i, k) * integer_at(vector, k))
    }
  }

  @check_takes(vector)
  var budget = Budget.new(:application, limit)
  apply(@form, Grid.copied(vector, @columns(), edit budget), edit budget).into_list()
}

pub fn Matrix.inverse<T: Field>(self, limit: Size) -> Matrix<T>
    fails BadShape | Singular | TooLarge {
  claim if succeeds { result.stored() <= limit }

  var budget = Budget.new(:inverse, limit)
  Matrix { form: solving.invert(@square(), edit budget) }
}

// Returns the x for which this matrix times x is b.
pub fn Matrix.solve<T: Field>(self, b: [T], limit: Size) -> List<T>
    fails BadShape | Singular | TooLarge {
  claim if b.size > limit { fails }

  @check_takes(b)
  var budget = Budget.new(:solution, limit)
  solving.solve(@square(), b, edit budget).into_list()
}

// Only a floating-point type fails with OutOfRange.
pub fn Matrix.determinant<T: Field>(self, limit: Size) -> T fails BadShape | OutOfRange | TooLarge {
  var budget = Budget.new(:determinant, limit)
  determinants.determinant(@square(), edit budget).number()
}

// The determinant as a sign and a natural logarithm, since a large matrix's seldom fits in a float.
pub fn Matrix.log_determinant<T: Field + Float>(self, limit: Size) -> LogDeterminant<T>
    fails BadShape | TooLarge {
  var budget = Budget.new(:determinant, limit)
  determinants.determinant(@square(), edit budget).logarithm()
}

// Writes the matrix out in full.
pub fn Matrix.to_rows(self, limit: Size) -> List<List<T>> fails TooLarge {
  claim if @rows() * @columns() > limit { fails }
  claim if succeeds {
    result.size == @rows() and every row in result { row.size == @columns() }
  }

  claim if succeeds and is_whole<T>() {
    every i in 0..@rows() {
      every j in 0..@columns() { result[i][j].as_integer() == @entry(i, j) }
    }
  }

  var budget = Budget.new(:expansion, limit)
  grid = @expanded(edit budget)
  List.filled_by(grid.rows, row => grid.row(row))
}

// Returns one entry. Rows and columns count from 0.
pub fn Matrix.at(self, row: Int, column: Int, limit: Size) -> T fails BadShape | TooLarge {
  claim (fails BadShape) == not @has_place(row, column)
  claim if succeeds and is_whole<T>() { result.as_integer() == @entry(row, column) }

  var budget = Budget.new(:reading, limit)
  @read(row, column, edit budget).at(0, 0)
}

// Returns the matrix that has this value at that entry, and is otherwise the same.
pub fn Matrix.with_entry(self, row: Int, column: Int, value: T, limit: Size) -> Matrix<T>
    fails BadShape | TooLarge {
  claim (fails BadShape) == not @has_place(row, column)
  claim if succeeds { result.stored() <= limit }
  claim if succeeds and is_whole<T>() {
    result.is_full(@rows(), @columns(), (i, j) => if i == row and j == column {
      value.as_integer()
    } else {
      @entry(i, j)
    })
  }

  @check_has(row, column)
  var budget = Budget.new(:change, limit)
  Matrix { form: change(@form, row, column, Grid.column([value]), edit budget) }
}

// Each estimate does none of the arithmetic, and is blocked just as its call would be. But it takes
// every pivot to be usable, so a call that meets a zero or tiny one may go another way.

pub fn Matrix.estimate_plus(self, other: Matrix<T>, limit: Size) -> Estimate
    fails BadShape | TooLarge {
  @check_same_shape(other)
  estimate(:sum, limit, (edit budget) => sums.combine(@form, :plus, other.form, edit budget))
}

pub fn Matrix.estimate_minus(self, other: Matrix<T>, limit: Size) -> Estimate
    fails BadShape | TooLarge {
  @check_same_shape(other)
  estimate(
    :difference,
    limit,
    (edit budget) => sums.combine(@form, :minus, other.form, edit budget),
  )
}

pub fn Matrix.estimate_scaled(self, limit: Size) -> Estimate fails TooLarge {
  estimate(:scaling, limit, (edit budget) => sums.scale(@form, Grid<T>.blank(1, 1), edit budget))
}

pub fn Matrix.estimate_times(self, other: Matrix<T>, limit: Size) -> Estimate
    fails BadShape | TooLarge {
  @check_meets(other)
  var watch = Watch.on()
  estimate(:product, limit, (edit budget) => multiply(@form, other.form, edit watch, edit budget))
}

pub fn Matrix.estimate_product(chain: [Matrix<T>], limit: Size) -> Estimate
    fails BadShape | TooLarge {
  estimate(:product, limit, (edit budget) => multiply_chain(chain, edit budget))
}

pub fn Matrix.estimate_apply(self, limit: Size) -> Estimate fails TooLarge {
  estimate(:application, limit, (edit budget) => {
    Form.dense(apply(@form, Grid<T>.copied([], @columns(), edit budget), edit budget))
  })
}

pub fn Matrix.estimate_inverse<T: Field>(self, limit: Size) -> Estimate
    fails BadShape | Singular | TooLarge {
  estimate(:inverse, limit, (edit budget) => solving.invert(@square(), edit budget))
}

pub fn Matrix.estimate_solve<T: Field>(self, limit: Size) -> Estimate
    fails BadShape | Singular | TooLarge {
  estimate(:solution, limit, (edit budget) => Form.dense(solving.solve(@square(), [], edit budget)))
}

pub fn Matrix.estimate_determinant<T: Field>(self, limit: Size) -> Estimate
    fails BadShape | TooLarge {
  estimate(:determinant, limit, (edit budget) => {
    _ = determinants.determinant(@square(), edit budget)
    Form.dense(Grid<T>.blank(1, 1))
  })
}

pub fn Matrix.estimate_to_rows(self, limit: Size) -> Estimate fails TooLarge {
  estimate(:expansion, limit, (edit budget) => Form.dense(@expanded(edit budget)))
}

pub fn Matrix.estimate_at(self, row: Int, column: Int, limit: Size) -> Estimate
    fails BadShape | TooLarge {
  estimate(:reading, limit, (edit budget) => Form.dense(@read(row, column, edit budget)))
}

pub fn Matrix.estimate_with_entry(self, row: Int, column: Int, limit: Size) -> Estimate
    fails BadShape | TooLarge {
  @check_has(row, column)
  estimate(
    :change,
    limit,
    (edit budget) => change(@form, row, column, Grid<T>.blank(1, 1), edit budget),
  )
}

fn estimate<T: Scalar, E>(
  operation: Operation,
  limit: Size,
  work: fn(edit Budget) -> Form<T> fails E,
) -> Estimate fails E {
  var budget = Budget.new(operation, limit).dry_run()
  form = work(edit budget)
  Estimate { operations: budget.operations, largest: budget.largest, outline: form.outline() }
}

fn multiply_chain<T: Scalar>(chain: [Matrix<T>], edit budget: Budget) -> Form<T>
    fails BadShape | TooLarge {
  claim if succeeds and is_worked<T>(old budget) { is_run(result, forms_of(chain), 0, chain.size) }
  claim if succeeds { result.fits(old budget.limit) }

  factors = factors_of(chain)
  grouping = cheapest_grouping(factors, budget)
  var watch = Watch.on()
  product = multiply_grouped(factors, grouping, edit watch, edit budget) catch blocked {
    // Factors that had to be kept apart may not fit, though another order's do.
    if is_exact<T>() or not watch.has_canceled { fail blocked }
    return multiply_carefully(factors, edit budget)
  }

  // A chain of one factor has met no other check.
  budget.reserve(product.stored, () => "keeping {product.outline()}")
  budget.check_depth(product.depth)
  kept_accurate(product, factors, edit watch, edit budget)
}

fn factors_of<T: Scalar>(chain: [Matrix<T>]) -> List<Form<T>> {
  if chain.is_empty() {
    fail BadShape { reason: "a product of no matrices has no size" }
  }

  for at in 1..chain.size { chain[at - 1].check_meets(chain[at]) }
  forms_of(chain)
}

fn Matrix.expanded(self, edit budget: Budget) -> Grid<T> {
  grid = expand(@form, edit budget)
  budget.reserve(grid.rows, () => "listing the empty rows of {self}")
  grid
}

fn Matrix.read(self, row: Int, column: Int, edit budget: Budget) -> Grid<T> {
  @check_has(row, column)
  budget.reserve(1, () => "keeping an entry")
  read_entry(@form, row, column, edit budget)
}

fn Matrix.square(self) -> Form<T> {
  if @rows() != @columns() {
    fail BadShape { reason: "a {@form.shape()} matrix isn't square" }
  }

  @form
}

fn Matrix.check_meets(self, other: Matrix<T>) {
  if @columns() != other.rows() {
    fail BadShape { reason: "can't multiply {@form.shape()} by {other.form.shape()}" }
  }
}

fn Matrix.check_same_shape(self, other: Matrix<T>) {
  if @rows() != other.rows() or @columns() != other.columns() {
    fail BadShape { reason: "can't combine {@form.shape()} and {other.form.shape()} matrices" }
  }
}

fn Matrix.check_has(self, row: Int, column: Int) {
  if not (0 <= row < @rows() and 0 <= column < @columns()) {
    fail BadShape { reason: "a {@form.shape()} matrix has no entry ({row}, {column})" }
  }
}

fn Matrix.check_takes(self, vector: [T]) {
  if vector.size != @columns() {
    fail BadShape { reason: "a {@form.shape()} matrix can't take a vector of {vector.size}" }
  }
}
