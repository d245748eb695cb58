// Full rectangles of numbers, which every form of matrix is made from.

import ../scalar { Field, Scalar }
import ./budget { Budget, area }
import ./fast/dots { run_length }
import ./fast/entrywise { Operator, combined, prepared_row }
import ./fast/multiplying { Summing }
import ./fast/panels { Line, View, strip_room }
import ./problems { TooLarge }

// `joined` holds long rows, each a flat grid, which are read as if they were end to end. That way
// the vectors of a low-rank matrix are shared with the sums that it goes into.
type Entries<T: Scalar> = blank | flat(Frozen<List<T>>) | joined(Frozen<List<Grid<T>>>)

// A view of shared numbers, so transposing one or taking a part of it copies nothing. A grid that
// a dry run made is blank: it has a shape, but no entries to read.
pub type Grid<T: Scalar> {
  pub readonly rows: Size,
  pub readonly columns: Size,
  entries: Entries<T>,
  start: Int = 0,
  row_step: Int,
  column_step: Int = 1,

  // Whether it's the transpose of the grid that was made, however that one's entries are laid out.
  is_flipped: Bool = false,
}

// Wraps numbers that already exist, given row by row.
pub fn Grid.of(rows: Size, columns: Size, take entries: List<T>) -> Grid<T> {
  require entries.size == rows * columns

  Grid { rows, columns, entries: :flat(Frozen.of(entries)), row_step: columns }
}

// Wraps rows, which have to have that many columns.
pub fn Grid.of_rows(take rows: List<List<T>>, columns: Size) -> Grid<T> {
  if not should_share_rows<T>(rows.size, columns) { return Grid.of_copied_rows(rows, columns) }

  var parts = List<Grid<T>>()
  for row in take rows { parts.push(Grid.of(1, columns, row)) }
  Grid.joined(parts, columns)
}

pub fn Grid.of_copied_rows(rows: [List<T>], columns: Size) -> Grid<T> {
  var entries = List<T>()
  entries.reserve_exact(rows.size * columns)
  for row in rows { entries.extend(row) }
  Grid.of(rows.size, columns, entries)
}

// Only the vector code reads separate rows as quickly as one list.
fn should_share_rows<T: Scalar>(rows: Size, columns: Size) -> Bool {
  T.has_machine_twin and columns >= 1024 and 0 < rows <= columns / 16
}

fn Grid.joined(take rows: List<Grid<T>>, columns: Size) -> Grid<T> {
  Grid { rows: rows.size, columns, entries: :joined(Frozen.of(rows)), row_step: columns }
}

pub fn Grid.column(take entries: List<T>) -> Grid<T> { Grid.of(entries.size, 1, entries) }

pub fn Grid.blank(rows: Size, columns: Size) -> Grid<T> {
  Grid { rows, columns, entries: :blank, row_step: columns }
}

// Every new grid comes from here. `make` gives the entries row by row, and isn't called in a dry
// run or if they'd be over the limit.
pub fn Grid.build<T: Scalar, E>(
  rows: Size,
  columns: Size,
  action: Str,
  operations: i128,
  edit budget: Budget,
  make: fn() -> List<T> fails E,
) -> Grid<T> fails TooLarge | E {
  claim if succeeds { result.rows == rows and result.columns == columns }
  claim if rows * columns > old budget.limit { fails }

  budget.reserve(area(rows, columns), () => "{action} a {rows}x{columns} array")
  budget.charge(operations)
  if budget.is_dry_run or rows == 0 or columns == 0 { return Grid<T>.blank(rows, columns) }
  Grid.of(rows, columns, make())
}

// Whether a step on this many numbers should go to the vector code, which takes a while to start,
// and needs some room to work in.
pub fn is_fast<T: Scalar>(numbers: i128, budget: Budget) -> Bool {
  T.has_machine_twin and numbers >= 256 and budget.limit >= strip_room
}

// Builds a grid by the vector code, which makes wide ones, column by column. `make` is told if the
// grid is tall, and then makes its transpose.
pub fn Grid.build_fast(
  rows: Size,
  columns: Size,
  action: Str,
  operations: i128,
  edit budget: Budget,
  make: fn(Bool) -> List<T.MachineTwin>,
) -> Grid<T> fails TooLarge {
  is_tall = rows > columns
  grid = Grid.build(rows, columns, action, operations, edit budget, () => {
    T.from_machine_twins(make(is_tall))
  })

  if is_tall { grid } else { grid.read_by_columns() }
}

// Corrects a new grid whose entries were given column by column.
pub fn Grid.read_by_columns(take self) -> Grid<T> {
  Grid { ..self, row_step: 1, column_step: @rows }
}

pub fn Grid.view(self) -> View<T.MachineTwin> {
  :joined(parts) = @entries
    else return View.of(@rows, @columns, T.as_machine_twins(@packed()), @row_step, @column_step)

  length = parts[0].columns
  lines_are_rows = @row_step != 1 and @column_step <= 1
  by_rows = if lines_are_rows { self } else { @transposed() }
  var lines = List<Line<T.MachineTwin>>()
  for row in 0..by_rows.rows {
    start = @start + row * by_rows.row_step
    part = parts[start / length]
    entries = part.packed()[start % length * part.column_step..]
    lines.push(Line {
      entries: T.as_machine_twins(entries),
      step: by_rows.column_step * part.column_step,
    })
  }

  View { rows: @rows, columns: @columns, lines: :apart(lines), lines_are_rows }
}

// A flat grid's list, from its first entry on.
pub fn Grid.packed(self) -> [T] {
  :flat(entries) = @entries else panic("the grid isn't flat")
  entries.value[@start..]
}

// Builds a grid from a function of the row and the column, which costs `operations_each` a call.
pub fn Grid.tabulate(
  rows: Size,
  columns: Size,
  action: Str,
  operations_each: u8,
  edit budget: Budget,
  entry: fn(Size, Size) -> T,
) -> Grid<T> {
  Grid.build(rows, columns, action, area(rows, columns) * operations_each, edit budget, () => {
    if columns == 1 { return List.filled_by(rows, row => entry(row, 0)) }

    var entries = List<T>()
    entries.reserve(rows * columns)
    for row in 0..rows {
      for column in 0..columns { entries.push(entry(row, column)) }
    }

    entries
  })
}

// Copies the caller's vector, which a dry run doesn't read.
pub fn Grid.copied(vector: [T], size: Size, edit budget: Budget) -> Grid<T> {
  Grid.build(size, 1, "copying the vector to", 0, edit budget, () => copy vector)
}

pub fn Grid.zeros(rows: Size, columns: Size, edit budget: Budget) -> Grid<T> {
  Grid.tabulate(rows, columns, "filling", 0, edit budget, (_, _) => T.from_int(0))
}

pub fn Grid.size(self) -> i128 { area(@rows, @columns) }

pub inline fn Grid.at(self, row: Int, column: Int) -> read T {
  at = @start + row * @row_step + column * @column_step
  match @entries {
    :flat(entries) => entries.value[at]
    :joined(parts) => joined_entry(parts.value, at)
    :blank => panic("a dry run read an entry")
  }
}

fn joined_entry<T: Scalar>(parts: [Grid<T>], at: Int) -> read T {
  part = parts[at / parts[0].columns]
  part.packed()[at % part.columns * part.column_step]
}

// Reads a flat grid more quickly than `at` does.
type Flat<T> { entries: [T], row_step: Int, column_step: Int }

inline fn Grid.flat(self) -> Flat<T>? {
  :flat(entries) = @entries else return none
  Flat {
    entries: try entries.slice(@start, entries.value.size),
    row_step: @row_step,
    column_step: @column_step,
  }
}

inline fn Flat.at(self, row: Int, column: Int) -> read T {
  @entries[row * @row_step + column * @column_step]
}

pub fn Grid.row(self, row: Int) -> List<T> { List.filled_by(@columns, column => @at(row, column)) }

// Returns a column's entries, without copying them if nothing else shares them.
pub fn Grid.into_list(take self) -> List<T> {
  require @columns == 1

  is_whole_list = @row_step == 1 and @entries is :flat(list) and list.value.size == @rows
  if not is_whole_list { return @transposed().row(0) }

  :flat(entries) = take @entries else panic("it was just found to be flat")
  entries.into_owned()
}

// Returns a column's entries, if they're side by side.
pub fn Grid.as_slice(self) -> [T]? {
  require @columns == 1

  if @entries is :flat(_) and @row_step == 1 { @packed()[..@rows] } else { none }
}

pub inline fn Grid.each_in_column(self, visit: fn(T)) {
  if @as_slice() is some(entries) {
    for entry in entries { visit(entry) }
  } else {
    for row in 0..@rows { visit(@at(row, 0)) }
  }
}

pub simd fn Grid.has_zero(self) -> Bool {
  var zeros: u64 = 0
  @each_in_column(entry => { zeros |= u64(entry.is_zero()) })
  zeros != 0
}

pub fn Grid.is_same(self, other: Grid<T>) -> Bool {
  if @rows != other.rows or @columns != other.columns { return false }
  for i in 0..@rows {
    for j in 0..@columns {
      if @at(i, j) != other.at(i, j) { return false }
    }
  }

  true
}

pub fn Grid.transposed(self) -> Grid<T> {
  Grid {
    ..self,
    rows: @columns,
    columns: @rows,
    row_step: @column_step,
    column_step: @row_step,
    is_flipped: not @is_flipped,
  }
}

// Returns the given number of rows, from `first` on.
pub fn Grid.row_range(self, first: Size, count: Size) -> Grid<T> {
  require first + count <= @rows

  Grid { ..self, rows: count, start: @start + first * @row_step }
}

pub fn Grid.column_range(self, first: Size, count: Size) -> Grid<T> {
  @transposed().row_range(first, count).transposed()
}

// Views a square grid's diagonal as a column.
pub fn Grid.diagonal(self) -> Grid<T> {
  require @rows == @columns

  Grid { ..self, columns: 1, row_step: @row_step + @column_step }
}

// Views entries of a whole list's column that are `step` apart as a square, row by row.
pub fn Grid.spaced_square(self, first: Size, size: Size, step: Size) -> Grid<T> {
  Grid { ..self, rows: size, columns: size, start: first, row_step: size * step, column_step: step }
}

// Views a single number as a column of copies.
pub fn Grid.repeated(self, count: Size) -> Grid<T> {
  require @rows == 1

  Grid { ..self, rows: count, row_step: 0 }
}

pub fn Grid.plus(self, other: Grid<T>, edit budget: Budget) -> Grid<T> {
  @entrywise(other, "adding into", :add, edit budget, (x, y) => x.add(y))
}

pub fn Grid.minus(self, other: Grid<T>, edit budget: Budget) -> Grid<T> {
  @entrywise(other, "subtracting into", :subtract, edit budget, (x, y) => x.sub(y))
}

// Multiplies each row by the matching entry of a column.
pub fn Grid.rows_scaled(self, factors: Grid<T>, edit budget: Budget) -> Grid<T> {
  @entrywise(factors.widened(@columns), "scaling", :multiply, edit budget, (x, y) => x.mul(y))
}

pub fn Grid.rows_divided<T: Field>(self, divisors: Grid<T>, edit budget: Budget) -> Grid<T> {
  will_divide = not budget.is_dry_run and @size() <= budget.limit
  prepared = if T.MachineTwin.is_modular and is_fast<T>(@size(), budget) and will_divide {
    Grid.column(T.from_machine_twins(prepared_row(divisors.transposed().view())))
  } else {
    divisors
  }

  @entrywise(prepared.widened(@columns), "dividing", :divide, edit budget, (x, y) => x.div(y))
}

pub fn Grid.reciprocals<T: Field>(self, edit budget: Budget) -> Grid<T> {
  Grid.column([T.from_int(1)]).repeated(@rows).rows_divided(self, edit budget)
}

// Views a column as that many columns of copies.
fn Grid.widened(self, columns: Size) -> Grid<T> { Grid { ..self, columns, column_step: 0 } }

// The vector code goes by `operator`, and the general code by `each_pair`.
inline fn Grid.entrywise(
  self,
  other: Grid<T>,
  action: Str,
  operator: Operator,
  edit budget: Budget,
  each_pair: fn(T, T) -> T,
) -> Grid<T> {
  require @rows == other.rows, @columns == other.columns

  if is_fast<T>(@size(), budget) {
    return Grid<T>.build_fast(@rows, @columns, action, @size(), edit budget, is_tall => {
      (a, b) = if is_tall { (@transposed(), other.transposed()) } else { (self, other) }
      combined(a.view(), operator, b.view())
    })
  }

  if @flat() is some(a) and other.flat() is some(b) {
    return Grid.tabulate(@rows, @columns, action, 1, edit budget, (i, j) => {
      each_pair(a.at(i, j), b.at(i, j))
    })
  }

  Grid.tabulate(@rows, @columns, action, 1, edit budget, (i, j) => {
    each_pair(@at(i, j), other.at(i, j))
  })
}

// Multiplies every entry by the one number in `factor`.
pub fn Grid.scaled(self, factor: Grid<T>, edit budget: Budget) -> Grid<T> {
  @rows_scaled(factor.repeated(@rows), edit budget)
}

pub fn Grid.times(self, other: Grid<T>, edit budget: Budget) -> Grid<T> {
  require @columns == other.rows

  // Only a product that's over the limit could overflow this, and that one is never charged.
  entry_count = min(area(@rows, other.columns), budget.limit)
  operations = entry_count * max(2 * @columns - 1, 0)
  summing = other.summing()
  if is_fast<T>(operations / 4, budget) {
    limit = budget.limit
    return Grid<T>.build_fast(
      @rows,
      other.columns,
      "multiplying into",
      operations,
      edit budget,
      is_tall => {
        (a, b) = if is_tall { (other.transposed(), @transposed()) } else { (self, other) }
        multiplying.product(a.view(), b.view(), summing, limit)
      },
    )
  }

  Grid.build(@rows, other.columns, "multiplying into", operations, edit budget, () => {
    var entries = List.filled(@rows * other.columns, T.from_int(0))
    match summing {
      :in_runs => @multiply_by_dots(other, run_length, edit entries)
      :in_turn if other.column_step == 1 and other.entries is :flat(_) =>
        @multiply_by_rows(other, edit entries)
      :in_turn => @multiply_by_dots(other, max(@columns, 1), edit entries)
    }

    entries
  })
}

// The order in which a product adds its terms, if this grid is on the right.
pub fn Grid.summing(self) -> Summing {
  if @columns >= 16 and not @is_flipped { :in_turn } else { :in_runs }
}

// This suits any layout, and a product with few columns.
fn Grid.multiply_by_dots(self, other: Grid<T>, terms_in_run: Size, edit product: [T]) {
  require terms_in_run > 0

  flat = @flat()
  other_flat = other.flat()
  for first in 0..@columns by terms_in_run {
    end = min(first + terms_in_run, @columns)
    for i in 0..@rows {
      for j in 0..other.columns {
        run = if flat is some(a) and other_flat is some(b) {
          sum_of(first, end, k => a.at(i, k).mul(b.at(k, j)))
        } else {
          sum_of(first, end, k => @at(i, k).mul(other.at(k, j)))
        }

        edit total = product[i * other.columns + j]
        total = if first == 0 { run } else { total.add(run) }
      }
    }
  }
}

inline fn sum_of<T: Scalar>(first: Int, end: Int, term: fn(Int) -> T) -> T {
  var sum = term(first)
  for k in first + 1..end { sum = sum.add(term(k)) }
  sum
}

// Adds up multiples of the other's rows, which have to be packed. The inner loop is vectorized.
simd fn Grid.multiply_by_rows(self, other: Grid<T>, edit product: [T]) {
  entries = other.packed()
  for first in 0..other.columns by run_length {
    count = min(run_length, other.columns - first)
    for i in 0..@rows {
      edit totals = product[i * other.columns + first..][..count]
      for k in 0..@columns {
        factor = @at(i, k)
        row = entries[k * other.row_step + first..][..count]
        if k == 0 {
          for j in 0..count { totals[j] = factor.mul(row[j]) }
        } else {
          for j in 0..count { totals[j] = totals[j].add(factor.mul(row[j])) }
        }
      }
    }
  }
}

// Puts another grid's rows below this one's.
pub fn Grid.above(self, other: Grid<T>, edit budget: Budget) -> Grid<T> {
  require @columns == other.columns

  if @shared_above(other, budget) is some(joined) { return joined.reserved(edit budget) }

  Grid.tabulate(@rows + other.rows, @columns, "joining", 0, edit budget, (i, j) => {
    if i < @rows { @at(i, j) } else { other.at(i - @rows, j) }
  })
}

pub fn Grid.beside(self, other: Grid<T>, edit budget: Budget) -> Grid<T> {
  require @rows == other.rows

  if should_share_rows<T>(@columns + other.columns, @rows)
      and @transposed().shared_above(other.transposed(), budget) is some(joined) {
    return joined.turned().reserved(edit budget)
  }

  Grid.tabulate(@rows, @columns + other.columns, "joining", 0, edit budget, (i, j) => {
    if j < @columns { @at(i, j) } else { other.at(i, j - @columns) }
  })
}

// Joins two grids without copying them, if their rows suit that.
fn Grid.shared_above(self, other: Grid<T>, budget: Budget) -> Grid<T>? {
  if budget.is_dry_run or not should_share_rows<T>(@rows + other.rows, @columns) { return none }
  Grid.joined((try @flat_rows()) + (try other.flat_rows()), @columns)
}

fn Grid.flat_rows(self) -> List<Grid<T>>? {
  :joined(parts) = @entries else return List.filled_by(@rows, row => @row_range(row, 1))
  if @column_step != 1 { return none }

  length = parts[0].columns
  List.filled_by(@rows, row => {
    start = @start + row * @row_step
    parts[start / length].column_range(start % length, @columns)
  })
}

// The room is asked for even though no copy is made, so that only shapes decide what's refused.
fn Grid.reserved(take self, edit budget: Budget) -> Grid<T> {
  budget.reserve(@size(), () => "joining a {@rows}x{@columns} array")
  self
}

// Reads the same entries, row by row, as a grid of another shape.
pub fn Grid.reshaped(self, rows: Size, columns: Size, edit budget: Budget) -> Grid<T> {
  require area(rows, columns) == @size()

  // The room is asked for even if no copy is made, so that only shapes decide what's refused.
  budget.reserve(@size(), () => "reshaping a {@rows}x{@columns} array")
  is_in_order = (@rows == 1 or @row_step == @columns) and (@columns == 1 or @column_step == 1)
  packed = if is_in_order and @entries is not :joined(_) {
    self
  } else if @rows > @columns and is_fast<T>(@size(), budget) {
    Grid<T>.build_fast(
      @rows,
      @columns,
      "reshaping",
      0,
      edit budget,
      _ => @transposed().view().by_columns(),
    )
  } else {
    Grid<T>.tabulate(@rows, @columns, "reshaping", 0, edit budget, (i, j) => @at(i, j))
  }

  Grid { ..packed, rows, columns, row_step: columns, column_step: 1, is_flipped: false }
}

pub fn Grid.with_rows(self, rows: Size, edit budget: Budget) -> Grid<T> {
  budget.reserve(@size(), () => "reshaping a {@rows}x{@columns} array")
  @reshaped(rows, Int(@size()) / rows, edit budget)
}

// The transpose, which a product then treats as a grid that was made that way.
pub fn Grid.turned(self) -> Grid<T> { Grid { ..@transposed(), is_flipped: false } }

// Treats each run of `width` columns as one cell, and transposes the cells.
pub fn Grid.cells_transposed(self, width: Size, edit budget: Budget) -> Grid<T> {
  require width > 0, @columns % width == 0

  Grid.build(@columns / width, @rows * width, "regrouping", 0, edit budget, () => {
    var entries = List<T>()
    entries.reserve(@rows * @columns)
    for first in 0..@columns by width {
      for row in 0..@rows {
        for column in first..first + width { entries.push(@at(row, column)) }
      }
    }

    entries
  })
}
