// Full rectangles of numbers, which every form of matrix is made from.

part grid_arithmetic, grid_shaping, proofs/grid

import ../scalar { Field, Scalar }
import ./budget { Budget, area }
import ./fast/dots { run_length, stretch_length }
import ./fast/entrywise { Operator, combined, prepared_row }
import ./fast/machine { lanes }
import ./fast/measuring { larger }
import ./fast/multiplying { Summing }
import ./fast/panels { Line, View, strip_room }
import ./problems { TooLarge }

// `joined` holds long rows, each a flat grid, which are read as if they were end to end. That way
// the vectors of a low-rank matrix are shared with the sums that it goes into.
type Entries<T: Scalar> = blank | flat(Frozen<List<T>>) | joined(Frozen<List<Grid<T>>>)

// A view of shared numbers, so transposing one or taking a part of it copies nothing. A grid that
// a dry run made is blank: it has a shape, but no entries to read.
pub type Grid<T: Scalar> {
  pub readonly rows: Size,
  pub readonly columns: Size,
  entries: Entries<T>,
  start: Int = 0,
  row_step: Int,
  column_step: Int = 1,

  // Whether it's the transpose of the grid that was made, however that one's entries are laid out.
  is_flipped: Bool = false,
}
  claim T.has_machine_twin or @entries is not :joined(_)

// Whether the claims about entries apply: these are integers, and their arithmetic is really done.
pub spec fn is_worked<T: Scalar>(budget: Budget) -> Bool { is_whole<T>() and not budget.is_dry_run }

pub spec fn is_whole<T: Scalar>() -> Bool { T.is_integer and not T.has_machine_twin }

pub spec fn Grid.entry(self, row: Int, column: Int) -> Int {
  :flat(list) = @entries else return 0
  integer_at(list.value, @start + row * @row_step + column * @column_step)
}

// An entry by its place in the rows, read one after another.
pub spec fn Grid.nth(self, at: Int) -> Int {
  if @columns == 0 { 0 } else { @entry(at / @columns, at % @columns) }
}

pub spec fn integer_at<T: Scalar>(list: [T], at: Int) -> Int {
  if 0 <= at < list.size { list[at].as_integer() } else { 0 }
}

// The first `count` terms of entry (i, j) of a times b.
pub spec fn dot<T: Scalar>(a: Grid<T>, b: Grid<T>, i: Int, j: Int, count: Int) -> Int {
  range_list(0, count).sum(k => a.entry(i, k) * b.entry(k, j))
}

// Whether each entry is what the function says.
pub spec fn Grid.has_entries(self, entry: fn(Int, Int) -> Int) -> Bool {
  every i in 0..@rows {
    every j in 0..@columns { @entry(i, j) == entry(i, j) }
  }
}

// Wraps numbers that already exist, given row by row.
pub fn Grid.of(rows: Size, columns: Size, take entries: List<T>) -> Grid<T> {
  require entries.size == rows * columns

  Grid { rows, columns, entries: :flat(Frozen.of(entries)), row_step: columns }
}

// Wraps rows, which have to have that many columns.
pub fn Grid.of_rows(take rows: List<List<T>>, columns: Size) -> Grid<T> {
  claim if is_whole<T>() {
    result.rows == rows.size and result.columns == columns and every i in 0..rows.size {
      every j in 0..columns { result.entry(i, j) == integer_at(rows[i], j) }
    }
  }

  if not should_share_rows<T>(rows.size, columns) { return Grid.of_copied_rows(rows, columns) }

  var parts = List<Grid<T>>()
  for row in take rows { parts.push(Grid.of(1, columns, row)) }
  Grid.joined(parts, columns)
}

pub fn Grid.of_copied_rows(rows: [List<T>], columns: Size) -> Grid<T> {
  require rows.all(row => row.size == columns)
  claim result.rows == rows.size and result.columns == columns
  claim every i in 0..rows.size {
    every j in 0..columns { result.entry(i, j) == integer_at(rows[i], j) }
  }

  var entries = List<T>()
  entries.reserve_exact(rows.size * columns)
  for at, row in rows {
    invariant entries.size == at * columns

    // The rows so far are in their places.
    invariant every i in 0..at {
      every j in 0..columns {
        integer_at(entries, i * columns + j) == integer_at(rows[i], j)
      }
    }

    // The next row goes after all of those places.
    proof places_are_in_order(at, columns)
    entries.extend(row)
  }

  Grid.of(rows.size, columns, entries)
}

// Only the vector code reads separate rows as quickly as one list.
fn should_share_rows<T: Scalar>(rows: Size, columns: Size) -> Bool {
  T.has_machine_twin and columns >= 1024 and 0 < rows <= columns / 16
}

fn Grid.joined(take rows: List<Grid<T>>, columns: Size) -> Grid<T> {
  proved require T.has_machine_twin

  Grid { rows: rows.size, columns, entries: :joined(Frozen.of(rows)), row_step: columns }
}

pub fn Grid.column(take entries: List<T>) -> Grid<T> { Grid.of(entries.size, 1, entries) }

pub fn Grid.blank(rows: Size, columns: Size) -> Grid<T> {
  Grid { rows, columns, entries: :blank, row_step: columns }
}

pub fn Grid.is_blank(self) -> Bool { @entries is :blank }

// Every new grid comes from here, apart from those of shortcuts that check the limit first. `make`
// gives the entries row by row, and isn't called in a dry run or if they'd be over the limit.
pub fn Grid.build<T: Scalar, E>(
  rows: Size,
  columns: Size,
  action: Str,
  operations: i128,
  edit budget: Budget,
  make: fn() -> List<T> fails E,
) -> Grid<T> fails TooLarge | E {
  claim if succeeds { result.rows == rows and result.columns == columns }
  claim if rows * columns > old budget.limit { fails }

  budget.reserve(area(rows, columns), () => "{action} a {rows}x{columns} array")
  budget.charge(operations)
  if budget.is_dry_run or rows == 0 or columns == 0 { return Grid<T>.blank(rows, columns) }
  Grid.of(rows, columns, make())
}

// Whether a step on this many numbers should go to the vector code, which takes a while to start,
// and needs some room to work in.
pub fn is_fast<T: Scalar>(numbers: i128, budget: Budget) -> Bool {
  T.has_machine_twin and numbers >= 256 and budget.limit >= strip_room
}

// Builds a grid by the vector code, which makes wide ones, column by column. `make` is told if the
// grid is tall, and then makes its transpose. It's also told the limit.
pub fn Grid.build_fast(
  rows: Size,
  columns: Size,
  action: Str,
  operations: i128,
  edit budget: Budget,
  make: fn(Bool, Size) -> List<T.MachineTwin>,
) -> Grid<T> fails TooLarge {
  claim if succeeds { result.is_within(rows, columns, old budget.limit) }

  (is_tall, limit) = (rows > columns, budget.limit)
  grid = Grid.build(rows, columns, action, operations, edit budget, () => {
    T.from_machine_twins(make(is_tall, limit))
  })

  if is_tall { grid } else { grid.read_by_columns() }
}

// Corrects a new grid whose entries were given column by column.
pub fn Grid.read_by_columns(take self) -> Grid<T> {
  Grid { ..self, row_step: 1, column_step: @rows }
}

pub fn Grid.view(self) -> View<T.MachineTwin> {
  :joined(parts) = @entries
    else return View.of(@rows, @columns, T.as_machine_twins(@packed()), @row_step, @column_step)

  length = parts[0].columns
  lines_are_rows = @row_step != 1 and @column_step <= 1
  by_rows = if lines_are_rows { self } else { @transposed() }
  var lines = List<Line<T.MachineTwin>>()
  for row in 0..by_rows.rows {
    start = @start + row * by_rows.row_step
    part = parts[start / length]
    entries = part.packed()[start % length * part.column_step..]
    lines.push(Line {
      entries: T.as_machine_twins(entries),
      step: by_rows.column_step * part.column_step,
    })
  }

  View { rows: @rows, columns: @columns, lines: :apart(lines), lines_are_rows }
}

// A flat grid's list, from its first entry on.
pub fn Grid.packed(self) -> [T] {
  :flat(entries) = @entries else panic("the grid isn't flat")
  entries.value[@start..]
}

// Builds a grid from a function of the row and the column, which costs `operations_each` a call.
pub inline fn Grid.tabulate(
  rows: Size,
  columns: Size,
  action: Str,
  operations_each: u8,
  edit budget: Budget,
  entry: fn(Size, Size) -> T,
) -> Grid<T> fails TooLarge {
  grid = Grid.build(
    rows,
    columns,
    action,
    area(rows, columns) * operations_each,
    edit budget,
    () => {
      if columns == 1 { return List.filled_by(rows, row => entry(row, 0)) }
      List.filled_by(rows * columns, at => entry(at / columns, at % columns))
    },
  )

  proof places_are_in_order(rows, columns)
  grid
}

// Copies the caller's vector, which a dry run doesn't read.
pub fn Grid.copied(vector: [T], size: Size, edit budget: Budget) -> Grid<T> fails TooLarge {
  claim if succeeds and is_worked<T>(old budget) {
    result.has_entries((i, _) => integer_at(vector, i))
  }

  Grid.build(size, 1, "copying the vector to", 0, edit budget, () => copy vector)
}

pub fn Grid.zeros(rows: Size, columns: Size, edit budget: Budget) -> Grid<T> fails TooLarge {
  claim if succeeds and is_worked<T>(old budget) { result.has_entries((_, _) => 0) }

  Grid.tabulate(rows, columns, "filling", 0, edit budget, (_, _) => T.from_int(0))
}

pub spec fn Grid.is_within(self, rows: Int, columns: Int, limit: Int) -> Bool {
  @rows == rows and @columns == columns and rows * columns <= limit
}

pub fn Grid.size(self) -> i128 { area(@rows, @columns) }

pub inline fn Grid.at(self, row: Int, column: Int) -> read T {
  claim if is_whole<T>() { result.as_integer() == @entry(row, column) }

  at = @start + row * @row_step + column * @column_step
  match @entries {
    :flat(entries) => entries.value[at]
    :joined(parts) => joined_entry(parts.value, at)
    :blank => panic("a dry run read an entry")
  }
}

fn joined_entry<T: Scalar>(parts: [Grid<T>], at: Int) -> read T {
  part = parts[at / parts[0].columns]
  part.packed()[at % part.columns * part.column_step]
}

// Reads a flat grid more quickly than `at` does.
type Flat<T> { entries: [T], row_step: Int, column_step: Int }

inline fn Grid.flat(self) -> Flat<T>? {
  :flat(entries) = @entries else return none
  Flat {
    entries: try entries.slice(@start, entries.value.size),
    row_step: @row_step,
    column_step: @column_step,
  }
}

inline fn Flat.at(self, row: Int, column: Int) -> read T {
  @entries[row * @row_step + column * @column_step]
}

pub fn Grid.row(self, row: Int) -> List<T> {
  claim result.size == @columns
  claim if is_whole<T>() {
    every j in 0..@columns { result[j].as_integer() == @entry(row, j) }
  }

  List.filled_by(@columns, column => @at(row, column))
}

// Returns a column's entries, without copying them if nothing else shares them.
pub fn Grid.into_list(take self) -> List<T> {
  require @columns == 1
  claim result.size == @rows
  claim if is_whole<T>() {
    every i in 0..@rows { result[i].as_integer() == @entry(i, 0) }
  }

  is_whole_list =
    @start == 0 and @row_step == 1 and @entries is :flat(list) and list.value.size == @rows
  if not is_whole_list { return @transposed().row(0) }

  :flat(entries) = take @entries else panic("it was just found to be flat")
  entries.into_owned()
}

// Returns a column's entries, if they're side by side.
pub fn Grid.as_slice(self) -> [T]? {
  require @columns == 1

  if @entries is :flat(_) and @row_step == 1 { @packed()[..@rows] } else { none }
}

pub inline fn Grid.each_in_column(self, visit: fn(T)) {
  if @as_slice() is some(entries) {
    for entry in entries { visit(entry) }
  } else {
    for row in 0..@rows { visit(@at(row, 0)) }
  }
}

pub simd fn Grid.has_zero(self) -> Bool {
  var zeros: u64 = 0
  @each_in_column(entry => { zeros |= u64(entry.is_zero()) })
  zeros != 0
}

// The largest magnitude of an entry, or NaN if it has one.
pub fn Grid.largest(self) -> F64 {
  var found = 0.0

  // A short column is done before the vector code would have started.
  if @columns == 1 and (@rows < 2 * lanes or not T.has_machine_twin) {
    @each_in_column(entry => { found = larger(found, entry.magnitude()) })
    return found
  }

  if @rows > @columns { return @transposed().largest() }
  if @rows == 0 { return 0.0 }
  if T.has_machine_twin { return measuring.largest_in(@view()) }

  for i in 0..@rows {
    for j in 0..@columns { found = larger(found, @at(i, j).magnitude()) }
  }

  found
}

pub fn Grid.is_same(self, other: Grid<T>) -> Bool {
  claim if result and is_whole<T>() {
    @rows == other.rows and @columns == other.columns and @has_entries((i, j) => other.entry(i, j))
  }

  if @rows != other.rows or @columns != other.columns { return false }
  for i in 0..@rows {
    for j in 0..@columns {
      if @at(i, j) != other.at(i, j) { return false }
    }
  }

  true
}

pub fn Grid.transposed(self) -> Grid<T> {
  claim result.has_entries((i, j) => @entry(j, i))

  Grid {
    ..self,
    rows: @columns,
    columns: @rows,
    row_step: @column_step,
    column_step: @row_step,
    is_flipped: not @is_flipped,
  }
}

// Returns the given number of rows, from `first` on.
pub fn Grid.row_range(self, first: Size, count: Size) -> Grid<T> {
  require first + count <= @rows
  claim result.rows == count and result.columns == @columns
  claim result.has_entries((i, j) => @entry(first + i, j))

  Grid { ..self, rows: count, start: @start + first * @row_step }
}

pub fn Grid.column_range(self, first: Size, count: Size) -> Grid<T> {
  claim result.rows == @rows and result.columns == count
  claim result.has_entries((i, j) => @entry(i, first + j))

  @transposed().row_range(first, count).transposed()
}

// Views a square grid's diagonal as a column.
pub fn Grid.diagonal(self) -> Grid<T> {
  require @rows == @columns

  Grid { ..self, columns: 1, row_step: @row_step + @column_step }
}

// Views entries of a whole list's column that are `step` apart as a square, row by row.
pub fn Grid.spaced_square(self, first: Size, size: Size, step: Size) -> Grid<T> {
  Grid { ..self, rows: size, columns: size, start: first, row_step: size * step, column_step: step }
}

// Views a single number as a column of copies.
pub fn Grid.repeated(self, count: Size) -> Grid<T> {
  require @rows == 1
  claim result.has_entries((_, j) => @entry(0, j))

  Grid { ..self, rows: count, row_step: 0 }
}
