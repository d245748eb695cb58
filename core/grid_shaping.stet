// Joining grids, and reading their entries in other shapes.

part of grid

// Puts another grid's rows below this one's.
pub fn Grid.above(self, other: Grid<T>, edit budget: Budget) -> Grid<T> fails TooLarge {
  require @columns == other.columns
  claim if succeeds {
    result.is_within(@rows + other.rows, @columns, old budget.limit)
  }

  claim if succeeds and is_worked<T>(old budget) {
    result.has_entries((i, j) => if i < @rows { @entry(i, j) } else { other.entry(i - @rows, j) })
  }

  if @shared_above(other, budget) is some(joined) { return joined.reserved(edit budget) }

  Grid.tabulate(@rows + other.rows, @columns, "joining", 0, edit budget, (i, j) => {
    if i < @rows { @at(i, j) } else { other.at(i - @rows, j) }
  })
}

pub fn Grid.beside(self, other: Grid<T>, edit budget: Budget) -> Grid<T> fails TooLarge {
  require @rows == other.rows
  claim if succeeds {
    result.is_within(@rows, @columns + other.columns, old budget.limit)
  }

  claim if succeeds and is_worked<T>(old budget) {
    result.has_entries((i, j) => if j < @columns {
      @entry(i, j)
    } else {
      other.entry(i, j - @columns)
    })
  }

  if should_share_rows<T>(@columns + other.columns, @rows)
      and @transposed().shared_above(other.transposed(), budget) is some(joined) {
    return joined.turned().reserved(edit budget)
  }

  Grid.tabulate(@rows, @columns + other.columns, "joining", 0, edit budget, (i, j) => {
    if j < @columns { @at(i, j) } else { other.at(i, j - @columns) }
  })
}

// Puts that many grids of one shape above one another. A dry run only needs the first.
pub fn Grid.stacked(parts: [Grid<T>], count: Size, edit budget: Budget) -> Grid<T> fails TooLarge {
  height = parts[0].rows
  Grid.tabulate(count * height, parts[0].columns, "joining", 0, edit budget, (i, j) => {
    parts[i / height].at(i % height, j)
  })
}

// Returns a column that has this grid's one number in that row, and zeros in the others.
pub fn Grid.among_zeros(self, rows: Size, row: Size, edit budget: Budget) -> Grid<T>
    fails TooLarge {
  claim if succeeds { result.is_within(rows, 1, old budget.limit) }
  claim if succeeds and is_worked<T>(old budget) {
    result.has_entries((i, _) => if i == row { @entry(0, 0) } else { 0 })
  }

  Grid.tabulate(rows, 1, "filling", 0, edit budget, (i, _) => {
    if i == row { @at(0, 0) } else { T.from_int(0) }
  })
}

// Returns a copy that has the one number of `value` at that entry.
pub fn Grid.with_entry(
  self,
  row: Size,
  column: Size,
  value: Grid<T>,
  edit budget: Budget,
) -> Grid<T> fails TooLarge {
  claim if succeeds { result.is_within(@rows, @columns, old budget.limit) }
  claim if succeeds and is_worked<T>(old budget) {
    result.has_entries((i, j) => if i == row and j == column {
      value.entry(0, 0)
    } else {
      @entry(i, j)
    })
  }

  Grid.tabulate(@rows, @columns, "copying", 0, edit budget, (i, j) => {
    if i == row and j == column { value.at(0, 0) } else { @at(i, j) }
  })
}

// Joins two grids without copying them, if their rows suit that.
fn Grid.shared_above(self, other: Grid<T>, budget: Budget) -> Grid<T>? {
  if budget.is_dry_run or not should_share_rows<T>(@rows + other.rows, @columns) { return none }
  Grid.joined((try @flat_rows()) + (try other.flat_rows()), @columns)
}

fn Grid.flat_rows(self) -> List<Grid<T>>? {
  claim if result is some(rows) { rows.size == @rows }

  :joined(parts) = @entries else return List.filled_by(@rows, row => @row_range(row, 1))
  if @column_step != 1 { return none }

  length = parts[0].columns
  List.filled_by(@rows, row => {
    start = @start + row * @row_step
    parts[start / length].column_range(start % length, @columns)
  })
}

// The room is asked for even though no copy is made, so that only shapes decide what's refused.
fn Grid.reserved(take self, edit budget: Budget) -> Grid<T> {
  budget.reserve(@size(), () => "joining a {@rows}x{@columns} array")
  self
}

// Reads the same entries, row by row, as a grid of another shape.
pub fn Grid.reshaped(self, rows: Size, columns: Size, edit budget: Budget) -> Grid<T>
    fails TooLarge {
  require area(rows, columns) == @size()
  claim if succeeds { result.is_within(rows, columns, old budget.limit) }
  claim if succeeds and is_worked<T>(old budget) {
    result.has_entries((i, j) => @nth(i * columns + j))
  }

  // The room is asked for even if no copy is made, so that only shapes decide what's refused.
  budget.reserve(@size(), () => "reshaping a {@rows}x{@columns} array")
  is_in_order = (@rows == 1 or @row_step == @columns) and (@columns == 1 or @column_step == 1)
  packed = if is_in_order and @entries is not :joined(_) {
    self
  } else if @rows > @columns and is_fast<T>(@size(), budget) {
    Grid<T>.build_fast(
      @rows,
      @columns,
      "reshaping",
      0,
      edit budget,
      (_, limit) => @transposed().view().by_columns(limit),
    )
  } else {
    Grid<T>.tabulate(@rows, @columns, "reshaping", 0, edit budget, (i, j) => @at(i, j))
  }

  proof if is_worked<T>(budget) { is_read_in_order(self, packed, rows, columns) }
  Grid { ..packed, rows, columns, row_step: columns, column_step: 1, is_flipped: false }
}

pub fn Grid.with_rows(self, rows: Size, edit budget: Budget) -> Grid<T> {
  budget.reserve(@size(), () => "reshaping a {@rows}x{@columns} array")
  @reshaped(rows, Int(@size()) / rows, edit budget)
}

// The transpose, which a product then treats as a grid that was made that way.
pub fn Grid.turned(self) -> Grid<T> {
  claim result.has_entries((i, j) => @entry(j, i))

  Grid { ..@transposed(), is_flipped: false }
}

// Treats each run of `width` columns as one cell, and transposes the cells.
pub fn Grid.cells_transposed(self, width: Size, edit budget: Budget) -> Grid<T> fails TooLarge {
  require width > 0, @columns % width == 0
  claim if succeeds {
    result.is_within(@columns / width, @rows * width, old budget.limit)
  }

  claim if succeeds and is_worked<T>(old budget) {
    result.has_entries((i, j) => @entry(j / width, i * width + j % width))
  }

  Grid.build(@columns / width, @rows * width, "regrouping", 0, edit budget, () => {
    var entries = List<T>()
    entries.reserve(@rows * @columns)
    for cell in 0..@columns / width {
      invariant entries.size == cell * (@rows * width)
      invariant if is_whole<T>() {
        every i in 0..cell {
          every j in 0..@rows * width {
            integer_at(entries, i * (@rows * width) + j) == @entry(j / width, i * width + j % width)
          }
        }
      }

      // The next cells go after all those that are in place.
      proof places_are_in_order(cell, @rows * width)
      @add_cells(cell * width, width, edit entries)
    }

    entries
  })
}

// Adds `width` columns of each row to a list.
inline fn Grid.add_cells(self, first: Size, width: Size, edit entries: List<T>) {
  require width > 0
  spec start = old entries.size

  claim entries.size == start + @rows * width
  claim every at in 0..start { integer_at(entries, at) == integer_at(old entries, at) }
  claim if is_whole<T>() {
    every j in 0..@rows * width {
      integer_at(entries, start + j) == @entry(j / width, first + j % width)
    }
  }

  var row: Size = 0, column: Size = 0
  for done in 0..@rows * width {
    invariant entries.size == start + done and done == row * width + column and column < width
    invariant if is_whole<T>() {
      every j in 0..done {
        integer_at(entries, start + j) == @entry(j / width, first + j % width)
      }
    }

    entries.push(@at(row, first + column))
    (row, column) = if column + 1 == width { (row + 1, 0) } else { (row, column + 1) }
  }
}
