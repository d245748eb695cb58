// Moves numbers between grids and the layout that the vector code works in.
//
// A grid is cut into strips of columns, each small enough for the nearest cache, and the cores
// share those out. A strip is copied into panels, one after another. A panel has `lanes` of the
// columns, row by row, and the last panel's spare lanes hold numbers that nothing uses.

import cpu/simd512
import ./machine { Machine, lanes }
import ./room { zeros }
import ./transposing { transpose }

// No strip holds more numbers than this, unless the grid that's being made does.
pub const strip_room = 4096

// A run of rows or columns.
pub data Span { first: Size, count: Size }

pub fn Span.all(count: Size) -> Span { Span { first: 0, count } }
pub fn Span.end(self) -> Size { @first + @count }
pub inline fn Span.of<T>(self, items: [T]) -> [T] { items[@first..][..@count] }

// A row or a column, whose entries are `step` apart.
pub data Line<M: Machine> { entries: [M], step: Size }

// A grid's rows or columns start at even distances in one list, or else each is in a list of its
// own.
pub type Lines<M: Machine> = spaced(Line<M>, Size) | apart(List<Line<M>>)

// A borrowed grid, which is read a line at a time.
pub data View<M: Machine> { rows: Size, columns: Size, lines: Lines<M>, lines_are_rows: Bool }

pub fn View.of(
  rows: Size,
  columns: Size,
  entries: [M],
  row_step: Size,
  column_step: Size,
) -> View<M> {
  lines_are_rows = not (row_step == 1 and column_step > 1 and rows > 1)
  (step, distance) = if lines_are_rows { (column_step, row_step) } else { (row_step, column_step) }
  View { rows, columns, lines: :spaced(Line { entries, step }, distance), lines_are_rows }
}

// Returns a line, from its entry `first` on.
pub inline fn View.line(self, at: Size, first: Size) -> Line<M> {
  match @lines {
    :spaced(line, distance) => Line {
      entries: line.entries[at * distance + first * line.step..],
      step: line.step,
    }
    :apart(lines) => Line {
      entries: lines[at].entries[first * lines[at].step..],
      step: lines[at].step,
    }
  }
}

pub fn View.copy_row(self, row: Size, first: Size, edit target: [M]) {
  if @lines_are_rows {
    line = @line(row, first)
    if line.step == 1 { return target.copy_from(line.entries[..target.size]) }
    for j in 0..target.size { target[j] = line.entries[j * line.step] }
  } else {
    for j in 0..target.size { target[j] = @line(first + j, row).entries[0] }
  }
}

pub fn View.transposed(take self) -> View<M> {
  match @lines {
    :spaced(line, distance) if @lines_are_rows =>
      View.of(@columns, @rows, line.entries, line.step, distance)
    else => View {
      rows: @columns,
      columns: @rows,
      lines: @lines,
      lines_are_rows: not @lines_are_rows,
    }
  }
}

// Some columns of each row, which are only copied if they aren't side by side already.
pub type Rows<M: Machine> { borrowed: List<[M]> = [], copied: List<M> = [], length: Size }

pub fn View.rows_in(self, columns: Span, limit: Size) -> Rows<M> {
  length = columns.count
  var borrowed = List<[M]>()
  borrowed.reserve(@rows)
  while @lines_are_rows and borrowed.size < @rows {
    row = @line(borrowed.size, columns.first)
    if row.step != 1 { break }
    borrowed.push(row.entries[..length])
  }

  if borrowed.size == @rows { return Rows { borrowed, length } }

  var copied = zeros<M>(@rows * length, limit)
  if not @lines_are_rows and @lines is :spaced(_, distance) {
    transpose(@line(columns.first, 0).entries, distance, length, @rows, edit copied, length)
  } else {
    for i in 0..@rows { @copy_row(i, columns.first, edit copied.chunk(i, length)) }
  }

  Rows { copied, length }
}

pub fn Rows.slices(self) -> List<[M]> {
  if @copied.is_empty() { @borrowed } else { @copied.chunks(@length).list() }
}

pub fn View.all_panels(self, limit: Size) -> List<M> { @strip(Span.all(@columns), limit) }

pub fn View.strip(self, columns: Span, limit: Size) -> List<M> {
  @panels(Span.all(@rows), columns, limit)
}

pub simd fn View.panels(self, rows: Span, columns: Span, limit: Size) -> List<M> {
  simd512.enable()
  height = rows.count
  var panels = zeros<M>(height * columns.count.round_up(lanes), limit)
  if not @lines_are_rows {
    for first in 0..columns.count by lanes {
      count = min(lanes, columns.count - first)
      edit panel = panels[first * height..]
      if @lines is :spaced(_, distance) {
        transpose(
          @line(columns.first + first, rows.first).entries,
          distance,
          count,
          height,
          edit panel,
          lanes,
        )
      } else {
        for lane in 0..count {
          column = @line(columns.first + first + lane, rows.first)
          for i in 0..height { panel[i * lanes + lane] = column.entries[i * column.step] }
        }
      }
    }

    return panels
  }

  for i in 0..height {
    row = @line(rows.first + i, columns.first)
    for first in 0..columns.count by lanes {
      edit target = panels[first * height + i * lanes..][..lanes]
      if row.step == 1 and first + lanes <= columns.count {
        target.copy_from(row.entries[first..][..lanes])
      } else if row.step == 0 {
        target.fill(row.entries[0])
      } else {
        for lane in 0..min(lanes, columns.count - first) {
          target[lane] = row.entries[(first + lane) * row.step]
        }
      }
    }
  }

  panels
}

pub fn View.by_columns(self, limit: Size) -> List<M> {
  by_strips(@rows, @columns, 0, limit, columns => @strip(columns, limit))
}

// Copies panels out, column by column, until `entries` is full.
pub fn unpack<M: Machine>(panels: [M], height: Size, edit entries: [M]) {
  if height == 1 { return entries.copy_from(panels[..entries.size]) }

  for start in 0..entries.size by height * lanes {
    columns = min(lanes, (entries.size - start) / height)
    transpose(panels[start..], lanes, height, columns, edit entries[start..], height)
  }
}

// How many columns a strip has, if its panels have up to this many rows.
pub fn strip_width(height: Size) -> Size {
  // Its panels fit in `strip_room`, or else it's just one panel wide.
  claim result > 0 and result % lanes == 0 and height * result <= max(strip_room, height * lanes)

  max(strip_room / 2 / (height * lanes), 1) * lanes
}

// Returns a grid's entries, column by column, given the panels of each strip. `depth` is the most
// rows in any other panels that `strip` makes.
pub inline fn by_strips<M: Machine>(
  rows: Size,
  columns: Size,
  depth: Size,
  limit: Size,
  strip: pure fn(Span) -> List<M>,
) -> List<M> {
  var entries = zeros<M>(rows * columns, limit)
  entries.parallel_chunks(rows * strip_width(max(rows, depth)), (start, edit part) => {
    unpack(strip(Span { first: start / rows, count: part.size / rows }), rows, edit part)
  })

  entries
}
