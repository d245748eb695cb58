// Moves numbers between grids and the layout that the vector code works in.
//
// A grid is cut into strips of columns, each small enough for the nearest cache, and the cores
// share those out. A strip is copied into panels, one after another. A panel has `lanes` of the
// columns, row by row, and the last panel's spare lanes hold numbers that nothing uses.

import ./machine { Machine, lanes }

// No strip holds more numbers than this, unless the grid that's being made does.
pub const strip_room = 4096

// A run of rows or columns.
pub data Span { first: Size, count: Size }

pub fn Span.all(count: Size) -> Span { Span { first: 0, count } }

// A row or a column, whose entries are `step` apart.
pub data Line<M: Machine> { entries: [M], step: Size }

// A borrowed grid.
pub type View<M: Machine> {
  pub readonly rows: Size,
  pub readonly columns: Size,
  entries: [M],
  row_step: Size,
  column_step: Size,
}

pub fn View.of(
  rows: Size,
  columns: Size,
  entries: [M],
  row_step: Size,
  column_step: Size,
) -> View<M> {
  View { rows, columns, entries, row_step, column_step }
}

// Returns a row, from the given column on.
pub inline fn View.row(self, row: Size, first: Size) -> Line<M> {
  Line { entries: @entries[row * @row_step + first * @column_step..], step: @column_step }
}

pub fn View.strip(self, columns: Span) -> List<M> { @panels(Span.all(@rows), columns) }

pub simd fn View.panels(self, rows: Span, columns: Span) -> List<M> {
  height = rows.count
  var panels = List.filled(height * columns.count.round_up(lanes), M.lane_from_int(0))
  if @row_step == 1 and @column_step > 1 and height > 4 {
    for j in 0..columns.count {
      column = @entries[(columns.first + j) * @column_step + rows.first..][..height]
      edit panel = panels.chunk(j / lanes, height * lanes)
      for i in 0..height { panel[i * lanes + j % lanes] = column[i] }
    }

    return panels
  }

  for i in 0..height {
    row = @row(rows.first + i, columns.first)
    for first in 0..columns.count by lanes {
      edit target = panels[first * height + i * lanes..][..lanes]
      if row.step == 1 and first + lanes <= columns.count {
        target.copy_from(row.entries[first..][..lanes])
      } else if row.step == 0 {
        target.fill(row.entries[0])
      } else {
        for lane in 0..min(lanes, columns.count - first) {
          target[lane] = row.entries[(first + lane) * row.step]
        }
      }
    }
  }

  panels
}

pub fn View.by_columns(self) -> List<M> {
  by_strips(@rows, @columns, 0, columns => @strip(columns))
}

// Copies panels out, column by column, until `entries` is full.
pub fn unpack<M: Machine>(panels: [M], height: Size, edit entries: [M]) {
  if height == 1 { return entries.copy_from(panels[..entries.size]) }

  for j in 0..entries.size / height {
    panel = panels.chunk(j / lanes, height * lanes)
    edit column = entries.chunk(j, height)
    for i in 0..height { column[i] = panel[i * lanes + j % lanes] }
  }
}

// How many columns a strip has, if its panels have up to this many rows.
pub fn strip_width(height: Size) -> Size { max(strip_room / 2 / (height * lanes), 1) * lanes }

// Returns a grid's entries, column by column, given the panels of each strip. `depth` is the most
// rows in any other panels that `strip` makes.
pub inline fn by_strips<M: Machine>(
  rows: Size,
  columns: Size,
  depth: Size,
  strip: pure fn(Span) -> List<M>,
) -> List<M> {
  var entries = List.filled(rows * columns, M.lane_from_int(0))
  entries.parallel_chunks(rows * strip_width(max(rows, depth)), (start, edit part) => {
    unpack(strip(Span { first: start / rows, count: part.size / rows }), rows, edit part)
  })

  entries
}
