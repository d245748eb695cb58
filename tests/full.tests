// Full matrices, worked by the textbook's methods. This is the model that the package is compared
// with, so it calls none of the package's matrix code.

import ../scalar { Field, Scalar }

pub data Full<T: Scalar> { rows: Size, columns: Size, cells: List<List<T>> }

pub fn Full.by(rows: Size, columns: Size, cell: fn(Int, Int) -> T) -> Full<T> {
  Full { rows, columns, cells: List.filled_by(rows, i => List.filled_by(columns, j => cell(i, j))) }
}

pub fn Full.diagonal(entries: [T]) -> Full<T> {
  Full.by(entries.size, entries.size, (i, j) => if i == j { entries[i] } else { T.from_int(0) })
}

pub fn Full.identity(size: Size) -> Full<T> { Full.diagonal(List.filled(size, T.from_int(1))) }

pub fn Full.transposed(self) -> Full<T> { Full.by(@columns, @rows, (i, j) => @cells[j][i]) }

pub fn Full.with_entry(self, row: Int, column: Int, value: T) -> Full<T> {
  Full.by(@rows, @columns, (i, j) => if i == row and j == column { value } else { @cells[i][j] })
}

pub fn Full.times(self, other: Full<T>) -> Full<T> {
  Full.by(@rows, other.columns, (i, j) => {
    var total = T.from_int(0)
    for k in 0..@columns { total = total.add(@cells[i][k].mul(other.cells[k][j])) }
    total
  })
}

pub fn Full.apply(self, vector: [T]) -> List<T> {
  @times(Full.by(vector.size, 1, (i, _) => vector[i])).cells.map(row => row[0])
}

pub fn Full.kronecker(self, tile: Full<T>) -> Full<T> {
  Full.blocks(@cells.map(row => row.map(factor => tile.scaled(factor))))
}

pub fn Full.scaled(self, factor: T) -> Full<T> {
  Full.by(@rows, @columns, (i, j) => @cells[i][j].mul(factor))
}

pub fn Full.blocks(rows: [List<Full<T>>]) -> Full<T> {
  var cells = List<List<T>>()
  for row in rows {
    for i in 0..row[0].rows { cells.push(row.flat_map(block => block.cells[i])) }
  }

  Full { rows: cells.size, columns: rows[0].sum(block => block.columns), cells }
}

pub fn Full.plus(self, other: Full<T>) -> Full<T> {
  Full.by(@rows, @columns, (i, j) => @cells[i][j].add(other.cells[i][j]))
}

pub fn Full.minus(self, other: Full<T>) -> Full<T> { @plus(other.scaled(T.from_int(-1))) }

// Gauss-Jordan elimination. Returns the determinant, and the inverse if there is one.
pub fn Full.eliminated<T: Field>(self) -> (T, Full<T>?) {
  n = @rows
  identity = Full<T>.identity(n)
  var rows = List.filled_by(n, i => @cells[i] + identity.cells[i])
  var determinant = T.from_int(1)
  for k in 0..n {
    below = rows[k..].find_where(row => not row[k].is_zero()) else return (T.from_int(0), none)
    rows.swap(k, k + below)
    pivot = copy rows[k][k]
    determinant = determinant.mul(pivot).mul(T.from_int(if below == 0 { 1 } else { -1 }))
    unit = rows[k].map(x => x.div(pivot))
    for edit row in rows {
      row = List.filled_by(2 * n, j => row[j].sub(row[k].mul(unit[j])))
    }

    rows[k] = unit
  }

  (determinant, Full.by(n, n, (i, j) => rows[i][n + j]))
}
