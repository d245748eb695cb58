// Where an entry is, in a list that's laid out row by row.

part of grid

proof fn places_are_in_order(rows: Int, columns: Int) {
  claim every i in 0..rows {
    every j in 0..columns {
      at = i * columns + j
      0 <= at < rows * columns and at / columns == i and at % columns == j
    }
  }
}

proof fn is_read_in_order<T: Scalar>(grid: Grid<T>, packed: Grid<T>, rows: Int, columns: Int) {
  require rows >= 0, columns >= 0, rows * columns == grid.rows * grid.columns
  require packed.rows == grid.rows, packed.columns == grid.columns
  require packed.has_entries((i, j) => grid.entry(i, j))
  require packed.rows == 1 or packed.row_step == packed.columns
  require packed.columns == 1 or packed.column_step == 1
  claim every i in 0..rows {
    every j in 0..columns {
      listed = if packed.entries is :flat(list) {
        integer_at(list.value, packed.start + i * columns + j)
      } else {
        0
      }

      listed == grid.nth(i * columns + j)
    }
  }
}
