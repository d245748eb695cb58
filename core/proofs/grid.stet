// Where an entry is, in a list that's laid out row by row.

part of grid

proof fn places_are_in_order(rows: Int, columns: Int) {
  claim every i in 0..rows {
    every j in 0..columns {
      at = i * columns + j
      0 <= at < rows * columns and at / columns == i and at % columns == j
    }
  }
}

proof fn span_of_row(row: Int, first: Int, count: Int, width: Int) {
  require row >= 0, first >= 0, count > 0, first + count <= width
  claim every at: Size {
    is_inside = row * width + first <= at < row * width + first + count
    is_inside == (at / width == row and first <= at % width < first + count)
      and if is_inside { at % width == at - row * width } else { true }
  }
}
