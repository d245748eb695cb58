// Copying rows to columns.

import cpu/simd512
import ./machine { Machine }

// Rows are `source_step` apart in the source, and the target's are `target_step` apart.
pub simd fn transpose<M: Machine>(
  source: [M],
  source_step: Size,
  rows: Size,
  columns: Size,
  edit target: [M],
  target_step: Size,
) {
  simd512.enable()

  // The compiler has vector shuffles for floats, but not for records.
  if M.is_modular or rows < 8 or columns < 8 {
    if rows >= columns {
      for j in 0..columns {
        edit line = target[j * target_step..][..rows]
        for i in 0..rows { line[i] = source[i * source_step + j] }
      }
    } else {
      for i in 0..rows {
        line = source[i * source_step..][..columns]
        for j in 0..columns { target[j * target_step + i] = line[j] }
      }
    }

    return
  }

  // The last square each way overlaps the one before it.
  for row in 0..rows by 8 {
    for column in 0..columns by 8 {
      (i, j) = (min(row, rows - 8), min(column, columns - 8))
      transpose_square(
        source[i * source_step + j..],
        source_step,
        edit target[j * target_step + i..],
        target_step,
      )
    }
  }
}

inline fn transpose_square<M: Machine>(
  source: [M],
  source_step: Size,
  edit target: [M],
  target_step: Size,
) {
  require 7 * source_step + 8 <= source.size, 7 * target_step + 8 <= target.size

  var square = [[source[0]; 8]; 8]
  for i in 0..8 {
    row = source[i * source_step..][..8]
    for j in 0..8 { square[i][j] = row[j] }
  }

  for j in 0..8 {
    edit row = target[j * target_step..][..8]
    for i in 0..8 { row[i] = square[i][j] }
  }
}
