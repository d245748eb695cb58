// Arranging forms as blocks.

import ../scalar { Scalar }
import ./batch { Batch, should_batch }
import ./form { Form }
import ./problems { BadShape }

pub fn block_diagonal<T: Scalar>(blocks: [Form<T>]) -> Form<T> fails BadShape {
  check_size(blocks.sum(block => i128(block.rows)), blocks.sum(block => i128(block.columns)))
  diagonal_tree(blocks)
}

fn diagonal_tree<T: Scalar>(blocks: [Form<T>]) -> Form<T> {
  if blocks.size <= 1 { return blocks.first() else Form.zero(0, 0) }
  if as_batch(blocks) is some(batch) { return Form.batch(batch) }

  half = blocks.size / 2
  Form.block_diagonal(diagonal_tree(blocks[..half]), diagonal_tree(blocks[half..]))
}

fn as_batch<T: Scalar>(blocks: [Form<T>]) -> Batch<T>? {
  size = blocks[0].rows
  if not should_batch<T>(size, blocks.size) { return none }
  if blocks.any(block => block.rows != size or block.columns != size) { return none }

  grids = blocks.filter_map(block => if block.kind() is :dense(grid) { some(grid) } else { none })
  if grids.size == blocks.size { Batch.of(grids) } else { none }
}

pub fn block_rows<T: Scalar>(rows: [List<Form<T>>]) -> Form<T> fails BadShape {
  top = rows.first() else return Form.zero(0, 0)
  for i, row in rows {
    if row.size != top.size {
      fail BadShape { reason: "row {i} has {row.size} blocks, and row 0 has {top.size}" }
    }

    for j, block in row {
      if block.rows != row[0].rows or block.columns != top[j].columns {
        needed = "{row[0].rows}x{top[j].columns}"
        fail BadShape { reason: "block {j} of row {i} is {block.shape()}, and has to be {needed}" }
      }
    }
  }

  if top.is_empty() { return Form.zero(0, 0) }
  check_size(rows.sum(row => i128(row[0].rows)), top.sum(block => i128(block.columns)))
  tree(rows, 0, top.size)
}

// Arranges the blocks from `first` up to `end` of each row. Rows and columns are halved alike, so
// blocks on the diagonal stay there.
fn tree<T: Scalar>(rows: [List<Form<T>>], first: Size, end: Size) -> Form<T> {
  if first == end { return Form.zero(rows.sum(row => row[0].rows), 0) }
  if rows.size == 1 and end - first == 1 { return rows[0][first] }

  half = (rows.size + 1) / 2
  middle = (first + end + 1) / 2
  a = tree(rows[..half], first, middle)
  b = tree(rows[..half], middle, end)
  if rows.size == 1 {
    return Form.blocks(a, b, Form.zero(0, a.columns), Form.zero(0, b.columns))
  }

  Form.blocks(a, b, tree(rows[half..], first, middle), tree(rows[half..], middle, end))
}

pub fn check_size(rows: i128, columns: i128) fails BadShape {
  if max(rows, columns) > Size.largest() {
    fail BadShape { reason: "a {rows}x{columns} matrix has more than 2^56 rows or columns" }
  }
}
