// The full matrices that lists of blocks stand for, and why they can be built by halves.

part of layout

spec fn height<T: Scalar>(blocks: [Form<T>]) -> Int { blocks.sum(block => block.rows) }
spec fn width<T: Scalar>(blocks: [Form<T>]) -> Int { blocks.sum(block => block.columns) }

spec fn diagonal_entry<T: Scalar>(blocks: [Form<T>], i: Int, j: Int) -> Int {
  decreases blocks.size

  if blocks.is_empty() { return 0 }

  match (i < blocks[0].rows, j < blocks[0].columns) {
    (true, true) => blocks[0].entry(i, j)
    (false, false) => diagonal_entry(blocks[1..], i - blocks[0].rows, j - blocks[0].columns)
    else => 0
  }
}

pub spec fn is_block_diagonal<T: Scalar>(form: Form<T>, blocks: [Form<T>]) -> Bool {
  form.is_full(height(blocks), width(blocks), (i, j) => diagonal_entry(blocks, i, j))
}

proof fn diagonal_splits<T: Scalar>(blocks: [Form<T>], half: Int, i: Int, j: Int) {
  require 0 <= half <= blocks.size, i >= 0, j >= 0

  spec top = height(blocks[..half])
  spec left = width(blocks[..half])

  claim diagonal_entry(blocks, i, j) == match (i < top, j < left) {
    (true, true) => diagonal_entry(blocks[..half], i, j)
    (false, false) => diagonal_entry(blocks[half..], i - top, j - left)
    else => 0
  }

  decreases half

  if half > 0 {
    (head, rest) = (blocks[0], blocks[1..])
    if i >= head.rows and j >= head.columns {
      diagonal_splits(rest, half - 1, i - head.rows, j - head.columns)
    }
  }
}

// An entry of the blocks side by side.
spec fn row_entry<T: Scalar>(row: [Form<T>], first: Int, end: Int, i: Int, j: Int) -> Int {
  decreases end - first

  if first < 0 or first >= end or first >= row.size { return 0 }
  if j < row[first].columns {
    row[first].entry(i, j)
  } else {
    row_entry(row, first + 1, end, i, j - row[first].columns)
  }
}

spec fn row_width<T: Scalar>(row: [Form<T>], first: Int, end: Int) -> Int {
  claim result >= 0
  decreases end - first

  if first < 0 or first >= end or first >= row.size {
    0
  } else {
    row[first].columns + row_width(row, first + 1, end)
  }
}

spec fn row_height<T: Scalar>(row: [Form<T>]) -> Int {
  if row.is_empty() { 0 } else { row[0].rows }
}

spec fn total_height<T: Scalar>(rows: [List<Form<T>>]) -> Int {
  claim result >= 0
  decreases rows.size

  if rows.is_empty() { 0 } else { row_height(rows[0]) + total_height(rows[1..]) }
}

// An entry of those rows, one below another.
spec fn table_entry<T: Scalar>(rows: [List<Form<T>>], first: Int, end: Int, i: Int, j: Int) -> Int {
  decreases rows.size

  if rows.is_empty() { return 0 }
  if i < row_height(rows[0]) {
    row_entry(rows[0], first, end, i, j)
  } else {
    table_entry(rows[1..], first, end, i - row_height(rows[0]), j)
  }
}

pub spec fn is_table<T: Scalar>(
  form: Form<T>,
  rows: [List<Form<T>>],
  first: Int,
  end: Int,
) -> Bool {
  rows.size > 0
    and form.is_full(
      total_height(rows),
      row_width(rows[0], first, end),
      (i, j) => table_entry(rows, first, end, i, j),
    )
}

spec fn fits<T: Scalar>(row: [Form<T>], top: [Form<T>]) -> Bool {
  row.size == top.size and every j in 0..row.size {
    row[j].rows == row[0].rows and row[j].columns == top[j].columns
  }
}

spec fn are_regular<T: Scalar>(rows: [List<Form<T>>]) -> Bool {
  rows.size > 0 and every i in 0..rows.size { fits(rows[i], rows[0]) }
}

proof fn row_splits<T: Scalar>(row: [Form<T>], first: Int, middle: Int, end: Int, i: Int, j: Int) {
  require 0 <= first <= middle <= end <= row.size

  spec left = row_width(row, first, middle)

  claim row_width(row, first, end) == left + row_width(row, middle, end)
  claim if j >= 0 {
    row_entry(row, first, end, i, j)
      == if j < left {
        row_entry(row, first, middle, i, j)
      } else {
        row_entry(row, middle, end, i, j - left)
      }
  }

  decreases middle - first

  if first < middle {
    row_splits(row, first + 1, middle, end, i, j - row[first].columns)
  }
}

proof fn columns_split<T: Scalar>(
  rows: [List<Form<T>>],
  top: [Form<T>],
  first: Int,
  middle: Int,
  end: Int,
  i: Int,
  j: Int,
) {
  require 0 <= first <= middle <= end <= top.size,
    j >= 0,
    every r in 0..rows.size { fits(rows[r], top) }

  spec left = row_width(top, first, middle)

  claim table_entry(rows, first, end, i, j)
    == if j < left {
      table_entry(rows, first, middle, i, j)
    } else {
      table_entry(rows, middle, end, i, j - left)
    }

  decreases rows.size

  if not rows.is_empty() {
    row_splits(rows[0], first, middle, end, i, j)
    columns_split(rows[1..], top, first, middle, end, i - row_height(rows[0]), j)
  }
}

proof fn rows_split<T: Scalar>(
  rows: [List<Form<T>>],
  half: Int,
  first: Int,
  end: Int,
  i: Int,
  j: Int,
) {
  require 0 <= half <= rows.size

  spec top = total_height(rows[..half])

  claim total_height(rows) == top + total_height(rows[half..])
  claim if i >= 0 {
    table_entry(rows, first, end, i, j)
      == if i < top {
        table_entry(rows[..half], first, end, i, j)
      } else {
        table_entry(rows[half..], first, end, i - top, j)
      }
  }

  decreases half

  if half > 0 {
    rows_split(rows[1..], half - 1, first, end, i - row_height(rows[0]), j)
  }
}

proof fn heights_add_up<T: Scalar>(rows: [List<Form<T>>]) {
  claim total_height(rows) == rows.sum(row => row_height(row))
  decreases rows.size

  if not rows.is_empty() { heights_add_up(rows[1..]) }
}

proof fn by_quarters<T: Scalar>(
  form: Form<T>,
  m: Blocks<T>,
  rows: [List<Form<T>>],
  half: Int,
  first: Int,
  middle: Int,
  end: Int,
) {
  require are_regular(rows), 0 < half <= rows.size, 0 <= first <= middle <= end <= rows[0].size
  require is_table(m.a, rows[..half], first, middle), is_table(m.b, rows[..half], middle, end)
  require if half == rows.size {
    m.c.rows == 0
  } else {
    is_table(m.c, rows[half..], first, middle) and is_table(m.d, rows[half..], middle, end)
  }

  require m.c.columns == m.a.columns, m.d.columns == m.b.columns
  require form.is_full(
    m.a.rows + m.c.rows,
    m.a.columns + m.b.columns,
    (i, j) => Kind<T>.blocks(m).entry(i, j),
  )
  claim is_table(form, rows, first, end)

  prove every i in 0..form.rows {
    every j in 0..form.columns { form.entry(i, j) == table_entry(rows, first, end, i, j) }
  } by {
    columns_split(rows, rows[0], first, middle, end, i, j)
    rows_split(rows, half, first, middle, i, j)
    rows_split(rows, half, middle, end, i, j - m.a.columns)
  }
}
