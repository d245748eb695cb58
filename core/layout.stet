// Arranging forms as blocks.

part proofs/layout

import random
import ../scalar { Scalar }
import ./batch { Batch, is_dear_to_copy, should_batch }
import ./fast/groups { fingerprints }
import ./fast/machine { lanes }
import ./form { Blocks, Form, Kind }
import ./grid { Grid, is_whole }
import ./problems { BadShape }

pub fn block_diagonal<T: Scalar>(blocks: [Form<T>]) -> Form<T> fails BadShape {
  claim if succeeds and is_whole<T>() { is_block_diagonal(result, blocks) }

  check_size(blocks.sum(block => i128(block.rows)), blocks.sum(block => i128(block.columns)))
  diagonal_tree(blocks, dear_repeats(blocks), may_pack: true)
}

// The same for square blocks that a call has made, which are packed if its limit has room for that.
// Each has numbers of its own, so none is a repeat.
pub fn computed_diagonal<T: Scalar>(blocks: [Form<T>], limit: Size) -> Form<T> {
  has_room = blocks[0].stored * blocks.size.round_up(lanes) <= limit
  diagonal_tree(blocks, List.filled(blocks.size, false), may_pack: has_room)
}

// The tree for that many copies of one block, in a step for each level.
pub fn copies<T: Scalar>(block: Form<T>, count: Size) -> Form<T> {
  copies_and_one_more(block, count).0
}

fn copies_and_one_more<T: Scalar>(block: Form<T>, count: Size) -> (Form<T>, Form<T>) {
  require count >= 1
  decreases count

  if count == 1 { return (block, Form.block_diagonal(block, block)) }

  (half, more) = copies_and_one_more(block, count / 2)
  uneven = Form.block_diagonal(half, more)
  if count % 2 == 0 {
    (Form.block_diagonal(half, half), uneven)
  } else {
    (uneven, Form.block_diagonal(more, more))
  }
}

// Marks each block that packing would copy again, unless there are too few to matter. If half were
// repeats, a sample of this size would have dozens, so distinct blocks needn't all be read.
fn dear_repeats<T: Scalar>(blocks: [Form<T>]) -> List<Bool> {
  var rng = random.new(1)
  one_in = max(blocks.size.isqrt() / 8, 1)
  if repeats_in(blocks.filter(_ => rng.below(one_in) == 0)).has(true) { return repeats_in(blocks) }
  List.filled(blocks.size, false)
}

// Nothing tells whether two blocks share their numbers, so this goes by their entries. To take a
// block for a repeat when it isn't could only cost speed.
fn repeats_in<T: Scalar>(blocks: [Form<T>]) -> List<Bool> {
  var places = List<Size>(), grids = List<Grid<T>>()
  for at, block in blocks {
    if not should_batch<T>(block.rows, blocks.size) or not is_dear_to_copy(block.rows) { continue }
    if block.is_square() and block.kind() is :dense(grid) {
      places.push(at)
      grids.push(grid)
    }
  }

  var is_repeat = List.filled(blocks.size, false), seen = Set<u64>()
  for k, fingerprint in fingerprints(grids.map(grid => grid.view())) {
    is_repeat[places[k]] = not seen.add(fingerprint)
  }

  is_repeat
}

// A run is only packed if at most half of it is repeats, which keeps the batches to about twice the
// numbers that were given.
fn diagonal_tree<T: Scalar>(blocks: [Form<T>], is_repeat: [Bool], may_pack: Bool) -> Form<T> {
  claim if is_whole<T>() { is_block_diagonal(result, blocks) }

  if blocks.size <= 1 { return blocks.first() else Form.zero(0, 0) }
  if may_pack
      and 2 * is_repeat.count(each => each) <= blocks.size
      and as_batch(blocks) is some(batch) {
    return Form.batch(batch)
  }

  half = blocks.size / 2
  upper = diagonal_tree(blocks[..half], is_repeat[..half], may_pack)
  form = Form.block_diagonal(upper, diagonal_tree(blocks[half..], is_repeat[half..], may_pack))
  proof if is_whole<T>() {
    prove every i in 0..form.rows {
      every j in 0..form.columns { form.entry(i, j) == diagonal_entry(blocks, i, j) }
    } by {
      diagonal_splits(blocks, half, i, j)
    }
  }

  form
}

fn as_batch<T: Scalar>(blocks: [Form<T>]) -> Batch<T>? {
  claim if is_whole<T>() { result is none }

  size = blocks[0].rows
  if not should_batch<T>(size, blocks.size) { return none }
  if blocks.any(block => block.rows != size or block.columns != size) { return none }

  grids = blocks.filter_map(block => if block.kind() is :dense(grid) { some(grid) } else { none })
  if grids.size == blocks.size { Batch.of(grids) } else { none }
}

pub fn block_rows<T: Scalar>(rows: [List<Form<T>>]) -> Form<T> fails BadShape {
  claim if succeeds and rows.size > 0 and rows[0].size > 0 {
    is_table(result, rows, 0, rows[0].size)
  }

  top = rows.first() else return Form.zero(0, 0)
  for i, row in rows {
    invariant every r in 0..i { fits(rows[r], top) }

    if row.size != top.size {
      fail BadShape { reason: "row {i} has {row.size} blocks, and row 0 has {top.size}" }
    }

    for j, block in row {
      invariant every c in 0..j {
        row[c].rows == row[0].rows and row[c].columns == top[c].columns
      }

      if block.rows != row[0].rows or block.columns != top[j].columns {
        needed = "{row[0].rows}x{top[j].columns}"
        fail BadShape { reason: "block {j} of row {i} is {block.shape()}, and has to be {needed}" }
      }
    }
  }

  if top.is_empty() { return Form.zero(0, 0) }
  check_size(rows.sum(row => i128(row[0].rows)), top.sum(block => i128(block.columns)))
  tree(rows, 0, top.size)
}

// Arranges the blocks from `first` up to `end` of each row. Rows and columns are halved alike, so
// blocks on the diagonal stay there.
fn tree<T: Scalar>(rows: [List<Form<T>>], first: Size, end: Size) -> Form<T> {
  spec applies = are_regular(rows) and first <= end <= rows[0].size

  claim if applies { is_table(result, rows, first, end) }

  if first == end {
    proof heights_add_up(rows)
    return Form.zero(rows.sum(row => row[0].rows), 0)
  }

  if rows.size == 1 and end - first == 1 { return rows[0][first] }

  half = (rows.size + 1) / 2
  middle = (first + end + 1) / 2
  a = tree(rows[..half], first, middle)
  b = tree(rows[..half], middle, end)
  c = if rows.size == 1 { Form<T>.zero(0, a.columns) } else { tree(rows[half..], first, middle) }
  d = if rows.size == 1 { Form<T>.zero(0, b.columns) } else { tree(rows[half..], middle, end) }
  spec m = Blocks { a, b, c, d }
  form = Form.blocks(a, b, c, d)
  proof if applies { by_quarters(form, m, rows, half, first, middle, end) }
  form
}

pub fn check_size(rows: i128, columns: i128) fails BadShape {
  if max(rows, columns) > Size.largest() {
    fail BadShape { reason: "a {rows}x{columns} matrix has more than 2^56 rows or columns" }
  }
}
