// Many small square blocks of one size, worked a block to each lane.
//
// They're stored in groups of `lanes` blocks. A group has a cell for each entry of a block, row by
// row, and the cell has that entry of every block. The last group may have spare lanes.

import parallel
import cpu/simd512
import ./entrywise { combine }
import ./machine { Machine, accumulate, lanes }
import ./measuring { larger }
import ./panels { View }
import ./room { zeros }

pub data Groups<M: Machine> { entries: [M], size: Size, count: Size, is_transposed: Bool }

pub fn group_room(size: Size) -> Size { size * size * lanes }

pub inline fn Groups.cell(self, group: Size, i: Size, j: Size) -> [M] {
  at = if @is_transposed { j * @size + i } else { i * @size + j }
  @entries.chunk(group * @size * @size + at, lanes)
}

// How many of a group's lanes have a block.
pub fn Groups.count_in(self, group: Size) -> Size { min(lanes, @count - group * lanes) }

// The largest magnitude in any block. The spare lanes may hold anything.
pub fn Groups.largest(self) -> F64 {
  whole = @count / lanes
  var found = measuring.largest(@entries[..whole * group_room(@size)])
  if whole * lanes == @count { return found }

  for cell in @entries.chunk(whole, group_room(@size)).chunks(lanes) {
    found = larger(found, measuring.largest(cell[..@count_in(whole)]))
  }

  found
}

// Returns a group's part of one row of `vectors`, as a cell for each row of a block.
pub fn Groups.part_of(self, group: Size, vectors: View<M>, row: Size, limit: Size) -> List<M> {
  var entries = zeros<M>(@count_in(group) * @size, limit)
  vectors.copy_row(row, group * lanes * @size, edit entries)
  View.of(@size, @count_in(group), entries, 1, @size).all_panels(limit)
}

simd fn Groups.copy_to(self, group: Size, edit cells: [M]) {
  simd512.enable()
  for i in 0..@size {
    for j in 0..@size {
      cells.chunk(i * @size + j, lanes).copy_from(@cell(group, i, j))
    }
  }
}

fn Groups.copy_of(self, group: Size, limit: Size) -> List<M> {
  var cells = zeros<M>(group_room(@size), limit)
  @copy_to(group, edit cells)
  cells
}

// Returns a list that has `room` numbers for each group of that many blocks.
pub inline fn by_groups<M: Machine, E>(
  count: Size,
  room: Size,
  limit: Size,
  fill: pure fn(Size, edit [M]) fails E,
) -> List<M> fails E {
  var entries = zeros<M>(count.ceil_div(lanes) * room, limit)
  entries.parallel_chunks(room, (start, edit part) => fill(start / room, edit part))
  entries
}

// Returns a number for each square block. Two have the same one if they store the same entries in
// the same order, and otherwise almost never.
pub fn fingerprints<M: Machine>(blocks: [View<M>]) -> List<u64> {
  parallel.map(blocks, block => {
    var hash = u64(block.rows)
    for i in 0..block.rows {
      line = block.line(i, 0)
      for j in 0..block.columns {
        bits = line.entries[j * line.step].lane_bits()
        hash = ((hash ^ bits) *% 0x9e37_79b9_7f4a_7c15).rotate_left(29)
      }
    }

    hash
  })
}

// Building a matrix has no limit, since it only copies the caller's numbers.
pub fn pack<M: Machine>(blocks: [View<M>], size: Size) -> List<M> {
  whole: Size = blocks.size.ceil_div(lanes) * group_room(size)
  by_groups(blocks.size, group_room(size), whole, (group, edit cells) => {
    var row = zeros<M>(size, size)
    for lane, block in blocks.chunk_up_to(group, lanes) {
      for i in 0..size {
        block.copy_row(i, 0, edit row)
        edit target = cells.chunk(i, size * lanes)
        for j, entry in row { target[j * lanes + lane] = entry }
      }
    }
  })
}

pub fn Groups.plus(self, other: Groups<M>, limit: Size) -> List<M> {
  by_groups(@count, group_room(@size), limit, (group, edit cells) => {
    @copy_to(group, edit cells)
    combine(edit cells, :add, other.copy_of(group, limit))
  })
}

// Returns a copy that has `value` at one entry of the block diagonal, which has to be in a block.
pub fn Groups.with_entry(self, row: Size, column: Size, value: M, limit: Size) -> List<M> {
  require row / @size == column / @size

  var entries = by_groups<M>(@count, group_room(@size), limit, (group, edit cells) => {
    @copy_to(group, edit cells)
  })

  (block, cell) = (row / @size, row % @size * @size + column % @size)
  entries[block / lanes * group_room(@size) + cell * lanes + block % lanes] = value
  entries
}

// Multiplies each column by the matching entry of the one row of `factors`.
pub fn Groups.columns_scaled(self, factors: View<M>, limit: Size) -> List<M> {
  by_groups(@count, group_room(@size), limit, (group, edit cells) => {
    @copy_to(group, edit cells)
    part = @part_of(group, factors, 0, limit)
    for i in 0..@size { combine(edit cells.chunk(i, part.size), :multiply, part) }
  })
}

pub fn Groups.times(self, other: Groups<M>, limit: Size) -> List<M> {
  columns = Groups { ..other, is_transposed: not other.is_transposed }
  by_groups(@count, group_room(@size), limit, (group, edit cells) => {
    dot_products(@copy_of(group, limit), columns.copy_of(group, limit), @size, edit cells)
  })
}

// Applies the block diagonal to each row of `vectors`, and returns the images as the columns of a
// grid, row by row.
pub fn Groups.apply(self, vectors: View<M>, limit: Size) -> List<M> {
  width = vectors.rows
  room = lanes * @size * width
  var images = zeros<M>(vectors.columns * width, limit)
  images.parallel_chunks(room, (start, edit part) => {
    group = start / room
    rows = @copy_of(group, limit)
    var image = zeros<M>(@size * lanes, limit)
    for k in 0..width {
      dot_products(rows, @part_of(group, vectors, k, limit), @size, edit image)
      for lane in 0..@count_in(group) {
        for i in 0..@size {
          part[(lane * @size + i) * width + k] = image[i * lanes + lane]
        }
      }
    }
  })

  images
}

// Sets a cell for each pair of a row and a column, each of which is `size` cells.
simd fn dot_products<M: Machine>(rows: [M], columns: [M], size: Size, edit cells: [M]) {
  simd512.enable()
  width = columns.size / (size * lanes)
  cells.fill(M.empty_sum())
  for i in 0..size {
    row = rows.chunk(i, size * lanes)
    for j in 0..width {
      column = columns.chunk(j, size * lanes)
      accumulate(
        edit cells.chunk(i * width + j, lanes),
        :plus,
        size,
        (k, lane) => row[k * lanes + lane],
        (k, lane) => column[k * lanes + lane],
      )
    }
  }
}
