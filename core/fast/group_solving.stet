// Elimination with row pivoting, on a block in each lane. A group is solved while it's in the
// cache, so its factors are never stored.

import cpu/simd512
import ./eliminating { safe_steps }
import ./entrywise { combine_here, try_prepare }
import ./groups { Groups, by_groups, group_room }
import ./machine { Machine, accumulate, lanes }
import ./measuring { larger }
import ./panels { View, unpack }
import ./room { Cell, zero_cells, zeros }

// A pivot that isn't zero can lack a reciprocal if the modulus isn't prime. If a column has grown
// more than `growth` times, lu.stet would exchange it.
pub type BadPivot = zero | no_reciprocal | grown

// `b` has one row.
pub fn solve<M: Machine>(blocks: Groups<M>, b: View<M>, growth: F64, limit: Size) -> List<M>
    fails BadPivot {
  n = blocks.size
  var x = zeros<M>(b.columns, limit)
  x.parallel_chunks(n * lanes, (start, edit part) => {
    group = start / (n * lanes)
    var system = System.of(blocks, group, 1, limit), cells = blocks.part_of(group, b, 0, limit)
    for i in 0..n {
      system.cells[i * system.width + n].copy_from(cells.chunk(i, lanes))
    }

    system.eliminate(growth)
    system.substitute(edit cells)
    unpack(cells, n, edit part)
  })

  x
}

pub fn inverse<M: Machine>(blocks: Groups<M>, growth: F64, limit: Size) -> List<M> fails BadPivot {
  n = blocks.size
  by_groups(blocks.count, group_room(n), limit, (group, edit cells) => {
    var system = System.of(blocks, group, n, limit)
    for i in 0..n {
      system.cells[i * system.width + n + i].fill(M.lane_from_int(1))
    }

    system.eliminate(growth)
    system.substitute(edit cells)
  })
}

// Returns each block's pivots, and then 1 or -1 for an even or odd number of swaps.
pub fn pivots<M: Machine>(blocks: Groups<M>, growth: F64, limit: Size) -> List<M> fails BadPivot {
  n = blocks.size
  var found = zeros<M>(blocks.count * (n + 1), limit)
  found.parallel_chunks((n + 1) * lanes, (start, edit part) => {
    var system = System.of(blocks, start / ((n + 1) * lanes), 0, limit)
    system.eliminate(growth)
    for lane in 0..system.used {
      edit own = part.chunk(lane, n + 1)
      for i in 0..n { own[i] = system.cells[i * n + i][lane] }
      own[n] = M.lane_from_int(if system.is_odd[lane] { -1 } else { 1 })
    }
  })

  found
}

// A group's blocks, with their right-hand sides as further columns.
type System<M: Machine> {
  size: Size,
  width: Size,
  used: Size,
  cells: List<Cell<M>>,
  divisors: List<Cell<M>>,
  is_odd: [Bool; lanes] = [false; lanes],
}

simd fn System.of(blocks: Groups<M>, group: Size, sides: Size, limit: Size) -> System<M> {
  simd512.enable()
  (size, width) = (blocks.size, blocks.size + sides)
  var cells = zero_cells<M>(size * width, limit)
  for i in 0..size {
    for j in 0..size { cells[i * width + j].copy_from(blocks.cell(group, i, j)) }
  }

  divisors = zero_cells<M>(size, limit)
  System { size, width, used: blocks.count_in(group), cells, divisors }
}

// This is Crout's order, in which an entry has all its products subtracted at once. They're the
// same products as lu.stet's, in the same order.
simd fn System.eliminate(edit self, growth: F64) fails BadPivot {
  simd512.enable()
  first = safe_steps(growth) + 1
  bounds = @column_bounds(first, growth)
  for k in 0..@size {
    if k > 0 {
      for i in k..@size { @subtract_products(i, k, 0, k) }
    }

    @bring_up_pivots(k)
    @divisors[k] = @cells[k * @width + k]
    if not try_prepare(edit @divisors[k][..@used]) { fail :no_reciprocal }
    for i in k + 1..@size {
      combine_here(edit @cells[i * @width + k][..], :divide, @divisors[k])
    }

    if k > 0 {
      for j in k + 1..@width { @subtract_products(k, j, 0, k) }
    }

    if k >= first and @has_grown(k, bounds[k + 1 - first..]) { fail :grown }
  }
}

// How large the entries of each column from `first` on may get.
inline fn System.column_bounds(self, first: Int, growth: F64) -> List<[F64; lanes]> {
  var bounds = List<[F64; lanes]>()
  for j in first..@size {
    var found = [0.0; lanes]
    for i in 0..@size {
      cell = @cells[i * @width + j][..]
      for lane in 0..lanes {
        found[lane] = larger(found[lane], cell[lane].lane_magnitude() * growth)
      }
    }

    bounds.push(found)
  }

  bounds
}

// Whether an entry after the pivot in row k is past its bound.
inline fn System.has_grown(self, k: Size, bounds: [[F64; lanes]]) -> Bool {
  var is_past = false
  for at, bound in bounds {
    cell = @cells[k * @width + k + 1 + at][..]
    for lane in 0..@used {
      is_past = is_past | (cell[lane].lane_magnitude() > bound[lane])
    }
  }

  is_past
}

// Finishes the solutions, and copies out their cells row by row.
simd fn System.substitute(edit self, edit solutions: [M]) {
  simd512.enable()
  sides = @width - @size
  for i in reverse 0..@size {
    for side in 0..sides {
      j = @size + side
      @subtract_products(i, j, i + 1, @size - i - 1)
      combine_here(edit @cells[i * @width + j][..], :divide, @divisors[i])
      solutions.chunk(i * sides + side, lanes).copy_from(@cells[i * @width + j])
    }
  }
}

// From entry (i, j), subtracts (i, t) times (t, j) for `count` values of t from `first` on.
inline fn System.subtract_products(edit self, i: Size, j: Size, first: Size, count: Size) {
  width = @width
  var total = @cells[i * width + j]
  row = @cells[i * width + first..][..count]
  top = first * width + j
  cells = @cells[..]
  accumulate(
    edit total[..],
    :minus,
    count,
    (t, lane) => row[t][lane],
    (t, lane) => cells[top + t * width][lane],
  )
  @cells[i * width + j] = total
}

// In each lane, swaps row k with the one that lu.stet's `pivot_row` would choose.
inline fn System.bring_up_pivots(edit self, k: Size) fails BadPivot {
  var largest = [0.0; lanes], rows: [Int; lanes] = [k; lanes]
  for i in k..@size {
    cell = @cells[i * @width + k][..]
    for lane in 0..lanes {
      magnitude = cell[lane].lane_magnitude()
      is_better = (magnitude != 0.0) & (not (largest[lane] >= magnitude))
      largest[lane] = if is_better { magnitude } else { largest[lane] }
      rows[lane] = if is_better { i } else { rows[lane] }
    }
  }

  for lane in 0..@used {
    if largest[lane] == 0.0 { fail :zero }
    if rows[lane] == k { continue }

    @is_odd[lane] = not @is_odd[lane]
    start = rows[lane] * @width
    swap_lane(edit @cells[..start][k * @width..][..@width], edit @cells[start..][..@width], lane)
  }
}

inline fn swap_lane<M: Machine>(edit upper: [Cell<M>], edit lower: [Cell<M>], lane: Size) {
  require upper.size == lower.size, lane < lanes

  for j in 0..upper.size { swap(edit upper[j][lane], edit lower[j][lane]) }
}
