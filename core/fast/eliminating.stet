// The heavy steps of lu.stet, on a square of factors that's stored row by row.

import cpu/simd512
import ./entrywise { prepare }
import ./machine { Machine, accumulate, lanes }
import ./panels { View, by_strips }
import ./room { zeros }

// How many steps can't make a column that many times as large, since each at most doubles it.
pub fn safe_steps(growth: F64) -> Size { growth.log2().to_int_clamped(0, Size.largest()) }

// Puts the rows of a solution back in order, after those pairs of columns were swapped.
pub fn put_back<T>(edit x: [T], width: Size, exchanges: [(Size, Size)]) {
  for (first, second) in reverse exchanges {
    for j in 0..width { x.swap(first * width + j, second * width + j) }
  }
}

// Clears column k below the pivot, and leaves the multipliers there.
pub simd fn eliminate_below<M: Machine>(edit entries: [M], n: Size, k: Size) {
  require k + 1 < n

  simd512.enable()
  var pivot = [entries[k * n + k]]
  prepare(edit pivot[..])
  entries.edit_split((k + 1) * n, (edit above, edit below) => {
    source = above[k * n + k + 1..]
    for start in 0..below.size by n {
      multiplier = below[start + k].lane_div(pivot[0])
      below[start + k] = multiplier
      edit target = below[start + k + 1..][..source.size]
      for j in 0..source.size {
        target[j] = target[j].lane_sub(multiplier.lane_mul(source[j]))
      }
    }
  })
}

// The parts of lu.stet's Lu.
pub type Triangles<M: Machine> {
  factors: [M],
  order: [Size],
  exchanges: [(Size, Size)],
  divisors: List<M>,
}

pub fn Triangles.of(factors: [M], order: [Size], exchanges: [(Size, Size)]) -> Triangles<M> {
  var divisors = List.filled_by(order.size, i => factors[i * order.size + i])
  prepare(edit divisors)
  Triangles { factors, order, exchanges, divisors }
}

// Returns the solution for each column of b, one after another.
pub fn Triangles.solve(self, b: View<M>, limit: Size) -> List<M> {
  by_strips(b.rows, b.columns, 0, limit, columns => @solve_strip(b.strip(columns, limit), limit))
}

pub simd fn Triangles.solve_strip(self, given: [M], limit: Size) -> List<M> {
  simd512.enable()
  n = @order.size
  var strip = zeros<M>(given.size, limit)
  for at in 0..given.size / (n * lanes) {
    edit x = strip.chunk(at, n * lanes)
    for i in 0..n {
      start = i * lanes
      x.chunk(i, lanes).copy_from(given.chunk(at * n + @order[i], lanes))
      subtract_rows(edit x[start..][..lanes], @factors.chunk(i, n)[..i], x[..start])
    }

    for i in reverse 0..n {
      end = (i + 1) * lanes
      subtract_rows(edit x[..end][end - lanes..], @factors.chunk(i, n)[i + 1..], x[end..])
      divisor = @divisors[i]
      edit row = x.chunk(i, lanes)
      for lane in 0..lanes { row[lane] = row[lane].lane_div(divisor) }
    }

    put_back(edit x, lanes, @exchanges)
  }

  strip
}

inline fn subtract_rows<M: Machine>(edit target: [M], weights: [M], rows: [M]) {
  require target.size == lanes, rows.size == weights.size * lanes

  accumulate(
    edit target,
    :minus,
    weights.size,
    (k, _) => weights[k],
    (k, lane) => rows[k * lanes + lane],
  )
}
