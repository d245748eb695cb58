// Arithmetic on matching entries of two grids.

import cpu/simd512
import ./machine { Machine, Sign, lanes }
import ./panels { View, by_strips }

// To divide, the divisors have to be prepared first.
pub type Operator = add | subtract | multiply | divide

// Returns the results, column by column.
pub fn combined<M: Machine>(a: View<M>, operator: Operator, b: View<M>, limit: Size) -> List<M> {
  by_strips(a.rows, a.columns, 0, limit, columns => {
    var strip = a.strip(columns, limit)
    combine(edit strip, operator, b.strip(columns, limit))
    strip
  })
}

pub simd fn combine<M: Machine>(edit xs: [M], operator: Operator, ys: [M]) {
  require xs.size == ys.size

  simd512.enable()
  combine_here(edit xs, operator, ys)
}

// Combines each row of a strip with the same numbers, one for each column.
pub simd fn with_each_row<M: Machine>(take strip: List<M>, operator: Operator, ys: [M]) -> List<M> {
  simd512.enable()
  height = strip.size / ys.size.round_up(lanes)
  for at in 0..ys.size.ceil_div(lanes) {
    own = ys.chunk_up_to(at, lanes)
    for i in 0..height {
      combine_here(edit strip[(at * height + i) * lanes..][..own.size], operator, own)
    }
  }

  strip
}

// `combine`, for a caller that's vector code itself.
pub inline fn combine_here<M: Machine>(edit xs: [M], operator: Operator, ys: [M]) {
  require xs.size == ys.size

  match operator {
    :add => {
      for at in 0..xs.size { xs[at] = xs[at].lane_add(ys[at]) }
    }
    :subtract => {
      for at in 0..xs.size { xs[at] = xs[at].lane_sub(ys[at]) }
    }
    :multiply => {
      for at in 0..xs.size { xs[at] = xs[at].lane_mul(ys[at]) }
    }
    :divide => {
      for at in 0..xs.size { xs[at] = xs[at].lane_div(ys[at]) }
    }
  }
}

// Adds or subtracts the multiplier times each of the source's numbers.
pub simd fn add_multiples<M: Machine>(edit target: [M], sign: Sign, multiplier: M, source: [M]) {
  require target.size == source.size

  simd512.enable()
  if sign is :plus {
    for j in 0..target.size {
      target[j] = target[j].lane_add(multiplier.lane_mul(source[j]))
    }
  } else {
    for j in 0..target.size {
      target[j] = target[j].lane_sub(multiplier.lane_mul(source[j]))
    }
  }
}

// Returns the one row of a grid, prepared for dividing by.
pub fn prepared_row<M: Machine>(divisors: View<M>, limit: Size) -> List<M> {
  by_strips(1, divisors.columns, 0, limit, columns => {
    var strip = divisors.strip(columns, limit)
    prepare(edit strip[..columns.count])
    strip
  })
}

pub fn prepare<M: Machine>(edit divisors: [M]) {
  if not try_prepare(edit divisors) { panic("the divisor is zero, or the modulus isn't prime") }
}

// Floats are left as they are, and modular numbers become their reciprocals. Returns false if one
// has none.
pub fn try_prepare<M: Machine>(edit divisors: [M]) -> Bool {
  not M.is_modular or divisors.is_empty() or invert(edit divisors)
}

// Finds only one reciprocal, since those of x and y are y and x times that of their product.
simd fn invert<M: Machine>(edit numbers: [M]) -> Bool {
  require not numbers.is_empty()
  decreases numbers.size

  simd512.enable()
  if numbers.size == 1 {
    numbers[0] = numbers[0].as_divisor() else return false
    return true
  }

  // With an odd count, the middle number has no partner.
  pairs = numbers.size / 2
  middle = numbers.size - pairs
  var products = copy numbers[..middle]
  combine_here(edit products[..pairs], :multiply, numbers[middle..])
  if not invert(edit products) { return false }

  combine_here(edit numbers[..pairs], :multiply, products[..pairs])
  combine_here(edit products[..pairs], :multiply, numbers[middle..])
  numbers.copy_items(0, middle, pairs)
  numbers[..middle].copy_from(products)
  true
}
