// How large numbers are, for deciding whether a shortcut is safe with floats.

import cpu/simd512
import ./dots { by_stretches, padded }
import ./machine { Machine, lanes }
import ./panels { View }
import ./room { zeros }

// A NaN counts as the largest of all.
pub inline fn larger(a: F64, b: F64) -> F64 {
  if (b > a) | b.is_nan() { b } else { a }
}

pub simd fn largest<M: Machine>(numbers: [M]) -> F64 {
  simd512.enable()
  var in_lanes = [0.0; lanes], found = 0.0
  for at in 0..numbers.size / lanes {
    part = numbers.chunk(at, lanes)
    for lane in 0..lanes {
      in_lanes[lane] = larger(in_lanes[lane], part[lane].lane_magnitude())
    }
  }

  for magnitude in in_lanes { found = larger(found, magnitude) }
  for number in numbers.last_items(numbers.size % lanes) {
    found = larger(found, number.lane_magnitude())
  }

  found
}

pub fn largest_in<M: Machine>(view: View<M>) -> F64 {
  (count, length) = if view.lines_are_rows {
    (view.rows, view.columns)
  } else {
    (view.columns, view.rows)
  }

  if view.lines is :spaced(all, distance) and all.step == 1 and distance == length {
    return largest(all.entries[..count * length])
  }

  var found = 0.0
  for at in 0..count {
    line = view.line(at, 0)
    if line.step == 1 {
      found = larger(found, largest(line.entries[..length]))
    } else {
      for k in 0..length {
        found = larger(found, line.entries[k * line.step].lane_magnitude())
      }
    }
  }

  found
}

pub fn largest_in_rows<M: Machine>(view: View<M>, limit: Size) -> List<F64> {
  parts = by_stretches(view.columns, (_, span) => {
    view.rows_in(span, limit).slices().map(row => largest(row))
  })

  List.filled_by(view.rows, k => largest(parts.map(part => part[k])))
}

// For each `lanes` entries of a diagonal, returns the least ratio of one to a correction at that
// place, or -1 if one is zero. A ratio that's NaN is left out. The diagonal is given as one row,
// and so is each vector of the correction, which is measured as in balancing.stet.
pub fn least_ratios<M: Machine>(
  diagonal: View<M>,
  us: View<M>,
  vs: View<M>,
  balances: [F64],
  limit: Size,
) -> List<F64> {
  by_stretches(diagonal.columns, (_, span) => {
    least_ratios_in(
      diagonal.rows_in(span, limit).slices()[0],
      us.rows_in(span, limit).slices(),
      vs.rows_in(span, limit).slices(),
      balances,
      limit,
    )
  }).flatten()
}

// The same, for one stretch.
pub fn least_ratios_in<M: Machine>(
  diagonal: [M],
  us: [[M]],
  vs: [[M]],
  balances: [F64],
  limit: Size,
) -> List<F64> {
  var ratios = zeros<F64>(diagonal.size.ceil_div(lanes), limit)
  if diagonal.size % lanes == 0 {
    find_ratios(diagonal, us, vs, balances, edit ratios)
  } else {
    longer = (us + vs).map(vector => padded(vector, M.lane_from_int(0), limit))
    vectors = longer.map(vector => vector[..])
    find_ratios(
      padded(diagonal, M.lane_from_int(1), limit),
      vectors[..us.size],
      vectors[us.size..],
      balances,
      edit ratios,
    )
  }

  ratios
}

simd fn find_ratios<M: Machine>(
  diagonal: [M],
  us: [[M]],
  vs: [[M]],
  balances: [F64],
  edit ratios: [F64],
) {
  simd512.enable()
  reciprocals = balances.map(balance => 1.0 / balance)
  for at in 0..ratios.size {
    entries = diagonal.chunk(at, lanes)
    (u, v) = (largest_in_lanes(us, reciprocals, at), largest_in_lanes(vs, balances, at))
    var each = [0.0; lanes]
    for lane in 0..lanes {
      entry = entries[lane].lane_magnitude()
      ratio = entry / (u[lane] * v[lane])
      each[lane] = if entry == 0.0 { -1.0 } else { ratio }
    }

    var least = F64.infinity()
    for ratio in each {
      least = if ratio < least { ratio } else { least }
    }

    ratios[at] = least
  }
}

// As in balancing.stet's `correction_size`, a NaN doesn't count.
inline fn largest_in_lanes<M: Machine>(vectors: [[M]], weights: [F64], at: Size) -> [F64; lanes] {
  var found = [0.0; lanes]
  for k, vector in vectors {
    (part, weight) = (vector.chunk(at, lanes), weights[k])
    for lane in 0..lanes {
      magnitude = part[lane].lane_magnitude() * weight
      found[lane] = if magnitude > found[lane] { magnitude } else { found[lane] }
    }
  }

  found
}
