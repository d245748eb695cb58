// Steps for a diagonal plus a low-rank correction. The diagonal is given as one row, and so is each
// vector of the correction.

import cpu/simd512
import ./machine { Machine, lanes }
import ./panels { Span, View, strip_width }

// For each `lanes` entries of the diagonal, returns the least ratio of one to the correction at
// that place, or -1 if one is zero. A ratio that's NaN is left out.
pub fn least_ratios<M: Machine>(diagonal: View<M>, us: View<M>, vs: View<M>) -> List<F64> {
  var ratios = List.filled(diagonal.columns.ceil_div(lanes), 0.0)
  ratios.parallel_chunks(strip_width(us.rows) / lanes, (start, edit part) => {
    first = start * lanes
    span = Span { first, count: min(part.size * lanes, diagonal.columns - first) }
    find_ratios(diagonal.strip(span), us.strip(span), vs.strip(span), edit part)
  })

  ratios
}

simd fn find_ratios<M: Machine>(diagonal: [M], us: [M], vs: [M], edit ratios: [F64]) {
  simd512.enable()
  panel_size = us.size / ratios.size
  for at in 0..ratios.size {
    entries = diagonal.chunk(at, lanes)
    (u, v) =
      (largest_in_lanes(us.chunk(at, panel_size)), largest_in_lanes(vs.chunk(at, panel_size)))
    var each = [0.0; lanes]
    for lane in 0..lanes {
      entry = entries[lane].lane_magnitude()
      ratio = entry / (u[lane] * v[lane])
      each[lane] = if entry == 0.0 { -1.0 } else { ratio }
    }

    var least = F64.infinity()
    for ratio in each {
      least = if ratio < least { ratio } else { least }
    }

    ratios[at] = least
  }
}

inline fn largest_in_lanes<M: Machine>(panel: [M]) -> [F64; lanes] {
  var largest = [0.0; lanes]
  top = panel[..lanes]
  for lane in 0..lanes { largest[lane] = top[lane].lane_magnitude() }
  for i in 1..panel.size / lanes {
    row = panel.chunk(i, lanes)
    for lane in 0..lanes {
      magnitude = row[lane].lane_magnitude()
      largest[lane] = if magnitude > largest[lane] { magnitude } else { largest[lane] }
    }
  }

  largest
}
