// Dot products of a few long vectors with a few others.
//
// The cores share out stretches of the vectors, and each stretch gives a sum for each of its runs.

import parallel
import cpu/simd512
import ./entrywise { combine_here }
import ./machine { Machine, accumulate, lanes }
import ./panels { Span }
import ./room { working_array, zeros }
import ./transposing { transpose }

// A product is worked in runs of this many terms, which keeps its operands in the cache.
pub const run_length = 128

const runs = 8
pub const stretch_length = runs * run_length

fn stretch(at: Size, length: Size) -> Span {
  Span { first: at * stretch_length, count: min(stretch_length, length - at * stretch_length) }
}

pub inline fn by_stretches<R>(length: Size, work: pure fn(Size, Span) -> R) -> List<R> {
  parallel.filled_by(length.ceil_div(stretch_length), at => work(at, stretch(at, length)))
}

// How many sums are kept for this many products of vectors, until `totals` adds them up.
pub fn sums_room(products: i128, length: Size) -> i128 {
  products * runs * length.ceil_div(stretch_length)
}

// Returns the sum of each run of each product, for each x in turn, and within that for each v.
pub fn run_sums<M: Machine>(vs: [[M]], xs: [[M]], limit: Size) -> List<M> {
  if vs[0].size == stretch_length { return whole_sums(vs, xs, limit) }

  // The product of -0 and 0 changes no sum.
  long_vs = vs.map(v => padded(v, M.empty_sum(), limit))
  long_xs = xs.map(x => padded(x, M.lane_from_int(0), limit))
  whole_sums(long_vs.map(v => v[..]), long_xs.map(x => x[..]), limit)
}

pub fn padded<M: Machine>(vector: [M], padding: M, limit: Size) -> List<M> {
  var longer = working_array(stretch_length, padding, limit)
  longer[..vector.size].copy_from(vector)
  longer
}

fn whole_sums<M: Machine>(vs: [[M]], xs: [[M]], limit: Size) -> List<M> {
  var sums = working_array(xs.size * vs.size * runs, M.empty_sum(), limit)
  if M.is_modular {
    add_exact_sums(vs, xs, edit sums)
  } else {
    add_float_sums(vs, xs, edit sums, limit)
  }

  sums
}

// Exact terms can be added in any order, so these sums aren't really those of the runs.
simd fn add_exact_sums<M: Machine>(vs: [[M]], xs: [[M]], edit sums: [M]) {
  simd512.enable()
  for i in 0..vs.size {
    for j in 0..xs.size {
      (v, x) = (vs[i][..stretch_length], xs[j][..stretch_length])
      var parts = [M.empty_sum(); lanes]
      accumulate(
        edit parts[..],
        :plus,
        stretch_length / lanes,
        (k, lane) => v[k * lanes + lane],
        (k, lane) => x[k * lanes + lane],
      )
      edit own = sums.chunk(j * vs.size + i, runs)
      for at in 0..lanes / runs { combine_here(edit own, :add, parts[..].chunk(at, runs)) }
    }
  }
}

// A run's terms have to be added in order, so it's the runs that are worked side by side.
simd fn add_float_sums<M: Machine>(vs: [[M]], xs: [[M]], edit sums: [M], limit: Size) {
  simd512.enable()
  var weights = zeros<M>(xs.size * stretch_length, limit)
  for j, x in xs {
    transpose(x, run_length, runs, run_length, edit weights.chunk(j, stretch_length), runs)
  }

  for i in 0..vs.size {
    (v, next) = (vs[i][..stretch_length], vs[min(i + 1, vs.size - 1)])
    for first in 0..run_length by 8 {
      // The processor can't guess what's next from reads in this order.
      for line in 0..runs { next.prefetch((first + line) * runs) }

      var square = [[v[0]; 8]; runs], terms = [[v[0]; runs]; 8]
      for run in 0..runs {
        for k in 0..8 { square[run][k] = v[run * run_length + first + k] }
      }

      for k in 0..8 {
        for run in 0..runs { terms[k][run] = square[run][k] }
      }

      for j in 0..xs.size {
        x = weights[j * stretch_length + first * runs..][..8 * runs]
        edit own = sums.chunk(j * vs.size + i, runs)
        var running = [v[0]; runs]
        for run in 0..runs { running[run] = own[run] }
        for k in 0..8 {
          for run in 0..runs {
            running[run] = running[run].lane_add(terms[k][run].lane_mul(x[k * runs + run]))
          }
        }

        for run in 0..runs { own[run] = running[run] }
      }
    }
  }
}

// Adds up `run_sums` of each stretch in order.
pub fn totals<M: Machine>(stretches: [[M]], limit: Size) -> List<M> {
  require stretches.size * stretches[0].size <= limit

  count = stretches[0].size / runs
  if stretches.size < 64 { return List.filled_by(count, at => total(stretches, at)) }
  parallel.filled_by(count, at => total(stretches, at))
}

fn total<M: Machine>(stretches: [[M]], at: Size) -> M {
  var found = M.empty_sum()
  for sums in stretches {
    for sum in sums.chunk(at, runs) { found = found.lane_add(sum) }
  }

  found
}
