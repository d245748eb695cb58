// Passes over a diagonal plus a low-rank correction, D + UV.
//
// Such a matrix is solved as fast as memory can supply U and V, so each pass does every step that
// it can while a stretch of them is in the cache. Woodbury's Z, which is D⁻¹U, takes longer to
// store and read back than to work out again.

import cpu/simd512
import ./dots { by_stretches, run_sums, stretch_length, sums_room, totals }
import ./eliminating { Triangles }
import ./entrywise { Operator, combine, prepare, with_each_row }
import ./machine { Machine, accumulate, lanes }
import ./measuring { largest, larger, least_ratios_in }
import ./multiplying { times_panels }
import ./panels { Span, View, by_strips }
import ./room { working_array, zeros }

// The most numbers in a working array: a stretch of each column of Z, and of three more vectors.
pub fn pass_room(rank: Size) -> i128 { i128(rank + 3) * stretch_length }

// A survey also keeps the sums of V times each of those.
pub fn survey_room(rank: Size, size: Size) -> i128 {
  max(pass_room(rank), sums_room(i128(rank) * (rank + 3), size))
}

// Each vector of the correction is a row.
pub data Updated<M: Machine> { diagonal: [M], us: View<M>, vs: View<M>, limit: Size }

// Returns Dx + U times the weights, which are Vx, row by row. Here x and the weights are
// transposed.
pub fn Updated.images(self, xs: View<M>, weights: View<M>) -> List<M> {
  rank = Span.all(@us.rows)
  if xs.rows == 1 {
    own = weights.by_columns(@limit)
    return @vector_of(span => @image_in(span, xs.rows_in(span, @limit).slices()[0], own))
  }

  by_strips(xs.rows, xs.columns, rank.count, @limit, span => {
    correction = times_panels(weights, rank, @us.strip(span, @limit), @limit)
    mixed(correction, :add, with_each_row(xs.strip(span, @limit), :multiply, span.of(@diagonal)))
  })
}

// `products` has V times each column of Z, then V D⁻¹ times each side, and then V times the probe
// if there is one. `ratios` are those of measuring.stet, which only floats need.
pub data Survey<M: Machine> { products: List<M>, ratios: List<F64> }

pub fn Updated.survey(self, sides: [[M]], probe: [M]?, balances: [F64]) -> Survey<M> {
  parts = by_stretches(@diagonal.size, (_, span) => {
    (own_us, own_vs) = (@us.rows_in(span, @limit), @vs.rows_in(span, @limit))
    (us, vs) = (own_us.slices(), own_vs.slices())
    ratios = if M.is_modular {
      List<F64>()
    } else {
      least_ratios_in(span.of(@diagonal), us, vs, balances, @limit)
    }

    divisors = @divisors(span)
    quotients = (us + sides.map(side => span.of(side))).map(each => mixed(each, :divide, divisors))

    var xs = quotients.map(each => each[..])
    if probe is some(vector) { xs.push(span.of(vector)) }
    Survey { products: run_sums(vs, xs, @limit), ratios }
  })

  Survey {
    products: totals(parts.map(part => part.products[..]), @limit),
    ratios: parts.flat_map(part => part.ratios),
  }
}

// Returns D⁻¹b - Z times the weights.
pub fn Updated.solution(self, b: [M], weights: [M]) -> List<M> {
  @vector_of(span => @solution_in(span, span.of(b), weights))
}

// Some vectors, as their parts in each stretch, and V times each of them in turn.
pub type Vectors<M: Machine> { stretches: List<Stretch<M>>, pub readonly products: List<M> }

type Stretch<M: Machine> { vectors: List<List<M>>, sums: List<M>, norms: Norms = Norms {} }

// The largest magnitudes in a probe, its image, its solution before and after the correction, and
// that solution's residual.
pub data Norms {
  probe: F64 = 0.0,
  image: F64 = 0.0,
  draft: F64 = 0.0,
  solution: F64 = 0.0,
  residual: F64 = 0.0,
}

fn Vectors.of(take stretches: List<Stretch<M>>, limit: Size) -> Vectors<M> {
  products = totals(stretches.map(part => part.sums[..]), limit)
  Vectors { stretches, products }
}

pub fn Vectors.norms(self) -> Norms {
  var all = Norms {}
  for part in @stretches {
    all.probe = larger(all.probe, part.norms.probe)
    all.image = larger(all.image, part.norms.image)
    all.draft = larger(all.draft, part.norms.draft)
    all.solution = larger(all.solution, part.norms.solution)
    all.residual = larger(all.residual, part.norms.residual)
  }

  all
}

// Returns the solution for each side, given the weights of each in turn.
pub fn Updated.solutions(self, sides: [[M]], weights: [M]) -> Vectors<M> {
  stretches = by_stretches(@diagonal.size, (_, span) => {
    vectors = List.filled_by(
      sides.size,
      k => @solution_in(span, span.of(sides[k]), weights.chunk(k, @us.rows)),
    )
    sums = run_sums(@vs.rows_in(span, @limit).slices(), vectors.map(x => x[..]), @limit)
    Stretch { vectors, sums }
  })

  Vectors.of(stretches, @limit)
}

// The first side is the probe, whose norms are taken. For any other, it returns the residual,
// though the products are those of D⁻¹ times that.
pub fn Updated.residuals(
  self,
  sides: [[M]],
  solutions: Vectors<M>,
  probe_weights: [M],
) -> Vectors<M> {
  stretches = by_stretches(@diagonal.size, (at, span) => {
    xs = solutions.stretches[at].vectors
    var vectors = List.filled_by(sides.size, k => {
      mixed(
        span.of(sides[k]),
        :subtract,
        @image_in(span, xs[k], solutions.products.chunk(k, @us.rows)),
      )
    })

    probe = span.of(sides[0])
    norms = Norms {
      probe: largest(probe),
      image: largest(@image_in(span, probe, probe_weights)),
      draft: largest(mixed(probe, :divide, span.of(@diagonal))),
      solution: largest(xs[0]),
      residual: largest(vectors.remove(0)),
    }

    if vectors.is_empty() { return Stretch { vectors, sums: [], norms } }

    quotients = vectors.map(residual => mixed(residual, :divide, @divisors(span)))
    Stretch {
      vectors,
      sums: run_sums(@vs.rows_in(span, @limit).slices(), quotients.map(x => x[..]), @limit),
      norms,
    }
  })

  Vectors.of(stretches, @limit)
}

// Returns the last side's solution, plus the solution for its residual.
pub fn Updated.refined(
  self,
  solutions: Vectors<M>,
  residuals: Vectors<M>,
  weights: [M],
) -> List<M> {
  @vector_of(span => {
    at = span.first / stretch_length
    correction = @solution_in(span, residuals.stretches[at].vectors[0], weights)
    mixed(correction, :add, solutions.stretches[at].vectors[1])
  })
}

// Returns the inverse's correction, which is -Z times the core's solutions for V D⁻¹. Each side has
// the first entry of every vector, then the second, and so on.
pub fn Updated.inverse_vectors(self, reciprocals: [M], core: Triangles<M>) -> (List<M>, List<M>) {
  minus_one = M.lane_from_int(-1)
  us = by_strips(@us.rows, @us.columns, 0, @limit, span => {
    divisors = span.of(if M.is_modular { reciprocals } else { @diagonal })
    with_each_row(@us.strip(span, @limit), :divide, divisors.map(each => each.lane_mul(minus_one)))
  })

  vs = by_strips(@vs.rows, @vs.columns, 0, @limit, span => {
    core.solve_strip(
      with_each_row(@vs.strip(span, @limit), :multiply, span.of(reciprocals)),
      @limit,
    )
  })

  (us, vs)
}

inline fn Updated.vector_of(self, part_in: pure fn(Span) -> List<M>) -> List<M> {
  var vector = zeros<M>(@diagonal.size, @limit)
  vector.parallel_chunks(stretch_length, (first, edit part) => {
    part.copy_from(part_in(Span { first, count: part.size }))
  })

  vector
}

fn Updated.divisors(self, span: Span) -> List<M> {
  var divisors = copy span.of(@diagonal)
  prepare(edit divisors)
  divisors
}

fn Updated.image_in(self, span: Span, x: [M], weights: [M]) -> List<M> {
  correction = weighted(@us.rows_in(span, @limit).slices(), weights, @limit)
  mixed(correction, :add, mixed(x, :multiply, span.of(@diagonal)))
}

fn Updated.solution_in(self, span: Span, b: [M], weights: [M]) -> List<M> {
  (us, divisors) = (@us.rows_in(span, @limit), @divisors(span))
  if M.is_modular {
    return mixed(mixed(b, :subtract, weighted(us.slices(), weights, @limit)), :divide, divisors)
  }

  mixed(
    mixed(b, :divide, divisors),
    :subtract,
    weighted_quotients(us.slices(), divisors, weights, @limit),
  )
}

fn mixed<M: Machine>(take xs: List<M>, operator: Operator, ys: [M]) -> List<M> {
  combine(edit xs, operator, ys)
  xs
}

simd fn weighted<M: Machine>(vectors: [[M]], weights: [M], limit: Size) -> List<M> {
  simd512.enable()
  weighted_by(vectors, weights, vectors[0], limit, (entry, _) => entry)
}

simd fn weighted_quotients<M: Machine>(
  vectors: [[M]],
  divisors: [M],
  weights: [M],
  limit: Size,
) -> List<M> {
  simd512.enable()
  weighted_by(vectors, weights, divisors, limit, (entry, divisor) => entry.lane_div(divisor))
}

// Adds up multiples of the vectors, after `term` has paired each entry with one of `others`.
inline fn weighted_by<M: Machine>(
  vectors: [[M]],
  weights: [M],
  others: [M],
  limit: Size,
  term: fn(M, M) -> M,
) -> List<M> {
  require vectors.size == weights.size

  var sums = working_array(others.size, M.empty_sum(), limit)
  for at in 0..sums.size / lanes {
    own = others.chunk(at, lanes)
    accumulate(
      edit sums.chunk(at, lanes),
      :plus,
      weights.size,
      (k, lane) => term(vectors[k].chunk(at, lanes)[lane], own[lane]),
      (k, _) => weights[k],
    )
  }

  for at in sums.size / lanes * lanes..sums.size {
    for k, weight in weights {
      sums[at] = sums[at].lane_add(term(vectors[k][at], others[at]).lane_mul(weight))
    }
  }

  sums
}
