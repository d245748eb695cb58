// Why the constructors may regroup their parts.

part of form

// (P⊗Q)⊗T = P⊗(Q⊗T), by where an index falls in each.
proof fn places_regroup(k: Int, p: Int, q: Int, t: Int) {
  require 0 <= k < p * q * t, p >= 0, q >= 0, t >= 0
  claim 0 <= run_of(k, t) < p * q and 0 <= place_in_run(k, q * t) < q * t
  claim run_of(run_of(k, t), q) == run_of(k, q * t)
  claim place_in_run(run_of(k, t), q) == run_of(place_in_run(k, q * t), t)
  claim place_in_run(k, t) == place_in_run(place_in_run(k, q * t), t)

  (a, b, c) = (k / t / q, k / t % q, k % t)
  index_splits(b, c, t)
}

proof fn kronecker_regroups<T: Scalar>(
  pattern: Form<T>,
  outer: Form<T>,
  inner: Form<T>,
  tile: Form<T>,
  rest: Form<T>,
) {
  require pattern.is_kronecker(outer, inner), rest.is_kronecker(inner, tile)
  claim every i in 0..pattern.rows * tile.rows {
    every j in 0..pattern.columns * tile.columns {
      kronecker_entry(pattern, tile, i, j) == kronecker_entry(outer, rest, i, j)
    }
  } by {
    places_regroup(i, outer.rows, inner.rows, tile.rows)
    places_regroup(j, outer.columns, inner.columns, tile.columns)
    prove pattern.entry(run_of(i, tile.rows), run_of(j, tile.columns))
      == kronecker_entry(outer, inner, run_of(i, tile.rows), run_of(j, tile.columns))
    prove rest.entry(place_in_run(i, rest.rows), place_in_run(j, rest.columns))
      == kronecker_entry(inner, tile, place_in_run(i, rest.rows), place_in_run(j, rest.columns))
  }
}

// Whether two lists of factors have the same product.
pub spec fn same_product<T: Scalar>(a: [Form<T>], b: [Form<T>]) -> Bool {
  opaque

  claim if result { (a.size == 0) == (b.size == 0) }
  claim if result and a.size > 0 {
    is_chain(a, a[0].rows, a[a.size - 1].columns) and is_chain(b, a[0].rows, a[a.size - 1].columns)
  }

  if a.size == 0 { return b.size == 0 }

  (rows, columns) = (a[0].rows, a[a.size - 1].columns)
  is_chain(a, rows, columns) and is_chain(b, rows, columns) and every i in 0..rows {
    every j in 0..columns {
      chain_entry(a, 0, a.size, i, j) == chain_entry(b, 0, b.size, i, j)
    }
  }
}

// A run of factors has the same product wherever it stands, and whatever is around it.
proof fn chain_is_moved<T: Scalar>(
  whole: [Form<T>],
  run: [Form<T>],
  offset: Int,
  first: Int,
  i: Int,
  j: Int,
) {
  require 0 <= first < run.size, 0 <= offset, offset + run.size <= whole.size
  require every at in 0..run.size { identical(whole[offset + at], run[at]) }
  claim chain_entry(whole, offset + first, offset + run.size, i, j)
    == chain_entry(run, first, run.size, i, j)
  decreases run.size - first

  if first + 1 < run.size {
    by_first_factor(whole, offset + first, offset + run.size, i, j)
    by_first_factor(run, first, run.size, i, j)
    prove every k in 0..run[first].columns {
      chain_entry(whole, offset + first + 1, offset + run.size, k, j)
        == chain_entry(run, first + 1, run.size, k, j)
    } by {
      chain_is_moved(whole, run, offset, first + 1, k, j)
    }
  }
}

pub proof fn chains_join<T: Scalar>(a: [Form<T>], b: [Form<T>], first: Int, i: Int, j: Int) {
  require 0 <= first < a.size, b.size > 0
  claim chain_entry(a + b, first, a.size + b.size, i, j)
    == range_list(0, a[a.size - 1].columns)
      .sum(l => chain_entry(a, first, a.size, i, l) * chain_entry(b, 0, b.size, l, j))

  end = a.size + b.size
  splits_at(a + b, first, a.size, end, i, j)
  prove every l in 0..a[a.size - 1].columns {
    chain_entry(a + b, first, a.size, i, l) == chain_entry(a, first, a.size, i, l)
      and chain_entry(a + b, a.size, end, l, j) == chain_entry(b, 0, b.size, l, j)
  } by {
    chain_is_moved(a + b, a, 0, first, i, l)
    chain_is_moved(a + b, b, a.size, 0, l, j)
  }
}

// Any part of a chain can be replaced by one with the same product.
pub proof fn products_join<T: Scalar>(a: [Form<T>], b: [Form<T>], x: [Form<T>], y: [Form<T>]) {
  require same_product(a, b), same_product(x, y), x.size > 0
  require a.size == 0 or a[a.size - 1].columns == x[0].rows
  claim same_product(a + x, b + y)

  if a.size > 0 {
    (rows, columns) = (a[0].rows, x[x.size - 1].columns)
    prove every i in 0..rows {
      every j in 0..columns {
        chain_entry(a + x, 0, a.size + x.size, i, j) == chain_entry(b + y, 0, b.size + y.size, i, j)
      }
    } by {
      chains_join(a, x, 0, i, j)
      chains_join(b, y, 0, i, j)
      sum_same(
        range_list(0, x[0].rows),
        l => chain_entry(a, 0, a.size, i, l) * chain_entry(x, 0, x.size, l, j),
        l => chain_entry(b, 0, b.size, i, l) * chain_entry(y, 0, y.size, l, j),
      )
    }
  }
}

proof fn zero_spreads<T: Scalar>(factors: [Form<T>], first: Int, at: Int, i: Int, j: Int) {
  require 0 <= first <= at < factors.size, factors[at].is_zero()
  claim chain_entry(factors, first, factors.size, i, j) == 0
  decreases at - first

  if first + 1 < factors.size {
    by_first_factor(factors, first, factors.size, i, j)
    if first < at {
      prove every k in 0..factors[first].columns {
        chain_entry(factors, first + 1, factors.size, k, j) == 0
      } by {
        zero_spreads(factors, first + 1, at, k, j)
      }
    }
  }
}

pub proof fn entry_is_inside<T: Scalar>(pattern: Form<T>, tile: Form<T>, i: Int, j: Int) {
  require 0 <= i < pattern.rows * tile.rows, 0 <= j < pattern.columns * tile.columns
  claim 0 <= run_of(i, tile.rows) < pattern.rows and 0 <= place_in_run(i, tile.rows) < tile.rows
  claim 0 <= run_of(j, tile.columns) < pattern.columns
    and 0 <= place_in_run(j, tile.columns) < tile.columns
  claim if tile.rows == tile.columns {
    (i == j)
      == (run_of(i, tile.rows) == run_of(j, tile.rows)
        and place_in_run(i, tile.rows) == place_in_run(j, tile.rows))
  }
}

proof fn is_kronecker_sum<T: Scalar>(
  a: Form<T>,
  b: Form<T>,
  outer: Form<T>,
  inner: Form<T>,
  first: Form<T>,
  second: Form<T>,
) {
  require a.rows == a.columns, b.rows == b.columns
  require outer.is_full(a.rows, a.rows, (i, j) => if i == j { 1 } else { 0 })
  require inner.is_full(b.rows, b.rows, (i, j) => if i == j { 1 } else { 0 })
  require first.is_kronecker(a, inner), second.is_kronecker(outer, b)
  claim every i in 0..first.rows {
    every j in 0..first.columns {
      first.entry(i, j) + second.entry(i, j) == kronecker_sum_entry(a, b, i, j)
    }
  }
}

pub spec fn is_like<T: Scalar>(a: Form<T>, b: Form<T>) -> Bool {
  a.is_full(b.rows, b.columns, (i, j) => b.entry(i, j))
}

spec fn are_alike<T: Scalar>(xs: [Form<T>], ys: [Form<T>]) -> Bool {
  xs.size == ys.size and every at in 0..xs.size { is_like(xs[at], ys[at]) }
}

proof fn like_terms<T: Scalar>(xs: [Form<T>], ys: [Form<T>], count: Int, i: Int, j: Int) {
  require 0 <= count <= xs.size, xs.size == ys.size
  require every at in 0..xs.size { xs[at].entry(i, j) == ys[at].entry(i, j) }
  claim xs[..count].sum(term => term.entry(i, j)) == ys[..count].sum(term => term.entry(i, j))
  decreases count

  if count > 0 { like_terms(xs, ys, count - 1, i, j) }
}

proof fn like_factors<T: Scalar>(xs: [Form<T>], ys: [Form<T>], first: Int, i: Int, j: Int) {
  require are_alike(xs, ys), 0 <= first < xs.size
  require every at in 1..xs.size { xs[at - 1].columns == xs[at].rows }
  require 0 <= i < xs[first].rows, 0 <= j < xs[xs.size - 1].columns
  claim chain_entry(xs, first, xs.size, i, j) == chain_entry(ys, first, xs.size, i, j)
  decreases xs.size - first

  if first + 1 < xs.size {
    by_first_factor(xs, first, xs.size, i, j)
    by_first_factor(ys, first, xs.size, i, j)
    prove every k in 0..xs[first].columns {
      xs[first].entry(i, k) == ys[first].entry(i, k)
        and chain_entry(xs, first + 1, xs.size, k, j) == chain_entry(ys, first + 1, xs.size, k, j)
    } by {
      like_factors(xs, ys, first + 1, k, j)
    }
  }
}

proof fn like_lists<T: Scalar>(a: Form<T>, b: Form<T>, xs: [Form<T>], ys: [Form<T>], is_sum: Bool) {
  require a.rows == b.rows, a.columns == b.columns, are_alike(xs, ys)
  require if is_sum {
    all_have_shape(xs, a.rows, a.columns)
      and a.has_entries((i, j) => xs.sum(term => term.entry(i, j)))
      and b.has_entries((i, j) => ys.sum(term => term.entry(i, j)))
  } else {
    is_chain(xs, a.rows, a.columns)
      and a.has_entries((i, j) => chain_entry(xs, 0, xs.size, i, j))
      and b.has_entries((i, j) => chain_entry(ys, 0, ys.size, i, j))
  }

  claim every i in 0..a.rows {
    every j in 0..a.columns { a.entry(i, j) == b.entry(i, j) }
  } by {
    if is_sum { like_terms(xs, ys, xs.size, i, j) } else { like_factors(xs, ys, 0, i, j) }
  }
}
