// Why the constructors may regroup their parts.

part of form

// (P⊗Q)⊗T = P⊗(Q⊗T), by where an index falls in each.
proof fn places_regroup(k: Int, p: Int, q: Int, t: Int) {
  require 0 <= k < p * q * t, p >= 0, q >= 0, t >= 0
  claim 0 <= run_of(k, t) < p * q and 0 <= place_in_run(k, q * t) < q * t
  claim run_of(run_of(k, t), q) == run_of(k, q * t)
  claim place_in_run(run_of(k, t), q) == run_of(place_in_run(k, q * t), t)
  claim place_in_run(k, t) == place_in_run(place_in_run(k, q * t), t)

  quotient_bound(k, t, p * q)
  (a, b, c) = (k / t / q, k / t % q, k % t)
  index_splits(b, c, t)
  prove b * t + c < q * t
  division_is_unique(k, q * t, a, b * t + c)
}

proof fn kronecker_regroups<T: Scalar>(
  pattern: Form<T>,
  outer: Form<T>,
  inner: Form<T>,
  tile: Form<T>,
  rest: Form<T>,
) {
  require pattern.is_kronecker(outer, inner), rest.is_kronecker(inner, tile)
  claim every i in 0..pattern.rows * tile.rows {
    every j in 0..pattern.columns * tile.columns {
      kronecker_entry(pattern, tile, i, j) == kronecker_entry(outer, rest, i, j)
    }
  } by {
    places_regroup(i, outer.rows, inner.rows, tile.rows)
    places_regroup(j, outer.columns, inner.columns, tile.columns)
    prove pattern.entry(run_of(i, tile.rows), run_of(j, tile.columns))
      == kronecker_entry(outer, inner, run_of(i, tile.rows), run_of(j, tile.columns))
    prove rest.entry(place_in_run(i, rest.rows), place_in_run(j, rest.columns))
      == kronecker_entry(inner, tile, place_in_run(i, rest.rows), place_in_run(j, rest.columns))
  }
}

// Whether two lists of factors have the same product.
pub spec fn same_product<T: Scalar>(a: [Form<T>], b: [Form<T>]) -> Bool {
  opaque

  claim if result { (a.size == 0) == (b.size == 0) }
  claim if result and a.size > 0 {
    is_chain(a, a[0].rows, a[a.size - 1].columns) and is_chain(b, a[0].rows, a[a.size - 1].columns)
  }

  if a.size == 0 { return b.size == 0 }

  (rows, columns) = (a[0].rows, a[a.size - 1].columns)
  is_chain(a, rows, columns) and is_chain(b, rows, columns) and every i in 0..rows {
    every j in 0..columns {
      chain_entry(a, 0, a.size, i, j) == chain_entry(b, 0, b.size, i, j)
    }
  }
}

proof fn chain_is_moved<T: Scalar>(a: [Form<T>], b: [Form<T>], first: Int, i: Int, j: Int) {
  require 0 <= first < b.size
  claim chain_entry(a + b, a.size + first, a.size + b.size, i, j)
    == chain_entry(b, first, b.size, i, j)
  decreases b.size - first

  prove identical((a + b)[a.size + first], b[first])

  if first + 1 < b.size {
    by_first_factor(a + b, a.size + first, a.size + b.size, i, j)
    by_first_factor(b, first, b.size, i, j)
    prove every k in 0..b[first].columns {
      chain_entry(a + b, a.size + first + 1, a.size + b.size, k, j)
        == chain_entry(b, first + 1, b.size, k, j)
    } by {
      chain_is_moved(a, b, first + 1, k, j)
    }
  }
}

pub proof fn chains_join<T: Scalar>(a: [Form<T>], b: [Form<T>], first: Int, i: Int, j: Int) {
  require 0 <= first < a.size, b.size > 0
  claim chain_entry(a + b, first, a.size + b.size, i, j)
    == range_list(0, a[a.size - 1].columns)
      .sum(l => chain_entry(a, first, a.size, i, l) * chain_entry(b, 0, b.size, l, j))
  decreases a.size - first

  (head, end, n) = (a[first], a.size + b.size, a[a.size - 1].columns)
  prove identical((a + b)[first], head)
  by_first_factor(a + b, first, end, i, j)
  if first + 1 == a.size {
    prove every k in 0..n {
      chain_entry(a + b, first + 1, end, k, j) == chain_entry(b, 0, b.size, k, j)
        and chain_entry(a, first, a.size, i, k) == head.entry(i, k)
    } by {
      chain_is_moved(a, b, 0, k, j)
    }
  } else {
    prove every k in 0..head.columns {
      chain_entry(a + b, first + 1, end, k, j) == range_list(0, n)
        .sum(l => chain_entry(a, first + 1, a.size, k, l) * chain_entry(b, 0, b.size, l, j))
    } by {
      chains_join(a, b, first + 1, k, j)
    }

    prove every l in 0..n {
      chain_entry(a, first, a.size, i, l) == range_list(0, head.columns)
        .sum(k => head.entry(i, k) * chain_entry(a, first + 1, a.size, k, l))
    } by {
      by_first_factor(a, first, a.size, i, l)
    }

    through_a_product(
      head.columns,
      n,
      k => head.entry(i, k),
      (k, l) => chain_entry(a, first + 1, a.size, k, l),
      l => chain_entry(b, 0, b.size, l, j),
      l => chain_entry(a, first, a.size, i, l),
      k => chain_entry(a + b, first + 1, end, k, j),
    )
  }
}

// Any part of a chain can be replaced by one with the same product.
pub proof fn products_join<T: Scalar>(a: [Form<T>], b: [Form<T>], x: [Form<T>], y: [Form<T>]) {
  require same_product(a, b), same_product(x, y), x.size > 0
  require a.size == 0 or a[a.size - 1].columns == x[0].rows
  claim same_product(a + x, b + y)

  if a.size > 0 {
    unfold same_product(a, b)
    unfold same_product(x, y)
    (rows, columns) = (a[0].rows, x[x.size - 1].columns)
    prove is_chain(a + x, rows, columns) and is_chain(b + y, rows, columns)
    prove every i in 0..rows {
      every j in 0..columns {
        chain_entry(a + x, 0, a.size + x.size, i, j) == chain_entry(b + y, 0, b.size + y.size, i, j)
      }
    } by {
      chains_join(a, x, 0, i, j)
      chains_join(b, y, 0, i, j)
      sum_same(
        range_list(0, x[0].rows),
        l => chain_entry(a, 0, a.size, i, l) * chain_entry(x, 0, x.size, l, j),
        l => chain_entry(b, 0, b.size, i, l) * chain_entry(y, 0, y.size, l, j),
      )
    }

    unfold same_product(a + x, b + y)
  } else {
    prove identical(a + x, x) and identical(b + y, y)
  }
}

proof fn zero_spreads<T: Scalar>(factors: [Form<T>], first: Int, at: Int, i: Int, j: Int) {
  require 0 <= first <= at < factors.size, factors[at].is_zero()
  claim chain_entry(factors, first, factors.size, i, j) == 0
  decreases at - first

  if first + 1 < factors.size {
    by_first_factor(factors, first, factors.size, i, j)
    if first < at {
      prove every k in 0..factors[first].columns {
        chain_entry(factors, first + 1, factors.size, k, j) == 0
      } by {
        zero_spreads(factors, first + 1, at, k, j)
      }
    }
  }
}
