// The laws of finite sums that the identities rest on.

// Which run of n an index is in, and its place there.
pub spec fn run_of(k: Int, n: Int) -> Int {
  if n > 0 { k / n } else { 0 }
}

pub spec fn place_in_run(k: Int, n: Int) -> Int {
  if n > 0 { k % n } else { 0 }
}

pub proof fn same_factors(count: Int, a: fn(Int) -> Int, f: fn(Int) -> Int, g: fn(Int) -> Int) {
  require every k in 0..count { f(k) == g(k) }
  claim range_list(0, count).sum(k => a(k) * f(k)) == range_list(0, count).sum(k => a(k) * g(k))
}

// a(bc) = (ab)c, for a row a, a matrix b and a column c.
pub proof fn associates(
  m: Int,
  n: Int,
  a: fn(Int) -> Int,
  b: fn(Int, Int) -> Int,
  c: fn(Int) -> Int,
) {
  claim range_list(0, m).sum(k => a(k) * range_list(0, n).sum(l => b(k, l) * c(l)))
    == range_list(0, n).sum(l => range_list(0, m).sum(k => a(k) * b(k, l)) * c(l))

  prove every k in 0..m {
    a(k) * range_list(0, n).sum(l => b(k, l) * c(l))
      == range_list(0, n).sum(l => a(k) * b(k, l) * c(l))
  } by {
    sum_scaled(range_list(0, n), a(k), l => b(k, l) * c(l), l => a(k) * b(k, l) * c(l))
  }

  prove every l in 0..n {
    range_list(0, m).sum(k => a(k) * b(k, l)) * c(l)
      == range_list(0, m).sum(k => a(k) * b(k, l) * c(l))
  } by {
    sum_scaled(range_list(0, m), c(l), k => a(k) * b(k, l), k => a(k) * b(k, l) * c(l))
  }

  sum_by_rows_or_columns(
    range_list(0, m),
    range_list(0, n),
    (k, l) => a(k) * b(k, l) * c(l),
    k => a(k) * range_list(0, n).sum(l => b(k, l) * c(l)),
    l => range_list(0, m).sum(k => a(k) * b(k, l)) * c(l),
  )
}

// The same, where ab and bc have been worked out.
pub proof fn through_a_product(
  m: Int,
  n: Int,
  a: fn(Int) -> Int,
  b: fn(Int, Int) -> Int,
  c: fn(Int) -> Int,
  ab: fn(Int) -> Int,
  bc: fn(Int) -> Int,
) {
  require every l in 0..n { ab(l) == range_list(0, m).sum(k => a(k) * b(k, l)) }
  require every k in 0..m { bc(k) == range_list(0, n).sum(l => b(k, l) * c(l)) }
  claim range_list(0, m).sum(k => a(k) * bc(k)) == range_list(0, n).sum(l => ab(l) * c(l))

  associates(m, n, a, b, c)
}

pub proof fn all_but_one(count: Int, at: Int, f: fn(Int) -> Int, rest: fn(Int) -> Int) {
  require 0 <= at < count
  require every k in 0..count - 1 {
    rest(k) == if k < at { f(k) } else { f(k + 1) }
  }

  claim range_list(0, count - 1).sum(rest) == range_list(0, count).sum(f) - f(at)
  decreases count

  if at < count - 1 { all_but_one(count - 1, at, f, rest) }
}

pub proof fn one_term(count: Int, at: Int, f: fn(Int) -> Int) {
  require 0 <= at < count, every k in 0..count { k == at or f(k) == 0 }
  claim range_list(0, count).sum(f) == f(at)
}

pub proof fn in_two_parts(
  m: Int,
  n: Int,
  f: fn(Int) -> Int,
  left: fn(Int) -> Int,
  right: fn(Int) -> Int,
) {
  require m >= 0, n >= 0
  require every k in 0..m { f(k) == left(k) }
  require every k in 0..n { f(m + k) == right(k) }
  claim range_list(0, m + n).sum(f) == range_list(0, m).sum(left) + range_list(0, n).sum(right)
  decreases n

  if n > 0 { in_two_parts(m, n - 1, f, left, right) }
}

pub proof fn in_runs(m: Int, n: Int, f: fn(Int) -> Int, run: fn(Int) -> Int) {
  require m >= 0, n >= 0
  require every c in 0..m { run(c) == range_list(0, n).sum(d => f(c * n + d)) }
  claim range_list(0, m * n).sum(f) == range_list(0, m).sum(run)
  decreases m

  if m > 0 {
    in_runs(m - 1, n, f, run)
    in_two_parts((m - 1) * n, n, f, f, d => f((m - 1) * n + d))
  }
}

// The Kronecker product of two rows p and t, times a column v. Either row can go first.
proof fn by_factors(m: Int, n: Int, p: fn(Int) -> Int, t: fn(Int) -> Int, v: fn(Int) -> Int) {
  require m >= 0, n > 0

  spec whole = range_list(0, m * n).sum(k => p(run_of(k, n)) * t(place_in_run(k, n)) * v(k))

  claim whole == range_list(0, m).sum(c => p(c) * range_list(0, n).sum(d => t(d) * v(c * n + d)))
  claim whole == range_list(0, n).sum(d => t(d) * range_list(0, m).sum(c => p(c) * v(c * n + d)))

  prove every c in 0..m {
    p(c) * range_list(0, n).sum(d => t(d) * v(c * n + d)) == range_list(0, n)
      .sum(d => p(run_of(c * n + d, n)) * t(place_in_run(c * n + d, n)) * v(c * n + d))
  } by {
    prove every d in 0..n { (c * n + d) / n == c and (c * n + d) % n == d } by {
      index_splits(c, d, n)
    }

    sum_scaled(
      range_list(0, n),
      p(c),
      d => t(d) * v(c * n + d),
      d => p(run_of(c * n + d, n)) * t(place_in_run(c * n + d, n)) * v(c * n + d),
    )
  }

  in_runs(
    m,
    n,
    k => p(run_of(k, n)) * t(place_in_run(k, n)) * v(k),
    c => p(c) * range_list(0, n).sum(d => t(d) * v(c * n + d)),
  )
  associates(m, n, p, (c, d) => v(c * n + d), t)
}

// The same, where the products and the first factor's sums have been worked out.
pub proof fn by_one_factor_first(
  m: Int,
  n: Int,
  p: fn(Int) -> Int,
  t: fn(Int) -> Int,
  v: fn(Int) -> Int,
  row: fn(Int) -> Int,
  halfway: fn(Int) -> Int,
  is_p_first: Bool,
) {
  require m >= 0, n > 0, every k in 0..m * n { row(k) == p(run_of(k, n)) * t(place_in_run(k, n)) }
  require if is_p_first {
    every d in 0..n { halfway(d) == range_list(0, m).sum(c => p(c) * v(c * n + d)) }
  } else {
    every c in 0..m { halfway(c) == range_list(0, n).sum(d => t(d) * v(c * n + d)) }
  }

  claim if is_p_first {
    range_list(0, m * n).sum(k => row(k) * v(k)) == range_list(0, n).sum(d => t(d) * halfway(d))
  }

  claim if not is_p_first {
    range_list(0, m * n).sum(k => row(k) * v(k)) == range_list(0, m).sum(c => p(c) * halfway(c))
  }

  by_factors(m, n, p, t, v)
  sum_same(
    range_list(0, m * n),
    k => row(k) * v(k),
    k => p(run_of(k, n)) * t(place_in_run(k, n)) * v(k),
  )
  if is_p_first {
    same_factors(n, t, halfway, d => range_list(0, m).sum(c => p(c) * v(c * n + d)))
  } else {
    same_factors(m, p, halfway, c => range_list(0, n).sum(d => t(d) * v(c * n + d)))
  }
}

// A row of a Kronecker product, times a column of another.
pub proof fn mixed_product(
  m: Int,
  n: Int,
  p: fn(Int) -> Int,
  t: fn(Int) -> Int,
  q: fn(Int) -> Int,
  u: fn(Int) -> Int,
  row: fn(Int) -> Int,
  column: fn(Int) -> Int,
) {
  require m >= 0, n > 0, every k in 0..m * n { row(k) == p(run_of(k, n)) * t(place_in_run(k, n)) }
  require every k in 0..m * n { column(k) == q(run_of(k, n)) * u(place_in_run(k, n)) }
  claim range_list(0, m * n).sum(k => row(k) * column(k))
    == range_list(0, m).sum(c => p(c) * q(c)) * range_list(0, n).sum(d => t(d) * u(d))

  inner = range_list(0, n).sum(d => t(d) * u(d))
  prove every c in 0..m {
    q(c) * inner == range_list(0, n).sum(d => t(d) * column(c * n + d))
  } by {
    prove every d in 0..n { column(c * n + d) == q(c) * u(d) }

    sum_scaled(range_list(0, n), q(c), d => t(d) * u(d), d => t(d) * column(c * n + d))
  }

  by_one_factor_first(m, n, p, t, column, row, c => q(c) * inner, false)
  sum_scaled(range_list(0, m), inner, c => p(c) * q(c), c => p(c) * (q(c) * inner))
}

pub proof fn distributes(
  count: Int,
  sum: fn(Int) -> Int,
  x: fn(Int) -> Int,
  y: fn(Int) -> Int,
  z: fn(Int) -> Int,
) {
  require count >= 0, every k in 0..count { sum(k) == x(k) + y(k) }
  claim range_list(0, count).sum(k => sum(k) * z(k))
    == range_list(0, count).sum(k => x(k) * z(k)) + range_list(0, count).sum(k => y(k) * z(k))
  decreases count

  if count > 0 { distributes(count - 1, sum, x, y, z) }
}
