// Why each of sums.stet's identities holds.

part of sums

spec fn is_sum<T: Scalar>(sum: Form<T>, a: Form<T>, b: Form<T>) -> Bool {
  sum.is_full(a.rows, a.columns, (i, j) => a.entry(i, j) + b.entry(i, j))
}

spec fn is_multiple<T: Scalar>(multiple: Form<T>, factor: Int, form: Form<T>) -> Bool {
  multiple.is_full(form.rows, form.columns, (i, j) => factor * form.entry(i, j))
}

spec fn is_only_diagonal<T: Scalar>(form: Form<T>) -> Bool {
  form.rows == form.columns and every i in 0..form.rows {
    every j in 0..form.columns { i == j or form.entry(i, j) == 0 }
  }
}

// UV + XY = [U X][V; Y].
proof fn ranks_add<T: Scalar>(
  u: Grid<T>,
  v: Grid<T>,
  x: Grid<T>,
  y: Grid<T>,
  tall: Grid<T>,
  wide: Grid<T>,
) {
  require u.columns == v.rows, tall.columns == u.columns + x.columns, wide.rows == tall.columns
  require tall.has_entries((i, j) => if j < u.columns {
    u.entry(i, j)
  } else {
    x.entry(i, j - u.columns)
  })

  require wide.has_entries((i, j) => if i < v.rows {
    v.entry(i, j)
  } else {
    y.entry(i - v.rows, j)
  })

  claim every i in 0..tall.rows {
    every j in 0..wide.columns {
      dot(tall, wide, i, j, tall.columns) == dot(u, v, i, j, u.columns) + dot(x, y, i, j, x.columns)
    }
  } by {
    in_two_parts(
      u.columns,
      x.columns,
      k => tall.entry(i, k) * wide.entry(k, j),
      k => u.entry(i, k) * v.entry(k, j),
      k => x.entry(i, k) * y.entry(k, j),
    )
  }
}

// c(UV) = (cU)V = U(cV).
proof fn rank_is_scaled<T: Scalar>(
  factor: Int,
  u: Grid<T>,
  v: Grid<T>,
  tall: Grid<T>,
  wide: Grid<T>,
  is_tall: Bool,
) {
  require tall.columns == wide.rows
  require tall.has_entries((i, j) => if is_tall { factor * u.entry(i, j) } else { u.entry(i, j) })
  require wide.has_entries((i, j) => if is_tall { v.entry(i, j) } else { factor * v.entry(i, j) })
  claim every i in 0..tall.rows {
    every j in 0..wide.columns {
      dot(tall, wide, i, j, tall.columns) == factor * dot(u, v, i, j, tall.columns)
    }
  } by {
    sum_scaled(
      range_list(0, tall.columns),
      factor,
      k => u.entry(i, k) * v.entry(k, j),
      k => tall.entry(i, k) * wide.entry(k, j),
    )
  }
}

// Scaling one factor scales the product.
proof fn chain_is_scaled<T: Scalar>(
  factor: Int,
  given: [Form<T>],
  scaled: [Form<T>],
  at: Int,
  first: Int,
  i: Int,
  j: Int,
) {
  require given.size == scaled.size, 0 <= at < given.size, 0 <= first < given.size
  require every k in 1..given.size { given[k - 1].columns == given[k].rows }
  require is_multiple(scaled[at], factor, given[at])
  require every k in 0..given.size { k == at or identical(scaled[k], given[k]) }
  require 0 <= i < given[first].rows, 0 <= j < given[given.size - 1].columns
  claim chain_entry(scaled, first, given.size, i, j)
    == (if first <= at { factor } else { 1 }) * chain_entry(given, first, given.size, i, j)
  decreases given.size - first

  if first + 1 < given.size {
    (end, head, own, times) =
      (given.size, given[first], scaled[first], if first <= at { factor } else { 1 })
    by_first_factor(given, first, end, i, j)
    prove every k in 0..head.columns {
      own.entry(i, k) * chain_entry(scaled, first + 1, end, k, j)
        == times * (head.entry(i, k) * chain_entry(given, first + 1, end, k, j))
    } by {
      chain_is_scaled(factor, given, scaled, at, first + 1, k, j)
    }

    sum_scaled(
      range_list(0, head.columns),
      times,
      k => head.entry(i, k) * chain_entry(given, first + 1, end, k, j),
      k => own.entry(i, k) * chain_entry(scaled, first + 1, end, k, j),
    )
  }
}

// c(P⊗T) = (cP)⊗T = P⊗(cT).
proof fn kronecker_is_scaled<T: Scalar>(
  factor: Int,
  p: Form<T>,
  t: Form<T>,
  pattern: Form<T>,
  tile: Form<T>,
) {
  require (is_multiple(pattern, factor, p) and identical(tile, t))
    or (identical(pattern, p) and is_multiple(tile, factor, t))
  claim every i in 0..p.rows * t.rows {
    every j in 0..p.columns * t.columns {
      kronecker_entry(pattern, tile, i, j) == factor * kronecker_entry(p, t, i, j)
    }
  } by {
    entry_is_inside(p, t, i, j)
  }
}

proof fn stays_diagonal<T: Scalar>(form: Form<T>, pattern: Form<T>, tile: Form<T>) {
  require form.is_kronecker(pattern, tile), is_only_diagonal(pattern), is_only_diagonal(tile)
  claim is_only_diagonal(form)
}

proof fn diagonal_is_read<T: Scalar>(form: Form<T>, ones: Grid<T>, image: Grid<T>) {
  require is_only_diagonal(form),
    image.rows == form.rows,
    image.columns == 1,
    is_times(image, form, ones)
  require ones.rows == form.rows, ones.columns == 1, ones.has_entries((_, _) => 1)
  claim every i in 0..form.rows { image.entry(i, 0) == form.entry(i, i) }
}

spec fn is_identity<T: Scalar>(form: Form<T>, size: Int, scale: Int) -> Bool {
  form.is_full(size, size, (i, j) => if i == j { scale } else { 0 })
}

proof fn identity_splits<T: Scalar>(form: Form<T>, pattern: Form<T>, tile: Form<T>, scale: Int) {
  require is_identity(form, pattern.rows * tile.rows, scale)
  require is_identity(pattern, pattern.rows, 1), is_identity(tile, tile.rows, scale)
  claim form.is_kronecker(pattern, tile)
}

// xS⊗T + yS⊗U = S⊗(xT + yU), and the same with the tile shared.
proof fn share_a_factor<T: Scalar>(
  p: Form<T>,
  t: Form<T>,
  q: Form<T>,
  u: Form<T>,
  pattern: Form<T>,
  tile: Form<T>,
  x: Int,
  y: Int,
  sign: Int,
  is_pattern_shared: Bool,
) {
  require q.rows == p.rows, q.columns == p.columns, u.rows == t.rows, u.columns == t.columns
  require if is_pattern_shared {
    is_multiple(p, x, pattern)
      and is_multiple(q, y, pattern)
      and tile.is_full(t.rows, t.columns, (i, j) => x * t.entry(i, j) + sign * y * u.entry(i, j))
  } else {
    is_multiple(t, x, tile)
      and is_multiple(u, y, tile)
      and pattern.is_full(p.rows, p.columns, (i, j) => x * p.entry(i, j) + sign * y * q.entry(i, j))
  }

  claim every i in 0..p.rows * t.rows {
    every j in 0..p.columns * t.columns {
      kronecker_entry(pattern, tile, i, j)
        == kronecker_entry(p, t, i, j) + sign * kronecker_entry(q, u, i, j)
    }
  } by {
    entry_is_inside(p, t, i, j)
    (a, b, c, d) =
      (run_of(i, t.rows), run_of(j, t.columns), place_in_run(i, t.rows), place_in_run(j, t.columns))
    if is_pattern_shared {
      factors_out(
        pattern.entry(a, b),
        p.entry(a, b),
        q.entry(a, b),
        t.entry(c, d),
        u.entry(c, d),
        tile.entry(c, d),
        x,
        y,
        sign,
      )
    } else {
      factors_out(
        tile.entry(c, d),
        t.entry(c, d),
        u.entry(c, d),
        p.entry(a, b),
        q.entry(a, b),
        pattern.entry(a, b),
        x,
        y,
        sign,
      )
    }
  }
}

proof fn factors_out(
  common: Int,
  p: Int,
  q: Int,
  t: Int,
  u: Int,
  sum: Int,
  x: Int,
  y: Int,
  sign: Int,
) {
  require p == x * common, q == y * common, sum == x * t + sign * y * u
  claim common * sum == p * t + sign * (q * u)
}

spec fn signum(sign: Sign) -> Int {
  if sign is :plus { 1 } else { -1 }
}

spec fn is_combined<T: Scalar>(sum: Form<T>, a: Form<T>, sign: Sign, b: Form<T>) -> Bool {
  sum.is_full(a.rows, a.columns, (i, j) => a.entry(i, j) + signum(sign) * b.entry(i, j))
}
