// Why each of products.stet's identities holds.

part of products

// A row of a times a column of b.
pub spec fn product_entry<T: Scalar>(a: Form<T>, b: Form<T>, i: Int, j: Int) -> Int {
  opaque

  range_list(0, a.columns).sum(k => a.entry(i, k) * b.entry(k, j))
}

spec fn is_product_of<T: Scalar>(product: Form<T>, a: Form<T>, b: Form<T>) -> Bool {
  product.is_full(a.rows, b.columns, (i, j) => product_entry(a, b, i, j))
}

proof fn by_zero<T: Scalar>(a: Form<T>, b: Form<T>) {
  require a.columns == b.rows, a.has_entries((_, _) => 0) or b.has_entries((_, _) => 0)
  claim every i in 0..a.rows {
    every j in 0..b.columns { product_entry(a, b, i, j) == 0 }
  }
}

proof fn by_diagonal<T: Scalar>(a: Form<T>, b: Form<T>, entry: fn(Int) -> Int) {
  require a.is_full(b.rows, b.rows, (i, j) => if i == j { entry(i) } else { 0 })
  claim every i in 0..a.rows {
    every j in 0..b.columns { product_entry(a, b, i, j) == entry(i) * b.entry(i, j) }
  }
}

proof fn by_dense<T: Scalar>(a: Form<T>, b: Form<T>, grid: Grid<T>) {
  require a.columns == b.rows, b.has_entries((i, j) => grid.entry(i, j))
  claim every i in 0..a.rows {
    every j in 0..b.columns { product_entry(a, b, i, j) == a.image(grid, i, j) }
  }
}

// A(UV) = (AU)V.
proof fn by_low_rank<T: Scalar>(
  a: Form<T>,
  b: Form<T>,
  tall: Grid<T>,
  wide: Grid<T>,
  image: Grid<T>,
) {
  require a.columns == b.rows, b.has_entries((i, j) => dot(tall, wide, i, j, tall.columns))
  require image.rows == a.rows, image.columns == tall.columns, is_times(image, a, tall)
  claim every i in 0..a.rows {
    every j in 0..b.columns {
      product_entry(a, b, i, j) == dot(image, wide, i, j, image.columns)
    }
  } by {
    through_a_product(
      a.columns,
      tall.columns,
      k => a.entry(i, k),
      (k, l) => tall.entry(k, l),
      l => wide.entry(l, j),
      l => image.entry(i, l),
      k => b.entry(k, j),
    )
  }
}

// AB = (BᵀAᵀ)ᵀ.
proof fn by_mirror<T: Scalar>(a: Form<T>, b: Form<T>) {
  require a.columns == b.rows
  claim every i in 0..a.rows {
    every j in 0..b.columns {
      product_entry(a, b, i, j) == product_entry(b.transposed(), a.transposed(), j, i)
    }
  }
}

// (P⊗T)(Q⊗U) = PQ⊗TU.
proof fn by_kroneckers<T: Scalar>(
  a: Form<T>,
  b: Form<T>,
  p: Form<T>,
  t: Form<T>,
  q: Form<T>,
  u: Form<T>,
  pattern: Form<T>,
  tile: Form<T>,
) {
  require a.is_kronecker(p, t), b.is_kronecker(q, u), p.columns == q.rows, t.columns == u.rows > 0
  require is_product_of(pattern, p, q), is_product_of(tile, t, u)
  claim every i in 0..a.rows {
    every j in 0..b.columns {
      product_entry(a, b, i, j) == kronecker_entry(pattern, tile, i, j)
    }
  } by {
    entry_is_inside(pattern, tile, i, j)
    (n, row, column) = (t.columns, run_of(i, t.rows), run_of(j, u.columns))
    (down, across) = (place_in_run(i, t.rows), place_in_run(j, u.columns))
    prove every k in 0..p.columns * n {
      a.entry(i, k) == p.entry(row, run_of(k, n)) * t.entry(down, place_in_run(k, n))
    }

    prove every k in 0..p.columns * n {
      b.entry(k, j) == q.entry(run_of(k, n), column) * u.entry(place_in_run(k, n), across)
    }

    mixed_product(
      p.columns,
      n,
      c => p.entry(row, c),
      d => t.entry(down, d),
      c => q.entry(c, column),
      d => u.entry(d, across),
      k => a.entry(i, k),
      k => b.entry(k, j),
    )
    unfold product_entry(p, q, row, column)
    unfold product_entry(t, u, down, across)
  }
}

// (X + Y)B = XB + YB.
proof fn by_terms<T: Scalar>(a: Form<T>, x: Form<T>, y: Form<T>, b: Form<T>) {
  require x.columns == a.columns,
    y.columns == a.columns,
    a.has_entries((i, j) => x.entry(i, j) + y.entry(i, j))
  claim every i in 0..a.rows {
    every j in 0..b.columns {
      product_entry(a, b, i, j) == product_entry(x, b, i, j) + product_entry(y, b, i, j)
    }
  } by {
    // (X + Y)B = XB + YB.
    distributes(
      a.columns,
      k => a.entry(i, k),
      k => x.entry(i, k),
      k => y.entry(i, k),
      k => b.entry(k, j),
    )
  }
}

// The row is in `left` and `right`, and the column in `top` and `bottom`.
proof fn by_halves<T: Scalar>(
  a: Form<T>,
  b: Form<T>,
  i: Int,
  j: Int,
  left: Form<T>,
  right: Form<T>,
  top: Form<T>,
  bottom: Form<T>,
  row: Int,
  column: Int,
) {
  require a.columns == left.columns + right.columns
  require every k in 0..left.columns {
    a.entry(i, k) == left.entry(row, k) and b.entry(k, j) == top.entry(k, column)
  }

  require every k in 0..right.columns {
    a.entry(i, left.columns + k) == right.entry(row, k)
      and b.entry(left.columns + k, j) == bottom.entry(k, column)
  }

  claim product_entry(a, b, i, j)
    == product_entry(left, top, row, column) + product_entry(right, bottom, row, column)

  in_two_parts(
    left.columns,
    right.columns,
    k => a.entry(i, k) * b.entry(k, j),
    k => left.entry(row, k) * top.entry(k, column),
    k => right.entry(row, k) * bottom.entry(k, column),
  )
}

spec fn block_product_entry<T: Scalar>(m: Blocks<T>, n: Blocks<T>, i: Int, j: Int) -> Int {
  (left, right, row) = if i < m.a.rows { (m.a, m.b, i) } else { (m.c, m.d, i - m.a.rows) }
  (top, bottom, column) = if j < n.a.columns { (n.a, n.c, j) } else { (n.b, n.d, j - n.a.columns) }
  product_entry(left, top, row, column) + product_entry(right, bottom, row, column)
}

proof fn by_blocks<T: Scalar>(a: Form<T>, b: Form<T>, m: Blocks<T>, n: Blocks<T>) {
  require a.columns == b.rows,
    Kind<T>.blocks(m).has_shape(a.rows, a.columns),
    a.has_entries((i, j) => Kind<T>.blocks(m).entry(i, j))
  require is_cut(n, b, m.a.columns, n.a.columns)
  claim every i in 0..a.rows {
    every j in 0..b.columns { product_entry(a, b, i, j) == block_product_entry(m, n, i, j) }
  } by {
    (left, right, row) = if i < m.a.rows { (m.a, m.b, i) } else { (m.c, m.d, i - m.a.rows) }
    (top, bottom, column) = if j < n.a.columns {
      (n.a, n.c, j)
    } else {
      (n.b, n.d, j - n.a.columns)
    }

    by_halves(a, b, i, j, left, right, top, bottom, row, column)
  }
}

proof fn by_pair<T: Scalar>(a: Form<T>, b: Form<T>) {
  claim every i in 0..a.rows {
    every j in 0..b.columns { product_entry(a, b, i, j) == chain_entry([a, b], 0, 2, i, j) }
  } by {
    by_first_factor([a, b], 0, 2, i, j)
    same_factors(
      a.columns,
      k => a.entry(i, k),
      k => b.entry(k, j),
      k => chain_entry([a, b], 1, 2, k, j),
    )
  }
}

proof fn one_more<T: Scalar>(factors: [Form<T>], whole: [Form<T>], next: Form<T>) {
  require same_product(factors, whole), whole.size > 0, whole[whole.size - 1].columns == next.rows
  claim same_product(factors + [next], whole + [next])

  products_join(factors, whole, [next], [next])
}

proof fn merging_keeps<T: Scalar>(
  rest: [Form<T>],
  last: Form<T>,
  next: Form<T>,
  merged: Form<T>,
  whole: [Form<T>],
) {
  require same_product(rest + [last, next], whole), is_product_of(merged, last, next)
  claim same_product(rest + [merged], whole)

  by_pair(last, next)
  products_join(rest, rest, [merged], [last, next])
}

proof fn by_chains<T: Scalar>(
  a: Form<T>,
  b: Form<T>,
  xs: [Form<T>],
  ys: [Form<T>],
  factors: [Form<T>],
) {
  require a.columns == b.rows, is_chain(xs, a.rows, a.columns), is_chain(ys, b.rows, b.columns)
  require a.has_entries((i, j) => chain_entry(xs, 0, xs.size, i, j))
  require b.has_entries((i, j) => chain_entry(ys, 0, ys.size, i, j))
  require same_product(factors, xs + ys)
  claim is_chain(factors, a.rows, b.columns)
  claim every i in 0..a.rows {
    every j in 0..b.columns {
      product_entry(a, b, i, j) == chain_entry(factors, 0, factors.size, i, j)
    }
  } by {
    chains_join(xs, ys, 0, i, j)
    sum_same(
      range_list(0, a.columns),
      k => a.entry(i, k) * b.entry(k, j),
      l => chain_entry(xs, 0, xs.size, i, l) * chain_entry(ys, 0, ys.size, l, j),
    )
  }
}

pub spec fn is_run<T: Scalar>(product: Form<T>, factors: [Form<T>], first: Int, end: Int) -> Bool {
  0 <= first < end <= factors.size
    and product.is_full(
      factors[first].rows,
      factors[end - 1].columns,
      (i, j) => chain_entry(factors, first, end, i, j),
    )
}

pub proof fn runs_join<T: Scalar>(
  a: Form<T>,
  b: Form<T>,
  factors: [Form<T>],
  first: Int,
  middle: Int,
  end: Int,
) {
  require is_run(a, factors, first, middle), is_run(b, factors, middle, end), a.columns == b.rows
  claim every i in 0..a.rows {
    every j in 0..b.columns {
      product_entry(a, b, i, j) == chain_entry(factors, first, end, i, j)
    }
  } by {
    splits_at(factors, first, middle, end, i, j)
    sum_same(
      range_list(0, a.columns),
      k => a.entry(i, k) * b.entry(k, j),
      l => chain_entry(factors, first, middle, i, l) * chain_entry(factors, middle, end, l, j),
    )
  }
}
