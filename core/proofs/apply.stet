// Why each of apply.stet's shortcuts gives the full matrix's product.

part of apply

spec fn is_kind<T: Scalar>(form: Form<T>, kind: Kind<T>) -> Bool {
  kind.has_shape(form.rows, form.columns) and form.has_entries((i, j) => kind.entry(i, j))
}

spec fn has_image<T: Scalar>(form: Form<T>, x: Grid<T>, entry: fn(Int, Int) -> Int) -> Bool {
  every i in 0..form.rows {
    every j in 0..x.columns { form.image(x, i, j) == entry(i, j) }
  }
}

proof fn plain_image<T: Scalar>(form: Form<T>, kind: Kind<T>, x: Grid<T>) {
  require is_kind(form, kind)
  claim if kind is :zero { has_image(form, x, (_, _) => 0) }
  claim if kind is :dense(grid) {
    has_image(form, x, (i, j) => dot(grid, x, i, j, form.columns))
  }

  claim every i in 0..form.rows {
    every j in 0..x.columns {
      kind is not :identity(_) | :diagonal(_)
        or form.image(x, i, j) == kind.entry(i, i) * x.entry(i, j)
    }
  } by {
    one_term(form.columns, i, k => form.entry(i, k) * x.entry(k, j))
  }
}

// (UV)x = U(Vx).
proof fn low_rank_image<T: Scalar>(
  form: Form<T>,
  tall: Grid<T>,
  wide: Grid<T>,
  x: Grid<T>,
  weights: Grid<T>,
) {
  require tall.columns == wide.rows, weights.rows == wide.rows, weights.columns == x.columns
  require form.has_entries((i, j) => dot(tall, wide, i, j, tall.columns))
  require weights.has_entries((i, j) => dot(wide, x, i, j, form.columns))
  claim every i in 0..form.rows {
    every j in 0..x.columns {
      form.image(x, i, j) == dot(tall, weights, i, j, tall.columns)
    }
  } by {
    associates(
      tall.columns,
      form.columns,
      k => tall.entry(i, k),
      (k, l) => wide.entry(k, l),
      l => x.entry(l, j),
    )
  }
}

spec fn pair_image<T: Scalar>(left: Form<T>, right: Form<T>, x: Grid<T>, i: Int, j: Int) -> Int {
  left.image(x, i, j)
    + range_list(0, right.columns).sum(k => right.entry(i, k) * x.entry(left.columns + k, j))
}

proof fn by_halves<T: Scalar>(
  left: Form<T>,
  right: Form<T>,
  x: Grid<T>,
  upper: Grid<T>,
  lower: Grid<T>,
) {
  require upper.rows == left.columns,
    upper.columns == x.columns,
    upper.has_entries((i, j) => x.entry(i, j))
  require lower.rows == right.columns, lower.columns == x.columns
  require lower.has_entries((i, j) => x.entry(left.columns + i, j))
  claim every i in 0..left.rows {
    every j in 0..x.columns {
      pair_image(left, right, x, i, j) == left.image(upper, i, j) + right.image(lower, i, j)
        and (not left.is_zero() or left.image(upper, i, j) == 0)
        and (not right.is_zero() or right.image(lower, i, j) == 0)
    }
  }
}

proof fn blocks_image<T: Scalar>(form: Form<T>, m: Blocks<T>, x: Grid<T>) {
  require is_kind(form, :blocks(m))
  claim every i in 0..form.rows {
    every j in 0..x.columns {
      form.image(x, i, j)
        == if i < m.a.rows {
          pair_image(m.a, m.b, x, i, j)
        } else {
          pair_image(m.c, m.d, x, i - m.a.rows, j)
        }
    }
  } by {
    (left, right, row) = if i < m.a.rows { (m.a, m.b, i) } else { (m.c, m.d, i - m.a.rows) }
    in_two_parts(
      left.columns,
      right.columns,
      k => form.entry(i, k) * x.entry(k, j),
      k => left.entry(row, k) * x.entry(k, j),
      k => right.entry(row, k) * x.entry(left.columns + k, j),
    )
  }
}

// (A + B)x = Ax + Bx.
proof fn sum_image<T: Scalar>(form: Form<T>, terms: [Form<T>], x: Grid<T>) {
  require all_have_shape(terms, form.rows, form.columns)
  require form.has_entries((i, j) => terms.sum(term => term.entry(i, j)))
  claim every i in 0..form.rows {
    every j in 0..x.columns {
      form.image(x, i, j) == terms.sum(term => term.image(x, i, j))
    }
  } by {
    sum_by_rows_or_columns(
      terms,
      range_list(0, form.columns),
      (term, k) => term.entry(i, k) * x.entry(k, j),
      term => term.image(x, i, j),
      k => form.entry(i, k) * x.entry(k, j),
    )
  }
}

// Whether y is the factors from `first` up to `end`, times x.
spec fn is_chain_image<T: Scalar>(
  y: Grid<T>,
  factors: [Form<T>],
  first: Int,
  end: Int,
  x: Grid<T>,
) -> Bool {
  y.has_entries((i, j) => if first == end {
    x.entry(i, j)
  } else {
    range_list(0, x.rows).sum(k => chain_entry(factors, first, end, i, k) * x.entry(k, j))
  })
}

// (AB)x = A(Bx).
proof fn one_more_factor<T: Scalar>(
  factors: [Form<T>],
  at: Int,
  end: Int,
  x: Grid<T>,
  y: Grid<T>,
  next: Grid<T>,
) {
  require 0 <= at < end <= factors.size, is_chain_image(y, factors, at + 1, end, x)
  require y.rows == factors[at].columns, y.columns == next.columns, at + 1 < end or y.rows == x.rows
  require is_times(next, factors[at], y)
  claim is_chain_image(next, factors, at, end, x)

  prove every i in 0..next.rows {
    every j in 0..next.columns {
      factors[at].image(y, i, j)
        == range_list(0, x.rows).sum(k => chain_entry(factors, at, end, i, k) * x.entry(k, j))
    }
  } by {
    factor = factors[at]
    if at + 1 == end {
      same_factors(y.rows, k => factor.entry(i, k), k => y.entry(k, j), k => x.entry(k, j))
      prove every k in 0..x.rows { chain_entry(factors, at, end, i, k) == factor.entry(i, k) }
      same_factors(
        x.rows,
        k => x.entry(k, j),
        k => chain_entry(factors, at, end, i, k),
        k => factor.entry(i, k),
      )
    } else {
      prove every l in 0..x.rows {
        chain_entry(factors, at, end, i, l) == range_list(0, y.rows)
          .sum(k => factor.entry(i, k) * chain_entry(factors, at + 1, end, k, l))
      } by {
        by_first_factor(factors, at, end, i, l)
      }

      through_a_product(
        y.rows,
        x.rows,
        k => factor.entry(i, k),
        (k, l) => chain_entry(factors, at + 1, end, k, l),
        l => x.entry(l, j),
        l => chain_entry(factors, at, end, i, l),
        k => y.entry(k, j),
      )
    }
  }
}

proof fn from_last_factor<T: Scalar>(factors: [Form<T>], start: Grid<T>, whole: Grid<T>) {
  require is_chain(factors, whole.rows, whole.columns)
  require start.rows == factors[factors.size - 1].rows, start.columns == whole.columns
  require every i in 0..start.rows {
    every j in 0..start.columns { start.entry(i, j) == factors[factors.size - 1].entry(i, j) }
  }

  require is_chain_image(whole, factors, 0, factors.size - 1, start)
  claim every i in 0..whole.rows {
    every j in 0..whole.columns {
      whole.entry(i, j) == chain_entry(factors, 0, factors.size, i, j)
    }
  } by {
    if factors.size > 1 {
      last = factors[factors.size - 1]
      by_last_factor(factors, 0, factors.size, i, j)
      same_factors(
        start.rows,
        k => chain_entry(factors, 0, factors.size - 1, i, k),
        k => start.entry(k, j),
        k => last.entry(k, j),
      )
    }
  }
}
