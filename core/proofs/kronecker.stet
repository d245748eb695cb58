// Why a Kronecker product can be applied a factor at a time.

part of apply

spec fn kronecker_image<T: Scalar>(
  pattern: Form<T>,
  tile: Form<T>,
  i: Int,
  v: fn(Int) -> Int,
) -> Int {
  range_list(0, pattern.columns * tile.columns)
    .sum(k => kronecker_entry(pattern, tile, i, k) * v(k))
}

// `halfway` has what the first factor gave, for each column of the other.
proof fn factor_by_factor<T: Scalar>(
  pattern: Form<T>,
  tile: Form<T>,
  i: Int,
  v: fn(Int) -> Int,
  halfway: fn(Int) -> Int,
  is_pattern_first: Bool,
) {
  spec a = run_of(i, tile.rows)
  spec b = place_in_run(i, tile.rows)
  spec m = pattern.columns
  spec n = tile.columns

  require n > 0
  require if is_pattern_first {
    every d in 0..n {
      halfway(d) == range_list(0, m).sum(c => pattern.entry(a, c) * v(c * n + d))
    }
  } else {
    every c in 0..m {
      halfway(c) == range_list(0, n).sum(d => tile.entry(b, d) * v(c * n + d))
    }
  }

  claim kronecker_image(pattern, tile, i, v)
    == if is_pattern_first {
      range_list(0, n).sum(d => tile.entry(b, d) * halfway(d))
    } else {
      range_list(0, m).sum(c => pattern.entry(a, c) * halfway(c))
    }

  by_one_factor_first(
    m,
    n,
    c => pattern.entry(a, c),
    d => tile.entry(b, d),
    v,
    k => kronecker_entry(pattern, tile, i, k),
    halfway,
    is_pattern_first,
  )
}

proof fn index_fits(a: Int, b: Int, count: Int, width: Int) {
  require 0 <= a < count, 0 <= b < width
  claim 0 <= a * width + b < count * width
  claim (a * width + b) / width == a and (a * width + b) % width == b
}

proof fn places_fit(count: Int, width: Int) {
  require count >= 0, width >= 0
  claim every k in 0..count * width {
    0 <= run_of(k, width) < count and 0 <= place_in_run(k, width) < width
  }
}

spec fn is_regrouped<T: Scalar>(z: Grid<T>, y: Grid<T>, width: Int) -> Bool {
  width > 0
    and z.columns == y.rows * width
    and z.has_entries((i, j) => y.entry(run_of(j, width), i * width + place_in_run(j, width)))
}

// Whether z is y with the tile applied across each row, whose cells are `width` wide.
spec fn is_across<T: Scalar>(z: Grid<T>, tile: Form<T>, y: Grid<T>, width: Int) -> Bool {
  opaque

  every a in 0..y.rows {
    every b in 0..tile.rows {
      every j in 0..width {
        z.entry(a, b * width + j)
          == range_list(0, tile.columns).sum(d => tile.entry(b, d) * y.entry(a, d * width + j))
      }
    }
  }
}

proof fn goes_across<T: Scalar>(
  tile: Form<T>,
  y: Grid<T>,
  turned: Grid<T>,
  image: Grid<T>,
  z: Grid<T>,
  width: Int,
) {
  require is_regrouped(turned, y, width), turned.rows == tile.columns
  require image.rows == tile.rows, image.columns == turned.columns, is_times(image, tile, turned)
  require is_regrouped(z, image, width), z.rows == y.rows
  claim is_across(z, tile, y, width)

  unfold is_across(z, tile, y, width)
  prove every a in 0..y.rows {
    every b in 0..tile.rows {
      every j in 0..width {
        z.entry(a, b * width + j)
          == range_list(0, tile.columns).sum(d => tile.entry(b, d) * y.entry(a, d * width + j))
      }
    }
  } by {
    index_fits(a, j, y.rows, width)
    index_fits(b, j, tile.rows, width)
    prove z.entry(a, b * width + j) == image.entry(b, a * width + j)
    prove every d in 0..tile.columns { turned.entry(d, a * width + j) == y.entry(a, d * width + j) }
  }
}

// Whether x's row c * count + d is the cell d of y's row c.
spec fn is_in_cells<T: Scalar>(x: Grid<T>, y: Grid<T>, count: Int) -> Bool {
  opaque

  every c in 0..y.rows {
    every d in 0..count {
      every j in 0..x.columns { y.entry(c, d * x.columns + j) == x.entry(c * count + d, j) }
    }
  }
}

proof fn folds_into_cells<T: Scalar>(x: Grid<T>, y: Grid<T>, count: Int) {
  require x.rows == y.rows * count, y.columns == count * x.columns
  require y.has_entries((i, j) => x.nth(i * y.columns + j))
    or x.has_entries((i, j) => y.nth(i * x.columns + j))
  claim is_in_cells(x, y, count)
}

proof fn in_one_cell<T: Scalar>(x: Grid<T>, y: Grid<T>, count: Int, c: Int, d: Int, j: Int) {
  require is_in_cells(x, y, count), 0 <= c < y.rows, 0 <= d < count, 0 <= j < x.columns
  claim y.entry(c, d * x.columns + j) == x.entry(c * count + d, j)
}

proof fn across_one_row<T: Scalar>(
  z: Grid<T>,
  tile: Form<T>,
  y: Grid<T>,
  width: Int,
  a: Int,
  b: Int,
  j: Int,
) {
  require is_across(z, tile, y, width), 0 <= a < y.rows, 0 <= b < tile.rows, 0 <= j < width
  claim z.entry(a, b * width + j)
    == range_list(0, tile.columns).sum(d => tile.entry(b, d) * y.entry(a, d * width + j))
}

proof fn in_either_order<T: Scalar>(
  pattern: Form<T>,
  tile: Form<T>,
  x: Grid<T>,
  y: Grid<T>,
  halfway: Grid<T>,
  z: Grid<T>,
  image: Grid<T>,
  is_pattern_first: Bool,
) {
  require tile.rows > 0, tile.columns > 0, y.rows == pattern.columns, z.rows == pattern.rows
  require z.columns == tile.rows * x.columns,
    image.rows == pattern.rows * tile.rows,
    image.columns == x.columns
  require is_in_cells(x, y, tile.columns), is_in_cells(image, z, tile.rows)
  require if is_pattern_first {
    halfway.rows == pattern.rows
      and halfway.columns == tile.columns * x.columns
      and is_times(halfway, pattern, y)
      and is_across(z, tile, halfway, x.columns)
  } else {
    is_across(halfway, tile, y, x.columns) and is_times(z, pattern, halfway)
  }

  claim every i in 0..image.rows {
    every j in 0..x.columns {
      image.entry(i, j) == kronecker_image(pattern, tile, i, k => x.entry(k, j))
    }
  } by {
    (a, b, n, width) = (i / tile.rows, i % tile.rows, tile.columns, x.columns)
    quotient_bound(i, tile.rows, pattern.rows)
    index_fits(b, j, tile.rows, width)
    in_one_cell(image, z, tile.rows, a, b, j)
    prove image.entry(i, j) == z.entry(a, b * width + j)
    if is_pattern_first {
      prove every d in 0..n {
        halfway.entry(a, d * width + j)
          == range_list(0, pattern.columns).sum(c => pattern.entry(a, c) * x.entry(c * n + d, j))
      } by {
        index_fits(d, j, n, width)
        prove every c in 0..pattern.columns {
          y.entry(c, d * width + j) == x.entry(c * n + d, j)
        } by {
          in_one_cell(x, y, n, c, d, j)
        }

        same_factors(
          pattern.columns,
          c => pattern.entry(a, c),
          c => y.entry(c, d * width + j),
          c => x.entry(c * n + d, j),
        )
      }

      across_one_row(z, tile, halfway, width, a, b, j)
      factor_by_factor(
        pattern,
        tile,
        i,
        k => x.entry(k, j),
        d => halfway.entry(a, d * width + j),
        true,
      )
    } else {
      prove every c in 0..pattern.columns {
        halfway.entry(c, b * width + j)
          == range_list(0, n).sum(d => tile.entry(b, d) * x.entry(c * n + d, j))
      } by {
        across_one_row(halfway, tile, y, width, c, b, j)
        prove every d in 0..n { y.entry(c, d * width + j) == x.entry(c * n + d, j) } by {
          in_one_cell(x, y, n, c, d, j)
        }

        same_factors(
          n,
          d => tile.entry(b, d),
          d => y.entry(c, d * width + j),
          d => x.entry(c * n + d, j),
        )
      }

      factor_by_factor(
        pattern,
        tile,
        i,
        k => x.entry(k, j),
        c => halfway.entry(c, b * width + j),
        false,
      )
    }
  }
}

proof fn is_kronecker_image<T: Scalar>(
  form: Form<T>,
  pattern: Form<T>,
  tile: Form<T>,
  i: Int,
  v: fn(Int) -> Int,
) {
  require is_kind(form, :kronecker(pattern, tile)), 0 <= i < form.rows
  claim range_list(0, form.columns).sum(k => form.entry(i, k) * v(k))
    == kronecker_image(pattern, tile, i, v)

  prove every k in 0..form.columns { form.entry(i, k) == kronecker_entry(pattern, tile, i, k) }
}

// Whether y is the form applied to x's first axis, which has then moved behind the `rest`.
spec fn is_on_axis<T: Scalar>(y: Grid<T>, form: Form<T>, x: Grid<T>, rest: Int) -> Bool {
  opaque

  every r in 0..rest {
    every i in 0..form.rows {
      y.nth(r * form.rows + i)
        == range_list(0, form.columns).sum(k => form.entry(i, k) * x.nth(k * rest + r))
    }
  }
}

proof fn on_one_axis<T: Scalar>(
  form: Form<T>,
  x: Grid<T>,
  rows: Grid<T>,
  image: Grid<T>,
  y: Grid<T>,
) {
  require rows.rows == form.columns, rows.has_entries((i, j) => x.nth(i * rows.columns + j))
  require image.rows == form.rows, image.columns == rows.columns, is_times(image, form, rows)
  require y.rows == image.columns,
    y.columns == image.rows,
    y.has_entries((i, j) => image.entry(j, i))
  claim is_on_axis(y, form, x, rows.columns)

  prove every r in 0..rows.columns {
    every i in 0..form.rows {
      y.nth(r * form.rows + i)
        == range_list(0, form.columns).sum(k => form.entry(i, k) * x.nth(k * rows.columns + r))
    }
  } by {
    index_fits(r, i, rows.columns, form.rows)
    prove y.nth(r * form.rows + i) == image.entry(i, r)
    prove every k in 0..form.columns { rows.entry(k, r) == x.nth(k * rows.columns + r) }
  }

  unfold is_on_axis(y, form, x, rows.columns)
}

proof fn at_one_place<T: Scalar>(y: Grid<T>, form: Form<T>, x: Grid<T>, rest: Int, r: Int, i: Int) {
  require is_on_axis(y, form, x, rest), 0 <= r < rest, 0 <= i < form.rows
  claim y.nth(r * form.rows + i)
    == range_list(0, form.columns).sum(k => form.entry(i, k) * x.nth(k * rest + r))
}

proof fn on_two_axes<T: Scalar>(
  form: Form<T>,
  pattern: Form<T>,
  tile: Form<T>,
  x: Grid<T>,
  y: Grid<T>,
  z: Grid<T>,
  rest: Int,
) {
  require is_kind(form, :kronecker(pattern, tile)),
    pattern.rows == pattern.columns > 0,
    tile.rows == tile.columns > 0
  require is_on_axis(y, pattern, x, tile.rows * rest), is_on_axis(z, tile, y, rest * pattern.rows)
  claim is_on_axis(z, form, x, rest)

  (p, t) = (pattern.rows, tile.rows)
  prove every r in 0..rest {
    every i in 0..form.rows {
      z.nth(r * form.rows + i)
        == range_list(0, form.columns).sum(k => form.entry(i, k) * x.nth(k * rest + r))
    }
  } by {
    (a, b) = (i / t, i % t)
    quotient_bound(i, t, p)
    index_fits(r, a, rest, p)
    at_one_place(z, tile, y, rest * p, r * p + a, b)
    prove r * form.rows + i == (r * p + a) * t + b
    prove every d in 0..t {
      y.nth(d * (rest * p) + (r * p + a))
        == range_list(0, p).sum(c => pattern.entry(a, c) * x.nth((c * t + d) * rest + r))
    } by {
      index_fits(d, r, t, rest)
      at_one_place(y, pattern, x, t * rest, d * rest + r, a)
      prove d * (rest * p) + (r * p + a) == (d * rest + r) * p + a
      same_factors(
        p,
        c => pattern.entry(a, c),
        c => x.nth(c * (t * rest) + (d * rest + r)),
        c => x.nth((c * t + d) * rest + r),
      )
    }

    factor_by_factor(
      pattern,
      tile,
      i,
      k => x.nth(k * rest + r),
      d => y.nth(d * (rest * p) + (r * p + a)),
      true,
    )
    is_kronecker_image(form, pattern, tile, i, k => x.nth(k * rest + r))
  }

  unfold is_on_axis(z, form, x, rest)
}

proof fn axes_are_restored<T: Scalar>(form: Form<T>, x: Grid<T>, moved: Grid<T>, wide: Grid<T>) {
  require x.rows == form.columns, is_on_axis(moved, form, x, x.columns)
  require wide.rows == x.columns, wide.columns == form.rows
  require wide.has_entries((i, j) => moved.nth(i * form.rows + j))
  claim every i in 0..form.rows {
    every j in 0..x.columns { wide.entry(j, i) == form.image(x, i, j) }
  } by {
    at_one_place(moved, form, x, x.columns, j, i)
    prove every k in 0..form.columns { x.nth(k * x.columns + j) == x.entry(k, j) } by {
      index_fits(k, j, x.rows, x.columns)
    }
  }
}
