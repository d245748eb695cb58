// Sums, multiples, quotients and products of grids.

part of grid

pub fn Grid.plus(self, other: Grid<T>, edit budget: Budget) -> Grid<T> fails TooLarge {
  claim if succeeds and is_worked<T>(old budget) {
    result.has_entries((i, j) => @entry(i, j) + other.entry(i, j))
  }

  @entrywise(other, "adding into", :add, edit budget, (x, y) => x.add(y))
}

pub fn Grid.minus(self, other: Grid<T>, edit budget: Budget) -> Grid<T> fails TooLarge {
  claim if succeeds and is_worked<T>(old budget) {
    result.has_entries((i, j) => @entry(i, j) - other.entry(i, j))
  }

  @entrywise(other, "subtracting into", :subtract, edit budget, (x, y) => x.sub(y))
}

// Multiplies each row by the matching entry of a column.
pub fn Grid.rows_scaled(self, factors: Grid<T>, edit budget: Budget) -> Grid<T> fails TooLarge {
  claim if succeeds and is_worked<T>(old budget) {
    result.has_entries((i, j) => factors.entry(i, 0) * @entry(i, j))
  }

  @entrywise(factors.widened(@columns), "scaling", :multiply, edit budget, (x, y) => x.mul(y))
}

pub fn Grid.rows_divided<T: Field>(self, divisors: Grid<T>, edit budget: Budget) -> Grid<T> {
  if not is_fast<T>(@size(), budget) {
    return @pair_by_pair(divisors.widened(@columns), "dividing", edit budget, (x, y) => x.div(y))
  }

  Grid<T>.build_fast(@rows, @columns, "dividing", @size(), edit budget, (is_tall, limit) => {
    @by_vectors(divisors.prepared(limit).widened(@columns), :divide, is_tall, limit)
  })
}

// A column of divisors as the vector code's `:divide` takes them, which for modular numbers is as
// their reciprocals.
fn Grid.prepared(self, limit: Size) -> Grid<T> {
  if not T.MachineTwin.is_modular { return self }
  Grid.column(T.from_machine_twins(prepared_row(@transposed().view(), limit)))
}

pub fn Grid.reciprocals<T: Field>(self, edit budget: Budget) -> Grid<T> {
  Grid.column([T.from_int(1)]).repeated(@rows).rows_divided(self, edit budget)
}

// Views a column as that many columns of copies.
fn Grid.widened(self, columns: Size) -> Grid<T> { Grid { ..self, columns, column_step: 0 } }

// The vector code goes by `operator`, and the general code by `each_pair`.
inline fn Grid.entrywise(
  self,
  other: Grid<T>,
  action: Str,
  operator: Operator,
  edit budget: Budget,
  each_pair: fn(T, T) -> T,
) -> Grid<T> fails TooLarge {
  require @rows == other.rows, @columns == other.columns
  claim if succeeds { result.is_within(@rows, @columns, old budget.limit) }

  if not is_fast<T>(@size(), budget) { return @pair_by_pair(other, action, edit budget, each_pair) }

  Grid<T>.build_fast(@rows, @columns, action, @size(), edit budget, (is_tall, limit) => {
    @by_vectors(other, operator, is_tall, limit)
  })
}

inline fn Grid.by_vectors(
  self,
  other: Grid<T>,
  operator: Operator,
  is_tall: Bool,
  limit: Size,
) -> List<T.MachineTwin> {
  (a, b) = if is_tall { (@transposed(), other.transposed()) } else { (self, other) }
  combined(a.view(), operator, b.view(), limit)
}

inline fn Grid.pair_by_pair(
  self,
  other: Grid<T>,
  action: Str,
  edit budget: Budget,
  each_pair: fn(T, T) -> T,
) -> Grid<T> fails TooLarge {
  require @rows == other.rows, @columns == other.columns

  if @flat() is some(a) and other.flat() is some(b) {
    return Grid.tabulate(@rows, @columns, action, 1, edit budget, (i, j) => {
      each_pair(a.at(i, j), b.at(i, j))
    })
  }

  Grid.tabulate(@rows, @columns, action, 1, edit budget, (i, j) => {
    each_pair(@at(i, j), other.at(i, j))
  })
}

// Multiplies every entry by the one number in `factor`.
pub fn Grid.scaled(self, factor: Grid<T>, edit budget: Budget) -> Grid<T> fails TooLarge {
  claim if succeeds and is_worked<T>(old budget) {
    result.has_entries((i, j) => factor.entry(0, 0) * @entry(i, j))
  }

  @rows_scaled(factor.repeated(@rows), edit budget)
}

pub fn Grid.times(self, other: Grid<T>, edit budget: Budget) -> Grid<T> fails TooLarge {
  require @columns == other.rows
  claim if succeeds { result.is_within(@rows, other.columns, old budget.limit) }
  claim if succeeds and is_worked<T>(old budget) {
    result.has_entries((i, j) => dot(self, other, i, j, @columns))
  }

  // Only a product that's over the limit could overflow this, and that one is never charged.
  entry_count = min(area(@rows, other.columns), budget.limit)
  operations = entry_count * max(2 * @columns - 1, 0)
  summing = other.summing()
  if is_fast<T>(operations / 4, budget) {
    return Grid<T>.build_fast(
      @rows,
      other.columns,
      "multiplying into",
      operations,
      edit budget,
      (is_tall, limit) => {
        (a, b) = if is_tall { (other.transposed(), @transposed()) } else { (self, other) }
        multiplying.product(a.view(), b.view(), summing, limit)
      },
    )
  }

  proof places_are_in_order(@rows, other.columns)
  Grid.build(@rows, other.columns, "multiplying into", operations, edit budget, () => {
    var entries = List.filled(@rows * other.columns, T.from_int(0))
    match summing {
      :in_runs => @multiply_by_dots(other, run_length, edit entries)
      :in_turn if other.column_step == 1 and other.entries is :flat(_) =>
        @multiply_by_rows(other, edit entries)
      :in_turn => @multiply_by_dots(other, max(@columns, 1), edit entries)
    }

    entries
  })
}

// The order in which a product adds its terms, if this grid is on the right. That decides a float's
// last bits, so it mustn't depend on which code laid the entries out. A long sum is always added
// in runs, since one running total would lose too many digits.
pub fn Grid.summing(self) -> Summing {
  if @columns >= 16 and @rows < stretch_length and not @is_flipped { :in_turn } else { :in_runs }
}

// Whether each entry of a product, row by row, is the sum of as many terms as `count` says.
spec fn has_terms<T: Scalar>(
  product: [T],
  a: Grid<T>,
  b: Grid<T>,
  count: fn(Int, Int) -> Int,
) -> Bool {
  not is_whole<T>() or every at in 0..product.size {
    b.columns > 0
      and product[at].as_integer()
        == dot(a, b, at / b.columns, at % b.columns, count(at / b.columns, at % b.columns))
  }
}

// This suits any layout, and a product with few columns.
fn Grid.multiply_by_dots(self, other: Grid<T>, terms_in_run: Size, edit product: [T]) {
  require terms_in_run > 0, product.size == @rows * other.columns
  claim if has_terms(old product, self, other, (_, _) => 0) {
    has_terms(product, self, other, (_, _) => @columns)
  }

  var first: Size = 0
  while first < @columns {
    end = min(first + terms_in_run, @columns)
    @add_run(other, first, end, edit product)
    first = end
  }
}

inline fn Grid.add_run(self, other: Grid<T>, first: Size, end: Size, edit product: [T]) {
  require first < end, product.size == @rows * other.columns
  claim if is_whole<T>() {
    every at in 0..product.size {
      (i, j) = (at / other.columns, at % other.columns)
      before = if first == 0 { 0 } else { old product[at].as_integer() }
      product[at].as_integer()
        == before + dot(self, other, i, j, end) - dot(self, other, i, j, first)
    }
  }

  for at, edit total in product {
    run = @run_of(other, at / other.columns, at % other.columns, first, end)
    total = if first == 0 { run } else { total.add(run) }
  }
}

// The sum of the terms of entry (i, j) from `first` up to `end`.
inline fn Grid.run_of(self, other: Grid<T>, i: Int, j: Int, first: Size, end: Size) -> T {
  require first < end
  claim if is_whole<T>() {
    result.as_integer() == dot(self, other, i, j, end) - dot(self, other, i, j, first)
  }

  var sum = @at(i, first).mul(other.at(first, j))
  if @flat() is some(a) and other.flat() is some(b) {
    for k in first + 1..end {
      invariant if is_whole<T>() {
        sum.as_integer() == dot(self, other, i, j, k) - dot(self, other, i, j, first)
      }

      sum = sum.add(a.at(i, k).mul(b.at(k, j)))
    }
  } else {
    for k in first + 1..end {
      invariant if is_whole<T>() {
        sum.as_integer() == dot(self, other, i, j, k) - dot(self, other, i, j, first)
      }

      sum = sum.add(@at(i, k).mul(other.at(k, j)))
    }
  }

  sum
}

// Adds up multiples of the other's rows, which have to be packed. The inner loop is vectorized.
simd fn Grid.multiply_by_rows(self, other: Grid<T>, edit product: [T]) {
  require other.column_step == 1, product.size == @rows * other.columns
  claim if has_terms(old product, self, other, (_, _) => 0) {
    has_terms(product, self, other, (_, _) => @columns)
  }

  spec is_fresh = has_terms(product, self, other, (_, _) => 0)
  var first: Size = 0
  while first < other.columns {
    invariant if is_fresh {
      has_terms(product, self, other, (_, j) => if j < first { @columns } else { 0 })
    }

    count = min(run_length, other.columns - first)
    for i in 0..@rows {
      invariant if is_fresh {
        has_terms(
          product,
          self,
          other,
          (row, j) => if j < first or (j < first + count and row < i) { @columns } else { 0 },
        )
      }

      @set_part_of_row(other, i, first, edit product[i * other.columns + first..][..count])
    }

    first += count
  }
}

inline fn Grid.set_part_of_row(self, other: Grid<T>, i: Size, first: Size, edit totals: [T]) {
  require other.column_step == 1
  claim if is_whole<T>() and @columns > 0 {
    every j in 0..totals.size {
      totals[j].as_integer() == dot(self, other, i, first + j, @columns)
    }
  }

  claim if @columns == 0 { identical(totals, old totals) }

  entries = other.packed()
  for k in 0..@columns {
    invariant if is_whole<T>() and k > 0 {
      every j in 0..totals.size { totals[j].as_integer() == dot(self, other, i, first + j, k) }
    }

    row = entries[k * other.row_step + first..][..totals.size]

    add_multiple(edit totals, @at(i, k), row, k == 0)
  }
}

inline fn add_multiple<T: Scalar>(edit totals: [T], factor: T, row: [T], is_first: Bool) {
  require totals.size == row.size
  claim if is_whole<T>() {
    every j in 0..totals.size {
      totals[j].as_integer()
        == factor.as_integer() * row[j].as_integer()
          + if is_first { 0 } else { old totals[j].as_integer() }
    }
  }

  if is_first {
    for j in 0..totals.size { totals[j] = factor.mul(row[j]) }
  } else {
    for j in 0..totals.size { totals[j] = totals[j].add(factor.mul(row[j])) }
  }
}
