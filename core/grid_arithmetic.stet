// Sums, multiples, quotients and products of grids.

part of grid

pub fn Grid.plus(self, other: Grid<T>, edit budget: Budget) -> Grid<T> {
  @entrywise(other, "adding into", :add, edit budget, (x, y) => x.add(y))
}

pub fn Grid.minus(self, other: Grid<T>, edit budget: Budget) -> Grid<T> {
  @entrywise(other, "subtracting into", :subtract, edit budget, (x, y) => x.sub(y))
}

// Multiplies each row by the matching entry of a column.
pub fn Grid.rows_scaled(self, factors: Grid<T>, edit budget: Budget) -> Grid<T> {
  @entrywise(factors.widened(@columns), "scaling", :multiply, edit budget, (x, y) => x.mul(y))
}

pub fn Grid.rows_divided<T: Field>(self, divisors: Grid<T>, edit budget: Budget) -> Grid<T> {
  will_divide = not budget.is_dry_run and @size() <= budget.limit
  prepared = if T.MachineTwin.is_modular and is_fast<T>(@size(), budget) and will_divide {
    Grid.column(T.from_machine_twins(prepared_row(divisors.transposed().view(), budget.limit)))
  } else {
    divisors
  }

  @entrywise(prepared.widened(@columns), "dividing", :divide, edit budget, (x, y) => x.div(y))
}

pub fn Grid.reciprocals<T: Field>(self, edit budget: Budget) -> Grid<T> {
  Grid.column([T.from_int(1)]).repeated(@rows).rows_divided(self, edit budget)
}

// Views a column as that many columns of copies.
fn Grid.widened(self, columns: Size) -> Grid<T> { Grid { ..self, columns, column_step: 0 } }

// The vector code goes by `operator`, and the general code by `each_pair`.
inline fn Grid.entrywise(
  self,
  other: Grid<T>,
  action: Str,
  operator: Operator,
  edit budget: Budget,
  each_pair: fn(T, T) -> T,
) -> Grid<T> fails TooLarge {
  require @rows == other.rows, @columns == other.columns
  claim if succeeds { result.is_within(@rows, @columns, old budget.limit) }

  if is_fast<T>(@size(), budget) {
    return Grid<T>.build_fast(@rows, @columns, action, @size(), edit budget, (is_tall, limit) => {
      (a, b) = if is_tall { (@transposed(), other.transposed()) } else { (self, other) }
      combined(a.view(), operator, b.view(), limit)
    })
  }

  if @flat() is some(a) and other.flat() is some(b) {
    return Grid.tabulate(@rows, @columns, action, 1, edit budget, (i, j) => {
      each_pair(a.at(i, j), b.at(i, j))
    })
  }

  Grid.tabulate(@rows, @columns, action, 1, edit budget, (i, j) => {
    each_pair(@at(i, j), other.at(i, j))
  })
}

// Multiplies every entry by the one number in `factor`.
pub fn Grid.scaled(self, factor: Grid<T>, edit budget: Budget) -> Grid<T> {
  @rows_scaled(factor.repeated(@rows), edit budget)
}

pub fn Grid.times(self, other: Grid<T>, edit budget: Budget) -> Grid<T> fails TooLarge {
  require @columns == other.rows
  claim if succeeds { result.is_within(@rows, other.columns, old budget.limit) }

  // Only a product that's over the limit could overflow this, and that one is never charged.
  entry_count = min(area(@rows, other.columns), budget.limit)
  operations = entry_count * max(2 * @columns - 1, 0)
  summing = other.summing()
  if is_fast<T>(operations / 4, budget) {
    return Grid<T>.build_fast(
      @rows,
      other.columns,
      "multiplying into",
      operations,
      edit budget,
      (is_tall, limit) => {
        (a, b) = if is_tall { (other.transposed(), @transposed()) } else { (self, other) }
        multiplying.product(a.view(), b.view(), summing, limit)
      },
    )
  }

  Grid.build(@rows, other.columns, "multiplying into", operations, edit budget, () => {
    var entries = List.filled(@rows * other.columns, T.from_int(0))
    match summing {
      :in_runs => @multiply_by_dots(other, run_length, edit entries)
      :in_turn if other.column_step == 1 and other.entries is :flat(_) =>
        @multiply_by_rows(other, edit entries)
      :in_turn => @multiply_by_dots(other, max(@columns, 1), edit entries)
    }

    entries
  })
}

// The order in which a product adds its terms, if this grid is on the right. That decides a float's
// last bits, so it mustn't depend on which code laid the entries out.
pub fn Grid.summing(self) -> Summing {
  if @columns >= 16 and not @is_flipped { :in_turn } else { :in_runs }
}

// This suits any layout, and a product with few columns.
fn Grid.multiply_by_dots(self, other: Grid<T>, terms_in_run: Size, edit product: [T]) {
  require terms_in_run > 0

  flat = @flat()
  other_flat = other.flat()
  for first in 0..@columns by terms_in_run {
    end = min(first + terms_in_run, @columns)
    for i in 0..@rows {
      for j in 0..other.columns {
        run = if flat is some(a) and other_flat is some(b) {
          sum_of(first, end, k => a.at(i, k).mul(b.at(k, j)))
        } else {
          sum_of(first, end, k => @at(i, k).mul(other.at(k, j)))
        }

        edit total = product[i * other.columns + j]
        total = if first == 0 { run } else { total.add(run) }
      }
    }
  }
}

inline fn sum_of<T: Scalar>(first: Int, end: Int, term: fn(Int) -> T) -> T {
  var sum = term(first)
  for k in first + 1..end { sum = sum.add(term(k)) }
  sum
}

// Adds up multiples of the other's rows, which have to be packed. The inner loop is vectorized.
simd fn Grid.multiply_by_rows(self, other: Grid<T>, edit product: [T]) {
  entries = other.packed()
  for first in 0..other.columns by run_length {
    count = min(run_length, other.columns - first)
    for i in 0..@rows {
      edit totals = product[i * other.columns + first..][..count]
      for k in 0..@columns {
        factor = @at(i, k)
        row = entries[k * other.row_step + first..][..count]
        if k == 0 {
          for j in 0..count { totals[j] = factor.mul(row[j]) }
        } else {
          for j in 0..count { totals[j] = totals[j].add(factor.mul(row[j])) }
        }
      }
    }
  }
}
