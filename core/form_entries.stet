// The full matrix that a form of integers stands for, by the textbook's definitions. The claims
// about identities are stated in these terms.

part of form

pub spec fn Form.entry(self, i: Int, j: Int) -> Int {
  decreases (@part_count(), 0)

  (row, column) = if @is_transposed { (j, i) } else { (i, j) }
  match @node {
    :kind(kind, _) => kind.value.entry(row, column)
    :sum(terms, _) => sum_entry(terms.value, terms.value.size, row, column)
    :product(factors) => chain_entry(factors.value, 0, factors.value.size, row, column)
    :zero | :batch(_, _) => 0  // Integers are never batched.
  }
}

pub spec fn Kind.entry(self, i: Int, j: Int) -> Int {
  decreases (@part_count(), 1)

  match self {
    :zero | :sum | :product => 0
    :inverse(_) => 0  // Integers are never inverted.
    :identity(scale) => if i == j { scale.entry(0, 0) } else { 0 }
    :diagonal(entries) => if i == j { entries.entry(i, 0) } else { 0 }
    :dense(grid) => grid.entry(i, j)
    :low_rank(tall, wide) => dot(tall, wide, i, j, tall.columns)
    :blocks(m) => match (i < m.a.rows, j < m.a.columns) {
      (true, true) => m.a.entry(i, j)
      (true, false) => m.b.entry(i, j - m.a.columns)
      (false, true) => m.c.entry(i - m.a.rows, j)
      (false, false) => m.d.entry(i - m.a.rows, j - m.a.columns)
    }
    :kronecker(pattern, tile) => pattern.entry(run_of(i, tile.rows), run_of(j, tile.columns))
      * tile.entry(place_in_run(i, tile.rows), place_in_run(j, tile.columns))
  }
}

// An entry of the sum of the first `count` terms.
spec fn sum_entry<T: Scalar>(terms: [Form<T>], count: Int, i: Int, j: Int) -> Int {
  decreases (terms.sum(term => term.part_count()), count)

  if count <= 0 or count > terms.size { return 0 }

  proof is_a_part(terms, count - 1)
  sum_entry(terms, count - 1, i, j) + terms[count - 1].entry(i, j)
}

// An entry of the product of the factors from `first` up to `end`.
pub spec fn chain_entry<T: Scalar>(
  factors: [Form<T>],
  first: Int,
  end: Int,
  i: Int,
  j: Int,
) -> Int {
  decreases (factors.sum(factor => factor.part_count()), 2 * (factors.size - first) + 1)

  if first < 0 or first >= factors.size or first >= end { return 0 }

  proof is_a_part(factors, first)
  if first + 1 == end { return factors[first].entry(i, j) }
  chain_terms(factors, first, end, i, j, factors[first].columns)
}

// The first `count` terms of a row of the first factor, times a column of the others' product.
spec fn chain_terms<T: Scalar>(
  factors: [Form<T>],
  first: Int,
  end: Int,
  i: Int,
  j: Int,
  count: Int,
) -> Int {
  decreases (factors.sum(factor => factor.part_count()), 2 * (factors.size - first), count)

  if first < 0 or first >= factors.size or count <= 0 { return 0 }

  proof is_a_part(factors, first)
  k = count - 1
  chain_terms(factors, first, end, i, j, k)
    + factors[first].entry(i, k) * chain_entry(factors, first + 1, end, k, j)
}

pub spec fn kronecker_entry<T: Scalar>(pattern: Form<T>, tile: Form<T>, i: Int, j: Int) -> Int {
  pattern.entry(run_of(i, tile.rows), run_of(j, tile.columns))
    * tile.entry(place_in_run(i, tile.rows), place_in_run(j, tile.columns))
}

// An entry of A⊗I + I⊗B, where both are square.
pub spec fn kronecker_sum_entry<T: Scalar>(a: Form<T>, b: Form<T>, i: Int, j: Int) -> Int {
  (down, across) = (run_of(i, b.rows), run_of(j, b.rows))
  (row, column) = (place_in_run(i, b.rows), place_in_run(j, b.rows))
  (if row == column { a.entry(down, across) } else { 0 })
    + (if down == across { b.entry(row, column) } else { 0 })
}

pub spec fn Form.is_kronecker(self, pattern: Form<T>, tile: Form<T>) -> Bool {
  @is_full(
    pattern.rows * tile.rows,
    pattern.columns * tile.columns,
    (i, j) => kronecker_entry(pattern, tile, i, j),
  )
}

pub spec fn Form.is_full(self, rows: Int, columns: Int, entry: fn(Int, Int) -> Int) -> Bool {
  @rows == rows and @columns == columns and @has_entries(entry)
}

// Whether each entry is what the function says.
pub spec fn Form.has_entries(self, entry: fn(Int, Int) -> Int) -> Bool {
  every i in 0..@rows {
    every j in 0..@columns { @entry(i, j) == entry(i, j) }
  }
}

// Entry (i, j) of the full matrix times x.
pub spec fn Form.image(self, x: Grid<T>, i: Int, j: Int) -> Int {
  range_list(0, @columns).sum(k => @entry(i, k) * x.entry(k, j))
}

// This only shows that the definitions above end.
spec fn Form.part_count(self) -> Int {
  claim result > 0

  match @node {
    :kind(kind, _) => match kind.value {
      :blocks(m) => 1 + m.a.part_count() + m.b.part_count() + m.c.part_count() + m.d.part_count()
      :kronecker(pattern, tile) => 1 + pattern.part_count() + tile.part_count()
      else => 1
    }
    :sum(terms, _) => 1 + terms.sum(term => term.part_count())
    :product(factors) => 1 + factors.sum(factor => factor.part_count())
    :zero | :batch(_, _) => 1
  }
}

spec fn Kind.part_count(self) -> Int {
  match self {
    :blocks(m) => m.a.part_count() + m.b.part_count() + m.c.part_count() + m.d.part_count()
    :kronecker(pattern, tile) => pattern.part_count() + tile.part_count()
    else => 0
  }
}

proof fn is_a_part<T: Scalar>(parts: [Form<T>], at: Int) {
  require 0 <= at < parts.size
  claim parts[at].part_count() <= parts.sum(part => part.part_count())
}
