// A product can be split between any two factors, and its transpose is the product of the
// transposes, in reverse.

part of form

proof fn terms_are_summed<T: Scalar>(
  factors: [Form<T>],
  first: Int,
  end: Int,
  i: Int,
  j: Int,
  count: Int,
) {
  require 0 <= first < factors.size, count >= 0
  claim chain_terms(factors, first, end, i, j, count) == range_list(0, count)
    .sum(k => factors[first].entry(i, k) * chain_entry(factors, first + 1, end, k, j))
  decreases count

  if count > 0 { terms_are_summed(factors, first, end, i, j, count - 1) }
}

pub proof fn by_first_factor<T: Scalar>(factors: [Form<T>], first: Int, end: Int, i: Int, j: Int) {
  require 0 <= first, first + 2 <= end <= factors.size
  claim chain_entry(factors, first, end, i, j) == range_list(0, factors[first].columns)
    .sum(k => factors[first].entry(i, k) * chain_entry(factors, first + 1, end, k, j))

  terms_are_summed(factors, first, end, i, j, factors[first].columns)
}

// A chain's product is the same wherever it's split.
pub proof fn splits_at<T: Scalar>(
  factors: [Form<T>],
  first: Int,
  middle: Int,
  end: Int,
  i: Int,
  j: Int,
) {
  require 0 <= first < middle < end <= factors.size
  claim chain_entry(factors, first, end, i, j) == range_list(0, factors[middle - 1].columns)
    .sum(l => chain_entry(factors, first, middle, i, l) * chain_entry(factors, middle, end, l, j))
  decreases middle - first

  (head, n) = (factors[first], factors[middle - 1].columns)
  by_first_factor(factors, first, end, i, j)
  if first + 1 == middle {
    prove every k in 0..n {
      chain_entry(factors, first, middle, i, k) == head.entry(i, k)
    }
  } else {
    prove every k in 0..head.columns {
      chain_entry(factors, first + 1, end, k, j) == range_list(0, n).sum(
        l => chain_entry(factors, first + 1, middle, k, l) * chain_entry(factors, middle, end, l, j)
      )
    } by {
      splits_at(factors, first + 1, middle, end, k, j)
    }

    through_a_product(
      head.columns,
      n,
      k => head.entry(i, k),
      (k, l) => chain_entry(factors, first + 1, middle, k, l),
      l => chain_entry(factors, middle, end, l, j),
      l => chain_entry(factors, first, middle, i, l),
      k => chain_entry(factors, first + 1, end, k, j),
    )
  }
}

// A product can also be taken apart at its last factor.
pub proof fn by_last_factor<T: Scalar>(factors: [Form<T>], first: Int, end: Int, i: Int, j: Int) {
  require 0 <= first, first + 2 <= end <= factors.size
  claim chain_entry(factors, first, end, i, j) == range_list(0, factors[end - 2].columns)
    .sum(l => chain_entry(factors, first, end - 1, i, l) * factors[end - 1].entry(l, j))

  splits_at(factors, first, end - 1, end, i, j)
}

proof fn chain_is_transposed<T: Scalar>(
  factors: [Form<T>],
  flipped: [Form<T>],
  first: Int,
  i: Int,
  j: Int,
) {
  require 0 <= first < factors.size, flipped.size == factors.size
  require every at in 1..factors.size { factors[at - 1].columns == factors[at].rows }
  require every at in 0..factors.size { is_transpose(flipped[at], factors[factors.size - 1 - at]) }
  claim chain_entry(flipped, first, factors.size, i, j)
    == chain_entry(factors, 0, factors.size - first, j, i)
  decreases factors.size - first

  end = factors.size - first
  if end > 1 {
    prove every k in 0..flipped[first].columns {
      chain_entry(flipped, first + 1, factors.size, k, j) == chain_entry(factors, 0, end - 1, j, k)
        and flipped[first].entry(i, k) == factors[end - 1].entry(k, i)
    } by {
      chain_is_transposed(factors, flipped, first + 1, k, j)
    }

    by_first_factor(flipped, first, factors.size, i, j)
    by_last_factor(factors, 0, end, j, i)
  }
}

spec fn is_transpose<T: Scalar>(a: Form<T>, b: Form<T>) -> Bool {
  a.rows == b.columns
    and a.columns == b.rows
    and identical(a.node, b.node)
    and a.is_transposed != b.is_transposed
}

proof fn adds_up<T: Scalar>(terms: [Form<T>], count: Int, i: Int, j: Int) {
  require 0 <= count <= terms.size
  claim sum_entry(terms, count, i, j) == terms[..count].sum(term => term.entry(i, j))
  decreases count

  if count > 0 { adds_up(terms, count - 1, i, j) }
}

proof fn terms_add_up<T: Scalar>(form: Form<T>, terms: [Form<T>]) {
  require form.node is :sum(own, _) and own.value.size == terms.size and every at in 0..terms.size {
    if form.is_transposed {
      is_transpose(terms[at], own[at])
    } else {
      identical(terms[at], own[at])
    }
  }

  claim every i in 0..form.rows {
    every j in 0..form.columns { form.entry(i, j) == terms.sum(term => term.entry(i, j)) }
  } by {
    adds_up(terms, terms.size, i, j)
    if form.node is :sum(own, _) {
      if form.is_transposed { sum_is_transposed(own.value, terms, terms.size, i, j) }
    }
  }
}

proof fn sum_is_transposed<T: Scalar>(
  terms: [Form<T>],
  flipped: [Form<T>],
  count: Int,
  i: Int,
  j: Int,
) {
  require 0 <= count <= terms.size, flipped.size == terms.size
  require every at in 0..terms.size { is_transpose(flipped[at], terms[at]) }
  claim sum_entry(flipped, count, i, j) == sum_entry(terms, count, j, i)
  decreases count

  if count > 0 { sum_is_transposed(terms, flipped, count - 1, i, j) }
}
