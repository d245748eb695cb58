// Why the planner finds the cheapest grouping: a run of factors matches every grouping of them with
// a way that has the same structure and costs no more, and so can stand in for it in a longer run.

part of chain

spec fn Way.price(self) -> Price { :done(@structure, @operations) }

spec fn Way.pairs(self, a: Way, b: Way) -> Bool {
  @grouping.value is :pair(left, right)
    and left.value == a.grouping.value
    and right.value == b.grouping.value
}

spec fn is_priced(outcomes: Outcomes, leaves: [Size], way: Way, first: Int, last: Int) -> Bool {
  spans(way.grouping.value, first, last)
    and price(outcomes, leaves, way.grouping.value) == way.price()
}

spec fn is_matched(found: Price, ways: [Way]) -> Bool {
  match found {
    :unknown => false
    :blocked => true
    :done(structure, operations) => any way in ways {
      way.structure == structure and way.operations <= operations
    }
  }
}

spec fn is_best(outcomes: Outcomes, leaves: [Size], run: Run, first: Int, last: Int) -> Bool {
  opaque

  (every way in run.ways { is_priced(outcomes, leaves, way, first, last) })
    and every other: Grouping {
      if spans(other, first, last) { is_matched(price(outcomes, leaves, other), run.ways) }
    }
}

// The same, of the groupings whose right part starts before `middle`.
spec fn is_best_before(
  outcomes: Outcomes,
  leaves: [Size],
  run: Run,
  first: Int,
  middle: Int,
  last: Int,
) -> Bool {
  opaque

  (every way in run.ways { is_priced(outcomes, leaves, way, first, last) })
    and every other: Grouping {
      if splits_before(other, first, middle, last) {
        is_matched(price(outcomes, leaves, other), run.ways)
      }
    }
}

spec fn splits_before(grouping: Grouping, first: Int, middle: Int, last: Int) -> Bool {
  spans(grouping, first, last) and grouping is :pair(left, _) and end_of(left.value) + 1 < middle
}

spec fn is_best_row(outcomes: Outcomes, leaves: [Size], row: [Run], n: Int) -> Bool {
  row.size == leaves.size - n
    and every first in 0..row.size { is_best(outcomes, leaves, row[first], first, first + n) }
}

spec fn are_best(outcomes: Outcomes, leaves: [Size], runs: [List<Run>]) -> Bool {
  every n in 0..runs.size { is_best_row(outcomes, leaves, runs[n], n) }
}

// An outcome never changes once it's known.
spec fn extends(before: Outcomes, after: Outcomes) -> Bool {
  every sides, outcome in before { after.get(sides) == outcome }
}

spec fn improves(before: [Way], after: [Way]) -> Bool {
  every way in before { is_matched(way.price(), after) }
}

spec fn is_product(outcomes: Outcomes, way: Way, a: Way, b: Way) -> Bool {
  way.pairs(a, b) and way.price() == joined(outcomes, a.price(), b.price())
}

spec fn has_tried(outcomes: Outcomes, ways: [Way], a: Way, rights: [Way]) -> Bool {
  every b in rights { is_matched(joined(outcomes, a.price(), b.price()), ways) }
}

spec fn has_only(
  outcomes: Outcomes,
  ways: [Way],
  earlier: [Way],
  lefts: [Way],
  rights: [Way],
) -> Bool {
  every way in ways {
    earlier.has(way) or any a in lefts {
      any b in rights { is_product(outcomes, way, a, b) }
    }
  }
}

proof fn price_stays(before: Outcomes, after: Outcomes, leaves: [Size], grouping: Grouping) {
  require extends(before, after)
  claim price(before, leaves, grouping) is :unknown
    or price(after, leaves, grouping) == price(before, leaves, grouping)

  if grouping is :pair(left, right) {
    price_stays(before, after, leaves, left.value)
    price_stays(before, after, leaves, right.value)
  }
}

proof fn prices_stay(before: Outcomes, after: Outcomes, leaves: [Size]) {
  require extends(before, after)
  claim every grouping: Grouping {
    price(before, leaves, grouping) is :unknown
      or price(after, leaves, grouping) == price(before, leaves, grouping)
  } by {
    price_stays(before, after, leaves, grouping)
  }
}

proof fn run_stays_best(
  before: Outcomes,
  after: Outcomes,
  leaves: [Size],
  run: Run,
  first: Int,
  last: Int,
) {
  require extends(before, after), is_best(before, leaves, run, first, last)
  claim is_best(after, leaves, run, first, last)

  prices_stay(before, after, leaves)
}

proof fn runs_stay_best(before: Outcomes, after: Outcomes, leaves: [Size], runs: [List<Run>]) {
  require extends(before, after), are_best(before, leaves, runs)
  claim are_best(after, leaves, runs)

  prove every n in 0..runs.size { is_best_row(after, leaves, runs[n], n) } by {
    prove every first in 0..runs[n].size {
      is_best(after, leaves, runs[n][first], first, first + n)
    } by {
      run_stays_best(before, after, leaves, runs[n][first], first, first + n)
    }
  }
}

// Parts that have the same structures and cost no more give a product that does too.
proof fn pair_is_matched(
  outcomes: Outcomes,
  left: Price,
  right: Price,
  lefts: [Way],
  rights: [Way],
  ways: [Way],
) {
  require is_matched(left, lefts), is_matched(right, rights)
  require every a in lefts { has_tried(outcomes, ways, a, rights) }
  claim is_matched(joined(outcomes, left, right), ways)
}

proof fn split_is_done(
  before: Outcomes,
  after: Outcomes,
  leaves: [Size],
  left: Run,
  right: Run,
  earlier: Run,
  run: Run,
  first: Int,
  middle: Int,
  last: Int,
) {
  require is_best(before, leaves, left, first, middle - 1),
    is_best(before, leaves, right, middle, last)
  require is_best_before(before, leaves, earlier, first, middle, last)
  require extends(before, after), improves(earlier.ways, run.ways)
  require has_only(after, run.ways, earlier.ways, left.ways, right.ways)
  require every a in left.ways { has_tried(after, run.ways, a, right.ways) }
  claim is_best_before(after, leaves, run, first, middle + 1, last)

  // Neither side is any less the best for the outcomes that were added.
  run_stays_best(before, after, leaves, left, first, middle - 1)
  run_stays_best(before, after, leaves, right, middle, last)
  prove every way in run.ways { is_priced(after, leaves, way, first, last) } by {
    price_stays(before, after, leaves, way.grouping.value)
  }

  prove every other: Grouping {
    if splits_before(other, first, middle + 1, last) {
      is_matched(price(after, leaves, other), run.ways)
    }
  } by {
    // A grouping that splits here is matched by the best ways for its two sides.
    price_stays(before, after, leaves, other)
    if other is :pair(a, b) and end_of(a.value) + 1 == middle {
      (of_a, of_b) = (price(after, leaves, a.value), price(after, leaves, b.value))
      pair_is_matched(after, of_a, of_b, left.ways, right.ways, run.ways)
    }
  }
}
