// Finds the cheapest way to group a chain of products.
//
// The textbook method keeps one best grouping for each run of factors. That isn't enough here,
// since groupings of one run can give different structures, and a dearer one may make the later
// products cheaper. So a run keeps its cheapest grouping for each structure that it can have.

part proofs/chain

import ../scalar { Scalar }
import ./budget { Budget }
import ./effort { Effort }
import ./form { Form }
import ./grid { is_worked }
import ./problems { TooLarge }
import ./product_probes { Watch }
import ./products { is_run, multiply, runs_join }
import ./signature { Mark, add_signature }

pub type Grouping = factor(Size) | pair(Frozen<Grouping>, Frozen<Grouping>)

// Factors are numbered from 0, as in "(0 (1 2))".
pub Grouping is Shown {
  fn text(self) -> Text {
    match self {
      :factor(at) => "{at}"
      :pair(left, right) => "({left.value} {right.value})"
    }
  }
}

// One way to multiply a run of factors. `structure` is its result's place in the Planner's list.
type Way { grouping: Frozen<Grouping>, structure: Size, operations: i128 }

// If a run has no ways, `blocked` is the obstacle that came closest to fitting.
type Run { ways: List<Way> = [], blocked: Frozen<TooLarge>? = none }

type Outcome = done(Size, i128) | blocked(Frozen<TooLarge>)
type Outcomes = Map<(Size, Size), Outcome>

// A product's cost depends only on the structures of its two sides, so each pair is tried once.
// `leaves` has the structure of each factor.
type Planner<T: Scalar> {
  budget: Budget,
  structures: List<Form<T>> = [],
  by_signature: Map<List<Mark>, Size> = Map(),
  marks: List<Mark> = [],
  leaves: List<Size> = [],
  outcomes: Outcomes = Map(),
  effort: Effort = Effort {},
}

// The search met its fixed bound, so nothing is known about the groupings.
data GaveUp { refusal: TooLarge }

fn Planner.spend(edit self, effort: Effort) fails GaveUp {
  @check_affords(effort)
  @effort = @effort.plus(effort)
}

fn Planner.check_affords(self, effort: Effort) fails GaveUp {
  if @effort.plus(effort).excess() is some(refusal) { fail GaveUp { refusal } }
}

// What a grouping comes to. It's unknown if it needs a product that was never tried.
spec type Price = unknown | blocked | done(Size, Int)

spec fn price(outcomes: Outcomes, leaves: [Size], grouping: Grouping) -> Price {
  match grouping {
    :factor(at) => if at < leaves.size { Price.done(leaves[at], 0) } else { Price.unknown }
    :pair(left, right) =>
      joined(outcomes, price(outcomes, leaves, left.value), price(outcomes, leaves, right.value))
  }
}

spec fn joined(outcomes: Outcomes, left: Price, right: Price) -> Price {
  match (left, right) {
    (:unknown, _) | (_, :unknown) => :unknown
    (:blocked, _) | (_, :blocked) => :blocked
    (:done(a, of_a), :done(b, of_b)) => match outcomes.get((a, b)) {
      none => :unknown
      some(:blocked(_)) => :blocked
      some(:done(structure, operations)) => :done(structure, of_a + of_b + operations)
    }
  }
}

// Whether it has each factor from `first` to `last` once, in order.
spec fn spans(grouping: Grouping, first: Int, last: Int) -> Bool {
  claim if result {
    first <= last and start_of(grouping) == first and end_of(grouping) == last
  }

  match grouping {
    :factor(at) => first == at and at == last
    :pair(left, right) => spans(left.value, first, end_of(left.value))
      and spans(right.value, end_of(left.value) + 1, last)
  }
}

spec fn start_of(grouping: Grouping) -> Int {
  match grouping {
    :factor(at) => at
    :pair(left, _) => start_of(left.value)
  }
}

spec fn end_of(grouping: Grouping) -> Int {
  match grouping {
    :factor(at) => at
    :pair(_, right) => end_of(right.value)
  }
}

// Returns the grouping that takes the fewest operations, among those that fit the budget's limit.
// Of those that tie, it returns one whose result is smallest.
pub fn cheapest_grouping<T: Scalar>(factors: [Form<T>], budget: Budget) -> Grouping fails TooLarge {
  require not factors.is_empty()
  claim if succeeds { spans(result, 0, factors.size - 1) }

  var planner = Planner<T> { budget }
  {
    planner.spend(Effort.of_splits(factors.size))
    planner.leaves = factors.map(factor => planner.place_of(factor))
    planner.cheapest().grouping.value
  } catch GaveUp(gave_up) {
    fail gave_up.refusal
  }
}

fn Planner.cheapest(edit self) -> Way fails GaveUp | TooLarge {
  require not @leaves.is_empty()
  spec last = old @leaves.size - 1

  // The way is a grouping of the whole chain, at its true price.
  claim if succeeds { is_priced(@outcomes, @leaves, result, 0, last) }

  // Unless the search gives up, every grouping is blocked or costs at least as much, and it only
  // fails if all are blocked.
  claim every other: Grouping {
    if spans(other, 0, last) and not fails GaveUp(_) {
      match price(@outcomes, @leaves, other) {
        :unknown => false
        :blocked => true
        :done(_, operations) => succeeds and result.operations <= operations
      }
    }
  }

  // runs[n][first] is for the factors from `first` to `first + n`.
  var runs = [@single_factors()].list()
  for n in 1..@leaves.size {
    invariant runs.size == n and are_best(@outcomes, @leaves, runs)

    spec before = @outcomes
    longer = @longer_runs(runs)
    proof runs_stay_best(before, @outcomes, @leaves, runs)
    runs.push(longer)
  }

  whole = runs[@leaves.size - 1][0]
  prove is_best(@outcomes, @leaves, whole, 0, last)
  least = whole.ways.map(way => way.operations).min() else {
    fail whole.blocked?.value else panic("a run has a way or an obstacle")
  }

  tied = whole.ways.filter(way => way.operations == least)
  tied.min_by(way => @structures[way.structure].stored) else panic("some way costs the least")
}

fn Planner.single_factors(self) -> List<Run> {
  claim is_best_row(@outcomes, @leaves, result, 0)

  runs = List.filled_by(@leaves.size, at => Run {
    ways: [Way { grouping: Frozen.of(Grouping.factor(at)), structure: @leaves[at], operations: 0 }],
  })

  runs
}

// Returns the runs that have one more factor than the longest so far.
fn Planner.longer_runs(edit self, runs: [List<Run>]) -> List<Run> fails GaveUp {
  proved require 0 < runs.size < @leaves.size, are_best(@outcomes, @leaves, runs)
  claim extends(old @outcomes, @outcomes)
  claim if succeeds { is_best_row(@outcomes, @leaves, result, runs.size) }

  var longer = List<Run>()
  for first in 0..@leaves.size - runs.size {
    invariant extends(old @outcomes, @outcomes) and longer.size == first

    spec before = @outcomes
    run = @run_from(first, runs)
    prove every at in 0..first { is_best(@outcomes, @leaves, longer[at], at, at + runs.size) } by {
      run_stays_best(before, @outcomes, @leaves, longer[at], at, at + runs.size)
    }

    longer.push(run)
  }

  longer
}

fn Planner.run_from(edit self, first: Size, runs: [List<Run>]) -> Run fails GaveUp {
  proved require runs.size > 0, first + runs.size < @leaves.size, are_best(@outcomes, @leaves, runs)
  claim extends(old @outcomes, @outcomes)
  claim if succeeds {
    is_best(@outcomes, @leaves, result, first, first + runs.size)
  }

  last = first + runs.size
  var run = Run {}
  for middle in first + 1..last + 1 {
    // The run is as good as any grouping whose last split is before `middle`.
    invariant is_best_before(@outcomes, @leaves, run, first, middle, last)

    proof runs_stay_best(old @outcomes, @outcomes, @leaves, runs)
    (left, right) = (runs[middle - 1 - first][first], runs[last - middle][middle])
    @try_split(left, right, Split { first, middle, last }, edit run)
  }

  @spend(Effort.of_run(run.ways.size))
  run
}

// A run's right part starts at the factor `middle`.
type Split { first: Size, middle: Size, last: Size }

fn Split.text(self) -> Text {
  "{numbered(@first, @middle - 1)} times {numbered(@middle, @last)}"
}

fn numbered(first: Int, last: Int) -> Text {
  if first == last { "factor {first}" } else { "factors {first} to {last}" }
}

// Offers a run each way of multiplying its left part by its right.
fn Planner.try_split(edit self, left: Run, right: Run, split: Split, edit run: Run) fails GaveUp {
  spec first = split.first
  spec middle = split.middle
  spec last = split.last

  proved require is_best(@outcomes, @leaves, left, first, middle - 1)
  proved require is_best(@outcomes, @leaves, right, middle, last)
  proved require is_best_before(@outcomes, @leaves, run, first, middle, last)
  claim extends(old @outcomes, @outcomes)
  claim if succeeds {
    is_best_before(@outcomes, @leaves, run, first, middle + 1, last)
  }

  if left.ways.is_empty() and left.blocked is some(obstacle) { run.note(obstacle) }
  if right.ways.is_empty() and right.blocked is some(obstacle) { run.note(obstacle) }

  for i, a in left.ways {
    // Each earlier way on the left has met every way on the right.
    invariant every done in 0..i { has_tried(@outcomes, run.ways, left.ways[done], right.ways) }

    for j, b in right.ways {
      invariant extends(old @outcomes, @outcomes) and improves(old run.ways, run.ways)

      // The run gains no way but a product of one from each side.
      invariant has_only(@outcomes, run.ways, old run.ways, left.ways, right.ways)
      invariant every done in 0..i { has_tried(@outcomes, run.ways, left.ways[done], right.ways) }
      invariant has_tried(@outcomes, run.ways, a, right.ways[..j])

      @try_pair(a, b, split, edit run)
    }
  }

  proof split_is_done(
    old @outcomes,
    @outcomes,
    @leaves,
    left,
    right,
    old run,
    run,
    first,
    middle,
    last,
  )
}

fn Planner.try_pair(edit self, a: Way, b: Way, split: Split, edit run: Run) fails GaveUp {
  claim extends(old @outcomes, @outcomes) and improves(old run.ways, run.ways)
  claim if succeeds {
    is_matched(joined(@outcomes, a.price(), b.price()), run.ways)
  }

  claim every way in run.ways { (old run.ways).has(way) or is_product(@outcomes, way, a, b) }

  @spend(Effort.of_pair(run.ways.size))
  match @outcome(a.structure, b.structure) {
    :done(structure, operations) =>
      run.offer(a, b, structure, a.operations + b.operations + operations)
    :blocked(obstacle) => if run.is_closer(obstacle) {
      run.blocked = Frozen.of(obstacle.during(split.text()))
    }
  }
}

fn Run.offer(edit self, a: Way, b: Way, structure: Size, operations: i128) {
  claim improves(old @ways, @ways) and is_matched(:done(structure, operations), @ways)
  claim every way in @ways {
    (old @ways).has(way) or (way.pairs(a, b) and way.price() == :done(structure, operations))
  }

  rival = @ways.find_where(way => way.structure == structure)
  if rival is some(at) and @ways[at].operations <= operations { return }

  way = Way { grouping: Frozen.of(Grouping.pair(a.grouping, b.grouping)), structure, operations }
  if rival is some(at) { @ways[at] = way } else { @ways.push(way) }
}

fn Run.note(edit self, obstacle: Frozen<TooLarge>) {
  if @is_closer(obstacle) { @blocked = obstacle }
}

fn Run.is_closer(self, obstacle: Frozen<TooLarge>) -> Bool {
  known = @blocked else return true
  obstacle.needed < known.needed
}

fn Planner.outcome(edit self, left: Size, right: Size) -> Outcome fails GaveUp {
  claim extends(old @outcomes, @outcomes)
  claim if succeeds { @outcomes.get((left, right)) == result }

  if @outcomes.get((left, right)) is some(known) { return known }

  var budget = @budget.trial(@effort), watch = Watch.on()
  outcome = {
    product = multiply(@structures[left], @structures[right], edit watch, edit budget)
    known = @structures.size
    place = @place_of(product)
    @spend(Effort.of_trial(budget.made, if place == known { product.parts } else { 0 }))
    Outcome.done(place, budget.operations)
  } catch TooLarge(obstacle) {
    if obstacle.is_of_search() { fail GaveUp { refusal: obstacle } }
    @spend(Effort.of_obstacle(budget.made, obstacle.step.size))
    Outcome.blocked(Frozen.of(obstacle))
  }

  @spend(Effort.of_outcome())
  @outcomes[(left, right)] = outcome
  outcome
}

fn Planner.place_of(edit self, form: Form<T>) -> Size fails GaveUp {
  @spend(Effort.of_signature(form.parts))
  @check_affords(Effort.of_listing(form.parts))
  @marks.clear()
  add_signature(form, edit @marks)
  place = @by_signature.get_or_insert(@marks, @structures.size)
  if place == @structures.size {
    @structures.push(form)
    @spend(Effort.of_structure(@marks.size))
  }

  place
}

pub fn multiply_grouped<T: Scalar>(
  factors: [Form<T>],
  grouping: Grouping,
  edit watch: Watch,
  edit budget: Budget,
) -> Form<T> fails TooLarge {
  spec first = start_of(grouping)
  spec last = end_of(grouping)
  spec applies = is_worked<T>(old budget) and spans(grouping, first, last)

  claim if succeeds and applies { is_run(result, factors, first, last + 1) }

  match grouping {
    :factor(at) => factors[at]
    :pair(left, right) => {
      a = multiply_grouped(factors, left.value, edit watch, edit budget)
      b = multiply_grouped(factors, right.value, edit watch, edit budget)
      proof if applies and a.columns == b.rows {
        runs_join(a, b, factors, first, start_of(right.value), last + 1)
      }

      product = multiply(a, b, edit watch, edit budget)
      if factors.size > 2 { watch.note_canceling(a, b, product, budget) }
      product
    }
  }
}
