// Finds the cheapest way to group a chain of products.
//
// The textbook method keeps one best grouping for each run of factors. That isn't enough here,
// since groupings of one run can give different structures, and a dearer one may make the later
// products cheaper. So a run keeps its cheapest grouping for each structure that it can have.

import ../scalar { Scalar }
import ./budget { Budget }
import ./form { Form }
import ./problems { TooLarge }
import ./products { multiply }
import ./signature { Mark, add_signature }

pub type Grouping = factor(Size) | pair(Frozen<Grouping>, Frozen<Grouping>)

// Factors are numbered from 0, as in "(0 (1 2))".
pub Grouping is Shown {
  fn text(self) -> Text {
    match self {
      :factor(at) => "{at}"
      :pair(left, right) => "({left.value} {right.value})"
    }
  }
}

// One way to multiply a run of factors. `structure` is its result's place in the Planner's list.
type Way { grouping: Frozen<Grouping>, structure: Size, operations: i128 }

// If a run has no ways, `blocked` is the obstacle that came closest to fitting.
type Run { ways: List<Way> = [], blocked: TooLarge? = none }

type Outcome = done(Size, i128) | blocked(TooLarge)

// A product's cost depends only on the structures of its two sides, so each pair is tried once.
type Planner<T: Scalar> {
  budget: Budget,
  structures: List<Form<T>> = [],
  by_signature: Map<List<Mark>, Size> = Map(),
  marks: List<Mark> = [],
  outcomes: Map<(Size, Size), Outcome> = Map(),
}

// Returns the grouping that takes the fewest operations, among those that fit the budget's limit.
// Of those that tie, it returns one whose result is smallest.
pub fn cheapest_grouping<T: Scalar>(factors: [Form<T>], budget: Budget) -> Grouping fails TooLarge {
  require not factors.is_empty()

  var planner = Planner<T> { budget }

  // runs[first][n] is for the factors from `first` to `first + n`.
  var runs = List.filled_by(factors.size, at => {
    way = Way {
      grouping: Frozen.of(Grouping.factor(at)),
      structure: planner.place_of(factors[at]),
      operations: 0,
    }

    [Run { ways: [way] }].list()
  })

  for n in 1..factors.size {
    for first in 0..factors.size - n {
      var run = Run {}
      for split in 0..n {
        middle = first + split + 1
        planner.try_split(runs[first][split], runs[middle][n - split - 1], edit run, () => {
          "{numbered(first, middle - 1)} times {numbered(middle, first + n)}"
        })
      }

      runs[first].push(run)
    }
  }

  whole = runs[0][factors.size - 1]
  best = whole.ways.min_by(way => (way.operations, planner.structures[way.structure].stored)) else {
    fail whole.blocked else panic("a run has a way or an obstacle")
  }

  best.grouping.value
}

fn numbered(first: Int, last: Int) -> Text {
  if first == last { "factor {first}" } else { "factors {first} to {last}" }
}

// Offers a run each way of multiplying its left part by its right.
fn Planner.try_split(edit self, left: Run, right: Run, edit run: Run, name: fn() -> Text) {
  if left.ways.is_empty() and left.blocked is some(obstacle) { run.note(obstacle) }
  if right.ways.is_empty() and right.blocked is some(obstacle) { run.note(obstacle) }

  for a in left.ways {
    for b in right.ways {
      match @outcome(a.structure, b.structure) {
        :done(structure, operations) =>
          run.offer(a, b, structure, a.operations + b.operations + operations)
        :blocked(obstacle) =>
          run.note(TooLarge { ..obstacle, step: "{obstacle.step} for {name()}" })
      }
    }
  }
}

fn Run.offer(edit self, a: Way, b: Way, structure: Size, operations: i128) {
  rival = @ways.find_where(way => way.structure == structure)
  if rival is some(at) and @ways[at].operations <= operations { return }

  way = Way { grouping: Frozen.of(Grouping.pair(a.grouping, b.grouping)), structure, operations }
  if rival is some(at) { @ways[at] = way } else { @ways.push(way) }
}

fn Run.note(edit self, obstacle: TooLarge) {
  if @blocked is some(known) and known.needed <= obstacle.needed { return }
  @blocked = obstacle
}

fn Planner.outcome(edit self, left: Size, right: Size) -> Outcome {
  if @outcomes.get((left, right)) is some(known) { return known }

  var budget = @budget.dry_run()
  outcome = {
    product = multiply(@structures[left], @structures[right], edit budget)
    Outcome.done(@place_of(product), budget.operations)
  } catch obstacle {
    Outcome.blocked(obstacle)
  }

  @outcomes[(left, right)] = outcome
  outcome
}

fn Planner.place_of(edit self, form: Form<T>) -> Size {
  @marks.clear()
  add_signature(form, edit @marks)
  place = @by_signature.get_or_insert(@marks, @structures.size)
  if place == @structures.size { @structures.push(form) }
  place
}

pub fn multiply_grouped<T: Scalar>(
  factors: [Form<T>],
  grouping: Grouping,
  edit budget: Budget,
) -> Form<T> fails TooLarge {
  match grouping {
    :factor(at) => factors[at]
    :pair(left, right) => {
      a = multiply_grouped(factors, left.value, edit budget)
      multiply(a, multiply_grouped(factors, right.value, edit budget), edit budget)
    }
  }
}
