// Gives the search for a chain's order more than it can do, in each way that it can grow. It has to
// answer or be refused by name, within a few seconds and about 500 MB. Each chain is run in a
// process of its own, so that the peak memory is that chain's.

import random
import tasks
import unix { Process }
import ../structured { BadShape, Matrix, TooLarge }
import ./checks { Exact, Wrong }

fn twos(size: Size) -> Matrix<Exact> { Matrix.diagonal(List.filled(size, Exact.new(2))) }

fn cut_apart(count: Size) -> List<Matrix<Exact>> {
  List.filled_by(count, at => {
    Matrix.block_diagonal([twos(5 * at + 5), Matrix<Exact>.identity(95 - 5 * at)])
  })
}

// Returns the call's answer, or none if its search was refused.
fn bounded<R: Owned + Copy>(call: fn() -> R fails BadShape | TooLarge) -> R? {
  (start, _) = usage()

  // The cap stops a search that runs away, before it fills the machine.
  cap = tasks.Limits { cpu: :total(60s), memory: 1 << 30 }
  answer = some(tasks.isolated(limits: cap, () => call())) catch TooLarge(blocked) {
    if not "{blocked}".contains("search for an order") { fail Wrong { what: "{blocked}" } }
    none
  }

  // The time is generous, since the machine may be slow or busy.
  (end, peak) = usage()
  Console.print(
    "{end - start}, {peak >> 20} MB, {if answer is none { "refused" } else { "answered" }}"
  )
  if end - start > 40s or peak > 600 << 20 { fail Wrong { what: "the search took too much" } }
  answer
}

fn usage() -> (Duration, Int) {
  :ok(user, system, peak) = Process.resource_usage() else panic("a process can ask about itself")
  (Duration.from_ms((user + system) / 1000), peak)
}

fn ones(rows: Size, columns: Size) -> Matrix<Exact> {
  Matrix.dense(List.filled(rows, List.filled(columns, Exact.new(1))))
}

fn dense_chain(count: Size) -> List<Matrix<Exact>> {
  var rng = random.new(1)
  sides = List.filled_by(count + 1, _ => 5 + rng.below(56))
  List.filled_by(count, at => ones(sides[at], sides[at + 1]))
}

// The ways in which a search can be too much.
type Excess =
  | structures        // A run of factors can have very many.
  | shapes            // There are many runs, each with a few.
  | splits            // Every run has one structure, but many places to split.
  | factors           // There are too many to start on.
  | obstacles         // Nearly every product is blocked.
  | lists             // No factors merge, so each structure is as long as its run.
  | shared_parts      // One factor has 2^40 parts.
  | long_signature    // One factor has few enough to walk through, but too many to list.
  | block_products    // One product takes a billion products of blocks.
  | new_blocks        // One product has 67 million blocks.
  | opposite_nesting  // Each product copies a deep tree again and again.

fn chain_with(excess: Excess) -> List<Matrix<Exact>> {
  one = twos(1)
  match excess {
    :structures => cut_apart(19)
    :shapes => dense_chain(600)
    :splits => List.filled(800, one)
    :factors => List.filled(2_000_000, one)
    :obstacles => dense_chain(700)
    :lists => {
      tiled = Matrix.kronecker(ones(100, 100), ones(100, 100))
      List.filled_by(600, at => if at % 2 == 0 { tiled } else { twos(10_000) })
    }
    :shared_parts | :long_signature => {
      var a = Matrix.block_diagonal([ones(2, 2), one])
      for _ in 1..if excess is :shared_parts { 40 } else { 23 } {
        a = Matrix.block_diagonal([a, a])
      }

      List.filled(3, a)
    }
    :block_products => List.filled(3, Matrix.blocks(List.filled(1000, List.filled(1000, twos(3)))))
    :new_blocks => {
      row = Matrix.blocks([List.filled(8192, twos(3))])
      [row.transposed(), row, row.transposed()]
    }
    :opposite_nesting => {
      var left = one, right = one
      for _ in 0..10_000 {
        (left, right) = (Matrix.block_diagonal([left, one]), Matrix.block_diagonal([one, right]))
      }

      List.filled_by(12, at => if at % 2 == 0 { left } else { right })
    }
  }
}

fn check_case_of_sixteen() {
  chain = cut_apart(16)
  product = bounded(() => Matrix.product(chain, 10_000))
  estimate = bounded(() => Matrix.estimate_product(chain, 10_000))
  grouping = bounded(() => Matrix.grouping(chain, 10_000))
  if (estimate is none, grouping is none) != (product is none, product is none) {
    fail Wrong { what: "a product, its estimate and its grouping weren't refused alike" }
  }

  expected = Matrix.diagonal(List.filled_by(100, i => Exact.new(1 << max(16 - i / 5, 0))))
  if product is some(found) and found.to_rows(10_000) != expected.to_rows(10_000) {
    fail Wrong { what: "the product of 16 factors" }
  }
}

// These were ordered before the search had a bound, at these costs.
fn check_still_answered() {
  for (chain, limit, cost) in [
    (cut_apart(8), 10_000, 182),
    (dense_chain(200), 1_000_000, 2_092_884),
  ] {
    if bounded(() => Matrix.estimate_product(chain, limit))?.operations != cost {
      fail Wrong { what: "the cost of {chain.size} factors" }
    }
  }
}

// With no argument, it lists the chains.
fn main() {
  [name] = Env.args() else return Console.print(
    (["sixteen", "answered"].list() + Excess.all.map(each => each.name)).join(" ")
  )

  Console.print("{name}")
  if name == "sixteen" { return check_case_of_sixteen() }
  if name == "answered" { return check_still_answered() }

  excess = Excess.from_name(name) else fail Wrong { what: "there's no such chain" }
  chain = chain_with(excess)
  _ = bounded(() => Matrix.grouping(chain, if excess is :obstacles { 600 } else { 1 << 56 }))
}
