// Gives the search for a chain's order more than it can do, in each way that it can grow. It has to
// answer or be refused by name, within a few seconds and about 500 MB. Each chain is run in a
// process of its own, so that the peak memory is that chain's.

import tasks
import unix { Process }
import ../modular { Modular }
import ../structured { BadShape, Matrix, TooLarge }

type Exact = Modular<2_147_483_647>
data Wrong { what: Text }

fn twos(size: Size) -> Matrix<Exact> { Matrix.diagonal(List.filled(size, Exact.new(2))) }

fn cut_apart(count: Size) -> List<Matrix<Exact>> {
  List.filled_by(count, at => {
    Matrix.block_diagonal([twos(5 * at + 5), Matrix<Exact>.identity(95 - 5 * at)])
  })
}

// Returns the call's answer, or none if its search was refused.
fn bounded<R: Owned + Copy>(call: fn() -> R fails BadShape | TooLarge) -> R? {
  (start, _) = usage()

  // The cap stops a search that runs away, before it fills the machine.
  cap = tasks.Limits { cpu: :total(60s), memory: 1 << 30 }
  answer = some(tasks.isolated(limits: cap, () => call())) catch TooLarge(blocked) {
    if not "{blocked}".contains("search for an order") { fail Wrong { what: "{blocked}" } }
    none
  }

  // The time is generous, since the machine may be slow or busy.
  (end, peak) = usage()
  Console.print(
    "{end - start}, {peak >> 20} MB, {if answer is none { "refused" } else { "answered" }}"
  )
  if end - start > 20s or peak > 600 << 20 { fail Wrong { what: "the search took too much" } }
  answer
}

fn usage() -> (Duration, Int) {
  :ok(user, system, peak) = Process.resource_usage() else panic("a process can ask about itself")
  (Duration.from_ms((user + system) / 1000), peak)
}

fn main() {
  product = bounded(() => Matrix.product(cut_apart(16), 10_000)) else return
  expected = List.filled_by(100, i => Exact.new(1 << max(16 - i / 5, 0)))
  if product.to_rows(10_000) != Matrix.diagonal(expected).to_rows(10_000) {
    fail Wrong { what: "the product of 16 factors" }
  }
}
