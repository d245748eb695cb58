import random { Rng }
import ../modular { Modular }
import ../tests/counted { Counted, Counter, Tally }
import ../tests/full { Full }
import ../tests/samples { large_number, numbers }

with Tally = Counter.new()

fn any_triangle<T: Field>(edit rng: Rng) -> Triangle<T> {
  var blocks = List<Span>(), size: Size = 0
  for _ in 0..=rng.below(3) {
    blocks.push(Span { first: size, count: 1 + rng.below(3) })
    size = blocks[blocks.size - 1].end()
  }

  entries = List.filled_by(size * size, at => {
    (i, j) = (at / size, at % size)
    is_last = blocks.any(block => block.end() == j + 1)
    if is_last and i <= j {
      large_number<T>(edit rng)
    } else {
      T.from_int(Int(i == j + 1 and not is_last))
    }
  })

  Triangle { grid: Grid.of(size, size, entries), blocks }
}

fn in_full<T: Field>(outer: Triangle<T>, inner: Triangle<T>, coupling: Coupling) -> Full<T> {
  [h, k] = [outer.grid, inner.grid].map(
    grid => Full<T>.by(grid.rows, grid.rows, (i, j) => grid.at(i, j))
  ) else panic("there are two")
  match coupling {
    :sum => h.kronecker(Full<T>.identity(k.rows)).plus(Full<T>.identity(h.rows).kronecker(k))
    :product => h.kronecker(k).plus(Full<T>.identity(h.rows * k.rows))
  }
}

fn check<T: Field>(coupling: Coupling, edit rng: Rng) {
  (outer, inner) = (any_triangle<T>(edit rng), any_triangle<T>(edit rng))
  full = in_full(outer, inner, coupling)
  determinant = full.eliminated().0
  var budget = Budget.new(:solution, full.rows)
  (coupled, pivots) = Coupled.of(outer, inner, coupling, edit budget) catch Singular(_) {
    expect determinant.is_zero()
    return
  }

  var product = T.from_int(1)
  pivots.each_in_column(pivot => { product = product.mul(pivot) })
  expect product == determinant

  b = numbers<T>(full.rows, edit rng)
  expect full.apply(coupled.solve(Grid.column(b), false, edit budget).into_list()) == b
  expect full.transposed().apply(coupled.solve(Grid.column(b), true, edit budget).into_list()) == b
}

test "coupled triangles and their transposes are solved as full matrices are" (seed: u64) {
  var rng = random.new(seed)
  check<Modular<11>>(Coupling.all[rng.below(2)], edit rng)
  check<Modular<1_000_000_007>>(Coupling.all[rng.below(2)], edit rng)
}

test "the charges are the work that's done, whatever the blocks are" (seed: u64) {
  var rng = random.new(seed), budget = Budget.new(:solution, 1000)
  (outer, inner) = (any_triangle<Counted>(edit rng), any_triangle<Counted>(edit rng))
  b = Grid.column(numbers<Counted>(outer.grid.rows * inner.grid.rows, edit rng))
  (coupled, _) = Coupled.of(outer, inner, Coupling.all[rng.below(2)], edit budget)
  _ = coupled.solve(b, rng.below(2) == 0, edit budget)
  expect i128(Tally.total()) == budget.operations
}
