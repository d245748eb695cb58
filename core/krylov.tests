import random { Rng }
import ../modular { Modular }
import ../rational { Rational }

fn product<T: Field>(a: Grid<T>, b: Grid<T>) -> Grid<T> {
  var budget = Budget.new(:product, 1000)
  a.times(b, edit budget)
}

fn reduced<T: Field>(n: Size, entries: [Int]) -> Similar<T> {
  var budget = Budget.new(:solution, n * n)
  f = Grid.of(n, n, entries.map(entry => T.from_int(entry)))
  similar = companion_form(f, edit budget)
  grid = similar.triangle.grid
  expect product(product(similar.basis, grid), similar.basis_inverse).is_same(f)
  for block in similar.triangle.blocks {
    for j in block.first..block.end() {
      for i in 0..n {
        is_free = j + 1 == block.end() and i <= j
        expect is_free or grid.at(i, j) == T.from_int(Int(i == j + 1 and i < block.end()))
      }
    }
  }

  similar
}

// Mostly zeros, so that eigenvalues repeat.
fn sparse(n: Size, edit rng: Rng) -> List<Int> {
  one_in = 1 + rng.below(n)
  List.filled_by(n * n, _ => if rng.below(one_in) == 0 { rng.below(5) - 2 } else { 0 })
}

test "any matrix is similar to a triangle of companion blocks" (seed: u64) {
  var rng = random.new(seed)
  n = 1 + rng.below(8)
  _ = reduced<Modular<2>>(n, sparse(n, edit rng))
  _ = reduced<Modular<7>>(n, sparse(n, edit rng))
  _ = reduced<Rational>(n, sparse(n, edit rng))
}

test "a diagonal only has several blocks if its entries repeat" {
  expect reduced<Rational>(3, [1, 0, 0, 0, 2, 0, 0, 0, 3]).triangle.blocks == [Span.all(3)]
  expect reduced<Rational>(3, [2, 0, 0, 0, 2, 0, 0, 0, 2]).triangle.blocks.size == 3
}
