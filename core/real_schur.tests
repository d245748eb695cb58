import random { Rng }

type Family = drawn | symmetric | cycle | jordan | hidden_jordan | rank_one | graded | signs | zero

fn product(a: Grid<F64>, b: Grid<F64>) -> Grid<F64> {
  var budget = Budget.new(:product, 1 << 20)
  a.times(b, edit budget)
}

fn square(n: Size, entry: fn(Int, Int) -> F64) -> Grid<F64> {
  Grid.of(n, n, List.filled_by(n * n, at => entry(at / n, at % n)))
}

fn matrix_of(family: Family, n: Size, edit rng: Rng) -> Grid<F64> {
  drawn = square(n, (_, _) => rng.normal())
  match family {
    :drawn => drawn
    :symmetric => square(n, (i, j) => drawn.at(i, j) + drawn.at(j, i))
    :cycle => square(n, (i, j) => F64(Int(j == (i + 1) % n)))
    :jordan => square(n, (i, j) => if i == j { 3.0 } else { F64(Int(i == j + 1)) })
    :hidden_jordan => {
      (run, v) = (2 + rng.below(n), drawn.row(0))
      mirror = square(n, (i, j) => F64(Int(i == j)) - 2.0 * v[i] * v[j] / dot_product(v, v))
      blocks = square(n, (i, j) => F64(Int(i == j or (j == i + 1 and j % run != 0))))
      product(product(mirror, blocks), mirror)
    }
    :rank_one => square(n, (_, _) => 1.0)
    :graded => square(n, (i, j) => drawn.at(i, j) * 0.01.powi(i + j))
    :signs => square(n, (_, _) => if rng.below(n) < 2 { F64(rng.below(3) - 1) } else { 0.0 })
    :zero => square(n, (_, _) => 0.0)
  }
}

fn largest_gap(a: Grid<F64>, b: Grid<F64>) -> F64 {
  square(a.rows, (i, j) => a.at(i, j) - b.at(i, j)).largest()
}

// Returns the work that was done.
fn check(f: Grid<F64>) -> i128 {
  n = f.rows
  var budget = Budget.new(:solution, n * n)
  similar = schur_form(f, edit budget) else panic("the iteration gave up")

  // Each sweep rounds again, and a Jordan block takes many, so the error also grows with the work.
  sweeps = F64(budget.operations) / F64(24 * n * n)
  (grid, error) = (similar.triangle.grid, (20.0 * F64(n) + 4.0 * sweeps) * F64.epsilon())
  expect largest_gap(product(product(similar.basis, grid), similar.basis_inverse), f)
    <= error * f.largest()
  expect largest_gap(
    product(similar.basis, similar.basis_inverse),
    square(n, (i, j) => F64(Int(i == j))),
  ) <= error

  var end: Size = 0
  for block in similar.triangle.blocks {
    expect block.first == end and block.count <= 2
    end = block.end()
    expect grid.row_range(end, n - end).column_range(0, end).largest() == 0.0
  }

  expect end == n and budget.operations <= allowance(n)
  budget.operations
}

test "any matrix is a triangle of small blocks in an orthogonal basis, at any scale" (seed: u64) {
  var rng = random.new(seed)
  for family in Family.all {
    (f, scale) =
      (matrix_of(family, 1 + rng.below(14), edit rng), [1.0, 1e-200, 1e200][rng.below(3)])
    _ = check(square(f.rows, (i, j) => scale * f.at(i, j)))
  }
}

test "a drawn matrix of 100 rows takes over a tenth of the ceiling" {
  set_time_limit(120s)
  var rng = random.new(1)
  expect 10 * check(matrix_of(each(:drawn, :symmetric), 100, edit rng)) > allowance(100)
}

test "a NaN or an infinity is passed on" {
  var budget = Budget.new(:solution, 16)
  odd = each(0.0 / 0.0, F64.infinity())
  similar = schur_form(square(4, (i, j) => if (i, j) == (3, 0) { odd } else { 1.0 }), edit budget)
  expect similar?.triangle.grid.at(0, 0).is_nan() == true
}
