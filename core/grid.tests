fn rows_of(grid: Grid<F64>) -> List<List<F64>> { List.filled_by(grid.rows, i => grid.row(i)) }

fn sample() -> Grid<F64> { Grid.of(2, 3, [1.0, 2.0, 3.0, 4.0, 5.0, 6.0]) }

test "views of a grid can be combined" {
  var budget = Budget.new(:sum, 6)
  part = sample().column_range(1, 2).transposed()
  last = part.row_range(1, 1)
  expect rows_of(part) == [[2.0, 5.0], [3.0, 6.0]]
  expect rows_of(part.above(last, edit budget)) == [[2.0, 5.0], [3.0, 6.0], [3.0, 6.0]]
  expect rows_of(last.beside(last.plus(last, edit budget), edit budget)) == [[3.0, 6.0, 6.0, 12.0]]
  expect rows_of(part.rows_scaled(last.transposed(), edit budget)) == [[6.0, 15.0], [18.0, 36.0]]
}

test "a product is charged for its arithmetic, and a dry run is charged the same" {
  var budget = Budget.new(:product, 4), dry_run = budget.dry_run()
  expect rows_of(sample().times(sample().transposed(), edit budget)) == [[14.0, 32.0], [32.0, 77.0]]
  expect sample().times(sample().transposed(), edit dry_run).entries is :blank
  expect budget.operations == 20 and dry_run.operations == 20 and dry_run.largest == 4
}

test "a product adds up every run of terms" {
  count = each(0, 1, run_length, run_length + 1, 3 * run_length - 1)
  column = Grid.column(List.filled_by(count, i => F64(i)))
  var budget = Budget.new(:product, 1)
  squares = (count - 1) * count * (2 * count - 1) / 6
  expect column.transposed().times(column, edit budget).at(0, 0) == F64(squares)
}

test "a grid over the limit is refused" {
  var budget = Budget.new(:product, 8)
  expect sample().transposed().times(sample(), edit budget) fails TooLarge {
    operation: :product,
    step: "multiplying into a 3x3 array",
    needed: 9,
    limit: 8,
  }
}

test "a wide product covers every run of columns" {
  count = each(16, run_length, run_length + 1, 3 * run_length - 1)
  wide =
    Grid.of(3, count + 1, List.filled_by(3 * (count + 1), at => F64(at))).column_range(1, count)
  var budget = Budget.new(:product, 2 * count)
  expected = List.filled_by(count, j => F64(15 * (j + 1) + 17 * (count + 1)))
  expect sample().times(wide, edit budget).row(1) == expected
}

test "long rows are shared, and any view of them reads as a copy would" {
  rows = List.filled_by(3, i => List.filled_by(1100, j => F64(2000 * i + j)))
  flat = Grid.of(3, 1100, rows.flatten())
  joined = Grid.of_rows(rows, 1100)
  expect joined.entries is :joined(_)

  var budget = Budget.new(:sum, each(strip_room - 1, 10_000))
  results = [flat, joined].map(grid => {
    part = grid.row_range(1, 2).column_range(7, 1024)
    tall = part.transposed()
    corner = tall.row_range(5, 40)
    [
      part.above(part.row_range(1, 1), edit budget),
      tall.beside(tall.column_range(0, 1), edit budget),
      tall.rows_scaled(tall.column_range(1, 1), edit budget),
      part.rows_scaled(part.column_range(3, 1), edit budget),
      part.times(tall, edit budget),
      corner.times(corner.transposed(), edit budget),
      part.reshaped(64, 32, edit budget),
    ].map(rows_of)
  })

  expect results[0] == results[1]
}

test "a column's largest magnitude is found, or its NaN, whether it's short or long" {
  (rows, odd) = (each(1, 2 * lanes - 1, 2 * lanes, 200), each(-7.0, 0.0 / 0.0))
  at = each(0, rows - 1)
  found = Grid.column(List.filled_by(rows, i => if i == at { odd } else { 2.0 })).largest()
  expect if odd.is_nan() { found.is_nan() } else { found == 7.0 }
}
