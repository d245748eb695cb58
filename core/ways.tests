import ./grid { Grid }

test "a call that's blocked off its estimate's path is made again with the sums written out" {
  square = Form.dense(Grid.of(2, 2, List.filled(4, 1.0)))
  var budget = Budget.new(:solution, 100)
  taken = by_cheapest_way(
    Form.kronecker_sum(square, square),
    edit budget,
    (approach, edit same) => {
      is_apart = approach.way is :by_triangles
      same.charge(if is_apart { 1 } else { 2 })
      same.reserve(if is_apart and not same.is_dry_run { 101 } else { 100 }, () => "a step")
      approach.way
    },
  )

  expect taken == :in_full and budget.operations == 1 + 2
}
