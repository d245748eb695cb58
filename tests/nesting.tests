// However deeply a matrix is nested, a call answers or is refused. None runs out of stack.

import ../structured { BadShape, Matrix }
import ./samples { Wide }

const limit = 10_000_000

fn numbers(values: [Int]) -> List<Wide> { values.map(value => Wide.new(value)) }
fn block() -> Matrix<Wide> { Matrix.dense([numbers([2, 1]), numbers([1, 1])]) }

fn check_grown(count: Size) {
  var a = block()
  for _ in 1..count { a = Matrix.block_diagonal([a, block()]) }
  expect a.determinant(limit) == Wide.new(1)
  expect a.solve(List.filled(2 * count, Wide.new(1)), limit)
    == List.filled_by(2 * count, at => Wide.new(at % 2))
}

test "a block diagonal that's grown a block at a time is solved, or else refused" {
  set_time_limit(120s)
  count = each(10_000, 30_000, 100_000)
  check_grown(count) catch BadShape(_) { expect count > 10_000 }
}
