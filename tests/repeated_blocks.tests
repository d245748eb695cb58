// A block diagonal's room goes by the numbers that it was given, however often each block appears.

import random
import tasks
import ../structured { Matrix }

fn block(size: Size, number: Int) -> Matrix<F64> {
  Matrix.dense(List.filled_by(size, i => List.filled_by(size, j => F64(number + i * j))))
}

fn builds_in(bytes: Int, blocks: [Matrix<F64>]) -> Bool {
  limits = tasks.Limits { memory: bytes }
  tasks.isolated(limits: limits, () => Matrix.block_diagonal(blocks).stored())
    == blocks.sum(each => each.stored())
}

// Blocks of 17x17 are never packed, and so are shared. Packing the others would take 410 MB.
test "one block or two that appear 200,000 times aren't copied" {
  set_time_limit(120s)
  (size, kinds) = each((17, 1), (16, 1), (16, 2))
  given = List.filled_by(kinds, number => block(size, number))
  expect builds_in(100 << 20, List.filled_by(200_000, at => given[at % kinds]))
}

// A diagonal here and there splits the blocks into runs, in which a block may appear only once.
test "any pattern of repeats takes twice the numbers given, and a little for each" (seed: u64) {
  var rng = random.new(seed)
  (size, kinds, count) = (1 + rng.below(16), 1 << rng.below(9), 4000)
  given = List.filled_by(kinds, number => block(size, number))
  (run, gap) = (1 << rng.below(3), 1 << (6 + rng.below(8)))
  var blocks = List.filled_by(count, at => {
    if at % gap == gap - 1 { Matrix<F64>.identity(size) } else { given[at / run % kinds] }
  })

  if rng.below(3) == 0 { rng.shuffle(edit blocks) }
  expect builds_in(2 * kinds * size * size * 8 + 600 * count, blocks)
}
