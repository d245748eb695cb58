// The vector code runs only if the limit has room for its working arrays, and it panics if it then
// asks for more. So each of these calls is made just below and just at each limit that lets it in.

import random
import ../modular { Modular }
import ../structured { Matrix, TooLarge }
import ./samples { no_limit }
import ./transcripts { Recorded, Source, at_an_entry, combining, solving }

fn source() -> Source { Source { rng: random.new(1), rarity: 1 << 40 } }

type Exact = Modular<2_147_483_647>

fn around(limits: [Int]) -> List<Size> {
  limits.flat_map(limit => [Size(limit - 1), Size(limit)].list())
}

// A limit may block a call, but any other line has to be what it is with plenty of room.
fn check(limits: [Int], transcript: fn(Size) -> List<Text> fails TooLarge) {
  roomy = transcript(1_000_000)
  expect not roomy.any(line => line.contains("blocked"))
  for limit in around(limits) {
    for at, line in transcript(limit) { expect line == roomy[at] or line.contains("blocked") }
  }
}

fn check_product<T: Recorded>(rows: Size, inner: Size, columns: Size, limits: [Int]) {
  var drawn = source()
  (a, b) = (drawn.dense<T>(rows, inner), drawn.dense<T>(inner, columns))
  check(limits, limit => combining(a, b, limit))
}

test "products keep their strips within the limit" {
  (rows, inner, columns) = each((1, 200, 300), (33, 130, 33), (130, 70, 131), (200, 130, 1))
  check_product<F64>(rows, inner, columns, [4096, rows * columns])
}

test "a long product keeps its stretches and their sums within the limit" {
  set_time_limit(120s)

  // The copies of six stretches are the most in the first, and the sums of 18 are in the second.
  check_product<F64>(3, 2100, 6, [4096, 6 * 1024])
  check_product<Exact>(3, 2100, 6, [4096, 6 * 1024])
  check_product<Exact>(8, 18 * 1024, 8, [8 * 1024, 18 * 8 * 8 * 8])
}

fn check_square<T: Recorded>(a: Matrix<T>, limits: [Int]) {
  var drawn = source()
  b = drawn.numbers<T>(a.rows())
  check(limits, limit => combining(a, a.transposed(), limit) + solving(a, b, limit))
}

test "a Kronecker factor's solutions keep their strips within the limit" {
  set_time_limit(120s)
  var drawn = source()
  a = Matrix.kronecker(drawn.dense<Exact>(9, 9), drawn.diagonal<Exact>(500))
  check_square(a, [4096, 4500])
}

fn check_updated<T: Recorded>(size: Size, rank: Size) {
  var drawn = source()
  a = drawn.diagonal<T>(size).plus(drawn.low_rank<T>(size, rank), no_limit)
  b = drawn.numbers<T>(size)
  limits = [4096, (rank + 3) * 1024, size * rank, size * (2 * rank + 1)]
  check(limits, limit => solving(a, b, limit))
}

test "the passes over a long sum keep their stretches within the limit" {
  set_time_limit(120s)
  (size, rank) = each((1024, 1), (1100, 3), (1025, 6))
  check_updated<F64>(size, rank)
  check_updated<Exact>(size, rank)
}

fn check_blocks<T: Recorded>(size: Size, count: Size) {
  var drawn = source()
  a = Matrix.block_diagonal(List.filled_by(count, _ => drawn.dense<T>(size, size)))
  group = 32 * size * size
  packed = count.ceil_div(32) * group
  check_square(a, [group, 2 * group, packed, count * (size + 1)])
  check([packed], limit => at_an_entry(a.transposed(), a.rows() - 1, a.rows() - size, limit))
}

test "a batch of blocks keeps its groups and their spare lanes within the limit" {
  (size, count) = each((1, 32), (1, 70), (2, 33), (3, 65))
  check_blocks<F64>(size, count)
  check_blocks<Exact>(size, count)
}
