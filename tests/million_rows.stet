// Runs each form through each operation with a million rows, under a limit that's 50,000 times
// too small to write any of them out.

import random { Rng }
import ../scalar { Field }
import ../structured { Matrix }
import ./checks { Exact, Wrong }

const size = 1_000_000
const limit = 20 * size

fn numbers<T: Field>(count: Size, edit rng: Rng) -> List<T> {
  List.filled_by(count, _ => T.from_int(rng.below(2001) - 1000).div(T.from_int(1000)))
}

// These have heavy diagonals, so that they're well conditioned.
fn diagonal<T: Field>(n: Size, edit rng: Rng) -> Matrix<T> {
  Matrix.diagonal(numbers<T>(n, edit rng).map(x => x.add(T.from_int(3))))
}

fn dense<T: Field>(n: Size, edit rng: Rng) -> Matrix<T> {
  noise = Matrix.dense(List.filled_by(n, _ => numbers<T>(n, edit rng)))
  noise.scaled(T.from_int(1).div(T.from_int(n)), limit).plus(diagonal<T>(n, edit rng), limit)
}

fn correction<T: Field>(rank: Size, edit rng: Rng) -> Matrix<T> {
  vectors = List.filled_by(rank, _ => numbers<T>(size, edit rng))
  Matrix.low_rank(vectors, vectors).scaled(T.from_int(1).div(T.from_int(1000)), limit)
}

fn check_same<T: Field>(found: [T], expected: [T], what: Text) {
  for i, x in expected {
    if not (found[i].sub(x).magnitude() <= T.epsilon.sqrt()) { fail Wrong { what } }
  }
}

fn exercise<T: Field>(name: Str, a: Matrix<T>, edit rng: Rng) {
  start = Clock.monotonic()
  x = numbers<T>(size, edit rng)
  b = a.apply(x, limit)
  check_same(a.solve(b, limit), x, "{name}: solve")
  check_same(a.inverse(limit).apply(b, limit), x, "{name}: inverse")
  check_same(a.plus(a, limit).apply(x, limit), b.map(y => y.add(y)), "{name}: sum")

  flipped = a.transposed()
  check_same(flipped.times(a, limit).apply(x, limit), flipped.apply(b, limit), "{name}: product")
  if T.epsilon == 0.0 {
    determinant = a.determinant(limit)
    if determinant.is_zero() or determinant != flipped.determinant(limit) {
      fail Wrong { what: "{name}: determinant" }
    }
  }

  Console.print("{name}: {Clock.monotonic() - start}")
}

fn exercise_all<T: Field>(scalar: Str) {
  var rng = random.new(1)
  updated = diagonal<T>(size, edit rng).plus(correction<T>(3, edit rng), limit)
  exercise("{scalar}, diagonal plus rank 3", updated, edit rng)

  tiled = Matrix.kronecker(
    dense<T>(100, edit rng),
    Matrix.kronecker(dense<T>(100, edit rng), dense<T>(100, edit rng)),
  )
  exercise("{scalar}, Kronecker", tiled, edit rng)
  exercise(
    "{scalar}, Kronecker plus rank 1",
    tiled.plus(correction<T>(1, edit rng), limit),
    edit rng,
  )

  blocks = Matrix.block_diagonal(List.filled_by(size / 10, _ => dense<T>(10, edit rng)))
  exercise("{scalar}, 100,000 blocks", blocks, edit rng)

  border = Matrix.dense([numbers<T>(size - 1, edit rng)])
  bordered = Matrix.blocks([
    [diagonal<T>(size - 1, edit rng), border.transposed()],
    [border, Matrix<T>.zero(1, 1)],
  ])

  exercise("{scalar}, bordered diagonal", bordered, edit rng)

  (d, o) = (diagonal<T>(size / 4, edit rng), Matrix<T>.zero(size / 4, size / 4))
  shuffled = Matrix.blocks([[d, o, o, o], [o, o, d, o], [o, d, o, o], [o, o, o, d]])
  exercise("{scalar}, shuffled blocks", shuffled, edit rng)
}

// Terms of one sign make the rounding errors of a long sum pile up.
fn exercise_single_precision(rank: Size) {
  var rng = random.new(1)
  vectors = List.filled_by(rank, _ => List.filled_by(size, _ => F32(rng.float() / 100.0)))
  a = diagonal<F32>(size, edit rng).plus(Matrix.low_rank(vectors, vectors), 2 * limit)
  x = numbers<F32>(size, edit rng).map(each => each.abs())
  check_same(a.solve(a.apply(x, limit), limit), x, "F32, diagonal plus rank {rank}: solve")
  if not "{a.times(a, 4 * limit)}".starts_with("sum(diagonal") {
    fail Wrong { what: "F32, diagonal plus rank {rank}: an accurate product wasn't merged" }
  }
}

// The inverse's two terms are about 1/t, and cancel.
fn exercise_canceling_terms(t: F64, squared: F64, cubed: F64) {
  room = 100 * size
  first = List.filled_by(size, i => if i == 0 { 1.0 } else { 0.0 })
  base = Matrix.block_diagonal([Matrix<F64>.diagonal([t]), Matrix<F64>.identity(size - 1)])
  v = base.plus(Matrix.low_rank([first], [first]), room).inverse(room)
  for (power, start) in [(v.times(v, room), squared), (Matrix.product([v, v, v], room), cubed)] {
    expected = first.map(x => if x == 1.0 { start } else { 0.3 })
    check_same(power.apply(List.filled(size, 0.3), room), expected, "a power of an inverse")
  }
}

// This is the example in README.md.
fn check_example() {
  (room, ones) = (5_000_000, List.filled(size, 1.0))
  d = Matrix.diagonal(List.filled_by(size, i => F64(i + 1)))
  a = d.plus(Matrix.low_rank([ones], [ones]), room)
  found =
    (a.estimate_solve(room).operations, a.solve(ones, room)[0].to_fixed(6), "{a.inverse(room)}")
  if found != (36_999_997, "0.064966", "sum(diagonal 1000000, rank-1 1000000x1000000)") {
    fail Wrong { what: "the example gave {found}" }
  }
}

fn main() {
  check_example()
  exercise_canceling_terms(0.000001, 0.2999994000, 0.2999991000)
  exercise_canceling_terms(2.0.powi(-22), 0.2999998569, 0.2999997854)
  exercise_all<F64>("floats")
  for rank in [3, 16, 19] { exercise_single_precision(rank) }
  exercise_all<Exact>("exact")
}
