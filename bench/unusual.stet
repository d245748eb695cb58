// Times inputs that are tiny or unlike those of main.stet, which tuning mustn't slow down.

import random { Rng }
import ../modular { Modular }
import ../rational { Rational }
import ../structured { Matrix }
import ./drawing { Drawn, Exact, build, dense, diagonal, limit, low_rank, numbers, report }

fn answers<T: Drawn>(a: Matrix<T>, edit rng: Rng) -> Text {
  x = numbers<T>(a.rows(), edit rng)
  results = [
    a.plus(a.transposed(), limit),
    a.minus(Matrix<T>.identity(a.rows()), limit),
    a.scaled(x[0], limit),
    a.times(a.transposed(), limit),
    a.inverse(limit),
  ]

  images = results.map(each => each.apply(x, limit)[0])
  "{images} {a.solve(x, limit)[0]} {T.determinant_of(a)} {a.estimate_inverse(limit)}"
}

fn time<T: Drawn>(name: Str, repeats: Size, a: Matrix<T>) {
  var rng = random.new(2)
  report(name, () => {
    for _ in 1..repeats { _ = answers(a, edit rng) }
    answers(a, edit rng)
  })
}

fn updated<T: Drawn>(size: Size, rank: Size, edit rng: Rng) -> Matrix<T> {
  diagonal<T>(size, edit rng).plus(low_rank<T>(size, rank, edit rng), limit)
}

fn run<T: Drawn>() {
  var rng = random.new(1)
  time("dense 3", 20_000, dense<T>(3, edit rng))
  time("dense 20", 1000, dense<T>(20, edit rng))
  time("dense 50", 100, dense<T>(50, edit rng))
  time("dense 500", 1, dense<T>(500, edit rng))
  time("rank 1, 20", 10_000, updated<T>(20, 1, edit rng))
  time("rank 1, 5000", 100, updated<T>(5000, 1, edit rng))
  time("rank 1, 10^6", 1, updated<T>(1_000_000, 1, edit rng))
  time("rank 70", 1, updated<T>(20_000, 70, edit rng))
  time(
    "uneven blocks",
    1,
    Matrix.block_diagonal(List.filled_by(20_000, at => dense<T>(1 + at % 7, edit rng))),
  )

  blocks = build<T>(:blocks, 100_000, edit rng)
  time("blocks, rank 2", 1, blocks.plus(low_rank<T>(100_000, 2, edit rng), limit))

  var cube = dense<T>(2, edit rng)
  for _ in 1..18 { cube = Matrix.kronecker(dense<T>(2, edit rng), cube) }
  time("18 factors", 1, cube)
}

fn main() {
  run<F64>()
  run<Exact>()
  run<Modular<281_474_976_710_597>>()

  hilbert = Matrix.dense(List.filled_by(40, i => List.filled_by(40, j => Rational(1, i + j + 1))))
  report("fractions", () => "{hilbert.inverse(limit).determinant(limit)}")
}
