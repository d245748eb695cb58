// Times the package on three matrices of a million rows and on a chain of 30 factors, in floats and
// modulo a prime.

import random { Rng }
import ../structured { Matrix }
import ./drawing { Drawn, Exact, Family, build, limit, numbers, report, timed }

fn exercise<T: Drawn>(family: Family, edit rng: Rng) {
  a = timed("build", () => build<T>(family, 1_000_000, edit rng))
  report("estimate", () => "{a.estimate_solve(limit)}")
  report("sum", () => "{a.plus(a.transposed(), limit).stored()}")
  report("product", () => "{a.times(a.transposed(), limit).stored()}")
  report("inverse", () => "{a.inverse(limit).stored()}")
  report("determinant", () => T.determinant_of(a))
  for _ in 0..5 {
    x = numbers<T>(a.rows(), edit rng)
    report("apply", () => "{a.apply(x, limit)[0]}")
  }

  for _ in 0..5 {
    b = numbers<T>(a.rows(), edit rng)
    report("solve", () => "{a.solve(b, limit)[0]}")
  }
}

fn multiply_chain<T: Drawn>(edit rng: Rng) {
  chain = timed(
    "build",
    () => List.filled_by(30, _ => build<T>(Family.all[rng.below(4)], 10_000, edit rng)),
  )
  report("estimate", () => "{Matrix.estimate_product(chain, limit)}")
  report("product", () => "{Matrix.product(chain, limit).stored()}")
}

fn run<T: Drawn>() {
  var rng = random.new(1)
  for family in Family.all[..3] { timed(family.title, () => exercise<T>(family, edit rng)) }
  timed("chain", () => multiply_chain<T>(edit rng))
}

fn main() {
  timed("floats", () => run<F64>())
  timed("exact", () => run<Exact>())
}
