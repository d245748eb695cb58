// Solves and inverts block matrices that have up to a million rows.

import ../structured { Matrix }

data Wrong { what: Text }

fn check(is_right: Bool, what: Str) {
  if not is_right { fail Wrong { what } }
}

fn check_digits(found: F64, expected: F64) {
  check((found - expected).abs() <= 5e-8 * expected.abs(), "{found} should be {expected}")
}

fn constant(size: Size, entry: F64) -> Matrix<F64> { Matrix.diagonal(List.filled(size, entry)) }

fn tiny_entry() {
  (n, limit) = (500_000, 20_000_000)
  d = Matrix.diagonal(List.filled_by(n, i => if i == 0 { 1e-10 } else { 2.0 }))
  v = Matrix.blocks([[d, constant(n, 0.7)], [constant(n, -0.9), constant(n, 0.6)]]).inverse(limit)
  check(v.stored() == 4 * n, "the inverse is four diagonals")
  check_digits(v.at(0, 0, limit), 0.9523809523)
}

fn timed<E>(name: Str, case: fn() fails E) fails E {
  start = Clock.monotonic()
  case()
  Console.print("{name}: {Clock.monotonic() - start}")
}

fn main() { timed("four diagonals with a tiny entry", tiny_entry) }
