// Reads and changes single entries of matrices that have up to a million rows.

import ../modular { Modular }
import ../scalar { Field }
import ../structured { BadShape, Matrix, Singular, TooLarge }
import ./checks { Exact, Wrong, check, check_digits, timed }
import ./grids { second_difference }

const size = 1_000_000
const limit = 5_000_000

type Tiny = Modular<7>

fn rising() -> Matrix<F64> { Matrix.diagonal(List.filled_by(size, i => F64(i + 1))) }

fn diagonal() {
  ones = List.filled(size, 1.0)
  on = rising().with_entry(7, 7, 2.5, limit)
  check("{on}" == "diagonal 1000000" and on.stored() == size, "a diagonal stays one")
  check_digits(on.solve(ones, limit)[7], 0.4)

  off = rising().with_entry(0, size - 1, 3.0, limit)
  check(off.stored() <= 3 * size, "a correction is compact")
  check_digits(off.solve(ones, limit)[0], 0.999997)
}

fn check_blocked<R>(call: fn() -> R fails BadShape | TooLarge) {
  _ = call() catch TooLarge(blocked) {
    return check("{blocked}".starts_with("the change is blocked"), "{blocked}")
  }

  fail Wrong { what: "the change wasn't blocked" }
}

fn blocked_change() {
  check_blocked(() => rising().with_entry(0, 1, 3.0, 1000))
  check_blocked(() => rising().estimate_with_entry(0, 1, 1000))
}

fn variance() {
  ones = List.filled(size, 1.0)
  v = rising().plus(Matrix.low_rank([ones], [ones]), limit).inverse(limit)
  check_digits(v.at(0, 0, limit), 0.9350342523)
  check_digits(v.at(0, 1, limit), -0.03248287383)
}

fn poisson() {
  (room, t) = (4_000_000, second_difference<F64>(300))
  grid = Matrix.kronecker_sum(t, t)
  for (row, column, expected) in [(0, 0, 4.0), (0, 300, -1.0), (299, 300, 0.0)] {
    check_digits(grid.at(row, column, room), expected)
  }

  check_digits(grid.inverse(room).at(0, 0, room), 0.3023472736)

  changed = grid.with_entry(0, 0, 5.0, room)
  check_digits(changed.inverse(room).at(0, 0, room), 0.2321556468)
  found = changed.log_determinant(room)
  check(found.sign == 1.0 and (found.log_magnitude - 105_130.264).abs() <= 0.001, "log determinant")
}

fn many_blocks() {
  room = 1_000_000
  block = Matrix.dense([[2, 1], [1, 1]].map(row => row.map(n => Tiny.new(n))))
  a = Matrix.block_diagonal(List.filled(100_000, block)).with_entry(2, 2, Tiny.new(4), room)
  check(a.stored() == 400_000, "blocks don't grow")
  check(a.at(0, 0, room).value == 2 and a.at(4, 4, room).value == 2, "other copies stay")
  check(a.determinant(room).value == 3, "determinant")

  singular = a.with_entry(2, 2, Tiny.new(1), room)
  check(singular.determinant(room).value == 0, "zero determinant")
  _ = singular.solve(List.filled(200_000, Tiny.new(1)), room) catch Singular(_) { return }
  fail Wrong { what: "a singular matrix was solved" }
}

// The diagonal is the only pivot, until it's given a zero.
fn spoiled_pivot<T: Field>() {
  (room, zero) = (20 * size, T.from_int(0))
  d = Matrix.diagonal(List.filled_by(size - 1, i => T.from_int(1 + i % 3)))
  border = Matrix.dense([List.filled(size - 1, T.from_int(1))])
  given = Matrix.blocks([[d, border.transposed()], [border, Matrix<T>.zero(1, 1)]])
  a = given.with_entry(7, 7, zero, room).with_entry(9, 9, T.from_int(4), room)
  check(a.stored() == given.stored(), "a diagonal block doesn't grow")

  x = List.filled_by(size, i => T.from_int(1 + i % 5))
  for i, found in a.solve(a.apply(x, room), room) {
    check(found.sub(x[i]).magnitude() <= T.epsilon.sqrt(), "a solution with a zero pivot")
  }
}

fn penalties() {
  (t, ones, at) = (second_difference<F64>(100), List.filled(10_000, 1.0), 5050)
  grid = Matrix.kronecker_sum(t, t)
  counting = List.filled_by(1000, i => F64(i + 1))
  for values in [1e8, 1e18, F64.infinity(), 0.0 / 0.0].map(huge => [huge].list()) + [counting] {
    var a = grid
    for value in values + [4.1] { a = a.with_entry(at, at, value, limit) }
    check_digits(a.at(at, at, limit), 4.1)
    check_digits(a.solve(ones, limit)[at], 689.7082328)
  }

  var b = grid
  for (i, value) in [(0, 1e16), (at, 1e16), (0, 5.0), (at, 4.1)] {
    b = b.with_entry(i, i, value, limit)
  }

  x = b.solve(ones, limit)
  check_digits(x[0], 2.110702692)
  check_digits(x[at], 689.7080303)
}

fn small_units() {
  (d, room) = (1e-12, 20 * size)
  correction = Matrix.low_rank([List.filled(size, 1.0)], [List.filled(size, d / F64(size))])
  c = Matrix.diagonal(List.filled(size, d)).plus(correction, room).with_entry(0, 1, d / 2.0, room)
  check_digits(c.inverse(room).at(0, 0, room), 9.9999975e11)
  check_digits(c.solve(List.filled_by(size, i => F64(Int(i == 0))), room)[0], 9.9999975e11)

  log = c.log_determinant(room).log_magnitude
  check((log - F64(size) * d.ln() - 2.0.ln()).abs() <= 0.001, "log determinant")
}

fn main() {
  timed("a diagonal", diagonal)
  timed("a blocked change", blocked_change)
  timed("an inverse's entries", variance)
  timed("a Kronecker sum", poisson)
  timed("100,000 blocks", many_blocks)
  timed("a zero pivot, in floats", () => spoiled_pivot<F64>())
  timed("a zero pivot, exactly", () => spoiled_pivot<Exact>())
  timed("penalties that are taken off", penalties)
  timed("a change in small units", small_units)
}
