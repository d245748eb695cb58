// A correction's units, and how its size is shared between its column and its row, mustn't matter.

import random { Rng }
import ../scalar { Field }
import ../structured { Matrix }
import ./digits { check_determinant, check_inverse, check_solution, has_digits }
import ./samples { no_limit }

const size = 1000
const limit = 20 * size

fn spike<T: Field + Float + Ordered>(length: Size, at: Int, entry: F64) -> List<T> {
  List.filled_by(length, i => T(if i == at { entry } else { 0.0 }))
}

type Making = changed | in_the_column | in_the_row

// Its condition number is under 4, and `d` only sets its units.
fn corrected<T: Field + Float + Ordered>(d: F64, making: Making) -> Matrix<T> {
  (each_entry, difference) = (d / F64(size), d / 2.0 - d / F64(size))
  a = Matrix.diagonal(List.filled(size, T(d)))
    .plus(Matrix.low_rank([List.filled(size, T(1.0))], [List.filled(size, T(each_entry))]), limit)
  (u, v) = match making {
    :changed => return a.with_entry(58, 59, T(d / 2.0), limit)
    :in_the_column => (difference, 1.0)
    :in_the_row => (1.0, difference)
  }

  a.plus(Matrix.low_rank([spike<T>(size, 58, u)], [spike<T>(size, 59, v)]), limit)
}

fn check_in_units<T: Field + Float + Ordered>(d: F64, making: Making) {
  c = corrected<T>(d, making)
  expect has_digits(c.inverse(limit).at(58, 58, limit), 0.9997494375 / d)
  expect has_digits(c.solve(spike<T>(size, 58, 1.0), limit)[58], 0.9997494375 / d)
  check_determinant(c, 0.6929 + F64(size) * d.ln(), limit)
}

test "a changed matrix is solved in any units" {
  set_time_limit(120s)
  (power, making) = (each(-15..=15), each(Making.all))
  check_in_units<F64>(10.0.powi(power), making)
  if power.abs() <= 10 { check_in_units<F32>(10.0.powi(power), making) }
}

// A diagonal and the terms of a correction, in units of 1.
data Parts { diagonal: List<F64>, us: List<List<F64>>, vs: List<List<F64>> }

fn Parts.add(edit self, take u: List<F64>, take v: List<F64>) {
  @us.push(u)
  @vs.push(v)
}

// The matrix is near a permutation. Its terms are faint and wide, or single entries, some of which
// make up for a zero or a tiny number on the diagonal.
fn any_parts(length: Size, edit rng: Rng) -> Parts {
  var parts = Parts { diagonal: List.filled_by(length, _ => 1.0 + rng.float()), us: [], vs: [] }
  for term in 0..1 + rng.below(3) {
    i = 10 * term + rng.below(5)
    weak = if rng.below(2) == 0 { 0.0 } else { 10.0.powi(-7 - rng.below(9)) }
    match rng.below(4) {
      0 => parts.add(
        List.filled_by(length, _ => rng.float()),
        List.filled_by(length, _ => rng.float() / F64(4 * length)),
      )
      1 => parts.add(spike<F64>(length, i, 0.4), spike<F64>(length, rng.below(length), 0.7))
      2 => {
        parts.diagonal[i] = weak
        parts.add(spike<F64>(length, i, 1.3), spike<F64>(length, i, 1.1))
      }
      else => {
        parts.diagonal[i] = weak
        parts.add(spike<F64>(length, i, -1.3), spike<F64>(length, i + 1, 1.1))
        parts.add(spike<F64>(length, i + 1, 1.2), spike<F64>(length, i, 1.4))
      }
    }
  }

  parts
}

// Each term has its own share of its size in its column.
fn Parts.in_units<T: Field + Float + Ordered>(self, unit: F64, shares: [F64]) -> Matrix<T> {
  us = List.filled_by(@us.size, k => @us[k].map(x => T(x * shares[k])))
  vs = List.filled_by(@vs.size, k => @vs[k].map(x => T(x * unit / shares[k])))
  Matrix.diagonal(@diagonal.map(x => T(x * unit))).plus(Matrix.low_rank(us, vs), no_limit)
}

fn check_drawn<T: Field + Float + Ordered>(widest: Int, edit rng: Rng) {
  length = if rng.below(8) == 0 { 1100 } else { 50 }
  parts = any_parts(length, edit rng)
  plain = parts.in_units<F64>(1.0, List.filled(parts.us.size, 1.0))
  unit = 10.0.powi(rng.below(2 * widest + 1) - widest)
  shares = parts.us.map(_ => 10.0.powi(rng.below(2 * widest + 1) - widest))
  (a, room) = (parts.in_units<T>(unit, shares), 20 * length)
  check_solution(a, room)
  check_inverse(a, room)
  check_determinant(a, plain.log_determinant(room).log_magnitude + F64(length) * unit.ln(), room)
  expect "{a.inverse(room)}" == "{plain.inverse(room)}"
}

test "a diagonal plus any correction is solved alike, however its terms are scaled" (seed: u64) {
  set_time_limit(120s)
  var rng = random.new(seed)
  check_drawn<F64>(60, edit rng)
  check_drawn<F32>(10, edit rng)
}

test "that holds until near the ends of a float's range" {
  (sign, making) = (each(-1, 1), each(Making.all))
  check_in_units<F64>(10.0.powi(290 * sign), making)
  check_in_units<F32>(10.0.powi(30 * sign), making)
}
