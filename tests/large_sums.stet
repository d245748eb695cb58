// Sums of two Kronecker products, on grids of up to 1,000 by 1,000. With no argument it lists its
// cases, and with one it runs that case.

import random
import ../scalar { Field }
import ../structured { Matrix }
import ./checks { Exact, Wrong, check_digits, in_time }
import ./grids { by_entries, cycle, jordan_block, second_difference }

const side = 1000
const size = side * side
const limit = 40_000_000

fn check_same<T: Field>(found: [T], expected: [T]) {
  allowed = if T.epsilon == 0.0 { 0.0 } else { 5e-8 }
  for i, x in expected {
    if not (found[i].sub(x).magnitude() <= allowed * x.magnitude()) {
      fail Wrong { what: "entry {i}" }
    }
  }
}

fn check_logarithm(a: Matrix<F64>, room: Size, expected: F64) {
  found = in_time("log determinant", 1m, () => a.log_determinant(room))
  if found.sign != 1.0 or not ((found.log_magnitude - expected).abs() <= 0.01) {
    fail Wrong { what: "{found.log_magnitude} should be {expected}" }
  }
}

fn sawtooth<T: Field>() -> List<T> { List.filled_by(size, i => T.from_int(1 + i % 7)) }

fn check_poisson(a: Matrix<F64>, corner: F64, middle: F64, logarithm: F64) {
  x = in_time("solve", 1m, () => a.solve(List.filled(size, 1.0), limit))
  check_digits(x[0], corner)
  check_digits(x[499_499], middle)
  check_logarithm(a, limit, logarithm)
}

fn poisson() -> Matrix<F64> {
  Matrix.kronecker_sum(second_difference<F64>(side), second_difference<F64>(side))
}

fn bell(n: Size, width: F64) -> Matrix<F64> {
  by_entries(n, (i, j) => (-F64(min((i - j).abs(), n - (i - j).abs()).pow(2)) / width).exp())
}

fn covariance() {
  (rows, room) = (500_000, 25_000_000)
  noise = Matrix<F64>.identity(rows).scaled(0.01, room)
  k = Matrix.kronecker(bell(1000, 200.0), bell(500, 50.0)).plus(noise, room)
  x = in_time("solve", 1m, () => k.solve(List.filled_by(rows, i => F64(Int(i == 0))), room))
  check_same([x[0], x[1], x[500]], [96.70386863, -2.956970679, -3.208984839])
  check_logarithm(k, room, -2_214_638.232)

  ones = List.filled(rows, 1.0)
  corrected = k.plus(Matrix.low_rank([ones], [List.filled(rows, 0.001)]), room)
  check_same(
    in_time("solve", 1m, () => corrected.solve(ones, room)),
    List.filled(rows, 0.001228245824),
  )
  check_logarithm(corrected, room, -2_214_637.280)
}

fn shifted_cycle<T: Field>() -> Matrix<T> {
  Matrix.kronecker(cycle<T>(side, 0), jordan_block<T>(side, 3))
    .plus(Matrix<T>.identity(size), limit)
}

fn check_solution<T: Field>(a: Matrix<T>, room: Size) {
  x = sawtooth<T>()
  b = a.apply(x, room)
  check_same(in_time("solve", 1m, () => a.solve(b, room)), x)
}

fn check_inverse<T: Field>(a: Matrix<T>, room: Size) {
  x = sawtooth<T>()
  (b, flipped) = (a.apply(x, room), a.transposed().apply(x, room))
  v = in_time("inverse", 1m, () => a.inverse(room))
  check_same(in_time("applying the inverse", 5s, () => v.apply(b, room)), x)
  check_same(in_time("applying its transpose", 5s, () => v.transposed().apply(flipped, room)), x)
  check_same(v.inverse(room).apply(x, room), b)
}

fn repeated_measures() {
  (room, tile) = (20_000_000, second_difference<F64>(10))
  rising = Matrix.diagonal(List.filled_by(size, i => F64(i + 1)))
  weights = Matrix.diagonal(List.filled_by(size / 10, i => F64(i + 1)))
  for (a, logarithm) in [
    (Matrix.kronecker(Matrix<F64>.identity(size / 10), tile).plus(rising, room), 12_815_544.986),
    (Matrix.kronecker(weights, tile).plus(Matrix<F64>.identity(size), room), 10_752_989.630),
  ] {
    check_logarithm(a, room, logarithm)
    check_solution(a, room)
    check_inverse(a, room)
  }
}

// Four full factors, which take the most work. The first term outweighs the second.
fn drawn<T: Field>() -> Matrix<T> {
  var rng = random.new(1)
  [a, b, c, d] = [3, 3, 0, 0].map(diagonal => by_entries(side, (i, j) => {
    noise = T.from_int(rng.below(2001) - 1000).div(T.from_int(20_000))
    if i == j { noise.add(T.from_int(diagonal)) } else { noise }
  })) else panic("there are four")

  Matrix.kronecker(a, b).plus(Matrix.kronecker(c, d), limit)
}

// Each factor has one eigenvalue a thousand times, so its inverse has a million pairs of blocks.
fn derogatory() -> Matrix<Exact> {
  a = by_entries(side, (i, j) => Exact.new(1 + Int(i == j)))
  Matrix.kronecker(a, a).plus(Matrix<Exact>.identity(size), limit)
}

type Case =
  | drawn_floats
  | drawn_exact
  | poisson
  | shifted_poisson
  | covariance
  | cycle_floats
  | cycle_exact
  | derogatory
  | repeated_measures

fn run(case: Case) {
  match case {
    :drawn_floats => check_inverse(drawn<F64>(), limit)
    :drawn_exact => check_inverse(drawn<Exact>(), limit)
    :poisson => check_poisson(poisson(), 4.216273476, 73_818.58661, 1_166_809.908)
    :shifted_poisson => {
      check_poisson(
        poisson().plus(Matrix<F64>.identity(size), limit),
        0.4211868437,
        1.0,
        1_508_111.271,
      )
    }
    :covariance => covariance()
    :cycle_floats => {
      check_logarithm(shifted_cycle<F64>(), limit, 1_098_612.289)
      check_solution(shifted_cycle<F64>(), limit)
      check_inverse(shifted_cycle<F64>(), limit)
    }
    :cycle_exact => {
      a = shifted_cycle<Exact>()
      check_same(
        [in_time("determinant", 1m, () => a.determinant(limit))],
        [Exact.new(1_862_240_384)],
      )
      check_solution(a, limit)
      check_inverse(a, limit)
    }
    :derogatory => check_inverse(derogatory(), limit)
    :repeated_measures => repeated_measures()
  }
}

fn main() {
  [name] = Env.args() else {
    for case in Case.all { Console.print(case.name) }
    return
  }

  run(Case.all.first_where(case => case.name == "{name}") else fail Wrong { what: "no such case" })
}
