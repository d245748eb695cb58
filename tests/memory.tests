// A scalar with no vector code takes paths of its own, which the million-row checks never reach.
// Here each call is held to a few times the room that its limit allows for, so that an array which
// the budget wasn't asked for stops the test. A square one would take at least 800 MB.

import tasks
import ../rational { Rational }
import ../scalar { Field }
import ../structured { Matrix }
import ./grids { cycle, second_difference }
import ./samples { Wide }
import ./transcripts { Wrapped }

const size = 10_000
const limit = 10 * size
const room = tasks.Limits { memory: 50 << 20 }

test "a diagonal of fractions is applied in the room that its numbers take" {
  tasks.isolated(limits: room, () => {
    entries = List.filled_by(size, i => Rational(i + 1))
    expect Matrix.diagonal(entries).apply(List.filled(size, Rational(1)), size) == entries
  })
}

type Family =
  | identity
  | diagonal
  | updated
  | zero_pivot
  | kronecker
  | oblong
  | bordered
  | product
  | repeated

// Few values keep the fractions short.
fn numbers<T: Field>(count: Size) -> List<T> { List.filled_by(count, i => T.from_int(1 + i % 2)) }

fn matrix_of<T: Field>(family: Family) -> Matrix<T> {
  diagonal = Matrix.diagonal(numbers<T>(size))
  correction = Matrix.low_rank([numbers<T>(size)], [numbers<T>(size)])
  pair = Matrix.dense([[2, 1], [1, 1]].map(row => row.map(n => T.from_int(n))))
  half = Matrix.diagonal(numbers<T>(size / 2))
  match family {
    :identity => Matrix<T>.identity(size)
    :diagonal => diagonal
    :updated => diagonal.plus(correction, limit)
    :zero_pivot =>
      Matrix.diagonal([T.from_int(0)].list() + numbers<T>(size - 1)).plus(correction, limit)
    :kronecker => Matrix.kronecker(pair, half)
    :oblong => Matrix.kronecker(Matrix.dense([numbers<T>(2)]), diagonal)
    :bordered => {
      (top, border) = (Matrix.diagonal(numbers<T>(size - 1)), Matrix.dense([numbers<T>(size - 1)]))
      Matrix.blocks([[top, border.transposed()], [border, Matrix<T>.zero(1, 1)]])
    }
    :product => Matrix.kronecker(pair, half).times(diagonal, limit)
    :repeated => Matrix.kronecker(half, pair).plus(diagonal, limit)
  }
}

fn make_every_call<T: Field>(family: Family) {
  a = matrix_of<T>(family)
  x = numbers<T>(a.columns())
  flipped = a.transposed()
  images = [a.plus(a, limit).minus(a, limit), a.scaled(T.from_int(1), limit)]
  for each in images { expect each.apply(x, limit) == a.apply(x, limit) }

  expect a.times(flipped, limit).rows() == size
  expect Matrix.product([a, flipped, a], limit).rows() == size
  expect a.times(Matrix.dense([x]).transposed(), limit).to_rows(limit).size == size
  expect a.with_entry(1, 2, x[1], limit).at(1, 2, limit) == x[1]
  if a.columns() != size { return }

  expect a.solve(x, limit).size == size and a.inverse(limit).rows() == size
  if T.epsilon == 0.0 { expect not a.determinant(limit).is_zero() }
}

type Number = fraction | own_exact | own_float

test "no call on fractions or a user's own scalars takes room that grows as a square" {
  set_time_limit(120s)
  (number, family) = (each(Number.all), each(Family.all))
  tasks.isolated(limits: room, () => match number {
    :fraction => make_every_call<Rational>(family)
    :own_exact => make_every_call<Wrapped<Wide>>(family)
    :own_float => make_every_call<Wrapped<F64>>(family)
  })
}

test "nor does one on a sum of two Kronecker products" {
  set_time_limit(120s)
  tasks.isolated(limits: room, () => {
    a = Matrix.kronecker_sum(cycle<Wrapped<Wide>>(100, 3), second_difference<Wrapped<Wide>>(100))
    (x, allowed) = (numbers<Wrapped<Wide>>(size), 40 * size)
    expect a.inverse(allowed).apply(a.apply(x, allowed), allowed) == x
  })
}
