import random { Rng }
import ../modular { Modular }
import ../tests/counted { Counted, Counter, Tally }
import ../tests/full { Full }
import ../tests/samples { large_number, numbers }

with Tally = Counter.new()

fn in_full<T: Scalar>(companion: Companion<T>) -> Full<T> {
  Full.by(companion.size(), companion.size(), (i, j) => {
    companion.u[i].mul(companion.v[j]).add(T.from_int(Int(i == j + 1)))
  })
}

fn coupled<T: Scalar>(pair: Pair<T>) -> Full<T> {
  (h, k) = (in_full(pair.outer), in_full(pair.inner))
  match pair.coupling {
    :sum => h.kronecker(Full<T>.identity(k.rows)).plus(Full<T>.identity(h.rows).kronecker(k))
    :product => h.kronecker(k).plus(Full<T>.identity(h.rows * k.rows))
  }
}

fn check<T: Field>(coupling: Coupling, edit rng: Rng) {
  [us, vs] =
    List.filled_by(2, _ => numbers<T>(1 + rng.below(4), edit rng)) else panic("there are two")
  (outer, inner) = (Companion.with_last_column(us), Companion.with_last_column(vs))
  pair = Pair { outer, inner, coupling }
  determinant = coupled(pair).eliminated().0
  inverted = pair.inverted() else {
    expect determinant.is_zero()
    return
  }

  expect inverted.determinant == determinant
  sides = List.filled_by(us.size, _ => numbers<T>(vs.size, edit rng))
  expect coupled(pair).apply(pair.solve(inverted.reciprocal, sides).flatten()) == sides.flatten()

  (upper, left) = (Companion.with_first_row(us.reversed()), Companion.with_first_row(vs.reversed()))
  mirror = Pair { outer: upper, inner: left, coupling }
  expect coupled(mirror).apply(mirror.solve(inverted.reciprocal, sides).flatten())
    == sides.flatten()
}

test "a pair of companions is solved as its full matrix is, and so is its mirror image" (
  seed: u64,
) {
  var rng = random.new(seed)
  for coupling in Coupling.all {
    check<Modular<2>>(coupling, edit rng)
    check<Modular<5>>(coupling, edit rng)
    check<Modular<1_000_000_007>>(coupling, edit rng)
  }
}

test "the costs are the work that's done" {
  (a, b, coupling) = (each(4, 7), each(1..5), each(Coupling.all))
  var rng = random.new(1)
  outer = Companion.with_last_column(List.filled_by(a, _ => large_number<Counted>(edit rng)))
  inner = Companion.with_last_column(List.filled_by(b, _ => large_number<Counted>(edit rng)))
  pair = Pair { outer, inner, coupling }
  inverted = pair.inverted() else panic("its numbers are random")
  expect i128(Tally.total()) == inverting_cost(a, b)

  _ = pair.solve(inverted.reciprocal, List.filled(a, zeros<Counted>(b)))
  expect i128(Tally.total()) == inverting_cost(a, b) + solve_cost(a, b)
}
