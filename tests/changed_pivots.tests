// A change in place can spoil a pivot. The matrix still has to be solved wherever the original plus
// a rank-1 correction is.

import random { Rng }
import ../rational { Rational }
import ../scalar { Field }
import ../structured { Matrix, Singular, TooLarge }
import ./samples { Tiny, Wide, any_place, no_limit, repeatedly, sample }

// The original plus the correction that a caller would make by hand.
fn corrected<T: Field>(a: Matrix<T>, row: Int, column: Int, value: T) -> Matrix<T> {
  (zero, difference) = (T.from_int(0), value.sub(a.at(row, column, no_limit)))
  u = List.filled_by(a.rows(), i => if i == row { difference } else { zero })
  v = List.filled_by(a.columns(), j => T.from_int(Int(j == column)))
  a.plus(Matrix.low_rank([u], [v]), no_limit)
}

fn check_solved_alike(changed: Matrix<Tiny>, by_hand: Matrix<Tiny>, room: Size) {
  determinant = by_hand.determinant(room) catch TooLarge(_) { return }
  expect changed.determinant(room) == determinant

  b = List.filled_by(changed.rows(), i => Tiny.new(i))
  if by_hand.solve(b, room) returns x { expect changed.solve(b, room) == x }
  if by_hand.inverse(room) returns v {
    expect changed.inverse(room).to_rows(no_limit) == v.to_rows(no_limit)
  }

  if determinant.is_zero() { expect changed.solve(b, room) fails Singular {} }
}

// Few of these are singular at first, so a change often makes the first zero pivot.
fn any_layout(count: Size, edit rng: Rng) -> Matrix<Tiny> {
  Matrix.blocks(List.filled_by(count, _ => List.filled_by(count, _ => match rng.below(6) {
    0 => Matrix<Tiny>.zero(6, 6)
    1 => sample<Tiny>(6, 6, 1, edit rng).matrix
    else => Matrix.diagonal(List.filled_by(6, _ => Tiny.new(1 + rng.below(6))))
  })))
}

fn check_drawn(edit rng: Rng) {
  var a = if rng.below(2) == 0 {
    any_layout(2 + rng.below(2), edit rng)
  } else {
    sample<Tiny>(18, 18, 1 + rng.below(3), edit rng).matrix
  }

  allowed = rng.below(a.rows() * a.rows())
  var by_hand = a
  for _ in 0..3 {
    (row, column) = any_place(a, edit rng)
    value = Tiny.new(if rng.below(2) == 0 { 0 } else { rng.below(7) })
    a = a.with_entry(row, column, value, no_limit)
    by_hand = corrected(by_hand, row, column, value)
    check_solved_alike(a, by_hand, max(allowed, Size(a.stored())))
  }
}

test "a changed matrix is solved wherever the original with a correction is" (seed: u64) {
  repeatedly(seed, check_drawn)
}

test "that holds where another pivot serves, but gives an inverse that doesn't fit" {
  var rng = random.new(1373)
  check_drawn(edit rng)
}

const size = 200
const limit = 30 * size

// A diagonal with a border and a zero corner, so the diagonal is its only pivot.
fn bordered<T: Field>() -> Matrix<T> {
  d = Matrix.diagonal(List.filled_by(size - 1, i => T.from_int(1 + i % 3)))
  border = Matrix.dense([List.filled(size - 1, T.from_int(1))])
  Matrix.blocks([[d, border.transposed()], [border, Matrix<T>.zero(1, 1)]])
}

fn check_solves<T: Field>(a: Matrix<T>) {
  x = List.filled_by(a.rows(), i => T.from_int(1 + i % 5))
  b = a.apply(x, limit)
  (solved, inverted) = (a.solve(b, limit), a.inverse(limit).apply(b, limit))
  for i, entry in x {
    expect solved[i].sub(entry).magnitude() <= T.epsilon.sqrt()

    // An inverse isn't refined, so it keeps half of the digits of a border's product with x.
    expect inverted[i].sub(entry).magnitude() <= T.epsilon.sqrt() * F64(5 * size)
  }
}

test "the only pivot is changed to zero, and the matrix neither grows nor is blocked" {
  a = bordered<Rational>().with_entry(7, 7, Rational(0), limit)
  expect a.stored() == bordered<Rational>().stored()
  check_solves(a)
  expect a.determinant(limit)
    == corrected(bordered<Rational>(), 7, 7, Rational(0)).determinant(limit)
}

test "a float pivot is changed to zero, or to a tiny number" {
  check_solves(bordered<F64>().with_entry(7, 7, each(0.0, 1e-30, 1e-12, 1e-9, 1e-7, 1e-5), limit))
}

test "a second zero makes it singular" {
  a = bordered<Wide>().with_entry(7, 7, Wide.new(0), limit).with_entry(9, 9, Wide.new(0), limit)
  expect a.determinant(limit).is_zero()
  expect a.inverse(limit) fails Singular {}
}

test "it's still solved when it's transposed, changed again or part of a larger matrix" {
  a = bordered<Wide>().with_entry(7, 7, Wide.new(0), limit)
  again = a.with_entry(size - 1, 3, Wide.new(4), limit)
  pair = Matrix.diagonal([Wide.new(2), Wide.new(3)].list())
  check_solves(
    each(
      again,
      again.transposed(),
      again.transposed().with_entry(5, size - 1, Wide.new(6), limit),
      again.with_entry(1, 2, Wide.new(9), limit).transposed().with_entry(3, 3, Wide.new(8), limit),
      corrected(a, 1, 2, Wide.new(9)),
      Matrix.kronecker(pair, a),
      Matrix.block_diagonal([pair, a]),
    )
  )
}

test "a block is changed to be singular, and a correction makes up for it" {
  ones = List.filled(size, Wide.new(1))
  block = Matrix.dense([[2, 1], [1, 1]].map(row => row.map(n => Wide.new(n))))
  a = Matrix.block_diagonal(List.filled(size / 2, block))
    .plus(Matrix.low_rank([List.filled_by(size, i => Wide.new(i))], [ones]), limit)
  check_solves(a.with_entry(3, 3, Wide.new(1).div(Wide.new(2)).add(Wide.new(3)), limit))
}

test "sixteen changes are remembered, and past that the refusal is the usual one" {
  var a = bordered<Wide>().with_entry(7, 7, Wide.new(0), limit)
  for at in 10..25 { a = a.with_entry(at, at, Wide.new(5), limit) }
  expect a.determinant(limit) succeeds
  expect a.with_entry(25, 25, Wide.new(5), limit).determinant(limit) fails TooLarge {
    operation: :determinant,
    needed: 40_000,
    ..,
  }
}

test "an entry that's changed again and again doesn't push out the others" {
  var a = bordered<Wide>().with_entry(7, 7, Wide.new(0), limit), straight = a
  for value in 1..=45 {
    at = 10 + value % 15
    a = a.with_entry(at, at, Wide.new(value), limit)
    if value > 30 {
      straight = straight.with_entry(at, at, Wide.new(value), limit)
    }
  }

  expect a.determinant(limit) == straight.determinant(limit)
}

test "a value that's since been replaced doesn't swamp the others" {
  (row, column) = each((size - 1, 3), (7, 7), (9, 9))
  a = bordered<F64>()
    .with_entry(7, 7, 0.0, limit)
    .with_entry(row, column, each(1e30, F64.infinity(), 0.0 / 0.0), limit)
  check_solves(a.with_entry(row, column, if row == 7 { 0.0 } else { 2.0 }, limit))
}

test "an entry's earlier value serves, if it had no good one at first" {
  d = Matrix.diagonal(List.filled_by(size - 1, i => Wide.new(Int(i != 7))))
  border = Matrix.dense([List.filled(size - 1, Wide.new(1))])
  a = Matrix.blocks([[d, border.transposed()], [border, Matrix<Wide>.zero(1, 1)]])
  check_solves(a.with_entry(7, 7, Wide.new(1), limit).with_entry(7, 7, Wide.new(0), limit))
}
