// Records all that a caller can see of the calls on a matrix, so that two runs can be compared.

import random { Rng }
import ../modular { Modular }
import ../scalar { Field, Scalar }
import ../structured { BadShape, Matrix, OutOfRange, Singular, TooLarge }
import ./samples { no_limit }

pub trait Recorded: Field {
  drawn(edit rng: Rng) -> Self
  code(self) -> u64
}

pub F64 is Recorded {
  fn drawn(edit rng: Rng) -> F64 { rng.normal() }
  fn code(self) -> u64 { @bits() }
}

pub F32 is Recorded {
  fn drawn(edit rng: Rng) -> F32 { F32(rng.normal()) }
  fn code(self) -> u64 { u64(@bits()) }
}

// Numbers near p are the likeliest to overflow a sum.
pub Modular<p> is Recorded {
  fn drawn(edit rng: Rng) -> Modular<p> {
    Modular<p>.new(-1 - rng.below(if rng.below(2) == 0 { p } else { 9 }))
  }

  fn code(self) -> u64 { u64(@value) }
}

// The same numbers as a user's own scalar, which the package works on by its plain, general code.
pub data Wrapped<T: Recorded> { number: T }

pub Wrapped<T> is Scalar, Field, Recorded {
  epsilon = T.epsilon

  fn from_int(n: Int) -> Wrapped<T> { Wrapped { number: T.from_int(n) } }
  fn add(self, other: Wrapped<T>) -> Wrapped<T> { Wrapped { number: @number.add(other.number) } }
  fn sub(self, other: Wrapped<T>) -> Wrapped<T> { Wrapped { number: @number.sub(other.number) } }
  fn mul(self, other: Wrapped<T>) -> Wrapped<T> { Wrapped { number: @number.mul(other.number) } }

  fn div(self, divisor: Wrapped<T>) -> Wrapped<T> {
    Wrapped { number: @number.div(divisor.number) }
  }

  fn is_zero(self) -> Bool { @number.is_zero() }
  fn magnitude(self) -> F64 { @number.magnitude() }
  fn drawn(edit rng: Rng) -> Wrapped<T> { Wrapped { number: T.drawn(edit rng) } }
  fn code(self) -> u64 { @number.code() }
}

// Draws matrices. One entry in `rarity` is odd: a zero of either sign, a tie, or for floats, a
// number that's tiny, infinite or NaN.
pub data Source { rng: Rng, rarity: Int }

pub fn Source.one_of(edit self, choices: [Int]) -> Int { choices[@rng.below(choices.size)] }

fn Source.number<T: Recorded>(edit self) -> T {
  if @rng.below(@rarity) > 0 { return T.drawn(edit @rng) }

  (zero, one) = (T.from_int(0), T.from_int(1))
  match @rng.below(if T.epsilon == 0.0 { 12 } else { 20 }) {
    0..=7 => zero.mul(T.drawn(edit @rng))
    8..=11 => T.from_int(@one_of([-3, 3]))
    12 => one.div(zero)
    13 => zero.div(zero)
    else => one.div(T.from_int(1 << (8 + @rng.below(54))))
  }
}

pub fn Source.numbers<T: Recorded>(edit self, count: Size) -> List<T> {
  List.filled_by(count, _ => @number<T>())
}

pub fn Source.either_way<T: Recorded>(edit self, a: Matrix<T>) -> Matrix<T> {
  if @rng.below(2) == 0 { a } else { a.transposed() }
}

pub fn Source.dense<T: Recorded>(edit self, rows: Size, columns: Size) -> Matrix<T> {
  if @rng.below(2) == 0 {
    return Matrix.dense(List.filled_by(rows, _ => @numbers<T>(columns)))
  }

  Matrix.dense(List.filled_by(columns, _ => @numbers<T>(rows))).transposed()
}

pub fn Source.diagonal<T: Recorded>(edit self, size: Size) -> Matrix<T> {
  Matrix.diagonal(@numbers<T>(size))
}

pub fn Source.low_rank<T: Recorded>(edit self, size: Size, rank: Size) -> Matrix<T> {
  us = List.filled_by(rank, _ => @numbers<T>(size))
  Matrix.low_rank(us, List.filled_by(rank, _ => @numbers<T>(size)))
}

fn digest<T: Recorded>(numbers: [T]) -> Text {
  var hash: u64 = 0
  for number in numbers {
    hash = ((hash ^ number.code()) *% 0x100_0000_01b3).rotate_left(23)
  }

  "{numbers.size} numbers, {hash}"
}

// A result is known by what it does to a vector, since most are too large to write out.
fn described<T: Recorded>(a: Matrix<T>) -> Text {
  x = List.filled_by(a.columns(), at => T.from_int(at % 101 + 1))
  "{a}, {a.stored()} stored, {digest(a.apply(x, no_limit))}"
}

fn outcome(call: fn() -> Text fails BadShape | OutOfRange | Singular | TooLarge) -> Text {
  call() catch problem { "{problem}" }
}

pub fn combining<T: Recorded>(a: Matrix<T>, b: Matrix<T>, limit: Size) -> List<Text> {
  [
    outcome(() => "sum {a.estimate_plus(b, limit)}"),
    outcome(() => described(a.plus(b, limit))),
    outcome(() => "difference {a.estimate_minus(b, limit)}"),
    outcome(() => described(a.minus(b, limit))),
    outcome(() => "product {a.estimate_times(b, limit)}"),
    outcome(() => described(a.times(b, limit))),
  ]
}

pub fn at_an_entry<T: Recorded>(a: Matrix<T>, row: Int, column: Int, limit: Size) -> List<Text> {
  [
    outcome(() => "reading {a.estimate_at(row, column, limit)}"),
    outcome(() => digest([a.at(row, column, limit)])),
    outcome(() => "change {a.estimate_with_entry(row, column, limit)}"),
    outcome(() => described(a.with_entry(row, column, T.from_int(5), limit))),
  ]
}

pub fn solving<T: Recorded>(a: Matrix<T>, x: [T], limit: Size) -> List<Text> {
  [
    outcome(() => "image {a.estimate_apply(limit)}"),
    outcome(() => digest(a.apply(x, limit))),
    outcome(() => "solution {a.estimate_solve(limit)}"),
    outcome(() => digest(a.solve(x, limit))),
    outcome(() => "inverse {a.estimate_inverse(limit)}"),
    outcome(() => described(a.inverse(limit))),
    outcome(() => "determinant {a.estimate_determinant(limit)}"),
    outcome(() => digest([a.determinant(limit)])),
  ]
}
