// What the benchmarks share: matrices with drawn entries, and a timer. Answers go to standard
// output and times to standard error, so that two builds can be compared.

import random { Rng }
import ../modular { Modular }
import ../scalar { Field }
import ../structured { Matrix }

pub const limit = 100_000_000

pub type Exact = Modular<2_147_483_647>

pub table Family | title: Str {
  updated        | "diagonal plus rank 10"
  kronecker      | "Kronecker"
  blocks         | "block diagonal"
  diagonal       | "diagonal"
}

pub trait Drawn: Field + Shown {
  draw(edit rng: Rng) -> Self
  determinant_of(a: Matrix<Self>) -> Text
}

pub F64 is Drawn {
  fn draw(edit rng: Rng) -> F64 { rng.float() - 0.5 }

  fn determinant_of(a: Matrix<F64>) -> Text {
    "{a.log_determinant(limit)}" catch problem { "{problem}" }
  }
}

pub Modular<p> is Drawn {
  fn draw(edit rng: Rng) -> Modular<p> { Modular<p>.new(rng.below(p)) }

  fn determinant_of(a: Matrix<Modular<p>>) -> Text {
    "{a.determinant(limit)}" catch problem { "{problem}" }
  }
}

pub fn numbers<T: Drawn>(count: Size, edit rng: Rng) -> List<T> {
  List.filled_by(count, _ => T.draw(edit rng))
}

// Diagonals are heavy, so that the floats are well conditioned.
pub fn diagonal<T: Drawn>(size: Size, edit rng: Rng) -> Matrix<T> {
  Matrix.diagonal(List.filled_by(size, _ => T.draw(edit rng).add(T.from_int(2))))
}

pub fn dense<T: Drawn>(size: Size, edit rng: Rng) -> Matrix<T> {
  Matrix.dense(List.filled_by(size, i => {
    var row = numbers<T>(size, edit rng)
    row[i] = row[i].add(T.from_int(size.isqrt()))
    row
  }))
}

pub fn low_rank<T: Drawn>(size: Size, rank: Size, edit rng: Rng) -> Matrix<T> {
  us = List.filled_by(rank, _ => numbers<T>(size, edit rng))
  vs = List.filled_by(rank, _ => numbers<T>(size, edit rng))
  Matrix.low_rank(us, vs)
}

pub fn build<T: Drawn>(family: Family, size: Size, edit rng: Rng) -> Matrix<T> {
  match family {
    :updated => diagonal<T>(size, edit rng).plus(low_rank<T>(size, 10, edit rng), limit)
    :kronecker => {
      var product = dense<T>(100, edit rng)
      for _ in 1..size.ilog10() / 2 { product = Matrix.kronecker(dense<T>(100, edit rng), product) }
      product
    }
    :blocks => Matrix.block_diagonal(List.filled_by(size / 10, _ => dense<T>(10, edit rng)))
    :diagonal => diagonal<T>(size, edit rng)
  }
}

pub fn timed<R, E>(name: Str, work: fn() -> R fails E) -> R fails E {
  start = Clock.monotonic()
  answer = work()
  Log.line("{(Clock.monotonic() - start).micros()} us: {name}")
  answer
}

pub fn report<E>(name: Str, answer: fn() -> Text fails E) fails E {
  Console.print(timed(name, answer))
}
