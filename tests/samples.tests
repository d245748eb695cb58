// Random structured matrices, each with the full matrix that it stands for.

import random { Rng }
import ../modular { Modular }
import ../scalar { Scalar }
import ../structured { Matrix }
import ./full { Full }

// With so few numbers, zero pivots and singular parts are common.
pub type Tiny = Modular<7>

// With so many, nothing is singular by chance.
pub type Wide = Modular<1_000_000_007>

pub const no_limit: Size = 1 << 56

pub data Sample<T: Scalar> { matrix: Matrix<T>, full: Full<T> }

pub fn Sample.agrees(self) -> Bool {
  @matrix.rows() == @full.rows
    and @matrix.columns() == @full.columns
    and @matrix.to_rows(no_limit) == @full.cells
}

pub fn Sample.is_dense(self) -> Bool { "{@matrix}".starts_with("dense") }

pub fn Sample.plus(self, other: Sample<T>) -> Sample<T> {
  Sample { matrix: @matrix.plus(other.matrix, no_limit), full: @full.plus(other.full) }
}

pub fn Sample.minus(self, other: Sample<T>) -> Sample<T> {
  Sample { matrix: @matrix.minus(other.matrix, no_limit), full: @full.minus(other.full) }
}

pub fn Sample.times(self, other: Sample<T>) -> Sample<T> {
  Sample { matrix: @matrix.times(other.matrix, no_limit), full: @full.times(other.full) }
}

pub fn Sample.scaled(self, factor: T) -> Sample<T> {
  Sample { matrix: @matrix.scaled(factor, no_limit), full: @full.scaled(factor) }
}

pub fn Sample.transposed(self) -> Sample<T> {
  Sample { matrix: @matrix.transposed(), full: @full.transposed() }
}

pub fn Sample.with_entry(self, row: Int, column: Int, value: T) -> Sample<T> {
  Sample {
    matrix: @matrix.with_entry(row, column, value, no_limit),
    full: @full.with_entry(row, column, value),
  }
}

pub fn Sample.kronecker(self, tile: Sample<T>) -> Sample<T> {
  Sample { matrix: Matrix.kronecker(@matrix, tile.matrix), full: @full.kronecker(tile.full) }
}

pub fn numbers<T: Scalar>(count: Size, edit rng: Rng) -> List<T> {
  List.filled_by(count, _ => T.from_int(rng.below(199) - 99))
}

// Sizes with many divisors give Kronecker products and blocks a chance to line up.
pub fn any_size(edit rng: Rng) -> Size {
  sizes = [0, 1, 2, 3, 4, 5, 6, 8, 8, 12, 12, 12, 16, 16, 18]
  sizes[rng.below(sizes.size)]
}

// A row and a column. They're often on the diagonal, where more forms have a number.
pub fn any_place<T: Scalar>(a: Matrix<T>, edit rng: Rng) -> (Int, Int) {
  row = rng.below(a.rows())
  (row, if row < a.columns() and rng.below(2) == 0 { row } else { rng.below(a.columns()) })
}

// A result of nested operations that isn't empty, and is usually square.
pub fn any_with_entries<T: Scalar>(edit rng: Rng) -> Sample<T> {
  rows = max(any_size(edit rng), 1)
  columns = if rng.below(3) == 0 { max(any_size(edit rng), 1) } else { rows }
  sample<T>(rows, columns, rng.below(4), edit rng)
}

fn any_full<T: Scalar>(rows: Size, columns: Size, edit rng: Rng) -> Full<T> {
  Full { rows, columns, cells: List.filled_by(rows, _ => numbers<T>(columns, edit rng)) }
}

pub fn zero<T: Scalar>(rows: Size, columns: Size) -> Sample<T> {
  Sample {
    matrix: Matrix<T>.zero(rows, columns),
    full: Full.by(rows, columns, (_, _) => T.from_int(0)),
  }
}

pub fn identity<T: Scalar>(size: Size) -> Sample<T> {
  Sample { matrix: Matrix<T>.identity(size), full: Full<T>.identity(size) }
}

pub fn dense<T: Scalar>(rows: Size, columns: Size, edit rng: Rng) -> Sample<T> {
  full = any_full<T>(rows, columns, edit rng)
  Sample { matrix: Matrix.dense(full.cells), full }
}

pub fn diagonal<T: Scalar>(size: Size, edit rng: Rng) -> Sample<T> {
  entries = numbers<T>(size, edit rng)
  Sample { matrix: Matrix.diagonal(entries), full: Full.diagonal(entries) }
}

pub fn low_rank<T: Scalar>(rows: Size, columns: Size, edit rng: Rng) -> Sample<T> {
  rank = 1 + rng.below(2)
  us = any_full<T>(rank, rows, edit rng)
  vs = any_full<T>(rank, columns, edit rng)
  Sample { matrix: Matrix.low_rank(us.cells, vs.cells), full: us.transposed().times(vs) }
}

fn leaf<T: Scalar>(rows: Size, columns: Size, edit rng: Rng) -> Sample<T> {
  match rng.below(if rows == columns { 12 } else { 6 }) {
    0 => zero<T>(rows, columns)
    1 | 2 => low_rank<T>(rows, columns, edit rng)
    3..=5 => dense<T>(rows, columns, edit rng)
    6 | 7 => identity<T>(rows)
    else => diagonal<T>(rows, edit rng)
  }
}

fn any_divisor(n: Size, edit rng: Rng) -> Size {
  divisors = List.filled_by(n, i => i + 1).filter(d => n % d == 0)
  divisors[if rng.below(2) == 0 { divisors.size / 2 } else { rng.below(divisors.size) }]
}

pub fn kronecker<T: Scalar>(rows: Size, columns: Size, depth: Int, edit rng: Rng) -> Sample<T> {
  down = any_divisor(rows, edit rng)
  across = if rows == columns and rng.below(8) > 0 { down } else { any_divisor(columns, edit rng) }
  a = sample<T>(down, across, depth, edit rng)
  b = sample<T>(rows / down, columns / across, depth, edit rng)
  a.kronecker(b)
}

// Splits n into one to three parts, some of which may be empty.
fn any_parts(n: Size, edit rng: Rng) -> List<Size> {
  first = if rng.below(2) == 0 { n / 2 } else { rng.below(n + 1) }
  second = rng.below(n - first + 1)
  match rng.below(8) {
    0 => [n]
    1 | 2 => [first, second, n - first - second]
    else => [first, n - first]
  }
}

pub fn blocks<T: Scalar>(rows: Size, columns: Size, depth: Int, edit rng: Rng) -> Sample<T> {
  heights = any_parts(rows, edit rng)
  widths = match if rows == columns { rng.below(8) } else { 0 } {
    0 => any_parts(columns, edit rng)
    1 => heights.reversed()
    else => heights
  }

  is_diagonal = heights.size == widths.size and rng.below(3) == 0
  parts = List.filled_by(heights.size, i => List.filled_by(widths.size, j => {
    if is_diagonal and i != j {
      zero<T>(heights[i], widths[j])
    } else {
      sample<T>(heights[i], widths[j], depth, edit rng)
    }
  }))

  matrix = if is_diagonal {
    Matrix.block_diagonal(List.filled_by(parts.size, i => parts[i][i].matrix))
  } else {
    Matrix.blocks(parts.map(row => row.map(part => part.matrix)))
  }

  Sample { matrix, full: Full.blocks(parts.map(row => row.map(part => part.full))) }
}

// Returns the result of up to `depth` nested operations.
pub fn sample<T: Scalar>(rows: Size, columns: Size, depth: Int, edit rng: Rng) -> Sample<T> {
  if rows == 0 or columns == 0 { return zero<T>(rows, columns) }
  if depth == 0 { return leaf<T>(rows, columns, edit rng) }

  match rng.below(15) {
    0 => sample<T>(columns, rows, depth - 1, edit rng).transposed()
    1 | 2 => kronecker<T>(rows, columns, depth - 1, edit rng)
    3..=5 => blocks<T>(rows, columns, depth - 1, edit rng)
    6..=8 => {
      a = sample<T>(rows, columns, depth - 1, edit rng)
      b = sample<T>(rows, columns, depth - 1, edit rng)
      if rng.below(2) == 0 { a.plus(b) } else { a.minus(b) }
    }
    9 => {
      a = sample<T>(rows, columns, depth - 1, edit rng)
      a.scaled(numbers<T>(1, edit rng)[0])
    }
    10..=13 => {
      inner = if rng.below(3) == 0 { any_size(edit rng) } else { rows }
      a = sample<T>(rows, inner, depth - 1, edit rng)
      a.times(sample<T>(inner, columns, depth - 1, edit rng))
    }
    else => leaf<T>(rows, columns, edit rng)
  }
}

pub fn large_number<T: Scalar>(edit rng: Rng) -> T { T.from_int(1 + rng.below(1_000_000_000)) }

pub fn large_diagonal<T: Scalar>(size: Size, edit rng: Rng) -> Matrix<T> {
  Matrix.diagonal(List.filled_by(size, _ => large_number<T>(edit rng)))
}

pub fn large_dense<T: Scalar>(size: Size, edit rng: Rng) -> Matrix<T> {
  Matrix.dense(List.filled_by(size, _ => List.filled_by(size, _ => large_number<T>(edit rng))))
}

// Every square part has random entries from a large field, so that no pivot is zero.
pub fn with_good_pivots<T: Scalar>(size: Size, depth: Int, edit rng: Rng) -> Matrix<T> {
  half = size / 2
  if depth == 0 or half < 2 {
    plain = match rng.below(3) {
      0 => Matrix<T>.identity(size)
      1 => large_diagonal<T>(size, edit rng)
      else => large_dense<T>(size, edit rng)
    }

    return plain.scaled(large_number<T>(edit rng), no_limit)
  }

  part = with_good_pivots<T>(half, depth - 1, edit rng)
  other = with_good_pivots<T>(half, depth - 1, edit rng)
  tiled = Matrix.kronecker(with_good_pivots<T>(2, 0, edit rng), part)
  match rng.below(5) {
    0 => tiled.plus(low_rank<T>(size, size, edit rng).matrix, no_limit)
    1 => tiled.times(with_good_pivots<T>(size, depth - 1, edit rng), no_limit)
    2 => tiled
    else => {
      b = sample<T>(half, half, 0, edit rng).matrix
      c = low_rank<T>(half, half, edit rng).matrix
      Matrix.blocks([[part, b.times(c, no_limit)], [c, other]])
    }
  }
}

// A factor whose eigenvalues are distinct, even after it's divided by a multiple of the identity.
fn generic_factor<T: Scalar>(size: Size, edit rng: Rng) -> Matrix<T> {
  (full, weights) = (large_dense<T>(size, edit rng), large_diagonal<T>(size, edit rng))
  match rng.below(5) {
    0 => weights
    1 => weights.plus(low_rank<T>(size, size, edit rng).matrix, no_limit)
    2 => Matrix.block_diagonal([large_dense<T>(size - 2, edit rng), large_dense<T>(2, edit rng)])
    else => full
  }
}

// A sum of two Kronecker products in which no pivot is zero.
pub fn two_products<T: Scalar>(edit rng: Rng) -> Matrix<T> {
  (m, n) = (4 + rng.below(4), 4 + rng.below(4))
  (a, b) = (generic_factor<T>(m, edit rng), generic_factor<T>(n, edit rng))
  other = match rng.below(4) {
    0 => return Matrix.kronecker_sum(a, b)
    1 => Matrix<T>.identity(m * n)
    2 => Matrix.kronecker(large_dense<T>(m, edit rng), generic_factor<T>(n, edit rng))
    else => Matrix.kronecker(generic_factor<T>(m, edit rng), generic_factor<T>(n, edit rng))
  }

  Matrix.kronecker(a, b).minus(other, no_limit)
}

// Calls `check` with several generators for each seed, since a test only gets so many seeds.
pub fn repeatedly<E>(seed: u64, check: fn(edit Rng) fails E) fails E {
  var rng = random.new(seed)
  for _ in 0..8 { check(edit rng) }
}
