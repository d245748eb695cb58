import random
import ../rational { Rational }
import ../structured { Matrix, OutOfRange, Singular, TooLarge }
import ./digits { check_recovers, check_solves_closely, is_close, known_answer, largest }
import ./samples { no_limit, sample }

test "a determinant doesn't overflow on the way to an ordinary answer" {
  a = Matrix<F64>.diagonal([1e300, 1e300, -3.0, 1e-300, 1e-300])
  expect is_close(a.determinant(no_limit), -3.0)

  large = Matrix<F32>.identity(1000).scaled(4.0, 1)
  expect Matrix.kronecker(large, Matrix<F32>.diagonal([0.125, 0.5])).determinant(no_limit) == 1.0
}

test "a determinant that doesn't fit is given by its logarithm" {
  scale = each(1e200, 1e-200)
  a = Matrix<F64>.identity((1 << 40) + 1).scaled(-scale, 1)
  expect a.determinant(no_limit) fails OutOfRange {}

  log = a.log_determinant(no_limit)
  expect log.sign == -1.0 and is_close(log.log_magnitude, F64(a.rows()) * scale.ln())
}

test "a singular matrix's determinant is zero" {
  a = Matrix<F64>.diagonal([1.0, 0.0])
  expect a.determinant(no_limit) == 0.0
  expect a.log_determinant(no_limit).sign == 0.0
  expect a.log_determinant(no_limit).log_magnitude == -F64.infinity()
}

test "a sum that's plainly singular is called so without being written out" {
  first = List.filled_by(100, i => if i == 0 { 1.0 } else { 0.0 })
  a = Matrix<F64>.identity(100).minus(Matrix.low_rank([first], [first]), 201)
  expect a.inverse(201) fails Singular {}
}

test "a NaN in the matrix comes out in the answer" {
  ones = List.filled(100, 1.0)
  d = Matrix.diagonal(List.filled_by(100, i => if i == 5 { 0.0 / 0.0 } else { 1.0 }))
  a = d.plus(Matrix.low_rank([ones], [ones]), 300)
  expect a.solve(ones, 300)[0].is_nan() and a.determinant(300).is_nan()
}

test "floats solve any well-conditioned matrix as fractions do" (seed: u64) {
  // The same seed gives the same matrix of whole numbers in both types.
  var rng = random.new(seed), same = random.new(seed)
  a = sample<F64>(8, 8, 2, edit rng)
  exact = sample<Rational>(8, 8, 2, edit same)
  (determinant, some(inverse)) = exact.full.eliminated() else return
  entries = inverse.cells.flat_map(row => row.map(x => x.to_float() else panic("it's small")))
  condition = largest(entries) * largest(a.full.cells.flat_map(row => row))
  if condition > 1e4 { return }

  check_solves_closely(a.matrix, no_limit)
  for at, found in a.matrix.inverse(no_limit).to_rows(no_limit).flat_map(row => row) {
    expect (found - entries[at]).abs() <= F64.epsilon().sqrt() * largest(entries)
  }

  expected = determinant.to_float() else panic("it's small")
  expect (a.matrix.determinant(no_limit) / expected - 1.0).abs() <= 1e-6
}

// A long search found these, whose inverses had a hundred or more times elimination's error.
test "small matrices with poor pivots don't pile up rounding errors" {
  var rng = random.new(each(139041265131317, 4828643514909991426, 4294901824, 69807502))
  check_recovers(sample<F64>(8, 8, 2, edit rng).matrix, no_limit)
}

test "a matrix isn't called singular because two large corrections cancel" {
  var rng = random.new(each(1, 2))
  d = Matrix.diagonal(List.filled_by(50, i => 1.0 + F64(i) / 50.0))
  (u, v) = (List.filled_by(50, _ => rng.normal()), List.filled_by(50, _ => rng.normal()))
  large = Matrix.low_rank([u], [v]).scaled(10.0.powi(each(0..20)), no_limit)
  a = d.plus(large, no_limit).minus(large, no_limit)
  b = d.apply(known_answer<F64>(50), no_limit)
  for i, found in a.solve(b, no_limit) { expect is_close(found, known_answer<F64>(50)[i]) }
  expect (a.determinant(no_limit) / d.determinant(no_limit) - 1.0).abs() <= 1e-9

  // With no room to write it out, the call may be blocked.
  expect not a.solve(b, 1000) fails Singular {}
  if a.determinant(1000) returns determinant { expect determinant != 0.0 }
}

// The limit rules out falling back on the full matrix, so every answer comes from the shortcuts.
test "shortcuts solve a well-conditioned matrix of any magnitude, or are blocked" (seed: u64) {
  var rng = random.new(seed), same = random.new(seed)
  a = sample<F64>(12, 12, 2, edit rng)
  (_, some(inverse)) = sample<Rational>(12, 12, 2, edit same).full.eliminated() else return
  entries = inverse.cells.flat_map(row => row.map(x => x.to_float() else panic("it's small")))
  if largest(entries) * largest(a.full.cells.flatten()) > 1e4 { return }

  for scale in [1e-100, 1e-9, 1.0, 1e9, 1e100] {
    check_solves_closely(a.matrix.scaled(scale, no_limit), 12 * 12 - 1) catch TooLarge(_) {}
  }
}

test "probing an inverse takes no vector longer than the part that has a shortcut" {
  ones = List.filled(100, 1.0)
  part = Matrix<F64>.identity(100).plus(Matrix.low_rank([ones], [ones]), 201)
  huge = Matrix<F64>.identity(1 << 40)
  a = each(Matrix.kronecker(huge, part), Matrix.block_diagonal([huge, part]))
  expect a.inverse(202).stored() == 202
}

test "a long product with 16 columns is as accurate as one with 15" {
  set_time_limit(120s)
  row = Matrix.dense([List.filled(50_000, F32(0.1))])
  columns = Matrix.dense(List.filled(50_000, List.filled(each(15, 16), F32(1.0))))
  expect (row.times(columns, no_limit).to_rows(16)[0][0] - 5000.0).abs() <= 0.1
}

fn filled(rows: Size, columns: Size, entry: F32, is_transposed: Bool) -> Matrix<F32> {
  if is_transposed { return filled(columns, rows, entry, false).transposed() }
  Matrix.dense(List.filled(rows, List.filled(columns, entry)))
}

// A limit of 4095 keeps the vector code out.
test "a long sum of products keeps its digits, whatever the shapes and layouts" {
  set_time_limit(120s)
  a = filled(each(1, 17), 10_000, 0.1, each(false, true))
  b = filled(10_000, each(1, 15, 16, 33), 1.0, each(false, true))
  for entry in a.times(b, each(4095, no_limit)).to_rows(no_limit).flatten() {
    expect (entry - 1000.0).abs() <= 0.005
  }
}
