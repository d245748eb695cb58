// A changed entry has the caller's value, whatever was there before.

import random { Rng }
import ../scalar { Field }
import ../structured { BadShape, Matrix, Singular, TooLarge }
import ./digits { has_digits, known_answer }
import ./grids { second_difference }
import ./samples { Wide, any_place, no_limit, repeatedly, sample }

const nan = 0.0 / 0.0

fn grid(side: Size) -> Matrix<F64> {
  Matrix.kronecker_sum(second_difference<F64>(side), second_difference<F64>(side))
}

test "a penalty is taken off a grid's cell" {
  (limit, ones) = (6000, List.filled(144, 1.0))
  penalty = each(1e8, 1e18, F64.infinity(), nan)
  a = grid(12).with_entry(78, 78, penalty, limit).with_entry(78, 78, 4.1, limit)
  expect has_digits(a.at(78, 78, limit), 4.1)
  expect a.solve(ones, limit) == grid(12).with_entry(78, 78, 4.1, limit).solve(ones, limit)
}

test "a huge entry that was built in is changed rightly" {
  huge = 2.0.powi(31)
  e = List.filled_by(12, i => if i == 0 { huge } else { 0.0 })
  a = Matrix.diagonal(List.filled(12, 2.0))
    .plus(Matrix.low_rank([e], [e]), 1000)
    .with_entry(0, 0, 3.0, 1000)
  expect a.at(0, 0, 1000) == 3.0 and a.determinant(1000) == 6144.0

  k = Matrix.kronecker(
    Matrix<F64>.diagonal([huge, 2.0, 2.0]),
    Matrix<F64>.diagonal([huge, 2.0, 2.0, 2.0]),
  )
  expect k.with_entry(0, 0, 3.0, 1000).at(0, 0, 1000) == 3.0
}

fn any_extreme(edit rng: Rng) -> F64 {
  choices = [F64.infinity(), -F64.infinity(), nan, 0.0, 1e300, 10.0.pow(30.0 * rng.float())]
  choices[rng.below(choices.size)]
}

fn is_like(found: F64, expected: F64, error: F64) -> Bool {
  found == expected or (found.is_nan() and expected.is_nan()) or (found - expected).abs() <= error
}

// Whether each entry is the expected one, to about half of the digits of its row's largest.
fn has_entries(a: Matrix<F64>, expected: [List<F64>]) -> Bool {
  for i, row in a.to_rows(no_limit) {
    error = 1e-7 * (expected[i].filter(x => x.is_finite()).map(x => x.abs()).max() else 0.0)
    for j, entry in row {
      if not is_like(entry, expected[i][j], error) { return false }
      if not is_like(a.at(i, j, no_limit), expected[i][j], error) { return false }
    }
  }

  true
}

fn solution<T: Field>(a: Matrix<T>, limit: Size) -> List<T>? {
  some(a.solve(known_answer<T>(a.rows()), limit)) catch _ { none }
}

// A few entries are set to extremes, over and over, and then each to an ordinary value.
fn check_changed_again(edit rng: Rng) {
  given = sample<F64>(16, 16, rng.below(3), edit rng).matrix
  places = Set.of(List.filled_by(1 + rng.below(3), _ => any_place(given, edit rng))).keys()
  var a = given, straight = given, cells = given.to_rows(no_limit)
  for turn in 0..places.size + rng.below(25) {
    (i, j) = places[if turn < places.size { turn } else { rng.below(places.size) }]
    cells[i][j] = any_extreme(edit rng)
    a = if rng.below(2) == 0 {
      a.with_entry(i, j, cells[i][j], no_limit)
    } else {
      a.transposed().with_entry(j, i, cells[i][j], no_limit).transposed()
    }
  }

  expect has_entries(a, cells)
  for (i, j) in places {
    cells[i][j] = 50.0 * rng.normal()
    a = a.with_entry(i, j, cells[i][j], no_limit)
    straight = straight.with_entry(i, j, cells[i][j], no_limit)
  }

  expect has_entries(a, cells) and a.stored() <= straight.stored()
  expect solution(a, 255) is not none or solution(straight, 255) is none
}

test "entries that are changed again are as if they'd been changed straight away" (seed: u64) {
  repeatedly(seed, check_changed_again)
}

test "an exact matrix grows no more than if they had been, either" (seed: u64) {
  repeatedly(seed, (edit rng) => {
    given = sample<Wide>(18, 18, rng.below(3), edit rng)
    (first, second) = (any_place(given.matrix, edit rng), any_place(given.matrix, edit rng))
    var a = given
    for value in 1000..1012 {
      (i, j) = if value % 2 == 0 { first } else { second }
      a = a.with_entry(i, j, Wide.new(value))
    }

    straight = given
      .with_entry(first.0, first.1, Wide.new(1010))
      .with_entry(second.0, second.1, Wide.new(1011))
    expect a.agrees() and a.matrix.stored() <= straight.matrix.stored()
  })
}

// Some form that has an extreme entry at that place, which no change put there.
fn with_built_in(given: Matrix<F64>, i: Int, j: Int, huge: F64, edit rng: Rng) -> Matrix<F64> {
  size = given.rows()
  u = List.filled_by(size, k => if k == i { huge } else { F64(rng.below(2)) })
  v = List.filled_by(size, k => if k == j { 1.0 } else { 0.0 })
  scales = Matrix.diagonal(List.filled_by(size, k => if k == j { huge } else { 1.0 }))
  match rng.below(4) {
    0 => given.plus(Matrix.low_rank([u], [v]), no_limit)
    1 => given.times(scales, no_limit)
    2 => Matrix.kronecker(Matrix<F64>.identity(1), scales).plus(given, no_limit)
    else => {
      everywhere = Matrix.low_rank([u], [List.filled(size, 1.0)])
      given.plus(everywhere, no_limit).minus(Matrix.low_rank([u], [v.map(x => 1.0 - x)]), no_limit)
    }
  }
}

fn check_built_in(edit rng: Rng) {
  given = sample<F64>(12, 12, rng.below(3), edit rng).matrix
  (i, j) = any_place(given, edit rng)
  a = with_built_in(given, i, j, any_extreme(edit rng), edit rng)
  value = [0.0, 3.0, 4.1, 1e-17, F64.infinity(), nan][rng.below(6)]
  changed = a.with_entry(i, j, value, no_limit) catch TooLarge(blocked) {
    expect blocked.operation is :change and blocked.needed > blocked.limit
    return
  }

  row = List.filled_by(12, k => if k == j { value } else { a.at(i, k, no_limit) })
  largest = row.filter(x => x.is_finite()).map(x => x.abs()).max() else 0.0
  expect is_like(changed.at(i, j, no_limit), value, 1e-7 * largest)
  expect changed.stored() <= a.stored() + 24
}

test "whatever was built in, a changed entry has its value or the change is refused" (seed: u64) {
  repeatedly(seed, check_built_in)
}

test "a part that's made a diagonal in vain doesn't raise the bound on growth" {
  repeatedly(17589346920946068464, check_built_in)
}

test "an infinity or a NaN stays in its own entry, and is passed on by a solution" {
  (value, ones) = (each(F64.infinity(), nan), List.filled(144, 1.0))
  a = each(grid(12), Matrix.diagonal(ones)).with_entry(78, 80, value, 6000)
  for (image, at) in [(a.apply(ones, 6000), 78), (a.transposed().apply(ones, 6000), 80)] {
    expect is_like(image[at], value, 0.0) and image.count(x => x.is_finite()) == 143
  }

  expect a.solve(ones, 6000)[78].is_nan()
}

fn with_huge_corner(huge: F64) -> Matrix<F64> {
  pattern = Matrix.dense([[huge, 1.0], [0.0, 1.0]].map(row => row.list()))
  Matrix.kronecker(pattern, Matrix<F64>.identity(6))
}

test "a change is refused if the entry would read right, but drown its row in a product" {
  value = each(0.0, 3.0)
  refusal = "{with_huge_corner(1e15).with_entry(0, 0, value, 1000)}" catch problem { "{problem}" }
  expect refusal
    == "the change is blocked: writing the matrix out, since a difference would lose the value, "
      + "needs 144 numbers, and a change may only make it 29"
}

test "a value is taken if it keeps half of the digits of its row" {
  (huge, value) = each((1e7, 4.1), (1e7, 0.0), (4.0, 1e-17), (1e15, 1e9))
  changed = with_huge_corner(huge).with_entry(0, 0, value, 1000)
  expect is_like(changed.at(0, 0, 1000), value, 1e-8 * max(value, 1.0))
}

test "a matrix that's nearly full is written out to keep a value" {
  huge = each(1e18, F64.infinity())
  a = Matrix.low_rank([[1.0, 1.0].list()], [[huge, 3.0].list()])
  expect a.with_entry(0, 0, 4.1, 100).to_rows(100) == [[4.1, 3.0], [huge, 3.0]]
}

test "an identity that's a block or a term becomes a diagonal, if that keeps a value" {
  one = Matrix<F64>.identity(20)
  a = each(Matrix.block_diagonal([one, one]), one.with_entry(0, 1, 5.0, 100))
  changed = a.with_entry(3, 3, 1e-17, 100)
  expect changed.at(3, 3, 1) == 1e-17 and changed.stored() == a.stored() + 19
}

test "an entry is changed again after many others, and inside a larger matrix" {
  (limit, penalty) = (20_000, each(1e18, nan))
  var a = grid(12).with_entry(78, 78, penalty, limit), straight = grid(12)
  for i in 0..20 {
    a = a.with_entry(i, i, 5.0, limit)
    straight = straight.with_entry(i, i, 5.0, limit)
  }

  expected = solution(straight.with_entry(78, 78, 4.1, limit), limit) else panic("it's solved")
  expect solution(a.with_entry(78, 78, 4.1, limit), limit) == expected

  larger = Matrix.block_diagonal([a, Matrix<F64>.identity(1)]).with_entry(78, 78, 4.1, limit)
  expect solution(larger, limit) is some(x) and has_digits(x[78], expected[78])
}

// From 1,024 rows on, a correction's vectors are shared and not copied.
test "a long matrix's corrections are replaced in any order, whichever way round it is" {
  (size, limit) = (1100, 30_000)
  ones = List.filled(size, 1.0)
  given = Matrix.diagonal(ones).plus(Matrix.low_rank([ones], [ones.map(x => x / 2000.0)]), limit)
  places = [(0, 1), (size - 1, 0), (5, size - 1)]
  var a = given, straight = given
  for (i, j) in places {
    a = a.with_entry(i, j, 1e18, limit)
    straight = straight.with_entry(i, j, 0.0, limit)
  }

  (first, is_transposed) = (each(0..3), each(false, true))
  for (i, j) in places[first..] + places[..first] {
    a = if is_transposed {
      a.transposed().with_entry(j, i, 0.0, limit).transposed()
    } else {
      a.with_entry(i, j, 0.0, limit)
    }
  }

  expect a.stored() == straight.stored()
  expected = straight.solve(ones, limit)
  for i, found in a.solve(ones, limit) { expect has_digits(found, expected[i]) }
}
