// Compares the vector code with the general code, on matrices that are large enough to reach it.
// Every bit of every answer has to agree, and so does each estimate and each refusal.

import random
import ../modular { Modular }
import ../structured { Matrix }
import ./grids { by_entries }
import ./samples { any_place, no_limit }
import ./transcripts { Recorded, Source, Wrapped, at_an_entry, combining, solving }

type Family = oblong | square | updated | kronecker | blocks

fn any_pair<T: Recorded>(family: Family, edit source: Source) -> (Matrix<T>, Matrix<T>) {
  match family {
    :oblong => {
      inner = source.one_of([1, 3, 10, 128, 129, 700, 2100])
      a = source.dense<T>(source.one_of([1, 2, 10, 16, 33]), inner)
      (a, source.dense<T>(inner, source.one_of([1, 5, 15, 16, 32, 70])))
    }
    :square => {
      size = source.one_of([7, 16, 17, 32, 45])
      a = source.dense<T>(size, size)
      (a, source.dense<T>(size, size))
    }
    :updated => {
      size = source.one_of([40, 300, 1024, 1100, 2500])
      a = updated<T>(size, edit source)
      (a, updated<T>(size, edit source))
    }
    :blocks => {
      (size, count) = (source.one_of([1, 2, 2, 3, 5, 10]), source.one_of([32, 33, 64, 71]))
      a = blocks<T>(size, count, edit source)
      b = match source.rng.below(7) {
        0 => source.diagonal<T>(a.rows())
        1 => updated<T>(a.rows(), edit source)
        2 => blocks<T>(1, a.rows(), edit source)
        3 => source.dense<T>(a.rows(), 3)
        else => blocks<T>(size, count, edit source)
      }

      if source.rng.below(3) == 0 { (b, a) } else { (a, b) }
    }
    :kronecker => {
      sizes = [source.one_of([1, 2, 9]), source.one_of([3, 8]), source.one_of([5, 17, 33])]
      a = kronecker<T>(sizes, edit source)
      (
        a,
        if source.rng.below(2) == 0 {
          kronecker<T>(sizes, edit source)
        } else {
          updated<T>(a.rows(), edit source)
        },
      )
    }
  }
}

fn updated<T: Recorded>(size: Size, edit source: Source) -> Matrix<T> {
  base = if source.rng.below(5) == 0 { Matrix<T>.identity(size) } else { source.diagonal<T>(size) }
  correction = source.low_rank<T>(size, source.one_of([1, 1, 2, 3, 5, 10, 16]))
  source.either_way(
    if source.rng.below(2) == 0 {
      base.plus(correction, no_limit)
    } else {
      correction.plus(base, no_limit)
    }
  )
}

fn kronecker<T: Recorded>(sizes: [Int], edit source: Source) -> Matrix<T> {
  var product = source.dense<T>(sizes[0], sizes[0])
  for size in sizes[1..] {
    product = Matrix.kronecker(source.dense<T>(size, size), product)
  }

  product
}

// If one block is a diagonal, the others are batched only in the half that it isn't in.
fn blocks<T: Recorded>(size: Size, count: Size, edit source: Source) -> Matrix<T> {
  odd_one = source.rng.below(6 * count)
  parts = List.filled_by(count, at => if at == odd_one {
    source.diagonal<T>(size)
  } else {
    source.dense<T>(size, size)
  })

  source.either_way(Matrix.block_diagonal(parts))
}

fn transcript<T: Recorded>(family: Family, seed: u64) -> List<Text> {
  var source = Source { rng: random.new(seed), rarity: 1 }
  source.rarity = source.one_of([5, 300, 3000, 1 << 40, 1 << 40])
  (a, b) = any_pair<T>(family, edit source)
  stored = Int(a.stored())

  // None of these lets a long sum be written out, which would take minutes.
  limit = source.one_of([500_000, 500_000, 6 * stored, stored, source.rng.below(2 * stored)])
  whole = combining(a, b, limit) + solving(a, source.numbers<T>(a.columns()), limit)
  (row, column) = any_place(a, edit source.rng)
  whole + at_an_entry(a, row, column, limit)
}

fn compare<T: Recorded>(family: Family, seed: u64) {
  expect transcript<T>(family, seed) == transcript<Wrapped<T>>(family, seed)
}

type Number = double | single | mersenne | billion | seven | two | wide

fn compare_in(number: Number, family: Family, seed: u64) {
  match number {
    :double => compare<F64>(family, seed)
    :single => compare<F32>(family, seed)
    :mersenne => compare<Modular<2_147_483_647>>(family, seed)
    :billion => compare<Modular<1_431_655_777>>(family, seed)
    :seven => compare<Modular<7>>(family, seed)
    :two => compare<Modular<2>>(family, seed)
    :wide => compare<Modular<281_474_976_710_597>>(family, seed)
  }
}

test "the vector code agrees with the general code" (number: Number, family: Family, seed: u64) {
  set_time_limit(120s)
  compare_in(number, family, seed)
}

test "that holds for each family in each scalar" {
  set_time_limit(120s)
  number = each(Number.all)
  compare_in(number, each(Family.all), u64(Int(number)))
}

test "a batch's last pivot needn't have a reciprocal, if nothing is divided by it" {
  block = Matrix.dense([[1, 1], [1, 3]].map(row => row.map(n => Modular<6>.new(n))))
  expect Matrix.block_diagonal(List.filled(40, block)).determinant(no_limit).value == 4
}

// One block's last column doubles at each step of elimination.
fn with_growing_block<T: Recorded>(size: Size, count: Size) -> List<Text> {
  var source = Source { rng: random.new(1), rarity: 1 << 40 }
  var parts = List.filled_by(count, _ => source.dense<T>(size, size))
  parts[count - 1] = by_entries(size, (i, j) => {
    T.from_int(if i == j or j == size - 1 { 1 } else { -Int(j < i) })
  })

  solving(Matrix.block_diagonal(parts), source.numbers<T>(size * count), no_limit)
}

test "a column that grows is exchanged at the same step, in a batch or alone" {
  set_time_limit(120s)
  (size, count) = each((7, 33), (8, 33), (15, 33), (16, 33), (45, 1))
  expect with_growing_block<F64>(size, count) == with_growing_block<Wrapped<F64>>(size, count)
  expect with_growing_block<F32>(size, count) == with_growing_block<Wrapped<F32>>(size, count)
}

test "a long diagonal with a zero, a tiny entry or a NaN is still patched" {
  set_time_limit(120s)
  odd = each(0.0, 1e-20, 1e-5, 0.0 / 0.0)
  row = each(0, 1099)
  found = with_odd_entry<F64>(odd, row)
  expect found == with_odd_entry(Wrapped { number: odd }, row)
  expect found[5].contains("rank-3") == (odd < 1e-10)
}

fn with_odd_entry<T: Recorded>(odd: T, row: Size) -> List<Text> {
  var source = Source { rng: random.new(1), rarity: 1 << 40 }
  var entries = source.numbers<T>(1100)
  entries[row] = odd
  a = Matrix.diagonal(entries).plus(source.low_rank<T>(1100, 2), no_limit)
  solving(a, source.numbers<T>(1100), 100_000)
}

// Two large corrections cancel. Every entry is as weak as the next, so only the probe can object.
fn with_canceling_corrections<T: Recorded>() -> List<Text> {
  var source = Source { rng: random.new(1), rarity: 1 << 40 }
  large = source.low_rank<T>(1100, 1).scaled(T.from_int(1 << 40), no_limit)
  a = source.diagonal<T>(1100).plus(large, no_limit).minus(large, no_limit)
  solving(a, source.numbers<T>(1100), 100_000)
}

test "a long sum whose shortcut fails its probe is blocked, and not answered wrongly" {
  found = with_canceling_corrections<F64>()
  expect found == with_canceling_corrections<Wrapped<F64>>()
  for at in [3, 5, 7] {
    expect found[at].contains("since its main part can't be a pivot")
  }
}

fn long_sum_within<T: Recorded>(limit: Size) -> List<Text> {
  var source = Source { rng: random.new(1), rarity: 1 << 40 }
  a = source.diagonal<T>(3000).plus(source.low_rank<T>(3000, 2), no_limit)
  solving(a, source.numbers<T>(3000), limit)
}

// These fall on each side of the room that the passes need, that Z needs, and that the inverse
// does.
test "a long sum is refused as the general code refuses it, though the passes would fit" {
  limit = each(5119, 5120, 5999, 6000, 14_999, 15_000)
  expect long_sum_within<F64>(limit) == long_sum_within<Wrapped<F64>>(limit)
  expect long_sum_within<Modular<2_147_483_647>>(limit)
    == long_sum_within<Wrapped<Modular<2_147_483_647>>>(limit)
}

// The square of -1 is 1, and no product of remainders is larger before it's reduced.
fn adds_largest_products<p>(count: Size) -> Bool {
  a = Matrix.dense(List.filled(8, List.filled(count, Modular<p>.new(-1))))
  a.times(a.transposed(), no_limit).to_rows(64).flatten().all(entry => entry.value == count % p)
}

test "sums of the largest products are right for moduli around the vector code's bounds" {
  count = each(9, 131, 2051)
  expect adds_largest_products<3>(count)
  expect adds_largest_products<1_073_741_824>(count)
  expect adds_largest_products<1_431_655_777>(count)
  expect adds_largest_products<2_147_483_647>(count)
  expect adds_largest_products<2_147_483_648>(count)
}
