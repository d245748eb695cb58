// Brings a matrix of floats to its real Schur form, by Francis's QR algorithm.
//
// The basis is orthogonal, so no digits are lost however the eigenvalues repeat or cluster. The
// blocks on the diagonal have one or two rows. Both kinds of float are worked in 64 bits.

import ../scalar { Field }
import ./budget { Budget }
import ./fast/measuring { largest }
import ./fast/panels { Span }
import ./grid { Grid }
import ./krylov { Similar, Triangle }
import ./problems { TooLarge }
import ./vectors { add_multiple, dot_product, multiple, subtract_multiple }

// How long the iteration takes depends on the numbers, so a dry run is charged this ceiling, at
// which a real one gives up. A drawn matrix needs about 25n³.
fn allowance(n: Size) -> i128 { i128(n * n) * (120 * n + 3000) }

// Returns none if the iteration gives up. A dry run finds no blocks.
pub fn schur_form<T: Field>(f: Grid<T>, edit budget: Budget) -> Similar<T>? fails TooLarge {
  require T.has_machine_twin, f.rows == f.columns > 0

  n = f.rows
  var basis_rows = List<F64>(), blocks: List<Span>? = some([]), operations = allowance(n)
  grid = Grid.build(n, n, "iterating in", 0, edit budget, () => {
    var work = Work.of(n, to_reals(f))
    work.make_hessenberg()
    blocks = work.iterate()
    (basis_rows, operations) = (work.basis_rows.take(), work.operations)
    from_reals<T>(multiple(work.scale, work.entries))
  })

  budget.charge(operations)
  basis_inverse = Grid.build(n, n, "filling", 0, edit budget, () => from_reals<T>(basis_rows))
  triangle = Triangle { grid, blocks: try blocks }
  Similar { basis: basis_inverse.transposed(), triangle, basis_inverse }
}

fn to_reals<T: Field>(grid: Grid<T>) -> List<F64> {
  twins = T.into_machine_twins(List.filled_by(grid.rows, i => grid.row(i)).flatten())
  twins.map(twin => twin.as_real())
}

fn from_reals<T: Field>(reals: [F64]) -> List<T> {
  T.from_machine_twins(reals.map(real => T.MachineTwin.from_real(real)))
}

// The matrix is divided by `scale`, so that no square overflows. An entry no larger than `noise`
// can be dropped, and so can any beside a NaN or an infinity, which end up all down the diagonal.
type Work {
  n: Size,
  entries: List<F64>,
  basis_rows: List<F64>,
  scale: F64,
  noise: F64,
  operations: i128,
}

const exponent_bits: u64 = 0x7ff << 52

fn Work.of(n: Size, given: [F64]) -> Work {
  scale = F64.from_bits(max(largest(given).bits() & exponent_bits, 1 << 52))
  entries = given.map(entry => entry / scale)
  Work {
    n,
    basis_rows: List.filled_by(n * n, at => F64(Int(at / n == at % n))),
    scale,
    noise: F64.epsilon() * dot_product(entries, entries).sqrt(),
    entries,
    operations: 4 * n * n,
  }
}

inline fn Work.at(self, row: Int, column: Int) -> F64 { @entries[row * @n + column] }

// The identity less `weight` times the vector's outer product. It takes the column that it was made
// from to `image`, followed by zeros.
data Reflection { vector: List<F64>, weight: F64, image: F64 }

// Returns none if all but the first entry are too small to need clearing.
fn Reflection.of(column: [F64], negligible: F64) -> Reflection? {
  if not column[1..].any(entry => entry.abs() > negligible) { return none }

  scale = largest(column)
  var vector = column.map(entry => entry / scale)
  length = dot_product(vector, vector).sqrt()
  image = if vector[0] < 0.0 { length } else { -length }
  vector[0] -= image
  Reflection { weight: -1.0 / (image * vector[0]), vector, image: image * scale }
}

// Reflects the rows from `first` on, in the columns from `from` on.
fn Reflection.on_rows(self, edit entries: [F64], n: Size, first: Size, from: Size) {
  var sums = multiple(@vector[0], entries.chunk(first, n)[from..])
  for i in 1..@vector.size {
    add_multiple(edit sums, @vector[i], entries.chunk(first + i, n)[from..])
  }

  for i, v in @vector {
    subtract_multiple(edit entries.chunk(first + i, n)[from..], @weight * v, sums)
  }
}

// Reflects the columns from `first` on, in that many rows.
fn Reflection.on_columns(self, edit entries: [F64], n: Size, first: Size, rows: Size) {
  for i in 0..rows {
    edit row = entries[i * n + first..][..@vector.size]
    subtract_multiple(edit row, @weight * dot_product(row, @vector), @vector)
  }
}

// The most that it takes to make a reflection of this size, and to apply it to that many lines.
fn reflection_cost(size: Size, lines: Int) -> i128 { i128(size) * (4 * lines + 10) }

// Changes the basis from `first` on. The rows from `end` on have zeros in those columns, and the
// column before them is the caller's to set.
fn Work.reflect(edit self, reflection: Reflection, first: Size, end: Size) {
  reflection.on_rows(edit @entries, @n, first, first)
  reflection.on_columns(edit @entries, @n, first, end)
  reflection.on_rows(edit @basis_rows, @n, first, 0)
  @operations += reflection_cost(reflection.vector.size, 2 * @n - first + end)
}

// Clears all but the first of `count` entries below the diagonal in a column.
fn Work.clear_below(edit self, column: Size, count: Size, end: Size, negligible: F64) {
  first = column + 1
  if Reflection.of(List.filled_by(count, i => @at(first + i, column)), negligible) is some(found) {
    @reflect(found, first, end)
    @entries[first * @n + column] = found.image
  }

  for i in 1..count { @entries[(first + i) * @n + column] = 0.0 }
}

// Leaves only zeros below the entries that are just under the diagonal.
fn Work.make_hessenberg(edit self) {
  for column in 0..@n - 2 { @clear_below(column, @n - column - 1, @n, @noise / F64(@n)) }
}

// Sweeps the lowest block that has over two rows, until there's none. Returns the blocks.
fn Work.iterate(edit self) -> List<Span>? {
  var blocks = List<Span>(), end = @n, sweeps = 0
  while end > 0 {
    var first = end - 1
    while first > 0 and @at(first, first - 1).abs() > @noise { first -= 1 }
    if first > 0 { @entries[first * @n + first - 1] = 0.0 }

    if end - first <= 2 {
      blocks.push(Span { first, count: end - first })
      (end, sweeps) = (first, 0)
      continue
    }

    if @operations + (end - first) * reflection_cost(3, 2 * @n + 4) > allowance(@n) { return none }
    sweeps += 1
    @sweep(first, end, @shifts(end, sweeps))
  }

  blocks.reversed()
}

// The two roots of (x - center)² + spread, which are guesses at eigenvalues.
data Shifts { center: F64, spread: F64 }

// These are the eigenvalues of the last two rows, or the nearer one twice if they're real. Some
// matrices, such as a cycle, make no progress that way, so every tenth guess is arbitrary.
fn Work.shifts(self, end: Size, sweeps: Int) -> Shifts {
  last = end - 1
  if sweeps % 10 == 0 {
    size = @at(last, last - 1).abs() + @at(last - 1, last - 2).abs()
    return Shifts { center: @at(last, last) + 0.75 * size, spread: 0.4375 * size * size }
  }

  half_gap = (@at(last - 1, last - 1) - @at(last, last)) / 2.0
  spread = -(half_gap * half_gap + @at(last, last - 1) * @at(last - 1, last))
  if spread > 0.0 { return Shifts { center: @at(last, last) + half_gap, spread } }

  root = if half_gap < 0.0 { (-spread).sqrt() } else { -(-spread).sqrt() }
  Shifts { center: @at(last, last) + (half_gap + root), spread: 0.0 }
}

// Makes a bulge at the block's top, as a step of QR with each shift would, and chases it out.
fn Work.sweep(edit self, first: Size, end: Size, shifts: Shifts) {
  (top, below) = (@at(first, first) - shifts.center, @at(first + 1, first))
  start = [
    (top * top + shifts.spread) / below + @at(first, first + 1),
    top + (@at(first + 1, first + 1) - shifts.center),
    @at(first + 2, first + 1),
  ]

  @reflect(
    Reflection.of(start, 0.0) else panic("the block has no zero below its diagonal"),
    first,
    min(first + 4, end),
  )
  for column in first..end - 2 {
    @clear_below(column, min(3, end - column - 1), min(column + 5, end), 0.0)
  }
}
