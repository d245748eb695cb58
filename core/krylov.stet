// Brings a matrix of exact scalars to block triangular form, with no need for its eigenvalues.
//
// The basis is v, Fv, F²v and so on. When the next vector depends on those before it, a block ends,
// and a new vector starts the next. So F takes each vector to the one after it, apart from the last
// of each block, and the blocks on the diagonal are companion matrices.

import ../scalar { Field, Scalar }
import ./apply { expand }
import ./budget { Budget }
import ./fast/panels { Span }
import ./form { Form }
import ./grid { Grid }
import ./lu { Lu }
import ./problems { Singular, TooLarge }
import ./vectors { multiple, unit_vector, update_start }

// A square grid that has only zeros below these blocks on its diagonal.
pub data Triangle<T: Scalar> { grid: Grid<T>, blocks: List<Span> }

// The matrix is the basis, times the triangle, times the basis's inverse.
pub data Similar<T: Scalar> { basis: Grid<T>, triangle: Triangle<T>, basis_inverse: Grid<T> }

// A dry run supposes that no pivot is zero, and so that there's one block.
pub fn companion_form<T: Field>(f: Grid<T>, edit budget: Budget) -> Similar<T> fails TooLarge {
  require f.rows == f.columns > 0

  n = f.rows
  var blocks = [Span.all(n)].list(), images = List<List<T>>()
  by_rows = Grid.build(n, n, "finding a basis in", basis_cost(n), edit budget, () => {
    found = chains_of(f)
    (blocks, images) = (found.blocks, found.images)
    found.vectors
  })

  basis = by_rows.transposed()
  lu = Lu.of(basis, edit budget) catch Singular(_) { panic("the vectors are independent") }
  last_images = Grid.tabulate(n, blocks.size, "filling", 0, edit budget, (i, k) => images[k][i])
  last_columns = lu.solve(last_images, edit budget)
  grid = Grid.tabulate(n, n, "filling", 0, edit budget, (i, j) => {
    k = blocks.partition_point(block => block.end() <= j)
    if j + 1 == blocks[k].end() { last_columns.at(i, k) } else { T.from_int(Int(i == j + 1)) }
  })

  basis_inverse = lu.solve(expand(Form<T>.unit(n), edit budget), edit budget)
  Similar { basis, triangle: Triangle { grid, blocks }, basis_inverse }
}

// Each vector is reduced by those before it, scaled, and multiplied by the matrix.
fn basis_cost(n: Size) -> i128 { i128(n) * (n * (n - 1) + (n + 1) + n * (2 * n - 1)) }

// The basis's vectors one after another, and the image of the last in each block.
data Chains<T: Field> { vectors: List<T>, blocks: List<Span>, images: List<List<T>> }

fn chains_of<T: Field>(f: Grid<T>) -> Chains<T> {
  n = f.rows
  columns = List.filled_by(n, j => f.transposed().row(j))
  var chains = Chains<T> { vectors: [], blocks: [], images: [] }, echelon = Echelon<T> {}

  // A first vector with no zeros gives a diagonal or block matrix one block, as a dense one has.
  var next = List.filled_by(n, i => T.from_int(i + 1))
  loop {
    first = echelon.rows.size
    while echelon.rows.size < n and echelon.admit(next) {
      chains.vectors.extend(next)
      next = image_of(columns, next)
    }

    chains.blocks.push(Span { first, count: echelon.rows.size - first })
    chains.images.push(next)
    if echelon.rows.size == n { return chains }
    next = echelon.outsider(n)
  }
}

fn image_of<T: Field>(columns: [List<T>], x: [T]) -> List<T> {
  var image = multiple(x[0], columns[0])
  for j in 1..x.size { update_start(edit image, :plus, x[j], columns[j]) }
  image
}

// Each row has a 1 at its pivot, where the rows after it have zeros.
type Echelon<T: Field> { rows: List<List<T>> = [], pivots: List<Size> = [] }

// Adds a vector, unless it depends on the rows.
fn Echelon.admit(edit self, vector: [T]) -> Bool {
  var rest = copy vector
  for at, pivot in @pivots { update_start(edit rest, :minus, copy rest[pivot], @rows[at]) }

  pivot = rest.find_where(entry => not entry.is_zero()) else return false
  @rows.push(multiple(T.from_int(1).div(rest[pivot]), rest))
  @pivots.push(pivot)
  true
}

// Returns a vector that doesn't depend on the rows, since it's zero at every pivot.
fn Echelon.outsider(self, size: Size) -> List<T> {
  var is_pivot = List.filled(size, false)
  for pivot in @pivots { is_pivot[pivot] = true }
  unit_vector<T>(size, is_pivot.find(false) else panic("there are fewer rows than columns"))
}
