import random { Rng }
import ../structured { BadShape, Matrix, TooLarge }
import ./samples { Sample, Wide, any_size, dense, diagonal, low_rank, no_limit, sample }

data Attempt { product: Matrix<Wide>, operations: i128 }

// Multiplies the chain in every possible grouping, and leaves out those that are blocked.
fn every_grouping(chain: [Matrix<Wide>], limit: Size) -> List<Attempt> {
  if chain.size == 1 { return [Attempt { product: chain[0], operations: 0 }] }

  var attempts = List<Attempt>()
  for split in 1..chain.size {
    rights = every_grouping(chain[split..], limit)
    for a in every_grouping(chain[..split], limit) {
      for b in rights {
        cost = a.product.estimate_times(b.product, limit) catch TooLarge(_) { continue }
        operations = a.operations + b.operations + cost.operations
        attempts.push(Attempt { product: a.product.times(b.product, limit), operations })
      }
    }
  }

  attempts
}

fn any_chain(edit rng: Rng) -> List<Sample<Wide>> {
  var columns = 12
  List.filled_by(1 + rng.below(6), _ => {
    rows = columns
    if rng.below(3) == 0 { columns = 1 + any_size(edit rng) }
    sample<Wide>(rows, columns, 1, edit rng)
  })
}

fn check_cheapest(chain: [Matrix<Wide>], limit: Size) -> Matrix<Wide>? {
  attempts = every_grouping(chain, limit).filter(attempt => attempt.product.stored() <= limit)
  best = attempts.map(attempt => (attempt.operations, attempt.product.stored())).min() else {
    expect Matrix.product(chain, limit) fails TooLarge { operation: :product, .. }
    return none
  }

  product = Matrix.product(chain, limit)
  expect (Matrix.estimate_product(chain, limit).operations, product.stored()) == best
  product
}

test "no grouping that fits the limit is cheaper, or as cheap and smaller" (seed: u64) {
  var rng = random.new(seed)
  samples = any_chain(edit rng)
  limit = if rng.below(2) == 0 { no_limit } else { rng.below(200) }
  product = check_cheapest(samples.map(each => each.matrix), limit) else return

  var full = samples[0].full
  for each in samples[1..] { full = full.times(each.full) }
  expect Sample { matrix: product, full }.agrees()
}

// The planner takes a packed batch and a tree of the same blocks for one structure.
fn packed_or_not(edit rng: Rng) -> Matrix<Wide> {
  parts = List.filled_by(34, _ => dense<Wide>(2, 2, edit rng).matrix)
  match rng.below(5) {
    0 => diagonal<Wide>(68, edit rng).matrix
    1 => diagonal<Wide>(68, edit rng).plus(low_rank<Wide>(68, 68, edit rng)).matrix
    2 => Matrix.block_diagonal([parts[..17], parts[17..]].map(half => Matrix.block_diagonal(half)))
    3 => Matrix.block_diagonal(parts).transposed()
    else => Matrix.block_diagonal(parts)
  }
}

test "that holds for chains of packed blocks too" (seed: u64) {
  var rng = random.new(seed)
  chain = List.filled_by(4, _ => packed_or_not(edit rng))
  _ = check_cheapest(chain, if rng.below(2) == 0 { no_limit } else { 100 + rng.below(700) })
}

test "a chain that ends in a vector is worked from the right" {
  var rng = random.new(1)
  square = dense<Wide>(10, 10, edit rng).matrix
  column = dense<Wide>(10, 1, edit rng).matrix
  expect Matrix.grouping([square, square, square, column], no_limit) == "(0 (1 (2 3)))"
  expect Matrix.grouping([column.transposed(), square, square], no_limit) == "((0 1) 2)"
}

test "structure decides the order when the shapes are all alike" {
  var rng = random.new(1)
  square = dense<Wide>(10, 10, edit rng).matrix
  d = diagonal<Wide>(10, edit rng).matrix
  expect Matrix.grouping([square, d, d], no_limit) == "(0 (1 2))"
  expect Matrix.grouping([d, d, square], no_limit) == "((0 1) 2)"
}

test "a blocked chain names the product that blocks it" {
  var rng = random.new(1)
  square = dense<Wide>(10, 10, edit rng).matrix
  expect Matrix.product([square, square, square], 99) fails TooLarge {
    operation: :product,
    step: "multiplying into a 10x10 array for factor 1 times factor 2",
    needed: 100,
    limit: 99,
  }
}

test "a chain has to have factors that meet" {
  expect Matrix<F64>.product([], no_limit) fails BadShape { .. }
  two = Matrix<F64>.identity(2)
  expect Matrix.product([two, two, Matrix<F64>.identity(3)], no_limit) fails BadShape { .. }
}

test "a search that's too long is refused by name, for the product, its estimate and its order" {
  chain = List.filled(2000, Matrix<Wide>.identity(3))
  refusals = [
    "{Matrix.product(chain, no_limit)}" catch problem { "{problem}" },
    "{Matrix.estimate_product(chain, no_limit)}" catch problem { "{problem}" },
    Matrix.grouping(chain, no_limit) catch problem { "{problem}" },
  ]

  for refusal in refusals {
    expect refusal
      == "the product is blocked: the search for an order needs more than its fixed bound of 5000000000 steps"
  }
}
