import random { Rng }
import ../structured { BadShape, Matrix, TooLarge }
import ./samples { Sample, Wide, any_size, dense, diagonal, no_limit, sample }

data Attempt { product: Matrix<Wide>, operations: i128 }

// Multiplies the chain in every possible grouping, and leaves out those that are blocked.
fn every_grouping(chain: [Matrix<Wide>], limit: Size) -> List<Attempt> {
  if chain.size == 1 { return [Attempt { product: chain[0], operations: 0 }] }

  var attempts = List<Attempt>()
  for split in 1..chain.size {
    rights = every_grouping(chain[split..], limit)
    for a in every_grouping(chain[..split], limit) {
      for b in rights {
        cost = a.product.estimate_times(b.product, limit) catch TooLarge(_) { continue }
        operations = a.operations + b.operations + cost.operations
        attempts.push(Attempt { product: a.product.times(b.product, limit), operations })
      }
    }
  }

  attempts
}

fn any_chain(edit rng: Rng) -> List<Sample<Wide>> {
  var columns = 12
  List.filled_by(1 + rng.below(6), _ => {
    rows = columns
    if rng.below(3) == 0 { columns = 1 + any_size(edit rng) }
    sample<Wide>(rows, columns, 1, edit rng)
  })
}

test "no grouping that fits the limit is cheaper than the one that's chosen" (seed: u64) {
  var rng = random.new(seed)
  samples = any_chain(edit rng)
  chain = samples.map(each => each.matrix)
  limit = if rng.below(2) == 0 { no_limit } else { rng.below(200) }
  attempts = every_grouping(chain, limit).filter(attempt => attempt.product.stored() <= limit)
  cheapest = attempts.map(attempt => attempt.operations).min() else {
    expect Matrix.product(chain, limit) fails TooLarge { operation: :product, .. }
    return
  }

  expect Matrix.estimate_product(chain, limit).operations == cheapest

  var full = samples[0].full
  for each in samples[1..] { full = full.times(each.full) }
  expect Sample { matrix: Matrix.product(chain, limit), full }.agrees()
}

test "a chain that ends in a vector is worked from the right" {
  var rng = random.new(1)
  square = dense<Wide>(10, 10, edit rng).matrix
  column = dense<Wide>(10, 1, edit rng).matrix
  expect Matrix.grouping([square, square, square, column], no_limit) == "(0 (1 (2 3)))"
  expect Matrix.grouping([column.transposed(), square, square], no_limit) == "((0 1) 2)"
}

test "structure decides the order when the shapes are all alike" {
  var rng = random.new(1)
  square = dense<Wide>(10, 10, edit rng).matrix
  d = diagonal<Wide>(10, edit rng).matrix
  expect Matrix.grouping([square, d, d], no_limit) == "(0 (1 2))"
  expect Matrix.grouping([d, d, square], no_limit) == "((0 1) 2)"
}

test "a blocked chain names the product that blocks it" {
  var rng = random.new(1)
  square = dense<Wide>(10, 10, edit rng).matrix
  expect Matrix.product([square, square, square], 99) fails TooLarge {
    operation: :product,
    step: "multiplying into a 10x10 array for factor 1 times factor 2",
    needed: 100,
    limit: 99,
  }
}

test "a chain has to have factors that meet" {
  expect Matrix<F64>.product([], no_limit) fails BadShape { .. }
  two = Matrix<F64>.identity(2)
  expect Matrix.product([two, two, Matrix<F64>.identity(3)], no_limit) fails BadShape { .. }
}
