# structured
Diagonal, low-rank, block and Kronecker matrices that stay compact through sums, products and inverses. A matrix with a million rows can be solved in a fraction of a second, you can ask what a call will cost before you make it, and nothing is expanded beyond the limit that you give.

Add it to your program with `stet add PATH/TO/THIS/FOLDER local/structured`.

```stet
import local/structured { Matrix }

fn main() {
  limit = 5_000_000  // No matrix or array may hold more numbers than this.
  ones = List.filled(1_000_000, 1.0)

  d = Matrix.diagonal(List.filled_by(1_000_000, i => F64(i + 1)))
  a = d.plus(Matrix.low_rank([ones], [ones]), limit)

  Console.print("{a.estimate_solve(limit).operations}")  // 36999997
  Console.print(a.solve(ones, limit)[0].to_fixed(6))     // 0.064966
  Console.print("{a.inverse(limit)}")  // sum(diagonal 1000000, rank-1 1000000x1000000)
}
```

demo/main.stet goes on to Kronecker products, a blocked call and exact fractions.

## Calls
| To | Call |
|-|-|
| Build | `Matrix.diagonal(entries)`, `dense(rows)`, `low_rank(us, vs)`, `kronecker(pattern, tile)`, `kronecker_sum(a, b)` for A⊗I + I⊗B, `blocks(rows)`, `block_diagonal(blocks)`, `Matrix<T>.identity(n)`, `zero(rows, columns)`. The parts of a block or Kronecker matrix can be any matrices |
| Combine | `a.plus(b, limit)`, `minus`, `times`, `a.scaled(by, limit)`, `a.inverse(limit)`, `a.transposed()` |
| Multiply a chain | `Matrix.product(chain, limit)`. `Matrix.grouping(chain, limit)` shows its order, as in `(0 (1 2))` |
| Get numbers | `a.apply(x, limit)`, `a.solve(b, limit)`, `a.determinant(limit)`, `a.log_determinant(limit)` for floats, `a.to_rows(limit)` |
| Read or change one entry | `a.at(row, column, limit)`, `a.with_entry(row, column, value, limit)` |
| Ask the cost | `estimate_plus`, `estimate_minus`, `estimate_scaled`, `estimate_times`, `estimate_product`, `estimate_inverse`, `estimate_apply`, `estimate_solve`, `estimate_determinant`, `estimate_to_rows`, `estimate_at`, `estimate_with_entry` |
| Look | `a.rows()`, `a.columns()`, `a.stored()`, and `"{a}"` for its structure |

An estimate has the number of scalar `operations`, the result's `outline`, and `largest`, which is a limit that the call fits in. If you allow more than that, the vector code may use larger working arrays, up to your limit.

An estimate is blocked exactly when its call is, and in the same words, with one exception. An estimate works out no numbers, so it doesn't see zero or tiny pivots, or digits that cancel in a float product or change. A call that meets those takes other steps, so it may cost more or less, be blocked after all, or get through where its estimate was blocked. For instance, a determinant is 0 as soon as one factor turns out to be singular, however large the ones after it are.

With floats, the work on a sum of two Kronecker products depends on its numbers, so **there the estimate is a ceiling.** Drawn dense factors of 100 rows or more take at least a tenth of it.

A call can fail with `BadShape`, `Singular`, `OutOfRange` (a determinant that doesn't fit a float) or `TooLarge`, which names the operation and its blocking step:

    the inverse is blocked: expanding sum(kronecker(dense 4x4, dense 5x5), diagonal 20), since no identity inverts it, needs 400 numbers, and the limit is 399

## Scalars
`F64` and `F32` work as they are. For exact answers, import `local/structured/rational { Rational }` or `local/structured/modular { Modular }`, as in `Rational(1, 3)` and `Modular<7>.new(3)`. A modulus can have up to 48 bits. `big.Integer` can do all that needs no division. For a type of your own, implement the traits in scalar.stet, as tests/other_scalars.tests does for complex numbers. One that rounds gives its `epsilon` and `magnitude` as a `Scalar`.

## What stays compact
| Form | Sums | Products | Inverse, solution and determinant |
|-|-|-|-|
| Diagonal | With diagonals and blocks | With diagonals and blocks | Entry by entry |
| Anything plus low rank | Ranks add | Ranks add | Woodbury's identity, if the main part is diagonal (zeros are allowed) or can itself be inverted |
| Blocks | Block by block, cut to line up | The same | Schur complements, if some block is invertible, and then the same for what's left. The call is blocked if it tries a block that's too large to write out and has no identity |
| Block tridiagonal | As blocks | As blocks | Solution and determinant row by row, as below. The inverse is found as for any blocks |
| Kronecker | If the first or the last factor is shared | If the factors line up, from the first on | Factor by factor |
| Two Kronecker products, added | A multiple of the identity goes into A⊗I or I⊗B | By reducing the factors, as below |

Any other sum or product is kept as a list of its terms or factors, which is still cheap to apply. A product of square factors is inverted factor by factor. What's left, such as a Kronecker product of dense factors plus a diagonal, has to be written out to be inverted, and so is blocked if that's over the limit.

**A block tridiagonal takes a limit of 20 times the numbers that it holds** to be solved or have its determinant found, and usually far less. Its blocks have to be square, of one size, and dense or diagonal, and each pivot down its diagonal has to be usable. Its inverse isn't compact, and may be blocked. With fractions, the digits grow with the number of blocks, and so does the time for each.

With floats, a shortcut is tried on a probe vector, and dropped if it loses more than half of the digits, or far fewer if the matrix is small and the limit lets it be written out. An inverse is probed in the same way. `solve` then refines its answer, so prefer it to `inverse`. Elimination exchanges columns as well as rows if its entries grow. Units don't matter, short of the ends of a float's range, and nor does how a correction's size is shared between its column and its row.

A product is probed if both sides hold sums of terms, which may cancel. If merging them loses about half of the digits that applying them in turn gives, they're kept as a list of factors, and the call is blocked only if that's over the limit. A chain in which digits cancel is also probed as a whole, and multiplied again from the right if it fails. A matrix that's too large for a vector is probed block by block, or factor by factor. Sums aren't probed.

## Sums of two Kronecker products
A covariance on a grid is A⊗B plus noise, and Poisson's and Sylvester's equations are A⊗I + I⊗B.

```stet
grid = Matrix.kronecker_sum(t, t)  // t is 1,000 by 1,000.
x = grid.solve(b, 40_000_000)
v = grid.inverse(40_000_000)       // inverse(sum(kronecker(…), kronecker(…)))
```

**A⊗B + C⊗D takes a limit of 20(m² + n²),** where A and C are m by m, and B and D are n by n. One of A and C has to be invertible, and so does one of B and D. With floats, those two have to be well-conditioned. The factors can be of any form, and a multiple of the identity counts as a term. The work grows as m³ + n³.

The inverse is a matrix like any other, which holds about 7(m² + n²) numbers at most. It keeps the reduced factors, so it's quick to apply, and it keeps the sum, so inverting it costs nothing. The sum and its inverse both serve under a low-rank correction, as a block and as a factor.

**Repeated measures take a limit of 2mn².** If A is a diagonal or an identity, then A⊗B plus a diagonal, or plus another such product, is solved as the block diagonal that it is.

If more than one way fits the limit, writing out included, the call takes the one with the lowest estimate.

- Every exact scalar that divides works. A factor whose eigenvalues repeat, as a low-rank one's do, can give zero pivots, and the work then differs from the estimate.
- `F64` and `F32` are reduced to Schur form, and probed like any other shortcut. If that fails, or a pivot is exactly zero, the sum is written out or the call is blocked.
- A rounding scalar of your own only gets repeated measures.

## One entry
```stet
variance = a.inverse(limit).at(0, 0, limit)  // Rows and columns count from 0.
mended = a.with_entry(7, 7, 2.5, limit)      // a stays as it was.
```

**Reading** makes no vector for diagonal, dense, low-rank, block and Kronecker forms, or sums of them, so a limit of 1 will do. A product that's kept as a list, or the inverse of a sum of Kronecker products, is applied to a unit vector of that part's own size. A limit that lets you apply the matrix is always enough.

**Changing** an entry of a dense part, or one on a diagonal part's diagonal, copies that part, and the matrix doesn't grow. That holds through blocks and the terms of a sum. Any other entry takes a rank-1 correction, which adds as many numbers as the matrix has rows and columns. An identity that's changed on its diagonal becomes a diagonal. The limit has to hold the whole result.

**Changing an entry again** replaces its correction, so the answers and the room are those of changing it straight to the last value, whatever you changed in between.

The result is solved wherever the original plus a rank-1 correction is, if the limit has room for the part that was changed. For that, a block matrix or a sum remembers what its last 16 changes in place replaced, which `stored()` doesn't count. If a call is blocked, say because a change made its only pivot singular, it takes them back one at a time, as corrections. So that promise has three limits: it only goes back 16 changes in place, only the outermost changed matrix's are used, and a computed result, such as a multiple, may lose them. Changing an entry again doesn't use those 16 up, since what the last 16 entries were at first is remembered too.

**A changed float has your value,** to about half of the digits of the largest entry that its row then has, and an infinity or a NaN stays in its own entry. A correction or a term of a sum holds a difference, which can't cancel a huge or non-finite entry that was built in or computed. If no other way fits the bound on growth, the change fails with `TooLarge`, whose `limit` is then at most that bound.

A row or column outside the matrix is a `BadShape`. A `TooLarge` names the operation `reading` or `change`.

## Fixed bounds
These are the same on every machine, and no limit raises them. When one blocks a call, `TooLarge`'s `needed` and `limit` refer to that bound.

**The search for a chain's order gets 5 billion steps and 520 million bytes,** by its own count, which is a few seconds and about 500 MB. It never settles for a dearer order. Past either bound, `product`, `estimate_product` and `grouping` all fail with `TooLarge`, whose step names "the search for an order". Multiply such a chain with `times`, or in shorter pieces. The search took 9 ms for 30 factors of mixed kinds. It reaches about 150 of those, 200 dense matrices of many shapes, 700 that are all alike, or 10 block matrices that are each cut in a different place. Neither the estimate nor the limit counts it.

**A matrix can be nested 11,000 levels deep.** A Kronecker product, two rows and columns of blocks, or a sum or product that's kept as a list is one level deeper than its deepest part. A layout of n blocks a side adds about log₂ n levels, so give `block_diagonal` all its blocks in one call if you can. Building a deeper matrix fails with `BadShape`. A call fails with `TooLarge`, at the step "nesting its parts", if its result or its work would be deeper, as when one matrix's levels begin where the other's end. That depth takes up to 56 MB of the 64 MiB of stack that a Stet program and its tasks get by default.

Lining up two deep matrices that are cut in different places copies their levels. Once a call holds a million such copies, which takes about 1,400 levels nested from opposite ends, it keeps the rest as a list of terms or factors.

## Speed
`F64`, `F32` and `Modular` use vector instructions and every core. Their answers are the same to the last bit on any number of cores. A modulus of 2^31 or more gets the cores but not the vectors, and any other scalar gets neither.

These are milliseconds for a million rows, on four cores with AVX-512, in `F64` and then modulo 2,147,483,647.

| | Diagonal plus rank 10 | Three 100x100 Kronecker factors | 100,000 blocks of 10x10 |
|-|-|-|-|
| Plus its transpose | 1, 1 | under 1 | 7, 10 |
| Times its transpose | 55, 27 | under 1 | 6, 7 |
| Inverse | 43, 29 | under 1 | 7, 12 |
| Determinant | 18, 10 | under 1 | 6, 8 |
| Apply | 4, 5 | 4, 5 | 3, 3 |
| Solve | 22, 11 | 4, 6 | 3, 6 |

A block diagonal is that fast if it has at least 32 dense blocks of one size, up to 16x16, which are then copied side by side. If they're over 4x4 and most of them repeat earlier ones, they're shared instead. Those and any other blocks are worked one at a time, as are those of a larger matrix that's being solved, which for small blocks is tens of times slower. `low_rank` keeps long vectors without copying them, if you don't use them again.

A sum of two Kronecker products on a 1,000 by 1,000 grid takes 2 to 16 s to solve or invert in `F64`, and about 3 s modulo 2,147,483,647, mostly on one core. Applying its inverse takes up to 1 s. Repeated measures with 100,000 blocks of 10x10 take about half a second.

To time your own machine, `stet build` bench/main.stet or bench/unusual.stet.

## What's proved, and what's only tested
**Proved.** These hold for calls that return. None of them says that a call succeeds, and none covers the numbers in an inverse, a solution or a determinant.
- With `big.Integer`, these calls give what full matrices would, however the forms are nested. With any other scalar, fractions and modular numbers included, that's only tested.
  - The constructors give the entries that were asked for, and `to_rows` reads them back. A call to `blocks` with no blocks isn't covered.
  - `plus`, `minus`, `scaled`, `transposed`, `times` and `apply` give the textbook's entries.
  - `product` gives the whole chain's product, however it's grouped.
  - `at` gives the full matrix's entry. `with_entry` gives your value at that entry, and the original's at every other.

  core/form_entries.stet says what each form's entries are.
- `at` and `with_entry` fail with `BadShape` exactly if the row or the column is outside the matrix.
- The search for a chain's order finds the cheapest grouping that fits the limit, going by its own table of costs. It only fails if every grouping is blocked, or if it meets its fixed bound. It's only tested that the table is right, and that `product` and `grouping` then use the order that was found. A float chain in which digits cancel may be multiplied in another order.
- `stored()` is the number of entries in a matrix's parts, and those parts' shapes fit together. It isn't the memory that's held: it leaves out the padding of packed blocks, the rest of an array that a part was cut from, and the entries that a changed matrix remembers. Its count for the inverse of a sum of Kronecker products isn't proved.
- `to_rows` fails if the full matrix has more entries than the limit, `apply` if its vector or its answer does, and `solve` if its vector does.
- The function that makes working arrays, outside the vector code, refuses any that's over the limit that it's given. It's only tested that every call gives it your limit, and makes no large array in another way.
- Adding, subtracting and multiplying modular numbers, and finding one reciprocal, are right for every modulus. So are the vector code's remainders, and its sums never overflow. Its way of finding many reciprocals at once is only tested.
- The vector code's loop for adding up many products gives what plain operations in order would, to the last bit. That's proved for `F64`, and modulo 2,147,483,647 and 281,474,976,710,597. Feeding it the right numbers is only tested.

**Checked on every call:**
- A sum, difference, multiple, product, inverse or changed matrix holds no more numbers than the limit, as `stored()` counts them, and no matrix is nested past the fixed bound. It's proved that no path skips these checks. Counting the levels is only tested.
- A float that's changed by a difference is read back, and the change is refused if it has lost its value.
- Each array that the vector code fills is within the limit. It's only let in if there's room, and would panic if that test were wrong, so tests/room.tests makes calls on both sides of each threshold. Copies of a part of an array, and a few hundred numbers on the stack, aren't checked.

**Only tested:**
- Exact inverses, solutions and determinants equal those of full matrices, as do the sums and products of fractions and modular numbers, and a matrix is called singular only if it is. Random nested matrices are compared with a textbook model.
- The vector code gives the general code's answers to the last bit, with the same estimates and refusals (tests/fast.tests).
- A product's cost depends only on the structures of its two sides, and the smallest result wins a tie. Chains of up to six are compared with every grouping.
- Estimates equal the arithmetic that's then done, with a float's probes and refinement. Scalars that tally their work count it, so they run the general code. A float's ceiling is only compared with the code's own count of its work (core/reducing.tests).
- Each call is blocked exactly when and as its estimate is, if no pivot is zero, and names its operation. A limit never changes an exact answer, and a call that fits its estimate's `largest` isn't refused.
- Float solutions, inverses and determinants keep their accuracy with tiny pivots at any scale and in any row (tests/tiny_pivots.tests), with corrections that cancel or are in any units (units.tests), and with entries that grow in elimination (growth.tests). The probe is one vector, so it's a safeguard and not a guarantee.
- Float products agree with their factors applied in turn, with terms that cancel to up to seven digits in each form, and ordinary ones are as compact as exact ones (tests/float_products.tests). Their probe is two vectors, so it's a safeguard too.
- Any layout of invertible diagonal blocks and zeros that's drawn is solved without being written out, and the search for a pivot costs at most a few eliminations for each level of nesting (tests/pivots.tests).
- Block tridiagonals are solved within a few times their own numbers, and give what full matrices would whatever their pivots are (tests/tridiagonals.tests). tests/large_blocks.stet runs one with a million rows.
- Each form stays compact with a million rows (tests/million_rows.stet).
- Sums of two Kronecker products, and their inverses, give what full matrices would within the limits above, also modulo 2 and 7, and with floats whose factors are weak or cancel (tests/two_products.tests, repeated_measures.tests, compact_inverses.tests and float_sums.tests). tests/large_sums.stet runs them with a million rows, and slow/large_sums.sh checks their times. None of this is proved, apart from the entries of `kronecker_sum`.
- Entries of fractions, modular numbers and compact inverses are read and changed as the full matrix's would be. A reading fits any limit that applying does, and a change keeps to its bounds on growth (tests/reading.tests and changing.tests). A changed matrix is solved and inverted wherever the original with corrections is (tests/changed_pivots.tests), within the limits above. Entries that are changed again, or that were huge or not finite, have their values (tests/changed_again.tests). tests/large_entries.stet runs both calls with a million rows.
- The search for an order is answered or refused within 600 MB and seconds, for eleven chains that each grow in another way (tests/long_chains.stet). Its count of steps and bytes is only an approximation of the real ones.
- Nine kinds of nesting are answered at 10,000 levels, and don't run out of stack at the bound (tests/nesting.tests).
- A block diagonal of repeated blocks takes about twice the numbers that it was given at most, and a few hundred bytes for each appearance (tests/repeated_blocks.tests).
- With fractions and a user's own scalars, calls on each form with 10,000 rows stay under 50 MB, so none makes a square array behind the limit's back (tests/memory.tests).

That the recursions end isn't proved, and nor is it that no call panics.
