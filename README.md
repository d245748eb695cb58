# structured
This package is for matrices that are too large to write out, but have a simple structure. A matrix with a million rows may be a diagonal plus a low-rank correction, a layout of blocks, or a Kronecker product of small factors. The package keeps that structure as it adds, multiplies, inverts and solves, so such a matrix is often solved in a fraction of a second. It works with floats, fractions and modular numbers.

## Build and solve a matrix
Add the package to your program with `stet add PATH/TO/THIS/FOLDER local/structured`. This program solves a million equations.

```stet
import local/structured { Matrix }

fn main() {
  limit = 5_000_000  // No matrix or array may hold more numbers than this.
  ones = List.filled(1_000_000, 1.0)

  // The diagonal 1, 2, 3 and so on, plus a column of ones times a row of ones.
  d = Matrix.diagonal(List.filled_by(1_000_000, i => F64(i + 1)))
  a = d.plus(Matrix.low_rank([ones], [ones]), limit)

  Console.print("{a.estimate_solve(limit).operations}")  // 36999997
  Console.print(a.solve(ones, limit)[0].to_fixed(6))     // 0.064966
  Console.print("{a.inverse(limit)}")  // sum(diagonal 1000000, rank-1 1000000x1000000)
}
```

A matrix never changes, so each call returns a new one. An estimate tells you what a call will cost before you make it. Every call that computes takes a limit, and one that would need more room is *blocked*. It then fails with `TooLarge`, which names the operation and the step that didn't fit:

    the inverse is blocked: expanding sum(kronecker(dense 4x4, dense 5x5), diagonal 20), since no identity inverts it, needs 400 numbers, and the limit is 399

demo/main.stet goes on to Kronecker products and exact fractions, and the reference below lists every call.

## What is proved, and what is only tested
Sums and products of integer matrices are proved to be right. Inverses, solutions and determinants are only tested, and so is the accuracy of floats.

**These are proved** for calls that return. It isn't proved that a call succeeds, that it never panics, or that its recursions end.
- With `big.Integer`, the constructors, `to_rows`, `plus`, `minus`, `scaled`, `transposed`, `times`, `product`, `apply`, `at` and `with_entry` give what full matrices would, however the forms are nested. A call to `blocks` with no blocks isn't covered. core/form_entries.stet says what each form's entries are.
- `at` and `with_entry` fail with `BadShape` exactly if the row or the column is outside the matrix.
- The search for a chain's order finds the cheapest grouping that fits the limit, going by its own table of costs. It only fails if every grouping is blocked, or if it meets its fixed bound. It's only tested that the table is right, and that `product` and `grouping` use the order that was found.
- `stored()` is the number of entries in a matrix's parts, and those parts' shapes fit together. Its count for the inverse of a sum of Kronecker products isn't proved.
- `to_rows` fails if the full matrix has more entries than the limit, `apply` if its vector or its answer does, and `solve` if its vector does.
- The function that makes working arrays, outside the vector code, refuses any that's over the limit that it's given. It's only tested that every call gives it your limit, and makes no large array in another way.
- Modular sums, differences, products and single reciprocals are right for every modulus. So are the vector code's remainders, and its sums never overflow. Its way of finding many reciprocals at once is only tested.
- The vector code's loop for adding up many products gives what plain operations in order would, to the last bit, for `F64` and modulo 2,147,483,647 and 281,474,976,710,597. Feeding it the right numbers is only tested.

**These are checked on every call.**
- A sum, difference, multiple, product, inverse or changed matrix holds no more numbers than the limit, and no matrix is nested past the fixed bound. It's proved that no path skips these checks, but counting the levels is only tested.
- A float that's changed by a difference is read back, and the change is refused if it has lost its value.
- Each array that the vector code fills is within the limit, or else the call panics. Copies of a part of an array, and a few hundred numbers on the stack, aren't checked.

**The rest is only tested,** by the files in tests/.
- With fractions and modular numbers, every call gives what full matrices would, and a matrix is called singular only if it is. Random nested matrices are compared with a textbook model.
- Floats keep their accuracy with tiny pivots, with terms that cancel, in any units, and when entries grow in elimination. Ordinary float products are as compact as exact ones.
- An estimate equals the arithmetic that's then done, as counted by scalars that tally their work. A float's ceiling is only compared with the code's own count.
- A call is blocked exactly when and as its estimate is, if no pivot is zero. A limit never changes an exact answer.
- A product's cost depends only on the structures of its sides. Chains of up to six are compared with every grouping.
- The vector code gives the general code's answers to the last bit, with the same estimates and refusals.
- Each form stays compact with a million rows. Block tridiagonals, sums of two Kronecker products and changed matrices keep to the room that's promised below.
- Long chains, deep nesting, repeated blocks and the search for a pivot keep to their bounds on time, memory and stack.

## Known limits
The reference below says what repeated measures and packed blocks are.

**Some calls take far longer than you'd expect.**
- A higher limit can make a float solution far slower, since the matrix may then be written out. With 10,000 rows, one went from a moment to two minutes.
- Neither the limit nor an estimate counts an exact number's digits. With fractions, a tridiagonal of 500 dense blocks of 10x10 took two minutes, and 60 repeated measures of 50 rows took 47 s.
- Ranks never shrink, each `solve` factors the matrix again, and each change copies all of a packed block diagonal.
- Blocks that aren't packed are worked one at a time, as are those of a larger matrix that's being solved. For small blocks that's tens of times slower.

**Some calls need more room.**
- A matrix that no identity inverts, such as a Kronecker product of dense factors plus a diagonal, is blocked unless it can be written out. So is a rotation of four diagonal blocks whose angles go all the way round, and so is a singular Kronecker sum that a rank-1 term makes invertible.
- A block matrix is blocked if it tries a pivot that no identity inverts and that's too large to write out. A block tridiagonal's inverse isn't compact, and may be blocked too.
- The limit of 20(m² + n²) for a sum of two Kronecker products can fall short for a float factor with weakly coupled oscillators, or for inverting a sum whose low-rank factor holds more numbers than its full matrix. With a rounding scalar of your own, only repeated measures are solved without being written out.
- If a change in place spoils a pivot, the matrix is solved by taking changes back. Only the last 16 are remembered, only the outermost changed matrix's are used, and a computed result, such as a multiple, may lose them.
- The limit applies to each matrix or array, and not to their total. `stored()` isn't the memory that's held either, since it leaves out padding, remembered changes and the rest of an array that a part was cut from.

**An estimate works out no numbers.**
- It doesn't see zero or tiny pivots, repeated eigenvalues, or digits that cancel in a float product or change. A call that meets those may cost more or less, be blocked after all, or get through where its estimate was blocked.
- For a float sum of two Kronecker products it's a ceiling. Drawn dense factors of 100 rows or more take at least a tenth of it.

**Floats can lose digits.**
- A shortcut, such as Woodbury's identity, is checked on one or two probe vectors, which is a safeguard and not a guarantee. Sums aren't probed.
- An inverse may lose half of the digits. `solve` refines its answer, so prefer it.
- Near the ends of a float's range, a shortcut can overflow on the way to a finite answer, and give an infinity or a NaN.
- A change that's held as a difference can't cancel a huge or non-finite entry that was built in or computed. It's then blocked, unless another way fits its bound on growth.

**Some bounds are fixed,** so no limit raises them, and they're the same on every machine.
- The search for a chain's order gets 5 billion steps and 520 million bytes by its own rough count, which is a few seconds and about 500 MB. It reaches about 150 factors of mixed kinds, 200 dense ones of many shapes, 700 that are all alike, or 10 block matrices that are each cut in a different place. A longer chain is blocked, so multiply it with `times` or in pieces.
- A matrix can be nested 11,000 levels deep, which takes up to 56 MB of the default 64 MiB of stack. Building a deeper one fails with `BadShape`, and a call whose work would go deeper is blocked. Give `block_diagonal` all its blocks at once, since n blocks then add only about log₂ n levels.
- Two matrices that are nested about 1,400 levels deep from opposite ends aren't fully merged. Their sum or product is partly kept as a list, and solving a sum that's kept so is blocked unless it can be written out.
- A matrix has at most 2^56 rows and columns, and a modulus at most 48 bits.

## Reference
| To | Call |
|-|-|
| Build | `Matrix.diagonal(entries)`, `dense(rows)`, `low_rank(us, vs)`, `kronecker(pattern, tile)`, `kronecker_sum(a, b)` for A⊗I + I⊗B, `blocks(rows)`, `block_diagonal(blocks)`, `Matrix<T>.identity(n)`, `zero(rows, columns)`. Blocks and factors can be any matrices |
| Combine | `a.plus(b, limit)`, `minus`, `times`, `a.scaled(by, limit)`, `a.inverse(limit)`, `a.transposed()` |
| Multiply a chain | `Matrix.product(chain, limit)`. `Matrix.grouping(chain, limit)` shows its order, as in `(0 (1 2))` |
| Get numbers | `a.apply(x, limit)`, `a.solve(b, limit)`, `a.determinant(limit)`, `a.log_determinant(limit)` for floats, `a.to_rows(limit)` |
| Read or change one entry | `a.at(row, column, limit)`, `a.with_entry(row, column, value, limit)`. Rows and columns count from 0 |
| Ask the cost | `estimate_plus`, `estimate_minus`, `estimate_scaled`, `estimate_times`, `estimate_product`, `estimate_inverse`, `estimate_apply`, `estimate_solve`, `estimate_determinant`, `estimate_to_rows`, `estimate_at`, `estimate_with_entry` |
| Look | `a.rows()`, `a.columns()`, `a.stored()`, and `"{a}"` for its structure |

An estimate has the number of scalar `operations`, the result's `outline`, and `largest`, which is a limit that the call fits in. Besides `TooLarge`, a call can fail with `BadShape`, `Singular`, or `OutOfRange` for a determinant that doesn't fit a float. NOTES.md has the finer rules.

### Scalars
`F64` and `F32` work as they are. For exact answers, import `local/structured/rational { Rational }` or `local/structured/modular { Modular }`, as in `Rational(1, 3)` and `Modular<7>.new(3)`. `big.Integer` can do all that needs no division. For a type of your own, implement the traits in scalar.stet, as tests/other_scalars.tests does for complex numbers.

### What stays compact
| Form | Sums | Products | Inverse, solution and determinant |
|-|-|-|-|
| Diagonal | With diagonals and blocks | With diagonals and blocks | Entry by entry |
| Anything plus low rank | Ranks add | Ranks add | Woodbury's identity, if the main part is diagonal (zeros are allowed) or can itself be inverted |
| Blocks | Block by block, cut to line up | The same | Schur complements, if some block is invertible, and then the same for what's left |
| Kronecker | If the first or the last factor is shared | If the factors line up, from the first on | Factor by factor |
| Two Kronecker products, added | A multiple of the identity goes into A⊗I or I⊗B | No rule of their own | By reducing the factors |

Any other sum or product is kept as a list of its terms or factors, which is still cheap to apply. A product of square factors is inverted factor by factor. These limits are enough for three common problems:
- **A block tridiagonal** is solved, and its determinant found, within 20 times the numbers that it holds. Its blocks have to be square, of one size, and dense or diagonal, and its pivots have to be usable.
- **A⊗B + C⊗D** takes 20(m² + n²), where A and C are m by m, and B and D are n by n. That covers Poisson's equation and a covariance on a grid plus noise. One of A and C has to be invertible, and with floats well-conditioned, and so does one of B and D. The work grows as m³ + n³, and the inverse holds about 7(m² + n²) numbers at most.
- **Repeated measures** take 2mn². They are A⊗B plus a diagonal or another such product, where A is a diagonal or an identity.

`with_entry` changes a dense part, or a diagonal part's diagonal, in place in a copy, so the matrix doesn't grow. Any other entry takes a rank-1 correction, which a later change to that entry replaces.

### Speed
`F64`, `F32` and `Modular` use vector instructions and every core, and give the same bits on any number of cores. A modulus of 2^31 or more gets only the cores. These are milliseconds for a million rows, on four cores with AVX-512, in `F64` and then modulo 2,147,483,647.

| | Diagonal plus rank 10 | Three 100x100 Kronecker factors | 100,000 blocks of 10x10 |
|-|-|-|-|
| Plus its transpose | 1, 1 | under 1 | 7, 10 |
| Times its transpose | 55, 27 | under 1 | 6, 7 |
| Inverse | 43, 29 | under 1 | 7, 12 |
| Determinant | 18, 10 | under 1 | 6, 8 |
| Apply | 4, 5 | 4, 5 | 3, 3 |
| Solve | 22, 11 | 4, 6 | 3, 6 |

A block diagonal is that fast once it's *packed*, which takes at least 32 dense blocks of one size, up to 16x16. A sum of two Kronecker products on a 1,000 by 1,000 grid takes 2 to 16 s to solve or invert, and applying its inverse takes up to 1 s. To time your own machine, `stet build` bench/main.stet or bench/unusual.stet.
