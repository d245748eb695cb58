# Notes

## Open questions about the spec
- Some of README.md's known limits fall short of rules 4 and 8, such as the rotation of four diagonal blocks and the weakly coupled oscillators. Should the code be mended, or the rules narrowed? Until the owner says, the rules stand, and those calls are blocked by name.

## Rules that must always hold
1. With exact scalars, every result equals the one that full matrices would give, an entry that I read included. A matrix is called singular only if it is.
2. Nothing is expanded beyond my size limit, and a call that's refused tells me which operation blocked it.
3. A chain that's answered is grouped in the order with the lowest estimated cost, but accuracy outranks that. A float chain in which digits cancel is probed whole, and multiplied again from the right if it fails or if the factors that had to be kept apart don't fit. `grouping` and the estimate always give the cheapest order.
4. My matrices stay compact: a diagonal plus a small correction, a block matrix or a Kronecker product with a million rows is added, multiplied, inverted and solved without being written out. A block tridiagonal is solved, and its determinant found, within 20 times the numbers that it holds, if its blocks are square, of one size, and all diagonal or all dense, and each pivot down its diagonal is usable.
5. The cost that I'm told beforehand is the work that's then done, and an estimate is blocked exactly when its call is, in the same words. That's so unless a pivot turns out to be unusable, an eigenvalue repeats, or digits cancel in a float product or change. For a float sum of two Kronecker products the cost is a ceiling, and on drawn dense factors of 100 rows or more the work is at least a tenth of it.
6. With floats, a well-conditioned problem doesn't get a wrong answer and isn't called singular, in any form or units. Its solution, inverse and determinant keep about half of the digits, or the call is blocked. A product keeps about half of the digits wherever applying its factors in turn does.
7. No chain or depth of nesting ends my program. I get an answer, or I'm told what blocked it.
8. A⊗B + C⊗D is solved and inverted, and its determinant found, within a limit of 20(m² + n²), if one of the m by m A and C is invertible, and so is one of the n by n B and D. With floats those two have to be well-conditioned. If A is a diagonal or an identity, 2mn² is also enough for A⊗B plus a diagonal or another such product.
9. A limit that lets me apply a matrix lets me read an entry. Diagonal, dense, low-rank, block and Kronecker forms, and sums of them, are read without making a vector.
10. A change gives a new matrix that has my value in that entry, whatever was there before, or is refused by name. With exact scalars it differs from the original in that entry alone, and a float keeps about half of the digits of the largest entry that its row then has. Changing an entry again gives the answers that changing it straight to the last value would, within the same limit, whatever I changed in between. The limits in rule 11 don't excuse this.
11. A changed matrix grows by no more numbers than its rows plus its columns. A dense matrix, or a diagonal one that's changed on its diagonal, doesn't grow at all, even as a block or a term of a sum. It can be solved wherever the original with a rank-1 correction can be, if the limit has room for the part that was changed. That has three limits: only its last 16 changes in place are remembered, uncounted; only the outermost matrix's are used; and a computed result may lose them.

## Other rules that a user would notice
### Limits and costs
- The limit counts a call's result too. The partial sums of one long product count as one array, a part that appears twice counts twice, and an entry that's read counts as one number.
- Building and transposing take no limit. Their room grows only with the numbers that the caller gave, plus a little for each appearance of a block. `low_rank` keeps long vectors without copying them, if the caller doesn't use them again.
- A cost counts additions, subtractions, multiplications and divisions of scalars, as one each. For floats that includes the probes, one round of refinement and reading a changed entry back, but not comparisons or the rescaling that keeps a determinant in range.
- The vector code may pad short vectors, find many modular reciprocals from one, and work some quotients out again. Above an estimate's `largest` it may use larger working arrays, and if the limit is too low for those, the call is slower.
- When a fixed bound blocks a call, `TooLarge`'s `needed` and `limit` refer to that bound, and its step names "the search for an order" or "nesting its parts". If a change is blocked by its bound on growth, `limit` is at most that bound.
- A Kronecker product, two rows and columns of blocks, or a sum or product that's kept as a list is one level deeper than its deepest part. A call stops lining deep matrices up once it holds a million copied levels.

### Forms and chains
- A computed matrix is written out in full once that takes less room than its structure.
- A tall dense matrix times a wide one is kept as a low-rank matrix if that's smaller, at no cost. So a chain's cheapest order can differ from the textbook's for full matrices.
- Blocks over 4x4 are shared and not packed if most of them repeat earlier ones. A block is a repeat if an earlier one has the same entries, even if it was built separately.
- A chain's cost is that of building its product, and not of using it afterward. Neither the estimate nor the limit counts the search for its order.
- Among groupings that cost the same, the one with the smallest result wins. If none fits the limit, the failure names the step that came closest.
- A product of no matrices is refused.

### Solving
- A singular matrix's determinant is zero, as soon as one factor turns out to be singular. An empty matrix's is 1.
- A block matrix that fits the limit is written out once looking for a pivot has cost as much as solving it in full.
- In a sum of two Kronecker products, the factors can be of any form, and a multiple of the identity counts as a term. The sum and its inverse both serve under a correction, as a block and as a factor. Inverting that inverse costs nothing.
- One way of solving is chosen for all such sums in a matrix that it fits: the one that gives the whole call the lowest estimate, writing out included. If no way fits a sum, the failure names the one that came closest.

### Floats
- A shortcut is dropped if its probe loses more than half of the digits, or far fewer if the limit lets the matrix be written out. Elimination exchanges columns as well as rows if its entries grow.
- A solution that's blocked because a shortcut only just failed its probe is tried again with more refinement, and answered if its own residual is small. So a matrix may be solved though its inverse and determinant are blocked.
- A matrix is singular only if a pivot comes out as exactly zero. If a weak main part, large corrections that cancel, or reducing a sum of two Kronecker products could have caused that, it's written out to make sure, or the call is blocked. A nearly singular one gives large numbers, and a NaN is passed on.
- A block matrix or low-rank sum that's more than half full, and isn't block triangular, is solved in full if the limit allows, since that rounds less.
- A product is probed if both sides hold sums of terms, and kept as a list of factors if merging them loses about half of the digits. One that's too large for a vector is probed block by block or factor by factor, and one that has no room for any probe is returned unchecked.
- A product's error is measured against each entry of its image, or against the average entry if that's larger. So an entry that's far below the average can keep fewer of its own digits.
- A product whose factors keep hardly any digits in turn, such as one that's zero but for rounding, is merged.

### One entry
- A product that's kept as a list, or the inverse of a sum of Kronecker products, is read by applying it to a unit vector of that part's own size.
- An identity that's changed on its diagonal becomes a diagonal, unless it's part of a larger matrix. A change that isn't in place adds its correction to the whole matrix, even if the value is the one that was there.
- A change first takes away any rank-1 term that goes into that entry alone, even one that I added by hand. If that term is in a block, its replacement goes there too.
- An infinity or a NaN that would take a correction is kept as a term of one number, so no other entry is touched.
- If a difference can't hold a float's value, a part such as an identity becomes a diagonal, or the matrix is written out, where rule 11 allows that. A change is also refused if the entry would read right, but its terms are so large that applying the matrix would lose well over half of that row's digits.
- If solving a matrix that was changed in place is blocked, it's tried as the matrix before its last change plus a correction, and so on back through the changes that it remembers, with 1 added to the correction's rank for each entry. Transposing it, or building it into a larger one, keeps those. For rule 10, it also remembers what the last 16 entries to be changed were at first.
