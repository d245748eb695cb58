# Notes

## Open questions about the spec
None.

## Rules that must always hold
1. With exact scalars, every result equals the one that full matrices would give. A matrix is called singular only if it is.
2. Nothing is expanded beyond my size limit, and a call that's refused tells me which operation blocked it.
3. A chain that's answered is grouped in the order with the lowest estimated cost, but accuracy outranks that. A float chain in which digits cancel is probed whole, and multiplied again from the right if it fails or if the factors that had to be kept apart don't fit. `grouping` and the estimate still give the cheapest order.
4. My matrices stay compact: a diagonal plus a small correction, a block matrix or a Kronecker product with a million rows is added, multiplied, inverted and solved without being written out.
5. The cost that I'm told beforehand is the work that's then done, unless a pivot turns out to be unusable or digits cancel in a float product or change. A repeated eigenvalue counts as an unusable pivot. For a float sum of two Kronecker products it's a ceiling, and on drawn dense factors of 100 rows or more the work is at least a tenth of it.
6. With floats, a well-conditioned problem doesn't get a wrong answer and isn't called singular, in any form or units. Its solution, inverse and determinant keep about half of the digits, or the call is blocked. A product keeps about half of the digits wherever applying its factors in turn does.
7. No chain or depth of nesting ends my program. I get an answer, or I'm told what blocked it.
8. A⊗B + C⊗D is solved and inverted, and its determinant found, within a limit of 20(m² + n²), if one of the m by m A and C is invertible, and so is one of the n by n B and D. With floats those two have to be well-conditioned. If A is a diagonal or an identity, 2mn² is also enough for A⊗B plus a diagonal or another such product. Rules 1, 2 and 6 hold for these sums.
9. With exact scalars, the entry that I read is the full matrix's. A limit that lets me apply the matrix is enough, and diagonal, dense, low-rank, block and Kronecker forms, and sums of them, are read without making a vector.
10. With exact scalars, a changed matrix differs from the original in that entry alone, and has my value there. The original stays as it was.
11. A changed matrix grows by no more numbers than its rows plus its columns. A dense matrix, or a diagonal one that's changed on its diagonal, doesn't grow at all, even as a block. It can be solved wherever the original with a rank-1 correction can be, if the limit has room for the part that was changed. That has three limits: only its last 16 changes in place are remembered, uncounted; only the outermost matrix's are used; and a computed result may lose them.
12. A changed entry has my value, whatever was there before, or the change is refused by name. A float keeps about half of the digits of the largest entry that its row then has. Changing an entry again gives the answers that changing it straight to the last value would, within the same limit, whatever I changed in between. The limits in rule 11 don't excuse this.
13. A block tridiagonal is solved, and its determinant found, within 20 times the numbers that it holds, if its blocks are square, of one size, and all diagonal or all dense, and each pivot down its diagonal is usable.

## Other rules that a user would notice
- The size limit counts the numbers in each matrix or working array that a call makes, the result included. The partial sums of one long product count as one array. It isn't a limit on the arrays' total, nor on the digits of an exact number.
- A cost counts additions, subtractions, multiplications and divisions of scalars, as one each. A chain's cost is that of building its product, and not of using it afterward.
- The vector code may carry those operations out in its own way. It pads short vectors, finds many modular reciprocals from one, and works some quotients out again where that's quicker than storing them.
- Building and transposing take no limit. Their room grows only with the numbers that the caller gave, plus a little for each appearance of a block.
- A block counts as repeated if an earlier one has the same entries, even if it was built separately.
- A computed matrix is written out in full once that takes less room than its structure.
- A tall dense matrix times a wide one is kept as a low-rank matrix if that's smaller, at no cost. So a chain's cheapest order can differ from the textbook's for full matrices.
- An estimate's `largest` is the room that the call needs. If the limit is higher, the vector code may use larger working arrays, and if it's too low for those, the call is slower.
- A part that appears twice counts twice toward the limit.
- Among groupings that cost the same, the one with the smallest result wins. If none fits the limit, the failure names the step that came closest.
- A singular matrix's determinant is zero, and an empty one's is 1. A product of no matrices is refused.
- A float matrix is singular only if a pivot comes out as exactly zero. If a weak main part or large corrections that cancel could have caused that, it's written out to make sure, or the call is blocked. A nearly singular one gives large numbers, and a NaN is passed on.
- A float sum of two Kronecker products is never called singular for a zero pivot in its reduced factors, which rounding could have made. It's written out to make sure, or the call is blocked.
- A float solution that's blocked because a shortcut only just failed its probe is tried again with more refinement, and answered if its own residual is small. So a matrix may be solved though its inverse and determinant are blocked.
- A float block matrix or low-rank sum that's more than half full, and isn't block triangular, is solved in full if the limit allows, since that rounds less.
- If a matrix holds several sums of two Kronecker products, one way of solving is chosen for all those that it fits: the one that gives the whole call the lowest estimate. If no way fits a sum, the failure names the one that came closest.
- A block matrix that fits the limit is written out once looking for a pivot has cost as much as solving it in full.
- A float product's error is measured against each entry of its image, or against the average entry if that's larger. So an entry that's far below the average can keep fewer of its own digits.
- A float product that has no room for any probe is returned unchecked.
- A sum of very deep matrices may stay a list of terms, and solving it is then blocked unless it can be written out.
- A float product whose factors keep hardly any digits in turn, such as one that's zero but for rounding, stays merged.
- Near the ends of a float's range, a shortcut can overflow on the way to a finite answer, and then gives an infinity or a NaN.
- For floats, an estimate counts the probes, one round of refinement and reading a changed entry back, but not comparisons or the rescaling that keeps a determinant in range.
- The entry that's read counts as one number, so a limit of 0 blocks every reading.
- A dense or diagonal part is changed in place in a term of a sum too. An identity that's changed on its diagonal becomes a diagonal, unless it's part of a larger matrix. Any other change adds a rank-1 correction to the whole matrix, even if the value is the one that was there.
- A change first takes away any rank-1 term that goes into that entry alone, even one that I added by hand. If that term is in a block, its replacement goes there too.
- An infinity or a NaN that would take a correction is kept as a term of one number, so no other entry is touched.
- If a difference can't hold a float's value, a part such as an identity becomes a diagonal, or the matrix is written out, where rule 11 allows that. A change is also refused if the entry would read right, but its terms are so large that applying the matrix would lose well over half of that row's digits.
- If solving a matrix that was changed in place is blocked, it's tried as the matrix before its last change plus a correction, and so on back through the changes that it remembers, with 1 added to the correction's rank for each entry. Transposing it, or building it into a larger one, keeps those. For rule 12, it also remembers what the last 16 entries to be changed were at first.
- A matrix has at most 2^56 rows and columns, which is the largest Size.
