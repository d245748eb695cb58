# Reviews

## 2027-01-09, at fa71f27
**Tried,** with callers that aren't committed:
- 120,000 drawn nests of every form, with up to 132 rows, modulo 7 and 101 and in `F64` and `F32`. Each was changed, then read, solved, inverted and its determinant found under five limits, and compared with the written-out matrix. Floats were only compared if well-conditioned. Nothing differed.
- 120,000 more in `F64`, with low-rank vectors of very unequal sizes. One was blocked where a correction by hand wasn't, and one kept under six digits. Then single problems in other units, which gave bugs 1 and 2.
- Readings under the tightest limits that allow `apply`, estimates on 100,000 nests of huge identities and Kronecker products, a change about 10,800 levels down, and `F32` with a million rows. None was wrong or panicked.
- The gaps that README.md and NOTES.md name for changes, which gave bug 3 and the list at the end.

### Bugs
The first two use this matrix. Its condition number is under 4 for any `d`, which only sets its units.

```stet
limit = 20 * n
a = Matrix.diagonal(List.filled(n, d)).plus(Matrix.low_rank([ones], [List.filled(n, d / n)]), limit)
changed = a.with_entry(j, j + 1, d / 2, limit)
```

With `d` = 1, entry (j, j) of `changed`'s inverse is 0.99974944 for 1,000 rows, so for any other `d` it's that divided by `d`. "By hand" is `a` plus the unit column j times a row that has the difference at j + 1. With the difference in the column instead, a correction by hand fails just as `changed` does.

**1. A changed, well-conditioned float matrix gets wrong answers, with no warning.** Take `F32`, n = 1,000, d = 1e10 and j = 58.

| | Right | `changed` gave |
|-|-|-|
| `inverse(limit).at(58, 58, limit)` | 9.9975e-11 | 1.1204e-10, which is 12% off |
| Entry 58 of the solution for unit vector 58 | 9.9975e-11 | 9.8519e-11 |
| `log_determinant` | 23026.544 | 23026.430 |

The written-out matrix and the correction by hand both give the right column, and rule 6 in NOTES.md rules the other out. Over every j, the inverse's entry is up to 1.1% off at d = 1e9, and 0.2% at 1e8. In `F64` with d = 1e14 and j = 58, it's 9.997549e-15 and should be 9.997494e-15, so it keeps five digits, where the ticket's cases ask for seven.

**2. In other units, the same matrix can't be solved at all once it's changed.** Take `F64`, n = 1,000,000, d = 1e-12 and j = 0. Entry 0 of the solution for unit vector 0 should be 9.9999975e11. Under this limit `a` is solved, and the correction by hand gives that answer, so `changed` should too, by the ticket and by rules 4 and 11. But `solve`, `inverse` and `log_determinant` are all blocked: "expanding sum(diagonal 1000000, rank-2 1000000x1000000), since its main part can't be a pivot, needs 1000000000000 numbers". With 1,000 rows, the inverse is blocked for 358 of the 999 values of j at d = 1e-9, and for all of them at 1e15. In `F32` it's blocked for 961 at d = 1e-6.

**3. One harmless change blocks a matrix that has a changed block.** Use fractions and a limit of 100,000.
- B is the blocks [[a diagonal of 999 ones, a dense column of ones], [a dense row of ones, a 1x1 zero]], with (7, 7) changed to 0.
- M is the block diagonal of B and the dense [[2]]. Its determinant is −2, and it's solved and inverted.
- `M.with_entry(1000, 1000, 3)` leaves B alone, so its determinant is −3. M plus that rank-1 correction gives −3, and is solved and inverted.

The changed matrix's `determinant`, `solve` and `inverse` are all blocked: "since none of its blocks can be a pivot, needs 1000000 numbers". NOTES.md does say that only the outermost matrix's changes are used. But the ticket, README.md and rule 11 say that it's solved wherever the original with a correction is, and this takes only two changes.

### Known gaps, for the owner to decide
L is the Kronecker sum of two 30x30 second differences in `F64`, under a limit of 100,000.
- **A second change to a float entry can be lost without warning.** With L's (0, 0) changed to 1e16, as for a boundary penalty, and then to 5, it reads 4. After an infinity, changing it to 4 reads NaN. A change to 1e-17 reads 0.
- **Mending a large entry leaves a matrix that can't be solved.** With L's (0, 0) changed to 1e6 and then to 5, `solve`, `inverse` and `log_determinant` are blocked. Changed straight to 5, it's solved.
- **The 17th change can block a matrix.** B in bug 3 is solved after 15 more changes, of (10, 10) to (24, 24) to 2. Changing (25, 25) to 2 then blocks it, though that correction by hand gives the determinant −65,536. Rule 11 has no such exception. This goes with the open question in NOTES.md.
- **A multiple of a changed matrix can be blocked.** B is solved, and `B.scaled(2)` isn't. The ticket says that the result can be used like any other matrix.
- **An inverse's entry can keep only three digits.** Take B in `F64` with a million rows, the diagonal 1, 2, 3, 1, 2, 3 and so on, a limit of 30 million, and (7, 7) changed to 1e-15. Its inverse has 611,328.5 there, and should have 611,110.0, as `solve` finds.
- **A refusal can be slow.** Take the block diagonal of the 1,000 by 1,000 grid's Kronecker sum and a diagonal of 100. Under a limit of 6 million, its inverse is refused in 4 s. After 16 changes to the diagonal, the same refusal takes 37 s.
- **Each change copies all of a packed block diagonal.** 1,000 changes took 5 s with 100,000 blocks of 10x10, so one for each block would take about 8 minutes. With 50,000 blocks of 17x17, which aren't packed, they took 12 ms.

### What's called proved
In a scratch copy, `stet prove proved.stet` still passed with three slips: grouping every chain of three from the left, giving `determinant` a higher limit than its caller's, and adding in place of multiplying where the vector code finds many reciprocals from one. README.md's list of what's proved now leaves those jobs out.

## 2027-01-09, at 3b702d1
The last review looked at reading and changing an entry, so this one left those alone. No matrix below has been changed.

**Tried,** with callers that aren't committed:
- 15,000 drawn pairs of nests with 1,024 to 33,000 rows, in `F64`, `F32` and four moduli of up to 48 bits, under tight limits. The vector code's answers, estimates and refusals were the general code's, except where README.md says that a user's own rounding scalar is blocked. Exact solutions, inverses, products and determinants checked out.
- 180,000 exact sums of two Kronecker products with factors of any form, modulo 2, 3, 7 and 1,000,000,007, under rule 8's limit. None was wrong or blocked.
- 58,000 well-conditioned float sums of that kind, with 24 families of awkward factors, such as cycles, Jordan blocks and graded matrices, in several units. Where rule 8 covers them, none was wrong, and one family gave bug 7.
- 19,000 `F64` chains whose terms cancel, by `product` and by `times`. None was wrong or blocked.
- Block matrices from real problems, one problem under two limits, one matrix built in two ways, and infinities and NaNs. Those gave the other bugs. Nothing panicked.

### Bugs
**1. A well-conditioned float block matrix gets a solution with no right digit, or is called singular.** This is the usual system for a boundary-value problem in c steps. Its condition number is about 20 for each c below.

```stet
m = Matrix.dense([[-1.0, -0.25], [-0.25, -1.0]])
(id, z) = (Matrix<F64>.identity(2), Matrix<F64>.zero(2, 2))
a = Matrix.blocks(List.filled_by(c, i => List.filled_by(c, j => {
  if i == j or (i == 0 and j == c - 1) { id } else if i == j + 1 { m } else { z }
})))
x = List.filled_by(2 * c, i => F64(1 + i % 7))
a.solve(a.apply(x, 1_000_000), 1_000_000)  // Applying it is exact, so this should be x.
```

| | Right | It gave |
|-|-|-|
| The solution's last eight entries, for c = 170 | 4, 5, 6, 7, 1, 2, 3, 4 | −8, −8, −8, −8, −8, −8, 7, 0 |
| The solution, for c = 200 | x | `Singular` |
| The determinant, for c = 200 | 1.92794e19, as fractions give | 0 |

In `F32` it's called singular at c = 80. Its transpose is solved to the last digit or so. The written-out matrix fails just as the blocks do, and NOTES.md lets a zero pivot mean singular, so rule 6 may not strictly cover this. But these are wrong answers to an easy problem, with no warning.

**2. The float inverse of four diagonal blocks can be 5% off, with no warning.** Let W be the blocks [[D, 0.7], [−0.9, 0.6]], where each is a `diagonal` of n rows, and D has 2 throughout but for t at (j, j). Its condition number is under 6, and its inverse has 0.6 / (0.6t + 0.63) at (j, j).
- In `F32` with n = 1,000, t = 1e-6, j = 30 and a limit of 40,000, that's 0.95238, as the written-out matrix gives. `inverse` has 1 there, and a higher limit doesn't help. It's over 1% off for 25 of the 1,000 values of j.
- In `F64` with t = 1e-11 and j = 415, it has 0.95239258, and should have 0.95238095.

README.md calls the probe a safeguard and not a guarantee, but rule 6 rules this out. `solve` is right.

**3. The same matrix's inverse can be blocked, though it's compact.** Take W in `F64` with n = 500,000, t = 1e-10, j = 0 and a limit of 20 million. By rule 4 it should be four diagonals, as it is with t = 0 or with j = 1, and three of its blocks are good pivots. It's solved, but `inverse` says "since its compact inverse loses too many digits, needs 1000000000000 numbers". Drawn input does this too. Of six `F32` rotations [[cos, −sin], [sin, cos]], each with 10,000 angles from 0.8 to 2.3, one was blocked under a limit of 400,000.

**4. A block tridiagonal matrix can't be solved without room for much of its inverse.** Give `blocks` 1,000 by 1,000 blocks of 1,000 rows: diagonals of 4 on the diagonal, diagonals of −1 beside it, and zeros elsewhere. That's a million rows and under 3 million numbers, and every pivot is usable, so rule 4 and README.md's table say that it's solved. In `F64` with a limit of 100 million, `solve` and `log_determinant` are blocked: "needs 250000000 numbers". With dense blocks, the room is a quarter of the full matrix. So 500 by 500 blocks of 10x10, which hold 149,800 numbers, are blocked under a limit of 5 million.

**5. Raising the limit by 1 turns a millisecond into five minutes.** In `F64`, take the block diagonal of the diagonal [1e-7] and the identity of 9,999 rows, plus e eᵀ, where e is the first unit vector. That's the identity to seven digits. Solving for 0.3 throughout takes 1 ms under a limit of 99,999,999. Under 100,000,000 it took 292 s, on a busy machine, for the same answer to 15 digits. Both estimates say 369,997 operations. README.md only holds a shortcut to a stricter test "if the matrix is small", and this has 10,000 rows.

**6. Repeated measures with fractions take 200 times as long as their blocks.** Let T be the dense 50x50 second difference. Take the diagonal of 1 to 60 ⊗ T, plus the identity, and solve for all ones under a limit of 10 million. That took 87 s, on a busy machine. The same matrix as the `block_diagonal` of each kT + I takes 0.4 s, and README.md says that such a sum "is solved as the block diagonal that it is". With 30 blocks of 30 rows it's 1.4 s against 25 ms, and with 40 of 40 it's 8 s against 0.1 s. The slow way does have the lower estimate, 3.4 million operations against 5.2 million, which is README.md's rule for choosing.

**7. A Kronecker sum with weakly coupled oscillators is blocked.** In `F64`, A is dense 6x6, with 1, e, 1, e, 1 just above its diagonal, their negatives just below it, and zeros elsewhere. T is the 100x100 second difference. `kronecker_sum(A, T)` has a condition number of about 4, so by rule 8 a limit of 200,720 is enough, and solving for all ones gives −0.32456794 at entry 0. It does for e = 0, 1e-8 and 1e-11. For e = 1e-10, `solve`, `inverse` and `log_determinant` are blocked: "since reducing it loses too many digits, needs 360000 numbers". So is `solve` for 1e-9. With e on both sides of the diagonal, an A of 300 rows is blocked at 1e-12.

**8. A Kronecker sum with a sample covariance as a factor isn't inverted within rule 8's limit.** A is `low_rank(us, us)` for 1,000 drawn vectors of 30 entries, and T is the 30x30 second difference. The factors "can be of any form", so a limit of 36,000 should do for `kronecker_sum(A, T)`. It's solved, but `inverse` is blocked: "needs 69903 numbers".

### Known gaps, for the owner to decide
- **A rotation isn't solved if its angles go all the way round.** Take [[cos, −sin], [sin, cos]] as four diagonals in `F64`, with 500,000 evenly spaced angles and a limit of 20 million. Its condition number is 1, but "none of its blocks can be a pivot". README.md asks for an invertible block, and rule 4 doesn't.
- **Poisson's equation with free edges isn't solved.** Take the Kronecker sum of two 100x100 second differences with 1 in both corners, which is singular, and add the usual rank-1 matrix of 1/10,000 to mend that. Under a limit of a million it's blocked, "since its main part can't be a pivot".
- **An exact determinant can run on without end, after a tiny estimate.** With fractions, take the Kronecker product of thirty copies of [[2, 1], [1, 2]]. Its determinant's estimate is 643 operations under a limit of 1,000. The answer has billions of digits, which the limit doesn't count, and I stopped the call after a minute.
