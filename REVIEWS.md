# Reviews

## 2027-01-09, at fa71f27
**Tried,** with callers that aren't committed:
- 120,000 drawn nests of every form, with up to 132 rows, modulo 7 and 101 and in `F64` and `F32`. Each was changed, then read, solved, inverted and its determinant found under five limits, and compared with the written-out matrix. Floats were only compared if well-conditioned. Nothing differed.
- 120,000 more in `F64`, with low-rank vectors of very unequal sizes. One was blocked where a correction by hand wasn't, and one kept under six digits. Then single problems in other units, which gave bugs 1 and 2.
- Readings under the tightest limits that allow `apply`, estimates on 100,000 nests of huge identities and Kronecker products, a change about 10,800 levels down, and `F32` with a million rows. None was wrong or panicked.
- The gaps that README.md and NOTES.md name for changes, which gave bug 3 and the list at the end.

### Bugs
The first two use this matrix. Its condition number is under 4 for any `d`, which only sets its units.

```stet
limit = 20 * n
a = Matrix.diagonal(List.filled(n, d)).plus(Matrix.low_rank([ones], [List.filled(n, d / n)]), limit)
changed = a.with_entry(j, j + 1, d / 2, limit)
```

With `d` = 1, entry (j, j) of `changed`'s inverse is 0.99974944 for 1,000 rows, so for any other `d` it's that divided by `d`. "By hand" is `a` plus the unit column j times a row that has the difference at j + 1. With the difference in the column instead, a correction by hand fails just as `changed` does.

**1. A changed, well-conditioned float matrix gets wrong answers, with no warning.** Take `F32`, n = 1,000, d = 1e10 and j = 58.

| | Right | `changed` gave |
|-|-|-|
| `inverse(limit).at(58, 58, limit)` | 9.9975e-11 | 1.1204e-10, which is 12% off |
| Entry 58 of the solution for unit vector 58 | 9.9975e-11 | 9.8519e-11 |
| `log_determinant` | 23026.544 | 23026.430 |

The written-out matrix and the correction by hand both give the right column, and rule 6 in NOTES.md rules the other out. Over every j, the inverse's entry is up to 1.1% off at d = 1e9, and 0.2% at 1e8. In `F64` with d = 1e14 and j = 58, it's 9.997549e-15 and should be 9.997494e-15, so it keeps five digits, where the ticket's cases ask for seven.

**2. In other units, the same matrix can't be solved at all once it's changed.** Take `F64`, n = 1,000,000, d = 1e-12 and j = 0. Entry 0 of the solution for unit vector 0 should be 9.9999975e11. Under this limit `a` is solved, and the correction by hand gives that answer, so `changed` should too, by the ticket and by rules 4 and 11. But `solve`, `inverse` and `log_determinant` are all blocked: "expanding sum(diagonal 1000000, rank-2 1000000x1000000), since its main part can't be a pivot, needs 1000000000000 numbers". With 1,000 rows, the inverse is blocked for 358 of the 999 values of j at d = 1e-9, and for all of them at 1e15. In `F32` it's blocked for 961 at d = 1e-6.

**3. One harmless change blocks a matrix that has a changed block.** Use fractions and a limit of 100,000.
- B is the blocks [[a diagonal of 999 ones, a dense column of ones], [a dense row of ones, a 1x1 zero]], with (7, 7) changed to 0.
- M is the block diagonal of B and the dense [[2]]. Its determinant is −2, and it's solved and inverted.
- `M.with_entry(1000, 1000, 3)` leaves B alone, so its determinant is −3. M plus that rank-1 correction gives −3, and is solved and inverted.

The changed matrix's `determinant`, `solve` and `inverse` are all blocked: "since none of its blocks can be a pivot, needs 1000000 numbers". NOTES.md does say that only the outermost matrix's changes are used. But the ticket, README.md and rule 11 say that it's solved wherever the original with a correction is, and this takes only two changes.

### Known gaps, for the owner to decide
L is the Kronecker sum of two 30x30 second differences in `F64`, under a limit of 100,000.
- **A second change to a float entry can be lost without warning.** With L's (0, 0) changed to 1e16, as for a boundary penalty, and then to 5, it reads 4. After an infinity, changing it to 4 reads NaN. A change to 1e-17 reads 0.
- **Mending a large entry leaves a matrix that can't be solved.** With L's (0, 0) changed to 1e6 and then to 5, `solve`, `inverse` and `log_determinant` are blocked. Changed straight to 5, it's solved.
- **The 17th change can block a matrix.** B in bug 3 is solved after 15 more changes, of (10, 10) to (24, 24) to 2. Changing (25, 25) to 2 then blocks it, though that correction by hand gives the determinant −65,536. Rule 11 has no such exception. This goes with the open question in NOTES.md.
- **A multiple of a changed matrix can be blocked.** B is solved, and `B.scaled(2)` isn't. The ticket says that the result can be used like any other matrix.
- **An inverse's entry can keep only three digits.** Take B in `F64` with a million rows, the diagonal 1, 2, 3, 1, 2, 3 and so on, a limit of 30 million, and (7, 7) changed to 1e-15. Its inverse has 611,328.5 there, and should have 611,110.0, as `solve` finds.
- **A refusal can be slow.** Take the block diagonal of the 1,000 by 1,000 grid's Kronecker sum and a diagonal of 100. Under a limit of 6 million, its inverse is refused in 4 s. After 16 changes to the diagonal, the same refusal takes 37 s.
- **Each change copies all of a packed block diagonal.** 1,000 changes took 5 s with 100,000 blocks of 10x10, so one for each block would take about 8 minutes. With 50,000 blocks of 17x17, which aren't packed, they took 12 ms.

### What's called proved
In a scratch copy, `stet prove proved.stet` still passed with three slips: grouping every chain of three from the left, giving `determinant` a higher limit than its caller's, and adding in place of multiplying where the vector code finds many reciprocals from one. README.md's list of what's proved now leaves those jobs out.
