// Well-conditioned matrices whose entries grow at every step of an elimination that only exchanges
// rows.

import ../scalar { Field }
import ../structured { Matrix, TooLarge }
import ./digits { check_determinant, check_inverse, check_solution, has_digits }
import ./samples { no_limit }

// A boundary-value problem in that many steps, whose two unknowns are coupled by `h`.
fn shooting<T: Field + Float + Ordered>(steps: Size, h: F64) -> Matrix<T> {
  step = Matrix.dense([[-1.0, -h], [-h, -1.0]].map(row => row.map(x => T(x))))
  (one, zero) = (Matrix<T>.identity(2), Matrix<T>.zero(2, 2))
  Matrix.blocks(List.filled_by(steps, i => List.filled_by(steps, j => {
    if i == j or (i == 0 and j == steps - 1) { one } else if i == j + 1 { step } else { zero }
  })))
}

fn written_out<T: Field>(a: Matrix<T>) -> Matrix<T> { Matrix.dense(a.to_rows(no_limit)) }

fn check_boundary_problem<T: Field + Float + Ordered>(steps: Size, determinant: F64) {
  blocks = shooting<T>(steps, 0.25)
  for a in [blocks, written_out(blocks)] {
    check_solution(a, 1_000_000)
    check_inverse(a, 1_000_000)
    expect has_digits(a.determinant(1_000_000), determinant)
  }
}

test "a boundary-value problem is solved, in blocks or written out" {
  set_time_limit(120s)
  match each(0..3) {
    0 => check_boundary_problem<F64>(170, 2.386669034e16)
    1 => check_boundary_problem<F64>(200, 1.927935892e19)
    else => check_boundary_problem<F32>(80, 4.528e7)
  }
}

test "with no room to write it out, it's answered rightly or blocked" {
  set_time_limit(120s)
  check_solution(shooting<F64>(170, 0.25), 100_000)

  a = shooting<F64>(200, 0.25)
  check_solution(a, 100_000) catch TooLarge(_) {}
  check_inverse(a, 100_000) catch TooLarge(_) {}
  check_determinant(a, 1.927935892e19.ln(), 100_000) catch TooLarge(_) {}
}
