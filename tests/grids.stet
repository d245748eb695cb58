// Dense matrices of well-known patterns, which tests use as factors and blocks.

import ../scalar { Scalar }
import ../structured { Matrix }

pub fn by_entries<T: Scalar>(n: Size, entry: fn(Int, Int) -> T) -> Matrix<T> {
  Matrix.dense(List.filled_by(n, i => List.filled_by(n, j => entry(i, j))))
}

// 2 on the diagonal, and -1 beside it.
pub fn second_difference<T: Scalar>(n: Size) -> Matrix<T> {
  by_entries(n, (i, j) => T.from_int(if i == j { 2 } else { -Int((i - j).abs() == 1) }))
}

// Ones just above the diagonal, and the given number on it.
pub fn jordan_block<T: Scalar>(n: Size, diagonal: Int) -> Matrix<T> {
  by_entries(n, (i, j) => T.from_int(if i == j { diagonal } else { Int(j == i + 1) }))
}

// Ones just above the diagonal and in the bottom left corner, and the given number on the diagonal.
pub fn cycle<T: Scalar>(n: Size, diagonal: Int) -> Matrix<T> {
  by_entries(n, (i, j) => T.from_int(if i == j { diagonal } else { Int(j == (i + 1) % n) }))
}
