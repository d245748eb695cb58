// Moving rows and columns around in a cycle, so that any block can be brought to the top left.

import ../scalar { Scalar }
import ./budget { Budget }
import ./cutting { cut }
import ./form { Form }
import ./grid { Grid }
import ./problems { TooLarge }

// The row and the column of a square matrix that are to come first. Those before them go last.
pub data Rotation { row: Size, column: Size }

// Returns none if the form can't be cut there.
pub fn Rotation.of<T: Scalar>(self, form: Form<T>) -> Form<T>? {
  m = (try cut(form, @row, @column)).swapped(rows: true, columns: true)
  Form.blocks(m.a, m.b, m.c, m.d)
}

// Returns a matrix's inverse, given that of the rotated matrix. Its rows are the matrix's columns.
pub fn Rotation.undone_in<T: Scalar>(self, inverse: Form<T>) -> Form<T> {
  size = inverse.rows
  back = Rotation { row: size - @column, column: size - @row }
  back.of(inverse)
    else Form.product([cycle<T>(size, back.row), inverse, cycle<T>(size, back.column).transposed()])
}

// Whether it changes a determinant's sign. Each line that goes last passes each of the others.
pub fn Rotation.is_odd(self, size: Size) -> Bool { size % 2 == 0 and (@row + @column) % 2 == 1 }

pub fn rows_from<T: Scalar>(grid: Grid<T>, first: Size, edit budget: Budget) -> Grid<T>
    fails TooLarge {
  grid.row_range(first, grid.rows - first).above(grid.row_range(0, first), edit budget)
}

// The matrix that does what `rows_from` does.
fn cycle<T: Scalar>(size: Size, first: Size) -> Form<T> {
  rest = size - first
  Form.blocks(
    Form<T>.zero(rest, first),
    Form<T>.unit(rest),
    Form<T>.unit(first),
    Form<T>.zero(first, rest),
  )
}
