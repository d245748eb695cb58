// Cutting a form into blocks, so that it lines up with another. Nothing is copied.

import ../scalar { Scalar }
import ./form { Blocks, Form }

// A run of rows or columns.
data Span { first: Size, count: Size }

fn Span.end(self) -> Size { @first + @count }

// The part that's before `cut`, and the part from there on, which is then counted from the cut.
fn Span.split(self, cut: Size) -> (Span, Span) {
  before = (cut - @first).clamp(0, @count)
  (
    Span { first: min(@first, cut), count: before },
    Span { first: max(@first - cut, 0), count: @count - before },
  )
}

// Returns four blocks, of which the first has the given size. Returns none if a cut goes through a
// form that can't be cut, such as a Kronecker product.
pub fn cut<T: Scalar>(form: Form<T>, rows: Size, columns: Size) -> Blocks<T>? {
  top = Span { first: 0, count: rows }
  bottom = Span { first: rows, count: form.rows - rows }
  left = Span { first: 0, count: columns }
  right = Span { first: columns, count: form.columns - columns }
  Blocks {
    a: try piece(form, top, left),
    b: try piece(form, top, right),
    c: try piece(form, bottom, left),
    d: try piece(form, bottom, right),
  }
}

fn piece<T: Scalar>(form: Form<T>, rows: Span, columns: Span) -> Form<T>? {
  if rows.count == form.rows and columns.count == form.columns { return form }
  if rows.count == 0 or columns.count == 0 { return Form<T>.zero(rows.count, columns.count) }

  match form.kind() {
    :zero => Form<T>.zero(rows.count, columns.count)
    :identity(scale) => diagonal_piece(rows, columns, span => Form.identity(span.count, scale))
    :diagonal(entries) => diagonal_piece(rows, columns, span => {
      Form.diagonal(entries.row_range(span.first, span.count))
    })
    :dense(grid) => {
      Form.dense(grid.row_range(rows.first, rows.count).column_range(columns.first, columns.count))
    }
    :low_rank(tall, wide) => Form.low_rank(
      tall.row_range(rows.first, rows.count),
      wide.column_range(columns.first, columns.count),
    )
    :blocks(m) => {
      (top, bottom) = rows.split(m.a.rows)
      (left, right) = columns.split(m.a.columns)
      Form.blocks(
        try piece(m.a, top, left),
        try piece(m.b, top, right),
        try piece(m.c, bottom, left),
        try piece(m.d, bottom, right),
      )
    }
    :sum => {
      terms = form.terms()
      pieces = terms.filter_map(term => piece(term, rows, columns))
      if pieces.size == terms.size { Form.sum(rows.count, columns.count, pieces) } else { none }
    }
    :kronecker(_, _) | :product => none
  }
}

// A piece of a diagonal matrix is a stretch of its diagonal, with zeros around it.
fn diagonal_piece<T: Scalar>(rows: Span, columns: Span, stretch: fn(Span) -> Form<T>) -> Form<T> {
  first = max(rows.first, columns.first)
  end = min(rows.end(), columns.end())
  if first >= end { return Form.zero(rows.count, columns.count) }

  before = Form<T>.zero(first - rows.first, first - columns.first)
  after = Form<T>.zero(rows.end() - end, columns.end() - end)
  Form.block_diagonal(
    before,
    Form.block_diagonal(stretch(Span { first, count: end - first }), after),
  )
}
