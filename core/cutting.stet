// Cutting a form into blocks, so that it lines up with another. No numbers are copied, but each
// level that a cut goes through is.

import ../scalar { Scalar }
import ./budget { Budget }
import ./form { Blocks, Form }
import ./grid { is_whole }

// A run of rows or columns.
data Span { first: Size, count: Size }

fn Span.end(self) -> Size { @first + @count }

// The part that's before `cut`, and the part from there on, which is then counted from the cut.
fn Span.split(self, cut: Size) -> (Span, Span) {
  before = (cut - @first).clamp(0, @count)
  (
    Span { first: min(@first, cut), count: before },
    Span { first: max(@first - cut, 0), count: @count - before },
  )
}

// Returns four blocks, of which the first has the given size. Returns none if a cut goes through a
// form that can't be cut, such as a Kronecker product.
pub fn cut<T: Scalar>(form: Form<T>, rows: Size, columns: Size) -> Blocks<T>? {
  claim if result is some(m) and is_whole<T>() { is_cut(m, form, rows, columns) }

  var copied = 0
  quarters(form, rows, columns, edit copied)
}

// Cuts a form for a recursion that keeps the blocks. Also returns none if it has no room for them.
pub fn cut_to_keep<T: Scalar>(
  form: Form<T>,
  rows: Size,
  columns: Size,
  edit budget: Budget,
) -> Blocks<T>? {
  claim if result is some(m) and is_whole<T>() { is_cut(m, form, rows, columns) }

  var copied = 0
  m = quarters(form, rows, columns, edit copied)
  if budget.keep_copies(copied) { m } else { none }
}

fn quarters<T: Scalar>(form: Form<T>, rows: Size, columns: Size, edit copied: Int) -> Blocks<T>? {
  claim if result is some(m) and is_whole<T>() { is_cut(m, form, rows, columns) }

  top = Span { first: 0, count: rows }
  bottom = Span { first: rows, count: form.rows - rows }
  left = Span { first: 0, count: columns }
  right = Span { first: columns, count: form.columns - columns }
  Blocks {
    a: try piece(form, top, left, edit copied),
    b: try piece(form, top, right, edit copied),
    c: try piece(form, bottom, left, edit copied),
    d: try piece(form, bottom, right, edit copied),
  }
}

pub spec fn is_cut<T: Scalar>(m: Blocks<T>, form: Form<T>, rows: Int, columns: Int) -> Bool {
  m.a.is_full(rows, columns, (i, j) => form.entry(i, j))
    and m.b.is_full(rows, form.columns - columns, (i, j) => form.entry(i, columns + j))
    and m.c.is_full(form.rows - rows, columns, (i, j) => form.entry(rows + i, j))
    and m.d.is_full(
      form.rows - rows,
      form.columns - columns,
      (i, j) => form.entry(rows + i, columns + j),
    )
}

spec fn is_piece<T: Scalar>(part: Form<T>, form: Form<T>, rows: Span, columns: Span) -> Bool {
  part.is_full(rows.count, columns.count, (i, j) => form.entry(rows.first + i, columns.first + j))
}

fn piece<T: Scalar>(form: Form<T>, rows: Span, columns: Span, edit copied: Int) -> Form<T>? {
  require rows.end() <= form.rows, columns.end() <= form.columns
  claim if result is some(part) and is_whole<T>() { is_piece(part, form, rows, columns) }

  if rows.count == form.rows and columns.count == form.columns { return form }
  if rows.count == 0 or columns.count == 0 { return Form<T>.zero(rows.count, columns.count) }

  if not form.is_zero() { copied += 1 }
  match form.kind() {
    :zero => Form<T>.zero(rows.count, columns.count)
    :identity(scale) => {
      span = rows.shared_with(columns)
      among_zeros(Form.identity(span.count, scale), span, rows, columns)
    }
    :diagonal(entries) => {
      span = rows.shared_with(columns)
      among_zeros(Form.diagonal(entries.row_range(span.first, span.count)), span, rows, columns)
    }
    :dense(grid) => {
      Form.dense(grid.row_range(rows.first, rows.count).column_range(columns.first, columns.count))
    }
    :low_rank(tall, wide) => Form.low_rank(
      tall.row_range(rows.first, rows.count),
      wide.column_range(columns.first, columns.count),
    )
    :blocks(m) => {
      (top, bottom) = rows.split(m.a.rows)
      (left, right) = columns.split(m.a.columns)
      Form.blocks(
        try piece(m.a, top, left, edit copied),
        try piece(m.b, top, right, edit copied),
        try piece(m.c, bottom, left, edit copied),
        try piece(m.d, bottom, right, edit copied),
      )
    }
    :sum => piece_of_sum(form, rows, columns, edit copied)
    :kronecker(_, _) | :inverse(_) | :product => none
  }
}

fn piece_of_sum<T: Scalar>(form: Form<T>, rows: Span, columns: Span, edit copied: Int) -> Form<T>? {
  require rows.end() <= form.rows, columns.end() <= form.columns
  claim if result is some(part) and is_whole<T>() { is_piece(part, form, rows, columns) }

  terms = form.terms()
  var pieces = List<Form<T>>()
  for at, term in terms {
    invariant if is_whole<T>() {
      every i in 0..rows.count {
        every j in 0..columns.count {
          pieces.sum(each => each.entry(i, j))
            == terms[..at].sum(each => each.entry(rows.first + i, columns.first + j))
        }
      }
    }

    pieces.push(try piece(term, rows, columns, edit copied))
  }

  Form.sum(rows.count, columns.count, pieces)
}

fn Span.shared_with(self, other: Span) -> Span {
  first = max(@first, other.first)
  Span { first, count: max(min(@end(), other.end()) - first, 0) }
}

// A piece of a diagonal matrix is a stretch of its diagonal, with zeros around it.
fn among_zeros<T: Scalar>(stretch: Form<T>, span: Span, rows: Span, columns: Span) -> Form<T> {
  require stretch.rows == span.count, stretch.columns == span.count
  spec top = span.first - rows.first
  spec left = span.first - columns.first

  claim result.is_full(rows.count, columns.count, (i, j) => {
    if 0 <= i - top < span.count and 0 <= j - left < span.count {
      stretch.entry(i - top, j - left)
    } else {
      0
    }
  })

  if span.count == 0 { return Form.zero(rows.count, columns.count) }

  before = Form<T>.zero(span.first - rows.first, span.first - columns.first)
  after = Form<T>.zero(rows.end() - span.end(), columns.end() - span.end())
  Form.block_diagonal(before, Form.block_diagonal(stretch, after))
}
