// How a matrix is stored. Building a form shares its parts, and does no arithmetic.

import ../scalar { Scalar }
import ./grid { Grid }

pub type Kind<T: Scalar> =
  | zero
  | identity(Grid<T>)  // The identity times one number.
  | diagonal(Grid<T>)  // The entries are a column.
  | dense(Grid<T>)
  | low_rank(Grid<T>, Grid<T>)  // A tall grid times a wide one.

// `stored` counts the numbers that it holds, and counts a shared part each time that it appears.
pub type Form<T: Scalar> {
  pub readonly rows: Size,
  pub readonly columns: Size,
  pub readonly stored: i128,
  node: Frozen<Kind<T>>,
  is_transposed: Bool = false,
}

// Every empty matrix is a zero, so that no rule has to allow for one.
fn Form.new(rows: Size, columns: Size, stored: i128, take kind: Kind<T>) -> Form<T> {
  if rows == 0 or columns == 0 { return Form.zero(rows, columns) }
  Form { rows, columns, stored, node: Frozen.of(kind) }
}

pub fn Form.zero(rows: Size, columns: Size) -> Form<T> {
  Form { rows, columns, stored: 0, node: Frozen.of(Kind<T>.zero) }
}

pub fn Form.identity(size: Size, scale: Grid<T>) -> Form<T> {
  Form.new(size, size, 1, :identity(scale))
}

pub fn Form.unit(size: Size) -> Form<T> { Form.identity(size, Grid.column([T.from_int(1)])) }

pub fn Form.diagonal(entries: Grid<T>) -> Form<T> {
  Form.new(entries.rows, entries.rows, entries.rows, :diagonal(entries))
}

pub fn Form.dense(grid: Grid<T>) -> Form<T> {
  Form.new(grid.rows, grid.columns, grid.size(), :dense(grid))
}

pub fn Form.low_rank(tall: Grid<T>, wide: Grid<T>) -> Form<T> {
  require tall.columns == wide.rows

  Form.new(tall.rows, wide.columns, tall.size() + wide.size(), :low_rank(tall, wide))
}

// This only sets a flag, which `kind` passes down one level at a time.
pub fn Form.transposed(self) -> Form<T> {
  Form { ..self, rows: @columns, columns: @rows, is_transposed: not @is_transposed }
}

pub fn Form.kind(self) -> Kind<T> {
  if not @is_transposed { return @node.value }

  match @node.value {
    :zero | :identity(_) | :diagonal(_) => @node.value
    :dense(grid) => :dense(grid.transposed())
    :low_rank(tall, wide) => :low_rank(wide.transposed(), tall.transposed())
  }
}

pub fn Form.shape(self) -> Text { "{@rows}x{@columns}" }

// Describes the structure, and none of the numbers.
pub fn Form.outline(self) -> Text {
  match @kind() {
    :zero => "zero {@shape()}"
    :identity(_) => "identity {@rows}"
    :diagonal(_) => "diagonal {@rows}"
    :dense(_) => "dense {@shape()}"
    :low_rank(tall, _) => "rank-{tall.columns} {@shape()}"
  }
}
