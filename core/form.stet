// How a matrix is stored. Building a form shares its parts, and does no arithmetic.

part form_entries, proofs/building, proofs/form

import ../scalar { Scalar }
import ./batch { Batch }
import ./budget { deepest_nesting }
import ./grid { Grid, dot, is_whole }
import ./inverse { Inverse }
import ./proofs/algebra { place_in_run, run_of, through_a_product }

pub type Kind<T: Scalar> =
  | zero
  | identity(Grid<T>)  // The identity times one number.
  | diagonal(Grid<T>)  // The entries are a column.
  | dense(Grid<T>)
  | low_rank(Grid<T>, Grid<T>)  // A tall grid times a wide one.
  | blocks(Blocks<T>)
  | kronecker(Form<T>, Form<T>)  // A pattern, and the tile that's repeated in it.
  | inverse(Inverse<T>)          // The inverse of a sum of two Kronecker products.
  | sum                          // Two or more `terms` that no identity merges.
  | product                      // Two or more `factors` that are applied in turn.

// The matrix [[a, b], [c, d]], in which a block may be empty. Larger layouts are trees of these, so
// the zeros around a block diagonal take almost no room.
pub data Blocks<T: Scalar> { a: Form<T>, b: Form<T>, c: Form<T>, d: Form<T> }

// Exchanges the two rows of blocks, the two columns, or both.
pub fn Blocks.swapped(self, rows: Bool, columns: Bool) -> Blocks<T> {
  m = if rows { Blocks { a: @c, b: @d, c: @a, d: @b } } else { self }
  if columns { Blocks { a: m.b, b: m.a, c: m.d, d: m.c } } else { m }
}

// Returns the block that an entry is in, and the entry's row and column there.
pub fn Blocks.locate(self, row: Size, column: Size) -> (Form<T>, Size, Size) {
  match (row < @a.rows, column < @a.columns) {
    (true, true) => (@a, row, column)
    (true, false) => (@b, row, column - @a.columns)
    (false, true) => (@c, row - @a.rows, column)
    (false, false) => (@d, row - @a.rows, column - @a.columns)
  }
}

// Replaces the block that an entry is in.
pub fn Blocks.with_block(self, row: Size, column: Size, take block: Form<T>) -> Blocks<T> {
  match (row < @a.rows, column < @a.columns) {
    (true, true) => Blocks { ..self, a: block }
    (true, false) => Blocks { ..self, b: block }
    (false, true) => Blocks { ..self, c: block }
    (false, false) => Blocks { ..self, d: block }
  }
}

// Some of a batch's blocks are known by the first of them, and the form's size.
type Node<T: Scalar> =
  | zero
  | kind(Frozen<Kind<T>>, History<T>)
  | batch(Frozen<Batch<T>>, Size)
  | sum(Frozen<List<Form<T>>>, History<T>)
  | product(Frozen<List<Form<T>>>)

// An entry as it was before a change in place, leaving out any low-rank term of the whole form.
pub data Replaced<T: Scalar> { row: Size, column: Size, value: T }

// What the latest changes replaced, oldest first. It's only advice on how to solve the form, and no
// entry depends on it. It's in the node, where it doesn't make a form any larger.
type History<T: Scalar> = Frozen<List<Replaced<T>>>?

// `stored` counts the numbers that it holds, and counts a shared part each time that it appears.
// `parts` counts it and the forms in it in the same way, apart from zeros, and stops at the largest
// u32. `depth` counts the levels of parts below it. `has_terms` says that some entry is kept as a
// sum, whose terms could be far larger than it is.
pub type Form<T: Scalar> {
  pub readonly rows: Size,
  pub readonly columns: Size,
  pub readonly stored: i128,
  pub readonly parts: u32 = 1,
  pub readonly depth: u16 = 0,
  pub readonly has_terms: Bool = false,
  node: Node<T>,
  is_transposed: Bool = false,
}
  // Each part has this claim too, so `stored` counts the entries of every grid at any depth.
  claim match @node {
    :zero => @stored == 0
    :kind(kind, _) => @stored == numbers_in(kind.value)
    :batch(batch, _) => @rows == @columns and @stored == @rows * batch.size
    :sum(parts, _) | :product(parts) => @stored == parts.value.sum(part => part.stored)
  }

  claim if @is_transposed {
    @node.has_shape(@columns, @rows)
  } else {
    @node.has_shape(@rows, @columns)
  }

spec fn Node.has_shape(self, rows: Int, columns: Int) -> Bool {
  match self {
    :zero => true
    :kind(kind, _) => kind.value is not :sum | :product
      and rows > 0
      and columns > 0
      and kind.has_shape(rows, columns)
    :batch(batch, _) => rows == columns and (batch.size == 0 or rows % batch.size == 0)
    :sum(terms, _) => terms.value.size > 0 and all_have_shape(terms.value, rows, columns)
    :product(factors) => is_chain(factors.value, rows, columns)
  }
}

pub spec fn Form.fits(self, limit: Int) -> Bool { @stored <= limit and @depth <= deepest_nesting }

// Whether the parts fit together, and make a matrix of that shape.
pub spec fn Kind.has_shape(self, rows: Int, columns: Int) -> Bool {
  match self {
    :zero | :sum | :product => true
    :identity(scale) => rows == columns and scale.rows == 1 and scale.columns == 1
    :diagonal(entries) => rows == columns and entries.rows == rows and entries.columns == 1
    :dense(grid) => grid.rows == rows and grid.columns == columns
    :low_rank(tall, wide) =>
      tall.rows == rows and tall.columns == wide.rows and wide.columns == columns
    :blocks(m) => m.a.rows == m.b.rows
      and m.c.rows == m.d.rows
      and m.a.rows + m.c.rows == rows
      and m.a.columns == m.c.columns
      and m.b.columns == m.d.columns
      and m.a.columns + m.b.columns == columns
    :kronecker(pattern, tile) =>
      pattern.rows * tile.rows == rows and pattern.columns * tile.columns == columns
    :inverse(inverse) => rows == columns and inverse.size() == rows
  }
}

pub spec fn all_have_shape<T: Scalar>(forms: [Form<T>], rows: Int, columns: Int) -> Bool {
  every form in forms { form.rows == rows and form.columns == columns }
}

pub spec fn is_chain<T: Scalar>(factors: [Form<T>], rows: Int, columns: Int) -> Bool {
  factors.size > 0
    and factors[0].rows == rows
    and factors[factors.size - 1].columns == columns
    and every at in 1..factors.size { factors[at - 1].columns == factors[at].rows }
}

spec fn numbers_in<T: Scalar>(kind: Kind<T>) -> Int {
  match kind {
    :zero | :sum | :product => 0
    :identity(grid) | :diagonal(grid) | :dense(grid) => grid.rows * grid.columns
    :low_rank(tall, wide) => tall.rows * tall.columns + wide.rows * wide.columns
    :blocks(m) => m.a.stored + m.b.stored + m.c.stored + m.d.stored
    :kronecker(pattern, tile) => pattern.stored + tile.stored
    :inverse(inverse) => inverse.stored()
  }
}

// Every empty matrix is a zero, so that no rule has to allow for one.
fn Form.new(rows: Size, columns: Size, stored: i128, take kind: Kind<T>) -> Form<T> {
  proved require stored == numbers_in(kind)
  proved require kind is not :sum | :product and kind.has_shape(rows, columns)

  if rows == 0 or columns == 0 { return Form.zero(rows, columns) }
  Makeup { parts, depth, has_terms } = match kind {
    :low_rank(tall, _) => Makeup { has_terms: tall.columns > 1 }
    :blocks(m) => Makeup {}.and_part(m.a).and_part(m.b).and_part(m.c).and_part(m.d)
    :kronecker(pattern, tile) => Makeup {}.and_part(pattern).and_part(tile)
    :inverse(inverse) => Makeup {}.and_part(inverse.original())
    else => Makeup {}
  }

  Form { rows, columns, stored, parts, depth, has_terms, node: :kind(Frozen.of(kind), none) }
}

// What a form knows of the forms in it, so that nothing has to walk through them to find out.
data Makeup { parts: u32 = 1, depth: u16 = 0, has_terms: Bool = false }

fn Makeup.and_part<T: Scalar>(self, part: Form<T>) -> Makeup {
  Makeup {
    parts: @parts.saturating_add(part.parts),
    depth: max(@depth, part.depth + 1),
    has_terms: @has_terms or part.has_terms,
  }
}

fn Makeup.of_list<T: Scalar>(parts: [Form<T>]) -> Makeup {
  var makeup = Makeup { has_terms: true }
  for part in parts { makeup = makeup.and_part(part) }
  makeup
}

// The depth of the tree that a batch of this many blocks stands for.
fn depth_of_halving(count: Size) -> u16 { u16(max(count - 1, 0).bit_width()) }

pub fn Form.zero(rows: Size, columns: Size) -> Form<T> {
  Form { rows, columns, stored: 0, parts: 0, node: :zero }
}

pub fn Form.identity(size: Size, scale: Grid<T>) -> Form<T> {
  require scale.rows == 1, scale.columns == 1

  Form.new(size, size, 1, :identity(scale))
}

pub fn Form.unit(size: Size) -> Form<T> { Form.identity(size, Grid.column([T.from_int(1)])) }

pub fn Form.diagonal(entries: Grid<T>) -> Form<T> {
  require entries.columns == 1

  Form.new(entries.rows, entries.rows, entries.rows, :diagonal(entries))
}

pub fn Form.dense(grid: Grid<T>) -> Form<T> {
  Form.new(grid.rows, grid.columns, grid.size(), :dense(grid))
}

pub fn Form.low_rank(tall: Grid<T>, wide: Grid<T>) -> Form<T> {
  require tall.columns == wide.rows

  Form.new(tall.rows, wide.columns, tall.size() + wide.size(), :low_rank(tall, wide))
}

pub fn Form.blocks(take a: Form<T>, take b: Form<T>, take c: Form<T>, take d: Form<T>) -> Form<T> {
  require a.rows == b.rows, c.rows == d.rows, a.columns == c.columns, b.columns == d.columns
  claim result.is_full(
    a.rows + c.rows,
    a.columns + b.columns,
    (i, j) => Kind<T>.blocks(Blocks { a, b, c, d }).entry(i, j),
  )

  rows = a.rows + c.rows
  columns = a.columns + b.columns
  stored = a.stored + b.stored + c.stored + d.stored
  if a.is_zero() and b.is_zero() and c.is_zero() and d.is_zero() { return Form.zero(rows, columns) }

  // A block that's the whole matrix stands for itself, so a recursion on blocks always shrinks.
  if a.rows == rows and a.columns == columns { return a }
  if a.rows == rows and a.columns == 0 { return b }
  if a.rows == 0 and a.columns == columns { return c }
  if a.rows == 0 and a.columns == 0 { return d }

  Form.new(rows, columns, stored, :blocks(Blocks { a, b, c, d }))
}

pub fn Form.block_diagonal(a: Form<T>, d: Form<T>) -> Form<T> {
  Form.blocks(a, Form.zero(a.rows, d.columns), Form.zero(d.rows, a.columns), d)
}

pub fn Form.batch(take batch: Batch<T>) -> Form<T> {
  (rows, stored, depth) = (batch.rows(), batch.stored(), depth_of_halving(batch.count))
  Form { rows, columns: rows, stored, depth, node: :batch(Frozen.of(batch), 0) }
}

// Returns none for a part of a batch too.
pub fn Form.as_batch(self) -> Batch<T>? {
  :batch(batch, _) = @node else return none
  if batch.rows() != @rows {
    none
  } else if @is_transposed {
    batch.transposed()
  } else {
    batch.value
  }
}

// The size of each block, if it's a batch or a part of one.
pub fn Form.batched_size(self) -> Size? {
  if @node is :batch(batch, _) { batch.size } else { none }
}

pub fn Form.kronecker(pattern: Form<T>, tile: Form<T>) -> Form<T> {
  claim result.rows == pattern.rows * tile.rows and result.columns == pattern.columns * tile.columns
  claim if is_whole<T>() { result.is_kronecker(pattern, tile) }

  rows = pattern.rows * tile.rows
  columns = pattern.columns * tile.columns
  if pattern.is_zero() or tile.is_zero() { return Form.zero(rows, columns) }

  // Nesting always to the right lets two products line up however they were grouped.
  if pattern.kind() is :kronecker(outer, inner) {
    rest = Form.kronecker(inner, tile)
    proof if is_whole<T>() { kronecker_regroups(pattern, outer, inner, tile, rest) }
    return Form.kronecker(outer, rest)
  }

  Form.new(rows, columns, pattern.stored + tile.stored, :kronecker(pattern, tile))
}

pub fn Form.kronecker_sum(a: Form<T>, b: Form<T>) -> Form<T> {
  require a.rows == a.columns, b.rows == b.columns
  claim result.rows == a.rows * b.rows and result.columns == a.rows * b.rows
  claim if is_whole<T>() {
    result.has_entries((i, j) => kronecker_sum_entry(a, b, i, j))
  }

  (outer, inner) = (Form<T>.unit(a.rows), Form<T>.unit(b.rows))
  (first, second) = (Form.kronecker(a, inner), Form.kronecker(outer, b))
  proof if is_whole<T>() { is_kronecker_sum(a, b, outer, inner, first, second) }
  Form.sum(first.rows, first.columns, [first, second])
}

pub fn Form.inverse(inverse: Inverse<T>) -> Form<T> {
  Form.new(inverse.size(), inverse.size(), inverse.stored(), :inverse(inverse))
}

pub type End = first | last

// Groups a Kronecker product as a pattern and a tile, of which the one at that end is one factor.
pub fn Form.split(self, end: End) -> (Form<T>, Form<T>) {
  claim @rows == result.0.rows * result.1.rows > 0
  claim @columns == result.0.columns * result.1.columns > 0
  claim if is_whole<T>() { @is_kronecker(result.0, result.1) }

  :kronecker(pattern, tile) = @kind() else panic("it's a Kronecker product")
  if end is :first or tile.kind() is not :kronecker(_, _) { return (pattern, tile) }

  (middle, last) = tile.split(:last)
  front = Form.kronecker(pattern, middle)
  proof if is_whole<T>() { kronecker_regroups(front, pattern, middle, last, tile) }
  (front, last)
}

pub fn Form.sum(rows: Size, columns: Size, take terms: List<Form<T>>) -> Form<T> {
  require terms.all(term => term.rows == rows and term.columns == columns)
  claim result.is_full(rows, columns, (i, j) => terms.sum(term => term.entry(i, j)))

  if terms.any(term => term.node is :zero | :sum(_, _)) { terms = all_terms(rows, columns, terms) }
  if terms.size <= 1 { return terms.pop() else Form.zero(rows, columns) }

  stored = terms.sum(term => term.stored)
  spec parts = terms
  Makeup { parts: count, depth, has_terms } = Makeup.of_list(terms)
  form = Form {
    rows,
    columns,
    stored,
    parts: count,
    depth,
    has_terms,
    node: :sum(Frozen.of(terms), none),
  }

  proof terms_add_up(form, parts)
  form
}

fn all_terms<T: Scalar>(_rows: Size, _columns: Size, forms: [Form<T>]) -> List<Form<T>> {
  proved require all_have_shape(forms, _rows, _columns)
  claim all_have_shape(result, _rows, _columns)
  claim every i in 0.._rows {
    every j in 0.._columns {
      result.sum(term => term.entry(i, j)) == forms.sum(form => form.entry(i, j))
    }
  }

  var terms = List<Form<T>>()
  for at, form in forms {
    invariant every i in 0.._rows {
      every j in 0.._columns {
        terms.sum(term => term.entry(i, j)) == forms[..at].sum(each => each.entry(i, j))
      }
    }

    terms.append(form.terms())
  }

  terms
}

// The forms that this is the sum of. A zero has none.
pub fn Form.terms(self) -> List<Form<T>> {
  claim all_have_shape(result, @rows, @columns)
  claim @has_entries((i, j) => result.sum(term => term.entry(i, j)))

  match @node {
    :zero => []
    :sum(own, _) => {
      terms = if @is_transposed { own.map(term => term.transposed()) } else { own.value }
      proof terms_add_up(self, terms)
      terms
    }
    else => [self]
  }
}

pub fn Form.product(take factors: List<Form<T>>) -> Form<T> {
  require not factors.is_empty(), are_a_chain(factors)
  claim result.is_full(
    factors[0].rows,
    factors[factors.size - 1].columns,
    (i, j) => chain_entry(factors, 0, factors.size, i, j),
  )

  if factors.size == 1 { return factors.remove(0) }
  if factors.any(factor => factor.node is :product(_)) { factors = all_factors(factors) }

  rows = factors[0].rows
  columns = factors[factors.size - 1].columns
  if factors.find_where(factor => factor.is_zero()) is some(_at) {
    prove every i in 0..rows {
      every j in 0..columns { chain_entry(factors, 0, factors.size, i, j) == 0 }
    } by {
      zero_spreads(factors, 0, _at, i, j)
    }

    return Form.zero(rows, columns)
  }

  stored = factors.sum(factor => factor.stored)
  Makeup { parts, depth, has_terms } = Makeup.of_list(factors)
  Form { rows, columns, stored, parts, depth, has_terms, node: :product(Frozen.of(factors)) }
}

fn are_a_chain<T: Scalar>(factors: [Form<T>]) -> Bool {
  claim result == every at in 1..factors.size { factors[at - 1].columns == factors[at].rows }

  for at in 1..factors.size {
    if factors[at - 1].columns != factors[at].rows { return false }
  }

  true
}

fn all_factors<T: Scalar>(forms: [Form<T>]) -> List<Form<T>> {
  proved require every at in 1..forms.size { forms[at - 1].columns == forms[at].rows }
  claim same_product(forms, result)

  var factors = List<Form<T>>()
  for at, form in forms {
    own = form.factors()
    proof products_join(forms[..at], factors, [form], own)
    factors.append(own)
  }

  factors
}

pub fn Form.factors(self) -> List<Form<T>> {
  claim is_chain(result, @rows, @columns)
  claim @has_entries((i, j) => chain_entry(result, 0, result.size, i, j))

  :product(factors) = @node else return [self]
  if not @is_transposed { return factors.value }

  count = factors.value.size
  flipped = List.filled_by(count, at => factors[count - 1 - at].transposed())
  prove every i in 0..@rows {
    every j in 0..@columns { @entry(i, j) == chain_entry(flipped, 0, count, i, j) }
  } by {
    chain_is_transposed(factors.value, flipped, 0, i, j)
  }

  flipped
}

// A sum with a low-rank term, seen as a base plus tall times wide.
pub data Update<T: Scalar> { base: Form<T>, tall: Grid<T>, wide: Grid<T> }

pub fn Form.as_update(self) -> Update<T>? {
  claim if result is some(u) and is_whole<T>() {
    u.tall.rows == @rows
      and u.tall.columns == u.wide.rows
      and u.wide.columns == @columns
      and u.base.is_full(
        @rows,
        @columns,
        (i, j) => @entry(i, j) - dot(u.tall, u.wide, i, j, u.tall.columns),
      )
  }

  :sum(own, _) = @node else return none
  at = try own.find_where(term => term.node is :kind(:low_rank(_, _), _))
  var terms = @terms()
  :low_rank(tall, wide) = terms.remove(at).kind() else panic("it was just found to have low rank")
  Update { base: Form.sum(@rows, @columns, terms), tall, wide }
}

pub fn Form.has_history(self) -> Bool { @node is :kind(_, some(_)) | :sum(_, some(_)) }

pub fn Form.history(self) -> List<Replaced<T>> {
  (:kind(_, some(history)) | :sum(_, some(history))) = @node else return []
  @oriented(history.value)
}

// Only blocks and sums keep a history, since nothing else has pivots that a change could spoil.
pub fn Form.with_history(self, history: [Replaced<T>]) -> Form<T> {
  claim result.is_full(@rows, @columns, (i, j) => @entry(i, j))
  claim result.stored == @stored and result.depth == @depth

  if history.is_empty() { return self }

  kept = Frozen.of(@oriented(history))
  match @node {
    :kind(kind, _) if kind.value is :blocks(_) => Form { ..self, node: :kind(kind, kept) }
    :sum(terms, _) => Form { ..self, node: :sum(terms, kept) }
    else => self
  }
}

// Goes between the form's rows and columns and its node's.
fn Form.oriented(self, history: [Replaced<T>]) -> List<Replaced<T>> {
  if not @is_transposed { return copy history }
  history.map(each => Replaced { ..each, row: each.column, column: each.row })
}

pub fn Form.is_kronecker_product(self) -> Bool { @node is :kind(:kronecker(_, _), _) }
pub fn Form.is_product(self) -> Bool { @node is :product(_) }
pub fn Form.is_square(self) -> Bool { @rows == @columns }

// Whether it's stored as a zero. Another form may happen to have only zeros in it.
pub fn Form.is_zero(self) -> Bool { @node is :zero }

// This only sets a flag, which `kind` passes down one level at a time.
pub fn Form.transposed(self) -> Form<T> {
  Form { ..self, rows: @columns, columns: @rows, is_transposed: not @is_transposed }
}

pub fn Form.kind(self) -> Kind<T> {
  claim result.has_shape(@rows, @columns)
  claim result is not :kronecker(_, _) or (@rows > 0 and @columns > 0)
  claim if is_whole<T>() and result is not :sum | :product {
    @has_entries((i, j) => result.entry(i, j))
  }

  match @node {
    :zero => :zero
    :sum(_, _) => :sum
    :product(_) => :product
    :kind(kind, _) if @is_transposed => {
      flipped = kind.transposed()
      prove every i in 0..@rows {
        every j in 0..@columns { flipped.entry(i, j) == kind.value.entry(j, i) }
      } by {
        cases kind.value
      }

      flipped
    }
    :kind(kind, _) => kind.value
    :batch(batch, first) if @rows == batch.size => {
      :dense(if @is_transposed { batch.block(first).transposed() } else { batch.block(first) })
    }
    :batch(batch, first) => {
      count = @rows / batch.size
      a = @part_of_batch(batch, first, count / 2)
      d = @part_of_batch(batch, first + count / 2, count - count / 2)
      :blocks(Blocks { b: Form.zero(a.rows, d.rows), c: Form.zero(d.rows, a.rows), a, d })
    }
  }
}

fn Form.part_of_batch(self, batch: Frozen<Batch<T>>, first: Size, count: Size) -> Form<T> {
  rows = count * batch.size
  Form {
    rows,
    columns: rows,
    stored: rows * batch.size,
    depth: depth_of_halving(count),
    node: :batch(batch, first),
    is_transposed: @is_transposed,
  }
}

fn Kind.transposed(self) -> Kind<T> {
  match self {
    :zero | :identity(_) | :diagonal(_) | :sum | :product => self
    :dense(grid) => :dense(grid.transposed())
    :low_rank(tall, wide) => :low_rank(wide.transposed(), tall.transposed())
    :blocks(m) => :blocks(Blocks {
      a: m.a.transposed(),
      b: m.c.transposed(),
      c: m.b.transposed(),
      d: m.d.transposed(),
    })
    :kronecker(pattern, tile) => :kronecker(pattern.transposed(), tile.transposed())
    :inverse(inverse) => :inverse(inverse.transposed())
  }
}

// Whether two forms have the same structure and the same numbers.
pub fn Form.is_same(self, other: Form<T>) -> Bool {
  claim if result and is_whole<T>() { is_like(self, other) }

  if @rows != other.rows or @columns != other.columns or @stored != other.stored { return false }

  match (@kind(), other.kind()) {
    (:zero, :zero) => true
    (:identity(x), :identity(y)) | (:diagonal(x), :diagonal(y)) | (:dense(x), :dense(y)) =>
      x.is_same(y)
    (:low_rank(u, v), :low_rank(x, y)) => u.is_same(x) and v.is_same(y)
    (:blocks(m), :blocks(n)) =>
      m.a.is_same(n.a) and m.b.is_same(n.b) and m.c.is_same(n.c) and m.d.is_same(n.d)
    (:kronecker(u, v), :kronecker(x, y)) if u.is_same(x) and v.is_same(y) => true
    (:inverse(x), :inverse(y)) => x.original().is_same(y.original())
    (:sum, :sum) => @has_same_list(other, true)
    (:product, :product) => @has_same_list(other, false)
    else => false
  }
}

fn Form.has_same_list(self, other: Form<T>, is_sum: Bool) -> Bool {
  proved require @rows == other.rows, @columns == other.columns
  claim if result and is_whole<T>() { is_like(self, other) }

  (xs, ys) = if is_sum { (@terms(), other.terms()) } else { (@factors(), other.factors()) }
  if not are_same(xs, ys) { return false }

  proof if is_whole<T>() { like_lists(self, other, xs, ys, is_sum) }
  true
}

fn are_same<T: Scalar>(xs: [Form<T>], ys: [Form<T>]) -> Bool {
  claim if result and is_whole<T>() { are_alike(xs, ys) }

  if xs.size != ys.size { return false }
  for i, x in xs {
    if not x.is_same(ys[i]) { return false }
  }

  true
}

pub fn Form.shape(self) -> Text { "{@rows}x{@columns}" }

// Describes the structure, and none of the numbers. Parts more than `depth` levels down are only
// named, which keeps a message short.
pub fn Form.outline(self, depth: Int = 3) -> Text {
  match @kind() {
    :zero => "zero {@shape()}"
    :identity(_) => "identity {@rows}"
    :diagonal(_) => "diagonal {@rows}"
    :dense(_) => "dense {@shape()}"
    :low_rank(tall, _) => "rank-{tall.columns} {@shape()}"
    :blocks(m) => @outline_of_parts("blocks", [m.a, m.b, m.c, m.d], depth)
    :kronecker(pattern, tile) => @outline_of_parts("kronecker", [pattern, tile], depth)
    :inverse(inverse) => @outline_of_parts("inverse", [inverse.original()], depth)
    :sum => @outline_of_parts("sum", @terms(), depth)
    :product => @outline_of_parts("product", @factors(), depth)
  }
}

fn Form.outline_of_parts(self, name: Str, parts: [Form<T>], depth: Int) -> Text {
  if depth == 0 { return "{name} {@shape()}" }
  "{name}({parts.map(part => part.outline(depth - 1)).join(", ")})"
}
