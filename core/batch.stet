// A block diagonal of many small dense blocks of one size, packed for the vector code.
//
// It stands for the tree of blocks that layout.stet would have made, and form.stet shows it as that
// tree to any code that asks. Each shortcut here charges the budget just what the tree would. If it
// hasn't room it returns none, and the tree's code then names the step that's blocked.

import ../scalar { Scalar }
import ./budget { Budget, area }
import ./fast/groups { Groups, group_room }
import ./fast/machine { lanes }
import ./grid { Grid }

// A group of larger blocks wouldn't fit the cache, and each is enough work by itself.
const largest_block = 16

// A copy of a block that's no larger takes less room than its place in a tree would.
const largest_cheap_copy = 4

// `entries` is a column, in the order of fast/groups.stet.
pub type Batch<T: Scalar> {
  entries: Grid<T>,
  pub readonly size: Size,
  pub readonly count: Size,
  is_transposed: Bool = false,
}
  claim T.has_machine_twin and @count > 0

pub fn should_batch<T: Scalar>(size: Size, count: Size) -> Bool {
  T.has_machine_twin and 1 <= size <= largest_block and count >= lanes
}

// Whether it takes more room to pack such a block again than to share it.
pub fn is_dear_to_copy(size: Size) -> Bool { size > largest_cheap_copy }

pub fn Batch.of(blocks: [Grid<T>]) -> Batch<T> {
  require T.has_machine_twin, not blocks.is_empty()

  size = blocks[0].rows
  entries = groups.pack(blocks.map(block => block.view()), size)
  Batch { entries: Grid.column(T.from_machine_twins(entries)), size, count: blocks.size }
}

pub fn Batch.rows(self) -> Size { @size * @count }
pub fn Batch.stored(self) -> i128 { area(@rows(), @size) }
pub fn Batch.transposed(self) -> Batch<T> { Batch { ..self, is_transposed: not @is_transposed } }

pub fn Batch.block(self, at: Size) -> Grid<T> {
  block = @entries.spaced_square(at / lanes * group_room(@size) + at % lanes, @size, lanes)
  if @is_transposed { block.transposed() } else { block }
}

pub fn Batch.groups(self) -> Groups<T.MachineTwin> {
  entries = T.as_machine_twins(@entries.packed())
  Groups { entries, size: @size, count: @count, is_transposed: @is_transposed }
}

// Builds another batch of this shape, at the given cost for each block.
pub fn Batch.build_like<T: Scalar, E>(
  self,
  operations_each: i128,
  edit budget: Budget,
  make: fn(Size) -> List<T.MachineTwin> fails E,
) -> Batch<T>? fails E {
  if @count.ceil_div(lanes) * group_room(@size) > budget.limit { return none }

  entries = if budget.is_dry_run {
    Grid<T>.blank(0, 1)
  } else {
    Grid.column(T.from_machine_twins(make(budget.limit)))
  }

  budget.spend(operations_each * @count, @stored())
  Batch { entries, size: @size, count: @count }
}

pub fn Batch.plus(self, other: Batch<T>, edit budget: Budget) -> Batch<T>? {
  if @size != other.size { return none }
  @build_like(area(@size, @size), edit budget, limit => @groups().plus(other.groups(), limit))
}

pub fn Batch.times(self, other: Batch<T>, edit budget: Budget) -> Batch<T>? {
  if @size != other.size { return none }
  @build_like(
    area(@size, @size) * (2 * @size - 1),
    edit budget,
    limit => @groups().times(other.groups(), limit),
  )
}

// Multiplies each column by the matching entry of a column of factors.
pub fn Batch.columns_scaled(self, factors: Grid<T>, edit budget: Budget) -> Batch<T>? {
  @build_like(
    area(@size, @size),
    edit budget,
    limit => @groups().columns_scaled(factors.transposed().view(), limit),
  )
}

// The entry has to be in a block, and `value` holds one number.
pub fn Batch.with_entry(
  self,
  row: Size,
  column: Size,
  value: Grid<T>,
  edit budget: Budget,
) -> Batch<T>? {
  @build_like(0, edit budget, limit => {
    @groups().with_entry(row, column, T.as_machine_twins(value.row(0))[0], limit)
  })
}

pub fn Batch.apply(self, x: Grid<T>, edit budget: Budget) -> Grid<T>? {
  if max(x.size(), group_room(@size)) > budget.limit { return none }

  budget.spend(x.size() * (2 * @size - 1), x.size())
  if budget.is_dry_run { return Grid<T>.blank(x.rows, x.columns) }
  images = @groups().apply(x.transposed().view(), budget.limit)
  Grid.of(x.rows, x.columns, T.from_machine_twins(images))
}
