// Where the blocks of a tree of blocks are.

import ../scalar { Scalar }
import ./budget { Budget }
import ./form { Form }

pub data Place<T: Scalar> { block: Form<T>, row: Size = 0, column: Size = 0 }

// Returns the blocks one level down, apart from zeros. Any other form has none.
pub fn Place.parts(self) -> List<Place<T>> {
  :blocks(m) = @block.kind() else return []
  (lower, right) = (@row + m.a.rows, @column + m.a.columns)
  [
    Place { block: m.a, row: @row, column: @column },
    Place { block: m.b, row: @row, column: right },
    Place { block: m.c, row: lower, column: @column },
    Place { block: m.d, row: lower, column: right },
  ].filter(place => not place.block.is_zero())
}

// Whether some row passes through no block but those that are plainly zero.
pub fn has_empty_row<T: Scalar>(form: Form<T>, budget: Budget) -> Bool {
  var places = [Place { block: form }].list(), filled = List<(Size, Size)>()
  while places.pop() is some(place) {
    if place.block.kind() is :blocks(_) and place.block.batched_size() is none {
      places.append(place.parts())
    } else if not is_plainly_zero(place.block, budget) {
      filled.push((place.row, place.row + place.block.rows))
    }
  }

  var end: Size = 0
  for (first, after) in filled.sorted() {
    if first > end { return true }
    end = max(end, after)
  }

  end < form.rows
}

// Diagonal blocks that cancel are still stored as a diagonal. A dry run supposes that none do.
fn is_plainly_zero<T: Scalar>(form: Form<T>, budget: Budget) -> Bool {
  match form.kind() {
    :zero => true
    :identity(column) | :diagonal(column) if not budget.is_dry_run => {
      var is_zero = true
      column.each_in_column(entry => { is_zero = is_zero and entry.is_zero() })
      is_zero
    }
    else => false
  }
}
