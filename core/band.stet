// Solves a block tridiagonal by taking each block down its diagonal as the pivot in turn. Halving
// it would need the inverse of one half, which is full.

import ../scalar { Field }
import ./approach { Approach, Findings }
import ./budget { Budget }
import ./factoring { factor }
import ./form { Form }
import ./grid { Grid }
import ./places { Place }
import ./precision { is_exact }
import ./problems { Singular, TooLarge }
import ./products { multiply_unprobed }
import ./solver { Solution, Solver, minus_product }
import ./sums { add, negate }

// The three blocks of one row of blocks, any of which may be zero.
data Row<T: Field> { left: Form<T>, middle: Form<T>, right: Form<T> }

pub type Band<T: Field> { whole: Form<T>, rows: List<Row<T>> }

// Returns none unless it has more than two rows of square blocks of one size, which are all dense
// or diagonal. A triangular form is left to be halved, which then takes no inverse.
pub fn Band.of(form: Form<T>) -> Band<T>? {
  :blocks(m) = form.kind() else return none
  if m.b.is_zero() or m.c.is_zero() { return none }

  places = try blocks_in_band(form)
  size = places[0].block.rows
  count = form.rows / size
  if count <= 2 or count > places.size or form.rows % size != 0 { return none }

  zero = Form<T>.zero(size, size)
  var rows = List.filled(count, Row { left: zero, middle: zero, right: zero })
  for place in places {
    edit row = rows[place.row / size]
    if place.column < place.row {
      row.left = place.block
    } else if place.column == place.row {
      row.middle = place.block
    } else {
      row.right = place.block
    }
  }

  Band { whole: form, rows }
}

// The blocks off the diagonal are looked at first, since that's where most forms go wrong.
fn blocks_in_band<T: Field>(form: Form<T>) -> List<Place<T>>? {
  var waiting = [Place { block: form }].list(), found = List<Place<T>>()
  while waiting.pop() is some(place) {
    match place.block.kind() {
      :blocks(_) => waiting.append(place.parts().sorted_by(part => part.row != part.column))
      :identity(_) | :diagonal(_) | :dense(_) => {
        size = found.first()?.block.rows else place.block.rows
        if not is_in_band(place, size) { return none }
        found.push(place)
      }
      else => return none
    }
  }

  found
}

fn is_in_band<T: Field>(place: Place<T>, size: Size) -> Bool {
  place.block.rows == size
    and place.block.columns == size
    and place.row % size == 0
    and place.column % size == 0
    and (place.row - place.column).abs() <= size
}

// A row after elimination, in which X is the pivot's inverse times the block on its right.
data Step<T: Field> { left: Form<T>, pivot: Solver<T>, x: Form<T> }

pub type Swept<T: Field> { pub readonly whole: Form<T>, steps: List<Step<T>> }

// Returns none at a singular pivot, unless that shows the whole to be singular.
pub fn Band.swept(
  self,
  approach: Approach,
  edit findings: Findings,
  edit budget: Budget,
) -> Swept<T>? fails Singular | TooLarge {
  var steps = List<Step<T>>()
  for at, row in @rows {
    rest = if steps.last() is some(above) {
      add(
        row.middle,
        negate(multiply_unprobed(row.left, above.x, edit budget), edit budget),
        edit budget,
      )
    } else {
      row.middle
    }

    pivot = factor(rest, approach, edit findings, edit budget) catch Singular(singular) {
      if at == @rows.size - 1 and is_exact<T>() { fail singular }
      return none
    }

    steps.push(Step { left: row.left, x: pivot.solve_form(row.right, edit budget), pivot })
  }

  Swept { whole: @whole, steps }
}

pub fn Swept.pivots(self) -> List<Solver<T>> { @steps.map(step => step.pivot) }

pub fn Swept.solve(self, b: Grid<T>, edit budget: Budget) -> Solution<T> fails TooLarge {
  size = @steps[0].pivot.size
  var parts = List<Grid<T>>()
  for at, step in @steps {
    own = b.row_range(at * size, size)
    side = if at == 0 { own } else { minus_product(own, step.left, parts[at - 1], edit budget) }
    parts.push(step.pivot.solve(side, edit budget))
  }

  draft = Grid.stacked(parts, @steps.size, edit budget)
  for at in reverse 0..parts.size - 1 {
    parts[at] = minus_product(parts[at], @steps[at].x, parts[at + 1], edit budget)
  }

  Solution { x: Grid.stacked(parts, @steps.size, edit budget), draft }
}
