// Products of grids.

import cpu/simd512
import ./dots { by_stretches, run_length, run_sums, stretch_length, sums_room }
import ./entrywise { combine }
import ./machine { Machine, accumulate, lanes }
import ./panels { Span, View, by_strips }
import ./room { working_array }

// A product's terms are added one after another, or else each run's are and then the runs are,
// which rounds less.
pub type Summing = in_turn | in_runs

// Returns a times b, column by column. b should have at least as many columns as a has rows.
pub fn product<M: Machine>(a: View<M>, b: View<M>, summing: Summing, limit: Size) -> List<M> {
  require a.columns == b.rows

  runs = a.columns.ceil_div(run_length)
  is_long = b.columns <= run_length and a.columns >= 2 * stretch_length
  if is_long and summing is :in_runs and long_room(a.rows, b) <= limit {
    return long_product(a, b.transposed(), limit)
  }

  by_strips(a.rows, b.columns, min(a.columns, run_length), limit, columns => {
    var totals = of_run(a, b, 0, columns, limit)
    for run in 1..runs {
      if summing is :in_turn {
        terms = terms_of(run, b.rows)
        add_product(edit totals, a, terms, b.panels(terms, columns, limit))
      } else {
        combine(edit totals, :add, of_run(a, b, run, columns, limit))
      }
    }

    totals
  })
}

// It copies a stretch of each of b's columns, and keeps the sums of every stretch.
fn long_room<M: Machine>(rows: Size, b: View<M>) -> i128 {
  max(b.columns * stretch_length, sums_room(rows * b.columns, b.rows))
}

// A small product of many terms has too few strips to share out.
fn long_product<M: Machine>(xs: View<M>, vs: View<M>, limit: Size) -> List<M> {
  sums = by_stretches(
    vs.columns,
    (_, span) => run_sums(
      vs.rows_in(span, limit).slices(),
      xs.rows_in(span, limit).slices(),
      limit,
    ),
  )
  View.of(xs.rows, vs.rows, dots.totals(sums.map(each => each[..]), limit), vs.rows, 1)
    .by_columns(limit)
}

fn terms_of(run: Size, term_count: Size) -> Span {
  Span { first: run * run_length, count: min(run_length, term_count - run * run_length) }
}

fn of_run<M: Machine>(a: View<M>, b: View<M>, run: Size, columns: Span, limit: Size) -> List<M> {
  terms = terms_of(run, b.rows)
  times_panels(a, terms, b.panels(terms, columns, limit), limit)
}

// Returns the panels of some columns of a, times the given panels.
pub fn times_panels<M: Machine>(a: View<M>, terms: Span, panels: [M], limit: Size) -> List<M> {
  var totals = working_array(panels.size / terms.count * a.rows, M.empty_sum(), limit)
  add_product(edit totals, a, terms, panels)
  totals
}

simd fn add_product<M: Machine>(edit totals: [M], a: View<M>, terms: Span, panels: [M]) {
  simd512.enable()
  count = terms.count
  var copied = [M.lane_from_int(0); run_length]
  panel_count = panels.size / (count * lanes)
  for i in 0..a.rows {
    weights = if a.lines_are_rows and a.line(i, 0).step == 1 {
      a.line(i, terms.first).entries[..count]
    } else {
      a.copy_row(i, terms.first, edit copied[..count])
      copied[..count]
    }

    for at in 0..panel_count {
      panel = panels.chunk(at, count * lanes)
      edit total = totals.chunk(at * a.rows + i, lanes)
      accumulate(
        edit total,
        :plus,
        count,
        (k, _) => weights[k],
        (k, lane) => panel[k * lanes + lane],
      )
    }
  }
}
