// Tells whether a product of floats kept about half of the digits that applying its factors in turn
// does, by trying both on probe vectors.

import random
import ../scalar { Scalar }
import ./apply { apply }
import ./budget { Budget }
import ./fast/measuring { larger }
import ./form { Form }
import ./grid { Grid }
import ./precision { is_exact, notable_loss, product_tolerance }
import ./problems { TooLarge }

// Follows the products of one call. One that's off has none of them probed.
pub type Watch {
  pub readonly is_on: Bool,

  // Whether a product has lost enough digits for a later one to make that matter.
  pub readonly has_canceled: Bool = false,
}

pub fn Watch.on() -> Watch { Watch { is_on: true } }
pub fn Watch.off() -> Watch { Watch { is_on: false } }

// However high the limit is, a probe takes little more room than the factors do.
fn room_for<T: Scalar>(factors: [Form<T>], budget: Budget) -> Size {
  Size(min(2 * max(factors.sum(factor => factor.stored), 1 << 20), budget.limit))
}

fn longest_side<T: Scalar>(factors: [Form<T>]) -> Size {
  factors.map(factor => max(factor.rows, factor.columns)).max() else panic("there are factors")
}

pub fn can_probe<T: Scalar>(factors: [Form<T>], budget: Budget) -> Bool {
  longest_side(factors) <= room_for(factors, budget)
}

// A product is `fragile` if it's accurate but has lost some digits.
pub type Verdict = accurate | fragile | spoiled

// Notes any loss that it finds. A product passes if there turns out to be no room to probe it.
pub fn Watch.probe<T: Scalar>(
  edit self,
  product: Form<T>,
  factors: [Form<T>],
  edit budget: Budget,
) -> Verdict {
  var own = budget.within(room_for(factors, budget))
  verdict = judge(product, factors, edit own) catch TooLarge(_) { Verdict.accurate }
  budget.absorb(own)
  if verdict is not :accurate { @has_canceled = true }
  verdict
}

const small_probe = 2

fn judge<T: Scalar>(product: Form<T>, factors: [Form<T>], edit budget: Budget) -> Verdict
    fails TooLarge {
  count = if 2 * longest_side(factors) <= budget.limit { 2 } else { 1 }

  // A Scalar can't divide, so the probes get all of a float's digits by being large. If that
  // overflows, small ones have to do.
  for least in [(1.0 / T.epsilon).to_int_clamped(1, 1 << 60), small_probe] {
    x = probes<T>(product.columns, count, least, edit budget)
    (expected, found) = (in_turn(factors, x, edit budget), apply(product, x, edit budget))
    gaps = found.minus(expected, edit budget)
    if budget.is_dry_run { return :accurate }

    errors =
      List.filled_by(count, k => error_of(gaps.column_range(k, 1), expected.column_range(k, 1)))
    if errors.all(error => error <= T.epsilon * notable_loss<T>()) { return :accurate }
    if errors.all(error => error <= product_tolerance<T>()) { return :fragile }
    if least > small_probe and not gaps.largest().is_finite() { continue }

    // The factors may do no better in turn, as when the product is zero but for rounding. Their own
    // error shows in how far three times the probes are from giving three times the image.
    three = Grid.column([T.from_int(3)])
    noise = in_turn(factors, x.scaled(three, edit budget), edit budget)
      .minus(expected.scaled(three, edit budget), edit budget)
    for k, error in errors {
      (gap, own) = (gaps.column_range(k, 1).largest(), noise.column_range(k, 1).largest())
      is_excused = not own.is_finite() or (gap <= 3.0 * own and may_be_excused<T>(error))
      if not (error <= product_tolerance<T>() or is_excused) { return :spoiled }
    }

    return :fragile
  }

  panic("the small probes give a verdict")
}

// An error that's about as large as the factors' own is let through if it's near the tolerance, or
// leaves little to save. Otherwise each product in a row of them could be a few times worse.
fn may_be_excused<T: Scalar>(error: F64) -> Bool {
  error <= 8.0 * product_tolerance<T>() or error * notable_loss<T>() >= 1.0
}

// Each entry is from `least` to twice that, so that none is overlooked. The first vector is
// positive, which brings out errors that add up, and the second has mixed signs.
fn probes<T: Scalar>(size: Size, count: Size, least: Int, edit budget: Budget) -> Grid<T>
    fails TooLarge {
  var rng = random.new(1)
  rows = Grid.tabulate(count, size, "probing with", 0, edit budget, (k, _) => {
    drawn = rng.below(2 * least)
    entry = least + drawn / 2
    T.from_int(if k == 1 and drawn % 2 == 1 { -entry } else { entry })
  })

  rows.turned()
}

fn in_turn<T: Scalar>(factors: [Form<T>], x: Grid<T>, edit budget: Budget) -> Grid<T>
    fails TooLarge {
  var image = x
  for _, factor in reverse factors { image = apply(factor, image, edit budget) }
  image
}

// The largest gap, as a part of the image's entry there or else of its average entry. Going by the
// largest entry would let a huge one excuse all the others.
fn error_of<T: Scalar>(gaps: Grid<T>, image: Grid<T>) -> F64 {
  share = 1.0 / F64(image.rows)
  var average = 0.0, error = 0.0
  image.each_in_column(entry => { average += share * entry.magnitude() })
  for i in 0..gaps.rows {
    gap = gaps.at(i, 0).magnitude()
    if gap != 0.0 {
      error = larger(error, gap / max(image.at(i, 0).magnitude(), average))
    }
  }

  error
}

// Notes a product that's far smaller than its sides suggest, since its rounding errors aren't. This
// only compares numbers, and so costs nothing.
pub fn Watch.note_canceling<T: Scalar>(
  edit self,
  a: Form<T>,
  b: Form<T>,
  product: Form<T>,
  budget: Budget,
) {
  if is_exact<T>() or budget.is_dry_run or @has_canceled { return }
  if largest_term(a) * largest_term(b) > notable_loss<T>() * largest_term(product) {
    @has_canceled = true
  }
}

// About how large the terms of its entries get. A correction's terms aren't balanced here, so one's
// column may be paired with another's row, and their units can make the answer far too large. It
// only decides whether a chain is probed whole: an overstated side may cost a needless probe, and
// an overstated product may miss one.
fn largest_term<T: Scalar>(form: Form<T>) -> F64 {
  if form.as_batch() is some(batch) { return batch.groups().largest() }

  match form.kind() {
    :zero => 0.0
    :identity(grid) | :diagonal(grid) | :dense(grid) => grid.largest()
    :low_rank(tall, wide) => tall.largest() * wide.largest()
    :blocks(m) => largest_of([m.a, m.b, m.c, m.d])
    :kronecker(pattern, tile) => largest_term(pattern) * largest_term(tile)
    :inverse(inverse) =>
      largest_term(inverse.steps.before) * inverse.steps.core.largest_reciprocal()
    :sum => largest_of(form.terms())
    :product => {
      var total = 1.0
      for factor in form.factors() { total *= largest_term(factor) }
      total
    }
  }
}

fn largest_of<T: Scalar>(forms: [Form<T>]) -> F64 {
  var found = 0.0
  for form in forms { found = larger(found, largest_term(form)) }
  found
}
