import random
import ./solving

fn drawn(size: Size, seed: u64) -> Form<F64> {
  var rng = random.new(seed)
  Form.dense(Grid.of(size, size, List.filled_by(size * size, _ => rng.normal())))
}

// A float's real run is charged the iteration that it does, and ceilings for the smaller steps.
test "a float's estimate is a ceiling, and the work on drawn factors is over a tenth of it" {
  set_time_limit(120s)
  other = each(Form<F64>.unit(10_000), Form.kronecker(drawn(100, 3), drawn(100, 4)))
  sum = Form.sum(10_000, 10_000, [Form.kronecker(drawn(100, 1), drawn(100, 2)), other])
  var real = Budget.new(:inverse, 400_000), dry_run = real.dry_run()
  expect solving.invert(sum, edit real).stored == solving.invert(sum, edit dry_run).stored
  expect real.operations <= dry_run.operations <= 10 * real.operations
  expect real.largest == dry_run.largest
}
