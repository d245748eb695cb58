import system { FakeLog, FakeStdout }

test "the exact part of the demo prints its order and its determinant" {
  var stdout = FakeStdout.new()
  with Console = edit stdout, Log = FakeLog.new() { fractions() }
  expect stdout.out.utf8_lossy() == "order: (0 (1 2))\ndeterminant: 5/192\n"
}

test "the demo solves and inverts a million rows within its limit" {
  set_time_limit(120s)
  var stdout = FakeStdout.new()
  with Console = edit stdout, Log = FakeLog.new() {
    sensors()
    blur()
  }

  text = stdout.out.utf8_lossy()
  expect text.contains("first weight: 0.033015\nlog determinant: 1510444.67\n")
  expect text.contains("inverse: sum(diagonal 1000000, rank-1 1000000x1000000)\n")
  expect text.contains("unblur: kronecker(dense 100x100, kronecker(dense 100x100, dense 100x100))")
  expect text.contains("since no identity inverts it, needs 1000000000000 numbers")
}
