import system { FakeLog, FakeStdout }

test "the exact part of the demo prints its order and its determinant" {
  var stdout = FakeStdout.new()
  with Console = edit stdout, Log = FakeLog.new() { fractions() }
  expect stdout.out.utf8_lossy() == "order: (0 (1 2))\ndeterminant: 5/192\n"
}
