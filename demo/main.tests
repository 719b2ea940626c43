import system { FakeLog, FakeStdout }

test "the demo prints what it should" {
  var stdout = FakeStdout.new()
  code = with Console = edit stdout, Log = FakeLog.new() { main() }
  expect code == 0
  expect stdout.out.utf8_lossy().lines() == [
    "[0, 1, 1, 2, 3, 5, 8, 13, 21, 34, ...] took 18 thunks the first time",
    "[0, 1, 1, 2, 3, 5, 8, 13, 21, 34, ...] took 0 thunks the second time",
    "add 2 is <function>, and with 40 it's 42",
    "careful: 1",
    "circular: a value depends on itself",
  ]
}
