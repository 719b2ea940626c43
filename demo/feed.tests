import system { FakeLog, FakeStdout }

test "each total is printed before the next item is asked for" {
  var stdout = FakeStdout.new()
  code = with Console = edit stdout, Log = FakeLog.new() { main() }
  expect code == 0
  expect stdout.out.utf8_lossy().lines() == [
    "feeding 5",
    "the total is 5",
    "feeding 7",
    "the total is 12",
    "feeding 30",
    "the total is 42",
  ]
}
