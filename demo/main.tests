import system { FakeLog, FakeStdout }

test "the demo explains the circular import, and calculates each cell after those that it reads" {
  var stdout = FakeStdout.new()
  with Console = edit stdout, Log = FakeLog.new() { main() }
  expect stdout.out.utf8_lossy().lines() == [
    "circular import: orders -> customers -> invoices -> orders",
    "calculate: price",
    "calculate: tax",
    "calculate: total",
    "solve together: bonus, profit",
  ]
}
