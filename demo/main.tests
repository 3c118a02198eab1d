import system { FakeLog, FakeStdout }

test "the demo shows a stall, and every design gets the same answer" {
  var stdout = FakeStdout.new()
  code = with Console = edit stdout, Log = FakeLog.new() { main() }
  printed = stdout.out.utf8_lossy()
  expect code == 0
  expect printed.contains("6  (literal stalls)  spill data_stack, forced")
  expect printed.contains("results: [15]") and printed.count(" 6765 ") == 6
}
