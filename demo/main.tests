import system { FakeLog, FakeStdout }

test "the demo shows a stall, and every design gets the same answer" {
  var stdout = FakeStdout.new()
  code = with Console = edit stdout, Log = FakeLog.new() { main() }
  printed = stdout.out.utf8_lossy()
  expect code == 0
  expect printed.contains("6  (literal stalls)  spill data_stack, forced")
  expect printed.contains("results: [15]") and printed.count(" 6765 ") == 6
}

test "a design changes only the stalls and background transfers of fibonacci(20)" {
  (config, stalls, background_transfers) =
    each((design(4, 0), 27_054, 0), (design(4, 2), 0, 109_444), (Config {}, 0, 10_324))

  report = stackcpu.run(stackcpu.assemble(fibonacci), 1_000_000, config)
  expect report.results == [6765] and report.deepest_data == 22 and report.deepest_return == 20
  expect report.counts
    == stackcpu.Counts { fetches: 65_674, operations: 186_073, stalls, background_transfers }
}
