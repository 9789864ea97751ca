import system { FakeLog, FakeStdout }

test "the match survives its bad day, with a warning for each failure" {
  var stdout = FakeStdout.new()
  code = with Console = edit stdout, Log = FakeLog.new() { main() }
  expect code == 0

  report = stdout.out.utf8_lossy()
  expect report.contains("Blue is 7.000 ms slower, which is 36 packets.\nThe ring has 38 slots.")
  expect report.count("WARNING") == 3 and report.count("protected again") == 3
  expect report.ends_with("got 444,966 and lost 0.\nEach came out 11.788 ms after it was sent.\n")
}
