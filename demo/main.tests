import system { FakeLog, FakeStdout }

test "the demo finds each effect, and reports the look-alike and the holiday" {
  var stdout = FakeStdout.new()
  code = with Console = edit stdout, Log = FakeLog.new() { main() }
  expect code == 0
  printed = stdout.out.utf8_lossy()
  expect printed.contains("temperature is curved") and printed.contains("hour is curved")
  expect printed.contains("price is straight") and printed.contains("wind is absent")
  expect printed.contains("Warning: feels_like can imitate")
  expect printed.contains(`0.0 weekday, unseen("Holiday")`)
}
