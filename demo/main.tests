import system { FakeLog, FakeStdout }

test "the demo shows a plan, more long logs as they pay more, and what rot costs" {
  var stdout = FakeStdout.new()
  code = with Console = edit stdout, Log = FakeLog.new() { main() }
  expect code == 0
  printed = stdout.out.utf8_lossy()
  expect printed.contains("0 to 430 cm: saw log, top 300 mm, €29.16")
  expect printed.contains("With 0% extra for long logs: €144,211.92, and 772 of 8466")
  expect printed.contains("With 15% extra for long logs: €154,451.94, and 4457 of 7148")
  expect printed.contains("With rot in 15% of the butts: €138,991.32, and 68 pulp logs")
  expect printed.contains("The rot costs €5,220.60.")
}
