import system { FakeEnv, FakeLog, FakeStdout }

fn expect_whole_run(stem_count: Int, step_cm: Int) {
  var stdout = FakeStdout.new()
  env = FakeEnv { arguments: ["{stem_count}", "{step_cm}"], trusts_arguments: true }
  code = with Env = env, Console = edit stdout, Log = FakeLog.new() { main() }
  expect code == 0 and stdout.out.utf8_lossy().count("corrected total") == 2
}

test "it runs to its end where the step is longer than any stem" {
  expect_whole_run(100, each(3001, 65_535))
}

test "bad arguments only get the usage, on standard error" {
  arguments: List<Text> = each(["100"], ["0", "10"], ["100", "x"], ["100", "65536"])
  var stdout = FakeStdout.new(), log = FakeLog.new()
  env = FakeEnv { arguments, trusts_arguments: true }
  code = with Env = env, Console = edit stdout, Log = edit log { main() }
  expect code == 2 and stdout.out.is_empty() and log.lines == ["usage: bench STEMS STEP_CM..."]
}
