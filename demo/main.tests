import system { FakeLog, FakeStdout }

test "the demo draws the sleeper's late flush, and names the hung core" {
  var stdout = FakeStdout.new()
  code = with Console = edit stdout, Log = FakeLog.new() { main() }
  text = stdout.out.utf8_lossy()
  expect code == 0
  expect text.contains("zzzz++++++++++++++F====")
  expect text.contains("core 0's flush: sent at 300, resumed at 2900, completed at 6650")
  expect text.ends_with("interrupts: 3 sent, 1 saved\n  core 3 failed to answer\n")
}
