import system { FakeLog, FakeStdout }

test "every column comes back" {
  var stdout = FakeStdout.new()
  code = with Console = edit stdout, Log = FakeLog.new() { main() }
  expect code == 0
  expect stdout.out.utf8_lossy().count("identical\n") == 5
}
