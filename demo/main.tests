import system { FakeLog, FakeStdout }

test "the demo draws all twelve kept links in both pictures" {
  var stdout = FakeStdout.new()
  code = with Console = edit stdout, Log = FakeLog.new() { main() }
  expect code == 0
  expect stdout.out.utf8_lossy().count("<polygon") == 24
}
