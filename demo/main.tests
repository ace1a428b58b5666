import system { FakeLog, FakeStdout }

test "the demo is told its crop, and its tiles have no seams" {
  var stdout = FakeStdout.new()
  code = with Console = edit stdout, Log = FakeLog.new() { main() }
  printed = stdout.out.utf8_lossy()
  expect code == 0
  expect printed.starts_with("the branches don't line up; crop 2 from the start and 2 from the end")
  expect printed.ends_with("the tiles match the whole picture\n")
}
