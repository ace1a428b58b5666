import system { FakeLog, FakeStdout }

const readme: Str = embed "../README.md"
const source: Str = embed "tiles.stet"

test "README.md shows this whole program, and just what it prints" {
  var stdout = FakeStdout.new()
  code = with Console = edit stdout, Log = FakeLog.new() { main() }
  expect code == 0
  expect readme.contains("```stet\n{source}```")
  expect readme.contains("```text\n{stdout.out.utf8_lossy()}```")
}
