import system { FakeLog, FakeStdout }

test "the demo prints six stills, each a caption and four lines of lamps" {
  var stdout = FakeStdout.new()
  code = with Console = edit stdout, Log = FakeLog.new() { main() }
  expect code == 0
  printed = stdout.out.utf8_lossy()
  expect printed.lines().size == 30 and printed.count("│") == 6 * 4 * 4
  expect printed.starts_with("Frame 96. An urgent headline came during \"bridge\".\n│█   █  ")
}
