import system { FakeLog, FakeStdout }

test "the demo prints six stills, each a caption and four lines of lamps" {
  var stdout = FakeStdout.new()
  code = with Console = edit stdout, Log = FakeLog.new() { main() }
  expect code == 0
  printed = stdout.out.utf8_lossy()
  expect printed.lines().size == 30 and printed.count("│") == 6 * 4 * 4
  expect printed.starts_with("Frame 96. An urgent headline came during \"bridge\".\n│█   █  ")
}

test "a live frame fits in a terminal of 80 columns" {
  var stdout = FakeStdout.new()
  Env.args.answer_next(["--live"])
  _ = with Console = edit stdout, Log = FakeLog.new() { main() }
  expect stdout.out.utf8_lossy().lines()[1].char_count() <= 80
}
