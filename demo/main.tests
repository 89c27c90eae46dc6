import system { FakeLog, FakeStdout }

test "the demo prints eight stills, each a caption and four lines of lamps" {
  var stdout = FakeStdout.new()
  code = with Console = edit stdout, Log = FakeLog.new() { main() }
  expect code == 0
  printed = stdout.out.utf8_lossy()
  expect printed.lines().size == 40 and printed.count("│") == 8 * 4 * 4
  expect printed.starts_with("Frame 72. An urgent headline came during \"bridge\".\n│█   █  ")
}

// Returns the rows that the demo leaves in a terminal of 80 columns, which wraps longer lines.
fn screen_after(printed: Str) -> List<Text> {
  var screen = List<Text>()
  for line in printed.lines() {
    (before, after) = line.cut_text("A\u{1b}[J")
    if after is not none {
      rows_up = before.trim_prefix("\u{1b}[").to_int() else panic("a rewind has a count")
      screen.truncate(screen.size - rows_up)
    }

    for row in (after else line).char_list().chunks(80) {
      screen.push(row.map(character => "{character}").join(""))
    }
  }

  screen
}

test "a live frame fits in a terminal of 80 columns" {
  var stdout = FakeStdout.new()
  Env.args.answer_next(["--live"])
  _ = with Console = edit stdout, Log = FakeLog.new() { main() }
  expect stdout.out.utf8_lossy().lines()[1].char_count() <= 80
}

test "in a terminal of 80 columns no still wraps, and a live run leaves just its last frame" {
  is_live = each(false, true)
  var stdout = FakeStdout.new()
  Env.args.answer_next(if is_live { ["--live"] } else { [] })
  _ = with Console = edit stdout, Log = FakeLog.new() { main() }
  printed = stdout.out.utf8_lossy()
  screen = screen_after(printed)
  expect screen.size == if is_live { 5 } else { printed.lines().size }
}
