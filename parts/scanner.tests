// The columns that the tests feed in. No two that are near each other are alike.
fn nth_column(n: Int) -> Column {
  if n < 0 { 0 } else { u8.wrap(n * 37 + 1) }
}

fn draw_column(edit drawn: Int) -> Column {
  drawn += 1
  nth_column(drawn - 1)
}

fn Scanner.lamps(self, row: Row) -> List<Bool> { List.filled_by(@width(), x => @is_lit(x, row)) }

test "after every pulse, the lamps show just the last whole row, of its own frame's picture" {
  panel_width = each(1, 3, 8)
  frames_per_step = each(1, 3)
  var scanner = Scanner(each(1, 2), panel_width, frames_per_step), drawn = 0
  width = scanner.width()
  for pulses in 1..=(width + 3) * frames_per_step * rows * width {
    scanner.pulse(() => draw_column(edit drawn))
    if pulses < width {
      expect scanner.lit_row is none
      continue
    }

    rows_before = pulses / width - 1
    row = rows_before % rows
    steps = rows_before / rows / frames_per_step + 1
    expected = List.filled_by(width, x => (nth_column(steps - width + x) >> row) & 1 == 1)
    expect scanner.lit_row == row and scanner.lamps(row) == expected
    expect not scanner.lamps((row + 1) % rows).has(true)
  }
}

test "a frame is read back whole, wherever in its scan the reading starts" {
  var scanner = Scanner(2, 3, 1), drawn = 0, frame = frames.dark_for(Chain(1, 1))
  for head_start in 0..rows * 6 {
    for _ in 0..head_start { scanner.pulse(() => draw_column(edit drawn)) }
    scanner.scan_frame(edit frame, () => draw_column(edit drawn))
    expect drawn == head_start + 1
    expect List.filled_by(6, x => frame.column(x))
      == List.filled_by(6, x => nth_column(drawn - 6 + x))
  }
}

test "a frame prints as a line for each row" {
  var scanner = Scanner(2, 2, 1), frame = frames.dark_for(scanner.chain)
  for column in [u8(0b1000_0001), 0b10, 0b101] { scanner.scan_frame(edit frame, () => column) }
  expect "{frame}" == ".#.#\n..#.\n...#\n....\n....\n....\n....\n.#.."
}
