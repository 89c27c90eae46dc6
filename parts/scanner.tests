// The columns that the tests feed in. No two that are near each other are alike.
fn nth_column(n: Int) -> Column {
  if n < 0 { 0 } else { u8.wrap(n * 37 + 1) }
}

fn draw_column(edit drawn: Int) -> Column {
  drawn += 1
  nth_column(drawn - 1)
}

fn Scanner.lamps(self, row: Row) -> List<Bool> { List.filled_by(@width(), x => @is_lit(x, row)) }

test "after every pulse, the lamps show just the last whole row, of its own frame's picture" {
  panel_width = each(1, 3, 8)
  frames_per_step = each(1, 3)
  var scanner = Scanner(each(1, 2), panel_width, frames_per_step), drawn = 0
  width = scanner.width()
  for pulses in 1..=(width + 3) * frames_per_step * rows * width {
    scanner.pulse(() => draw_column(edit drawn))
    if pulses < width {
      expect scanner.lit_row is none
      continue
    }

    rows_before = pulses / width - 1
    row = rows_before % rows
    steps = rows_before / rows / frames_per_step + 1
    expected = List.filled_by(width, x => (nth_column(steps - width + x) >> row) & 1 == 1)
    expect scanner.lit_row == row and scanner.lamps(row) == expected
    expect not scanner.lamps((row + 1) % rows).has(true)
  }
}
