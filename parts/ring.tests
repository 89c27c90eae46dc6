test "the ring holds the latest columns, in order" (incoming: List<Column>) {
  for width in [1, 2, 5] {
    var ring = Ring(width), history = List.filled(width, Column(0))
    for column in incoming {
      ring.scroll(column)
      history.push(column)
      expect List.filled_by(width, x => ring.column(x)) == history.last_items(width)
    }
  }
}

test "a row is read right at every panel width, wherever the ring wraps" {
  panel_width = each(1..=64)
  for panels in [1, 2, 130 / panel_width + 1] {
    var ring = Ring(panels * panel_width), words = List.filled(panels, u64.max_value())
    for n in 0..2 * ring.width {
      ring.scroll(u8.wrap(n * n * 31 + n / 3))
      var expected = List.filled(panels, u64(0))
      for x in 0..ring.width {
        expected[x / panel_width] |= u64((ring.column(x) >> (n % 8)) & 1) << (x % panel_width)
      }

      ring.read_row(n % 8, panel_width, edit words)
      expect words == expected
    }
  }
}
