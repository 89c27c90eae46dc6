test "the ring holds the latest columns, in order" (incoming: List<Column>) {
  for width in [1, 2, 5] {
    var ring = Ring(width), history = List.filled(width, Column(0))
    for column in incoming {
      ring.scroll(column)
      history.push(column)
      expect List.filled_by(width, x => ring.column(x)) == history.last_items(width)
    }
  }
}
