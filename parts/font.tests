fn columns_of(character: Char) -> List<Column> {
  found = glyph(character) else panic("the font has it")
  copy found.columns[..found.width]
}

test "a glyph's columns run from the left, with the top row in bit 0, and end with a dark one" {
  expect columns_of('L') == [0b0111_1111, 0b0100_0000, 0b0100_0000, 0b0100_0000, 0]
  expect columns_of(',') == [0b1000_0000, 0b0100_0000, 0]
  expect columns_of(' ') == [0, 0, 0, 0]
}

test "the font is proportional" {
  expect "inAW".char_list().map(character => columns_of(character).size) == [2, 5, 6, 8]
}

test "it has all of printable ASCII, and no control character" {
  for code in 0..128 {
    expect (glyph(Char(u8(code))) is not none) == (32 <= code < 127)
  }
}

test "no two glyphs look alike" {
  var seen = Set<List<Column>>()
  for _, drawing in drawings { seen.add(copy drawing.columns[..drawing.width]) }
  expect seen.size == drawings.size
}
