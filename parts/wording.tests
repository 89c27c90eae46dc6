test "any run of white space is one word boundary, and the ends are trimmed" {
  expect Wording(" Rates\t\trise\r\nto\u{a0}5% ").text() == "Rates rise to 5%"
}

test "a newsroom's punctuation and accents are kept, however an accent is encoded" {
  expect Wording("“São Paulo” — €5…").text() == "“São Paulo” — €5…"
  expect Wording("Cafe\u{301}") == Wording("Caf\u{e9}")
}

test "a headline with no words is refused" {
  expect Wording(each("", " ", "\n\u{2003}")) fails :blank
}

test "a character that the font lacks is refused, and named" {
  expect Wording("Yen ◆ falls") fails :no_glyph('◆')
  expect Wording("a\u{0}") fails :no_glyph('\u{0}')
  expect "{BadWording.no_glyph('◆')}" == "the font has no glyph for U+25C6"
}

test "every wording is tidy, and can be drawn" (text: Text) {
  wording = Wording(text) catch _ { return }
  expect wording.text().split(' ').all(word => not word.is_empty())
  expect wording.characters.all(character => font.glyph(character) is not none)
  expect Wording(wording.text()) == wording
}
