test "any run of white space is one word boundary, and the ends are trimmed" {
  expect Wording(" Rates\t\trise\r\nto\u{a0}5% ").text() == "Rates rise to 5%"
}

test "a newsroom's punctuation and accents are kept, however an accent is encoded" {
  expect Wording("“São Paulo” — €5…").text() == "“São Paulo” — €5…"
  expect Wording("Cafe\u{301}") == Wording("Caf\u{e9}")
}

test "a headline with no words is refused" {
  expect Wording(each("", " ", "\n\u{2003}")) fails :blank
}

test "a character that the font lacks is refused, and named" {
  expect Wording("Yen ◆ falls") fails :no_glyph('◆')
  expect Wording("a\u{0}") fails :no_glyph('\u{0}')
  expect "{BadWording.no_glyph('◆')}" == "the font has no glyph for U+25C6"
}

test "every wording is tidy, and can be drawn" (text: Text) {
  wording = Wording(text) catch _ { return }
  expect wording.text().split(' ').all(word => not word.is_empty())
  expect wording.characters.all(character => font.glyph(character) is not none)
  expect Wording(wording.text()) == wording
}

test "no character that the font has is changed, or becomes a word boundary" {
  for code in 33..=0x10ffff {
    character = Char.of(u32(code)) else continue
    if font.glyph(character) is none { continue }
    for text in ["{character}", "a{character}b", "1{character}{character}2", "a {character} b"] {
      expect Wording(text).characters == text.char_list()
    }
  }
}

// All that Unicode calls white space.
const white_space = "\t\n\u{b}\u{c}\r \u{85}\u{a0}\u{1680}\u{2000}\u{2001}\u{2002}\u{2003}\u{2004}"
  + "\u{2005}\u{2006}\u{2007}\u{2008}\u{2009}\u{200a}\u{2028}\u{2029}\u{202f}\u{205f}\u{3000}"

test "each kind of white space is a word boundary" {
  for gap in white_space.chars {
    expect Wording("{gap}a{gap}b{gap}{gap}c{gap}").text() == "a b c"
  }
}

type Printable = u8 where 33 <= it <= 126
type Word = List<Printable> where it.size > 0

test "words come back as they were given" (first: Word, rest: List<(Word, u8)>) {
  gaps = white_space.char_list()
  var typed = first.map(byte => Char(byte)), tidy = first.map(byte => Char(byte))
  for (word, pick) in rest {
    typed += List.filled(1 + pick % 3, gaps[pick % gaps.size]) + word.map(byte => Char(byte))
    tidy += [' '] + word.map(byte => Char(byte))
  }

  expect Wording(typed.map(character => "{character}").join("")).characters == tidy
}
