test "a run of white space is one space, and the ends are trimmed" {
  expect Wording(" Rates\t\trise\r\nto\u{a0}5% ").text() == "Rates rise to\u{a0}5%"
}

test "a newsroom's punctuation and accents are kept, however an accent is encoded" {
  expect Wording("“São Paulo” — €5…").text() == "“São Paulo” — €5…"
  expect Wording("Cafe\u{301}") == Wording("Caf\u{e9}")
}

test "a headline with no words is refused" {
  expect Wording(each("", " ", "\n\u{2003}")) fails :blank
}

test "a character that the font lacks is refused, and named" {
  expect Wording("Yen ◆ falls") fails :no_glyph('◆')
  expect Wording("a\u{0}") fails :no_glyph('\u{0}')
  expect "{BadWording.no_glyph('◆')}" == "the font has no glyph for U+25C6"
}

test "every wording is tidy, and can be drawn" (text: Text) {
  wording = Wording(text) catch _ { return }
  expect wording.text().split(' ').all(word => not word.is_empty())
  expect wording.characters.all(character => font.glyph(character) is not none)
  expect Wording(wording.text()) == wording
}

test "no visible character that the font has is changed, or becomes a word boundary" {
  for code in 33..=0x10ffff {
    character = Char.of(u32(code)) else continue
    if font.glyph(character) is none or character == no_break_space { continue }
    for text in ["{character}", "a{character}b", "1{character}{character}2", "a {character} b"] {
      expect Wording(text).characters == text.char_list()
    }
  }
}

// All that Unicode calls white space.
const white_space = "\t\n\u{b}\u{c}\r \u{85}\u{a0}\u{1680}\u{2000}\u{2001}\u{2002}\u{2003}\u{2004}"
  + "\u{2005}\u{2006}\u{2007}\u{2008}\u{2009}\u{200a}\u{2028}\u{2029}\u{202f}\u{205f}\u{3000}"

// What a run of white space between two words should become.
fn space_for(gap: [Char]) -> Char {
  if gap.all(space => space is '\u{a0}' | '\u{2007}' | '\u{202f}') { '\u{a0}' } else { ' ' }
}

test "each kind of white space is a word boundary, unless the whole run is no-break spaces" {
  for one in white_space.chars {
    for other in white_space.chars {
      expect Wording("{one}a{one}b{one}{other}c{other}").characters
        == ['a', space_for([one]), 'b', space_for([one, other]), 'c']
      expect Wording("{one}{other}") fails :blank
    }
  }
}

test "just the listed characters are accepted, and any other is refused by name" {
  beyond_ascii = "£€¥°‘’“”«»–—…¡¿\u{2010}\u{2011}\u{2212}\u{ad}\u{feff}"
    + "ÀÁÂÃÄÅÆÇÈÉÊËĞÌÍÎÏİÑÒÓÔÕÖØŒŞŠÙÚÛÜÝŸŽ"
    + "àáâãäåæçèéêëğìíîïıñòóôõöøœşšùúûüýÿžß"
  listed = Set.of((beyond_ascii + white_space).char_list())
  for code in 0..=0x10ffff {
    character = Char.of(u32(code)) else continue
    text = "1{character}2"
    composed = unicode.nfc(text).char_list()
    if composed.first_where(one => one is not ' '..='~' and not listed.has(one)) is some(lacking) {
      expect Wording(text) fails :no_glyph(named) and named == lacking
    } else {
      _ = Wording(text)
    }
  }
}

// These meet in every way that tidying cares about: accents, runs of spaces, ends and refusals.
table Scrap   | typed: Str {
  letter      | "e"
  accent      | "\u{301}"
  space       | " "
  no_break    | "\u{a0}"
  soft_hyphen | "\u{ad}"
  order_mark  | "\u{feff}"
}

fn outcome(scraps: [Scrap]) -> Text {
  wording = Wording(scraps.map(scrap => scrap.typed).join("")) catch refusal { return "{refusal}" }
  wording.text()
}

test "a soft hyphen or a byte order mark makes no difference anywhere" (scraps: List<Scrap>) {
  expect outcome(scraps) == outcome(scraps.filter(scrap => scrap is not :soft_hyphen | :order_mark))
}

type Printable = u8 where 33 <= it <= 126
type Word = List<Printable> where it.size > 0

type Gap = List<u8> where it.size > 0

test "words come back as they were given" (first: Word, rest: List<(Word, Gap)>) {
  // No-break spaces are made common, so that a run often has nothing else.
  spaces = ("\u{a0}\u{2007}\u{202f}".repeat(10) + white_space).char_list()
  var typed = first.map(byte => Char(byte)), tidy = first.map(byte => Char(byte))
  for (word, picks) in rest {
    gap = picks.map(pick => spaces[pick % spaces.size])
    typed += gap + word.map(byte => Char(byte))
    tidy += [space_for(gap)] + word.map(byte => Char(byte))
  }

  expect Wording(typed.map(character => "{character}").join("")).characters == tidy
}
