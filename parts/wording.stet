// The text of a headline, checked and tidied for the sign.

import unicode
import ./font { no_break_space }

// Words with one space between them. A no-break space is part of a word, and never at either end of
// one. The font has a glyph for every character.
pub type Wording { pub readonly characters: List<Char> } where characters.size > 0
  claim every character in @characters { font.glyph(character) is not none }

pub type BadWording = blank | no_glyph(Char)

BadWording is Shown {
  fn text(self) -> Text {
    match self {
      :blank => "the headline has no words"
      :no_glyph(character) => "the font has no glyph for U+{Int(character).hex(4).upper_ascii()}"
    }
  }
}

// A character that the font lacks is refused, since leaving it out could change what the news says.
pub fn Wording.new(text: Str) -> Wording fails BadWording {
  characters = tidy_spaces(unicode.nfc(without_invisibles(text)))
  if characters.is_empty() { fail :blank }
  for character in characters {
    if font.glyph(character) is none { fail :no_glyph(character) }
  }

  Wording { characters }
}

// Removes soft hyphens and byte order marks.
fn without_invisibles(text: Str) -> Text { text.replace("\u{ad}", "").replace("\u{feff}", "") }

// Trims the ends, and turns each other run of white space into one space. That's a no-break space
// if the run has nothing else.
fn tidy_spaces(text: Str) -> List<Char> {
  var characters = List<Char>(), gap: Char? = none
  characters.reserve(text.size)
  for character in text.chars {
    if character.is_space() {
      gap = if is_no_break(character) and gap != ' ' { no_break_space } else { ' ' }
    } else {
      if gap.take() is some(space) and not characters.is_empty() { characters.push(space) }
      characters.push(character)
    }
  }

  characters
}

fn is_no_break(space: Char) -> Bool { space is '\u{a0}' | '\u{2007}' | '\u{202f}' }

pub fn Wording.text(self) -> Text {
  claim result.char_list() == @characters

  var text = ""
  for character in @characters { text.push_char(character) }
  text
}
