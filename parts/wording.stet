// The text of a headline, checked and tidied for the sign.

import unicode
import ./font

// Words with one space between them. The font has a glyph for every character.
pub type Wording { pub readonly characters: List<Char> } where characters.size > 0
  claim every character in @characters { font.glyph(character) is not none }

pub type BadWording = blank | no_glyph(Char)

BadWording is Shown {
  fn text(self) -> Text {
    match self {
      :blank => "the headline has no words"
      :no_glyph(character) => "the font has no glyph for U+{Int(character).hex(4).upper_ascii()}"
    }
  }
}

// A character that the font lacks is refused, since leaving it out could change what the news says.
pub fn Wording.new(text: Str) -> Wording fails BadWording {
  composed = unicode.nfc(text)
  characters = unicode.words(composed).join(" ").char_list()
  if characters.is_empty() { fail :blank }
  for character in characters {
    if font.glyph(character) is none { fail :no_glyph(character) }
  }

  Wording { characters }
}

pub fn Wording.text(self) -> Text {
  claim result.char_list() == @characters

  var text = ""
  for character in @characters { text.push_char(character) }
  text
}
