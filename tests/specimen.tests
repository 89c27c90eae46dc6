// Checks that each character looks like itself. Every other test takes the font's word for that.
//
// specimen.txt has lines of text, each above the picture that the sign should show for it. It has
// been proofread by eye, so if you change a glyph, mend its picture by hand, and read it again. The
// space in its last line of text is a no-break one.

import ribbon { Ribbon }
import ../parts/font

const specimen: [u8] = embed "specimen.txt"

data Sample { text: Text, picture: Text }

fn samples() -> List<Sample> {
  specimen.utf8_lossy().trim().split_text("\n\n").map(block => {
    (text, picture) = block.cut('\n')
    Sample { text, picture: picture else panic("a picture follows each line of text") }
  })
}

test "the sign shows each line of the specimen" {
  for sample in samples() {
    var sign = Ribbon(sample.picture.lines()[0].size, 1)
    sign.submit(sample.text)
    for _ in 1..sign.width() { _ = sign.next_frame() }
    expect "{sign.next_frame()}" == sample.picture
  }
}

test "the specimen has every character that the font has" {
  shown = Set.of(samples().flat_map(sample => sample.text.char_list()))
  for code in 0..=0x10ffff {
    if Char.of(u32(code)) is some(character) and font.glyph(character) is not none {
      expect shown.has(character)
    }
  }
}
