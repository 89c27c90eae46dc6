// Runs a sign, and checks what it reads. In a reading, ◆ is an end mark and / is a break mark.

import ribbon { Ribbon }
import ../parts/font

pub fn columns_of(reading: Str) -> List<u8> {
  reading.char_list().flat_map(character => {
    glyph = match character {
      '◆' => font.end_mark
      '/' => font.break_mark
      else => font.glyph(character) else panic("the font has it")
    }

    List.filled_by(glyph.width, x => glyph.column(x))
  })
}

pub fn run_frames(edit sign: Ribbon, count: Int) {
  for _ in 0..count { _ = sign.next_frame() }
}

// Runs the sign for as long as this reading takes to come in, and checks that it did. The sign
// hasn't chosen its next glyph yet, so an edit that follows comes during the last character.
pub fn expect_next(edit sign: Ribbon, reading: Str) {
  expect_columns(edit sign, columns_of(reading))
}

// Does what `expect_next` does, for a reading that began in frame 1 and has partly come in.
pub fn expect_rest(edit sign: Ribbon, reading: Str) {
  expect_columns(edit sign, columns_of(reading)[sign.frames_begun()..])
}

pub fn expect_dark(edit sign: Ribbon, frames: Int) {
  expect_columns(edit sign, List.filled(frames, u8(0)))
}

fn expect_columns(edit sign: Ribbon, columns: [u8]) {
  expect List.filled_by(columns.size, _ => sign.next_frame().column(sign.width() - 1)) == columns
}
