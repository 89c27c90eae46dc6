// Turns the playlist's pieces into columns, one at a time, so no headline is ever drawn ahead.

import ./font { Column, Glyph }
import ./playlist { Piece, Playlist }

pub type Pen { glyph: Glyph, drawn: Size } where drawn <= glyph.width

pub fn Pen.new() -> Pen { Pen { glyph: font.dark, drawn: font.dark.width } }

// The playlist isn't asked for a piece until its first column is due, so that news which comes at
// the last moment still counts.
pub fn Pen.next_column(edit self, edit playlist: Playlist) -> Column {
  if @drawn == @glyph.width {
    self = Pen { glyph: glyph_for(playlist.next_piece()), drawn: 0 }
  }

  @drawn += 1
  @glyph.column(@drawn - 1)
}

fn glyph_for(piece: Piece) -> Glyph {
  match piece {
    :character(character) => font.glyph(character) else panic("a wording can always be drawn")
    :end_mark => font.end_mark
    :break_mark => font.break_mark
    :idle => font.dark
  }
}
