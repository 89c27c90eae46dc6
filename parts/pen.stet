// Turns the playlist's pieces into columns, one at a time, so no headline is ever drawn ahead.

import ./font { Column, Glyph }
import ./playlist { Piece, Playlist }

pub type Pen { glyph: Glyph, drawn: Size } where drawn <= glyph.width

pub fn Pen.new() -> Pen {
  claim result.unsent() == []

  Pen { glyph: font.dark, drawn: font.dark.width }
}

// The playlist isn't asked for a piece until its first column is due, so that news which comes at
// the last moment still counts.
pub fn Pen.next_column(edit self, edit playlist: Playlist) -> Column {
  claim has_sent(result, self, playlist, old self, old playlist)

  if @drawn == @glyph.width {
    self = Pen { glyph: glyph_for(playlist.next_piece()), drawn: 0 }
  }

  @drawn += 1
  @glyph.column(@drawn - 1)
}

fn glyph_for(piece: Piece) -> Glyph {
  proved require if piece is :character(character) { font.glyph(character) is not none }
  claim result.shape() == shape_of(piece)

  match piece {
    :character(character) => font.glyph(character) else panic("a wording can always be drawn")
    :end_mark => font.end_mark
    :break_mark => font.break_mark
    :idle => font.dark
  }
}

// The columns of the current glyph that are still to go out.
pub spec fn Pen.unsent(self) -> [Column] { @glyph.shape()[@drawn..] }

pub spec fn shape_of(piece: Piece) -> [Column] {
  match piece {
    :character(character) => if font.glyph(character) is some(glyph) { glyph.shape() } else { [] }
    :end_mark => font.end_mark.shape()
    :break_mark => font.break_mark.shape()
    :idle => [0]
  }
}

// Whether this column was the next of its glyph. A glyph goes out whole and in order, and only then
// does the playlist move on, by just one piece.
pub spec fn has_sent(
  column: Column,
  pen: Pen,
  playlist: Playlist,
  old_pen: Pen,
  old_playlist: Playlist,
) -> Bool {
  if old_pen.unsent().size > 0 {
    [column] + pen.unsent() == old_pen.unsent() and identical(playlist, old_playlist)
  } else {
    any piece: Piece {
      playlist.has_played(piece, old_playlist) and [column] + pen.unsent() == shape_of(piece)
    }
  }
}
