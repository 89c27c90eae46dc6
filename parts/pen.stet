// Turns the scheduler's pieces into columns, one at a time, so no headline is ever drawn ahead.

import ./font { Column, Glyph }
import ./playlist { Piece }
import ./scheduler { Scheduler }

pub type Pen { glyph: Glyph, drawn: Size } where drawn <= glyph.width

pub fn Pen.new() -> Pen {
  claim result.unsent() == []

  Pen { glyph: font.dark, drawn: font.dark.width }
}

// The scheduler isn't asked for a piece until its first column is due, so that news which comes at
// the last moment still counts.
pub fn Pen.next_column(edit self, edit scheduler: Scheduler) -> Column {
  claim has_sent(result, self, scheduler, old self, old scheduler)

  if @drawn == @glyph.width {
    self = Pen { glyph: glyph_for(scheduler.next_piece()), drawn: 0 }
  }

  @drawn += 1
  @glyph.column(@drawn - 1)
}

fn glyph_for(piece: Piece) -> Glyph {
  proved require if piece is :character(character) { font.glyph(character) is not none }
  claim result.shape() == shape_of(piece)

  match piece {
    :character(character) => font.glyph(character) else panic("a wording can always be drawn")
    :end_mark => font.end_mark
    :break_mark => font.break_mark
    :idle => font.dark
  }
}

// The columns of the current glyph that are still to go out.
pub spec fn Pen.unsent(self) -> [Column] { @glyph.shape()[@drawn..] }

pub spec fn shape_of(piece: Piece) -> [Column] {
  match piece {
    :character(character) => if font.glyph(character) is some(glyph) { glyph.shape() } else { [] }
    :end_mark => font.end_mark.shape()
    :break_mark => font.break_mark.shape()
    :idle => [0]
  }
}

// Whether this column was the next of its glyph. A glyph goes out whole and in order, and only then
// does the scheduler move on, by just one piece.
pub spec fn has_sent(
  column: Column,
  pen: Pen,
  scheduler: Scheduler,
  old_pen: Pen,
  old_scheduler: Scheduler,
) -> Bool {
  if old_pen.unsent().size > 0 {
    [column] + pen.unsent() == old_pen.unsent() and identical(scheduler, old_scheduler)
  } else {
    any piece: Piece {
      scheduler.has_played(piece, old_scheduler) and [column] + pen.unsent() == shape_of(piece)
    }
  }
}
