// What the lamps showed over one scan. A frame belongs to the caller, and the sign keeps none.

import ./chain { Chain, PanelCount, PanelWidth, dot_at, shows_row }
import ./font { Column, Row, rows }

// It has a word for each panel in each row, laid out as the latches are.
pub type Frame { panels: PanelCount, panel_width: PanelWidth, words: List<u64> }
  where words.size == rows * panels

pub Frame is Equal

// A line for each row, with # for a lit lamp and a dot for a dark one.
Frame is Shown {
  fn text(self) -> Text {
    claim result.bytes == top_lines(self, rows)

    var text = ""
    for row in 0..rows {
      // The rows above this one have been printed.
      invariant text.bytes == top_lines(self, row)

      if row > 0 { text.push('\n') }
      spec above = text.bytes
      for x in 0..@width() {
        invariant text.bytes == above + line_of(self, row)[..x]

        text.push(if @is_lit(x, row) { '#' } else { '.' })
      }
    }

    text
  }
}

pub fn Frame.width(self) -> Size { @panels * @panel_width }

// x counts lamps from the left.
pub fn Frame.is_lit(self, x: Size, row: Row) -> Bool {
  require x < @width()

  dot_at(@words[row * @panels..(row + 1) * @panels], @panel_width, x)
}

// Bit n is the lamp in row n.
pub fn Frame.column(self, x: Size) -> Column {
  require x < @width()
  claim every row in 0..rows { has_bit(result, row) == @is_lit(x, row) }

  var column: Column = 0
  for row in 0..rows { column |= u8(@is_lit(x, row)) << row }
  column
}

// These are functions and not methods, so that the package's users don't get them.

pub fn dark_for(chain: Chain) -> Frame {
  claim fits(result, chain)

  panels = chain.latches.size
  Frame { panels, panel_width: chain.panel_width, words: List.filled(rows * panels, u64(0)) }
}

pub fn fits(frame: Frame, chain: Chain) -> Bool {
  frame.panels == chain.latches.size and frame.panel_width == chain.panel_width
}

pub fn record_row(edit frame: Frame, row: Row, latches: [u64]) {
  require latches.size == frame.panels
  claim frame.panels == old frame.panels and frame.panel_width == old frame.panel_width
  claim every other in 0..rows {
    row_of(frame, other) == if other == row { latches } else { row_of(old frame, other) }
  }

  frame.words[row * frame.panels..(row + 1) * frame.panels].copy_from(latches)
}

pub spec fn row_of(frame: Frame, row: Row) -> [u64] {
  frame.words[row * frame.panels..(row + 1) * frame.panels]
}

// Whether the frame's first `count` rows are those of the picture.
pub spec fn has_top_of(frame: Frame, picture: [Column], count: Int) -> Bool {
  every row in 0..min(count, rows) {
    shows_row(row_of(frame, row), frame.panel_width, picture, row)
  }
}

// Whether a caller who reads the frame, by lamps or by columns, gets just this picture.
pub spec fn shows(frame: Frame, picture: [Column]) -> Bool {
  frame.width() == picture.size and every x, column in picture {
    frame.column(x) == column
      and every row in 0..rows { frame.is_lit(x, row) == has_bit(column, row) }
  }
}

spec fn line_of(frame: Frame, row: Row) -> [u8] {
  range_list(0, frame.width()).map(x => if frame.is_lit(x, row) { u8('#') } else { u8('.') })
}

// The lines for the first `count` rows, with a line break between each and the next.
spec fn top_lines(frame: Frame, count: Int) -> [u8] {
  if not 1 <= count <= rows { return [] }
  if count == 1 { return line_of(frame, 0) }
  top_lines(frame, count - 1) + ['\n'] + line_of(frame, count - 1)
}
