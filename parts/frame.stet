// What the lamps showed over one scan. A frame belongs to the caller, and the sign keeps none.

import ./chain { Chain, PanelCount, PanelWidth, dot_at }
import ./font { Column, Row, rows }

// It has a word for each panel in each row, laid out as the latches are.
pub type Frame { panels: PanelCount, panel_width: PanelWidth, words: List<u64> }
  where words.size == rows * panels

pub Frame is Equal

// A line for each row, with # for a lit lamp and a dot for a dark one.
Frame is Shown {
  fn text(self) -> Text {
    var text = ""
    for row in 0..rows {
      if row > 0 { text.push('\n') }
      for x in 0..@width() {
        text.push(if @is_lit(x, row) { '#' } else { '.' })
      }
    }

    text
  }
}

pub fn Frame.width(self) -> Size { @panels * @panel_width }

// x counts lamps from the left.
pub fn Frame.is_lit(self, x: Size, row: Row) -> Bool {
  require x < @width()

  dot_at(@words[row * @panels..(row + 1) * @panels], @panel_width, x)
}

// Bit n is the lamp in row n.
pub fn Frame.column(self, x: Size) -> Column {
  require x < @width()

  var column: Column = 0
  for row in 0..rows { column |= u8(@is_lit(x, row)) << row }
  column
}

// These are functions and not methods, so that the package's users don't get them.

pub fn dark_for(chain: Chain) -> Frame {
  panels = chain.latches.size
  Frame { panels, panel_width: chain.panel_width, words: List.filled(rows * panels, u64(0)) }
}

pub fn fits(frame: Frame, chain: Chain) -> Bool {
  frame.panels == chain.latches.size and frame.panel_width == chain.panel_width
}

pub fn record_row(edit frame: Frame, row: Row, latches: [u64]) {
  require latches.size == frame.panels

  frame.words[row * frame.panels..(row + 1) * frame.panels].copy_from(latches)
}
