// The only picture memory: one column for each lamp across the sign, in a ring. Scrolling
// overwrites the column that has just left, and moves nothing.

import masks
import ./chain { PanelWidth }
import ./font { Column, Row }

// Columns are read 64 at a time, so the last one is followed by 63 unused bytes.
const padding = 63

pub type Ring { pub readonly width: Size, columns: List<Column>, leftmost: Size }
  where leftmost < width and columns.size == width + padding

pub fn Ring.new(width: Size) -> Ring {
  require width > 0
  claim result.width == width and every column in result.picture() { column == 0 }

  Ring { width, columns: List.filled(width + padding, Column(0)), leftmost: 0 }
}

// Returns the column that's x lamps from the left.
pub fn Ring.column(self, x: Size) -> Column {
  require x < @width
  claim result == @picture()[x]

  @columns[@slot(x)]
}

// Moves the picture one lamp to the left, and brings a column in at the right.
pub fn Ring.scroll(edit self, column: Column) {
  claim @width == old @width
  claim every x in 0..@width - 1 { @column(x) == (old self).column(x + 1) }
  claim @column(@width - 1) == column
  claim @picture() == (old @picture())[1..] + [column]

  @columns[@leftmost] = column
  @leftmost = if @leftmost + 1 < @width { @leftmost + 1 } else { 0 }
}

// Cuts one row of the picture into a word for each panel, with the panel's leftmost dot in bit 0.
pub simd fn Ring.read_row(self, row: Row, panel_width: PanelWidth, edit words: [u64]) {
  require words.size * panel_width == @width
  claim every panel in 0..words.size {
    every bit in 0..64 {
      ((words[panel] >> bit) & 1 == 1)
        == (bit < panel_width and (@column(panel * panel_width + bit) >> row) & 1 == 1)
    }
  }

  keep = u64.max_value() >> (64 - panel_width)
  panels_per_read = Int(u8(64) / u8(panel_width))
  var first: Size = 0
  while first < words.size {
    dots = @dots_from(first * panel_width, row)
    count = min(panels_per_read, words.size - first)
    for k in 0..count { words[first + k] = (dots >> (k * panel_width)) & keep }
    first += count
  }
}

// Returns 64 dots of a row, from lamp x on. Any that are past the sign's right edge mean nothing.
inline fn Ring.dots_from(self, x: Size, row: Row) -> u64 {
  require x < @width

  slot = @slot(x)
  before_wrap = @width - slot
  dots = dots_in(@columns[slot..slot + 64], row)
  if before_wrap >= 64 { return dots }
  (dots & ((u64(1) << before_wrap) - 1)) | (dots_in(@columns[..64], row) <<% before_wrap)
}

inline fn dots_in(columns: [Column], row: Row) -> u64 {
  require columns.size == 64

  bit = u8(1) << row
  masks.bitmask_x64(k => columns[k] & bit != 0)
}

fn Ring.slot(self, x: Size) -> Size {
  require x < @width

  if @leftmost + x < @width { @leftmost + x } else { @leftmost + x - @width }
}

// The columns from left to right.
pub spec fn Ring.picture(self) -> [Column] {
  claim result.size == @width

  @columns[@leftmost..@width] + @columns[..@leftmost]
}
