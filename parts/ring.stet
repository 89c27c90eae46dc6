// The only picture memory: one column for each lamp across the sign, in a ring. Scrolling
// overwrites the column that has just left, and moves nothing.

import ./font { Column }

pub type Ring { columns: List<Column>, leftmost: Size } where leftmost < columns.size

pub fn Ring.new(width: Size) -> Ring {
  require width > 0

  Ring { columns: List.filled(width, Column(0)), leftmost: 0 }
}

pub fn Ring.width(self) -> Size { @columns.size }

// Returns the column that's x lamps from the left.
pub fn Ring.column(self, x: Size) -> Column {
  require x < @width()

  at = @leftmost + x
  @columns[if at < @columns.size { at } else { at - @columns.size }]
}

// Moves the picture one lamp to the left, and brings a column in at the right.
pub fn Ring.scroll(edit self, column: Column) {
  claim @width() == (old self).width()
  claim every x in 0..@width() - 1 { @column(x) == (old self).column(x + 1) }
  claim @column(@width() - 1) == column

  @columns[@leftmost] = column
  @leftmost = if @leftmost + 1 < @columns.size { @leftmost + 1 } else { 0 }
}
