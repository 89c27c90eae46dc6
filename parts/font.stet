// The proportional bitmap font.
//
// It's drawn in font.txt, in strips with a blank line between them. A strip is a line of names, and
// then a line for each row of lamps, with # for a lit dot. A name is the character itself, apart
// from the three in the last strip. The sheet is read at build time, so a slip in it stops the
// build. Each character is also shown in tests/specimen.txt.

pub const rows = 8

// Row 0 is the top.
pub type Row = Int where 0 <= it < rows

// A column of dots. Bit n is the dot in row n.
pub type Column = u8

const max_width = 20

// A glyph's width includes the dark column that keeps it apart from the next.
pub type Glyph { columns: [Column; max_width], pub readonly width: Int }
  where 1 <= width <= max_width

pub fn Glyph.column(self, x: Int) -> Column {
  require 0 <= x < @width
  claim result == @shape()[x]

  @columns[x]
}

// All of a glyph's columns, from the left.
pub spec fn Glyph.shape(self) -> [Column] { @columns[..@width] }

const sheet: [u8] = embed "font.txt"
const drawings: Map<Text, Glyph> = read_sheet(sheet.utf8() else panic("the sheet is UTF-8"))
const letters: Map<Char, Glyph> = by_character(drawings)

// The diamond that follows a whole headline. No character has this glyph, so no text can fake it.
pub const end_mark: Glyph = drawings.get("end") else panic("the sheet has an end mark")

// The three dots and diamond that follow a headline that was broken off.
pub const break_mark: Glyph = drawings.get("break") else panic("the sheet has a break mark")

// One dark column.
pub const dark = Glyph { columns: [0; max_width], width: 1 }

// It's drawn as an ordinary space.
pub const no_break_space = '\u{a0}'

// The hyphen, the no-break hyphen and the minus sign are all drawn as "-".
const other_hyphens = ['\u{2010}', '\u{2011}', '\u{2212}']

pub fn glyph(character: Char) -> read Glyph? { letters.get(character) }

fn read_sheet(text: Str) -> Map<Text, Glyph> {
  var found = Map<Text, Glyph>()
  for strip in text.trim().split_text("\n\n") {
    cells = strip.lines().map(line => line.words().list())
    if cells.size != 1 + rows or cells.any(line => line.size != cells[0].size) {
      panic("a strip has a drawing of 8 rows for each name")
    }

    for i, name in cells[0] {
      if found.has(name) { panic("no name is drawn twice") }
      found[name] = read_drawing(cells[1..].map(line => line[i]))
    }
  }

  found
}

fn read_drawing(lines: [Str]) -> Glyph {
  if lines.size != rows or lines[0].size >= max_width { panic("a drawing fits in a glyph") }
  var columns = [Column(0); max_width]
  for row, line in lines {
    if line.size != lines[0].size { panic("a drawing's rows are equally wide") }
    for x, dot in line.bytes {
      match dot {
        '#' => columns[x] |= u8(1) << row
        '.' => {}
        else => panic("a dot is # or .")
      }
    }
  }

  Glyph { columns, width: lines[0].size + 1 }
}

fn by_character(named: Map<Text, Glyph>) -> Map<Char, Glyph> {
  var found = Map<Char, Glyph>()
  for name, drawing in named {
    if name == "space" {
      found[' '] = drawing
      found[no_break_space] = drawing
    }

    if name == "-" {
      for hyphen in other_hyphens { found[hyphen] = drawing }
    }

    if name.char_list() is [character] { found[character] = drawing }
  }

  found
}
