// Checks what a reader in the street sees. These tests look only at frames, and have no model of
// the running order.

import random
import ribbon { Ribbon }
import ../parts/font

// These tests write ◆ for an end mark, and / for a break mark.
fn columns_of(character: Char) -> List<u8> {
  glyph = match character {
    '◆' => font.end_mark
    '/' => font.break_mark
    else => font.glyph(character) else panic("the font has it")
  }

  List.filled_by(glyph.width, x => glyph.column(x))
}

// Reads columns back as text. It skips the last few, where a glyph may be cut off.
fn read_columns(columns: [u8]) -> Text {
  known = "◆/0123456789 ".char_list().map(character => (character, columns_of(character)))
  var text = "", at = 0
  while at < columns.size - 20 {
    (character, shape) = known.first_where(((_, drawn)) => columns[at..].starts_with(drawn))
      else panic("column {at} doesn't start a glyph")
    text.push_char(character)
    at += shape.size
  }

  text
}

test "each column crosses each seam exactly once, whatever the newsroom does" {
  panel_width = each(1, 5, 8, 64)
  var sign = Ribbon(4, panel_width), rng = random.new(1)
  id = sign.submit("Storm nears the coast")

  // The columns that have been seen at each lamp, in order.
  var seen = List.filled(sign.width(), List<u8>())
  for n in 0..600 {
    for _ in 0..rng.below(sign.width() * ribbon.rows) { sign.pulse() }
    if n % 70 == 0 { sign.correct(id, "Storm is {n} km off") }
    if n % 170 == 50 { sign.submit("Go", :urgent) }
    frame = sign.next_frame()
    for x in 0..sign.width() { seen[x].push(frame.column(x)) }
  }

  for seam in panel_width..sign.width() by panel_width {
    expect seen[seam - 1].any(column => column != 0)
    expect seen[seam - 1] == [0] + seen[seam][..599]
  }
}

// Each wording is one number three times over, so a splice or a broken word would stand out.
fn wording(number: Int) -> Text { "{number} {number} {number}" }

test "a reader sees only whole words of one wording, and never one that's out of date" {
  var sign = Ribbon(2, 2), rng = random.new(each(0..4)), columns = List<u8>()
  var live = [sign.submit(wording(100)), sign.submit(wording(101))]
  var numbers = [100, 101]
  var next = 102

  // For each wording, how many columns had come in when it was corrected or withdrawn.
  var retired_at = Map<Int, Int>()
  while columns.size < 20_000 {
    for _ in 0..rng.below(150) { columns.push(sign.next_frame().column(3)) }
    pick = rng.below(2)
    retired_at[numbers[pick]] = columns.size
    if rng.below(2) == 0 {
      sign.correct(live[pick], wording(next))
    } else {
      sign.withdraw(live[pick])
      live[pick] = sign.submit(wording(next), if rng.below(2) == 0 { :urgent } else { :routine })
    }

    numbers[pick] = next
    next += 1
  }

  text = read_columns(columns)
  expect text.count("◆") > 50 and text.count("/") > 50
  var showing = "", word_start = 0, at = 0
  for character in text.chars {
    if showing.is_empty() or showing.ends_with(" ") { word_start = at }
    showing.push_char(character)
    at += columns_of(character).size
    if character is '0'..='9' { continue }

    number = showing.first_bytes(3).to_int() else panic("a showing starts with its number")
    if character != '/' and retired_at.get(number) is some(retired) { expect word_start < retired }
    if character == ' ' { continue }
    expect ["{number} /", "{number} {number} /", "{wording(number)}◆"].has(showing)
    showing = ""
  }
}
