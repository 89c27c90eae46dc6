// Checks what a reader in the street sees. These tests look only at frames, and have no model of
// the running order. ◆ is an end mark, and / is a break mark.

import random
import ribbon { Ribbon }
import ./helpers { columns_of, expect_next }

// Reads columns back as text. It skips the last few, where a glyph may be cut off.
fn read_columns(columns: [u8]) -> Text {
  known = "◆/0123456789 ".char_list().map(character => (character, columns_of("{character}")))
  var text = "", at = 0
  while at < columns.size - 20 {
    (character, shape) = known.first_where(((_, drawn)) => columns[at..].starts_with(drawn))
      else panic("column {at} doesn't start a glyph")
    text.push_char(character)
    at += shape.size
  }

  text
}

// Each wording is one number three times over, so a splice or a broken word would stand out.
fn wording(number: Int) -> Text { "{number} {number} {number}" }

table Gap    | typed: Str               | joins: Bool {
  space      | " "                      | false
  no_break   | "\u{a0}"                 | true
  figure     | "\u{2007}"               | true
  narrow     | "\u{202f}"               | true
  all_three  | "\u{202f}\u{a0}\u{2007}" | true
  with_a_tab | "\u{a0}\t\u{202f}"       | false
}

type Interruption = urgent_news | correction | withdrawal

test "each column crosses each seam exactly once, whatever the newsroom does" {
  panel_width = each(1, 5, 8, 64)
  var sign = Ribbon(4, panel_width), rng = random.new(1)
  id = sign.submit("Storm nears the coast")

  // The columns that have been seen at each lamp, in order.
  var seen = List.filled(sign.width(), List<u8>())
  for n in 0..600 {
    for _ in 0..rng.below(sign.width() * ribbon.rows) { sign.pulse() }
    if n % 70 == 0 { sign.correct(id, "Storm is {n} km off") }
    if n % 170 == 50 { sign.submit("Go", :urgent) }
    frame = sign.next_frame()
    for x in 0..sign.width() { seen[x].push(frame.column(x)) }
  }

  for seam in panel_width..sign.width() by panel_width {
    expect seen[seam - 1].any(column => column != 0)
    expect seen[seam - 1] == [0] + seen[seam][..599]
  }
}

test "a reader sees only whole words of one wording, and never one that's out of date" {
  var sign = Ribbon(2, 2), rng = random.new(each(0..4)), columns = List<u8>()
  var live = [sign.submit(wording(100)), sign.submit(wording(101))]
  var numbers = [100, 101]
  var next = 102

  // For each wording, how many columns had come in when it was corrected or withdrawn.
  var retired_at = Map<Int, Int>()
  while columns.size < 20_000 {
    for _ in 0..rng.below(150) { columns.push(sign.next_frame().column(3)) }
    pick = rng.below(2)
    retired_at[numbers[pick]] = columns.size
    if rng.below(2) == 0 {
      sign.correct(live[pick], wording(next))
    } else {
      sign.withdraw(live[pick])
      live[pick] = sign.submit(wording(next), if rng.below(2) == 0 { :urgent } else { :routine })
    }

    numbers[pick] = next
    next += 1
  }

  text = read_columns(columns)
  expect text.count("◆") > 50 and text.count("/") > 50
  var showing = "", word_start = 0, at = 0
  for character in text.chars {
    if showing.is_empty() or showing.ends_with(" ") { word_start = at }
    showing.push_char(character)
    at += columns_of("{character}").size
    if character is '0'..='9' { continue }

    number = showing.first_bytes(3).to_int() else panic("a showing starts with its number")
    if character != '/' and retired_at.get(number) is some(retired) { expect word_start < retired }
    if character == ' ' { continue }
    expect ["{number} /", "{number} {number} /", "{wording(number)}◆"].has(showing)
    showing = ""
  }
}

test "urgent news doesn't split a figure that's typed with a no-break space" {
  var sign = Ribbon(1, 8)
  sign.submit("Fine of $5\u{a0}billion upheld")
  expect_next(edit sign, "Fine of $")
  sign.submit("FIRE", :urgent)
  expect_next(edit sign, "5 billion /FIRE◆Fine of $5 billion upheld◆")
}

test "whatever stops a headline, and whenever, it runs on to the first gap that doesn't join" (
  gaps: [Gap; 4],
  interruption: Interruption,
) {
  // Each word is one digit, so gap n is character 2n + 1.
  whole = "0 1 2 3 4"
  var typed = "0"
  for n, gap in gaps { typed.add("{gap.typed}{n + 1}") }
  for sent in 1..=whole.size {
    var sign = Ribbon(1, 1)
    id = sign.submit(typed)
    expect_next(edit sign, whole[..sent])
    match interruption {
      :urgent_news => sign.submit("9", :urgent)
      :correction => sign.correct(id, "9")
      :withdrawal => sign.withdraw(id)
    }

    passed = (sent - 1) / 2
    if gaps[passed..].find_where(gap => not gap.joins) is some(n) {
      expect_next(edit sign, "{whole[sent..2 * (passed + n + 1)]}/")
    } else {
      expect_next(edit sign, "{whole[sent..]}◆")
    }
  }
}
