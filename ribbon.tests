fn Ribbon.after(edit self, count: Int) -> Frame {
  for _ in 1..count { _ = @next_frame() }
  @next_frame()
}

test "a headline comes in from the right, and ends with a diamond" {
  var sign = Ribbon(3, 8)
  sign.submit("Hi")
  expect "{sign.after(19)}" == """
    .....#...#.#............
    .....#...#........#.....
    .....#...#.#.....###....
    .....#####.#....#####...
    .....#...#.#.....###....
    .....#...#.#......#.....
    .....#...#.#............
    ........................
    """
}

test "an urgent headline cuts in after three dots, and the other restarts" {
  var sign = Ribbon(7, 8)
  sign.submit("Hi all")
  _ = sign.after(2)
  sign.submit("!", :urgent)
  expect "{sign.after(50)}" == """
    ....#...#.#.......................#.............#...#.#.
    ....#...#..................#......#......#......#...#...
    ....#...#.#...............###.....#.....###.....#...#.#.
    ....#####.#..............#####....#....#####....#####.#.
    ....#...#.#...............###.....#.....###.....#...#.#.
    ....#...#.#................#.............#......#...#.#.
    ....#...#.#.....#.#.#.............#.............#...#.#.
    ........................................................
    """
}

test "an urgent headline waits for the whole of a hyphenated word" {
  var sign = Ribbon(5, 8)
  sign.submit("i-i-i i")
  _ = sign.after(1)
  sign.submit("!", :urgent)
  expect "{sign.after(37)}" == """
    ..#.....#.....#.......................#.
    ...............................#......#.
    ..#.....#.....#...............###.....#.
    ..#.###.#.###.#..............#####....#.
    ..#.....#.....#...............###.....#.
    ..#.....#.....#................#........
    ..#.....#.....#.....#.#.#.............#.
    ........................................
    """
}

test "a withdrawn headline scrolls off, and leaves the sign dark" {
  var sign = Ribbon(2, 8)
  dark = sign.next_frame()
  id = sign.submit("Hi")
  expect sign.next_frame() != dark and sign.on_air() == id
  sign.withdraw(id)
  expect sign.after(40) == dark and sign.on_air() is none
}

test "a refused call changes nothing" {
  var sign = Ribbon(2, 8)
  id = sign.submit("Hi")
  expect sign.submit(" ", :urgent) fails :blank
  expect sign.correct(id, "東京") fails :no_glyph('東')
  expect sign.correct(HeadlineId(99), "Bye") fails UnknownHeadline { .. }
  expect sign.headlines() == [Headline { id, text: "Hi", priority: :routine }]
}

test "a refusal says what was wrong" {
  expect "{BadWording.blank}" == "the headline has no words"
  expect "{UnknownHeadline { id: HeadlineId(99) }}" == "there's no headline 99"
}

test "no-break spaces that join two words are listed as one, and any others are white space" {
  var sign = Ribbon(1, 8)
  sign.submit("\u{a0}2\u{202f}000\u{2007}\u{a0}000\u{a0} euros\u{202f}")
  expect sign.submit("\u{a0}\u{202f}") fails :blank
  expect sign.headlines().map(headline => headline.text) == ["2\u{a0}000\u{a0}000 euros"]
}

test "ordinary wire copy is accepted, and listed as typed" {
  var sign = Ribbon(1, 8)
  text = each("\u{2212}3°C", "Covid\u{2011}19", "«Oui»", "Erdoğan", "Škoda", "L’HAŸ-LES-ROSES")
  id = sign.submit(text)
  expect sign.headlines() == [Headline { id, text, priority: :routine }]
  expect sign.submit("Łódź") fails :no_glyph('\u{141}')
}

test "other hyphens and the minus sign light the same lamps as -, but are compared as typed" {
  var sign = Ribbon(4, 8), plain = Ribbon(4, 8)
  id = sign.submit(each("\u{2010}3°C", "\u{2011}3°C", "\u{2212}3°C"))
  plain.submit("-3°C")
  expect sign.after(30) == plain.after(30) and sign.standing(id).tally == 1
  sign.correct(id, "-3°C")
  expect sign.standing(id).tally == 0
}

test "soft hyphens and byte order marks are removed" {
  var sign = Ribbon(1, 8)
  id = sign.submit("\u{feff}in\u{ad}flation")
  expect sign.headlines() == [Headline { id, text: "inflation", priority: :routine }]
  _ = sign.after(50)
  sign.correct(id, "inflation")
  expect sign.standing(id).tally == 1
  expect sign.submit("\u{feff} \u{ad}") fails :blank
}

fn Ribbon.finished_columns(self) -> List<u8>? {
  @finished_frame().map(frame => List.filled_by(frame.width(), x => frame.column(x)))
}

test "a frame that's finished by pulse or scan_row can be read back, until the next pulse" {
  var sign = Ribbon(2, 3)
  id = sign.submit("H")
  for _ in 0..48 {
    expect sign.finished_frame() is none
    sign.pulse()
  }

  for _ in 0..2 { expect sign.finished_columns() == [0, 0, 0, 0, 0, 127] }
  sign.withdraw(id)
  expect sign.finished_columns() == [0, 0, 0, 0, 0, 127]
  sign.pulse()
  expect sign.finished_frame() is none
  for _ in 0..8 { sign.scan_row() }
  expect sign.finished_columns() == [0, 0, 0, 0, 127, 8]
}

test "the finished frame equals the one that next_frame or next_frame_into gave" {
  var sign = Ribbon(each(1, 3), each(1, 5, 64), each(1, 3))
  sign.submit("Hi, all")
  var reused = Ribbon(2, 2).after(1)
  for head_start in 0..20 {
    for _ in 0..head_start { sign.pulse() }
    frame = sign.next_frame()
    expect sign.finished_frame() == frame
    sign.next_frame_into(edit reused)
    expect sign.finished_frame() == reused
  }
}

test "a frame begins with its first pulse, whether or not the picture moves" {
  var sign = Ribbon(2, 3, each(1, 5))
  expect sign.frames_begun() == 0
  for _ in 0..48 {
    sign.pulse()
    expect sign.frames_begun() == 1
  }

  sign.scan_row()
  expect sign.frames_begun() == 2
  _ = sign.next_frame()
  expect sign.frames_begun() == 2
  _ = sign.next_frame()
  expect sign.frames_begun() == 3
}
