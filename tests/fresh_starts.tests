// Checks fresh starts by what the sign reads, and by the tallies after a long run. ◆ is an end
// mark, and / is a break mark.

import ribbon { Headline, HeadlineId, Ribbon, Schedule }
import ./helpers { columns_of, expect_next }

// Expects this reading, and corrects the headline during its last character.
fn correct_during(edit sign: Ribbon, reading: Str, id: HeadlineId, text: Str) {
  expect_next(edit sign, reading)
  sign.correct(id, text)
}

// Routine headlines.

test "a routine headline gets one fresh start in each turn" {
  var sign = Ribbon(1, 8)
  id = sign.submit("A 1")
  sign.submit("B")
  sign.submit("C")
  expect_next(edit sign, "A")
  sign.correct(id, "A 2")
  expect_next(edit sign, " /A")
  sign.correct(id, "A 3")
  expect_next(edit sign, " /B◆C◆A")
  sign.correct(id, "A 4")
  expect_next(edit sign, " /A 4◆B◆C◆")
}

test "corrections in the last word count too, and several in one showing count once" {
  var sign = Ribbon(1, 8)
  id = sign.submit("1")
  sign.submit("B")
  expect_next(edit sign, "1")
  sign.correct(id, "2")
  sign.correct(id, "3")
  expect_next(edit sign, "◆3")
  sign.correct(id, "4")
  expect_next(edit sign, "◆B◆4◆B◆")
}

test "a routine headline that's interrupted twice in a turn goes to the back" {
  var sign = Ribbon(1, 8)
  sign.submit("A B")
  sign.submit("C")
  expect_next(edit sign, "A")
  sign.submit("X", :urgent)
  expect_next(edit sign, " /X◆A")
  sign.submit("Y", :urgent)
  expect_next(edit sign, " /Y◆C◆X◆A B◆Y◆C◆")
}

test "a showing that's broken off for urgent news counts just as a corrected one does" {
  var sign = Ribbon(1, 8)
  id = sign.submit("A 1")
  sign.submit("B")
  expect_next(edit sign, "A")
  sign.submit("X", :urgent)
  expect_next(edit sign, " /X◆A")
  sign.correct(id, "A 2")
  expect_next(edit sign, " /B◆X◆A")
  sign.submit("Y", :urgent)
  expect_next(edit sign, " /Y◆A")
  sign.correct(id, "A 3")
  expect_next(edit sign, " /B◆X◆Y◆A 3◆B◆")
}

test "a headline that expires off air doesn't leave its count to the next" {
  var sign = Ribbon(1, 8)
  sign.submit_scheduled("A 1", Schedule { expiry: 30 })
  b = sign.submit("B 1")
  sign.submit("C")

  // Thirty more are enough to be removed in one sweep.
  for _ in 0..each(0, 30) { sign.submit_scheduled("Z", Schedule { expiry: 30 }) }
  expect_next(edit sign, "A")
  sign.submit_scheduled("X Y", Schedule { run: 1 }, :urgent)
  correct_during(edit sign, " /X Y◆B", b, "B 2")
  expect_next(edit sign, " /B 2◆C◆")
}

test "a live score doesn't keep another headline off the sign" {
  var sign = Ribbon(1, 8), columns = List<u8>()
  score = sign.submit("Votes counted so far 0")
  sign.submit("Rain by noon")
  for n in 1..=12_000 {
    columns.push(sign.next_frame().column(7))
    if n % 40 == 0 { sign.correct(score, "Votes counted so far {n}") }
  }

  expect columns.contains(columns_of("Rain by noon◆"))
}

test "frequent urgent news doesn't stop the running order" {
  var sign = Ribbon(1, 8)
  bank = sign.submit("Central bank holds rates at 4.25% as inflation cools")
  rain = sign.submit("Rain by noon")
  for n in 1..=12_000 {
    _ = sign.next_frame()
    if n % 200 == 0 { sign.submit_scheduled("Goal", Schedule { run: 1 }, :urgent) }
  }

  expect sign.standing(rain).tally == 29 and sign.standing(bank).tally == 0
}

// Urgent headlines.

test "an urgent headline starts again after each of three corrected showings" {
  var sign = Ribbon(1, 8)
  sign.submit("B")
  id = sign.submit("U 1", :urgent)
  for n in 2..=4 {
    expect_next(edit sign, "U")
    sign.correct(id, "U {n}")
    expect_next(edit sign, " /")
  }

  expect_next(edit sign, "U 4◆B◆U 4◆")
}

test "an urgent headline that has run out of fresh starts still gets a routine one's" {
  var sign = Ribbon(1, 8)
  id = sign.submit("U 0", :urgent)
  sign.submit("B")
  for n, reading in ["U", " /U", " /U", " /U", " /B◆U", " /U"] {
    correct_during(edit sign, reading, id, "U {n + 1}")
  }

  expect_next(edit sign, " /B◆U 6◆")
}

test "each urgent headline has its own count" {
  var sign = Ribbon(1, 8)
  u = sign.submit("U 0", :urgent)
  v = sign.submit("V 0", :urgent)
  sign.submit("B")
  correct_during(edit sign, "U", u, "U 1")
  for n in 1..=3 {
    correct_during(edit sign, " /V", v, "V {n}")
    correct_during(edit sign, " /U", u, "U {n + 1}")
  }

  expect_next(edit sign, " /V 3◆B◆U 4◆V 3◆")
}

test "an urgent headline's count outlasts a crowd of expiries, and rises once in each showing" {
  var sign = Ribbon(1, 8)
  sign.submit("B")
  for _ in 0..30 { sign.submit_scheduled("X", Schedule { expiry: 30 }) }
  id = sign.submit("1", :urgent)
  for n in 1..=4 {
    expect_next(edit sign, "{n}")
    sign.correct(id, "0")
    sign.correct(id, "{n + 1}")
    expect_next(edit sign, "◆")
  }

  expect_next(edit sign, "B◆5◆B◆")
}

// Rushed headlines.

test "a rushed headline starts again when it's corrected, though it's had its fresh start" {
  var sign = Ribbon(1, 8)
  id = sign.submit("A B 1")
  sign.submit("Y")
  expect_next(edit sign, "A")
  sign.correct(id, "A B 2")
  expect_next(edit sign, " /A")
  sign.correct(id, "A B C")
  sign.rush(id)
  expect_next(edit sign, " /A B C◆Y◆A B C◆")
}

test "a routine headline that has had its fresh start gets all three when it's rushed" {
  var sign = Ribbon(1, 8)
  id = sign.submit("A 0")
  sign.submit("B")
  correct_during(edit sign, "A", id, "A 1")
  correct_during(edit sign, " /A", id, "A 2")
  sign.rush(id)
  for n in 3..=5 { correct_during(edit sign, " /A", id, "A {n}") }
  expect_next(edit sign, " /B◆A 5◆")
}

test "an urgent headline gets three fresh starts, and only a later rush gives it more" {
  var sign = Ribbon(1, 8)
  sign.submit("B")
  sign.submit("C")
  id = sign.submit("U 1", :urgent)
  for n in 2..=5 {
    expect_next(edit sign, "U")
    sign.correct(id, "U {n}")
    sign.rush(id)
    expect_next(edit sign, " /")
  }

  expect_next(edit sign, "B")
  expect sign.headlines().last() == Headline { id, text: "U 5", priority: :routine }
  sign.rush(id)
  expect_next(edit sign, "◆U")
  sign.correct(id, "U 6")
  expect_next(edit sign, " /U 6◆C◆B◆U 6◆")
}

test "a showing that's rushed and overtaken uses a fresh start only if it's corrected" {
  var sign = Ribbon(1, 8)
  id = sign.submit("U 0")
  sign.submit("B")
  expect_next(edit sign, "U")
  is_corrected = each(false, true)
  if is_corrected { sign.correct(id, "U 1") }
  sign.submit_scheduled("X", Schedule { run: 1 }, :urgent)
  sign.rush(id)
  expect_next(edit sign, " /X◆")
  for n in 2..=4 {
    expect_next(edit sign, "U")
    sign.correct(id, "U {n}")
    expect_next(edit sign, " /")
  }

  expect_next(edit sign, if is_corrected { "B◆U 4◆" } else { "U 4◆B◆" })
}

test "a live score that's rushed once doesn't hold the sign" {
  var sign = Ribbon(1, 8)
  score = sign.submit("Votes counted so far 0")
  rain = sign.submit("Rain by noon")
  sign.rush(score)
  for n in 1..=12_000 {
    _ = sign.next_frame()
    if n % 40 == 0 { sign.correct(score, "Votes counted so far {n / 40}") }
  }

  expect sign.standing(rain).tally == 59
}
