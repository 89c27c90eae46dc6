// Checks schedules by what the sign reads. ◆ is an end mark, and / is a break mark.

import ribbon { Priority, Report, Ribbon, Schedule, UnknownHeadline }
import ./street { columns_of, expect_next }

test "a tally counts the showings of the latest wording that went out whole" {
  var sign = Ribbon(1, 8)
  id = sign.submit("A 1")
  expect_next(edit sign, "A 1◆A 1")
  expect sign.standing(id).tally == 1
  expect_next(edit sign, "◆A")
  sign.submit("X", :urgent)
  expect_next(edit sign, " /X◆A 1")
  sign.correct(id, "A  1")
  expect sign.standing(id).tally == 2
  sign.correct(id, "A 2")
  expect_next(edit sign, "◆")
  expect sign.standing(id).tally == 0
  sign.withdraw(id)
  expect sign.standing(id) fails UnknownHeadline { .. }
}

test "a correction gets a full run, and a showing that's broken off isn't part of it" {
  var sign = Ribbon(1, 8)
  a = sign.submit_scheduled("A 1", Schedule { run: 2 })
  sign.submit("B")
  expect_next(edit sign, "A 1◆B")
  expect sign.standing(a).tally == 1
  sign.correct(a, "A 2")
  expect sign.standing(a).tally == 0
  expect_next(edit sign, "◆A")
  x = sign.submit_scheduled("X", Schedule { run: 1 }, :urgent)
  expect_next(edit sign, " /X◆A 2◆B◆A 2◆B◆B◆")
  expect sign.take_reports() == [
    Report { id: x, text: "X", tally: 1, reason: :finished },
    Report { id: a, text: "A 2", tally: 2, reason: :finished },
  ]
}

test "a headline that's corrected in the last word of its run stays for another" {
  var sign = Ribbon(1, 8)
  id = sign.submit_scheduled("1", Schedule { run: 1 }, each(Priority.all))
  expect_next(edit sign, "1")
  sign.correct(id, "2")
  expect_next(edit sign, "◆2")
  expect sign.take_reports() == []
  expect_next(edit sign, "◆")
  expect sign.take_reports() == [Report { id, text: "2", tally: 1, reason: :finished }]
  expect sign.take_reports() == [] and sign.headlines() == []
}

test "an expired headline leaves at once, unless it's on air" {
  var sign = Ribbon(1, 8)
  a = sign.submit_scheduled("A B C", Schedule { expiry: 3 })
  x = sign.submit_scheduled("X", Schedule { expiry: 20 })
  sign.submit("Y")
  expect_next(edit sign, "A B C◆Y◆Y◆")
  expect sign.take_reports() == [
    Report { id: x, text: "X", tally: 0, reason: :expired },
    Report { id: a, text: "A B C", tally: 1, reason: :expired },
  ]

  expect sign.take_reports() == []
  for id in [a, x] { expect sign.correct(id, "Z") fails UnknownHeadline { .. } }
}

// Does what `expect_next` does, for a text whose first few columns have already come in.
fn expect_rest(edit sign: Ribbon, text: Str) {
  columns = text.char_list().flat_map(character => columns_of(character))
  for column in columns[sign.frames_begun()..] {
    expect sign.next_frame().column(sign.width() - 1) == column
  }
}

fn run_frames(edit sign: Ribbon, count: Int) {
  for _ in 0..count { _ = sign.next_frame() }
}

test "an expired headline that's broken off doesn't restart" {
  var sign = Ribbon(1, 8)
  id = sign.submit_scheduled("A B C", Schedule { expiry: 3 })
  sign.submit("Y")
  run_frames(edit sign, 4)
  sign.submit("X", :urgent)
  expect_rest(edit sign, "A /X◆Y◆X◆Y◆")
  expect sign.take_reports() == [Report { id, text: "A B C", tally: 0, reason: :expired }]
}

test "an expired headline on air can still be corrected or withdrawn" {
  var sign = Ribbon(1, 8)
  id = sign.submit_scheduled("A 1", Schedule { expiry: 3 }, each(Priority.all))
  sign.submit("Y")
  run_frames(edit sign, 4)
  is_withdrawn = each(false, true)
  if is_withdrawn { sign.withdraw(id) } else { sign.correct(id, "A 2") }
  expect_rest(edit sign, "A /Y◆Y◆")
  report = Report { id, text: "A 2", tally: 0, reason: :expired }
  expect sign.take_reports() == if is_withdrawn { [] } else { [report] }
}

test "a headline that has both expired and completed its run is finished" {
  var sign = Ribbon(1, 8)
  id = sign.submit_scheduled("A", Schedule { expiry: 2, run: 1 })
  expect_next(edit sign, "A◆")
  expect sign.take_reports() == [Report { id, text: "A", tally: 1, reason: :finished }]
}
