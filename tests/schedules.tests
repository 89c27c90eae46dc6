// Checks schedules by what the sign reads. ◆ is an end mark, and / is a break mark.

import ribbon { Priority, Report, Ribbon, Schedule, UnknownHeadline }
import ./street { expect_next }

test "a tally counts the showings of the latest wording that went out whole" {
  var sign = Ribbon(1, 8)
  id = sign.submit("A 1")
  expect_next(edit sign, "A 1◆A 1")
  expect sign.standing(id).tally == 1
  expect_next(edit sign, "◆A")
  sign.submit("X", :urgent)
  expect_next(edit sign, " /X◆A 1")
  sign.correct(id, "A  1")
  expect sign.standing(id).tally == 2
  sign.correct(id, "A 2")
  expect_next(edit sign, "◆")
  expect sign.standing(id).tally == 0
  sign.withdraw(id)
  expect sign.standing(id) fails UnknownHeadline { .. }
}

test "a correction gets a full run, and a showing that's broken off isn't part of it" {
  var sign = Ribbon(1, 8)
  a = sign.submit_scheduled("A 1", Schedule { run: 2 })
  sign.submit("B")
  expect_next(edit sign, "A 1◆B")
  expect sign.standing(a).tally == 1
  sign.correct(a, "A 2")
  expect sign.standing(a).tally == 0
  expect_next(edit sign, "◆A")
  x = sign.submit_scheduled("X", Schedule { run: 1 }, :urgent)
  expect_next(edit sign, " /X◆A 2◆B◆A 2◆B◆B◆")
  expect sign.take_reports() == [
    Report { id: x, text: "X", tally: 1, reason: :finished },
    Report { id: a, text: "A 2", tally: 2, reason: :finished },
  ]
}

test "a headline that's corrected in the last word of its run stays for another" {
  var sign = Ribbon(1, 8)
  id = sign.submit_scheduled("1", Schedule { run: 1 }, each(Priority.all))
  expect_next(edit sign, "1")
  sign.correct(id, "2")
  expect_next(edit sign, "◆2")
  expect sign.take_reports() == []
  expect_next(edit sign, "◆")
  expect sign.take_reports() == [Report { id, text: "2", tally: 1, reason: :finished }]
  expect sign.take_reports() == [] and sign.headlines() == []
}
