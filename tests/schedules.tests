// Checks schedules by what the sign reads. ◆ is an end mark, and / is a break mark.

import ribbon { Ribbon, UnknownHeadline }
import ./street { expect_next }

test "a tally counts the showings of the latest wording that went out whole" {
  var sign = Ribbon(1, 8)
  id = sign.submit("A 1")
  expect_next(edit sign, "A 1◆A 1")
  expect sign.standing(id).tally == 1
  expect_next(edit sign, "◆A")
  sign.submit("X", :urgent)
  expect_next(edit sign, " /X◆A 1")
  sign.correct(id, "A  1")
  expect sign.standing(id).tally == 2
  sign.correct(id, "A 2")
  expect_next(edit sign, "◆")
  expect sign.standing(id).tally == 0
  sign.withdraw(id)
  expect sign.standing(id) fails UnknownHeadline { .. }
}
