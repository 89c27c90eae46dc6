// Checks schedules by what the sign reads. ◆ is an end mark, and / is a break mark.

import ribbon {
  BadSchedule, Headline, HeadlineId, Priority, Report, Ribbon, Schedule, Standing, UnknownHeadline,
}
import ./helpers { expect_dark, expect_next, expect_rest, run_frames }

fn texts(headlines: [Headline]) -> List<Text> { headlines.map(headline => headline.text) }

test "a tally counts the showings of the latest wording that went out whole" {
  var sign = Ribbon(1, 8)
  id = sign.submit("A 1")
  expect_next(edit sign, "A 1◆A 1")
  expect sign.standing(id).tally == 1
  expect_next(edit sign, "◆A")
  sign.submit("X", :urgent)
  expect_next(edit sign, " /X◆A 1")
  sign.correct(id, "A  1")
  expect sign.standing(id).tally == 2
  sign.correct(id, "A 2")
  expect_next(edit sign, "◆")
  expect sign.standing(id).tally == 0
  sign.withdraw(id)
  expect sign.standing(id) fails UnknownHeadline { .. }
}

test "a correction gets a full run, and a showing that's broken off isn't part of it" {
  var sign = Ribbon(1, 8)
  a = sign.submit_scheduled("A 1", Schedule { run: 2 })
  sign.submit("B")
  expect_next(edit sign, "A 1◆B")
  expect sign.standing(a).tally == 1
  sign.correct(a, "A 2")
  expect sign.standing(a).tally == 0
  expect_next(edit sign, "◆A")
  x = sign.submit_scheduled("X", Schedule { run: 1 }, :urgent)
  expect_next(edit sign, " /X◆A 2◆B◆A 2◆B◆B◆")
  expect sign.take_reports() == [
    Report { id: x, text: "X", tally: 1, reason: :finished },
    Report { id: a, text: "A 2", tally: 2, reason: :finished },
  ]
}

test "a headline that's corrected in the last word of its run stays for another" {
  var sign = Ribbon(1, 8)
  id = sign.submit_scheduled("1", Schedule { run: 1 }, each(Priority.all))
  expect_next(edit sign, "1")
  sign.correct(id, "2")
  expect_next(edit sign, "◆2")
  expect sign.take_reports() == []
  expect_next(edit sign, "◆")
  expect sign.take_reports() == [Report { id, text: "2", tally: 1, reason: :finished }]
  expect sign.take_reports() == [] and sign.headlines() == []
}

test "an expired headline leaves at once, unless it's on air" {
  var sign = Ribbon(1, 8)
  a = sign.submit_scheduled("A B C", Schedule { expiry: 3 })
  x = sign.submit_scheduled("X", Schedule { expiry: 20 })
  sign.submit("Y")
  expect_next(edit sign, "A B C◆Y◆Y◆")
  expect sign.take_reports() == [
    Report { id: x, text: "X", tally: 0, reason: :expired },
    Report { id: a, text: "A B C", tally: 1, reason: :expired },
  ]

  expect sign.take_reports() == []
  for id in [a, x] { expect sign.correct(id, "Z") fails UnknownHeadline { .. } }
}

test "an expired headline that's broken off doesn't restart" {
  var sign = Ribbon(1, 8)
  id = sign.submit_scheduled("A B C", Schedule { expiry: 3 })
  sign.submit("Y")
  run_frames(edit sign, 4)
  sign.submit("X", :urgent)
  expect_rest(edit sign, "A /X◆Y◆X◆Y◆")
  expect sign.take_reports() == [Report { id, text: "A B C", tally: 0, reason: :expired }]
}

test "an expired headline on air can still be corrected or withdrawn" {
  var sign = Ribbon(1, 8)
  id = sign.submit_scheduled("A 1", Schedule { expiry: 3 }, each(Priority.all))
  sign.submit("Y")
  run_frames(edit sign, 4)
  is_withdrawn = each(false, true)
  if is_withdrawn { sign.withdraw(id) } else { sign.correct(id, "A 2") }
  expect_rest(edit sign, "A /Y◆Y◆")
  report = Report { id, text: "A 2", tally: 0, reason: :expired, has_unseen_correction: true }
  expect sign.take_reports() == if is_withdrawn { [] } else { [report] }
}

test "a report tells a correction that went unseen from a story that never came on" {
  var sign = Ribbon(1, 8)
  id = sign.submit_scheduled("Mayor guilty of fraud", Schedule { expiry: 50 })
  sign.submit("Rain")
  run_frames(edit sign, 40)
  sign.correct(id, "Mayor cleared of fraud")
  sign.rush(id)
  expect_rest(edit sign, "Mayor guilty /Rain◆Rain◆")
  never_on = Report { id, text: "Mayor cleared of fraud", tally: 0, reason: :expired }
  expect sign.take_reports() == [Report { ..never_on, has_unseen_correction: true }]
}

test "a correction isn't unseen if it's been shown, or came before the headline was on air" {
  var sign = Ribbon(1, 8)
  a = sign.submit_scheduled("A", Schedule { expiry: 30 })
  b = sign.submit_scheduled("B C", Schedule { run: 1 })
  x = sign.submit_scheduled("X", Schedule { expiry: 30 })
  expect_next(edit sign, "A◆B")
  for (id, text) in [(a, "A 2"), (b, "B 2"), (x, "X 2")] { sign.correct(id, text) }
  expect_next(edit sign, " /B 2◆")
  expect sign.take_reports() == [
    Report { id: a, text: "A 2", tally: 0, reason: :expired, has_unseen_correction: true },
    Report { id: x, text: "X 2", tally: 0, reason: :expired, has_unseen_correction: false },
    Report { id: b, text: "B 2", tally: 1, reason: :finished, has_unseen_correction: false },
  ]
}

test "a showing that was broken off counts as having been on air" {
  var sign = Ribbon(1, 8)
  a = sign.submit_scheduled("A 1", Schedule { expiry: 40 })
  expect_next(edit sign, "A")
  x = sign.submit_scheduled("X Y", Schedule { run: 1 }, :urgent)
  expect_next(edit sign, " /X")
  sign.correct(a, "A 2")
  expect_next(edit sign, " Y◆")
  expect_dark(edit sign, 40)
  expect sign.take_reports() == [
    Report { id: a, text: "A 2", tally: 0, reason: :expired, has_unseen_correction: true },
    Report { id: x, text: "X Y", tally: 1, reason: :finished, has_unseen_correction: false },
  ]
}

test "a correction is unseen from the first column on, even if it's put back and rescheduled" {
  var sign = Ribbon(1, 8)
  id = sign.submit_scheduled("A 1", Schedule { embargo: 2 })
  corrected_after = each(1, 2)
  run_frames(edit sign, corrected_after)
  passing = each("A 1", "A 2")
  sign.correct(id, passing)
  sign.correct(id, "A 1")
  sign.reschedule(id, Schedule { embargo: 2, expiry: each(3, 20) })
  run_frames(edit sign, 1)
  sign.submit("X", :urgent)
  run_frames(edit sign, 20)
  has_unseen_correction = corrected_after == 2 and passing == "A 2"
  expect sign.take_reports()
    == [Report { id, text: "A 1", tally: 0, reason: :expired, has_unseen_correction }]
}

test "a headline that has both expired and completed its run is finished" {
  var sign = Ribbon(1, 8)
  id = sign.submit_scheduled("A", Schedule { expiry: 2, run: 1 })
  expect_next(edit sign, "A◆")
  expect sign.take_reports() == [Report { id, text: "A", tally: 1, reason: :finished }]
}

test "a headline is released by the first pulse of its embargo frame" {
  var sign = Ribbon(2, 3), empty = Ribbon(2, 3)
  sign.submit_scheduled("H", Schedule { embargo: 3 })
  for _ in 0..2 { expect sign.next_frame() == empty.next_frame() }
  expect sign.frames_begun() == 2 and texts(sign.held()) == ["H"] and sign.headlines() == []
  sign.pulse()
  expect sign.frames_begun() == 3 and sign.held() == [] and texts(sign.headlines()) == ["H"]
  frame = sign.next_frame()
  expect List.filled_by(6, x => frame.column(x)) == [0, 0, 0, 0, 0, 127]
}

test "a headline is released even if the picture doesn't move in that frame" {
  var sign = Ribbon(2, 3, 2)
  sign.submit_scheduled("H", Schedule { embargo: 4 })
  expect_dark(edit sign, 3)
  expect sign.headlines() == []
  expect_dark(edit sign, 1)
  expect texts(sign.headlines()) == ["H"] and sign.next_frame().column(5) == 127
}

test "urgent news that's released as a word is due cuts in before it" {
  (embargo, reading) = each((11, "A /X◆A B C◆X◆"), (12, "A B /X◆A B C◆X◆"))
  var sign = Ribbon(1, 8)
  sign.submit("A B C")
  sign.submit_scheduled("X", Schedule { embargo }, :urgent)
  expect_next(edit sign, reading)
}

test "held headlines can be edited, and are released by embargo and then by id" {
  var sign = Ribbon(1, 8)
  sign.submit_scheduled("A", Schedule { embargo: 9 })
  b = sign.submit_scheduled("B", Schedule { embargo: 5 })
  sign.submit_scheduled("C", Schedule { embargo: 5 })
  sign.submit_scheduled("X", Schedule { embargo: 5 }, :urgent)
  y = sign.submit_scheduled("Y", Schedule { embargo: 2 })
  sign.correct(b, "B 2")
  sign.withdraw(y)
  expect texts(sign.held()) == ["B 2", "C", "X", "A"]
  expect_dark(edit sign, 4)
  expect_next(edit sign, "X◆B 2◆C◆A◆X◆")
  expect sign.take_reports() == []
}

test "a schedule's numbers may be as far off as an Int goes" {
  var sign = Ribbon(1, 8)
  last = Int.max_value()
  sign.submit_scheduled("A", Schedule { embargo: last })
  sign.submit_scheduled("B", Schedule {
    embargo: each(Int.min_value(), 0),
    expiry: last,
    run: last,
  })

  expect texts(sign.held()) == ["A"] and texts(sign.headlines()) == ["B"]
  expect_next(edit sign, "B◆B◆")
}

test "rescheduling rescues an expired headline on air, and releases a held one" {
  var sign = Ribbon(1, 8)
  a = sign.submit_scheduled("A B", Schedule { expiry: 3 })
  x = sign.submit_scheduled("X", Schedule { embargo: 1000 }, :urgent)
  run_frames(edit sign, 4)
  sign.reschedule(a, Schedule { run: 2 })
  expect_rest(edit sign, "A B◆")
  sign.reschedule(x, Schedule { embargo: 0, run: 1 })
  expect_next(edit sign, "X◆A B◆")
  expect_dark(edit sign, 1100)
  expect sign.take_reports() == [
    Report { id: x, text: "X", tally: 1, reason: :finished },
    Report { id: a, text: "A B", tally: 2, reason: :finished },
  ]
}

test "a held headline can't be rescheduled without an embargo" {
  var sign = Ribbon(1, 8)
  id = sign.submit_scheduled("Rates cut", Schedule { embargo: 3600 })
  expect_dark(edit sign, 10)
  expect sign.reschedule(id, Schedule { run: 2 }) fails :embargo_missing
  expect sign.reschedule(id, Schedule { run: 0 }) fails :run_not_above_tally
  expect sign.reschedule(id, Schedule { expiry: 10 }) fails :expiry_has_begun
  expect texts(sign.held()) == ["Rates cut"]
  expect sign.standing(id).schedule == Schedule { embargo: 3600 }

  sign.reschedule(id, Schedule { embargo: 3600, run: 2 })
  expect_dark(edit sign, 10)
  expect texts(sign.held()) == ["Rates cut"]

  sign.reschedule(id, Schedule { embargo: each(0, 20), run: 2 })
  expect sign.held() == []
  expect_next(edit sign, "Rates cut◆Rates cut◆")
  expect_dark(edit sign, 100)
}

test "a schedule that's refused changes nothing" {
  var sign = Ribbon(1, 8)
  id = sign.submit("A")
  run_frames(edit sign, 20)
  expect sign.on_air() == id
  expect sign.submit_scheduled("B", Schedule { expiry: 20 }) fails :expiry_has_begun
  expect sign.submit_scheduled("B", Schedule {
    embargo: 30,
    expiry: 30,
  }) fails :expiry_not_after_embargo

  expect sign.submit_scheduled("B", Schedule { run: 0 }) fails :run_not_above_tally
  expect sign.submit_scheduled(" ", Schedule { run: 0 }) fails :blank
  expect sign.reschedule(id, Schedule { embargo: 21 }) fails :already_in_running_order
  expect sign.reschedule(id, Schedule { run: 1 }) fails :run_not_above_tally
  expect sign.reschedule(HeadlineId(2), Schedule { run: 0 }) fails UnknownHeadline { .. }
  expect sign.standing(id) == Standing { schedule: Schedule {}, tally: 1 }

  schedule = Schedule { embargo: 20, expiry: 21, run: 2 }
  sign.reschedule(id, schedule)
  expect sign.standing(id) == Standing { schedule, tally: 1 }
  expect_rest(edit sign, "A◆A◆")
  expect_dark(edit sign, 40)
  expect sign.take_reports() == [Report { id, text: "A", tally: 2, reason: :finished }]
  expect sign.submit("C") == HeadlineId(2)
}

test "a refused schedule says why" {
  expect BadSchedule.all.map(refusal => "{refusal}") == [
    "the expiry frame has already begun",
    "the expiry isn't later than the embargo",
    "the run isn't more than the tally",
    "a headline that's in the running order can't be held",
    "a held headline needs an embargo; to release it now, give embargo 0",
  ]
}

test "an embargo that's worked out as README.md shows is neither early nor late" {
  var sign = Ribbon(1, 8)
  run_frames(edit sign, each(0, 7))
  frame_rate = 40
  now = sign.frames_begun() + 1
  sign.submit_scheduled("A", Schedule { embargo: now + 90 * frame_rate })
  expect_dark(edit sign, 90 * frame_rate)
  expect_next(edit sign, "A◆")
}
