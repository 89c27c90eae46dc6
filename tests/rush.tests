// Checks rushing by what the sign reads. ◆ is an end mark, and / is a break mark. What a rush does
// to a headline's fresh starts is in fresh_starts.tests.

import ribbon { Headline, Priority, Report, Ribbon, Schedule, Standing, UnknownHeadline }
import ./helpers { columns_of, expect_next }

test "a rushed headline cuts in, and then joins the back as a routine one" {
  var sign = Ribbon(1, 8)
  a = sign.submit("A B C")
  x = sign.submit("X")
  y = sign.submit("Y")
  expect_next(edit sign, "A")
  sign.rush(y)
  expect sign.headlines() == [
    Headline { id: y, text: "Y", priority: :urgent },
    Headline { id: a, text: "A B C", priority: :routine },
    Headline { id: x, text: "X", priority: :routine },
  ]

  expect_next(edit sign, " /Y◆A B C◆X◆Y◆")
}

test "a rush hurries a correction to a headline that has just gone out" {
  var sign = Ribbon(1, 8)
  id = sign.submit("A 1")
  for text in ["B C", "X", "Y"] { sign.submit(text) }
  expect_next(edit sign, "A 1◆B")
  sign.correct(id, "A 2")
  sign.rush(id)
  expect_next(edit sign, " /A 2◆B C◆X◆Y◆A 2◆")
}

test "a rushed headline goes behind those that are already urgent, and a second rush does nothing" {
  var sign = Ribbon(1, 8)
  sign.submit("A B")
  c = sign.submit("C")
  sign.submit("X")
  y = sign.submit("Y")
  expect_next(edit sign, "A")
  sign.rush(y)
  sign.submit("U", :urgent)
  sign.rush(c)
  sign.rush(y)
  expect_next(edit sign, " /Y◆U◆C◆A B◆X◆Y◆U◆C◆")
}

test "a headline that's rushed on air carries on, and later urgent news waits for it" {
  var sign = Ribbon(1, 8)
  id = sign.submit("A B C")
  sign.submit("Y")
  expect_next(edit sign, "A")
  sign.rush(id)
  sign.submit("X", :urgent)
  expect_next(edit sign, " B C◆X◆Y◆A B C◆X◆")
}

test "urgent news that was already waiting still cuts into a headline that's rushed on air" {
  var sign = Ribbon(1, 8)
  id = sign.submit("A B C")
  sign.submit("Y")
  expect_next(edit sign, "A")
  sign.submit("X", :urgent)
  sign.rush(id)
  sign.submit("U", :urgent)
  expect_next(edit sign, " /X◆A B C◆U◆Y◆X◆A B C◆U◆")
}

test "a rushed headline keeps its id, its schedule and its tally" {
  var sign = Ribbon(1, 8)
  schedule = Schedule { expiry: 1000, run: 2 }
  id = sign.submit_scheduled("A", schedule)
  sign.submit("B C")
  sign.submit("Y")
  expect_next(edit sign, "A◆B")
  sign.rush(id)
  expect sign.standing(id) == Standing { schedule, tally: 1 }
  expect_next(edit sign, " /A◆B C◆Y◆B C◆")
  expect sign.take_reports() == [Report { id, text: "A", tally: 2, reason: :finished }]
}

test "a withdrawn headline can't be rushed, though it's still on air" {
  var sign = Ribbon(1, 8)
  id = sign.submit("A B")
  sign.submit("Y")
  expect_next(edit sign, "A")
  sign.withdraw(id)
  expect sign.rush(id) fails UnknownHeadline { .. }
  expect sign.on_air() == id
  expect_next(edit sign, " /Y◆Y◆")
}

test "a headline that's rushed and corrected on air starts again behind all the urgent ones" {
  var sign = Ribbon(1, 8)
  id = sign.submit("A 1")
  sign.submit("Y")
  (sent, rest) = each(("A", " /"), ("A 1", "◆"))
  expect_next(edit sign, sent)
  sign.submit("X", :urgent)
  is_corrected_first = each(true, false)
  if is_corrected_first { sign.correct(id, "A 2") }
  sign.rush(id)
  sign.submit("U", :urgent)
  if not is_corrected_first { sign.correct(id, "A 2") }
  expect_next(edit sign, "{rest}X◆U◆A 2◆Y◆X◆U◆A 2◆")
}

test "a headline that's rushed in its last word counts as shown, though urgent news is waiting" {
  var sign = Ribbon(1, 8)
  id = sign.submit("A B")
  sign.submit("Y")
  expect_next(edit sign, "A B")
  sign.submit("X", :urgent)
  sign.rush(id)
  sign.submit("U", :urgent)
  expect_next(edit sign, "◆")
  expect sign.standing(id).tally == 1
  expect_next(edit sign, "X◆U◆Y◆A B◆X◆U◆")
}

test "a headline that's rushed in its last word, behind two urgent ones, completes its run" {
  var sign = Ribbon(1, 8)
  id = sign.submit_scheduled("A B", Schedule { run: 1 })
  sign.submit("C")
  expect_next(edit sign, "A B")
  sign.submit("X", :urgent)
  sign.submit("Y", :urgent)
  sign.rush(id)
  expect_next(edit sign, "◆X◆Y◆C◆X◆Y◆")
  expect sign.take_reports()
    == [Report { id, text: "A B", tally: 1, reason: :finished, has_unseen_correction: false }]
}

test "a headline that's rushed on air can then be withdrawn" {
  var sign = Ribbon(1, 8)
  id = sign.submit("A B")
  sign.submit("C")
  expect_next(edit sign, "A")
  sign.submit("X", :urgent)
  sign.rush(id)
  sign.submit("Y", :urgent)
  sign.withdraw(id)
  expect_next(edit sign, " /X◆Y◆C◆X◆Y◆")
  expect sign.take_reports() == []
}

test "a headline that's rushed on air carries on if the news ahead of it is withdrawn" {
  var sign = Ribbon(1, 8)
  id = sign.submit("A B")
  expect_next(edit sign, "A")
  x = sign.submit("X", :urgent)
  sign.rush(id)
  sign.submit("U", :urgent)
  sign.withdraw(x)
  expect_next(edit sign, " B◆U◆A B◆")
}

test "a rush doesn't rescue an expired headline on air" {
  var sign = Ribbon(1, 8)
  id = sign.submit_scheduled("A B", Schedule { expiry: 3 })
  sign.submit("Y")
  expect_next(edit sign, "A")
  sign.submit("X", :urgent)
  sign.rush(id)
  expect_next(edit sign, " /X◆Y◆X◆Y◆")
  expect sign.take_reports() == [Report { id, text: "A B", tally: 0, reason: :expired }]
}

test "a held headline that's rushed waits for its embargo, and then cuts in" {
  var sign = Ribbon(1, 8)
  sign.submit("A B C")
  schedule = Schedule { embargo: columns_of("A ").size + 2 }
  id = sign.submit_scheduled("X", schedule, each(Priority.all))
  sign.rush(id)
  expect sign.held() == [Headline { id, text: "X", priority: :urgent }]
  expect sign.standing(id) == Standing { schedule }
  expect_next(edit sign, "A B /X◆A B C◆X◆")
}

test "a held headline that's rushed can be released sooner by rescheduling" {
  var sign = Ribbon(1, 8)
  sign.submit("A B")
  id = sign.submit_scheduled("X", Schedule { embargo: 1000 })
  sign.rush(id)
  expect_next(edit sign, "A B◆A")
  sign.reschedule(id, Schedule { embargo: 0 })
  expect_next(edit sign, " /X◆A B◆X◆")
}
