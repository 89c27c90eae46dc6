// Returns the next pieces as text, with ◆ for an end mark, / for a break mark and _ for idling.
fn Playlist.play(edit self, count: Int) -> Text {
  var text = ""
  for _ in 0..count {
    text.push_char(match @next_piece() {
      :character(character) => character
      :end_mark => '◆'
      :break_mark => '/'
      :idle => '_'
    })
  }

  text
}

fn Playlist.add(edit self, text: Str, priority: Priority = :routine) -> ignorable HeadlineId {
  id = @new_id()
  @join(id, Wording(text), priority)
  id
}

test "an empty playlist idles until a headline comes" {
  var playlist = Playlist()
  expect playlist.play(2) == "__" and playlist.on_air() is none
  id = playlist.add("a b")
  expect playlist.play(1) == "a" and playlist.on_air() == id
}

test "headlines take turns, and a new one joins the back" {
  var playlist = Playlist()
  playlist.add("a b")
  playlist.add("c")
  expect playlist.play(7) == "a b◆c◆a"
  playlist.add("d")
  expect playlist.headlines().map(headline => headline.text) == ["a b", "c", "d"]
  expect playlist.play(11) == " b◆c◆d◆a b◆"
}

test "an urgent headline cuts in at the next word boundary, and the other restarts" {
  var playlist = Playlist()
  playlist.add("one two six")
  playlist.add("next")
  before = playlist.play(each(5..=8))
  playlist.add("FIRE", :urgent)
  expect before + playlist.play(36 - before.size) == "one two /FIRE◆one two six◆next◆FIRE◆"
}

test "a headline in its last word finishes, and isn't repeated" {
  var playlist = Playlist()
  playlist.add("one two")
  playlist.add("next")
  before = playlist.play(each(5..=7))
  playlist.add("FIRE", :urgent)
  expect before + playlist.play(18 - before.size) == "one two◆FIRE◆next◆"
}

test "urgent headlines go out whole, in the order they came" {
  var playlist = Playlist()
  playlist.add("a b")
  playlist.add("C D", :urgent)
  expect playlist.play(1) == "C"
  playlist.add("E F", :urgent)
  playlist.add("G", :urgent)
  expect playlist.play(13) == " D◆E F◆G◆a b◆"
}

test "a headline that has gone out whole is no longer urgent" {
  var playlist = Playlist()
  id = playlist.add("A B", :urgent)
  expect playlist.headlines() == [Headline { id, text: "A B", priority: :urgent }]
  expect playlist.play(5) == "A B◆A"
  expect playlist.headlines() == [Headline { id, text: "A B", priority: :routine }]
  playlist.add("C", :urgent)
  expect playlist.play(8) == " /C◆A B◆"
}

test "a correction stops the old wording at a word boundary, and starts from its beginning" {
  var playlist = Playlist()
  id = playlist.add("ann won it")
  playlist.add("next")
  before = playlist.play(each(1..=4))
  playlist.correct(id, Wording("bob lost it"))
  expect before + playlist.play(22 - before.size) == "ann /bob lost it◆next◆"
}

test "a correction during the last word goes out next" {
  var playlist = Playlist()
  id = playlist.add("won 31")
  playlist.add("next")
  expect playlist.play(5) == "won 3"
  playlist.correct(id, Wording("won 42"))
  expect playlist.play(14) == "1◆won 42◆next◆"
}

test "a corrected headline keeps its place, but an urgent one on air follows other urgent ones" {
  var playlist = Playlist()
  waiting = playlist.add("a")
  playlist.add("b")
  urgent = playlist.add("C D", :urgent)
  expect playlist.play(1) == "C"
  playlist.correct(waiting, Wording("x"))
  playlist.correct(urgent, Wording("Y Z"))
  playlist.add("E", :urgent)
  expect playlist.play(12) == " /E◆Y Z◆x◆b◆"
}

test "an urgent headline isn't kept off the sign by one that's corrected again and again" {
  // The first is broken off each time, and the second is corrected in its last word.
  rest = each(" votes counted", "")
  var playlist = Playlist()
  count = playlist.add("1000{rest}", :urgent)
  var shown = playlist.play(1)
  playlist.add("FIRE", :urgent)
  for votes in 1001..1020 {
    playlist.correct(count, Wording("{votes}{rest}"))
    shown.add(playlist.play(2))
  }

  expect shown.starts_with(if rest == "" { "1000◆FIRE◆10" } else { "1000 /FIRE◆10" })
}

// Returns a playlist in which the first of two routine headlines has had its fresh start, and is on
// air again.
fn after_fresh_start() -> (Playlist, HeadlineId, HeadlineId) {
  var playlist = Playlist()
  first = playlist.add("a 1")
  second = playlist.add("b 1")
  expect playlist.play(1) == "a"
  playlist.correct(first, Wording("a 2"))
  expect playlist.play(3) == " /a"
  (playlist, first, second)
}

test "a showing that's both corrected and overtaken counts once" {
  var playlist = Playlist()
  id = playlist.add("a 1")
  playlist.add("b")
  for (text, expected) in [("a 2", " /X◆"), ("a 3", " /X◆b◆X◆a 3◆")] {
    expect playlist.play(1) == "a"
    playlist.correct(id, Wording(text))
    playlist.add("X", :urgent)
    expect playlist.play(expected.char_count()) == expected
  }
}

test "a correction while a headline is off air doesn't count" {
  var playlist = Playlist()
  id = playlist.add("a 1")
  playlist.add("b")
  expect playlist.play(1) == "a"
  playlist.add("X", :urgent)
  expect playlist.play(3) == " /X"
  playlist.correct(id, Wording("a 2"))
  expect playlist.play(2) == "◆a"
  playlist.correct(id, Wording("a 3"))
  expect playlist.play(2) == " /"
  playlist.correct(id, Wording("a 4"))
  expect playlist.play(10) == "b◆X◆a 4◆b◆"

  // Nor does it use up the fresh start of its next turn.
  expect playlist.play(2) == "X◆"
  playlist.correct(id, Wording("a 5"))
  expect playlist.play(1) == "a"
  playlist.correct(id, Wording("a 6"))
  expect playlist.play(8) == " /a 6◆b◆"
}

test "the next headline has its own fresh start, however the last one's turn ended" {
  (ready, first, second) = after_fresh_start()
  var playlist = ready
  ending = each("whole", "corrected", "withdrawn")
  if ending == "corrected" { playlist.correct(first, Wording("a 3")) }
  if ending == "withdrawn" { playlist.withdraw(first) }
  expected = if ending == "whole" { " 2◆b" } else { " /b" }
  expect playlist.play(expected.char_count()) == expected
  playlist.correct(second, Wording("b 2"))
  expect playlist.play(6) == " /b 2◆"
}

test "a showing counts even if its wording is corrected and then put back" {
  (ready, first, _) = after_fresh_start()
  var playlist = ready
  playlist.correct(first, Wording("a 3"))
  playlist.correct(first, Wording("a 2"))
  expect playlist.play(10) == " /b 1◆a 2◆"
}

test "withdrawing another headline doesn't clear the count" {
  (ready, first, _) = after_fresh_start()
  var playlist = ready
  playlist.withdraw(playlist.add("X", each(Priority.all)))
  playlist.correct(first, Wording("a 3"))
  expect playlist.play(10) == " /b 1◆a 3◆"
}

test "rushing another headline doesn't clear the count" {
  (ready, first, second) = after_fresh_start()
  var playlist = ready
  playlist.add("c")
  playlist.rush(second)
  playlist.correct(first, Wording("a 3"))
  expect playlist.play(12) == " /b 1◆c◆a 3◆"
}

test "a rushed headline doesn't leave its count to the next" {
  (ready, first, second) = after_fresh_start()
  var playlist = ready
  playlist.rush(first)
  expect playlist.play(4) == " 2◆b"
  playlist.correct(second, Wording("b 2"))
  expect playlist.play(6) == " /b 2◆"
}

test "a correction that changes nothing doesn't break off the showing" {
  var playlist = Playlist()
  id = playlist.add("a b")
  expect playlist.play(1) == "a"
  playlist.correct(id, Wording(" a  b"))
  expect playlist.play(3) == " b◆"
}

test "changing a space into a no-break one is a correction, but changing its kind isn't" {
  var playlist = Playlist()
  id = playlist.add("a b c")
  expect playlist.play(1) == "a"
  playlist.correct(id, Wording("a\u{a0}b c"))
  expect playlist.play(3) == " /a"
  playlist.correct(id, Wording("a\u{202f}b c"))
  expect playlist.play(5) == "\u{a0}b c◆"
}

test "a withdrawn headline stops at a word boundary, and is gone for good" {
  var playlist = Playlist()
  id = playlist.add("one two", each(Priority.all))
  expect playlist.play(1) == "o"
  playlist.withdraw(id)
  expect playlist.play(6) == "ne /__"
  expect playlist.add("new") != id
  expect playlist.withdraw(id) fails UnknownHeadline { .. }
  expect playlist.correct(id, Wording("back")) fails UnknownHeadline { .. }
}

test "an urgent headline that's withdrawn before the boundary interrupts nothing" {
  var playlist = Playlist()
  playlist.add("one two")
  expect playlist.play(1) == "o"
  playlist.withdraw(playlist.add("OOPS", :urgent))
  expect playlist.play(7) == "ne two◆"
}
