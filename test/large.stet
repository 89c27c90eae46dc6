// Runs sizes far beyond a real sign's through the built package.

import ribbon { Ribbon }

fn confirm(holds: Bool, what: Str) {
  if not holds { panic("expected that {what}") }
}

// "word " is 24 columns wide, and the last one has no space.
fn long_headline() {
  var sign = Ribbon(1, 8)
  id = sign.submit("word ".repeat(20_000))
  var frame = sign.next_frame(), columns = 0
  while sign.on_air() == id {
    sign.next_frame_into(edit frame)
    columns += 1
  }

  confirm(columns == 20_000 * 24 - 4, "a 100 KB headline goes out whole")
}

fn long_joined_word() {
  var sign = Ribbon(1, 8)
  id = sign.submit("word\u{202f}".repeat(4000) + " end")
  var frame = sign.next_frame(), columns = 1
  sign.submit("FIRE", :urgent)
  while sign.on_air() == id {
    sign.next_frame_into(edit frame)
    columns += 1
  }

  confirm(columns == 4000 * 24 + 1, "urgent news waits for all of a joined word, and no longer")
}

fn wide_sign() {
  var sign = Ribbon(16_384, 64)
  sign.submit("H")
  for _ in 0..1000 { sign.pulse() }
  for _ in 0..4 { _ = sign.next_frame() }
  frame = sign.next_frame()
  last_six = List.filled_by(6, k => frame.column(sign.width() - 6 + k))
  confirm(last_six == [0, 0x7f, 8, 8, 8, 0x7f], "an H comes onto a sign a million lamps wide")
  confirm(sign.finished_frame() == frame, "that frame can be read back again")
}

fn busy_newsroom() {
  var sign = Ribbon(1, 8)
  ids = List.filled_by(
    100_000,
    n => sign.submit("{n}", if n % 2 == 1 { :urgent } else { :routine }),
  )
  sign.correct(ids[99_998], "last")
  sign.withdraw(ids[1])
  _ = sign.next_frame()
  confirm(sign.on_air() == ids[3], "the oldest urgent headline is first")
  confirm(sign.headlines().last()?.text == "last", "the newest routine headline is last")
}

fn main() {
  long_headline()
  long_joined_word()
  wide_sign()
  busy_newsroom()
}
