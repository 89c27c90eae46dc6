// Runs sizes far beyond a real sign's through the built package.

import ribbon { Ribbon, Schedule }

fn confirm(holds: Bool, what: Str) {
  if not holds { panic("expected that {what}") }
}

// "word " is 24 columns wide, and the last one has no space.
fn long_headline() {
  var sign = Ribbon(1, 8)
  id = sign.submit("word ".repeat(20_000))
  var frame = sign.next_frame(), columns = 0
  while sign.on_air() == id {
    sign.next_frame_into(edit frame)
    columns += 1
  }

  confirm(columns == 20_000 * 24 - 4, "a 100 KB headline goes out whole")
}

fn long_joined_word() {
  var sign = Ribbon(1, 8)
  id = sign.submit("word\u{202f}".repeat(4000) + " end")
  var frame = sign.next_frame(), columns = 1
  sign.submit("FIRE", :urgent)
  while sign.on_air() == id {
    sign.next_frame_into(edit frame)
    columns += 1
  }

  confirm(columns == 4000 * 24 + 1, "urgent news waits for all of a joined word, and no longer")
}

fn wide_sign() {
  var sign = Ribbon(16_384, 64)
  sign.submit("H")
  for _ in 0..1000 { sign.pulse() }
  for _ in 0..4 { _ = sign.next_frame() }
  frame = sign.next_frame()
  last_six = List.filled_by(6, k => frame.column(sign.width() - 6 + k))
  confirm(last_six == [0, 0x7f, 8, 8, 8, 0x7f], "an H comes onto a sign a million lamps wide")
  confirm(sign.finished_frame() == frame, "that frame can be read back again")
}

fn busy_newsroom() {
  var sign = Ribbon(1, 8)
  ids = List.filled_by(
    100_000,
    n => sign.submit("{n}", if n % 2 == 1 { :urgent } else { :routine }),
  )
  sign.correct(ids[99_998], "last")
  sign.withdraw(ids[1])
  _ = sign.next_frame()
  confirm(sign.on_air() == ids[3], "the oldest urgent headline is first")
  confirm(sign.headlines().last()?.text == "last", "the newest routine headline is last")
}

// One headline in ten is rushed. The one on air is the last of them, so it's broken off.
fn busy_rush() {
  var sign = Ribbon(1, 8)
  ids = List.filled_by(100_000, n => sign.submit_scheduled("{n} x", Schedule { run: 1 }))
  var frame = sign.next_frame()
  rushed = ids.filter(id => Int(id) % 10 == 1).reversed()
  for id in rushed { sign.rush(id) }
  while sign.frames_begun() < 6_000_000 { sign.next_frame_into(edit frame) }
  expected = rushed + ids.filter(id => Int(id) % 10 != 1)
  confirm(sign.take_reports().map(report => report.id) == expected, "the rushed ones go out first")
}

// Half of the headlines expire together. The rest are released together, and shown once each.
fn busy_timetable() {
  var sign = Ribbon(1, 8), frame = sign.next_frame()
  ids = List.filled_by(
    100_000,
    n => sign.submit_scheduled(
      "{n}",
      if n % 2 == 0 { Schedule { expiry: 50_000 } } else { Schedule { embargo: 50_000, run: 1 } },
    ),
  )
  while sign.frames_begun() < 49_999 { sign.next_frame_into(edit frame) }
  confirm(sign.held().size == 50_000 and sign.take_reports() == [], "nothing happens early")

  last_out = sign.on_air()
  while sign.frames_begun() < 3_000_000 { sign.next_frame_into(edit frame) }
  expired = ids.filter(id => Int(id) % 2 == 1 and id != last_out)
  expected = expired + ids.filter(id => id == last_out) + ids.filter(id => Int(id) % 2 == 0)
  confirm(sign.take_reports().map(report => report.id) == expected, "each is reported in its turn")
  confirm(sign.headlines() == [] and sign.held() == [], "none is left")
}

// Every showing is corrected, until all the headlines have become routine. They expire halfway
// through the next lap. A showing takes 24 columns if it's broken off, and 23 if it's whole.
fn busy_scoreboard() {
  var sign = Ribbon(1, 8), frame = sign.next_frame()
  expiry = 2 + 400_000 * 24 + 50_000 * 23
  ids = List.filled_by(100_000, _ => sign.submit_scheduled("i 0", Schedule { expiry }, :urgent))
  for lap in 1..=4 {
    confirm(sign.headlines().all(headline => headline.priority is :urgent), "all are still urgent")
    for id in ids {
      while sign.on_air() is none { sign.next_frame_into(edit frame) }
      confirm(sign.on_air() == id, "they take turns")
      sign.correct(id, "i {lap}")
      while sign.on_air() == id { sign.next_frame_into(edit frame) }
    }
  }

  confirm(sign.headlines().all(headline => headline.priority is :routine), "none is still urgent")
  while sign.frames_begun() < expiry + 100 { sign.next_frame_into(edit frame) }
  unseen = sign.take_reports().filter(report => report.has_unseen_correction)
  confirm(unseen.map(report => report.id) == ids[50_000..], "the later half went unseen")
}

fn long_wire_copy() {
  var sign = Ribbon(1, 8)
  sign.submit("\u{feff}«Erdo\u{ad}ğan»\u{2011}".repeat(500_000))
  confirm(
    sign.headlines()[0].text == "«Erdoğan»\u{2011}".repeat(500_000),
    "10 MB of copy is tidied",
  )
}

fn main() {
  long_headline()
  long_joined_word()
  wide_sign()
  busy_newsroom()
  busy_rush()
  busy_timetable()
  busy_scoreboard()
  long_wire_copy()
}
