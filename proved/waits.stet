// Helpers for the claims on how long a headline waits, and how long it stays urgent.

part of proved

// One call of `wait_for_urgent`. The headline stays urgent, and each showing that starts brings it
// nearer.
fn make_while_due(edit sign: Ribbon, call: Call, id: HeadlineId, turns: ProofOnly<Int>) {
  proved require sign.playlist().is_due_within(id, turns) and call != :withdraw(id)
  claim sign.on_air() == id
    or has_just_expired(id, old sign, sign)
    or sign.playlist()
      .is_due_within(id, turns - Int((old sign).on_air() is none and sign.on_air() is not none))

  spec before = sign
  spec was = sign.playlist()
  if call is :pulse | :scan_row | :next_frame {
    make_clock_call(edit sign, call)
    spec due = sign.settled_playlist()
    proof if not has_just_expired(id, before, sign) {
      prove due.has_kept_turns_of(was) and due.has(id)
      playlist.kept_turns_keep_due(was, due, id, turns)
      if is_glyph_due(before) {
        prove sign.playlist().has_moved_on_from(due)
        playlist.playing_keeps_due(due, sign.playlist(), id, turns)
      } else {
        prove identical(sign.playlist(), due)
      }
    }
  } else {
    make_edit(edit sign, call)
    proof if call is :rush(rushed) {
      playlist.rushing_keeps_due(was, sign.playlist(), rushed, id, turns)
    } else {
      playlist.editing_keeps_due(was, sign.playlist(), id, turns)
    }
  }
}

// One call of `wait_for_routine`.
fn make_while_waiting(edit sign: Ribbon, call: Call, id: HeadlineId, other: HeadlineId) {
  proved require sign.playlist().is_waiting(id) and call != :withdraw(id) and call != :rush(id)
  claim sign.on_air() == id
    or has_just_expired(id, old sign, sign)
    or (sign.playlist().is_waiting(id)
      and sign.playlist().showings_left(other, id) + showings_started_by_call(other, call, sign)
        <= (old sign).playlist().showings_left(other, id))

  spec before = sign
  spec was = sign.playlist()
  if call is :pulse | :scan_row | :next_frame {
    make_clock_call(edit sign, call)
    spec due = sign.settled_playlist()
    proof if not has_just_expired(id, before, sign) {
      prove due.has_kept_turns_of(was) and due.has(id)
      playlist.kept_turns_keep_in_line(was, due, id, other)
      if is_glyph_due(before) {
        prove sign.playlist().has_moved_on_from(due)
        playlist.playing_keeps_in_line(due, sign.playlist(), id, other)
      } else {
        prove identical(sign.playlist(), due)
      }
    }
  } else {
    make_edit(edit sign, call)
    proof if call is :rush(rushed) {
      playlist.rushing_keeps_in_line(was, sign.playlist(), rushed, id, other)
    } else {
      playlist.editing_keeps_in_line(was, sign.playlist(), id, other)
    }
  }
}

// How many routine showings of this headline the latest call started. Only the clock starts one.
spec fn showings_started_by_call(id: HeadlineId, call: Call, sign: Ribbon) -> Int {
  if call.runs_clock() {
    sign.playlist().routine_showings_started(id, sign.settled_playlist())
  } else {
    0
  }
}

// Whether this headline has gone, and its expiry is the current frame.
spec fn has_just_expired(id: HeadlineId, before: Ribbon, after: Ribbon) -> Bool {
  before.scheduler.timetable.has_expiry(id, after.frames_begun()) and not after.scheduler.knows(id)
}

fn is_known(sign: Ribbon, id: HeadlineId) -> Bool {
  claim result == sign.scheduler.knows(id)

  _ = sign.standing(id) catch _ { return false }
  true
}

fn is_listed_as_urgent(sign: Ribbon, id: HeadlineId) -> Bool {
  claim result == sign.playlist().is_urgent(id)

  sign.headlines().any(headline => headline.id == id and headline.priority is :urgent)
}
