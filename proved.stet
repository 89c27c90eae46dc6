// The claims that README.md rests on, apart from those on Ribbon's own methods, under the headings
// that it uses. Each function makes real calls on a ribbon, and its claims say what holds whichever
// calls those are. The rest of its body is the proof.
//
// This module has no "pub module" line, so the package's users can't import it.

// The helpers are in these parts, and the lemmas are in parts/playlist/rules/.
part proved/calls, proved/terms, proved/waits

import ./parts/font { Column, rows }
import ./parts/frame as frames { Frame }
import ./parts/pen { shape_of }
import ./parts/playlist { Headline, HeadlineId, Piece, Playlist, Priority }
import ./parts/schedule { allows_showing, is_embargoed, is_expired }
import ./ribbon { FramesPerStep, PanelCount, PanelWidth, Ribbon, Schedule }

// About the headlines.

// Makes one call. Its claims follow the playlist's rules out to the columns that come onto the
// sign.
pub fn keep_glyphs_in_order(edit sign: Ribbon, call: Call) {
  spec before = old sign
  spec starts_glyph = call.runs_clock() and is_glyph_due(before)

  // The clock first settles what's due. That only brings headlines into the running order or takes
  // them out, and if nothing is due, it changes nothing.
  claim if call.runs_clock() {
    sign.settled_playlist().has_kept_turns_of(before.playlist())
      and (before.scheduler.has_any_due(sign.frames_begun())
        or sign.settled_playlist().headlines() == before.headlines())
  }

  // Until a glyph is whole, nothing else comes in, and the showing stays where it is.
  claim if not starts_glyph {
    incoming(call, before, sign) + sign.unsent() == before.unsent()
      and sign.on_air() == before.on_air()
      and sign.wording_on_air() == before.wording_on_air()
      and sign.sent() == before.sent()
  }

  claim if starts_glyph {
    is_next_glyph(incoming(call, before, sign) + sign.unsent(), before, sign)
  }

  // A word comes only from the first in the settled order, as it's worded now. So none starts from
  // a wording that's been corrected or withdrawn, or while an urgent headline is waiting ahead of
  // it.
  claim if starts_glyph and is_between_words(before) and sign.on_air() is some(id) {
    sign.settled_playlist().headlines().first() is some(first)
      and first.id == id
      and first.text.char_list() == sign.wording_on_air()
  }

  make_call(edit sign, call)
}

// Follows the first headline onto the sign, through any calls, until it goes off air or they run
// out.
pub fn watch_showing(edit sign: Ribbon, calls: [Call]) -> ProofOnly<Sighting> {
  proved require sign.on_air() is none and sign.unsent() == [] and sign.scanner.is_step_due()
  spec whole = result.playlist.head_wording()

  claim (old sign).scheduler.has_any_due((old sign).frames_begun() + 1)
    or identical(result.playlist, (old sign).playlist())

  // With the rest of the glyph that's coming in, the columns spell the start of that wording, with
  // nothing spliced in or missing. An end mark follows only all of it, and a break mark only a
  // whole word.
  claim whole.size == 0
    or (1 <= result.count <= whole.size
      and if sign.on_air() is not none {
        result.columns + sign.unsent() == drawn(whole[..result.count])
      } else if result.count == whole.size {
        result.columns + sign.unsent() == drawn(whole) + shape_of(:end_mark)
      } else {
        whole[result.count - 1] == ' '
          and result.columns + sign.unsent() == drawn(whole[..result.count]) + shape_of(:break_mark)
      })

  spec start = sign
  keep_glyphs_in_order(edit sign, :pulse)
  spec settled = sign.settled_playlist()
  spec wording = sign.wording_on_air()
  spec var seen = Sighting { playlist: settled, columns: incoming(:pulse, start, sign), count: 1 }
  if sign.on_air() is none { return proof_only(seen) }
  for call in calls {
    invariant identical(seen.playlist, settled)
      and sign.on_air() is not none
      and sign.wording_on_air() == wording
      and sign.sent() == seen.count
    invariant seen.columns + sign.unsent() == drawn(wording[..seen.count])

    spec before = sign
    keep_glyphs_in_order(edit sign, call)
    spec seen = Sighting {
      playlist: settled,
      columns: seen.columns + incoming(call, before, sign),
      count: max(seen.count, sign.sent()),
    }

    if sign.on_air() is none { break }
  }

  proof_only(seen)
}

// Runs the clock by any call. Its claims say what that does to the running order.
pub fn keep_running_order(edit sign: Ribbon, call: Call) {
  proved require call.runs_clock()
  spec before = old sign

  spec is_short_of_end = not (is_glyph_due(before) and is_at_end(before))

  // An interrupted headline isn't lost, unless it has expired. Short of an end mark, the clock
  // leaves the settled order alone, except that an urgent headline that's corrected goes behind
  // the other urgent ones, and any headline that's out of fresh starts goes to the back.
  claim if is_short_of_end and not has_ended_expired(before, sign) {
    listed = sign.settled_playlist().headlines()
    urgent = listed.count(headline => headline.priority is :urgent)
    if sign.on_air() is none and sign.settled_playlist().has_corrected_urgent_on_air() {
      at = sign.settled_playlist().place_on_air()
      if sign.settled_playlist().has_spent_fresh_starts() {
        sign.headlines() == listed.without(at) + [Headline { ..listed[at], priority: :routine }]
      } else {
        sign.headlines() == listed[..urgent].without(at) + [listed[at]] + listed[urgent..]
      }
    } else if sign.on_air() is none
        and sign.settled_playlist().has_unshown_routine_on_air()
        and sign.settled_playlist().has_spent_fresh_starts() {
      sign.headlines() == listed.without(urgent) + [listed[urgent]]
    } else {
      sign.headlines() == listed
    }
  }

  claim if has_ended_expired(before, sign) and before.on_air() is some(id) {
    place = sign.settled_playlist().place(id)
    place >= 0 and sign.headlines() == sign.settled_playlist().headlines().without(place)
  }

  make_clock_call(edit sign, call)
  spec due = sign.settled_scheduler()
  prove due.playlist.has_showing_of(before.playlist())
  proof if is_glyph_due(before) {
    prove any piece: Piece { sign.scheduler.has_played(piece, due) }
    if has_ended_expired(before, sign) and before.on_air() is some(id) {
      playlist.removal_keeps_the_rest(due.playlist, sign.playlist(), id)
    } else if is_short_of_end {
      playlist.breaking_off_keeps_order(due.playlist, sign.playlist())
    }
  }
}

// Makes any call but a withdrawal of this urgent headline, which may have been rushed, and may be
// on air.
pub fn make_while_urgent(edit sign: Ribbon, call: Call, id: HeadlineId) {
  proved require sign.playlist().is_urgent(id) and call != :withdraw(id)
  spec before = old sign

  // It stays urgent until it has gone out whole and uncorrected, has left by its schedule, or is
  // corrected on air after three fresh starts.
  claim if sign.playlist().is_urgent(id) {
    sign.playlist().has_stayed_urgent(id, before.playlist())
  } else {
    (call.runs_clock() and not sign.scheduler.knows(id))
      or (before.on_air() == id and before.playlist().is_shown() and sign.on_air() is none)
      or (sign.playlist().has_ended_corrected(id, before.playlist())
        and before.playlist().fresh_starts_of(id) >= 3)
  }

  // Until then no routine headline starts a word, so none takes a turn.
  claim if call.runs_clock()
      and is_glyph_due(before)
      and is_between_words(before)
      and sign.scheduler.knows(id)
      and sign.on_air() is some(shown) {
    sign.playlist().is_urgent(shown)
  }

  spec was = sign.playlist()
  if call is :pulse | :scan_row | :next_frame {
    make_clock_call(edit sign, call)
    spec due = sign.settled_playlist()
    proof if sign.scheduler.knows(id) {
      // It wasn't held, so it isn't now.
      prove before.scheduler.standing_of(id) is some(standing)
        and not is_embargoed(standing, before.frames_begun())
        and sign.settled_scheduler().standing_of(id) == standing
        and sign.scheduler.standing_of(id)?.schedule == standing.schedule
      prove due.has_kept_turns_of(was) and due.has(id) and sign.playlist().has(id)
      prove due.is_urgent(id)
      if is_glyph_due(before) {
        prove sign.playlist().has_moved_on_from(due)
        playlist.playing_keeps_urgent(due, sign.playlist(), id)
      } else {
        prove identical(sign.playlist(), due)
      }
    }
  } else {
    make_edit(edit sign, call)
    proof if call is :rush(rushed) {
      playlist.rushing_keeps_urgent(was, sign.playlist(), rushed, id)
    } else {
      playlist.editing_keeps_urgent(was, sign.playlist(), id)
    }
  }
}

// Makes any calls for as long as this headline is urgent, and counts the showings of it that end
// with its wording corrected, and leave it still urgent.
pub fn stay_urgent(edit sign: Ribbon, id: HeadlineId, calls: [Call]) -> ProofOnly<Int> {
  proved require sign.playlist().is_urgent(id)

  // Whatever the newsroom does, it isn't urgent after a fourth.
  claim result <= 3

  spec var showings = 0
  for call in calls {
    invariant sign.playlist().is_urgent(id)
      and showings <= min(sign.playlist().fresh_starts_of(id), 3)

    if call == :withdraw(id) { break }
    spec before = sign
    make_while_urgent(edit sign, call, id)
    if not is_listed_as_urgent(sign, id) { break }
    spec showings += Int(sign.playlist().has_ended_corrected(id, before.playlist()))
  }

  proof_only(showings)
}

// Makes any calls until the urgent headline at this place comes on air, expires or is withdrawn,
// and returns how many other showings started first.
pub fn wait_for_urgent(edit sign: Ribbon, place: Size, calls: [Call]) -> Int {
  require place < sign.headlines().size and sign.headlines()[place].priority is :urgent
  require sign.on_air() != sign.headlines()[place].id

  // Whatever the newsroom does, it waits for no more showings than there are headlines still to
  // start ahead of it.
  claim result <= turns_before(old sign, place)

  id = sign.headlines()[place].id
  spec turns = turns_before(sign, place)
  var showings = 0
  for call in calls {
    // It stays urgent, and each showing that starts uses up one of the turns ahead of it.
    invariant sign.playlist().is_due_within(id, turns - showings)

    if call == :withdraw(id) { break }
    was_off_air = sign.on_air() is none
    make_while_due(edit sign, call, id, proof_only(turns - showings))
    if sign.on_air() == id or not is_known(sign, id) { break }
    if was_off_air and sign.on_air() is not none { showings += 1 }
  }

  showings
}

// Makes any calls until the routine headline `id` comes on air, expires, or is withdrawn or rushed,
// and counts the showings that `other` has as a routine headline, including one that's under way.
pub fn wait_for_routine(
  edit sign: Ribbon,
  id: HeadlineId,
  other: HeadlineId,
  calls: [Call],
) -> ProofOnly<Int> {
  proved require sign.playlist().is_waiting(id)
  spec allowed = if (old sign).playlist().is_routine_ahead(other, id) { 2 } else { 0 }

  // Whatever the newsroom does, it waits for at most two showings of each routine headline ahead of
  // it, and for none of any other.
  claim result <= allowed

  spec var showings = Int(sign.on_air() == other and sign.playlist().is_routine_ahead(other, id))
  for call in calls {
    // It stays in line, and each showing of `other` uses up one of those that were allowed.
    invariant sign.playlist().is_waiting(id)
    invariant showings + sign.playlist().showings_left(other, id) <= allowed

    if call == :withdraw(id) or call == :rush(id) { break }
    make_while_waiting(edit sign, call, id, other)
    if sign.on_air() == id or not is_known(sign, id) { break }
    spec showings += showings_started_by_call(other, call, sign)
  }

  proof_only(showings)
}

// About schedules.

// Makes one call. Its claims are the rules on schedules.
pub fn keep_to_schedules(edit sign: Ribbon, call: Call) {
  spec before = old sign

  // Time passes only with a frame's first pulse.
  claim sign.frames_begun()
    == before.frames_begun()
      + Int(call.runs_clock() and before.scanner.row == 0 and before.scanner.pulses == 0)

  // A headline is never on air before its embargo. By `keep_glyphs_in_order`, no other brings a
  // letter in.
  claim if sign.on_air() is some(id) and sign.scheduler.standing_of(id) is some(standing) {
    not is_embargoed(standing, sign.frames_begun())
  }

  // A showing starts only after the embargo, before the expiry, and while the run is incomplete.
  claim if sign.on_air() is some(id) and before.on_air() != id {
    before.scheduler.standing_of(id) is some(standing)
      and allows_showing(standing, sign.frames_begun())
      and sign.playlist().is_current()
  }

  // No schedule breaks a showing off. It stays current until it's corrected or withdrawn, and until
  // then only urgent news can stop it short.
  claim if before.playlist().is_current() and before.on_air() is some(id) and not call.edits(id) {
    if sign.on_air() == id {
      sign.playlist().is_current()
    } else {
      is_at_end(before) or sign.settled_playlist().is_only_overtaken()
    }
  }

  // The clock removes a headline only if it has expired, or has just completed its run.
  claim every id: HeadlineId {
    if call.runs_clock()
        and before.scheduler.standing_of(id) is some(standing)
        and not sign.scheduler.knows(id) {
      is_expired(standing, sign.frames_begun())
        or (before.on_air() == id
          and is_at_end(before)
          and standing.schedule.run is some(run)
          and run == standing.tally + 1)
    }
  }

  // Off air, a headline is in the running order just while its schedule allows a showing.
  claim every id: HeadlineId {
    if sign.on_air() != id and sign.scheduler.standing_of(id) is some(standing) {
      sign.playlist().has(id) == allows_showing(standing, sign.frames_begun())
        and (sign.playlist().has(id) or is_embargoed(standing, sign.frames_begun()))
    }
  }

  if call is :pulse | :scan_row | :next_frame {
    make_clock_call(edit sign, call)
    spec due = sign.settled_scheduler()
    prove due.playlist.has_kept_turns_of(before.playlist())
    prove if before.on_air() is some(id) { due.standing_of(id) == before.scheduler.standing_of(id) }
    proof if before.playlist().is_current() {
      playlist.kept_turns_keep_current(before.playlist(), due.playlist)
    }

    proof if is_glyph_due(before) {
      prove sign.playlist().has_moved_on_from(due.playlist)
      playlist.playing_keeps_current(due.playlist, sign.playlist())
    } else {
      prove identical(sign.scheduler, due)
    }
  } else {
    make_edit(edit sign, call)
  }
}

// Makes any call while this headline is held.
pub fn make_while_held(edit sign: Ribbon, call: Call, id: HeadlineId) {
  proved require sign.scheduler.holds(id)

  // It's only released by an embargo that has begun: the one that it had, or one that this call
  // gives it.
  claim if sign.playlist().has(id) {
    (old sign).scheduler.timetable.has_embargo(id, sign.frames_begun())
      or (call is :reschedule(named, given)
        and named == id
        and given.embargo is some(frame)
        and frame <= sign.frames_begun())
  }

  spec was = sign.scheduler.standing_of(id)
  prove was is some(standing) and is_embargoed(standing, sign.frames_begun())
  if call is :pulse | :scan_row | :next_frame {
    make_clock_call(edit sign, call)
  } else {
    make_call(edit sign, call)
    prove sign.frames_begun() == (old sign).frames_begun()
    prove if sign.scheduler.standing_of(id) is some(standing) {
      was == standing
        or (call is :reschedule(named, given)
          and named == id
          and standing.schedule == given
          and given.embargo is not none)
    }
  }

  prove if sign.playlist().has(id) {
    sign.scheduler.standing_of(id) is some(standing)
      and not is_embargoed(standing, sign.frames_begun())
  }
}

// Makes any calls that don't withdraw this headline, and counts the reports on it that are handed
// over, during them or afterward.
pub fn count_reports(edit sign: Ribbon, id: HeadlineId, calls: [Call]) -> Int {
  proved require sign.scheduler.knows(id) and not calls.has(:withdraw(id))

  // If it has left, it's reported exactly once. Otherwise it isn't reported.
  claim result == Int(not sign.scheduler.knows(id))

  var count = 0
  for call in calls {
    invariant count + sign.scheduler.timetable.reports_on(id) == Int(not sign.scheduler.knows(id))

    if call is :take_reports {
      count += sign.take_reports().count(report => report.id == id)
    } else {
      make_reporting(edit sign, call, id)
    }
  }

  count + sign.take_reports().count(report => report.id == id)
}

// One of those calls. A headline that has gone never comes back, and only the clock reports one.
pub fn make_reporting(edit sign: Ribbon, call: Call, id: HeadlineId) {
  proved require Int(id) <= sign.playlist().submitted and call is not :take_reports
  spec before = (old sign).scheduler

  claim Int(id) <= sign.playlist().submitted and (before.knows(id) or not sign.scheduler.knows(id))
  claim sign.scheduler.timetable.reports_on(id)
    == before.timetable.reports_on(id)
      + Int(before.knows(id) and not sign.scheduler.knows(id) and call != :withdraw(id))

  make_call(edit sign, call)
}

// About the lamps.

// Makes any calls on a new sign, and then reads a frame.
pub fn run_from_new(
  panels: PanelCount,
  panel_width: PanelWidth,
  frames_per_step: FramesPerStep,
  calls: [Call],
) -> (Frame, ProofOnly<Tape>) {
  spec steps = result.1.columns.size - panels * panel_width

  // After n steps, lamp x shows column n + x of the tape. So each column visits every lamp once, in
  // order, and none is dropped or doubled at a seam.
  claim steps >= 0 and frames.shows(result.0, result.1.columns[steps..])

  // The first frame takes a step, and so does every `frames_per_step`th after it.
  claim (steps - 1) * frames_per_step < result.1.frames_started <= steps * frames_per_step

  var sign = Ribbon(panels, panel_width, frames_per_step)
  spec var tape = Tape { columns: sign.picture(), frames_started: 0 }
  for call in calls {
    invariant sign.width() == panels * panel_width
      and sign.scanner.frames_per_step == frames_per_step
    invariant tape.is_behind(sign)

    spec before = sign
    keep_glyphs_in_order(edit sign, call)
    spec tape = tape.after(call, before, sign)
  }

  spec before = sign
  frame = sign.next_frame()
  (frame, proof_only(tape.after(:next_frame, before, sign)))
}

// Looks at the lamps at any instant before a frame's bottom row is lit, makes any calls, and reads
// that frame back, whichever call finishes it.
pub fn read_back_later(edit sign: Ribbon, calls: [Call]) -> Frame? {
  require sign.lit_row() is some(lit) and lit < rows - 1
  spec seen = old sign

  // No frame is lost.
  claim result is not none

  // The frame has the row that was seen, so no row of it is from another picture.
  claim if result is some(frame) and seen.lit_row() is some(row) {
    frame.width() == seen.width()
      and every x in 0..seen.width() { frame.is_lit(x, row) == seen.is_lit(x, row) }
  }

  for call in calls {
    invariant sign.scanner.row > 0 and sign.picture() == seen.picture()

    keep_glyphs_in_order(edit sign, call)
    if sign.lit_row() == rows - 1 { return sign.finished_frame() }
  }

  sign.next_frame()
}

// Makes any call, and asks for the finished frame.
pub fn read_back_now(edit sign: Ribbon, call: Call) -> Frame? {
  spec before = old sign

  // There's one just when the call ended by lighting the bottom row, and it has that row's lamps.
  claim if call.runs_clock() {
    (result is not none)
      == (call is :next_frame or (sign.lit_row() == rows - 1 and before.lit_row() != rows - 1))
  }

  claim if call.runs_clock() and result is some(frame) {
    frame.width() == sign.width()
      and every x in 0..sign.width() { frame.is_lit(x, rows - 1) == sign.is_lit(x, rows - 1) }
  }

  // An edit makes no difference to it.
  claim if not call.runs_clock() {
    (result is none) == (before.finished_frame() is none)
      and if result is some(frame) { frames.shows(frame, before.picture()) } else { true }
  }

  make_call(edit sign, call)
  sign.finished_frame()
}
