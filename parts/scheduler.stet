// Runs the playlist by the timetable.

import ./playlist { Ending, HeadlineId, Piece, Playlist, Priority, UnknownHeadline }
import ./schedule { BadSchedule, Reason, Report, Schedule, Standing }
import ./timetable { Timetable }
import ./wording { Wording }

pub type Scheduler {
  pub readonly playlist: Playlist = Playlist(),
  pub readonly timetable: Timetable = Timetable(),

  // Those that haven't been handed over yet, in the order their headlines left.
  pub readonly reports: List<Report> = [],
}

pub fn Scheduler.new() -> Scheduler { Scheduler {} }

// Fails if a new headline can't be given this schedule.
pub fn Scheduler.check_new(self, schedule: Schedule) fails BadSchedule {
  Standing { schedule }.check(@timetable.frames_begun)
}

pub fn Scheduler.submit(
  edit self,
  take wording: Wording,
  priority: Priority,
  schedule: Schedule,
) -> HeadlineId {
  id = @playlist.submit(wording, priority)
  @timetable.put(id, Standing { schedule })
  id
}

pub fn Scheduler.correct(edit self, id: HeadlineId, take wording: Wording) fails UnknownHeadline {
  is_changed = @playlist.correct(id, wording)
  if is_changed { @timetable.set_tally(id, 0) }
}

pub fn Scheduler.withdraw(edit self, id: HeadlineId) fails UnknownHeadline {
  @playlist.withdraw(id)
  @timetable.remove(id)
}

pub fn Scheduler.standing(self, id: HeadlineId) -> Standing fails UnknownHeadline {
  @timetable.standings.get(id) else fail UnknownHeadline { id }
}

pub fn Scheduler.take_reports(edit self) -> List<Report> { replace(edit @reports, []) }

pub fn Scheduler.begin_frame(edit self) {
  var expired = @timetable.begin_frame()

  // One that's on air leaves when its showing ends.
  expired.retain(id => @playlist.on_air() != id)
  if expired.is_empty() { return }
  wordings = @playlist.withdraw_all(expired)
  for id in expired {
    @report(id, wordings.get(id) else panic("it was withdrawn"), :expired)
  }
}

pub fn Scheduler.next_piece(edit self) -> Piece {
  if @playlist.ending() is some(ending) { @close_showing(ending) }
  @playlist.next_piece()
}

// Counts a showing that's about to end, and removes its headline if that was its last.
fn Scheduler.close_showing(edit self, ending: Ending) {
  id = ending.id
  if ending.is_shown { @timetable.set_tally(id, @timetable.standing(id).tally + 1) }
  reason = @timetable.standing(id).reason_to_leave(@timetable.frames_begun) else return
  wording = @playlist.withdraw(id) catch _ { panic("an ending's headline is in the running order") }
  @report(id, wording, reason)
}

// Forgets a headline that has left the playlist, and keeps a report in its place.
fn Scheduler.report(edit self, id: HeadlineId, wording: Wording, reason: Reason) {
  @reports.push(Report { id, text: wording.text(), tally: @timetable.standing(id).tally, reason })
  @timetable.remove(id)
}

// The claims above are written in terms of these definitions, which are never compiled.

// Whether this piece was the next to go out, and the playlist has moved on by just that piece.
pub spec fn Scheduler.has_played(self, piece: Piece, before: Scheduler) -> Bool {
  @playlist.has_played(piece, before.playlist)
}
