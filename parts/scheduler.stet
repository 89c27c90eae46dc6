// Runs the playlist by the timetable.

import ./playlist { Ending, Headline, HeadlineId, Piece, Playlist, Priority, UnknownHeadline }
import ./schedule { BadSchedule, Reason, Report, Schedule, Standing }
import ./timetable { Timetable }
import ./wording { Wording }

// A headline that's waiting for its embargo, and that the playlist knows nothing of.
type Held { wording: Wording, priority: Priority }

pub type Scheduler {
  pub readonly playlist: Playlist = Playlist(),
  pub readonly timetable: Timetable = Timetable(),
  held: Map<HeadlineId, Held> = Map(),

  // Those that haven't been handed over yet, in the order their headlines left.
  pub readonly reports: List<Report> = [],
}

pub fn Scheduler.new() -> Scheduler { Scheduler {} }

// Fails if a new headline can't be given this schedule.
pub fn Scheduler.check_new(self, schedule: Schedule) fails BadSchedule {
  Standing { schedule }.check(@timetable.frames_begun)
}

pub fn Scheduler.submit(
  edit self,
  take wording: Wording,
  priority: Priority,
  schedule: Schedule,
) -> HeadlineId {
  id = @playlist.new_id()
  standing = Standing { schedule }
  @timetable.put(id, standing)
  if standing.is_held(@timetable.frames_begun) {
    @held[id] = Held { wording, priority }
  } else {
    @playlist.join(id, wording, priority)
  }

  id
}

pub fn Scheduler.correct(edit self, id: HeadlineId, take wording: Wording) fails UnknownHeadline {
  if edit @held.get(id) is some(held) {
    held.wording = wording
  } else {
    is_changed = @playlist.correct(id, wording)
    if is_changed { @timetable.set_tally(id, 0) }
  }
}

pub fn Scheduler.withdraw(edit self, id: HeadlineId) fails UnknownHeadline {
  if @held.swap_remove(id) is none { @playlist.withdraw(id) }
  @timetable.remove(id)
}

pub fn Scheduler.reschedule(edit self, id: HeadlineId, schedule: Schedule)
    fails UnknownHeadline | BadSchedule {
  standing = Standing { schedule, tally: @standing(id).tally }
  standing.check(@timetable.frames_begun)
  was_held = @held.has(id)
  is_held = standing.is_held(@timetable.frames_begun)
  if is_held and not was_held { fail BadSchedule.already_in_running_order }
  @timetable.put(id, standing)
  if was_held and not is_held { @release(id) }
}

pub fn Scheduler.standing(self, id: HeadlineId) -> Standing fails UnknownHeadline {
  @timetable.standings.get(id) else fail UnknownHeadline { id }
}

pub fn Scheduler.held_headlines(self) -> List<Headline> {
  @timetable.embargoes.ids().map(id => {
    held = @held.get(id) else panic("a headline is held until its embargo")
    Headline { id, text: held.wording.text(), priority: held.priority }
  })
}

pub fn Scheduler.take_reports(edit self) -> List<Report> { replace(edit @reports, []) }

pub fn Scheduler.begin_frame(edit self) {
  due = @timetable.begin_frame()
  for id in due.released { @release(id) }
  if not due.expired.is_empty() { @expire(due.expired) }
}

fn Scheduler.release(edit self, id: HeadlineId) {
  Held { wording, priority } = @held.swap_remove(id) else panic("it's released only once")
  @playlist.join(id, wording, priority)
}

fn Scheduler.expire(edit self, ids: [HeadlineId]) {
  // One that's on air leaves when its showing ends.
  expired = ids.filter(id => @playlist.on_air() != id)
  wordings = @playlist.withdraw_all(expired)
  for id in expired {
    @report(id, wordings.get(id) else panic("it was withdrawn"), :expired)
  }
}

pub fn Scheduler.next_piece(edit self) -> Piece {
  if @playlist.ending() is some(ending) { @close_showing(ending) }
  @playlist.next_piece()
}

// Counts a showing that's about to end, and removes its headline if that was its last.
fn Scheduler.close_showing(edit self, ending: Ending) {
  id = ending.id
  if ending.is_shown { @timetable.set_tally(id, @timetable.standing(id).tally + 1) }
  reason = @timetable.standing(id).reason_to_leave(@timetable.frames_begun) else return
  wording = @playlist.withdraw(id) catch _ { panic("an ending's headline is in the running order") }
  @report(id, wording, reason)
}

// Forgets a headline that has left the playlist, and keeps a report in its place.
fn Scheduler.report(edit self, id: HeadlineId, wording: Wording, reason: Reason) {
  @reports.push(Report { id, text: wording.text(), tally: @timetable.standing(id).tally, reason })
  @timetable.remove(id)
}

// The claims above are written in terms of these definitions, which are never compiled.

// Whether this piece was the next to go out, and the playlist has moved on by just that piece.
pub spec fn Scheduler.has_played(self, piece: Piece, before: Scheduler) -> Bool {
  @playlist.has_played(piece, before.playlist)
}
