// Runs the playlist by the timetable.

import ./playlist { Ending, HeadlineId, Piece, Playlist, Priority, UnknownHeadline }
import ./schedule { Standing }
import ./timetable { Timetable }
import ./wording { Wording }

pub type Scheduler {
  pub readonly playlist: Playlist = Playlist(),
  pub readonly timetable: Timetable = Timetable(),
}

pub fn Scheduler.new() -> Scheduler { Scheduler {} }

pub fn Scheduler.submit(edit self, take wording: Wording, priority: Priority) -> HeadlineId {
  id = @playlist.submit(wording, priority)
  @timetable.put(id, Standing {})
  id
}

pub fn Scheduler.correct(edit self, id: HeadlineId, take wording: Wording) fails UnknownHeadline {
  is_changed = @playlist.correct(id, wording)
  if is_changed { @timetable.set_tally(id, 0) }
}

pub fn Scheduler.withdraw(edit self, id: HeadlineId) fails UnknownHeadline {
  @playlist.withdraw(id)
  @timetable.remove(id)
}

pub fn Scheduler.standing(self, id: HeadlineId) -> Standing fails UnknownHeadline {
  @timetable.standings.get(id) else fail UnknownHeadline { id }
}

pub fn Scheduler.begin_frame(edit self) { @timetable.begin_frame() }

pub fn Scheduler.next_piece(edit self) -> Piece {
  if @playlist.ending() is some(ending) { @close_showing(ending) }
  @playlist.next_piece()
}

fn Scheduler.close_showing(edit self, ending: Ending) {
  id = ending.id
  if ending.is_shown { @timetable.set_tally(id, @timetable.standing(id).tally + 1) }
}

// The claims above are written in terms of these definitions, which are never compiled.

// Whether this piece was the next to go out, and the playlist has moved on by just that piece.
pub spec fn Scheduler.has_played(self, piece: Piece, before: Scheduler) -> Bool {
  @playlist.has_played(piece, before.playlist)
}
