// Runs the playlist by the timetable.

import ./playlist { HeadlineId, Piece, Playlist, Priority, UnknownHeadline }
import ./timetable { Timetable }
import ./wording { Wording }

pub type Scheduler {
  pub readonly playlist: Playlist = Playlist(),
  pub readonly timetable: Timetable = Timetable(),
}

pub fn Scheduler.new() -> Scheduler { Scheduler {} }

pub fn Scheduler.submit(edit self, take wording: Wording, priority: Priority) -> HeadlineId {
  @playlist.submit(wording, priority)
}

pub fn Scheduler.correct(edit self, id: HeadlineId, take wording: Wording) fails UnknownHeadline {
  @playlist.correct(id, wording)
}

pub fn Scheduler.withdraw(edit self, id: HeadlineId) fails UnknownHeadline {
  @playlist.withdraw(id)
}

pub fn Scheduler.begin_frame(edit self) { @timetable.begin_frame() }

pub fn Scheduler.next_piece(edit self) -> Piece { @playlist.next_piece() }

// The claims above are written in terms of these definitions, which are never compiled.

// Whether this piece was the next to go out, and the playlist has moved on by just that piece.
pub spec fn Scheduler.has_played(self, piece: Piece, before: Scheduler) -> Bool {
  @playlist.has_played(piece, before.playlist)
}
