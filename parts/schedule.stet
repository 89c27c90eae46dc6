// The rules on when one headline may be shown.

import ./playlist { HeadlineId }

// Times are frame numbers.
pub data Schedule {
  // It leaves as this frame begins, or if it's on air, when that showing ends.
  expiry: Int? = none,

  // It leaves once it has been shown this many times.
  run: Int? = none,
}

// A tally is how many times a headline has counted as shown in its latest wording.
pub data Standing { schedule: Schedule, tally: Int = 0 }

pub type BadSchedule = expiry_has_begun | run_not_above_tally

BadSchedule is Shown {
  fn text(self) -> Text {
    match self {
      :expiry_has_begun => "the expiry frame has already begun"
      :run_not_above_tally => "the run isn't more than the tally"
    }
  }
}

pub type Reason = finished | expired

// What became of a headline that left by its schedule.
pub data Report { id: HeadlineId, text: Text, tally: Int, reason: Reason }

// Fails if a headline couldn't be shown again with this standing.
internal fn Standing.check(self, frames_begun: Int) fails BadSchedule {
  if @has_expired(frames_begun) { fail :expiry_has_begun }
  if @is_finished() { fail :run_not_above_tally }
}

internal fn Standing.reason_to_leave(self, frames_begun: Int) -> Reason? {
  if @is_finished() { :finished } else if @has_expired(frames_begun) { :expired } else { none }
}

fn Standing.has_expired(self, frames_begun: Int) -> Bool {
  @schedule.expiry is some(expiry) and expiry <= frames_begun
}

fn Standing.is_finished(self) -> Bool { @schedule.run is some(run) and @tally >= run }
