// The rules on when one headline may be shown.

import ./playlist { HeadlineId }

pub data Schedule {
  // It leaves once it has been shown this many times.
  run: Int? = none,
}

// A tally is how many times a headline has counted as shown in its latest wording.
pub data Standing { schedule: Schedule, tally: Int = 0 }

pub type BadSchedule = run_not_above_tally

BadSchedule is Shown {
  fn text(self) -> Text {
    match self {
      :run_not_above_tally => "the run isn't more than the tally"
    }
  }
}

pub type Reason = finished

// What became of a headline that left by its schedule.
pub data Report { id: HeadlineId, text: Text, tally: Int, reason: Reason }

// Fails if a headline couldn't be shown again with this standing.
internal fn Standing.check(self) fails BadSchedule {
  if @is_finished() { fail :run_not_above_tally }
}

internal fn Standing.reason_to_leave(self) -> Reason? {
  if @is_finished() { :finished } else { none }
}

fn Standing.is_finished(self) -> Bool { @schedule.run is some(run) and @tally >= run }
