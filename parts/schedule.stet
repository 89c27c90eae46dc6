// The rules on when one headline may be shown.

import ./playlist { HeadlineId }

// Times are frame numbers.
pub data Schedule {
  // The headline is held until this frame begins.
  embargo: Int? = none,

  // It leaves as this frame begins, or if it's on air, when that showing ends.
  expiry: Int? = none,

  // It leaves once it has been shown this many times.
  run: Int? = none,
}

// A tally is how many times a headline has counted as shown in its latest wording.
pub data Standing { schedule: Schedule, tally: Size = 0 }

pub type BadSchedule =
  | expiry_has_begun
  | expiry_not_after_embargo
  | run_not_above_tally
  | already_in_running_order
  | embargo_missing

BadSchedule is Shown {
  fn text(self) -> Text {
    match self {
      :expiry_has_begun => "the expiry frame has already begun"
      :expiry_not_after_embargo => "the expiry isn't later than the embargo"
      :run_not_above_tally => "the run isn't more than the tally"
      :already_in_running_order => "a headline that's in the running order can't be held"
      :embargo_missing => "a held headline needs an embargo; to release it now, give embargo 0"
    }
  }
}

pub type Reason = finished | expired

// What became of a headline that left by its schedule.
pub data Report {
  id: HeadlineId,
  text: Text,
  tally: Size,
  reason: Reason,

  // Whether the tally is 0, and the wording was changed after the headline first came on air.
  has_unseen_correction: Bool = false,
}

// Fails if a headline couldn't be shown again with this standing.
internal fn Standing.check(self, frames_begun: Int) fails BadSchedule {
  claim succeeds == has_future(self, frames_begun)

  if @has_expired(frames_begun) { fail :expiry_has_begun }
  if @schedule.expiry is some(expiry) and @schedule.embargo is some(embargo) and expiry <= embargo {
    fail :expiry_not_after_embargo
  }

  if @is_finished() { fail :run_not_above_tally }
}

internal fn Standing.reason_to_leave(self, frames_begun: Int) -> Reason? {
  if @is_finished() { :finished } else if @has_expired(frames_begun) { :expired } else { none }
}

internal fn Standing.is_held(self, frames_begun: Int) -> Bool {
  @schedule.embargo is some(embargo) and embargo > frames_begun
}

fn Standing.has_expired(self, frames_begun: Int) -> Bool {
  @schedule.expiry is some(expiry) and expiry <= frames_begun
}

fn Standing.is_finished(self) -> Bool { @schedule.run is some(run) and @tally >= run }

// These say what the rules above mean, for claims, and are never compiled.

// Whether a new showing may start in this frame.
pub spec fn allows_showing(standing: Standing, frame: Int) -> Bool {
  not is_embargoed(standing, frame)
    and not is_expired(standing, frame)
    and not has_had_run(standing)
}

pub spec fn is_embargoed(standing: Standing, frame: Int) -> Bool {
  standing.schedule.embargo is some(embargo) and frame < embargo
}

pub spec fn is_expired(standing: Standing, frame: Int) -> Bool {
  standing.schedule.expiry is some(expiry) and frame >= expiry
}

pub spec fn has_had_run(standing: Standing) -> Bool {
  standing.schedule.run is some(run) and run <= standing.tally
}

// Whether a showing may start now, or once the embargo begins.
pub spec fn has_future(standing: Standing, frames_begun: Int) -> Bool {
  allows_showing(standing, max(frames_begun, standing.schedule.embargo else frames_begun))
}
