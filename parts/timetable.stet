// Counts the frames, keeps each headline's standing, and knows what's due when.

import ./agenda { Agenda }
import ./playlist { HeadlineId }
import ./schedule { Standing }

pub type Timetable {
  pub readonly frames_begun: Int = 0,
  pub readonly standings: Map<HeadlineId, Standing> = Map(),

  // The embargoes and expiries that haven't begun.
  pub readonly embargoes: Agenda = Agenda(),
  expiries: Agenda = Agenda(),
}

// The headlines whose embargo or expiry is the frame that has just begun, in order of id.
pub data Due { released: List<HeadlineId>, expired: List<HeadlineId> }

pub fn Timetable.new() -> Timetable { Timetable {} }

pub fn Timetable.standing(self, id: HeadlineId) -> Standing {
  @standings.get(id) else panic("every headline has a standing")
}

// Adds a headline's standing, or replaces it.
pub fn Timetable.put(edit self, id: HeadlineId, standing: Standing) {
  @remove(id)
  @standings[id] = standing
  if standing.schedule.embargo is some(frame) and frame > @frames_begun {
    @embargoes.add(frame, id)
  }

  if standing.schedule.expiry is some(frame) and frame > @frames_begun { @expiries.add(frame, id) }
}

pub fn Timetable.remove(edit self, id: HeadlineId) {
  standing = @standings.swap_remove(id) else return
  if standing.schedule.embargo is some(frame) { @embargoes.remove(frame, id) }
  if standing.schedule.expiry is some(frame) { @expiries.remove(frame, id) }
}

pub fn Timetable.set_tally(edit self, id: HeadlineId, tally: Int) {
  edit standing = @standings.get(id) else panic("every headline has a standing")
  standing.tally = tally
}

pub fn Timetable.begin_frame(edit self) -> Due {
  @frames_begun += 1
  Due { released: @embargoes.take_due(@frames_begun), expired: @expiries.take_due(@frames_begun) }
}
