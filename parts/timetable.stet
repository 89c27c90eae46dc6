// Counts the frames, and keeps each headline's standing.

import ./playlist { HeadlineId }
import ./schedule { Standing }

pub type Timetable {
  pub readonly frames_begun: Int = 0,
  pub readonly standings: Map<HeadlineId, Standing> = Map(),
}

pub fn Timetable.new() -> Timetable { Timetable {} }

pub fn Timetable.standing(self, id: HeadlineId) -> Standing {
  @standings.get(id) else panic("every headline has a standing")
}

// Adds a headline's standing, or replaces it.
pub fn Timetable.put(edit self, id: HeadlineId, standing: Standing) { @standings[id] = standing }

pub fn Timetable.remove(edit self, id: HeadlineId) { @standings.swap_remove(id) }

pub fn Timetable.set_tally(edit self, id: HeadlineId, tally: Int) {
  edit standing = @standings.get(id) else panic("every headline has a standing")
  standing.tally = tally
}

pub fn Timetable.begin_frame(edit self) { @frames_begun += 1 }
