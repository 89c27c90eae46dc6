// Counts the frames, and knows what's due when. It keeps each headline's standing, and then its
// report.

import ./agenda { Agenda, is_ascending }
import ./playlist { HeadlineId }
import ./schedule { Reason, Report, Standing }

type Airing = aired | corrected_since

pub type Timetable {
  pub readonly frames_begun: Int = 0,
  pub readonly standings: Map<HeadlineId, Standing> = Map(),

  // Every headline that has come on air, and whether its wording has changed since it first did.
  airings: Map<HeadlineId, Airing> = Map(),

  // Those that haven't been handed over yet, in the order their headlines left.
  pub readonly reports: List<Report> = [],
  pub readonly embargoes: Agenda = Agenda(),
  expiries: Agenda = Agenda(),
}
  // The agendas have just the embargoes and expiries that haven't begun.
  claim every at: Int {
    every id: HeadlineId {
      @embargoes.has(at, id) == (at > @frames_begun and @has_embargo(id, at))
    }
  }
  claim every at: Int {
    every id: HeadlineId {
      @expiries.has(at, id) == (at > @frames_begun and @has_expiry(id, at))
    }
  }

// The headlines whose embargo or expiry is the frame that has just begun, in order of id.
pub data Due { released: List<HeadlineId>, expired: List<HeadlineId> }

pub fn Timetable.new() -> Timetable { Timetable {} }

pub fn Timetable.standing(self, id: HeadlineId) -> Standing {
  @standings.get(id) else panic("every headline has a standing")
}

// Adds a headline's standing, or replaces it.
pub fn Timetable.put(edit self, id: HeadlineId, standing: Standing) {
  claim @standings.get(id) == standing
    and @has_changed_only(id, old self)
    and @reports == old @reports

  @remove_standing(id)
  @standings[id] = standing
  if standing.schedule.embargo is some(frame) and frame > @frames_begun {
    @embargoes.add(frame, id)
  }

  if standing.schedule.expiry is some(frame) and frame > @frames_begun { @expiries.add(frame, id) }
}

pub fn Timetable.remove(edit self, id: HeadlineId) {
  claim not @standings.has(id) and @has_changed_only(id, old self) and @reports == old @reports

  @remove_standing(id)
  _ = @airings.swap_remove(id)
}

fn Timetable.remove_standing(edit self, id: HeadlineId) {
  standing = @standings.swap_remove(id) else return
  if standing.schedule.embargo is some(frame) { @embargoes.remove(frame, id) }
  if standing.schedule.expiry is some(frame) { @expiries.remove(frame, id) }
}

pub fn Timetable.raise_tally(edit self, id: HeadlineId) {
  claim (old @standings).get(id) is some(was)
    and @standings.get(id) is some(now)
    and now.schedule == was.schedule
    and now.tally == was.tally + 1
  claim @has_changed_only(id, old self) and @reports == old @reports

  edit standing = @standings.get(id) else panic("every headline has a standing")
  standing.tally += 1
}

// This and the next two functions decide a report's `has_unseen_correction`.
pub fn Timetable.note_on_air(edit self, id: HeadlineId) {
  claim @has_noted_on_air(id, old self)

  _ = @airings.get_or_insert(id, :aired)
}

// A new wording starts with a tally of 0.
pub fn Timetable.note_correction(edit self, id: HeadlineId) {
  @put(id, Standing { ..@standing(id), tally: 0 })
  if @airings.has(id) { @airings[id] = :corrected_since }
}

// Forgets a headline that has left by its schedule, and keeps a report in its place.
pub fn Timetable.report(edit self, id: HeadlineId, take text: Text, reason: Reason) {
  claim not @standings.has(id) and @has_changed_only(id, old self)
  claim (old @standings).get(id) is some(was)
    and @reports
      == old @reports + [
        Report {
          id,
          text: old text,
          tally: was.tally,
          reason,
          has_unseen_correction: was.tally == 0 and (old @airings).get(id) == :corrected_since,
        },
      ]
  claim @has_reported_since(old self)

  tally = @standing(id).tally
  has_unseen_correction = tally == 0 and @airings.get(id) == :corrected_since
  @reports.push(Report { id, text, tally, reason, has_unseen_correction })
  @remove(id)
}

pub fn Timetable.take_reports(edit self) -> List<Report> {
  claim result == old @reports and @reports == []
  claim identical(@standings, old @standings) and @frames_begun == old @frames_begun

  replace(edit @reports, [])
}

pub fn Timetable.begin_frame(edit self) -> Due {
  claim @frames_begun == old @frames_begun + 1
  claim identical(@standings, old @standings) and @reports == old @reports
  claim every id: HeadlineId { result.released.has(id) == @has_embargo(id, @frames_begun) }
  claim every id: HeadlineId { result.expired.has(id) == @has_expiry(id, @frames_begun) }
  claim is_ascending(result.released) and is_ascending(result.expired)

  @frames_begun += 1
  Due { released: @embargoes.take_due(@frames_begun), expired: @expiries.take_due(@frames_begun) }
}

// The claims above are written in terms of these definitions, which are never compiled.

pub spec fn Timetable.has_embargo(self, id: HeadlineId, frame: Int) -> Bool {
  @standings.get(id) is some(standing) and standing.schedule.embargo is some(at) and at == frame
}

pub spec fn Timetable.has_expiry(self, id: HeadlineId, frame: Int) -> Bool {
  @standings.get(id) is some(standing) and standing.schedule.expiry is some(at) and at == frame
}

// Whether the time and every other headline's standing are as they were.
pub spec fn Timetable.has_changed_only(self, id: HeadlineId, before: Timetable) -> Bool {
  @frames_begun == before.frames_begun and every other: HeadlineId {
    other == id or @standings.get(other) == before.standings.get(other)
  }
}

// Whether this headline now counts as having come on air, and nothing else has changed.
pub spec fn Timetable.has_noted_on_air(self, id: HeadlineId, before: Timetable) -> Bool {
  identical(self, Timetable { ..before, airings: @airings }) and every other: HeadlineId {
    was = before.airings.get(other)
    @airings.get(other) == if other == id and was is none { :aired } else { was }
  }
}

// Whether each headline that has gone has gained one report, and no other has. None has come.
pub spec fn Timetable.has_reported_since(self, before: Timetable) -> Bool {
  every id: HeadlineId {
    (before.standings.has(id) or not @standings.has(id))
      and @reports_on(id)
        == before.reports_on(id) + Int(before.standings.has(id) and not @standings.has(id))
  }
}

pub spec fn Timetable.reports_on(self, id: HeadlineId) -> Int {
  @reports.count(report => report.id == id)
}
