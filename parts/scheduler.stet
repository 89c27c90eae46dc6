// Runs the playlist by the timetable.

import ./agenda { is_ascending }
import ./playlist { Ending, Headline, HeadlineId, Piece, Playlist, Priority, UnknownHeadline }
import ./schedule {
  BadSchedule, Report, Schedule, Standing, has_future, has_had_run, is_embargoed, is_expired,
}
import ./timetable { Timetable }
import ./wording { Wording }

// A headline that's waiting for its embargo, and that the playlist knows nothing of.
type Held { wording: Wording, priority: Priority }

pub type Scheduler {
  pub readonly playlist: Playlist = Playlist(),
  pub readonly timetable: Timetable = Timetable(),
  held: Map<HeadlineId, Held> = Map(),
}
  // A headline is held just until its embargo. After that it's in the running order, but only while
  // its schedule allows a new showing, or one is under way.
  claim every id: HeadlineId { @is_in_place(id) }

  // There's no report on a headline that's still here, or that's yet to come.
  claim every id: HeadlineId {
    if @knows(id) or Int(id) > @playlist.submitted { @timetable.reports_on(id) == 0 }
  }

pub fn Scheduler.new() -> Scheduler { Scheduler {} }

// Fails if a new headline can't be given this schedule.
pub fn Scheduler.check_new(self, schedule: Schedule) fails BadSchedule {
  Standing { schedule }.check(@timetable.frames_begun)
}

pub fn Scheduler.submit(
  edit self,
  take wording: Wording,
  priority: Priority,
  schedule: Schedule,
) -> HeadlineId {
  proved require has_future(Standing { schedule }, @now())
  claim Int(result) > old @playlist.submitted and not (old self).knows(result)
  claim @standing_of(result) == Standing { schedule } and @has_edited_only(result, old self)
  claim if @holds(result) {
    @playlist.has_stood_still(old @playlist)
  } else {
    @playlist.has_joined(result, (old wording).characters, priority, old @playlist)
  }

  claim @playlist.has_kept_turns_of(old @playlist)

  id = @playlist.new_id()
  standing = Standing { schedule }
  @timetable.put(id, standing)
  if standing.is_held(@timetable.frames_begun) {
    @held[id] = Held { wording, priority }
  } else {
    @playlist.join(id, wording, priority)
  }

  id
}

pub fn Scheduler.correct(edit self, id: HeadlineId, take wording: Wording) fails UnknownHeadline {
  claim fails == not (old self).knows(id)
  claim if fails { identical(self, old self) }
  claim @has_edited_only(id, old self) and @playlist.has_places_of(old @playlist)
  claim @standing_of(id)?.schedule == (old self).standing_of(id)?.schedule
  claim if (old @playlist).has(id)
      and not (old @playlist).has_wording(id, (old wording).characters) {
    @standing_of(id)?.tally == 0
  } else {
    @standing_of(id) == (old self).standing_of(id)
  }

  if edit @held.get(id) is some(held) {
    held.wording = wording
  } else {
    is_changed = @playlist.correct(id, wording)
    if is_changed { @timetable.note_correction(id) }
  }
}

pub fn Scheduler.rush(edit self, id: HeadlineId) fails UnknownHeadline {
  claim fails == not (old self).knows(id)
  claim if fails { identical(self, old self) }
  claim @has_rushed(id, old self)

  if edit @held.get(id) is some(held) { held.priority = :urgent } else { @playlist.rush(id) }
}

pub fn Scheduler.withdraw(edit self, id: HeadlineId) fails UnknownHeadline {
  claim fails == not (old self).knows(id)
  claim if fails { identical(self, old self) }
  claim not @knows(id) and @has_edited_only(id, old self)
  claim @playlist.has_kept_turns_of(old @playlist) and @playlist.has_removed(id, old @playlist)

  if @held.swap_remove(id) is none { @playlist.withdraw(id) }
  @timetable.remove(id)
}

pub fn Scheduler.reschedule(edit self, id: HeadlineId, schedule: Schedule)
    fails UnknownHeadline | BadSchedule {
  claim if (old self).standing_of(id) is some(was)
      and (old self).accepts(id, Standing { ..was, schedule }) {
    succeeds and @standing_of(id) == Standing { ..was, schedule }
  } else {
    fails and identical(self, old self)
  }

  claim @has_edited_only(id, old self) and @playlist.has_kept_turns_of(old @playlist)
  claim if (old self).holds(id) == @holds(id) { identical(@playlist, old @playlist) }

  standing = Standing { schedule, tally: @standing(id).tally }
  standing.check(@timetable.frames_begun)
  was_held = @held.has(id)
  is_held = standing.is_held(@timetable.frames_begun)
  if is_held and not was_held { fail BadSchedule.already_in_running_order }
  if was_held and schedule.embargo is none { fail BadSchedule.embargo_missing }
  @timetable.put(id, standing)
  if was_held and not is_held { release(edit @held, edit @playlist, [id]) }
}

pub fn Scheduler.standing(self, id: HeadlineId) -> Standing fails UnknownHeadline {
  @timetable.standings.get(id) else fail UnknownHeadline { id }
}

pub fn Scheduler.held_headlines(self) -> List<Headline> {
  @timetable.embargoes.ids().map(id => {
    held = @held.get(id) else panic("a headline is held until its embargo")
    Headline { id, text: held.wording.text(), priority: held.priority }
  })
}

pub fn Scheduler.take_reports(edit self) -> List<Report> { @timetable.take_reports() }

pub fn Scheduler.begin_frame(edit self) {
  claim @has_begun_frame_after(old self)

  due = @timetable.begin_frame()
  release(edit @held, edit @playlist, due.released)
  spec released = @playlist
  if not due.expired.is_empty() { expire(edit @playlist, edit @timetable, due.expired) }
  proof playlist.turns_stay_kept(old @playlist, released, @playlist)
}

fn release(edit held: Map<HeadlineId, Held>, edit playlist: Playlist, ids: [HeadlineId]) {
  proved require is_ascending(ids)
  proved require every id in ids {
    Int(id) <= playlist.submitted and not playlist.has(id) and playlist.on_air() != id
  }

  claim every id: HeadlineId { held.has(id) == ((old held).has(id) and not ids.has(id)) }
  claim every id: HeadlineId { playlist.has(id) == ((old playlist).has(id) or ids.has(id)) }
  claim playlist.has_kept_turns_of(old playlist) and playlist.submitted >= old playlist.submitted
  claim ids.size > 0 or identical(playlist, old playlist)

  for at, id in ids {
    invariant every other: HeadlineId {
      held.has(other) == ((old held).has(other) and not ids[..at].has(other))
    }

    invariant every other: HeadlineId {
      playlist.has(other) == ((old playlist).has(other) or ids[..at].has(other))
    }

    // Each one joins behind the others of its priority, so none of them loses its turn.
    invariant playlist.has_kept_turns_of(old playlist)
      and playlist.submitted >= old playlist.submitted

    Held { wording, priority } = held.swap_remove(id) else panic("it's released only once")
    playlist.join(id, wording, priority)
  }
}

fn expire(edit playlist: Playlist, edit timetable: Timetable, ids: [HeadlineId]) {
  claim every id: HeadlineId {
    leaves = ids.has(id) and playlist.on_air() != id
    playlist.has(id) == ((old playlist).has(id) and not leaves)
      and timetable.standings.get(id)
        == if leaves { none } else { (old timetable).standings.get(id) }
  }

  claim playlist.has_kept_turns_of(old playlist) and playlist.submitted >= old playlist.submitted
  claim timetable.frames_begun == old timetable.frames_begun
    and timetable.has_reported_since(old timetable)

  // One that's on air leaves when its showing ends.
  leaving = ids.filter(id => playlist.on_air() != id)
  wordings = playlist.withdraw_all(leaving)
  for at, id in leaving {
    invariant every other: HeadlineId {
      timetable.standings.get(other)
        == if leaving[..at].has(other) { none } else { (old timetable).standings.get(other) }
    }

    wording = wordings.get(id) else panic("it has just been withdrawn")
    timetable.report(id, wording.text(), :expired)
  }
}

pub fn Scheduler.next_piece(edit self) -> Piece {
  claim @has_played(result, old self)

  if @playlist.starting() is some(id) { @timetable.note_on_air(id) }
  if @playlist.ending() is some(ending) { @close_showing(ending) }
  @playlist.next_piece()
}

// Counts a showing that's about to end, and removes its headline if that was its last.
fn Scheduler.close_showing(edit self, ending: Ending) {
  proved require ending.id == @playlist.on_air()
    and @playlist.has(ending.id)
    and ending.is_shown == @playlist.is_shown()
  claim @has_closed_showing(ending.id, old self) and @timetable.has_reported_since(old @timetable)
  claim @playlist.submitted >= old @playlist.submitted and @playlist.has_showing_of(old @playlist)
  claim if (old self).is_last_showing() {
    @playlist.has_removed(ending.id, old @playlist)
  } else {
    identical(@playlist, old @playlist)
  }

  id = ending.id
  if ending.is_shown { @timetable.raise_tally(id) }
  reason = @timetable.standing(id).reason_to_leave(@timetable.frames_begun) else return
  wording = @playlist.withdraw(id) catch _ { panic("an ending's headline is in the running order") }
  @timetable.report(id, wording.text(), reason)
}

// The claims above are written in terms of these definitions, which are never compiled.

pub spec fn Scheduler.now(self) -> Int { @timetable.frames_begun }

// Whether this headline is held or in the running order.
pub spec fn Scheduler.knows(self, id: HeadlineId) -> Bool { @timetable.standings.has(id) }

pub spec fn Scheduler.standing_of(self, id: HeadlineId) -> Standing? {
  @timetable.standings.get(id)
}

pub spec fn Scheduler.holds(self, id: HeadlineId) -> Bool { @held.has(id) }

// Whether a headline may be given this standing.
pub spec fn Scheduler.accepts(self, id: HeadlineId, standing: Standing) -> Bool {
  has_future(standing, @now())
    and not (@playlist.has(id) and is_embargoed(standing, @now()))
    and not (@holds(id) and standing.schedule.embargo is none)
}

// Whether a headline is where its standing says that it should be.
spec fn Scheduler.is_in_place(self, id: HeadlineId) -> Bool {
  standing = @standing_of(id) else return not @held.has(id) and not @playlist.has(id)
  Int(id) <= @playlist.submitted
    and @held.has(id) == is_embargoed(standing, @now())
    and @playlist.has(id) == not @held.has(id)
    and if @playlist.on_air() == id {
      not @held.has(id) and not has_had_run(standing)
    } else {
      has_future(standing, @now())
    }
}

// Whether the time, the reports and every other headline's standing are as they were.
pub spec fn Scheduler.has_edited_only(self, id: HeadlineId, before: Scheduler) -> Bool {
  @timetable.has_changed_only(id, before.timetable)
    and @timetable.reports == before.timetable.reports
    and @playlist.submitted >= before.playlist.submitted
}

// Whether this headline has become urgent, in the running order or where it's held. No wording,
// schedule or tally has changed, and the same headlines are held.
pub spec fn Scheduler.has_rushed(self, id: HeadlineId, before: Scheduler) -> Bool {
  @playlist.has_rushed(id, before.playlist)
    and @playlist.submitted >= before.playlist.submitted
    and identical(@timetable, before.timetable)
    and every other: HeadlineId {
      if other == id and before.held.get(id) is some(was) {
        @held.get(id) is some(now)
          and identical(now.wording, was.wording)
          and now.priority is :urgent
      } else {
        identical(@held.get(other), before.held.get(other))
      }
    }
}

// Whether one more frame has begun, and the only headlines to have left are those that expire in it
// off air. Which ones are held follows from the time.
pub spec fn Scheduler.has_begun_frame_after(self, before: Scheduler) -> Bool {
  @now() == before.now() + 1
    and @playlist.submitted >= before.playlist.submitted
    and @playlist.has_kept_turns_of(before.playlist)
    and (before.has_any_due(@now()) or identical(@playlist, before.playlist))
    and @timetable.has_reported_since(before.timetable)
    and every id: HeadlineId {
      leaves = before.timetable.has_expiry(id, @now()) and before.playlist.on_air() != id
      @standing_of(id) == if leaves { none } else { before.standing_of(id) }
    }
}

pub spec fn Scheduler.has_any_due(self, frame: Int) -> Bool {
  any id: HeadlineId {
    @timetable.has_embargo(id, frame) or @timetable.has_expiry(id, frame)
  }
}

// Whether this piece was the next to go out, and the playlist has moved on by just that piece. Only
// the end of a showing changes a standing.
pub spec fn Scheduler.has_played(self, piece: Piece, before: Scheduler) -> Bool {
  @playlist.submitted >= before.playlist.submitted
    and @timetable.has_reported_since(before.timetable)
    and if before.playlist.on_air() is some(id) and before.playlist.is_ending() {
      @has_closed_showing(id, before)
        and if before.is_last_showing() {
          @playlist.has_played_last(piece, before.playlist)
        } else {
          @playlist.has_played(piece, before.playlist)
        }
    } else if before.playlist.on_air() is none and @playlist.on_air() is some(id) {
      @timetable.has_noted_on_air(id, before.timetable)
        and @playlist.has_played(piece, before.playlist)
    } else {
      identical(@timetable, before.timetable) and @playlist.has_played(piece, before.playlist)
    }
}

// Whether the headline on air must leave if its showing ends here.
pub spec fn Scheduler.is_last_showing(self) -> Bool {
  @playlist.on_air() is some(id)
    and @standing_of(id) is some(standing)
    and (is_expired(standing, @now())
      or (@playlist.is_shown()
        and standing.schedule.run is some(run)
        and run == standing.tally + 1))
}

// Whether this headline has left, if that was its last showing, or else has had it counted.
spec fn Scheduler.has_closed_showing(self, id: HeadlineId, before: Scheduler) -> Bool {
  @timetable.has_changed_only(id, before.timetable)
    and if before.standing_of(id) is some(was) and not before.is_last_showing() {
      @standing_of(id) is some(standing)
        and standing.schedule == was.schedule
        and standing.tally == was.tally + Int(before.playlist.is_shown())
    } else {
      not @knows(id)
    }
}
