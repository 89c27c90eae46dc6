// A routine headline waits for at most two routine showings of each one ahead of it. This is for
// `wait_for_routine` in proved.stet.

part of playlist

// Whether this is a routine headline, and isn't on air.
pub spec fn Playlist.is_waiting(self, id: HeadlineId) -> Bool { @on_air() != id and @rank(id) >= 0 }

pub spec fn Playlist.is_routine_ahead(self, other: HeadlineId, id: HeadlineId) -> Bool {
  0 <= @rank(other) < @rank(id)
}

// This is 1 if a routine showing of this headline has just started, and otherwise 0. It counts
// whatever ends it.
pub spec fn Playlist.routine_showings_started(self, id: HeadlineId, before: Playlist) -> Int {
  Int(before.on_air() is none and @on_air() == id and before.urgent_count == 0)
}

// How many more showings of `other` may start while `id` waits.
pub spec fn Playlist.showings_left(self, other: HeadlineId, id: HeadlineId) -> Int {
  if @is_routine_ahead(other, id) {
    2 - @fresh_starts_of(other) - Int(@on_air() == other)
  } else {
    0
  }
}

// Whether `id` is still waiting, and any new showing of `other` has used up one that was left.
pub spec fn Playlist.has_kept_in_line(
  self,
  id: HeadlineId,
  other: HeadlineId,
  before: Playlist,
) -> Bool {
  @is_waiting(id)
    and @showings_left(other, id) + @routine_showings_started(other, before)
      <= before.showings_left(other, id)
}

// Other headlines that come or go never make a routine one wait longer.
pub proof fn kept_turns_keep_in_line(
  before: Playlist,
  after: Playlist,
  id: HeadlineId,
  other: HeadlineId,
) {
  require before.is_waiting(id) and after.has_kept_turns_of(before) and after.has(id)
  claim after.is_waiting(id) and after.showings_left(other, id) <= before.showings_left(other, id)
}

pub proof fn editing_keeps_in_line(
  before: Playlist,
  after: Playlist,
  id: HeadlineId,
  other: HeadlineId,
) {
  require before.is_waiting(id) and after.is_edit_of(before) and after.has(id)
  claim after.is_waiting(id) and after.showings_left(other, id) <= before.showings_left(other, id)

  if after.has_places_of(before) {
    // A correction moves nothing.
    prove after.rank(id) == before.rank(id) and after.rank(other) == before.rank(other)
  } else {
    // Other headlines have only come or gone.
    kept_turns_keep_in_line(before, after, id, other)
  }
}

// A rush leaves the other routine headlines in line.
pub proof fn rushing_keeps_in_line(
  before: Playlist,
  after: Playlist,
  rushed: HeadlineId,
  id: HeadlineId,
  other: HeadlineId,
) {
  require before.is_waiting(id) and after.has_rushed(rushed, before) and id != rushed
  claim after.is_waiting(id) and after.showings_left(other, id) <= before.showings_left(other, id)

  if before.rank(rushed) >= 0 {
    places_after_sending(before, after, before.place(rushed), id)
  }
}

// The cases are those of `has_played`: the order stands, or the headline on air gives way or goes
// to the back. Or else it leaves.
pub proof fn playing_keeps_in_line(
  before: Playlist,
  after: Playlist,
  id: HeadlineId,
  other: HeadlineId,
) {
  require before.is_waiting(id) and after.has_moved_on_from(before)
  claim after.on_air() == id or after.has_kept_in_line(id, other, before)

  prove if before.on_air() != other {
    after.fresh_starts_of(other) == before.fresh_starts_of(other)
  }

  if before.on_air() is some(shown) and any piece: Piece { after.has_played_last(piece, before) } {
    gone = before.place(shown)
    prove if after.is_routine_ahead(other, id) {
      before.order[after.place(other) + 1].id == other and gone <= before.urgent_count
    }
  } else if after.has_order_of(before) {
    prove after.rank(id) == before.rank(id) and after.rank(other) == before.rank(other)
  } else if before.has_corrected_urgent_on_air() and not before.has_spent_fresh_starts() {
    places_after_sending(before, after, before.place_on_air(), id)
  } else if 0 <= before.place_on_air() < before.urgent_count {
    prove if after.is_routine_ahead(other, id) {
      before.order[before.urgent_count + after.rank(other)].id == other
    }
  } else {
    prove if after.is_routine_ahead(other, id) {
      before.order[before.urgent_count + after.rank(other) + 1].id == other
    }
  }
}
