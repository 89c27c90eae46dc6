// A headline stays urgent until it has gone out whole, or run out of fresh starts. This is for
// `make_while_urgent` and `stay_urgent` in proved.stet.

part of playlist

// Whether a showing of this headline has just ended, and it was corrected during that showing.
pub spec fn Playlist.has_ended_corrected(self, id: HeadlineId, before: Playlist) -> Bool {
  before.on_air() == id and before.has(id) and not before.is_current() and @on_air() is none
}

// Whether this headline is still urgent, and has used one of its three fresh starts just if a
// corrected showing of it has ended.
pub spec fn Playlist.has_stayed_urgent(self, id: HeadlineId, before: Playlist) -> Bool {
  @is_urgent(id)
    and if @has_ended_corrected(id, before) {
      @fresh_starts_of(id) == before.fresh_starts_of(id) + 1 and @fresh_starts_of(id) <= 3
    } else {
      @fresh_starts_of(id) == before.fresh_starts_of(id)
    }
}

pub proof fn editing_keeps_urgent(before: Playlist, after: Playlist, id: HeadlineId) {
  require before.is_urgent(id) and after.is_edit_of(before) and after.has(id)
  claim after.has_stayed_urgent(id, before)
}

pub proof fn rushing_keeps_urgent(
  before: Playlist,
  after: Playlist,
  rushed: HeadlineId,
  id: HeadlineId,
) {
  require before.is_urgent(id) and after.has_rushed(rushed, before)
  claim after.has_stayed_urgent(id, before)

  if before.rank(rushed) >= 0 {
    places_after_sending(before, after, before.place(rushed), id)
  }
}

// Only going out whole and uncorrected, or a fourth corrected showing, ends a headline's urgency,
// unless it leaves.
pub proof fn playing_keeps_urgent(before: Playlist, after: Playlist, id: HeadlineId) {
  require before.is_urgent(id) and after.has_moved_on_from(before) and after.has(id)
  claim if after.is_urgent(id) {
    after.has_stayed_urgent(id, before)
  } else {
    (before.on_air() == id and before.is_shown() and after.on_air() is none)
      or (after.has_ended_corrected(id, before) and before.fresh_starts_of(id) >= 3)
  }

  // It can't have left, or it would have been listed twice.
  if after.has_removed(id, before) {
    now = after.place(id)
    prove before.order[now + Int(now >= before.place(id))].id == id
  }

  if after.has_sent_to_back(before.place(id), before) {
    prove after.order[after.order.size - 1].id == id and not after.is_urgent(id)
  }
}
