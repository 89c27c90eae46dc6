// An urgent headline waits for at most one showing of each one ahead of it. This is for
// `wait_for_urgent` in proved.stet.

part of playlist

// Whether this headline is urgent, isn't on air, and has at most this many showings to start first.
pub spec fn Playlist.is_due_within(self, id: HeadlineId, turns: Int) -> Bool {
  @is_urgent(id) and @on_air() != id and @place(id) - Int(@on_air() == @order[0].id) <= turns
}

// Other headlines that come or go never make an urgent one wait longer.
pub proof fn kept_turns_keep_due(before: Playlist, after: Playlist, id: HeadlineId, turns: Int) {
  require before.is_due_within(id, turns) and after.has_kept_turns_of(before) and after.has(id)
  require if before.on_air() is some(shown) and before.has(shown) { after.has(shown) }
  claim after.is_due_within(id, turns)
}

pub proof fn editing_keeps_due(before: Playlist, after: Playlist, id: HeadlineId, turns: Int) {
  require before.is_due_within(id, turns) and after.is_edit_of(before) and after.has(id)
  claim after.is_due_within(id, turns)

  if after.has_places_of(before) {
    prove after.place(before.order[0].id) == 0
  } else if before.on_air() is some(shown) and before.has(shown) and not after.has(shown) {
    now = before.place(id) - Int(before.place(shown) < before.place(id))

    // The one on air was withdrawn, so those behind it have moved up.
    prove 0 <= now < after.urgent_count and after.order[now].id == id
  } else {
    // Other headlines have only come or gone.
    kept_turns_keep_due(before, after, id, turns)
  }
}

// A rush moves no urgent headline.
pub proof fn rushing_keeps_due(
  before: Playlist,
  after: Playlist,
  rushed: HeadlineId,
  id: HeadlineId,
  turns: Int,
) {
  require before.is_due_within(id, turns) and after.has_rushed(rushed, before)
  claim after.is_due_within(id, turns)

  if before.rank(rushed) >= 0 {
    places_after_sending(before, after, before.place(rushed), id)
  }
}

// Each showing that starts brings it nearer.
pub proof fn playing_keeps_due(before: Playlist, after: Playlist, id: HeadlineId, turns: Int) {
  require before.is_due_within(id, turns) and after.has_moved_on_from(before)
  claim after.on_air() == id or after.is_due_within(id, turns - Int(before.on_air() is none))

  at = before.place_on_air()
  if after.on_air() is none
      and before.has_corrected_urgent_on_air()
      and not before.has_spent_fresh_starts()
      and after.order.size == before.order.size {
    places_after_sending(before, after, at, id)
  }
}
