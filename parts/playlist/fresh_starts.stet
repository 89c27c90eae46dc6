// Terms for claims about fresh starts. They write the limits out as numbers, so that a slip in
// `max_fresh_starts` would fail a proof.

part of playlist

// How many fresh starts this headline has had in its turn.
pub spec fn Playlist.fresh_starts_of(self, id: HeadlineId) -> Int { @fresh_starts.get(id) else 0 }

// Whether the headline on air would need a fresh start, if its showing ended here.
spec fn Playlist.needs_fresh_start(self) -> Bool {
  @has_corrected_urgent_on_air() or @has_unshown_routine_on_air()
}

pub spec fn Playlist.has_corrected_urgent_on_air(self) -> Bool {
  @showing is some(now)
    and 0 <= @place_on_air() < @urgent_count
    and not identical(@order[@place_on_air()], now.entry)
}

// Whether a routine headline is on air, and wouldn't count as shown if its showing ended here.
pub spec fn Playlist.has_unshown_routine_on_air(self) -> Bool {
  @showing is some(now)
    and @urgent_count < @order.size
    and @order[@urgent_count].id == now.entry.id
    and (now.sent < now.entry.wording.characters.size
      or not identical(@order[@urgent_count], now.entry))
}

// Whether the headline on air has had all of them: three if it's urgent, and one if it's routine.
pub spec fn Playlist.has_spent_fresh_starts(self) -> Bool {
  @on_air() is some(id) and @fresh_starts_of(id) >= if @is_urgent(id) { 3 } else { 1 }
}

// Whether the headline that was on air has used one. A routine one keeps its place, and an urgent
// one goes behind the other urgent ones.
spec fn Playlist.has_given_fresh_start(self, before: Playlist) -> Bool {
  before.on_air() is some(id)
    and @fresh_starts_of(id) == before.fresh_starts_of(id) + 1
    and @has_other_fresh_starts_of(id, before)
    and if before.has_corrected_urgent_on_air() {
      @has_sent_behind_urgent(before.place_on_air(), before)
    } else {
      @has_order_of(before)
    }
}

// Whether every headline has had as many fresh starts in both.
pub spec fn Playlist.has_fresh_starts_of(self, before: Playlist) -> Bool {
  every id: HeadlineId { @fresh_starts_of(id) == before.fresh_starts_of(id) }
}

// The same, for every headline but this one.
spec fn Playlist.has_other_fresh_starts_of(self, id: HeadlineId, before: Playlist) -> Bool {
  every other: HeadlineId {
    other == id or @fresh_starts_of(other) == before.fresh_starts_of(other)
  }
}

// Whether this headline has all its fresh starts again, and the others have theirs as before.
pub spec fn Playlist.has_cleared_fresh_starts(self, id: HeadlineId, before: Playlist) -> Bool {
  @fresh_starts_of(id) == 0 and @has_other_fresh_starts_of(id, before)
}
