// Terms for claims about what an edit changes and what it leaves alone, and the lemmas that the
// scheduler and the ribbon need about them.

part of playlist

// What changes.

// An urgent headline joins ahead of every routine one, and behind the other urgent ones.
pub spec fn Playlist.has_joined(
  self,
  id: HeadlineId,
  characters: [Char],
  priority: Priority,
  before: Playlist,
) -> Bool {
  place = if priority is :urgent { before.urgent_count } else { before.order.size }
  @order.size == before.order.size + 1
    and identical(@entries().without(place), before.entries())
    and @order[place].id == id
    and @order[place].wording.characters == characters
    and @urgent_count == before.urgent_count + Int(priority is :urgent)
    and identical(@showing, before.showing)
    and @has_cleared_fresh_starts(id, before)
}

// Whether this headline has become the last of the urgent ones, if it was a routine one. Otherwise
// nothing has changed.
pub spec fn Playlist.has_rushed(self, id: HeadlineId, before: Playlist) -> Bool {
  if before.rank(id) >= 0 {
    @has_sent_behind_urgent(before.place(id), before)
      and @has_showing_of(before)
      and @has_cleared_fresh_starts(id, before)
  } else {
    identical(self, before)
  }
}

// Whether the headline at this place has become the last of the urgent ones, and the others have
// kept their order.
spec fn Playlist.has_sent_behind_urgent(self, place: Int, before: Playlist) -> Bool {
  last = @urgent_count - 1
  0 <= place < before.order.size
    and @urgent_count == before.urgent_count + Int(place >= before.urgent_count)
    and @order.size == before.order.size
    and every i in 0..@order.size {
      was = if i == last { place } else { i + Int(place <= i < last) - Int(last < i <= place) }
      identical(@order[i], before.order[was])
    }
}

// Whether this headline has gone, with its fresh starts, and nothing else has changed places.
pub spec fn Playlist.has_removed(self, id: HeadlineId, before: Playlist) -> Bool {
  every i in 0..before.order.size {
    if before.order[i].id == id {
      identical(@entries(), before.entries().without(i))
        and @urgent_count == before.urgent_count - Int(i < before.urgent_count)
        and @has_cleared_fresh_starts(id, before)
    }
  }
}

// Whether an edit has left the showing alone, and has either moved no headline or let others come
// or go. If the one on air has gone, it went alone.
pub spec fn Playlist.is_edit_of(self, before: Playlist) -> Bool {
  @has_showing_of(before)
    and (@has_places_of(before) or @has_kept_turns_of(before))
    and if before.on_air() is some(shown) {
      @has(shown) or @has_removed(shown, before)
    } else {
      true
    }
}

// What is left alone.

// Whether nothing has changed but the count of ids.
pub spec fn Playlist.has_stood_still(self, before: Playlist) -> Bool {
  identical(@order, before.order)
    and @urgent_count == before.urgent_count
    and identical(@fresh_starts, before.fresh_starts)
    and @has_showing_of(before)
}

spec fn Playlist.has_ids_of(self, other: Playlist) -> Bool {
  every id: HeadlineId { @has(id) == other.has(id) }
}

spec fn Playlist.has_order_of(self, other: Playlist) -> Bool {
  identical(@entries(), other.entries()) and @urgent_count == other.urgent_count
}

// Whether every headline has the same place, priority and count of fresh starts in both.
pub spec fn Playlist.has_places_of(self, other: Playlist) -> Bool {
  @urgent_count == other.urgent_count
    and identical(@fresh_starts, other.fresh_starts)
    and every id: HeadlineId { @place(id) == other.place(id) }
}

// Whether the same wording is on air in both, and has got as far, or else neither has one.
pub spec fn Playlist.has_showing_of(self, other: Playlist) -> Bool {
  identical(@showing, other.showing)
}

// Whether the head counts as the same version in both, if it's the same headline in the same words.
// If it didn't, its showing would be broken off for nothing.
pub spec fn Playlist.has_kept_head_of(self, other: Playlist) -> Bool {
  if @order.size > 0
      and other.order.size > 0
      and @order[0].id == other.order[0].id
      and @head_wording() == other.head_wording() {
    identical(@order[0], other.order[0])
  } else {
    true
  }
}

// Whether the showing is as it was, and other headlines have only come or gone.
pub spec fn Playlist.has_kept_turns_of(self, before: Playlist) -> Bool {
  identical(@showing, before.showing) and every id: HeadlineId {
    if @place(id) >= 0 and before.place(id) >= 0 { @has_kept_turn(id, before) }
  }
}

// Whether this headline has the same wording, priority and fresh starts, and none of that priority
// has gone ahead of it.
spec fn Playlist.has_kept_turn(self, id: HeadlineId, before: Playlist) -> Bool {
  now = @place(id)
  was = before.place(id)
  now >= 0
    and was >= 0
    and identical(@order[now], before.order[was])
    and (now < @urgent_count) == (was < before.urgent_count)
    and (now >= @urgent_count or now <= was)
    and @fresh_starts_of(id) == before.fresh_starts_of(id)
    and every other: HeadlineId {
      if @is_ahead(other, id) { before.is_ahead(other, id) }
    }
}

spec fn Playlist.is_ahead(self, other: HeadlineId, id: HeadlineId) -> Bool {
  0 <= @place(other) < @place(id)
    and (@place(other) < @urgent_count) == (@place(id) < @urgent_count)
}

// Lemmas.

// Turns are kept over two changes, so long as no headline leaves and comes back.
pub proof fn turns_stay_kept(first: Playlist, second: Playlist, third: Playlist) {
  require second.has_kept_turns_of(first) and third.has_kept_turns_of(second)
  require every id: HeadlineId {
    if first.has(id) and third.has(id) { second.has(id) }
  }

  claim third.has_kept_turns_of(first)
}

pub proof fn kept_turns_keep_head(before: Playlist, after: Playlist) {
  require after.has_kept_turns_of(before)
  claim after.has_kept_head_of(before)
}

// Says what a rush does to the running order, as `headlines` lists it.
pub proof fn rushing_keeps_the_rest(before: Playlist, after: Playlist, id: HeadlineId) {
  require after.has_rushed(id, before) and before.rank(id) >= 0

  spec listed = before.headlines()
  spec urgent = listed.count(headline => headline.priority is :urgent)
  spec place = before.place(id)

  claim after.headlines().size == listed.size
    and after.headlines()[urgent] == Headline { ..listed[place], priority: :urgent }
    and after.headlines().without(urgent) == listed.without(place)
}
