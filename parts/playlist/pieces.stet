// Terms for claims about which piece goes out next, and where a headline waits when its showing
// ends.

part of playlist

// Whether this piece was the next to go out, and the playlist has moved on by just that piece.
pub spec fn Playlist.has_played(self, piece: Piece, before: Playlist) -> Bool {
  is_next = if before.showing is some(was) {
    @has_continued(was, piece, before)
  } else {
    @has_started(piece, before)
  }

  // A headline goes to the back, and loses its urgency, when its latest wording has gone out whole.
  // It also goes there if it needs a fresh start, and has none left.
  is_next
    and if @showing is none and before.needs_fresh_start() {
      if before.has_spent_fresh_starts() {
        @has_sent_to_back(before.place_on_air(), before)
      } else {
        @has_given_fresh_start(before)
      }
    } else if piece is :end_mark and before.showing is some(was) {
      before.sends_to_back(was.entry, self)
    } else {
      @has_order_of(before) and @has_fresh_starts_of(before)
    }
}

// A showing starts with the first character of the headline at the head.
spec fn Playlist.has_started(self, piece: Piece, before: Playlist) -> Bool {
  if before.order.size == 0 {
    piece is :idle and @showing is none
  } else {
    piece == :character(before.order[0].wording.characters[0])
      and @showing is some(now)
      and identical(now.entry, before.order[0])
      and now.sent == 1
  }
}

// It keeps to that wording, and breaks off only between words.
spec fn Playlist.has_continued(self, was: Showing, piece: Piece, before: Playlist) -> Bool {
  if was.sent == was.entry.wording.characters.size {
    piece is :end_mark and @showing is none
  } else if was.is_between_words() and not before.is_led_by(was.entry) {
    piece is :break_mark and @showing is none
  } else {
    piece == :character(was.entry.wording.characters[was.sent])
      and @showing is some(now)
      and identical(now.entry, was.entry)
      and now.sent == was.sent + 1
  }
}

// Whether `after` has this entry moved to the back, or if it's no longer there, the same order.
spec fn Playlist.sends_to_back(self, entry: Entry, after: Playlist) -> Bool {
  if any i in 0..@order.size { identical(@order[i], entry) } {
    every i in 0..@order.size {
      if identical(@order[i], entry) { after.has_sent_to_back(i, self) }
    }
  } else {
    after.has_order_of(self) and after.has_fresh_starts_of(self)
  }
}

// Whether the headline at this place has ended its turn, and gone to the back as a routine one.
spec fn Playlist.has_sent_to_back(self, place: Int, before: Playlist) -> Bool {
  0 <= place < before.order.size
    and identical(@entries(), before.entries().without(place) + [before.order[place]])
    and @urgent_count == before.urgent_count - Int(place < before.urgent_count)
    and @has_cleared_fresh_starts(before.order[place].id, before)
}

// Whether this piece was the mark that ended a showing, and its headline has left the running
// order.
pub spec fn Playlist.has_played_last(self, piece: Piece, before: Playlist) -> Bool {
  before.showing is some(was)
    and @has_continued(was, piece, before)
    and @showing is none
    and before.has(was.entry.id)
    and @has_removed(was.entry.id, before)
}
