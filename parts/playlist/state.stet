// Terms for claims about one playlist: its running order, and the showing on air.

part of playlist

// The running order.

spec fn Playlist.entries(self) -> [Entry] { @order.items() }

pub spec fn Playlist.has(self, id: HeadlineId) -> Bool {
  any i in 0..@order.size { @order[i].id == id }
}

pub spec fn Playlist.has_wording(self, id: HeadlineId, characters: [Char]) -> Bool {
  any i in 0..@order.size {
    @order[i].id == id and @order[i].wording.characters == characters
  }
}

// A headline's place in the running order, or -1 if it isn't listed.
pub spec fn Playlist.place(self, id: HeadlineId) -> Int {
  claim result == -1 or (0 <= result < @order.size and @order[result].id == id)
  claim every i in 0..@order.size {
    if @order[i].id == id { result == i }
  }

  @entries().find_where(entry => entry.id == id) else -1
}

// A headline's place among the routine ones. It's negative if it's urgent or isn't listed.
pub spec fn Playlist.rank(self, id: HeadlineId) -> Int {
  claim if result >= 0 {
    @urgent_count + result < @order.size and @order[@urgent_count + result].id == id
  }

  claim every i in @urgent_count..@order.size {
    if @order[i].id == id { result == i - @urgent_count }
  }

  @place(id) - @urgent_count
}

pub spec fn Playlist.is_urgent(self, id: HeadlineId) -> Bool { 0 <= @place(id) < @urgent_count }

// The wording at the head of the running order.
pub spec fn Playlist.head_wording(self) -> [Char] {
  if @order.size > 0 { @order[0].wording.characters } else { [] }
}

spec fn Playlist.is_led_by(self, entry: Entry) -> Bool {
  @order.size > 0 and identical(@order[0], entry)
}

// The showing on air.

// The place of the headline on air, or -1 if there's none or it's been withdrawn.
pub spec fn Playlist.place_on_air(self) -> Int {
  if @on_air() is some(id) { @place(id) } else { -1 }
}

// Whether this headline is the first of its priority, unless it has left or was rushed on air.
spec fn Playlist.is_placed_for_showing(self, id: HeadlineId) -> Bool {
  every i in 0..@order.size {
    if @order[i].id == id {
      i == 0 or i == @urgent_count or (@was_rushed_on_air and i < @urgent_count)
    }
  }
}

// The wording on air, and how many of its characters have gone out.
pub spec fn Playlist.wording_on_air(self) -> [Char] {
  if @showing is some(now) { now.entry.wording.characters } else { [] }
}

pub spec fn Playlist.sent(self) -> Int {
  if @showing is some(now) { now.sent } else { 0 }
}

spec fn Showing.is_between_words(self) -> Bool { @entry.wording.characters[@sent - 1] == ' ' }

// Whether a headline is on air, and hasn't been corrected or withdrawn since it came on.
pub spec fn Playlist.is_current(self) -> Bool {
  @showing is some(now) and any i in 0..@order.size { identical(@order[i], now.entry) }
}

// Whether all of the wording on air has gone out, and it hasn't been corrected or withdrawn.
pub spec fn Playlist.is_shown(self) -> Bool { @is_current() and @sent() == @wording_on_air().size }

// Whether the next piece is a mark.
pub spec fn Playlist.is_ending(self) -> Bool {
  @showing is some(now)
    and (now.sent == now.entry.wording.characters.size
      or (now.is_between_words() and not @is_led_by(now.entry)))
}
