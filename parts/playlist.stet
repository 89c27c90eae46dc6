// Decides what the sign says next, a character at a time.
//
// One rule drives it: at each word boundary, a showing carries on only if its wording is still at
// the head of the running order. So an urgent headline, a rush, a correction and a withdrawal only
// have to edit that order. A headline that's broken off keeps its place, so it comes up again by
// itself. It goes to the back when its latest wording has gone out whole, or when it needs a fresh
// start and has none left.

// All the code is in this file. These parts define the terms that its claims are written in, and
// are never compiled.
part playlist/state, playlist/edits, playlist/pieces, playlist/fresh_starts

// These only serve proved.stet. Each has the terms and the lemmas for one of its rules.
part playlist/rules/running_order, playlist/rules/current, playlist/rules/urgency
part playlist/rules/urgent_wait, playlist/rules/routine_wait, playlist/rules/shared

import ./wording { Wording }

pub type HeadlineId = distinct Int
pub type Priority = routine | urgent

// What a caller sees of a headline.
pub data Headline { id: HeadlineId, text: Text, priority: Priority }

// The headline was withdrawn, has left by its schedule, or was never submitted.
pub data UnknownHeadline { id: HeadlineId }

UnknownHeadline is Shown {
  fn text(self) -> Text { "there's no headline {Int(@id)}" }
}

// The wording is frozen so that a showing can share it, and keep it through a correction.
type Entry { id: HeadlineId, corrections: Int = 0, wording: Frozen<Wording> }

fn Entry.is_same_version(self, other: Entry) -> Bool {
  @id == other.id and @corrections == other.corrections
}

// One trip of a headline onto the sign. `sent` counts the characters that have gone out.
type Showing { entry: Entry, sent: Int } where 1 <= sent <= entry.wording.characters.size

fn Showing.is_whole(self) -> Bool { @sent == @entry.wording.characters.size }

// A showing that's about to end. It counts as shown if it went out whole, and wasn't corrected.
pub data Ending { id: HeadlineId, is_shown: Bool }

pub type Piece = character(Char) | end_mark | break_mark | idle

// A fresh start lets a headline try again without going to the back, after a showing that didn't
// count as shown.
table max_fresh_starts(priority: Priority) -> Int {
  :routine => 1
  :urgent  => 3
}

pub type Playlist {
  // The running order. Its first `urgent_count` entries are the urgent ones.
  order: Deque<Entry> = Deque(),
  urgent_count: Int = 0,

  // How many fresh starts each headline has had in its turn, if any. They aren't in Entry, since a
  // wider one would slow the edits of a long running order.
  fresh_starts: Map<HeadlineId, Size> = Map(),
  showing: Showing? = none,

  // Whether the latest showing's headline was rushed during it. It's only here to spare
  // `place_of_shown` a search.
  was_rushed_on_air: Bool = false,
  pub readonly submitted: Int = 0,
} where 0 <= urgent_count <= order.size
  // An id stands for one headline, and is never used again.
  claim every i in 0..@order.size { Int(@order[i].id) <= @submitted }
  claim every i in 0..@order.size {
    every j in 0..i { @order[i].id != @order[j].id }
  }
  claim if @showing is some(showing) { Int(showing.entry.id) <= @submitted }
  claim every pub method { @submitted >= old @submitted }

  // `place_of_shown` can find the headline on air.
  claim if @showing is some(showing) { @is_placed_for_showing(showing.entry.id) }

  // No fresh start is charged to a headline that's yet to come, or to a routine one before its
  // turn.
  claim every id: HeadlineId {
    if @fresh_starts.has(id) { @has(id) }
  }
  claim every i in @urgent_count..@order.size { @fresh_starts_of(@order[i].id) <= 1 }
  claim every i in @urgent_count + 1..@order.size { not @fresh_starts.has(@order[i].id) }

  // The count of corrections can be trusted to tell whether the wording on air is still current.
  claim if @showing is some(showing) {
    every i in 0..@order.size {
      if @order[i].id == showing.entry.id {
        @order[i].corrections > showing.entry.corrections or identical(@order[i], showing.entry)
      }
    }
  }

pub fn Playlist.new() -> Playlist { Playlist {} }

pub fn Playlist.new_id(edit self) -> HeadlineId {
  claim Int(result) > old @submitted and Int(result) == @submitted
  claim @has_stood_still(old self)

  @submitted += 1
  HeadlineId(@submitted)
}

// Adds a headline, under an id from `new_id` that hasn't joined before.
pub fn Playlist.join(edit self, id: HeadlineId, take wording: Wording, priority: Priority) {
  proved require Int(id) <= @submitted and not @has(id) and @on_air() != id

  spec place = if priority is :urgent { old @urgent_count } else { old @order.size }

  claim @has_joined(id, (old wording).characters, priority, old self)
  claim every other: HeadlineId { @has(other) == (other == id or (old self).has(other)) }
  claim @has_kept_turns_of(old self)

  entry = Entry { id, wording: Frozen.of(wording) }
  match priority {
    :routine => @order.push_back(entry)
    :urgent => {
      @order.insert(@urgent_count, entry)

      // Without this step, the proof that ids stay distinct only just passes.
      prove every i in 0..@order.size {
        if i != place {
          identical(@order[i], (old @order)[if i < place { i } else { i - 1 }])
        }
      }

      @urgent_count += 1
    }
  }

  prove every other: HeadlineId {
    was = (old self).place(other)
    if was >= 0 { @order[was + Int(was >= place)].id == other }
  }
}

// Returns whether the wording has changed.
pub fn Playlist.correct(edit self, id: HeadlineId, take wording: Wording) -> ignorable Bool
    fails UnknownHeadline {
  claim fails == not (old self).has(id)
  claim if succeeds {
    result == not (old self).has_wording(id, (old wording).characters)
  }

  claim @has_ids_of(old self) and @has_places_of(old self)
  claim @order.size == old @order.size and @urgent_count == old @urgent_count
  claim every i in 0..@order.size {
    if (old @order)[i].id == id {
      @order[i].id == id and @order[i].wording.characters == (old wording).characters
    } else {
      identical(@order[i], (old @order)[i])
    }
  }

  // A correction that's refused, or that repeats the wording, does nothing at all.
  claim if fails or (old self).has_wording(id, (old wording).characters) {
    identical(self, old self)
  }

  // What's on air is left alone, so it can't be spliced.
  claim identical(@showing, old @showing)

  place = @place_of(id) else fail UnknownHeadline { id }
  edit entry = @order[place]

  // A wire may send one correction twice, which shouldn't break off a second showing.
  if entry.wording.characters == wording.characters { return false }
  entry.wording = Frozen.of(wording)
  entry.corrections += 1
  true
}

// Makes a routine headline the last of the urgent ones.
pub fn Playlist.rush(edit self, id: HeadlineId) fails UnknownHeadline {
  claim fails == not (old self).has(id)
  claim @has_rushed(id, old self) and @has_ids_of(old self)

  place = @place_of(id) else fail UnknownHeadline { id }
  if place < @urgent_count { return }
  if @on_air() == id { @was_rushed_on_air = true }
  @send_behind_urgent(place)
}

// Returns the headline's latest wording.
pub fn Playlist.withdraw(edit self, id: HeadlineId) -> ignorable Frozen<Wording>
    fails UnknownHeadline {
  claim fails == not (old self).has(id)
  claim if fails { identical(self, old self) }
  claim every other: HeadlineId { @has(other) == (other != id and (old self).has(other)) }
  claim @has_removed(id, old self) and @has_kept_turns_of(old self)
  claim identical(@showing, old @showing)

  place = @place_of(id) else fail UnknownHeadline { id }
  entry = @remove(place)
  prove every other: HeadlineId {
    was = (old self).place(other)
    if was >= 0 and other != id { @order[was - Int(was > place)].id == other }
  }

  prove every other: HeadlineId {
    was = (old self).place(other)
    @place(other) == if other == id { -1 } else { was - Int(was > place) }
  }

  entry.wording
}

// One sweep of the running order takes about as long as this many withdrawals.
const withdrawals_per_sweep = 20

// Withdraws several headlines, which are all in the running order, and returns their wordings.
pub fn Playlist.withdraw_all(edit self, ids: [HeadlineId]) -> Map<HeadlineId, Frozen<Wording>> {
  claim every id: HeadlineId { @has(id) == ((old self).has(id) and not ids.has(id)) }
  claim @has_kept_turns_of(old self)

  if ids.size > withdrawals_per_sweep { return @sweep(Set.of(ids)) }
  var wordings = Map<HeadlineId, Frozen<Wording>>()
  for id in ids {
    invariant @has_kept_turns_of(old self)

    wordings[id] = @withdraw(id) catch _ { panic("it's in the running order") }
  }

  wordings
}

fn Playlist.sweep(edit self, ids: Set<HeadlineId>) -> Map<HeadlineId, Frozen<Wording>> {
  claim every id: HeadlineId { @has(id) == ((old self).has(id) and not ids.has(id)) }
  claim @has_kept_turns_of(old self)

  var wordings = Map<HeadlineId, Frozen<Wording>>(), kept = Deque<Entry>(), urgent_count = 0
  spec var sources: [Int] = []  // Where each entry that's kept came from.
  for place, entry in @order {
    invariant sources.size == kept.size and 0 <= urgent_count <= kept.size <= place
    invariant every i in 0..kept.size {
      i <= sources[i] < place
        and identical(kept[i], @order[sources[i]])
        and not ids.has(kept[i].id)
        and (i < urgent_count) == (sources[i] < @urgent_count)
    }

    invariant every i in 0..kept.size {
      every j in 0..i { sources[j] < sources[i] }
    }

    invariant every i in 0..place { ids.has(@order[i].id) or sources.has(i) }

    if ids.has(entry.id) {
      wordings[entry.id] = entry.wording
    } else {
      kept.push_back(entry)
      spec sources = sources + [place]
      if place < @urgent_count { urgent_count += 1 }
    }
  }

  @fresh_starts.retain((id, _) => not ids.has(id))
  (@order, @urgent_count) = (kept, urgent_count)
  wordings
}

pub fn Playlist.headlines(self) -> List<Headline> {
  claim result.size == @order.size and every place, headline in result {
    headline.id == @order[place].id
      and headline.text == @order[place].wording.text()
      and (headline.priority is :urgent) == (place < @urgent_count)
  }

  claim result.count(headline => headline.priority is :urgent) == @urgent_count

  List.filled_by(@order.size, place => Headline {
    id: @order[place].id,
    text: @order[place].wording.text(),
    priority: @priority_at(place),
  })
}

pub fn Playlist.on_air(self) -> HeadlineId? { @showing?.entry.id }

// Returns the headline that the next piece will bring on air, if any.
pub fn Playlist.starting(self) -> HeadlineId? {
  if @showing is none { @order.first()?.id } else { none }
}

// Returns the showing that the next piece will end, if any, unless its headline has been withdrawn.
pub fn Playlist.ending(self) -> Ending? {
  claim (result is not none) == (@is_ending() and @on_air() is some(id) and @has(id))
  claim if result is some(ending) { ending.id == @on_air() and ending.is_shown == @is_shown() }

  showing = try @showing
  if not @is_over(showing) { return none }
  entry = @order[try @place_of_shown(showing.entry.id)]
  Ending { id: entry.id, is_shown: showing.is_whole() and entry.is_same_version(showing.entry) }
}

pub fn Playlist.next_piece(edit self) -> Piece {
  claim @has_played(result, old self)
  claim @has_ids_of(old self)

  // No word starts from a wording that's been replaced or withdrawn, or that has news ahead of it.
  claim if @showing is some(now)
      and (now.sent == 1 or now.entry.wording.characters[now.sent - 2] == ' ') {
    @order.size > 0
      and @order[0].id == now.entry.id
      and @order[0].wording.characters == now.entry.wording.characters
  }

  showing = @showing.take() else return @start_showing()
  if @is_over(showing) {
    @end_showing(showing.entry, showing.is_whole())
    return if showing.is_whole() { :end_mark } else { :break_mark }
  }

  Showing { entry, sent } = take showing
  character = entry.wording.characters[sent]
  @showing = Showing { entry, sent: sent + 1 }
  :character(character)
}

fn Playlist.is_over(self, showing: Showing) -> Bool {
  has_ended_word = showing.entry.wording.characters[showing.sent - 1] == ' '
  showing.is_whole() or (has_ended_word and not @is_at_head(showing.entry))
}

fn Playlist.is_at_head(self, entry: Entry) -> Bool {
  @order.first() is some(head) and head.is_same_version(entry)
}

// Does what `place_of` does, for the headline of the latest showing. A search would cover the whole
// running order whenever that headline has left, as at the end of every run. So this looks only at
// the first of each priority, unless a rush may have put it behind other urgent news.
fn Playlist.place_of_shown(self, id: HeadlineId) -> Int? {
  proved require @is_placed_for_showing(id)
  claim (result else -1) == @place(id)

  if @order.first()?.id == id { return 0 }
  if @order.get(@urgent_count)?.id == id { return @urgent_count }
  if @was_rushed_on_air { @place_of(id) } else { none }
}

// Decides where a headline waits, now that a showing of it has ended.
fn Playlist.end_showing(edit self, shown: Entry, is_whole: Bool) {
  proved require @showing is none and @is_placed_for_showing(shown.id)
  claim @has_ids_of(old self)

  place = @place_of_shown(shown.id) else return
  priority = @priority_at(place)
  is_corrected = not @order[place].is_same_version(shown)
  if is_whole and not is_corrected {
    @send_to_back(place)
    return
  }

  // An urgent headline that has only given way to other urgent news needs no fresh start.
  if priority is :urgent and not is_corrected { return }
  used = @fresh_starts.get(shown.id) else 0
  if used < max_fresh_starts(priority) {
    // An urgent one starts again behind the others, so they wait for only one showing of it.
    if priority is :urgent { @send_behind_urgent(place) }
    @fresh_starts[shown.id] = used + 1
  } else {
    @send_to_back(place)
  }
}

// Makes the headline at this place the last of the urgent ones.
fn Playlist.send_behind_urgent(edit self, place: Int) {
  require 0 <= place < @order.size
  proved require @on_air() != @order[place].id or @was_rushed_on_air
  claim @has_sent_behind_urgent(place, old self)
  claim @has_cleared_fresh_starts((old @order)[place].id, old self)
  claim identical(@showing, old @showing) and @has_ids_of(old self)

  entry = @remove(place)
  @order.insert(@urgent_count, entry)
  @urgent_count += 1
  prove @has_sent_behind_urgent(place, old self)
  prove every id: HeadlineId {
    was = (old self).place(id)
    if was >= 0 {
      left = was - Int(was > place)
      @order[
        if was == place { @urgent_count - 1 } else { left + Int(left >= @urgent_count - 1) }
      ].id == id
    }
  }
}

fn Playlist.start_showing(edit self) -> Piece {
  entry = @order.first() else return :idle
  @showing = Showing { entry, sent: 1 }
  @was_rushed_on_air = false
  :character(entry.wording.characters[0])
}

fn Playlist.send_to_back(edit self, place: Int) {
  require 0 <= place < @order.size
  proved require @showing is none
  claim @has_ids_of(old self)

  entry = @remove(place)
  spec rest = self
  @order.push_back(entry)
  prove @order[@order.size - 1].id == (old @order)[place].id
  prove every id: HeadlineId {
    if rest.place(id) >= 0 { @order[rest.place(id)].id == id }
  }
}

fn Playlist.priority_at(self, place: Int) -> Priority {
  if place < @urgent_count { :urgent } else { :routine }
}

fn Playlist.place_of(self, id: HeadlineId) -> Int? {
  claim if result is some(place) {
    0 <= place < @order.size and @order[place].id == id
  } else {
    not @has(id)
  }

  for place in 0..@order.size {
    if @order[place].id == id { return place }
  }

  none
}

// Ends a headline's turn, so if it comes back, it has all its fresh starts again.
fn Playlist.remove(edit self, place: Int) -> Entry {
  require 0 <= place < @order.size
  claim identical(result, (old @order)[place])
    and identical(@entries(), (old @entries()).without(place))
  claim every id: HeadlineId { @has(id) == (id != result.id and (old self).has(id)) }

  if place < @urgent_count { @urgent_count -= 1 }
  entry = @order.remove(place)
  _ = @fresh_starts.swap_remove(entry.id)
  prove every i in 0..@order.size {
    identical(@order[i], (old @order)[if i < place { i } else { i + 1 }])
  }

  prove every id: HeadlineId {
    was = (old self).place(id)
    if was >= 0 and id != entry.id { @order[was - Int(was > place)].id == id }
  }

  entry
}
