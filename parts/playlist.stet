// Decides what the sign says next, a character at a time.
//
// One rule drives it: at each word boundary, a showing carries on only if its wording is still at
// the head of the running order. So an urgent headline, a correction and a withdrawal only have to
// edit that order. A headline keeps its place until its latest wording has gone out whole, so one
// that was broken off comes up again by itself.

import ./wording { Wording }

pub type HeadlineId = distinct Int
pub type Priority = routine | urgent

// What a caller sees of a headline.
pub data Headline { id: HeadlineId, text: Text, priority: Priority }

// The headline was withdrawn, or never submitted.
pub data UnknownHeadline { id: HeadlineId }

UnknownHeadline is Shown {
  fn text(self) -> Text { "there's no headline {Int(@id)}" }
}

// The wording is frozen so that a showing can share it, and keep it through a correction.
type Entry { id: HeadlineId, corrections: Int = 0, wording: Frozen<Wording> }

fn Entry.is_same_version(self, other: Entry) -> Bool {
  @id == other.id and @corrections == other.corrections
}

// One trip of a headline onto the sign. `sent` counts the characters that have gone out.
type Showing { entry: Entry, sent: Int } where 1 <= sent <= entry.wording.characters.size

pub type Piece = character(Char) | end_mark | break_mark | idle

pub type Playlist {
  // The running order. Its first `urgent_count` entries are the urgent ones.
  order: Deque<Entry> = Deque(),
  urgent_count: Int = 0,
  showing: Showing? = none,
  submitted: Int = 0,
} where 0 <= urgent_count <= order.size

pub fn Playlist.new() -> Playlist { Playlist {} }

pub fn Playlist.submit(edit self, take wording: Wording, priority: Priority) -> HeadlineId {
  @submitted += 1
  id = HeadlineId(@submitted)
  entry = Entry { id, wording: Frozen.of(wording) }
  match priority {
    :routine => @order.push_back(entry)
    :urgent => {
      @order.insert(@urgent_count, entry)
      @urgent_count += 1
    }
  }

  id
}

pub fn Playlist.correct(edit self, id: HeadlineId, take wording: Wording) fails UnknownHeadline {
  place = @place_of(id) else fail UnknownHeadline { id }
  edit entry = @order[place]

  // A wire may send one correction twice, which shouldn't restart the headline twice.
  if entry.wording.characters == wording.characters { return }
  entry.wording = Frozen.of(wording)
  entry.corrections += 1
}

pub fn Playlist.withdraw(edit self, id: HeadlineId) fails UnknownHeadline {
  place = @place_of(id) else fail UnknownHeadline { id }
  _ = @remove(place)
}

pub fn Playlist.headlines(self) -> List<Headline> {
  List.filled_by(@order.size, place => Headline {
    id: @order[place].id,
    text: @order[place].wording.text(),
    priority: if place < @urgent_count { :urgent } else { :routine },
  })
}

pub fn Playlist.on_air(self) -> HeadlineId? { @showing?.entry.id }

pub fn Playlist.next_piece(edit self) -> Piece {
  Showing { entry, sent } = @showing.take() else return @start_showing()
  characters = entry.wording.characters
  if sent == characters.size {
    @send_to_back(entry)
    return :end_mark
  }

  if characters[sent - 1] == ' ' and not @is_at_head(entry) { return :break_mark }
  character = characters[sent]
  @showing = Showing { entry, sent: sent + 1 }
  :character(character)
}

fn Playlist.is_at_head(self, entry: Entry) -> Bool {
  @order.first() is some(head) and head.is_same_version(entry)
}

fn Playlist.start_showing(edit self) -> Piece {
  entry = @order.first() else return :idle
  @showing = Showing { entry, sent: 1 }
  :character(entry.wording.characters[0])
}

// During its last word, the headline may have been overtaken, corrected or withdrawn.
fn Playlist.send_to_back(edit self, shown: Entry) {
  if @place_of(shown.id) is some(place) and @order[place].is_same_version(shown) {
    entry = @remove(place)
    @order.push_back(entry)
  }
}

fn Playlist.place_of(self, id: HeadlineId) -> Int? {
  for place, entry in @order {
    if entry.id == id { return place }
  }

  none
}

fn Playlist.remove(edit self, place: Int) -> Entry {
  require 0 <= place < @order.size

  if place < @urgent_count { @urgent_count -= 1 }
  @order.remove(place)
}
