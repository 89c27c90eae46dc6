// Decides what the sign says next, a character at a time.
//
// One rule drives it: at each word boundary, a showing carries on only if its headline is still at
// the head of the running order. A headline keeps its place until it has gone out whole, so one
// that was interrupted comes up again by itself.

import ./wording { Wording }

pub type HeadlineId = distinct Int
pub type Priority = routine | urgent

// What a caller sees of a headline.
pub data Headline { id: HeadlineId, text: Text, priority: Priority }

// The wording is frozen so that a showing can share it.
type Entry { id: HeadlineId, wording: Frozen<Wording> }

// One trip of a headline onto the sign. `sent` counts the characters that have gone out.
type Showing { entry: Entry, sent: Int } where 1 <= sent <= entry.wording.characters.size

pub type Piece = character(Char) | end_mark | break_mark | idle

pub type Playlist {
  // The running order. Its first `urgent_count` entries are the urgent ones.
  order: Deque<Entry> = Deque(),
  urgent_count: Int = 0,
  showing: Showing? = none,
  submitted: Int = 0,
} where 0 <= urgent_count <= order.size

pub fn Playlist.new() -> Playlist { Playlist {} }

pub fn Playlist.submit(edit self, take wording: Wording, priority: Priority) -> HeadlineId {
  @submitted += 1
  id = HeadlineId(@submitted)
  entry = Entry { id, wording: Frozen.of(wording) }
  match priority {
    :routine => @order.push_back(entry)
    :urgent => {
      @order.insert(@urgent_count, entry)
      @urgent_count += 1
    }
  }

  id
}

pub fn Playlist.headlines(self) -> List<Headline> {
  List.filled_by(@order.size, place => Headline {
    id: @order[place].id,
    text: @order[place].wording.text(),
    priority: if place < @urgent_count { :urgent } else { :routine },
  })
}

pub fn Playlist.on_air(self) -> HeadlineId? { @showing?.entry.id }

pub fn Playlist.next_piece(edit self) -> Piece {
  edit showing = @showing else return @start_showing()
  characters = showing.entry.wording.characters
  if showing.sent == characters.size {
    id = showing.entry.id
    @showing = none
    @send_to_back(id)
    return :end_mark
  }

  if characters[showing.sent - 1] == ' ' and @order.first()?.id != showing.entry.id {
    @showing = none
    return :break_mark
  }

  character = characters[showing.sent]
  showing.sent += 1
  :character(character)
}

fn Playlist.start_showing(edit self) -> Piece {
  entry = @order.first() else return :idle
  @showing = Showing { entry, sent: 1 }
  :character(entry.wording.characters[0])
}

// The headline isn't always at the head, since urgent ones may have come during its last word.
fn Playlist.send_to_back(edit self, id: HeadlineId) {
  if @place_of(id) is some(place) {
    entry = @remove(place)
    @order.push_back(entry)
  }
}

fn Playlist.place_of(self, id: HeadlineId) -> Int? {
  for place, entry in @order {
    if entry.id == id { return place }
  }

  none
}

fn Playlist.remove(edit self, place: Int) -> Entry {
  require 0 <= place < @order.size

  if place < @urgent_count { @urgent_count -= 1 }
  @order.remove(place)
}
