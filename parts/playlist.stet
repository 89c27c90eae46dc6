// Decides what the sign says next, a character at a time.

import ./wording { Wording }

pub type HeadlineId = distinct Int

// The wording is frozen so that a showing can share it.
pub type Headline { pub readonly id: HeadlineId, wording: Frozen<Wording> }

pub fn Headline.text(self) -> Text { @wording.text() }

// One trip of a headline onto the sign. `sent` counts the characters that have gone out.
type Showing { headline: Headline, sent: Int } where 1 <= sent <= headline.wording.characters.size

pub type Piece = character(Char) | end_mark | idle

pub type Playlist {
  // The running order. A headline keeps its place until it has gone out whole.
  order: Deque<Headline> = Deque(),
  showing: Showing? = none,
  submitted: Int = 0,
}

pub fn Playlist.new() -> Playlist { Playlist {} }

pub fn Playlist.submit(edit self, take wording: Wording) -> HeadlineId {
  @submitted += 1
  id = HeadlineId(@submitted)
  @order.push_back(Headline { id, wording: Frozen.of(wording) })
  id
}

pub fn Playlist.headlines(self) -> List<Headline> { @order.map(headline => headline) }

pub fn Playlist.on_air(self) -> HeadlineId? { @showing?.headline.id }

pub fn Playlist.next_piece(edit self) -> Piece {
  edit showing = @showing else return @start_showing()
  characters = showing.headline.wording.characters
  if showing.sent == characters.size {
    @showing = none
    if @order.pop_front() is some(headline) { @order.push_back(headline) }
    return :end_mark
  }

  character = characters[showing.sent]
  showing.sent += 1
  :character(character)
}

fn Playlist.start_showing(edit self) -> Piece {
  headline = @order.first() else return :idle
  @showing = Showing { headline, sent: 1 }
  :character(headline.wording.characters[0])
}
