// What the proofs of several rules in this folder have in common.

part of playlist

// Whether some piece has gone out, and nothing else has happened.
pub spec fn Playlist.has_moved_on_from(self, before: Playlist) -> Bool {
  any piece: Piece {
    @has_played(piece, before) or @has_played_last(piece, before)
  }
}

// Says where each headline stands once one has been sent behind the urgent ones.
proof fn places_after_sending(before: Playlist, after: Playlist, place: Int, id: HeadlineId) {
  require after.has_sent_behind_urgent(place, before)

  spec was = before.place(id)
  spec last = after.urgent_count - 1
  spec now = if was == place {
    last
  } else {
    was - Int(place < was <= last) + Int(last <= was < place)
  }

  claim after.place(id) == now

  prove if was >= 0 { after.order[now].id == id }
}
