// An interrupted headline isn't lost. These lemmas say what a piece does to the running order, as
// `headlines` lists it, for `keep_running_order` in proved.stet.

part of playlist

pub proof fn removal_keeps_the_rest(before: Playlist, after: Playlist, id: HeadlineId) {
  require before.has(id) and after.has_removed(id, before)
  claim after.headlines() == before.headlines().without(before.place(id))

  gone = before.place(id)
  prove every i in 0..after.order.size {
    identical(after.order[i], before.order[if i < gone { i } else { i + 1 }])
  }
}

pub proof fn breaking_off_keeps_order(before: Playlist, after: Playlist) {
  require any piece: Piece { piece is not :end_mark and after.has_played(piece, before) }

  spec listed = before.headlines()
  spec urgent = listed.count(headline => headline.priority is :urgent)

  claim if after.on_air() is none and before.has_corrected_urgent_on_air() {
    at = before.place_on_air()
    if before.has_spent_fresh_starts() {
      after.headlines() == listed.without(at) + [Headline { ..listed[at], priority: :routine }]
    } else {
      after.headlines() == listed[..urgent].without(at) + [listed[at]] + listed[urgent..]
    }
  } else if after.on_air() is none
      and before.has_unshown_routine_on_air()
      and before.has_spent_fresh_starts() {
    after.headlines() == listed.without(urgent) + [listed[urgent]]
  } else {
    after.headlines() == listed
  }
}
