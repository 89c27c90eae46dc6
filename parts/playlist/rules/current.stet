// A showing stays current until its headline is corrected or withdrawn, and until then only urgent
// news can stop it short. This is for `keep_to_schedules` in proved.stet.

part of playlist

// Whether urgent news is waiting ahead of the headline on air, which hasn't been corrected or
// withdrawn.
pub spec fn Playlist.is_only_overtaken(self) -> Bool {
  @showing is some(now)
    and @urgent_count > 0
    and any i in 1..@order.size { identical(@order[i], now.entry) }
}

pub proof fn kept_turns_keep_current(before: Playlist, after: Playlist) {
  require after.has_kept_turns_of(before) and before.is_current()
  require before.on_air() is some(id) and after.has(id)
  claim after.is_current()
}

pub proof fn rushing_keeps_current(before: Playlist, after: Playlist, id: HeadlineId) {
  require after.has_rushed(id, before) and before.is_current()
  claim after.is_current()

  if before.rank(id) >= 0 and before.on_air() is some(shown) {
    places_after_sending(before, after, before.place(id), shown)
  }
}

// A showing starts current, and playing keeps it so. Only urgent news can then stop it short.
pub proof fn playing_keeps_current(before: Playlist, after: Playlist) {
  require after.has_moved_on_from(before)
  claim if before.on_air() is none and after.on_air() is some(id) {
    before.has(id) and after.is_current()
  }

  claim if before.on_air() is not none and after.on_air() is not none {
    after.on_air() == before.on_air()
  }

  claim if before.is_current() {
    if after.on_air() is not none {
      after.is_current()
    } else {
      before.sent() == before.wording_on_air().size or before.is_only_overtaken()
    }
  }
}
