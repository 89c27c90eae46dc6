// The terms that proved.stet's claims are written in. They're never compiled.

part of proved

// The running order.

// How many headlines are ahead of this place, apart from one that has already started.
spec fn turns_before(sign: Ribbon, place: Int) -> Int {
  place - Int(sign.headlines().size > 0 and sign.on_air() == sign.headlines()[0].id)
}

// Whether the showing of an expired headline has just ended.
spec fn has_ended_expired(before: Ribbon, after: Ribbon) -> Bool {
  before.on_air() is some(id)
    and after.on_air() is none
    and before.scheduler.standing_of(id) is some(standing)
    and is_expired(standing, after.frames_begun())
}

// Glyphs.

// Whether the next pulse brings in the first column of a glyph.
spec fn is_glyph_due(sign: Ribbon) -> Bool { sign.scanner.is_step_due() and sign.unsent() == [] }

spec fn is_between_words(sign: Ribbon) -> Bool {
  sign.sent() == 0 or sign.wording_on_air()[sign.sent() - 1] == ' '
}

spec fn is_at_end(sign: Ribbon) -> Bool {
  sign.on_air() is not none and sign.sent() == sign.wording_on_air().size
}

// Whether these columns are a glyph that may come next, and the showing has moved on to match.
spec fn is_next_glyph(columns: [Column], before: Ribbon, after: Ribbon) -> Bool {
  if after.on_air() is not none {
    // It's the wording's next character, which for a new showing is its first.
    after.sent() == before.sent() + 1
      and columns == shape_of(:character(after.wording_on_air()[before.sent()]))
      and (before.on_air() is none
        or (after.on_air() == before.on_air()
          and after.wording_on_air() == before.wording_on_air()))
  } else if before.on_air() is none {
    after.settled_playlist().headlines() == [] and columns == [0]
  } else if is_at_end(before) {
    columns == shape_of(:end_mark)
  } else {
    is_between_words(before) and columns == shape_of(:break_mark)
  }
}

// The running order that a showing started from, its columns that have come onto the sign, and how
// many characters they've begun.
pub spec data Sighting { playlist: Playlist, columns: [Column], count: Int }

spec fn drawn(characters: [Char]) -> [Column] {
  characters.flat_map(character => shape_of(:character(character)))
}

// Columns.

// The column, if any, that came in at the right during a call.
spec fn incoming(call: Call, before: Ribbon, after: Ribbon) -> [Column] {
  if call.runs_clock() and before.scanner.is_step_due() {
    [after.picture()[after.width() - 1]]
  } else {
    []
  }
}

// A tape starts with a sign's width of dark columns, and gains each column that comes in at the
// right.
pub spec data Tape { columns: [Column], frames_started: Int }

spec fn Tape.after(self, call: Call, before: Ribbon, after: Ribbon) -> Tape {
  starts_frame = call.runs_clock() and before.scanner.row == 0 and before.scanner.pulses == 0
  Tape {
    columns: @columns + incoming(call, before, after),
    frames_started: @frames_started + Int(starts_frame),
  }
}

spec fn Tape.is_behind(self, sign: Ribbon) -> Bool {
  steps = @columns.size - sign.width()
  steps >= 0
    and @columns[steps..] == sign.picture()
    and 0 <= sign.scanner.frames_to_hold < sign.scanner.frames_per_step
    and @frames_started + sign.scanner.frames_to_hold == steps * sign.scanner.frames_per_step
}
