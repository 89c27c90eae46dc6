// A simulated lamp ribbon that scrolls headlines through chained shift registers.
//
// It has no clock. Time passes when you call `pulse`, `scan_row` or `next_frame`, and headlines may
// be submitted, corrected, rushed and withdrawn between any two pulses.

pub module

must only panic explicitly

import ./parts/chain
import ./parts/font
import ./parts/frame as frames
import ./parts/pen { Pen, has_sent }
import ./parts/playlist { Playlist }
import ./parts/scanner { Scanner }
import ./parts/schedule as schedules { has_future, is_embargoed }
import ./parts/scheduler { Scheduler }
import ./parts/wording { Wording }

// How many lamps high the sign is.
pub const rows = font.rows

pub type Row = font.Row
pub type Frame = frames.Frame
pub type PanelCount = chain.PanelCount
pub type PanelWidth = chain.PanelWidth
pub type FramesPerStep = scanner.FramesPerStep
pub type Headline = playlist.Headline
pub type HeadlineId = playlist.HeadlineId
pub type Priority = playlist.Priority
pub type Schedule = schedules.Schedule
pub type Standing = schedules.Standing
pub type Report = schedules.Report
pub type Reason = schedules.Reason
pub type BadSchedule = schedules.BadSchedule
pub type BadWording = wording.BadWording
pub type UnknownHeadline = playlist.UnknownHeadline

pub type Ribbon {
  // proved.stet reads the fields that are `internal`. Callers can't.
  internal readonly scheduler: Scheduler,
  pen: Pen,
  internal readonly scanner: Scanner,

  // The scheduler partway through the latest run of the clock: after what was due had happened, and
  // before the picture moved.
  settled: ProofOnly<Scheduler>,
}

// Makes a dark sign. The picture moves one lamp to the left every `frames_per_step` frames.
pub fn Ribbon.new(
  panels: PanelCount,
  panel_width: PanelWidth,
  frames_per_step: FramesPerStep = 1,
) -> Ribbon {
  claim result.panels() == panels and result.width() == panels * panel_width
  claim result.scanner.frames_per_step == frames_per_step and result.scanner.is_step_due()
  claim result.lit_row() is none and every column in result.picture() { column == 0 }
  claim result.pen.unsent() == [] and result.on_air() is none and result.headlines() == []
  claim result.frames_begun() == 0 and every id: HeadlineId { not result.knows(id) }

  empty = Scheduler()
  Ribbon {
    settled: proof_only(empty),
    scheduler: empty,
    pen: Pen(),
    scanner: Scanner(panels, panel_width, frames_per_step),
  }
}

// Adds a headline, which takes turns with the others until it's withdrawn. An urgent one first cuts
// in at the next word boundary, or follows any urgent ones that came before it. The id is only good
// for this ribbon.
pub fn Ribbon.submit(edit self, text: Str, priority: Priority = :routine) -> ignorable HeadlineId
    fails BadWording {
  claim @has_left_sign_alone(old self) and @playlist().has_fresh_starts_of(old @playlist())
  claim if Wording(text) returns words {
    succeeds
      and @has_taken_in(result, Schedule {}, old self)
      and @has_joined(Headline { id: result, text: words.text(), priority }, old self)
  } else {
    fails and identical(self, old self)
  }

  @scheduler.submit(Wording(text), priority, Schedule {})
}

// Does what `submit` does, for a headline that has a schedule. It's a call of its own so that
// callers of `submit` have no new failure to handle.
pub fn Ribbon.submit_scheduled(
  edit self,
  text: Str,
  schedule: Schedule,
  priority: Priority = :routine,
) -> ignorable HeadlineId fails BadWording | BadSchedule {
  spec standing = Standing { schedule }

  claim @has_left_sign_alone(old self) and @playlist().has_fresh_starts_of(old @playlist())
  claim if Wording(text) returns tidied and has_future(standing, old @frames_begun()) {
    succeeds
      and @has_taken_in(result, schedule, old self)
      and if is_embargoed(standing, @frames_begun()) {
        @headlines() == (old self).headlines()
      } else {
        @has_joined(Headline { id: result, text: tidied.text(), priority }, old self)
      }
  } else {
    fails and identical(self, old self)
  }

  words = Wording(text)
  @scheduler.check_new(schedule)
  @scheduler.submit(words, priority, schedule)
}

// Replaces a headline's wording. If it's on air, the old wording stops at the next word boundary,
// and the new one starts from its beginning, after any urgent headlines that are waiting. A routine
// headline gets one fresh start in each turn, for this or for urgent news, and an urgent one gets
// three. The next time, it goes to the back as a routine one. A new wording has a tally of 0.
pub fn Ribbon.correct(edit self, id: HeadlineId, text: Str) fails UnknownHeadline | BadWording {
  claim @has_left_sign_alone(old self) and @playlist().has_fresh_starts_of(old @playlist())
  claim @scheduler.has_edited_only(id, old @scheduler)
    and @playlist().has_places_of(old @playlist())
  claim if Wording(text) returns words and (old self).knows(id) {
    succeeds
      and @headlines() == (old self).headlines().map(headline => if headline.id == id {
        Headline { ..headline, text: words.text() }
      } else {
        headline
      })
  } else {
    fails and identical(self, old self)
  }

  // It never breaks off another headline's showing.
  claim if (old @playlist()).is_current() and @on_air() != id { @playlist().is_current() }

  // It keeps its schedule, and its tally unless the wording has changed.
  claim @scheduler.standing_of(id)?.schedule == (old @scheduler).standing_of(id)?.schedule
  claim if Wording(text) returns words
      and (old @playlist()).has(id)
      and not (old @playlist()).has_wording(id, words.characters) {
    @scheduler.standing_of(id)?.tally == 0
  } else {
    @scheduler.standing_of(id) == (old @scheduler).standing_of(id)
  }

  @scheduler.correct(id, Wording(text))
}

// Makes a headline urgent, behind any that already are. It keeps its id, wording, schedule and
// tally, and any showing that's under way. If it's already urgent, this does nothing. A held one
// still waits for its embargo, and is released as an urgent one.
pub fn Ribbon.rush(edit self, id: HeadlineId) fails UnknownHeadline {
  spec listed = (old self).headlines()
  spec urgent = listed.count(headline => headline.priority is :urgent)

  claim identical(self, Ribbon { ..old self, scheduler: @scheduler })
  claim @scheduler.has_rushed(id, old @scheduler) and @playlist().has_showing_of(old @playlist())
  claim fails == not (old self).knows(id)
  claim if fails { identical(self, old self) }
  claim if (old @playlist()).has(id) { @playlist().is_urgent(id) }

  // A routine headline becomes the last of the urgent ones. None is lost, and the others keep their
  // wordings, priorities and order.
  claim every place, headline in listed {
    if headline.id == id and headline.priority is :routine {
      @headlines().size == listed.size
        and @headlines()[urgent] == Headline { ..headline, priority: :urgent }
        and @headlines().without(urgent) == listed.without(place)
    }
  }

  claim if not listed.any(headline => headline.id == id and headline.priority is :routine) {
    identical(@playlist(), old @playlist())
  }

  @scheduler.rush(id)
  proof if (old @playlist()).rank(id) >= 0 {
    playlist.rushing_keeps_the_rest(old @playlist(), @playlist(), id)
  }
}

// Removes a headline. If it's on air, it stops at the next word boundary.
pub fn Ribbon.withdraw(edit self, id: HeadlineId) fails UnknownHeadline {
  claim @has_left_sign_alone(old self)
  claim fails == not (old self).knows(id)
  claim not @knows(id) and @scheduler.has_edited_only(id, old @scheduler)
  claim @playlist().has_kept_turns_of(old @playlist())
    and @playlist().has_removed(id, old @playlist())
  claim @playlist().has_cleared_fresh_starts(id, old @playlist())
  claim every place, headline in (old self).headlines() {
    if headline.id == id { @headlines() == (old self).headlines().without(place) }
  }

  claim if not (old self).lists(id) { @headlines() == (old self).headlines() }
  claim if fails { identical(self, old self) }

  @scheduler.withdraw(id)
}

// Replaces a headline's whole schedule. Its tally, its priority, its place and any showing under
// way are kept. A held one must be given an embargo, and is released at once if that has begun.
pub fn Ribbon.reschedule(edit self, id: HeadlineId, schedule: Schedule)
    fails UnknownHeadline | BadSchedule {
  claim @has_left_sign_alone(old self) and @scheduler.has_edited_only(id, old @scheduler)
  claim if (old @scheduler).standing_of(id) is some(was)
      and (old @scheduler).accepts(id, Standing { ..was, schedule }) {
    succeeds and @scheduler.standing_of(id) == Standing { ..was, schedule }
  } else {
    fails and identical(self, old self)
  }

  // Unless it releases the headline, it leaves the running order alone.
  claim @playlist().has_kept_turns_of(old @playlist())
  claim if @scheduler.holds(id) == (old @scheduler).holds(id) {
    identical(@playlist(), old @playlist())
  }

  @scheduler.reschedule(id, schedule)
  proof playlist.kept_turns_keep_head(old @playlist(), @playlist())
}

// Returns the headlines in their running order.
pub fn Ribbon.headlines(self) -> List<Headline> { @scheduler.playlist.headlines() }

// Returns the headlines that are waiting for their embargoes, in the order of their release.
pub fn Ribbon.held(self) -> List<Headline> { @scheduler.held_headlines() }

// Returns a headline's schedule and tally.
pub fn Ribbon.standing(self, id: HeadlineId) -> Standing fails UnknownHeadline {
  claim if @scheduler.standing_of(id) is some(kept) { succeeds and result == kept } else { fails }

  @scheduler.standing(id)
}

// Hands over a report on each headline that has left by its schedule since the last such call, in
// the order they left.
pub fn Ribbon.take_reports(edit self) -> List<Report> {
  claim result == old @scheduler.timetable.reports and @scheduler.timetable.reports == []
  claim @has_left_sign_alone(old self) and identical(@playlist(), old @playlist())
  claim identical(@scheduler.timetable.standings, old @scheduler.timetable.standings)

  @scheduler.take_reports()
}

// Returns the headline whose letters are coming in at the right, if any.
pub fn Ribbon.on_air(self) -> HeadlineId? { @scheduler.playlist.on_air() }

// How many frames have begun. Each begins with its first pulse, and the first is frame 1.
pub fn Ribbon.frames_begun(self) -> Int { @scheduler.timetable.frames_begun }

// How many lamps wide the sign is.
pub fn Ribbon.width(self) -> Size { @scanner.width() }

// Gives the shift registers one clock pulse. A row takes `width()` of them.
pub fn Ribbon.pulse(edit self) {
  claim @has_run_from(old self) and @scanner.is_one_pulse_after(old @scanner)

  // The dot that leaves each panel is the one that enters the panel on its left.
  claim every panel in 1..@panels() {
    has_bit(@register(panel - 1), @scanner.chain.panel_width - 1)
      == has_bit((old self).register(panel), 0)
  }

  // The lamps never show a row that's only partly shifted in.
  claim if @scanner.pulses == 0 { @is_lighting(old @scanner.row) } else { @looks_like(old self) }

  @begin_frame_if_due()
  @scanner.pulse(() => @pen.next_column(edit @scheduler))
}

// Runs the clock until the next row lights up.
pub fn Ribbon.scan_row(edit self) {
  claim @has_run_from(old self) and @is_lighting(old @scanner.row)

  @begin_frame_if_due()
  @scanner.scan_row(() => @pen.next_column(edit @scheduler))
}

// Runs the clock until the bottom row lights up, and returns the whole of that frame.
pub fn Ribbon.next_frame(edit self) -> Frame {
  claim @has_run_from(old self) and @is_lighting(rows - 1) and frames.shows(result, @picture())

  var frame = frames.dark_for(@scanner.chain)
  @next_frame_into(edit frame)
  frame
}

// Does what `next_frame` does, but reuses the memory of an earlier frame.
pub fn Ribbon.next_frame_into(edit self, edit frame: Frame) {
  claim @has_run_from(old self) and @is_lighting(rows - 1) and frames.shows(frame, @picture())

  @begin_frame_if_due()
  @scanner.scan_frame(edit frame, () => @pen.next_column(edit @scheduler))
}

// What's due in a frame happens before its first pulse moves the picture.
// Without `inline`, every pulse would pay for a call.
inline fn Ribbon.begin_frame_if_due(edit self) {
  if @scanner.is_between_frames() { @scheduler.begin_frame() }
  @settled = proof_only(@scheduler)
}

// Returns the frame that has just been finished, from the pulse that lights its bottom row until
// the next pulse, however the clock was run. At any other time it returns none.
pub fn Ribbon.finished_frame(self) -> Frame? {
  claim (result is not none) == (@lit_row() == rows - 1 and @scanner.pulses == 0)
  claim if result is some(frame) { frames.shows(frame, @picture()) }

  @scanner.finished_frame()
}

// Returns the one row that's lit at this instant, or none if the first isn't lit yet.
pub fn Ribbon.lit_row(self) -> Row? { @scanner.lit_row }

// Says whether a lamp is lit at this instant. x counts lamps from the left.
pub fn Ribbon.is_lit(self, x: Size, row: Row) -> Bool {
  require x < @width()

  @scanner.is_lit(x, row)
}

// Returns the dots in a panel's shift register, with its leftmost in bit 0. Panel 0 is at the left.
pub fn Ribbon.register(self, panel: Size) -> u64 {
  require panel < @panels()

  @scanner.chain.registers[panel]
}

pub fn Ribbon.panels(self) -> PanelCount { @scanner.chain.registers.size }

// The claims above are written in terms of these definitions, which are never compiled.

// The columns that the current frame shows, from left to right.
internal spec fn Ribbon.picture(self) -> [font.Column] { @scanner.picture() }

spec fn Ribbon.lists(self, id: HeadlineId) -> Bool {
  any headline in @headlines() { headline.id == id }
}

// Whether this headline is in the running order or held.
spec fn Ribbon.knows(self, id: HeadlineId) -> Bool { @lists(id) or @scheduler.holds(id) }

// Whether this is a new id, with this schedule and no tally, and no other standing has changed.
spec fn Ribbon.has_taken_in(self, id: HeadlineId, schedule: Schedule, before: Ribbon) -> Bool {
  not before.knows(id)
    and Int(id) > before.playlist().submitted
    and @scheduler.standing_of(id) == Standing { schedule }
    and @scheduler.has_edited_only(id, before.scheduler)
    and @playlist().has_kept_turns_of(before.playlist())
}

// Whether this headline has joined the running order, as the last of its priority.
spec fn Ribbon.has_joined(self, joined: Headline, before: Ribbon) -> Bool {
  listed = before.headlines()
  place = if joined.priority is :urgent {
    listed.count(headline => headline.priority is :urgent)
  } else {
    listed.size
  }

  @headlines().size == listed.size + 1
    and @headlines()[place] == joined
    and @headlines().without(place) == listed
}

// These are short ways into the parts, which proved.stet uses too.
internal spec fn Ribbon.settled_scheduler(self) -> Scheduler { @settled }
internal spec fn Ribbon.settled_playlist(self) -> Playlist { @settled.playlist }
internal spec fn Ribbon.playlist(self) -> Playlist { @scheduler.playlist }
internal spec fn Ribbon.wording_on_air(self) -> [Char] { @playlist().wording_on_air() }
internal spec fn Ribbon.sent(self) -> Int { @playlist().sent() }
internal spec fn Ribbon.unsent(self) -> [font.Column] { @pen.unsent() }

// Whether an edit has touched only the headlines, and not the time, the lamps, the picture, the
// glyph that's coming in or the wording on air.
spec fn Ribbon.has_left_sign_alone(self, before: Ribbon) -> Bool {
  identical(@scanner, before.scanner)
    and @frames_begun() == before.frames_begun()
    and identical(@pen, before.pen)
    and @playlist().has_showing_of(before.playlist())
    and @playlist().is_edit_of(before.playlist())
    and @playlist().has_kept_head_of(before.playlist())
}

// Whether the clock has run within one frame. If it began that frame, what was due happened first.
// If the picture was due to move, the column that came in is the one that the pen sent. Otherwise
// the pen and the scheduler have waited.
internal spec fn Ribbon.has_run_from(self, before: Ribbon) -> Bool {
  @scanner.has_kept_in_step_with(before.scanner)
    and if before.scanner.row == 0 and before.scanner.pulses == 0 {
      @settled.has_begun_frame_after(before.scheduler)
    } else {
      identical(@settled_scheduler(), before.scheduler)
    }
    and if before.scanner.is_step_due() {
      has_sent(@picture()[@width() - 1], @pen, @scheduler, before.pen, @settled)
    } else {
      identical(@pen, before.pen) and identical(@scheduler, @settled_scheduler())
    }
}

// Whether the lamps have just changed to this row of the picture, and all other rows are dark.
spec fn Ribbon.is_lighting(self, lit: Row) -> Bool {
  @scanner.has_just_lit(lit) and @lit_row() == lit and every x in 0..@width() {
    every row in 0..rows {
      @is_lit(x, row) == (row == lit and has_bit(@picture()[x], row))
    }
  }
}

spec fn Ribbon.looks_like(self, other: Ribbon) -> Bool {
  @lit_row() == other.lit_row() and @width() == other.width() and every x in 0..@width() {
    every row in 0..rows { @is_lit(x, row) == other.is_lit(x, row) }
  }
}
