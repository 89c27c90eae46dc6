// Compares the ribbon with a slow, plain sign that's written from the spec. It shares only the
// font.

import random
import ribbon {
  BadSchedule, Frame, Headline, HeadlineId, Priority, Report, Ribbon, Schedule, Standing, rows,
}
import ../parts/font

// The desk keeps whole words, and two queues.

data Story {
  id: HeadlineId,
  text: Text,
  fresh_starts: Int = 0,
  schedule: Schedule = Schedule {},
  tally: Int = 0,
  release_as: Priority = :routine,  // The queue that it will join, while it's held.
  wordings: List<Text> = [],        // The one that first came on air, and each one since.
}

data Desk {
  frame: Int = 0,
  held: List<Story> = [],
  urgent: List<Story> = [],
  routine: List<Story> = [],
  on_air: HeadlineId? = none,
  words_left: List<Text> = [],
  is_outdated: Bool = false,
  is_on_air_urgent: Bool = false,
  waiting_at_rush: List<HeadlineId> = [],  // The urgent stories, when the one on air was rushed.
  reports: List<Report> = [],
}

fn Desk.stories(self) -> List<Story> { @urgent + @routine + @held }

fn Desk.holds(self, id: HeadlineId) -> Bool { @held.any(story => story.id == id) }

fn Desk.story(self, id: HeadlineId) -> Story {
  @stories().first_where(story => story.id == id) else panic("the desk has it")
}

fn Desk.replace(edit self, changed: Story) {
  @held = @held.map(story => if story.id == changed.id { changed } else { story })
  @urgent = @urgent.map(story => if story.id == changed.id { changed } else { story })
  @routine = @routine.map(story => if story.id == changed.id { changed } else { story })
}

fn Desk.refusal(self, schedule: Schedule, tally: Int = 0) -> BadSchedule? {
  if schedule.expiry is some(expiry) and expiry <= @frame { return :expiry_has_begun }
  if schedule.expiry is some(expiry) and schedule.embargo is some(embargo) and embargo >= expiry {
    return :expiry_not_after_embargo
  }

  if schedule.run is some(run) and run <= tally { :run_not_above_tally } else { none }
}

fn Desk.refusal_to_reschedule(self, story: Story, schedule: Schedule) -> BadSchedule? {
  if @refusal(schedule, story.tally) is some(refusal) { return refusal }
  if schedule.embargo is some(embargo) {
    if embargo > @frame and not @holds(story.id) { :already_in_running_order } else { none }
  } else {
    if @holds(story.id) { :embargo_missing } else { none }
  }
}

fn Desk.submit(edit self, story: Story, priority: Priority) {
  @held.push(Story { ..story, release_as: priority })
  @release_stories()
}

fn Desk.release_stories(edit self) {
  for story in @held.sorted_by(story => Int(story.id)) {
    if story.schedule.embargo is some(embargo) and embargo > @frame { continue }
    @held.retain(other => other.id != story.id)
    if story.release_as is :urgent { @urgent.push(story) } else { @routine.push(story) }
  }
}

fn Desk.held_headlines(self) -> List<Headline> {
  @held
    .sorted_by(story => (story.schedule.embargo else 0, Int(story.id)))
    .map(story => Headline { id: story.id, text: story.text, priority: story.release_as })
}

fn Desk.correct(edit self, id: HeadlineId, text: Str) {
  story = @story(id)
  if story.text == text { return }
  var corrected = Story { ..story, text, tally: 0 }
  if not story.wordings.is_empty() { corrected.wordings.push(text) }
  @replace(corrected)
  if @on_air == id { @is_outdated = true }
}

fn Desk.rush(edit self, id: HeadlineId) {
  if @holds(id) { @replace(Story { ..@story(id), release_as: :urgent }) }
  at = @routine.find_where(story => story.id == id) else return
  if @on_air == id {
    @is_on_air_urgent = true
    @waiting_at_rush = @urgent.map(story => story.id)
  }

  story = @routine.remove(at)
  @urgent.push(Story { ..story, fresh_starts: 0 })
}

fn Desk.withdraw(edit self, id: HeadlineId) {
  @held.retain(story => story.id != id)
  @urgent.retain(story => story.id != id)
  @routine.retain(story => story.id != id)
  if @on_air == id { @is_outdated = true }
}

fn Desk.headlines(self) -> List<Headline> {
  @urgent.map(story => Headline { id: story.id, text: story.text, priority: :urgent })
    + @routine.map(story => Headline { id: story.id, text: story.text, priority: :routine })
}

// A routine story queues again the second time that a showing of it is broken off or corrected. An
// urgent one queues again whenever it's been corrected, and the fourth time, as a routine one.
fn Desk.go_off_air(edit self) {
  needs_fresh_start = @is_outdated or not @words_left.is_empty()
  if needs_fresh_start and @routine.find_where(story => @on_air == story.id) is some(at) {
    if @routine[at].fresh_starts == 1 {
      story = @routine.remove(at)
      @routine.push(Story { ..story, fresh_starts: 0 })
    } else {
      @routine[at].fresh_starts += 1
    }
  }

  if @is_outdated and @urgent.find_where(story => @on_air == story.id) is some(at) {
    story = @urgent.remove(at)
    if story.fresh_starts == 3 {
      @routine.push(Story { ..story, fresh_starts: 0 })
    } else {
      @urgent.push(Story { ..story, fresh_starts: story.fresh_starts + 1 })
    }
  }

  @on_air = none
  @waiting_at_rush = []
  @drop_spent_stories()
}

fn Desk.begin_frame(edit self) {
  @frame += 1
  @drop_spent_stories()
  @release_stories()
}

fn Desk.drop_spent_stories(edit self) {
  for story in @stories().sorted_by(story => Int(story.id)) {
    is_finished = story.schedule.run == story.tally
    has_expired = story.schedule.expiry is some(expiry) and expiry <= @frame
    if @on_air == story.id or not (is_finished or has_expired) { continue }
    @withdraw(story.id)
    @reports.push(Report {
      id: story.id,
      text: story.text,
      tally: story.tally,
      reason: if is_finished { :finished } else { :expired },
      has_unseen_correction: story.tally == 0 and story.wordings.size > 1,
    })
  }
}

fn Desk.is_cut_into(self) -> Bool {
  @urgent.any(story => not @is_on_air_urgent or @waiting_at_rush.has(story.id))
}

// Returns the glyphs of the next word and its space, or of a mark.
fn Desk.next_glyphs(edit self) -> List<font.Glyph> {
  if @on_air is none {
    story = @urgent.first() else @routine.first() else return [font.dark]
    if story.wordings.is_empty() { @replace(Story { ..story, wordings: [story.text] }) }
    @on_air = story.id
    @words_left = story.text.split(' ').map(word => Text(word))
    @is_outdated = false
    @is_on_air_urgent = not @urgent.is_empty()
  } else if @words_left.is_empty() {
    if not @is_outdated {
      at = @urgent.find_where(story => @on_air == story.id)
      story = if at is some(place) { @urgent.remove(place) } else { @routine.remove(0) }
      @routine.push(Story { ..story, fresh_starts: 0, tally: story.tally + 1 })
    }

    @go_off_air()
    return [font.end_mark]
  } else if @is_outdated or @is_cut_into() {
    @go_off_air()
    return [font.break_mark]
  }

  var word = @words_left.remove(0)
  if not @words_left.is_empty() { word.push(' ') }
  word.char_list().map(character => font.glyph(character) else panic("the font has it"))
}

// The sign keeps every column that it has ever shown, and a Bool for each stage of each register.

data Sign {
  width: Int,
  frames_per_step: Int,
  desk: Desk = Desk {},
  waiting: List<u8> = [],
  tape: List<u8>,
  registers: List<List<Bool>>,
  pulses: Int = 0,
  lamps: List<List<Bool>>,  // What each row showed when it was last lit.
  lit_row: Int? = none,
}

fn Sign.new(panels: Int, panel_width: Int, frames_per_step: Int) -> Sign {
  width = panels * panel_width
  Sign {
    width,
    frames_per_step,
    tape: List.filled(width, u8(0)),
    registers: List.filled(panels, List.filled(panel_width, false)),
    lamps: List.filled(rows, List.filled(width, false)),
  }
}

fn Sign.pulse(edit self) {
  if @pulses % (@width * rows) == 0 { @desk.begin_frame() }
  if @pulses % (@width * rows * @frames_per_step) == 0 {
    if @waiting.is_empty() {
      @waiting =
        @desk.next_glyphs().flat_map(glyph => List.filled_by(glyph.width, x => glyph.column(x)))
    }

    @tape.push(@waiting.remove(0))
  }

  row = @pulses / @width % rows
  var carry = (@tape.last_items(@width)[@pulses % @width] >> row) & 1 == 1
  for panel in reverse 0..@registers.size {
    @registers[panel].push(carry)
    carry = @registers[panel].remove(0)
  }

  @pulses += 1
  if @pulses % @width == 0 {
    @lamps[row] = @registers.flat_map(register => register)
    @lit_row = row
  }
}

fn Sign.run_to_multiple_of(edit self, pulses: Int) {
  @pulse()
  while @pulses % pulses != 0 { @pulse() }
}

// The steps. With few texts and few ids, they often meet.

table Phrase | words: Str {
  single     | "i"
  pair       | "i l"
  other_pair | "i !"
  triple     | "l: i !."
  joined     | "i\u{a0}l"
}

type Few = Int where 1 <= it <= 3
type Pick = Int where 0 <= it < 4
type Count = Int where 1 <= it <= 24

type Run = Int where 0 <= it <= 3

type Delay = Int where -1 <= it <= 200

// A schedule whose times count from the current frame.
data Plan { embargo: Delay? = none, expiry: Delay? = none, run: Run? = none }

fn Plan.schedule(self, frame: Int) -> Schedule {
  Schedule {
    embargo: @embargo.map(delay => frame + delay),
    expiry: @expiry.map(delay => frame + delay),
    run: @run,
  }
}

type Step =
  | submit(Phrase, Priority)
  | submit_scheduled(Phrase, Priority, Plan)
  | reschedule(Pick, Plan)
  | take_reports
  | correct(Pick, Phrase)
  | rush(Pick)
  | withdraw(Pick)
  | pulses(Count)
  | scan_rows(Count)
  | frames(Count)
  | frame_into(Few, Few)  // It reuses a frame from a sign with this many panels, of this width.

fn expect_same_state(real: Ribbon, model: Sign) {
  expect real.headlines() == model.desk.headlines() and real.on_air() == model.desk.on_air
  expect real.frames_begun() == model.desk.frame and real.lit_row() == model.lit_row
  expect real.held() == model.desk.held_headlines()
  for story in model.desk.stories() {
    expect real.standing(story.id) == Standing { schedule: story.schedule, tally: story.tally }
  }

  finished = real.finished_frame()
  expect (finished is not none) == (model.pulses > 0 and model.pulses % (model.width * rows) == 0)
  if finished is some(frame) { expect_same_frame(frame, model) }
  for panel, register in model.registers {
    expect List.filled_by(64, bit => (real.register(panel) >> bit) & 1 == 1)
      == register + List.filled(64 - register.size, false)
  }

  for row in 0..rows {
    expect List.filled_by(model.width, x => real.is_lit(x, row))
      == if model.lit_row == row { model.lamps[row] } else { List.filled(model.width, false) }
  }
}

fn expect_same_frame(frame: Frame, model: Sign) {
  expect frame.width() == model.width
  for row in 0..rows {
    expect List.filled_by(model.width, x => frame.is_lit(x, row)) == model.lamps[row]
  }

  expect List.filled_by(model.width, x => frame.column(x)) == model.tape.last_items(model.width)
  lines = model.lamps.map(lamps => lamps.map(is_lit => if is_lit { "#" } else { "." }).join(""))
  expect "{frame}" == lines.join("\n")
}

// Returns a frame with some lamps lit, so that any that are left over would show.
fn used_frame(panels: Int, panel_width: Int) -> Frame {
  var other = Ribbon(panels, panel_width)
  other.submit("|#")
  for _ in 0..3 { _ = other.next_frame() }
  other.next_frame()
}

fn compare(panels: Int, panel_width: Int, frames_per_step: Int, steps: [Step]) {
  var real = Ribbon(panels, panel_width, frames_per_step)
  var model = Sign(panels, panel_width, frames_per_step)
  for step in steps {
    listed = model.desk.headlines() + model.desk.held_headlines()
    match step {
      :submit(phrase, priority) => {
        story = Story { id: real.submit(phrase.words, priority), text: phrase.words }
        model.desk.submit(story, priority)
      }
      :submit_scheduled(phrase, priority, plan) => {
        schedule = plan.schedule(model.desk.frame)
        if model.desk.refusal(schedule) is some(refusal) {
          expect real.submit_scheduled(phrase.words, schedule, priority) fails BadSchedule(given)
            and given == refusal
        } else {
          id = real.submit_scheduled(phrase.words, schedule, priority)
          model.desk.submit(Story { id, text: phrase.words, schedule }, priority)
        }
      }
      :reschedule(pick, plan) => if listed.get(pick) is some(headline) {
        story = model.desk.story(headline.id)
        schedule = plan.schedule(model.desk.frame)
        if model.desk.refusal_to_reschedule(story, schedule) is some(refusal) {
          expect real.reschedule(story.id, schedule) fails BadSchedule(given) and given == refusal
        } else {
          real.reschedule(story.id, schedule)
          model.desk.replace(Story { ..story, schedule })
          model.desk.release_stories()
        }
      }
      :take_reports => expect real.take_reports() == replace(edit model.desk.reports, [])
      :correct(pick, phrase) => if listed.get(pick) is some(headline) {
        real.correct(headline.id, phrase.words)
        model.desk.correct(headline.id, phrase.words)
      }
      :rush(pick) => if listed.get(pick) is some(headline) {
        real.rush(headline.id)
        model.desk.rush(headline.id)
      }
      :withdraw(pick) => if listed.get(pick) is some(headline) {
        real.withdraw(headline.id)
        model.desk.withdraw(headline.id)
      }
      :pulses(count) => for _ in 0..count {
        real.pulse()
        model.pulse()
      }
      :scan_rows(count) => for _ in 0..count {
        real.scan_row()
        model.run_to_multiple_of(model.width)
      }
      :frames(count) => for _ in 0..count {
        frame = real.next_frame()
        model.run_to_multiple_of(model.width * rows)
        expect_same_frame(frame, model)
      }
      :frame_into(other_panels, other_width) => {
        var frame = used_frame(other_panels, other_width)
        real.next_frame_into(edit frame)
        model.run_to_multiple_of(model.width * rows)
        expect_same_frame(frame, model)
      }
    }

    expect_same_state(real, model)
  }

  expect real.take_reports() == model.desk.reports
}

// The long runs draw their steps from a mix, which gives the odds of each kind of event. An edit
// picks among the first few headlines that are listed.

type Event =
  | submit(Priority)
  | submit_scheduled(Priority)
  | reschedule
  | take_reports
  | correct
  | correct_at_front  // It picks the first headline twice as often as the second, and no other.
  | rush(Int)         // These two pick among this many headlines.
  | withdraw(Int)
  | swap_for_urgent  // It withdraws one of the first three, and submits an urgent one.
  | pulses
  | scan_rows
  | frames

fn random_steps(seed: Int, mix: [(Int, Event)]) -> List<Step> {
  events = mix.flat_map(((odds, event)) => List.filled(odds, event))
  has_schedules = events.any(event => event is :submit_scheduled(_) | :reschedule)
  var rng = random.new(seed), steps = List<Step>()
  for _ in 0..1000 {
    phrase = random_phrase(edit rng)
    plan = if has_schedules { random_plan(edit rng) } else { Plan {} }
    match events[rng.below(events.size)] {
      :submit(priority) => steps.push(:submit(phrase, priority))
      :submit_scheduled(priority) => steps.push(:submit_scheduled(phrase, priority, plan))
      :reschedule => steps.push(:reschedule(rng.below(4), plan))
      :take_reports => steps.push(:take_reports)
      :correct => steps.push(:correct(rng.below(4), phrase))
      :correct_at_front => steps.push(:correct(rng.below(3) / 2, phrase))
      :rush(among) => steps.push(:rush(rng.below(among)))
      :withdraw(among) => steps.push(:withdraw(rng.below(among)))
      :swap_for_urgent => steps.extend([:withdraw(rng.below(3)), :submit(phrase, :urgent)])
      :pulses => steps.push(:pulses(1 + rng.below(24)))
      :scan_rows => steps.push(:scan_rows(1 + rng.below(24)))
      :frames => steps.push(:frames(1 + rng.below(12)))
    }
  }

  steps
}

fn random_phrase(edit rng: random.Rng) -> Phrase { Phrase.all[rng.below(Phrase.all.size)] }

fn random_plan(edit rng: random.Rng) -> Plan {
  Plan {
    embargo: random_delay(edit rng),
    expiry: random_delay(edit rng),
    run: if rng.below(2) == 0 { rng.below(4) } else { none },
  }
}

fn random_delay(edit rng: random.Rng) -> Delay? {
  match rng.below(4) {
    0 => rng.below(8) - 1
    1 => rng.below(200)
    else => none
  }
}

test "it matches a plain sign" (
  panels: Few,
  panel_width: Few,
  frames_per_step: Few,
  steps: List<Step>,
) {
  compare(panels, panel_width, frames_per_step, steps)
}

// Generated lists are short, and seldom reach a second lap.
test "it matches a plain sign through a long, busy day" {
  steps = random_steps(each(0..8), [
    (1, :submit(:routine)),
    (1, :submit(:urgent)),
    (2, :correct),
    (3, :withdraw(4)),
    (1, :pulses),
    (4, :frames),
  ])

  compare(2, 1, 1, steps)
}

// Here the headline on air is the one that's usually edited, so it often uses up its fresh start.
test "it matches a plain sign through an election night" {
  steps = random_steps(each(0..8), [
    (1, :submit(:routine)),
    (1, :submit(:urgent)),
    (1, :withdraw(2)),
    (9, :correct_at_front),
    (12, :frames),
  ])

  compare(2, 1, 1, steps)
}

test "it matches a plain sign through a day of schedules" {
  steps = random_steps(each(0..8), [
    (2, :submit_scheduled(:routine)),
    (1, :submit_scheduled(:urgent)),
    (2, :correct),
    (1, :withdraw(4)),
    (1, :take_reports),
    (1, :pulses),
    (1, :scan_rows),
    (4, :reschedule),
    (11, :frames),
  ])

  compare(2, 1, each(1, 2), steps)
}

// Few headlines are listed at once, so a rush often meets the one on air, or one that's held.
test "it matches a plain sign through a day of rushes" {
  steps = random_steps(each(0..16), [
    (1, :submit(:routine)),
    (1, :submit(:urgent)),
    (1, :submit_scheduled(:routine)),
    (1, :reschedule),
    (2, :withdraw(4)),
    (4, :correct),
    (5, :rush(4)),
    (1, :pulses),
    (16, :frames),
  ])

  compare(2, 1, 1, steps)
}

// A few urgent headlines are corrected so often that they take turns to use up their fresh starts.
test "it matches a plain sign through an afternoon of live scores" {
  scores = List.filled(3, Step.submit(:pair, :urgent))
  steps = random_steps(each(0..8), [
    (1, :swap_for_urgent),
    (2, :rush(3)),
    (37, :correct_at_front),
    (24, :frames),
  ])

  compare(2, 1, 1, scores + steps)
}

// So many expire together that they're removed in one sweep.
test "it matches a plain sign when a crowd of headlines expires at once" {
  var rng = random.new(each(0..24)), steps = List<Step>()
  urgent_share = rng.below(3)
  for _ in 0..80 {
    priority: Priority = if rng.below(16) < urgent_share { :urgent } else { :routine }
    plan = Plan { expiry: if rng.below(3) == 0 { none } else { 60 } }
    steps.push(:submit_scheduled(:pair, priority, plan))
  }

  for _ in 0..30 {
    steps.extend([:frames(1 + rng.below(8)), :correct(0, random_phrase(edit rng))])
    if rng.below(12) == 0 { steps.push(:submit(:single, :urgent)) }
  }

  compare(1, 1, 1, steps)
}

test "it matches a plain sign with wide panels, for more than a lap of the ring" {
  set_time_limit(120s)
  (panels, panel_width) = each((1, 64), (2, 64), (2, 63), (3, 33), (9, 8), (10, 7), (70, 1))
  var steps: List<Step> = [:submit(:triple, :routine)]
  for lap in 0..8 {
    steps.extend([:frames(18), :pulses(1 + lap * 3), :scan_rows(1 + lap)])
  }

  compare(panels, panel_width, 1, steps)
}

test "it matches a plain sign when it's given a frame of any shape, at any row" {
  reuse = Step.frame_into(each(1..=3), each(1..=3))
  var steps: List<Step> = [:submit(:triple, :routine), :frames(3), reuse]
  for row in 1..rows { steps.extend([:scan_rows(row), reuse]) }
  compare(2, 2, 1, steps)
}

test "it matches a plain sign at slow speeds" {
  frames_per_step = each(4, 5, 17, 300)
  var steps: List<Step> = [:submit(:triple, :routine)]
  for _ in 0..frames_per_step { steps.extend([:frames(2), :scan_rows(9), :pulses(19)]) }
  compare(2, 1, frames_per_step, steps)
}
