// This file is only here for its proofs. It has no "pub module" line, so the package's users can't
// import it.

import ./parts/font { Column, rows }
import ./parts/frame as frames { Frame }
import ./parts/playlist { HeadlineId, Piece, Playlist, Priority }
import ./parts/wording { Wording }
import ./ribbon { FramesPerStep, PanelCount, PanelWidth, Ribbon }

pub type Step =
  | submit(Wording, Priority)
  | correct(HeadlineId, Wording)
  | withdraw(HeadlineId)
  | play

// Follows one showing from its start, through any edits, and returns its characters and the mark
// that ended it, if the steps got that far.
pub fn follow_showing(edit list: Playlist, steps: [Step]) -> (List<Char>, Piece?) {
  require list.on_air() is none
  spec whole = (old list).head_wording()

  // Whatever the newsroom does, a reader gets the start of one wording, and nothing else.
  claim result.0.size <= whole.size and result.0 == whole[..result.0.size]

  // An end mark follows only all of it, and a break mark only a whole word.
  claim if result.1 is some(:end_mark) { result.0 == whole }
  claim if result.1 is some(:break_mark) { result.0.last() == ' ' }

  :character(first) = list.next_piece() else return ([], none)
  var read_so_far: List<Char> = [first]
  for step in steps {
    invariant list.is_showing(whole, read_so_far.size) and read_so_far == whole[..read_so_far.size]

    match step {
      :submit(words, priority) => _ = list.submit(words, priority)
      :correct(id, words) => list.correct(id, words) catch _ {}
      :withdraw(id) => list.withdraw(id) catch _ {}
      :play => {
        piece = list.next_piece()
        :character(character) = piece else return (read_so_far, piece)
        read_so_far.push(character)
      }
    }
  }

  (read_so_far, none)
}

// Everything that a caller can do to a ribbon.
pub type Call =
  | submit(Text, Priority)
  | correct(HeadlineId, Text)
  | withdraw(HeadlineId)
  | pulse
  | scan_row
  | next_frame

spec fn Call.runs_clock(self) -> Bool { self is :pulse | :scan_row | :next_frame }

fn make(edit sign: Ribbon, call: Call) {
  match call {
    :submit(text, priority) => _ = sign.submit(text, priority) catch _ {}
    :correct(id, text) => sign.correct(id, text) catch _ {}
    :withdraw(id) => sign.withdraw(id) catch _ {}
    :pulse => sign.pulse()
    :scan_row => sign.scan_row()
    :next_frame => _ = sign.next_frame()
  }
}

// Looks at the lamps at any instant before a frame's bottom row is lit, makes any calls, and reads
// that frame back. It returns none if the calls finished the frame first.
pub fn read_back_later(edit sign: Ribbon, calls: [Call]) -> Frame? {
  require sign.lit_row() is some(lit) and lit < rows - 1
  spec seen = old sign

  // The frame has the row that was seen, so no row of it is from another picture.
  claim if result is some(frame) and seen.lit_row() is some(row) {
    frame.width() == seen.width()
      and every x in 0..seen.width() { frame.is_lit(x, row) == seen.is_lit(x, row) }
  }

  for call in calls {
    invariant sign.scan().row > 0 and sign.picture() == seen.picture()

    make(edit sign, call)
    if sign.lit_row() == rows - 1 { return none }
  }

  sign.next_frame()
}

// A tape starts with a sign's width of dark columns, and gains each column that comes in at the
// right.
pub spec data Tape { columns: [Column], frames_started: Int }

// Makes any calls on a new sign, and then reads a frame.
pub fn run_from_new(
  panels: PanelCount,
  panel_width: PanelWidth,
  frames_per_step: FramesPerStep,
  calls: [Call],
) -> (Frame, ProofOnly<Tape>) {
  spec steps = result.1.columns.size - panels * panel_width

  // After n steps, lamp x shows column n + x of the tape. So each column visits every lamp once, in
  // order, and none is dropped or doubled at a seam.
  claim steps >= 0 and frames.shows(result.0, result.1.columns[steps..])

  // The first frame takes a step, and so does every `frames_per_step`th after it.
  claim (steps - 1) * frames_per_step < result.1.frames_started <= steps * frames_per_step

  var sign = Ribbon(panels, panel_width, frames_per_step)
  spec var tape = Tape { columns: sign.picture(), frames_started: 0 }
  for call in calls {
    invariant sign.width() == panels * panel_width
      and sign.scan().frames_per_step == frames_per_step
    invariant tape.is_behind(sign)

    spec before = sign
    make(edit sign, call)
    spec tape = if call.runs_clock() { tape.run(before, sign) } else { tape }
  }

  spec before = sign
  frame = sign.next_frame()
  (frame, proof_only(tape.run(before, sign)))
}

spec fn Tape.run(self, before: Ribbon, after: Ribbon) -> Tape {
  Tape {
    columns: @columns + incoming(before, after),
    frames_started: @frames_started + Int(before.scan().row == 0 and before.scan().pulses == 0),
  }
}

// The column, if any, that came in at the right while the clock ran.
spec fn incoming(before: Ribbon, after: Ribbon) -> [Column] {
  if before.scan().is_step_due() { [after.picture()[after.width() - 1]] } else { [] }
}

spec fn Tape.is_behind(self, sign: Ribbon) -> Bool {
  steps = @columns.size - sign.width()
  steps >= 0
    and @columns[steps..] == sign.picture()
    and 0 <= sign.scan().frames_to_hold < sign.scan().frames_per_step
    and @frames_started + sign.scan().frames_to_hold == steps * sign.scan().frames_per_step
}
