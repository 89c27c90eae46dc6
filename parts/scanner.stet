// Lights the panels one row at a time, and scrolls in step with that scan.
//
// A row takes one pulse for each lamp across the sign, and is latched and lit by the last of them.
// A frame is every row, from the top. The picture moves only just before a frame's first pulse: if
// it moved any later, the lower rows would be a step ahead of the upper ones, and letters would
// tear.

import ./chain { Chain, PanelCount, PanelWidth, dot_at, shows_row }
import ./font { Column, Row, rows }
import ./frame as frames { Frame }
import ./ring { Ring }

// How many frames each picture stays for. More is slower.
pub type FramesPerStep = Int where it >= 1

pub type Scanner {
  ring: Ring,
  pub readonly chain: Chain,
  pub readonly frames_per_step: FramesPerStep,

  // How many more frames will start before the picture moves again.
  pub readonly frames_to_hold: Int = 0,

  // The row that's being shifted in, and how many of its dots have been.
  pub readonly row: Row = 0,
  pub readonly pulses: Size = 0,

  // The row that the latches are driving. It's none until the first row has been shifted in.
  pub readonly lit_row: Row? = none,
} where pulses < ring.width and ring.width == chain.registers.size * chain.panel_width
  // The dots that have been shifted in so far are the start of the row.
  claim every x in 0..@pulses {
    @chain.dot(@ring.width - @pulses + x) == has_bit(@ring.picture()[x], @row)
  }

  // The lamps show the row above the one that's being shifted in, from the very same picture. Only
  // the bottom row stays lit into the next frame.
  claim if @row > 0 {
    @lit_row == @row - 1
      and shows_row(@chain.latches, @chain.panel_width, @ring.picture(), @row - 1)
  } else {
    @lit_row is none or @lit_row == rows - 1
  }

pub fn Scanner.new(
  panels: PanelCount,
  panel_width: PanelWidth,
  frames_per_step: FramesPerStep,
) -> Scanner {
  Scanner { ring: Ring(panels * panel_width), chain: Chain(panels, panel_width), frames_per_step }
}

pub fn Scanner.width(self) -> Size { @ring.width }

pub fn Scanner.is_lit(self, x: Size, row: Row) -> Bool {
  require x < @width()

  @lit_row == row and dot_at(@chain.latches, @chain.panel_width, x)
}

// Shifts one dot in. It calls next_column if the picture is due to move.
pub fn Scanner.pulse(edit self, next_column: fn() -> Column) {
  claim @has_kept_in_step_with(old self)
  claim @is_one_pulse_after(old self)

  @scroll_if_due(next_column)
  @chain.pulse((@ring.column(@pulses) >> @row) & 1 == 1)
  @pulses = if @pulses + 1 < @ring.width { @pulses + 1 } else { 0 }
  if @pulses == 0 { @light_row() }
}

// Shifts in the rest of the current row, and lights it.
pub fn Scanner.scan_row(edit self, next_column: fn() -> Column) {
  claim @has_kept_in_step_with(old self) and @has_just_lit(old @row)

  @scroll_if_due(next_column)
  @finish_row()
}

// Scans the rest of the current frame, and records each row from the latches as it's lit.
pub fn Scanner.scan_frame(edit self, edit frame: Frame, next_column: fn() -> Column) {
  claim @has_kept_in_step_with(old self) and @has_just_lit(rows - 1)
  claim frames.shows(frame, @ring.picture())

  @scroll_if_due(next_column)
  if not frames.fits(frame, @chain) { frame = frames.dark_for(@chain) }
  if @row > 0 { @recall_rows(edit frame, @row) }
  spec start = self
  for row in @row..rows {
    invariant @has_held(start)
      and if row == start.row { @row == row } else { @has_just_lit(row - 1) }
    invariant frames.fits(frame, @chain) and frames.has_top_of(frame, @ring.picture(), row)

    @finish_row()
    frames.record_row(edit frame, row, @chain.latches)
  }
}

// Reads a frame back from the ring, if its bottom row was lit by the latest pulse. The picture
// can't move until the next one.
pub fn Scanner.finished_frame(self) -> Frame? {
  claim (result is not none) == (@lit_row == rows - 1 and @pulses == 0)
  claim if result is some(frame) { frames.shows(frame, @ring.picture()) }

  if @lit_row is none or not @is_between_frames() { return none }
  var frame = frames.dark_for(@chain)
  @recall_rows(edit frame, rows)
  frame
}

fn Scanner.finish_row(edit self) {
  claim @has_held(old self) and @has_just_lit(old @row)

  @chain.shift_in_row(@ring, @row)
  @pulses = 0
  @light_row()
}

// Records the first `count` rows, which have already been lit. The picture hasn't moved since.
fn Scanner.recall_rows(self, edit frame: Frame, count: Size) {
  require frames.fits(frame, @chain) and count <= rows
  claim frames.fits(frame, @chain) and frames.has_top_of(frame, @ring.picture(), count)

  var spare = copy @chain
  for row in 0..count {
    spare.shift_in_row(@ring, row)
    frames.record_row(edit frame, row, spare.registers)
  }
}

// Whether the next pulse begins a frame.
pub fn Scanner.is_between_frames(self) -> Bool { @row == 0 and @pulses == 0 }

fn Scanner.scroll_if_due(edit self, next_column: fn() -> Column) {
  if not @is_between_frames() { return }
  if @frames_to_hold > 0 {
    @frames_to_hold -= 1
  } else {
    @ring.scroll(next_column())
    @frames_to_hold = @frames_per_step - 1
  }
}

fn Scanner.light_row(edit self) {
  proved require @pulses == 0
  proved require shows_row(@chain.registers, @chain.panel_width, @ring.picture(), @row)

  @chain.latch()
  @lit_row = @row
  @row = (@row + 1) % rows
}

pub spec fn Scanner.picture(self) -> [Column] { @ring.picture() }

// Whether a frame is about to start, and the picture has stayed for long enough.
pub spec fn Scanner.is_step_due(self) -> Bool {
  @row == 0 and @pulses == 0 and @frames_to_hold <= 0
}

// Whether the picture moved one lamp if a step was due, and otherwise stood still. Each frame that
// starts counts toward the next step.
pub spec fn Scanner.has_kept_in_step_with(self, before: Scanner) -> Bool {
  @frames_per_step == before.frames_per_step
    and @chain.panel_width == before.chain.panel_width
    and if before.is_step_due() {
      @ring.width == before.ring.width
        and @picture()[..@ring.width - 1] == before.picture()[1..]
        and @frames_to_hold == @frames_per_step - 1
    } else {
      identical(@ring, before.ring)
        and @frames_to_hold == before.frames_to_hold - Int(before.row == 0 and before.pulses == 0)
    }
}

// Whether the row's next dot has been shifted in. The latches change only if it was the last.
pub spec fn Scanner.is_one_pulse_after(self, before: Scanner) -> Bool {
  @ring.width == before.ring.width
    and @chain.is_one_pulse_after(before.chain, has_bit(@picture()[before.pulses], before.row))
    and if before.pulses + 1 < @ring.width {
      @pulses == before.pulses + 1
        and @row == before.row
        and @lit_row == before.lit_row
        and @chain.latches == before.chain.latches
    } else {
      @has_just_lit(before.row)
    }
}

// Whether the picture and its timing are as they were.
spec fn Scanner.has_held(self, before: Scanner) -> Bool {
  identical(@ring, before.ring)
    and @chain.panel_width == before.chain.panel_width
    and @frames_to_hold == before.frames_to_hold
    and @frames_per_step == before.frames_per_step
}

// Whether the latches have just taken this row of the picture, and the next row is about to start.
pub spec fn Scanner.has_just_lit(self, row: Int) -> Bool {
  @lit_row is some(lit)
    and lit == row
    and @chain.latches == @chain.registers
    and shows_row(@chain.latches, @chain.panel_width, @ring.picture(), row)
    and @row == (row + 1) % rows
    and @pulses == 0
}
