// The panels' shift registers, wired end to end, and the latches that drive their lamps.
//
// Panel 0 is at the left, and bit 0 of a register is its panel's leftmost lamp. Dots enter at the
// right. The lamps follow the latches, so they don't flicker while the next row is shifted in.

import ./font { Column, Row }
import ./ring { Ring }

// Memory runs out before this limit, which only keeps a lamp's position within an Int.
pub type PanelCount = Int where 1 <= it <= 1 << 32

// A panel's register is one machine word.
pub type PanelWidth = Int where 1 <= it <= 64

pub type Chain {
  pub readonly panel_width: PanelWidth,
  pub readonly registers: List<u64>,
  pub readonly latches: List<u64>,
} where 1 <= registers.size <= 1 << 32 and latches.size == registers.size
  // No dot is ever beyond its panel's last lamp, from where a pulse would bring it into view.
  claim every register in @registers {
    every lamp in @panel_width..64 { not has_dot(register, lamp) }
  }

pub fn Chain.new(panels: PanelCount, panel_width: PanelWidth) -> Chain {
  claim result.registers.size == panels and result.panel_width == panel_width

  Chain {
    panel_width,
    registers: List.filled(panels, u64(0)),
    latches: List.filled(panels, u64(0)),
  }
}

// One clock pulse. Every dot moves one lamp to the left, across a seam if it's at one.
pub fn Chain.pulse(edit self, is_lit: Bool) {
  claim @panel_width == old @panel_width and @latches == old @latches
  claim @is_one_pulse_after(old self, is_lit)

  // Across the whole sign, seams and all, no dot is dropped or doubled.
  claim every x in 0..@width() - 1 { @dot(x) == (old self).dot(x + 1) }
  claim @dot(@width() - 1) == is_lit

  top = @panel_width - 1
  last = @registers.size - 1

  // Going from the left, each register reads its neighbor before that has moved.
  for panel in 0..last {
    @registers[panel] = (@registers[panel] >> 1) | ((@registers[panel + 1] & 1) << top)
  }

  @registers[last] = (@registers[last] >> 1) | (u64(is_lit) << top)
}

// Leaves the registers as a whole row's pulses would. Those push out every earlier dot, so the row
// can be written straight in.
pub fn Chain.shift_in_row(edit self, ring: Ring, row: Row) {
  require ring.width == @registers.size * @panel_width
  claim @panel_width == old @panel_width and @latches == old @latches
  claim shows_row(@registers, @panel_width, ring.picture(), row)

  ring.read_row(row, @panel_width, edit @registers)
}

pub fn Chain.latch(edit self) {
  claim @panel_width == old @panel_width and @registers == old @registers
  claim @latches == @registers

  @latches.copy_from(@registers)
}

// Returns the dot for lamp x, given a word for each panel.
pub fn dot_at(words: [u64], panel_width: PanelWidth, x: Size) -> Bool {
  require x / panel_width < words.size
  claim result == has_dot_at(words, panel_width, x)

  (words[x / panel_width] >> (x % panel_width)) & 1 == 1
}

pub spec fn Chain.width(self) -> Int { @registers.size * @panel_width }

// The dot that's waiting in the registers at lamp x.
pub spec fn Chain.dot(self, x: Int) -> Bool { has_dot_at(@registers, @panel_width, x) }

pub spec fn has_dot_at(words: [u64], panel_width: PanelWidth, x: Int) -> Bool {
  x >= 0 and x / panel_width < words.size and has_dot(words[x / panel_width], x % panel_width)
}

// Whether these words, one for each panel, hold just this row of the picture.
pub spec fn shows_row(words: [u64], panel_width: PanelWidth, picture: [Column], row: Int) -> Bool {
  picture.size == words.size * panel_width
    and every x, column in picture { has_dot_at(words, panel_width, x) == has_bit(column, row) }
}

// Each register takes in the dot that leaves its neighbor on the right, and the last takes the new
// one.
pub spec fn Chain.is_one_pulse_after(self, before: Chain, is_lit: Bool) -> Bool {
  @registers.size == before.registers.size and every panel in 0..@registers.size {
    incoming = if panel + 1 < @registers.size {
      has_dot(before.registers[panel + 1], 0)
    } else {
      is_lit
    }

    is_shifted(before.registers[panel], @registers[panel], @panel_width, incoming)
  }
}

spec fn has_dot(register: u64, lamp: Int) -> Bool { 0 <= lamp < 64 and (register >> lamp) & 1 == 1 }

// Whether each dot has moved one lamp to the left, and the incoming one has taken the last lamp.
spec fn is_shifted(before: u64, after: u64, width: PanelWidth, incoming: Bool) -> Bool {
  every lamp in 0..64 {
    has_dot(after, lamp) == (has_dot(before, lamp + 1) or (lamp == width - 1 and incoming))
  }
}
