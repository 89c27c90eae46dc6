// A morning in the newsroom. It prints the sign as a strip of stills, or with --live, moves it in
// the terminal.

import ribbon { Frame, Ribbon }

// With a bar at each seam, the sign fits in a terminal of 80 columns.
const panels = 3
const panel_width = 24
const frame_count = 576

// Draws two rows of lamps on each line, with a bar at each seam.
fn draw(frame: Frame) {
  for row in 0..ribbon.rows by 2 {
    var line = ""
    for x in 0..frame.width() {
      if x % panel_width == 0 { line.add("│") }
      line.add(half_blocks(frame.is_lit(x, row), frame.is_lit(x, row + 1)))
    }

    Console.print("{line}│")
  }
}

table half_blocks(top: Bool, bottom: Bool) -> Str {
  true  | true  => "█"
  true  | false => "▀"
  false | true  => "▄"
  false | false => " "
}

fn main() -> u8 {
  is_live = match Env.args() {
    [] => false
    ["--live"] => true
    else => {
      Log.line("usage: demo [--live]")
      return 2
    }
  }

  var sign = Ribbon(panels, panel_width)
  bridge = sign.submit("Harbour bridge reopens on Monday")
  rain = sign.submit("Rain by noon")

  var news = "Two headlines are submitted."
  for n in 1..=frame_count {
    match n {
      50 => {
        sign.submit("STORM WARNING", :urgent)
        news = "An urgent headline came during \"bridge\"."
      }
      260 => {
        sign.correct(bridge, "Harbour bridge reopens on Friday")
        news = "The day was corrected during \"reopens\"."
      }
      470 => {
        sign.withdraw(rain)
        news = "The weather was withdrawn during \"Rain\"."
      }
      else => {}
    }

    frame = sign.next_frame()
    if not is_live and n % sign.width() != 0 { continue }

    // In a live run, go back up over the last frame and its caption, and clear them.
    rewind = if is_live and n > 1 { "\u{1b}[5A\u{1b}[J" } else { "" }
    Console.print("{rewind}Frame {n}. {news}")
    draw(frame)
    if is_live { _ = Timer.sleep(25ms) }
  }

  0
}
