// Times the ribbon. Build it with optimization to get useful numbers.

import ribbon { Ribbon, Schedule }

const headline = "Central bank holds rates at 4.25% as inflation cools"

fn nanoseconds_each(time: Duration, count: Int) -> Text {
  (F64(time.micros()) * 1000.0 / F64(count)).to_fixed(1)
}

// None of the schedules comes due. Half of them are held, and the rest take turns.
fn time_sign(panels: Int, panel_width: Int, schedules: Int = 0) {
  var sign = Ribbon(panels, panel_width)
  sign.submit(headline)
  for n in 0..schedules {
    far_off = 1_000_000_000 + n
    embargo = if n % 2 == 0 { far_off } else { none }
    sign.submit_scheduled(headline, Schedule { embargo, expiry: far_off + 1, run: far_off })
  }

  var frame = sign.next_frame(), frames = 0, pulses = 0, lit = 0
  start = Clock.monotonic()
  while Clock.monotonic() - start < 500ms {
    for _ in 0..200 { sign.next_frame_into(edit frame) }
    lit += frame.column(frame.width() - 1).count_ones()
    frames += 200
  }

  middle = Clock.monotonic()
  while Clock.monotonic() - middle < 500ms {
    for _ in 0..10_000 { sign.pulse() }
    lit += sign.register(0).count_ones()
    pulses += 10_000
  }

  a_pulse = nanoseconds_each(Clock.monotonic() - middle, pulses)
  a_frame = nanoseconds_each(middle - start, frames)
  Console.print(
    "{panels} panels of {panel_width}, {schedules} schedules: "
      + "{a_frame} ns a frame, {a_pulse} ns a pulse ({lit} lit)"
  )
}

fn time_newsroom(count: Int) {
  var sign = Ribbon(1, 8)
  start = Clock.monotonic()
  ids = List.filled_by(
    count,
    n => sign.submit(headline, if n % 10 == 0 { :urgent } else { :routine }),
  )
  submitted = Clock.monotonic()
  for id in reverse ids { sign.correct(id, "Central bank cuts rates") }
  corrected = Clock.monotonic()
  for id in reverse ids { sign.withdraw(id) }
  Console.print(
    "{count} headlines: {nanoseconds_each(submitted - start, count)} ns to submit one, "
      + "{nanoseconds_each(corrected - submitted, count)} to correct it, "
      + "{nanoseconds_each(Clock.monotonic() - corrected, count)} to withdraw it"
  )
}

// Each rush takes the headline that's at the very back.
fn time_rushes(count: Int) {
  var sign = Ribbon(1, 8)
  ids = List.filled_by(count, _ => sign.submit(headline))
  start = Clock.monotonic()
  for id in reverse ids { sign.rush(id) }
  Console.print(
    "{count} headlines: {nanoseconds_each(Clock.monotonic() - start, count)} ns to rush one"
  )
}

// The headlines are released over `frames` frames, and expire over as many, in a scattered order.
fn time_schedules(count: Int, frames: Int) {
  var sign = Ribbon(1, 8), frame = sign.next_frame()
  for n in 0..count {
    schedule = Schedule { embargo: 2 + n % frames, expiry: 2 + frames + n * 7919 % frames }
    sign.submit_scheduled(headline, schedule, if n % 10 == 0 { :urgent } else { :routine })
  }

  start = Clock.monotonic()
  for _ in 0..frames { sign.next_frame_into(edit frame) }
  released = Clock.monotonic()
  for _ in 0..frames { sign.next_frame_into(edit frame) }
  Console.print(
    "{count} headlines over {frames} frames: {nanoseconds_each(released - start, count)} ns to "
      + "release one, {nanoseconds_each(Clock.monotonic() - released, count)} for it to expire"
  )
}

fn main() {
  for (panels, panel_width) in [(4, 32), (32, 32), (128, 8), (16, 64), (256, 64)] {
    time_sign(panels, panel_width)
  }

  time_sign(32, 32, schedules: 100_000)
  for count in [1000, 100_000] { time_newsroom(count) }
  for count in [1000, 100_000] { time_rushes(count) }
  for frames in [1, 4000, 100_000] { time_schedules(100_000, frames) }
}
