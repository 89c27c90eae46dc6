// The calls that the claims range over, and the helpers that make them.

part of proved

// Everything that a caller can do to a ribbon.
pub type Call =
  | submit(Text, Priority)
  | submit_scheduled(Text, Schedule, Priority)
  | reschedule(HeadlineId, Schedule)
  | take_reports
  | correct(HeadlineId, Text)
  | rush(HeadlineId)
  | withdraw(HeadlineId)
  | pulse
  | scan_row
  | next_frame

spec fn Call.runs_clock(self) -> Bool { self is :pulse | :scan_row | :next_frame }

// Whether it corrects or withdraws this headline.
spec fn Call.edits(self, id: HeadlineId) -> Bool {
  self == :withdraw(id) or (self is :correct(named, _) and named == id)
}

// Makes any call, ignores its answer, and claims nothing.
fn make_call(edit sign: Ribbon, call: Call) {
  match call {
    :submit(text, priority) => _ = sign.submit(text, priority) catch _ {}
    :submit_scheduled(text, schedule, priority) => _ = sign.submit_scheduled(
      text, schedule, priority,
    ) catch _ {}
    :reschedule(id, schedule) => sign.reschedule(id, schedule) catch _ {}
    :take_reports => _ = sign.take_reports()
    :correct(id, text) => sign.correct(id, text) catch _ {}
    :rush(id) => sign.rush(id) catch _ {}
    :withdraw(id) => sign.withdraw(id) catch _ {}
    :pulse => sign.pulse()
    :scan_row => sign.scan_row()
    :next_frame => _ = sign.next_frame()
  }
}

// Makes a call that doesn't run the clock, and tells the prover once what all those have in common.
fn make_edit(edit sign: Ribbon, call: Call) {
  proved require not call.runs_clock()
  claim if call is :rush(id) {
    sign.playlist().has_rushed(id, (old sign).playlist())
  } else {
    sign.playlist().is_edit_of((old sign).playlist())
  }

  claim every id: HeadlineId {
    if (old sign).playlist().has(id) and call != :withdraw(id) { sign.playlist().has(id) }
  }

  claim sign.frames_begun() == (old sign).frames_begun()
  claim if (old sign).playlist().is_current()
      and (old sign).on_air() is some(id)
      and not call.edits(id) {
    sign.playlist().is_current()
  }

  make_call(edit sign, call)
  prove every id: HeadlineId {
    if (old sign).playlist().has(id) and call != :withdraw(id) {
      sign.scheduler.standing_of(id) is some(standing)
        and not is_embargoed(standing, sign.frames_begun())
    }
  }

  proof if call is :rush(rushed) and (old sign).playlist().is_current() {
    playlist.rushing_keeps_current((old sign).playlist(), sign.playlist(), rushed)
  } else if call is not :correct(_, _)
      and (old sign).playlist().is_current()
      and (old sign).on_air() is some(id)
      and not call.edits(id) {
    playlist.kept_turns_keep_current((old sign).playlist(), sign.playlist())
  }
}

// Does the same for the calls that do run it.
fn make_clock_call(edit sign: Ribbon, call: Call) {
  proved require call.runs_clock()
  claim sign.has_run_from(old sign)

  make_call(edit sign, call)
}
