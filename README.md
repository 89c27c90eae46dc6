# ribbon

This Stet package simulates a ribbon of lamps that scrolls news around a building, so that a newsroom can
preview its moving sign. You submit, correct, rush and withdraw headlines. The package feeds them in a
proportional font through the panels' chained shift registers, lights one row at a time, and gives you
each frame. Urgent news cuts in between words, and a correction is never spliced into the old wording.

## A first sign
In your own project, run `stet add DIR news/ribbon`, where DIR is the path of this folder. Save this
program as sign.stet, and run it with `stet run sign.stet`:

```stet
import news/ribbon { Ribbon }

fn main() {
  var sign = Ribbon(panels: 3, panel_width: 32)
  story = sign.submit("Rain by noon")
  for _ in 0..5 { _ = sign.next_frame() }

  sign.submit("FIRE", :urgent)  // This cuts in after "Rain".
  sign.correct(story, "Sun by noon")
  for _ in 0..87 { _ = sign.next_frame() }
  Console.print("{sign.next_frame()}")
}
```
```text
...####.......#............................#####.###.####..#####..............###...............
...#...#............................#......#......#..#...#.#..........#......#...#..............
...#...#..##..#.###................###.....#......#..#...#.#.........###.....#.....#..#.###.....
...####.....#.#.#..#..............#####....####...#..####..####.....#####.....###..#..#.#..#....
...#.#....###.#.#..#...............###.....#......#..#.#...#.........###.........#.#..#.#..#....
...#..#..#..#.#.#..#................#......#......#..#..#..#..........#......#...#.#..#.#..#....
...#...#..###.#.#..#.....#.#.#.............#.....###.#...#.#####..............###...###.#..#....
................................................................................................
```

A diamond, called the *end mark*, follows each whole headline. Three dots and a diamond are the *break
mark*, which shows that a headline was broken off. The package has no clock, so call `next_frame` at your
own frame rate. Its only picture memory is a ring with one byte for each column of lamps, so keep the
frames that you want to see again.

For a longer story, build the demo in this folder with `stet build demo/main.stet -o tmp/demo`. `tmp/demo`
prints stills, and `tmp/demo --live` moves the sign in your terminal. Both need 76 columns.

## How headlines take turns
The *running order* is the queue of headlines for the sign. Each one is *urgent* or *routine*, and the
urgent ones are at the front. A new headline joins behind the others of its priority.

A *showing* is one trip of a headline onto the sign, from its first letter, and the headline is *on air*
while that showing is coming in at the right. If it goes out whole and uncorrected, it counts as *shown*,
and the headline goes to the back of the running order as a routine one. So headlines take turns until you
withdraw them, or they leave by their schedules.

A showing is *broken off* at the next word boundary if its headline is corrected or withdrawn, or if urgent
news is ahead of it in the running order. So new urgent news cuts into a routine headline, but waits for an
urgent one. A showing that's already in its last word always finishes, and whatever is already on the sign
scrolls off unchanged.

### Fresh starts
A headline that's broken off, or corrected while on air, usually doesn't go to the back. It gets a *fresh
start*, which is a new showing in its latest wording, as soon as any urgent news that's waiting has gone
out. Fresh starts are limited, so that a story that keeps changing can't keep the others off the sign.

- A routine headline gets one fresh start in each turn, whether it's corrected on air or broken off for
  urgent news. The second time, it goes to the back.
- An urgent headline, rushed or not, gets three, each behind the other urgent ones. The fourth time that a
  showing of it ends with its wording corrected, it becomes routine and goes to the back.

A headline that's always corrected before its last word ends never counts as shown. Nor does a routine one
that's longer than the gaps between urgent news, so don't rush a live score after every change.

## The calls
| Call | What it does |
|-|-|
| `Ribbon(panels, panel_width, frames_per_step = 1)` | It makes a dark sign, 8 lamps high. A panel is 1 to 64 lamps wide, and the picture moves one lamp every `frames_per_step` frames. |
| `submit(text, priority = :routine)` | It adds a headline, which is `:routine` or `:urgent`, and returns its id. |
| `correct(id, text)` | It replaces a wording. A headline that's off air keeps its priority and its place. |
| `rush(id)` | It makes a headline urgent, behind any that already are (see "Hurrying a correction"). |
| `withdraw(id)` | It removes a headline. |
| `headlines()`, `on_air()` | They return the running order, and the id of the headline on air. |
| `submit_scheduled(text, schedule, priority = :routine)` | It submits a headline that has a schedule (see "Schedules" for this and the next three rows). |
| `reschedule(id, schedule)`, `standing(id)` | They replace a headline's whole schedule, or read its schedule and how often it has been shown. |
| `held()` | It lists the headlines that are waiting for their embargoes, in the order of their release. |
| `take_reports()` | It hands over a report on each headline that has left by its schedule since the last such call. |
| `frames_begun()` | It says how many frames have begun. |
| `next_frame()`, `next_frame_into(edit frame)` | They finish a scan of the rows, and give you what the lamps showed. A `Frame` has `is_lit(x, row)` and `column(x)`, and prints as above. |
| `scan_row()`, `pulse()` | They run the sign for one row, or for one pulse of the shift registers. |
| `finished_frame()` | It returns the frame that has just been finished, from the pulse that lights its bottom row until the next pulse, however the sign was run. At any other time it returns none. It changes nothing. |
| `lit_row()`, `is_lit(x, row)`, `register(panel)` | They read the hardware at this instant. |

A blank headline, a character that the font lacks, or an unknown id makes a call fail and change nothing.
Each ribbon counts its ids from 1, so it may take another ribbon's id for one of its own, with no warning.

## Spaces and the font
The ends of a headline are trimmed, so text that's all white space is blank. Each run of white space inside
it is one word boundary, but a hyphen isn't one.

A no-break space (U+00A0, U+2007 or U+202F) joins two words into one, so "$5 billion" that's typed with
one is never broken off as "$5". A run of them is drawn as one ordinary space, and listed as one U+00A0,
but any other white space in the run makes it a word boundary. There's no limit on a joined word's
length, and urgent news, corrections and withdrawals all wait for its end.

The font, in parts/font.txt, has ASCII, most Western European and Turkish letters, and newsroom
punctuation. U+2010, U+2011 and U+2212 are drawn as "-", but listed and compared as typed. Soft hyphens
(U+00AD) and byte order marks (U+FEFF) are removed wherever they are, before any other tidying.

## Hurrying a correction
A correction to a headline that has just gone out waits for all the others to have their turns. To hurry
it, rush the headline:

```stet
sign.correct(story, "Sun by noon")
sign.rush(story)
```

It keeps its id, wording, schedule and count of times shown, and is then like any other urgent headline.
Any headline that can be corrected can be rushed. Rushing one that's already urgent does nothing, so it
can't hurry a correction to urgent news.

- If it's on air, that showing carries on, and later urgent news waits for it. Urgent news that was
  already waiting still cuts in, and the rushed headline starts again in its new place, without using a
  fresh start. If that showing's wording is corrected, before the rush or after it, it does use one, and
  starts again behind all the other urgent ones.
- If it's held by an embargo (see below), it still waits, and is then released as an urgent one. To
  release it sooner, reschedule it with embargo 0.

## Schedules
A schedule can hold a headline back until an *embargo*, remove it at an *expiry*, or limit it to a *run* of
so many showings. A headline's *tally* is how many times it has counted as shown in its latest wording.
Time is counted in frames, from 1, so work out a schedule's times from your frame rate:

```stet
import news/ribbon { Ribbon, Schedule }

fn main() {
  var sign = Ribbon(panels: 3, panel_width: 32)
  frame_rate = 40  // How many times a second you call next_frame.
  now = sign.frames_begun() + 1  // The frame that's about to begin.

  // Hold it for 90 seconds, and then show it twice. After 10 minutes it's too late to start.
  sign.submit_scheduled(
    "Rates cut to 4%",
    Schedule { embargo: now + 90 * frame_rate, expiry: now + 600 * frame_rate, run: 2 },
  )

  for _ in 0..120 * frame_rate { _ = sign.next_frame() }
  for report in sign.take_reports() {
    Console.print("{report.text}: {report.reason}, shown {report.tally} times")
  }
}
```
```text
Rates cut to 4%: finished, shown 2 times
```

| Optional part | What it does |
|-|-|
| `embargo` | The headline is held until this frame begins. It can be corrected, rushed or withdrawn, but affects nothing on the sign. Then it joins the running order, as if submitted at that moment. |
| `expiry` | It leaves as this frame begins. If it's on air, it leaves when that showing ends, whole or not. |
| `run` | It leaves when its tally reaches this number. A correction that changes the wording sets the tally to 0. |

A schedule is refused with a `BadSchedule` if its expiry has begun or isn't later than its embargo, if
its run isn't more than the tally, or if it would hold a headline that's already in the running order.
Rescheduling a held headline is also refused if it's given no embargo. To release one early, give it an
embargo that has begun, such as 0: `sign.reschedule(story, Schedule { embargo: 0, run: 2 })`.

Once a headline has left, its id is unknown. Its report is kept until you take it. A correction doesn't
put off an expiry, so check each report's `has_unseen_correction`. It's true just when the tally is 0 and
the wording was changed at some time after the headline first came on air.

## Speed
On one x86-64 core, bench/main.stet scans a frame of 32 panels of 32 lamps in 0.4 µs, and gives them
a single pulse in 8 ns. `correct` and `withdraw` search the running order, which takes about 30 µs
with 100,000 headlines. An urgent `submit` also takes longer as the order grows, and so does `rush`,
which takes about 90 µs at that size.

A frame in which nothing is released or leaves is as fast with 100,000 schedules waiting as with none.
An expiry costs about what a `withdraw` does, but many in one frame share a single pass over the running
order, so 100,000 take some 40 ms. Each release costs what its `submit` would, so releasing 100,000
urgent headlines ahead of 100,000 routine ones takes seconds.

## What's proved
These hold for `Ribbon`'s own calls, on a sign of any size and speed, with edits between any two
pulses. The claims are on its methods in ribbon.stet, and those about a run of calls are in proved.stet.

### About the headlines
- `submit` puts an urgent headline ahead of every routine one and behind earlier urgent ones, and a
  routine one at the back. `correct` and `withdraw` change no other headline in the running order. None of
  them touches what's on the sign, and a call that's refused changes nothing. A ribbon never gives out
  the same id twice.
- `rush` puts a routine headline ahead of every other routine one, and behind those that are already
  urgent. It loses none, and leaves the others' wordings, priorities and order as they were. It changes no
  wording, schedule or tally, and nothing on the sign. A held headline becomes urgent, and stays held.
  It fails just when the id is unknown, and then changes nothing.
- An urgent headline in the running order, rushed or not, stays urgent until it has gone out whole and
  uncorrected, has had a fourth corrected showing, or has left. Until then no routine headline starts a
  word. It's never still urgent when that fourth showing has ended.
- Only the first headline in the running order can start a word, and only in its latest wording.
- A headline is broken off only between words, and only if it's been corrected or withdrawn, or urgent
  news is waiting ahead of it. Every showing starts from the first character.
- A headline that's broken off, or corrected in its last word, keeps its place, with three exceptions. An
  expired one leaves. An urgent one that was corrected goes behind the other urgent ones, or the fourth
  time, to the back as a routine one. A routine one goes to the back the second time in a turn.
- Before a waiting urgent headline comes on air, no more showings start than there are headlines ahead
  of it, however often they're corrected. It also waits for any showing that's under way to stop.
- Before a waiting routine headline comes on air, each routine one ahead of it gets at most two routine
  showings, whatever ends them, and those behind it get none. There's no limit on its wait for urgent
  news, which includes rushed headlines.
- Each glyph comes onto the sign whole and in order. Whatever edits come during a showing, its columns
  spell the start of one wording, and all of it if it ends with an end mark.

### About schedules
- The count of frames rises by one with each frame's first pulse, and at no other time.
- No headline is on air before its embargo begins. No showing starts once its expiry has begun or its
  run is complete.
- A held headline is released only by an embargo that has begun: the one that it had, or one that
  rescheduling gives it.
- No expiry or run breaks a showing off, and nor does rescheduling, unless it releases urgent news.
- Off air, a headline is in the running order just while its schedule allows a showing. The clock
  removes one only if it has expired or completed its run.
- Every headline that leaves by its schedule is reported exactly once, and no other is reported.
- A tally rises by one just when a showing goes out whole and uncorrected. In the running order, a new
  wording sets it to 0.
- A schedule is refused in just the cases listed under "Schedules", and that changes nothing. Rescheduling
  keeps the tally, and leaves the running order alone unless it releases the headline.
- Releases and expiries leave the other headlines' wordings, priorities and order alone. The limits on
  waiting still hold, until the waiting headline itself expires.

### About the lamps
- The picture moves only at the start of a frame, by one column, once every `frames_per_step` frames.
  So each column visits every lamp in turn, and crosses each seam exactly once.
- A pulse moves each dot in the registers one lamp to the left, across a seam if it's at one. The lamps
  change only when a row is complete, and then show that row of the picture, with the other rows dark.
  That's so whether the row came by `pulse`, `scan_row` or `next_frame`.
- A frame from `next_frame`, `next_frame_into` or `finished_frame` is that same picture, whether you read
  it by lamps or by columns, or print it. So it's what the lamps showed, and no letter tears. That
  includes rows that were lit before the call, and a reused frame from any other sign.
- `finished_frame` has a frame just when the latest pulse lit the bottom row, whichever call gave that
  pulse. An edit makes no difference to it.

No index, shift or sum in the package's own code can go wrong, apart from a 64-bit count overflowing.

## What's only tested
The proofs start from a headline's tidied text and from the font's glyphs, and take both as given. They
assume the claims of Stet's standard library, and say nothing about time or memory. The limits on waiting
only get a headline on air, and don't promise that it goes out whole. These are only tested:
- That no call panics because the package has lost track of a headline, as it releases, expires, counts
  or lists one. That's checked at run time, and the proofs say nothing about a call that panics.
- Which texts are accepted, and how they're tidied: which runs of white space are word boundaries and
  which join two words, and that a word loses nothing but soft hyphens and byte order marks
  (parts/wording.tests). It's proved only that the font can draw every text that's accepted, and that a
  headline is broken off only after an ordinary space in its tidied text, so never at a U+00A0 that
  `headlines` lists.
- That each glyph looks like its character. tests/specimen.txt shows them all, and was proofread by eye.
- That a held headline is released in its latest wording, and as an urgent one just if it was submitted
  as urgent or rushed.
- What `held` lists, and the order among headlines that are released together.
- What each report says apart from its id, including whether a correction went unseen, and the order of
  the reports.
- Which failure a refused call gives, its message, and `==` on frames.

The whole package is also compared with a plain sign that moves every dot on every pulse
(tests/model.tests), and tests/street.tests reads frames back into words, and looks for splices and
stale wording. tests/schedules.tests checks what the sign reads under each kind of schedule,
tests/rush.tests after a rush, and tests/fresh_starts.tests as fresh starts run out.

A panel count, panel width, speed, panel number or lamp position that's out of range is checked at run
time, and panics.
