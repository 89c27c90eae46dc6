# Notes

## Open questions about the spec
None.

## Rules that must always hold
1. An urgent headline cuts in at the next word boundary: never inside a word, and never a word late.
   It waits only for the urgent ones ahead of it, and for one showing of each.
2. An interrupted headline isn't lost. It restarts from its beginning, unless its expiry has begun.
3. Nobody reads a mix of two wordings. A correction is never spliced into the old one.
4. Once a headline is corrected or withdrawn, no new word of the old wording comes onto the sign.
5. Letters never tear. All the rows of a frame show the same picture.
6. Each column crosses each panel seam exactly once. None is dropped or doubled.
7. A frame that's read back, by any call, is what the lamps showed.
8. A waiting routine headline waits for at most two routine showings of each one ahead of it, whatever
   ends them.
9. No headline is ever broken off at a no-break space that joins two words.
10. No column of a headline comes onto the sign before its embargo frame begins.
11. No showing starts once its headline's expiry has begun or its run is complete, and neither of those
    ever breaks a showing off.
12. Every headline that leaves by its schedule is reported exactly once.
13. While it's urgent, a rushed headline in the running order never waits for a routine one's turn.
14. Rushing a headline loses none, and leaves the others' wordings, priorities and order as they were.
15. Rescheduling releases a held headline only when it's given an embargo that has begun.
16. No headline stays urgent after four corrected showings, unless it's then rushed again.

## Other rules that a user would notice
- Headlines take turns until they're withdrawn, or leave by their schedules. An urgent one is urgent
  until it has gone out whole once or run out of fresh starts, and then takes turns with the others.
- Urgent headlines go out in the order they came or were rushed, but one that's corrected on air starts
  again behind the other urgent ones, so its correction waits for them. That includes one that's rushed
  during that showing, before the correction or after it, and whether or not it was already urgent.
- One urgent headline never cuts into another, unless it was already waiting when the other was rushed
  on air. The rushed one then restarts in its new place.
- A showing that's under way when its headline is rushed is its urgent one. If that goes out whole and
  uncorrected, the headline joins the back as a routine one, even if other urgent news is waiting.
- Rushing isn't a correction. It keeps the id, the wording, the schedule and the tally, so it doesn't
  lift an embargo, or rescue an expired headline on air. Rushing one that's already urgent does nothing.
- A correction doesn't wait for the old wording to finish, but only for its next word boundary.
- A correction to a headline that has just gone out waits a whole lap, even if the wrong wording is
  still crossing the sign. To hurry it, rush it.
- A headline that has left can't be corrected, even while it's still crossing the sign.
- A new routine headline joins the back of the running order, as does one that has just gone out whole.
- An interrupted headline restarts as soon as no urgent one is waiting, unless its turn has ended.
- A routine headline gets one fresh start in each turn. The first time that a showing of it is broken off
  for urgent news, or ends with its wording corrected (even in its last word), or both, it keeps its place.
  The second time, it goes to the back in its latest wording. Going to the back, for any reason, clears
  the count, and so does being rushed.
- An urgent headline gets three fresh starts. A showing counts if it ends corrected and the headline is
  urgent by then, even if the correction came before the rush. Being broken off only for other urgent
  news doesn't count. Becoming urgent clears the count, as does going to the back.
- Several corrections during one showing count once, even if the last puts the old wording back. One
  that comes off air doesn't count.
- A headline that's in its last word finishes, even if an urgent one has come. It counts as shown
  unless it was corrected.
- A word has begun once its first column is on the sign, which counts from the first pulse of the frame
  that shows it. What's already on the sign always scrolls off unchanged.
- A headline that's corrected off air keeps its urgency and its place, and waits for its turn.
- A correction to the same wording does nothing.
- A run of nothing but no-break spaces (U+00A0, U+2007 and U+202F) between two words joins them into one,
  for urgent news, corrections and withdrawals alike. Any other run of white space is one word boundary,
  and a hyphen isn't one. The ends are trimmed, and text that's all white space is blank.
- Changing a space into a no-break one is a correction. Changing one no-break space for another isn't.
- Text may imitate the break mark. A headline whose last word is "…" or "..." ends with three dots and
  a diamond, just as one that was broken off does.
- Each ribbon counts its ids from 1, so an id from another ribbon corrects or withdraws whichever
  headline has that number, with no warning.
- Two frames are `==` only if their signs have the same panels, even when the same lamps are lit.
- With no headlines, the sign scrolls dark.
- If `next_frame` is called partway through a scan, it finishes that frame, and reads the rows that
  were already lit from the ring.
- A frame begins with its first pulse, whether or not the picture moves, and what's due in it happens
  before the picture moves. Frame 0 and earlier have always begun.
- Headlines that are released together join in order of id. One whose embargo has begun joins at once,
  whether it's submitted or rescheduled. A released one keeps its embargo in its schedule.
- An expired headline that's still on air can be corrected, rushed, withdrawn, or rescued by rescheduling.
  If it's corrected, it leaves without showing the new wording, which is the one that's reported.
- A showing ends as the first column of its end mark or break mark comes in. That's when a tally rises.
- Rescheduling isn't a correction. It keeps the tally, the priority, the place and any showing under way,
  and drops any part of the old schedule that the new one leaves out.
- If a call could be refused for several reasons, a bad wording or an unknown id comes first, and then
  those in README.md, in that order.
- Reports come in the order that headlines left, and by id for those that expire off air together. One
  whose run is complete is finished, even if it has also expired. A withdrawn one isn't reported.
- A correction is reported as unseen even if part of it went out, or a later one put the old wording back.
