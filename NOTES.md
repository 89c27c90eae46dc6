# Notes

## Open questions about the spec
None.

## Rules that must always hold
1. An urgent headline cuts in at the next word boundary: never inside a word, and never a word late.
   It waits only for the urgent ones ahead of it, and for one showing of each. So while it's urgent, a
   rushed headline in the running order never waits for a routine one's turn.
2. An interrupted headline isn't lost. It starts again from its beginning, unless its expiry has begun.
3. Nobody reads a mix of two wordings. A correction is never spliced into the old one, and once a headline
   is corrected or withdrawn, no new word of the old wording comes onto the sign.
4. No headline is ever broken off at a no-break space that joins two words.
5. A waiting routine headline waits for at most two routine showings of each one ahead of it, whatever
   ends them.
6. No headline stays urgent after four corrected showings, unless it's then rushed again.
7. Rushing a headline loses none, and leaves the others' wordings, priorities and order as they were.
8. No column of a headline comes onto the sign before its embargo frame begins, and rescheduling releases a
   held one only when it's given an embargo that has begun.
9. No showing starts once its headline's expiry has begun or its run is complete, and neither of those
   ever breaks a showing off.
10. Every headline that leaves by its schedule is reported exactly once.
11. Letters never tear. All the rows of a frame show the same picture, and a frame that's read back, by any
    call, is what the lamps showed.
12. Each column crosses each panel seam exactly once. None is dropped or doubled.

## Other rules that a user would notice
- A word has begun once its first column is on the sign, which counts from the first pulse of the frame
  that shows it. A showing ends, and a tally rises, as the first column of its end mark or break mark comes
  in. So a headline that has left can't be corrected, even while it's still crossing the sign.
- A showing uses one fresh start at most, even if it's both corrected and broken off for urgent news, or its
  last correction puts the old wording back. A correction that comes off air uses none. The count is
  cleared when a headline becomes urgent, or goes to the back for any reason.
- A showing that's under way when its headline is rushed is its urgent one. If that goes out whole and
  uncorrected, the headline joins the back as a routine one, even if other urgent news is waiting.
- A correction to the same tidied wording does nothing. So changing a space into a no-break one is a
  correction, but changing one no-break space for another isn't.
- Text may imitate the break mark. A headline whose last word is "…" or "..." ends with three dots and
  a diamond, just as one that was broken off does.
- With no headlines, the sign scrolls dark.
- Two frames are `==` only if their signs have the same panels, even when the same lamps are lit.
- What's due in a frame happens at its first pulse, before the picture moves. Frame 0 and earlier have
  always begun.
- Headlines that are released together join in order of id. One whose embargo has begun joins at once,
  whether it's submitted or rescheduled. A released one keeps its embargo in its schedule.
- An expired headline that's still on air can be corrected, rushed or withdrawn, but only rescheduling
  rescues it. If it's corrected, it leaves without showing the new wording, which is the one that's
  reported.
- If a call could be refused for several reasons, a bad wording or an unknown id comes first, and then
  those in README.md, in that order.
- Reports come in the order that headlines left, and by id for those that expire off air together. One
  whose run is complete is finished, even if it has also expired. A correction is reported as unseen even
  if part of it went out, or a later one put the old wording back.
