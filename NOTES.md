# Notes

## Open questions about the spec
- **May one urgent headline cut into another?** Here it may not. Urgent headlines go out whole, in
  the order they came, since otherwise a burst of them would leave none readable. But one that's
  corrected on air starts again behind the others, so its correction waits for them.
- **Should a correction wait for the old wording to finish?** Here it doesn't. A wording that's known
  to be wrong stops at the next word boundary, and the new one starts from its beginning.
- **How often is a headline shown?** Here headlines take turns until they're withdrawn. An urgent one
  is urgent until it has gone out whole once, and then takes turns with the others.

## Rules that must always hold
1. An urgent headline cuts in at the next word boundary: never inside a word, and never a word late.
   It waits only for the urgent ones ahead of it, and for one showing of each.
2. An interrupted headline isn't lost. It restarts from its beginning.
3. Nobody reads a mix of two wordings. A correction is never spliced into the old one.
4. Once a headline is corrected or withdrawn, no new word of the old wording comes onto the sign.
5. Letters never tear. All the rows of a frame show the same picture.
6. Each column crosses each panel seam exactly once. None is dropped or doubled.
7. A frame that's read back is what the lamps showed.

## Other rules that a user would notice
- A new routine headline joins the back of the running order, as does one that has just gone out whole.
- An interrupted headline restarts as soon as no urgent one is waiting.
- A headline that's in its last word finishes, and counts as shown, even if an urgent one has come.
- A word has begun once its first column is on the sign, which counts from the first pulse of the frame
  that shows it. What's already on the sign always scrolls off unchanged.
- A headline whose last word is "…" or "..." ends with three dots and a diamond, just as one that was
  broken off does.
- A corrected headline keeps its urgency. If it isn't on air, it keeps its place and waits for its turn.
- A correction to the same wording does nothing.
- Any run of white space, even a no-break space, is one word boundary. A hyphen isn't one.
- With no headlines, the sign scrolls dark.
- If `next_frame` is called partway through a scan, it finishes that frame, and reads the rows that
  were already lit from the ring.
