# Notes

## Open questions about the spec
- **May one urgent headline cut into another?** Here it may not. Urgent headlines go out whole, in
  the order they came, since otherwise a burst of them would leave none readable.
- **Should a correction wait for the old wording to finish?** Here it doesn't. A wording that's known
  to be wrong stops at the next word boundary, and the new one starts from its beginning.
- **How often is a headline shown?** Here headlines take turns until they're withdrawn. An urgent one
  is urgent until it has gone out whole once, and then takes turns with the others.

## Rules that must always hold
1. An urgent headline cuts in at the next word boundary: never inside a word, and never a word late.
2. An interrupted headline isn't lost. It restarts from its beginning.
3. Nobody reads a mix of two wordings. A correction is never spliced into the old one.
4. Once a headline is corrected or withdrawn, no new word of the old wording comes onto the sign.
5. Letters never tear. All the rows of a frame show the same picture.
6. Each column crosses each panel seam exactly once. None is dropped or doubled.
7. A frame that's read back is what the lamps showed.
