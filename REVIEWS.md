# Reviews

## 2027-01-08, at fd951c8 (after rushing was added)
No bug was found.

### What was tried
All of it went through a separate project that added the package as README.md says.
- 6,000 random runs of 150 steps, against a new model of the tickets and NOTES.md. They mixed every
  edit with pulses, rows and frames, on panels of 1 to 64 lamps at three speeds. They had many edits to
  the headline on air, unknown ids, tied embargoes and expiries, dozens of expiries in one frame, and
  the largest and smallest Ints in schedules. No frame, list, tally, report or refusal differed.
- Every Unicode character from U+0003 on, between two letters. Each was drawn, tidied or refused as
  described. No two characters have the same glyph, apart from the spaces.
- A 10 MB headline, 400,000 combining marks, a sign a million lamps wide, and the slowest speed. Each
  took under a second.
- 100,000 headlines. Rushing them all took 16 s, expiring them a few at a time took up to 9 s, and
  releasing 100,000 urgent ones ahead of them held one frame for 10 s. README.md warns of these costs.
- README.md's two programs, which print what it shows, the demo's stills and the benchmark.

### For the owner to decide
Each of these follows the written rules, but could hurt a user. The worst is first. ◆ is the end mark,
/ is the break mark, and the sign moves every frame.

1. **One rush lets a live score hold the sign again.** Submit "Votes counted so far 0" and "Rain by
   noon", and correct the count every 40 frames. In 12,000 frames "Rain by noon" goes out whole 59
   times. Rush the count once, or after each correction as README.md suggests, and "Rain by noon" never
   comes on. The sign reads `Votes counted /Votes counted /Votes counted /Votes /…`, and never gets to
   the number. Should a rushed headline that keeps being corrected lose its urgency?
2. **A correction can be accepted and rushed, and never be shown.** Submit "Mayor guilty of fraud" with
   expiry 50, and "Rain". After 40 frames, correct the first to "Mayor cleared of fraud", and rush it.
   Both calls succeed, but the sign reads `Mayor guilty /Rain◆Rain◆`. The report has the new wording,
   expired, with tally 0, and doesn't say that the old one was seen. Should a correction get one showing?
3. **A headline's last showing can't be corrected while it's still crossing the sign.** Submit "Mayor
   guilty" with a run of 1. After 60 frames its end mark has begun, so `correct` and `rush` fail as an
   unknown id. The desk is told, and has to submit the correction as a new headline.
4. **A held headline that's rushed still waits for routine ones.** Submit "Rain", and "FIRE" with embargo
   100, and rush "FIRE". The call succeeds, and the sign reads `Rain◆Rain◆Rain◆Rain◆FIRE◆`. Rules 10 and
   13 in NOTES.md disagree here, which is its open question. Keeping the embargo seems the safer choice.
5. **One character that the font lacks keeps a story off the sign.** "−3°C" with a true minus sign,
   "Covid‑19" with a no-break hyphen, "«Oui»", "Erdoğan", "Škoda", and text with a soft hyphen or a byte
   order mark are all refused. The failure names the character. Should the font have more?

These were tried too, and are as the owner has already settled them:
- A withdrawn headline whose words are joined by no-break spaces goes on to the end of them, as in
  `Mayor found guilty of fraud /`, and urgent news waits for it.
- "And then …" ends just as a headline that was broken off does.
- An id from one ribbon corrects another's headline with no warning, and now rushes it too.
