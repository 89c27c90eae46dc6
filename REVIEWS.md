# Reviews

The owner has settled every question below, so none is open. Each review describes the package as it was
then, and README.md and NOTES.md say what holds today.

## 2027-01-08, at fd951c8 (after rushing was added)
No bug was found.

### What was tried
All of it went through a separate project that added the package as README.md says.
- 6,000 random runs of 150 steps, against a new model of the tickets and NOTES.md. They mixed every
  edit with pulses, rows and frames, on panels of 1 to 64 lamps at three speeds. They had many edits to
  the headline on air, unknown ids, tied embargoes and expiries, dozens of expiries in one frame, and
  the largest and smallest Ints in schedules. No frame, list, tally, report or refusal differed.
- Every Unicode character from U+0003 on, between two letters. Each was drawn, tidied or refused as
  described. No two characters have the same glyph, apart from the spaces.
- A 10 MB headline, 400,000 combining marks, a sign a million lamps wide, and the slowest speed. Each
  took under a second.
- 100,000 headlines. Rushing them all took 16 s, expiring them a few at a time took up to 9 s, and
  releasing 100,000 urgent ones ahead of them held one frame for 10 s. README.md warns of these costs.
- README.md's two programs, which print what it shows, the demo's stills and the benchmark.

### Put to the owner
The owner had 1, 2 and 5 mended, and kept 3 and 4 as built.

Each of these follows the written rules, but could hurt a user. The worst is first. ◆ is the end mark,
/ is the break mark, and the sign moves every frame.

1. **One rush lets a live score hold the sign again.** Submit "Votes counted so far 0" and "Rain by
   noon", and correct the count every 40 frames. In 12,000 frames "Rain by noon" goes out whole 59
   times. Rush the count once, or after each correction as README.md suggests, and "Rain by noon" never
   comes on. The sign reads `Votes counted /Votes counted /Votes counted /Votes /…`, and never gets to
   the number. Should a rushed headline that keeps being corrected lose its urgency?
2. **A correction can be accepted and rushed, and never be shown.** Submit "Mayor guilty of fraud" with
   expiry 50, and "Rain". After 40 frames, correct the first to "Mayor cleared of fraud", and rush it.
   Both calls succeed, but the sign reads `Mayor guilty /Rain◆Rain◆`. The report has the new wording,
   expired, with tally 0, and doesn't say that the old one was seen. Should a correction get one showing?
3. **A headline's last showing can't be corrected while it's still crossing the sign.** Submit "Mayor
   guilty" with a run of 1. After 60 frames its end mark has begun, so `correct` and `rush` fail as an
   unknown id. The desk is told, and has to submit the correction as a new headline.
4. **A held headline that's rushed still waits for routine ones.** Submit "Rain", and "FIRE" with embargo
   100, and rush "FIRE". The call succeeds, and the sign reads `Rain◆Rain◆Rain◆Rain◆FIRE◆`. Rules 10 and
   13 in NOTES.md disagree here, which is its open question. Keeping the embargo seems the safer choice.
5. **One character that the font lacks keeps a story off the sign.** "−3°C" with a true minus sign,
   "Covid‑19" with a no-break hyphen, "«Oui»", "Erdoğan", "Škoda", and text with a soft hyphen or a byte
   order mark are all refused. The failure names the character. Should the font have more?

These were tried too, and are as the owner has already settled them:
- A withdrawn headline whose words are joined by no-break spaces goes on to the end of them, as in
  `Mayor found guilty of fraud /`, and urgent news waits for it.
- "And then …" ends just as a headline that was broken off does.
- An id from one ribbon corrects another's headline with no warning, and now rushes it too.

## 2027-01-08, at d675c6b (a second look, where the first didn't go)
No bug was found.

### What was tried
Apart from the demo, all of it went through a separate project that added the package.
- 2.4 million random calls against another new model, with up to 3,000 headlines at once, on signs of up
  to 17 panels. They also read the registers and lamps partway through a row, and copied the ribbon and
  went back to the copy. No answer or refusal message differed.
- The same calls in seven builds: development, plain, smallest, without AVX-512, release, JavaScript and
  Wasm. All gave the same answers.
- Thirty days at 40 frames a second, with 518,400 scheduled stories, corrections, rushes and withdrawals.
  It took 11 s, and the peak memory was about that of one day. Never taking the reports cost 25 MB more.
- Eight tasks that each edited and ran copies of one ribbon. None affected another, or the original.
- 100,000 expiries at 20, 21 and 100 a frame, which took 2.3 s at most. Correcting, rescheduling, rushing
  and withdrawing 100,000 held headlines took 25 ms.
- Every text of up to three characters, for two that light the same lamps. Only runs of quotation marks
  or of dots do, such as `''` and `"`. Sending a wording again with its accents decomposed isn't a
  correction, which is right.
- The demo's `--live` in a real terminal of 76 columns, at the top and the bottom, and stopped by Ctrl-C.

### Put to the owner
The owner had 1, 2 and the missing "Ÿ" mended, and kept 3 as built.

These are besides the five above. Each follows the written rules, but could hurt a user. The worst is
first, and the marks and speed are as above.

1. **Frequent urgent news can keep a routine headline off the sign for good.** Submit "Central bank holds
   rates at 4.25% as inflation cools" and "Rain by noon". Every 200 frames, submit urgent "Goal" with a
   run of 1, or rush a third headline, "Goal". The sign repeats `Central bank holds rates at 4.25% /Goal◆`.
   In 12,000 frames the first never goes out whole, and "Rain by noon" never comes on, though urgent news
   fills only a small part of the sign. With a rush every 400 frames, both go out 30 times. Should a
   headline that urgent news keeps breaking off go to the back?
2. **Changing only a held headline's run breaks its embargo.** Submit "Rates cut" with embargo 3600.
   After 10 frames, reschedule it with `Schedule { run: 2 }`. The call succeeds, the story goes out at
   once, and it can't be held again. The ticket on schedules asked for this, but it's an easy slip.
   Should releasing a story early have to be asked for?
3. **Rushing doesn't hurry a correction to urgent news.** Submit "Fire on floor 3" and "Roads shut across
   the city", both urgent. After 60 frames, correct the first to "Fire on floor 5", and rush it. Both
   calls succeed, and the sign reads `Fire on floor /Roads shut across the city◆Fire on floor 5◆`.
   Should a rush put it back in front?

The font also has "ÿ" but not "Ÿ", so "L’HAŸ-LES-ROSES" is refused. That belongs with the fifth gap above.
