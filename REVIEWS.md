# Reviews

## 2027-01-07, after `retire` and `resume`
**No bug found.** What was tried, on the built program:
- 1,800 random commands, against a model written from README.md and NOTES.md. Visits, deadlines,
  flags, changed dates, trips, sheets and exit codes all agreed. The readings sat at the edges of
  0.005 in and 180 days, with late rows, replacements, voids, retired spots and leap-day seasons.
- 15,000 files with stray quotes and all their columns. Each was added whole or refused.
- Odd numbers, dates, names, reasons, line ends and time zones, and the calendar's first and last
  days.
- A history that was cut short, empty, had a spot twice or was reached through a link, and a sheet
  piped back into `add`. A symbolic link is followed. A hard link keeps the old history.
- 60 `add`s at once, a failed write, and a kill partway through. No reading was lost.
- Two million daily readings, which `add` took in about three seconds.

### For the owner to decide
These follow README.md or NOTES.md, or are gaps that they name, but each could hurt someone. The
worst come first. Spots have a minimum of 0.250, a margin of 0.050 and a 60-month interval, and today
is 2027-01-07. The exit code was 0, except where it's given.

1. **A level reading extends a deadline,** though SPEC.md says that apparent thickening never does.
   After 0.305 on 2026-01-05, adding 0.310 on 2026-12-20 moves the visit from 2027-01-05 to
   2031-12-20. The wall has 0.005 in to spare, no rate is known, and nothing is suspicious. Should a
   spot so near its margin get the whole interval?
2. **A stray quote can still lose a reading, if a line lacks a column.** Under the header
   `spot,date,thickness,note`, the lines `A,2027-01-05,0.400,"ice` and `B,2027-01-05,0.240"` give
   "Added 1 reading." B is below its minimum, and isn't mentioned. Should every row that spans lines
   be refused?
3. **A mistaken `replaced` mark clears a flag, sometimes with no warning.** After 0.298 (INSIDE
   MARGIN), a marked 0.304 on 2027-01-05 gives a visit on 2028-01-05, and isn't suspicious. Nor is a
   marked 6.1, in millimeters, after 0.240. Even a marked reading that's thinner than the old pipe
   gains time, though it's listed as suspicious: after 0.500, 0.420 and 0.340 on January 5 of 2024
   to 2026, a marked 0.305 on 2026-12-05 moves the visit from 2026-07-06 to 2027-12-05.
4. **A missing mark can hide a wall that's below its minimum.** A marked 0.500 and an unmarked 0.240,
   both on 2027-01-05, give a visit on 2028-01-05. The 0.240 is only listed as suspicious, which is
   right if it was of the old pipe. Should it need attention until someone says so?
5. **A retired spot's sudden loss goes unreported.** Retire a spot that read 0.500 in 2020 and on
   2026-01-05, and add 0.301 on 2026-07-05. `add` says "No dates changed." and `status` has no
   warning, though at 401.6 mils/yr the wall would be below its minimum by now. With 0.420 on
   2027-01-05 instead, even `resume` says only "No dates changed.", though the visit has come years
   forward. The other way about, a retired spot that reads 0.290 gives exit code 3 on every run,
   against the ticket, and no crew is sent. That's the open question in NOTES.md.
6. **A fast loss above an old low reading sets no date if it took under 180 days.** 0.345 in 2015,
   0.400 on 2026-10-05 and 0.340 on 2027-01-05 give a visit on 2032-01-05. If the 0.345 was the wrong
   one, the margin is reached in March 2027.
7. **A reading that's said to gain no time can gain three years,** if its day already had a thicker
   one. After 0.345, 0.400 and 0.348 on January 5 of 2025 to 2027, add 0.360 on 2026-01-05. The
   report says "thicker than 0.345 in on 2025-01-05, so it gains no time", and then moves the visit
   from 2027-11-16 to 2030-10-04. The date follows from the day's thinnest reading, but the words
   mislead.
8. **A reading from the future counts as a visit made.** After 0.400 in 2020 and 2021, the spot is
   OVERDUE. Add 0.400 on 2029-01-05 with that date as `--today`, and a plain `status` shows a visit in
   2034, with no warning.
9. **A spreadsheet can move a reading to another spot.** A sheet has mileposts `1.1` and `1.10` bare.
   If both come back as `1.1`, both readings go to that spot, and a thin one flags the wrong place.
10. **A first reading in millimeters is taken as inches.** 6.3 mm is below the minimum, but gives a
    visit in 12 months, and isn't suspicious.

## 2027-01-07, a second look where the first didn't go
**No bug found.** What was tried, on the built program:
- 4,100 random commands, against a model of what the first one left out: each report's suspicious
  readings, the printed rates, "Set by", Measured, "Not measured" and the counts. All agreed.
- The same commands on the build from just before `retire`. Its reports and exit codes were the same,
  and its histories open with the same `status`. That build refuses a history with a retired spot,
  and loses nothing. A history from the first version opens too.
- Other JSON, a CSV file, a history written twice over, a folder and a named pipe given as the
  history to change, and swapped arguments. Each was refused and left as it was.
- A dangling link, input from a pipe, and a full or closed output. The last two give exit code 1,
  though the change was saved. The history keeps its mode and owner.
- Bad UTF-8, an inch mark in a note and a Ctrl-Z byte, which are refused, and spots named `-5`,
  `--today` and `help`, which work.
- 40 `spots` at once starting one history, half through a link, and then `add`, `retire` and `void`
  at once. Nothing was lost.
- Half a million readings that fall steadily after a wrong low first one. They took 1 to 3 seconds
  for up to an inch of loss, and 21 for an unreal 9 inches. 500 voids among half a million
  readings, half a million bad rows, 5,000 trips and 16,384 columns each took under three seconds.

### More for the owner to decide
These too follow README.md or NOTES.md, but could hurt someone. The worst come first, and the limits,
date and exit code are as above.

11. **One old, low reading can slow the long-term rate, and put off a visit by years.** 0.450 on
    2020-01-05, 0.330 on 2026-01-05 and 0.329 on 2027-01-05 give 17.3 mils/yr and a visit on
    2028-09-08. Add 0.335 on 2000-01-05, and they give 0.2 mils/yr and 2032-01-05. The report casts
    doubt on the 0.450, not the new reading, and says that it "gains no time". If the 0.335 was wrong,
    or was of an older pipe, the visit is three years late. SPEC.md says that apparent thickening
    never extends a deadline. Should the rate from the 0.450 still count?
12. **A second `replaced` mark hides a thin wall, with no warning at all.** After 0.400 in 2020, add
    one file with a marked 0.500 on 2026-12-01, an unmarked 0.240 on 2026-12-02 and a marked 0.500 on
    2026-12-03. The visit is on 2027-12-03, and the 0.240 isn't mentioned. README.md says to mark none
    after the first day. Should two replacements so close together be suspicious?
13. **A thin reading that was voided, and is then confirmed, stays void without a word.** After 0.400
    on 2026-01-05, add 0.240 and 0.398 on 2027-01-05, and void the 0.240. The crew checks again that
    day and gets 0.240. `add` says "Added 0 readings, and skipped 1 already there." Should it say that
    the reading is void, and point to `restore`?
14. **Adding a corrected sheet doesn't undo its mistake.** After 0.400 on 2020-01-05, a 0.398 is typed
    with the date 2026-02-01. Add it again with the right date, 2021-02-01, and both count: "No dates
    changed.", and the visit stays in 2031, though the spot is overdue. Likewise a row that was marked
    `replaced` stays new pipe when it's added again with `no`, though that's listed as suspicious.
    Only `void` corrects either, and the reports don't say so.
15. **One equal reading retires a fast rate.** 0.400 on 2010-01-05, 0.390 on 2026-01-05 and 0.340 on
    2026-07-05 are OVERDUE, at 100.9 mils/yr. Add 0.340 on 2027-01-02, and the visit is on 2032-01-02,
    with 0.040 in to spare. Another half year like the fast one would take 0.050 in.
16. **`spots` overwrites limits, and neither shows nor keeps the old ones.** A spot with a minimum of
    0.300 reads 0.340, and is INSIDE MARGIN. List it again with the slips 0.030 and 600 months, and
    the report gives a visit on 2077-01-05 for the reason "longest interval". It doesn't say that the
    minimum changed, and unlike a void this can't be undone from the history.
