# Notes

## Rules that must always hold
1. No visit is planned for after the day on which any credible rate, whether long-term, recent or a
   fall, would use up the spare metal. Looking back a year for those rates never gives a later
   deadline than looking back 180 days would.
2. An access season only ever moves a visit earlier. If no day is left, the spot is flagged. A
   retired spot needs no visit, so only `show` gives it that flag.
3. A thicker reading, on a day that had none, never puts off the day that the rates give, even if it
   arrives late. If it's thicker by more than 0.005 in, it puts off no deadline at all.
4. A spot that has measured at or inside its safety margin is always flagged, even if it's retired.
5. Replaced pipe starts afresh: nothing that was measured on the old pipe affects its dates.
6. No reading is ever lost, rounded or counted twice. A file is added whole or not at all, so one bad
   row refuses it.
7. Once a new reading is no thicker than the thinnest, finding still less metal never gives a later
   deadline.
8. No stray quote loses a reading, so long as the file has one reading or blank row to a line, every
   line has all its columns, and commas only come between columns. Each reading is added or already
   there, or the whole file is refused.
9. Every spot that isn't retired is on exactly one trip, is listed as having none, or has its visit
   after `--until`. It has none only if no trip has a usable day.
10. No day from From to By is out of season or, for an unflagged spot, past its deadline.
11. `add` accepts any crew's sheet as printed, whatever the spots' names.
12. Neither a trip nor a blank row moves a date or clears a flag.
13. Retiring a spot loses no reading, and changes no other spot's visit or trip. The spot stays
    retired until it's resumed, and then has just the dates that it would have if it had never been
    retired.
14. A saved history opens however old it is, and all its readings get today's rules, even those from
    before 1950.
15. No spot's limit ever changes without the report giving its old and new values.
16. `add` skips a reading that has the same spot, date, thickness and `replaced` mark as a stored
    one, but never skips a void one in silence. That stays void, and is listed once, even if its spot
    is retired.

## Other rules
### Input files
- A thickness of 10 in or more is refused as being in the wrong unit. So are one that would need
  rounding and an unknown spot.
- Columns may come in any order and case. A file with two of a column that's read is refused.
- A header that spans lines is also refused if one of its later lines has as many commas as its
  first, and reads as a row. For `spots` and `add` that means inches under `thickness` or `minimum`,
  for `add` also a known spot's blank row, and for `trips` a date under `first`. Rule 8 needs that,
  since such a header can take a row's cells as more columns, and so hold too few commas to be refused
  as README.md says.
- A blank row may say `no` under `replaced`. A reading elsewhere in the file keeps its spot out of
  "Not measured" even if that reading was already stored, or is void.
- The names of spots and trips are case-sensitive. A spot can't be renamed or removed.
- Only `spots` starts a new history.

### Dates and trips
- When the recent rate starts at a thicker reading, it uses that date and the thinnest reading up to
  then. A fall uses the thicker reading itself.
- A spot with no spare metal has no day for a fall to bring forward, so no fall is shown for it.
- `--today` doesn't hide stored readings that are dated after it.
- `--until` only decides which spots wait. A trip that runs past it, or starts after it, is used like
  any other. A trip's dates may be of any year.
- `recheck_over` is never over 9.999, since a thicker reading would be refused.

### Suspicious readings
- New pipe is suspicious if it's no more than 0.005 in thicker than the pipe that it replaced was on
  the last day that it was measured.
- For a second replacement in under 180 days, that reason takes the place of "hardly thicker". If
  readings tie for the thinnest of the pipe that it replaced, it names the last.
- A suspicious unmarked reading from the day of a replacement is listed before the marked ones. Its
  reason names no other reading, so it isn't listed again when the marked ones change.
- A loss below the thinnest reading is sudden, and so suspicious, if it's over twice what the
  long-term rate foretold since the Measured date, plus 0.005 in. With no rate yet, the rate is taken
  as zero if that date is 180 days or more after the pipe's first reading, though none is shown.
  Otherwise the loss is sudden if it's over a tenth of the wall. It's believed until it's voided.
- A command that changes the history lists the readings that have just become suspicious, or are
  now so for another reason. `status` lists those from the day of each spot's last reading, and `show`
  lists all since the pipe was laid. They don't affect the exit code.

### Reports
- A date is reported as changed when the visit or the flag changes, and not when only the deadline
  does, or when time passes. "Was" is what was set when the spot was last measured, even if that date
  has gone by. If that's unchanged, or is what "Now" says, it's the flag that the spot had today.
- "Retired", "Changed limits" and "Still void" are in the order of the names' characters, so `Z` is
  before `a`, and `KP-10` before `KP-2`. A spot's limits come in the order minimum, margin, interval
  and season, and its void readings as in `show`.
- `resume` doesn't list the dates that moved while its spot was retired, or repeat the readings that
  became suspicious. `show` gives its visit and its suspicious readings.
