# Notes

## Open questions about the spec
- **Should the history keep a spot's old limits?** Rule 16 puts them in the report, which is printed
  after the change is saved. If the report is lost, as on a full disk, so are they. The command then
  says that its report was cut short, and exits with 1. The ticket asks for no change to the history.
- **Should a third mark name a reading from two pipes back?** Take marks on December 1, 3 and 5, in
  one file, with a 0.240 on the 2nd. The last mark is suspicious, but as the ticket asks it only names
  a reading of the pipe that it replaced. Voiding it brings up the second, which names the 0.240.

## Rules that must always hold
1. No visit is planned for after the day on which any credible rate, whether long-term, recent or a
   fall, would use up the spare metal.
2. An access season only ever moves a visit earlier. If no day is left, the spot is flagged. A
   retired spot needs no visit, so only `show` gives it that flag.
3. A thicker reading, on a day that had none, never puts off the day that the rates give, even if it
   arrives late. If it's thicker by more than 0.005 in, it puts off no deadline at all.
4. A spot that has measured at or inside its safety margin is always flagged, even if it's retired.
5. Replaced pipe starts afresh: nothing that was measured on the old pipe affects its dates.
6. No reading is ever lost, rounded or counted twice. A file is added whole or not at all.
7. Once a new reading is no thicker than the thinnest, finding still less metal never gives a later
   deadline.
8. In a file with one reading to a line, and commas only between columns, no stray quote loses a
   reading. Each is added or already there, or the whole file is refused. That holds with blank rows
   among them too.
9. Every spot that isn't retired is on exactly one trip, is listed as having none, or has its visit
   after `--until`. It has none only if no trip has a usable day.
10. No day from From to By is out of season or, for an unflagged spot, past its deadline.
11. `add` accepts any crew's sheet as printed, whatever the spots' names.
12. Neither a trip nor a blank row moves a date or clears a flag.
13. Retiring a spot loses no reading, and changes no other spot's visit or trip.
14. A spot stays retired until it's resumed, and then has just the dates that it would have if it had
    never been retired.
15. A saved history opens however old it is, and gets today's rules. One from before `retire` has no
    spot retired.
16. No spot's limit ever changes without the report giving its old and new values.
17. `add` never skips a void reading in silence.
18. Looking back a year never gives a later deadline than looking back 180 days would.

## Other rules
- A thickness of 10 in or more is refused as being in the wrong unit. So are one that would need
  rounding and an unknown spot. One bad row refuses the file.
- A saved reading from before 1950 counts like any other, and can be voided and restored. A file
  that repeats it is refused.
- Columns may come in any order and case. A file with two of a column that's read is refused.
- A header that spans lines is also refused if one of its later lines has as many commas as its
  first, and reads as a row. That means inches under `thickness` or `minimum`, or for `add` also a
  known spot's blank row, or for `trips` just a date under `first`. Rule 8 needs that, since such a
  header can take a row's cells as more columns, and so hold too few commas to be refused as
  README.md says.
- A blank row may say `no` under `replaced`. A reading elsewhere in the file keeps its spot out of
  "Not measured" even if that reading was already stored, or is void.
- A reading with the same spot, date, thickness and `replaced` mark as a stored one is skipped. If
  that one is void, it stays void, and is listed once, even if its spot is retired.
- Of one day's readings at a spot, the thinnest counts.
- On the day of a replacement, only the readings marked `replaced` are of the new pipe.
- When the recent rate starts at a thicker reading, it uses that date and the thinnest reading up to
  then. A fall uses the thicker reading itself.
- A spot with no spare metal has no day for a fall to bring forward, so no fall is shown for it.
- A visit is never set for the day of the spot's last reading, or earlier.
- A reading is suspicious if it's over 0.005 in thicker than one from an earlier day, or from the
  same day. So is new pipe that's no more than 0.005 in thicker than the pipe that it replaced was
  on the last day that it was measured.
- The last replacement's thinnest marked reading is suspicious if another replacement was 1 to 179
  days earlier, leaving out void readings. In place of "hardly thicker", its reason names the thinnest
  reading of the pipe that it replaced (the last, in a tie). The mark is still believed.
- An unmarked reading from the day of the last replacement is suspicious if it's over 0.005 in
  thinner than that day's thinnest marked reading, leaving out void ones. It's listed before the
  marked ones, moves no date and raises no flag. Its reason names no other reading, so it isn't
  listed again when the marked ones change.
- A loss below the thinnest reading is also suspicious if it's over twice what the long-term rate
  foretold since the Measured date, plus 0.005 in. With no rate yet, the rate is taken as zero if
  that date is 180 days or more after the pipe's first reading, though none is shown. Otherwise the
  loss is suspicious if it's over a tenth of the wall. It's believed until it's voided.
- A command that changes the history lists the readings that have just become suspicious, or are
  now so for another reason, even at a retired spot. `status` lists those from the day of each spot's
  last reading, unless it's retired. `show` lists all since the pipe was laid. They don't affect the
  exit code.
- A date is reported as changed when the visit or the flag changes, and not when only the deadline
  does, or when time passes. "Was" is what was set when the spot was last measured, even if that date
  has gone by. If that's unchanged, or is what "Now" says, it's the flag that the spot had today.
- `--until` only decides which spots wait. A trip that runs past it, or starts after it, is used like
  any other. A trip's dates may be of any year.
- `recheck_over` is never over 9.999, since a thicker reading would be refused.
- "Retired", "Changed limits" and "Still void" are in the order of the names' characters, so `Z` is
  before `a`, and `KP-10` before `KP-2`. A spot's limits come in the order minimum, margin, interval
  and season, and its void readings as in `show`.
- `resume` doesn't list the dates that moved while its spot was retired, or repeat the readings that
  became suspicious. `show` gives its visit and its suspicious readings.
- The names of spots and trips are case-sensitive. A spot can't be renamed or removed.
- Only `spots` starts a new history.
- `--today` sets the date to plan from. It doesn't hide stored readings that are dated after it.
