# pipewall

pipewall is a command for corrosion engineers, who measure a pipeline's wall thickness at fixed spots.
It keeps their readings in a history file, works out how fast each spot is thinning, and sets the date
of its next inspection. It brings a visit forward when metal loss speeds up, and keeps it within the
season in which the spot can be reached. It can also put each visit on a crew's trip.

## Try it

The main job is to add a season's readings and see what they change. These commands build the
program, start a history with four spots, and add their past readings:

    stet build -o tmp/pipewall
    tmp/pipewall spots tmp/line.json example/spots.csv
    tmp/pipewall add tmp/line.json example/past.csv --today 2027-01-07

Adding this winter's readings then prints a report:

    tmp/pipewall add tmp/line.json example/winter.csv --today 2027-01-07

    Added 4 readings.

    Needs attention now
      road-bend  INSIDE MARGIN  0.298 in on 2026-12-18 is within 0.050 in of the minimum of 0.250 in

    Suspicious readings
      tundra-12       2027-01-05  0.320  a sudden loss from 0.350 in on 2026-01-05, which is believed
      river-crossing  2027-01-04  0.498  thicker than 0.492 in on 2025-02-03, so it gains no time

    Changed dates
      Spot          Was         Now            Moved    Why
      road-bend     2027-03-29  INSIDE MARGIN           0.298 in on 2026-12-18 is within 0.050 in of the minimum of 0.250 in
      tundra-12     2031-01-05  2027-03-31     EARLIER  due by 2027-09-05 (thinning has sped up to 30.0 mils/yr), but its season closes on 03-31
      pump-4-inlet  2027-02-09  2027-12-15     later    new pipe; short history

So road-bend has worn into its safety margin, and needs attention now. tundra-12 is thinning much
faster than it was, and its visit comes forward to the last day of this winter's access. pump-4-inlet
has new pipe, and starts afresh.

`--today` sets the date to plan from, which is otherwise the local date. Later, `status` lists every
spot's next visit, and `show` lists one spot's readings:

    tmp/pipewall status tmp/line.json
    tmp/pipewall show tmp/line.json river-crossing

## The input files

Every input file is CSV with a header. Thicknesses are in inches, to a thousandth. Columns that aren't
listed here are ignored.

`spots` reads a file of spots and their limits.

| Column | What it holds |
|-|-|
| `spot` | The spot's name. Listing it in a later file changes its limits and keeps its readings. |
| `minimum`, `margin` | The minimum thickness, and the safety margin above it. |
| `interval_months` | The longest time between visits, however slow the thinning is. |
| `opens`, `closes` | The access season, as MM-DD. Leave both blank for all year. |

`spots` ends its report with "Changed limits", if it changed any at a known spot. Each row has a
limit's old and new values. Keep that report, since the history has only the new ones.

`add` reads a file of readings.

| Column | What it holds |
|-|-|
| `spot`, `date`, `thickness` | Dates are YYYY-MM-DD, from 1950-01-01 up to today. Rows may come in any order, or late. A row whose date and thickness are both blank stores nothing, and can't be marked `replaced`. |
| `replaced` | Optional. `yes` marks new pipe, which starts the spot afresh. Mark all of its first day's readings, since an unmarked one from that day is taken to be of the old pipe. Mark none after that day. |

Two stray quotes, such as ditto marks, would make one note of the rows between them. So a file is
refused if a row, or the header, spans lines and its cells hold enough commas for another row: the
number of columns less one, or more. Give every line all its columns, or a row could still be hidden.

## What the reports warn of

A spot that needs attention has a **flag** in place of its next visit, and is listed under "Needs
attention now".

| Flag | What it means |
|-|-|
| AT MINIMUM | The wall has measured at or below its minimum thickness. |
| INSIDE MARGIN | The wall is above its minimum, but by no more than the safety margin. |
| OVERDUE | The deadline for measuring the spot has gone by, or is the day of its last reading. |
| NO ACCESS | The spot's season has no day left up to its deadline. |
| NEVER MEASURED | The spot has no readings, or only void ones. |

A **suspicious** reading is one that an engineer should look at again. Being suspicious doesn't change
how it counts. These are listed under "Suspicious readings":
- A reading is over 0.005 in thicker than another of the same pipe, from that day or earlier.
- A reading shows a sudden loss, far beyond what the spot's history foretold.
- New pipe is hardly thicker than the pipe that it replaced.
- An unmarked reading from the day of the last replacement is over 0.005 in thinner than that day's
  thinnest marked one. It's taken to be of the old pipe, so it moves no date and raises no flag. If it
  was of the new pipe, add it again, marked.
- The last replacement came under 180 days after another. Its mark is believed, and the report names
  the thinnest reading of the pipe in between, which no longer counts. If the mark was a slip, void the
  marked reading, and add it again unmarked.

The exit code is 0 if all is well, 3 if the command worked and a spot needs attention or has no trip,
1 if it failed, and 2 for a wrong command line. `show` only looks at its own spot.

## Correcting a reading

`void` stops a mistaken reading from counting, though it stays in the history, and `restore` undoes
that. Add `--replaced` to name a reading that's marked as new pipe.

    tmp/pipewall void tmp/line.json river-crossing 2027-01-04 0.498 --reason "ice under the probe"
    tmp/pipewall restore tmp/line.json river-crossing 2027-01-04 0.498

Adding a void reading again doesn't restore it, so `add` lists it under "Still void (restore any
that's right)", with the reason that it was voided.

## How a date is set

A reading **counts** if it isn't void and is of the present pipe. On the day of a replacement, only
the marked readings are of that pipe. Each day's thinnest reading that counts is used as follows.

1. The wall is as thick as the pipe's thinnest reading. A later one that's thicker by 0.005 in or
   less is **level**: it counts as a visit, but gives no metal back and slows no rate. One that's
   thicker still is suspicious, and gains no time.
2. The **long-term rate** runs from the pipe's first reading. The **recent rate** is the fastest from
   the last reading that's at least 365 days older, or from any since. A rate is credible if it
   spans 180 days, or shows a loss of over 0.005 in. A mil is 0.001 in.
3. A **fall** is the loss, as read, between any two readings that are 180 days or more apart, and is
   a credible rate too. The second is the thinnest reading (the last, in a tie) or a later one. The
   first is no older than the last record low that's at least 365 days older than the thinnest, if
   there is one. A record low is no thicker than any reading before it.
4. The **deadline** is the earliest day on which a rate uses up the thinnest reading's spare metal,
   which is what it has over the minimum plus the margin. A fall counts from its second reading, and
   the other rates from the thinnest. If a fall gives an earlier day than they do, it's shown as the
   recent rate (the fastest, in a tie).
5. The deadline is never more than the longest interval after the **Measured** date, which is that of
   the thinnest reading or the last level one since. Nor is it more than 12 months after, while that
   date is under 180 days from the pipe's first reading.
6. The **visit** is on the last day of the access season that isn't past the deadline. It's never
   before today, and is always after the day of the spot's last reading.

NOTES.md has the finer rules.

## Planning trips

`trips` reads a file of the crews' trips, and puts each spot's next visit on one of them.

| Column | What it holds |
|-|-|
| `trip` | The trip's name, which no other trip has. |
| `first`, `last` | Its first and last days, both included, and 366 days at most. Trips may overlap, be over already, or come in any order. |

List every trip up to some date, which can't be before today, and give that date as `--until`. This
never changes the history.

    tmp/pipewall trips tmp/line.json example/trips.csv --until 2027-12-31 --today 2027-01-07

    4 spots, as of 2027-01-07: 3 on trips, 0 with no trip, 1 due after 2027-12-31.

    Needs attention now
      road-bend  INSIDE MARGIN  0.298 in on 2026-12-18 is within 0.050 in of the minimum of 0.250 in

    feb, 2027-02-01 to 2027-02-20: 2 spots
      Spot       From        By          Next visit
      road-bend  2027-02-01  2027-02-20  INSIDE MARGIN
      tundra-12  2027-02-01  2027-02-20  2027-03-31

    july, 2027-07-05 to 2027-07-30: 0 spots

    freeze-up, 2027-11-20 to 2027-12-20: 1 spot
      Spot          From        By          Next visit
      pump-4-inlet  2027-11-20  2027-12-15  2027-12-15

**Only each spot's next visit is placed.** A spot may be due again before `--until`, so plan again
whenever you add readings. `--sheet` prints one trip's spots as CSV, with the same exit code:

    tmp/pipewall trips tmp/line.json example/trips.csv --until 2027-12-31 --sheet feb --today 2027-01-07

    spot,date,thickness,replaced,from,by,flag,thinnest,recheck_over
    road-bend,,,,2027-02-01,2027-02-20,INSIDE MARGIN,0.298,0.303
    tundra-12,,,,2027-02-01,2027-02-20,,0.320,0.325

The crew fills in `date`, `thickness` and `replaced`, on any day from `from` to `by`. `thinnest` is
the Inches of `status`. A reading of the same pipe that's over `recheck_over` wouldn't count as a
visit, so the crew should try again before leaving. Here they replace road-bend, and weather keeps
them from tundra-12, whose row stays blank:

    tmp/pipewall add tmp/line.json example/feb.csv --today 2027-02-05

    Added 1 reading.

    Changed dates
      Spot       Was            Now         Moved  Why
      road-bend  INSIDE MARGIN  2028-02-03         new pipe; short history

    Not measured
      tundra-12  2027-03-31

"Not measured" lists the spots that have only blank rows in the file. They keep their dates and
flags.

### How a trip is chosen

A trip's day is **usable** for a spot if it's in season, isn't before today, and is after the spot's
last reading that isn't void. Unless the spot is flagged, it also isn't past the deadline.

1. A spot whose next visit is after `--until` waits, and is only counted.
2. A flagged spot goes on the trip with its earliest usable day, and any other on the trip with its
   latest. Trips are ordered by first day, then name, and the first wins a tie.
3. **From** and **By** are the ends of that trip's unbroken run of usable days that includes that
   day.
4. A spot with no usable day is listed under "No trip fits".

## Retiring a spot

Retire a spot that you listed by mistake, or no longer visit:

    tmp/pipewall retire tmp/line.json river-crossing --reason "covered by tundra-12" --today 2027-02-05

    Retired 1 spot.

    No dates changed.

It's then left out of the schedule, "Changed dates", "Not measured", the counts, the trips and the
exit code. `status` ends with "Retired", which lists each such spot with its reason. `show` gives all
that it did, with the same exit code, and then that section. `spots`, `add`, `void` and `restore` take
the spot as they take any other, and it stays retired. They list its readings as they become
suspicious, though `status` leaves them out.

**Retiring never hides a wall that has measured too thin.** A retired spot that's AT MINIMUM or INSIDE
MARGIN is still listed under "Needs attention now", with exit code 3, but goes on no trip. That flag
clears as any spot's does, when the pipe is replaced, the reading is voided or the limits change. If
the wall is thinning fast, but no reading is suspicious, nothing but `show` warns of it. Except in
`show`, a retired spot's flag and its suspicious readings end with "; retired, so no crew is sent".

`resume` undoes `retire`. The spot then has just the dates that it would have if it had never been
retired, so it may be OVERDUE at once.

    tmp/pipewall resume tmp/line.json river-crossing --today 2027-02-05

    Resumed 1 spot.

    No dates changed.

## Limits

The spots here have a minimum of 0.250, a margin of 0.050 and a 60-month interval.

- **A fall above the thinnest reading needs 180 days,** or remeasuring an iced spot would raise a
  false alarm. After 0.345 in 2015, readings of 0.400 on 2026-10-05 and 0.340 on 2027-01-05 give a
  visit in 2032, and only the 0.400 is suspicious. If the old reading was wrong, void it, and the
  visit moves to March 2027. If you can't tell, measure again 180 days after the thicker reading, or
  shorten the spot's interval.
- **A quiet year still drops a recent rate.** 0.400 in 2015, 0.390 on 2025-01-02 and 0.350 on
  2026-01-02 give 40.0 mils/yr. After 0.350 on 2027-01-02 only the long-term rate is left, and the
  visit is in 2032. A day sooner, that reading would have given 2029. If the loss may come back,
  shorten the spot's interval.
- **Level readings retire no rate.** 0.340 in 2014 and 0.335 in 2015 leave a spot OVERDUE from 2022,
  though it has read 0.338 and 0.337 since. A new reading of 0.335 or less gives a new rate. If the
  low reading was the gauge's error, void it.
- **A level reading restarts the whole interval, even near the margin.** After 0.305 on 2026-01-05, a
  reading of 0.310 on 2026-12-20 moves the visit from January 2027 to December 2031, and isn't
  suspicious. Shorten the interval of a spot that has so little metal to spare.
- **An old low reading slows the long-term rate.** 0.450 in 2020, 0.330 in 2026 and 0.329 in 2027, each
  on January 5, give a visit in 2028. Adding 0.335 from 2000 moves it to 2032, and the report doubts
  the 0.450 and not the 0.335. If the old reading was wrong, or was of an older pipe, void it.
- **A reading that "gains no time" can put off a visit,** by displacing a thicker one from its day.
  After 0.345, 0.400 and 0.348 on January 5 of 2025 to 2027, adding 0.360 on 2026-01-05 leaves a
  slower fall, and moves the visit from 2027 to 2030. Check each date that the report says is later. If
  you trust the thicker reading, void the new one.
- **A mistaken `replaced` mark can clear a flag with no warning.** After 0.298, which is INSIDE MARGIN,
  a marked 0.304 isn't suspicious, and gives a visit a year later. Check each "new pipe" under "Changed
  dates" against the work that was done. Void a wrongly marked reading, and add it again unmarked.
- **Adding a corrected file undoes no mistake.** If a reading had the wrong date, thickness or mark,
  the corrected one is stored beside it, and the wrong one can still set the visit. Only `void` undoes
  it, so find it with `show`, and void it.
- **Millimeters under 10 are taken as inches,** so 6.3 is accepted as a spot's first reading. Check
  the Inches column of `status`. Void such a reading, and add it again in inches.
- **A date that was added under a later `--today` is taken as given,** and counts as a visit already
  made. Leave `--today` out when you add real readings, and try future ones on a copy of the history.
  `show` lists a spot's dates. Void a wrong one, and add the reading again with the right date.
- **A sheet has the spots' names unaltered,** so that `add` knows them. A spreadsheet may take `=A1`
  for a formula, or `007` for a number, and may rewrite the dates. Import the columns as text.
- **The history keeps no old limits,** so they're lost if the report is. Keep the reports of `spots`,
  or the files that you gave it.
- **A third mark names only a reading of the pipe that it replaced,** and not a thinner one that the
  second mark stopped from counting. Voiding the third brings up the second.

## What's proved, and what's only tested

In short, these are proved for every possible history:
- No visit is set for after a credible rate would use up the spare metal, or after the longest
  interval, or out of season. If that leaves no day, the spot is flagged.
- A wall that has measured at or inside its margin is flagged until the pipe is replaced, the reading
  is voided or the limits change.
- A spot only goes on a trip on days that are in season and, unless it's flagged, within its deadline.
- Saving a history never drops or alters a reading that it had.

**Getting data in and out is only tested.** That means reading the command line, the local date, the
CSV files and the saved history, passing the right spot and values to each command, and all that's
printed, unless a rule below says otherwise. Surviving a crash, sharing a history between two runs and
speed are only tested too.

`stet prove` checks the proofs, and `stet test --scripts` runs the tests. The rest of this page gives
each rule exactly.

### Proved of each spot's dates

- They depend only on today's date, the spot's limits, and each day's thinnest reading that counts.
  The order that the readings came in doesn't matter, nor whether the spot is retired.
- The rates, the falls and the Measured date are as "How a date is set" says. Rates are exact, and
  are only rounded for printing.
- While a spot has spare metal, its deadline is the last day allowed by all of those rates, the
  longest interval and a short history's 12 months. A month after January 31 is the end of February.
  "Limits" describes two fast losses that none of the rates sees.
- Looking back a year loses no rate that a shorter look back would find. Each of those allows the
  deadline too, so it's never later than 180 days would give.
- A season runs from its opening day to its next closing day, and includes both. It never changes a
  deadline.
- A visit is on the last day in season that isn't past the deadline. It's never before today, and is
  after the last reading that counts. If there's no such day, the spot is flagged.
- If any reading that counts is at or inside the margin, the spot is flagged, even if it's retired.
- A new reading that's over 0.005 in thicker than an earlier one that counts never puts off the
  deadline, even if it arrives late. One that's thicker by 0.005 in or less never puts off the day
  that the rates give, but it can restart the interval, and so put off the deadline. Neither rule
  covers a reading that's marked as new pipe, or one whose day already had a reading that counts.
- If a new reading is no thicker than the thinnest, a still thinner one in its place wouldn't have
  given a later deadline. That's unless either is void.
- Working out a spot's dates always ends, and never crashes.

### Proved of the trip for each spot that isn't retired

- It waits if its visit is after `--until`, and only then. Otherwise it's on the trip that "How a
  trip is chosen" gives, and has none only if no trip has a usable day.
- Every day from From to By is a usable day of that trip, and the run can't be made longer. So none
  is out of season, and for an unflagged spot none is past its deadline or its visit.

### Proved of the reports

- "Needs attention now" has every flagged spot, with its flag, and no others. A retired spot is there
  only if it's AT MINIMUM or INSIDE MARGIN. `show` looks at its own spot alone, and gives any flag,
  even if it's retired. `--sheet` prints the sheet and no report. The table's layout is only tested.
- Once a report or sheet is printed, the exit code is 3 if a spot needs attention, or if `trips`
  finds no trip for one that isn't retired. Otherwise it's 0.
- The program's list of the spots that aren't retired has all of them, and no others. Listing and
  counting them in the schedule, the trips and the changed dates is only tested.
- When a spot is compared with what it was, a change to today's visit or flag is always found, and a
  spot that the command left alone is never found to have changed. That every spot is compared, and
  listed under "Changed dates", is only tested.
- A known spot whose limits changed always gets a row for "Changed limits", retired or not. What the
  rows say, and laying them out, are only tested.
- A reading that counts is found suspicious if it's over 0.005 in thicker than another that counts,
  from that day or earlier. No other is said to be thicker.
- An unmarked reading from the day of the last replacement is found suspicious if it's over 0.005 in
  thinner than all of that day's that count, unless it's void.
- If the last replacement came 1 to 179 days after another, leaving out void readings, its thinnest
  marked reading is found suspicious. It names a reading that's at least as thin as any of the pipe in
  between. Which one it names, the other reasons for suspicion, and which suspicious readings each
  report lists, are only tested.

### Proved of the history

- A history that's saved has every spot and reading of the one that was read, with no reading
  altered. Nothing but saving a history writes a file, and `trips` never saves one.
- No reading is added to a spot twice, and a CSV file voids and restores nothing.
- Each void reading among those that `add` read from its file is found. Listing them under "Still
  void" is only tested.
- Retiring or resuming a spot changes none of its readings, voids, limits or dates, and no other
  spot. A known spot can always be retired unless it is already, and a retired one resumed.
- Setting limits, and adding, voiding or restoring readings, leave a retired spot retired. That they
  treat it like any other spot is only tested.

### Only tested

Examples, a slow model and simulated faults also test these:
- That each row of a CSV file is added, with no thickness rounded and no row lost to a stray quote
  (within the limits under "The files"), and that a saved history reads back exactly.
- That `void` and `restore` affect the reading that you name, and no other.
- That the gauge's noise doesn't get a sound spot flagged, if it has plenty of spare metal. With
  little to spare it can, since a loss of 0.005 in or less over 180 days is a credible rate.
- Which rate is shown as the recent one, and what's said to set a deadline.
- That `add` accepts a sheet as printed, whatever the spots' names, that a blank row stores nothing,
  and which spots are listed as not measured.
- That a file is added whole or not at all despite a crash, and that two runs can share a history.
- That half a million readings can be handled, at however few spots. They take a second or two.
- That 20,000 spots can be put on 50 trips. That takes about three seconds at worst.
