// Lays out the commands' reports.
import time { Date, DayNumber }
import unicode
import ./changes { DateChange, LimitChange }
import ./history { History }
import ./itinerary { Trip }
import ./roster { Roster, Stop }
import ./schedule
import ./spot { Reading, Spot, Void }
import ./survey { Entry, Flag, Survey }
import ./suspicion { Suspicion }
import ./thickness { inches }
import ./wording

pub data Report { summary: Text, flags: List<Flag>, details: Text }

pub spec fn Report.flags_exactly(self, pipeline: History, today: DayNumber) -> Bool {
  survey.are_exact(@flags, pipeline, today)
}

// Says that the report has just one spot's alert, if it has one, even if it's retired.
pub spec fn Report.flags_one(self, pipeline: History, name: Str, today: DayNumber) -> Bool {
  pipeline.spots.get(name) is some(place) and match place.plan(today).action {
    :attend(alert) => @flags.size > 0
      and every flag in @flags { flag.name == name and flag.alert == alert }
    :visit(_) => @flags.size == 0
  }
}

fn section(title: Str, rows: [List<Text>]) -> Text {
  if rows.is_empty() { return "" }
  lines = unicode.format_table(rows, []).lines().map(line => "  {line}\n")
  "\n{title}\n{lines.join("")}"
}

fn flag_row(flag: Flag) -> List<Text> {
  claim result.size == 3
    and result[0] == flag.name
    and result[1] == wording.action_label(:attend(flag.alert))

  [flag.name, wording.action_label(:attend(flag.alert)), flag.why]
}

// Every report begins with the spots that need attention, whatever the command was about.
pub fn Report.text(self) -> Text {
  claim any section(title, rows) returned listing {
    title == "Needs attention now"
      and rows == @flags.map(flag_row)
      and result == "{@summary}\n{listing}{@details}"
  }

  "{@summary}\n{section("Needs attention now", @flags.map(flag_row))}{@details}"
}

fn schedule_section(entries: [Entry]) -> Text {
  var rows: List<List<Text>> = [
    ["Spot", "Next visit", "Deadline", "Set by", "Inches", "Measured", "Long-term", "Recent"],
  ]

  for entry in entries {
    plan = entry.plan
    long_term = plan.trend?.rates?.long_term
    recent = if plan.trend is some(trend) {
      schedule.shown_recent_rate(entry.place.limits, trend)
    } else {
      none
    }

    rows.push([
      entry.name,
      wording.action_label(plan.action),
      plan.deadline.map(deadline => wording.date(deadline.day)) else "",
      plan.deadline.map(deadline => wording.basis_label(deadline.basis)) else "",
      plan.trend.map(trend => inches(trend.thinnest.mils)) else "",
      plan.trend.map(trend => wording.date(trend.measured_on)) else "",
      long_term.map(rate => wording.mils_per_year(rate)) else "",
      recent.map(rate => wording.mils_per_year(rate)) else "",
    ])
  }

  section("Schedule (rates are in mils/yr)", rows)
}

// `choose` picks which of a spot's suspicious readings to list.
fn suspicious(entries: [Entry], choose: fn(Entry) -> List<Suspicion>) -> Text {
  var rows = List<List<Text>>()
  for entry in entries {
    for found in choose(entry) {
      reading = found.reading
      why = wording.doubt(found) + wording.crew_note(entry.place)
      rows.push([entry.name, "{reading.date}", inches(reading.thousandths), why])
    }
  }

  section("Suspicious readings", rows)
}

fn retired_row(name: Str, place: Spot) -> List<Text>? { [name, try place.retired] }

pub fn status(pipeline: History, today: DayNumber) -> Report {
  claim result.flags_exactly(pipeline, today)

  Survey { active, flags, .. } = Survey.of(pipeline, today)
  summary = "{active.size.with_noun("spot", "spots")}, as of {wording.date(today)}."
  retired = pipeline.spots.filter_map((name, place) => retired_row(name, place)).sorted()
  details = suspicious(active, entry => suspicion.latest(entry.place))
    + schedule_section(active)
    + section("Retired", retired)
  Report { summary, flags, details }
}

fn date_row(change: DateChange) -> List<Text> {
  DateChange { entry, before, is_new_pipe } = change
  movement = match (before, entry.plan.action) {
    (:visit(from), :visit(to)) => if to < from { "EARLIER" } else { "later" }
    else => ""
  }

  why = (if is_new_pipe { "new pipe; " } else { "" }) + wording.reason(entry.place, entry.plan)
  from = if before == :attend(:never_measured) { "none" } else { wording.action_label(before) }
  [entry.name, from, wording.action_label(entry.plan.action), movement, why]
}

fn changed_dates(changed: [DateChange]) -> Text {
  if changed.is_empty() { return "\nNo dates changed.\n" }
  header: List<Text> = ["Spot", "Was", "Now", "Moved", "Why"]
  section("Changed dates", [header] + changed.map(date_row))
}

fn limit_rows(change: LimitChange) -> List<List<Text>> {
  // A limit that's added to the program later needs its row too.
  claim result.is_empty() == (change.was == change.now)
  claim every row in result { row.first() == change.name }

  LimitChange { name, was, now } = change
  var rows = List<List<Text>>()
  if was.minimum != now.minimum {
    rows.push([name, "minimum", inches(was.minimum), inches(now.minimum)])
  }

  if was.margin != now.margin {
    rows.push([name, "margin", inches(was.margin), inches(now.margin)])
  }

  if was.longest_interval != now.longest_interval {
    rows.push([name, "interval_months", "{was.longest_interval}", "{now.longest_interval}"])
  }

  if was.season != now.season { rows.push([name, "season", "{was.season}", "{now.season}"]) }
  rows
}

fn all_limit_rows(was: History, now: History) -> List<List<Text>> {
  claim every name, place in now.spots {
    if was.spots.get(name) is some(known) and known.limits != place.limits {
      any row in result { row.first() == name }
    }
  }

  var rows = List<List<Text>>()
  for change in changes.of_limits(was, now) { rows.append(limit_rows(change)) }
  rows
}

// The history keeps no old limits, so this is the only record of them.
fn changed_limits(was: History, now: History) -> Text {
  rows = all_limit_rows(was, now).sorted_by(row => row[0][..])
  if rows.is_empty() { return "" }
  header: List<Text> = ["Spot", "Limit", "Was", "Now"]
  section("Changed limits", [header] + rows)
}

fn action_row(entry: Entry) -> List<Text> { [entry.name, wording.action_label(entry.plan.action)] }

// On the day of a replacement, the old pipe's readings are listed first.
fn listing_order(reading: Reading) -> (Date, Bool, Int) {
  (reading.date, reading.replaced, reading.thousandths)
}

fn still_void(repeated: [(Text, Void)]) -> Text {
  in_order = repeated.sorted_by(((name, void)) => (name[..], listing_order(void.reading)))
  rows: List<List<Text>> = in_order.map(((name, void)) => {
    reading = void.reading
    mark = if reading.replaced { "replaced; " } else { "" }
    [name, "{reading.date}", inches(reading.thousandths), "{mark}{void.reason}"]
  })

  section("Still void (restore any that's right)", rows)
}

// What a command that changed the history has to say for itself.
pub data Done {
  summary: Text,
  still_void: List<(Text, Void)> = [],
  not_measured: Set<Text> = Set(),
}

pub fn after_change(done: Done, was: History, now: History, today: DayNumber) -> Report {
  claim result.flags_exactly(now, today)
  claim any changed_limits(before, after) returned listing {
    before == was and after == now and result.details.ends_with(listing)
  }

  Survey { all, active, flags } = Survey.of(now, today)
  not_measured = active.filter(entry => done.not_measured.has(entry.name)).map(action_row)
  Report {
    summary: done.summary,
    flags,
    details: suspicious(all, entry => changes.new_suspicions(was, entry))
      + changed_dates(changes.of_dates(was, active, today))
      + still_void(done.still_void)
      + section("Not measured", not_measured)
      + changed_limits(was, now),
  }
}

fn reading_rows(place: Spot) -> List<List<Text>> {
  replaced_on = place.replaced_on()
  doubts = Map.of(suspicion.find(place), found => (found.reading, wording.doubt(found)))
  reasons = Map.of(place.voids, void => (void.reading, void.reason))
  in_order = place.readings.sorted_by(listing_order)
  in_order.map(reading => {
    var notes = List<Text>()
    if reading.replaced { notes.push("replaced") }
    if not reading.is_of_pipe_laid(replaced_on) { notes.push("old pipe") }
    if doubts.get(reading) is some(doubt) { notes.push("suspicious: {doubt}") }
    if reasons.get(reading) is some(reason) { notes.push("void: {reason}") }
    ["{reading.date}", inches(reading.thousandths), notes.join("; ")]
  })
}

// Shows one spot's limits, its plan and every reading that it has had.
pub fn show(pipeline: History, name: Str, today: DayNumber) -> Report {
  claim succeeds == pipeline.spots.has(name)
  claim if succeeds { result.flags_one(pipeline, name, today) }

  place = pipeline.spots.get(name) else fail history.UnknownSpot { name }
  limits = place.limits
  summary = "{name}: minimum {inches(limits.minimum)} in, margin {inches(limits.margin)} in, "
    + "at least every {limits.longest_interval.with_noun("month", "months")}, open {limits.season}."
  entries = [Entry { name, place, plan: place.plan(today) }]
  var details = schedule_section(entries) + section("Readings", reading_rows(place))
  if retired_row(name, place) is some(row) { details.add(section("Retired", [row])) }
  Report { summary, flags: entries.filter_map(entry => entry.own_flag()), details }
}

fn trip_section(trip: Trip, stops: [Stop]) -> Text {
  title = "{trip.name}, {wording.date(trip.first)} to {wording.date(trip.last)}: "
    + stops.size.with_noun("spot", "spots")
  if stops.is_empty() { return "\n{title}\n" }

  header: List<Text> = ["Spot", "From", "By", "Next visit"]
  rows: List<List<Text>> = stops.map(stop => [
    stop.entry.name,
    wording.date(stop.slot.from),
    wording.date(stop.slot.by),
    wording.action_label(stop.entry.plan.action),
  ])

  section(title, [header] + rows)
}

// Lists the trips in the order given.
pub fn trip_plan(
  surveyed: Survey,
  placed: Roster,
  trips: [Trip],
  today: DayNumber,
  until: DayNumber,
) -> Report {
  claim result.flags == surveyed.flags

  summary = "{surveyed.active.size.with_noun("spot", "spots")}, as of {wording.date(today)}: "
    + "{placed.stops.size.with_commas()} on trips, "
    + "{placed.without_trip.size.with_commas()} with no trip, "
    + "{placed.waiting.with_commas()} due after {wording.date(until)}."

  var details = section("No trip fits", placed.without_trip.map(entry => action_row(entry)))
  for at, trip in trips { details.add(trip_section(trip, placed.stops_on(at))) }
  Report { summary, flags: surveyed.flags, details }
}
