// Compares the reports with what the slow model says of each spot, before and after a change.
import ./helpers {
  between, day, history_of, new_pipe, reading, retired, roadside, rows_under, spot_with,
  with_no_crew, without_section,
}
import ./model {
  Access, Case, Interval, Outings, build, model_action, model_live, model_retired_alert,
  model_suspicions, trips_from,
}
import ./outcome { Outcome }
import ./schedule { Action, Alert, Limits }

fn one_spot_history(place: Spot) -> History { history_of([("A", place)]) }

fn report_of(was: Spot, now: Spot, today: DayNumber) -> Text {
  after_change(Done { summary: "Done." }, one_spot_history(was), one_spot_history(now), today)
    .text()
}

// Returns the rows under "Changed dates", without their header.
fn changed_rows(was: Spot, now: Spot, today: DayNumber) -> List<List<Text>> {
  rows_under("Changed dates", report_of(was, now, today)).filter(row => row[0] != "Spot")
}

type Edit = nothing | drop_steps(u8) | void_one(u8) | new_interval(Interval) | new_season(Access)

data Side { place: Spot, access: Access }

// A spot before and after a change, and a day that's no earlier than any of its readings.
data Pair { was: Side, now: Side, today: DayNumber }

// Run backward, an edit adds readings or restores one.
fn pair_of(case: Case, change: Edit, is_backward: Bool) -> Pair {
  var edited = copy case
  match change {
    :drop_steps(kept) => edited.steps = case.steps.first_items(Int(kept) % 12)
    :new_interval(interval) => edited.interval = interval
    :new_season(access) => edited.access = access
    :nothing | :void_one(_) => {}
  }

  (place, last) = build(case)
  var other = build(edited).0
  live = model_live(other)
  if change is :void_one(pick) and not live.is_empty() {
    other.void(live[Int(pick) % live.size], "a mistake")
  }

  var was = Side { place, access: case.access }, now = Side { place: other, access: edited.access }
  if is_backward { swap(edit was, edit now) }
  Pair { was, now, today: last + case.wait }
}

fn Side.action(self, today: Int) -> Action { model_action(@place, @access, today) }

fn model_laid(place: Spot) -> Int {
  model_live(place).filter(one => one.replaced).map(one => Int(one.date.day_number())).max() else 0
}

test "changed dates match the model" (case: Case, change: Edit, is_backward: Bool) {
  Pair { was, now, today } = pair_of(case, change, is_backward)
  (was_set, now_set) = (was.action(day("2020-01-01")), now.action(day("2020-01-01")))
  (was_today, now_today) = (was.action(today), now.action(today))
  rows = changed_rows(was.place, now.place, today)
  is_reset = was_set != now_set and was_set != now_today
  if was_today == now_today and not is_reset {
    expect rows == []
    expect without_section("Changed limits", report_of(was.place, now.place, today))
      .ends_with("\nNo dates changed.\n")
    return
  }

  before = if is_reset { was_set } else { was_today }
  from = if before == :attend(:never_measured) { "none" } else { wording.action_label(before) }
  var expected: List<Text> = ["A", from, wording.action_label(now_today)]
  if (before, now_today) is (:visit(old_day), :visit(new_day)) {
    expected.push(if new_day < old_day { "EARLIER" } else { "later" })
  }

  expect rows.map(row => copy row[..row.size - 1]) == [expected]
  expect rows[0][rows[0].size - 1].starts_with("new pipe; ")
    == (model_laid(now.place) > model_laid(was.place))
}

fn listed_suspicions(report: Str) -> List<List<Text>> { rows_under("Suspicious readings", report) }

fn suspicion_row(found: Suspicion) -> List<Text> {
  ["A", "{found.reading.date}", inches(found.reading.thousandths), wording.doubt(found)]
}

test "each report lists the suspicious readings that it should" (
  case: Case,
  change: Edit,
  is_backward: Bool,
) {
  Pair { was, now, today } = pair_of(case, change, is_backward)
  (known, found) = (model_suspicions(was.place), model_suspicions(now.place))
  expect listed_suspicions(report_of(was.place, now.place, today))
    == found.filter(one => not known.has(one)).map(suspicion_row)

  last_read = model_live(now.place).map(one => one.date).max()
  expect listed_suspicions(status(one_spot_history(now.place), today).text())
    == found.filter(one => one.reading.date == last_read).map(suspicion_row)

  shown = rows_under("Readings", show(one_spot_history(now.place), "A", today).text())
  expect shown.size == now.place.readings.size
  expect shown
      .filter(row => row[row.size - 1].contains("suspicious: "))
      .map(row => (row[0], row[1]))
    == found.map(one => ("{one.reading.date}", inches(one.reading.thousandths)))
}

test "a flag that changes is reported, though the visit that was missed is the same" {
  winter = Limits { ..roadside, season: between("12-01", "03-31") }
  measured = [reading("2026-01-01", 500), reading("2027-01-01", 500)]
  due_in_september = spot_with(measured, Limits { ..winter, longest_interval: 8 })
  due_in_june = spot_with(measured, Limits { ..winter, longest_interval: 5 })
  expect changed_rows(due_in_september, due_in_june, day("2027-07-01"))
    == [["A", "NO ACCESS", "OVERDUE", "was due by 2027-06-01 (longest interval)"]]
  expect changed_rows(
    due_in_september,
    due_in_june,
    day(each("2027-03-31", "2027-05-01", "2027-10-01")),
  ) == []
}

test "a spot that stays overdue has no changed date" {
  first = reading("2025-01-01", 500)
  thickened = spot_with([first, reading("2027-01-01", 520)])
  expect changed_rows(thickened, spot_with([first]), day("2027-01-07")) == []
}

test "going back to an older pipe isn't called new pipe" {
  (laid, mistake) = (new_pipe("2026-06-01", 500), new_pipe("2027-01-01", 520))
  was = spot_with([laid, mistake])
  var now = copy was
  now.void(mistake, "that was the next spot")
  expect changed_rows(was, now, day("2027-01-07"))
    == [["A", "2028-01-01", "2027-06-01", "EARLIER", "short history"]]
}

// Each report that's about the whole pipeline.
data Reports { after_change: Report, status: Report, trip_plan: Report }

fn reports_of(was: History, now: History, trips: [Trip], today: DayNumber) -> Reports {
  done = Done { summary: "Done.", not_measured: Set.of(now.spots.keys()) }
  surveyed = Survey.of(now, today)
  placed = Roster.of(surveyed.active, trips, today, today + 400)
  Reports {
    after_change: after_change(done, was, now, today),
    status: status(now, today),
    trip_plan: trip_plan(surveyed, placed, trips, today, today + 400),
  }
}

fn Reports.all(self) -> List<Report> { [@after_change, @status, @trip_plan] }

test "the reports are as if a retired spot weren't there, but for its limits and warnings" (
  case: Case,
  other: Case,
  change: Edit,
  is_backward: Bool,
  outings: Outings,
) {
  (dropped, kept) = (pair_of(case, change, is_backward), pair_of(other, change, is_backward))
  today = max(dropped.today, kept.today)
  trips = trips_from(outings, today)
  var alone =
    reports_of(one_spot_history(kept.was.place), one_spot_history(kept.now.place), trips, today)
  alone.status.details.add("\nRetired\n  R  dropped\n")  // Only `status` lists it.
  was = history_of([("R", retired(dropped.was.place)), ("A", kept.was.place)])
  now = history_of([("R", retired(dropped.now.place)), ("A", kept.now.place)])
  alerts: List<Alert> = if model_retired_alert(dropped.now.place) is some(alert) {
    [alert]
  } else {
    []
  }

  var reports = reports_of(was, now, trips, today)
  limits = rows_under("Changed limits", reports.after_change.details)
  expect limits.any(row => row[0] == "R") == (dropped.was.place.limits != dropped.now.place.limits)
  for title in ["Changed limits", "Suspicious readings"] {
    expect rows_under(title, reports.after_change.details).filter(row => row[0] == "A")
      == rows_under(title, alone.after_change.details).filter(row => row[0] == "A")
    reports.after_change.details = without_section(title, reports.after_change.details)
    alone.after_change.details = without_section(title, alone.after_change.details)
  }

  for at, beside in reports.all() {
    expect beside.flags.filter(flag => flag.name == "R").map(flag => flag.alert) == alerts
    expect Report { ..beside, flags: beside.flags.filter(flag => flag.name != "R") }
      == alone.all()[at]
  }

  for sheet_for in 0..trips.size {
    sheet = Outcome.of_trips(one_spot_history(kept.now.place), trips, today, today + 400, sheet_for)
    expect Outcome.of_trips(now, trips, today, today + 400, sheet_for)
      == Outcome { ..sheet, needs_attention: sheet.needs_attention or not alerts.is_empty() }
  }
}

test "retiring a spot silences no warning that a change would give, and says why no crew goes" (
  case: Case,
  other: Case,
  change: Edit,
  is_backward: Bool,
) {
  (dropped, kept) = (pair_of(case, change, is_backward), pair_of(other, change, is_backward))
  today = max(dropped.today, kept.today)
  active = reports_of(
    history_of([("R", dropped.was.place), ("A", kept.was.place)]),
    history_of([("R", dropped.now.place), ("A", kept.now.place)]),
    [],
    today,
  )

  reports = reports_of(
    history_of([("R", retired(dropped.was.place)), ("A", kept.was.place)]),
    history_of([("R", retired(dropped.now.place)), ("A", kept.now.place)]),
    [],
    today,
  )

  expect listed_suspicions(reports.after_change.text())
    == with_no_crew("R", listed_suspicions(active.after_change.text()))

  is_thin = model_retired_alert(dropped.now.place) is not none
  for at, one in reports.all() {
    flagged = rows_under("Needs attention now", active.all()[at].text())
    expect rows_under("Needs attention now", one.text())
      == with_no_crew("R", flagged.filter(row => row[0] != "R" or is_thin))
  }
}

test "retiring a spot never hides a wall that's at or inside its margin" {
  pipeline = history_of([
    ("clear", retired(spot_with([reading("2020-01-01", 301)]))),
    ("inside", retired(spot_with([reading("2020-01-01", 300)]))),
    ("visited", spot_with([reading("2020-01-01", 300)])),
    ("worn", retired(spot_with([reading("2020-01-01", 250)]))),
  ])

  for one in reports_of(pipeline, pipeline, [], day("2027-01-07")).all() {
    expect one.flags.map(flag => "{flag.name} {flag.alert.name}")
      == ["worn at_minimum", "inside inside_margin", "visited inside_margin"]
  }
}

test "status ends with the retired spots, by name, and each is on one line" {
  pipeline = history_of([
    ("a", retired(spot_with([]), "two\nlines")),
    ("KP-2", retired(spot_with([reading("2020-01-01", 250)]), "abandoned")),
    ("KP-3", spot_with([])),
    ("KP-10", retired(spot_with([reading("2027-01-01", 500)]), "moved")),
  ])

  expect status(pipeline, day("2027-01-07"))
    .text()
    .ends_with("\n\nRetired\n  KP-10  moved\n  KP-2   abandoned\n  a      two\u{fffd}lines\n")
}

test "show gives all that it did of a retired spot, and then its reason" (case: Case) {
  (place, last) = build(case)
  today = last + case.wait
  shown = show(one_spot_history(place), "A", today)
  other = retired(spot_with([]), "listed by mistake")
  expect show(history_of([("A", place), ("B", other)]), "A", today) == shown
  expect show(history_of([("A", retired(place)), ("B", other)]), "A", today)
    == Report { ..shown, details: shown.details + "\nRetired\n  A  dropped\n" }
}
