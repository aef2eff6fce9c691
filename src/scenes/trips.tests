// Tests planning trips, printing a crew's sheet and taking it back.
import csv
import server/scenarios { CommandResult, read_file, write_file }
import ../helpers { day, history_of, open, reading, rows_under, spot_with, spots_header }
import ../main {
  Cases, pipewall, plan_trips_to_june, sheet_header, trips_csv, with_machine, with_saved,
}
import ../model { Outings, Wait, build, model_action, model_assignment, trips_from }
import ../schedule
import ../wording

// Runs a test on a machine that has trips.csv, and a history, h, with a spot of every kind.
fn with_trips(scene: fn()) {
  pipeline = history_of([
    ("bend", spot_with([reading("2021-07-01", 340), reading("2026-12-18", 298)])),
    ("elbow, north", spot_with([reading("2017-02-10", 480), reading("2022-02-10", 475)])),
    (
      "ford",
      spot_with([reading("2016-07-01", 500), reading("2022-04-01", 495)], open("06-01", "07-20")),
    ),
    ("inlet", spot_with([reading("2018-06-30", 500), reading("2023-06-30", 495)])),
    ("marsh", spot_with([], open("08-01", "09-15"))),
    ("outlet", spot_with([])),
    (
      "river",
      spot_with([reading("2018-02-03", 500), reading("2023-02-03", 492)], open("12-01", "03-31")),
    ),
    (
      "tee",
      spot_with([
        reading("2016-01-01", 360),
        reading("2025-06-01", 350),
        reading("2026-06-01", 320),
      ]),
    ),
    (
      "tundra",
      spot_with(
        [reading("2021-01-05", 360), reading("2026-01-05", 350), reading("2027-01-05", 320)],
        open("12-01", "03-31"),
      ),
    ),
    ("valve", spot_with([reading("2017-07-05", 500), reading("2022-07-05", 495)])),
    ("weld", spot_with([reading("2018-07-01", 500), reading("2023-07-01", 495)])),
  ])

  with_saved(pipeline, () => {
    write_file("trips.csv", trips_csv)
    scene()
  })
}

test "each spot goes on a trip, has none or waits, and the history is left alone" with scenarios {
  with_trips(() => {
    saved = read_file("h")
    expect pipewall(plan_trips_to_june) == CommandResult {
      exit_code: 3,
      stdout: """
        11 spots, as of 2027-01-07: 8 on trips, 2 with no trip, 1 due after 2028-06-30.

        Needs attention now
          bend    INSIDE MARGIN   0.298 in on 2026-12-18 is within 0.050 in of the minimum of 0.250 in
          ford    NO ACCESS       due by 2027-04-01 (longest interval), and its season (06-01 to 07-20) has no day left before then
          marsh   NEVER MEASURED  it has no readings
          outlet  NEVER MEASURED  it has no readings

        No trip fits
          marsh  NEVER MEASURED
          tee    2027-01-30

        past, 2026-12-01 to 2026-12-20: 0 spots

        feb, 2027-02-01 to 2027-02-20: 4 spots
          Spot          From        By          Next visit
          bend          2027-02-01  2027-02-20  INSIDE MARGIN
          outlet        2027-02-01  2027-02-20  NEVER MEASURED
          elbow, north  2027-02-01  2027-02-10  2027-02-10
          tundra        2027-02-01  2027-02-20  2027-03-31

        july, 2027-07-05 to 2027-07-30: 2 spots
          Spot   From        By          Next visit
          ford   2027-07-05  2027-07-20  NO ACCESS
          valve  2027-07-05  2027-07-05  2027-07-05

        freeze-up, 2027-11-20 to 2027-12-10: 2 spots
          Spot   From        By          Next visit
          river  2027-12-01  2027-12-10  2028-02-03
          inlet  2027-11-20  2027-12-10  2028-06-30

        """,
    }

    expect read_file("h") == saved
  })
}

test "a tie goes to the trip that starts first, and having no trip needs attention" with scenarios {
  with_trips(() => {
    river =
      spot_with([reading("2018-02-03", 500), reading("2023-02-03", 492)], open("12-01", "03-31"))
    write_file("h", history_of([("river", river)]).encode())
    write_file(
      "trips.csv",
      "Last,crew,TRIP,first\n2027-12-05,B,airlift,2027-12-03\n2027-12-05,A,contract,2026-12-05\n",
    )
    expect pipewall(plan_trips_to_june) == CommandResult {
      stdout: """
        1 spot, as of 2027-01-07: 1 on trips, 0 with no trip, 0 due after 2028-06-30.

        contract, 2026-12-05 to 2027-12-05: 1 spot
          Spot   From        By          Next visit
          river  2027-12-01  2027-12-05  2028-02-03

        airlift, 2027-12-03 to 2027-12-05: 0 spots

        """,
    }

    expect pipewall(plan_trips_to_june, "2027-12-06") == CommandResult {
      exit_code: 3,
      stdout: """
        1 spot, as of 2027-12-06: 0 on trips, 1 with no trip, 0 due after 2028-06-30.

        No trip fits
          river  2028-02-03

        contract, 2026-12-05 to 2027-12-05: 0 spots

        airlift, 2027-12-03 to 2027-12-05: 0 spots

        """,
    }
  })
}

test "a plan of trips needs a sound list, a history and a last date that hasn't gone by"
    with scenarios {
  with_trips(() => {
    write_file(
      "typo.csv",
      "trip,first,last\njuly,2027-07-05,2027-07-30\nfeb,2027-02-01,2028-02-02\n",
    )
    expect pipewall("trips h typo.csv --until 2028-06-30") == CommandResult {
      exit_code: 1,
      stderr: "pipewall: typo.csv: line 3: feb lasts 367 days, but the most is 366\n"
        + "pipewall: the history wasn't changed\n",
    }

    expect pipewall("trips h trips.csv --until 2027-01-06") == CommandResult {
      exit_code: 1,
      stderr: "pipewall: --until is 2027-01-06, but must be no earlier than today, 2027-01-07\n",
    }

    expect pipewall("trips h trips.csv --until 2027-01-07").stdout.starts_with(
      "11 spots, as of 2027-01-07: 3 on trips, 1 with no trip, 7 due after 2027-01-07.\n"
    )
    expect pipewall("trips h trips.csv").exit_code == 2
    expect pipewall("trips typo trips.csv --until 2028-06-30")
      == CommandResult { exit_code: 1, stderr: "pipewall: typo: no such file or folder\n" }
  })
}

// Sorts flagged spots first, by urgency, and then the rest by date.
fn status_order(action: schedule.Action) -> (Int, Int) {
  match action {
    :attend(alert) => (0, Int(alert))
    :visit(on) => (1, on)
  }
}

test "a plan and its sheets list each spot just where the model puts it" (
  cases: Cases,
  outings: Outings,
  ahead: Wait,
) with scenarios {
  spots = List.filled_by(cases.size, at => ("S{at}", build(cases[at]).0))
  today = cases.map(case => build(case).1).max() else day("2020-01-15")
  until = today + ahead
  listed = trips_from(outings, today)
  trips = listed.sorted_by(trip => (trip.first, trip.name))
  actions = List.filled_by(cases.size, at => model_action(spots[at].1, cases[at].access, today))

  var waiting = 0, without_trip = List<List<Text>>()
  var by_trip = List.filled(trips.size, List<List<Text>>())
  for at in List.filled_by(cases.size, at => at).sorted_by(at => status_order(actions[at])) {
    (name, place) = spots[at]
    label = wording.action_label(actions[at])
    match model_assignment(place, cases[at].access, trips, today, until) {
      :waits => waiting += 1
      :no_trip => without_trip.push([name, label])
      :on_trip(slot) =>
        by_trip[slot.trip].push([name, wording.date(slot.from), wording.date(slot.by), label])
    }
  }

  is_well = without_trip.is_empty() and actions.all(action => action is :visit(_))
  with_saved(history_of(spots), () => {
    rows = listed.map(trip => "{trip.name},{wording.date(trip.first)},{wording.date(trip.last)}\n")
    write_file("trips.csv", "trip,first,last\n{rows.join("")}")
    command = "trips h trips.csv --until {wording.date(until)}"
    plan = pipewall(command, wording.date(today))
    expect plan.exit_code == if is_well { 0 } else { 3 }
    expect plan.stdout.contains(
      ": {by_trip.sum(stops => stops.size)} on trips, {without_trip.size} with no trip, {waiting} due"
    )

    expect rows_under("No trip fits", plan.stdout) == without_trip
    titles = plan.stdout.lines().filter(line => line.starts_with("T"))
    expect titles.map(title => "{title.cut(',').0}") == trips.map(trip => trip.name)
    for at, trip in trips {
      expect titles[at].ends_with(": {by_trip[at].size.with_noun("spot", "spots")}")
      expect rows_under(titles[at], plan.stdout).filter(row => row[0] != "Spot") == by_trip[at]

      sheet = pipewall("{command} --sheet {trip.name}", wording.date(today))
      expect sheet.exit_code == plan.exit_code
      expect csv.rows(sheet.stdout, ',')[1..].map(row => (row[0], row[4], row[5]))
        == by_trip[at].map(row => (row[0], row[1], row[2]))
    }
  })
}

test "a crew's sheet has only its trip's spots, with the whole plan's exit code" with scenarios {
  with_trips(() => {
    expect pipewall("{plan_trips_to_june} --sheet feb") == CommandResult {
      exit_code: 3,
      stdout: """
        spot,date,thickness,replaced,from,by,flag,thinnest,recheck_over
        bend,,,,2027-02-01,2027-02-20,INSIDE MARGIN,0.298,0.303
        outlet,,,,2027-02-01,2027-02-20,NEVER MEASURED,,
        "elbow, north",,,,2027-02-01,2027-02-10,,0.475,0.480
        tundra,,,,2027-02-01,2027-02-20,,0.320,0.325

        """,
    }

    expect pipewall("{plan_trips_to_june} --sheet past")
      == CommandResult { exit_code: 3, stdout: sheet_header }
    expect pipewall("{plan_trips_to_june} --sheet Feb") == CommandResult {
      exit_code: 1,
      stderr: "pipewall: there's no trip named Feb in trips.csv\n",
    }
  })
}

test "the spots that a crew missed are listed, and planned again" with scenarios {
  with_trips(() => {
    write_file(
      "half.csv",
      """
        spot,date,thickness,replaced,from,by,flag,thinnest,recheck_over
        bend,2027-02-05,0.297,,2027-02-01,2027-02-20,INSIDE MARGIN,0.298,0.303
        outlet,,,,2027-02-01,2027-02-20,NEVER MEASURED,,
        "elbow, north",,,,2027-02-01,2027-02-10,,0.475,0.480
        tundra,2027-02-05,,,2027-02-01,2027-02-20,,0.320,0.325
        """,
    )

    half = pipewall("add h half.csv", "2027-02-05")
    expect half.exit_code == 1 and half.stdout == "" and half.stderr.contains("line 5")

    write_file(
      "feb.csv",
      """
        spot,date,thickness,replaced,from,by,flag,thinnest,recheck_over
        bend,2027-02-05,0.297,,2027-02-01,2027-02-20,INSIDE MARGIN,0.298,0.303
        outlet,,,,2027-02-01,2027-02-20,NEVER MEASURED,,
        "elbow, north",2027-02-04,0.470,,2027-02-01,2027-02-10,,0.475,0.480
        tundra,,,,2027-02-01,2027-02-20,,0.320,0.325
        bend,,,,,,,,
        tundra,,,,,,,,
        """,
    )

    expect pipewall("add h feb.csv", "2027-02-05") == CommandResult {
      exit_code: 3,
      stdout: """
        Added 2 readings.

        Needs attention now
          bend    INSIDE MARGIN   0.297 in on 2027-02-05 is within 0.050 in of the minimum of 0.250 in
          tee     OVERDUE         was due by 2027-01-30 (thinning has sped up to 30.0 mils/yr)
          ford    NO ACCESS       due by 2027-04-01 (longest interval), and its season (06-01 to 07-20) has no day left before then
          marsh   NEVER MEASURED  it has no readings
          outlet  NEVER MEASURED  it has no readings

        Changed dates
          Spot          Was         Now         Moved  Why
          elbow, north  2027-02-10  2032-02-04  later  longest interval

        Not measured
          outlet  NEVER MEASURED
          tundra  2027-03-31

        """,
    }

    expect pipewall(plan_trips_to_june, "2027-02-05") == CommandResult {
      exit_code: 3,
      stdout: """
        11 spots, as of 2027-02-05: 8 on trips, 1 with no trip, 2 due after 2028-06-30.

        Needs attention now
          bend    INSIDE MARGIN   0.297 in on 2027-02-05 is within 0.050 in of the minimum of 0.250 in
          tee     OVERDUE         was due by 2027-01-30 (thinning has sped up to 30.0 mils/yr)
          ford    NO ACCESS       due by 2027-04-01 (longest interval), and its season (06-01 to 07-20) has no day left before then
          marsh   NEVER MEASURED  it has no readings
          outlet  NEVER MEASURED  it has no readings

        No trip fits
          marsh  NEVER MEASURED

        past, 2026-12-01 to 2026-12-20: 0 spots

        feb, 2027-02-01 to 2027-02-20: 4 spots
          Spot    From        By          Next visit
          bend    2027-02-06  2027-02-20  INSIDE MARGIN
          tee     2027-02-05  2027-02-20  OVERDUE
          outlet  2027-02-05  2027-02-20  NEVER MEASURED
          tundra  2027-02-05  2027-02-20  2027-03-31

        july, 2027-07-05 to 2027-07-30: 2 spots
          Spot   From        By          Next visit
          ford   2027-07-05  2027-07-20  NO ACCESS
          valve  2027-07-05  2027-07-05  2027-07-05

        freeze-up, 2027-11-20 to 2027-12-10: 2 spots
          Spot   From        By          Next visit
          river  2027-12-01  2027-12-10  2028-02-03
          inlet  2027-11-20  2027-12-10  2028-06-30

        """,
    }
  })
}

test "a sheet gives the thickest reading that add would take as a visit" with scenarios {
  with_trips(() => {
    (thinnest, limit) = each((400, "0.405"), (9_994, "9.999"), (9_997, "9.999"))
    write_file("h", history_of([("A", spot_with([reading("2026-03-01", thinnest)]))]).encode())
    expect pipewall("{plan_trips_to_june} --sheet feb").stdout.ends_with(",{limit}\n")

    write_file("level.csv", "spot,date,thickness\nA,2027-02-01,{limit}\n")
    expect pipewall("add h level.csv", "2027-02-01").stdout
      .contains("2027-03-01  2032-02-01  later")
  })
}

// What a name may be made of. CSV readers and spreadsheets treat these specially.
table Piece       | text: Str {
  letter          | "é"
  comma           | ","
  quote           | "\""
  space           | " "
  apostrophe      | "'"
  equals          | "="
  minus           | "-"
  hash            | "#"
  backslash       | "\\"
  byte_order_mark | "\u{feff}"
  heading         | "spot"
}

type Pieces = List<Piece> where it.size <= 5

test "add accepts a sheet as printed, and as filled in, whatever a spot's name" (pieces: Pieces)
    with scenarios {
  name = "{each(Piece.all).text}{pieces.map(piece => piece.text).join("")}".trim()
  if name.is_empty() { return }

  quoted = "\"{name.replace("\"", "\"\"")}\""
  cell = if name.contains(",") or name.contains("\"") { quoted } else { name }
  with_machine(() => {
    write_file("trips.csv", trips_csv)
    write_file("spots.csv", "{spots_header}{quoted},0.250,0.050,60,,\n")
    expect pipewall("spots h spots.csv").exit_code == 3
    saved = read_file("h")

    sheet = pipewall("{plan_trips_to_june} --sheet feb").stdout
    expect sheet == "{sheet_header}{cell},,,,2027-02-01,2027-02-20,NEVER MEASURED,,\n"
    write_file("sheet.csv", sheet)
    shown = name.trim_prefix("\u{feff}")  // This can't be seen, and no table starts with it.
    expect pipewall("add h sheet.csv").stdout
      .ends_with("No dates changed.\n\nNot measured\n  {shown}  NEVER MEASURED\n")
    expect read_file("h") == saved

    write_file("sheet.csv", sheet.replace(",,,,2027", ",2027-02-01,0.500,,2027"))
    expect pipewall("add h sheet.csv", "2027-02-01").exit_code == 0
  })
}
