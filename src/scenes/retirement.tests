// Tests retiring and resuming a spot, and what's still reported of it meanwhile.
import server/scenarios { CommandResult, read_file, write_file }
import ../helpers {
  history_of, open, reading, retired, rows_under, spot_with, voided, with_no_crew, without_section,
}
import ../main {
  pipewall, plan_trips_to_june, sheet_header, spots_csv, trips_csv, with_saved, with_two_spots,
}

test "retired spots leave the reports and the trips, until they're resumed" with scenarios {
  winter = open("12-01", "03-31")
  pipeline = history_of([
    ("old-tee", spot_with([reading("2015-06-01", 500), reading("2020-06-01", 495)])),
    ("tundra-12", spot_with([reading("2018-02-10", 400), reading("2023-02-10", 390)], winter)),
    ("tundra-21", spot_with([], winter)),
  ])

  with_saved(pipeline, () => {
    expect pipewall("retire h tundra-21 --reason 'listed by mistake'") == CommandResult {
      exit_code: 3,
      stdout: """
        Retired 1 spot.

        Needs attention now
          old-tee  OVERDUE  was due by 2025-06-01 (longest interval)

        No dates changed.

        """,
    }

    expect pipewall("retire h old-tee --reason 'covered by tundra-12'") == CommandResult {
      stdout: """
        Retired 1 spot.

        No dates changed.

        """,
    }

    expect pipewall("retire h old-tee --reason again")
      == CommandResult { exit_code: 1, stderr: "pipewall: that spot is already retired\n" }

    write_file(
      "trips.csv",
      "trip,first,last\nfeb-27,2027-02-01,2027-02-20\nfeb-28,2028-02-01,2028-02-20\n",
    )
    expect pipewall("trips h trips.csv --until 2028-06-30") == CommandResult {
      stdout: """
        1 spot, as of 2027-01-07: 1 on trips, 0 with no trip, 0 due after 2028-06-30.

        feb-27, 2027-02-01 to 2027-02-20: 0 spots

        feb-28, 2028-02-01 to 2028-02-20: 1 spot
          Spot       From        By          Next visit
          tundra-12  2028-02-01  2028-02-10  2028-02-10

        """,
    }

    write_file(
      "late.csv",
      "spot,date,thickness\nold-tee,2025-06-01,0.490\ntundra-12,,\ntundra-21,,\n",
    )
    expect pipewall("add h late.csv") == CommandResult {
      stdout: """
        Added 1 reading.

        No dates changed.

        Not measured
          tundra-12  2028-02-10

        """,
    }

    expect pipewall("status h") == CommandResult {
      stdout: """
        1 spot, as of 2027-01-07.

        Schedule (rates are in mils/yr)
          Spot       Next visit  Deadline    Set by            Inches  Measured    Long-term  Recent
          tundra-12  2028-02-10  2028-02-10  longest interval  0.390   2023-02-10  2.0        2.0

        Retired
          old-tee    covered by tundra-12
          tundra-21  listed by mistake

        """,
    }

    expect pipewall("show h old-tee") == CommandResult {
      stdout: """
        old-tee: minimum 0.250 in, margin 0.050 in, at least every 60 months, open all year.

        Schedule (rates are in mils/yr)
          Spot     Next visit  Deadline    Set by            Inches  Measured    Long-term  Recent
          old-tee  2030-06-01  2030-06-01  longest interval  0.490   2025-06-01  1.0        1.0

        Readings
          2015-06-01  0.500
          2020-06-01  0.495
          2025-06-01  0.490

        Retired
          old-tee  covered by tundra-12

        """,
    }

    expect pipewall("resume h tundra-21") == CommandResult {
      exit_code: 3,
      stdout: """
        Resumed 1 spot.

        Needs attention now
          tundra-21  NEVER MEASURED  it has no readings

        No dates changed.

        """,
    }
  })
}

test "retire needs a reason, and a refused retire or resume changes nothing" with scenarios {
  with_two_spots(() => {
    expect pipewall("retire h tundra --reason dropped").exit_code == 0
    saved = read_file("h")
    for command in ["retire h road", "retire h road --reason ' '"] {
      expect pipewall(command).exit_code == 2
    }

    for (command, problem) in [
      ("retire h Road --reason x", "there's no spot named Road in the history"),
      ("resume h river", "there's no spot named river in the history"),
      ("retire h tundra --reason x", "that spot is already retired"),
      ("resume h road", "that spot isn't retired"),
      ("retire typo road --reason x", "typo: no such file or folder"),
      ("resume typo tundra", "typo: no such file or folder"),
    ] {
      expect pipewall(command) == CommandResult { exit_code: 1, stderr: "pipewall: {problem}\n" }
    }

    expect read_file("h") == saved and read_file("typo") is none
  })
}

test "a late reading that finds a retired spot too thin is flagged, but sends no crew"
    with scenarios {
  with_two_spots(() => {
    expect pipewall("retire h road --reason dropped").exit_code == 0
    write_file("late.csv", "spot,date,thickness\nroad,2027-01-02,0.240\n")
    expect pipewall("add h late.csv") == CommandResult {
      exit_code: 3,
      stdout: """
        Added 1 reading.

        Needs attention now
          road  AT MINIMUM  0.240 in on 2027-01-02 is at or below the minimum of 0.250 in; retired, so no crew is sent

        Suspicious readings
          road  2027-01-02  0.240  a sudden loss from 0.495 in on 2026-01-01, which is believed; retired, so no crew is sent

        No dates changed.

        """,
    }

    write_file("trips.csv", trips_csv)
    expect pipewall("{plan_trips_to_june} --sheet feb")
      == CommandResult { exit_code: 3, stdout: sheet_header }
    expect pipewall("void h road 2027-01-02 0.240 --reason misread")
      == CommandResult { stdout: "Voided 1 reading.\n\nNo dates changed.\n" }
  })
}

test "a retired spot's sudden loss is reported, and its rows say that no crew is sent"
    with scenarios {
  sound = spot_with([reading("2020-01-05", 500), reading("2026-01-05", 500)])
  worn = spot_with([reading("2020-01-05", 304), reading("2026-01-05", 304)])
  pipeline = history_of([
    ("old-tee", retired(sound, "covered by weld")),
    ("spur", retired(worn, "out of service")),
    ("weld", sound),
  ])

  with_saved(pipeline, () => {
    write_file(
      "late.csv",
      """
        spot,date,thickness,replaced
        old-tee,2026-07-05,0.301,
        spur,2026-07-05,0.300,
        weld,2026-07-05,0.510,
        """,
    )

    expect pipewall("add h late.csv") == CommandResult {
      exit_code: 3,
      stdout: """
        Added 3 readings.

        Needs attention now
          spur  INSIDE MARGIN  0.300 in on 2026-07-05 is within 0.050 in of the minimum of 0.250 in; retired, so no crew is sent

        Suspicious readings
          old-tee  2026-07-05  0.301  a sudden loss from 0.500 in on 2026-01-05, which is believed; retired, so no crew is sent
          weld     2026-07-05  0.510  thicker than 0.500 in on 2026-01-05, so it gains no time

        No dates changed.

        """,
    }

    expect pipewall("status h") == CommandResult {
      exit_code: 3,
      stdout: """
        1 spot, as of 2027-01-07.

        Needs attention now
          spur  INSIDE MARGIN  0.300 in on 2026-07-05 is within 0.050 in of the minimum of 0.250 in; retired, so no crew is sent

        Suspicious readings
          weld  2026-07-05  0.510  thicker than 0.500 in on 2026-01-05, so it gains no time

        Schedule (rates are in mils/yr)
          Spot  Next visit  Deadline    Set by            Inches  Measured    Long-term  Recent
          weld  2031-01-05  2031-01-05  longest interval  0.500   2026-01-05  0.0        0.0

        Retired
          old-tee  covered by weld
          spur     out of service

        """,
    }
  })
}

test "restoring a retired spot's thin reading flags it, but puts it on no sheet" with scenarios {
  var spur = spot_with([reading("2020-01-05", 306)])
  spur = voided(spur, reading("2023-01-05", 30), "a digit was dropped")
  spur = voided(spur, reading("2026-01-05", 300), "bad contact")
  pipeline = history_of([
    ("spur", retired(spur, "out of service")),
    (`6" tee`, spot_with([reading("2026-02-10", 400)])),
  ])

  with_saved(pipeline, () => {
    expect pipewall("restore h spur 2026-01-05 0.300") == CommandResult {
      exit_code: 3,
      stdout: """
        Restored 1 reading.

        Needs attention now
          spur  INSIDE MARGIN  0.300 in on 2026-01-05 is within 0.050 in of the minimum of 0.250 in; retired, so no crew is sent

        No dates changed.

        """,
    }

    expect pipewall("show h spur") == CommandResult {
      exit_code: 3,
      stdout: """
        spur: minimum 0.250 in, margin 0.050 in, at least every 60 months, open all year.

        Needs attention now
          spur  INSIDE MARGIN  0.300 in on 2026-01-05 is within 0.050 in of the minimum of 0.250 in

        Schedule (rates are in mils/yr)
          Spot  Next visit     Deadline    Set by          Inches  Measured    Long-term  Recent
          spur  INSIDE MARGIN  2026-01-05  margin reached  0.300   2026-01-05  1.0        1.0

        Readings
          2020-01-05  0.306
          2023-01-05  0.030  void: a digit was dropped
          2026-01-05  0.300

        Retired
          spur  out of service

        """,
    }

    write_file("trips.csv", "trip,first,last\nfeb,2027-02-01,2027-02-20\n")
    expect pipewall("trips h trips.csv --until 2027-06-30 --sheet feb") == CommandResult {
      exit_code: 3,
      stdout: sheet_header + `"6"" tee",,,,2027-02-01,2027-02-10,,0.400,0.405` + "\n",
    }
  })
}

table LateChange | arguments: Str {
  add_season     | "add h season.csv"
  set_limits     | "spots h stricter.csv"
  void           | "void h tundra 2026-01-01 0.350 --reason ice"
  restore        | "restore h tundra 2026-01-01 0.350"
}

type LateChanges = List<LateChange> where it.size <= 5

test "a resumed spot is as if it had never been retired, whatever came in meanwhile" (
  changes: LateChanges,
) with scenarios {
  with_two_spots(() => {
    write_file("stricter.csv", spots_csv.replace("0.050", "0.055"))
    write_file("twin", read_file("h") else panic("it was saved"))
    expect pipewall("retire h tundra --reason dropped").stdout
      == "Retired 1 spot.\n\nNo dates changed.\n"
    for change in changes {
      outcome = pipewall(change.arguments)
      usual = pipewall(change.arguments.replace(" h ", " twin "))
      expect outcome.stdout.cut('\n').0 == usual.stdout.cut('\n').0
        and outcome.stderr == usual.stderr
      expect rows_under("Changed limits", outcome.stdout)
        == rows_under("Changed limits", usual.stdout)
      expect rows_under("Suspicious readings", outcome.stdout)
        == with_no_crew("tundra", rows_under("Suspicious readings", usual.stdout))
      rest =
        without_section("Suspicious readings", without_section("Changed limits", outcome.stdout))
      expect not rest.contains("tundra")
    }

    // It has the twin's flags, and no changed date.
    write_file("empty.csv", "spot,date,thickness\n")
    unchanged = pipewall("add twin empty.csv")
    expect pipewall("resume h tundra") == CommandResult {
      ..unchanged,
      stdout: unchanged.stdout.replace("Added 0 readings.", "Resumed 1 spot."),
    }

    expect read_file("h") == read_file("twin")
  })
}
