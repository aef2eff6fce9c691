// Runs the real main on a simulated machine, and tests what holds for every command. The tests in
// scenes/ share these helpers, and have a file for each subject.
import server/scenarios {
  CommandResult, check_all_or_nothing, check_concurrent, read_file, run_command, write_file,
}
import ./helpers { day, history_of, open, reading, rows_under, spot_with, spots_header }
import ./model { Case, build, model_action }
import ./spot { Spot }

pub const spots_csv = spots_header + """
  road,0.250,0.050,60,,
  tundra,0.250,0.050,60,12-01,03-31
  """

const earlier_csv = """
  spot,date,thickness
  road,2021-01-01,0.500
  road,2026-01-01,0.495
  tundra,2021-01-01,0.360
  tundra,2026-01-01,0.350
  """

pub const season_csv = """
  spot,date,thickness
  tundra,2027-01-01,0.320
  """

fn on_day(command: Str, today: Str = "2027-01-07") -> Text { "--today {today} {command}" }

pub fn pipewall(command: Str, today: Str = "2027-01-07") -> CommandResult {
  run_command(on_day(command, today))
}

// Runs a test on a machine that has no files.
pub fn with_machine(scene: fn()) { scenarios.run(main, autostart: false, scene) }

// Runs a test on a machine that has this history, as h.
pub fn with_saved(pipeline: History, scene: fn()) {
  with_machine(() => {
    write_file("h", pipeline.encode())
    scene()
  })
}

// Runs a test on a machine whose history, h, has two sound spots.
pub fn with_two_spots(scene: fn()) {
  with_machine(() => {
    write_file("spots.csv", spots_csv)
    write_file("earlier.csv", earlier_csv)
    write_file("season.csv", season_csv)
    expect pipewall("spots h spots.csv").exit_code == 3  // Neither has been measured yet.
    expect pipewall("add h earlier.csv").exit_code == 0
    scene()
  })
}

table Flagged    | label: Str {
  at_minimum     | "AT MINIMUM"
  inside_margin  | "INSIDE MARGIN"
  overdue        | "OVERDUE"
  no_access      | "NO ACCESS"
  never_measured | "NEVER MEASURED"
}

pub type Cases = List<Case> where it.size <= 4

// `flagged` has the name and label of each spot that needs attention, in order.
fn expect_flags(outcome: CommandResult, flagged: [(Text, Text)]) {
  expect rows_under("Needs attention now", outcome.stdout).map(row => (row[0], row[1])) == flagged
  expect outcome.exit_code == if flagged.is_empty() { 0 } else { 3 }
}

test "every command lists the spots that the model flags, and exits with 3 for them" (cases: Cases)
    with scenarios {
  var spots = List<(Text, Spot)>(), today: Int = day("2020-01-15")
  for at, case in cases {
    (place, last) = build(case)
    spots.push(("S{at}", place))
    today = max(today, last + case.wait)
  }

  var flagged = List<(Text, Text)>()
  for kind in Flagged.all {
    for at, (name, place) in spots {
      if model_action(place, cases[at].access, today) is :attend(alert)
          and alert.name == kind.name {
        flagged.push((name, kind.label))
      }
    }
  }

  date = "{Date.from_day_number(today)}"
  with_saved(history_of(spots), () => {
    write_file("spots.csv", "{spots_header}ok,0.250,0.050,60,,\n")
    write_file("trips.csv", "trip,first,last\ntoday,{date},{date}\n")
    write_file("ok.csv", "spot,date,thickness\nok,{date},0.500\nok,{date},0.501\n")
    expect_flags(pipewall("spots h spots.csv", date), flagged + [("ok", "NEVER MEASURED")])
    for command in [
      "add h ok.csv",
      "void h ok {date} 0.501 --reason ice",
      "restore h ok {date} 0.501",
      "status h",
      "trips h trips.csv --until {date}",
      "retire h ok --reason dropped",
      "resume h ok",
    ] {
      expect_flags(pipewall(command, date), flagged)
    }

    for (name, _) in spots {
      expect_flags(pipewall("show h {name}", date), flagged.filter(one => one.0 == name))
    }
  })
}

test "adding a file again changes nothing" with scenarios {
  with_two_spots(() => {
    saved = read_file("h")
    expect pipewall("add h earlier.csv") == CommandResult {
      stdout: "Added 0 readings, and skipped 4 already there.\n\nNo dates changed.\n",
    }

    expect read_file("h") == saved
  })
}

test "blank rows change nothing, and their spots are listed once, by date" with scenarios {
  with_two_spots(() => {
    expect pipewall("add h season.csv").exit_code == 0
    saved = read_file("h")
    write_file("blank.csv", "spot,date,thickness\nroad,,\ntundra,,\nroad,,\n")
    expect pipewall("add h blank.csv") == CommandResult {
      stdout: """
        Added 0 readings.

        No dates changed.

        Not measured
          tundra  2027-03-31
          road    2031-01-01

        """,
    }

    expect read_file("h") == saved

    write_file("both.csv", "{earlier_csv}\nroad,,\ntundra,,\n")
    expect pipewall("add h both.csv").stdout.ends_with("already there.\n\nNo dates changed.\n")
  })
}

test "one bad row refuses the whole file" with scenarios {
  with_two_spots(() => {
    saved = read_file("h")
    write_file("bad.csv", season_csv + "\nriver,2027-01-01,0.400\n")
    expect pipewall("add h bad.csv") == CommandResult {
      exit_code: 1,
      stderr: "pipewall: bad.csv: line 3: there's no spot named river in the history\n"
        + "pipewall: the history wasn't changed\n",
    }

    expect read_file("h") == saved
  })
}

test "ditto marks refuse a file, and don't swallow the reading between them" with scenarios {
  with_two_spots(() => {
    saved = read_file("h")
    write_file(
      "ditto.csv",
      """
        spot,date,thickness,notes
        road,2027-01-03,0.494,frost
        road,2027-01-04,0.493,"
        tundra,2027-01-04,0.240,"
        road,2027-01-05,0.492,dry
        """,
    )

    expect pipewall("add h ditto.csv") == CommandResult {
      exit_code: 1,
      stderr: "pipewall: ditto.csv: line 3: a row spans lines and may have swallowed another, "
        + "so look for a stray quote\npipewall: the history wasn't changed\n",
    }

    expect read_file("h") == saved
  })
}

test "a mistyped year refuses a file, and doesn't flatten the rates" with scenarios {
  with_two_spots(() => {
    saved = read_file("h")
    write_file("year.csv", season_csv + "\ntundra,1026-01-05,0.360\n")
    expect pipewall("add h year.csv") == CommandResult {
      exit_code: 1,
      stderr: `pipewall: year.csv: line 3: date is "1026-01-05", but must be no earlier than `
        + "1950-01-01\npipewall: the history wasn't changed\n",
    }

    expect read_file("h") == saved
  })
}

test "one bad row refuses a whole list of spots" with scenarios {
  with_two_spots(() => {
    saved = read_file("h")
    write_file("bad.csv", spots_csv.replace("0.050", "0.010") + "\nriver,0.250,0.050,0,,\n")
    expect pipewall("spots h bad.csv").exit_code == 1
    expect read_file("h") == saved
    expect pipewall("spots new bad.csv").exit_code == 1
    expect read_file("new") is none
  })
}

table Concurrent | arguments: Str {
  add_season     | "add h season.csv"
  add_other      | "add h other.csv"
  set_limits     | "spots h stricter.csv"
  void           | "void h road 2026-01-01 0.495 --reason ice"
  retire         | "retire h tundra --reason dropped"
  resume         | "resume h tundra"
  status         | "status h"
  plan_trips     | "trips h trips.csv --until 2031-06-30"
}

test "two commands at once act as if one ran after the other" (
  first: Concurrent,
  second: Concurrent,
) with scenarios {
  with_two_spots(() => {
    write_file("other.csv", "spot,date,thickness\nroad,2027-01-02,0.493\n")
    write_file("trips.csv", trips_csv)
    write_file("stricter.csv", spots_csv.replace("0.050", "0.055"))
    check_concurrent(on_day(first.arguments), on_day(second.arguments))
  })
}

test "whatever fails, a file of readings is added whole or not at all" with scenarios {
  with_two_spots(() => {
    write_file("both.csv", season_csv + "\nroad,2027-01-02,0.493\n")
    check_all_or_nothing(on_day("add h both.csv"), reads: [on_day("status h")])
  })
}

pub const trips_csv = """
  trip,first,last
  july,2027-07-05,2027-07-30
  feb,2027-02-01,2027-02-20
  freeze-up,2027-11-20,2027-12-10
  past,2026-12-01,2026-12-20
  """

pub const plan_trips_to_june = "trips h trips.csv --until 2028-06-30"

pub const sheet_header = "spot,date,thickness,replaced,from,by,flag,thinnest,recheck_over\n"

test "a spreadsheet's file is added, and one that would need rounding is refused" with scenarios {
  ford = spot_with([reading("2025-01-01", 370), reading("2026-01-01", 340)], open("12-01", "02-29"))
  with_saved(history_of([("ford", ford)]), () => {
    write_file(
      "saved.csv",
      "\u{feff}Date, Spot ,Crew,THICKNESS\r\n2027-01-01, ford ,\"north, day shift\",.33\r\n,,,\r\n",
    )

    expect pipewall("add h saved.csv") == CommandResult {
      stdout: """
        Added 1 reading.

        Changed dates
          Spot  Was         Now         Moved  Why
          ford  2027-02-28  2028-02-29  later  due by 2028-07-01 (thinning at 20.0 mils/yr), but its season closes on 02-29

        """,
    }

    write_file("exact.csv", "spot,date,thickness\nford,2027-01-05,0.290\nford,2027-01-06,0.3295\n")
    inexact = pipewall("add h exact.csv")
    expect inexact.exit_code == 1 and inexact.stdout == "" and inexact.stderr.contains("line 3")

    expect pipewall("status h") == CommandResult {
      stdout: """
        1 spot, as of 2027-01-07.

        Schedule (rates are in mils/yr)
          Spot  Next visit  Deadline    Set by          Inches  Measured    Long-term  Recent
          ford  2028-02-29  2028-07-01  long-term rate  0.330   2027-01-01  20.0       10.0

        """,
    }
  })
}

const readme: [u8] = embed "../README.md"
const example = embed "../example/"

test "README.md's example runs as shown" with scenarios {
  with_machine(() => {
    for (name, contents) in example { write_file(name, contents) }
    commands = readme.utf8_lossy()
      .lines()
      .filter_map(line => line.strip_prefix("    tmp/pipewall ").map(rest => "{rest}"))
      .map(command => command.replace("tmp/", "").replace("example/", ""))
    expect commands.size == 12
    for command in commands {
      outcome = run_command(command)
      expect outcome.stderr == ""
      shown = outcome.stdout.lines().map(line => if line == "" { "" } else { "    {line}" })
      if command.contains("winter.csv") {
        expect readme.contains("prints this:\n\n{shown.join("\n")}\n\nWithout")
      } else if command.contains("trips.csv") or command.contains("feb.csv") {
        expect readme.contains("{command.cut_text(".csv").1 else ""}\n\n{shown.join("\n")}\n\n")
      } else if command.starts_with("retire") or command.starts_with("resume") {
        expect readme.contains("{command.cut_text(".json").1 else ""}\n\n{shown.join("\n")}\n\n")
      }
    }
  })
}
