// Runs the real main on a simulated machine, and tests what holds for every command. The tests in
// scenes/ share these helpers, and have a file for each subject.
import server/scenarios {
  CommandResult, check_all_or_nothing, check_concurrent, run_command, write_file,
}
import ./helpers { day, history_of, rows_under, spots_header }
import ./model { Case, build, model_action }
import ./spot { Spot }

pub const spots_csv = spots_header + """
  road,0.250,0.050,60,,
  tundra,0.250,0.050,60,12-01,03-31
  """

pub const earlier_csv = """
  spot,date,thickness
  road,2021-01-01,0.500
  road,2026-01-01,0.495
  tundra,2021-01-01,0.360
  tundra,2026-01-01,0.350
  """

pub const season_csv = """
  spot,date,thickness
  tundra,2027-01-01,0.320
  """

pub const trips_csv = """
  trip,first,last
  july,2027-07-05,2027-07-30
  feb,2027-02-01,2027-02-20
  freeze-up,2027-11-20,2027-12-10
  past,2026-12-01,2026-12-20
  """

pub const plan_trips_to_june = "trips h trips.csv --until 2028-06-30"

pub const sheet_header = "spot,date,thickness,replaced,from,by,flag,thinnest,recheck_over\n"

pub type Cases = List<Case> where it.size <= 4

fn on_day(command: Str, today: Str = "2027-01-07") -> Text { "--today {today} {command}" }

pub fn pipewall(command: Str, today: Str = "2027-01-07") -> CommandResult {
  run_command(on_day(command, today))
}

// Runs a test on a machine that has no files.
pub fn with_machine(scene: fn()) { scenarios.run(main, autostart: false, scene) }

// Runs a test on a machine that has this history, as h.
pub fn with_saved(pipeline: History, scene: fn()) {
  with_machine(() => {
    write_file("h", pipeline.encode())
    scene()
  })
}

// Runs a test on a machine whose history, h, has two sound spots.
pub fn with_two_spots(scene: fn()) {
  with_machine(() => {
    write_file("spots.csv", spots_csv)
    write_file("earlier.csv", earlier_csv)
    write_file("season.csv", season_csv)
    expect pipewall("spots h spots.csv").exit_code == 3  // Neither has been measured yet.
    expect pipewall("add h earlier.csv").exit_code == 0
    scene()
  })
}

table Flagged    | label: Str {
  at_minimum     | "AT MINIMUM"
  inside_margin  | "INSIDE MARGIN"
  overdue        | "OVERDUE"
  no_access      | "NO ACCESS"
  never_measured | "NEVER MEASURED"
}

// `flagged` has the name and label of each spot that needs attention, in order.
fn expect_flags(outcome: CommandResult, flagged: [(Text, Text)]) {
  expect rows_under("Needs attention now", outcome.stdout).map(row => (row[0], row[1])) == flagged
  expect outcome.exit_code == if flagged.is_empty() { 0 } else { 3 }
}

test "every command lists the spots that the model flags, and exits with 3 for them" (cases: Cases)
    with scenarios {
  var spots = List<(Text, Spot)>(), today: Int = day("2020-01-15")
  for at, case in cases {
    (place, last) = build(case)
    spots.push(("S{at}", place))
    today = max(today, last + case.wait)
  }

  var flagged = List<(Text, Text)>()
  for kind in Flagged.all {
    for at, (name, place) in spots {
      if model_action(place, cases[at].access, today) is :attend(alert)
          and alert.name == kind.name {
        flagged.push((name, kind.label))
      }
    }
  }

  date = "{Date.from_day_number(today)}"
  with_saved(history_of(spots), () => {
    write_file("spots.csv", "{spots_header}ok,0.250,0.050,60,,\n")
    write_file("trips.csv", "trip,first,last\ntoday,{date},{date}\n")
    write_file("ok.csv", "spot,date,thickness\nok,{date},0.500\nok,{date},0.501\n")
    expect_flags(pipewall("spots h spots.csv", date), flagged + [("ok", "NEVER MEASURED")])
    for command in [
      "add h ok.csv",
      "void h ok {date} 0.501 --reason ice",
      "restore h ok {date} 0.501",
      "status h",
      "trips h trips.csv --until {date}",
      "retire h ok --reason dropped",
      "resume h ok",
    ] {
      expect_flags(pipewall(command, date), flagged)
    }

    for (name, _) in spots {
      expect_flags(pipewall("show h {name}", date), flagged.filter(one => one.0 == name))
    }
  })
}

table Concurrent | arguments: Str {
  add_season     | "add h season.csv"
  add_other      | "add h other.csv"
  set_limits     | "spots h stricter.csv"
  void           | "void h road 2026-01-01 0.495 --reason ice"
  retire         | "retire h tundra --reason dropped"
  resume         | "resume h tundra"
  status         | "status h"
  plan_trips     | "trips h trips.csv --until 2031-06-30"
}

test "two commands at once act as if one ran after the other" (
  first: Concurrent,
  second: Concurrent,
) with scenarios {
  with_two_spots(() => {
    write_file("other.csv", "spot,date,thickness\nroad,2027-01-02,0.493\n")
    write_file("trips.csv", trips_csv)
    write_file("stricter.csv", spots_csv.replace("0.050", "0.055"))
    check_concurrent(on_day(first.arguments), on_day(second.arguments))
  })
}

test "whatever fails, a file of readings is added whole or not at all" with scenarios {
  with_two_spots(() => {
    write_file("both.csv", season_csv + "\nroad,2027-01-02,0.493\n")
    check_all_or_nothing(on_day("add h both.csv"), reads: [on_day("status h")])
  })
}
