// Tests what the commands take from a CSV file, and that a refused one changes nothing.
import server/scenarios { CommandResult, read_file, write_file }
import ../helpers { history_of, open, reading, spot_with }
import ../main { earlier_csv, pipewall, season_csv, spots_csv, with_saved, with_two_spots }

test "a spreadsheet's file is added, and one that would need rounding is refused" with scenarios {
  ford = spot_with([reading("2025-01-01", 370), reading("2026-01-01", 340)], open("12-01", "02-29"))
  with_saved(history_of([("ford", ford)]), () => {
    write_file(
      "saved.csv",
      "\u{feff}Date, Spot ,Crew,THICKNESS\r\n2027-01-01, ford ,\"north, day shift\",.33\r\n,,,\r\n",
    )

    expect pipewall("add h saved.csv") == CommandResult {
      stdout: """
        Added 1 reading.

        Changed dates
          Spot  Was         Now         Moved  Why
          ford  2027-02-28  2028-02-29  later  due by 2028-07-01 (thinning at 20.0 mils/yr), but its season closes on 02-29

        """,
    }

    write_file("exact.csv", "spot,date,thickness\nford,2027-01-05,0.290\nford,2027-01-06,0.3295\n")
    inexact = pipewall("add h exact.csv")
    expect inexact.exit_code == 1 and inexact.stdout == "" and inexact.stderr.contains("line 3")

    expect pipewall("status h") == CommandResult {
      stdout: """
        1 spot, as of 2027-01-07.

        Schedule (rates are in mils/yr)
          Spot  Next visit  Deadline    Set by          Inches  Measured    Long-term  Recent
          ford  2028-02-29  2028-07-01  long-term rate  0.330   2027-01-01  20.0       10.0

        """,
    }
  })
}

test "adding a file again changes nothing" with scenarios {
  with_two_spots(() => {
    saved = read_file("h")
    expect pipewall("add h earlier.csv") == CommandResult {
      stdout: "Added 0 readings, and skipped 4 already there.\n\nNo dates changed.\n",
    }

    expect read_file("h") == saved
  })
}

test "blank rows change nothing, and their spots are listed once, by date" with scenarios {
  with_two_spots(() => {
    expect pipewall("add h season.csv").exit_code == 0
    saved = read_file("h")
    write_file("blank.csv", "spot,date,thickness\nroad,,\ntundra,,\nroad,,\n")
    expect pipewall("add h blank.csv") == CommandResult {
      stdout: """
        Added 0 readings.

        No dates changed.

        Not measured
          tundra  2027-03-31
          road    2031-01-01

        """,
    }

    expect read_file("h") == saved

    write_file("both.csv", "{earlier_csv}\nroad,,\ntundra,,\n")
    expect pipewall("add h both.csv").stdout.ends_with("already there.\n\nNo dates changed.\n")
  })
}

test "one bad row refuses the whole file" with scenarios {
  with_two_spots(() => {
    saved = read_file("h")
    write_file("bad.csv", season_csv + "\nriver,2027-01-01,0.400\n")
    expect pipewall("add h bad.csv") == CommandResult {
      exit_code: 1,
      stderr: "pipewall: bad.csv: line 3: there's no spot named river in the history\n"
        + "pipewall: the history wasn't changed\n",
    }

    expect read_file("h") == saved
  })
}

test "one bad row refuses a whole list of spots" with scenarios {
  with_two_spots(() => {
    saved = read_file("h")
    write_file("bad.csv", spots_csv.replace("0.050", "0.010") + "\nriver,0.250,0.050,0,,\n")
    expect pipewall("spots h bad.csv").exit_code == 1
    expect read_file("h") == saved
    expect pipewall("spots new bad.csv").exit_code == 1
    expect read_file("new") is none
  })
}

test "ditto marks refuse a file, and don't swallow the reading between them" with scenarios {
  with_two_spots(() => {
    saved = read_file("h")
    write_file(
      "ditto.csv",
      """
        spot,date,thickness,notes
        road,2027-01-03,0.494,frost
        road,2027-01-04,0.493,"
        tundra,2027-01-04,0.240,"
        road,2027-01-05,0.492,dry
        """,
    )

    expect pipewall("add h ditto.csv") == CommandResult {
      exit_code: 1,
      stderr: "pipewall: ditto.csv: line 3: a row spans lines and may have swallowed another, "
        + "so look for a stray quote\npipewall: the history wasn't changed\n",
    }

    expect read_file("h") == saved
  })
}

test "a mistyped year refuses a file, and doesn't flatten the rates" with scenarios {
  with_two_spots(() => {
    saved = read_file("h")
    write_file("year.csv", season_csv + "\ntundra,1026-01-05,0.360\n")
    expect pipewall("add h year.csv") == CommandResult {
      exit_code: 1,
      stderr: `pipewall: year.csv: line 3: date is "1026-01-05", but must be no earlier than `
        + "1950-01-01\npipewall: the history wasn't changed\n",
    }

    expect read_file("h") == saved
  })
}
