// Tests changing a spot's limits, and how that's reported.
import server/scenarios { CommandResult, write_file }
import ../helpers { history_of, reading, retired, rows_under, spot_with, spots_header }
import ../main { pipewall, spots_csv, with_machine, with_saved, with_two_spots }

test "new limits change dates too" with scenarios {
  with_two_spots(() => {
    write_file("sooner.csv", spots_csv.replace("60,,", "24,,"))
    expect pipewall("spots h sooner.csv").stdout.ends_with(
      "Why\n  road  2031-01-01  2028-01-01  EARLIER  longest interval\n\n"
        + "Changed limits\n  Spot  Limit            Was  Now\n  road  interval_months  60   24\n"
    )
  })
}

test "spots ends with each limit that changed at a known spot, retired or not" with scenarios {
  sound = spot_with([reading("2020-01-05", 500), reading("2026-01-05", 500)])
  pipeline = history_of([
    ("tee", spot_with([reading("2020-01-05", 290), reading("2026-01-05", 290)])),
    ("ford", sound),
    ("KP-2", retired(sound, "covered by tee")),
    ("weld", sound),
  ])

  with_saved(pipeline, () => {
    write_file(
      "spots.csv",
      spots_header + """
        tee,0.025,0.050,60,,
        weld,0.25,0.05,60,01-01,12-31
        inlet,0.250,0.050,60,,
        ford,0.250,0.060,60,12-01,03-31
        KP-2,0.250,0.050,600,,
        """,
    )

    expect pipewall("spots h spots.csv") == CommandResult {
      exit_code: 3,
      stdout: """
        Set the limits of 5 spots.

        Needs attention now
          inlet  NEVER MEASURED  it has no readings

        Changed dates
          Spot  Was            Now         Moved  Why
          tee   INSIDE MARGIN  2031-01-05         longest interval

        Changed limits
          Spot  Limit            Was       Now
          KP-2  interval_months  60        600
          ford  margin           0.050     0.060
          ford  season           all year  12-01 to 03-31
          tee   minimum          0.250     0.025

        """,
    }
  })
}

table SeasonCells | cells: Str    | worded: Str {
  blank           | ","           | "all year"
  whole_year      | "01-01,12-31" | "all year"
  from_march      | "03-01,02-29" | "03-01 to 02-29"
  winter          | "12-01,03-31" | "12-01 to 03-31"
  longer_winter   | "12-01,04-01" | "12-01 to 04-01"
}

// A spot's limits in a file. Each number has two values, so that it often stays as it was.
data Listing { is_thick: Bool, is_wary: Bool, is_rare: Bool, season: SeasonCells }

fn Listing.limits(self) -> List<(Text, Text)> {
  [
    ("minimum", if @is_thick { "0.251" } else { "0.250" }),
    ("margin", if @is_wary { "0.050" } else { "0.000" }),
    ("interval_months", if @is_rare { "1200" } else { "60" }),
    ("season", @season.worded),
  ]
}

fn spots_file(listings: [(Str, Listing?)]) -> Text {
  var text: Text = spots_header
  for (name, listing) in listings {
    listed = listing else continue
    numbers = listed.limits()[..3].map(limit => limit.1).join(",")
    text.add("{name},{numbers},{listed.season.cells}\n")
  }

  text
}

// Either file may leave a spot out.
data Relisting { first: Listing?, second: Listing?, is_retired: Bool }

test "no limit changes without the report giving its old and new values" (drawn: [Relisting; 3])
    with scenarios {
  spots: List<(Str, Relisting)> = [("a", drawn[0]), ("KP-2", drawn[1]), ("KP-10", drawn[2])]
  var changed = List<List<Text>>()
  for (name, one) in reverse spots {
    (some(first), some(second)) = (one.first, one.second) else continue
    for at, (limit, was) in first.limits() {
      now = second.limits()[at].1
      if was != now { changed.push([name, limit, was, now]) }
    }
  }

  with_machine(() => {
    write_file("first.csv", spots_file(spots.map(((name, one)) => (name, one.first))))
    write_file("second.csv", spots_file(spots.map(((name, one)) => (name, one.second))))
    expect not pipewall("spots h first.csv").stdout.contains("Changed limits")
    for (name, one) in spots {
      if one.is_retired and one.first is not none {
        expect pipewall("retire h {name} --reason dropped").stdout.starts_with("Retired")
      }
    }

    printed = pipewall("spots h second.csv").stdout
    if changed.is_empty() {
      expect printed.ends_with("\nNo dates changed.\n")
    } else {
      expect rows_under("Changed limits", printed) == [["Spot", "Limit", "Was", "Now"]] + changed
    }
  })
}
