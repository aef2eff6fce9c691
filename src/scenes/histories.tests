// Tests which files are taken as a history, including those that older versions saved.
import server/scenarios { CommandResult, read_file, write_file }
import ../main { pipewall, season_csv, with_machine, with_two_spots }

test "only the spots command starts a history" with scenarios {
  with_two_spots(() => {
    expect pipewall(each("add typo season.csv", "status typo"))
      == CommandResult { exit_code: 1, stderr: "pipewall: typo: no such file or folder\n" }
    expect read_file("typo") is none
  })
}

test "a file that isn't a history is never overwritten" with scenarios {
  with_two_spots(() => {
    refused = pipewall("spots season.csv spots.csv")
    expect refused.exit_code == 1
    expect refused.stderr.starts_with("pipewall: season.csv can't be read as a history")
    expect read_file("season.csv") == season_csv
  })
}

test "a saved reading from before 1950 still counts, and can be voided and restored"
    with scenarios {
  with_machine(() => {
    write_file(
      "h",
      `{"spots":{"bend":{"limits":{"minimum":250,"margin":50,"longest_interval":60,`
        + `"season":{"opens":"01-01","closes":"12-31"}},"readings":[`
        + `{"date":"1026-01-05","thousandths":360,"replaced":false},`
        + `{"date":"2027-01-05","thousandths":335,"replaced":false}],"voids":[]}}}`,
    )

    expect pipewall("void h bend 1026-01-05 0.360 --reason typo") == CommandResult {
      stdout: """
        Voided 1 reading.

        Changed dates
          Spot  Was         Now         Moved    Why
          bend  2032-01-05  2028-01-05  EARLIER  short history

        """,
    }

    expect pipewall("restore h bend 1026-01-05 0.360").stdout
      .ends_with("bend  2028-01-05  2032-01-05  later  longest interval\n")
  })
}

test "a history from before voids or retired spots looks back a year too" with scenarios {
  with_machine(() => {
    write_file(
      "h",
      `{"spots":{"bend":{"limits":{"minimum":250,"margin":50,"longest_interval":60,`
        + `"season":{"opens":"01-01","closes":"12-31"}},"readings":[`
        + `{"date":"2010-01-05","thousandths":400,"replaced":false},`
        + `{"date":"2026-01-05","thousandths":390,"replaced":false},`
        + `{"date":"2026-07-05","thousandths":340,"replaced":false},`
        + `{"date":"2027-01-02","thousandths":340,"replaced":false}]}}}`,
    )

    expect pipewall("status h").stdout.contains("bend  2027-10-18  2027-10-18  recent rate")
  })
}
