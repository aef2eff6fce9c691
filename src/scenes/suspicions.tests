// Tests how suspicious readings and marks are reported.
import server/scenarios { CommandResult, write_file }
import ../helpers { history_of, new_pipe, reading, spot_with, spots_header, voided }
import ../main { pipewall, with_machine, with_saved, with_two_spots }

test "thickening moves no date, and is reported until the spot is measured again" with scenarios {
  with_two_spots(() => {
    warning = "Suspicious readings\n"
      + "  road  2027-01-02  0.501  thicker than 0.495 in on 2026-01-01, so it gains no time\n"
    write_file("thick.csv", "spot,date,thickness\nroad,2027-01-02,0.501\n")
    expect pipewall("add h thick.csv")
      == CommandResult { stdout: "Added 1 reading.\n\n{warning}\nNo dates changed.\n" }
    expect pipewall("status h").stdout.contains(warning)

    write_file("again.csv", "spot,date,thickness\nroad,2027-01-05,0.494\n")
    expect not pipewall("add h again.csv").stdout.contains("Suspicious")
    expect not pipewall("status h").stdout.contains("Suspicious")
  })
}

test "a thin reading that lacks its mark is suspicious until it's added again, marked"
    with scenarios {
  with_two_spots(() => {
    doubt = "unmarked on the day of a replacement, so it's taken to be of the old pipe"
    warning = "Suspicious readings\n  road  2027-01-05  0.240  {doubt}\n\n"
    header = "spot,date,thickness,replaced\n"
    write_file("new.csv", "{header}road,2027-01-05,0.500,yes\nroad,2027-01-05,0.240,\n")
    expect pipewall("add h new.csv") == CommandResult {
      stdout: "Added 2 readings.\n\n{warning}Changed dates\n"
        + "  Spot  Was         Now         Moved    Why\n"
        + "  road  2031-01-01  2028-01-05  EARLIER  new pipe; short history\n",
    }

    expect pipewall("status h").stdout.contains(warning)
    expect pipewall("show h road").stdout
      .ends_with("0.240  old pipe; suspicious: {doubt}\n  2027-01-05  0.500  replaced\n")

    // It's no news that it's thinner than another marked reading too.
    write_file("more.csv", "{header}road,2027-01-05,0.498,yes\n")
    expect pipewall("add h more.csv")
      == CommandResult { stdout: "Added 1 reading.\n\nNo dates changed.\n" }

    write_file("marked.csv", "{header}road,2027-01-05,0.240,yes\n")
    marked = pipewall("add h marked.csv")
    expect marked.exit_code == 3 and marked.stdout.contains("road  AT MINIMUM")
    expect not pipewall("show h road").stdout.contains(doubt)
  })
}

test "a second mark in under 180 days is suspicious, and names the reading that it hides"
    with scenarios {
  worn = reading("2020-01-05", 400)
  pipeline = history_of([
    ("tee", spot_with([worn])),
    ("m179", spot_with([worn, new_pipe("2026-06-07", 500)])),
    ("m180", spot_with([worn, new_pipe("2026-06-06", 500)])),
    ("undone", voided(spot_with([worn]), new_pipe("2026-12-01", 500), "wrong date")),
  ])

  with_saved(pipeline, () => {
    write_file(
      "marks.csv",
      """
        spot,date,thickness,replaced
        tee,2026-12-01,0.500,yes
        tee,2026-12-02,0.240,
        tee,2026-12-03,0.500,yes
        m179,2026-09-01,0.500,
        m179,2026-12-03,0.500,yes
        m180,2026-12-03,0.500,yes
        undone,2026-12-03,0.500,yes
        """,
    )

    expect pipewall("add h marks.csv") == CommandResult {
      stdout: """
        Added 7 readings.

        Suspicious readings
          m179  2026-12-03  0.500  a second replacement in under 180 days, so 0.500 in on 2026-09-01 no longer counts
          m180  2026-12-03  0.500  marked as new pipe, but hardly thicker than the old, at 0.500 in on 2026-06-06
          tee   2026-12-03  0.500  a second replacement in under 180 days, so 0.240 in on 2026-12-02 no longer counts

        Changed dates
          Spot    Was         Now         Moved  Why
          m179    2027-06-07  2027-12-03  later  new pipe; short history
          m180    2027-06-06  2027-12-03  later  new pipe; short history
          tee     2021-01-05  2027-12-03  later  new pipe; short history
          undone  2021-01-05  2027-12-03  later  new pipe; short history

        """,
    }

    expect pipewall("void h tee 2026-12-03 0.500 --replaced --reason 'marked twice'")
      == CommandResult {
        exit_code: 3,
        stdout: """
          Voided 1 reading.

          Needs attention now
            tee  AT MINIMUM  0.240 in on 2026-12-02 is at or below the minimum of 0.250 in

          Suspicious readings
            tee  2026-12-02  0.240  a sudden loss from 0.500 in on 2026-12-01, which is believed

          Changed dates
            Spot  Was         Now         Moved  Why
            tee   2027-12-03  AT MINIMUM         0.240 in on 2026-12-02 is at or below the minimum of 0.250 in

          """,
      }
  })
}

test "a third mark names a reading of the pipe that it replaced, and its void brings up the second"
    with scenarios {
  with_saved(history_of([("tee", spot_with([reading("2020-01-05", 400)]))]), () => {
    write_file(
      "marks.csv",
      """
        spot,date,thickness,replaced
        tee,2026-12-01,0.500,yes
        tee,2026-12-02,0.240,
        tee,2026-12-03,0.500,yes
        tee,2026-12-05,0.500,yes
        """,
    )

    expect pipewall("add h marks.csv") == CommandResult {
      stdout: """
        Added 4 readings.

        Suspicious readings
          tee  2026-12-05  0.500  a second replacement in under 180 days, so 0.500 in on 2026-12-03 no longer counts

        Changed dates
          Spot  Was         Now         Moved  Why
          tee   2021-01-05  2027-12-05  later  new pipe; short history

        """,
    }

    expect pipewall("void h tee 2026-12-05 0.500 --replaced --reason 'marked again'")
      == CommandResult {
        stdout: """
          Voided 1 reading.

          Suspicious readings
            tee  2026-12-03  0.500  a second replacement in under 180 days, so 0.240 in on 2026-12-02 no longer counts

          Changed dates
            Spot  Was         Now         Moved    Why
            tee   2027-12-05  2027-12-03  EARLIER  short history

          """,
      }
  })
}

test "a winter's slips are refused or reported, and none passes in silence" with scenarios {
  with_machine(() => {
    write_file(
      "spots.csv",
      spots_header + """
        bend,0.250,0.050,60,,
        elbow,0.250,0.050,60,,
        tee,0.250,0.050,60,,
        valve,0.250,0.050,60,,
        weld,0.250,0.050,60,,
        """,
    )

    expect pipewall("spots h spots.csv") == CommandResult {
      exit_code: 3,
      stdout: """
        Set the limits of 5 spots.

        Needs attention now
          bend   NEVER MEASURED  it has no readings
          elbow  NEVER MEASURED  it has no readings
          tee    NEVER MEASURED  it has no readings
          valve  NEVER MEASURED  it has no readings
          weld   NEVER MEASURED  it has no readings

        No dates changed.

        """,
    }

    write_file(
      "past.csv",
      """
        spot,date,thickness
        bend,1950-01-01,0.500
        bend,2025-01-05,0.480
        elbow,2020-01-05,0.500
        elbow,2026-01-05,0.501
        tee,2020-01-05,0.400
        tee,2025-01-05,0.395
        valve,2020-01-05,0.500
        valve,2026-01-05,0.501
        weld,2020-01-05,0.400
        weld,2025-01-05,0.395
        """,
    )

    expect pipewall("add h past.csv") == CommandResult {
      stdout: """
        Added 10 readings.

        Changed dates
          Spot   Was   Now         Moved  Why
          bend   none  2030-01-05         longest interval
          tee    none  2030-01-05         longest interval
          weld   none  2030-01-05         longest interval
          elbow  none  2031-01-05         longest interval
          valve  none  2031-01-05         longest interval

        """,
    }

    write_file(
      "ditto.csv",
      """
        spot,date,thickness,notes
        bend,2027-01-04,0.480,frost
        elbow,2027-01-04,0.500,"
        tee,2027-01-04,0.240,"
        weld,2027-01-04,0.395,dry
        """,
    )

    ditto = pipewall("add h ditto.csv")
    expect ditto.exit_code == 1 and ditto.stdout == "" and ditto.stderr.contains("line 3")

    write_file(
      "year.csv",
      """
        spot,date,thickness
        weld,2027-01-04,0.395
        bend,1949-12-31,0.500
        """,
    )

    year = pipewall("add h year.csv")
    expect year.exit_code == 1 and year.stdout == "" and year.stderr.contains("1950-01-01")

    write_file(
      "winter.csv",
      """
        spot,date,thickness,replaced,notes
        bend,2027-01-05,0.480,,"frost, wind, dark,
        probe warmed"
        elbow,2027-01-05,0.455,,
        tee,2027-01-05,0.500,yes,
        tee,2027-01-05,0.240,,
        valve,2027-01-05,0.495,,"north, top, outer, by the flange, dry"
        weld,2027-01-05,0.500,yes,
        weld,2027-01-05,0.495,,
        """,
    )

    expect pipewall("add h winter.csv") == CommandResult {
      stdout: """
        Added 7 readings.

        Suspicious readings
          tee    2027-01-05  0.240  unmarked on the day of a replacement, so it's taken to be of the old pipe
          weld   2027-01-05  0.500  marked as new pipe, but hardly thicker than the old, at 0.495 in on 2027-01-05
          elbow  2027-01-05  0.455  a sudden loss from 0.500 in on 2020-01-05, which is believed

        Changed dates
          Spot   Was         Now         Moved    Why
          tee    2030-01-05  2028-01-05  EARLIER  new pipe; short history
          weld   2030-01-05  2028-01-05  EARLIER  new pipe; short history
          elbow  2031-01-05  2030-05-18  EARLIER  thinning has sped up to 46.0 mils/yr
          bend   2030-01-05  2032-01-05  later    longest interval
          valve  2031-01-05  2032-01-05  later    longest interval

        """,
    }

    expect pipewall("show h tee") == CommandResult {
      stdout: """
        tee: minimum 0.250 in, margin 0.050 in, at least every 60 months, open all year.

        Schedule (rates are in mils/yr)
          Spot  Next visit  Deadline    Set by         Inches  Measured    Long-term  Recent
          tee   2028-01-05  2028-01-05  short history  0.500   2027-01-05

        Readings
          2020-01-05  0.400  old pipe
          2025-01-05  0.395  old pipe
          2027-01-05  0.240  old pipe; suspicious: unmarked on the day of a replacement, so it's taken to be of the old pipe
          2027-01-05  0.500  replaced

        """,
    }

    write_file(
      "marked.csv",
      """
        spot,date,thickness,replaced
        tee,2027-01-05,0.240,yes
        """,
    )

    expect pipewall("add h marked.csv") == CommandResult {
      exit_code: 3,
      stdout: """
        Added 1 reading.

        Needs attention now
          tee  AT MINIMUM  0.240 in on 2027-01-05 is at or below the minimum of 0.250 in

        Suspicious readings
          tee  2027-01-05  0.240  marked as new pipe, but hardly thicker than the old, at 0.240 in on 2027-01-05
          tee  2027-01-05  0.500  disagrees with 0.240 in on 2027-01-05, which is thinner and counts

        Changed dates
          Spot  Was         Now         Moved  Why
          tee   2028-01-05  AT MINIMUM         0.240 in on 2027-01-05 is at or below the minimum of 0.250 in

        """,
    }
  })
}
