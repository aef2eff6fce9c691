// Tests how readings set each spot's visit or flag, and how the reports give it.
import server/scenarios { CommandResult, write_file }
import ../helpers { history_of, reading, spot_with, spots_header }
import ../main { pipewall, with_machine, with_saved, with_two_spots }

test "faster thinning brings a visit forward, into its season" with scenarios {
  with_two_spots(() => {
    expect pipewall("add h season.csv") == CommandResult {
      stdout: """
        Added 1 reading.

        Suspicious readings
          tundra  2027-01-01  0.320  a sudden loss from 0.350 in on 2026-01-01, which is believed

        Changed dates
          Spot    Was         Now         Moved    Why
          tundra  2031-01-01  2027-03-31  EARLIER  due by 2027-09-01 (thinning has sped up to 30.0 mils/yr), but its season closes on 03-31

        """,
    }
  })
}

test "a late visit is reported against the date that was missed" with scenarios {
  with_two_spots(() => {
    write_file("late.csv", "spot,date,thickness\nroad,2031-02-01,0.490\n")
    expect pipewall("add h late.csv", "2031-02-02") == CommandResult {
      exit_code: 3,
      stdout: """
        Added 1 reading.

        Needs attention now
          tundra  OVERDUE  was due by 2031-01-01 (longest interval)

        Changed dates
          Spot  Was         Now         Moved  Why
          road  2031-01-01  2036-02-01  later  longest interval

        """,
    }
  })
}

test "status lists the next visits by date" with scenarios {
  with_two_spots(() => {
    expect pipewall("add h season.csv").exit_code == 0
    expect pipewall("status h") == CommandResult {
      stdout: """
        2 spots, as of 2027-01-07.

        Suspicious readings
          tundra  2027-01-01  0.320  a sudden loss from 0.350 in on 2026-01-01, which is believed

        Schedule (rates are in mils/yr)
          Spot    Next visit  Deadline    Set by            Inches  Measured    Long-term  Recent
          tundra  2027-03-31  2027-09-01  recent rate       0.320   2027-01-01  6.7        30.0
          road    2031-01-01  2031-01-01  longest interval  0.495   2026-01-01  1.0        1.0

        """,
    }
  })
}

test "show lists every reading, and says how each counts" with scenarios {
  with_two_spots(() => {
    rows = "road,2026-06-01,0.520,yes\nroad,2027-01-02,0.052,\nroad,2027-01-03,0.526,\n"
    write_file("more.csv", "spot,date,thickness,replaced\n{rows}")
    expect pipewall("add h more.csv").exit_code == 3
    expect pipewall("void h road 2027-01-02 0.052 --reason typo").exit_code == 0
    expect pipewall("show h road") == CommandResult {
      stdout: """
        road: minimum 0.250 in, margin 0.050 in, at least every 60 months, open all year.

        Schedule (rates are in mils/yr)
          Spot  Next visit  Deadline    Set by         Inches  Measured    Long-term  Recent
          road  2027-06-01  2027-06-01  short history  0.520   2026-06-01

        Readings
          2021-01-01  0.500  old pipe
          2026-01-01  0.495  old pipe
          2026-06-01  0.520  replaced
          2027-01-02  0.052  void: typo
          2027-01-03  0.526  suspicious: thicker than 0.520 in on 2026-06-01, so it gains no time

        """,
    }

    expect pipewall("show h river").exit_code == 1
  })
}

test "a thin wall is flagged until it's replaced" with scenarios {
  with_two_spots(() => {
    write_file("thin.csv", "spot,date,thickness\nroad,2027-01-02,0.290\n")
    thin = pipewall("add h thin.csv")
    expect thin.exit_code == 3
    expect thin.stdout.contains(
      "road  INSIDE MARGIN  0.290 in on 2027-01-02 is within 0.050 in of the minimum of 0.250 in"
    )

    write_file("new.csv", "spot,date,thickness,replaced\nroad,2027-01-02,0.500,yes\n")
    renewed = pipewall("add h new.csv")
    expect renewed.exit_code == 0
    expect renewed.stdout.contains(
      "road  INSIDE MARGIN  2028-01-02         new pipe; short history"
    )
  })
}

test "a spot is flagged once its season has closed" with scenarios {
  with_two_spots(() => {
    expect pipewall("add h season.csv").exit_code == 0
    late = pipewall("status h", "2027-04-01")
    expect late.exit_code == 3
    expect late.stdout.contains(
      "Needs attention now\n  tundra  NO ACCESS  due by 2027-09-01 (thinning has sped up to 30.0 "
        + "mils/yr), and its season (12-01 to 03-31) has no day left before then\n"
    )
  })
}

test "a sound spot that reads a hair thicker has had its visit" with scenarios {
  with_two_spots(() => {
    write_file("new.csv", "{spots_header}sound,0.250,0.050,60,,\n")
    write_file(
      "noise.csv",
      """
        spot,date,thickness
        sound,2017-01-05,0.462
        sound,2022-01-05,0.460
        sound,2027-01-05,0.461
        """,
    )

    expect pipewall("spots h new.csv").exit_code == 3
    expect pipewall("add h noise.csv") == CommandResult {
      stdout: """
        Added 3 readings.

        Changed dates
          Spot   Was   Now         Moved  Why
          sound  none  2032-01-05         longest interval

        """,
    }

    expect pipewall("show h sound").stdout.contains(
      "sound  2032-01-05  2032-01-05  longest interval  0.460   2027-01-05  0.4        0.4\n"
    )
  })
}

test "an old low reading doesn't hide the loss since" with scenarios {
  with_two_spots(() => {
    write_file("low.csv", "{spots_header}low,0.250,0.050,60,,\n")
    write_file(
      "loss.csv",
      """
        spot,date,thickness
        low,2015-01-05,0.340
        low,2020-01-05,0.400
        low,2025-01-05,0.385
        low,2026-01-05,0.360
        low,2027-01-05,0.335
        """,
    )
    expect pipewall("spots h low.csv").exit_code == 3
    expect pipewall("add h loss.csv").stdout
      .ends_with("low   none  2028-05-30         thinning has sped up to 25.0 mils/yr\n")
    expect pipewall("show h low").stdout
      .contains("low   2028-05-30  2028-05-30  recent rate  0.335   2027-01-05  0.4        25.0\n")
  })
}

test "a quiet half-year doesn't hide a fast rate, though a quiet year drops it" with scenarios {
  pipeline = history_of([
    (
      "bend",
      spot_with([
        reading("2010-01-05", 400),
        reading("2026-01-05", 390),
        reading("2026-07-05", 340),
      ]),
    ),
    (
      "low",
      spot_with([
        reading("2015-01-05", 340),
        reading("2024-07-01", 385),
        reading("2025-07-01", 360),
        reading("2026-07-01", 335),
      ]),
    ),
    (
      "q364",
      spot_with([
        reading("2015-01-05", 400),
        reading("2025-01-03", 390),
        reading("2026-01-03", 350),
      ]),
    ),
    (
      "q365",
      spot_with([
        reading("2015-01-05", 400),
        reading("2025-01-02", 390),
        reading("2026-01-02", 350),
      ]),
    ),
  ])

  with_saved(pipeline, () => {
    write_file(
      "winter.csv",
      """
        spot,date,thickness,replaced
        bend,2027-01-02,0.340,
        low,2027-01-02,0.335,
        q364,2027-01-02,0.350,
        q365,2027-01-02,0.350,
        """,
    )

    expect pipewall("add h winter.csv") == CommandResult {
      stdout: """
        Added 4 readings.

        Changed dates
          Spot  Was         Now         Moved  Why
          bend  2026-11-26  2027-10-18  later  thinning has sped up to 50.4 mils/yr
          low   2027-11-24  2028-10-03  later  thinning has sped up to 20.0 mils/yr
          q364  2027-04-04  2029-07-01  later  thinning has sped up to 20.0 mils/yr
          q365  2027-04-03  2032-01-02  later  longest interval

        """,
    }

    expect pipewall("status h") == CommandResult {
      stdout: """
        4 spots, as of 2027-01-07.

        Schedule (rates are in mils/yr)
          Spot  Next visit  Deadline    Set by            Inches  Measured    Long-term  Recent
          bend  2027-10-18  2027-10-18  recent rate       0.340   2027-01-02  3.5        50.4
          low   2028-10-03  2028-10-03  recent rate       0.335   2027-01-02  0.4        20.0
          q364  2029-07-01  2029-07-01  recent rate       0.350   2027-01-02  4.2        20.0
          q365  2032-01-02  2032-01-02  longest interval  0.350   2027-01-02  4.2        0.0

        """,
    }
  })
}

test "a winter's readings uncover hidden losses, and clear the sound spots" with scenarios {
  with_machine(() => {
    write_file(
      "spots.csv",
      spots_header + """
        fast,0.250,0.050,60,,
        iced,0.250,0.050,60,12-01,03-31
        low,0.250,0.050,60,,
        new,0.250,0.050,60,,
        pit,0.250,0.050,60,,
        sound,0.250,0.050,60,12-01,03-31
        """,
    )

    expect pipewall("spots h spots.csv", "2026-11-01") == CommandResult {
      exit_code: 3,
      stdout: """
        Set the limits of 6 spots.

        Needs attention now
          fast   NEVER MEASURED  it has no readings
          iced   NEVER MEASURED  it has no readings
          low    NEVER MEASURED  it has no readings
          new    NEVER MEASURED  it has no readings
          pit    NEVER MEASURED  it has no readings
          sound  NEVER MEASURED  it has no readings

        No dates changed.

        """,
    }

    write_file(
      "past.csv",
      """
        spot,date,thickness
        fast,2016-01-01,0.360
        fast,2025-06-01,0.350
        fast,2026-06-01,0.320
        iced,2017-01-05,0.462
        iced,2022-01-05,0.460
        low,2015-01-05,0.340
        low,2020-01-05,0.400
        low,2025-01-05,0.385
        low,2026-01-05,0.360
        new,2026-01-05,0.500
        pit,2015-01-05,0.340
        pit,2026-01-05,0.360
        sound,2017-01-05,0.462
        sound,2022-01-05,0.460
        """,
    )

    expect pipewall("add h past.csv", "2026-11-01") == CommandResult {
      exit_code: 3,
      stdout: """
        Added 14 readings.

        Needs attention now
          low  OVERDUE  was due by 2016-01-05 (short history)
          pit  OVERDUE  was due by 2016-01-05 (short history)

        Suspicious readings
          low   2020-01-05  0.400  thicker than 0.340 in on 2015-01-05, so it gains no time
          low   2025-01-05  0.385  thicker than 0.340 in on 2015-01-05, so it gains no time
          low   2026-01-05  0.360  thicker than 0.340 in on 2015-01-05, so it gains no time
          pit   2026-01-05  0.360  thicker than 0.340 in on 2015-01-05, so it gains no time
          fast  2026-06-01  0.320  a sudden loss from 0.350 in on 2025-06-01, which is believed

        Changed dates
          Spot   Was   Now         Moved  Why
          low    none  OVERDUE            was due by 2016-01-05 (short history)
          pit    none  OVERDUE            was due by 2016-01-05 (short history)
          iced   none  2027-01-05         longest interval
          new    none  2027-01-05         short history
          sound  none  2027-01-05         longest interval
          fast   none  2027-01-30         thinning has sped up to 30.0 mils/yr

        """,
    }

    write_file(
      "winter.csv",
      """
        spot,date,thickness
        fast,2026-12-01,0.321
        iced,2027-01-05,0.466
        low,2027-01-05,0.335
        new,2027-01-05,0.502
        pit,2027-01-05,0.345
        sound,2027-01-05,0.465
        """,
    )

    expect pipewall("add h winter.csv") == CommandResult {
      exit_code: 3,
      stdout: """
        Added 6 readings.

        Needs attention now
          iced  OVERDUE  was due by 2027-01-05 (longest interval)

        Suspicious readings
          iced  2027-01-05  0.466  thicker than 0.460 in on 2022-01-05, so it gains no time

        Changed dates
          Spot   Was         Now         Moved  Why
          iced   2027-01-05  OVERDUE            was due by 2027-01-05 (longest interval)
          low    OVERDUE     2028-05-30         thinning has sped up to 25.0 mils/yr
          pit    OVERDUE     2029-09-04         thinning has sped up to 15.0 mils/yr
          new    2027-01-05  2032-01-05  later  longest interval
          sound  2027-01-05  2032-01-05  later  longest interval

        """,
    }

    expect pipewall("status h") == CommandResult {
      exit_code: 3,
      stdout: """
        6 spots, as of 2027-01-07.

        Needs attention now
          iced  OVERDUE  was due by 2027-01-05 (longest interval)

        Suspicious readings
          iced  2027-01-05  0.466  thicker than 0.460 in on 2022-01-05, so it gains no time

        Schedule (rates are in mils/yr)
          Spot   Next visit  Deadline    Set by            Inches  Measured    Long-term  Recent
          iced   OVERDUE     2027-01-05  longest interval  0.460   2022-01-05  0.4        0.4
          fast   2027-01-30  2027-01-30  recent rate       0.320   2026-12-01  3.8        30.0
          low    2028-05-30  2028-05-30  recent rate       0.335   2027-01-05  0.4        25.0
          pit    2029-09-04  2029-09-04  recent rate       0.340   2027-01-05             15.0
          new    2032-01-05  2032-01-05  longest interval  0.500   2027-01-05
          sound  2032-01-05  2032-01-05  longest interval  0.460   2027-01-05  0.4        0.4

        """,
    }

    expect pipewall("show h sound") == CommandResult {
      stdout: """
        sound: minimum 0.250 in, margin 0.050 in, at least every 60 months, open 12-01 to 03-31.

        Schedule (rates are in mils/yr)
          Spot   Next visit  Deadline    Set by            Inches  Measured    Long-term  Recent
          sound  2032-01-05  2032-01-05  longest interval  0.460   2027-01-05  0.4        0.4

        Readings
          2017-01-05  0.462
          2022-01-05  0.460
          2027-01-05  0.465

        """,
    }

    expect pipewall("void h low 2015-01-05 0.340 --reason misread") == CommandResult {
      exit_code: 3,
      stdout: """
        Voided 1 reading.

        Needs attention now
          iced  OVERDUE  was due by 2027-01-05 (longest interval)

        Suspicious readings
          low  2026-01-05  0.360  a sudden loss from 0.385 in on 2025-01-05, which is believed
          low  2027-01-05  0.335  a sudden loss from 0.360 in on 2026-01-05, which is believed

        No dates changed.

        """,
    }
  })
}
