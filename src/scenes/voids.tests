// Tests voiding and restoring readings, and adding one that's void.
import server/scenarios { CommandResult, read_file, write_file }
import ../helpers { history_of, new_pipe, reading, retired, rows_under, spot_with, voided }
import ../main { pipewall, spots_csv, with_machine, with_saved, with_two_spots }

test "voiding a reading puts its spot's date back, and can be undone" with scenarios {
  with_two_spots(() => {
    expect pipewall("add h season.csv").exit_code == 0
    saved = read_file("h")
    expect pipewall("void h tundra 2027-01-01 .32 --reason ice").stdout
      .ends_with("tundra  2027-03-31  2031-01-01  later  longest interval\n")
    expect pipewall("restore h tundra 2027-01-01 0.320").stdout.contains("2027-03-31  EARLIER")
    expect read_file("h") == saved
  })
}

test "a void needs a reason, and a reading that's there" with scenarios {
  with_two_spots(() => {
    expect pipewall("void h road 2026-01-01 0.495").exit_code == 2
    expect pipewall("void h road 2026-01-01 0.495 --replaced --reason x")
      == CommandResult { exit_code: 1, stderr: "pipewall: there's no such reading\n" }
    expect pipewall("void h river 2026-01-01 0.495 --reason x").exit_code == 1
    expect pipewall("void h road 2026-01-01 495 --reason x").exit_code == 1
  })
}

test "only a void reading can be restored" with scenarios {
  with_two_spots(() => {
    expect pipewall("restore h road 2026-01-01 0.495")
      == CommandResult { exit_code: 1, stderr: "pipewall: that reading isn't void\n" }
    expect pipewall("restore h road 2026-01-01 0.494")
      == CommandResult { exit_code: 1, stderr: "pipewall: there's no such reading\n" }
    expect pipewall("restore h river 2026-01-01 0.495").exit_code == 1
  })
}

test "add lists the void readings that its file repeats, and they stay void" with scenarios {
  sound = spot_with([reading("2020-01-05", 500), reading("2026-01-05", 500)])
  var tee = spot_with([reading("2026-01-05", 400), reading("2027-01-05", 398)])
  tee = voided(tee, reading("2027-01-05", 240), "bad contact")
  tee = voided(tee, reading("2026-07-05", 100), "wrong spot")
  bend = retired(voided(sound, new_pipe("2027-01-05", 499), "wrong mark"), "covered by tee")
  with_saved(history_of([("tee", tee), ("bend", bend), ("weld", sound)]), () => {
    saved = read_file("h")
    write_file(
      "again.csv",
      """
        spot,date,thickness,replaced
        tee,2027-01-05,0.240,
        tee,2027-01-05,0.398,
        weld,,,
        bend,2027-01-05,0.499,yes
        tee,2027-01-05,0.240,
        """,
    )

    expect pipewall("add h again.csv") == CommandResult {
      stdout: """
        Added 0 readings, and skipped 4 already there.

        No dates changed.

        Still void (restore any that's right)
          bend  2027-01-05  0.499  replaced; wrong mark
          tee   2027-01-05  0.240  bad contact

        Not measured
          weld  2031-01-05

        """,
    }

    expect read_file("h") == saved
  })
}

// A reading at spot a or Z. There are only sixteen of these, so files often repeat them.
data DrawnReading { is_at_a: Bool, is_later: Bool, replaced: Bool, is_thick: Bool }

type DrawnReadings = List<DrawnReading> where it.size <= 12

fn DrawnReading.spot(self) -> Text {
  if @is_at_a { "a" } else { "Z" }
}

fn DrawnReading.date(self) -> Text {
  if @is_later { "2027-01-05" } else { "2026-01-05" }
}

fn DrawnReading.inches(self) -> Text {
  if @is_thick { "0.500" } else { "0.240" }
}

fn readings_file(readings: [DrawnReading]) -> Text {
  rows = readings.map(
    one => "{one.spot()},{one.date()},{one.inches()},{if one.replaced { "yes" } else { "" }}\n"
  )

  "spot,date,thickness,replaced\n{rows.join("")}"
}

test "add never skips a void reading in silence, and calls no other void" (
  sound: DrawnReadings,
  mistakes: DrawnReadings,
  added: DrawnReadings,
  is_retired: Bool,
) with scenarios {
  with_machine(() => {
    write_file("spots.csv", spots_csv.replace("road", "a").replace("tundra", "Z"))
    write_file("first.csv", readings_file(sound + mistakes))
    write_file("second.csv", readings_file(added))
    for command in ["spots h spots.csv", "add h first.csv"] {
      expect pipewall(command).stderr == ""
    }

    if is_retired { expect pipewall("retire h Z --reason dropped").stderr == "" }

    var repeated = List<(DrawnReading, List<Text>)>()
    for at, one in mistakes {
      if mistakes[..at].has(one) { continue }
      (option, mark) = if one.replaced { (" --replaced", "replaced; ") } else { ("", "") }
      named = "{one.spot()} {one.date()} {one.inches()}{option}"
      expect pipewall("void h {named} --reason slip-{at}").stderr == ""
      if added.has(one) {
        repeated.push((one, [one.spot(), one.date(), one.inches(), "{mark}slip-{at}"]))
      }
    }

    repeated.sort_by(((one, _)) => (one.is_at_a, one.is_later, one.replaced, one.is_thick))
    printed = pipewall("add h second.csv").stdout
    expect printed.starts_with("Added") and printed.contains("Still void") == (repeated.size > 0)
    expect rows_under("Still void (restore any that's right)", printed)
      == repeated.map(((_, row)) => row)
  })
}
